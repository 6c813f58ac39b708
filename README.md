# Renumbering Every Subscriber

An HTTP service that coordinates a conversion over millions of records. An operator submits the
record keys, and workers claim stretches of them and report their progress. Idle workers get the end
of a slow worker's stretch. A batch that fails is halved until the bad records are alone, and those
are set aside for the operator to fix and rerun.

## Running it

    stet build
    OPERATOR_TOKENS=olga:olga-0123456789abcdef \
      WORKER_TOKENS=ann:ann-0123456789abcdef,bo:bo-0123456789abcdef tmp/main

Use long random tokens, and give each worker its own name. It listens on `HOST` and `PORT`
(127.0.0.1:8080), and keeps its data in the folder `DATA` (data/). Five million keys took about a
minute to submit, 140 MB of memory and 400 MB of disk.

In another shell, run a job of four records, of which S-3 is bad:

    call() {  # who, path, and a body for a POST
      curl -s -H "authorization: Bearer $1-0123456789abcdef" "127.0.0.1:8080$2" ${3:+--json "$3"}
    }
    claim() { call "$1" /jobs/renumber/claims '{}' | sed 's/.*"id":"\([^"]*\)".*/\1/'; }

    call olga /jobs '{"name":"renumber"}'
    call olga /jobs/renumber/keys '{"from":0,"keys":["S-1","S-2","S-3","S-4"]}'
    call olga /jobs/renumber/start '{}'

    # Ann converts two records, and then crashes on a batch of the other two.
    call ann "/claims/$(claim ann)/failure" '{"done_to":2,"failed_to":4,"reason":"crash"}'

    # S-3 fails alone on both workers, and S-4 is fine.
    call ann "/claims/$(claim ann)/failure" '{"done_to":2,"failed_to":3,"reason":"no postcode"}'
    call bo "/claims/$(claim bo)/failure" '{"done_to":2,"failed_to":3,"reason":"no postcode"}'
    call bo "/claims/$(claim bo)/progress" '{"done_to":4}'

    call olga /jobs/renumber/set-aside
    call olga /jobs/renumber/rerun '{"keys":["S-3"]}'
    call ann "/claims/$(claim ann)/progress" '{"done_to":3}'
    call olga /jobs/renumber

## Routes

A record's position is its place in the job, counted from 0, and a range leaves out its end. A list
takes `limit` (100, up to 5,000) and `cursor`, which is the `next` of the page before. An error is
`{"error": code, "message": …}`. To retry a POST safely, send the same `idempotency-key` header.

| Operator | |
|-|-|
| `POST /jobs` | Creates a job: `name`, and optionally `stretch_size` (1,000, up to 5,000), `lease_seconds` (60) and `slow_seconds` (10) |
| `POST /jobs/:job/keys` | Adds up to 5,000 `keys` of up to 256 bytes. `from` is how many the job has so far |
| `POST /jobs/:job/start` | Closes the list of keys, and opens the job to workers |
| `GET /jobs`, `GET /jobs/:job` | Counts the records in each state, and says if it `is_finished`. Workers may ask too |
| `GET /jobs/:job/set-aside` | Lists the records to fix, each with its two failures |
| `POST /jobs/:job/rerun` | Puts up to 5,000 set-aside `keys` back to waiting |
| `GET /jobs/:job/record?key=…` | Shows one record's state |
| `GET /jobs/:job/stretches/:state` | Lists what's `waiting`, `claimed`, `done` or `set_aside`, as when a job seems stuck |

| Worker | |
|-|-|
| `POST /jobs/:job/claims` | Asks for work. `status` is `wait` (ask again shortly), `finished`, or `claimed` with `id`, `start`, `end`, `keys` and `lease_seconds` |
| `POST /claims/:id/progress` | Says that the records before `done_to` are done. The reply has the claim's `end`, and may ask for a split with `split_at` |
| `POST /claims/:id/split` | Reports `done_to`, and gives up the records from `at` on |
| `POST /claims/:id/failure` | Reports `done_to`, and that the batch from there to `failed_to` failed, with a `reason` of up to 4,096 bytes. This ends the claim |
| `GET /claims` | Lists the caller's own claims, as after a restart |

## What a worker has to do

- **Convert a claim's records in order,** in batches of any size. The claim is over when `done_to`
  reaches its `end`.
- **Stop when the lease runs out,** or a report gets `claim_gone`. A progress report or a split
  renews the lease, even if nothing more is done. Count `lease_seconds` from when you first sent the
  last request that succeeded.
- **When a reply has `split_at`, confirm a point** past everything that you've begun. It needn't be
  the one proposed: `end` declines, and `done_to` gives everything back. Once you've sent it, leave
  the records from there on alone, even if no reply comes.
- **Report a crash.** Run the converter in a child process, or after a restart report what's left of
  each claim in `GET /claims` as a failed batch.
- **Make the conversion safe to repeat.** Records in a failed batch, and those that a silent worker
  never reported, are handed out again.

## What's proved, and what's tested

These are proved for every route, taking the store's word for its tables:
- Every record is in exactly one stretch, which gives it one state. None is lost or doubled.
- Until a claim's lease runs out, no other caller's request takes a record from it or shortens it.
- A record becomes done only by a request from the worker that holds it, and then stays done.
- A record is set aside only when the worker that holds it alone reports on it, and a different
  worker that held it has already recorded a failure of it.
- A submitted key never changes its text or its position.

These are proved of the functions in src/stretch.stet. That the routes pass them what the worker sent
is only tested.
- A split releases exactly the records from the confirmed point on, and the unfinished ones before
  it stay in their owner's claim.
- A failure counts against a record only if that was the whole batch. A larger batch comes back in
  pieces of at most half its size, rounded up. Silence counts as no failure.
- A report is accepted exactly when its positions are in order and inside what's left of the claim.

The rest is only tested: sign-in and roles, refusing duplicate keys, sending the right keys with a
claim, the counts and lists, the choice of what to hand out or split, when a lease ends, reruns,
that a job finishes, and surviving crashes. The tests compare the server with a model of each record,
simulate races, crashes and disk faults, and run the built server through a large job and the largest
requests (test/full_size.py). The server can't check that a worker keeps the rules above.
