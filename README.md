# Renumbering Every Subscriber

An HTTP service that coordinates a conversion over millions of records. An operator submits the
record keys, and workers claim stretches of them and report their progress. Idle workers get the end
of a slow worker's stretch. A batch that fails is halved until the bad records are alone, and those
are set aside for the operator to fix and rerun. A worker that fails on everything is suspended.

## Running it

    stet build
    OPERATOR_TOKENS=olga:olga-0123456789abcdef \
      WORKER_TOKENS=ann:ann-0123456789abcdef,bo:bo-0123456789abcdef tmp/main

Use long random tokens, and give each worker its own name. It listens on `HOST` and `PORT`
(127.0.0.1:8080), and keeps its data in the folder `DATA` (data/). Five million keys took about a
minute to submit, 140 MB of memory and 400 MB of disk. Random 36-byte keys took three minutes and
740 MB of disk.

A worker's name goes in paths, so the server won't start if one is `.` or `..`, or has such a part
when cut at slashes, backslashes and semicolons. In a path, percent-encode the name, and send a slash
as `%2F`. An earlier release's data may still mention such a name. Before you upgrade, stop that
worker and [free its claims](#freeing-a-dead-workers-claims), since it can't sign in afterwards. Its
set-aside records can still be rerun by key.

**Don't set the server's clock forward while workers hold claims.** Leases go by that clock, so that
ends them early, and two workers may then convert the same record at once.

In another shell, run a job of four records, of which S-3 is bad:

    call() {  # who, path, and a body for a POST
      curl -s -H "authorization: Bearer $1-0123456789abcdef" "127.0.0.1:8080$2" ${3:+--json "$3"}
    }
    claim() { call "$1" /jobs/renumber/claims '{}' | sed 's/.*"id":"\([^"]*\)".*/\1/'; }

    call olga /jobs '{"name":"renumber"}'
    call olga /jobs/renumber/keys '{"from":0,"keys":["S-1","S-2","S-3","S-4"]}'
    call olga /jobs/renumber/start '{}'

    # Ann converts two records, and then crashes on a batch of the other two.
    call ann "/claims/$(claim ann)/failure" '{"done_to":2,"failed_to":4,"reason":"crash"}'

    # S-3 fails alone on both workers, and S-4 is fine.
    call ann "/claims/$(claim ann)/failure" '{"done_to":2,"failed_to":3,"reason":"no postcode"}'
    call bo "/claims/$(claim bo)/failure" '{"done_to":2,"failed_to":3,"reason":"no postcode"}'
    call bo "/claims/$(claim bo)/progress" '{"done_to":4}'

    call olga /jobs/renumber/set-aside
    call olga /jobs/renumber/rerun '{"keys":["S-3"]}'
    call ann "/claims/$(claim ann)/progress" '{"done_to":3}'
    call olga /jobs/renumber

## Routes

A record's position is its place in the job, counted from 0, and a range leaves out its end. A list
takes `limit` (100, up to 5,000) and `cursor`, which is the `next` of the page before. An error is
`{"error": code, "message": …}`. To retry a POST safely, send the same `idempotency-key` header.

| Operator | |
|-|-|
| `POST /jobs` | Creates a job: `name`, and optionally `stretch_size` (1,000, up to 5,000), `lease_seconds` (60), `slow_seconds` (10) and `max_streak` (50, up to 1,000,000) |
| `POST /jobs/:job/keys` | Adds up to 5,000 `keys` of up to 256 bytes. `from` is how many the job has so far |
| `POST /jobs/:job/start` | Closes the list of keys, and opens the job to workers |
| `POST /jobs/:job/settings` | Changes one or more of `stretch_size`, `lease_seconds`, `slow_seconds` and `max_streak`, at any time and within the same limits. The rest keep their values. That itself changes no record, and suspends and resumes nobody |
| `GET /jobs`, `GET /jobs/:job` | Counts the records in each state, those that are `stuck` and the `suspended` workers, and says if it `is_finished`. Workers may ask too |
| `GET /jobs/:job/set-aside` | Lists the records to fix, each with its two failures |
| `POST /jobs/:job/rerun` | Puts up to 5,000 set-aside `keys` back to waiting |
| `GET /jobs/:job/workers` | Lists by `name` the `workers` that have had a claim or an accepted report |
| `POST /jobs/:job/workers/:name/suspend`, `…/resume` | Stops a listed worker from getting claims in this job, or lets it go on |
| `POST /jobs/:job/workers/:name/rerun` | Puts back the first 5,000 records that are set aside with one of that name's failures. Says how many it put back (`rerun`), and how many are `left` |
| `GET /jobs/:job/stuck` | Lists the stuck `records` by position, each with its `key`, `position`, `lapses` and `last_worker` |
| `GET /jobs/:job/record?key=…` | Shows one record's state |
| `GET /jobs/:job/stretches/:state` | Lists what's `waiting`, `claimed`, `done` or `set_aside`, as when a job seems stalled |

| Worker | |
|-|-|
| `POST /jobs/:job/claims` | Asks for work. `status` is `wait` (ask again shortly), `finished`, or `claimed` with `id`, `start`, `end`, `keys` and `lease_seconds` |
| `POST /claims/:id/progress` | Says that the records before `done_to` are done. The reply has the claim's `end`, and may ask for a split with `split_at` |
| `POST /claims/:id/split` | Reports `done_to`, and gives up the records from `at` on |
| `POST /claims/:id/failure` | Reports `done_to`, and that the batch from there to `failed_to` failed, with a `reason` of up to 4,096 bytes. This ends the claim |
| `GET /claims` | Lists the caller's own claims, as after a restart |

So that a retry can get the same reply, a claim's keys take at most 1,048,320 bytes (1 MiB less 256)
as JSON, counting each one's quotes, escapes and comma. If `stretch_size` keys would take more, the
claim has fewer records. Keys of up to 206 letters and digits come 5,000 to a claim.

The pages that keys were submitted in make no difference to claims. The exception is keys that an
earlier release stored, where a claim may still stop at the end of a page.

While the server's memory (`STET_MEMORY`) is half full or its disk is nearly full, the store keeps
no reply of over 2,000 bytes, and a retry of one gets 409 `already_done`. The worker should then
find the claim in `GET /claims`, and give it back.

## When to change a setting

You needn't stop or restart any worker.
- **`lease_seconds`:** raise it if the log says that healthy workers "went silent", until it's well
  over their longest gap between reports. Lower it if a dead worker's records sit idle too long.
  A higher value reaches a held claim at its next report. A lower one never takes a claim below the
  length that it came with, since its worker counts on that, and never shortens a held lease. Wait
  those out, or [free a dead worker's claims](#freeing-a-dead-workers-claims).
- **`stretch_size`:** raise it if workers finish claims so fast that they're mostly asking for work.
  Lower it if a few workers hold everything while others wait, or a crash throws away too much. It
  applies to new claims, but doesn't join up records that were halved, split off or given back.
- **`slow_seconds`:** raise it if healthy claims keep being split, toward the time that one normally
  takes. Lower it if workers sit idle while a slow one plods on. It applies to held claims too.

Back up before upgrading to a release that can change these. The earlier one refuses the data once a
claim has been made or `lease_seconds` has been set.

## Freeing a dead worker's claims

The server can't know that a worker is dead, so its leases stand, even if you lower `lease_seconds` or
suspend it. An operator's token can't end them. If they're too long to wait out:

1. **Make sure that the worker has stopped,** in every process that has its token, and that nothing
   will restart it meanwhile. If it's still converting, two workers may convert the same records.
2. Give back its claims, in every job, **with its own token.** This needs curl and jq, and works
   even if the worker is suspended. Put your own address and its token in the first two lines:

```sh
server=127.0.0.1:8080
token=ann-0123456789abcdef

as_worker() {  # a path, and a body for a POST
  curl -sS -w '\n' -H "authorization: Bearer $token" "$server$1" ${2:+--json "$2"}
}

as_worker /claims | jq -r '.claims[] | "\(.id) \(.done_to)"' | while read -r id done_to; do
  as_worker "/claims/$id/split" "{\"done_to\":$done_to,\"at\":$done_to}"
done
as_worker /claims
```

The last line should print `{"claims":[]}`. What the worker had reported stays done, and the rest
goes to whoever asks next. That counts as neither a failure nor a lapse.

## When workers are suspended

For each worker of a job, `GET /jobs/:job/workers` shows:

| Field | |
|-|-|
| `name`, `is_suspended` | |
| `done`, `failures` | How many records it has reported done, and how many failures it has reported |
| `streak` | Its failures since it last finished a record or was resumed, leaving out those of records that have ever been rerun, or that already had another worker's failure, even a suspended one's |
| `set_aside` | How many records are now set aside with one of its failures |
| `lapses` | How many of its claims have lapsed, whatever their size. Resuming it or a rerun doesn't clear this |

A failure that raises a streak to the job's `max_streak` or beyond suspends the worker, and 0 means
never. Until you resume it, it gets no new claim in that job. It keeps the claims that it holds and
its reports are accepted, but none of its failures can set a record aside. What's already set aside
stays so.

Confirming another worker's failure never suspends a worker, so one that joins late can work through
any number of known bad records. The price is that two broken workers can confirm each other's
failures, and so each may have nearly `max_streak` good records set aside before it's suspended.

**A job is only sure to finish with two working workers that aren't suspended.** A long run of bad
records looks just like broken workers, and may suspend them all. The job then waits for you, so
watch its `suspended`. To tell the two apart, look at the list:

- If other workers' `done` keeps growing and their streaks stay low, the suspended ones are probably
  broken, above all if their own `done` is 0.
- If all are suspended, read the reasons in `GET /jobs/:job/set-aside` and
  `GET /jobs/:job/stretches/waiting`. Bad records tend to be neighbors, with reasons about their data,
  that stopped workers which had been doing well.
- To be sure, run a suspended worker's converter by hand on a record that you know is good. If that
  fails, the worker is broken. If it works, and the failed records fail by hand too, they're bad.

**If workers are broken,** suspend any that aren't yet. Send `…/rerun` for each until `left` is 0.
That puts back any bad records of theirs too, which are then set aside again. Resume a worker only
once its converter is mended, since failures of rerun records won't suspend it again. A rerun of
5,000 records with the longest reasons fits in a `STET_MEMORY` of 128M, but gets 503 at 64M. If that
happens, raise the limit, or rerun fewer at a time by key.

**If the records are bad,** raise `max_streak` or set it to 0, and resume the workers. Once they're
past those records, set it back. Then fix the records that were set aside, and rerun them by key.

A job from before this setting has `max_streak` 0, and its workers' `done`, `failures` and `streak`
count from the upgrade. Back up before upgrading. The first start reads every stretch, which took
three seconds for half a million.

## When a worker dies before it reports

A worker that keeps claiming and never reports slows the job, and can make good records stuck. Lapses
add to none of its other counts and never suspend it, so if a job is slow, look at `lapses` in
`GET /jobs/:job/workers`. A claim lapses once its lease has run out and some worker asks for work.

- **Suspend a worker by hand if its `lapses` keeps growing and its `done` doesn't,** while other
  workers finish records. Resume it once it's mended.
- If every worker's `lapses` grows, suspect a `lease_seconds` that's too short, or a stuck record,
  which takes down healthy workers too.

In data from an earlier release, `lapses` counts from the upgrade. Back up before upgrading.

## When a record is stuck

A record is *stuck* once two claims of it alone have lapsed, until it's done or set aside. It's
probably taking its workers down before they can report. Silence isn't failure, so it still counts as
waiting or claimed, it's still offered, and its job won't finish until a worker reports on it.

1. Look at `lapses` in `GET /jobs/:job/workers`. If one worker has nearly all of them, the record may
   be good, so deal with that worker first, as above.
2. Get its `key` from `GET /jobs/:job/stuck`, and look in the log of its `last_worker` for what
   happened. If that was a bad network or a restart, the next claim will finish the record.
3. Otherwise fix the record or the converter, and restart any workers that are down. It needs no
   rerun, and leaves the list when a worker has done it.
4. If you can't fix it yet, have your workers outlive the crash and report it, as below. Once it has
   failed alone on two that aren't suspended, it's set aside and the job can finish.

## What a worker has to do

- **Convert a claim's records in order,** in batches of any size. The claim is over when `done_to`
  reaches its `end`.
- **Stop when the lease runs out,** or a report gets `claim_gone`. A progress report or a split
  renews the lease, even if nothing more is done. Each claim has its own: count the `lease_seconds`
  that came with it, from when you first sent the last request that gave or renewed it. That's safe
  however the job's settings change. Listing a claim doesn't renew it.
- **When a reply has `split_at`, confirm a point** past everything that you've begun. It needn't be
  the one proposed: `end` declines, and `done_to` gives everything back. Once you've sent it, leave
  the records from there on alone, even if no reply comes.
- **Report a crash, and blame only the batch that was running.** Run each batch in a child process,
  with a time limit, since a hang has to be reported too. Or else run one batch at a time, and save
  its positions first. After a restart, report that batch as failed, and give back every other claim
  in `GET /claims`.
- **Make the conversion safe to repeat.** Records in a failed batch, and those that a silent worker
  never reported, are handed out again.

## What's proved, and what's tested

The proofs take the store's word for its tables, the library's for who is calling and what the
request says, and the server's clock for the time. The server can't check that a worker keeps the
rules above.

**Proved for every route,** including any that's added later:
- Every record is in exactly one state. None is lost or doubled.
- Until a lease runs out, its claim loses only what its own worker gives up in a report on that
  claim: the records before `done_to`, those from a split's `at` on, or all of them with a failure.
  No other request takes a record from it or moves the end of its lease, even one by that worker.
- A lease is given only to the caller, for exactly the job's `lease_seconds`.
- Only its worker's report renews a lease. It then runs for the length that it came with, or for the
  job's current `lease_seconds` if that's longer. A claim from before that setting could be changed
  goes by the value that its job was created with.
- Only an operator's request changes a job's settings, and one that does changes no record's state
  and suspends and resumes nobody.
- A record becomes done only when the worker that holds it reports a `done_to` past it, and then
  stays done.
- A failure is held against a record only when the worker that holds it reports a failed batch of
  just that record. It takes two such failures, on different workers, to set a record aside.
- A failure that's held against a record stays until the record is rerun, or a new one takes its
  place. The new one has to be the same worker's, unless that worker is suspended.
- A set-aside record stays just as it is, until an operator's rerun names its job, and its key or a
  worker that it failed on.
- No record becomes set aside if the worker of either failure is suspended, and no new failure of a
  suspended worker's is held against a record.
- A suspended worker gets no new claim in that job, and only an operator's request ends a suspension.
- The server remembers exactly which records have ever been rerun.
- A record's count of `lapses` goes up by one, and names the worker, just when a claim of it alone
  lapses. Only a rerun clears it. That two make it stuck, and listing it, are only tested.
- A job has one key for each record, and no others. A key never changes its text or its position.

**Proved of today's code,** though turning its answers into JSON is only tested:
- A new claim's reply has the `id`, `start`, `end` and `lease_seconds` of the claim that was saved,
  and its `keys` are exactly those from `start` to `end`, in order. If a report's reply says that
  records are left, they're just those that the worker still holds, and its lease has been renewed.
- Applying a request's settings gives its job each one that was sent, and leaves the other settings,
  the other jobs, the records and the workers as they were. For an unknown job, it changes nothing.
  That a request with a bad value is refused, and changes nothing, is only tested.
- A failure that suspends its worker sets no record aside.
- A failure of a record that already has another worker's changes no streak, and suspends nobody.
  Nor does taking back lapsed claims.
- Only the resume route ends a suspension, and just for the job and the worker that it was sent.
- Any keys that a page adds are the ones that it sent, in order, starting at `from`.
- However many pages a new job's keys come in, they make one waiting stretch, and a page changes no
  earlier record's state. That the claims are then the same as for one page is only tested.
- Adding keys never puts one in a job twice, provided that the store's index finds every key, which
  is only tested. The store also checks for a duplicate on every change.
- A token signs in as an operator only if it wasn't found among the workers'.
- A stretch's counts agree with its records' states, and looking up a position finds its stretch.
  Adding up a job's counts, and so saying that it's finished, is only tested.

**Proved of one step of a request** (in src/stretch.stet and src/pace.stet). Beyond what the first
list says, it's only tested that the routes take these steps, and give them the right facts: what the
worker sent, who is suspended, and the job's claims and settings.
- A report is accepted only if its positions are in order and inside what's left of the claim.
- A split releases exactly the records from the confirmed point on.
- A failed batch of one record counts against it, unless its worker is suspended. A larger batch
  comes back in pieces of at most half its size, rounded up. Silence counts as no failure.
- The search for a claim to split picks one, if any has lasted twice `slow_seconds`, has two or more
  records left and hasn't been asked.

**Checked on every call:** that a claim's id finds that claim and no other, and that a rerun's key or
worker's name finds only its own records.

**Only tested:**
- The rest of sign-in, and which role may call each route.
- That the server starts only with workers that an operator can suspend, resume and rerun by name.
- That valid requests and reports are accepted, and that a request for work can be retried.
- Which records are handed out, and how many.
- That a worker's finding no work starts the search for a claim to split, which one is picked, and
  telling its worker.
- That a lapsed claim is taken back, that a rerun puts back every record that it should, and that a
  job finishes.
- The lists, the rest of a worker's counts, and when its streak suspends it.
- Surviving crashes.

The tests compare the server with a model of each record and worker, and simulate races, crashes and
disk faults. The scripts in test/ run the built server through a large job, the largest requests, a
broken worker and the commands above that free a dead one's claims. Opening an earlier release's
data was only tried by hand.
