# Renumbering Every Subscriber

This HTTP service coordinates a conversion over millions of records, a few of which crash the
converter. It converts nothing itself. An *operator* creates a *job* and submits the records' keys.
*Workers*, which are your own programs, *claim* stretches of those records, convert them and report
how far they've got.

An idle worker is given the end of a slow worker's claim, and a claim *lapses* if its worker is silent
for longer than its *lease*. A batch that fails is halved until the bad records are alone. A record
that fails alone on two workers is *set aside*, for the operator to fix and rerun. A worker that fails
on everything is *suspended*.

## Running a job

Build the server, and start it with a name and a token for each operator and worker. In real use,
make the tokens long and random.

```sh
stet build
OPERATOR_TOKENS=olga:olga-0123456789abcdef \
  WORKER_TOKENS=ann:ann-0123456789abcdef,bo:bo-0123456789abcdef tmp/main
```

In another shell, run a job of four records, of which S-3 is bad. This needs curl and jq.

```sh
call() {  # who, a path, and a body for a POST
  curl -sS -H "authorization: Bearer $1-0123456789abcdef" "127.0.0.1:8080$2" ${3:+--json "$3"} | jq -c .
}
claim() { call "$1" /jobs/renumber/claims '{}' | jq -r .id; }

# Olga submits the job.
call olga /jobs '{"name":"renumber"}'
call olga /jobs/renumber/keys '{"from":0,"keys":["S-1","S-2","S-3","S-4"]}'
call olga /jobs/renumber/start '{}'

# Ann claims all four, converts two, and crashes on a batch of the other two.
call ann "/claims/$(claim ann)/failure" '{"done_to":2,"failed_to":4,"reason":"crash"}'

# That batch is halved. S-3 fails alone on both workers, and Bo converts S-4.
call ann "/claims/$(claim ann)/failure" '{"done_to":2,"failed_to":3,"reason":"no postcode"}'
call bo "/claims/$(claim bo)/failure" '{"done_to":2,"failed_to":3,"reason":"no postcode"}'
call bo "/claims/$(claim bo)/progress" '{"done_to":4}'

# Olga sees what was set aside, fixes it and reruns it.
call olga /jobs/renumber/set-aside
call olga /jobs/renumber/rerun '{"keys":["S-3"]}'
call ann "/claims/$(claim ann)/progress" '{"done_to":3}'
call olga /jobs/renumber | jq -c '{is_finished, done, set_aside}'
```

It prints the new job, its number of records, the end of Bo's claim, the record to fix, the end of
Ann's last claim, and the finished job. The other replies have no body.

```text
{"name":"renumber","stretch_size":1000,"lease_seconds":60,"slow_seconds":10,"max_streak":50}
{"records":4}
{"done_to":4,"end":4}
{"records":[{"key":"S-3","position":2,"failures":[{"worker":"ann","reason":"no postcode"},{"worker":"bo","reason":"no postcode"}]}]}
{"done_to":3,"end":3}
{"is_finished":true,"done":4,"set_aside":0}
```

## Routes

A record's position is its place in the job, counted from 0, and a range leaves out its end. A list
takes `limit` (100, up to 5,000) and `cursor`, which is the `next` of the page before. An error is
`{"error": code, "message": …}`. To retry a POST safely, send the same `idempotency-key` header.

| Operator | |
|-|-|
| `POST /jobs` | Creates a job with a `name`, and any of the [settings](#changing-a-setting) |
| `POST /jobs/:job/keys` | Adds up to 5,000 `keys` of up to 256 bytes. `from` is how many the job has so far |
| `POST /jobs/:job/start` | Closes the list of keys, and opens the job to workers |
| `POST /jobs/:job/settings` | Changes one or more settings, at any time |
| `GET /jobs`, `GET /jobs/:job` | Counts the records in each state, those that are `stuck` and the `suspended` workers, and says if it `is_finished`. Workers may ask too |
| `GET /jobs/:job/set-aside` | Lists the records to fix, each with its two failures |
| `POST /jobs/:job/rerun` | Puts up to 5,000 set-aside `keys` back to waiting |
| `GET /jobs/:job/workers` | Lists by name the `workers` that have had a claim or an accepted report |
| `POST /jobs/:job/workers/:name/suspend`, `…/resume` | Stops a listed worker from getting claims in this job, or lets it go on |
| `POST /jobs/:job/workers/:name/rerun` | Puts back the first 5,000 records that are set aside with one of its failures. Says how many it put back (`rerun`), and how many are `left` |
| `GET /jobs/:job/stuck` | Lists the stuck `records` by position, each with its `key`, `position`, `lapses` and `last_worker` |
| `GET /jobs/:job/record?key=…` | Shows one record's state |
| `GET /jobs/:job/stretches/:state` | Lists what's `waiting`, `claimed`, `done` or `set_aside` |

| Worker | |
|-|-|
| `POST /jobs/:job/claims` | Asks for work. `status` is `wait` (ask again shortly), `finished`, or `claimed` with `id`, `start`, `end`, `keys` and `lease_seconds` |
| `POST /claims/:id/progress` | Says that the records before `done_to` are done. The reply has the claim's `end`, and may ask for a split with `split_at` |
| `POST /claims/:id/split` | Reports `done_to`, and gives up the records from `at` on |
| `POST /claims/:id/failure` | Reports `done_to`, and that the batch from there to `failed_to` failed, with a `reason` of up to 4,096 bytes. This releases the rest of the claim |
| `GET /claims` | Lists the caller's own claims, as after a restart |

So that a retry can get the same reply, a claim is cut short where its keys would take more than 1 MiB
less 256 bytes as JSON. If the server's memory (`STET_MEMORY`) is half full or its disk is nearly
full, a retry whose reply was over 2,000 bytes gets 409 `already_done` instead. The worker should then
find the claim in `GET /claims`, and give it back.

## What a worker has to do

- **Convert a claim's records in order,** in batches of any size. The claim is over when `done_to`
  reaches its `end`.
- **Stop when the lease runs out,** or a report gets `claim_gone`. A progress report or a split
  renews the lease, even if nothing more is done. Each claim has its own: count the `lease_seconds`
  that came with it, from when you first sent the last request that gave or renewed it. That's safe
  however the job's settings change. Listing a claim doesn't renew it.
- **When a reply has `split_at`, confirm a point** past everything that you've begun. It needn't be
  the one proposed: `end` declines, and `done_to` gives everything back. Once you've sent it, leave
  the records from there on alone, even if no reply comes.
- **Report a crash, and blame only the batch that was running.** Run each batch in a child process,
  with a time limit, since a hang has to be reported too. Or else run one batch at a time, and save
  its positions first. After a restart, report that batch as failed, and give back every other claim
  in `GET /claims`.
- **Make the conversion safe to repeat.** Records in a failed batch, and those that a silent worker
  never reported, are handed out again.

## What an operator has to do

### Running the server

The server listens on `HOST` and `PORT` (127.0.0.1:8080), and keeps its data in the folder `DATA`
(data/). Five million keys took about a minute to submit, 140 MB of memory and 400 MB of disk. Random
36-byte keys took three minutes and 740 MB of disk.

- **Give each worker its own name.** The name goes in paths, so the server won't start if one is `.`
  or `..`, or has such a part when cut at slashes, backslashes and semicolons. In a path,
  percent-encode the name, and send a slash as `%2F`.
- **Don't set the server's clock forward while workers hold claims.** That ends their leases early,
  and two workers may then convert the same record at once.
- **Stop the workers before you restore a backup,** or two of them may hold the same records.

### Changing a setting

You needn't stop or restart any worker.
- **`stretch_size`** (1,000, up to 5,000) is the most records in a new claim. Raise it if workers are
  mostly asking for work. Lower it if a few workers hold everything, or a crash throws away too much.
  Raising it doesn't join up records that were halved, split off or given back.
- **`lease_seconds`** (60, up to 86,400) is how long a worker may be silent. If the log says that
  healthy workers "went silent", raise it well over their longest gap between reports. Lower it if a
  dead worker's records sit idle too long. A change reaches a held claim at its next report, which
  renews it for this long, or for the length that it came with if that's longer.
- **`slow_seconds`** (10, up to 86,400) is how long a claim lasts before it can be asked to split. If
  healthy claims keep being split, raise it toward the time that one normally takes. Lower it if
  workers sit idle while a slow one plods on. It applies to held claims too.
- **`max_streak`** (50, up to 1,000,000) is the streak of failures that suspends a worker, and 0 means
  never.

### Freeing a dead worker's claims

The server can't know that a worker is dead, so its leases stand, even if you lower `lease_seconds` or
suspend it. An operator's token can't end them. If they're too long to wait out:

1. **Make sure that the worker has stopped,** in every process that has its token, and that nothing
   will restart it meanwhile. If it's still converting, two workers may convert the same records.
2. Give back its claims, in every job, **with its own token.** This needs curl and jq, and works
   even if the worker is suspended. Put your own address and its token in the first two lines:

```sh
server=127.0.0.1:8080
token=ann-0123456789abcdef

as_worker() {  # a path, and a body for a POST
  curl -sS -w '\n' -H "authorization: Bearer $token" "$server$1" ${2:+--json "$2"}
}

as_worker /claims | jq -r '.claims[] | "\(.id) \(.done_to)"' | while read -r id done_to; do
  as_worker "/claims/$id/split" "{\"done_to\":$done_to,\"at\":$done_to}"
done
as_worker /claims
```

The last line should print `{"claims":[]}`. What the worker had reported stays done, and the rest
goes to whoever asks next. That counts as neither a failure nor a lapse.

### When workers are suspended

`GET /jobs/:job/workers` shows each worker's `name`, whether it `is_suspended`, and these counts:

| Field | What it counts |
|-|-|
| `done`, `failures` | The records that it has reported done, and the failures that it has reported |
| `streak` | Its failures since it last finished a record or was resumed. It leaves out those of records that have ever been rerun, or that already had another worker's failure, even a suspended one's |
| `set_aside` | The records that are now set aside with one of its failures |
| `lapses` | Its claims that have lapsed, whatever their size. Nothing clears this |

A failure that raises a streak to `max_streak` or beyond suspends the worker. Until you resume it, it
gets no new claim in that job. It keeps the claims that it holds and its reports are accepted, but its
failures can't set a record aside. Two broken workers can confirm each other's failures, so each may
have nearly `max_streak` good records set aside before it's suspended.

**A job is only sure to finish with two working workers that aren't suspended.** A long run of bad
records looks just like broken workers, and may suspend them all. The job then waits for you, so
watch its `suspended`. To tell the two apart:

- If other workers' `done` keeps growing and their streaks stay low, the suspended ones are probably
  broken, above all if their own `done` is 0.
- If all are suspended, read the reasons in `GET /jobs/:job/set-aside` and
  `GET /jobs/:job/stretches/waiting`. Bad records tend to be neighbors, with reasons about their data.
- To be sure, run a suspended worker's converter by hand on a record that you know is good. If that
  fails, the worker is broken. If it works, and the failed records fail by hand too, they're bad.

**If workers are broken,** suspend any that aren't yet, and send `…/rerun` for each until `left` is 0.
That puts back any bad records of theirs too, which are then set aside again. If a rerun gets 503,
raise `STET_MEMORY` (128M is enough for the largest), or rerun fewer at a time by key. Resume a worker
only once its converter is mended, since failures of rerun records won't suspend it again.

A suspended worker's rerun doesn't clear its earlier failures on records that are still waiting. They
count again once it's resumed, so one failure on another worker then sets such a record aside.

**If the records are bad,** raise `max_streak` or set it to 0, and resume the workers. Once they're
past those records, set it back. Then fix the records that were set aside, and rerun them by key.

### When workers go silent

A claim lapses once its lease has run out and some worker asks for work. Lapses never suspend a
worker, so one that keeps claiming and never reports slows the job. **Suspend a worker by hand if its
`lapses` keeps growing and its `done` doesn't,** while other workers finish records, and resume it
once it's mended. If every worker's `lapses` grows, suspect a `lease_seconds` that's too short, or a
stuck record.

A record is *stuck* once two claims of it alone have lapsed, until it's done or set aside. It's
probably taking its workers down before they can report. It still counts as waiting or claimed, it's
still offered, and its job won't finish until a worker reports on it.

1. Look at each worker's `lapses`. If one has nearly all of them, the record may be good, so deal with
   that worker first.
2. Get the record's `key` from `GET /jobs/:job/stuck`, and look in the log of its `last_worker` for
   what happened. If that was a bad network or a restart, the next claim will finish the record.
3. Otherwise fix the record or the converter, and restart any workers that are down. It needs no
   rerun, and leaves the list when a worker has done it.
4. If you can't fix it yet, have your workers outlive the crash and report it. Once it has failed
   alone on two that aren't suspended, it's set aside and the job can finish.

### Upgrading

Any earlier release's data opens. **Back up first,** since an earlier release refuses data that uses a
field which it doesn't know. If a worker has a name that the server now refuses, stop it and
[free its claims](#freeing-a-dead-workers-claims) before you upgrade, since it can't sign in
afterwards. Its set-aside records can still be rerun by key.

Older data lacks what its release didn't record:
- Workers' counts and records' lapses start from the release that first kept them. So does knowing
  that a record has been rerun.
- A job from before `max_streak` has it at 0. The first start on such data reads every stretch, which
  took three seconds for half a million. It lists the workers that hold a claim, have a failure on a
  record or were the last to go silent on one alone. Any other is listed at its next claim.
- A claim from before `lease_seconds` could be changed goes by the value that its job was created with.
- If keys were stored before the server joined their pages, a claim may stop at the end of a page.

## What's proved, and what's tested

The proofs take the store's word for its tables, the library's for who is calling and what the
request says, and the server's clock for the time. The server can't check that a worker does its
duties. `stet prove --list-claims` lists every claim.

**Proved for every route,** including any that's added later:
- Every record is in exactly one state. It has one key, which never changes its text or its position.
- Until a lease runs out, its claim loses only what its own worker gives up. A new lease lasts
  exactly the job's `lease_seconds`, and no renewal is shorter than the length that it came with.
- A record becomes done only when the worker that holds it says so, and then stays done.
- A record is set aside only after failing alone on two different workers, neither of which is then
  suspended. It stays so until an operator's rerun names its key, or a worker that it failed on.
- A suspended worker gets no new claim in that job, and only an operator ends a suspension.
- Only an operator changes a job's settings, and that changes no record and no worker.

**Proved of today's routes,** though turning their answers into JSON is only tested:
- A new claim's reply describes the claim that was saved, with exactly its keys. The records that a
  report's reply says are left are just those that the worker still holds, on a renewed lease.
- A failure that suspends its worker sets no record aside. A lapse, or a failure of a record that
  already has another worker's, changes no streak and suspends nobody.
- Applying a request's settings changes just those that were sent, in just that job.
- Any keys that a page adds are the ones that it sent, and a new job's pages make one waiting stretch.
  No key is added twice, provided that the store's index finds every key, which is only tested.

**Proved of single steps,** though it's only tested that the routes take them with the right facts:
- A report's positions have to be in order and inside its claim. A split releases exactly the records
  from the confirmed point on, and a failed batch comes back in pieces of at most half its size,
  rounded up.
- The search for a slow claim picks one, if any that hasn't been asked has lasted twice `slow_seconds`
  and has two or more records left.

**Checked on every call:** a claim's id finds only that claim, and a rerun's key or worker's name finds
only its own records.

**Only tested:**
- Most of sign-in, which role may call each route, and which workers' names are refused.
- That valid requests are accepted, that bad values are refused, and that a request can be retried.
- Which records are handed out and how many, and which claim is asked to split.
- That a lapsed claim is taken back, that a rerun puts back all that it should, and that a job
  finishes.
- The lists and counts, when a record is stuck, and when a streak suspends its worker.
- Surviving crashes.

The tests compare the server with a model of each record and worker, and simulate races, crashes and
disk faults. The scripts in test/ run the built server through a large job, the largest requests and
this page's curl commands. Opening an earlier release's data was only tried by hand.

[NOTES.md](NOTES.md) has the rules that must always hold, and the finer ones that this page leaves out.
[AGENTS.md](AGENTS.md) says where each rule's code and tests are.
