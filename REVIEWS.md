# Reviews

## 2027-01-09, of fe9f06a

### What I tried
All of it was on the built server. I found one bug, and no lost data, panic or wrong state.
- Odd settings, keys, positions, cursors and worker names, a stranger, the wrong role, and the example
  in README.md.
- Eight workers at once, with bad records, silences, splits, retries, suspensions and changes of
  settings, through 37 kills of the server. No two live leases shared a record, and just the bad
  records were set aside.
- A million random 256-byte keys, 30,000 claims held at once, 100,000 claims in a row, and listing
  and rerunning 6,000 records with the longest reasons in a `STET_MEMORY` of 128M.
- Data from three earlier releases with claims held, and going back to each. A second server on the
  same data, and a journal that was cut short or missing, were refused.
- Not seen: `already_done`, which 400,000 keys in 32M didn't bring on. Not tried: a full disk, or
  moving the clock.

### Bugs
**1. A claim is never larger than the page that its keys were submitted in, so raising `stretch_size`
can do nothing.**
- **Input:** create a job with `stretch_size` 1000, submit S-1 to S-10000 in ten pages of 1,000, and
  start it. Ann claims 0 to 1,000 and finishes them. The operator sends `{"stretch_size":5000}`, and
  gets 204. Ann asks again.
- **Right answer:** 1,000 to 6,000. Those records are all waiting, and none was ever claimed, halved
  or split. The ticket says that the job goes by the new value, without submitting the keys again.
  README.md says to raise it for larger claims, and that short keys "come 5,000 to a claim". Neither
  it nor NOTES.md says that the size of a page matters.
- **What it did:** 1,000 to 2,000, and eight more claims of 1,000, with no warning. The only remedy is
  a new job. It's the same if the size is set at creation: 100,000 keys with `stretch_size` 5000 took
  1,000 claims when sent in pages of 100, and 20 in pages of 5,000.
- The test "workers get the keys just as they were submitted…" expects such a short claim, 4 to 6.

### For the owner to decide
These follow the rules as they're written, but could hurt.
1. **Scattered bad records can suspend a healthy worker, and README.md then points to the worker.**
   With the default settings and a million records, one in every 10,000 was bad. Ann did all that she
   could before Bo joined. Records that have failed alone go out first, so Bo got 50 bad ones in a
   row, and was suspended with `done` 0. The job stalled with 51 waiting. README.md warns only of "a
   long run" of bad records, and says that such a worker is "probably broken, above all if their own
   `done` is 0". Should confirming another worker's failure add to a streak?
2. **A mistaken `lease_seconds` can't be taken back from a dead worker's claim.** Ann's claim came
   with 1. The operator set 86400, she reported once and died, and the operator set 1 again. Three
   seconds later Bo still got `wait`, even once she was suspended. By NOTES.md, her records are idle
   for a day, though she was only ever told one second. A claim that came with a long lease is held
   likewise, which is the open question in NOTES.md. Should an operator be able to end such a claim?
3. **A mended worker's old failure counts again once it's resumed.** Ann, broken, failed S-1 alone and
   was suspended. Following README.md, the operator sent her `…/rerun` (`left` 0) and resumed her.
   She wasn't offered S-1, and one failure on Bo set it aside, with the broken converter's as the
   other. NOTES.md says so, but the operator's steps in README.md don't.

## 2027-01-09, of 03f6d9c

### What I tried
I looked where the review above didn't. The code is the same, so its findings stand. I found one small
bug, and no lost data, panic or wrong state. All but the last item was on the built server.
- Five million keys in a `STET_MEMORY` of 64M, with each request for work sent twice under one
  idempotency key. Every key came once, in order. Three retries got `already_done`, as README.md allows.
- Two operators submitting the same million keys at once, through 39 kills and shutdowns.
- Setting aside 60,000 records, rerunning them by worker and finishing them. Also 6,000 jobs, and
  120,000 renewals beside an idle worker. Nothing slowed down much.
- Paging through the set-aside list while rerunning it, keys and reasons made of control characters,
  names that begin with another name, odd token lists, and a data folder behind a link.
- Failed writes, by a limit on file size. The report got 507, and worked once the limit was lifted.
- In simulation, a full disk, and the clock moved either way. Setting it back an hour cut no lease
  short, though a silent worker's claim then outlasted its lease.

### Bugs
**1. A worker whose name has a `.` or `..` segment can be suspended by its streak, but never resumed.**
- **Input:** start the server with workers named `./ann` and `bo`. A job has only S-1, and `max_streak`
  1. S-1 fails alone on `./ann`, who is then listed as suspended. The operator sends
  `POST /jobs/j/workers/.%2Fann/resume`.
- **Right answer:** 204, and she's resumed. She's a listed worker, and README.md puts no limit on
  names. Or else the server should have refused that name when it started.
- **What it did:** 400 `odd_path`, and the same for `./ann` and `%2E%2Fann`, and for `…/suspend` and
  `…/rerun`. Once S-1 has failed on Bo, both get `wait`, and the job can't finish until a worker with
  another name joins. The names `.`, `..`, `x/../y` and `a\..\b` are refused likewise. Such names
  will be rare. `CORP\conv1` works, and so does any other slash that I tried, if it's sent as `%2F`,
  which README.md doesn't mention.

### For the owner to decide
These follow the rules as they're written, but could hurt.
1. **A broken worker that dies before it reports is never suspended, and makes good records stuck.**
   A job had 20,000 good records and `lease_seconds` 1. Ann and Bo alone took 3 seconds and 20 claims.
   Then Cy joined, asking for work every 20 ms and never reporting, like a worker that crashes and is
   restarted. The job took 33 seconds, Ann and Bo needed 265 claims, and up to 26 good records were
   `stuck` at once. The list of workers showed Cy with `done`, `failures` and `streak` all 0. Only the
   log and `last_worker` point to her, and README.md's steps for a stuck record don't mention
   suspending a worker. Should the list count each worker's lapses?
2. **Restoring a backup can give two workers the same records.** README.md says to back up, but not
   how to restore. I copied the data while Ann held 0 to 100. She then split at 50, and Bo got 50 to
   100. After I restored the copy, Ann's next report was told `end` 100, while Bo's lease still ran.
   He only learned of it from `claim_gone`. Should README.md say to stop the workers first?
3. **A rerun that names a set-aside key twice is told that it isn't set aside.** `["S-1","S-1"]` gets
   409 "keys[1] isn't set aside.", and S-1 stays set aside. A test expects that refusal, but its words
   could make an operator think that the record had been rerun already.
