# Notes

## Open questions about the spec
- **Is it right to refuse a worker named `a;.` or `..;a` too?** The owner's rule cuts a name only at
  slashes and backslashes. But the HTTP library also cuts at semicolons, so nobody could resume such
  a worker, which would break rule 15. The other way is to allow dot segments in every route's path.

## Rules that must always hold
1. Every record is always in exactly one state: waiting, claimed, done or set aside.
2. A split never hands over records that the first worker may still process. While its lease lasts,
   a worker loses only what it gives up itself, and a lease lasts as long as its worker was told, by
   the server's clock. A lower `lease_seconds` never shortens a held lease, and an operator can't end
   one.
3. A record is set aside only after failing alone on two different workers. It then stays set aside
   until an operator reruns it, by its key or by a worker that it failed on.
4. A record is done only when the worker that holds it says so, and then it stays done.
5. The keys that I submitted stay as I submitted them, and no key is in a job twice. A claim's keys
   are those of its own records.
6. A bad record doesn't hold up the good ones: with two working workers that aren't suspended, a job
   finishes, unless a record stays stuck.
7. A request for work that's retried with its idempotency key, while that's kept, gets the claim
   that it got before. README.md has the one exception, a server that's short of memory or disk.
8. No number of lapses sets a record aside or counts as its failure.
9. No record becomes set aside on a failure from a worker that's suspended at that moment. That goes
   for both of its failures, and for the one that suspends the worker.
10. A suspended worker gets no new claim in that job until an operator resumes it.
11. A request to change settings changes just those that it names, in just its own job. A refused one
    changes nothing.
12. That request itself changes no record's state, and suspends and resumes nobody.
13. Failing on a record that already has another worker's failure never suspends a worker.
14. How a new job's keys were divided into pages makes no difference to its claims.
15. An operator can suspend, resume and rerun by name any listed worker that can sign in.

## Other rules
- Each renewal of a lease runs for the longer of what its worker was told with the claim and the
  job's `lease_seconds` at that moment. A change of settings itself moves no lease's end. A claim
  that's older than changeable leases was told the `lease_seconds` that its job was created with.
- A new `stretch_size` is for new claims. It resizes none that's held, and joins no stretches that
  were halved, split off or otherwise given back.
- A new `slow_seconds` also judges the claims that are already held, from when each began. One that
  has been asked to split stays asked.
- A setting that's sent as null gets 400.
- Workers differ by name. A record that has failed alone waits for a second name, so with only one
  worker its job doesn't finish.
- A claim is slow once it has lasted `slow_seconds` and, at its pace so far, needs longer than that
  again. Once it has lasted twice `slow_seconds`, it's slow whatever its pace. Each request that
  finds no work marks one slow claim, the one that would finish last, and its owner is asked for
  half of what it has left. A claim with one record left is never asked.
- The end that a split releases goes to whoever asks next, and a worker may split unasked.
- Records whose claims have lapsed least often are handed out first. Among those, one that has
  failed alone goes ahead of the rest, but never to the worker that it failed on.
- A failure releases the rest of its claim too.
- A lapsed claim's unreported records go back in two halves, and the log names the worker. A record
  that silently kills every worker ends up alone, and is offered again, behind other work, until
  someone reports on it.
- A lapse counts toward being stuck, on any worker, if the claim's `end` is then its `start` + 1. So
  a claim that a split has cut to one record counts, and a larger one with one record left doesn't.
  A failure or a split keeps the count, and a rerun clears it. Older data starts from none.
- A claim lapses only when some worker asks its job for work. Until then it counts as claimed, and a
  late report is accepted.
- A worker's `lapses` counts just the claims that were taken back for silence, even while it's
  suspended, and not one that's given back or reported on late.
- A report can't go back on an earlier one: a lower `done_to` is refused.
- A record that failed once and was then done still shows that failure.
- A failed batch is one failure in its worker's counts, whatever its size. A suspended worker's
  reports are counted like any other's, and its failed batches are halved.
- Only a failure that adds to a streak can suspend. So after `max_streak` is lowered, a worker that's
  past it goes on until its next such failure. The records that a report finishes clear the streak
  before its failure is counted.
- A failure that wasn't held against a record, such as a larger batch's or a suspended worker's,
  doesn't keep the next one from adding to a streak.
- Resuming a worker clears its streak, even if it isn't suspended.
- A suspended worker's earlier failure stays on a waiting record until another takes its place, so it
  counts again if the worker is resumed first.
- In data that's older than the list of workers, those are listed that hold a claim, have a failure on
  a record, or were the last to go silent on one alone. Any other is listed at its next claim. A
  record that was rerun before then counts as never rerun.
- A suspended worker gets `wait` even if it holds 100 claims, and others may still ask it to split.
- A rerun forgets a record's failures, and reopens a finished job. Workers have to ask again.
- An idempotency key is kept on disk for a day, and a caller may send any number of them.
- A page of keys or a rerun is taken whole or not at all.
- Keys are compared byte for byte, and needn't be sorted. Two jobs may have the same key.
- A worker may hold 100 claims in a job, not counting any that have run out.
- If several workers' names have a `.` or `..` part, the server names only the first. It exits
  with 2. An operator's name may have such a part.
- A renamed worker is a new one. The old name stays listed, and suspended if it was, and its failures
  count as another worker's.
- An operator can't act as a worker, and a token that's in both lists is a worker's.
- Every operator and worker may use every job. A job is never paused, renamed or removed.
