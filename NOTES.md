# Notes

There are no open questions about the spec.

## Rules that must always hold
1. Every record is always in exactly one state: waiting, claimed, done or set aside.
2. A split never hands over records that the first worker may still process. While its lease lasts,
   a worker loses only what it gives up itself, and a lease lasts as long as its worker was told, by
   the server's clock. A lower `lease_seconds` never shortens a held lease, and an operator can't end
   one.
3. A record is set aside only after failing alone on two different workers, neither of which is
   suspended at that moment, even by that very failure. A lapse never counts as a failure. The record
   then stays set aside until an operator reruns it, by its key or by a worker that it failed on.
4. A record is done only when the worker that holds it says so, and then it stays done.
5. Keys stay as the operator submitted them, and no key is in a job twice. A claim's keys are those of
   its own records. How a new job's keys were divided into pages makes no difference to its claims.
6. A bad record doesn't hold up the good ones: with two working workers that aren't suspended, a job
   finishes, unless a record stays stuck.
7. A request for work that's retried with its idempotency key, while that's kept, gets the claim
   that it got before. README.md has the one exception, a server that's short of memory or disk.
8. A suspended worker gets no new claim in that job until an operator resumes it. An operator can
   suspend, resume and rerun by name any listed worker that can sign in.
9. Failing on a record that already has another worker's failure never suspends a worker.
10. A request to change settings changes just those that it names, in just its own job. It changes no
    record's state, and suspends and resumes nobody. A refused one changes nothing.

## Other rules

### Requests
- Every operator and worker may use every job. A job is never paused, renamed or removed.
- An operator can't act as a worker, and a token that's in both lists is a worker's.
- Workers differ by name, so a renamed worker is a new one. The old name stays listed, and suspended
  if it was, and its failures count as another worker's.
- If the server refuses several workers' names, it names only one of them. It exits with 2.
- Keys are compared byte for byte, and needn't be sorted. Two jobs may have the same key.
- A page of keys or a rerun is taken whole or not at all.
- A setting that's sent as null gets 400.
- An idempotency key is kept on disk for a day, and a caller may send any number of them.

### Claims and splits
- Records whose claims have lapsed least often are handed out first. Among those, one that has
  failed alone goes ahead of the rest, but never to the worker that it failed on.
- A worker may hold 100 claims in a job, not counting any that have run out. A suspended worker gets
  `wait` however many it holds, and others may still ask it to split.
- A report can't go back on an earlier one: a lower `done_to` is refused.
- A claim is slow once it has lasted `slow_seconds` and, at its pace so far, needs longer than that
  again. Once it has lasted twice `slow_seconds`, it's slow whatever its pace.
- Each request that finds no work marks one slow claim, the one that would finish last. Its worker is
  asked for half of what it has left until it answers, even if `slow_seconds` is raised meanwhile. A
  claim with one record left is never asked.
- The end that a split releases goes to whoever asks next, and a worker may split unasked.

### Lapses
- Until a claim whose lease has run out is taken back, it counts as claimed, and a late report is
  accepted.
- A lapsed claim's unreported records go back in two halves, and the log names the worker. That adds
  to the worker's `lapses`, even while it's suspended.
- A lapse counts toward being stuck, on any worker, if the claim's `end` is then its `start` + 1. So
  a claim that a split has cut to one record counts, and a larger one with one record left doesn't.

### Failures and streaks
- A failed batch is one failure in its worker's counts, whatever its size, and even if the worker is
  suspended. The records that its report finishes clear the streak before it's counted.
- Only a failure that adds to a streak can suspend. So after `max_streak` is lowered, a worker that's
  past it goes on until its next such failure.
- Resuming a worker clears its streak, even if it isn't suspended.
- A failure is held against a record only if the record was the whole batch, and the worker isn't
  suspended. It's shown even once the record is done, and no other kind spares the next worker's
  streak. If its worker is suspended later, the next such failure takes its place.
- A rerun forgets a record's failures and lapses, and reopens a finished job. Workers have to ask
  again.
