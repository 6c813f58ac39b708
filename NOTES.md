# Notes

## Open questions about the spec
- **What happens to a worker that goes silent?** The spec doesn't say. If its records waited for its
  word, one dead machine would stall the job. So a claim is a lease, and a worker promises to stop
  when it runs out. What it converted but never reported is handed out again, so the conversion has
  to be safe to repeat on a record.
- **Is silence a failure?** Taken as no, since a bad network would then set good records aside. So a
  worker has to outlive its converter's crash, or report the failure once it has restarted.
- **What makes two workers different?** Their names, which the operator ties to their tokens.

## Rules that must always hold
1. Every record is always in exactly one state: waiting, claimed, done or set aside.
2. A split never hands over records that the first worker may still process. While its lease lasts,
   a worker loses only what it gives up itself.
3. A record is set aside only after failing alone on two different workers.
4. A record is done only when the worker that holds it says so, and then it stays done.
5. The keys that I submitted stay as I submitted them, and no key is in a job twice.
6. A bad record doesn't hold up the good ones: with two working workers, a job finishes.
