# Renumbering Every Subscriber

An HTTP service that coordinates a bulk conversion. SPEC.md describes it.
