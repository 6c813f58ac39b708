#!/usr/bin/env python3
"""Frees a dead worker's long claims with the very commands that README.md gives."""
import time

from harness import Client, readme_blocks, run_commands, running_server, submit


def follow_readme():
    """Runs that section's commands, which have Ann's token, and returns their last line."""
    [commands] = readme_blocks("### Freeing a dead worker's claims")
    return run_commands(commands).splitlines()[-1]


def span(claim):
    return (claim["start"], claim["end"]) if claim["status"] == "claimed" else claim["status"]


def free_a_mistaken_lease():
    submit("j", 2, lease_seconds=1)
    claim = ann.post("/jobs/j/claims")
    assert span(claim) == (0, 2)
    operator.post("/jobs/j/settings", {"lease_seconds": 86_400})
    ann.post(f"/claims/{claim['id']}/progress", {"done_to": 1})
    operator.post("/jobs/j/settings", {"lease_seconds": 1})
    time.sleep(3)
    assert span(bo.post("/jobs/j/claims")) == "wait"

    assert follow_readme() == '{"claims":[]}'
    assert span(bo.post("/jobs/j/claims")) == (1, 2)
    listed = operator.get("/jobs/j/workers")["workers"][0]
    assert [listed[field] for field in ["name", "done", "failures", "lapses"]] == ["ann", 1, 0, 0]


def free_the_most_claims_of_a_suspended_worker():
    """She holds as many as she may in each of two jobs, and Bo's claim has to be left alone."""
    jobs = ["one", "other"]
    for job in jobs:
        submit(job, 202, stretch_size=2, lease_seconds=86_400)
        for worker in [ann] * 100 + [bo]:
            assert worker.post(f"/jobs/{job}/claims")["status"] == "claimed"
        operator.post(f"/jobs/{job}/workers/ann/suspend")

    assert follow_readme() == '{"claims":[]}'
    for job in jobs:
        shown = operator.get(f"/jobs/{job}")
        assert (shown["waiting"], shown["claimed"], shown["done"]) == (200, 2, 0)


with running_server():
    operator, ann, bo = Client("olga"), Client("ann"), Client("bo")
    free_a_mistaken_lease()
    free_the_most_claims_of_a_suspended_worker()
