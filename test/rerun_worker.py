#!/usr/bin/env python3
"""Reruns more of a worker's records than one request takes, each with the longest reasons."""
import time
from concurrent.futures import ThreadPoolExecutor

from harness import PAGE, Client, running_server, submit

THREADS = 8


def fail_records(name, count):
    """Has a worker fail on the next `count` records that it's given."""
    def fail_share(thread):
        worker = Client(name)
        for _ in range(thread, count, THREADS):
            claim = worker.post("/jobs/big/claims")
            failure = {"done_to": claim["start"], "failed_to": claim["end"], "reason": "x" * 4096}
            worker.post(f"/claims/{claim['id']}/failure", failure)

    with ThreadPoolExecutor(THREADS) as pool:
        list(pool.map(fail_share, range(THREADS)))


def set_aside():
    return [record["position"] for record in operator.get("/jobs/big/set-aside")["records"]]


with running_server():
    submit("big", PAGE + 2, stretch_size=1, max_streak=0)
    for name, count in [("ann", PAGE + 1), ("bo", PAGE + 2), ("cy", 1)]:
        fail_records(name, count)

    operator = Client("olga")
    assert operator.get("/jobs/big")["suspended"] == 0
    workers = operator.get("/jobs/big/workers")["workers"]
    assert [worker["set_aside"] for worker in workers] == [PAGE + 1, PAGE + 2, 1]

    began = time.monotonic()
    assert operator.post("/jobs/big/workers/ann/rerun") == {"rerun": PAGE, "left": 1}
    print(f"the largest rerun: {time.monotonic() - began:.2f} s")
    assert set_aside() == [PAGE, PAGE + 1]

    assert operator.post("/jobs/big/workers/ann/rerun") == {"rerun": 1, "left": 0}
    for name in ["ann", "zed"]:
        assert operator.post(f"/jobs/big/workers/{name}/rerun") == {"rerun": 0, "left": 0}
    assert set_aside() == [PAGE + 1]
