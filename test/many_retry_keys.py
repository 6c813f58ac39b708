#!/usr/bin/env python3
"""One worker reports each record of a large job, with an idempotency key on every request."""
import uuid
from concurrent.futures import ThreadPoolExecutor

from harness import Client, running_server, submit

RECORDS = 101_000  # past the 100,000 keys a day that the store allows a caller by default
THREADS = 16


def work(_):
    ann = Client("ann")

    def post_with_key(path, body=None):
        ann.headers["idempotency-key"] = str(uuid.uuid4())
        return ann.post(path, body)

    while (claim := post_with_key("/jobs/big/claims"))["status"] == "claimed":
        for position in range(claim["start"], claim["end"]):
            post_with_key(f"/claims/{claim['id']}/progress", {"done_to": position + 1})


with running_server():
    submit("big", RECORDS, lease_seconds=600)
    with ThreadPoolExecutor(THREADS) as pool:
        list(pool.map(work, range(THREADS)))
    assert Client("olga").get("/jobs/big")["done"] == RECORDS

    # A retry is still recognized.
    submit("small", 1)
    ann = Client("ann")
    ann.headers["idempotency-key"] = "last"
    assert ann.post("/jobs/small/claims") == ann.post("/jobs/small/claims")
