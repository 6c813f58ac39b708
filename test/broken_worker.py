#!/usr/bin/env python3
"""A worker fails on every record, with the longest reason allowed, and another finishes the job.

The reasons add up to more than the server's memory, as they would in a job of millions.
"""
import os
from concurrent.futures import ThreadPoolExecutor

from harness import Client, running_server, submit

RECORDS = 17_000
MEMORY = "64M"
THREADS = 8


def fail_everything(_):
    ann = Client("ann")
    while (claim := ann.post("/jobs/big/claims"))["status"] == "claimed":
        reason = os.urandom(2_048).hex()
        failure = {"done_to": claim["start"], "failed_to": claim["end"], "reason": reason}
        ann.post(f"/claims/{claim['id']}/failure", failure)


def convert_everything(_):
    bo = Client("bo")
    while (claim := bo.post("/jobs/big/claims"))["status"] == "claimed":
        bo.post(f"/claims/{claim['id']}/progress", {"done_to": claim["end"]})


with running_server(STET_MEMORY=MEMORY):
    submit("big", RECORDS, stretch_size=1, max_streak=0)
    for work in [fail_everything, convert_everything]:
        with ThreadPoolExecutor(THREADS) as pool:
            list(pool.map(work, range(THREADS)))
    assert Client("olga").get("/jobs/big")["done"] == RECORDS
