#!/usr/bin/env python3
"""Runs the built server through a large job, and then through the largest requests allowed.

The job has half a million records, unless an argument gives another number.
"""
import itertools
import sys
import time
from concurrent.futures import ThreadPoolExecutor

from harness import PAGE, WORKERS, Client, key_at, running_server, submit

RECORDS = int(sys.argv[1]) if len(sys.argv) > 1 else 500_000


def work(name, bad, conversions):
    """Converts records until the job is finished, and returns how many splits it confirmed."""
    client, splits = Client(name), 0
    batch_size, pause = (10, 0.2) if name == "slow" else (500, 0)
    deadline = time.monotonic() + 600
    while (claim := client.post("/jobs/big/claims"))["status"] != "finished":
        assert time.monotonic() < deadline, "the job didn't finish"
        if claim["status"] == "wait":
            time.sleep(0.05)
            continue

        path, done_to, end = f"/claims/{claim['id']}", claim["start"], claim["end"]
        while done_to < end:
            batch_end = min(done_to + batch_size, end)
            keys = claim["keys"][done_to - claim["start"]:batch_end - claim["start"]]
            time.sleep(pause)
            if bad.intersection(keys):
                failure = {"done_to": done_to, "failed_to": batch_end, "reason": "crash"}
                client.post(f"{path}/failure", failure)
                break

            for key in keys:
                conversions[int(key[1:])] += 1
            done_to = batch_end
            at = client.post(f"{path}/progress", {"done_to": done_to}).get("split_at")
            if at is not None:
                end = client.post(f"{path}/split", {"done_to": done_to, "at": at})["end"]
                splits += 1
    return splits


def submit_large_job():
    submit("big", RECORDS, stretch_size=PAGE, slow_seconds=1)


def run_large_job():
    bad = {key_at(position) for position in [0, RECORDS // 3, RECORDS // 3 + 1, RECORDS - 1]}
    conversions = bytearray(RECORDS)
    with ThreadPoolExecutor(len(WORKERS)) as pool:
        splits = sum(pool.map(lambda name: work(name, bad, conversions), WORKERS))
    assert splits > 0, "the slow worker was never relieved"

    operator = Client("olga")
    listed = [record["key"] for record in operator.get("/jobs/big/set-aside")["records"]]
    assert listed == sorted(bad), listed
    assert conversions.count(1) == RECORDS - len(bad)

    operator.post("/jobs/big/rerun", {"keys": listed})
    work("ann", set(), conversions)
    assert conversions.count(1) == RECORDS, "a record was skipped, or converted twice"
    assert operator.get("/jobs/big")["done"] == RECORDS


def send_largest_requests():
    """JSON takes six bytes for each of these control characters."""
    operator, ann, bo = Client("olga"), Client("ann"), Client("bo")
    keys = [f"{position:04}".ljust(256, "\1") for position in range(PAGE)]
    operator.post("/jobs", {"name": "wide", "stretch_size": PAGE, "max_streak": 0})
    operator.post("/jobs/wide/keys", {"from": 0, "keys": keys})
    operator.post("/jobs/wide/start")

    # The first 690 of these keys fill a reply.
    retrying = Client("ann")
    retrying.headers["idempotency-key"] = "widest"
    claim = retrying.post("/jobs/wide/claims")
    assert claim["keys"] == keys[:690]
    assert retrying.post("/jobs/wide/claims") == claim
    ann.post(f"/claims/{claim['id']}/split", {"done_to": 0, "at": 0})

    # A converter that fails on everything leaves the longest list of records to fix.
    for worker in itertools.cycle([ann, bo]):
        claim = worker.post("/jobs/wide/claims")
        if claim["status"] == "finished":
            break
        if claim["status"] == "claimed":
            failure = {"done_to": claim["start"], "failed_to": claim["end"], "reason": "\1" * 4096}
            worker.post(f"/claims/{claim['id']}/failure", failure)

    lists = [("set-aside", "records", "key"), ("stretches/set_aside", "stretches", "first_key")]
    for route, field, key in lists:
        listed, cursor = [], ""
        while cursor is not None:
            page = operator.get(f"/jobs/wide/{route}?limit={PAGE}&cursor={cursor}")
            listed += [item[key] for item in page[field]]
            cursor = page.get("next")
        assert listed == keys

    operator.post("/jobs/wide/rerun", {"keys": keys})
    assert operator.get("/jobs/wide")["waiting"] == PAGE


def print_time(what, began):
    print(f"{what}: {time.monotonic() - began:.1f} s", flush=True)


def timed(step):
    began = time.monotonic()
    step()
    print_time(step.__name__, began)


with running_server():
    timed(submit_large_job)

killed_at = time.monotonic()
with running_server():
    print_time("restart", killed_at)
    timed(run_large_job)
    timed(send_largest_requests)
