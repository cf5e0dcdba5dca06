#!/usr/bin/env python3
"""Spends the built server's memory on labels. Everyone must still be served."""
from concurrent.futures import ThreadPoolExecutor

from harness import Client, list_stuck_jobs, start_server

CLIENTS = 10  # They share each wait for the disk.
LONGEST_LABELS = ",".join(f"{i:064}" for i in range(32))


def in_parallel(work):
    with ThreadPoolExecutor(CLIENTS) as pool:
        return [item for items in pool.map(work, range(CLIENTS)) for item in items]


def submit_until_refused(_):
    """Returns the id and the labels of each job that was accepted."""
    pipeline = Client("PIPELINE")
    jobs = []
    while (reply := pipeline.ask(f"SUBMIT {LONGEST_LABELS} | {'x' * 4096}")) != "ERR full":
        jobs.append((int(reply.removeprefix("OK ")), LONGEST_LABELS))
    return jobs


server = start_server(STET_MEMORY="32M")
try:
    jobs = sorted(in_parallel(submit_until_refused))
    assert list_stuck_jobs() == jobs
finally:
    server.kill()
