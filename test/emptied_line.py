#!/usr/bin/env python3
"""Fills a small server's line and runs every job. It must then accept another."""
import time

from backlogs import fill_line, work_off
from harness import Client, new_server
from limits import LARGEST_PAYLOAD, numbered_labels

REQUEST = "SUBMIT linux | make test"


def fill_and_empty():
    jobs = fill_line(REQUEST)
    assert len(jobs) > 40_000, f"there was only room for {len(jobs)} jobs"
    work_off()
    time.sleep(2)  # The runtime takes a moment to give back what connections have freed.
    pipeline = Client("PIPELINE")
    pipeline.expect(REQUEST, f"OK {max(jobs) + 1}")
    pipeline.expect(f"STATUS {min(jobs)}", "OK succeeded")
    pipeline.close()


with new_server("three backlogs", memory="24M"):
    for _ in range(3):
        fill_and_empty()

    # The room isn't only for more of the same. After a restart there's enough for 2,200 of these.
    count = len(fill_line(f"SUBMIT linux | {LARGEST_PAYLOAD}"))
    assert count > 1_800, f"there was only room for {count} large jobs"

with new_server("a backlog, after 200 runners have come and gone", memory="32M"):
    labels = numbered_labels(31, 10)
    for number in range(200):
        Client("RUNNER", f"r{number} {labels}").close()
    fill_and_empty()
