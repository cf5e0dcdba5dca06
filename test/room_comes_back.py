#!/usr/bin/env python3
"""Leaves the smallest server with all that outlasts a job, and then has backlogs come and go.

Whatever their jobs are like, it must accept another as soon as they've ended.
"""
import random
import time

from backlogs import CLIENTS, end_jobs, fill_line, leave_label_sets, leave_runners, work_off
from harness import Client, new_server, submit
from limits import LARGEST_PAYLOAD, LONGEST_LABELS, MAX_REMEMBERED_JOBS

QUOTA = 256  # A runner for each 64 KB of 16 MB.


def cancel(jobs):
    """Ends the jobs in no order."""
    admin = Client("ADMIN")
    for job in random.Random(len(jobs)).sample(jobs, len(jobs)):
        admin.expect(f"CANCEL {job}", "OK")
    admin.close()


with new_server("backlogs of every shape", memory="16M"):
    end_jobs(MAX_REMEMBERED_JOBS)
    pipeline = Client("PIPELINE")
    pipeline.expect("STATUS 1", "OK canceled")
    leave_runners(QUOTA - CLIENTS)

    for labels in [LONGEST_LABELS, "linux"]:
        for payload in ["x", "x" * 300, LARGEST_PAYLOAD]:
            for is_canceled in [False, True]:
                leave_label_sets()
                request = f"SUBMIT {labels} | {payload}"
                jobs = fill_line(request)
                cancel(jobs) if is_canceled else work_off(labels)
                cancel([submit(pipeline, request)])

    time.sleep(2)  # The runtime takes a moment to give back what connections have freed.
    count = len(fill_line(f"SUBMIT linux | {LARGEST_PAYLOAD}"))
    assert count > 128, f"there was only room for {count} jobs"
