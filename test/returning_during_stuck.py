#!/usr/bin/env python3
"""Has runners return while STUCK holds up the built server. They must keep their jobs."""
import time
from concurrent.futures import ThreadPoolExecutor

from crowds import expect_jobs_kept, send_sign_ins, slow_down_stuck, start_jobs
from harness import close_all, list_stuck_jobs, new_server

with new_server("300 runners return", memory="2G"), ThreadPoolExecutor() as pool:
    slow_down_stuck()
    runners, jobs = start_jobs(300, grace=2, label="solo")
    left_at = time.monotonic()
    close_all(runners)
    time.sleep(0.3)
    listing = pool.submit(list_stuck_jobs)
    time.sleep(0.2)
    runners, in_time = send_sign_ins(jobs, left_at + 2, label="solo")
    expect_jobs_kept(runners[:in_time], jobs)
    assert [job for job, _ in listing.result()] == list(range(1, 3_001))
