#!/usr/bin/env python3
"""Runs the largest job, fills the built server's line and kills it. No job may be lost."""
from pathlib import Path

from harness import Client, in_parallel, list_stuck_jobs, new_server, submit
from limits import LARGEST_PAYLOAD, LONGEST_LABELS, MAX_QUEUED_JOBS, longest_description

CLIENTS = 100
LINUX_JOBS_PER_CLIENT = 20


def run_largest_job():
    Client("PIPELINE").expect(f"SUBMIT {LONGEST_LABELS} | {LARGEST_PAYLOAD}", "OK 1")
    runner = Client("RUNNER", longest_description(0))
    runner.expect("NEXT", f"JOB 1 {LONGEST_LABELS}|{LARGEST_PAYLOAD}")
    runner.expect("ACK 1", "OK")
    runner.expect("DONE 1 succeeded", "OK")


def submit_share(client):
    """Submits a share of a full queue, in 1,000 label sets. Returns the ids of the Linux jobs."""
    pipeline = Client("PIPELINE")
    linux_ids = []
    for i in range(MAX_QUEUED_JOBS // CLIENTS):
        is_linux = i < LINUX_JOBS_PER_CLIENT
        labels = "linux" if is_linux else f"host-{(client + i) % 999}"
        job = submit(pipeline, f"SUBMIT {labels} | make")
        if is_linux:
            linux_ids.append(job)
    return linux_ids


def drop_once_and_work(number):
    """Drops the first offer, and then runs jobs until none is left. Returns their ids."""
    description = f"runner-{number} linux, x64"
    runner = Client("RUNNER", description)
    runner.ask("NEXT 0")
    runner.close()

    runner = Client("RUNNER", description)
    finished = []
    while (reply := runner.ask("NEXT 1")) != "NONE":
        assert reply.startswith("JOB ") and reply.endswith(" linux|make"), reply
        job = int(reply.split()[1])
        runner.expect(f"ACK {job}", "OK")
        runner.expect(f"DONE {job} succeeded", "OK")
        finished.append(job)
    return finished


def check_data_is_private():
    files = [path for path in Path("data").rglob("*") if path.is_file()]
    assert files, "nothing was saved"
    assert all(path.stat().st_mode & 0o077 == 0 for path in files), "others can read the data"


with new_server("the largest job, and then the most jobs") as server:
    run_largest_job()
    linux_ids = in_parallel(submit_share, range(CLIENTS))
    Client("PIPELINE").expect("SUBMIT linux | make", "ERR full")

    server.kill()
    server.start()
    finished = in_parallel(drop_once_and_work, range(CLIENTS))
    assert sorted(finished) == sorted(linux_ids), "a job was lost or run twice"
    stuck_ids = [job for job, _ in list_stuck_jobs()]
    assert stuck_ids == sorted(set(range(2, MAX_QUEUED_JOBS + 2)) - set(linux_ids))

    server.shut_down()
    check_data_is_private()
