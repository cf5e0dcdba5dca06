#!/usr/bin/env python3
"""Has all of the built server's runners die at once, when it's full. Every job must come back."""
import time

from backlogs import submit_until_refused
from harness import MAX_FILES, Client, close_all, in_parallel, new_server, runner_pages, submit
from limits import LARGEST_PAYLOAD, LONGEST_LABELS, MAX_RUNNERS, longest_description

CLIENTS = 50  # They share each wait for the disk.
GRACE = 3


def start_jobs_with_a_spare_try(count):
    """Has this many runners each start a job that has two tries. Returns their connections."""

    def start_share(client):
        pipeline = Client("PIPELINE")
        for number in range(client, count, CLIENTS):
            submit(pipeline, f"SUBMIT_RETRY 2 {GRACE} {LONGEST_LABELS} | {LARGEST_PAYLOAD}")
            runner = Client("RUNNER", longest_description(number))
            runner.expect(f"ACK {runner.ask('NEXT').split()[1]}", "OK")
            yield runner
        pipeline.close()

    return in_parallel(start_share, range(CLIENTS))


def count_running():
    return sum(line.split()[3] != "idle" for page in runner_pages() for line in page)


def recover(runner_count, filler):
    runners = start_jobs_with_a_spare_try(runner_count)
    submit_until_refused(["mac"], filler, CLIENTS)

    # A loaded machine can be slow, so src/scenes/graces.tests checks the two seconds.
    died_at = time.monotonic()
    close_all(runners)
    admin = Client("ADMIN")
    while admin.ask("STATUS 1") != "OK queued":
        assert time.monotonic() < died_at + 30, "the job is still running"
        time.sleep(0.05)
    assert time.monotonic() >= died_at + GRACE, "a try was lost within its grace"
    while count_running():
        assert time.monotonic() < died_at + 30, "a job is still running"

    for job in range(1, runner_count + 1):
        admin.expect(f"STATUS {job}", "OK queued")
        admin.expect(f"TRIES {job}", f"OK 1 2 {GRACE}")
    runner = Client("RUNNER", longest_description(0))
    runner.expect("NEXT 0", f"JOB 1 {LONGEST_LABELS}|{LARGEST_PAYLOAD}")
    runner.expect("ACK 1", "OK")
    runner.expect("ABANDON 1", "OK")
    runner.expect("STATUS 1", "OK lost")


with new_server("memory is full of jobs", memory="32M"):
    recover(120, filler=LARGEST_PAYLOAD)

with new_server("the most runners, and the most jobs in line", memory="2G"):
    recover(min(MAX_RUNNERS, MAX_FILES // 2), filler="make")
