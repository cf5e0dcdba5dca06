#!/usr/bin/env python3
"""Has all of the built server's runners die at once, when it's full. Every job must come back."""
import resource
import time
from concurrent.futures import ThreadPoolExecutor

from harness import Client, runner_pages, small_server

CLIENTS = 50  # They share each wait for the disk.
GRACE = 3
MAX_RUNNERS = 10_000

_, max_files = resource.getrlimit(resource.RLIMIT_NOFILE)
resource.setrlimit(resource.RLIMIT_NOFILE, (max_files, max_files))


def in_parallel(work):
    """Calls `work` with a pipeline's connection and its number."""

    def do_share(client):
        pipeline = Client("PIPELINE")
        items = list(work(pipeline, client))
        pipeline.close()
        return items

    with ThreadPoolExecutor(CLIENTS) as pool:
        return [item for items in pool.map(do_share, range(CLIENTS)) for item in items]


def start_jobs(count, labels, payload):
    """Has this many runners each start a job that has two tries. Returns tadmin connections."""

    def start_share(pipeline, client):
        for number in range(client, count, CLIENTS):
            assert pipeline.ask(f"SUBMIT_RETRY 2 {GRACE} {labels} | {payload}").startswith("OK ")
            runner = Client("RUNNER", f"{number:0128} {labels}")
            runner.expect(f"ACK {runner.ask('NEXT').split()[1]}", "OK")
            yield runner

    return in_parallel(start_share)


def fill_line(payload):
    """Submits jobs that no runner can run, until one is refused."""

    def submit_share(pipeline, _):
        while (reply := pipeline.ask(f"SUBMIT mac | {payload}")) != "ERR full":
            yield int(reply.removeprefix("OK "))

    return in_parallel(submit_share)


def count_running():
    return sum(line.split()[3] != "idle" for page in runner_pages() for line in page)


def recover(runner_count, filler):
    labels, payload = ",".join(f"{i:064}" for i in range(32)), "x" * 4096
    runners = start_jobs(runner_count, labels, payload)
    fill_line(filler)

    # A loaded machine can be slow, so src/scenes/graces.tests checks the two seconds.
    died_at = time.monotonic()
    for runner in runners:
        runner.close()
    admin = Client("ADMIN")
    while admin.ask("STATUS 1") != "OK queued":
        assert time.monotonic() < died_at + 30, "the job is still running"
        time.sleep(0.05)
    assert time.monotonic() >= died_at + GRACE, "a try was lost within its grace"
    while count_running():
        assert time.monotonic() < died_at + 30, "a job is still running"

    for job in range(1, runner_count + 1):
        admin.expect(f"STATUS {job}", "OK queued")
        admin.expect(f"TRIES {job}", f"OK 1 2 {GRACE}")
    runner = Client("RUNNER", f"{0:0128} {labels}")
    runner.expect("NEXT 0", f"JOB 1 {labels}|{payload}")
    runner.expect("ACK 1", "OK")
    runner.expect("ABANDON 1", "OK")
    runner.expect("STATUS 1", "OK lost")


with small_server("memory is full of jobs"):
    recover(120, filler="x" * 4096)

with small_server("the most runners, and the most jobs in line", memory="2G"):
    recover(min(MAX_RUNNERS, max_files // 2), filler="make")
