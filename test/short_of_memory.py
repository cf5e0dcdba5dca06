#!/usr/bin/env python3
"""Fills the built server's memory. It must refuse new jobs, lose none, and serve the rest."""
from harness import Client, in_parallel, new_server
from limits import LARGEST_PAYLOAD

MEMORY_MB = 32
PAYLOAD_SIZE = len(LARGEST_PAYLOAD)
RUNNERS = 20  # They share each wait for the disk.
JOBS_TO_FILL_MEMORY = (MEMORY_MB << 20) // PAYLOAD_SIZE  # That's far below the quota on jobs.


def payload(job):
    return str(job).ljust(PAYLOAD_SIZE, "x")


def fill_with_numbered_jobs():
    """Returns the id of the last job that was accepted."""
    pipeline = Client("PIPELINE")
    for job in range(1, JOBS_TO_FILL_MEMORY):
        reply = pipeline.ask(f"SUBMIT linux | {payload(job)}")
        if reply == "ERR full":
            assert job > JOBS_TO_FILL_MEMORY // 3, f"job {job} was refused with memory to spare"
            pipeline.expect(f"STATUS {job}", "ERR no_such_job")
            return job - 1
        assert reply == f"OK {job}", reply
    raise AssertionError("no job was refused")


def run_next_job(runner):
    """Returns the job's id, or None if there was no job."""
    reply = runner.ask("NEXT 0")
    if reply == "NONE":
        return None
    assert reply.startswith("JOB "), reply
    job = int(reply.split()[1])
    assert reply == f"JOB {job} linux|{payload(job)}", f"job {job} has changed"
    runner.expect(f"ACK {job}", "OK")
    runner.expect(f"DONE {job} succeeded", "OK")
    return job


def work_until_empty(number):
    runner = Client("RUNNER", f"runner-{number} linux")
    jobs = list(iter(lambda: run_next_job(runner), None))
    assert jobs == sorted(jobs), "a runner didn't get the oldest job"
    return jobs


def serve_everyone_else(last_job):
    """Makes each other kind of request while memory is short. Job 1 ends, and so does the last."""
    dropper = Client("RUNNER", "ann linux")
    dropper.expect("NEXT 0", f"JOB 1 linux|{payload(1)}")
    dropper.close()

    admin = Client("ADMIN")
    admin.expect("STUCK", "OK 0")
    admin.expect("DRAIN ann", "OK")
    admin.expect("RESUME ann", "OK")
    assert run_next_job(Client("RUNNER", "ann linux")) == 1
    admin.expect(f"CANCEL {last_job}", "OK")


with new_server("memory is full of jobs", memory=f"{MEMORY_MB}M") as server:
    last_job = fill_with_numbered_jobs()
    serve_everyone_else(last_job)

    # What filled its memory has to load again under the same limit.
    server.kill()
    server.start()
    finished = in_parallel(work_until_empty, range(RUNNERS))
    assert sorted(finished) == list(range(2, last_job)), "a job was lost or run twice"

    # There's room again, and the refused job didn't use up an id.
    Client("PIPELINE").expect(f"SUBMIT linux | {payload(0)}", f"OK {last_job + 1}")

    server.shut_down()
