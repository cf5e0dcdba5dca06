#!/usr/bin/env python3
"""Fills the built server's memory. It has to refuse new jobs, lose none, and serve everyone else."""
from harness import Client, start_server

MEMORY_MB = 32
PAYLOAD_SIZE = 4096
JOBS_TO_FILL_MEMORY = (MEMORY_MB << 20) // PAYLOAD_SIZE  # That's far below the quota on jobs.


def payload(job):
    return str(job).ljust(PAYLOAD_SIZE, "x")


def submit_until_refused():
    """Returns the id of the last job that was accepted."""
    pipeline = Client("PIPELINE")
    for job in range(1, JOBS_TO_FILL_MEMORY):
        reply = pipeline.ask(f"SUBMIT linux | {payload(job)}")
        if reply == "ERR full":
            assert job > JOBS_TO_FILL_MEMORY // 2, f"job {job} was refused with memory to spare"
            pipeline.expect(f"STATUS {job}", "ERR no_such_job")
            return job - 1
        assert reply == f"OK {job}", reply
    raise AssertionError("no job was refused")


def run_jobs(name, jobs):
    runner = Client("RUNNER", f"{name} linux")
    for job in jobs:
        runner.expect("NEXT 0", f"JOB {job} linux|{payload(job)}")
        runner.expect(f"ACK {job}", "OK")
        runner.expect(f"DONE {job} succeeded", "OK")


def serve_everyone_else(last_job):
    """Makes each other kind of request while memory is short. Job 1 ends, and so does the last."""
    dropper = Client("RUNNER", "ann linux")
    dropper.expect("NEXT 0", f"JOB 1 linux|{payload(1)}")
    dropper.close()

    admin = Client("ADMIN")
    admin.expect("STUCK", "OK 0")
    admin.expect("DRAIN ann", "OK")
    admin.expect("RESUME ann", "OK")
    run_jobs("ann", [1])
    admin.expect(f"CANCEL {last_job}", "OK")


server = start_server(STET_MEMORY=f"{MEMORY_MB}M")
try:
    last_job = submit_until_refused()
    serve_everyone_else(last_job)

    # What filled its memory has to load again under the same limit.
    server.kill()
    server.wait()
    server = start_server(STET_MEMORY=f"{MEMORY_MB}M")
    run_jobs("bo", range(2, last_job))

    # There's room again, and the refused job didn't use up an id.
    Client("PIPELINE").expect(f"SUBMIT linux | {payload(0)}", f"OK {last_job + 1}")

    server.terminate()
    assert server.wait(30) == 0, "the server didn't stop cleanly"
finally:
    server.kill()
