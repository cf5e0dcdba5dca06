#!/usr/bin/env python3
"""Keeps the built server behind for good. It must put off a loss by a minute, and no longer.

This takes over a minute, so the gate doesn't run it. Run it in an empty folder, with PROGRAM set
to the built server and PORT to a free port.
"""
import signal
import sys
import time
from pathlib import Path

sys.path.insert(0, str(Path(__file__).resolve().parent.parent / "test"))
from crowds import start_jobs
from harness import Client, close_all, new_server, start_connecting

GRACE = 2


def overflow_queue(server):
    server.send_signal(signal.SIGSTOP)
    close_all([start_connecting() for _ in range(4_200)])
    server.send_signal(signal.SIGCONT)


with new_server("the system's queue keeps overflowing") as server:
    runners, [job] = start_jobs(1, GRACE)
    admin = Client("ADMIN")
    died_at = time.monotonic()
    close_all(runners)
    while admin.ask(f"STATUS {job}") != "OK lost":
        assert time.monotonic() < died_at + GRACE + 62, "the job is still running"
        overflow_queue(server)
        time.sleep(0.3)
    assert time.monotonic() >= died_at + GRACE + 60, "the try was lost while the server was behind"
