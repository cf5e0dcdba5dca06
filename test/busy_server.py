#!/usr/bin/env python3
"""Keeps the built server busy while a runner is dead. Its try must be lost all the same."""
import time
from concurrent.futures import ThreadPoolExecutor
from contextlib import contextmanager, suppress
from threading import Event

from crowds import slow_down_stuck, start_jobs, wait_for_loss
from harness import Client, close_all, connect, new_server

GRACE = 2


@contextmanager
def repeating(work, threads):
    is_over = Event()

    def repeat():
        while not is_over.is_set():
            with suppress(OSError):
                work()

    pool = ThreadPoolExecutor(threads)
    for _ in range(threads):
        pool.submit(repeat)
    try:
        yield
    finally:
        is_over.set()
        pool.shutdown(wait=False)


def die_during(work, threads):
    runners, [job] = start_jobs(1, GRACE, label="solo")
    with repeating(work, threads):
        time.sleep(0.5)
        died_at = time.monotonic()
        close_all(runners)
        wait_for_loss(job, died_at + GRACE + 62)


with new_server("a stranger opens and closes connections without a pause", memory="2G"):
    die_during(lambda: connect().close(), threads=1)

with new_server("100 administrators keep asking for a slow page of STUCK", memory="2G"):
    slow_down_stuck()
    die_during(lambda: Client("ADMIN").ask("STUCK"), threads=100)
