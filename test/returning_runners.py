#!/usr/bin/env python3
"""Has runners return to the built server in a crowd. Those that are in time keep their jobs."""
import selectors
import signal
import time
from threading import Timer

from crowds import expect_jobs_kept, finish, send_sign_ins, start_jobs, wait_for_loss
from harness import TOKENS, Client, Server, close_all, connect, new_server, start_connecting


def return_after_restart(count, grace, stop):
    with new_server(f"{count} runners after {stop.__name__}") as server:
        runners, jobs = start_jobs(count, grace)
        stop(server)
        close_all(runners)
        started_at = time.monotonic()
        server.start()
        runners, in_time = send_sign_ins(jobs, started_at + grace)
        expect_jobs_kept(runners[:in_time], jobs)
        finish(runners[:in_time], jobs)
        close_all(runners)


return_after_restart(1_000, 1, Server.shut_down)
return_after_restart(9_000, 5, Server.shut_down)
return_after_restart(9_000, 5, Server.kill)

with new_server("3,000 runners return together, and five never do", memory="2G"):
    runners, jobs = start_jobs(3_005, grace=2)
    left_at = time.monotonic()
    close_all(runners)
    runners, in_time = send_sign_ins(jobs[:3_000], left_at + 2)
    expect_jobs_kept(runners[:in_time], jobs)
    answered_at = time.monotonic()
    for job in jobs[3_000:]:
        wait_for_loss(job, answered_at + 5)
    close_all(runners)

with new_server("a runner returns behind a stranger's silent connections", memory="2G"):
    runners, jobs = start_jobs(1, grace=2)
    left_at = time.monotonic()
    close_all(runners)
    strangers = [connect() for _ in range(4_000)]
    runners, _ = send_sign_ins(jobs, left_at + 2)
    expect_jobs_kept(runners, jobs)
    Client("ADMIN").expect("TRIES 1", "OK 1 1 2")
    close_all(strangers)

with new_server("more runners return to a stopped server than the system will queue") as server:
    runners, jobs = start_jobs(5_000, grace=2)
    close_all(runners)
    time.sleep(0.1)
    server.send_signal(signal.SIGSTOP)
    Timer(2.3, server.send_signal, [signal.SIGCONT]).start()

    # Those that find the queue full try again after the server has woken up and emptied it.
    runners = [start_connecting() for _ in jobs]
    waiting = selectors.DefaultSelector()
    for i, runner in enumerate(runners):
        waiting.register(runner, selectors.EVENT_WRITE, i)
    while waiting.get_map():
        for key, _ in waiting.select():
            sign_in = f"RUNNER {TOKENS['RUNNER_TOKEN']} linux-{key.data} linux\n"
            key.fileobj.sendall(sign_in.encode())
            waiting.unregister(key.fileobj)
    for runner, job in zip(runners, jobs):
        runner.settimeout(60)
        assert runner.recv(100).decode() == f"OK running {job}\n", "a runner lost its job"
