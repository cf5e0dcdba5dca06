#!/usr/bin/env python3
"""Takes all of the built server's connections. It must refuse the next, and serve those it has."""
import time

from harness import Client, Refused, start_server

MAX_CONNECTIONS = 256  # Half of 32 MB, at 64 KB each.


def try_sign_in():
    try:
        return Client("ADMIN")
    except Refused as refusal:
        assert str(refusal) == "ERR full", refusal
        return None


server = start_server(STET_MEMORY="32M")
try:
    pipeline = Client("PIPELINE")
    runners = [Client("RUNNER", f"runner-{i}") for i in range(MAX_CONNECTIONS - 1)]
    assert try_sign_in() is None, "there was room for another"

    # Nobody who had signed in was pushed out.
    pipeline.expect("SUBMIT | make", "OK 1")
    for runner in runners:
        runner.expect("STATUS 1", "OK queued")

    runners[0].close()
    deadline = time.monotonic() + 30
    while try_sign_in() is None:
        assert time.monotonic() < deadline, "the closed connection's place wasn't freed"
        time.sleep(0.05)
finally:
    server.kill()
