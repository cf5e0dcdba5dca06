#!/usr/bin/env python3
"""Takes all of the built server's connections. It must refuse the next, and serve those it has."""
import time

from harness import Client, new_server, try_sign_in
from limits import PLACES

with new_server("every place is taken", memory="32M"):
    pipeline = Client("PIPELINE")
    runners = [Client("RUNNER", f"runner-{i}") for i in range(PLACES[32] - 1)]
    assert try_sign_in("ADMIN") is None, "there was room for another"

    # Nobody who had signed in was pushed out.
    pipeline.expect("SUBMIT | make", "OK 1")
    for runner in runners:
        runner.expect("STATUS 1", "OK queued")

    runners[0].close()
    deadline = time.monotonic() + 30
    while try_sign_in("ADMIN") is None:
        assert time.monotonic() < deadline, "the closed connection's place wasn't freed"
        time.sleep(0.05)
