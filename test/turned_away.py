#!/usr/bin/env python3
"""Has a runner find every place taken during its grace. It's still away, so its try is lost."""
import time

from harness import Client, new_server, try_sign_in
from limits import PLACES


def sleep_until(deadline):
    time.sleep(max(deadline - time.monotonic(), 0))


with new_server("pipelines take a runner's place", memory="16M"):
    pipeline = Client("PIPELINE")
    pipeline.expect("SUBMIT_RETRY 1 5 linux | x", "OK 1")
    ann = Client("RUNNER", "ann linux")
    ann.expect("NEXT", "JOB 1 linux|x")
    ann.expect("ACK 1", "OK")
    ann.close()
    left_at = time.monotonic()

    others = [Client("PIPELINE") for _ in range(PLACES[16] - 2)]
    while not (last := try_sign_in("PIPELINE")):
        assert time.monotonic() < left_at + 4, "the runner's place wasn't freed"

    for second in [1, 2, 3, 4]:
        sleep_until(left_at + second)
        assert try_sign_in("RUNNER", "ann linux") is None, "there was a place for the runner"
    sleep_until(left_at + 7)
    pipeline.expect("STATUS 1", "OK lost")
