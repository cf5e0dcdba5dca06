#!/usr/bin/env python3
"""Fills the built server's quota of runners. An administrator must be able to free it."""
import time
from concurrent.futures import ThreadPoolExecutor

from harness import Client, Refused, runner_pages, small_server

CLIENTS = 10  # They share each wait for the disk.


def sign_in(name):
    """Returns the reply to a runner's sign-in. The runner leaves at once."""
    try:
        runner = Client("RUNNER", f"{name} linux")
    except Refused as refusal:
        return str(refusal)
    runner.close()
    return runner.greeting


def for_each(names, work):
    """Calls `work` with an administrator's connection and each name."""

    def do_share(client):
        admin = Client("ADMIN")
        for name in names[client::CLIENTS]:
            work(admin, name)
        admin.close()

    with ThreadPoolExecutor(CLIENTS) as pool:
        list(pool.map(do_share, range(CLIENTS)))


def pages_once_all_have_left():
    deadline = time.monotonic() + 30
    while True:
        pages = runner_pages()
        if not any(line.split()[1] == "connected" for page in pages for line in page):
            return pages
        assert time.monotonic() < deadline, "a runner that has left is still listed as connected"
        time.sleep(0.05)


def drain_and_leave(admin, name):
    runner = Client("RUNNER", f"{name} linux")
    admin.expect(f"DRAIN {name}", "OK")
    runner.close()


with small_server("10,000 retired machines", memory="625M"):
    names = [f"vm-{number}" for number in range(1, 10_001)]
    for_each(names, drain_and_leave)
    assert sign_in("fresh") == "ERR full"

    pages = pages_once_all_have_left()
    assert [len(page) for page in pages] == [1_000] * 10
    assert sum(pages, []) == [f"{name} recent drained idle linux" for name in sorted(names)]
    Client("ADMIN").expect("FORGET vm-1", "OK")
    assert sign_in("fresh") == "OK idle"
    assert sign_in("another") == "ERR full"
