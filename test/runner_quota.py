#!/usr/bin/env python3
"""Fills the built server's quota of runners. An administrator must be able to free it."""
import itertools
import time

from harness import Client, in_parallel, new_server, runner_pages, submit, try_sign_in

CLIENTS = 10  # They share each wait for the disk.
SMALL_QUOTA = 512  # One for each 64 KB of 32 MB.


def visit(name):
    """Returns the reply to a runner's sign-in. The runner leaves at once."""
    runner = try_sign_in("RUNNER", f"{name} linux")
    if runner is None:
        return "ERR full"
    runner.close()
    return runner.greeting


def share_among_admins(items, work):
    """Calls `work` with an administrator's connection and each item."""

    def do_share(share):
        admin = Client("ADMIN")
        for item in share:
            work(admin, item)
        admin.close()

    in_parallel(do_share, [items[client::CLIENTS] for client in range(CLIENTS)])


def pages_once_all_have_left():
    deadline = time.monotonic() + 30
    while True:
        pages = runner_pages()
        if not any(line.split()[1] == "connected" for page in pages for line in page):
            return pages
        assert time.monotonic() < deadline, "a runner that has left is still listed as connected"
        time.sleep(0.05)


def drain_and_leave(admin, name):
    runner = Client("RUNNER", f"{name} linux")
    admin.expect(f"DRAIN {name}", "OK")
    runner.close()


with new_server("10,000 retired machines", memory="625M"):
    names = [f"vm-{number}" for number in range(1, 10_001)]
    share_among_admins(names, drain_and_leave)
    assert visit("fresh") == "ERR full"

    pages = pages_once_all_have_left()
    assert [len(page) for page in pages] == [1_000] * 10
    assert sum(pages, []) == [f"{name} recent drained idle linux" for name in sorted(names)]
    Client("ADMIN").expect("FORGET vm-1", "OK")
    assert visit("fresh") == "OK idle"
    assert visit("another") == "ERR full"


def take_a_place(name, work, is_drained, admin, pipeline):
    """Has a runner sign in, get as far as `work` with a job of its own, and leave."""
    runner = Client("RUNNER", f"{name} {name}")
    if work != "idle":
        job = submit(pipeline, f"SUBMIT {name} | make")
        runner.expect("NEXT", f"JOB {job} {name}|make")
    if work == "running":
        runner.expect(f"ACK {job}", "OK")
    if is_drained:
        admin.expect(f"DRAIN {name}", "OK")
    runner.close()


def free_a_place(admin, line):
    name, _, _, work, _ = line.split(" ")
    if work != "idle":
        admin.expect(f"FORGET {name}", "ERR busy")
        admin.expect(f"CANCEL {work.removeprefix('running:')}", "OK")
    admin.expect(f"FORGET {name}", "OK")


# Whatever the runners were doing when they left, every place can be had back by what RUNNERS says.
with new_server("runners that left in every state", memory="32M"):
    states = itertools.cycle(itertools.product(["idle", "offered", "running"], [False, True]))
    admin, pipeline = Client("ADMIN"), Client("PIPELINE")
    for number, (work, is_drained) in zip(range(SMALL_QUOTA), states):
        take_a_place(f"old-{number}", work, is_drained, admin, pipeline)
    assert visit("fresh") == "ERR full"

    share_among_admins(sum(pages_once_all_have_left(), []), free_a_place)
    replies = [visit(f"new-{number}") for number in range(SMALL_QUOTA + 1)]
    assert replies == ["OK idle"] * SMALL_QUOTA + ["ERR full"]

with new_server("more than 2,000 new names", memory="625M"):
    for number in range(2_001):
        assert visit(f"vm-{number}") == "OK idle"
