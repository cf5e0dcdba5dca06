#!/usr/bin/env python3
"""Spends the built server's memory on labels, in every way. Everyone must be served."""
import itertools

from backlogs import leave_label_sets, submit_until_refused
from harness import Client, in_parallel, list_stuck_jobs, new_server, runner_pages, try_sign_in
from limits import LARGEST_PAYLOAD, LONGEST_LABELS, MAX_RUNNERS

CLIENTS = 10  # They share each wait for the disk.
MAX_LABEL_SETS = 1_000
MIN_JOBS = (32 << 20) // 3 // len(LARGEST_PAYLOAD)  # Their payloads take a third of the memory.


def label_set(count, size, variant):
    """Returns a normalised list. Those of different variants differ in their last label."""
    return ",".join(f"{i:0{size}}" for i in [*range(count - 1), 1_000 + variant])


def fill_with_jobs(label_sets):
    return submit_until_refused(label_sets, LARGEST_PAYLOAD, CLIENTS)


def fill_with_runners(labels):
    """Signs in runners, which leave at once, until one is refused. Returns their numbers."""

    def sign_in_share(client):
        for number in range(client, MAX_RUNNERS, CLIENTS):
            runner = try_sign_in("RUNNER", f"runner-{number} {labels}")
            if runner is None:
                return
            runner.close()
            yield number

    return in_parallel(sign_in_share, range(CLIENTS))


def serve_everyone(jobs):
    """Makes each kind of request that adds no job. The runner `ann` can run the first job."""
    (first, labels), (last, _) = jobs[0], jobs[-1]
    runner = Client("RUNNER", f"ann {labels}")
    admin = Client("ADMIN")
    admin.expect("DRAIN ann", "OK")
    assert list_stuck_jobs() == jobs
    assert runner_pages()[0][0] == f"ann connected drained idle {labels}"
    admin.expect("RESUME ann", "OK")
    runner.expect(f"LABELS {','.join(['a'] * 4_093)}", "OK")  # That's the longest line.
    runner.expect("NEXT 0", "NONE")
    runner.expect(f"LABELS {labels}", "OK")
    runner.expect("NEXT", f"JOB {first} {labels}|{LARGEST_PAYLOAD}")
    runner.expect(f"ACK {first}", "OK")
    runner.expect(f"DONE {first} succeeded", "OK")
    admin.expect(f"CANCEL {last}", "OK")
    Client("PIPELINE").expect(f"STATUS {last}", "OK canceled")


for count, size, sets in itertools.product([1, 32], [4, 64], [1, MAX_LABEL_SETS]):
    with new_server(f"jobs in {sets} sets of {count} labels of {size} bytes", memory="32M"):
        serve_everyone(fill_with_jobs([label_set(count, size, variant) for variant in range(sets)]))

with new_server("jobs that repeat one label", memory="32M"):
    jobs = fill_with_jobs([",".join(["a"] * 2_000)])
    assert len(jobs) > MIN_JOBS, "the repetitions take up memory"

for is_full in [False, True]:
    case = f"runners that wait on many long label sets, when is_full is {is_full}"
    with new_server(case, memory="32M"):
        staff = [Client("PIPELINE"), Client("ADMIN")]  # They keep their places.
        leave_label_sets()
        if is_full:
            fill_with_jobs(["mac"])

        # The server knows all the runners that it may, and they take nearly all of its connections.
        known = fill_with_runners(LONGEST_LABELS)
        runners = [Client("RUNNER", f"runner-{i} {LONGEST_LABELS}") for i in known[:240]]
        in_parallel(lambda runner: runner.expect("NEXT 2", "NONE"), runners)

with new_server("runners that change to the longest labels when memory is full", memory="32M"):
    known = fill_with_runners(LONGEST_LABELS)
    jobs = fill_with_jobs(["mac"])

    # They take nearly all of the server's connections.
    runners = [Client("RUNNER", f"runner-{i} {LONGEST_LABELS}") for i in known[:240]]

    def change_labels(runner):
        for variant in range(1, 21):
            runner.expect(f"LABELS {label_set(32, 64, variant)}", "OK")
        runner.expect("NEXT 1", "NONE")

    in_parallel(change_labels, runners)
    assert sum(line.endswith(label_set(32, 64, 20)) for line in runner_pages()[0]) == len(runners)
    assert list_stuck_jobs() == jobs

# Runners may add to the memory before or after the jobs do, by a new name or by longer labels.
ways_to_grow = {
    "jobs": lambda: fill_with_jobs(["mac"]),
    "small runners": lambda: fill_with_runners("linux"),
    "large runners": lambda: fill_with_runners(LONGEST_LABELS),
}
for order in itertools.permutations(ways_to_grow):
    with new_server(", then ".join(order), memory="32M"):
        Client("RUNNER", "ann").close()
        accepted = {way: ways_to_grow[way]() for way in order}
        assert len(accepted["jobs"]) > MIN_JOBS, "the runners left too little for jobs"
        assert len(accepted["small runners"]) > 500 and len(accepted["large runners"]) > 500
        serve_everyone(accepted["jobs"])
        Client("ADMIN").expect(f"FORGET runner-{accepted['small runners'][0]}", "OK")

with new_server("the most runners, in the least memory that allows them", memory="625M"):
    assert len(fill_with_runners(LONGEST_LABELS)) == MAX_RUNNERS
    assert sum(len(page) for page in runner_pages()) == MAX_RUNNERS
