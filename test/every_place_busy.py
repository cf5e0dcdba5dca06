#!/usr/bin/env python3
"""Fills small servers in every way, and has a runner in each place make its costliest requests.

None may be cut off, whatever the server's size, and however many jobs have ended or are in line.
"""
from backlogs import end_jobs, fill_line, leave_label_sets, leave_runners
from harness import Client, ask_each, list_stuck_jobs, new_server, submit
from limits import LARGEST_PAYLOAD, LONGEST_LABELS, MAX_LINE_SIZE, PLACES, longest_description


def work_at_once(runners):
    def expect_from_all(requests, expected):
        assert ask_each(runners, requests) == [expected] * len(runners), requests[0][:20]

    def change_labels(labels):
        expect_from_all([f"LABELS {labels}".ljust(MAX_LINE_SIZE)] * len(runners), "OK")

    change_labels(LONGEST_LABELS)
    jobs = [offer.split()[1] for offer in ask_each(runners, ["NEXT 0"] * len(runners))]
    expect_from_all([f"ACK {job}" for job in jobs], "OK")
    change_labels(",".join(["a"] * 4_093))
    expect_from_all([f"LABELS {','.join(map(str, range(1_800)))}"] * len(runners), "ERR bad_labels")
    for _ in range(30):  # That's enough to bring on a snapshot.
        change_labels(LONGEST_LABELS)
    expect_from_all([f"DONE {job} succeeded" for job in jobs], "OK")
    expect_from_all(["NEXT 1"] * len(runners), "NONE")


# The server's tables mustn't take memory at one stroke, as one that doubled at 65,536 would. So
# some cases end that many jobs while every place is busy, and some queue that many small ones.
for megabytes, ended, payload in [
    (16, 0, LARGEST_PAYLOAD),
    (16, 65_250, LARGEST_PAYLOAD),
    (20, 0, "x"),
    (20, 100_000, LARGEST_PAYLOAD),
    (24, 0, "x"),
    (32, 65_250, LARGEST_PAYLOAD),
    (48, 0, LARGEST_PAYLOAD),
]:
    with new_server(f"{megabytes} MB, {ended} jobs ended", memory=f"{megabytes}M"):
        count = PLACES[megabytes] - 1
        end_jobs(ended)
        leave_label_sets()
        pipeline = Client("PIPELINE")
        for _ in range(count):
            submit(pipeline, f"SUBMIT {LONGEST_LABELS} | {LARGEST_PAYLOAD}")
        pipeline.close()
        stuck = fill_line(f"SUBMIT mac | {payload}")
        leave_runners(megabytes * 16)
        runners = [Client("RUNNER", longest_description(number)) for number in range(count)]
        work_at_once(runners)
        assert [job for job, _ in list_stuck_jobs()] == sorted(stuck)
