#!/usr/bin/env python3
"""Has runners report to the smallest server when it's full. Each must get its reply."""
from harness import Client, Refused, ask_each, new_server
from limits import LARGEST_PAYLOAD, numbered_labels

with new_server("125 runners end their jobs as the 65,536th ends", memory="16M"):
    pipeline, admin = Client("PIPELINE"), Client("ADMIN")
    for first in range(1, 65_531, 500):
        jobs = range(first, min(first + 500, 65_531))
        assert pipeline.ask_all(["SUBMIT linux | x" for _ in jobs]) == [f"OK {job}" for job in jobs]
        assert admin.ask_all([f"CANCEL {job}" for job in jobs]) == ["OK" for _ in jobs]
    while pipeline.ask(f"SUBMIT linux | {LARGEST_PAYLOAD}") != "ERR full":
        pass

    labels = f"linux,{numbered_labels(31, 64)}"
    runners = []
    try:
        while len(runners) < 125:
            runners.append(Client("RUNNER", f"r{len(runners)} {labels}"))
    except Refused as refusal:
        assert str(refusal) == "ERR full" and len(runners) >= 62, refusal

    jobs = [offer.split()[1] for offer in ask_each(runners, ["NEXT 0"] * len(runners))]
    assert ask_each(runners, [f"ACK {job}" for job in jobs]) == ["OK"] * len(jobs)
    assert ask_each(runners, [f"DONE {job} succeeded" for job in jobs]) == ["OK"] * len(jobs)
    assert admin.ask_all([f"STATUS {job}" for job in jobs]) == ["OK succeeded"] * len(jobs)
