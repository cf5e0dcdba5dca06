"""Fills and empties the built server's line, for the scripts about memory."""
import itertools
import time

from harness import Client, ask_each, close_all, in_parallel, submit
from limits import LONGEST_LABELS, longest_description

CLIENTS = 20  # They share each wait for the disk.
BATCH = 10


def fill_line(request):
    """Has pipelines send this until it's refused for good. Returns the ids that were given."""
    pipelines = [Client("PIPELINE") for _ in range(CLIENTS)]
    replies = []
    refused_batches = 0
    while refused_batches < 2:
        for pipeline in pipelines:
            pipeline.send("\n".join([request] * BATCH))
        batch = [pipeline.read_line() for pipeline in pipelines for _ in range(BATCH)]
        replies += batch
        refused_batches = refused_batches + 1 if "ERR full" in batch else 0
        if refused_batches == 1:
            time.sleep(0.5)  # A snapshot can make memory short for a moment.
    close_all(pipelines)
    return [int(reply.removeprefix("OK ")) for reply in replies if reply != "ERR full"]


def submit_until_refused(label_sets, payload, pipelines):
    """Has this many pipelines each submit one job at a time, until one of its own is refused.

    They go round the label sets. Returns the id and the labels of each job, oldest first.
    """
    requirements = itertools.cycle(label_sets)

    def submit_share(_):
        pipeline = Client("PIPELINE")
        for labels in requirements:
            reply = pipeline.ask(f"SUBMIT {labels} | {payload}")
            if reply == "ERR full":
                break
            yield int(reply.removeprefix("OK ")), labels
        pipeline.close()

    return sorted(in_parallel(submit_share, range(pipelines)))


def work_off(labels="linux"):
    """Has runners finish every job that they can run, and leave."""
    runners = [Client("RUNNER", f"worker-{i} {labels}") for i in range(CLIENTS)]
    offers = zip(runners, ask_each(runners, ["NEXT 0"] * CLIENTS))
    while busy := [(runner, offer.split()[1]) for runner, offer in offers if offer != "NONE"]:
        for runner, job in busy:
            runner.send(f"ACK {job}\nDONE {job} succeeded\nNEXT 0")
        assert all(runner.read_line() == runner.read_line() == "OK" for runner, _ in busy)
        offers = [(runner, runner.read_line()) for runner, _ in busy]
    close_all(runners)


def end_jobs(count):
    """Submits and cancels this many jobs, a few at a time, for STATUS to remember."""
    pipelines = [Client("PIPELINE") for _ in range(CLIENTS)]
    admins = [Client("ADMIN") for _ in range(CLIENTS)]
    for ended in range(0, count, CLIENTS):
        size = min(CLIENTS, count - ended)
        replies = ask_each(pipelines[:size], ["SUBMIT linux | x"] * size)
        cancels = [reply.replace("OK", "CANCEL") for reply in reversed(replies)]
        assert ask_each(admins[:size], cancels) == ["OK"] * size
    close_all(pipelines + admins)


def leave_label_sets():
    """Leaves the server with as many of the longest label sets as it keeps once they're empty."""
    pipeline, admin = Client("PIPELINE"), Client("ADMIN")
    for subset in itertools.islice(itertools.combinations(LONGEST_LABELS.split(","), 30), 250):
        job = submit(pipeline, f"SUBMIT {','.join(subset)} | x")
        admin.expect(f"CANCEL {job}", "OK")
    close_all([pipeline, admin])


def leave_runners(count):
    for number in range(count):
        Client("RUNNER", longest_description(number)).close()
