"""Fills and empties the built server's line, for the scripts about memory."""
from harness import Client, ask_each, close_all

CLIENTS = 20  # They share each wait for the disk.
BATCH = 10


def fill_line(request):
    """Has pipelines send this until it's refused. Returns the ids that were given."""
    pipelines = [Client("PIPELINE") for _ in range(CLIENTS)]
    replies = []
    while "ERR full" not in replies[-CLIENTS * BATCH :]:
        for pipeline in pipelines:
            pipeline.send("\n".join([request] * BATCH))
        replies += [pipeline.read_line() for pipeline in pipelines for _ in range(BATCH)]
    close_all(pipelines)
    return [int(reply.removeprefix("OK ")) for reply in replies if reply != "ERR full"]


def work_off(labels="linux"):
    """Has runners finish every job that they can run, and leave."""
    runners = [Client("RUNNER", f"worker-{i} {labels}") for i in range(CLIENTS)]
    offers = zip(runners, ask_each(runners, ["NEXT 0"] * CLIENTS))
    while busy := [(runner, offer.split()[1]) for runner, offer in offers if offer != "NONE"]:
        for runner, job in busy:
            runner.send(f"ACK {job}\nDONE {job} succeeded\nNEXT 0")
        assert all(runner.read_line() == runner.read_line() == "OK" for runner, _ in busy)
        offers = [(runner, runner.read_line()) for runner, _ in busy]
    close_all(runners)
