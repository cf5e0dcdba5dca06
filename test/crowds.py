"""Has crowds of runners start jobs, leave and return, for the scripts about graces."""
import time

from harness import Client, ask_each, close_all
from limits import numbered_labels

PIPELINES = 50  # They share each wait for the disk.


def submit_all(requests):
    pipelines = [Client("PIPELINE") for _ in range(PIPELINES)]
    for first in range(0, len(requests), PIPELINES):
        batch = requests[first : first + PIPELINES]
        assert all(reply.startswith("OK ") for reply in ask_each(pipelines[: len(batch)], batch))
    close_all(pipelines)


def join(descriptions):
    runners = [Client("RUNNER", description, wait=False) for description in descriptions]
    assert all(runner.read_line() == "OK idle" for runner in runners)
    return runners


def slow_down_stuck():
    """Queues 3,000 stuck jobs, on a farm so large that each page of STUCK takes seconds."""
    labels = numbered_labels(31, 10)
    close_all(join([f"r{i} {labels},h{i}" for i in range(9_000)]))
    submit_all([f"SUBMIT {labels},x{i % 990} | m" for i in range(3_000)])


def start_jobs(count, grace, label="linux"):
    """Has runners each start a job with one try. Returns their connections and their jobs' ids."""
    submit_all([f"SUBMIT_RETRY 1 {grace} {label} | x"] * count)
    runners = join([f"{label}-{i} {label}" for i in range(count)])
    jobs = [reply.split()[1] for reply in ask_each(runners, ["NEXT 0"] * count)]
    assert ask_each(runners, [f"ACK {job}" for job in jobs]) == ["OK"] * count
    return runners, jobs


def send_sign_ins(jobs, deadline, label="linux"):
    """Has the runners of these jobs return. Gives the connections, and how many were in time.

    That's all of them, unless a loaded machine holds this script up for the whole grace.
    """
    runners, in_time = [], 0
    for i in range(len(jobs)):
        runners.append(Client("RUNNER", f"{label}-{i} {label}", wait=False))
        in_time += time.monotonic() < deadline
    assert in_time > 0, "this script was too slow to test anything"
    return runners, in_time


def expect_jobs_kept(runners, jobs):
    lost = sum(runner.read_line() != f"OK running {job}" for runner, job in zip(runners, jobs))
    assert lost == 0, f"{lost} runners that were back in time lost their jobs"


def finish(runners, jobs):
    replies = ask_each(runners, [f"DONE {job} succeeded" for job in jobs])
    assert replies == ["OK"] * len(runners)


def wait_for_loss(job, deadline):
    admin = Client("ADMIN")
    while admin.ask(f"STATUS {job}") != "OK lost":
        assert time.monotonic() < deadline, f"job {job} is still running"
        time.sleep(0.05)
    assert time.monotonic() < deadline, f"job {job} was lost too late"
    admin.close()
