"""Starts the built server and talks to it, for the scripts in this folder.

The test runner starts each script in an empty folder, and sets PROGRAM and PORT. Run them with
`stet test --thorough --scripts`. Without `--thorough` they get a larger, unoptimized build, whose
code takes memory that the smallest servers can't spare.
"""
import os
import resource
import shutil
import socket
import subprocess
from concurrent.futures import ThreadPoolExecutor
from contextlib import contextmanager

PORT = int(os.environ["PORT"])
TOKENS = {f"{role}_TOKEN": f"{role}-0123456789abcdef" for role in ["PIPELINE", "RUNNER", "ADMIN"]}

# Each connection takes a file here and one in the server, which inherits this limit.
_, MAX_FILES = resource.getrlimit(resource.RLIMIT_NOFILE)
resource.setrlimit(resource.RLIMIT_NOFILE, (MAX_FILES, MAX_FILES))


class Refused(Exception):
    """The server didn't accept a sign-in. The argument is its reply."""


def connect():
    return socket.create_connection(("127.0.0.1", PORT), timeout=60)


def start_connecting():
    """Returns at once, even if the system has no room to queue the connection."""
    caller = socket.socket()
    caller.setblocking(False)
    caller.connect_ex(("127.0.0.1", PORT))
    return caller


class Client:
    def __init__(self, role, description="", wait=True):
        """Signs in. Without `wait`, the reply is left for the caller to read."""
        self.socket = connect()
        self.replies = self.socket.makefile()
        self.send(f"{role} {TOKENS[role + '_TOKEN']} {description}")
        if not wait:
            return
        self.greeting = self.read_line()
        if not self.greeting.startswith("OK"):
            self.close()
            raise Refused(self.greeting)

    def send(self, request):
        self.socket.sendall(f"{request}\n".encode())

    def ask(self, request):
        self.send(request)
        return self.read_line()

    def ask_all(self, requests):
        self.send("\n".join(requests))
        return [self.read_line() for _ in requests]

    def read_line(self):
        return self.replies.readline().removesuffix("\n")

    def expect(self, request, expected):
        reply = self.ask(request)
        assert reply == expected, f"{request[:40]} gave {reply[:40]}"

    def close(self):
        self.replies.close()
        self.socket.close()


def try_sign_in(role, description=""):
    """Returns the client, or None if the server is full."""
    try:
        return Client(role, description)
    except Refused as refusal:
        assert str(refusal) == "ERR full", refusal
        return None


def submit(pipeline, request):
    """Returns the job's id."""
    reply = pipeline.ask(request)
    assert reply.startswith("OK "), f"{request[:20]} gave {reply}"
    return int(reply.removeprefix("OK "))


def in_parallel(work, shares):
    """Calls `work` with each of these at once. Returns all the items that they return or yield."""
    with ThreadPoolExecutor(len(shares)) as pool:
        return sum(pool.map(lambda share: list(work(share) or []), shares), [])


def ask_each(clients, requests):
    """Has every client send its request before any reads its reply. Returns the replies."""
    for client, request in zip(clients, requests):
        client.send(request)
    return [client.read_line() for client in clients]


def close_all(clients):
    for client in clients:
        client.close()


def list_stuck_jobs():
    """Returns the id and the labels of each stuck job, from all of the pages."""
    admin = Client("ADMIN")
    jobs = []
    while count := int(admin.ask(f"STUCK {jobs[-1][0] if jobs else 0}").split()[1]):
        lines = [admin.read_line().split(" ", 1) for _ in range(count)]
        jobs += [(int(job), labels) for job, labels in lines]
    return jobs


def runner_pages():
    """Returns the lines of each page of RUNNERS, asking after the last name until one is empty."""
    admin = Client("ADMIN")
    pages = []
    while (reply := admin.ask(f"RUNNERS {pages[-1][-1].split()[0] if pages else ''}")) != "OK 0":
        assert reply.startswith("OK "), f"RUNNERS gave {reply}"
        pages.append([admin.read_line() for _ in range(int(reply.removeprefix("OK ")))])
    admin.close()
    return pages


class Server:
    def __init__(self, memory):
        self.env = os.environ | TOKENS | ({"STET_MEMORY": memory} if memory else {})

    def start(self):
        command = [os.environ["PROGRAM"], "--listen", f"127.0.0.1:{PORT}"]
        self.process = subprocess.Popen(command, env=self.env, stdout=subprocess.PIPE)
        assert self.process.stdout.readline().startswith(b"listening"), "the server didn't start"

    def send_signal(self, number):
        self.process.send_signal(number)

    def kill(self):
        self.process.kill()
        self.process.wait()

    def shut_down(self):
        self.process.terminate()
        assert self.process.wait(30) == 0, "the server didn't stop cleanly"


@contextmanager
def new_server(case, memory=None):
    """Prints the case's name, and runs a server that has no data yet until the block ends."""
    print(case, flush=True)
    server = Server(memory)
    try:
        server.start()
        yield server
    finally:
        server.kill()
        shutil.rmtree("data", ignore_errors=True)
