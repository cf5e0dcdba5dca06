"""Starts the built server and talks to it, for the scripts in this folder.

The test runner starts each script in an empty folder, and sets PROGRAM and PORT.
"""
import os
import shutil
import socket
import subprocess
from contextlib import contextmanager

PORT = int(os.environ["PORT"])
TOKENS = {f"{role}_TOKEN": f"{role}-0123456789abcdef" for role in ["PIPELINE", "RUNNER", "ADMIN"]}


class Refused(Exception):
    """The server didn't accept a sign-in. The argument is its reply."""


def connect():
    return socket.create_connection(("127.0.0.1", PORT), timeout=60)


def start_connecting():
    """Returns at once, even if the system has no room to queue the connection."""
    caller = socket.socket()
    caller.setblocking(False)
    caller.connect_ex(("127.0.0.1", PORT))
    return caller


class Client:
    def __init__(self, role, description="", wait=True):
        """Signs in. Without `wait`, the reply is left for the caller to read."""
        self.socket = connect()
        self.replies = self.socket.makefile()
        self.send(f"{role} {TOKENS[role + '_TOKEN']} {description}")
        if not wait:
            return
        self.greeting = self.read_line()
        if not self.greeting.startswith("OK"):
            self.close()
            raise Refused(self.greeting)

    def send(self, request):
        self.socket.sendall(f"{request}\n".encode())

    def ask(self, request):
        self.send(request)
        return self.read_line()

    def ask_all(self, requests):
        self.send("\n".join(requests))
        return [self.read_line() for _ in requests]

    def read_line(self):
        return self.replies.readline().removesuffix("\n")

    def expect(self, request, expected):
        reply = self.ask(request)
        assert reply == expected, f"{request[:40]} gave {reply[:40]}"

    def close(self):
        self.replies.close()
        self.socket.close()


def ask_each(clients, requests):
    """Has every client send its request before any reads its reply. Returns the replies."""
    for client, request in zip(clients, requests):
        client.send(request)
    return [client.read_line() for client in clients]


def close_all(clients):
    for client in clients:
        client.close()


def list_stuck_jobs():
    """Returns the id and the labels of each stuck job, from all of the pages."""
    admin = Client("ADMIN")
    jobs = []
    while count := int(admin.ask(f"STUCK {jobs[-1][0] if jobs else 0}").split()[1]):
        lines = [admin.read_line().split(" ", 1) for _ in range(count)]
        jobs += [(int(job), labels) for job, labels in lines]
    return jobs


def runner_pages():
    """Returns the lines of each page of RUNNERS, asking after the last name until one is empty."""
    admin = Client("ADMIN")
    pages = []
    while (reply := admin.ask(f"RUNNERS {pages[-1][-1].split()[0] if pages else ''}")) != "OK 0":
        assert reply.startswith("OK "), f"RUNNERS gave {reply}"
        pages.append([admin.read_line() for _ in range(int(reply.removeprefix("OK ")))])
    admin.close()
    return pages


def start_server(**settings):
    command = [os.environ["PROGRAM"], "--listen", f"127.0.0.1:{PORT}"]
    server = subprocess.Popen(command, env=os.environ | TOKENS | settings, stdout=subprocess.PIPE)
    assert server.stdout.readline().startswith(b"listening"), "the server didn't start"
    return server


@contextmanager
def small_server(case, memory="32M"):
    print(case, flush=True)
    server = start_server(STET_MEMORY=memory)
    try:
        yield
    finally:
        server.kill()
        server.wait()
        shutil.rmtree("data")
