"""Starts the built server and talks to it, for the scripts in this folder.

The test runner starts each script in an empty folder, and sets PROGRAM and PORT.
"""
import os
import socket
import subprocess

PORT = int(os.environ["PORT"])
TOKENS = {f"{role}_TOKEN": f"{role}-0123456789abcdef" for role in ["PIPELINE", "RUNNER", "ADMIN"]}


class Refused(Exception):
    """The server didn't accept a sign-in. The argument is its reply."""


class Client:
    def __init__(self, role, description=""):
        self.socket = socket.create_connection(("127.0.0.1", PORT), timeout=60)
        self.replies = self.socket.makefile()
        greeting = self.ask(f"{role} {TOKENS[role + '_TOKEN']} {description}")
        if not greeting.startswith("OK"):
            self.close()
            raise Refused(greeting)

    def ask(self, request):
        self.socket.sendall(f"{request}\n".encode())
        return self.read_line()

    def read_line(self):
        return self.replies.readline().removesuffix("\n")

    def expect(self, request, expected):
        reply = self.ask(request)
        assert reply == expected, f"{request[:40]} gave {reply[:40]}"

    def close(self):
        self.replies.close()
        self.socket.close()


def list_stuck_jobs():
    """Returns the id and the labels of each stuck job, from all of the pages."""
    admin = Client("ADMIN")
    jobs = []
    while count := int(admin.ask(f"STUCK {jobs[-1][0] if jobs else 0}").split()[1]):
        lines = [admin.read_line().split(" ", 1) for _ in range(count)]
        jobs += [(int(job), labels) for job, labels in lines]
    return jobs


def start_server(**settings):
    command = [os.environ["PROGRAM"], "--listen", f"127.0.0.1:{PORT}"]
    server = subprocess.Popen(command, env=os.environ | TOKENS | settings, stdout=subprocess.PIPE)
    assert server.stdout.readline().startswith(b"listening"), "the server didn't start"
    return server
