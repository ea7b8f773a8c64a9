"""What the scripts in this folder share. The test runner sets PROGRAM and PORT."""
import contextlib
import itertools
import os
import pathlib
import select
import socket
import subprocess
import sys
import time

sys.path.insert(0, str(pathlib.Path(__file__).resolve().parent.parent / "demo"))
import phone

TOKEN = "0123456789abcdef0123456789abcdef"
ADDRESS = ("127.0.0.1", int(os.environ["PORT"]))
ENV = {"RANGER_TOKENS": f"ann:{TOKEN}", "BACKUP_SENT": "none"}
TICKET_NUMBERS = itertools.count()


def command_line(phones_host, data):
    phones, rangers = f"{phones_host}:{ADDRESS[1]}", "%s:%d" % ADDRESS
    return [os.environ["PROGRAM"], "--phones", phones, "--rangers", rangers, "--data", data]


@contextlib.contextmanager
def server(data, log=None):
    command = command_line(ADDRESS[0], data)
    with subprocess.Popen(command, env=ENV, stdout=subprocess.PIPE, stderr=log) as process:
        try:
            for _ in range(2):
                assert process.stdout.readline().startswith(b"listening")
            yield process
        finally:
            process.kill()


@contextlib.contextmanager
def timed(what):
    start = time.monotonic()
    yield
    print(f"{what}: {time.monotonic() - start:.1f} s", flush=True)


def ask(command):
    with socket.create_connection(ADDRESS, 60) as sock, sock.makefile() as replies:
        sock.sendall(f"login {TOKEN}\n{command}\n".encode())
        assert replies.readline() == "ok 0\n"
        head = replies.readline()
        assert head.startswith("ok "), head
        return [replies.readline().rstrip("\n") for _ in range(int(head[3:]))]


def made_up_ticket(issued):
    """Returns an unused ticket of the same run and period as one that the server issued. Those are a
    ticket's first 24 digits, and the server doesn't check that it issued the other 16."""
    return f"{issued[:24]}{next(TICKET_NUMBERS):016x}"


def send_together(reports):
    """Sends reports fast enough to fill a batch, repeats any that get no reply, and returns their
    verdicts in order."""
    with socket.socket(socket.AF_INET, socket.SOCK_DGRAM) as sock:
        sock.connect(ADDRESS)
        sock.settimeout(2)
        issued = phone.exchange(sock, "hello".ljust(48), "ticket ")
        tickets = [made_up_ticket(issued) for _ in reports]
        datagrams = [("report %s %d %d %s" % (t, *r)).encode() for t, r in zip(tickets, reports)]
        verdicts = {}
        deadline = time.monotonic() + 90
        while len(verdicts) < len(reports):
            assert time.monotonic() < deadline, f"only {len(verdicts)} reports were answered"
            for count, (ticket, datagram) in enumerate(zip(tickets, datagrams)):
                if ticket not in verdicts:
                    sock.send(datagram)
                    if count % 50 == 0:
                        receive_verdicts(sock, verdicts, len(reports), 0.0002)
            receive_verdicts(sock, verdicts, len(reports), 1)
        return [verdicts[ticket] for ticket in tickets]


def receive_verdicts(sock, verdicts, wanted, patience):
    while len(verdicts) < wanted and select.select([sock], [], [], patience)[0]:
        ticket, verdict = sock.recv(100).decode().split()
        assert verdicts.setdefault(ticket, verdict) == verdict, "a ticket got two verdicts"
