#!/usr/bin/env python3
"""The phone's side of the protocol, and a crowd of made-up visitors to try it with.

usage: phone.py HOST:PORT VERSION FLIP VISITORS PERCENT...

Each PERCENT is how many of the visitors really used that question's trail or page.
"""
import collections
import concurrent.futures
import random
import socket
import sys

ATTEMPTS = 10


def randomize(answers, flip, rng=random.SystemRandom()):
    """Call this once for a visit, and keep only its result. Flipping afresh for a second try
    would let a listener average the noise away."""
    return "".join("y" if answer != (rng.randrange(100) < flip) else "n" for answer in answers)


def exchange(sock, request, prefix):
    """Repeats a request until a reply begins with `prefix`, and returns the rest of that reply."""
    for _ in range(ATTEMPTS):
        try:
            sock.send(request.encode())
            while True:
                reply = sock.recv(100).decode()
                if reply.startswith(prefix):
                    return reply[len(prefix):].strip()
        except OSError:
            continue
    return None


def send(address, version, flip, randomized):
    """Returns the report's verdict, or "no signal" if the report was never sent."""
    with socket.socket(socket.AF_INET, socket.SOCK_DGRAM) as sock:
        sock.connect(address)
        sock.settimeout(2)
        ticket = exchange(sock, "hello".ljust(48), "ticket ")
        if ticket is None:
            return "no signal"
        report = f"report {ticket} {version} {flip} {randomized}"
        return exchange(sock, report, f"{ticket} ") or "unsure"


def send_all(address, reports):
    """Sends each (version, flip, randomized) from a phone of its own, and counts the verdicts."""
    with concurrent.futures.ThreadPoolExecutor(200) as pool:
        return collections.Counter(pool.map(lambda report: send(address, *report), reports))


def crowd(version, flip, visitors, percents, rng):
    visits = ([rng.randrange(100) < percent for percent in percents] for _ in range(visitors))
    return [(version, flip, randomize(visit, flip, rng)) for visit in visits]


if __name__ == "__main__":
    if len(sys.argv) < 6:
        sys.exit(__doc__)
    host, port = sys.argv[1].rsplit(":", 1)
    version, flip, visitors, *percents = map(int, sys.argv[2:])
    reports = crowd(version, flip, visitors, percents, random.Random())
    for verdict, count in send_all((host, int(port)), reports).items():
        print(count, verdict)
