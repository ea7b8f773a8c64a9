#!/usr/bin/env python3
"""Runs a survey whose truth is known on the built server, with junk before it and a kill after it."""
import pathlib
import random
import socket
import sys

sys.dont_write_bytecode = True
from harness import ADDRESS, ask, phone, server, timed


def check_survey():
    rng = random.Random(1)
    reports = phone.crowd(1, 10, 1500, [70, 30], rng)
    reports += phone.crowd(1, 30, 1500, [70, 30], rng)
    reports += phone.crowd(2, 25, 2000, [70, 30, 70], rng)
    with server("survey") as process:
        ask("publish 1 trail:rim trail:falls")
        ask("publish 2 trail:cave trail:falls trail:rim")
        with socket.socket(socket.AF_INET, socket.SOCK_DGRAM) as stranger:
            for _ in range(20_000):
                start = rng.choice([b"", b"report ", b"report " + b"0" * 40 + b" "])
                stranger.sendto(start + rng.randbytes(rng.randrange(1_400)), ADDRESS)

        with timed("5,000 reports"):
            assert phone.send_all(ADDRESS, reports) == {"counted": 5000}

    # That server was killed.
    stored = b"".join(path.read_bytes() for path in pathlib.Path("survey").iterdir())
    assert stored.count(b"cave") == 1, "an earlier tally is still on the disk"

    with server("survey") as process:
        expected = []
        for group in [(1, 10), (1, 30), (2, 25)]:
            sent = [report[2] for report in reports if report[:2] == group]
            yeses = " ".join(str(column.count("y")) for column in zip(*sent))
            expected.append(f"flip {group[1]} reports {len(sent)} yeses {yeses}")
        assert ask("tallies 1") + ask("tallies 2") == expected

        truth = {"rim": (70, "5000"), "cave": (70, "2000"), "falls": (30, "5000")}
        rows = [line.split() for line in ask("usage trails")[1:]]
        for _, name, _, low, high, count, _ in rows:
            assert float(low[:-1]) <= truth[name][0] <= float(high[:-1]), rows
            assert count == truth[name][1], rows
        assert [row[-1] for row in rows] == ["2", "1", "none"], rows

        process.terminate()
        assert process.wait(10) == 0


check_survey()
