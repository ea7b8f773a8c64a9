#!/usr/bin/env python3
"""Checks the built server with real sockets and files: a refused start, a survey whose truth is
known, a kill, junk, older data folders, and the most data that the limits allow."""
import os
import pathlib
import random
import shutil
import socket
import subprocess
import sys

sys.dont_write_bytecode = True
from harness import ADDRESS, ENV, ask, command_line, phone, send_together, server, timed


def check_every_address_is_refused():
    # This holds the port, so that even a server that didn't refuse couldn't listen beyond loopback.
    with socket.socket(socket.AF_INET, socket.SOCK_DGRAM) as held:
        held.bind(ADDRESS)
        for host in ["0.0.0.0", "", "[::]", "::", "0", "[::ffff:0.0.0.0]"]:
            command = command_line(host, "refused")
            ended = subprocess.run(command, env=ENV, capture_output=True, timeout=30)
            assert ended.returncode == 2 and ended.stdout == b"", ended
            assert b"needs an exact address" in ended.stderr, ended
            assert not os.path.exists("refused"), ended


def check_survey():
    rng = random.Random(1)
    reports = phone.crowd(1, 10, 1500, [70, 30], rng)
    reports += phone.crowd(1, 30, 1500, [70, 30], rng)
    reports += phone.crowd(2, 25, 2000, [70, 30, 70], rng)
    with server("survey") as process:
        ask("publish 1 trail:rim trail:falls")
        ask("publish 2 trail:cave trail:falls trail:rim")
        with socket.socket(socket.AF_INET, socket.SOCK_DGRAM) as stranger:
            for _ in range(20_000):
                start = rng.choice([b"", b"report ", b"report " + b"0" * 40 + b" "])
                stranger.sendto(start + rng.randbytes(rng.randrange(1_400)), ADDRESS)

        with timed("5,000 reports"):
            assert phone.send_all(ADDRESS, reports) == {"counted": 5000}

    # That server was killed.
    stored = b"".join(path.read_bytes() for path in pathlib.Path("survey").iterdir())
    assert stored.count(b"cave") == 1, "an earlier tally is still on the disk"

    with server("survey") as process:
        expected = []
        for group in [(1, 10), (1, 30), (2, 25)]:
            sent = [report[2] for report in reports if report[:2] == group]
            yeses = " ".join(str(column.count("y")) for column in zip(*sent))
            expected.append(f"flip {group[1]} reports {len(sent)} yeses {yeses}")
        assert ask("tallies 1") + ask("tallies 2") == expected

        truth = {"rim": (70, "5000"), "cave": (70, "2000"), "falls": (30, "5000")}
        rows = [line.split() for line in ask("usage trails")[1:]]
        for _, name, _, low, high, count, _ in rows:
            assert float(low[:-1]) <= truth[name][0] <= float(high[:-1]), rows
            assert count == truth[name][1], rows
        assert [row[-1] for row in rows] == ["2", "1", "none"], rows

        process.terminate()
        assert process.wait(10) == 0


def check_folder_from_before_seasons():
    """The last build that had no seasons wrote this folder, with 3,000 reports at flip 10."""
    shutil.copytree(pathlib.Path(__file__).resolve().parent / "before-seasons", "older")

    def check_tables():
        for command in ["usage trails", "usage trails first"]:
            rows = [" ".join(line.split()) for line in ask(command)[1:]]
            assert rows == ["1 rim 60.0% 56.6% 63.4% 3000 none", "2 falls 30.0% 26.6% 33.4% 3000 none"]

    with server("older"):
        assert ask("seasons") == ["first reports 3000 open"]
        check_tables()
        ask("begin second")
        check_tables()

    with server("older"):
        assert ask("seasons") == ["first reports 3000 ended", "second reports 0 open"]
        check_tables()


def check_folder_from_before_hiding():
    """The last build that couldn't hide wrote this folder, with 3,000 reports in each of two seasons."""
    shutil.copytree(pathlib.Path(__file__).resolve().parent / "before-hiding", "unhidden")

    def names(command):
        return [line.split()[1] for line in ask(command)[1:]]

    with server("unhidden"):
        assert ask("hidden") == [] and names("usage trails") == ["rim", "mill"]
        ask("hide trail:mill")

    with server("unhidden"):
        assert ask("seasons") == ["first reports 3000 ended", "second reports 3000 open"]
        assert ask("hidden") == ["trail:mill"] and names("usage trails") == ["rim"]
        assert names("usage trails first") == ["rim", "mill"]


def check_largest():
    rng = random.Random(2)
    names = [f"trail:{i:064}" for i in range(2_000)]
    reports = [
        (version, flip, "".join(rng.choices("yn", k=500)))
        for version in range(200)
        for flip in range(10, 50)
    ]
    with server("largest"):
        with timed("200 versions of 500 questions"):
            for version in range(200):
                ask(f"publish {version} " + " ".join(rng.sample(names, 500)))
        with timed("a report for each of 8,000 tallies"):
            assert phone.send_all(ADDRESS, reports) == {"counted": 8000}
        with timed("one more report"):
            assert phone.send(ADDRESS, 0, 25, "y" * 500) == "counted"
        with timed("12,000 reports at once"):
            refused = [(200, 25, "y" * 500), (0, 25, "y" * 499)] * 2_000
            expected = ["unpublished", "mismatched"] * 2_000 + ["counted"] * 8_000
            assert send_together(refused + reports) == expected

    with server("largest"):
        with timed("usage"):
            rows = [line.split() for line in ask("usage trails")[1:]]
        assert len(rows) == 2_000 and sum(int(row[5]) for row in rows) == 16_001 * 500
        assert len(ask("versions")) == 200 and len(ask("tallies 199")) == 40

        with timed("ending a season of 8,000 tallies"):
            ask("begin second")
        with timed("8,000 reports in the next"):
            assert send_together(reports) == ["counted"] * 8_000
        assert ask("seasons") == ["first reports 16001 ended", "second reports 8000 open"]
        assert [line.split() for line in ask("usage trails first")[1:]] == rows
        with timed("compare"):
            rows = [line.split() for line in ask("compare trails first second")[1:]]
        assert len(rows) == 2_000 and {row[-1] for row in rows} == {"too-close"}
        assert len(ask("tallies 199 first")) == len(ask("tallies 199 second")) == 40

        whole = ask("usage trails")
        with timed("hiding 2,000 questions"):
            for name in names:
                ask(f"hide {name}")

    with server("largest"):
        assert ask("hidden") == names
        assert len(ask("usage trails")) == len(ask("compare trails first second")) == 1
        with timed("showing 2,000 questions"):
            for name in names:
                ask(f"show {name}")
        assert ask("hidden") == [] and ask("usage trails") == whole


check_every_address_is_refused()
check_survey()
check_folder_from_before_seasons()
check_folder_from_before_hiding()
check_largest()
