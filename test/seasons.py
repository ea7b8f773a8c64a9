#!/usr/bin/env python3
"""Fills the built server with 120 seasons, each with three versions of 100 questions at five flips,
and checks that a verdict and each table still come within a second. The seasons share as many
versions and questions as there's room for, with the longest names."""
import random
import sys
import time

sys.dont_write_bytecode = True
from harness import ADDRESS, ask, phone, send_together, server

FLIPS = [10, 20, 25, 30, 40]


def within_a_second(what, action):
    """Takes the best of three, since other tests share the machine."""
    times = []
    for _ in range(3):
        start = time.monotonic()
        result = action()
        times.append(time.monotonic() - start)
    print(f"{what}: {min(times):.2f} s", flush=True)
    assert min(times) < 1, what
    return result


def fill():
    rng = random.Random(3)
    names = [f"trail:{i:064}" for i in range(2_000)]
    for version in range(200):
        ask(f"publish {version} " + " ".join(names[version % 20 :: 20]))
    for season in range(120):
        ask(f"begin s{season}")
        reports = [
            ((3 * season + i) % 200, flip, "".join(rng.choices("yn", k=100)))
            for i in range(3)
            for flip in FLIPS * 7
        ]
        assert send_together(reports) == ["counted"] * 105


def total(lines):
    """Adds up the lines of `tallies`, as reports and then yeses."""
    counts = [[int(word) for word in line.split()[3:] if word != "yeses"] for line in lines]
    return [sum(column) for column in zip(*counts)]


with server("seasons"):
    fill()

with server("seasons"):
    verdict = within_a_second("a verdict", lambda: phone.send(ADDRESS, 0, 25, "y" * 100))
    assert verdict == "counted"

    for command, lines in [
        ("seasons", 120),
        ("tallies 0 s119", 1),
        ("usage trails", 2_001),
        ("usage trails s0", 301),
        ("usage trails s119", 2_001),
        ("compare trails s0 s1", 601),
        ("compare trails s0 s119", 2_001),
    ]:
        assert len(within_a_second(command, lambda: ask(command))) == lines

    ended = [f"s{season} reports 105 ended" for season in range(119)]
    assert ask("seasons") == ended + ["s119 reports 108 open"]
    parts = [line for season in range(120) for line in ask(f"tallies 0 s{season}")]
    assert total(parts) == total(ask("tallies 0"))

    # Phones don't wait any longer with the most that can be hidden.
    for i in range(2_000):
        ask(f"hide trail:{i:064}")
    verdict = within_a_second("a verdict, all hidden", lambda: phone.send(ADDRESS, 0, 25, "y" * 100))
    assert verdict == "counted"
