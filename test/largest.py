#!/usr/bin/env python3
"""Gives the built server the most versions, questions and tallies that the limits allow."""
import random
import sys

sys.dont_write_bytecode = True
from harness import ADDRESS, ask, phone, send_together, server, timed


def check_largest():
    rng = random.Random(2)
    names = [f"trail:{i:064}" for i in range(2_000)]
    reports = [
        (version, flip, "".join(rng.choices("yn", k=500)))
        for version in range(200)
        for flip in range(10, 50)
    ]
    with server("largest"):
        with timed("200 versions of 500 questions"):
            for version in range(200):
                ask(f"publish {version} " + " ".join(rng.sample(names, 500)))
        with timed("a report for each of 8,000 tallies"):
            assert phone.send_all(ADDRESS, reports) == {"counted": 8000}
        with timed("one more report"):
            assert phone.send(ADDRESS, 0, 25, "y" * 500) == "counted"
        with timed("12,000 reports at once"):
            refused = [(200, 25, "y" * 500), (0, 25, "y" * 499)] * 2_000
            expected = ["unpublished", "mismatched"] * 2_000 + ["counted"] * 8_000
            assert send_together(refused + reports) == expected

    with server("largest"):
        with timed("usage"):
            rows = [line.split() for line in ask("usage trails")[1:]]
        assert len(rows) == 2_000 and sum(int(row[5]) for row in rows) == 16_001 * 500
        assert len(ask("versions")) == 200 and len(ask("tallies 199")) == 40

        with timed("ending a season of 8,000 tallies"):
            ask("begin second")
        with timed("8,000 reports in the next"):
            assert send_together(reports) == ["counted"] * 8_000
        assert ask("seasons") == ["first reports 16001 ended", "second reports 8000 open"]
        assert [line.split() for line in ask("usage trails first")[1:]] == rows
        with timed("compare"):
            rows = [line.split() for line in ask("compare trails first second")[1:]]
        assert len(rows) == 2_000 and {row[-1] for row in rows} == {"too-close"}
        assert len(ask("tallies 199 first")) == len(ask("tallies 199 second")) == 40

        whole = ask("usage trails")
        with timed("hiding 2,000 questions"):
            for name in names:
                ask(f"hide {name}")

    with server("largest"):
        assert ask("hidden") == names
        assert len(ask("usage trails")) == len(ask("compare trails first second")) == 1
        with timed("showing 2,000 questions"):
            for name in names:
                ask(f"show {name}")
        assert ask("hidden") == [] and ask("usage trails") == whole


check_largest()
