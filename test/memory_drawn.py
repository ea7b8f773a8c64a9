#!/usr/bin/env python3
"""Sends the built server short, random runs of every kind of datagram. Within a second of each run, its
memory has to hold nobody's answers, no address but the very latest sender's, and no earlier tally.
To try other runs, pass a seed."""
import random
import sys
import time

sys.dont_write_bytecode = True
from harness import ask, made_up_ticket, server
from visitors import (
    PAUSE, Visitor, begin_survey, expect_forgotten, expect_tally, new_addresses, read_memory, tally_forms,
    traces,
)

RUNS = 60
FROM_ANOTHER_RUN = "0" * 40

# Each kind of report has its number of answers, version, flip and verdict.
REPORTS = {
    "counted": (40, 1, 25, "counted"),
    "reliable": (40, 1, 0, "reliable"),
    "invalid": (40, 1, 50, "invalid"),
    "unpublished": (500, 9, 25, "unpublished"),
    "mismatched": (39, 1, 25, "mismatched"),
    "expired": (40, 1, 25, "unsure"),
    "too long": (1_200, 1, 25, None),
    "longest": (65_000, 1, 25, None),
}
KINDS = [*REPORTS, "hello", "copy", "junk", "not text", "empty"]


def send(kind, address, issued, earlier):
    """Sends one datagram, and returns its sender and the verdict that it has to get, if any."""
    questions, version, flip, verdict = REPORTS.get(kind, (40, 1, 25, None))
    visitor = Visitor(address, questions)
    visitor.ticket = made_up_ticket(FROM_ANOTHER_RUN if kind == "expired" else issued)
    if kind == "hello":
        visitor.hello()
    elif kind == "copy":  # It gets no reply if the first is still waiting.
        visitor.ticket, visitor.answers = earlier.ticket, earlier.answers
        visitor.report()
    elif kind in REPORTS:
        visitor.report(version, flip)
    else:
        answers = visitor.answers.encode()
        visitor.socket.send({"junk": answers, "not text": b"\xff" + answers, "empty": b""}[kind])
    return visitor, verdict


def check_runs(seed):
    draw = random.Random(seed)
    with server("drawn") as process:
        counted = begin_survey()
        issued = counted[0].ticket
        addresses = new_addresses(process, 5)
        before = []
        for run in range(RUNS):
            tallied = len(counted)
            steps, sent = [], []
            kinds = draw.choices(KINDS, k=draw.randrange(4)) + [KINDS[run % len(KINDS)]]
            for kind, address in zip(kinds, draw.sample(addresses, len(kinds))):
                if sent and draw.random() < 0.2:
                    time.sleep(PAUSE)
                    steps.append("a pause")
                sent.append(send(kind, address, issued, counted[-1]))
                steps.append(kind)
                if kind == "counted":
                    counted.append(sent[-1][0])

            for visitor, verdict in sent:
                assert verdict is None or visitor.verdict() == verdict, steps
            visitors = [visitor for visitor, _ in sent]
            unwanted = traces(before + visitors, latest=visitors[-1])
            for size in range(tallied, len(counted)):
                unwanted[f"the tally of {size} reports"] = tally_forms(counted[:size])
            expect_forgotten(process, unwanted, steps, first_search=PAUSE)
            before = visitors

            # Only a copy may have been sent more than was expected.
            assert not any(v.has_reply() for v, kind in zip(visitors, kinds) if kind != "copy"), steps

            # The search does find what's meant to be there. What a ranger reads mustn't stay either.
            assert tally_forms(counted)[0] in read_memory(process)
            expect_tally(counted)
            ask("usage trails first")


check_runs(int(sys.argv[1]) if sys.argv[1:] else 1)
