#!/usr/bin/env python3
"""Floods the built server with refused reports, and checks that each period that this ends early
gets one line in the log, and that the flood leaves nothing in memory."""
import pathlib
import sys

sys.dont_write_bytecode = True
from harness import made_up_ticket, server, timed
from visitors import Visitor, begin_survey, expect_forgotten, expect_tally, new_addresses, traces

WARNING = "a flood of reports ended a ticket period early, so slow phones may be losing reports"
BURST = 100  # This many fit in the sockets' buffers, so none is lost.


def flood(stranger, count):
    """Sends reports at flip 0, with made-up tickets of the period that's open as it begins."""
    issued = stranger.hello().ticket
    with timed(f"{count:,} reports"):
        for _ in range(count // BURST):
            for _ in range(BURST):
                stranger.ticket = made_up_ticket(issued)
                stranger.report(flip=0)
            for _ in range(BURST):
                assert stranger.socket.recv(100).endswith(b" reliable\n")


def read_log():
    return pathlib.Path("log").read_text().splitlines()


with open("log", "w") as log, server("flooded", log) as process:
    six = begin_survey()
    slow, stranger = [Visitor(address).hello() for address in new_addresses(process, 2)]
    before = read_log()

    flood(stranger, 1_100_000)
    assert read_log() == before + [WARNING], read_log()[len(before) :]

    # The rest of that flood counts towards the second period's million.
    flood(stranger, 950_000)
    assert read_log() == before + [WARNING] * 2, read_log()[len(before) :]
    assert slow.report().verdict() == "unsure"

    Visitor("127.0.0.1").hello()
    expect_forgotten(process, traces([slow, stranger]), "a flood")
    expect_tally(six)
