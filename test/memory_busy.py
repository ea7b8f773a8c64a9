#!/usr/bin/env python3
"""Checks that large batches leave no address or answers in the built server's memory."""
import sys

sys.dont_write_bytecode = True
from harness import ADDRESS, made_up_ticket, phone, send_together, server
from visitors import PAUSE, RNG, Visitor, answer_forms, begin_survey, expect_forgotten, new_addresses, traces


def check_full_batch():
    """A batch this large outgrows its memory many times, and is moved."""
    lists = ["".join(RNG.choices("yn", k=500)) for _ in range(10)]
    with server("full") as process:
        begin_survey(500)
        assert send_together([(1, 25, answers) for answers in lists] * 1_200) == ["counted"] * 12_000
        unwanted = {f"the answers {answers[:30]}": answer_forms(answers) for answers in lists}
        expect_forgotten(process, unwanted, "a full batch")


def check_busy_batches():
    """The runtime interrupts long work, and puts aside whatever is in the registers just then."""
    with server("busy") as process:
        issued = begin_survey()[0].ticket
        visitors = [Visitor(address) for address in new_addresses(process, 4)]
        for batch in range(30):
            for number in range(3_000):
                visitor = visitors[number % 4]
                visitor.ticket = made_up_ticket(issued)
                visitor.report()
            assert phone.send(ADDRESS, 1, 25, "y" * 40) == "counted"  # The rest have had theirs.
            expect_forgotten(process, traces(visitors), f"busy batch {batch}", first_search=PAUSE)


check_full_batch()
check_busy_batches()
