#!/usr/bin/env python3
"""Checks that visitors' addresses and answers are gone from the built server's memory a second after
their replies, whether they came together, came alone or were refused."""
import sys

sys.dont_write_bytecode = True
from harness import server
from visitors import Visitor, begin_survey, expect_forgotten, expect_tally, new_addresses, traces


def someone_else():
    return Visitor("127.0.0.1")


def check_batch():
    with server("batch") as process:
        six = begin_survey()
        visitors = [Visitor(address).hello() for address in new_addresses(process, 50)]
        for visitor in visitors:
            visitor.report().report()
        assert [visitor.verdict() for visitor in visitors] == ["counted"] * 50
        someone_else().hello()
        expect_forgotten(process, traces(visitors), "a batch")
        expect_tally(six + visitors)


def check_lone_report():
    with server("lone") as process:
        begin_survey()
        visitor = Visitor(*new_addresses(process, 1))
        assert visitor.hello().report().verdict() == "counted"
        expect_forgotten(process, traces([visitor], latest=visitor), "a lone report")
        someone_else().hello()
        expect_forgotten(process, traces([visitor]), "a lone report, and then a hello")


def check_refused_reports():
    with server("refused") as process:
        six = begin_survey()
        for version, flip, questions, verdict in [
            (1, 0, 40, "reliable"),
            (1, 50, 40, "invalid"),
            (9, 25, 40, "unpublished"),
            (1, 25, 39, "mismatched"),
            (1, 25, 40, None),
        ]:
            visitor = Visitor(*new_addresses(process, 1), questions)
            if verdict:
                assert visitor.hello().report(version, flip).verdict() == verdict
            else:
                visitor.ticket = "none"
                visitor.report(version, flip)
            someone_else().hello()
            expect_forgotten(process, traces([visitor]), verdict or "no reply")
        expect_tally(six)


def check_long_reports_in_turn():
    with server("long") as process:
        six = begin_survey(500)
        visitors = [Visitor(address, 500) for address in new_addresses(process, 30)]
        for visitor in visitors:
            assert visitor.hello().report().verdict() == "counted"
        someone_else().hello()
        expect_forgotten(process, traces(visitors), "long reports in turn")
        expect_tally(six + visitors)


check_batch()
check_lone_report()
check_refused_reports()
check_long_reports_in_turn()
