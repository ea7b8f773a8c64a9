#!/usr/bin/env python3
"""Checks that the built server opens the data folders that earlier builds wrote."""
import pathlib
import shutil
import sys

sys.dont_write_bytecode = True
from harness import ask, server


def check_folder_from_before_seasons():
    """The last build that had no seasons wrote this folder, with 3,000 reports at flip 10."""
    shutil.copytree(pathlib.Path(__file__).resolve().parent / "before-seasons", "older")

    def check_tables():
        for command in ["usage trails", "usage trails first"]:
            rows = [" ".join(line.split()) for line in ask(command)[1:]]
            assert rows == ["1 rim 60.0% 56.6% 63.4% 3000 none", "2 falls 30.0% 26.6% 33.4% 3000 none"]

    with server("older"):
        assert ask("seasons") == ["first reports 3000 open"]
        check_tables()
        ask("begin second")
        check_tables()

    with server("older"):
        assert ask("seasons") == ["first reports 3000 ended", "second reports 0 open"]
        check_tables()


def check_folder_from_before_hiding():
    """The last build that couldn't hide wrote this folder, with 3,000 reports in each of two seasons."""
    shutil.copytree(pathlib.Path(__file__).resolve().parent / "before-hiding", "unhidden")

    def names(command):
        return [line.split()[1] for line in ask(command)[1:]]

    with server("unhidden"):
        assert ask("hidden") == [] and names("usage trails") == ["rim", "mill"]
        ask("hide trail:mill")

    with server("unhidden"):
        assert ask("seasons") == ["first reports 3000 ended", "second reports 3000 open"]
        assert ask("hidden") == ["trail:mill"] and names("usage trails") == ["rim"]
        assert names("usage trails first") == ["rim", "mill"]


check_folder_from_before_seasons()
check_folder_from_before_hiding()
