#!/usr/bin/env python3
"""Checks that a slow disk, a failing disk and a slow network don't keep a visitor in the built server's
memory once they have their reply. strace supplies the faults."""
import contextlib
import os
import pathlib
import shutil
import subprocess
import sys
import time

sys.dont_write_bytecode = True
from harness import server
from visitors import Visitor, begin_survey, expect_forgotten, new_addresses, tally_forms, traces


def skip(reason):
    if "SKIP_FILE" not in os.environ:  # It was run by hand, so don't let it seem to have passed.
        sys.exit(f"nothing was checked: {reason}")
    pathlib.Path(os.environ["SKIP_FILE"]).write_text(reason)
    sys.exit(0)


@contextlib.contextmanager
def with_fault(data, call, fault, count):
    """Yields a server whose system call has the fault, its six reports, and visitors with tickets."""
    with server(data) as process:
        six = begin_survey()
        visitors = [Visitor(address).hello() for address in new_addresses(process, count)]
        time.sleep(0.5)  # What they send next begins a batch.
        command = ["strace", "-f", "-o", os.devnull, f"--inject={call}:{fault}", "-p", str(process.pid)]
        with subprocess.Popen(command, stderr=subprocess.PIPE) as tracer:
            try:
                said = tracer.stderr.readline().decode()
                if "attached" not in said:
                    skip(said)
                yield process, six, visitors
            finally:
                tracer.kill()


def check_slow_disk():
    with with_fault("slow-disk", "fdatasync", "delay_enter=5s", 4) as (process, _, visitors):
        first, waiting, refused, last = visitors
        first.report(flip=0)
        waiting.report()
        refused.report(flip=0)
        last.socket.send(last.answers.encode())
        assert first.verdict() == refused.verdict() == "reliable"
        expect_forgotten(process, traces([first, refused, last], latest=last), "a slow disk")
        assert not waiting.has_reply()


def check_failing_disk(call, fault, verdict):
    with with_fault(verdict, call, fault, 2) as (process, six, (visitor, last)):
        assert visitor.report().verdict() == verdict
        last.socket.send(b"")
        unwanted = traces([visitor]) | {"a tally that wasn't saved": tally_forms(six + [visitor])}
        expect_forgotten(process, unwanted, verdict)


def check_failing_erasure():
    with with_fault("unerased", "fsync", "error=EIO", 1) as (process, six, (visitor,)):
        assert visitor.report().verdict() == "counted"
        unwanted = traces([visitor], latest=visitor) | {"the earlier tally": tally_forms(six)}
        expect_forgotten(process, unwanted, "a failed erasure")


def check_slow_network():
    with with_fault("slow-network", "sendto", "delay_enter=500ms", 16) as (process, _, visitors):
        for visitor in visitors:
            visitor.report()
        assert visitors[0].verdict() == visitors[1].verdict() == "counted"
        expect_forgotten(process, traces(visitors[:2]), "a slow network")
        assert not visitors[-1].has_reply()


if not shutil.which("strace"):
    skip("strace isn't installed")
check_slow_disk()
check_failing_disk("pwrite64", "error=ENOSPC", "unsaved")
check_failing_disk("fdatasync", "error=EIO", "unsure")
check_failing_erasure()
check_slow_network()
