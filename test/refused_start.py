#!/usr/bin/env python3
"""Checks that the built server won't start with --phones on every address, and leaves no data folder."""
import os
import socket
import subprocess
import sys

sys.dont_write_bytecode = True
from harness import ADDRESS, ENV, command_line


def check_every_address_is_refused():
    # This holds the port, so that even a server that didn't refuse couldn't listen beyond loopback.
    with socket.socket(socket.AF_INET, socket.SOCK_DGRAM) as held:
        held.bind(ADDRESS)
        for host in ["0.0.0.0", "", "[::]", "::", "0", "[::ffff:0.0.0.0]"]:
            command = command_line(host, "refused")
            ended = subprocess.run(command, env=ENV, capture_output=True, timeout=30)
            assert ended.returncode == 2 and ended.stdout == b"", ended
            assert b"needs an exact address" in ended.stderr, ended
            assert not os.path.exists("refused"), ended


check_every_address_is_refused()
