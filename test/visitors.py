"""Phones that each have their own address and answers, and a search for those in a server's memory."""
import array
import mmap
import random
import select
import socket
import time

from harness import ADDRESS, ask, phone

RNG = random.Random()
PAGE = mmap.PAGESIZE
PAUSE = 0.25  # A batch ends in this time.
FORGET_WITHIN = 1  # README.md promises this many seconds.
RUN = 30  # So many answers in a row don't turn up by chance.


def mappings(process):
    """Returns where each part of the process's writable memory starts and ends."""
    with open(f"/proc/{process.pid}/maps") as maps:
        parts = [line.split() for line in maps]
    return [[int(end, 16) for end in part[0].split("-")] for part in parts if "w" in part[1]]


def read_memory(process):
    """Returns the process's writable memory, less the pages that it hasn't touched."""
    pages = []
    folder = f"/proc/{process.pid}"
    with open(f"{folder}/pagemap", "rb", 0) as table, open(f"{folder}/mem", "rb", 0) as memory:
        for start, end in mappings(process):
            table.seek(start // PAGE * 8)
            for index, entry in enumerate(array.array("Q", table.read((end - start) // PAGE * 8))):
                if entry >> 62:  # It's present or swapped out.
                    memory.seek(start + index * PAGE)
                    try:
                        pages.append(memory.read(PAGE))
                    except OSError:  # It has just been given back.
                        assert not any(a <= memory.tell() < b for a, b in mappings(process))
    return b"".join(pages)


def address_forms(address):
    packed = socket.inet_aton(address)
    return [packed, packed[::-1], address.encode()]


def answer_forms(answers):
    """Returns the first answers, the last, and some in between, as text and as bytes of 1 and 0."""
    runs = {answers[(len(answers) - RUN) * step // 4 :][:RUN] for step in range(5)}
    return [run.encode() for run in runs] + [bytes(a == "y" for a in run) for run in runs]


def new_addresses(process, count):
    """Returns loopback addresses that aren't in the memory yet, and can't be part of a pointer."""
    in_pointers = b"".join((end >> 32).to_bytes(4, "big") for part in mappings(process) for end in part)
    octets = [octet for octet in range(1, 255, 2) if octet not in in_pointers]
    memory = read_memory(process)
    addresses = set()
    while len(addresses) < count:
        address = "127.%d.%d.%d" % tuple(RNG.choices(octets, k=3))
        if not any(form in memory for form in address_forms(address)):
            addresses.add(address)
    return list(addresses)


class Visitor:
    def __init__(self, address, questions=40):
        self.address = address
        self.answers = "".join(RNG.choices("yn", k=questions))
        self.ticket = None
        self.socket = socket.socket(socket.AF_INET, socket.SOCK_DGRAM)
        self.socket.bind((address, 0))
        self.socket.connect(ADDRESS)
        self.socket.settimeout(20)

    def hello(self):
        self.ticket = phone.exchange(self.socket, "hello".ljust(48), "ticket ")
        return self

    def report(self, version=1, flip=25):
        self.socket.send(f"report {self.ticket} {version} {flip} {self.answers}".encode())
        return self

    def has_reply(self):
        return bool(select.select([self.socket], [], [], 0)[0])

    def verdict(self):
        ticket, verdict = self.socket.recv(100).decode().split()
        assert ticket == self.ticket
        return verdict


def begin_survey(questions=40):
    """Publishes version 1 and counts six reports, so that no tally is one visitor's. Returns them."""
    ask("publish 1 " + " ".join(f"trail:{i}" for i in range(questions)))
    six = [Visitor("127.0.0.1", questions).hello() for _ in range(6)]
    for visitor in six:
        visitor.report()
    assert [visitor.verdict() for visitor in six] == ["counted"] * 6
    return six


def yeses(visitors):
    return [column.count("y") for column in zip(*(visitor.answers for visitor in visitors))]


def tally_forms(visitors):
    """Returns their tally as a list holds it, as the store writes counts under 128, and as a ranger
    reads it. The difference between two tallies can be one visitor's answers."""
    counts = yeses(visitors)[-RUN:]
    return [array.array("q", counts).tobytes(), bytes(counts), " ".join(map(str, counts)).encode()]


def expect_tally(visitors):
    counts = " ".join(map(str, yeses(visitors)))
    assert ask("tallies 1") == [f"flip 25 reports {len(visitors)} yeses {counts}"]


def traces(visitors, latest=None):
    """Returns what mustn't be in memory, by name. The latest sender's address may be."""
    unwanted = {}
    for visitor in visitors:
        unwanted[f"the answers {visitor.answers[-RUN:]}"] = answer_forms(visitor.answers)
        if not latest or visitor.address != latest.address:
            unwanted[f"the address {visitor.address}"] = address_forms(visitor.address)
    return unwanted


def search(process, unwanted):
    memory = read_memory(process)
    return [name for name, forms in unwanted.items() if any(form in memory for form in forms)]


def expect_forgotten(process, unwanted, what, first_search=FORGET_WITHIN):
    """Checks that none of `unwanted` is in the memory a second from now. A script that checks many times
    can begin searching sooner, and then goes on as soon as a search finds nothing."""
    deadline = time.monotonic() + FORGET_WITHIN
    time.sleep(first_search)
    while True:
        is_late = time.monotonic() >= deadline
        found = search(process, unwanted)
        if not found:
            return
        assert not is_late, f"after {what}, the memory still has {found}"
