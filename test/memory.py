#!/usr/bin/env python3
"""Fills small servers with clients that send the heaviest lines, and checks how many fit."""
import random
import time
from bisect import bisect_left
from concurrent.futures import ThreadPoolExecutor

from harness import MAX_READ_AHEAD, encode, running_server, zigzag

PLAN = [f"DESIGN {zigzag(1000)}", "LAYERS a 0 b", "GAP 50"]
SECTIONS = [f"SECTION {i} {zigzag(-1000, shift=1 + i % 2)}" for i in range(65)]

# The lines that take the most memory to refuse, each of nearly 512 KiB.
REFUSED = [
    ("LAYERS" + " a 0" * 131_069 + " a", "ERR too_many_layers"),
    ("LAYERS" + " a 0" * 131_070, "ERR bad_arguments"),
    ("DESIGN" + " 0,0" * 131_070, "ERR too_many_points"),
    ("ORDER" + " 1" * 262_141, "ERR bad_arguments"),
]


def address_of(number):
    """The first two clients share an address, and each of the others has its own."""
    return f"127.0.0.{max(number, 1)}"


def places(mebibytes):
    """How many clients a server with this much memory lets in."""
    with running_server(mebibytes=mebibytes) as server, server.filled(address_of) as clients:
        return len(clients)


def check_all_that_fit_are_served(mebibytes, lines, endings):
    """Every client that fits sends the lines at once, and 2 s later reads replies that end so."""
    upload = encode(lines)
    assert len(upload) <= MAX_READ_AHEAD

    def survey(number):
        with server.connect(source=address_of(number)) as client:
            client.send_bytes(upload)
            time.sleep(2)
            last_lines = (line for line in client if line.startswith(("OK", "ERR ")))
            return [" ".join(line.split()[:2]) for line in last_lines]

    count = places(mebibytes)
    with running_server(mebibytes=mebibytes) as server, ThreadPoolExecutor(max(count, 1)) as pool:
        assert list(pool.map(survey, range(count))) == [endings] * count


def heavy_upload(rng):
    """Returns 16 MiB of the heaviest lines, and how their replies end.

    Sections come first, so that their replies back up and the server has to hold all the rest.
    """
    lines, endings = PLAN + SECTIONS[:8], ["OK"] * 11
    room = MAX_READ_AHEAD - sum(len(line) + 1 for line in lines) - len("END\n")
    for section in SECTIONS[8:]:
        line, ending = rng.choice(REFUSED + [(section, "OK")])
        if len(line) + 1 < room:
            lines.append(line)
            endings.append(ending)
            room -= len(line) + 1
    return lines + ["END" + " " * room], endings + ["OK"]


for mebibytes in (96, 97):
    check_all_that_fit_are_served(mebibytes, PLAN + SECTIONS + ["END"], ["OK"] * 69)

# A client has the least room on the smallest server that lets in so many, whatever size that is.
SIZES = range(16, 512)
for count in (1, 2, 3, 4):
    mebibytes = SIZES[bisect_left(SIZES, count, key=places)]
    check_all_that_fit_are_served(mebibytes, *heavy_upload(random.Random(count)))

# These are README.md's figures.
assert [places(mebibytes) for mebibytes in (47, 48, 143, 144, 1024)] == [0, 1, 1, 2, 14]
