#!/usr/bin/env python3
"""Fills small servers with clients. PROGRAM is the server's path, and PORT is a free port."""
import os
import random
import socket
import subprocess
import time
from bisect import bisect_left
from concurrent.futures import ThreadPoolExecutor
from contextlib import ExitStack, contextmanager

PORT = int(os.environ["PORT"])


@contextmanager
def running_server(mebibytes):
    command = [os.environ["PROGRAM"], "--listen", f"127.0.0.1:{PORT}"]
    environment = {**os.environ, "STET_MEMORY": f"{mebibytes}M"}
    with subprocess.Popen(command, stdout=subprocess.PIPE, env=environment) as server:
        try:
            assert server.stdout.readline().startswith(b"listening on ")
            yield
        finally:
            server.kill()


def connect(client):
    """The first two clients share an address, and each of the others has its own."""
    source = (f"127.0.0.{max(client, 1)}", 0)
    return socket.create_connection(("127.0.0.1", PORT), timeout=60, source_address=source)


def is_let_in(connection):
    connection.sendall(b"GAP 50\n")
    reply = connection.makefile().readline()
    assert reply in ("OK\n", "ERR busy the server has no room for this connection\n")
    return reply == "OK\n"


def places(mebibytes):
    """How many clients a server with this much memory lets in."""
    count = 0
    with running_server(mebibytes), ExitStack() as stack:
        while is_let_in(stack.enter_context(connect(count))):
            count += 1
    return count


def check_full_server(mebibytes, lines, endings):
    """Every client that fits sends the lines at once, and 2 s later reads replies that end so."""
    upload = "".join(line + "\n" for line in lines).encode()
    assert len(upload) <= 16 << 20

    def survey(client):
        with connect(client) as connection:
            connection.sendall(upload)
            time.sleep(2)
            last_lines = (line for line in connection.makefile() if line.startswith(("OK", "ERR ")))
            return [" ".join(line.split()[:2]) for line in last_lines]

    count = places(mebibytes)
    with running_server(mebibytes), ThreadPoolExecutor(max(count, 1)) as pool:
        assert list(pool.map(survey, range(count))) == [endings] * count


def zigzag(shift, height):
    return " ".join(f"{5 * i - 99_999 + shift},{height * (-1) ** i}" for i in range(20_000))


PLAN = [f"DESIGN {zigzag(0, 1000)}", "LAYERS a 0 b", "GAP 50"]
SECTIONS = [f"SECTION {i} {zigzag(1 + i % 2, -1000)}" for i in range(65)]

for mebibytes in (96, 97):
    check_full_server(mebibytes, PLAN + SECTIONS + ["END"], ["OK"] * 69)

# The lines that take the most memory to refuse, each of nearly 512 KiB.
REFUSED = [
    ("LAYERS" + " a 0" * 131_069 + " a", "ERR too_many_layers"),
    ("LAYERS" + " a 0" * 131_070, "ERR bad_arguments"),
    ("DESIGN" + " 0,0" * 131_070, "ERR too_many_points"),
    ("ORDER" + " 1" * 262_141, "ERR bad_arguments"),
]


def heavy_upload(rng):
    """Returns 16 MiB of the heaviest lines, and how their replies end.

    Sections come first, so that their replies back up and the server has to hold all the rest.
    """
    lines, endings = PLAN + SECTIONS[:8], ["OK"] * 11
    room = (16 << 20) - sum(len(line) + 1 for line in lines) - len("END\n")
    for section in SECTIONS[8:]:
        line, ending = rng.choice(REFUSED + [(section, "OK")])
        if len(line) + 1 < room:
            lines.append(line)
            endings.append(ending)
            room -= len(line) + 1
    return lines + ["END" + " " * room], endings + ["OK"]


# A client has the least room on the smallest server that lets in so many, whatever size that is.
SIZES = range(16, 512)
for count in (1, 2, 3, 4):
    mebibytes = SIZES[bisect_left(SIZES, count, key=places)]
    check_full_server(mebibytes, *heavy_upload(random.Random(count)))

# These are README.md's figures.
assert [places(mebibytes) for mebibytes in (47, 48, 143, 144, 1024)] == [0, 1, 1, 2, 14]
