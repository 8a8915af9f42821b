#!/usr/bin/env python3
"""Fills small servers with clients. PROGRAM is the server's path, and PORT is a free port."""
import os
import socket
import subprocess
import time
from concurrent.futures import ThreadPoolExecutor
from contextlib import ExitStack, contextmanager

PORT = int(os.environ["PORT"])


@contextmanager
def running_server(mebibytes):
    command = [os.environ["PROGRAM"], "--listen", f"127.0.0.1:{PORT}"]
    environment = {**os.environ, "STET_MEMORY": f"{mebibytes}M"}
    with subprocess.Popen(command, stdout=subprocess.PIPE, env=environment) as server:
        try:
            assert server.stdout.readline().startswith(b"listening on ")
            yield
        finally:
            server.kill()


def connect():
    return socket.create_connection(("127.0.0.1", PORT), timeout=60)


def is_let_in(connection):
    connection.sendall(b"GAP 50\n")
    reply = connection.makefile().readline()
    assert reply in ("OK\n", "ERR busy the server has no room for this connection\n")
    return reply == "OK\n"


def places(mebibytes):
    """How many clients a server with this much memory lets in."""
    count = 0
    with running_server(mebibytes), ExitStack() as stack:
        while is_let_in(stack.enter_context(connect())):
            count += 1
    return count


def check_full_server(mebibytes, lines, endings):
    """Every client that fits sends the lines at once, and 2 s later reads replies that end so."""
    upload = "".join(line + "\n" for line in lines).encode()
    assert len(upload) <= 16 << 20

    def survey(_):
        with connect() as connection:
            connection.sendall(upload)
            time.sleep(2)
            last_lines = (line for line in connection.makefile() if line.startswith(("OK", "ERR ")))
            return [" ".join(line.split()[:2]) for line in last_lines]

    count = places(mebibytes)
    with running_server(mebibytes), ThreadPoolExecutor(count) as pool:
        assert list(pool.map(survey, range(count))) == [endings] * count


def zigzag(shift, height):
    return " ".join(f"{5 * i - 99_999 + shift},{height * (-1) ** i}" for i in range(20_000))


PLAN = [f"DESIGN {zigzag(0, 1000)}", "LAYERS a 0 b", "GAP 50"]
SECTIONS = [f"SECTION {i} {zigzag(1 + i % 2, -1000)}" for i in range(65)]

for mebibytes in (96, 97):
    check_full_server(mebibytes, PLAN + SECTIONS + ["END"], ["OK"] * 69)
