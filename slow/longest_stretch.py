#!/usr/bin/env python3
"""The most work that one line can ask for is answered, and other clients are served meanwhile.

Run `stet build`, and then this from the project's top. It takes a minute or two: two sections with
the most points, each passing through all 32 layers, are measured against 200 reaches.
"""
import os
import socket
import subprocess
import time
from concurrent.futures import ThreadPoolExecutor


def zigzag(points, step, height):
    return " ".join(f"{step * i - 99_999},{height * (-1) ** i}" for i in range(points))


def converse(address, lines):
    with socket.create_connection(address, timeout=300) as connection:
        connection.sendall("".join(line + "\n" for line in lines + ["END"]).encode())
        return connection.makefile().read().splitlines()


SURVEY = [f"REACH r{i} {i} {i + 1} {zigzag(100, 1_010, 0)}" for i in range(200)]
SURVEY += ["LAYERS base " + " ".join(f"{60 * i - 900} lift{i}" for i in range(31)), "GAP 200"]
SURVEY += [f"SECTION {i} {zigzag(20_000, 5, 1_000)}" for i in (0, 200, 201)] + ["SUMMARY"]

COMMAND = ["tmp/main", "--listen", "127.0.0.1:0"]
ONE_CORE = {**os.environ, "STET_CORES": "1", "STET_MEMORY": "256M"}
with subprocess.Popen(COMMAND, stdout=subprocess.PIPE, env=ONE_CORE) as server:
    try:
        address = ("127.0.0.1", int(server.stdout.readline().split(b":")[-1]))
        with ThreadPoolExecutor(1) as pool:
            survey = pool.submit(converse, address, SURVEY)
            while not survey.done():
                began = time.monotonic()
                assert converse(address, ["GAP 50"]) == ["OK", "OK"]
                assert time.monotonic() - began < 5
                time.sleep(1)
        replies = survey.result()
    finally:
        server.kill()

# Each segment has two triangles of 2.5 m by 1,000 m, and each of the 32 layers is rounded.
assert replies.count("OK") == len(SURVEY) + 1
site = dict(word.split("=") for word in replies[-3].split()[1:])
assert all(abs(int(site[kind]) - 19_998 * 1_250 * 200) <= 16 for kind in ("add", "remove"))
assert site["unsurveyed"] == "0"
