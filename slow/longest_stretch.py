#!/usr/bin/env python3
"""The most work that one line can ask for is answered, and other clients are served meanwhile.

Run `stet build`, and then this from the project's top. It takes a minute or two: two sections with
the most points, each passing through all 32 layers, are measured against 200 reaches.
"""
import sys
import time
from concurrent.futures import ThreadPoolExecutor
from pathlib import Path

sys.path.insert(0, str(Path(__file__).resolve().parent.parent / "test"))
from harness import MOST_LAYERS, fields, running_server, zigzag

SURVEY = [f"REACH r{i} {i} {i + 1} {zigzag(0, points=100, step=1_010)}" for i in range(200)]
SURVEY += [f"LAYERS {MOST_LAYERS}", "GAP 200"]
SURVEY += [f"SECTION {i} {zigzag(1_000)}" for i in (0, 200, 201)] + ["SUMMARY"]

with running_server(mebibytes=256, cores=1) as server, ThreadPoolExecutor(1) as pool:
    survey = pool.submit(server.converse, SURVEY, timeout=300)
    while not survey.done():
        began = time.monotonic()
        assert server.converse(["GAP 50"]) == ["OK", "OK"]
        assert time.monotonic() - began < 5
        time.sleep(1)
    replies = survey.result()

# Each segment has two triangles of 2.5 m by 1,000 m, and each of the 32 layers is rounded.
assert replies.count("OK") == len(SURVEY) + 1
site = fields(replies[-3])
assert all(abs(site[kind] - 19_998 * 1_250 * 200) <= 16 for kind in ("add", "remove"))
assert site["unsurveyed"] == 0
