#!/usr/bin/env python3
"""A client that has finished sending reads its replies seven minutes later, and gets them all.

Run `stet build`, and then this from the project's top. Only a real kernel shows the failure: it
gives up on what a closed socket still has to send after about five minutes.
"""
import sys
import time
from pathlib import Path

sys.path.insert(0, str(Path(__file__).resolve().parent.parent / "test"))
from harness import SMALL_PLAN, running_server

SURVEY = SMALL_PLAN + [f"SECTION {i} 0,0 10,0" for i in range(800)]

with running_server() as server, server.connect() as ended, server.connect() as half_closed:
    ended.send(SURVEY + ["END"])
    half_closed.send(SURVEY)
    half_closed.half_close()
    time.sleep(7 * 60)
    assert list(ended).count("OK") == 804
    assert list(half_closed).count("OK") == 803
