#!/usr/bin/env python3
"""A client that has finished sending reads its replies seven minutes later, and gets them all.

Run `stet build`, and then this from the project's top. Only a real kernel shows the failure: it
gives up on what a closed socket still has to send after about five minutes.
"""
import socket
import subprocess
import time

SURVEY = "DESIGN 0,1 10,1\nLAYERS sand\nGAP 50\n"
SURVEY += "".join(f"SECTION {i} 0,0 10,0\n" for i in range(800))

with subprocess.Popen(["tmp/main", "--listen", "127.0.0.1:0"], stdout=subprocess.PIPE) as server:
    try:
        address = ("127.0.0.1", int(server.stdout.readline().split(b":")[-1]))
        ended, half_closed = (socket.create_connection(address, timeout=60) for _ in range(2))
        ended.sendall(f"{SURVEY}END\n".encode())
        half_closed.sendall(SURVEY.encode())
        half_closed.shutdown(socket.SHUT_WR)
        time.sleep(7 * 60)
        assert ended.makefile().read().count("OK\n") == 804
        assert half_closed.makefile().read().count("OK\n") == 803
    finally:
        server.kill()
