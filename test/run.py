#!/usr/bin/env python3
"""Runs the built server over real sockets. PROGRAM is its path, and PORT is a free port."""
import os
import socket
import subprocess

PORT = int(os.environ["PORT"])


def converse(lines):
    """Sends every line before it reads anything, and returns the lines of the replies."""
    with socket.create_connection(("127.0.0.1", PORT), timeout=60) as connection:
        connection.sendall("".join(line + "\n" for line in lines).encode())
        return connection.makefile().read().splitlines()


def check_design():
    assert converse(["DESIGN 0,4 10,4", "END"]) == ["OK", "OK"]


command = [os.environ["PROGRAM"], "--listen", f"127.0.0.1:{PORT}"]
with subprocess.Popen(command, stdout=subprocess.PIPE) as server:
    try:
        assert server.stdout.readline().startswith(b"listening on ")
        check_design()
        server.terminate()
        assert server.wait(10) == 0
    finally:
        server.kill()
