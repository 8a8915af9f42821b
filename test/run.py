#!/usr/bin/env python3
"""Runs the built server over real sockets. PROGRAM is its path, and PORT is a free port."""
import os
import socket
import subprocess
import time
from concurrent.futures import ThreadPoolExecutor
from contextlib import ExitStack, contextmanager

PORT = int(os.environ["PORT"])
MOST_LAYERS = "base " + " ".join(f"{60 * i - 900} lift{i}" for i in range(31))


@contextmanager
def running_server(memory):
    command = [os.environ["PROGRAM"], "--listen", f"127.0.0.1:{PORT}"]
    environment = {**os.environ, "STET_MEMORY": memory}
    with subprocess.Popen(command, stdout=subprocess.PIPE, env=environment) as server:
        try:
            assert server.stdout.readline().startswith(b"listening on ")
            yield server
            server.terminate()
            assert server.wait(10) == 0
        finally:
            server.kill()


def converse(lines):
    """Sends every line before it reads anything, and returns the lines of the replies."""
    with socket.create_connection(("127.0.0.1", PORT), timeout=60) as connection:
        connection.sendall("".join(line + "\n" for line in lines).encode())
        return connection.makefile().read().splitlines()


def run_survey(design, layers, sections):
    """Returns the replies to a survey with a gap limit of 50 m, and the last TOTAL's fields."""
    plan = [f"DESIGN {design}", f"LAYERS {layers}", "GAP 50"]
    replies = converse(plan + [f"SECTION {section}" for section in sections] + ["END"])
    assert replies.count("OK") == len(plan) + len(sections) + 1
    assert replies[-3].startswith("TOTAL ")
    fields = (word.split("=") for word in replies[-3].split()[1:])
    return replies, {key: int(value) for key, value in fields}


def zigzag(height):
    """A profile with the most points."""
    return " ".join(f"{5 * i - 99_999:.3f},{height * (-1) ** i:.3f}" for i in range(20_000))


def check_largest_sections():
    """Design and ground have the most points, and each segment passes through all 32 layers."""
    sections = [f"{chainage} {zigzag(-1000)}" for chainage in (0, 10)]
    replies, total = run_survey(zigzag(1000), MOST_LAYERS, sections)
    assert sum(line.startswith("CROSSING ") for line in replies) == 2 * 19_999

    # Each segment has two triangles of 2.5 m by 2,000 m, and each of the 32 layers is rounded.
    for kind in ("add", "remove"):
        assert abs(total[kind] - 19_999 * 2_500 * 10) <= 16


def check_most_patches():
    """One stretch has about 13,000 patches in each of 200 reaches, which is more than fits in memory.

    Each section knows 9 m in every 14, and the two share 2 m in every 7.
    """
    def ground(shift):
        offsets = (shift + 14 * (i // 3) + 4.5 * (i % 3) for i in range(19_998))
        return " ".join(f"{offset - 100_000},0" for offset in offsets)

    start = -10_000_000
    lines = ["LAYERS sand", "GAP 4.5"]
    for i in range(200):
        lines.append(f"REACH r{i} {start + i / 50:.2f} {start + (i + 1) / 50:.2f} -100000,1 0,1")
    lines += [f"SECTION {start} {ground(0)}", f"SECTION {start + 4} {ground(7)}", "SUMMARY", "END"]
    with socket.create_connection(("127.0.0.1", PORT), timeout=60) as connection:
        connection.sendall("".join(line + "\n" for line in lines).encode())
        patches, others = 0, []
        for line in connection.makefile("rb"):
            if line.startswith(b"UNSURVEYED "):
                patches += 1
            else:
                others.append(line.decode())

    shared = 2 * 6_666 - 1
    assert patches == 200 * (shared + 1)
    volume, unsurveyed = 4 * 2 * shared, 4 * (100_000 - 2 * shared)
    total = f"add={volume} remove=0 running_add={volume} running_remove=0"
    assert f"TOTAL {total} running_unsurveyed={unsurveyed}\n" in others
    assert others[-3].startswith(f"SITE add={volume} remove=0 ")
    assert others.count("OK\n") == len(lines)


def check_largest_order():
    """The most reaches and layers fill nearly the largest site, and all 6,601 orders add up."""
    ends = [99_999 * i - 10_000_000 for i in range(201)]
    lines = [f"REACH r{i} {ends[i]} {ends[i + 1]} -99999,1000 100000,1000" for i in range(200)]
    lines += [f"LAYERS {MOST_LAYERS}", "GAP 20000000"]
    lines += [f"SECTION {end} -100000,-1000 100000,-1000" for end in (ends[0], ends[-1])]
    replies = "\n".join(converse(lines + ["SUMMARY", "ORDER 99.999", "END"]))
    summary, reply = (each.splitlines() for each in replies.split("\nOK\n")[-3:-1])
    assert len(summary) == len(reply) == 200 * 33 + 1
    assert summary[-1] == f"SITE add={200 * 99_999 * 199_999 * 2_000} remove=0 unsurveyed=0"

    sums = {"VOLUME": 0, "SUBTOTAL": 0, "SITE": 0}
    for plain, line in zip(summary, reply):
        rest, order = line.split(" order=")
        assert rest == plain
        kind, add = plain.split()[0], int(plain.split(" add=")[1].split()[0])
        excess = int(order) * 100_000 - add * 199_999
        assert abs(excess) < 100_000 and (excess >= 0 or kind != "SITE")
        sums[kind] += int(order)
        assert sums[kind] == sums["VOLUME"]


def check_upload_before_reading():
    """About 12 MB goes up, and the replies are far more than the sockets can hold meanwhile."""
    ground = " ".join(f"{offset},-2.000" for offset in range(0, 101, 5))
    sections = [f"{10 * i} {ground}" for i in range(50_001)]
    _, total = run_survey("0,3 100,3", "sand 0 topping", sections)
    assert total["running_add"] == 5 * 100 * 500_000


def check_many_clients():
    def volume(height):
        sections = [f"{chainage} 0,0 10,0" for chainage in range(101)]
        return run_survey(f"0,{height} 10,{height}", "sand", sections)[1]["running_add"]

    with ThreadPoolExecutor(50) as pool:
        assert list(pool.map(volume, range(100))) == [1_000 * height for height in range(100)]


def check_unfinished_line():
    with socket.create_connection(("127.0.0.1", PORT), timeout=60) as connection:
        connection.sendall(b"DESIGN 0,1 10,1\nLAYERS sand\nGAP 50\nSECTION 0 0,-12 10,-1")
        connection.shutdown(socket.SHUT_WR)
        replies = connection.makefile().read().splitlines()
    assert replies == ["OK"] * 3 + [
        "ERR unfinished_line the last line had no line ending, so it was not used"
    ]


def admit(stack):
    """Returns a connection whose gap limit has been set, or None if the server says it's busy."""
    connection = stack.enter_context(socket.create_connection(("127.0.0.1", PORT), timeout=60))
    connection.sendall(b"GAP 50\n")
    reply = connection.makefile().readline()
    if reply == "ERR busy the server has no room for this connection\n":
        return None
    assert reply == "OK\n"
    return connection


def check_full_server(design, layers, sections):
    """As many clients as the server takes each send 16 MiB before any reads, and all are served."""
    lines = [f"DESIGN {design}", f"LAYERS {layers}"] + [f"SECTION {each}" for each in sections]
    expected = converse(["GAP 50"] + lines + ["END"])[1:]
    assert expected.count("OK") == len(lines) + 1

    # Blank lines bring it up to the limit.
    upload = "".join(line + "\n" for line in lines).encode()
    upload += (b" " * 1023 + b"\n") * (16 << 10)
    upload = upload[: (16 << 20) - 5] + b"\nEND\n"

    with ExitStack() as stack:
        connections = list(iter(lambda: admit(stack), None))
        assert len(connections) == 3
        with ThreadPoolExecutor(len(connections)) as pool:
            list(pool.map(lambda connection: connection.sendall(upload), connections))
        for connection in connections:
            assert connection.makefile().read().splitlines() == expected


def has_room():
    with ExitStack() as stack:
        return admit(stack) is not None


def wait_for_room():
    deadline = time.monotonic() + 20
    while not has_room():
        assert time.monotonic() < deadline
        time.sleep(0.05)


def check_last_replies(ending, last_reply, half_closes, reads):
    """However a survey ends, it keeps the server's one place until its client has read or gone.

    Once the server lets go, only the kernel has the replies, and it drops them within minutes.
    """
    sections = "".join(f"SECTION {i} 0,0 10,0\n" for i in range(200))
    with socket.socket() as connection:
        connection.settimeout(60)
        connection.setsockopt(socket.SOL_SOCKET, socket.SO_RCVBUF, 4096)  # The replies don't fit.
        connection.connect(("127.0.0.1", PORT))
        connection.sendall(f"DESIGN 0,1 10,1\nLAYERS sand\nGAP 50\n{sections}{ending}".encode())
        if half_closes:
            connection.shutdown(socket.SHUT_WR)
        time.sleep(0.3)
        assert not has_room()
        if reads:
            replies = connection.makefile().read().splitlines()
            assert sum(line.startswith("TOTAL ") for line in replies) == 200
            assert replies[-1].startswith(last_reply)
            wait_for_room()
    wait_for_room()


def check_shutdown_while_measuring(server):
    """There's far more work than a shutdown waits for. Whole replies come, and then the reason."""
    lines = [f"DESIGN {zigzag(1000)}", f"LAYERS {MOST_LAYERS}", "GAP 200000"]
    lines += [f"SECTION {i} -99999,1000 {i},1000" for i in range(2_000)]
    with socket.create_connection(("127.0.0.1", PORT), timeout=60) as connection:
        connection.sendall("".join(line + "\n" for line in lines).encode())
        replies = connection.makefile()
        while not next(replies).startswith("TOTAL "):
            pass
        server.terminate()
        rest = replies.read().splitlines()
    assert rest[-2:] == ["OK", "ERR shutting_down the server is stopping"]
    assert server.wait(10) == 0


def check_shutdown_within_a_reply(server):
    """A stretch has a minute's work in its parts. Whole lines come, and then the reason."""
    lines = [f"REACH r{i} {i} {i + 1} -100000,0 0,0" for i in range(200)]
    lines += [f"LAYERS {MOST_LAYERS}", "GAP 200"] + [f"SECTION {i} {zigzag(1000)}" for i in (0, 200)]
    with socket.create_connection(("127.0.0.1", PORT), timeout=60) as connection:
        connection.sendall("".join(line + "\n" for line in lines).encode())
        replies = connection.makefile()
        while not next(replies).startswith("UNSURVEYED "):
            pass
        server.terminate()
        rest = replies.read().splitlines()
    patches = [f"chainage={i // 2}..{i // 2 + 1} offset={('-100000..-99999', '-4..0')[i % 2]}"
               for i in range(1, len(rest))]
    assert rest[:-1] == [f"UNSURVEYED {patch}" for patch in patches]
    assert rest[-1] == "ERR shutting_down the server is stopping"
    assert server.wait(10) == 0


with running_server("4G") as server:
    check_largest_sections()
    check_largest_order()
    check_upload_before_reading()
    check_many_clients()
    check_unfinished_line()
    check_shutdown_while_measuring(server)

with running_server("256M") as server:
    check_most_patches()
    check_shutdown_within_a_reply(server)

with running_server("256M"):
    check_full_server("0,1 10,1", "sand", [f"{i} 0,0 10,0" for i in range(16_000)])

with running_server("256M"):
    check_full_server(zigzag(1000), MOST_LAYERS, [f"{i} {zigzag(-1000)}" for i in range(2)])

for ending, last_reply, half_closes in [
    ("END\n", "OK", False),
    ("END\n", "OK", True),
    ("", "OK", True),
    ("END", "ERR unfinished_line ", True),
    ("SECTOIN\n" + "SECTION 900 0,0 10,0\n" * 700_000, "ERR unknown_command ", False),
]:
    for reads in (True, False):
        with running_server("64M"):
            check_last_replies(ending, last_reply, half_closes, reads)
