#!/usr/bin/env python3
"""Runs the built server over real sockets, with the largest inputs and many clients."""
import time
from concurrent.futures import ThreadPoolExecutor

from harness import MAX_READ_AHEAD, MOST_LAYERS, SMALL_PLAN, encode, fields, running_server, zigzag

# These have the most points, and every digit written out.
ZIGZAG = zigzag(1000, decimals=3)
OPPOSITE_ZIGZAG = zigzag(-1000, decimals=3)


def run_survey(server, design, layers, sections):
    """Returns the replies to a survey with a gap limit of 50 m, and the last TOTAL's fields."""
    plan = [f"DESIGN {design}", f"LAYERS {layers}", "GAP 50"]
    replies = server.converse(plan + [f"SECTION {section}" for section in sections])
    assert replies.count("OK") == len(plan) + len(sections) + 1
    assert replies[-3].startswith("TOTAL ")
    return replies, fields(replies[-3])


def check_largest_sections(server):
    """Design and ground have the most points, and each segment passes through all 32 layers."""
    sections = [f"{chainage} {OPPOSITE_ZIGZAG}" for chainage in (0, 10)]
    replies, total = run_survey(server, ZIGZAG, MOST_LAYERS, sections)
    assert sum(line.startswith("CROSSING ") for line in replies) == 2 * 19_999

    # Each segment has two triangles of 2.5 m by 2,000 m, and each of the 32 layers is rounded.
    for kind in ("add", "remove"):
        assert abs(total[kind] - 19_999 * 2_500 * 10) <= 16


def check_most_patches(server):
    """One stretch has about 13,000 patches in each of 200 reaches, more than fit in memory.

    Each section knows 9 m in every 14, and the two share 2 m in every 7.
    """
    def ground(shift):
        offsets = (shift + 14 * (i // 3) + 4.5 * (i % 3) for i in range(19_998))
        return " ".join(f"{offset - 100_000},0" for offset in offsets)

    start = -10_000_000
    lines = ["LAYERS sand", "GAP 4.5"]
    for i in range(200):
        lines.append(f"REACH r{i} {start + i / 50:.2f} {start + (i + 1) / 50:.2f} -100000,1 0,1")
    lines += [f"SECTION {start} {ground(0)}", f"SECTION {start + 4} {ground(7)}", "SUMMARY", "END"]
    with server.connect() as client:
        client.send(lines)
        patches, others = 0, []
        for line in client:
            if line.startswith("UNSURVEYED "):
                patches += 1
            else:
                others.append(line)

    shared = 2 * 6_666 - 1
    assert patches == 200 * (shared + 1)
    volume, unsurveyed = 4 * 2 * shared, 4 * (100_000 - 2 * shared)
    total = f"add={volume} remove=0 running_add={volume} running_remove=0"
    assert f"TOTAL {total} running_unsurveyed={unsurveyed}" in others
    assert others[-3].startswith(f"SITE add={volume} remove=0 ")
    assert others.count("OK") == len(lines)


def check_largest_order(server):
    """The most reaches and layers fill nearly the largest site, and all 6,601 orders add up."""
    ends = [99_999 * i - 10_000_000 for i in range(201)]
    lines = [f"REACH r{i} {ends[i]} {ends[i + 1]} -99999,1000 100000,1000" for i in range(200)]
    lines += [f"LAYERS {MOST_LAYERS}", "GAP 20000000"]
    lines += [f"SECTION {end} -100000,-1000 100000,-1000" for end in (ends[0], ends[-1])]
    replies = "\n".join(server.converse(lines + ["SUMMARY", "ORDER 99.999"]))
    summary, reply = (each.splitlines() for each in replies.split("\nOK\n")[-3:-1])
    assert len(summary) == len(reply) == 200 * 33 + 1
    assert summary[-1] == f"SITE add={200 * 99_999 * 199_999 * 2_000} remove=0 unsurveyed=0"

    sums = {"VOLUME": 0, "SUBTOTAL": 0, "SITE": 0}
    for plain, line in zip(summary, reply):
        rest, order = line.split(" order=")
        assert rest == plain
        kind, add = plain.split()[0], int(plain.split(" add=")[1].split()[0])
        excess = int(order) * 100_000 - add * 199_999
        assert abs(excess) < 100_000 and (excess >= 0 or kind != "SITE")
        sums[kind] += int(order)
        assert sums[kind] == sums["VOLUME"]


def check_upload_before_reading(server):
    """About 12 MB goes up, and the replies are far more than the sockets can hold meanwhile."""
    ground = " ".join(f"{offset},-2.000" for offset in range(0, 101, 5))
    sections = [f"{10 * i} {ground}" for i in range(50_001)]
    _, total = run_survey(server, "0,3 100,3", "sand 0 topping", sections)
    assert total["running_add"] == 5 * 100 * 500_000


def check_many_clients(server):
    def volume(height):
        sections = [f"{chainage} 0,0 10,0" for chainage in range(101)]
        return run_survey(server, f"0,{height} 10,{height}", "sand", sections)[1]["running_add"]

    with ThreadPoolExecutor(50) as pool:
        assert list(pool.map(volume, range(100))) == [1_000 * height for height in range(100)]


def check_unfinished_line(server):
    with server.connect() as client:
        client.send_bytes(encode(SMALL_PLAN) + b"SECTION 0 0,-12 10,-1")
        client.half_close()
        assert list(client) == ["OK"] * 3 + [
            "ERR unfinished_line the last line had no line ending, so it was not used"
        ]


def check_three_uploads_at_the_limit(server, design, layers, sections):
    """The server takes three clients. Each sends 16 MiB before any reads, and all are served."""
    lines = [f"DESIGN {design}", f"LAYERS {layers}"] + [f"SECTION {each}" for each in sections]
    expected = server.converse(["GAP 50"] + lines)[1:]
    assert expected.count("OK") == len(lines) + 1

    # Blank lines bring it up to the limit.
    upload = encode(lines + [" " * 1023] * (16 << 10))[: MAX_READ_AHEAD - 5] + b"\nEND\n"
    with server.filled() as clients:
        assert len(clients) == 3
        with ThreadPoolExecutor(len(clients)) as pool:
            list(pool.map(lambda client: client.send_bytes(upload), clients))
        for client in clients:
            assert list(client) == expected


def has_room(server):
    with server.connect() as client:
        return client.is_let_in()


def wait_for_room(server):
    deadline = time.monotonic() + 20
    while not has_room(server):
        assert time.monotonic() < deadline
        time.sleep(0.05)


def check_last_replies(server, ending, last_reply, half_closes, reads):
    """However a survey ends, it keeps the server's one place until its client has read or gone.

    Once the server lets go, only the kernel has the replies, and it drops them within minutes.
    """
    survey = SMALL_PLAN + [f"SECTION {i} 0,0 10,0" for i in range(200)]
    with server.connect(receive_buffer=4096) as client:  # The replies don't fit.
        client.send_bytes(encode(survey) + ending.encode())
        if half_closes:
            client.half_close()
        time.sleep(0.3)
        assert not has_room(server)
        if reads:
            replies = list(client)
            assert sum(line.startswith("TOTAL ") for line in replies) == 200
            assert replies[-1].startswith(last_reply)
            wait_for_room(server)
    wait_for_room(server)


def shut_down_during(server, lines, kind):
    """Sends the lines, stops the server once a reply has this kind, and returns the rest."""
    with server.connect() as client:
        client.send(lines)
        assert any(line.startswith(f"{kind} ") for line in client)
        server.begin_shutdown()
        rest = list(client)
    server.expect_clean_exit()
    return rest


def check_shutdown_while_measuring(server):
    """There's far more work than a shutdown waits for. Whole replies come, and then the reason."""
    lines = [f"DESIGN {ZIGZAG}", f"LAYERS {MOST_LAYERS}", "GAP 200000"]
    lines += [f"SECTION {i} -99999,1000 {i},1000" for i in range(2_000)]
    rest = shut_down_during(server, lines, "TOTAL")
    assert rest[-2:] == ["OK", "ERR shutting_down the server is stopping"]


def check_shutdown_within_a_reply(server):
    """A stretch has a minute's work in its parts. Whole lines come, and then the reason."""
    lines = [f"REACH r{i} {i} {i + 1} -100000,0 0,0" for i in range(200)]
    lines += [f"LAYERS {MOST_LAYERS}", "GAP 200"] + [f"SECTION {i} {ZIGZAG}" for i in (0, 200)]
    rest = shut_down_during(server, lines, "UNSURVEYED")
    patches = [f"chainage={i // 2}..{i // 2 + 1} offset={('-100000..-99999', '-4..0')[i % 2]}"
               for i in range(1, len(rest))]
    assert rest[:-1] == [f"UNSURVEYED {patch}" for patch in patches]
    assert rest[-1] == "ERR shutting_down the server is stopping"


with running_server(mebibytes=4096) as server:
    check_largest_sections(server)
    check_largest_order(server)
    check_upload_before_reading(server)
    check_many_clients(server)
    check_unfinished_line(server)
    check_shutdown_while_measuring(server)

with running_server(mebibytes=256) as server:
    check_most_patches(server)
    check_shutdown_within_a_reply(server)

for design, layers, sections in [
    ("0,1 10,1", "sand", [f"{i} 0,0 10,0" for i in range(16_000)]),
    (ZIGZAG, MOST_LAYERS, [f"{i} {OPPOSITE_ZIGZAG}" for i in range(2)]),
]:
    with running_server(mebibytes=256) as server:
        check_three_uploads_at_the_limit(server, design, layers, sections)

for ending, last_reply, half_closes in [
    ("END\n", "OK", False),
    ("END\n", "OK", True),
    ("", "OK", True),
    ("END", "ERR unfinished_line ", True),
    ("SECTOIN\n" + "SECTION 900 0,0 10,0\n" * 700_000, "ERR unknown_command ", False),
]:
    for reads in (True, False):
        with running_server(mebibytes=64) as server:
            check_last_replies(server, ending, last_reply, half_closes, reads)
