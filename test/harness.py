"""What the scripts in test/ and slow/ share: the built server, its clients, and large inputs.

`stet test --scripts` gives the server's path in PROGRAM and a free port in PORT. Without them, the
server is tmp/main, and it picks its own port.
"""
import os
import socket
import subprocess
from contextlib import ExitStack, contextmanager

MAX_READ_AHEAD = 16 << 20
MOST_LAYERS = "base " + " ".join(f"{60 * i - 900} lift{i}" for i in range(31))
SMALL_PLAN = ["DESIGN 0,1 10,1", "LAYERS sand", "GAP 50"]


def zigzag(height, *, points=20_000, step=5, shift=0, decimals=0):
    """A profile that swings between height and -height. By default, it has the most points."""
    return " ".join(
        f"{step * i - 99_999 + shift:.{decimals}f},{height * (-1) ** i:.{decimals}f}"
        for i in range(points)
    )


def encode(lines):
    return "".join(line + "\n" for line in lines).encode()


def fields(line):
    """The whole numbers on a TOTAL or SITE line, by name."""
    return {key: int(value) for key, value in (word.split("=") for word in line.split()[1:])}


class Client:
    """One connection. A loop over it gets its replies' lines, until the server closes it."""

    def __init__(self, port, *, source=None, timeout=60, receive_buffer=None):
        self.socket = socket.socket()
        self.socket.settimeout(timeout)
        if receive_buffer is not None:
            self.socket.setsockopt(socket.SOL_SOCKET, socket.SO_RCVBUF, receive_buffer)
        if source is not None:
            self.socket.bind((source, 0))
        self.socket.connect(("127.0.0.1", port))
        self.replies = self.socket.makefile(newline="\n")

    def __enter__(self):
        return self

    def __exit__(self, *_):
        self.replies.close()
        self.socket.close()

    def __iter__(self):
        for line in self.replies:
            assert line.endswith("\n")
            yield line[:-1]

    def send(self, lines):
        self.send_bytes(encode(lines))

    def send_bytes(self, data):
        self.socket.sendall(data)

    def half_close(self):
        self.socket.shutdown(socket.SHUT_WR)

    def is_let_in(self):
        """Sends `GAP 50` as the first line, and returns False if the server says that it's busy."""
        self.send(["GAP 50"])
        reply = next(iter(self))
        assert reply in ("OK", "ERR busy the server has no room for this connection")
        return reply == "OK"


class Server:
    def __init__(self, process):
        greeting = process.stdout.readline()
        assert greeting.startswith(b"listening on ")
        self.process = process
        self.port = int(greeting.split(b":")[-1])

    def connect(self, **options):
        return Client(self.port, **options)

    def converse(self, lines, **options):
        """Sends the lines and END before it reads anything, and returns the replies' lines."""
        with self.connect(**options) as client:
            client.send(lines + ["END"])
            return list(client)

    @contextmanager
    def filled(self, source=lambda _: None):
        """Gives all the clients that are let in. `source` picks each one's address by number."""
        with ExitStack() as stack:
            clients = []
            while True:
                client = stack.enter_context(self.connect(source=source(len(clients))))
                if not client.is_let_in():
                    break
                clients.append(client)
            yield clients

    def begin_shutdown(self):
        self.process.terminate()

    def expect_clean_exit(self):
        assert self.process.wait(10) == 0


@contextmanager
def running_server(*, mebibytes=None, cores=None):
    """Starts the server, and at the end checks that it shuts down cleanly."""
    program, port = os.environ.get("PROGRAM", "tmp/main"), int(os.environ.get("PORT", 0))
    environment = dict(os.environ)
    if mebibytes is not None:
        environment["STET_MEMORY"] = f"{mebibytes}M"
    if cores is not None:
        environment["STET_CORES"] = str(cores)

    command = [program, "--listen", f"127.0.0.1:{port}"]
    with subprocess.Popen(command, stdout=subprocess.PIPE, env=environment) as process:
        try:
            server = Server(process)
            assert port in (0, server.port)
            yield server
            server.begin_shutdown()
            server.expect_clean_exit()
        finally:
            process.kill()
