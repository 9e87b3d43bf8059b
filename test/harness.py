"""Starts the built server and talks to it, for the scripts in this folder.

Each script starts in an empty folder, with the program's path in PROGRAM and a free port in PORT.
"""
import os
import resource
import signal
import socket
import struct
import subprocess
import time

PORT = int(os.environ["PORT"])
TIMEOUT = 60


def token_of(name):
    return f"{name}-secret-token"


def entries_for(*holders):
    """Returns the entries of TOKENS for holders such as station/press/air, which signs in as air."""
    return [f"{holder}:{token_of(holder.split('/')[-1])}" for holder in holders]


def launch(entries, data, settings, **options):
    return subprocess.Popen(
        [os.environ["PROGRAM"], "--listen", f"127.0.0.1:{PORT}", "--data", data],
        env={**os.environ, "TOKENS": ",".join(entries), **settings},
        stdout=subprocess.PIPE,
        **options,
    )


def failed_start(entries, data="data", **settings):
    """Returns the exit code and the log of a server that isn't meant to start."""
    process = launch(entries, data, settings, stderr=subprocess.PIPE)
    try:
        _, log = process.communicate(timeout=TIMEOUT)
        return process.returncode, log.decode()
    finally:
        process.kill()


class Server:
    """A server that's listening. It's killed at the end of a `with` block."""

    def __init__(self, entries, data="data", max_files=None, is_quiet=False, **settings):
        def limit_files():
            resource.setrlimit(resource.RLIMIT_NOFILE, (max_files, max_files))

        self.process = launch(
            entries,
            data,
            settings,
            stderr=subprocess.DEVNULL if is_quiet else None,
            preexec_fn=limit_files if max_files else None,
        )
        if not self.process.stdout.readline().startswith(b"listening"):
            self.kill()
            raise AssertionError("the server didn't start")

    def __enter__(self):
        return self

    def __exit__(self, *_):
        self.kill()

    def kill(self):
        self.process.kill()
        self.process.wait()
        self.process.stdout.close()

    def stop(self):
        self.process.terminate()
        assert self.process.wait(10) == 0, "the server didn't stop cleanly"

    def paused(self, *steps, gap=0.1):
        """Takes the steps `gap` seconds apart while it's held up, and returns their results."""
        self.process.send_signal(signal.SIGSTOP)
        os.waitpid(self.process.pid, os.WUNTRACED)
        results = []
        for step in steps:
            results.append(step())
            time.sleep(gap)
        self.process.send_signal(signal.SIGCONT)
        return results


class Client:
    """A connection. What it hears has a slash between its lines."""

    def __init__(self, timeout=TIMEOUT):
        self.socket = socket.create_connection(("127.0.0.1", PORT), timeout=timeout)
        self.socket.setsockopt(socket.IPPROTO_TCP, socket.TCP_NODELAY, 1)
        self.replies = self.socket.makefile()

    def write(self, text):
        self.socket.sendall(text.encode())

    def send(self, *lines):
        self.write("".join(f"{line}\n" for line in lines))

    def hear(self):
        """Returns the next reply. The first line of a listing says how many follow it."""
        heading = self.replies.readline().rstrip("\n")
        count = heading.partition(" ")[2]
        rest = [self.replies.readline().rstrip("\n") for _ in range(int(count) if count.isdigit() else 0)]
        return " / ".join([heading] + rest)

    def ask(self, line):
        self.send(line)
        return self.hear()

    def report(self, *lines):
        """Sends the lines in one write, and checks that each gets OK."""
        self.send(*lines)
        replies = [self.hear() for _ in lines]
        assert replies == ["OK"] * len(lines), replies

    def finish(self):
        """Closes the sending side, and returns all that the server sends before it closes too."""
        self.socket.shutdown(socket.SHUT_WR)
        heard = " / ".join(self.replies.read().splitlines())
        self.close()
        return heard

    def close(self, resets=False):
        if resets:
            self.socket.setsockopt(socket.SOL_SOCKET, socket.SO_LINGER, struct.pack("ii", 1, 0))
        self.replies.close()
        self.socket.close()


def connect(name, *lines, timeout=TIMEOUT):
    """Sends HELLO and the lines in one write on a new connection, and reads nothing."""
    client = Client(timeout)
    client.send(f"HELLO {token_of(name)}", *lines)
    return client


def sign_in(name, timeout=TIMEOUT):
    client = connect(name, timeout=timeout)
    reply = client.hear()
    assert reply.startswith("OK "), reply
    return client


def ask(name, *lines):
    """Returns the replies to the lines, on a connection of their own."""
    return connect(name, *lines).finish().partition(" / ")[2]
