#!/usr/bin/env python3
"""Tries the built server on real sockets and a real disk.

A machine has the most points allowed, and its last few have the most locks allowed. An argument says
how many of them do. If they all do, 100 workers go in, and otherwise one does.

It starts in an empty folder, with the program's path in PROGRAM and a free port in PORT.
"""
import os
import socket
import subprocess
import sys
from concurrent.futures import ThreadPoolExecutor

PORT = int(os.environ["PORT"])


def long_names(kind):
    return [f"{kind}-{n}-".ljust(32, "x") for n in range(100)]


POINTS = long_names("point")
FULL_POINTS = POINTS[-int(sys.argv[1]) if len(sys.argv) > 1 else -10 :]
LOCKS = [f"{lock} {worker}" for lock, worker in zip(long_names("lock"), long_names("worker"))]
PANEL = "the-panels-secret-token"
TOKENS = [f"station/press/{point}:{point}-token" for point in POINTS] + [f"panel/sue:{PANEL}"]


def start_server():
    server = subprocess.Popen(
        [os.environ["PROGRAM"], "--listen", f"127.0.0.1:{PORT}"],
        env={**os.environ, "TOKENS": ",".join(TOKENS)},
        stdout=subprocess.PIPE,
    )
    assert server.stdout.readline().startswith(b"listening"), "the server didn't start"
    return server


class Client:
    def __init__(self, token):
        self.socket = socket.create_connection(("127.0.0.1", PORT), timeout=120)
        self.replies = self.socket.makefile()
        assert self.ask(f"HELLO {token}").startswith("OK ")

    def read_line(self):
        return self.replies.readline().rstrip("\n")

    def ask(self, line):
        self.socket.sendall(f"{line}\n".encode())
        return self.read_line()

    def expect_all_ok(self, lines):
        self.socket.sendall("".join(f"{line}\n" for line in lines).encode())
        assert [self.read_line() for _ in lines] == ["OK"] * len(lines)

    def expect_listing(self, request, heading, lines):
        assert self.ask(request) == f"{heading} {len(lines)}"
        assert [self.read_line() for _ in lines] == lines


def hang_every_lock(station):
    for lock in LOCKS:
        assert station.ask(f"LOCK {lock}") == "OK"
    assert station.ask("LOCK one more") == "ERR too-many-locks"


def fill_the_machine():
    stations = [Client(f"{point}-token") for point in POINTS]
    for station in stations:
        assert station.ask("ISOLATE") == "OK"
    with ThreadPoolExecutor(len(stations)) as pool:
        list(pool.map(hang_every_lock, stations[-len(FULL_POINTS) :]))


def check_every_lock_blocks(panel, crew=()):
    lines = []
    for point in POINTS:
        lines.append(f"ISOLATED {point}")
        lines += [f"LOCK {point} {lock}" for lock in (LOCKS if point in FULL_POINTS else crew)]
    lines += [f"INSIDE {lock.split()[1]}" for lock in crew]
    panel.expect_listing("STATUS press", "OK", lines)
    panel.expect_listing(f"ENERGIZE press {POINTS[0]}", "BLOCKED", lines[1:])


def turn_a_stranger_away():
    station = Client(f"{POINTS[0]}-token")
    station.socket.sendall(b"ENTER stranger\n" * 256)
    lines = ["UNSAFE 100"] + [f"NEEDS-LOCK {point}" for point in sorted(POINTS)]
    assert [station.read_line() for _ in lines * 256] == lines * 256


def change_shift_and_back(panel):
    point, successor = POINTS[-1], long_names("successor")[0]
    station = Client(f"{point}-token")
    locks = [lock.split() for lock in LOCKS]
    station.expect_all_ok([f"HANDOVER {tag} {worker} {successor}" for tag, worker in locks])
    held = [f"HOLDS press {point} {tag}" for tag, _ in locks]
    panel.expect_listing(f"WORKER {successor}", "OK", held)

    station.expect_all_ok([f"HANDOVER {tag} {successor} {worker}" for tag, worker in locks[::-1]])
    check_every_lock_blocks(panel)


def go_in_and_out(panel):
    crew = LOCKS if FULL_POINTS == POINTS else LOCKS[:1]
    stations = [Client(f"{point}-token") for point in POINTS]
    without_locks = stations[: -len(FULL_POINTS)]
    for station in without_locks:
        assert station.ask(f"LOCK {crew[0]}") == "OK"

    for station, lock in zip(stations, crew):
        tag, worker = lock.split()
        assert station.ask(f"ENTER {worker}") == "OK"
        assert station.ask(f"UNLOCK {lock}") == "ERR still-inside"
        assert station.ask(f"HANDOVER {lock} stranger") == "ERR still-inside"
        held = [f"HOLDS press {point} {tag}" for point in POINTS]
        panel.expect_listing(f"WORKER {worker}", "OK", ["IN press"] + held)
    check_every_lock_blocks(panel, crew)

    for lock in crew:
        assert stations[-1].ask(f"LEAVE {lock.split()[1]}") == "OK"
    for station in without_locks:
        assert station.ask(f"UNLOCK {crew[0]}") == "OK"


def release_the_last_point(panel):
    point = POINTS[-1]
    station = Client(f"{point}-token")
    assert station.ask("x" * 10_000_000) == "ERR line-too-long"
    for lock in LOCKS[1:]:
        assert station.ask(f"UNLOCK {lock}") == "OK"

    station.socket.sendall(f"UNLOCK {LOCKS[0]}".encode())
    station.socket.shutdown(socket.SHUT_WR)
    assert station.read_line() == "ERR unfinished-line"
    panel.expect_listing(f"ENERGIZE press {point}", "BLOCKED", [f"LOCK {point} {LOCKS[0]}"])

    assert Client(f"{point}-token").ask(f"UNLOCK {LOCKS[0]}") == "OK"
    assert panel.ask(f"ENERGIZE press {point}") == f"GRANTED press {point}"


def restore_the_last_point(panel):
    earlier, point = POINTS[-2:]
    locks = [f"LOCK {earlier} {lock}" for lock in LOCKS if earlier in FULL_POINTS]
    panel.expect_listing(f"ENERGIZE press {earlier}", "BLOCKED", locks + [f"RELEASED {point}"])
    assert Client(f"{point}-token").ask("RESTORED") == "OK"
    assert panel.ask(f"ENERGIZE press {point}") == "ERR not-isolated"


server = start_server()
try:
    fill_the_machine()
    server.kill()
    server.wait()

    server = start_server()
    panel = Client(PANEL)
    check_every_lock_blocks(panel)
    turn_a_stranger_away()
    change_shift_and_back(panel)
    go_in_and_out(panel)
    release_the_last_point(panel)
    restore_the_last_point(panel)
    server.terminate()
    assert server.wait(10) == 0, "the server didn't stop cleanly"
finally:
    server.kill()
