#!/usr/bin/env python3
"""Tries the built server on real sockets and a real disk.

A machine has the most points allowed, and its last few have the most locks allowed. An argument says
how many of them do. If they all do, 100 workers go in, and otherwise one does.
"""
import sys
from concurrent.futures import ThreadPoolExecutor
from functools import partial

import harness
from harness import Server, entries_for

# A report may have to wait while every other station's is saved.
sign_in = partial(harness.sign_in, timeout=120)


def long_names(kind):
    return [f"{kind}-{n}-".ljust(32, "x") for n in range(100)]


POINTS = long_names("point")
FULL_POINTS = POINTS[-int(sys.argv[1]) if len(sys.argv) > 1 else -10 :]
LOCKS = [f"{lock} {worker}" for lock, worker in zip(long_names("lock"), long_names("worker"))]
ENTRIES = entries_for(*[f"station/press/{point}" for point in POINTS], "panel/sue")


def listing(heading, lines):
    return " / ".join([f"{heading} {len(lines)}"] + lines)


def hang_every_lock(station):
    for lock in LOCKS:
        assert station.ask(f"LOCK {lock}") == "OK"
    assert station.ask("LOCK one more") == "ERR too-many-locks"


def fill_the_machine():
    stations = [sign_in(point) for point in POINTS]
    for station in stations:
        assert station.ask("ISOLATE") == "OK"
    with ThreadPoolExecutor(len(stations)) as pool:
        list(pool.map(hang_every_lock, stations[-len(FULL_POINTS) :]))


def check_every_lock_blocks(panel, crew=()):
    lines = []
    for point in POINTS:
        lines.append(f"ISOLATED {point}")
        lines += [f"LOCK {point} {lock}" for lock in (LOCKS if point in FULL_POINTS else crew)]
    lines += [f"INSIDE {lock.split()[1]}" for lock in crew]
    assert panel.ask("STATUS press") == listing("OK", lines)
    assert panel.ask(f"ENERGIZE press {POINTS[0]}") == listing("BLOCKED", lines[1:])


def turn_a_stranger_away():
    station = sign_in(POINTS[0])
    station.send(*["ENTER stranger"] * 256)
    unsafe = listing("UNSAFE", [f"NEEDS-LOCK {point}" for point in sorted(POINTS)])
    assert [station.hear() for _ in range(256)] == [unsafe] * 256


def change_shift_and_back(panel):
    point, successor = POINTS[-1], long_names("successor")[0]
    station = sign_in(point)
    locks = [lock.split() for lock in LOCKS]
    station.report(*[f"HANDOVER {tag} {worker} {successor}" for tag, worker in locks])
    held = [f"HOLDS press {point} {tag}" for tag, _ in locks]
    assert panel.ask(f"WORKER {successor}") == listing("OK", held)

    station.report(*[f"HANDOVER {tag} {successor} {worker}" for tag, worker in locks[::-1]])
    check_every_lock_blocks(panel)


def go_in_and_out(panel):
    crew = LOCKS if FULL_POINTS == POINTS else LOCKS[:1]
    stations = [sign_in(point) for point in POINTS]
    without_locks = stations[: -len(FULL_POINTS)]
    for station in without_locks:
        assert station.ask(f"LOCK {crew[0]}") == "OK"

    for station, lock in zip(stations, crew):
        tag, worker = lock.split()
        assert station.ask(f"ENTER {worker}") == "OK"
        assert station.ask(f"UNLOCK {lock}") == "ERR still-inside"
        assert station.ask(f"HANDOVER {lock} stranger") == "ERR still-inside"
        held = [f"HOLDS press {point} {tag}" for point in POINTS]
        assert panel.ask(f"WORKER {worker}") == listing("OK", ["IN press"] + held)
    check_every_lock_blocks(panel, crew)

    for lock in crew:
        assert stations[-1].ask(f"LEAVE {lock.split()[1]}") == "OK"
    for station in without_locks:
        assert station.ask(f"UNLOCK {crew[0]}") == "OK"


def release_the_last_point(panel):
    point = POINTS[-1]
    station = sign_in(point)
    assert station.ask("x" * 10_000_000) == "ERR line-too-long"
    for lock in LOCKS[1:]:
        assert station.ask(f"UNLOCK {lock}") == "OK"

    station.write(f"UNLOCK {LOCKS[0]}")
    assert station.finish() == "ERR unfinished-line"
    assert panel.ask(f"ENERGIZE press {point}") == listing("BLOCKED", [f"LOCK {point} {LOCKS[0]}"])

    assert sign_in(point).ask(f"UNLOCK {LOCKS[0]}") == "OK"
    assert panel.ask(f"ENERGIZE press {point}") == f"GRANTED press {point}"


def restore_the_last_point(panel):
    earlier, point = POINTS[-2:]
    locks = [f"LOCK {earlier} {lock}" for lock in LOCKS if earlier in FULL_POINTS]
    assert panel.ask(f"ENERGIZE press {earlier}") == listing("BLOCKED", locks + [f"RELEASED {point}"])
    assert sign_in(point).ask("RESTORED") == "OK"
    assert panel.ask(f"ENERGIZE press {point}") == "ERR not-isolated"


with Server(ENTRIES):
    fill_the_machine()

# That server was killed, so this one has only what was saved.
with Server(ENTRIES) as server:
    panel = sign_in("sue")
    check_every_lock_blocks(panel)
    turn_a_stranger_away()
    change_shift_and_back(panel)
    go_in_and_out(panel)
    release_the_last_point(panel)
    restore_the_last_point(panel)
    server.stop()
