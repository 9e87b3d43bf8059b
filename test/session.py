#!/usr/bin/env python3
"""Takes the built server through one session of awkward clients and restarts.

Each step goes on from where the last one left the machines.
"""
import socket

from harness import PORT, Client, Server, ask, entries_for, failed_start, sign_in, token_of

STATIONS = ["station/press/power", "station/press/oil", "station/press/air", "station/saw/motor"]
ENTRIES = entries_for(*STATIONS, "panel/sue")
WITH_LATHE = ENTRIES + entries_for("station/lathe/belt", "station/lathe/chuck")


def lock_out_the_press():
    assert ask("power", "ISOLATE", "LOCK red cy", "LOCK blue bob") == "OK / OK / OK"
    assert ask("oil", "ISOLATE", "LOCK red cy") == "OK / OK"
    assert ask("air", "ISOLATE") == "OK"
    assert ask("sue", "ENERGIZE press air") == "GRANTED press air"


def send_a_panels_requests_at_once():
    panel = Client()
    requests = ["MACHINES", "ENERGIZE saw air", "ENERGIZE press oil", "STATUS lathe"]
    panel.write("".join(f"{line}\r\n" for line in [f"HELLO {token_of('sue')}"] + requests))
    assert panel.finish() == (
        "OK panel sue / OK 2 / MACHINE press / MACHINE saw / ERR no-such-point"
        " / BLOCKED 2 / LOCK oil red cy / RELEASED air / ERR no-such-machine"
    )


def go_in_between_a_long_line_and_an_unfinished_one():
    air = sign_in("air")
    air.write(f"{'RESTORED':257}\n{'RESTORED':256}\r\nISOLATE\nLOCK red cy\nENTER cy\nLEAVE cy")
    assert air.finish() == "ERR line-too-long / OK / OK / OK / OK / ERR unfinished-line"
    assert ask("sue", "ENERGIZE press air") == "BLOCKED 2 / LOCK air red cy / INSIDE cy"


def hand_over_from_inside():
    air = sign_in("air")
    assert air.ask("HANDOVER red cy ann") == "ERR still-inside"
    assert air.ask("LOCK green cy") == "OK"
    assert air.ask("HANDOVER red cy ann") == "OK"
    assert air.ask("HANDOVER green cy ann") == "ERR still-inside"
    blocked = "BLOCKED 3 / LOCK air red ann / LOCK air green cy / INSIDE cy"
    assert ask("sue", "ENERGIZE press air") == blocked


def go_in_and_out_during_a_pause(server):
    air, panel = sign_in("air"), sign_in("sue")
    server.paused(
        lambda: air.send("LEAVE cy", "ENTER cy", "LEAVE cy", "UNLOCK green cy", "ENTER cy"),
        lambda: panel.send("ENERGIZE press air"),
    )
    assert air.finish() == "OK / OK / OK / OK / UNSAFE 1 / NEEDS-LOCK air"
    assert panel.finish() == "BLOCKED 1 / LOCK air red ann"


def add_a_point_and_retire_it_at_once():
    exit_code, _ = failed_start(WITH_LATHE, RETIRED="lathe/belt")
    assert exit_code == 2
    Server(ENTRIES).stop()


def add_a_machine_and_then_retire_it():
    with Server(WITH_LATHE, RETIRED="drill/bit"):
        assert ask("sue", "MACHINES") == "OK 3 / MACHINE lathe / MACHINE press / MACHINE saw"

    exit_code, log = failed_start(ENTRIES)
    assert exit_code == 2 and "lathe/belt" in log and "lathe/chuck" in log

    with Server(ENTRIES, RETIRED="lathe/belt, lathe/chuck"):
        assert ask("sue", "MACHINES") == "OK 2 / MACHINE press / MACHINE saw"
        assert ask("sue", "STATUS lathe") == "ERR no-such-machine"


def add_a_machine_while_the_port_is_in_use():
    with socket.create_server(("127.0.0.1", PORT)):
        exit_code, _ = failed_start(WITH_LATHE)
        assert exit_code == 1

    with Server(ENTRIES):
        assert ask("sue", "WORKER cy") == "OK 2 / HOLDS press power red / HOLDS press oil red"


def sign_in_with_the_longest_token():
    longest, too_long = "m" * 250, "v" * 251
    with Server(ENTRIES + [f"panel/max:{longest}", f"panel/val:{too_long}"]):
        assert Client().ask(f"HELLO {longest}") == "OK panel max"
        assert Client().ask(f"HELLO {too_long}") == "ERR line-too-long"


with Server(ENTRIES) as server:
    lock_out_the_press()
    send_a_panels_requests_at_once()
    go_in_between_a_long_line_and_an_unfinished_one()
    hand_over_from_inside()
    go_in_and_out_during_a_pause(server)
    server.stop()

add_a_point_and_retire_it_at_once()
add_a_machine_and_then_retire_it()
add_a_machine_while_the_port_is_in_use()
sign_in_with_the_longest_token()
