#!/usr/bin/env python3
"""Holds up the built server while lines arrive, and checks the order in which it decides them."""
import random
import socket
import tempfile
import time
import unittest
from concurrent.futures import ThreadPoolExecutor
from contextlib import suppress

import harness
from harness import Client, Server, entries_for

STATIONS = ["station/press/power", "station/press/oil", "station/press/air", "station/saw/motor"]
ENTRIES = entries_for(*STATIONS, "panel/sue")
LONG_LOCKS = [f"{n:032} {n:032}" for n in range(100)]
ANNS_LOCK_BLOCKS = "BLOCKED 1 / LOCK air red ann"


class ServerTest(unittest.TestCase):
    """Each test starts with every point isolated, air last, and Cy's lock on power and oil."""

    max_files = None

    def setUp(self):
        self.server = Server(ENTRIES, tempfile.mkdtemp(dir="."), max_files=self.max_files, is_quiet=True)
        self.addCleanup(self.server.kill)

        clients = [self.sign_in(name) for name in ["power", "oil", "air", "motor", "sue"]]
        self.power, self.oil, self.air, self.motor, self.panel = clients
        self.power.report("ISOLATE", "LOCK red cy")
        self.oil.report("ISOLATE", "LOCK red cy")
        self.air.report("ISOLATE")
        self.motor.report("ISOLATE", "LOCK gold ann")

    def close_later(self, client):
        self.addCleanup(client.close)
        return client

    def connect(self, name, *lines):
        return self.close_later(harness.connect(name, *lines))

    def sign_in(self, name):
        return self.close_later(harness.sign_in(name))

    def expect(self, client, replies):
        self.assertEqual([client.hear() for _ in replies], replies)

    def energize(self):
        self.panel.send("ENERGIZE press air")


class FullServerTest(ServerTest):
    max_files = 256

    def test_a_full_server_does_not_wait_for_the_clients_that_it_turns_away(self):
        clients, _ = self.server.paused(lambda: [self.connect("motor") for _ in range(600)], self.energize)
        self.expect(self.panel, ["GRANTED press air"])
        with suppress(ConnectionResetError):
            self.assertIn(clients[-1].hear(), ["ERR try-later", ""])


class OrderTest(ServerTest):
    def test_an_entry_does_not_overtake_a_leave(self):
        self.air.report("LOCK red cy", "ENTER cy")
        self.server.paused(
            lambda: self.air.send("LOCK blue bob"),
            lambda: self.power.send("LEAVE cy"),
            lambda: self.air.send("ENTER cy"),
        )
        self.expect(self.air, ["OK", "OK"])
        self.expect(self.power, ["OK"])
        self.assertEqual(
            self.panel.ask("WORKER cy"),
            "OK 4 / IN press / HOLDS press power red / HOLDS press oil red / HOLDS press air red",
        )
        self.assertEqual(self.air.ask("UNLOCK red cy"), "ERR still-inside")

    def test_a_panel_does_not_overtake_the_end_of_a_burst(self):
        self.air.report(*[f"LOCK {lock}" for lock in LONG_LOCKS])
        burst = [f"UNLOCK {lock}" for lock in LONG_LOCKS] + ["LOCK red ann"]
        self.server.paused(lambda: self.air.send(*burst), self.energize)
        self.expect(self.air, ["OK"] * 101)
        self.expect(self.panel, [ANNS_LOCK_BLOCKS])

    def test_a_panel_does_not_overtake_a_lock_behind_blank_lines(self):
        self.server.paused(lambda: self.air.send(*[""] * 200, "LOCK red ann"), self.energize)
        self.expect(self.air, ["ERR empty-line"] * 200 + ["OK"])
        self.expect(self.panel, [ANNS_LOCK_BLOCKS])

    def test_a_panel_does_not_overtake_a_station_that_has_just_connected(self):
        self.air.close()
        _, air, _ = self.server.paused(
            lambda: [self.connect("motor") for _ in range(100)],
            lambda: self.connect("air", "LOCK red ann"),
            self.energize,
        )
        self.expect(air, ["OK station press air", "OK"])
        self.expect(self.panel, [ANNS_LOCK_BLOCKS])

    def check_lock_behind(self, panels):
        *_, air, _ = self.server.paused(
            lambda: self.panel.write("ENERGIZE"),
            lambda: [panel.write(" ") for panel in panels],
            lambda: self.connect("air", "LOCK red ann"),
            lambda: self.panel.send(" press air"),
            gap=0.02,
        )
        self.expect(self.panel, [ANNS_LOCK_BLOCKS])
        self.expect(air, ["OK station press air", "OK"])
        air.report("UNLOCK red ann")
        air.close()

    def test_a_new_connection_is_noticed_behind_many_busy_ones(self):
        for count in [70, 300]:
            panels = [self.sign_in("sue") for _ in range(count)]
            # The first round follows an accept that found somebody, and the others one that didn't.
            # Whether a server that doesn't look is caught depends on timing, so there are several.
            for _ in range(10):
                self.check_lock_behind(panels)

    def test_a_shutdown_does_not_let_a_panel_past_a_new_connection(self):
        self.server.paused(
            lambda: [self.connect("motor") for _ in range(100)],
            lambda: self.connect("air", "LOCK red ann"),
            self.energize,
            self.server.process.terminate,
        )
        self.assertIn(self.panel.hear(), [ANNS_LOCK_BLOCKS, "ERR try-later"])
        self.assertEqual(self.server.process.wait(10), 0)

    def test_a_station_that_hangs_up_has_its_last_reports_run(self):
        self.air.report("LOCK red ann", "LOCK blue bob")
        self.connect("air", "UNLOCK red ann", "UNLOCK blue bob", "LOCK green cy").close()
        time.sleep(1)
        self.assertEqual(self.panel.ask("ENERGIZE press air"), "BLOCKED 1 / LOCK air green cy")

    def in_background(self, work):
        self.addCleanup(ThreadPoolExecutor(1).submit(work).result)

    def check_amid(self, step, seconds):
        """Repeats the step for that long, and checks that a panel and a worker get prompt answers."""
        end = time.monotonic() + seconds

        def repeat():
            while time.monotonic() < end:
                step()

        self.in_background(repeat)
        time.sleep(seconds / 5)
        for client, line, reply in [
            (self.panel, "ENERGIZE press air", "GRANTED press air"),
            (self.oil, "ENTER cy", "UNSAFE 1 / RELEASED air"),
        ]:
            asked = time.monotonic()
            self.assertEqual(client.ask(line), reply)
            self.assertLess(time.monotonic() - asked, 1)

    def test_steady_reports_do_not_put_off_an_answer(self):
        def hand_over_and_back():
            self.motor.report("HANDOVER gold ann bob")
            self.motor.report("HANDOVER gold bob ann")

        self.check_amid(hand_over_and_back, 5)

    def test_steady_new_connections_do_not_put_off_an_answer(self):
        def come_and_go():
            Client().close()
            time.sleep(0.0002)

        self.check_amid(come_and_go, 2)

    def check_amid_flood(self, block):
        def discard_replies():
            with suppress(ConnectionResetError):  # The shutdown below may cause one.
                while self.motor.socket.recv(1 << 20):
                    pass

        self.in_background(discard_replies)
        self.addCleanup(self.motor.socket.shutdown, socket.SHUT_RDWR)
        self.check_amid(lambda: self.motor.socket.sendall(block), 2)

    def test_a_flood_of_blank_lines_does_not_put_off_an_answer(self):
        self.check_amid_flood(b"\n" * 1000)

    def test_a_flood_of_entries_does_not_put_off_an_answer(self):
        self.check_amid_flood(b"ENTER dee\nLEAVE dee\n" * 100)

    def test_an_endless_line_does_not_put_off_an_answer(self):
        self.check_amid_flood(b"x" * (1 << 20))

    def draw_writes(self, draw, report):
        """Returns steps that send `report(n)` for a few n, each amid other lines on any connection.

        The list that's returned with them gets each write's client, and how many replies it's owed.
        """
        owed = []

        def write(n):
            filler = draw.choice(["", "UNLOCK none cy", f"UNLOCK {LONG_LOCKS[0]}", "ENTER dee", "x" * 300])
            lines = [filler] * draw.choice([0, 1, 60]) + [report(n)] + [filler] * draw.choice([0, 1])
            strangers = [Client() for _ in range(draw.choice([0, 0, 0, 80]))]
            for stranger in strangers:
                stranger.write(draw.choice(["", "HEL", "HELLO motor-secret-token\n"]))
            if draw.random() < 0.3:
                owed.append((self.connect("air", *lines), len(lines) + 1, strangers))
            else:
                station = draw.choice([self.air, self.power])
                station.send(*lines)
                owed.append((station, len(lines), strangers))

        return [lambda n=n: write(n) for n in range(draw.randint(1, 4))], owed

    def collect(self, owed):
        for client, count, strangers in owed:
            for _ in range(count):
                client.hear()
            for stranger in strangers:
                stranger.close()

    def test_however_a_station_goes_its_whole_lines_are_run_in_their_turn(self):
        # The end of a line that's too long mustn't be run as a line of its own.
        fillers = ["", "", "", "\n", "LOCK tail ann\n".rjust(300)]
        for seed in range(60):
            draw = random.Random(seed)
            locks = LONG_LOCKS[: draw.choice([1, 3, 100])]
            text = draw.choice(["", "\n" + "LOCK tail ann\n".rjust(9000)])
            text += "".join(f"{draw.choice(fillers)}LOCK {lock}\n" for lock in locks)
            text += draw.choice(["", "LOCK cut an"])
            signed_in = draw.choice([None, self.sign_in("air")])

            def write_and_go():
                station = signed_in or self.connect("air")
                station.write(text)
                station.close(resets=draw.random() < 0.5)

            self.server.paused(write_and_go, self.energize, gap=0.002)
            blockers = [f"BLOCKED {len(locks)}"] + [f"LOCK air {lock}" for lock in locks]
            self.assertEqual(self.panel.hear(), " / ".join(blockers), f"with seed {seed}")
            self.air.report(*[f"UNLOCK {lock}" for lock in locks])

    def test_a_station_that_hangs_up_has_more_than_256_lines_run(self):
        lines = ["LOCK a b", "UNLOCK a b"] * 500 + ["LOCK red ann"]
        self.server.paused(lambda: self.connect("air", *lines).close())
        deadline = time.monotonic() + 30
        while self.panel.ask("WORKER ann") != "OK 2 / HOLDS press air red / HOLDS saw motor gold":
            self.assertLess(time.monotonic(), deadline)

    def test_a_panel_is_told_of_every_lock_that_came_before_it(self):
        for seed in range(40):
            with self.subTest(seed=seed):
                steps, owed = self.draw_writes(random.Random(seed), lambda n: f"LOCK {seed}-{n} ann")
                self.server.paused(*steps, lambda: self.panel.send("ENERGIZE press power"), gap=0.002)
                blockers = self.panel.hear()
                self.collect(owed)
                for n in range(len(steps)):
                    self.assertIn(f" {seed}-{n} ann", blockers)

    def test_no_leave_that_came_before_an_entry_takes_the_worker_out(self):
        self.air.report("LOCK red cy", "ENTER cy")
        for seed in range(40):
            with self.subTest(seed=seed):
                steps, owed = self.draw_writes(random.Random(seed), lambda _: "LEAVE cy")
                enter = lambda: self.oil.send("ENTER cy")
                self.server.paused(lambda: self.oil.send("LOCK red cy"), *steps, enter, gap=0.002)
                self.expect(self.oil, ["OK", "OK"])
                self.collect(owed)
                self.assertIn("IN press", self.panel.ask("WORKER cy"))


unittest.main()
