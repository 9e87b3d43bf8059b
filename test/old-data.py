#!/usr/bin/env python3
"""Starts the built server on data that two earlier versions wrote.

Each saved it after power was isolated and locked, air and then oil were isolated, and oil was granted.
An archive is named after the message that its version didn't have yet.
"""
import tarfile
from contextlib import contextmanager
from pathlib import Path

from harness import Server, ask, entries_for, failed_start

PRESS = entries_for("station/press/power", "station/press/air", "station/press/oil", "panel/sue")
SAW = entries_for("station/saw/motor")


@contextmanager
def server_on(archive_name):
    folder = Path(archive_name.split(".")[0])
    data = folder / "data"
    data.mkdir(parents=True)
    with tarfile.open(Path(__file__).with_name(archive_name)) as archive:
        for file in archive:
            (folder / file.name).write_bytes(archive.extractfile(file).read())

    with Server(PRESS + SAW, data, DATA_THERE="1"):
        yield

    # The data took its points from TOKENS, even one that it had never heard of.
    exit_code, log = failed_start(PRESS, data, DATA_THERE="1")
    assert exit_code == 2 and "saw/motor" in log


with server_on("data-before-restored.tar.xz"):
    status = ask("sue", "STATUS press")
    assert status == "OK 4 / ISOLATED power / LOCK power red ann / ISOLATED air / ENERGIZED oil"
    assert ask("oil", "RESTORED") == "ERR not-isolated"
    assert ask("air", "RESTORED") == "ERR no-permission"
    assert ask("sue", "ENERGIZE press air") == "GRANTED press air"
    assert ask("air", "RESTORED") == "OK"
    assert ask("sue", "ENERGIZE press power") == "BLOCKED 1 / LOCK power red ann"

with server_on("data-before-enter.tar.xz"):
    status = ask("sue", "STATUS press")
    assert status == "OK 4 / ISOLATED power / LOCK power red ann / ISOLATED air / RELEASED oil"
    assert ask("air", "LEAVE ann") == "ERR not-inside"
    assert ask("air", "ENTER ann") == "UNSAFE 2 / NEEDS-LOCK air / RELEASED oil"
    assert ask("oil", "RESTORED", "ISOLATE", "LOCK red ann") == "OK / OK / OK"
    assert ask("air", "LOCK red ann", "ENTER ann") == "OK / OK"
    assert ask("power", "UNLOCK red ann") == "ERR still-inside"
    assert ask("power", "LEAVE ann", "HANDOVER red ann cy") == "OK / OK"
    assert ask("sue", "WORKER cy") == "OK 1 / HOLDS press power red"
