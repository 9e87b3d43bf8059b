#!/usr/bin/env python3
"""Starts the built server on data that two earlier versions wrote.

Each saved it after power was isolated and locked, air and then oil were isolated, and oil was granted.
old-data.tar.xz is from before points could be released, and before-enter.tar.xz from before ENTER.
"""
import os
import socket
import subprocess
import tarfile
from contextlib import contextmanager
from pathlib import Path

PORT = int(os.environ["PORT"])
CLIENTS = ["station/press/power", "station/press/air", "station/press/oil", "panel/sue"]
TOKENS = [f"{client}:{client.split('/')[-1]}-secret-token" for client in CLIENTS]
MOTOR = "station/saw/motor:motor-secret-token"


def ask(client, line):
    with socket.create_connection(("127.0.0.1", PORT), timeout=60) as connection:
        connection.sendall(f"HELLO {client}-secret-token\n{line}\n".encode())
        connection.shutdown(socket.SHUT_WR)
        return " / ".join(connection.makefile().read().splitlines()[1:])


@contextmanager
def server_on(archive_name):
    folder = Path(archive_name.split(".")[0])
    (folder / "data").mkdir(parents=True)
    with tarfile.open(Path(__file__).with_name(archive_name)) as archive:
        for file in archive:
            (folder / file.name).write_bytes(archive.extractfile(file).read())

    command = [os.environ["PROGRAM"], "--listen", f"127.0.0.1:{PORT}", "--data", folder / "data"]
    settings = {**os.environ, "TOKENS": ",".join(TOKENS + [MOTOR]), "DATA_THERE": "1"}
    server = subprocess.Popen(command, env=settings, stdout=subprocess.PIPE)
    try:
        assert server.stdout.readline().startswith(b"listening"), "the server didn't start"
        yield
    finally:
        server.kill()
        server.wait()

    # The data took its points from TOKENS, even one that it had never heard of.
    settings["TOKENS"] = ",".join(TOKENS)
    refused = subprocess.run(command, env=settings, capture_output=True, timeout=60)
    assert refused.returncode == 2 and b"saw/motor" in refused.stderr


with server_on("old-data.tar.xz"):
    status = ask("sue", "STATUS press")
    assert status == "OK 4 / ISOLATED power / LOCK power red ann / ISOLATED air / ENERGIZED oil"
    assert ask("oil", "RESTORED") == "ERR not-isolated"
    assert ask("air", "RESTORED") == "ERR no-permission"
    assert ask("sue", "ENERGIZE press air") == "GRANTED press air"
    assert ask("air", "RESTORED") == "OK"
    assert ask("sue", "ENERGIZE press power") == "BLOCKED 1 / LOCK power red ann"

with server_on("before-enter.tar.xz"):
    status = ask("sue", "STATUS press")
    assert status == "OK 4 / ISOLATED power / LOCK power red ann / ISOLATED air / RELEASED oil"
    assert ask("air", "LEAVE ann") == "ERR not-inside"
    assert ask("air", "ENTER ann") == "UNSAFE 2 / NEEDS-LOCK air / RELEASED oil"
    assert ask("oil", "RESTORED\nISOLATE\nLOCK red ann") == "OK / OK / OK"
    assert ask("air", "LOCK red ann\nENTER ann") == "OK / OK"
    assert ask("power", "UNLOCK red ann") == "ERR still-inside"
    assert ask("power", "LEAVE ann\nHANDOVER red ann cy") == "OK / OK"
    assert ask("sue", "WORKER cy") == "OK 1 / HOLDS press power red"
