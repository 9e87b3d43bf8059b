#!/usr/bin/env python3
"""Starts the built server on data from before points could be released.

That server wrote old-data.tar.xz after power was isolated and locked, air and then oil were isolated,
and oil was granted.
"""
import os
import socket
import subprocess
import tarfile
from pathlib import Path

PORT = int(os.environ["PORT"])
CLIENTS = ["station/press/power", "station/press/air", "station/press/oil", "panel/sue"]
TOKENS = [f"{client}:{client.split('/')[-1]}-secret-token" for client in CLIENTS]


def ask(client, line):
    with socket.create_connection(("127.0.0.1", PORT), timeout=60) as connection:
        connection.sendall(f"HELLO {client}-secret-token\n{line}\n".encode())
        connection.shutdown(socket.SHUT_WR)
        return " / ".join(connection.makefile().read().splitlines()[1:])


with tarfile.open(Path(__file__).with_name("old-data.tar.xz")) as archive:
    Path("data").mkdir()
    for file in archive:
        Path(file.name).write_bytes(archive.extractfile(file).read())

server = subprocess.Popen(
    [os.environ["PROGRAM"], "--listen", f"127.0.0.1:{PORT}"],
    env={**os.environ, "TOKENS": ",".join(TOKENS), "DATA_THERE": "1"},
    stdout=subprocess.PIPE,
)
try:
    assert server.stdout.readline().startswith(b"listening"), "the server didn't start"
    status = ask("sue", "STATUS press")
    assert status == "OK 4 / ISOLATED power / LOCK power red ann / ISOLATED air / ENERGIZED oil"
    assert ask("oil", "RESTORED") == "ERR not-isolated"
    assert ask("air", "RESTORED") == "ERR no-permission"
    assert ask("sue", "ENERGIZE press air") == "GRANTED press air"
    assert ask("air", "RESTORED") == "OK"
    assert ask("sue", "ENERGIZE press power") == "BLOCKED 1 / LOCK power red ann"
finally:
    server.kill()
