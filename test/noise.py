#!/usr/bin/env python3
"""Sends the built server what a simulated network doesn't, and checks that the record survives."""
import json
import os
import socket
import subprocess

ADDRESS = ("127.0.0.1", int(os.environ["PORT"]))
ORDER = b"bob 1 drive 36 10"

# If one of these were cut short and then read, it would move the truck.
OVERSIZED = [ORDER.ljust(size) for size in [513, 9_217, 65_507]]
IGNORED = [b"", b"\0", b" " + ORDER, ORDER + b"\xff", b"a\xed\xa0\x80", *OVERSIZED]


def connect():
    client = socket.socket(socket.AF_INET, socket.SOCK_DGRAM)
    client.settimeout(30)
    client.connect(ADDRESS)
    return client


def ask(client, datagram):
    client.send(datagram)
    return json.loads(client.recv(65536))


def check_noise(client):
    assert ask(client, b"ann 1 drive 36 100")["type"] == "done"
    before = ask(client, b"status")

    # Replies come in order, so any reply to the noise would be read here in place of the status.
    for datagram in IGNORED:
        client.send(datagram)
        assert ask(client, b"status") == before, datagram[:40]

    # The replies to these callers bounce, since they have gone by then.
    for _ in range(50):
        with connect() as leaver:
            leaver.send(b"gaps")
        assert ask(client, b"status") == before

    name = 'a"\\\0\x1b\u2028'
    assert ask(client, f"{name} 2 stop".encode())["caller"] == name
    assert ask(client, ORDER.ljust(512))["status"]["driven_m"] == 110


with open("route.json", "w") as file:
    json.dump([{"name": "A470", "length_m": 1000, "width_cm": 700, "salt_g_per_m2": 20}], file)

options = f"--port {ADDRESS[1]} --route route.json --salt-g 200000 --brine-ml 50000".split()
server = subprocess.Popen([os.environ["PROGRAM"], *options], stdout=subprocess.PIPE)
try:
    assert server.stdout.readline() == b"ready\n"
    with connect() as client:
        check_noise(client)
    server.terminate()
    assert server.wait(10) == 0
finally:
    server.kill()
