"""Starts the built server for the scripts beside this file, and talks to it."""
import json
import os
import socket
import subprocess
import time
from contextlib import contextmanager

PORT = int(os.environ["PORT"])


def stretch(length_m, width_cm, salt_g_per_m2, name="A470"):
    return dict(name=name, length_m=length_m, width_cm=width_cm, salt_g_per_m2=salt_g_per_m2)


@contextmanager
def serving(route, salt_g, brine_ml, tolerance=None):
    """Runs a server for the length of a `with` block, and checks that it then stops cleanly."""
    with open("route.json", "w") as file:
        json.dump(route, file)

    options = f"--port {PORT} --route route.json --salt-g {salt_g} --brine-ml {brine_ml}".split()
    if tolerance is not None:
        options += ["--tolerance-percent", str(tolerance)]

    server = subprocess.Popen([os.environ["PROGRAM"], *options], stdout=subprocess.PIPE)
    try:
        assert server.stdout.readline() == b"ready\n"
        yield
        server.terminate()
        assert server.wait(10) == 0
    finally:
        server.kill()


def connect():
    client = socket.socket(socket.AF_INET, socket.SOCK_DGRAM)
    client.settimeout(30)
    client.connect(("127.0.0.1", PORT))
    return client


def ask_on(client, line):
    client.send(line.encode())
    return json.loads(client.recv(65536))


def ask(line):
    """Asks on a socket of its own, so that several threads can ask at once."""
    with connect() as client:
        return ask_on(client, line)


def ask_timed(line, limit_s=None):
    started = time.monotonic()
    reply = ask(line)
    seconds = time.monotonic() - started
    print(f"{line}: {1000 * seconds:.1f} ms")
    assert limit_s is None or seconds < limit_s, line
    return reply
