#!/usr/bin/env python3
"""Sends the built server what a simulated network doesn't, and checks that the record survives."""
from harness import ask_on, connect, serving, stretch

ORDER = b"bob 1 drive 36 10"

# If one of these were cut short and then read, it would move the truck.
OVERSIZED = [ORDER.ljust(size) for size in [513, 9_217, 65_507]]
IGNORED = [b"", b"\0", b" " + ORDER, ORDER + b"\xff", b"a\xed\xa0\x80", *OVERSIZED]


def check_noise(client):
    assert ask_on(client, "ann 1 drive 36 100")["type"] == "done"
    before = ask_on(client, "status")

    # Replies come in order, so any reply to the noise would be read here in place of the status.
    for datagram in IGNORED:
        client.send(datagram)
        assert ask_on(client, "status") == before, datagram[:40]

    # The replies to these callers bounce, since they have gone by then.
    for _ in range(50):
        with connect() as leaver:
            leaver.send(b"gaps")
        assert ask_on(client, "status") == before

    name = 'a"\\\0\x1b\u2028'
    assert ask_on(client, f"{name} 2 stop")["caller"] == name
    assert ask_on(client, ORDER.decode().ljust(512))["status"]["driven_m"] == 110


with serving([stretch(1000, 700, 20)], salt_g=200_000, brine_ml=50_000), connect() as client:
    check_noise(client)
