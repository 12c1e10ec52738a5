#!/usr/bin/env python3
"""Checks that orders name the nearest sources, and that check-ins and heartbeats cost the built
server little more, however many of 4,096 members hold the pieces, and wherever they are. It
compares the server's CPU time, which other work on the machine disturbs less than the clock."""
import gc
import os

from full_size import MEMBERS, OPERATOR, call, stage, start

PIECES = 16
SPARE = MEMBERS  # It holds nothing, in a rack of its own, so it may have to fetch.

# The most that a crowd may cost, as a multiple of the cost with four holders. A check-in that has
# pieces to save costs two or three times as much as one that has none, whoever else holds them.
MOST_FOR_CHECK_INS, MOST_FOR_HEARTBEATS = 10, 4

# Each gives a member's rack, and whether it holds the pieces, by its number.
FOUR_HOLDERS = (lambda n: n // 32, lambda n: n < 4)
CROWDS = {
    "all, in racks of 32": (lambda n: n // 32, lambda n: True),
    "all, in one rack": (lambda n: 0, lambda n: True),
    "all, each in its own rack": (lambda n: n, lambda n: True),
    "the last 64 of one rack": (lambda n: 0, lambda n: n >= MEMBERS - 64),
    "one of two racks, whose names alternate": (lambda n: n % 2, lambda n: n % 2 == 0),
}


def cpu_seconds(server):
    with open(f"/proc/{server.pid}/stat") as stat:
        fields = stat.read().rsplit(")", 1)[1].split()
    return (int(fields[11]) + int(fields[12])) / os.sysconf("SC_CLK_TCK")


def costs(server, rack_of, holds):
    """Returns the CPU time of all the check-ins, and that of heartbeats for each piece they name."""
    setup = {"name": "holders", "grid": [128, 128, 128, 256], "bytes_per_point": 1,
             "nodes": MEMBERS, "timeout_seconds": 3600, "copies": 2}
    [made] = stage("create", lambda _: call(OPERATOR, "POST", "/simulations", setup, 201))
    path = f"/simulations/{made['id']}"
    saved = [{"arrangement": 0, "step": 100, "shape": [PIECES, 1, 1, 1],
              "pieces": list(range(PIECES))}]
    racks = [f"r{rack_of(n)}" for n in range(MEMBERS)] + ["spare"]
    holders = [n for n in range(MEMBERS) if holds(n)]

    def node(method, n, action, **body):
        return call(made["node_key"], method, f"{path}/nodes/n{n:04}{action}", dict(body, boot="1"))

    def check_in(n):
        node("PUT", n, "", rack=racks[n], address=f"n{n}:1", memory=1 if n == SPARE else 1 << 40,
             checkpoints=saved if n != SPARE and holds(n) else [])

    began = cpu_seconds(server)
    stage("check in", check_in, [SPARE, *range(MEMBERS)])
    checked_in = cpu_seconds(server)
    readers = [*range(0, MEMBERS, 5), *[SPARE] * 200]
    told = stage("heartbeats", lambda n: node("POST", n, "/heartbeat"), readers)
    ended = cpu_seconds(server)

    entries = [orders.get("load", []) + orders["fetch"] for orders in told]
    for reader, mine in dict(zip(readers, entries)).items():
        nearest = sorted(holders, key=lambda n: (n != reader, racks[n] != racks[reader]))[:4]
        assert mine or (reader == SPARE and len(set(racks)) > 2)
        for entry in mine:
            assert entry["sources"] == [{"node": f"n{n:04}", "address": f"n{n}:1"} for n in nearest]
    stage("remove", lambda _: call(OPERATOR, "DELETE", path, expect=204))
    return checked_in - began, (ended - checked_in) / sum(map(len, entries))


if __name__ == "__main__":
    gc.disable()  # Scanning thousands of parsed orders would take longer than the server does.
    server = start()
    try:
        usual = costs(server, *FOUR_HOLDERS)
        for title, crowd in CROWDS.items():
            check_ins, heartbeats = (cost / base for cost, base in zip(costs(server, *crowd), usual))
            print(f"{title}: check-ins cost {check_ins:.1f} times as much as with four holders, "
                  f"and heartbeats {heartbeats:.1f}", flush=True)
            assert check_ins <= MOST_FOR_CHECK_INS and heartbeats <= MOST_FOR_HEARTBEATS
    finally:
        server.kill()
