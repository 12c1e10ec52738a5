#!/usr/bin/env python3
"""Checks that orders name the nearest sources, and that check-ins and heartbeats cost the built
server little more, however many of 4,096 members hold the pieces, and wherever they are. It
compares the server's CPU time, which other work on the machine disturbs less than the clock."""
import os

from helpers import LARGE_GRID, MEMBERS, Server, Simulation, saved, stage, stage_each

PIECES = 16
SPARE = MEMBERS  # It holds nothing, in a rack of its own, so it may have to fetch.

# The most that a crowd may cost, as a multiple of the cost with four holders. A check-in that has
# pieces to save costs two or three times as much as one that has none, whoever else holds them.
MOST_FOR_CHECK_INS, MOST_FOR_HEARTBEATS = 10, 4

# Each gives a member's rack, and whether it holds the pieces, by its number.
FOUR_HOLDERS = (lambda n: n // 32, lambda n: n < 4)
CROWDS = {
    "all, in racks of 32": (lambda n: n // 32, lambda n: True),
    "all, in one rack": (lambda n: 0, lambda n: True),
    "all, each in its own rack": (lambda n: n, lambda n: True),
    "the last 64 of one rack": (lambda n: 0, lambda n: n >= MEMBERS - 64),
    "one of two racks, whose names alternate": (lambda n: n % 2, lambda n: n % 2 == 0),
}


def cpu_seconds(server):
    with open(f"/proc/{server.process.pid}/stat") as stat:
        fields = stat.read().rsplit(")", 1)[1].split()
    return (int(fields[11]) + int(fields[12])) / os.sysconf("SC_CLK_TCK")


def costs(server, rack_of, holds):
    """Returns the CPU time of all the check-ins, and that of heartbeats for each piece they name."""
    job = Simulation(LARGE_GRID, MEMBERS, copies=2)
    listed = [saved(0, 100, [PIECES, 1, 1, 1], range(PIECES))]
    racks = [f"r{rack_of(n)}" for n in range(MEMBERS)] + ["spare"]
    holders = [n for n in range(MEMBERS) if holds(n)]

    def check_in(n):
        job.check_in(f"n{n:04}", racks[n], memory=1 if n == SPARE else 1 << 40,
                     checkpoints=listed if n != SPARE and holds(n) else [])

    began = cpu_seconds(server)
    stage_each("check in", check_in, [SPARE, *range(MEMBERS)])
    checked_in = cpu_seconds(server)
    readers = [*range(0, MEMBERS, 5), *[SPARE] * 200]
    told = stage_each("heartbeats", lambda n: job.heartbeat(f"n{n:04}"), readers)
    ended = cpu_seconds(server)

    entries = [orders.get("load", []) + orders["fetch"] for orders in told]
    for reader, mine in dict(zip(readers, entries)).items():
        nearest = sorted(holders, key=lambda n: (n != reader, racks[n] != racks[reader]))[:4]
        assert mine or (reader == SPARE and len(set(racks)) > 2)
        for entry in mine:
            assert entry["sources"] == [{"node": f"n{n:04}", "address": f"n{n:04}:7000"}
                                        for n in nearest]
    stage("remove", job.remove)
    return checked_in - began, (ended - checked_in) / sum(map(len, entries))


with Server() as running:
    usual = costs(running, *FOUR_HOLDERS)
    for title, crowd in CROWDS.items():
        check_ins, heartbeats = (cost / base for cost, base in zip(costs(running, *crowd), usual))
        print(f"{title}: check-ins cost {check_ins:.1f} times as much as with four holders, "
              f"and heartbeats {heartbeats:.1f}", flush=True)
        assert check_ins <= MOST_FOR_CHECK_INS and heartbeats <= MOST_FOR_HEARTBEATS
