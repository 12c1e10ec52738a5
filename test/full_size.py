#!/usr/bin/env python3
"""Takes the built server through a run at its limits, on real sockets and files: 4,096 members,
4,096 spares and 131,072 copies of pieces. It prints how long each stage took."""
from helpers import MEMBERS, PER_RACK, Server, Simulation, saved, stage, stage_each

NODES, CHECKPOINTS = 8192, 16


def check_neighbors(orders):
    for name, mine in orders.items():
        for way, neighbor in enumerate(mine["neighbors"]):
            assert orders[neighbor["node"]]["neighbors"][way ^ 1]["node"] == name


def points(region):
    x, y, z, t = region["size"]
    return x * y * z * t


def run_at_the_limits(server):
    # This grid can be cut in thousands of ways.
    job = Simulation([15120, 15120, 10080, 16384], MEMBERS, bytes_per_point=8)

    def check_in(number, expect=200):
        return job.check_in(f"n{number:04}", f"r{number // PER_RACK}", memory=1 << 60, expect=expect)

    def members():
        shown = stage("show the map", job.status)
        return [member["node"] for member in shown["arrangement"]["members"]]

    stage_each("check in", check_in, range(NODES))
    stage("refuse one more", lambda: check_in(NODES, expect=409))
    names = members()
    assert len(set(names)) == MEMBERS
    stage_each("acknowledge", lambda name: job.ack(name, 1), names)
    orders = stage_each("heartbeats", job.heartbeat, names)
    assert all(mine["order"] == "run" for mine in orders)
    check_neighbors(dict(zip(names, orders)))
    shape = orders[0]["shape"]

    # Each member keeps its own pieces and a buddy's. The last two have lost all but step 0.
    def report(block):
        steps = range(1 if block >= MEMBERS - 2 else CHECKPOINTS)
        listed = [saved(1, step, shape, [block, block ^ 1]) for step in steps]
        return job.report(names[block], listed, sequence=1)

    stage_each("report checkpoints", report, range(MEMBERS))
    stage("refuse a late failure", lambda: job.drop(names[0], boot="old", expect=409))
    stage("substitute", lambda: job.drop(names[0], boot="1"))

    server.kill()
    stage("start after a kill", server.start)
    repaired = members()
    assert repaired[0] != names[0] and repaired[1:] == names[1:]
    told = stage_each("acknowledge the substitute", lambda name: job.ack(name, 2), repaired)
    assert told[0]["restart"]["step"] == 0 and any(mine["order"] == "run" for mine in told)
    assert [source["node"] for source in told[0]["load"][0]["sources"]] == [names[1]]

    spares = sorted({f"n{number:04}" for number in range(NODES)} - {names[0], *repaired})
    stage_each("spares leave", job.drop, spares)
    stage("shrink", lambda: job.drop(repaired[0]))
    names = members()
    assert 3900 < len(names) < MEMBERS
    orders = stage_each("fetch loads", job.heartbeat, names)
    check_neighbors(dict(zip(names, orders)))
    for mine in orders:
        assert sum(points(load["needed"]) for load in mine["load"]) == points(mine["region"])

    # One file server replaces every member's pieces with as many as the limit allows.
    def hold(name, steps, expect=200):
        return job.report(name, [saved(2, step, shape, range(MEMBERS)) for step in steps],
                          expect=expect)

    stage_each("erase", lambda name: hold(name, []), repaired[1:])
    stage("file server reports", lambda: hold(names[0], range(32)))
    stage("file server replaces all", lambda: hold(names[0], range(32, 64)))
    stage("refuse too many pieces", lambda: hold(names[0], range(33), expect=409))
    mine = stage("fetch a load", lambda: job.heartbeat(names[1]))
    assert mine["restart"]["step"] == 63

    stage("remove", job.remove)
    server.process.terminate()
    assert server.process.wait(30) == 0


with Server() as running:
    run_at_the_limits(running)
