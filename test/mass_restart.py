#!/usr/bin/env python3
"""Restarts 4,096 members together on the built server, within one pause, which has to make just one
arrangement. It prints how long each stage took."""
import os
import time

from helpers import LARGE_GRID, MEMBERS, PER_RACK, Server, Simulation, saved, stage, stage_each

GATHER_SECONDS = int(os.environ.get("GATHER_SECONDS", 30))


def restart_together():
    job = Simulation(LARGE_GRID, MEMBERS, gather_seconds=GATHER_SECONDS)

    def check_in(name, boot, listed=()):
        return job.check_in(name, f"r{int(name) // PER_RACK}", boot=boot, checkpoints=listed)

    def node_map():
        while "arrangement" not in (shown := job.status()):
            assert shown["simulation"]["reason"] == "gathering"
            assert time.monotonic() < began + GATHER_SECONDS + 30, "the pause didn't end"
            time.sleep(0.1)
        return shown["arrangement"]

    def pieces(block):
        return [saved(1, 100, first["shape"], [block, block ^ 1])]

    stage_each("check in", lambda number: check_in(str(number), "1"), range(MEMBERS))
    stage("skip the first pause", job.arrange)
    first = stage("show the map", node_map)
    names = [member["node"] for member in first["members"]]
    stage_each("acknowledge", lambda name: job.ack(name, 1), names)
    stage_each("report checkpoints", lambda block: job.report(names[block], pieces(block)),
               range(MEMBERS))

    began = time.monotonic()
    told = stage_each("all restart", lambda block: check_in(names[block], "2", pieces(block)),
                      range(MEMBERS))
    assert all(orders == {"order": "wait", "reason": "gathering"} for orders in told)
    second = stage("the rest of the pause", node_map)
    assert time.monotonic() >= began + GATHER_SECONDS
    assert (second["number"], second["restart"]["step"]) == (2, 100)
    assert second["members"] == [dict(member, boot="2") for member in first["members"]]


with Server():
    restart_together()
