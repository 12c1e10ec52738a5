#!/usr/bin/env python3
"""Gives nodes a `max_checkpoints` on the built server, with the largest lists that it allows. It
prints how long each stage took."""
from helpers import LARGE_GRID, MEMBERS, PER_RACK, Cluster, Server, stage, steps_to_discard


def most_members():
    """4,096 members list as many copies as are allowed, as each checks in again with a limit."""
    job = Cluster(LARGE_GRID, MEMBERS, PER_RACK, copies=1, keep=8)
    for name, block in job.blocks.items():
        job.disks[name] = {step: [block] for step in range(32)}
    job.in_turn("set limits", lambda name: job.check_in_with_disk(name, max_checkpoints=2))
    for orders in job.heartbeats().values():
        assert (orders["order"], orders["arrangement"]) == ("run", 1)
        assert steps_to_discard(orders) == list(range(30))


def longest_list():
    """One node lists as many checkpoints and copies as are allowed."""
    job = Cluster([48, 48, 48, 96], members=128, per_rack=16, copies=1, keep=8)
    job.disks["n0000"] = {step: list(range(128)) for step in range(1024)}
    for limit, left in ((1, 1), (1024, 8)):
        stage(f"set a limit of {limit}",
              lambda: job.check_in_with_disk("n0000", max_checkpoints=limit))
        orders = stage("heartbeat", lambda: job.heartbeat("n0000"))
        assert steps_to_discard(orders) == list(range(1024 - left))


with Server():
    most_members()
    longest_list()
