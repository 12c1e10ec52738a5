#!/usr/bin/env python3
"""Gives nodes a `max_checkpoints` on the built server, with the largest lists that it allows. It
prints how long each stage took."""
import gc

from copies import Job, steps_to_discard
from full_size import stage, start


def most_members():
    """4,096 members list as many copies as are allowed, as each checks in again with a limit."""
    job = Job([128, 128, 128, 256], members=4096, per_rack=32, copies=1, keep=8)
    for name, block in job.blocks.items():
        job.disks[name] = {step: [block] for step in range(32)}
    job.each("set limits", lambda name: job.check_in(name, max_checkpoints=2))
    for orders in job.heartbeats().values():
        assert (orders["order"], orders["arrangement"]) == ("run", 1)
        assert steps_to_discard(orders) == list(range(30))


def longest_list():
    """One node lists as many checkpoints and copies as are allowed."""
    job = Job([48, 48, 48, 96], members=128, per_rack=16, copies=1, keep=8)
    job.disks["n0000"] = {step: list(range(128)) for step in range(1024)}
    for limit, left in ((1, 1), (1024, 8)):
        stage(f"set a limit of {limit}", lambda _: job.check_in("n0000", max_checkpoints=limit))
        [orders] = stage("heartbeat", lambda _: job.node("POST", "n0000", "/heartbeat"))
        assert steps_to_discard(orders) == list(range(1024 - left))


if __name__ == "__main__":
    gc.disable()  # Scanning thousands of parsed orders would take longer than the server does.
    server = start()
    try:
        most_members()
        longest_list()
    finally:
        server.kill()
