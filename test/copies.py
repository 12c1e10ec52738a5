#!/usr/bin/env python3
"""Has 128 members, and then 4,096, copy and discard checkpoints on the built server. It prints how
long each stage took."""
import random
from collections import Counter

from helpers import LARGE_GRID, MEMBERS, PER_RACK, Cluster, Server, stage, steps_to_discard


def pieces_to_fetch(orders):
    return [entry["piece"] for entry in orders["fetch"]]


def all_fetches(job):
    return {name: pieces_to_fetch(orders) for name, orders in job.heartbeats().items()}


def coverage(job):
    shown = stage("status", job.status)
    return [(each["holders"], each["racks"], each["safe"]) for each in shown["checkpoints"]]


def gain(job, name, step, pieces):
    job.disks[name].setdefault(step, []).extend(pieces)
    return job.report_disk(name)


def save(job, step):
    job.in_turn(f"list step {step}", lambda name: gain(job, name, step, [job.blocks[name]]))


def lose_rack(job, rack, step):
    """Checks that the restart is from `step`, and that just the lost copies are fetched."""
    names = [name for name in job.racks if job.racks[name] == rack]
    job.in_turn("lose a rack", job.drop, names)
    for name in names:
        del job.racks[name]
    shown = stage("status", job.status)
    assert shown["arrangement"]["restart"]["step"] == step
    told = job.in_turn("read the new fetches", job.heartbeat, shown["fetching"])
    assert (sorted(piece for orders in told.values() for piece in pieces_to_fetch(orders))
            == sorted(piece for name in names for piece in job.disks[name][step]))


def eight_racks(lost):
    job = Cluster([48, 48, 48, 96], members=128, per_rack=16, copies=2, keep=1)
    save(job, 100)
    left = all_fetches(job)
    turns = [(name, piece) for name, pieces in left.items() for piece in pieces]
    assert len(turns) == 128 and max(map(len, left.values())) <= 2
    random.Random(lost).shuffle(turns)
    for name, piece in turns:
        assert pieces_to_fetch(job.heartbeat(name)) == left[name]
        left[name].remove(piece)
        assert pieces_to_fetch(gain(job, name, 100, [piece])) == left[name]
    assert coverage(job) == [(2, 2, True)]
    lose_rack(job, f"r{lost}", 100)


def full_size():
    job = Cluster(LARGE_GRID, MEMBERS, PER_RACK, copies=3, keep=1)
    for step in (100, 200):
        save(job, step)
        fetches = all_fetches(job)
        assert (Counter(piece for pieces in fetches.values() for piece in pieces)
                == dict.fromkeys(range(MEMBERS), 2))
        assert max(map(len, fetches.values())) <= 3
        job.in_turn("list the copies", lambda name: gain(job, name, step, fetches[name]))
        assert coverage(job)[0] == (3, 3, True)

    for name, orders in job.heartbeats().items():
        assert orders["fetch"] == [] and steps_to_discard(orders) == [100]
        del job.disks[name][100]
    job.in_turn("discard", job.report_disk)
    assert coverage(job) == [(3, 3, True)]
    lose_rack(job, "r5", 200)


with Server():
    for number in range(8):
        eight_racks(number)
    full_size()
