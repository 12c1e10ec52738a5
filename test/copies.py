#!/usr/bin/env python3
"""Has 128 members, and then 4,096, copy and discard checkpoints on the built server. It prints how
long each stage took."""
import gc
import random
from collections import Counter

from full_size import OPERATOR, call, stage, start


class Job:
    """A running simulation. Each stage's requests are sent one after another."""

    def __init__(self, grid, members, per_rack, copies, keep=1):
        setup = {"name": "copies", "grid": grid, "bytes_per_point": 1, "nodes": members,
                 "timeout_seconds": 3600, "copies": copies, "keep": keep}
        [made] = stage("create", lambda _: call(OPERATOR, "POST", "/simulations", setup, 201))
        self.path, self.key = f"/simulations/{made['id']}", made["node_key"]
        self.racks = {f"n{number:04}": f"r{number // per_rack}" for number in range(members)}
        self.disks = {name: {} for name in self.racks}
        self.each(f"check in {members}", self.check_in)
        told = self.each("acknowledge", lambda name: self.node("POST", name, "/ack", arrangement=1))
        self.shape = told["n0000"]["shape"]
        self.blocks = {name: orders["block"] for name, orders in told.items()}

    def each(self, title, action, names=None):
        return stage(title, lambda _: {name: action(name) for name in names or self.racks})[0]

    def node(self, method, name, action, **body):
        return call(self.key, method, f"{self.path}/nodes/{name}{action}", dict(body, boot="1"))

    def listed(self, name):
        return [{"arrangement": 1, "step": step, "shape": self.shape, "pieces": pieces}
                for step, pieces in self.disks[name].items()]

    def check_in(self, name, **more):
        return self.node("PUT", name, "", rack=self.racks[name], address=f"{name}:1",
                         memory=1 << 40, checkpoints=self.listed(name), **more)

    def send_list(self, name):
        return self.node("PUT", name, "/checkpoints", checkpoints=self.listed(name))

    def gain(self, name, step, pieces):
        self.disks[name].setdefault(step, []).extend(pieces)
        return self.send_list(name)

    def save(self, step):
        self.each(f"list step {step}", lambda name: self.gain(name, step, [self.blocks[name]]))

    def heartbeats(self):
        return self.each("heartbeats", lambda name: self.node("POST", name, "/heartbeat"))

    def fetches(self):
        return {name: pieces_to_fetch(orders) for name, orders in self.heartbeats().items()}

    def coverage(self):
        [shown] = stage("status", lambda _: call(OPERATOR, "GET", self.path))
        return [(each["holders"], each["racks"], each["safe"]) for each in shown["checkpoints"]]

    def lose_rack(self, rack, step):
        names = [name for name in self.racks if self.racks[name] == rack]
        self.each("lose a rack", lambda name: call(
            self.key, "DELETE", f"{self.path}/nodes/{name}", expect=204), names)
        for name in names:
            del self.racks[name]
        [shown] = stage("status", lambda _: call(OPERATOR, "GET", self.path))
        assert shown["arrangement"]["restart"]["step"] == step
        fetches = self.each("read the new fetches", lambda name: pieces_to_fetch(
            self.node("POST", name, "/heartbeat")), shown["fetching"])
        assert (sorted(piece for pieces in fetches.values() for piece in pieces)
                == sorted(piece for name in names for piece in self.disks[name][step]))


def pieces_to_fetch(orders):
    return [entry["piece"] for entry in orders["fetch"]]


def steps_to_discard(orders):
    return [entry["step"] for entry in orders["discard"]]


def eight_racks(lost):
    job = Job([48, 48, 48, 96], members=128, per_rack=16, copies=2)
    job.save(100)
    left = job.fetches()
    turns = [(name, piece) for name, pieces in left.items() for piece in pieces]
    assert len(turns) == 128 and max(map(len, left.values())) <= 2
    random.Random(lost).shuffle(turns)
    for name, piece in turns:
        assert pieces_to_fetch(job.node("POST", name, "/heartbeat")) == left[name]
        left[name].remove(piece)
        assert pieces_to_fetch(job.gain(name, 100, [piece])) == left[name]
    assert job.coverage() == [(2, 2, True)]
    job.lose_rack(f"r{lost}", 100)


def full_size():
    job = Job([128, 128, 128, 256], members=4096, per_rack=32, copies=3)
    for step in (100, 200):
        job.save(step)
        fetches = job.fetches()
        assert (Counter(piece for pieces in fetches.values() for piece in pieces)
                == dict.fromkeys(range(4096), 2))
        assert max(map(len, fetches.values())) <= 3
        job.each("list the copies", lambda name: job.gain(name, step, fetches[name]))
        assert job.coverage()[0] == (3, 3, True)

    for name, orders in job.heartbeats().items():
        assert orders["fetch"] == [] and steps_to_discard(orders) == [100]
        del job.disks[name][100]
    job.each("discard", job.send_list)
    assert job.coverage() == [(3, 3, True)]
    job.lose_rack("r5", 200)


if __name__ == "__main__":
    gc.disable()  # Scanning thousands of parsed orders would take longer than the server does.
    server = start()
    try:
        for number in range(8):
            eight_racks(number)
        full_size()
    finally:
        server.kill()
