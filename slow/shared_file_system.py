#!/usr/bin/env python3
"""Starts 4,096 members from a checkpoint that they all list, in real time, each on a connection of
its own. It takes about four minutes, so the gate doesn't run it. From an empty folder:

    PROGRAM=…/tmp/main PORT=8080 …/slow/shared_file_system.py
"""
import asyncio
import json
import math
import os
import resource
import sys
import time
from collections import Counter

sys.path.insert(0, os.path.join(os.path.dirname(os.path.abspath(__file__)), "..", "test"))
from helpers import LARGE_GRID, MEMBERS, PER_RACK, Server, Simulation, saved, stage

HEARTBEAT_SECONDS, LOAD_SECONDS, GIVE_UP_SECONDS = 5, 40, 150


class SeparateNodes(Simulation):
    """Each node has its own connection, tries again after a 503, and has its requests awaited."""

    def __init__(self):
        super().__init__(LARGE_GRID, MEMBERS, timeout_seconds=30)
        self.links, self.statuses = {}, Counter()

    async def node_request(self, method, name, path, body, expect):
        sent = json.dumps(body)
        while True:
            if name not in self.links:
                self.links[name] = await asyncio.open_connection("127.0.0.1", os.environ["PORT"])
            reader, writer = self.links[name]
            writer.write(
                f"{method} {path} HTTP/1.1\r\nhost: 127.0.0.1\r\nauthorization: Bearer {self.key}\r\n"
                f"content-type: application/json\r\ncontent-length: {len(sent)}\r\n\r\n{sent}".encode())
            head = (await reader.readuntil(b"\r\n\r\n")).lower()
            text = await reader.readexactly(int(head.split(b"content-length:")[1].split()[0]))
            status = int(head.split()[1])
            self.statuses[status] += 1
            if b"connection: close" in head:
                self.hang_up(name)
            if status != 503:
                assert status == expect, (path, status, text, self.statuses)
                return json.loads(text)
            await asyncio.sleep(1)

    def hang_up(self, name):
        if name in self.links:
            _, writer = self.links.pop(name)
            writer.close()


async def join_and_load(job, name, rack, listed):
    """Returns the member's order to load, once it has been told to run."""
    orders = await job.check_in(name, rack, checkpoints=listed)
    load, loaded_at = None, math.inf
    while orders["order"] != "run":
        assert orders.get("arrangement", 1) == 1, ("a member was dropped", job.statuses)
        if orders["order"] == "load" and load is None:
            load, loaded_at = orders["load"], time.monotonic() + LOAD_SECONDS
        await asyncio.sleep(min(HEARTBEAT_SECONDS, loaded_at - time.monotonic()))
        if time.monotonic() < loaded_at:
            orders = await job.heartbeat(name)
        else:
            orders, loaded_at = await job.ack(name, 1), math.inf
    assert orders["arrangement"] == 1
    job.hang_up(name)
    return load


async def run(shape, holders):
    """Returns the seconds until every member had been told to run."""
    job = SeparateNodes()
    listed = [saved(0, 100, shape, range(math.prod(shape)))]
    racks = {f"n{number:04}": f"r{number // PER_RACK}" for number in range(MEMBERS)}
    began = time.monotonic()
    loads = await asyncio.wait_for(asyncio.gather(*(
        join_and_load(job, name, racks[name], listed if number < holders else [])
        for number, name in enumerate(racks))), GIVE_UP_SECONDS)
    seconds = time.monotonic() - began
    print(f"{holders} holders of {shape}: {seconds:.0f} s, replies {dict(job.statuses)}", flush=True)

    for reader, load in zip(racks, loads):
        assert load
        for entry in load:
            names = [source["node"] for source in entry["sources"]]
            assert len(set(names)) == len(names) == 4
            if holders == MEMBERS:
                assert names[0] == reader and {racks[name] for name in names} == {racks[reader]}
    stage("remove", job.remove)
    return seconds


_, most_files = resource.getrlimit(resource.RLIMIT_NOFILE)
resource.setrlimit(resource.RLIMIT_NOFILE, (most_files, most_files))
with Server():
    with_four = asyncio.run(run([16, 1, 1, 1], holders=4))
    for shape in [16, 1, 1, 1], [1, 1, 1, 1], [2, 2, 2, 4]:
        assert asyncio.run(run(shape, holders=MEMBERS)) < with_four + 2 * HEARTBEAT_SECONDS
