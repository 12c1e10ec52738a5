#!/usr/bin/env python3
"""Starts 4,096 members from a checkpoint that they all list, in real time, each on a connection of
its own. It takes about four minutes, so the gate doesn't run it. From an empty folder:

    PROGRAM=…/tmp/main PORT=8080 …/slow/shared_file_system.py
"""
import asyncio
import gc
import json
import math
import os
import resource
import sys
import time
from collections import Counter

sys.path.insert(0, os.path.join(os.path.dirname(os.path.abspath(__file__)), "..", "test"))
from full_size import MEMBERS, OPERATOR, PER_RACK, call, stage, start

HEARTBEAT_SECONDS, LOAD_SECONDS, GIVE_UP_SECONDS = 5, 40, 150


class Member:
    def __init__(self, made, number, statuses):
        self.made, self.statuses = made, statuses
        self.name, self.rack = f"n{number:04}", number // PER_RACK

    async def connect(self):
        self.reader, self.writer = await asyncio.open_connection("127.0.0.1", os.environ["PORT"])

    async def send(self, method, action, **fields):
        body = json.dumps(dict(fields, boot="1"))
        while True:
            self.writer.write(
                f"{method} /simulations/{self.made['id']}/nodes/{self.name}{action} HTTP/1.1\r\n"
                f"host: 127.0.0.1\r\nauthorization: Bearer {self.made['node_key']}\r\n"
                f"content-type: application/json\r\ncontent-length: {len(body)}\r\n\r\n{body}".encode())
            head = (await self.reader.readuntil(b"\r\n\r\n")).lower()
            text = await self.reader.readexactly(int(head.split(b"content-length:")[1].split()[0]))
            status = int(head.split()[1])
            self.statuses[status] += 1
            if b"connection: close" in head:
                self.writer.close()
                await self.connect()
            if status != 503:
                assert status == 200, (self.name, action, status, text, self.statuses)
                return json.loads(text)
            await asyncio.sleep(1)

    async def join_and_load(self, saved):
        """Returns the order to load, once it has been told to run."""
        await self.connect()
        orders = await self.send("PUT", "", rack=f"r{self.rack}", address=f"{self.name}:1",
                                 memory=1 << 40, checkpoints=saved)
        load, loaded_at = None, math.inf
        while orders["order"] != "run":
            assert orders.get("arrangement", 1) == 1, ("a member was dropped", self.statuses)
            if orders["order"] == "load" and load is None:
                load, loaded_at = orders["load"], time.monotonic() + LOAD_SECONDS
            await asyncio.sleep(min(HEARTBEAT_SECONDS, loaded_at - time.monotonic()))
            if time.monotonic() < loaded_at:
                orders = await self.send("POST", "/heartbeat")
            else:
                orders, loaded_at = await self.send("POST", "/ack", arrangement=1), math.inf
        assert orders["arrangement"] == 1
        self.writer.close()
        return load


async def run(shape, holders):
    """Returns the seconds until every member had been told to run."""
    setup = {"name": "shared", "grid": [128, 128, 128, 256], "bytes_per_point": 1, "nodes": MEMBERS,
             "timeout_seconds": 30}
    [made] = stage("create", lambda _: call(OPERATOR, "POST", "/simulations", setup, 201))
    saved = [{"arrangement": 0, "step": 100, "shape": shape,
              "pieces": list(range(math.prod(shape)))}]
    statuses, began = Counter(), time.monotonic()
    members = [Member(made, number, statuses) for number in range(MEMBERS)]
    loads = await asyncio.wait_for(asyncio.gather(*(
        member.join_and_load(saved if number < holders else [])
        for number, member in enumerate(members))), GIVE_UP_SECONDS)
    seconds = time.monotonic() - began
    print(f"{holders} holders of {shape}: {seconds:.0f} s, replies {dict(statuses)}", flush=True)

    racks = {member.name: member.rack for member in members}
    for member, load in zip(members, loads):
        assert load
        for entry in load:
            names = [source["node"] for source in entry["sources"]]
            assert len(set(names)) == len(names) == 4
            if holders == MEMBERS:
                assert names[0] == member.name and {racks[name] for name in names} == {member.rack}
    stage("remove", lambda _: call(OPERATOR, "DELETE", f"/simulations/{made['id']}", expect=204))
    return seconds


if __name__ == "__main__":
    gc.disable()  # Scanning thousands of parsed orders would take longer than the server does.
    _, most_files = resource.getrlimit(resource.RLIMIT_NOFILE)
    resource.setrlimit(resource.RLIMIT_NOFILE, (most_files, most_files))
    server = start()
    try:
        with_four = asyncio.run(run([16, 1, 1, 1], holders=4))
        for shape in [16, 1, 1, 1], [1, 1, 1, 1], [2, 2, 2, 4]:
            assert asyncio.run(run(shape, holders=MEMBERS)) < with_four + 2 * HEARTBEAT_SECONDS
    finally:
        server.kill()
