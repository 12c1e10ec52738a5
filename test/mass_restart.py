#!/usr/bin/env python3
"""Restarts 4,096 members together on the built server, within one pause, which has to make just one
arrangement. It prints how long each stage took."""
import os
import time

from full_size import MEMBERS, OPERATOR, PER_RACK, call, stage, start

GATHER_SECONDS = int(os.environ.get("GATHER_SECONDS", 30))


def restart_together():
    setup = {"name": "mass restart", "grid": [128, 128, 128, 256], "bytes_per_point": 1,
             "nodes": MEMBERS, "timeout_seconds": 3600, "gather_seconds": GATHER_SECONDS}
    [made] = stage("create", lambda _: call(OPERATOR, "POST", "/simulations", setup, 201))
    path = f"/simulations/{made['id']}"

    def node(method, name, action, **body):
        return call(made["node_key"], method, f"{path}/nodes/{name}{action}", body)

    def check_in(name, boot, saved=()):
        return node("PUT", name, "", boot=boot, rack=f"r{int(name) // PER_RACK}",
                    address=f"n{name}:7000", memory=1 << 40, checkpoints=saved)

    def node_map(_):
        while "arrangement" not in (shown := call(OPERATOR, "GET", path)):
            assert shown["simulation"]["reason"] == "gathering"
            assert time.monotonic() < began + GATHER_SECONDS + 30, "the pause didn't end"
            time.sleep(0.1)
        return shown["arrangement"]

    def pieces(block):
        return [{"arrangement": 1, "step": 100, "shape": first["shape"],
                 "pieces": [block, block ^ 1]}]

    stage("check in", lambda number: check_in(str(number), "1"), range(MEMBERS))
    stage("skip the first pause", lambda _: call(OPERATOR, "POST", f"{path}/arrange", {}))
    [first] = stage("show the map", node_map)
    names = [member["node"] for member in first["members"]]
    stage("acknowledge", lambda name: node("POST", name, "/ack", boot="1", arrangement=1), names)
    stage("report checkpoints", lambda block: node("PUT", names[block], "/checkpoints", boot="1",
                                                   checkpoints=pieces(block)), range(MEMBERS))

    began = time.monotonic()
    told = stage("all restart", lambda block: check_in(names[block], "2", pieces(block)),
                 range(MEMBERS))
    assert all(orders == {"order": "wait", "reason": "gathering"} for orders in told)
    [second] = stage("the rest of the pause", node_map)
    assert time.monotonic() >= began + GATHER_SECONDS
    assert (second["number"], second["restart"]["step"]) == (2, 100)
    assert second["members"] == [dict(member, boot="2") for member in first["members"]]


server = start()
try:
    restart_together()
finally:
    server.kill()
