#!/usr/bin/env python3
"""Takes the built server through a run at its limits, on real sockets and files: 4,096 members,
4,096 spares and 131,072 copies of pieces. It prints how long each stage took."""
import http.client
import json
import os
import subprocess
import threading
import time
from concurrent.futures import ThreadPoolExecutor

OPERATOR = "a-token-that-is-only-for-tests"
MEMBERS, NODES, PER_RACK, CHECKPOINTS = 4096, 8192, 32, 16
local = threading.local()


def start():
    env = dict(os.environ, OPERATOR_TOKENS=f"olga:{OPERATOR}")
    with open("server.log", "a") as log:
        server = subprocess.Popen([env["PROGRAM"]], env=env, stdout=subprocess.PIPE, stderr=log)
    assert server.stdout.readline(), "the server didn't start"
    return server


def call(token, method, path, body=None, expect=200):
    if not hasattr(local, "link"):
        local.link = http.client.HTTPConnection("127.0.0.1", int(os.environ["PORT"]), timeout=60)
    headers = {"authorization": f"Bearer {token}", "content-type": "application/json"}
    local.link.request(method, path, None if body is None else json.dumps(body), headers)
    reply = local.link.getresponse()
    text = reply.read()
    assert reply.status == expect, (method, path, reply.status, text[:300])
    return json.loads(text) if text else None


def stage(title, action, items=(None,)):
    began = time.monotonic()
    with ThreadPoolExecutor(16) as pool:
        results = list(pool.map(action, items))
    print(f"{title}: {time.monotonic() - began:.2f} s", flush=True)
    return results


def check_neighbors(orders):
    for name, mine in orders.items():
        for way, neighbor in enumerate(mine["neighbors"]):
            assert orders[neighbor["node"]]["neighbors"][way ^ 1]["node"] == name


def main():
    server = start()
    try:
        # This grid can be cut in thousands of ways.
        setup = {"name": "full size", "grid": [15120, 15120, 10080, 16384], "bytes_per_point": 8,
                 "nodes": MEMBERS, "timeout_seconds": 3600}
        [made] = stage("create", lambda _: call(OPERATOR, "POST", "/simulations", setup, 201))
        path = f"/simulations/{made['id']}"

        def node(method, name, action="", expect=200, **fields):
            body = dict(fields, boot="first") if method in ("PUT", "POST") else None
            return call(made["node_key"], method, f"{path}/nodes/{name}{action}", body, expect)

        def check_in(number, expect=200):
            return node("PUT", f"n{number:04}", expect=expect, rack=f"r{number // PER_RACK}",
                        address=f"n{number:04}:7000", memory=1 << 60)

        def members():
            [shown] = stage("show the map", lambda _: call(OPERATOR, "GET", path))
            return [member["node"] for member in shown["arrangement"]["members"]]

        stage("check in", check_in, range(NODES))
        stage("refuse one more", lambda _: check_in(NODES, expect=409))
        names = members()
        assert len(set(names)) == MEMBERS
        stage("acknowledge", lambda name: node("POST", name, "/ack", arrangement=1), names)
        orders = stage("heartbeats", lambda name: node("POST", name, "/heartbeat"), names)
        assert all(mine["order"] == "run" for mine in orders)
        check_neighbors(dict(zip(names, orders)))
        shape = orders[0]["shape"]

        # Each member keeps its own pieces and a buddy's. The last two have lost all but step 0.
        def report(block):
            steps = range(1 if block >= MEMBERS - 2 else CHECKPOINTS)
            saved = [{"arrangement": 1, "step": step, "shape": shape,
                      "pieces": [block, block ^ 1]} for step in steps]
            return node("PUT", names[block], "/checkpoints", checkpoints=saved, sequence=1)

        stage("report checkpoints", report, range(MEMBERS))
        stage("refuse a late failure", lambda _: node("DELETE", names[0], "?boot=old", expect=409))
        stage("substitute", lambda _: node("DELETE", names[0], "?boot=first", expect=204))

        server.kill()
        server.wait()
        [server] = stage("start after a kill", lambda _: start())
        repaired = members()
        assert repaired[0] != names[0] and repaired[1:] == names[1:]
        told = stage("acknowledge the substitute",
                     lambda name: node("POST", name, "/ack", arrangement=2), repaired)
        assert told[0]["restart"]["step"] == 0 and any(mine["order"] == "run" for mine in told)
        assert [source["node"] for source in told[0]["load"][0]["sources"]] == [names[1]]

        spares = sorted({f"n{number:04}" for number in range(NODES)} - {names[0], *repaired})
        stage("spares leave", lambda name: node("DELETE", name, expect=204), spares)
        stage("shrink", lambda _: node("DELETE", repaired[0], expect=204))
        names = members()
        assert 3900 < len(names) < MEMBERS
        orders = stage("fetch loads", lambda name: node("POST", name, "/heartbeat"), names)
        check_neighbors(dict(zip(names, orders)))

        def points(region):
            x, y, z, t = region["size"]
            return x * y * z * t

        for mine in orders:
            assert sum(points(load["needed"]) for load in mine["load"]) == points(mine["region"])

        # One file server replaces every member's pieces with as many as the limit allows.
        def hold(name, steps, expect=200):
            saved = [{"arrangement": 2, "step": step, "shape": shape, "pieces": list(range(MEMBERS))}
                     for step in steps]
            return node("PUT", name, "/checkpoints", expect, checkpoints=saved)

        stage("erase", lambda name: hold(name, []), repaired[1:])
        stage("file server reports", lambda _: hold(names[0], range(32)))
        stage("file server replaces all", lambda _: hold(names[0], range(32, 64)))
        stage("refuse too many pieces", lambda _: hold(names[0], range(33), expect=409))
        [mine] = stage("fetch a load", lambda _: node("POST", names[1], "/heartbeat"))
        assert mine["restart"]["step"] == 63

        stage("remove", lambda _: call(OPERATOR, "DELETE", path, expect=204))
        server.terminate()
        assert server.wait(30) == 0
    finally:
        server.kill()


if __name__ == "__main__":
    main()
