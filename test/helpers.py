"""What the scripts share: starting the built server, timing their stages, and speaking for a
simulation's operator and nodes. This has no #! line, so it isn't run as a test."""
import gc
import http.client
import json
import os
import subprocess
import threading
import time
from concurrent.futures import ThreadPoolExecutor

OPERATOR = "a-token-that-is-only-for-tests"

# The most members that a simulation can have, a usual size of rack, and a grid for them.
MEMBERS, PER_RACK, LARGE_GRID = 4096, 32, [128, 128, 128, 256]

local = threading.local()


class Server:
    """Runs the built server for as long as a `with` block does."""

    def __enter__(self):
        gc.disable()  # Scanning thousands of parsed orders would take longer than the server does.
        self.start()
        return self

    def __exit__(self, *_):
        self.kill()

    def start(self):
        env = dict(os.environ, OPERATOR_TOKENS=f"olga:{OPERATOR}")
        with open("server.log", "a") as log:
            self.process = subprocess.Popen([env["PROGRAM"]], env=env, stdout=subprocess.PIPE,
                                            stderr=log)
        assert self.process.stdout.readline(), "the server didn't start"

    def kill(self):
        self.process.kill()
        self.process.wait()


def call(token, method, path, body=None, expect=200):
    if not hasattr(local, "link"):
        local.link = http.client.HTTPConnection("127.0.0.1", int(os.environ["PORT"]), timeout=60)
    headers = {"authorization": f"Bearer {token}", "content-type": "application/json"}
    local.link.request(method, path, None if body is None else json.dumps(body), headers)
    reply = local.link.getresponse()
    text = reply.read()
    assert reply.status == expect, (method, path, reply.status, text[:300])
    return json.loads(text) if text else None


def stage_each(title, action, items):
    """Calls `action` on 16 items at a time, on new connections, and prints how long that took."""
    began = time.monotonic()
    with ThreadPoolExecutor(16) as pool:
        results = list(pool.map(action, items))
    print(f"{title}: {time.monotonic() - began:.2f} s", flush=True)
    return results


def stage(title, action):
    """The same, for one call with no argument."""
    return stage_each(title, lambda _: action(), [None])[0]


def saved(arrangement, step, shape, pieces):
    """An entry in a node's list of checkpoints."""
    return {"arrangement": arrangement, "step": step, "shape": shape, "pieces": list(pieces)}


class Simulation:
    """A new simulation. Each method makes one request, checks its status and returns its body."""

    def __init__(self, grid, nodes, **options):
        setup = {"name": "quarks", "grid": grid, "bytes_per_point": 1, "nodes": nodes,
                 "timeout_seconds": 3600, **options}
        made = stage("create", lambda: call(OPERATOR, "POST", "/simulations", setup, 201))
        self.path, self.key = f"/simulations/{made['id']}", made["node_key"]

    def status(self):
        return call(OPERATOR, "GET", self.path)

    def arrange(self):
        return call(OPERATOR, "POST", f"{self.path}/arrange", {})

    def remove(self):
        call(OPERATOR, "DELETE", self.path, expect=204)

    def drop(self, name, boot=None, expect=204, token=None):
        query = "" if boot is None else f"?boot={boot}"
        call(token or self.key, "DELETE", f"{self.path}/nodes/{name}{query}", expect=expect)

    def check_in(self, name, rack, **fields):
        usual = {"rack": rack, "address": f"{name}:7000", "memory": 1 << 40}
        return self.send("PUT", name, "", **{**usual, **fields})

    def heartbeat(self, name):
        return self.send("POST", name, "/heartbeat")

    def ack(self, name, arrangement):
        return self.send("POST", name, "/ack", arrangement=arrangement)

    def report(self, name, checkpoints, **fields):
        return self.send("PUT", name, "/checkpoints", checkpoints=checkpoints, **fields)

    def send(self, method, name, action, expect=200, **fields):
        body = {"boot": "1", **fields}
        return self.node_request(method, name, f"{self.path}/nodes/{name}{action}", body, expect)

    def node_request(self, method, _name, path, body, expect):
        """A script whose nodes have their own connections replaces this."""
        return call(self.key, method, path, body, expect)


class Cluster(Simulation):
    """A simulation that's running arrangement 1. `disks` has each node's pieces of each step."""

    def __init__(self, grid, members, per_rack, **options):
        super().__init__(grid, members, **options)
        self.racks = {f"n{number:04}": f"r{number // per_rack}" for number in range(members)}
        self.disks = {name: {} for name in self.racks}
        self.in_turn(f"check in {members}", self.check_in_with_disk)
        told = self.in_turn("acknowledge", lambda name: self.ack(name, 1))
        self.shape = told["n0000"]["shape"]
        self.blocks = {name: orders["block"] for name, orders in told.items()}

    def in_turn(self, title, action, names=None):
        """A stage that acts for one node after another, and returns the results by name."""
        return stage(title, lambda: {name: action(name) for name in names or self.racks})

    def listed(self, name):
        return [saved(1, step, self.shape, pieces) for step, pieces in self.disks[name].items()]

    def check_in_with_disk(self, name, **fields):
        return self.check_in(name, self.racks[name], checkpoints=self.listed(name), **fields)

    def report_disk(self, name):
        return self.report(name, self.listed(name))

    def heartbeats(self):
        return self.in_turn("heartbeats", self.heartbeat)


def steps_to_discard(orders):
    return [entry["step"] for entry in orders["discard"]]
