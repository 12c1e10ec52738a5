#!/usr/bin/env python3
"""Has a file server with the longest name and rack list as many copies as are allowed, on the built
server, since each copy's index entries repeat both. It prints how long each stage took."""
import time

from full_size import OPERATOR, call, stage, start

NAME = "n" * 255


def saved(steps, arrangement=0):
    return [{"arrangement": arrangement, "step": step, "shape": [8, 8, 8, 8],
             "pieces": list(range(4096))} for step in steps]


def file_server(timeout_seconds):
    """Returns the simulation's path, and a function that checks its file server in."""
    setup = {"name": "long", "grid": [8, 8, 8, 8], "bytes_per_point": 1, "nodes": 1, "copies": 3,
             "timeout_seconds": timeout_seconds}
    [made] = stage("create", lambda _: call(OPERATOR, "POST", "/simulations", setup, 201))
    path = f"/simulations/{made['id']}"

    def check_in(title, rack, listed, expect=200):
        body = {"boot": "1", "rack": rack * 255, "address": "a" * 255, "memory": 1,
                "checkpoints": listed}
        stage(title, lambda _: call(made["node_key"], "PUT", f"{path}/nodes/{NAME}", body, expect))

    check_in("check in", "r", saved(range(32)))
    return path, check_in


def replace_and_remove():
    path, check_in = file_server(3600)
    check_in("move, and replace every piece", "s", saved(range(32, 64)))
    check_in("refuse", "r", saved(range(31)) + saved([0], arrangement=7), expect=400)
    stage("drop", lambda _: call(OPERATOR, "DELETE", f"{path}/nodes/{NAME}", expect=204))
    check_in("check in again", "r", saved(range(32)))
    stage("remove", lambda _: call(OPERATOR, "DELETE", path, expect=204))


def time_out(_):
    path, _ = file_server(20)
    deadline = time.monotonic() + 90
    while call(OPERATOR, "GET", path)["spares"]:
        assert time.monotonic() < deadline, "it wasn't dropped"
        time.sleep(2)


if __name__ == "__main__":
    server = start()
    try:
        replace_and_remove()
        stage("time out", time_out)
    finally:
        server.kill()
