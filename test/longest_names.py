#!/usr/bin/env python3
"""Has a file server with the longest name and rack list as many copies as are allowed, on the built
server, since each copy's index entries repeat both. It prints how long each stage took."""
import time

from helpers import OPERATOR, Server, Simulation, saved, stage

NAME, GRID = "n" * 255, [8, 8, 8, 8]


def whole_steps(steps, arrangement=0):
    return [saved(arrangement, step, GRID, range(4096)) for step in steps]


def check_in(title, job, rack, listed, expect=200):
    stage(title, lambda: job.check_in(NAME, rack * 255, address="a" * 255, memory=1,
                                      checkpoints=listed, expect=expect))


def with_file_server(**options):
    job = Simulation(GRID, nodes=1, copies=3, **options)
    check_in("check in", job, "r", whole_steps(range(32)))
    return job


def replace_and_remove():
    job = with_file_server()
    check_in("move, and replace every piece", job, "s", whole_steps(range(32, 64)))
    check_in("refuse", job, "r", whole_steps(range(31)) + whole_steps([0], arrangement=7), expect=400)
    stage("drop", lambda: job.drop(NAME, token=OPERATOR))
    check_in("check in again", job, "r", whole_steps(range(32)))
    stage("remove", job.remove)


def time_out():
    job = with_file_server(timeout_seconds=20)
    deadline = time.monotonic() + 90
    while job.status()["spares"]:
        assert time.monotonic() < deadline, "it wasn't dropped"
        time.sleep(2)


with Server():
    replace_and_remove()
    stage("time out", time_out)
