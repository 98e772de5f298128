#!/usr/bin/env python3
"""Gives one role to very many people, and then takes it from all of them in each way that there is.

Its arguments are how many people there are, their requests each, the unknown actions in each, the
length of those, and the status that taking the role away should get.
"""
import shutil
import sys
from concurrent.futures import ThreadPoolExecutor

from service import ask, call, hire, is_allowed, log_in, rate, slowest, start

PEOPLE, REQUESTS, ACTIONS, LENGTH, STATUS = map(int, sys.argv[1:] or [130, 14, 99, 200, 204])
NAMES = [f"holder-{i}" for i in range(PEOPLE)]
REMOVALS = [
    ("DELETE", "/roles/logs", None),
    ("PUT", "/roles/logs", {"actions": ["other"]}),
    ("PUT", "/teams/team", {"owners": ["root"], "members": [], "actions": ["logs:read"]}),
]


def hold(name):
    token = hire(root, name, "employee")
    for i in range(REQUESTS):
        unknown = [f"{name}:{i}:{j}:".ljust(LENGTH, "x") for j in range(ACTIONS)]
        ask(token, ["logs:read"] + unknown)


def count_allowed():
    return sum(is_allowed(gate, name, "logs:read") for name in NAMES)


def restart(data):
    server.kill()
    server.wait()
    if data:
        shutil.rmtree("data")
        shutil.copytree(data, "data")
    return start(STET_MEMORY="4G")


server = start(STET_MEMORY="4G")
try:
    root = log_in("root")
    gate = hire(root, "gate", "gateway")
    rate(root, ["logs:read", "other"], 5)
    call(root, "PUT", "/roles/logs", {"actions": ["logs:read"]}, status=204)
    with ThreadPoolExecutor(4) as pool:
        list(pool.map(hold, NAMES))
    server.terminate()
    assert server.wait(60) == 0, "the server didn't stop cleanly"
    shutil.copytree("data", "held")

    for method, route, body in REMOVALS:
        server = restart("held")
        assert count_allowed() == PEOPLE
        call(root, method, route, body, status=STATUS)
        left = 0 if STATUS == 204 else PEOPLE
        assert count_allowed() == left, route
        server = restart(None)
        assert count_allowed() == left, route
        print(f"{slowest[method, route]:6.2f} s  {method} {route}")
finally:
    server.kill()
    server.wait()
    for folder in ["data", "held"]:
        shutil.rmtree(folder, ignore_errors=True)
