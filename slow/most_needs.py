#!/usr/bin/env python3
"""Runs the report on missing roles on 1,000 jobs that each have about 60 roles, and up to 600 needs.

It takes about a minute. Start it in an empty folder, with PROGRAM and PORT set.
"""
import os
import random
import sys
from concurrent.futures import ThreadPoolExecutor

sys.path.append(os.path.join(os.path.dirname(__file__), "../test"))
from service import ask, call, hire, log_in, rate, slowest, start


def work(name):
    """Each request is a need of the five before it, which are still active."""
    rng, token, held = random.Random(name), hire(root, name, "employee"), []
    for _ in range(50):
        held.append(ask(token, rng.sample(actions, 100))["id"])
        call(root, "POST", "/elevations/{}/approve", name=held[-1])
        if len(held) > 5:
            call(token, "POST", "/elevations/{}/end", name=held.pop(0))
    for id in held:
        call(token, "POST", "/elevations/{}/end", name=id)


server = start(STET_MEMORY="4G")
try:
    root, actions = log_in("root"), [f"{i:05}:".ljust(200, "x") for i in range(20_000)]
    rate(root, actions, 5)
    for i in range(100):
        call(root, "PUT", "/roles/{}", {"actions": actions[200 * i:200 * (i + 1)]}, f"role-{i}", 204)
    with ThreadPoolExecutor(4) as pool:
        list(pool.map(work, [f"employee-{i}" for i in range(20)]))

    report = call(root, "GET", "/missing-roles")
    assert report["elevations"] == 1_000 and len(report["missing_roles"]) == 20
    print(f"{slowest['GET', '/missing-roles']:.2f} s")
    assert slowest["GET", "/missing-roles"] < 10
finally:
    server.kill()
