#!/usr/bin/env python3
"""Fills the built server's memory, has one employee log in and out 60,000 times, and then takes access away.

It takes about five minutes. Start it in an empty folder, with PROGRAM and PORT set.
"""
import itertools
import json
import os
import sys
from concurrent.futures import ThreadPoolExecutor

sys.path.append(os.path.join(os.path.dirname(__file__), "../test"))
from service import PASSWORD, add_role, ask, call, hire, is_allowed, log_in, send, start

numbers = itertools.count()


def unknown(count):
    return [f"{next(numbers)}:".ljust(200, "x") for _ in range(count)]


def grant(name):
    """Hires someone who holds the role of that name through 100 requests, and returns one of those."""
    add_role(root, name, name, 5)
    token = hire(root, name, "employee")
    return [ask(token, [name] + unknown(13)) for _ in range(100)][0]["id"]


def log_in_and_out(times):
    for _ in range(times):
        status, text = send(None, "POST", "/login", {"name": "bo", "password": PASSWORD})
        assert status in [200, 429, 507], (status, text)  # Logins have a limit, and memory is full.
        if status == 200:
            call(json.loads(text)["token"], "POST", "/logout", status=204)


REMOVALS = {
    "ann": lambda: call(log_in("sam"), "POST", "/elevations/{}/end", name=ids["ann"]),
    "cy": lambda: call(root, "POST", "/people/cy/disable", status=204),
    "di": lambda: call(root, "PUT", "/people/di/rank", {"rank": "gateway"}, status=204),
    "ed": lambda: call(root, "DELETE", "/roles/ed", status=204),
}

server = start(STET_MEMORY="128M")
try:
    root = log_in("root")
    gate, _, _ = hire(root, "gate", "gateway"), hire(root, "sam", "security"), hire(root, "bo", "employee")
    ids = {name: grant(name) for name in REMOVALS}
    add_role(root, "app", "app", 5)
    fillers = itertools.cycle([hire(root, f"filler-{i}", "employee") for i in range(40)])
    for padding in [99, 10, 0]:
        while held := ask(token := next(fillers), ["app"] + unknown(padding), statuses=[201, 507]):
            call(token, "POST", "/elevations/{}/end", name=held["id"])

    with ThreadPoolExecutor(3) as pool:
        list(pool.map(log_in_and_out, [20_000] * 3))
    for name, take_away in REMOVALS.items():
        assert is_allowed(gate, name, name), name
        take_away()
        assert not is_allowed(gate, name, name), name
finally:
    server.kill()
