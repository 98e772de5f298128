#!/usr/bin/env python3
"""Fills the built server's memory with requests, and then takes a role away in each way that there is."""
import itertools

from service import call, hire, log_in, send, start


def grant(name):
    """Hires someone and grants them the role of that name. Returns their token and its id."""
    call(root, "POST", "/actions", {"actions": [{"action": name, "risk": 500}]}, status=204)
    call(root, "PUT", "/roles/{}", {"actions": [name]}, name, 204)
    token = hire(root, name, "employee")
    id = call(token, "POST", "/elevations", {"refused": [name], "reason": "r"}, status=201)["id"]
    call(root, "POST", "/elevations/{}/approve", name=id)
    return token, id


def is_allowed(name):
    return call(gate, "POST", "/checks", {"employee": name, "action": name})["allowed"]


def fill_memory():
    """Makes smaller and smaller requests, until there's no room even for the smallest."""
    for size in [99, 10, 0]:
        padding = [f"{i}".ljust(200, "x") for i in range(2 * size)]
        body = {"refused": ["revoked"] + padding[:size], "extra": padding[size:], "reason": "r"}
        while (status := send(next(fillers), "POST", "/elevations", body)[0]) == 201:
            pass
        assert status == 507, status


server = start(STET_MEMORY="128M")
try:
    root = log_in("root")
    gate, sam = hire(root, "gate", "gateway"), hire(root, "sam", "security")
    fillers = itertools.cycle([hire(root, f"filler-{i}", "employee") for i in range(30)])
    removals = {
        "revoked": lambda _, id: call(sam, "POST", "/elevations/{}/end", name=id),
        "released": lambda token, id: call(token, "POST", "/elevations/{}/end", name=id),
        "disabled": lambda *_: call(root, "POST", "/people/disabled/disable", status=204),
        "changed": lambda *_: call(root, "PUT", "/roles/changed", {"actions": ["revoked"]}, status=204),
        "retired": lambda *_: call(root, "DELETE", "/roles/retired", status=204),
    }
    grants = {name: grant(name) for name in removals}
    for name, take_away in removals.items():
        fill_memory()
        assert is_allowed(name), name
        take_away(*grants[name])
        assert not is_allowed(name), name
finally:
    server.kill()
