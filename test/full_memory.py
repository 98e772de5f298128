#!/usr/bin/env python3
"""Fills the built server's memory with requests, and then takes a role away in each way that there is."""
import itertools
import random
import shutil
import string

from service import add_role, ask, call, hire, is_allowed, log_in, rate, set_team, start

MEMORY = "128M"
MAX_ACTIONS = 20_000
rng = random.Random(1)


def list_all(route, cursor=""):
    page = call(root, "GET", route + "?limit=200&from={}", name=cursor)
    return page["items"] + (list_all(route, page["next"]) if "next" in page else [])


def unknown(count, size):
    return ["".join(rng.choices(string.ascii_letters, k=size)) for _ in range(count)]


def fill_memory():
    """Makes smaller and smaller requests, until there's no room even for the smallest."""
    for size in [99, 10, 0]:
        for name, token in fillers:
            reply = ask(token, ["app:restart"] + unknown(size, 200), statuses=[201, 507])
            if reply is None:
                break
            assert is_allowed(gate, name, "app:restart")  # So that the lessons fill much of the memory.
            call(token, "POST", "/elevations/{}/end", name=reply["id"])


def grant(name, requests, refusals=(), reason="r"):
    """Hires someone who holds the role of that name through these requests, or as many as they may make."""
    add_role(root, name, name, 5)
    token, ids = hire(root, name, "employee"), []
    for actions in requests:
        reply = ask(token, [name] + actions, reason, statuses=[201, 429])
        if reply is None:
            break
        ids.append(reply["id"])
        if reply["status"] == "pending":
            call(root, "POST", "/elevations/{}/approve", name=reply["id"])
        assert is_allowed(gate, name, name)  # Nothing is learned from one that wasn't used.
    for action in refusals:
        assert not is_allowed(gate, name, action)
    return token, ids


def grant_to_all():
    """Ending an elevation rewrites its text, drops each role and learns from each action. So each of
    these people makes one of those as large as they can."""
    known = unknown(199, 4)
    for action in known:
        add_role(root, action.ljust(100, "x"), action, 1)
    return {name: grant(name, *shape) for name, shape in {
        "ordinary": [[[]]],
        "padded": [[unknown(199, 200)] * 100],
        "long-actions": [[unknown(99, 200) for _ in range(100)], unknown(500, 200)],
        "short-actions": [[unknown(99, 4) for _ in range(100)], unknown(500, 4)],
        "many-roles": [[known] * 100, unknown(500, 200)],
        "many-requests": [[known[:10] + unknown(9, 60) for _ in range(100)], unknown(500, 200), "r" * 200],
        "many-refusals": [[[]] * 100, unknown(500, 200), "r" * 1_000],
    }.items()}


def take_out_of_team(name, *_):
    members.remove(name)
    set_team(root, "team", members, owned)


def release(name, token, ids):
    for id in ids:
        call(token, "POST", "/elevations/{}/end", name=id)


REMOVALS = {
    "revoke": lambda name, _, ids: call(sam, "POST", "/elevations/{}/end", name=ids[0]),
    "revoke as an owner": lambda name, _, ids: call(olga, "POST", "/elevations/{}/end", name=ids[0]),
    "take out of the team": take_out_of_team,
    "disable": lambda name, *_: call(root, "POST", "/people/{}/disable", None, name, 204),
    "make a gateway": lambda name, *_: call(root, "PUT", "/people/{}/rank", {"rank": "gateway"}, name, 204),
    "change the role": lambda name, *_: call(root, "PUT", "/roles/{}", {"actions": ["app:restart"]}, name, 204),
    "remove the role": lambda name, *_: call(root, "DELETE", "/roles/{}", None, name, 204),
    "release": release,
}

server = start(STET_MEMORY=MEMORY)
try:
    root = log_in("root")
    gate, sam = hire(root, "gate", "gateway"), hire(root, "sam", "security")
    add_role(root, "app", "app:restart", 10)
    fillers = itertools.cycle([(f"filler-{i}", hire(root, f"filler-{i}", "employee")) for i in range(30)])
    grants = grant_to_all()
    olga, members = hire(root, "olga", "employee"), list(grants)

    # The team has all of the holders' actions, and as many more as it takes to fill the catalog.
    owned = [item["action"] for item in list_all("/actions") if item["action"] != "app:restart"]
    padding = unknown(MAX_ACTIONS - 1 - len(owned), 200)
    rate(root, padding, 1)
    owned += padding
    call(root, "PUT", "/roles/{}", {"actions": padding}, "wide", 204)
    wide = ask(hire(root, "wide", "employee"), padding[:1])
    call(root, "POST", "/elevations/{}/approve", name=wide["id"])
    members.append("wide")
    set_team(root, "team", members, owned)
    fill_memory()
    server.kill()
    server.wait()
    shutil.move("data", "full")

    for how, take_away in REMOVALS.items():
        shutil.copytree("full", "data")
        server = start(STET_MEMORY=MEMORY)
        for name, (token, ids) in grants.items():
            fill_memory()
            sam = log_in("sam")
            assert is_allowed(gate, name, name), (how, name)
            take_away(name, token, ids)
            assert not is_allowed(gate, name, name), (how, name)
        server.kill()
        server.wait()
        shutil.rmtree("data")

    # Changing a role of this many actions may be refused, so removing it has to work.
    shutil.copytree("full", "data")
    server = start(STET_MEMORY=MEMORY)
    fill_memory()
    assert is_allowed(gate, "wide", padding[0])
    call(root, "DELETE", "/roles/{}", None, "wide", 204)
    assert not is_allowed(gate, "wide", padding[0])
finally:
    server.kill()
