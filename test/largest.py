#!/usr/bin/env python3
"""Runs the built server on the largest catalog and requests that it allows, and prints the times.

Its argument is how many elevations to ask for.
"""
import random
import sys
from concurrent.futures import ThreadPoolExecutor

from service import ask, call, hire, is_allowed, log_in, rate, set_team, slowest, start

ELEVATIONS = int(sys.argv[1]) if len(sys.argv) > 1 else 10
DAILY_QUOTA = 100
LONGEST_REASON = "r" * 1_000
OPEN_AT_ONCE = 7  # One person may have no more of the largest requests open.


def make_catalog(rng):
    """20,000 of the longest names, in 5,000 overlapping roles of 500,000 actions in all."""
    risks = {f"{i:05}:".ljust(200, "x"): rng.choice([1, 2, 5, 20, 1000]) for i in range(20_000)}
    actions = list(risks)
    roles = {"everything": set(actions)}
    for i in range(4_999):
        first = rng.randrange(19_500)
        near = set(rng.sample(actions[first:first + 500], 90))
        roles[f"role-{i}"] = near | set(rng.sample(actions[:100], 6))
    return risks, roles


def check_offer(offer, wanted, risks, roles):
    chosen = [roles[role["name"]] for role in offer["roles"]]
    allowed = set().union(*chosen)
    assert allowed >= set(wanted) and not offer["uncovered"]
    assert offer["risk"] == sum(risks[action] for action in allowed) < sum(risks.values())
    for at in range(len(chosen)):
        assert any(not any(action in other for other in chosen[:at] + chosen[at + 1:]) for action in wanted)


def check_counted(shown, others):
    """`others` are the employee's other elevations, in the order of asking. All of them count."""
    ranked = sorted(reversed(others), key=lambda other: -max(role["risk"] for role in other["roles"]))
    assert [one["id"] for one in shown["counted_with"]] == [other["id"] for other in ranked[:5]]
    assert shown["counted_more"] == len(others) - 5


def work(root, gate, name, actions, count):
    """One employee makes the largest requests, with as many open at once as they may."""
    rng, token = random.Random(name), hire(root, name, "employee")
    for done in range(0, count, OPEN_AT_ONCE):
        do_batch(root, gate, name, token, rng, actions, min(OPEN_AT_ONCE, count - done))


def do_batch(root, gate, name, token, rng, actions, count):
    ids = []
    for _ in range(count):
        picked = rng.sample(actions[100:], 199)
        wanted = picked[:99] + [actions[0]] + picked[99:]
        ids.append(ask(token, wanted, LONGEST_REASON)["id"])
    if count == OPEN_AT_ONCE:
        ask(token, wanted, LONGEST_REASON, statuses=[429])
    assert len(call(root, "GET", "/review?limit=200")["items"]) > 0
    assert len(call(token, "GET", "/elevations?limit=200")["items"]) > 0
    for id in ids:
        call(root, "POST", "/elevations/{}/approve", name=id)
    assert is_allowed(gate, name, picked[0])
    assert not is_allowed(gate, name, "unknown")
    for id in ids:
        call(token, "POST", "/elevations/{}/end", name=id)


def work_with_teams(root, gate, rng, actions):
    """One team owns every action, and then 200 share them, so that the largest requests need nearly all."""
    olga, ann, pat = (hire(root, name, "employee") for name in ["olga", "ann", "pat"])

    def ask_for_most(token):
        return ask(token, rng.sample(actions, 200), LONGEST_REASON)

    set_team(root, "team-0", ["pat"], actions)
    assert call(ann, "GET", "/teams/{}", name="team-0")["actions"] == actions
    for held in [ask_for_most(pat) for _ in range(OPEN_AT_ONCE)]:
        call(root, "POST", "/elevations/{}/approve", name=held["id"])
    assert is_allowed(gate, "pat", held["refused"][0])
    set_team(root, "team-0", [], actions)
    assert not is_allowed(gate, "pat", held["refused"][0])

    for i in range(200):
        set_team(root, f"team-{i}", [], actions[100 * i:100 * (i + 1)])
    assert call(ann, "POST", "/offers", {"refused": rng.sample(actions, 100)})["basic"]["needs"]["consents"]
    asked = [ask_for_most(ann) for _ in range(OPEN_AT_ONCE)]
    assert len(call(olga, "GET", "/review?limit=200&team=team-0")["items"]) > 0
    call(olga, "GET", "/review?limit=200&team=team-199&status=ended")
    check_counted(call(olga, "GET", "/elevations/{}", name=asked[0]["id"]), asked[1:])
    for held in asked:
        given = call(olga, "POST", "/elevations/{}/consent", name=held["id"])["consents"]
        assert [one["team"] for one in given] == held["needs"]["consents"]
        call(root, "POST", "/elevations/{}/approve", name=held["id"])
    assert is_allowed(gate, "ann", held["refused"][0])
    assert call(olga, "POST", "/elevations/{}/end", name=held["id"])["ended"]["why"] == "revoked"


def work_with_longest_lists(root):
    """The rest of a day's requests are each shown with five that have the most roles, and the longest names."""
    token, actions = hire(root, "lee", "employee"), [f"small-{i}" for i in range(200)]
    rate(root, actions, 1)
    for action in actions:
        call(root, "PUT", "/roles/{}", {"actions": [action]}, action.ljust(100, "x"), 204)
    rate(root, actions[-1:], 2)
    asked = [ask(token, actions, LONGEST_REASON) for _ in range(5)]
    asked += [ask(token, actions[:1]) for _ in range(DAILY_QUOTA - 5)]

    listed, page = [], {"next": ""}
    while "next" in page:
        page = call(root, "GET", "/review?limit=200&from={}", name=page["next"])
        listed += page["items"]
    assert [shown["id"] for shown in listed] == [one["id"] for one in asked]
    for at, shown in enumerate(listed):
        check_counted(shown, asked[:at] + asked[at + 1:])
    assert [len(one["roles"]) for one in listed[-1]["counted_with"]] == [200] * 5


server = start()
try:
    rng, root = random.Random(1), log_in("root")
    risks, roles = make_catalog(rng)
    actions = list(risks)
    call(root, "POST", "/actions", {"actions": [{"action": a, "risk": r} for a, r in risks.items()]}, status=204)
    with ThreadPoolExecutor(8) as pool:
        define = lambda name: call(root, "PUT", "/roles/{}", {"actions": list(roles[name])}, name, 204)
        list(pool.map(define, roles))
    call(root, "PUT", "/roles/{}", {"actions": actions[:1]}, "one-too-many", 409)
    call(root, "GET", "/roles?limit=200")
    call(root, "GET", "/roles/{}", name="everything")
    for wanted in [actions[500:503], actions[:100], actions[9_000:9_100], rng.sample(actions, 100)]:
        check_offer(call(root, "POST", "/offers", {"refused": wanted})["basic"], wanted, risks, roles)

    gate = hire(root, "gate", "gateway")
    for done in range(0, ELEVATIONS, DAILY_QUOTA):
        work(root, gate, f"employee-{done}", actions, min(DAILY_QUOTA, ELEVATIONS - done))
    call(root, "POST", "/offers", {"refused": actions[:100]})
    report = call(root, "GET", "/missing-roles")
    assert report["elevations"] == min(ELEVATIONS, 1_000) and report["missing_roles"]

    # All of it is really on the disk.
    server.kill()
    server.wait()
    server = start()
    assert call(root, "GET", "/missing-roles") == report
    work_with_teams(root, gate, rng, actions)
    server.terminate()
    assert server.wait(30) == 0, "the server didn't stop cleanly"

    # The catalog is full, so these roles need a new one.
    server = start(DATA="other")
    work_with_longest_lists(log_in("root"))
finally:
    server.kill()
    for (method, route), seconds in slowest.items():
        print(f"{seconds:6.2f} s  {method} {route}")
