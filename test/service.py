"""Starts and calls the built server, for the scripts in this folder and in slow/.

A script starts in an empty folder, with the program's path in PROGRAM and a free port in PORT.
"""
import http.client
import json
import os
import subprocess
import time

PASSWORD = "a long password"
slowest = {}


def start(**settings):
    env = dict(os.environ, ADMIN_NAME="root", ADMIN_PASSWORD=PASSWORD, **settings)
    server = subprocess.Popen([env["PROGRAM"]], env=env, stdout=subprocess.PIPE, stderr=open("log", "a"))
    assert server.stdout.readline(), "the server didn't start"
    return server


def send(token, method, route, body=None, name=""):
    connection = http.client.HTTPConnection("127.0.0.1", int(os.environ["PORT"]), timeout=120)
    headers = {"content-type": "application/json"}
    if token:
        headers["authorization"] = f"Bearer {token}"
    began = time.monotonic()
    connection.request(method, route.format(name), body and json.dumps(body), headers)
    response = connection.getresponse()
    text = response.read()
    connection.close()
    slowest[method, route] = max(slowest.get((method, route), 0), time.monotonic() - began)
    return response.status, text


def call(token, method, route, body=None, name="", status=200):
    got, text = send(token, method, route, body, name)
    assert got == status, (method, route, got, text[:200])
    return text and json.loads(text)


def log_in(name):
    return call(None, "POST", "/login", {"name": name, "password": PASSWORD})["token"]


def hire(root, name, rank):
    call(root, "POST", "/people", {"name": name, "password": PASSWORD, "rank": rank}, status=201)
    return log_in(name)


def rate(root, actions, risk):
    call(root, "POST", "/actions", {"actions": [{"action": a, "risk": risk} for a in actions]}, status=204)


def add_role(root, name, action, risk):
    """Rates the action, and defines a role that allows just that."""
    rate(root, [action], risk)
    call(root, "PUT", "/roles/{}", {"actions": [action]}, name, 204)


def set_team(root, name, members, actions):
    """Olga is its owner."""
    call(root, "PUT", "/teams/{}", {"owners": ["olga"], "members": members, "actions": actions}, name, 204)


def ask(token, actions, reason="r", statuses=(201,)):
    """Returns the elevation, or None if it gets another of the statuses. Actions past the first 100 are extra."""
    body = {"refused": actions[:100], "extra": actions[100:], "reason": reason}
    status, text = send(token, "POST", "/elevations", body)
    assert status in statuses, (status, text[:200])
    return json.loads(text) if status == 201 else None


def is_allowed(gate, name, action):
    return call(gate, "POST", "/checks", {"employee": name, "action": action})["allowed"]
