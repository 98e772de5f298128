"""Starts and calls the built server, for the scripts in this folder.

A script starts in an empty folder, with the program's path in PROGRAM and a free port in PORT.
"""
import http.client
import json
import os
import subprocess
import time

PASSWORD = "a long password"
slowest = {}


def start(**settings):
    env = dict(os.environ, ADMIN_NAME="root", ADMIN_PASSWORD=PASSWORD, **settings)
    server = subprocess.Popen([env["PROGRAM"]], env=env, stdout=subprocess.PIPE, stderr=open("log", "a"))
    assert server.stdout.readline(), "the server didn't start"
    return server


def send(token, method, route, body=None, name=""):
    connection = http.client.HTTPConnection("127.0.0.1", int(os.environ["PORT"]), timeout=120)
    headers = {"content-type": "application/json"}
    if token:
        headers["authorization"] = f"Bearer {token}"
    began = time.monotonic()
    connection.request(method, route.format(name), body and json.dumps(body), headers)
    response = connection.getresponse()
    text = response.read()
    connection.close()
    slowest[method, route] = max(slowest.get((method, route), 0), time.monotonic() - began)
    return response.status, text


def call(token, method, route, body=None, name="", status=200):
    got, text = send(token, method, route, body, name)
    assert got == status, (method, route, got, text[:200])
    return text and json.loads(text)


def log_in(name):
    return call(None, "POST", "/login", {"name": name, "password": PASSWORD})["token"]


def hire(root, name, rank):
    call(root, "POST", "/people", {"name": name, "password": PASSWORD, "rank": rank}, status=201)
    return log_in(name)
