"""Helpers for the scripts that run the built server."""
import http.client
import json
import os
import random
import subprocess
import time

PARAGRAPHS = 10_000
PASSWORD = "a password for this test"
token = ""


def start():
    settings = dict(os.environ, ADMIN_NAME="admin", ADMIN_PASSWORD=PASSWORD)
    with open("server.log", "ab") as log:
        server = subprocess.Popen([os.environ["PROGRAM"]], env=settings, stdout=subprocess.PIPE, stderr=log)
    assert server.stdout.readline(), "the server didn't start"
    return server


def call(method, path, body=None, status=200, label=None):
    connection = http.client.HTTPConnection("127.0.0.1", int(os.environ["PORT"]), timeout=120)
    is_text = isinstance(body, str)
    headers = {"content-type": "text/plain" if is_text else "application/json"}
    if token:
        headers["authorization"] = f"Bearer {token}"
    began = time.monotonic()
    connection.request(method, path, body if is_text or body is None else json.dumps(body), headers)
    response = connection.getresponse()
    reply = response.read()
    connection.close()
    if label:
        print(f"{time.monotonic() - began:5.2f} s  {label}", flush=True)
    assert response.status == status, (method, path, response.status, reply[:300])
    return json.loads(reply)


def sign_in():
    global token
    token = call("POST", "/login", {"name": "admin", "password": PASSWORD})["token"]


def publish_text(code, text, label, query=""):
    """Returns the draft's counts, and what the commit asks to have repeated."""
    draft = call("POST", f"/documents/{code}/imports{query}", text, 201, f"upload {label}, {len(text):,} bytes")
    preview = call("GET", f"/imports/{draft['id']}", label="  preview")
    done = call("POST", f"/imports/{draft['id']}/commit", {"version": 1}, label="  commit")
    assert done["to_repeat"] == preview["to_repeat"]
    return preview["counts"], done["to_repeat"]


def prose():
    """Paragraphs that fill a 4 MiB document, each with one limit."""
    rng = random.Random(1)
    words = ["".join(rng.choices("bcdfglmnprstaeiou", k=6)) for _ in range(3_000)]
    return [
        f"The FADEC shall {' '.join(rng.choices(words, k=53))} within 50 ms."
        for _ in range(PARAGRAPHS)
    ]
