"""Starts the built server, and calls it as the first head, for the scripts in this folder."""
import contextlib
import http.client
import json
import os
import subprocess
import time

TOKEN = "the admin's token for this script"


def call(method, path, body=None, status=200):
    connection = http.client.HTTPConnection("127.0.0.1", int(os.environ["PORT"]), timeout=60)
    headers = {"authorization": f"Bearer {TOKEN}", "content-type": "application/json"}
    data = None if body is None else json.dumps(body, ensure_ascii=False).encode()
    connection.request(method, path, data, headers)
    response = connection.getresponse()
    text = response.read()
    connection.close()
    assert response.status == status, (method, path, response.status, text)
    return json.loads(text) if text.startswith(b"{") else None


def add(path, **body):
    return call("POST", path, body, 201)["id"]


def wait_for_server():
    for _ in range(600):
        try:
            return call("GET", "/me")
        except ConnectionError:
            time.sleep(0.1)
    raise AssertionError("the server didn't start")


@contextlib.contextmanager
def running_server():
    server = subprocess.Popen([os.environ["PROGRAM"]], env={**os.environ, "ADMIN_TOKEN": TOKEN})
    try:
        wait_for_server()
        yield
    finally:
        server.terminate()
        server.wait()


def add_skill(name):
    return add("/skills", name=name, garments_needed=3, fabrics_needed=2, recent_days=180)


def add_pattern(step, skills, requires):
    parts = [{"skill_id": skill, "name": "part", "pass_score": 70} for skill in skills]
    return add("/patterns", step=step, name=f"pattern {step}", parts=parts, requires=requires)


def add_mark(garment, skill, fabric, score, note=""):
    add(f"/garments/{garment}/marks", skill_id=skill, fabric_id=fabric, score=score,
        minutes=60, help="unaided", note=note)


def whole_grid():
    page = call("GET", "/grid")
    rows = page["items"]
    while page.get("next"):
        page = call("GET", f"/grid?after={page['next']}")
        rows += page["items"]
    return rows
