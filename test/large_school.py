#!/usr/bin/env python3
"""Runs the built server for a large school, whose teachers all mark at once."""
import http.client
import json
import os
import subprocess
import time
from concurrent.futures import ThreadPoolExecutor

STUDENTS = int(os.environ.get("STUDENTS", 250))
TOKEN = "the admin's token for this script"


def call(method, path, body=None, status=200):
    connection = http.client.HTTPConnection("127.0.0.1", int(os.environ["PORT"]), timeout=60)
    headers = {"authorization": f"Bearer {TOKEN}", "content-type": "application/json"}
    data = None if body is None else json.dumps(body, ensure_ascii=False).encode()
    connection.request(method, path, data, headers)
    response = connection.getresponse()
    text = response.read()
    connection.close()
    assert response.status == status, (method, path, response.status, text)
    return json.loads(text) if text.startswith(b"{") else None


def add(path, **body):
    return call("POST", path, body, 201)["id"]


def wait_for_server():
    for _ in range(600):
        try:
            return call("GET", "/me")
        except ConnectionError:
            time.sleep(0.1)
    raise AssertionError("the server didn't start")


def add_skill(name):
    return add("/skills", name=name, garments_needed=3, fabrics_needed=2, recent_days=180)


def add_pattern(step, skills, requires):
    parts = [{"skill_id": skill, "name": "part", "pass_score": 70} for skill in skills]
    return add("/patterns", step=step, name=f"pattern {step}", parts=parts, requires=requires)


def add_mark(garment, skill, fabric, score, note=""):
    add(f"/garments/{garment}/marks", skill_id=skill, fabric_id=fabric, score=score,
        minutes=60, help="unaided", note=note)


def whole_grid():
    page = call("GET", "/grid")
    rows = page["items"]
    while page.get("next"):
        page = call("GET", f"/grid?after={page['next']}")
        rows += page["items"]
    return rows


def check_school():
    skills = [add_skill(name) for name in ["collar", "sleeve", "hem", "lining"]]
    fabrics = [add("/fabrics", name=name) for name in ["cotton", "wool", "silk"]]
    first = add_pattern(1, skills, requires=[])
    add_pattern(2, skills, requires=skills)

    # The bits of a student's number say which skills they fail.
    def teach(number):
        student = add("/accounts", name=f"student {number}", role="student")
        weak = [skill for bit, skill in enumerate(skills) if number >> bit & 1]
        for fabric in fabrics:
            garment = add("/garments", student_id=student, pattern_id=first)
            for skill in skills:
                add_mark(garment, skill, fabric, 50 if skill in weak else 90)
        return student, weak

    with ThreadPoolExecutor(8) as teachers:
        weaknesses = dict(teachers.map(teach, range(STUDENTS)))

    rows = whole_grid()
    assert {row["student_id"]: row["weaknesses"] for row in rows} == weaknesses
    assert all(row["is_ready"] == (not row["weaknesses"]) for row in rows)

    groups = call("GET", "/lesson-groups")["groups"]
    placed = [(one["id"], group["skill_id"]) for group in groups for one in group["students"]]
    assert sorted(id for id, _ in placed) == sorted(id for id in weaknesses if weaknesses[id])
    assert all(skill in weaknesses[id] for id, skill in placed)
    assert all(2 <= len(group["students"]) <= 4 for group in groups)


def check_largest_inputs():
    # Each of these characters grows the most when a name is normalized.
    fabric = add("/fabrics", name="\ufdfa" * 100)
    student = add("/accounts", name="\U0001f458" * 100, role="student")

    # This many parts nearly fill a request's body.
    skills = [add_skill(f"skill {number}") for number in range(1200)]
    pattern = add_pattern(3, skills, requires=[])
    call("DELETE", "/patterns/2", status=204)
    add("/garments", student_id=student, pattern_id=1)
    garment = add("/garments", student_id=student, pattern_id=pattern)
    add_mark(garment, skills[-1], fabric, 100, note="\U0001f458" * 2000)

    assert len(call("GET", "/patterns")["items"][-1]["parts"]) == 1200
    assert len(call("GET", f"/students/{student}/progress")["weaknesses"]) == 1204
    assert len(call("GET", "/grid")["items"][0]["cells"]) == 1204
    assert call("GET", "/lesson-groups")["groups"][-1]["students"][-1]["id"] == student


server = subprocess.Popen([os.environ["PROGRAM"]], env={**os.environ, "ADMIN_TOKEN": TOKEN})
try:
    wait_for_server()
    check_school()
    check_largest_inputs()
finally:
    server.terminate()
    server.wait()
