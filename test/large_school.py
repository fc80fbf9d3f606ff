#!/usr/bin/env python3
"""Runs the built server for a large school, whose teachers all mark at once."""
import os
from concurrent.futures import ThreadPoolExecutor

from school import add, add_mark, add_pattern, add_skill, call, running_server, whole_grid

STUDENTS = int(os.environ.get("STUDENTS", 250))


def check_school():
    skills = [add_skill(name) for name in ["collar", "sleeve", "hem", "lining"]]
    fabrics = [add("/fabrics", name=name) for name in ["cotton", "wool", "silk"]]
    first = add_pattern(1, skills, requires=[])
    add_pattern(2, skills, requires=skills)

    # The bits of a student's number say which skills they fail.
    def teach(number):
        student = add("/accounts", name=f"student {number}", role="student")
        weak = [skill for bit, skill in enumerate(skills) if number >> bit & 1]
        for fabric in fabrics:
            garment = add("/garments", student_id=student, pattern_id=first)
            for skill in skills:
                add_mark(garment, skill, fabric, 50 if skill in weak else 90)
        return student, weak

    with ThreadPoolExecutor(8) as teachers:
        weaknesses = dict(teachers.map(teach, range(STUDENTS)))

    rows = whole_grid()
    assert {row["student_id"]: row["weaknesses"] for row in rows} == weaknesses
    assert all(row["is_ready"] == (not row["weaknesses"]) for row in rows)

    groups = call("GET", "/lesson-groups")["groups"]
    placed = [(one["id"], group["skill_id"]) for group in groups for one in group["students"]]
    assert sorted(id for id, _ in placed) == sorted(id for id in weaknesses if weaknesses[id])
    assert all(skill in weaknesses[id] for id, skill in placed)
    assert all(2 <= len(group["students"]) <= 4 for group in groups)


def check_largest_inputs():
    # Each of these characters grows the most when a name is normalized.
    fabric = add("/fabrics", name="\ufdfa" * 100)
    student = add("/accounts", name="\U0001f458" * 100, role="student")

    # This many parts nearly fill a request's body.
    skills = [add_skill(f"skill {number}") for number in range(1200)]
    pattern = add_pattern(3, skills, requires=[])
    call("DELETE", "/patterns/2", status=204)
    add("/garments", student_id=student, pattern_id=1)
    garment = add("/garments", student_id=student, pattern_id=pattern)
    add_mark(garment, skills[-1], fabric, 100, note="\U0001f458" * 2000)

    assert len(call("GET", "/patterns")["items"][-1]["parts"]) == 1200
    assert len(call("GET", f"/students/{student}/progress")["weaknesses"]) == 1204
    assert len(call("GET", "/grid")["items"][0]["cells"]) == 1204
    assert call("GET", "/lesson-groups")["groups"][-1]["students"][-1]["id"] == student


with running_server():
    check_school()
    check_largest_inputs()
