#!/usr/bin/env python3
"""Runs the built server for a very long course, whose students have passed over half of it."""
import os

from school import add, add_pattern, add_skill, call, insert_garments, running_server, whole_grid

STUDENTS = 100
PATTERNS = int(os.environ.get("PATTERNS", 1000))


def refusal(student, pattern):
    return call("POST", "/garments", {"student_id": student, "pattern_id": pattern}, 409)["code"]


with running_server():
    hem = add_skill("hem")
    course = [add_pattern(step, [hem], requires=[]) for step in range(1, PATTERNS + 1)]
    students = [add("/accounts", name=f"student {n}", role="student") for n in range(STUDENTS)]
    insert_garments(students, course[-1::-2])
    following, last = [add_pattern(PATTERNS + n, [hem], requires=[hem]) for n in [1, 2]]

    assert refusal(students[0], following) == "skills_missing"
    assert refusal(students[0], last) == "not_next"
    add("/garments", student_id=students[0], pattern_id=course[-2])

    assert [row["next_pattern_id"] for row in whole_grid()] == [following] * STUDENTS
    assert call("GET", f"/students/{students[0]}/progress")["next_pattern"]["id"] == following
    groups = call("GET", "/lesson-groups")["groups"]
    assert [one["id"] for group in groups for one in group["students"]] == students
