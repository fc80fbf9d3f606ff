#!/usr/bin/env python3
"""Sends the longest records that README.md allows through each route that judges marks."""
import os
from concurrent.futures import ThreadPoolExecutor

from school import (
    add, add_pattern, add_skill, call, insert_garments, insert_marks, running_server, timed,
    whole_grid,
)

SKILLS = 1200
MARKS = int(os.environ.get("MARKS", 60_000))
TEACHERS = 4


def get(path):
    with timed(f"GET {path}"):
        return call("GET", path)


def begin(student, pattern, status):
    with timed("POST /garments"):
        return call("POST", "/garments", {"student_id": student, "pattern_id": pattern}, status)


# Each garment has the first so many of its parts marked so many times, and they all pass.
def check_record(skills, fabrics, course, parts, sewings):
    garments = MARKS // (parts * sewings)
    student = add("/accounts", name="student", role="student")
    insert_garments([student], [course[0]] * garments)
    insert_marks([student], skills[:parts], fabrics, sewings=sewings)
    cells = [(True, garments, 2)] * parts + [(False, 0, 0)] * (SKILLS - parts)
    weak = skills[parts:]

    def look(_teacher):
        shown = get(f"/students/{student}/progress")["skills"]
        assert [(one["is_mastered"], one["garments"], one["fabrics"]) for one in shown] == cells
        assert sum(len(one["marks"]) for one in shown) == garments * parts * sewings
        begin(student, course[0], 201)

    with ThreadPoolExecutor(TEACHERS) as teachers:
        list(teachers.map(look, range(TEACHERS)))

    plan = get(f"/students/{student}/plan")
    assert sum(len(garment["sewings"]) for garment in plan["garments"]) == 2 * len(weak)
    assert [row["weaknesses"] for row in whole_grid()] == [weak]
    assert len(get("/lesson-groups")["groups"]) == (1 if weak else 0)

    if weak:
        assert begin(student, course[1], 409)["code"] == "skills_missing"
    else:
        begin(student, course[1], 201)
    call("DELETE", f"/accounts/{student}", status=204)


with running_server():
    skills = [add_skill(f"skill {number}", garments=2) for number in range(SKILLS)]
    fabrics = [add("/fabrics", name=name) for name in ["cotton", "silk"]]
    course = [add_pattern(1, skills, requires=[]), add_pattern(2, skills[:1], requires=skills)]

    # The marks are on many whole garments, on two that were often resewn, or on just a few skills.
    check_record(skills, fabrics, course, parts=SKILLS, sewings=1)
    check_record(skills, fabrics, course, parts=SKILLS, sewings=MARKS // SKILLS // 2)
    check_record(skills, fabrics, course, parts=100, sewings=1)
