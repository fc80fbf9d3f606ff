#!/usr/bin/env python3
"""Runs the built server for students with years of marks, whose teachers all look at once."""
import os
from concurrent.futures import ThreadPoolExecutor

from school import (
    add, add_pattern, add_skill, call, insert_garments, insert_marks, running_server, whole_grid,
)

STUDENTS = 100
GARMENTS = int(os.environ.get("GARMENTS", 120))
PARTS = 30
TEACHERS = 12


with running_server():
    skills = [add_skill(f"skill {number}") for number in range(PARTS)]
    fabrics = [add("/fabrics", name=name) for name in ["cotton", "silk"]]
    students = [add("/accounts", name=f"student {n}", role="student") for n in range(STUDENTS)]
    insert_garments(students, [add_pattern(1, skills, requires=[])] * GARMENTS)
    insert_marks(students, skills, fabrics, failed=skills[:1])

    def look(_teacher):
        rows = whole_grid()
        assert [row["student_id"] for row in rows] == students
        for row in rows:
            assert row["weaknesses"] == skills[:1]
            assert [cell["garments"] for cell in row["cells"]] == [0] + [GARMENTS] * (PARTS - 1)

        groups = call("GET", "/lesson-groups")["groups"]
        assert [one["id"] for group in groups for one in group["students"]] == students
        assert call("GET", f"/students/{students[0]}/progress")["weaknesses"] == skills[:1]

    with ThreadPoolExecutor(TEACHERS) as teachers:
        list(teachers.map(look, range(TEACHERS)))
