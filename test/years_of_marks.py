#!/usr/bin/env python3
"""Runs the built server for students with years of marks, whose teachers all look at once."""
import os
import subprocess
from concurrent.futures import ThreadPoolExecutor

from school import add, add_pattern, add_skill, call, running_server, whole_grid

STUDENTS = 100
GARMENTS = int(os.environ.get("GARMENTS", 120))
PARTS = 30
TEACHERS = 12


# There are too many to send one by one. All pass, but for each student's first part.
def add_marks(students, pattern, skills, fabrics):
    subprocess.run(["psql", "-qX", os.environ["DATABASE_URL"], "-c", f"""
        with sewn as (
          insert into garment (student_id, pattern_id)
          select student, {pattern}
          from unnest(array{students}) student, generate_series(1, {GARMENTS})
          order by student
          returning *)
        insert into mark (
          student_id, pattern_id, garment_id, skill_id, fabric_id,
          score, minutes, help, note, sewn_at, marked_at, marked_by)
        select student_id, pattern_id, id, skill, (array{fabrics})[1 + id % 2],
          case when skill = {skills[0]} then 50 else 90 end, 60, 'unaided', '', now(), now(), 1
        from sewn, unnest(array{skills}) skill
        """], check=True)


with running_server():
    skills = [add_skill(f"skill {number}") for number in range(PARTS)]
    fabrics = [add("/fabrics", name=name) for name in ["cotton", "silk"]]
    students = [add("/accounts", name=f"student {n}", role="student") for n in range(STUDENTS)]
    add_marks(students, add_pattern(1, skills, requires=[]), skills, fabrics)

    def look(_teacher):
        rows = whole_grid()
        assert [row["student_id"] for row in rows] == students
        for row in rows:
            assert row["weaknesses"] == skills[:1]
            assert [cell["garments"] for cell in row["cells"]] == [0] + [GARMENTS] * (PARTS - 1)

        groups = call("GET", "/lesson-groups")["groups"]
        assert [one["id"] for group in groups for one in group["students"]] == students
        assert call("GET", f"/students/{students[0]}/progress")["weaknesses"] == skills[:1]

    with ThreadPoolExecutor(TEACHERS) as teachers:
        list(teachers.map(look, range(TEACHERS)))
