#!/usr/bin/env python3
"""Runs the built server for students with the longest records that README.md allows."""
import os
import subprocess

from school import add, add_pattern, call, running_server

SKILLS = 1200
GARMENTS = int(os.environ.get("GARMENTS", 50))


# There are too many to send one by one. Every part passes, in two fabrics by turns.
def add_student(pattern, fabrics):
    student = add("/accounts", name="student", role="student")
    subprocess.run(["psql", "-qX", os.environ["DATABASE_URL"], "-c", f"""
        with sewn as (
          insert into garment (student_id, pattern_id)
          select {student}, {pattern} from generate_series(1, {GARMENTS})
          returning *)
        insert into mark (
          student_id, pattern_id, garment_id, skill_id, fabric_id,
          score, minutes, help, note, sewn_at, marked_at, marked_by)
        select student_id, pattern_id, id, skill_id, (array{fabrics})[1 + id % 2],
          90, 60, 'unaided', '', now(), now(), 1
        from sewn join part using (pattern_id)
        """], check=True)
    return student


with running_server():
    skills = [
        add("/skills", name=f"skill {number}", garments_needed=2, fabrics_needed=2, recent_days=180)
        for number in range(SKILLS)
    ]
    fabrics = [add("/fabrics", name=name) for name in ["cotton", "silk"]]
    first = add_pattern(1, skills, requires=[])
    student = add_student(first, fabrics)

    shown = call("GET", f"/students/{student}/progress")["skills"]
    assert [(one["is_mastered"], one["garments"], one["fabrics"]) for one in shown] == [
        (True, GARMENTS, 2)
    ] * SKILLS
    add("/garments", student_id=student, pattern_id=first)
