#!/usr/bin/env python3
"""Sends the longest records that README.md allows through each route that judges marks."""
import os
import subprocess
import time
from concurrent.futures import ThreadPoolExecutor

from school import add, add_pattern, call, running_server, whole_grid

SKILLS = 1200
MARKS = int(os.environ.get("MARKS", 60_000))
TEACHERS = 4


# There are too many to send one by one. Each garment has the first so many of the pattern's parts
# marked so many times. They all pass, and the garments take the two fabrics by turns.
def add_student(pattern, fabrics, garments, parts, sewings):
    student = add("/accounts", name="student", role="student")
    subprocess.run(["psql", "-qX", os.environ["DATABASE_URL"], "-c", f"""
        with sewn as (
          insert into garment (student_id, pattern_id)
          select {student}, {pattern} from generate_series(1, {garments})
          returning *)
        insert into mark (
          student_id, pattern_id, garment_id, skill_id, fabric_id,
          score, minutes, help, note, sewn_at, marked_at, marked_by)
        select student_id, pattern_id, id, skill_id, (array{fabrics})[1 + id % 2],
          90, 60, 'unaided', '', now(), now(), 1
        from sewn, generate_series(1, {sewings}),
          (select skill_id from part where pattern_id = {pattern} order by 1 limit {parts}) marked
        """], check=True)
    return student


def timed(method, path, body=None, status=200):
    started = time.time()
    reply = call(method, path, body, status)
    print(f"{method} {path} in {time.time() - started:.2f} s")
    return reply


def begin(student, pattern, status):
    return timed("POST", "/garments", {"student_id": student, "pattern_id": pattern}, status)


def check_record(skills, fabrics, course, parts, sewings):
    garments = MARKS // (parts * sewings)
    student = add_student(course[0], fabrics, garments, parts, sewings)
    cells = [(True, garments, 2)] * parts + [(False, 0, 0)] * (SKILLS - parts)
    weak = skills[parts:]

    def look(_teacher):
        shown = timed("GET", f"/students/{student}/progress")["skills"]
        assert [(one["is_mastered"], one["garments"], one["fabrics"]) for one in shown] == cells
        assert sum(len(one["marks"]) for one in shown) == garments * parts * sewings
        begin(student, course[0], 201)

    with ThreadPoolExecutor(TEACHERS) as teachers:
        list(teachers.map(look, range(TEACHERS)))

    plan = timed("GET", f"/students/{student}/plan")
    assert sum(len(garment["sewings"]) for garment in plan["garments"]) == 2 * len(weak)
    assert [row["weaknesses"] for row in whole_grid()] == [weak]
    assert len(timed("GET", "/lesson-groups")["groups"]) == (1 if weak else 0)

    if weak:
        assert begin(student, course[1], 409)["code"] == "skills_missing"
    else:
        begin(student, course[1], 201)
    call("DELETE", f"/accounts/{student}", status=204)


with running_server():
    skills = [
        add("/skills", name=f"skill {number}", garments_needed=2, fabrics_needed=2, recent_days=180)
        for number in range(SKILLS)
    ]
    fabrics = [add("/fabrics", name=name) for name in ["cotton", "silk"]]
    course = [add_pattern(1, skills, requires=[]), add_pattern(2, skills[:1], requires=skills)]

    # The marks are on many whole garments, on two that were often resewn, or on just a few skills.
    check_record(skills, fabrics, course, parts=SKILLS, sewings=1)
    check_record(skills, fabrics, course, parts=SKILLS, sewings=MARKS // SKILLS // 2)
    check_record(skills, fabrics, course, parts=100, sewings=1)
