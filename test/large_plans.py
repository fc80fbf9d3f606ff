#!/usr/bin/env python3
"""Asks the built server for the largest plans, where each skill needs all that one can."""
import os

from school import (
    add, add_pattern, add_skill, call, insert_garments, insert_marks, running_server, timed,
)

NEEDED = 100
SKILLS = int(os.environ.get("SKILLS", 1200))  # This many parts nearly fill a request's body.
PATTERNS = int(os.environ.get("PATTERNS", 1000))
GARMENTS = int(os.environ.get("GARMENTS", 300))
PARTS = 30


def add_student(patterns):
    student = add("/accounts", name="student", role="student")
    insert_garments([student], patterns)
    return student


def plan_of(student, days=0):
    with timed(f"a plan for student {student}"):
        return call("GET", f"/students/{student}/plan?days={days}")


def fabrics_by_skill(plan):
    found = {}
    for garment in plan["garments"]:
        for sewing in garment["sewings"]:
            found.setdefault(sewing["skill_id"], []).append(sewing["fabric_id"])
    return {skill: sorted(fabrics) for skill, fabrics in found.items()}


# Every part was passed in one of the first half of the fabrics, and then sewn with help in another.
def check_many_marks(skills, fabrics):
    student = add_student([add_pattern(1, skills, requires=[])] * GARMENTS)
    half = NEEDED // 2
    insert_marks([student], skills, fabrics[:half])
    insert_marks([student], skills, [fabrics[at * 37 % 97] for at in range(97)], help="hint")
    assert fabrics_by_skill(plan_of(student)) == {skill: fabrics[half:] for skill in skills}
    assert fabrics_by_skill(plan_of(student, 365)) == {skill: fabrics for skill in skills}


# The first pattern has the first few skills, and each of the rest gets a pattern of its own.
def check_many_patterns(skills, fabrics):
    course = [add_pattern(2 + at, [skill], requires=[]) for at, skill in enumerate(skills[PARTS:])]
    plan = plan_of(add_student(course[-1:]))
    assert len(plan["garments"]) == (1 + PATTERNS) * NEEDED
    assert fabrics_by_skill(plan) == {skill: fabrics for skill in skills}


def check_many_parts(skills, fabrics):
    plan = plan_of(add_student([add_pattern(2 + PATTERNS, skills, requires=[])]))
    assert len(plan["garments"]) == NEEDED
    assert fabrics_by_skill(plan) == {skill: fabrics for skill in skills}


with running_server():
    fabrics = [add("/fabrics", name=f"fabric {number}") for number in range(NEEDED)]
    skills = [add_skill(f"skill {number}", NEEDED, NEEDED) for number in range(SKILLS)]
    check_many_marks(skills[:PARTS], fabrics)
    check_many_patterns(skills[:PARTS + PATTERNS], fabrics)
    check_many_parts(skills, fabrics)
