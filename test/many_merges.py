#!/usr/bin/env python3
"""Runs the built server for a school whose many marks are spread over entries that get merged."""
import os
from concurrent.futures import ThreadPoolExecutor

from school import (
    add, add_pattern, add_skill, call, insert_garments, insert_marks, psql, running_server, timed,
    whole_grid,
)

ENTRIES = int(os.environ.get("ENTRIES", 1000))
STUDENTS = 100
GARMENTS = 120
PARTS = 30
HEADS = 4


def merge(fabric, into):
    call("POST", f"/fabrics/{fabric}/merge", {"into": into}, 204)


def expect_cells(fabrics):
    with timed("the grid"):
        cells = [cell for row in whole_grid() for cell in row["cells"]]
    assert len(cells) == STUDENTS * PARTS
    assert {(cell["garments"], cell["fabrics"]) for cell in cells} == {(GARMENTS, fabrics)}


with running_server():
    skills = [add_skill(f"skill {number}") for number in range(PARTS)]
    with ThreadPoolExecutor(HEADS) as heads:
        fabrics = list(heads.map(lambda n: add("/fabrics", name=f"cotton {n}"), range(ENTRIES)))
    students = [add("/accounts", name=f"student {n}", role="student") for n in range(STUDENTS)]

    # Each of a student's garments is in another entry.
    insert_garments(students, [add_pattern(1, skills, requires=[])] * GARMENTS)
    insert_marks(students, skills, fabrics)
    expect_cells(fabrics=GARMENTS)

    # Until it next looks, the database plans each read as if nothing had been merged.
    psql("alter table fabric set (autovacuum_enabled = false); analyze fabric, mark, part")
    first, last = fabrics[0], fabrics[-1]
    for fabric in fabrics[1:-1]:
        merge(fabric, into=first)
    with timed(f"a merge of {ENTRIES - 1} entries"):
        merge(first, into=last)

    expect_cells(fabrics=1)
    assert [fabric["id"] for fabric in call("GET", "/fabrics")["items"]] == [last]
    call("POST", "/fabrics", {"name": "Cotton 1"}, 409)
    call("DELETE", f"/fabrics/{last}", status=409)

    with timed("a new fabric"):
        wool = add("/fabrics", name="wool")
    with timed("a plan"):
        plan = call("GET", f"/students/{students[0]}/plan")
    assert [[one["fabric_id"] for one in garment["sewings"]] for garment in plan["garments"]] == [
        [wool] * PARTS
    ]
