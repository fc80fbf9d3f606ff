#!/usr/bin/env python3
"""Runs the built server for a school whose many marks are spread over entries that get merged."""
import os
import subprocess
import time
from concurrent.futures import ThreadPoolExecutor

from school import add, add_pattern, add_skill, call, running_server, whole_grid

ENTRIES = int(os.environ.get("ENTRIES", 1000))
STUDENTS = 100
GARMENTS = 120
PARTS = 30
HEADS = 4


def psql(statement):
    subprocess.run(["psql", "-qX", os.environ["DATABASE_URL"], "-c", statement], check=True)


# There are too many to send one by one. Each of a student's garments is in another entry.
def add_marks(students, pattern, skills, fabrics):
    psql(f"""
        with sewn as (
          insert into garment (student_id, pattern_id)
          select student, {pattern}
          from unnest(array{students}) student, generate_series(1, {GARMENTS})
          order by student
          returning *)
        insert into mark (
          student_id, pattern_id, garment_id, skill_id, fabric_id,
          score, minutes, help, note, sewn_at, marked_at, marked_by)
        select student_id, pattern_id, id, skill, (array{fabrics})[1 + id % {len(fabrics)}],
          90, 60, 'unaided', '', now(), now(), 1
        from sewn, unnest(array{skills}) skill
        """)


def merge(fabric, into):
    call("POST", f"/fabrics/{fabric}/merge", {"into": into}, 204)


def timed(what, act):
    started = time.time()
    result = act()
    print(f"{what} in {time.time() - started:.2f} s")
    return result


def expect_cells(fabrics):
    cells = [cell for row in timed("the grid", whole_grid) for cell in row["cells"]]
    assert len(cells) == STUDENTS * PARTS
    assert {(cell["garments"], cell["fabrics"]) for cell in cells} == {(GARMENTS, fabrics)}


with running_server():
    skills = [add_skill(f"skill {number}") for number in range(PARTS)]
    with ThreadPoolExecutor(HEADS) as heads:
        fabrics = list(heads.map(lambda n: add("/fabrics", name=f"cotton {n}"), range(ENTRIES)))
    students = [add("/accounts", name=f"student {n}", role="student") for n in range(STUDENTS)]
    add_marks(students, add_pattern(1, skills, requires=[]), skills, fabrics)
    expect_cells(fabrics=GARMENTS)

    # Until it next looks, the database plans each read as if nothing had been merged.
    psql("alter table fabric set (autovacuum_enabled = false); analyze fabric, mark, part")
    first, last = fabrics[0], fabrics[-1]
    for fabric in fabrics[1:-1]:
        merge(fabric, into=first)
    timed(f"a merge of {ENTRIES - 1} entries", lambda: merge(first, into=last))

    expect_cells(fabrics=1)
    assert [fabric["id"] for fabric in call("GET", "/fabrics")["items"]] == [last]
    call("POST", "/fabrics", {"name": "Cotton 1"}, 409)
    call("DELETE", f"/fabrics/{last}", status=409)

    wool = timed("a new fabric", lambda: add("/fabrics", name="wool"))
    plan = timed("a plan", lambda: call("GET", f"/students/{students[0]}/plan"))
    assert [[one["fabric_id"] for one in garment["sewings"]] for garment in plan["garments"]] == [
        [wool] * PARTS
    ]
