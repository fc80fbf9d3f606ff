"""What the scripts here share: the built server, calls as its first head, and rows in bulk."""
import contextlib
import http.client
import json
import os
import subprocess
import time

TOKEN = "the admin's token for this script"


def call(method, path, body=None, status=200):
    connection = http.client.HTTPConnection("127.0.0.1", int(os.environ["PORT"]), timeout=60)
    headers = {"authorization": f"Bearer {TOKEN}", "content-type": "application/json"}
    data = None if body is None else json.dumps(body, ensure_ascii=False).encode()
    connection.request(method, path, data, headers)
    response = connection.getresponse()
    text = response.read()
    connection.close()
    assert response.status == status, (method, path, response.status, text)
    return json.loads(text) if text.startswith(b"{") else None


def add(path, **body):
    return call("POST", path, body, 201)["id"]


def wait_for_server():
    for _ in range(600):
        try:
            return call("GET", "/me")
        except ConnectionError:
            time.sleep(0.1)
    raise AssertionError("the server didn't start")


@contextlib.contextmanager
def running_server():
    server = subprocess.Popen([os.environ["PROGRAM"]], env={**os.environ, "ADMIN_TOKEN": TOKEN})
    try:
        wait_for_server()
        yield
    finally:
        server.terminate()
        server.wait()


@contextlib.contextmanager
def timed(what):
    started = time.time()
    yield
    print(f"{what} in {time.time() - started:.2f} s")


def add_skill(name, garments=3, fabrics=2):
    return add("/skills", name=name, garments_needed=garments, fabrics_needed=fabrics,
        recent_days=180)


def add_pattern(step, skills, requires):
    parts = [{"skill_id": skill, "name": "part", "pass_score": 70} for skill in skills]
    return add("/patterns", step=step, name=f"pattern {step}", parts=parts, requires=requires)


def add_mark(garment, skill, fabric, score, note=""):
    add(f"/garments/{garment}/marks", skill_id=skill, fabric_id=fabric, score=score,
        minutes=60, help="unaided", note=note)


def whole_grid():
    page = call("GET", "/grid")
    rows = page["items"]
    while page.get("next"):
        page = call("GET", f"/grid?after={page['next']}")
        rows += page["items"]
    return rows


# The rest go straight to the database, for rows that are too many to send one by one.
def psql(statement):
    subprocess.run(["psql", "-qX", os.environ["DATABASE_URL"], "-c", statement], check=True)


# Each student begins a garment of each of the patterns. One student's garments get ids in a row.
def insert_garments(students, patterns):
    psql(f"""
        insert into garment (student_id, pattern_id)
        select * from unnest(array{students}) student, unnest(array{patterns}) pattern
        order by student, pattern
        """)


# Marks these skills on each of the students' garments, once for each of `sewings`. A garment's
# fabric goes by its id, so garments take `fabrics` by turns. A skill in `failed` gets 50, and any
# other gets 90.
def insert_marks(students, skills, fabrics, failed=(), help="unaided", sewings=1):
    psql(f"""
        insert into mark (
          student_id, pattern_id, garment_id, skill_id, fabric_id,
          score, minutes, help, note, sewn_at, marked_at, marked_by)
        select student_id, pattern_id, id, skill, (array{fabrics})[1 + id % {len(fabrics)}],
          case when skill = any(array{list(failed)}::int[]) then 50 else 90 end,
          60, '{help}', '', now(), now(), 1
        from garment, unnest(array{skills}) skill, generate_series(1, {sewings})
        where student_id = any(array{students})
        """)
