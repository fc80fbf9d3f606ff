// The requests that tests of the whole server send, whichever school they set up.
import json { Json }
import random
import sql
import tasks
import server/db
import server/scenarios { Reply, TestClient, as_user, day, kill, start, wait }
import server/test_db
import ./main { admin_token }
import ./model

// ## People

pub fn with_token(name: Str, token: Str) -> TestClient {
  as_user(name).with_header("authorization", "Bearer {token}")
}

pub fn admin() -> TestClient { with_token("admin", admin_token) }

pub data Person { id: Int, client: TestClient }

pub fn add_person(name: Str, role: Str) -> Person {
  body = json.object().put("name", name).put("role", role).finish()
  id = admin().post("/accounts", body).int_at("id")
  Person { id, client: with_token(name, admin().post("/accounts/{id}/token", "").text_at("token")) }
}

// ## The course

// Each fixture adds these in this order, as far as it needs them, so a name has the same id in
// every school. A fixture that adds anything else returns that id, and has no constant for it.
pub const collar = 1
pub const hem = 2
pub const lining = 3

pub const cotton = 1
pub const silk = 2
pub const wool = 3

pub const yukata = 1
pub const hitoe = 2
pub const awase = 3

pub fn skill_body(name: Str, garments: Int = 2, fabrics: Int = 2, days: Int = 90) -> Text {
  json.object()
    .put("name", name)
    .put("garments_needed", garments)
    .put("fabrics_needed", fabrics)
    .put("recent_days", days)
    .finish()
}

pub fn add_skill(name: Str) -> Int { admin().post("/skills", skill_body(name)).int_at("id") }

pub fn add_yearly_skill(name: Str) -> Int {
  admin().post("/skills", skill_body(name, days: 365)).int_at("id")
}

pub fn try_adding_fabric(name: Str) -> Reply {
  admin().post("/fabrics", json.object().put("name", name).finish())
}

pub fn add_fabric(name: Str) -> Int { try_adding_fabric(name).int_at("id") }

pub fn fabric_names() -> List<Text> {
  reply = admin().get("/fabrics")
  List.filled_by(reply.int_at("items.size"), at => reply.text_at("items.{at}.name"))
}

pub fn merge(id: Int, into: Int, by: TestClient = admin()) -> Reply {
  by.post("/fabrics/{id}/merge", json.object().put("into", into).finish())
}

pub fn pattern_body(
  step: Int,
  name: Str,
  skills: [Int],
  requires: [Int],
  pass_score: Int = 70,
) -> Text {
  parts =
    skills.map(id => "\{\"skill_id\":{id},\"name\":\"part {id}\",\"pass_score\":{pass_score}}")
  json.object()
    .put("step", step)
    .put("name", name)
    .raw("parts", "[{parts.join(",")}]")
    .put("requires", requires)
    .finish()
}

pub fn add_pattern(step: Int, name: Str, skills: [Int], requires: [Int]) -> Int {
  admin().post("/patterns", pattern_body(step, name, skills, requires)).int_at("id")
}

// ## Work

pub fn begin(by: TestClient, student: Person, pattern_id: Int = yukata) -> Reply {
  by.post(
    "/garments",
    json.object().put("student_id", student.id).put("pattern_id", pattern_id).finish(),
  )
}

// By default, a collar that passes unaided.
pub data Work is Json {
  skill_id: Int = collar,
  fabric_id: Int = cotton,
  score: Int = 90,
  minutes: Int = 45,
  help: Text = "unaided",
  note: Text = "",
  sewn_at: Moment? = none,
}

pub fn mark(by: TestClient, garment_id: Int, work: Work = Work {}) -> Reply {
  by.post("/garments/{garment_id}/marks", json.encode(work))
}

// Has the student sew a new yukata, and pass these skills unaided on it. Returns the garment's id.
pub fn pass(teacher: TestClient, student: Person, fabric_id: Int, skills: [Int]) -> Int {
  id = begin(teacher, student).int_at("id")
  for skill_id in skills {
    expect mark(teacher, id, Work { skill_id, fabric_id }).status() == 201
  }

  id
}

// ## What the server shows

// Returns the garments and the fabrics that the first student's collars have.
pub fn collar_counts(teacher: TestClient) -> (Int, Int) {
  reply = teacher.get("/grid")
  (reply.int_at("items.0.cells.0.garments"), reply.int_at("items.0.cells.0.fabrics"))
}

pub fn progress_of(student: Person) -> model.Progress {
  json.decode_strict<model.Progress>(student.client.get("/students/{student.id}/progress").body)
}

// Returns the garments and fabrics that the student has for a skill, and then how many more of
// each.
pub fn tally(student: Person, skill_id: Int) -> (Int, Int, Int, Int) {
  skill = progress_of(student).skills[skill_id - 1]
  (skill.garments, skill.fabrics, skill.more_garments, skill.more_fabrics)
}

// Staff can read everyone's work, and still have to get the plan that the student does.
pub fn plan_of(teacher: TestClient, student: Person, query: Str = "") -> model.Plan {
  path = "/students/{student.id}/plan{query}"
  own = student.client.get(path).body
  expect teacher.get(path).body == own and admin().get(path).body == own
  json.decode_strict<model.Plan>(own)
}

pub fn on_yukata(garment_id: Int?, sewings: [model.Sewing]) -> model.PlannedGarment {
  model.PlannedGarment { pattern_id: yukata, garment_id, sewings }
}

pub fn sewing(skill_id: Int, fabric_id: Int) -> model.Sewing {
  model.Sewing { skill_id, fabric_id, is_resewing: false, risks_mark_id: none }
}

pub fn resewing(skill_id: Int, fabric_id: Int, risks_mark_id: Int? = none) -> model.Sewing {
  model.Sewing { skill_id, fabric_id, is_resewing: true, risks_mark_id }
}

pub fn expect_plan(
  teacher: TestClient,
  student: Person,
  garments: [model.PlannedGarment],
  blocked: [model.Blocked] = [],
) {
  expect plan_of(teacher, student) == model.Plan { student_id: student.id, garments, blocked }
}

// ## Time

// Time passes quickest while the server is off.
pub fn let_days_pass(days: Int) {
  kill()
  wait(day * days)
  start([])
}

// Returns both statuses. A test that calls this runs many times, with the calls in another order.
pub fn at_once(first: fn() -> Reply, second: fn() -> Reply) -> (Int, Int) {
  simulate(only: [], () => tasks.all(() => first().status(), () => second().status()))
}

// ## Going around the server

// Sends a change straight to the database, and returns why it was refused, if it was.
pub fn database_refusal(change: sql.Statement) -> Text {
  with db.Pool = db.new_pool(), db.Db = test_db.of_scene() {
    db.transaction(tx => tx.must_change(change)) catch e { return "{e}" }
  }

  ""
}

// ## Random choices

pub fn pick<T: Copy>(edit rng: random.Rng, items: [T]) -> T { items[rng.below(items.size)] }
