// These tests run the real server beside an empty database, on a simulated network and clock.
import sql
import server/access_test { Customer }
import server/db { Schema }
import server/request_search
import server/scenarios { TestClient, anonymous, day }
import server/test_db
import server/two_worlds
import ./calls {
  Work, add_fabric, add_person, admin, begin, collar, cotton, hem, lining, mark, merge,
  pattern_body, silk,
}
import ./usual_school { add_student_with, with_course, with_school, with_short_course }

with main

pub fn with_server(scene: fn()) { test_db.run(main, database.Migrations.steps, scene) }

// The migrations from when a name's key still had its spaces.
const early_steps = 11

// The database begins as that early version left it, and the server upgrades it as it starts.
pub fn with_early_database(inserts: [Sql] = [], autostart: Bool = true, scene: fn()) {
  steps = database.Migrations.steps
  test_db.run(main, steps[..early_steps], autostart: autostart, inserts: inserts, scene)
}

// ## Query parameters

fn expect_refused_parameter(client: TestClient, target: Str, name: Str) {
  reply = client.get(target)
  expect reply.status() == 400 and reply.text_at("field") == name
}

test "a misspelled query parameter is refused, once the caller has been let in" {
  with_short_course((sato, aiko) => {
    for query in ["day=60", "days=60&day=60"] {
      expect_refused_parameter(aiko.client, "/students/{aiko.id}/plan?{query}", "day")
    }

    expect_refused_parameter(sato, "/lesson-groups?student_id[]=2", "student_id[]")
    expect_refused_parameter(sato, "/garments?student=2", "student")
    expect_refused_parameter(sato, "/grid?page=2", "page")
    expect aiko.client.get("/grid?page=2").status() == 403
    expect anonymous().get("/grid?page=2").status() == 401

    expect sato.get("/garments?student_id=2&limit=1").status() == 200
    expect sato.get("/lesson-groups?size=2&student_id=2&student_id=3").status() == 200
  })
}

// The names that a GET takes, by README.md. One that's added later is taken to be a list.
table parameters_of(route: Str) -> Str {
  "/me" or "/healthz" or "/students/:id/progress" => ""
  "/students/:id/plan" => "days"
  "/lesson-groups"     => "size student_id"
  "/garments"          => "student_id after limit"
  else                 => "after limit"
}

// `after` is empty for a first page.
fn with_good_value(name: Str) -> Text {
  if name == "after" { "after=" } else { "{name}=3" }
}

// This finds each route by itself, including any that's added later.
test "each route that takes query parameters takes just its own" {
  with_school((sato, aiko) => {
    for _ in 0..aiko.id { _ = begin(sato, aiko) }  // so that her id is a garment's too
    known: List<Text> = ["after", "limit", "days", "size", "student_id"]
    near_misses = known.flat_map(name => {
      ["{name}s", "{name}[]", "{name}.0", " {name}", name.upper_ascii(), copy name[1..]]
    })

    for (method, route) in scenarios.served_routes() {
      if method != "GET" { continue }
      (path, own) = (route.replace(":id", "{aiko.id}"), parameters_of(route).words().list())
      good = own.map(name => with_good_value(name)).join("&")
      for name in near_misses + ["id", "日数"] + known.filter(name => not own.has(name)) {
        sent = name.percent_encode()
        for query in ["{sent}=3", "{sent}", "{good}&{sent}=", "{sent}=3&{good}"] {
          target = "{path}?{query}"
          if own.is_empty() {
            expect sato.get(target).status() == 200
          } else {
            expect_refused_parameter(sato, target, name)
          }
        }
      }

      // An escape, or a spare separator, doesn't make another name.
      for query in ["", good, "&{good}&&", good.replace("i", "%69").replace("d", "%64")] {
        expect sato.get("{path}?{query}").status() == 200
      }

      for client in [anonymous(), aiko.client] {
        status = client.get(path).status()
        if status is 401 | 403 { expect client.get("{path}?page=2").status() == status }
      }
    }
  })
}

// ## Privacy

// Ben has work of his own, so his pages have something to show. It's all saved before the secret,
// since a later id would tell him how many rows the school had added in between (NOTES.md).
test "no reply to a student depends on another student's work" {
  set_time_limit(5m)
  secret = each("garment", "mark", "score", "withdrawal")
  two_worlds.run(with_course, worlds => {
    sato = add_person("sato", "teacher").client
    (aiko, ben) = (add_student_with(sato, "aiko", [collar]), add_student_with(sato, "ben", [hem]))
    id = begin(sato, aiko).int_at("id")
    mark_id = mark(sato, id, Work { skill_id: hem }).int_at("id")
    (owner, outsiders) = (aiko.client, [ben.client, anonymous()])
    _ = match secret {
      "garment" => worlds.secretly(owner, outsiders, () => begin(sato, aiko))
      "mark" => worlds.secretly(owner, outsiders, () => mark(sato, id, Work { note: "crooked" }))
      "score" => worlds.secretly_either(
        owner,
        outsiders,
        () => mark(sato, id, Work { skill_id: hem, score: 100 }),
        () => mark(sato, id, Work { skill_id: hem, score: 5, help: "hands_on" }),
      )
      else => worlds.secretly(owner, outsiders, () => sato.post("/marks/{mark_id}/withdraw", ""))
    }

    worlds.also_get([
      "/students/{aiko.id}/progress",
      "/students/{aiko.id}/plan",
      "/students/{ben.id}/plan?days=100",
      "/garments/{id}/marks",
      "/garments/{id + 1}/marks",
      "/garments?student_id={aiko.id}&limit=1",
      "/garments?limit=2",
    ])
  })
}

// ## Every route

fn set_up_student(name: Str) -> Customer {
  (student, teacher) =
    (add_person(name, "student"), add_person("teacher of {name}", "teacher").client)
  for fabric_id in [cotton, silk] {
    id = begin(teacher, student).int_at("id")
    for skill_id in [collar, hem] {
      _ = mark(teacher, id, Work { skill_id, fabric_id, note: "a note for {name}" })
    }
  }

  haori = pattern_body(40 + student.id, "haori", [collar, lining], requires: [collar, hem])
  _ = admin().put("/patterns/{admin().post("/patterns", haori).int_at("id")}", haori)
  _ = merge(add_fabric("momen {student.id}"), into: cotton)
  _ = student.client.get("/students/{student.id}/progress")
  _ = student.client.get("/students/{student.id}/plan?days=100")
  _ = student.client.get("/garments?student_id={student.id}")
  spare = add_person("former teacher of {name}", "teacher")
  Customer {
    people: [student.client],
    staff: [admin(), teacher],
    staff_only: [
      "/accounts/*",
      "/grid",
      "/lesson-groups",
      "/marks/*",
      "POST DELETE /garments/*",
      "POST PUT DELETE /skills/*",
      "POST DELETE /fabrics/*",
      "POST PUT DELETE /patterns/*",
    ],
    refused: [
      (student.client, "POST PUT DELETE /*"),
      (teacher, "POST PUT DELETE /* except /garments/* /marks/*"),
    ],
    leavers: [(spare.client, admin().new_request("DELETE", "/accounts/{spare.id}", ""))],
  }
}

// This finds each route by itself, including any that's added later.
test "each route keeps students apart, and keeps each role to its own work" {
  set_time_limit(5m)
  access_test.run(with_course, set_up_student, [
    :shared("/skills/*"),
    :shared("/fabrics/*"),
    :shared("/patterns/*"),
  ])
}

// Only `people` send the requests, and a student may save nothing, so the staff are among them.
fn set_up_senders(name: Str) -> Customer {
  customer = set_up_student(name)
  Customer { people: customer.staff + customer.people }
}

// A seed takes about 25 s, so the gate only tries two. Widen the range to search for longer.
test "no series of requests gets a 500" {
  set_time_limit(5m)
  request_search.run(with_course, u8(each(1..=2)), set_up_senders)
}
