import server/access_test { Customer }
import server/scenarios { anonymous }
import server/two_worlds
import ./calls {
  Work, add_fabric, add_person, admin, begin, collar, cotton, hem, lining, mark, merge,
  pattern_body, silk,
}
import ./main
import ./schools { add_student_with, with_course }

with main

// ## Privacy

// Ben has work of his own, so his pages have something to show. It's all saved before the secret,
// since a later id would tell him how many rows the school had added in between (NOTES.md).
test "no reply to a student depends on another student's work" {
  set_time_limit(5m)
  secret = each("garment", "mark", "score", "withdrawal")
  two_worlds.run(with_course, worlds => {
    sato = add_person("sato", "teacher").client
    (aiko, ben) = (add_student_with(sato, "aiko", [collar]), add_student_with(sato, "ben", [hem]))
    id = begin(sato, aiko).int_at("id")
    mark_id = mark(sato, id, Work { skill_id: hem }).int_at("id")
    (owner, outsiders) = (aiko.client, [ben.client, anonymous()])
    _ = match secret {
      "garment" => worlds.secretly(owner, outsiders, () => begin(sato, aiko))
      "mark" => worlds.secretly(owner, outsiders, () => mark(sato, id, Work { note: "crooked" }))
      "score" => worlds.secretly_either(
        owner,
        outsiders,
        () => mark(sato, id, Work { skill_id: hem, score: 100 }),
        () => mark(sato, id, Work { skill_id: hem, score: 5, help: "hands_on" }),
      )
      else => worlds.secretly(owner, outsiders, () => sato.post("/marks/{mark_id}/withdraw", ""))
    }

    worlds.also_get([
      "/students/{aiko.id}/progress",
      "/students/{aiko.id}/plan",
      "/students/{ben.id}/plan?days=100",
      "/garments/{id}/marks",
      "/garments/{id + 1}/marks",
      "/garments?student_id={aiko.id}&limit=1",
      "/garments?limit=2",
    ])
  })
}

// ## Every route

pub fn set_up_student(name: Str) -> Customer {
  (student, teacher) =
    (add_person(name, "student"), add_person("teacher of {name}", "teacher").client)
  for fabric_id in [cotton, silk] {
    id = begin(teacher, student).int_at("id")
    for skill_id in [collar, hem] {
      _ = mark(teacher, id, Work { skill_id, fabric_id, note: "a note for {name}" })
    }
  }

  haori = pattern_body(40 + student.id, "haori", [collar, lining], requires: [collar, hem])
  _ = admin().put("/patterns/{admin().post("/patterns", haori).int_at("id")}", haori)
  _ = merge(add_fabric("momen {student.id}"), into: cotton)
  _ = student.client.get("/students/{student.id}/progress")
  _ = student.client.get("/students/{student.id}/plan?days=100")
  _ = student.client.get("/garments?student_id={student.id}")
  spare = add_person("former teacher of {name}", "teacher")
  Customer {
    people: [student.client],
    staff: [admin(), teacher],
    staff_only: [
      "/accounts/*",
      "/grid",
      "/lesson-groups",
      "/marks/*",
      "POST DELETE /garments/*",
      "POST PUT DELETE /skills/*",
      "POST DELETE /fabrics/*",
      "POST PUT DELETE /patterns/*",
    ],
    refused: [
      (student.client, "POST PUT DELETE /*"),
      (teacher, "POST PUT DELETE /* except /garments/* /marks/*"),
    ],
    leavers: [(spare.client, admin().new_request("DELETE", "/accounts/{spare.id}", ""))],
  }
}

// This finds each route by itself, including any that's added later.
test "each route keeps students apart, and keeps each role to its own work" {
  set_time_limit(5m)
  access_test.run(with_course, set_up_student, [
    :shared("/skills/*"),
    :shared("/fabrics/*"),
    :shared("/patterns/*"),
  ])
}
