import tasks
import server/scenarios { TestClient, wait }
import ./calls {
  Person, Work, add_fabric, add_pattern, add_person, admin, awase, begin, collar, collar_counts,
  cotton, hem, hitoe, let_days_pass, lining, mark, pass, pattern_body, progress_of, silk,
  skill_body, tally, wool, yukata,
}
import ./main { with_server }
import ./model
import ./schools { with_collar_course, with_school }

with main

// ## Beginning a garment

test "a teacher begins a garment, and no other student sees it" {
  with_school((sato, aiko) => {
    ben = add_person("ben", "student")
    expect begin(aiko.client, aiko).status() == 403
    id = begin(sato, aiko).int_at("id")
    expect aiko.client.get("/garments").int_at("items.0.id") == id
    expect sato.get("/garments?student_id={aiko.id}").int_at("items.size") == 1
    expect sato.get("/garments?student_id={ben.id}").int_at("items.size") == 0
    expect ben.client.get("/garments?student_id={aiko.id}").int_at("items.size") == 0

    expect aiko.client.delete("/garments/{id}").status() == 403
    expect sato.delete("/garments/{id}").status() == 204
    expect aiko.client.get("/garments").int_at("items.size") == 0
  })
}

test "a garment needs a current student and a known pattern" {
  with_school((sato, aiko) => {
    expect begin(sato, aiko, 99).text_at("field") == "pattern_id"
    expect begin(sato, add_person("mori", "teacher")).text_at("field") == "student_id"
    expect admin().delete("/accounts/{aiko.id}").status() == 204
    expect begin(sato, aiko).text_at("field") == "student_id"
  })
}

// ## Advancing

test "a student advances once every required skill is mastered, and one pattern at a time" {
  with_school((sato, aiko) => {
    expect begin(sato, aiko, hitoe).text_at("code") == "not_next"
    first = pass(sato, aiko, cotton, [collar, hem])
    second = pass(sato, aiko, silk, [collar])

    // None of these is a second piece of evidence for the hem.
    for (id, work) in [
      (first, Work { skill_id: hem, fabric_id: cotton, score: 100 }),
      (second, Work { skill_id: collar, fabric_id: silk, score: 100 }),
      (second, Work { skill_id: hem, fabric_id: silk, score: 100, help: "hint" }),
      (second, Work { skill_id: hem, fabric_id: silk, score: 69 }),
    ] {
      expect mark(sato, id, work).status() == 201
      expect begin(sato, aiko, hitoe).text_at("code") == "skills_missing"
    }

    expect mark(sato, second, Work { skill_id: hem, fabric_id: silk, score: 70 }).status() == 201
    expect begin(sato, aiko, awase).text_at("code") == "not_next"
    expect begin(sato, aiko, hitoe).status() == 201
  })
}

test "each pattern's part has its own pass score" {
  with_school((sato, aiko) => {
    for fabric in [cotton, silk] { _ = pass(sato, aiko, fabric, [collar, hem]) }
    id = begin(sato, aiko, hitoe).int_at("id")
    expect mark(sato, id, Work { score: 79 }).status() == 201 and collar_counts(sato) == (2, 2)
    expect mark(sato, id, Work { score: 80 }).status() == 201 and collar_counts(sato) == (3, 2)
  })
}

test "when mastery lapses, a student may repeat a pattern but not advance" {
  with_school((sato, aiko) => {
    for fabric in [cotton, silk] { _ = pass(sato, aiko, fabric, [collar, hem]) }
    expect begin(sato, aiko, hitoe).status() == 201
    let_days_pass(91)
    expect begin(sato, aiko, awase).text_at("code") == "skills_missing"
    expect begin(sato, aiko, hitoe).status() == 201
  })
}

test "one student's mastery doesn't advance another" {
  with_school((sato, aiko) => {
    ben = add_person("ben", "student")
    for fabric in [cotton, silk] { _ = pass(sato, aiko, fabric, [collar, hem]) }
    expect begin(sato, ben).status() == 201
    expect begin(sato, ben, hitoe).text_at("code") == "skills_missing"
  })
}

// She's short of a collar before, between and after the two changes. They come while one or another
// of her request's statements is held up.
test "nobody advances on the old standard and the new marks" {
  with_school((sato, aiko) => {
    _ = pass(sato, aiko, cotton, [collar, hem])
    id = pass(sato, aiko, silk, [hem])
    _ = simulate(
      only: [:slow],
      () => tasks.all(
        () => begin(sato, aiko, hitoe),
        () => {
          wait(200ms)
          if admin().put("/skills/{collar}", skill_body("collar", garments: 3)).end
              is :status(204) {
            _ = mark(admin(), id, Work { fabric_id: silk })
          }
        },
      ),
    )

    expect sato.get("/garments").int_at("items.size") == 2
    expect begin(sato, aiko, hitoe).text_at("code") == "skills_missing"
  })
}

// ## A course that changes under senior students

data Seniors { teacher: TestClient, aiko: Person, ben: Person, chie: Person, dai: Person }

// Aiko, Ben and Chie have each sewn a cotton and a wool yukata, and begun a hitoe. Every part
// passed, but for Ben's and Chie's linings. Dai has begun nothing.
fn add_seniors() -> Seniors {
  skills = [("collar", 2), ("hem", 3), ("lining", 2)].map(((name, fabrics)) => {
    admin().post("/skills", skill_body(name, garments: 2, fabrics: fabrics, days: 365)).int_at("id")
  })

  expect skills == [collar, hem, lining]
  expect ["cotton", "silk", "wool"].map(add_fabric) == [cotton, silk, wool]
  expect add_pattern(10, "yukata", skills, requires: []) == yukata
  expect add_pattern(20, "hitoe", skills, requires: [collar]) == hitoe
  expect add_pattern(30, "awase", skills, requires: [collar, lining]) == awase

  teacher = add_person("sato", "teacher").client
  seniors = [("aiko", 85), ("ben", 50), ("chie", 50)].map(((name, lining_score)) => {
    student = add_person(name, "student")
    for fabric_id in [cotton, wool] {
      id = begin(teacher, student).int_at("id")
      for (skill_id, score) in [(collar, 85), (hem, 85), (lining, lining_score)] {
        expect mark(teacher, id, Work { skill_id, fabric_id, score }).status() == 201
      }
    }

    expect begin(teacher, student, hitoe).status() == 201
    student
  })

  dai = add_person("dai", "student")
  Seniors { teacher, aiko: seniors[0], ben: seniors[1], chie: seniors[2], dai }
}

// Progress and the grid both have to say this of the student.
fn Seniors.expect_row(self, student: Person, next: Int?, is_ready: Bool, weaknesses: [Int]) {
  shown = progress_of(student)
  expect shown.next_pattern?.id == next
  expect shown.is_ready == is_ready and shown.weaknesses == weaknesses

  rows = json.decode_strict<model.Grid>(@teacher.get("/grid").body).items
  row = rows.first_where(one => one.student_id == student.id) else panic("each student has a row")
  expect row.next_pattern_id == next
  expect row.is_ready == is_ready and row.weaknesses == weaknesses
}

fn Seniors.expect_refusal(self, student: Person, pattern_id: Int, code: Str) {
  reply = begin(@teacher, student, pattern_id)
  expect reply.status() == 409 and reply.text_at("code") == code
}

test "senior students keep their place as the course changes, and see what's really left" {
  with_server(() => {
    school = add_seniors()
    Seniors { teacher, aiko, ben, chie, dai } = school

    // A new first pattern is only for newcomers.
    hadajuban = add_pattern(5, "hadajuban", [hem], requires: [])
    school.expect_row(aiko, next: awase, is_ready: true, weaknesses: [])
    school.expect_row(ben, next: awase, is_ready: false, weaknesses: [lining])
    school.expect_row(chie, next: awase, is_ready: false, weaknesses: [lining])
    expect teacher.get("/lesson-groups").json_at("groups")
      == `[{"skill_id":3,"skill":"lining","students":[{"id":4,"name":"ben"},{"id":5,"name":"chie"}]}]`
    school.expect_row(dai, next: hadajuban, is_ready: true, weaknesses: [])
    school.expect_refusal(dai, yukata, "not_next")

    // An optional pattern takes the skills that it requires, and leaves the next one as it was.
    nagajuban = add_pattern(15, "nagajuban", [hem], requires: [lining])
    school.expect_refusal(ben, nagajuban, "skills_missing")
    expect begin(teacher, ben, hadajuban).status() == 201
    expect begin(teacher, aiko, nagajuban).status() == 201
    school.expect_row(ben, next: awase, is_ready: false, weaknesses: [lining])
    school.expect_row(aiko, next: awase, is_ready: true, weaknesses: [])

    // One above her furthest step can't be skipped, until it's moved below.
    michiyuki = add_pattern(25, "michiyuki", [collar], requires: [hem])
    school.expect_row(aiko, next: michiyuki, is_ready: false, weaknesses: [hem])
    school.expect_refusal(aiko, awase, "not_next")
    moved = pattern_body(17, "michiyuki", [collar], requires: [hem])
    expect admin().put("/patterns/{michiyuki}", moved).status() == 204
    school.expect_row(aiko, next: awase, is_ready: true, weaknesses: [])

    // The last pattern ends her course, unless that garment is deleted.
    last = begin(teacher, aiko, awase)
    expect last.status() == 201
    school.expect_row(aiko, next: none, is_ready: false, weaknesses: [hem])
    expect teacher.delete("/garments/{last.int_at("id")}").status() == 204
    school.expect_row(aiko, next: awase, is_ready: true, weaknesses: [])

    // A third fabric takes a third garment.
    expect tally(aiko, hem) == (2, 2, 1, 1)
    expect tally(dai, hem) == (0, 0, 3, 3) and tally(dai, collar) == (0, 0, 2, 2)

    // Once she has the third garment, resewing it in another fabric is enough.
    her_hitoe = teacher.get("/garments?student_id={aiko.id}").int_at("items.2.id")
    work = Work { skill_id: hem, fabric_id: cotton, score: 85 }
    expect mark(teacher, her_hitoe, work).status() == 201
    expect tally(aiko, hem) == (3, 2, 0, 1)
    expect mark(teacher, her_hitoe, Work { ..work, fabric_id: silk }).status() == 201
    expect tally(aiko, hem) == (3, 3, 0, 0) and progress_of(aiko).skills[hem - 1].is_mastered
  })
}

test "a pattern is kept once it's been marked, and takes its student along when it's moved" {
  with_collar_course((sato, _) => {
    (ben, aiko) = (add_person("ben", "student"), add_person("aiko", "student"))
    expect begin(sato, ben).status() == 201
    for fabric in [cotton, wool] { _ = pass(sato, aiko, fabric, [collar]) }
    her_hitoe = begin(sato, aiko, hitoe).int_at("id")
    expect mark(sato, her_hitoe).status() == 201

    for id in 1..=3 { expect sato.post("/marks/{id}/withdraw", "").status() == 204 }
    expect sato.delete("/garments/{her_hitoe}").status() == 409
    expect begin(sato, aiko, hitoe).status() == 201
    expect progress_of(aiko).next_pattern?.id == awase
    expect begin(sato, aiko, awase).text_at("code") == "skills_missing"

    moved = pattern_body(40, "hitoe", [collar], requires: [collar])
    expect admin().put("/patterns/{hitoe}", moved).status() == 204
    shown = progress_of(aiko)
    expect shown.next_pattern is none and not shown.is_ready and shown.weaknesses == [collar]
    expect begin(sato, aiko, awase).text_at("code") == "skills_missing"
    expect progress_of(ben).next_pattern?.id == awase
    expect begin(sato, ben, hitoe).text_at("code") == "not_next"
  })
}
