// The schools that tests of several subjects run in.
import server/scenarios { TestClient }
import ./calls {
  Person, add_fabric, add_pattern, add_person, add_skill, admin, awase, collar, cotton, hem, hitoe,
  lining, pass, pattern_body, silk, skill_body, wool, yukata,
}
import ./main { with_server }

// Each skill needs two garments and two fabrics in the last 90 days.
pub fn add_course() {
  expect ["collar", "hem", "lining"].map(add_skill) == [collar, hem, lining]
  expect ["cotton", "silk"].map(add_fabric) == [cotton, silk]
  bodies = [
    pattern_body(10, "yukata", [collar, hem], requires: []),
    pattern_body(20, "hitoe", [collar, hem], requires: [collar, hem], pass_score: 80),
    pattern_body(30, "awase", [collar, hem, lining], requires: [collar], pass_score: 80),
  ]

  expect bodies.map(body => admin().post("/patterns", body).int_at("id")) == [yukata, hitoe, awase]
}

pub fn with_course(scene: fn()) {
  with_server(() => {
    add_course()
    scene()
  })
}

// Runs a scene with the course, a teacher and a student.
pub fn with_school(scene: fn(TestClient, Person)) {
  with_server(() => {
    add_course()
    scene(add_person("sato", "teacher").client, add_person("aiko", "student"))
  })
}

// Runs a scene with a teacher and a student. One garment masters a skill, for 30 days if it's the
// collar and for 365 if it's the hem, and a hitoe requires both.
pub fn with_short_course(scene: fn(TestClient, Person)) {
  with_server(() => {
    skills = [("collar", 30), ("hem", 365)].map(((name, days)) => {
      admin().post("/skills", skill_body(name, garments: 1, fabrics: 1, days: days)).int_at("id")
    })

    expect skills == [collar, hem] and add_fabric("cotton") == cotton
    expect add_pattern(10, "yukata", skills, requires: []) == yukata
    expect add_pattern(20, "hitoe", skills, requires: skills) == hitoe
    scene(add_person("sato", "teacher").client, add_person("student", "student"))
  })
}

// Adds a student who has begun a yukata, and mastered these skills.
pub fn add_student_with(teacher: TestClient, name: Str, mastered: [Int]) -> Person {
  student = add_person(name, "student")
  for fabric in [cotton, silk] { _ = pass(teacher, student, fabric, mastered) }
  student
}

// Runs a scene with a teacher and the id of momen, which is listed between cotton and wool. Each
// pattern has just a collar, which needs two garments and two fabrics in 30 days.
pub fn with_collar_course(scene: fn(TestClient, Int)) {
  with_server(() => {
    expect admin().post("/skills", skill_body("collar", days: 30)).int_at("id") == collar
    expect add_fabric("cotton") == cotton
    momen = add_fabric("momen")
    expect add_fabric("wool") == wool
    expect add_pattern(10, "yukata", [collar], requires: []) == yukata
    expect add_pattern(20, "hitoe", [collar], requires: [collar]) == hitoe
    expect add_pattern(30, "awase", [collar], requires: [collar]) == awase
    scene(add_person("sato", "teacher").client, momen)
  })
}
