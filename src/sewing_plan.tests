import ./access { Student }

const collar = 1
const sleeve = 2
const hem = 3

fn stage(pattern_id: Int, step: Int, exercises: [Int], requires: [Int] = []) -> Stage {
  Stage { pattern_id, step, name: "pattern {pattern_id}", requires, exercises }
}

test "each new garment helps the most weaknesses that are still short, or has the highest step" {
  stages = [stage(1, 30, [collar]), stage(2, 10, [collar, sleeve]), stage(3, 20, [sleeve, hem])]
  expect new_garments(Map(), stages).is_empty()
  expect new_garments(Map.of_pairs([(collar, 3), (sleeve, 2)]), stages) == [2, 2, 1]
  expect new_garments(Map.of_pairs([(collar, 2), (sleeve, 2), (hem, 1)]), stages) == [3, 2, 1]
}

// ## Whole plans

const now = Moment.from_ms(1_800_000_000_000)
const cotton = 1
const wool = 2
const silk = 3
const yukata = 1

// Each skill needs 2 garments and 2 fabrics in 30 days. The next pattern requires them all.
fn syllabus(course: [Stage] = [stage(yukata, 10, [collar, sleeve])]) -> Syllabus {
  ids = Set.of(course.flat_map(one => copy one.exercises)).keys().sorted()
  skills = ids.map(id => Skill {
    id,
    name: "skill",
    garments_needed: 2,
    fabrics_needed: 2,
    recent_days: 30,
  })

  Syllabus { skills, course: course + [stage(99, 99, ids, requires: ids)], now }
}

// A mark that passed unaided. `plan_for` numbers it.
fn passed(garment_id: Int, skill_id: Int, fabric_id: Int, days_ago: Int = 0) -> Attempt {
  Attempt {
    mark_id: 0,
    garment_id,
    skill_id,
    fabric_id,
    score: 70,
    pass_score: 70,
    help: :unaided,
    sewn_at: now - 24h * days_ago,
  }
}

fn aided(garment_id: Int, skill_id: Int, fabric_id: Int, days_ago: Int = 0) -> Attempt {
  Attempt { ..passed(garment_id, skill_id, fabric_id, days_ago), help: :hint }
}

// The student has begun a garment of each of `patterns`. Garments and marks are numbered from 1.
fn plan_for(
  patterns: [Int],
  marks: [Attempt],
  days: Int = 0,
  today: Syllabus = syllabus(),
) -> Plan {
  attempts = List.filled_by(marks.size, at => Attempt { ..marks[at], mark_id: at + 1 })
  history = History { student: Student { id: 1, name: "aiko" }, begun: patterns, attempts }
  garments =
    List.filled_by(patterns.size, at => BegunGarment { id: at + 1, pattern_id: patterns[at] })
  make(history, Supplies { garments, fabrics: [cotton, wool, silk] }, today, days)
}

fn Plan.fabrics(self) -> List<List<Int>> {
  @garments.map(garment => garment.sewings.map(sewing => sewing.fabric_id))
}

test "a part's own fabric is its latest mark's, or else its garment's earliest, by when it was sewn" {
  marks = [aided(1, collar, cotton, 1), aided(1, collar, wool), aided(1, collar, silk, 2)]
  expect plan_for([yukata], marks).fabrics() == [[wool, silk], [cotton, cotton]]

  // In a tie, they go by the order of marking.
  expect plan_for([yukata], [aided(1, collar, silk), aided(1, collar, wool)]).fabrics()
    == [[wool, silk], [cotton, cotton]]
}

test "a resewing risks the mark that counts today, and not one that's aided or has lapsed" {
  marks = [passed(1, collar, cotton, 30), aided(1, collar, cotton), passed(1, sleeve, cotton, 31)]
  sewings = plan_for([yukata], marks, days: 1).garments[0].sewings
  expect sewings.map(sewing => (sewing.is_resewing, sewing.risks_mark_id))
    == [(true, some(1)), (true, none)]
}

test "evidence lasts through the very moment that's planned for" {
  marks = [collar, sleeve].flat_map(id => [passed(1, id, cotton, 20), passed(2, id, wool)])
  expect plan_for([yukata, yukata], marks, days: 10).garments.is_empty()
  expect plan_for([yukata, yukata], marks, days: 11).fabrics() == [[cotton, cotton]]
}

test "an optional pattern that's open today is planned, though it won't be open on the day" {
  today = syllabus([stage(yukata, 10, [collar]), stage(2, 5, [hem], requires: [collar])])
  marks = [passed(1, collar, cotton), passed(2, collar, wool)]
  later = plan_for([yukata, yukata], marks, days: 365, today: today)
  expect later.garments.map(garment => garment.pattern_id) == [yukata, yukata, 2, 2]
  expect later.blocked.is_empty()
}

test "a student who has begun nothing is ready for the first pattern, so has nothing to sew" {
  expect plan_for([], []) == Plan { student_id: 1, garments: [], blocked: [] }
}

test "a mark that's dated a little ahead of the clock can still be resewn" {
  failed = Attempt { ..passed(1, collar, cotton), score: 0, sewn_at: now + 1s }
  expect plan_for([yukata], [failed]).fabrics() == [[cotton, cotton], [wool, wool]]
}

test "the check refuses a plan that leaves a weakness, has a spare sewing or blocks the wrong skill" {
  history = History { student: Student { id: 1, name: "aiko" }, begun: [yukata] }
  good = plan_for([yukata], [])
  expect good.clears_the_way(history, syllabus(), days: 0)

  (first, second) = (good.garments[0], good.garments[1])
  for wrong in [
    Plan { ..good, garments: [first] },
    Plan { ..good, garments: [first, PlannedGarment { ..second, sewings: first.sewings }] },
    Plan { ..good, garments: [first, PlannedGarment { ..second, garment_id: first.garment_id }] },
    Plan { ..good, garments: [first, second, second] },
    Plan { ..good, blocked: [Blocked { skill_id: collar, reason: :no_pattern }] },
  ] {
    expect not wrong.clears_the_way(history, syllabus(), days: 0)
  }
}

test "the check refuses a plan that lets a part be sewn too soon" {
  history = History { student: Student { id: 1, name: "aiko" }, begun: [yukata] }
  var made = plan_for([yukata], [], days: 60)
  expect made.clears_the_way(history, syllabus(), days: 60)

  made.garments[each(0, 1)].sewings[each(0, 1)].wait_days = each(none, some(29))
  expect not made.clears_the_way(history, syllabus(), days: 60)
}
