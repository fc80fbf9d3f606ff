// A term of random steps. Each is taken on the server and in model.tests, and then their replies
// are compared. The tests of marks, plans and fabrics add steps of their own.
import json
import random
import server/scenarios { TestClient, day, move_clock }
import ./calls {
  Person, Work, add_fabric, add_person, admin, begin, collar, cotton, hem, lining, mark, pick,
  plan_of, silk, skill_body, wool,
}
import ./main { with_server }
import ./model

with main

pub data Term {
  school: model.School,
  teacher: TestClient,
  people: List<Person>,
  rng: random.Rng,
  today: Moment,
  seen: Set<Text> = Set(),  // what the term has come across, to show that it wasn't too quiet
}

// Each skill and each part has numbers of its own, so that one can't pass for another.
pub fn begin_term(seed: Int) -> Term {
  skills: List<model.Skill> = [
    model.Skill {
      id: collar,
      name: "collar",
      garments_needed: 3,
      fabrics_needed: 2,
      recent_days: 90,
    },
    model.Skill { id: hem, name: "hem", garments_needed: 2, fabrics_needed: 1, recent_days: 30 },
    model.Skill {
      id: lining,
      name: "lining",
      garments_needed: 1,
      fabrics_needed: 2,
      recent_days: 200,
    },
  ]

  // The ids of the patterns aren't in the order of their steps.
  patterns: List<model.Pattern> = [
    model_pattern(1, step: 10, [(collar, 70), (hem, 60)], requires: []),
    model_pattern(2, step: 30, [(collar, 80), (hem, 75), (lining, 65)], requires: [collar, hem]),
    model_pattern(3, step: 20, [(hem, 65), (lining, 70)], requires: [hem]),
  ]

  for skill in skills {
    expect admin().post("/skills", body_of_skill(skill)).int_at("id") == skill.id
  }

  for one in patterns {
    expect admin().post("/patterns", body_of_pattern(one)).int_at("id") == one.id
  }

  expect ["cotton", "silk", "wool"].map(add_fabric) == [cotton, silk, wool]

  names = ["aiko", "ben", "chie", "dai"]
  people = names.map(name => add_person(name, "student"))
  students = List.filled_by(names.size, at => model.Student { id: people[at].id, name: names[at] })
  today = Clock.now().round_down(1s) - 1s
  Term {
    school: model.School { now: today, skills, patterns, students, fabrics: [cotton, silk, wool] },
    teacher: add_person("sato", "teacher").client,
    people,
    rng: random.new(u64(seed)),
    today,
  }
}

pub fn model_pattern(
  id: Int,
  step: Int,
  pass_scores: [(Int, Int)],
  requires: [Int],
) -> model.Pattern {
  parts =
    pass_scores.map(((skill_id, pass_score)) => model.Part { skill_id, name: "part", pass_score })
  model.Pattern { id, step, name: "pattern {id}", parts, requires }
}

pub fn body_of_skill(skill: model.Skill) -> Text {
  skill_body(skill.name, skill.garments_needed, skill.fabrics_needed, skill.recent_days)
}

fn body_of_pattern(pattern: model.Pattern) -> Text {
  json.object()
    .put("step", pattern.step)
    .put("name", pattern.name)
    .put("parts", pattern.parts)
    .put("requires", pattern.requires)
    .finish()
}

pub fn Term.person(self, student: model.Student) -> Person {
  @people.first_where(person => person.id == student.id) else panic("each student has a client")
}

fn Term.enroll(edit self, name: Str) {
  person = add_person(name, "student")
  @school.students.push(model.Student { id: person.id, name })
  @people.push(person)
}

// The model tries every way to sew, so a student with many garments makes way for another.
pub fn Term.pick_for_plan(edit self, step: Int) -> model.Student {
  at = @rng.below(@school.students.size)
  if @school.garments.count(one => one.student_id == @school.students[at].id) > 7 {
    expect admin().delete("/accounts/{@school.students.remove(at).id}").status() == 204
    @enroll("student {step}")
  }

  @school.students[at]
}

// ## Work

pub fn Term.begin_garment(edit self, student: model.Student) {
  @school.now = Clock.now()
  pattern_id = pick(edit @rng, @school.patterns).id
  reply = begin(@teacher, @person(student), pattern_id)
  is_optional = not @school.has_begun(student, pattern_id)
    and @school.is_past(student, @school.pattern(pattern_id))
  if @school.refusal(student, pattern_id) is some(code) {
    expect reply.status() == 409 and reply.text_at("code") == code
    @seen.add(if is_optional { "optional refused" } else { code })
    return
  }

  expect reply.status() == 201
  if is_optional {
    @seen.add("optional begun")
  } else if not @school.has_begun(student, pattern_id)
      and not @school.pattern(pattern_id).requires.is_empty() {
    @seen.add("advanced")
  }

  garment = model.Garment { id: reply.int_at("id"), student_id: student.id, pattern_id }
  @school.garments.push(garment)
  if @rng.below(4) > 0 {
    for part in @school.pattern(pattern_id).parts { @mark_part(garment, part) }
  }
}

// Scores and dates fall on both sides of the limits, and dates are often tied.
fn Term.mark_part(edit self, garment: model.Garment, part: model.Part) {
  days = @school.skills[part.skill_id - 1].recent_days
  work = Work {
    skill_id: part.skill_id,
    fabric_id: pick(edit @rng, @school.fabrics),
    score: part.pass_score + pick(edit @rng, [-1, 0, 0, 5, 10, 15]),
    help: if @rng.below(7) > 0 {
      "unaided"
    } else {
      pick(edit @rng, ["hint", "demonstration", "hands_on"])
    },
  }

  sewn_at = @today - day * pick(edit @rng, [0, 0, 0, 1, 10, days - 1, days])
  @school.marks.push(model.Mark {
    id: mark(@teacher, garment.id, Work { ..copy work, sewn_at }).int_at("id"),
    garment,
    skill_id: work.skill_id,
    fabric_id: work.fabric_id,
    score: work.score,
    is_aided: work.help != "unaided",
    sewn_at,
  })
}

pub fn Term.sew_again(edit self, student: model.Student) {
  garments = @school.garments.filter(garment => garment.student_id == student.id)
  garment = @rng.choice(garments) else return
  @mark_part(garment, pick(edit @rng, @school.pattern(garment.pattern_id).parts))
}

pub fn Term.withdraw(edit self, student: model.Student) {
  marks = @school.marks.filter(one => one.garment.student_id == student.id)
  id = @rng.choice(marks)?.id else return
  expect @teacher.post("/marks/{id}/withdraw", "").status() == 204
  for edit one in @school.marks {
    if one.id == id { one.is_withdrawn = true }
  }
}

fn Term.delete_garment(edit self, student: model.Student) {
  garment = @school.garments.last_where(one => one.student_id == student.id) else return
  is_marked = @school.marks.any(one => one.garment == garment)
  expect @teacher.delete("/garments/{garment.id}").status() == if is_marked { 409 } else { 204 }
  if not is_marked { @school.garments.retain(one => one != garment) }
}

// ## Changes to the course and the date

pub const unsaved = 0

pub fn Term.change_skill(edit self) {
  edit skill = @school.skills[@rng.below(@school.skills.size)]
  skill.garments_needed = 1 + @rng.below(4)
  skill.fabrics_needed = 1 + @rng.below(3)
  skill.recent_days = pick(edit @rng, [10, 30, 90, 200])
  expect admin().put("/skills/{skill.id}", body_of_skill(skill)).status() == 204
}

fn Term.change_pass_score(edit self) {
  var pattern = pick(edit @rng, @school.patterns)
  at = @rng.below(pattern.parts.size)
  pattern.parts[at].pass_score = pick(edit @rng, [60, 65, 70, 75, 80])
  @save_pattern(pattern)
}

// Gives a pattern another step, other parts or other required skills, or adds a new one anywhere
// in the course.
pub fn Term.change_pattern(edit self) {
  var pattern = pick(edit @rng, @school.patterns)
  (step, skill_id) = (5 * (1 + @rng.below(8)), 1 + @rng.below(3))
  match @rng.below(4) {
    0 => pattern.step = step
    1 => pattern.requires = [collar, hem, lining].filter(_ => @rng.below(2) == 0)
    2 => if pattern.parts.size > 1 and pattern.parts.any(part => part.skill_id == skill_id) {
      pattern.parts.retain(part => part.skill_id != skill_id)
    } else if not pattern.parts.any(part => part.skill_id == skill_id) {
      pattern.parts.push(model.Part { skill_id, name: "part", pass_score: 70 })
    }
    else => pattern = model.Pattern { ..pattern, id: unsaved, step }
  }

  @save_pattern(pattern)
}

pub fn Term.save_pattern(edit self, take pattern: model.Pattern) {
  (is_new, body) = (pattern.id == unsaved, body_of_pattern(pattern))
  reply = if is_new {
    admin().post("/patterns", body)
  } else {
    admin().put("/patterns/{pattern.id}", body)
  }

  if @school.patterns_with(pattern) is none {
    expect reply.status() == 409
    return
  }

  expect reply.status() == if is_new { 201 } else { 204 }
  if is_new { pattern.id = reply.int_at("id") }
  @school.patterns = @school.patterns_with(pattern) else panic("it was just allowed")
}

pub fn Term.pass_days(edit self) {
  by = day * pick(edit @rng, [1, 9, 20])
  move_clock(by)
  @today += by
}

// Notes the change as seen only if it made a difference to where some student stands.
fn Term.change(edit self, what: Str, make: fn(edit Term)) {
  before = @school.grid().items
  make(edit self)
  @school.now = Clock.now()
  if @school.grid().items != before { @seen.add(what) }
}

// ## Comparing the server with the model

pub fn Term.compare(edit self, student: model.Student) {
  @school.now = Clock.now()
  expect json.decode_strict<model.Grid>(@teacher.get("/grid").body) == @school.grid()

  progress = @school.progress(student)
  shown = @person(student).client.get("/students/{student.id}/progress")
  expect json.decode_strict<model.Progress>(shown.body) == progress
  for skill in progress.skills { @seen.extend(skill.marks.map(one => copy one.verdict)) }
  if progress.next_pattern is none { @seen.add("finished") }

  // Half of the time, this student is away.
  (size, is_away) = (2 + @rng.below(3), @rng.below(2) == 0)
  present = @school.students.filter(other => not is_away or other != student)
  listed = if is_away { present.map(other => "&student_id={other.id}").join("") } else { "" }
  reply = @teacher.get("/lesson-groups?size={size}{listed}")
  groups = json.decode_strict<model.Groups>(reply.body).groups
  @school.expect_groups(groups, present, size)
  if groups.any(group => group.students.size > 1) { @seen.add("company") }
}

pub fn Term.compare_plan(edit self, student: model.Student, days: Int) -> model.Plan {
  @school.now = Clock.now()
  plan = plan_of(@teacher, @person(student), "?days={days}")
  @school.expect_plan(plan, student, days)

  @seen.extend(plan.blocked.map(one => copy one.reason))
  for garment in plan.garments {
    if not @school.has_begun(student, garment.pattern_id) { @seen.add("optional") }
    if garment.garment_id is none { @seen.add("new") }
    if garment.sewings.any(one => one.risks_mark_id is not none) { @seen.add("risk") }
  }

  plan
}

test "through a term of random work, the server agrees with the model" {
  set_time_limit(120s)
  seed = each(1..=3)
  with_server(() => {
    var term = begin_term(seed)
    for step in 0..400 {
      // A newcomer joins as the course begins to change, since few changes move a senior student.
      if step == 200 { term.enroll("emi") }
      student = pick(edit term.rng, term.school.students)

      // The course and the date stay as they are at first, so that some students get to its end.
      match term.rng.below(if step < 200 { 22 } else { 32 }) {
        0..=12 => term.begin_garment(student)
        13..=18 => term.sew_again(student)
        19..=20 => term.change("withdrawal", same => same.withdraw(student))
        21 => term.delete_garment(student)
        22..=23 => term.change("skill", same => same.change_skill())
        24..=25 => term.change("pass score", same => same.change_pass_score())
        26..=29 => term.change("pattern", same => same.change_pattern())
        else => term.change("time", same => same.pass_days())
      }

      term.compare(student)
    }

    for event in [
      "counts", "aided", "below_pass", "too_old", "resewn",
      "not_next", "skills_missing", "advanced", "finished", "company",
      "optional begun", "optional refused",
      "withdrawal", "skill", "pass score", "pattern", "time",
    ] {
      expect term.seen.has(event)
    }
  })
}
