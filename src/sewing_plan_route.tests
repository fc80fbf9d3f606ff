import tasks
import server/scenarios { TestClient, anonymous, day, move_clock, wait }
import ./calls {
  Person, Work, add_fabric, add_pattern, add_person, add_yearly_skill, admin, begin, collar, cotton,
  expect_plan, hem, hitoe, lining, mark, merge, on_yukata, pass, pattern_body, pick, plan_of,
  progress_of, resewing, sewing, silk, skill_body, wool, yukata,
}
import ./main { with_server }
import ./model
import ./random_term { Term, begin_term, body_of_skill, model_pattern, unsaved }
import ./schools { with_collar_course, with_school, with_short_course }

with main

// ## What to sew

// A school with three fabrics, and just a yukata and a hitoe, which both have a collar and a hem.
data Workroom { teacher: TestClient }

fn add_workroom() -> Workroom {
  skills = ["collar", "hem"].map(add_yearly_skill)
  expect skills == [collar, hem]
  expect ["cotton", "silk", "wool"].map(add_fabric) == [cotton, silk, wool]
  expect add_pattern(10, "yukata", skills, requires: []) == yukata
  expect add_pattern(20, "hitoe", skills, requires: skills) == hitoe
  Workroom { teacher: add_person("sato", "teacher").client }
}

data Yukata { id: Int, collar_mark: Int, hem_mark: Int }

// Begins a yukata, and marks both of its parts.
fn Workroom.sew(
  self,
  student: Person,
  fabric_id: Int,
  hem_fabric: Int? = none,
  hem_score: Int = 85,
  sewn_at: Moment? = none,
) -> Yukata {
  id = begin(@teacher, student).int_at("id")
  work = Work { fabric_id, score: 85, sewn_at }
  on_hem = Work { ..work, skill_id: hem, fabric_id: hem_fabric else fabric_id, score: hem_score }

  collar_mark = mark(@teacher, id, work).int_at("id")
  Yukata { id, collar_mark, hem_mark: mark(@teacher, id, on_hem).int_at("id") }
}

fn Workroom.pass_part(self, garment_id: Int, skill_id: Int, fabric_id: Int) {
  expect mark(@teacher, garment_id, Work { skill_id, fabric_id, score: 85 }).status() == 201
}

// Failed parts are resewn, unless a garment has that part still to sew.
fn Workroom.plan_for_ben(self, ben: Person) {
  (first, second) = (@sew(ben, cotton, hem_score: 50).id, @sew(ben, silk, hem_score: 50).id)
  in_silk = on_yukata(second, [resewing(hem, silk)])
  expect_plan(@teacher, ben, [on_yukata(first, [resewing(hem, cotton)]), in_silk])

  third = begin(@teacher, ben).int_at("id")
  @pass_part(third, collar, wool)
  expect_plan(@teacher, ben, [in_silk, on_yukata(third, [sewing(hem, wool)])])

  @pass_part(second, hem, silk)
  @pass_part(third, hem, wool)
  expect progress_of(ben).is_ready and progress_of(ben).next_pattern?.id == hitoe
  expect_plan(@teacher, ben, [])
}

// A second fabric risks a mark that counts, unless a garment has no marks yet.
fn Workroom.plan_for_aiko(self, aiko: Person) {
  _ = @sew(aiko, cotton)
  Yukata { id, collar_mark, hem_mark } = @sew(aiko, cotton)
  risky = [resewing(collar, silk, collar_mark), resewing(hem, silk, hem_mark)]
  expect_plan(@teacher, aiko, [on_yukata(id, risky)])

  third = begin(@teacher, aiko).int_at("id")
  expect_plan(@teacher, aiko, [on_yukata(third, [sewing(collar, silk), sewing(hem, silk)])])
}

// A part whose mark was withdrawn is sewn as if for the first time.
fn Workroom.plan_for_chie(self, chie: Person) {
  first = @sew(chie, cotton)
  new = on_yukata(none, [sewing(collar, silk), sewing(hem, silk)])
  expect_plan(@teacher, chie, [new])

  expect @teacher.post("/marks/{first.hem_mark}/withdraw", "").status() == 204
  expect_plan(@teacher, chie, [on_yukata(first.id, [sewing(hem, cotton)]), new])
}

// Evidence that will have lapsed is sewn again.
fn Workroom.plan_for_emi(self, emi: Person) {
  Yukata { id, collar_mark, hem_mark } = @sew(emi, cotton, sewn_at: Clock.now() - day * 350)
  _ = @sew(emi, silk)
  expect_plan(@teacher, emi, [])
  expect plan_of(@teacher, emi, "?days=14") == plan_of(@teacher, emi)

  risky = [resewing(collar, cotton, collar_mark), resewing(hem, cotton, hem_mark)]
  expect plan_of(@teacher, emi, "?days=16")
    == model.Plan { ..plan_of(@teacher, emi), garments: [on_yukata(id, risky)] }
  expect progress_of(emi).is_ready
  expect emi.client.get("/students/{emi.id}/plan?days=365").status() == 200
  for days in ["366", "-1", "soon", "1.5", "", "99999999999999999999"] {
    expect emi.client.get("/students/{emi.id}/plan?days={days}").status() == 400
  }
}

test "each student is told what to sew, or why a skill can't be planned" {
  with_server(() => {
    room = add_workroom()
    people = ["ben", "aiko", "chie", "dai", "emi"].map(name => add_person(name, "student"))
    [ben, aiko, chie, dai, emi] = people else panic("there are five")
    room.plan_for_ben(ben)
    room.plan_for_aiko(aiko)
    room.plan_for_chie(chie)

    // One fabric does for both of Dai's parts.
    _ = room.sew(dai, cotton, hem_fabric: silk)
    in_wool = on_yukata(none, [sewing(collar, wool), sewing(hem, wool)])
    expect_plan(room.teacher, dai, [in_wool])

    room.plan_for_emi(emi)

    // Only an optional pattern has a lining, and Dai may not begin it yet.
    expect add_yearly_skill("lining") == lining
    _ = add_pattern(5, "hadajuban", [collar], requires: [])
    nagajuban = add_pattern(7, "nagajuban", [lining], requires: [collar])
    lined = pattern_body(20, "hitoe", [collar, hem], [collar, hem, lining])
    expect admin().put("/patterns/{hitoe}", lined).status() == 204
    expect_plan(room.teacher, ben, [cotton, silk].map(fabric_id => {
      model.PlannedGarment { ..on_yukata(none, [sewing(lining, fabric_id)]), pattern_id: nagajuban }
    }))

    expect_plan(
      room.teacher,
      dai,
      [in_wool],
      [model.Blocked { skill_id: lining, reason: "no_pattern" }],
    )

    raised = skill_body("lining", fabrics: 4, days: 365)
    expect admin().put("/skills/{lining}", raised).status() == 204
    too_few = [model.Blocked { skill_id: lining, reason: "too_few_fabrics" }]
    expect_plan(room.teacher, ben, [], too_few)
    expect_plan(room.teacher, dai, [in_wool], too_few)

    path = "/students/{ben.id}/plan"
    expect room.teacher.get(path).body == ben.client.get(path).body
    (hers, nobodys) =
      (ben.client.get("/students/{aiko.id}/plan"), ben.client.get("/students/99/plan"))
    expect hers.status() == 404 and nobodys.status() == 404 and hers.body == nobodys.body
    expect anonymous().get(path).status() == 401
  })
}

test "a plan leaves out the id of a new garment, and of a mark that isn't at risk" {
  with_school((sato, aiko) => {
    _ = pass(sato, aiko, cotton, [collar, hem])
    expect aiko.client.get("/students/{aiko.id}/plan").body
      == `{"student_id":3,"garments":[{"pattern_id":1,"sewings":[`
        + `{"skill_id":1,"fabric_id":2,"is_resewing":false},`
        + `{"skill_id":2,"fabric_id":2,"is_resewing":false}]}],"blocked":[]}`
    expect sato.get("/students/{sato.get("/me").int_at("id")}/plan").status() == 404
  })
}

// She begins her next pattern while one or another of the plan's statements is held up.
test "a plan is for the work as it stood at one moment" {
  with_school((sato, aiko) => {
    for fabric in [cotton, silk] { _ = pass(sato, aiko, fabric, [collar, hem]) }
    path = "/students/{aiko.id}/plan?days=100"
    before = sato.get(path).body
    (during, _) = simulate(
      only: [:slow],
      () => tasks.all(
        () => aiko.client.get(path),
        () => {
          wait(200ms)
          begin(sato, aiko, hitoe)
        },
      ),
    )

    // The database ends any route's transaction once it has been held up for 3 s.
    if during.status() == 503 { return }
    expect during.body == before or during.body == sato.get(path).body
  })
}

// ## Planning further ahead than a skill lasts

// Returns the sewings on the student's one garment.
fn sewings_for(student: Person, query: Str) -> Text {
  reply = student.client.get("/students/{student.id}/plan{query}")
  expect reply.int_at("garments.size") == 1
  reply.json_at("garments.0.sewings")
}

test "a plan says how long to wait before a sewing that wouldn't last until its day" {
  with_short_course((sato, aiko) => {
    id = begin(sato, aiko).int_at("id")
    for (query, waiting) in [
      ("?days=60", `,"wait_days":30`),
      ("?days=31", `,"wait_days":1`),
      ("?days=30", ""),
      ("", ""),
    ] {
      on_collar = `{"skill_id":1,"fabric_id":1,"is_resewing":false` + waiting + "}"
      on_hem = `{"skill_id":2,"fabric_id":1,"is_resewing":false}`
      expect sewings_for(aiko, query) == "[{on_collar},{on_hem}]"
    }

    expect mark(sato, id, Work { skill_id: hem }).int_at("id") == 1
    expect mark(sato, id, Work { skill_id: collar }).int_at("id") == 2
    expect sewings_for(aiko, "?days=60")
      == `[{"skill_id":1,"fabric_id":1,"is_resewing":true,"risks_mark_id":2,"wait_days":30}]`
  })
}

test "a plan for after her marks have lapsed has her wait, and risks the marks that count today" {
  with_collar_course((sato, momen) => {
    chie = add_person("chie", "student")
    (first, second) = (pass(sato, chie, cotton, [collar]), pass(sato, chie, momen, [collar]))
    expect merge(momen, into: cotton).status() == 204

    in_cotton = resewing(collar, cotton, risks_mark_id: 1)
    in_wool = resewing(collar, wool, risks_mark_id: 2)
    sooner = plan_of(sato, chie, "?days=29")
    expect sooner.garments == [on_yukata(second, [in_wool])] and sooner.blocked.is_empty()

    later = plan_of(sato, chie, "?days=31")
    expect later.blocked.is_empty()
    expect later.garments == [
      on_yukata(first, [model.Sewing { ..in_cotton, wait_days: 1 }]),
      on_yukata(second, [model.Sewing { ..in_wool, wait_days: 1 }]),
    ]
  })
}

// ## Random terms

// They begin the new garments today, and pass each sewing on some day from the end of its wait to
// the day that they planned for.
fn Term.follow(edit self, student: model.Student, plan: model.Plan, days: Int) {
  var garments = List<model.Garment>()
  for planned in plan.garments {
    id = planned.garment_id else begin(@teacher, @person(student), planned.pattern_id).int_at("id")
    garments.push(model.Garment { id, student_id: student.id, pattern_id: planned.pattern_id })
    @school.garments.push_unique(garments[garments.size - 1])
  }

  move_clock(day * days)
  @today += day * days
  for at, garment in garments {
    for model.Sewing { skill_id, fabric_id, wait_days, .. } in plan.garments[at].sewings {
      // No sewing so far has mastered this skill, so this one can't be spared.
      expect progress_of(@person(student)).weaknesses.has(skill_id)

      // It's an hour into the day, since time passes between the plan and the last look at it.
      most_early = days - (wait_days else 0)
      days_early = [most_early, most_early / 2, 0][@school.marks.size % 3]
      sewn_at = min(@today - day * days_early + 1h, @today)
      if wait_days is not none and days_early == most_early { @seen.add("waited just enough") }
      work = Work { skill_id, fabric_id, sewn_at }
      id = mark(@teacher, garment.id, work).int_at("id")
      @school.marks.push(model.Mark {
        id,
        garment,
        skill_id,
        fabric_id,
        score: work.score,
        is_aided: false,
        sewn_at,
      })
    }
  }

  expect progress_of(@person(student)).weaknesses == plan.blocked.map(one => one.skill_id)
  if not plan.garments.is_empty() {
    @seen.add(if days > 0 { "followed later" } else { "followed" })
  }
}

// Asks for as many fabrics as the school has, or for one more.
fn Term.ask_for_fabrics(edit self) {
  edit skill = @school.skills[@rng.below(@school.skills.size)]
  skill.fabrics_needed = @school.fabrics.size + @rng.below(2)
  expect admin().put("/skills/{skill.id}", body_of_skill(skill)).status() == 204
}

// Adds a skill that the student needs next, and that only a pattern below their furthest step has.
// The pattern requires one of the first three skills, if an earlier one teaches that.
fn Term.add_skill_behind(edit self, student: model.Student) {
  begun = @school.patterns.filter(one => @school.has_begun(student, one.id))
  furthest = begun.map(one => one.step).max() else return
  id = @school.skills.size + 1
  @school.skills.push(model.Skill { ..pick(edit @rng, @school.skills), id, name: "skill {id}" })
  expect admin().post("/skills", body_of_skill(@school.skills[id - 1])).int_at("id") == id

  behind = model_pattern(unsaved, step: furthest - 1, [(hem, 70), (id, 70)], requires: [])
  @save_pattern(model.Pattern { ..behind, requires: [1 + @rng.below(3)] })
  @save_pattern(behind)
  next = @school.next_pattern(student) else return
  @save_pattern(model.Pattern { ..next, requires: next.requires + [id] })
}

test "through a term, each plan is the model's, and following one leaves only its blocked skills" {
  set_time_limit(120s)
  seed = each(1..=3)
  with_server(() => {
    var term = begin_term(seed)
    for step in 0..500 {
      student = term.pick_for_plan(step)
      if step % 100 == 99 { term.add_skill_behind(student) }
      match term.rng.below(32) {
        0..=9 => term.begin_garment(student)
        10..=18 => term.sew_again(student)
        19..=20 => term.withdraw(student)
        21..=23 => term.change_skill()
        24 => term.ask_for_fabrics()
        25..=30 => term.change_pattern()
        else => term.pass_days()
      }

      days = pick(edit term.rng, [0, 0, 0, 1, 9, 30, 365])
      plan = term.compare_plan(student, days)
      if days < 30 and term.rng.below(10) == 0 { term.follow(student, plan, days) }
    }

    for event in [
      "too_few_fabrics", "no_pattern", "new", "optional", "risk", "followed", "followed later",
    ] {
      expect term.seen.has(event)
    }
  })
}

test "through a term of plans for far ahead, a student who waits as told wastes no work" {
  set_time_limit(120s)
  seed = each(1..=3)
  with_server(() => {
    var term = begin_term(seed)
    for step in 0..60 {
      student = term.pick_for_plan(step)
      term.begin_garment(student)
      term.sew_again(student)
      if step % 4 == 0 { term.change_skill() }

      lasts = pick(edit term.rng, term.school.skills).recent_days
      days = pick(edit term.rng, [lasts - 1, lasts, lasts + 1, lasts + 20, 365])
      term.follow(student, term.compare_plan(student, days), days)
    }

    expect term.seen.has("waited just enough")
  })
}
