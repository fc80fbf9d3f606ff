import sql
import server/scenarios { Reply, TestClient }
import ./calls {
  Person, Work, add_pattern, add_person, add_yearly_skill, admin, at_once, begin, collar,
  collar_counts, cotton, database_refusal, expect_plan, fabric_names, hitoe, mark, merge, on_yukata,
  pass, pick, progress_of, resewing, sewing, silk, skill_body, try_adding_fabric, wool, yukata,
}
import ./main { with_server }
import ./model
import ./random_term { Term, begin_term }
import ./schools { with_course, with_school }

with main

// ## Merging

data Pupil { person: Person, yukatas: List<Int>, marks: List<Int> }

// Adds a student who has sewn a yukata's collar in each of these fabrics, with that score.
fn add_pupil(teacher: TestClient, name: Str, collars: [(Int, Int)]) -> Pupil {
  var pupil = Pupil { person: add_person(name, "student"), yukatas: [], marks: [] }
  for (fabric_id, score) in collars {
    id = begin(teacher, pupil.person).int_at("id")
    pupil.yukatas.push(id)
    pupil.marks.push(mark(teacher, id, Work { fabric_id, score }).int_at("id"))
  }

  pupil
}

fn Pupil.is_ready(self) -> Bool { progress_of(@person).is_ready }

// A school that lists cotton under three names, and has wool but no silk.
data CottonSchool {
  momen: Int,
  plain_cotton: Int,
  teacher: TestClient,
  aiko: Pupil,
  ben: Pupil,
  chie: Pupil,
  dai: Pupil,
  emi: Pupil,
  fumi: Pupil,
}

fn add_cotton_school() -> CottonSchool {
  expect add_yearly_skill("collar") == collar
  expect calls.add_fabric("cotton") == cotton
  momen = calls.add_fabric("momen")
  expect calls.add_fabric("wool") == wool
  plain_cotton = calls.add_fabric("plain cotton")
  expect add_pattern(10, "yukata", [collar], requires: []) == yukata
  expect add_pattern(20, "hitoe", [collar], requires: [collar]) == hitoe

  teacher = add_person("sato", "teacher").client
  school = CottonSchool {
    momen,
    plain_cotton,
    aiko: add_pupil(teacher, "aiko", [(cotton, 85), (momen, 85)]),
    ben: add_pupil(teacher, "ben", [(momen, 85), (wool, 85)]),
    chie: add_pupil(teacher, "chie", [(cotton, 85), (momen, 85)]),
    dai: add_pupil(teacher, "dai", [(cotton, 85)]),
    emi: add_pupil(teacher, "emi", [(momen, 50), (wool, 85)]),
    fumi: add_pupil(teacher, "fumi", [(momen, 85), (plain_cotton, 85)]),
    teacher,
  }

  expect begin(school.teacher, school.chie.person, hitoe).status() == 201
  school
}

// The grid and their progress both have to say this of their collars.
fn CottonSchool.expect_collars(self, pupil: Pupil, garments: Int, fabrics: Int, is_mastered: Bool) {
  shown = progress_of(pupil.person).skills[0]
  expect (shown.garments, shown.fabrics, shown.is_mastered) == (garments, fabrics, is_mastered)

  rows = json.decode_strict<model.Grid>(@teacher.get("/grid").body).items
  expect rows.first_where(row => row.student_id == pupil.person.id)?.cells
    == [model.Cell { skill_id: collar, garments, fabrics, is_mastered }]
}

// Work in momen becomes work in cotton, and nobody loses a garment.
fn CottonSchool.merge_momen(self) {
  expect @aiko.is_ready() and @ben.is_ready() and @fumi.is_ready()
  expect_plan(@teacher, @dai.person, [on_yukata(none, [sewing(collar, @momen)])])
  expect merge(@momen, into: cotton, by: @teacher).status() == 403
  expect merge(@momen, into: cotton, by: @aiko.person.client).status() == 403
  expect merge(@momen, into: cotton).status() == 204
  expect fabric_names() == ["cotton", "wool", "plain cotton"]

  @expect_collars(@aiko, garments: 2, fabrics: 1, is_mastered: false)
  expect begin(@teacher, @aiko.person, hitoe).text_at("code") == "skills_missing"
  expect json.decode_strict<model.Groups>(@teacher.get("/lesson-groups").body).groups.any(group => {
    group.skill_id == collar and group.students.any(one => one.id == @aiko.person.id)
  })

  expect @ben.is_ready() and @fumi.is_ready()

  @expect_collars(@chie, garments: 2, fabrics: 1, is_mastered: false)
  expect @chie.person.client.get("/garments").int_at("items.2.pattern_id") == hitoe
  expect begin(@teacher, @chie.person, hitoe).status() == 201
}

fn CottonSchool.plan_without_momen(self) {
  expect_plan(@teacher, @dai.person, [on_yukata(none, [sewing(collar, wool)])])
  expect_plan(@teacher, @emi.person, [on_yukata(@emi.yukatas[0], [resewing(collar, cotton)])])
  expect_plan(@teacher, @aiko.person, [
    on_yukata(@aiko.yukatas[1], [resewing(collar, wool, @aiko.marks[1])]),
  ])
  expect mark(@teacher, @aiko.yukatas[1], Work { fabric_id: wool, score: 85 }).status() == 201
  expect @aiko.is_ready()
}

fn CottonSchool.requests_naming(self, fabric_id: Int) -> List<Reply> {
  [
    mark(@teacher, @dai.yukatas[0], Work { fabric_id }),
    admin().delete("/fabrics/{fabric_id}"),
    merge(fabric_id, into: wool),
    merge(wool, into: fabric_id),
  ]
}

// Each refusal is the same as for an id that was never a fabric's.
fn CottonSchool.refuse_momen(self) {
  (momens, unknowns) = (@requests_naming(@momen), @requests_naming(99))
  expect momens.map(reply => reply.status()) == [400, 404, 404, 400]
  expect momens.map(reply => copy reply.body) == unknowns.map(reply => copy reply.body)
  expect try_adding_fabric("Momen").status() == 409
  expect merge(wool, into: wool).status() == 400
  expect fabric_names() == ["cotton", "wool", "plain cotton"]
}

// Cotton takes momen along.
fn CottonSchool.merge_cotton(self) {
  expect merge(cotton, into: @plain_cotton).status() == 204
  expect fabric_names() == ["wool", "plain cotton"]
  @expect_collars(@fumi, garments: 2, fabrics: 1, is_mastered: false)
  expect @ben.is_ready() and @aiko.is_ready()
  expect_plan(@teacher, @emi.person, [
    on_yukata(@emi.yukatas[0], [resewing(collar, @plain_cotton)]),
  ])
}

test "two entries that are merged are one fabric from then on" {
  with_server(() => {
    school = add_cotton_school()
    school.merge_momen()
    school.plan_without_momen()
    school.refuse_momen()
    school.merge_cotton()

    raised = skill_body("collar", fabrics: 3, days: 365)
    expect admin().put("/skills/{collar}", raised).status() == 204
    too_few = model.Blocked { skill_id: collar, reason: "too_few_fabrics" }
    expect_plan(school.teacher, school.dai.person, [], [too_few])

    (kept, kinu) = (calls.add_fabric("silk"), calls.add_fabric("kinu"))
    expect merge(kinu, into: kept).status() == 204
    expect admin().delete("/fabrics/{kept}").status() == 204
    expect ["silk", "kinu"].all(name => try_adding_fabric(name).status() == 201)
  })
}

test "a merge of an unknown fabric gets 404 whatever its body, and otherwise a bad body gets 400" {
  with_course(() => {
    for body in ["", "\{", `{}`, `{"into":null}`, `{"into":"silk"}`, `{"into":99}`, `{"into":1}`] {
      expect admin().post("/fabrics/99/merge", body).status() == 404
      expect admin().post("/fabrics/{cotton}/merge", body).status() == 400
    }

    expect fabric_names() == ["cotton", "silk"]
  })
}

test "a merge rewrites no mark, and progress shows the kept fabric" {
  with_school((sato, aiko) => {
    path = "/garments/{pass(sato, aiko, silk, [collar])}/marks"
    before = sato.get(path).body
    expect merge(silk, into: cotton).status() == 204
    expect sato.get(path).body == before
    expect progress_of(aiko).skills[0].marks.map(one => one.fabric_id) == [cotton]
  })
}

// Unlike a merge, this changes just that entry's row.
fn repointing(id: Int, into: Int?) -> sql.Statement {
  "update fabric set merged_into = {into} where id = {id}"
}

test "the database refuses to list a merged entry again, or to leave one merged into another" {
  with_course(() => {
    expect calls.add_fabric("wool") == wool and merge(cotton, into: silk).status() == 204
    expect database_refusal(repointing(cotton, into: none)).contains("merged_fabric_stays_merged")
    for (id, into) in [(silk, wool), (wool, cotton), (silk, cotton), (wool, wool)] {
      expect database_refusal(repointing(id, into)).contains("kept_fabric_is_not_merged")
    }

    expect database_refusal(repointing(wool, into: silk)) == ""
  })
}

// ## Deleting a kept fabric

test "a kept fabric can't be deleted if any of its entries was ever used" {
  (used, is_withdrawn) = (each(cotton, silk, wool), each(false, true))
  with_school((sato, aiko) => {
    expect calls.add_fabric("wool") == wool
    _ = pass(sato, aiko, used, [collar])
    if is_withdrawn { expect sato.post("/marks/1/withdraw", "").status() == 204 }
    expect merge(cotton, into: silk).status() == 204 and merge(silk, into: wool).status() == 204
    expect admin().delete("/fabrics/{wool}").status() == 409
    expect ["cotton", "silk", "wool"].all(name => try_adding_fabric(name).status() == 409)
  })
}

test "deleting an unused fabric frees the names that came to it through two merges" {
  with_course(() => {
    expect calls.add_fabric("wool") == wool
    expect merge(cotton, into: silk).status() == 204 and merge(silk, into: wool).status() == 204
    expect admin().delete("/fabrics/{wool}").status() == 204
    expect ["cotton", "silk", "wool"].all(name => try_adding_fabric(name).status() == 201)
  })
}

// ## Merging while others act

test "of two fabrics that are merged into each other at once, one is kept" {
  with_school((sato, aiko) => {
    for fabric in [cotton, silk] { _ = pass(sato, aiko, fabric, [collar]) }
    statuses = at_once(() => merge(cotton, into: silk), () => merge(silk, into: cotton))
    expect (statuses, fabric_names())
      == if statuses.0 == 204 { ((204, 400), ["silk"]) } else { ((400, 204), ["cotton"]) }
    expect collar_counts(sato) == (2, 1)
  })
}

test "an entry isn't left behind by a fabric that's merged on at the same time" {
  with_school((sato, aiko) => {
    expect calls.add_fabric("wool") == wool
    for fabric in [cotton, silk, wool] { _ = pass(sato, aiko, fabric, [collar]) }
    statuses = at_once(() => merge(cotton, into: silk), () => merge(silk, into: wool))
    expect (statuses, collar_counts(sato))
      == if statuses.0 == 204 { ((204, 204), (3, 1)) } else { ((400, 204), (3, 2)) }
  })
}

test "a mark in an entry that's merged at the same time is refused, or is in the kept fabric" {
  with_school((sato, aiko) => {
    _ = pass(sato, aiko, cotton, [collar])
    id = begin(sato, aiko).int_at("id")
    statuses =
      at_once(() => mark(sato, id, Work { fabric_id: silk }), () => merge(silk, into: cotton))
    expect (statuses, collar_counts(sato))
      == if statuses.0 == 201 { ((201, 204), (2, 1)) } else { ((400, 204), (1, 1)) }
  })
}

test "work isn't lost to a kept fabric that's deleted during the merge" {
  with_school((sato, aiko) => {
    _ = pass(sato, aiko, silk, [collar])
    statuses = at_once(() => merge(silk, into: cotton), () => admin().delete("/fabrics/{cotton}"))
    expect (statuses, fabric_names())
      == if statuses.0 == 204 { ((204, 409), ["cotton"]) } else { ((400, 204), ["silk"]) }
    expect collar_counts(sato) == (1, 1)
  })
}

// ## A random term

// Usually a listed fabric's id, and otherwise any that there has been, or the next.
fn Term.some_fabric(edit self) -> Int {
  if @rng.below(4) > 0 { return pick(edit @rng, @school.fabrics) }
  1 + @rng.below(@school.fabrics[@school.fabrics.size - 1] + 1)
}

fn Term.shown_cells(self) -> List<model.Cell> {
  json.decode_strict<model.Grid>(@teacher.get("/grid").body).items.flat_map(row => copy row.cells)
}

fn Term.merge_fabric(edit self) {
  (id, into, before) = (@some_fabric(), @some_fabric(), @shown_cells())
  status = merge(id, into).status()
  expect status == @school.merge_fabric(id, into)
  @seen.add("merge {status}")

  // Whatever the model says, nobody gains or loses a garment, or has more fabrics than are listed.
  after = @shown_cells()
  expect after.map(cell => cell.garments) == before.map(cell => cell.garments)
  expect after.all(cell => cell.fabrics <= fabric_names().size)
  if after.count(cell => cell.is_mastered) < before.count(cell => cell.is_mastered) {
    @seen.add("mastery lost")
  }
}

fn Term.delete_fabric(edit self) {
  if @school.fabrics.size == 1 { return }  // There has to be one to sew in.
  id = @some_fabric()
  status = admin().delete("/fabrics/{id}").status()
  expect status == @school.delete_fabric(id)
  @seen.add("delete {status}")
}

test "through a term in which fabrics are merged, the server agrees with the model" {
  set_time_limit(120s)
  seed = each(1..=3)
  with_server(() => {
    var term = begin_term(seed)
    for step in 0..300 {
      student = term.pick_for_plan(step)
      match term.rng.below(24) {
        0..=7 => term.begin_garment(student)
        8..=12 => term.sew_again(student)
        13 => term.withdraw(student)
        14..=16 => term.merge_fabric()
        17..=19 => term.delete_fabric()
        else => if term.school.fabrics.size < 4 {
          term.school.fabrics.push(calls.add_fabric("fabric {step}"))
        }
      }

      term.compare(student)
      _ = term.compare_plan(student, pick(edit term.rng, [0, 0, 30]))
    }

    // In the end, they all turn out to be the same cloth.
    while term.school.fabrics.size > 1 { term.merge_fabric() }
    for student in copy term.school.students {
      term.compare(student)
      _ = term.compare_plan(student, days: 365)
    }

    for event in [
      "merge 204", "merge 400", "merge 404", "delete 204", "delete 404", "delete 409",
      "mastery lost", "skills_missing", "advanced", "too_few_fabrics", "risk",
    ] {
      expect term.seen.has(event)
    }
  })
}
