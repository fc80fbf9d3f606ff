import tasks
import server/scenarios { day }
import server/test_db
import ./calls {
  Person, Work, add_person, admin, at_once, awase, begin, collar, collar_counts, cotton,
  database_refusal, hem, hitoe, lining, mark, pass, pattern_body, pick, progress_of, silk, yukata,
}
import ./main { with_server }
import ./model
import ./random_term { Term, begin_term }
import ./schools { with_collar_course, with_school, with_short_course }

with main

// ## Marking

test "a teacher marks a part, and only its student can read the mark" {
  with_school((sato, aiko) => {
    id = begin(sato, aiko).int_at("id")
    expect mark(aiko.client, id).status() == 403
    expect mark(sato, id, Work { fabric_id: silk, help: "hint", note: "puckered" }).status() == 201

    marks = aiko.client.get("/garments/{id}/marks")
    expect marks.contains(`"fabric_id":2,"score":90,"minutes":45,"help":"hint","note":"puckered"`)
    expect marks.int_at("items.0.marked_by") == sato.get("/me").int_at("id")
    expect add_person("ben", "student").client.get("/garments/{id}/marks").status() == 404
  })
}

test "a mark keeps all that the teacher said of it, and when" {
  with_school((sato, aiko) => {
    (id, sewn_at) = (begin(sato, aiko).int_at("id"), Moment.from_seconds(1_700_000_000))
    work = Work { skill_id: hem, fabric_id: cotton, score: 0, minutes: 75, sewn_at }
    expect mark(sato, id, work).status() == 201 and mark(sato, id).status() == 201
    expect mark(sato, id, Work { sewn_at: Moment.epoch() }).status() == 201

    marks = aiko.client.get("/garments/{id}/marks")
    expect marks.contains(`"skill_id":2,"fabric_id":1,"score":0,"minutes":75,"help":"unaided"`)
    expect marks.json_at("items.0.sewn_at") == json.encode(sewn_at)
    expect marks.is_time_near("items.0.marked_at", 0s) and marks.is_time_near("items.1.sewn_at", 0s)
  })
}

test "a mark that can't be true is refused, with the field at fault" {
  with_school((sato, aiko) => {
    id = begin(sato, aiko).int_at("id")
    for (field, work) in [
      ("skill_id", Work { skill_id: lining }),
      ("fabric_id", Work { fabric_id: 99 }),
      ("score", Work { score: 101 }),
      ("minutes", Work { minutes: 0 }),
      ("help", Work { help: "some" }),
      ("sewn_at", Work { sewn_at: Clock.now() + 1m }),
      ("sewn_at", Work { sewn_at: Moment.epoch() - 1s }),
    ] {
      reply = mark(sato, id, work)
      expect reply.status() == 400 and reply.text_at("field") == field
    }

    silent_on_help = `{"skill_id":1,"fabric_id":1,"score":90,"minutes":45}`
    expect sato.post("/garments/{id}/marks", silent_on_help).text_at("field") == "help"
    expect mark(sato, 99).status() == 404
  })
}

// This runs many times, and loses a different reply inside `simulate` each time.
test "a retry doesn't mark twice, even if a reply is lost" {
  with_school((sato, aiko) => {
    (id, retrying) = (begin(sato, aiko).int_at("id"), sato.with_header("idempotency-key", "k"))
    _ = simulate(only: [:lost_reply], () => mark(retrying, id))
    expect mark(retrying, id).status() == 201
    expect sato.get("/garments/{id}/marks").int_at("items.size") == 1
  })
}

test "teachers who mark the same part at once give it one piece of evidence" {
  with_school((sato, aiko) => {
    id = begin(sato, aiko).int_at("id")
    statuses = tasks.map_index(4, i => {
      mark(if i < 2 { copy sato } else { admin() }, id, Work { fabric_id: 1 + i % 2 }).status()
    })

    expect statuses == [201, 201, 201, 201]
    expect collar_counts(sato) == (1, 1)
  })
}

// ## A mark is never rewritten or lost

test "nothing that a mark refers to can be deleted" {
  with_school((sato, aiko) => {
    id = begin(sato, aiko).int_at("id")
    expect admin().delete("/patterns/{awase}").status() == 204
    expect admin().delete("/patterns/{hitoe}").status() == 204
    expect mark(sato, id).status() == 201
    for path in ["/garments/{id}", "/fabrics/{cotton}", "/patterns/{yukata}", "/skills/{collar}"] {
      expect admin().delete(path).status() == 409
    }

    expect admin().put("/patterns/{yukata}", pattern_body(10, "yukata", [hem], [])).status() == 409
  })
}

test "a mark isn't lost to a garment or a part that's deleted at the same time" {
  is_part = each(false, true)
  with_school((sato, aiko) => {
    expect admin().delete("/patterns/{awase}").status() == 204
    expect admin().delete("/patterns/{hitoe}").status() == 204
    id = begin(sato, aiko).int_at("id")
    statuses = at_once(
      () => mark(sato, id),
      () => if is_part {
        admin().put("/patterns/{yukata}", pattern_body(10, "yukata", [hem], []))
      } else {
        admin().delete("/garments/{id}")
      },
    )

    is_marked = statuses.0 == 201
    expect statuses
      == if is_marked {
        (201, 409)
      } else {
        (if is_part { 400 } else { 404 }, 204)
      }

    expect collar_counts(sato) == if is_marked { (1, 1) } else { (0, 0) }
  })
}

test "the database refuses to rewrite, restore or delete a mark" {
  with_school((sato, aiko) => {
    id = begin(sato, aiko).int_at("id")
    expect mark(sato, id).int_at("id") == 1 and mark(sato, id).int_at("id") == 2
    with db.Pool = db.new_pool(), db.Db = test_db.of_scene() {
      db.transaction(
        tx => tx.execute("update mark set withdrawn_at = now(), withdrawn_by = 1 where id = 2")
      )
      expect db.transaction(tx => tx.execute("update mark set score = 100 where id = 1")) fails _
      expect db.transaction(
        tx => tx.execute("update mark set withdrawn_at = null, withdrawn_by = null where id = 2")
      ) fails _
      expect db.transaction(tx => tx.execute("delete from mark")) fails _
    }
  })
}

type MarkChange {}

fn withdrawal_with(change: sql.Fragment<MarkChange>) -> sql.Statement {
  "update mark set withdrawn_at = now(), withdrawn_by = 1, {change} where id = 1"
}

// The rule lists the columns, so it would miss one that's added later. This finds them by itself.
test "the database refuses a withdrawal that changes anything else about the mark" {
  with_school((sato, aiko) => {
    ben = add_person("ben", "student")
    for fabric in [cotton, silk] { _ = pass(sato, aiko, fabric, [collar, hem]) }
    expect begin(sato, aiko, hitoe).int_at("id") == 3 and begin(sato, ben).int_at("id") == 4

    // Each of these leaves a row that the table's own constraints would accept.
    changes: List<(Text, sql.Fragment<MarkChange>)> = [
      ("id", "id = 99"),
      ("student_id", "student_id = {ben.id}, garment_id = 4"),
      ("pattern_id", "pattern_id = {hitoe}, garment_id = 3"),
      ("garment_id", "garment_id = 2"),
      ("skill_id", "skill_id = {hem}"),
      ("fabric_id", "fabric_id = {silk}"),
      ("score", "score = 100"),
      ("minutes", "minutes = 1"),
      ("help", "help = 'hint'"),
      ("note", "note = 'perfect'"),
      ("sewn_at", "sewn_at = sewn_at - interval '1 day'"),
      ("marked_at", "marked_at = marked_at + interval '1 day'"),
      ("marked_by", "marked_by = 1"),
    ]

    with db.Pool = db.new_pool(), db.Db = test_db.of_scene() {
      columns = db.all<Text>("""
        select column_name from information_schema.columns
        where table_name = 'mark' and column_name not in ('withdrawn_at', 'withdrawn_by')
        order by ordinal_position
        """)
      expect changes.map(change => copy change.0) == columns
    }

    for (_, change) in changes {
      expect database_refusal(withdrawal_with(change)).contains("mark_is_only_withdrawn")
    }

    expect database_refusal(withdrawal_with("score = score")) == ""
  })
}

// ## Withdrawing a mark

test "a withdrawn mark stays on record, with who first withdrew it" {
  with_school((sato, aiko) => {
    id = begin(sato, aiko).int_at("id")
    path = "/marks/{mark(sato, id).int_at("id")}/withdraw"
    expect aiko.client.post(path, "").status() == 403
    expect admin().post(path, "").status() == 204 and sato.post(path, "").status() == 204
    expect aiko.client.get("/garments/{id}/marks").int_at("items.0.withdrawn_by") == 1
  })
}

test "withdrawing a resewing's mark lets the earlier one stand again" {
  with_school((sato, aiko) => {
    id = pass(sato, aiko, cotton, [collar])
    mistake = mark(sato, id, Work { score: 9 }).int_at("id")
    expect collar_counts(sato) == (0, 0)
    expect sato.post("/marks/{mistake}/withdraw", "").status() == 204
    expect collar_counts(sato) == (1, 1)
  })
}

test "two teachers who withdraw a mark at once both succeed" {
  with_school((sato, aiko) => {
    _ = pass(sato, aiko, cotton, [collar])
    path = "/marks/1/withdraw"
    statuses = at_once(() => sato.post(path, ""), () => admin().post(path, ""))
    expect statuses == (204, 204) and collar_counts(sato) == (0, 0)
  })
}

// ## Correcting a mark

// Returns each mark's score, with its verdict.
fn collar_verdicts(student: Person) -> List<(Int, Text)> {
  progress_of(student).skills[0].marks.map(one => (one.score, copy one.verdict))
}

test "correcting an old mark doesn't hide a later failure" {
  with_short_course((sato, ben) => {
    (id, first_sewn) = (begin(sato, ben).int_at("id"), Clock.now() - day * 10)
    expect mark(sato, id, Work { skill_id: hem, score: 85 }).status() == 201
    slip = mark(sato, id, Work { score: 58, sewn_at: first_sewn }).int_at("id")
    expect mark(sato, id, Work { score: 40, sewn_at: Clock.now() - day * 5 }).status() == 201
    expect sato.post("/marks/{slip}/withdraw", "").status() == 204

    undated = json.encode(Work { score: 85 })
    for body in [undated, undated.replace("}", `,"sewn_at":null}`)] {
      reply = sato.post("/garments/{id}/marks", body)
      expect reply.status() == 400 and reply.text_at("field") == "sewn_at"
      expect reply.contains("withdrawn")
    }

    expect sato.get("/garments/{id}/marks").int_at("items.size") == 3
    expect mark(sato, id, Work { score: 85, sewn_at: first_sewn }).status() == 201
    expect collar_verdicts(ben) == [(40, "below_pass"), (85, "resewn")]
    expect begin(sato, ben, hitoe).text_at("code") == "skills_missing"

    // Another part, and the same part of another garment, still need no date.
    expect mark(sato, id, Work { skill_id: hem, score: 85 }).status() == 201
    expect mark(sato, begin(sato, ben).int_at("id"), Work { score: 85 }).status() == 201
    expect progress_of(ben).is_ready
  })
}

test "a correction that's entered before the withdrawal is dated now, until it's entered again" {
  with_collar_course((sato, _) => {
    ben = add_person("ben", "student")
    (id, first_sewn) = (begin(sato, ben).int_at("id"), Clock.now() - day * 10)
    slip = mark(sato, id, Work { score: 58, sewn_at: first_sewn }).int_at("id")
    expect mark(sato, id, Work { score: 40, sewn_at: Clock.now() - day * 5 }).status() == 201

    undated = mark(sato, id, Work { score: 85 })
    expect undated.status() == 201 and sato.post("/marks/{slip}/withdraw", "").status() == 204
    expect collar_verdicts(ben) == [(40, "below_pass"), (85, "counts")]
    expect progress_of(ben).skills[0].garments == 1

    expect sato.post("/marks/{undated.int_at("id")}/withdraw", "").status() == 204
    expect mark(sato, id, Work { score: 85, sewn_at: first_sewn }).status() == 201
    expect collar_verdicts(ben) == [(40, "below_pass"), (85, "resewn")]
    expect progress_of(ben).skills[0].garments == 0
  })
}

test "an undated mark that races a withdrawal is either saved first or refused" {
  with_school((sato, aiko) => {
    id = pass(sato, aiko, cotton, [collar])
    statuses = at_once(() => mark(sato, id), () => admin().post("/marks/1/withdraw", ""))
    expect (statuses, sato.get("/garments/{id}/marks").int_at("items.size"))
      == if statuses.0 == 201 { ((201, 204), 2) } else { ((400, 204), 1) }
    expect mark(sato, id).text_at("field") == "sewn_at"
  })
}

// Marks one of their parts without saying when it was sewn.
fn Term.mark_undated(edit self, student: model.Student) {
  garments = @school.garments.filter(garment => garment.student_id == student.id)
  garment = @rng.choice(garments) else return
  skill_id = pick(edit @rng, @school.pattern(garment.pattern_id).parts).skill_id
  (fabric_id, score, is_aided) = (1 + @rng.below(3), 50 + @rng.below(51), @rng.below(3) == 0)
  work = Work { skill_id, fabric_id, score, help: if is_aided { "hint" } else { "unaided" } }

  path = "/garments/{garment.id}/marks"
  before = @teacher.get(path)
  reply = mark(if @rng.below(2) == 0 { copy @teacher } else { admin() }, garment.id, work)
  after = @teacher.get(path)
  if @school.needs_date(garment, skill_id) {
    expect reply.status() == 400 and reply.text_at("field") == "sewn_at"
    expect after.body == before.body

    latest = @school.marks.last_where(one => one.garment == garment and one.skill_id == skill_id)
    @seen.add(if latest?.is_withdrawn == true { "refused" } else { "refused after a correction" })
    return
  }

  dated = "items.{before.int_at("items.size")}.sewn_at"
  expect reply.status() == 201 and after.is_time_near(dated, 0s)
  (id, sewn_at) = (reply.int_at("id"), json.decode<Moment>(after.json_at(dated)))
  @school.marks.push(model.Mark { id, garment, skill_id, fabric_id, score, is_aided, sewn_at })
  for other in @school.marks.filter(one => one.is_withdrawn) {
    if other.garment == garment { @seen.add("another part") }
    if other.garment.student_id == student.id and other.skill_id == skill_id {
      @seen.add("another garment")
    }
  }
}

test "through a term, a mark is only dated for the teacher if its part has had none withdrawn" {
  set_time_limit(120s)
  seed = each(1..=3)
  with_server(() => {
    var term = begin_term(seed)
    for _ in 0..200 {
      student = pick(edit term.rng, term.school.students)
      match term.rng.below(10) {
        0 => term.begin_garment(student)
        1..=2 => term.sew_again(student)
        3..=4 => term.withdraw(student)
        else => term.mark_undated(student)
      }

      term.compare(student)
    }

    for event in ["refused", "refused after a correction", "another part", "another garment"] {
      expect term.seen.has(event)
    }
  })
}
