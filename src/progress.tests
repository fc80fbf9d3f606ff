import server/scenarios { day }
import ./calls {
  Work, add_person, admin, begin, collar, collar_counts, cotton, hem, hitoe, mark, pass, silk,
  skill_body, tally,
}
import ./main
import ./schools { with_school }

// ## How many more garments

const now = Moment.from_ms(1_800_000_000_000)

// These are few, so that garments and fabrics often repeat, and the limits are often met.
type Few = Int where 1 <= it <= 5

data Sewing { garment_id: Few, fabric_id: Few, passes: Bool }

fn sew(edit attempts: List<Attempt>, garment_id: Int, fabric_id: Int, passes: Bool = true) {
  attempts.push(Attempt {
    mark_id: attempts.size + 1,
    garment_id,
    skill_id: 1,
    fabric_id,
    score: if passes { 70 } else { 69 },
    pass_score: 70,
    help: :unaided,
    sewn_at: now,
  })
}

// The best that a student can do with this many further garments is to pass on each, and to resew
// each part that counts, every one in a fabric of its own.
fn can_master(skill: Skill, take attempts: List<Attempt>, further: Int) -> Bool {
  standard = school_records.standard_of(skill)
  passed = mastery.evidence(attempts, standard, now).map(piece => piece.garment_id)
  for fabric_id, garment_id in passed + List.filled_by(further, at => 100 + at) {
    sew(edit attempts, garment_id, fabric_id)
  }

  mastery.assess(attempts, standard, now).is_mastered
}

test "the garments that progress asks for are enough, and no fewer would be" (
  sewings: List<Sewing>,
  garments_needed: Few,
  fabrics_needed: Few,
) {
  skill = Skill { id: 1, name: "hem", garments_needed, fabrics_needed, recent_days: 365 }
  var attempts = List<Attempt>()
  for one in sewings {
    sew(edit attempts, one.garment_id, one.fabric_id, one.passes)
  }

  more = skill_progress(skill, attempts, now).more_garments
  expect more >= 0 and can_master(skill, attempts, more)
  for fewer in 0..more { expect not can_master(skill, attempts, fewer) }
}

// ## The route

test "a student sees what stands between them and the next garment" with main {
  with_school((sato, aiko) => {
    _ = pass(sato, aiko, cotton, [collar, hem])
    _ = pass(sato, aiko, cotton, [hem])
    id = pass(sato, aiko, silk, [collar])
    expect mark(sato, id, Work { skill_id: hem, fabric_id: silk, help: "hands_on" }).status() == 201

    reply = aiko.client.get("/students/{aiko.id}/progress")
    expect reply.json_at("next_pattern") == `{"id":2,"name":"hitoe","requires":[1,2]}`
    expect reply.json_at("is_ready") == "false" and reply.json_at("weaknesses") == "[2]"
    expect reply.contains(
      `"name":"hem","is_mastered":false,"garments":2,"fabrics":1,"more_garments":0,"more_fabrics":1`
    )
    expect reply.text_at("skills.1.marks.0.counts_until").starts_with("2027-05-30")
    expect reply.json_at("skills.1.marks.2")
      == `{"id":5,"garment_id":3,"fabric_id":2,"score":90,"verdict":"aided"}`
  })
}

test "a student's progress is shown to teachers, and to no other student" with main {
  with_school((sato, aiko) => {
    _ = pass(sato, aiko, cotton, [collar])
    path = "/students/{aiko.id}/progress"
    expect sato.get(path).body == aiko.client.get(path).body
    expect add_person("ben", "student").client.get(path).status() == 404
  })
}

test "a student is judged by the numbers that the school set for the skill" with main {
  with_school((sato, aiko) => {
    expect admin().put("/skills/{collar}", skill_body("collar", 3, 2, 30)).status() == 204
    expect tally(aiko, collar) == (0, 0, 3, 2)
    for fabric in [cotton, silk] { _ = pass(sato, aiko, fabric, [collar, hem]) }
    expect tally(aiko, collar) == (2, 2, 1, 0)
    expect begin(sato, aiko, hitoe).text_at("code") == "skills_missing"

    // A third collar is too old, until the school takes older work.
    id = begin(sato, aiko).int_at("id")
    expect mark(sato, id, Work { sewn_at: Clock.now() - day * 31 }).status() == 201
    expect begin(sato, aiko, hitoe).text_at("code") == "skills_missing"

    expect admin().put("/skills/{collar}", skill_body("collar", 2, 3, 32)).status() == 204
    expect collar_counts(sato) == (3, 2) and tally(aiko, collar) == (3, 2, 0, 1)
    expect begin(sato, aiko, hitoe).text_at("code") == "skills_missing"

    expect admin().put("/skills/{collar}", skill_body("collar", 3, 2, 32)).status() == 204
    expect tally(aiko, collar) == (3, 2, 0, 0)
    expect begin(sato, aiko, hitoe).status() == 201
  })
}
