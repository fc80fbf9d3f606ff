const now = Moment.from_ms(1_800_000_000_000)

// These are few, so that garments and fabrics often repeat, and the limits are often met.
type Few = Int where 1 <= it <= 5

data Sewing { garment_id: Few, fabric_id: Few, passes: Bool }

fn sew(edit attempts: List<Attempt>, garment_id: Int, fabric_id: Int, passes: Bool = true) {
  attempts.push(Attempt {
    mark_id: attempts.size + 1,
    garment_id,
    skill_id: 1,
    fabric_id,
    score: if passes { 70 } else { 69 },
    pass_score: 70,
    help: :unaided,
    sewn_at: now,
  })
}

// The best that a student can do with this many further garments is to pass on each, and to resew
// each part that counts, every one in a fabric of its own.
fn can_master(skill: Skill, take attempts: List<Attempt>, further: Int) -> Bool {
  standard = standings.standard_of(skill)
  passed = mastery.evidence(attempts, standard, now).map(piece => piece.garment_id)
  for fabric_id, garment_id in passed + List.filled_by(further, at => 100 + at) {
    sew(edit attempts, garment_id, fabric_id)
  }

  mastery.assess(attempts, standard, now).is_mastered
}

test "the garments that progress asks for are enough, and no fewer would be" (
  sewings: List<Sewing>,
  garments_needed: Few,
  fabrics_needed: Few,
) {
  skill = Skill { id: 1, name: "hem", garments_needed, fabrics_needed, recent_days: 365 }
  var attempts = List<Attempt>()
  for one in sewings {
    sew(edit attempts, one.garment_id, one.fabric_id, one.passes)
  }

  more = skill_progress(skill, attempts, now).more_garments
  expect more >= 0 and can_master(skill, attempts, more)
  for fewer in 0..more { expect not can_master(skill, attempts, fewer) }
}
