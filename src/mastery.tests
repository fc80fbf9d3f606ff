const now = Moment.from_ms(1_800_000_000_000)
const collars = Standard { skill_id: 1, garments_needed: 2, fabrics_needed: 2, recent_days: 30 }
const cotton = 1
const silk = 2

// A collar that passed unaided.
fn collar(mark_id: Int, garment_id: Int, fabric_id: Int, ago: Duration = 0s) -> Attempt {
  Attempt {
    mark_id,
    garment_id,
    skill_id: 1,
    fabric_id,
    score: 70,
    pass_score: 70,
    help: :unaided,
    sewn_at: now - ago,
  }
}

fn counts(attempts: [Attempt]) -> (Int, Int, Bool) {
  cell = assess(attempts, collars, now)
  (cell.garments, cell.fabrics, cell.is_mastered)
}

test "mastery takes enough garments and enough fabrics" {
  expect counts([]) == (0, 0, false)
  expect counts([collar(1, 1, cotton), collar(2, 2, cotton), collar(3, 3, cotton)]) == (3, 1, false)
  expect counts([collar(1, 1, cotton), collar(2, 2, silk)]) == (2, 2, true)
}

test "resewing a part gives neither a second garment nor a second fabric" {
  expect counts([collar(1, 1, cotton), collar(2, 1, silk)]) == (1, 1, false)
}

test "the latest unaided sewing stands, in whatever order the marks came" {
  failed = Attempt { ..collar(2, 1, cotton, 1h), score: 69 }
  expect counts([collar(1, 1, cotton, 2h), failed]) == (0, 0, false)
  expect counts([failed, collar(3, 1, cotton, 2h)]) == (0, 0, false)
  expect counts([collar(1, 1, cotton), failed]) == (1, 1, false)

  // In a tie, the later mark stands.
  expect counts([collar(3, 1, cotton, 1h), failed]) == (1, 1, false)
  expect counts([collar(1, 1, cotton, 1h), failed]) == (0, 0, false)
}

test "work with any help neither adds evidence nor takes it away" {
  help = each(Help.hint, Help.demonstration, Help.hands_on)
  aided = Attempt { ..collar(2, 1, silk), help, score: each(0, 100) }
  expect counts([aided]) == (0, 0, false)
  expect counts([collar(1, 1, cotton, 1h), aided]) == (1, 1, false)
}

test "evidence lasts for exactly the skill's number of days" {
  expect counts([collar(1, 1, cotton, 720h)]) == (1, 1, false)
  expect counts([collar(1, 1, cotton, 720h + 1ms)]) == (0, 0, false)
}

test "another skill's marks are no evidence" {
  expect counts([Attempt { ..collar(1, 1, cotton), skill_id: 2, score: 100 }]) == (0, 0, false)
}

test "each attempt gets the reason why it doesn't count" {
  attempts = [
    collar(1, 1, cotton, 1h),
    collar(2, 1, cotton),
    Attempt { ..collar(3, 1, cotton), help: :hint },
    Attempt { ..collar(4, 2, cotton), score: 69 },
    collar(5, 3, cotton, 721h),
    Attempt { ..collar(6, 1, cotton), skill_id: 2 },
  ]

  expect verdicts(attempts, collars, now).map(judged => judged.1)
    == [:resewn, :counts, :aided, :below_pass, :too_old]
}

test "an attempt is recent until the moment that's shown" {
  attempt = collar(1, 1, cotton)
  expect attempt.is_recent(collars, attempt.recent_until(collars))
  expect not attempt.is_recent(collars, attempt.recent_until(collars) + 1ms)
}
