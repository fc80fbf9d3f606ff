// Decides which of one student's marks are evidence for a skill, and whether that's enough.
import json { Json }
import sql { Row }

pub type Score = Int where 0 <= it <= 100
pub type Needed = Int where 1 <= it <= 100
pub type Days = Int where 1 <= it <= 36_500

pub type Help = unaided | hint | demonstration | hands_on
pub Help is Json, Row

// What the school asks of a skill.
pub data Standard is Row {
  skill_id: Int,
  garments_needed: Needed,
  fabrics_needed: Needed,
  recent_days: Days,
}

// One sewing of one part, as it was marked. A garment has one part for each skill that it
// exercises, so two attempts with the same garment and skill are a part and its resewing.
pub data Attempt is Row {
  mark_id: Int,
  garment_id: Int,
  skill_id: Int,
  fabric_id: Int,
  score: Score,
  pass_score: Score,
  help: Help,
  sewn_at: Moment,
}

// ## The rule, in the spec's words

// Of two sewings at the same moment, the one that was marked last is the later.
spec fn is_resewing_of(later: Attempt, earlier: Attempt) -> Bool {
  later.garment_id == earlier.garment_id
    and later.skill_id == earlier.skill_id
    and (later.sewn_at > earlier.sewn_at
      or later.sewn_at == earlier.sewn_at and later.mark_id > earlier.mark_id)
}

spec fn is_evidence(
  attempt: Attempt,
  attempts: [Attempt],
  standard: Standard,
  now: Moment,
) -> Bool {
  attempt.skill_id == standard.skill_id
    and attempt.help is :unaided
    and attempt.score >= attempt.pass_score
    and now - attempt.sewn_at <= 24h * standard.recent_days
    and every other in attempts {
      not (other.help is :unaided and is_resewing_of(other, attempt))
    }
}

// The database's primary key makes this true of every attempt.
spec fn has_own_id(attempt: Attempt, attempts: [Attempt]) -> Bool {
  every other in attempts { other.mark_id != attempt.mark_id or other == attempt }
}

// ## Evidence

fn Attempt.is_after(self, other: Attempt) -> Bool {
  @sewn_at > other.sewn_at or @sewn_at == other.sewn_at and @mark_id > other.mark_id
}

fn Attempt.passes(self) -> Bool { @score >= @pass_score }

pub fn Attempt.recent_until(self, standard: Standard) -> Moment {
  @sewn_at + 24h * standard.recent_days
}

fn Attempt.is_recent(self, standard: Standard, now: Moment) -> Bool {
  now - @sewn_at <= 24h * standard.recent_days
}

fn Attempt.is_unaided_in(self, skill_id: Int) -> Bool {
  @skill_id == skill_id and @help is :unaided
}

// Returns the latest unaided attempt at the skill on each garment, by the garment's id.
fn latest_unaided(attempts: [Attempt], skill_id: Int) -> Map<Int, Attempt> {
  claim holds_latest(result, attempts, skill_id)

  var latest = Map<Int, Attempt>()
  for attempt in attempts {
    if not attempt.is_unaided_in(skill_id) { continue }
    if latest.get(attempt.garment_id) is some(kept) and not attempt.is_after(kept) { continue }
    latest[attempt.garment_id] = attempt
  }

  latest
}

spec fn holds_latest(latest: Map<Int, Attempt>, attempts: [Attempt], skill_id: Int) -> Bool {
  (every garment_id, kept in latest {
    kept.garment_id == garment_id and kept.is_unaided_in(skill_id) and attempts.has(kept)
  })
    and every attempt in attempts {
      if attempt.is_unaided_in(skill_id) {
        latest.get(attempt.garment_id) is some(kept) and not attempt.is_after(kept)
      }
    }
}

pub fn evidence(attempts: [Attempt], standard: Standard, now: Moment) -> List<Attempt> {
  // Nothing else counts, and no work that should count is left out.
  claim every piece in result {
    attempts.has(piece) and is_evidence(piece, attempts, standard, now)
  }

  claim every attempt in attempts {
    if is_evidence(attempt, attempts, standard, now) and has_own_id(attempt, attempts) {
      result.has(attempt)
    }
  }

  // However often its part is resewn, a garment gives one piece at most.
  claim every i in 0..result.size {
    every j in 0..i { result[i].garment_id != result[j].garment_id }
  }

  // Starting from these shows the prover that other skills' attempts make no difference.
  own = attempts.filter(attempt => attempt.skill_id == standard.skill_id)
  latest_unaided(own, standard.skill_id)
    .values()
    .filter(attempt => attempt.passes() and attempt.is_recent(standard, now))
}

// Whether an attempt is evidence, or else the first reason why it isn't.
pub type Verdict = counts | aided | below_pass | too_old | resewn
pub Verdict is Json

spec fn is_true_of(
  verdict: Verdict,
  attempt: Attempt,
  attempts: [Attempt],
  standard: Standard,
  now: Moment,
) -> Bool {
  is_unaided = attempt.help is :unaided
  is_pass = attempt.score >= attempt.pass_score
  is_recent = now - attempt.sewn_at <= 24h * standard.recent_days
  match verdict {
    :counts => is_evidence(attempt, attempts, standard, now)
    :aided => not is_unaided
    :below_pass => is_unaided and not is_pass
    :too_old => is_unaided and is_pass and not is_recent
    :resewn => is_unaided
      and is_pass
      and is_recent
      and any other in attempts { other.help is :unaided and is_resewing_of(other, attempt) }
  }
}

// Returns each attempt at the skill, with its verdict.
pub fn verdicts(attempts: [Attempt], standard: Standard, now: Moment) -> List<(Attempt, Verdict)> {
  claim result.map(judged => judged.0)
    == attempts.filter(attempt => attempt.skill_id == standard.skill_id)
  claim every judged in result {
    if has_own_id(judged.0, attempts) { is_true_of(judged.1, judged.0, attempts, standard, now) }
  }

  counted = Set.of(evidence(attempts, standard, now).map(piece => piece.mark_id))
  attempts.filter(attempt => attempt.skill_id == standard.skill_id).map(attempt => {
    verdict: Verdict = if counted.has(attempt.mark_id) {
      :counts
    } else if attempt.help is not :unaided {
      :aided
    } else if not attempt.passes() {
      :below_pass
    } else if not attempt.is_recent(standard, now) {
      :too_old
    } else {
      :resewn
    }

    (attempt, verdict)
  })
}

// ## Mastery

// One cell of the grid: how many different garments and fabrics the evidence for a skill has.
pub data Cell is Json { skill_id: Int, garments: Size, fabrics: Size, is_mastered: Bool }

pub fn assess(attempts: [Attempt], standard: Standard, now: Moment) -> Cell {
  claim result.skill_id == standard.skill_id
  claim result.garments == evidence(attempts, standard, now).size
  claim result.fabrics
    == Set.of(evidence(attempts, standard, now).map(piece => piece.fabric_id)).size
  claim result.is_mastered
    == (result.garments >= standard.garments_needed and result.fabrics >= standard.fabrics_needed)

  // A garment gives a skill one fabric at most.
  claim result.fabrics <= result.garments

  // Nobody masters a skill that they've never passed by themselves.
  claim if result.is_mastered {
    any attempt in attempts {
      attempt.skill_id == standard.skill_id
        and attempt.help is :unaided
        and attempt.score >= attempt.pass_score
    }
  }

  // Work on a single garment is one garment and one fabric at most, whatever it was resewn in.
  claim if every a in attempts {
    every b in attempts { a.garment_id == b.garment_id }
  } {
    result.garments <= 1 and result.fabrics <= 1
  }

  pieces = evidence(attempts, standard, now)
  fabrics = Set.of(pieces.map(piece => piece.fabric_id)).size
  Cell {
    skill_id: standard.skill_id,
    garments: pieces.size,
    fabrics,
    is_mastered: pieces.size >= standard.garments_needed and fabrics >= standard.fabrics_needed,
  }
}

// A garment gives a skill only one fabric, so each fabric takes a garment of its own.
pub fn Cell.more_garments(self, standard: Standard) -> Size {
  max(max(standard.garments_needed, standard.fabrics_needed) - @garments, 0)
}

pub fn Cell.more_fabrics(self, standard: Standard) -> Size {
  max(standard.fabrics_needed - @fabrics, 0)
}

// ## Judging many skills

// One student's attempts, so that judging each skill needn't go through them all.
pub type BySkill { groups: Map<Int, List<Attempt>> }

pub fn BySkill.new(attempts: [Attempt]) -> BySkill {
  claim every skill_id: Int {
    result.at(skill_id) == attempts.filter(attempt => attempt.skill_id == skill_id)
  }

  // So a skill is judged the same on its own attempts as on them all.
  claim every skill_id: Int {
    result.at(skill_id).filter(attempt => attempt.skill_id == skill_id) == result.at(skill_id)
  }

  BySkill { groups: attempts.group_by(attempt => attempt.skill_id) }
}

pub fn BySkill.at(self, skill_id: Int) -> [Attempt] { @groups.get(skill_id) else [] }
