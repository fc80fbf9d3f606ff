// Plans what a student should sew to master their weaknesses.
import json { Json }
import sql { Row }
import ./access { Skill }
import ./part_choice { GarmentPart }
import ./mastery { Attempt, BySkill, Cell, Standard }
import ./fabric_choice { Pick, Practice }
import ./readiness { Stage }
import ./school_records { History, Syllabus }

pub data Plan is Json { student_id: Int, garments: List<PlannedGarment>, blocked: List<Blocked> }

// A new garment has no `garment_id`.
pub data PlannedGarment is Json { pattern_id: Int, garment_id: Int?, sewings: List<Sewing> = [] }

pub data Sewing is Json {
  skill_id: Int,
  fabric_id: Int,
  is_resewing: Bool,
  risks_mark_id: Int?,
  wait_days: Int?,
}

pub data Blocked is Json { skill_id: Int, reason: Reason }
pub type Reason = too_few_fabrics | no_pattern
pub Reason is Json

pub type DaysAhead = Int where 0 <= it <= 365

pub data BegunGarment is Row { id: Int, pattern_id: Int }

// What there is to sew with: the student's garments and the school's fabrics, each in order of id.
pub data Supplies { garments: List<BegunGarment>, fabrics: List<Int> }

pub fn make(history: History, supplies: Supplies, today: Syllabus, days: DaysAhead) -> Plan {
  claim result.student_id == history.student.id
  claim result.clears_the_way(history, today, days)

  // No new garment would be refused today, or would move them on.
  spec standing = history.standing(today)
  claim every garment in result.garments {
    if garment.garment_id is none and readiness.has_own_ids(today.course) {
      standing.refusal(today.course, garment.pattern_id) is none
        and standing.next_stage(today.course)?.pattern_id != garment.pattern_id
    }
  }

  // No work is wasted by being sewn too soon, and nobody waits longer than they have to.
  claim if today.skills.all_distinct(skill => skill.id) {
    every garment in result.garments {
      every sewing in garment.sewings {
        every skill in today.skills {
          if skill.id == sewing.skill_id { is_well_timed(sewing, skill, days) }
        }
      }
    }
  }

  // Nothing is given up on without cause.
  claim every one in result.blocked {
    any skill in today.skills {
      is_true_of(one, skill, supplies.fabrics, standing.practice_stages(today.course))
    }
  }

  planned_for = Syllabus { ..today, now: today.now + 24h * days }
  stages = history.standing(today).practice_stages(today.course)
  weak = history.standing(planned_for).weaknesses(today.course)
  skills = today.skills.filter(skill => weak.has(skill.id))
  blocked = blocked_among(skills, supplies.fabrics, stages)
  attempts = BySkill(history.attempts)
  weaknesses = skills
    .filter(skill => not blocked.any(one => one.skill_id == skill.id))
    .map(
      skill => Weakness(school_records.standard_of(skill), attempts.at(skill.id), planned_for.now)
    )

  var bench = Bench.new(weaknesses, history.attempts, stages)
  begun =
    supplies.garments.map(one => PlannedGarment { pattern_id: one.pattern_id, garment_id: one.id })
  for garment in begun { bench.add(garment) }
  new = new_garments(bench.shortages(), stages)
    .map(pattern_id => PlannedGarment { pattern_id, garment_id: none })
  for garment in new { bench.add(garment) }

  picks =
    fabric_choice.pick_fabrics(bench.weaknesses.map((_, one) => one.practice()), supplies.fabrics)
  waits = Map.of(today.skills, skill => (skill.id, wait_for(skill, days)))
  garments = with_sewings(begun + new, picks, counting_marks(attempts, today), waits)
  made = Plan { student_id: history.student.id, garments, blocked }
  if not made.clears_the_way(history, today, days) { panic("the plan has a mistake") }
  made
}

// ## Checking a plan

// Whether passing every sewing would leave just the blocked skills, and none could be spared.
fn Plan.clears_the_way(self, history: History, today: Syllabus, days: DaysAhead) -> Bool {
  planned_for = Syllabus { ..today, now: today.now + 24h * days }
  left = @followed(history, today.now).standing(planned_for).weaknesses(planned_for.course)
  if left != @blocked.map(one => one.skill_id) { return false }

  var sewings = Map<Int, Int>()
  for garment in @garments {
    for sewing in garment.sewings { sewings.increment(sewing.skill_id) }
  }

  // A sewing adds one garment and one fabric at most, so no fewer than these would do.
  before = history.standing(planned_for)
  to_master = Set.of(before.weaknesses(planned_for.course)).difference(Set.of(left))
  for at, skill in planned_for.skills {
    (cell, standard) = (before.cells[at], school_records.standard_of(skill))
    fewest = max(cell.more_garments(standard), cell.more_fabrics(standard))
    if (sewings.get(skill.id) else 0) != if to_master.has(skill.id) { fewest } else { 0 } {
      return false
    }
  }

  true
}

// Of two sewings at the same moment, the one with the higher id stands. A planned sewing would be
// marked after all that are saved, so it has to win that tie.
const future_mark_id = Int.max_value()

// Returns their history once they've begun each garment, and passed each sewing unaided as soon as
// its wait is over, which is when it has the longest to last.
fn Plan.followed(self, take history: History, now: Moment) -> History {
  // Another server's clock may have dated a mark a little ahead of this one's.
  latest = history.attempts.map(mark => mark.sewn_at).max() else now
  for at, garment in @garments {
    history.begun.push_unique(garment.pattern_id)
    history.attempts.append(garment.sewings.map(sewing => Attempt {
      mark_id: future_mark_id,
      garment_id: garment.garment_id else (-1 - at),  // no saved garment has such an id
      skill_id: sewing.skill_id,
      fabric_id: sewing.fabric_id,
      score: 100,
      pass_score: 100,
      help: :unaided,
      sewn_at: max(now + 24h * (sewing.wait_days else 0), latest),
    }))
  }

  history
}

// ## Weaknesses

spec fn is_true_of(blocked: Blocked, skill: Skill, fabrics: [Int], stages: [Stage]) -> Bool {
  blocked.skill_id == skill.id and match blocked.reason {
    :too_few_fabrics => fabrics.size < skill.fabrics_needed
    :no_pattern => fabrics.size >= skill.fabrics_needed
      and every stage in stages { not stage.exercises.has(skill.id) }
  }
}

// Each begun garment is of one of `stages`, so a weakness that none of them exercises is short.
fn blocked_among(weaknesses: [Skill], fabrics: [Int], stages: [Stage]) -> List<Blocked> {
  claim every one in result {
    any skill in weaknesses { is_true_of(one, skill, fabrics, stages) }
  }

  exercised = Set.of(stages.flat_map(stage => copy stage.exercises))
  weaknesses.filter_map(skill => if fabrics.size < skill.fabrics_needed {
    Blocked { skill_id: skill.id, reason: :too_few_fabrics }
  } else if not exercised.has(skill.id) {
    Blocked { skill_id: skill.id, reason: :no_pattern }
  } else {
    none
  })
}

// A weakness as of the day that's planned for, with its part on each garment that has one.
type Weakness {
  standard: Standard,
  cell: Cell,
  evidence: Map<Int, Int>,  // each piece's fabric, by its garment's id
  parts: List<GarmentPart> = [],
}

fn Weakness.new(standard: Standard, attempts: [Attempt], day: Moment) -> Weakness {
  pieces = mastery.evidence(attempts, standard, day)
  evidence = Map.of(pieces, piece => (piece.garment_id, piece.fabric_id))
  Weakness { standard, cell: mastery.assess(attempts, standard, day), evidence }
}

// It's short while this is above 0.
fn Weakness.shortage(self) -> Int {
  @cell.more_garments(@standard) - @parts.count(part => part.evidence_fabric is none)
}

fn Weakness.practice(self) -> Practice {
  parts = part_choice.parts_to_sew(@parts, @cell, @standard)
  Practice { standard: @standard, evidence_fabrics: @evidence.values(), parts }
}

// ## The garments to sew on

// Gives each weakness its parts, as the garments are added, oldest first.
type Bench {
  weaknesses: Map<Int, Weakness>,
  exercises: Map<Int, List<Int>>,  // the weaknesses that each pattern has parts for
  marks: Map<Int, List<Attempt>>,  // each garment's, earliest first
  garment_count: Size = 0,
}

fn Bench.new(planned: [Weakness], attempts: [Attempt], stages: [Stage]) -> Bench {
  weaknesses = Map.of(planned, one => (one.standard.skill_id, copy one))
  exercises =
    Map.of(stages, stage => (stage.pattern_id, stage.exercises.filter(id => weaknesses.has(id))))
  marks = attempts.sorted_by(mark => (mark.sewn_at, mark.mark_id)).group_by(mark => mark.garment_id)
  Bench { weaknesses, exercises, marks }
}

fn Bench.add(edit self, garment: PlannedGarment) {
  PlannedGarment { pattern_id, garment_id, .. } = garment
  marks: [Attempt] = if garment_id is some(id) { @marks.get(id) else [] } else { [] }
  latest_fabrics = Map.of(marks, mark => (mark.skill_id, mark.fabric_id))
  for skill_id in @exercises[pattern_id] {
    edit weakness = @weaknesses[skill_id]
    weakness.parts.push(GarmentPart {
      place: @garment_count,
      is_marked: latest_fabrics.has(skill_id),
      own_fabric: latest_fabrics.get(skill_id) else marks.first()?.fabric_id,
      evidence_fabric: if garment_id is some(id) { weakness.evidence.get(id) } else { none },
    })
  }

  @garment_count += 1
}

fn Bench.shortages(self) -> Map<Int, Int> {
  Map.of_pairs(@weaknesses.map((skill_id, weakness) => (skill_id, weakness.shortage())))
    .filter((_, shortage) => shortage > 0)
}

// Returns the patterns' ids, in the order chosen. `shortages` says how many more garments each
// short weakness needs, and one of `stages` has to have its part.
fn new_garments(take shortages: Map<Int, Int>, stages: [Stage]) -> List<Int> {
  claim every pattern_id in result {
    any stage in stages { stage.pattern_id == pattern_id }
  }

  var chosen = List<Int>()
  while not shortages.is_empty() {
    best = stages.max_by(stage => (stage.exercises.count(id => shortages.has(id)), stage.step))
      else panic("a weakness with no pattern is blocked")
    helped = best.exercises.filter(id => shortages.has(id))

    // It stays the best until one of those weaknesses has enough.
    copies =
      helped.map(id => shortages[id]).min() else panic("a weakness with no pattern is blocked")
    chosen.grow_by(copies, best.pattern_id)
    for id in helped {
      shortages[id] -= copies
      if shortages[id] == 0 { shortages.swap_remove(id) }
    }
  }

  chosen
}

// ## Sewings

// Whenever it's passed, it still counts on the day that's planned for exactly if its wait was over.
spec fn is_well_timed(sewing: Sewing, skill: Skill, days: Int) -> Bool {
  (if sewing.wait_days is some(wait) { wait > 0 }) and every sewn_on in 0..=days {
    (days - sewn_on <= skill.recent_days) == (sewn_on >= (sewing.wait_days else 0))
  }
}

fn wait_for(skill: Skill, days: DaysAhead) -> Int? {
  if days > skill.recent_days { days - skill.recent_days } else { none }
}

// Returns the id of each mark that counts, by its garment's id and its skill's.
fn counting_marks(attempts: BySkill, syllabus: Syllabus) -> Map<(Int, Int), Int> {
  pieces = syllabus.skills.flat_map(skill => {
    mastery.evidence(attempts.at(skill.id), school_records.standard_of(skill), syllabus.now)
  })

  Map.of(pieces, piece => ((piece.garment_id, piece.skill_id), piece.mark_id))
}

spec fn has_waits(garment: PlannedGarment, waits: Map<Int, Int?>) -> Bool {
  every sewing in garment.sewings { waits.get(sewing.skill_id) == some(sewing.wait_days) }
}

// Leaves out any garment that gets none.
fn with_sewings(
  take garments: List<PlannedGarment>,
  picks: [Pick],
  counting: Map<(Int, Int), Int>,
  waits: Map<Int, Int?>,
) -> List<PlannedGarment> {
  claim every garment in result {
    any given in old garments {
      given.pattern_id == garment.pattern_id and given.garment_id == garment.garment_id
    }
  }

  claim if every given in old garments { given.sewings.is_empty() } {
    every garment in result { has_waits(garment, waits) }
  }

  for Pick { skill_id, part, fabric_id } in picks.sorted_by(pick => pick.skill_id) {
    invariant if every given in old garments { given.sewings.is_empty() } {
      every garment in garments { has_waits(garment, waits) }
    }

    edit garment = garments[part.place]
    risks_mark_id = if garment.garment_id is some(id) { counting.get((id, skill_id)) } else { none }
    garment.sewings.push(Sewing {
      skill_id,
      fabric_id,
      is_resewing: part.is_marked,
      risks_mark_id,
      wait_days: waits[skill_id],
    })
  }

  garments.filter(garment => not garment.sewings.is_empty())
}
