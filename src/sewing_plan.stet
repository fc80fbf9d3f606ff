// Plans what a student should sew to master their weaknesses.
import json { Json }
import sql { Row }
import ./access { Skill }
import ./part_choice { GarmentPart }
import ./mastery { Attempt, BySkill, Cell, Standard }
import ./fabric_choice { Pick, Practice }
import ./readiness { Stage }
import ./school_records { History, Syllabus }

pub data Plan is Json { student_id: Int, garments: List<PlannedGarment>, blocked: List<Blocked> }

// A new garment has no `garment_id`.
pub data PlannedGarment is Json { pattern_id: Int, garment_id: Int?, sewings: List<Sewing> = [] }

pub data Sewing is Json {
  skill_id: Int,
  fabric_id: Int,
  is_resewing: Bool,
  risks_mark_id: Int?,
  wait_days: Int?,
}

pub data Blocked is Json { skill_id: Int, reason: Reason }
pub type Reason = too_few_fabrics | no_pattern
pub Reason is Json

pub type DaysAhead = Int where 0 <= it <= 365

pub data BegunGarment is Row { id: Int, pattern_id: Int }

// What there is to sew with: the student's garments and the school's fabrics, each in order of id.
pub data Supplies { garments: List<BegunGarment>, fabrics: List<Int> }

pub fn make(history: History, supplies: Supplies, today: Syllabus, days: DaysAhead) -> Plan {
  claim result.student_id == history.student.id
  claim result.clears_the_way(history, today, days)

  // No new garment would be refused today, or would move them on.
  spec standing = history.standing(today)
  claim every garment in result.garments {
    if garment.garment_id is none and readiness.has_own_ids(today.course) {
      standing.refusal(today.course, garment.pattern_id) is none
        and standing.next_stage(today.course)?.pattern_id != garment.pattern_id
    }
  }

  // No work is wasted by being sewn too soon, and nobody waits longer than they have to.
  claim if today.skills.all_distinct(skill => skill.id) {
    every garment in result.garments {
      every sewing in garment.sewings {
        every skill in today.skills {
          if skill.id == sewing.skill_id { is_well_timed(sewing, skill, days) }
        }
      }
    }
  }

  // Nothing is given up on without cause.
  claim every one in result.blocked {
    any skill in today.skills {
      is_true_of(one, skill, supplies.fabrics, standing.practice_stages(today.course))
    }
  }

  stages = history.standing(today).practice_stages(today.course)
  weak = weak_skills(history, today, days)
  blocked = blocked_among(weak, supplies.fabrics, stages)
  unblocked = weak.filter(skill => not blocked.any(one => one.skill_id == skill.id))
  weaknesses = weaknesses_in(unblocked, history.attempts, today.now, days)
  bench = fill_bench(weaknesses, supplies.garments, history.attempts, stages)
  garments = bench.with_sewings(supplies.fabrics)

  // Each sewing has its weakness's wait, and this ties that to the skill.
  prove every skill_id, weakness in bench.weaknesses {
    any skill in today.skills {
      skill.id == skill_id and weakness.wait_days == wait_for(skill, days)
    }
  }

  made = Plan { student_id: history.student.id, garments, blocked }
  if not made.clears_the_way(history, today, days) { panic("the plan has a mistake") }
  made
}

// ## Checking a plan

// Whether passing every sewing would leave just the blocked skills, and none could be spared.
fn Plan.clears_the_way(self, history: History, today: Syllabus, days: DaysAhead) -> Bool {
  planned_for = Syllabus { ..today, now: today.now + 24h * days }
  left = @followed(history, today.now).standing(planned_for).weaknesses(planned_for.course)
  if left != @blocked.map(one => one.skill_id) { return false }

  var sewings = Map<Int, Int>()
  for garment in @garments {
    for sewing in garment.sewings { sewings.increment(sewing.skill_id) }
  }

  // A sewing adds one garment and one fabric at most, so no fewer than these would do.
  before = history.standing(planned_for)
  to_master = Set.of(before.weaknesses(planned_for.course)).difference(Set.of(left))
  for at, skill in planned_for.skills {
    (cell, standard) = (before.cells[at], school_records.standard_of(skill))
    fewest = max(cell.more_garments(standard), cell.more_fabrics(standard))
    if (sewings.get(skill.id) else 0) != if to_master.has(skill.id) { fewest } else { 0 } {
      return false
    }
  }

  true
}

// Of two sewings at the same moment, the one with the higher id stands. A planned sewing would be
// marked after all that are saved, so it has to win that tie.
const future_mark_id = Int.max_value()

// Returns their history once they've begun each garment, and passed each sewing unaided as soon as
// its wait is over, which is when it has the longest to last.
fn Plan.followed(self, take history: History, now: Moment) -> History {
  // Another server's clock may have dated a mark a little ahead of this one's.
  latest = history.attempts.map(mark => mark.sewn_at).max() else now
  for at, garment in @garments {
    history.begun.push_unique(garment.pattern_id)
    history.attempts.append(garment.sewings.map(sewing => Attempt {
      mark_id: future_mark_id,
      garment_id: garment.garment_id else (-1 - at),  // no saved garment has such an id
      skill_id: sewing.skill_id,
      fabric_id: sewing.fabric_id,
      score: 100,
      pass_score: 100,
      help: :unaided,
      sewn_at: max(now + 24h * (sewing.wait_days else 0), latest),
    }))
  }

  history
}

// ## Weaknesses

// Returns the skills that would be in their way on the day that's planned for.
fn weak_skills(history: History, today: Syllabus, days: DaysAhead) -> List<Skill> {
  planned_for = Syllabus { ..today, now: today.now + 24h * days }
  ids = history.standing(planned_for).weaknesses(today.course)
  today.skills.filter(skill => ids.has(skill.id))
}

spec fn is_true_of(blocked: Blocked, skill: Skill, fabrics: [Int], stages: [Stage]) -> Bool {
  blocked.skill_id == skill.id and match blocked.reason {
    :too_few_fabrics => fabrics.size < skill.fabrics_needed
    :no_pattern => fabrics.size >= skill.fabrics_needed
      and every stage in stages { not stage.exercises.has(skill.id) }
  }
}

// Each begun garment is of one of `stages`, so a weakness that none of them exercises is short.
fn blocked_among(weaknesses: [Skill], fabrics: [Int], stages: [Stage]) -> List<Blocked> {
  claim every one in result {
    any skill in weaknesses { is_true_of(one, skill, fabrics, stages) }
  }

  exercised = Set.of(stages.flat_map(stage => copy stage.exercises))
  weaknesses.filter_map(skill => if fabrics.size < skill.fabrics_needed {
    Blocked { skill_id: skill.id, reason: :too_few_fabrics }
  } else if not exercised.has(skill.id) {
    Blocked { skill_id: skill.id, reason: :no_pattern }
  } else {
    none
  })
}

// A skill to be mastered. Its `cell` and `evidence` are as of the day that's planned for.
type Weakness {
  standard: Standard,
  cell: Cell,
  evidence: Map<Int, Int>,      // each piece's fabric, by its garment's id
  counts_today: Map<Int, Int>,  // the id of each mark that a resewing would risk, by its garment's
  wait_days: Int?,
}

fn Weakness.new(skill: Skill, attempts: [Attempt], now: Moment, days: DaysAhead) -> Weakness {
  (standard, day) = (school_records.standard_of(skill), now + 24h * days)
  (today, on_the_day) =
    (mastery.evidence(attempts, standard, now), mastery.evidence(attempts, standard, day))
  Weakness {
    standard,
    cell: mastery.assess(attempts, standard, day),
    evidence: Map.of(on_the_day, piece => (piece.garment_id, piece.fabric_id)),
    counts_today: Map.of(today, piece => (piece.garment_id, piece.mark_id)),
    wait_days: wait_for(skill, days),
  }
}

fn wait_for(skill: Skill, days: DaysAhead) -> Int? {
  if days > skill.recent_days { days - skill.recent_days } else { none }
}

// Returns one for each of the skills, by its id.
fn weaknesses_in(
  skills: [Skill],
  attempts: [Attempt],
  now: Moment,
  days: DaysAhead,
) -> Map<Int, Weakness> {
  claim every skill_id, weakness in result {
    any skill in skills {
      skill.id == skill_id and weakness.wait_days == wait_for(skill, days)
    }
  }

  by_skill = BySkill(attempts)
  Map.of(skills, skill => (skill.id, Weakness(skill, by_skill.at(skill.id), now, days)))
}

// How many more garments it needs than these parts can give. It's short while this is above 0.
fn Weakness.shortage(self, parts: [GarmentPart]) -> Int {
  @cell.more_garments(@standard) - parts.count(part => part.evidence_fabric is none)
}

// ## The garments to sew on

// The garments that a plan may use, with the parts that they offer each weakness.
type Bench {
  weaknesses: Map<Int, Weakness>,
  exercises: Map<Int, List<Int>>,       // the weaknesses that each pattern has parts for
  garments: List<PlannedGarment> = [],  // oldest first, and a part's `place` is a position in this
  parts: Map<Int, List<GarmentPart>>,   // each weakness's, on each garment that has one
}

// Lays out the garments that they've begun, and then as many new ones as leave no weakness short.
fn fill_bench(
  take weaknesses: Map<Int, Weakness>,
  begun: [BegunGarment],
  attempts: [Attempt],
  stages: [Stage],
) -> Bench {
  claim identical(result.weaknesses, old weaknesses)
  claim every garment in result.garments {
    garment.sewings.is_empty()
      and if garment.garment_id is none {
        any stage in stages { stage.pattern_id == garment.pattern_id }
      }
  }

  var bench = Bench(weaknesses, stages)
  marks = attempts.sorted_by(mark => (mark.sewn_at, mark.mark_id)).group_by(mark => mark.garment_id)
  for BegunGarment { id, pattern_id } in begun { bench.add(pattern_id, id, marks.get(id) else []) }
  for pattern_id in new_garments(bench.shortages(), stages) {
    bench.add(pattern_id, garment_id: none, marks: [])
  }

  bench
}

fn Bench.new(take weaknesses: Map<Int, Weakness>, stages: [Stage]) -> Bench {
  exercises =
    Map.of(stages, stage => (stage.pattern_id, stage.exercises.filter(id => weaknesses.has(id))))
  parts = Map.of(weaknesses.keys(), skill_id => (skill_id, List<GarmentPart>()))
  Bench { weaknesses, exercises, parts }
}

// `marks` has the garment's own, earliest first.
fn Bench.add(edit self, pattern_id: Int, garment_id: Int?, marks: [Attempt]) {
  claim @garments == old @garments + [PlannedGarment { pattern_id, garment_id }]

  place = @garments.size
  @garments.push(PlannedGarment { pattern_id, garment_id })
  latest_fabrics = Map.of(marks, mark => (mark.skill_id, mark.fabric_id))
  for skill_id in @exercises[pattern_id] {
    @parts[skill_id].push(GarmentPart {
      place,
      is_marked: latest_fabrics.has(skill_id),
      own_fabric: latest_fabrics.get(skill_id) else marks.first()?.fabric_id,
      evidence_fabric: if garment_id is some(id) {
        @weaknesses[skill_id].evidence.get(id)
      } else {
        none
      },
    })
  }
}

fn Bench.shortages(self) -> Map<Int, Int> {
  Map.of_pairs(@weaknesses.map((id, weakness) => (id, weakness.shortage(@parts[id]))))
    .filter((_, shortage) => shortage > 0)
}

// Returns the patterns' ids, in the order chosen. `shortages` says how many more garments each
// short weakness needs, and one of `stages` has to have its part.
fn new_garments(take shortages: Map<Int, Int>, stages: [Stage]) -> List<Int> {
  claim every pattern_id in result {
    any stage in stages { stage.pattern_id == pattern_id }
  }

  var chosen = List<Int>()
  while not shortages.is_empty() {
    best = stages.max_by(stage => (stage.exercises.count(id => shortages.has(id)), stage.step))
      else panic("a weakness with no pattern is blocked")
    helped = best.exercises.filter(id => shortages.has(id))

    // It stays the best until one of those weaknesses has enough.
    copies =
      helped.map(id => shortages[id]).min() else panic("a weakness with no pattern is blocked")
    chosen.grow_by(copies, best.pattern_id)
    for id in helped {
      shortages[id] -= copies
      if shortages[id] == 0 { shortages.swap_remove(id) }
    }
  }

  chosen
}

// ## Sewings

// Whenever it's passed, it still counts on the day that's planned for exactly if its wait was over.
spec fn is_well_timed(sewing: Sewing, skill: Skill, days: Int) -> Bool {
  (if sewing.wait_days is some(wait) { wait > 0 }) and every sewn_on in 0..=days {
    (days - sewn_on <= skill.recent_days) == (sewn_on >= (sewing.wait_days else 0))
  }
}

fn Weakness.practice(self, parts: [GarmentPart]) -> Practice {
  chosen = part_choice.parts_to_sew(parts, @cell, @standard)
  Practice { standard: @standard, evidence_fabrics: @evidence.values(), parts: chosen }
}

fn Weakness.sewing(self, pick: Pick, garment_id: Int?) -> Sewing {
  Sewing {
    skill_id: pick.skill_id,
    fabric_id: pick.fabric_id,
    is_resewing: pick.part.is_marked,
    risks_mark_id: if garment_id is some(id) { @counts_today.get(id) } else { none },
    wait_days: @wait_days,
  }
}

spec fn has_waits(garment: PlannedGarment, weaknesses: Map<Int, Weakness>) -> Bool {
  every sewing in garment.sewings {
    weaknesses.get(sewing.skill_id) is some(weakness) and sewing.wait_days == weakness.wait_days
  }
}

// Returns the garments with what to sew on each, leaving out any that gets nothing.
fn Bench.with_sewings(self, fabrics: [Int]) -> List<PlannedGarment> {
  claim every garment in result {
    any given in @garments {
      given.pattern_id == garment.pattern_id and given.garment_id == garment.garment_id
    }
  }

  claim if every given in @garments { given.sewings.is_empty() } {
    every garment in result { has_waits(garment, @weaknesses) }
  }

  practices = @weaknesses.map((skill_id, weakness) => weakness.practice(@parts[skill_id]))
  var garments = copy @garments
  for pick in fabric_choice.pick_fabrics(practices, fabrics).sorted_by(one => one.skill_id) {
    invariant if every given in @garments { given.sewings.is_empty() } {
      every garment in garments { has_waits(garment, @weaknesses) }
    }

    edit garment = garments[pick.part.place]
    garment.sewings.push(@weaknesses[pick.skill_id].sewing(pick, garment.garment_id))
  }

  garments.filter(garment => not garment.sewings.is_empty())
}
