// Plans what a student should sew to master their weaknesses.
import json { Json }
import sql { Row }
import ./choosing { Part }
import ./mastery { Attempt, Cell, Standard }
import ./picking { Pick, Practice }
import ./readiness { Stage }
import ./standings { History, Syllabus }

pub data Plan is Json { student_id: Int, garments: List<PlannedGarment>, blocked: List<Blocked> }

// A new garment has no `garment_id`.
pub data PlannedGarment is Json { pattern_id: Int, garment_id: Int?, sewings: List<Sewing> = [] }

pub data Sewing is Json { skill_id: Int, fabric_id: Int, is_resewing: Bool, risks_mark_id: Int? }

pub data Blocked is Json { skill_id: Int, reason: Reason }
pub type Reason = too_few_fabrics | no_pattern
pub Reason is Json

pub type DaysAhead = Int where 0 <= it <= 365

pub data BegunGarment is Row { id: Int, pattern_id: Int }

// What there is to sew with: the student's garments and the school's fabrics, each in order of id.
pub data Supplies { garments: List<BegunGarment>, fabrics: List<Int> }

pub fn plan(history: History, supplies: Supplies, today: Syllabus, days: DaysAhead) -> Plan {
  planned_for = Syllabus { ..today, now: today.now + 24h * days }
  stages = history.standing(today).practice_stages(today.course)
  practicable = Set.of(stages.flat_map(stage => copy stage.exercises))
  var weaknesses = weaknesses_of(history, planned_for)
  var blocked = List<Blocked>()
  for skill_id, weakness in weaknesses {
    if weakness.standard.fabrics_needed > supplies.fabrics.size {
      blocked.push(Blocked { skill_id, reason: :too_few_fabrics })
    } else if not practicable.has(skill_id) {
      // They've begun no garment with its part either, so it's short.
      blocked.push(Blocked { skill_id, reason: :no_pattern })
    }
  }

  for one in blocked { weaknesses.swap_remove(one.skill_id) }

  var bench = Bench.new(weaknesses, history.attempts, stages)
  for garment in supplies.garments { bench.add(garment.pattern_id, garment.id) }
  for pattern_id in new_garments(bench.shortages(), stages) { bench.add(pattern_id, none) }

  picks =
    picking.pick_fabrics(bench.weaknesses.values().map(one => one.practice()), supplies.fabrics)
  garments = with_sewings(bench.garments, picks, counting_marks(history, today))
  made = Plan { student_id: history.student.id, garments, blocked }
  if not made.clears_the_way(history, planned_for) { panic("the plan has a mistake") }
  made
}

// ## Checking a plan

// Whether passing every sewing would leave just the blocked skills, and none could be spared.
fn Plan.clears_the_way(self, history: History, planned_for: Syllabus) -> Bool {
  left = @followed(history, planned_for.now).standing(planned_for).weaknesses(planned_for.course)
  if left != @blocked.map(one => one.skill_id) { return false }

  var sewings = Map<Int, Int>()
  for garment in @garments {
    for sewing in garment.sewings { sewings.increment(sewing.skill_id) }
  }

  // A sewing adds one garment and one fabric at most, so no fewer than these would do.
  before = history.standing(planned_for)
  to_master = Set.of(before.weaknesses(planned_for.course)).difference(Set.of(left))
  for at, skill in planned_for.skills {
    (cell, standard) = (before.cells[at], standings.standard_of(skill))
    fewest = max(cell.more_garments(standard), cell.more_fabrics(standard))
    if (sewings.get(skill.id) else 0) != if to_master.has(skill.id) { fewest } else { 0 } {
      return false
    }
  }

  true
}

// Returns their history once they've begun each garment, and passed each sewing unaided by `day`.
fn Plan.followed(self, take history: History, day: Moment) -> History {
  // Another server's clock may have dated a mark a little ahead of this one's.
  sewn_at = max(day, history.attempts.map(mark => mark.sewn_at).max() else day)
  for at, garment in @garments {
    history.begun.push_unique(garment.pattern_id)
    history.attempts.append(garment.sewings.map(sewing => Attempt {
      mark_id: Int.max_value(),
      garment_id: garment.garment_id else (-1 - at),  // no saved garment has such an id
      skill_id: sewing.skill_id,
      fabric_id: sewing.fabric_id,
      score: 100,
      pass_score: 100,
      help: :unaided,
      sewn_at,
    }))
  }

  history
}

// ## Weaknesses

// A weakness as of the day that's planned for, with its part on each garment that has one.
type Weakness {
  standard: Standard,
  cell: Cell,
  evidence: Map<Int, Int>,  // each piece's fabric, by its garment's id
  parts: List<Part> = [],
}

// Returns them by skill id, in order.
fn weaknesses_of(history: History, syllabus: Syllabus) -> Map<Int, Weakness> {
  standing = history.standing(syllabus)
  weak = Set.of(standing.weaknesses(syllabus.course))
  var weaknesses = Map<Int, Weakness>()
  for at, skill in syllabus.skills {
    if not weak.has(skill.id) { continue }
    standard = standings.standard_of(skill)
    pieces = mastery.evidence(history.attempts, standard, syllabus.now)
    evidence = Map.of(pieces, piece => (piece.garment_id, piece.fabric_id))
    weaknesses[skill.id] = Weakness { standard, cell: standing.cells[at], evidence }
  }

  weaknesses
}

// It's short while this is above 0.
fn Weakness.shortage(self) -> Int {
  @cell.more_garments(@standard) - @parts.count(part => part.evidence_fabric is none)
}

fn Weakness.practice(self) -> Practice {
  parts = choosing.parts_to_sew(@parts, @cell, @standard)
  Practice { standard: @standard, evidence_fabrics: @evidence.values(), parts }
}

// ## The garments to sew on

// Those that are begun and those that are planned, oldest first, and the weaknesses to sew on them.
type Bench {
  weaknesses: Map<Int, Weakness>,
  exercises: Map<Int, List<Int>>,  // the weaknesses that each pattern has parts for
  marks: Map<Int, List<Attempt>>,  // each garment's, earliest first
  garments: List<PlannedGarment> = [],
}

fn Bench.new(take weaknesses: Map<Int, Weakness>, attempts: [Attempt], stages: [Stage]) -> Bench {
  exercises =
    Map.of(stages, stage => (stage.pattern_id, stage.exercises.filter(id => weaknesses.has(id))))
  marks = attempts.sorted_by(mark => (mark.sewn_at, mark.mark_id)).group_by(mark => mark.garment_id)
  Bench { weaknesses, exercises, marks }
}

fn Bench.add(edit self, pattern_id: Int, garment_id: Int?) {
  marks: [Attempt] = if garment_id is some(id) { @marks.get(id) else [] } else { [] }
  latest_fabrics = Map.of(marks, mark => (mark.skill_id, mark.fabric_id))
  for skill_id in @exercises[pattern_id] {
    edit weakness = @weaknesses[skill_id]
    weakness.parts.push(Part {
      place: @garments.size,
      is_marked: latest_fabrics.has(skill_id),
      own_fabric: latest_fabrics.get(skill_id) else marks.first()?.fabric_id,
      evidence_fabric: if garment_id is some(id) { weakness.evidence.get(id) } else { none },
    })
  }

  @garments.push(PlannedGarment { pattern_id, garment_id })
}

fn Bench.shortages(self) -> Map<Int, Int> {
  Map.of_pairs(@weaknesses.map((skill_id, weakness) => (skill_id, weakness.shortage())))
    .filter((_, shortage) => shortage > 0)
}

// Returns the patterns' ids, in the order chosen. `shortages` says how many more garments each
// short weakness needs, and one of `stages` has to have its part.
fn new_garments(take shortages: Map<Int, Int>, stages: [Stage]) -> List<Int> {
  var chosen = List<Int>()
  while not shortages.is_empty() {
    best = stages.max_by(stage => (stage.exercises.count(id => shortages.has(id)), stage.step))
      else panic("a weakness with no pattern is blocked")
    helped = best.exercises.filter(id => shortages.has(id))

    // It stays the best until one of those weaknesses has enough.
    copies =
      helped.map(id => shortages[id]).min() else panic("a weakness with no pattern is blocked")
    chosen.grow_by(copies, best.pattern_id)
    for id in helped {
      shortages[id] -= copies
      if shortages[id] == 0 { shortages.swap_remove(id) }
    }
  }

  chosen
}

// ## Sewings

// Returns the id of each mark that counts, by its garment's id and its skill's.
fn counting_marks(history: History, syllabus: Syllabus) -> Map<(Int, Int), Int> {
  pieces = syllabus.skills.flat_map(skill => {
    mastery.evidence(history.attempts, standings.standard_of(skill), syllabus.now)
  })

  Map.of(pieces, piece => ((piece.garment_id, piece.skill_id), piece.mark_id))
}

// Leaves out any garment that gets none.
fn with_sewings(
  take garments: List<PlannedGarment>,
  picks: [Pick],
  counting: Map<(Int, Int), Int>,
) -> List<PlannedGarment> {
  for Pick { skill_id, part, fabric_id } in picks.sorted_by(pick => pick.skill_id) {
    edit garment = garments[part.place]
    risks_mark_id = if garment.garment_id is some(id) { counting.get((id, skill_id)) } else { none }
    garment.sewings.push(Sewing { skill_id, fabric_id, is_resewing: part.is_marked, risks_mark_id })
  }

  garments.filter(garment => not garment.sewings.is_empty())
}
