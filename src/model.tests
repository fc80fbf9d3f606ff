// A slow, plain school, for the tests to compare the server with. It's written from the rules in
// NOTES.md and README.md, and must import none of the server's code.
import json { Json }

pub data Skill is Json {
  id: Int,
  name: Text,
  garments_needed: Int,
  fabrics_needed: Int,
  recent_days: Int,
}

pub data Part is Json { skill_id: Int, name: Text, pass_score: Int }

pub data Pattern is Json { id: Int, step: Int, name: Text, parts: List<Part>, requires: List<Int> }

fn Pattern.exercises(self, skill_id: Int) -> Bool { @parts.any(part => part.skill_id == skill_id) }

pub data Student is Json { id: Int, name: Text }
pub data Garment { id: Int, student_id: Int, pattern_id: Int }

pub data Mark {
  id: Int,
  garment: Garment,
  skill_id: Int,
  fabric_id: Int,
  score: Int,
  is_aided: Bool,
  sewn_at: Moment,
  is_withdrawn: Bool = false,
}

pub data School {
  now: Moment,
  skills: List<Skill>,
  patterns: List<Pattern>,
  students: List<Student>,
  fabrics: List<Int>,
  garments: List<Garment> = [],
  marks: List<Mark> = [],
}

// ## Mastery

pub fn School.pattern(self, id: Int) -> Pattern {
  @patterns.first_where(pattern => pattern.id == id) else panic("the model has no such pattern")
}

fn School.marks_of(self, student: Student, skill: Skill) -> List<Mark> {
  @marks.filter(mark => {
    mark.garment.student_id == student.id and mark.skill_id == skill.id and not mark.is_withdrawn
  })
}

fn last_moment(mark: Mark, skill: Skill) -> Moment { mark.sewn_at + 24h * skill.recent_days }

fn School.verdict(self, student: Student, skill: Skill, mark: Mark) -> Text {
  part = @pattern(mark.garment.pattern_id).parts.first_where(part => part.skill_id == skill.id)
    else panic("a part that has been marked stays in its pattern")
  latest = @marks_of(student, skill)
    .filter(other => other.garment == mark.garment and not other.is_aided)
    .max_by(other => (other.sewn_at, other.id))

  if mark.is_aided { return "aided" }
  if mark.score < part.pass_score { return "below_pass" }
  if @now > last_moment(mark, skill) { return "too_old" }
  if latest?.id == mark.id { "counts" } else { "resewn" }
}

fn School.counted(self, student: Student, skill: Skill) -> List<Mark> {
  @marks_of(student, skill).filter(mark => @verdict(student, skill, mark) == "counts")
}

pub data Cell is Json { skill_id: Int, garments: Int, fabrics: Int, is_mastered: Bool }

fn School.cell(self, student: Student, skill: Skill) -> Cell {
  counted = @counted(student, skill)
  garments = Set.of(counted.map(mark => mark.garment.id)).size
  fabrics = Set.of(counted.map(mark => mark.fabric_id)).size
  is_mastered = garments >= skill.garments_needed and fabrics >= skill.fabrics_needed
  Cell { skill_id: skill.id, garments, fabrics, is_mastered }
}

// ## Marking

// Whether a new mark of this part has to say when it was sewn.
pub fn School.needs_date(self, garment: Garment, skill_id: Int) -> Bool {
  @marks.any(mark => mark.garment == garment and mark.skill_id == skill_id and mark.is_withdrawn)
}

// ## Advancing

pub fn School.has_begun(self, student: Student, pattern_id: Int) -> Bool {
  @garments.any(garment => garment.student_id == student.id and garment.pattern_id == pattern_id)
}

// Whether they've begun a pattern at a higher step than this one's.
pub fn School.is_past(self, student: Student, pattern: Pattern) -> Bool {
  @patterns.any(other => other.step > pattern.step and @has_begun(student, other.id))
}

pub fn School.next_pattern(self, student: Student) -> Pattern? {
  @patterns
    .sorted_by(one => one.step)
    .first_where(one => not @has_begun(student, one.id) and not @is_past(student, one))
}

pub fn School.weaknesses(self, student: Student) -> List<Int> {
  wanted = @skills.filter(skill => match @next_pattern(student) {
    some(next) => next.requires.has(skill.id)
    none => @patterns.any(pattern => pattern.exercises(skill.id))
  })

  wanted.filter(skill => not @cell(student, skill).is_mastered).map(skill => skill.id)
}

fn School.is_ready(self, student: Student) -> Bool {
  @next_pattern(student) is not none and @weaknesses(student).is_empty()
}

// Returns the code of the 409, if they may not begin the pattern.
pub fn School.refusal(self, student: Student, pattern_id: Int) -> Text? {
  if @has_begun(student, pattern_id) { return none }
  pattern = @pattern(pattern_id)
  if not @is_past(student, pattern) and @next_pattern(student)?.id != pattern_id {
    return "not_next"
  }

  required = @skills.filter(skill => pattern.requires.has(skill.id))
  if required.all(skill => @cell(student, skill).is_mastered) { none } else { "skills_missing" }
}

// ## Changing the course

// Returns the patterns with this one added or replaced, or none if that has to be refused.
pub fn School.patterns_with(self, new: Pattern) -> List<Pattern>? {
  others = @patterns.filter(pattern => pattern.id != new.id)
  if others.any(other => other.step == new.step) { return none }

  marked = @marks.filter(mark => mark.garment.pattern_id == new.id)
  if not marked.all(mark => new.exercises(mark.skill_id)) { return none }

  patterns = others + [copy new]
  for later in patterns {
    for skill_id in later.requires {
      if not patterns.any(earlier => earlier.step < later.step and earlier.exercises(skill_id)) {
        return none
      }
    }
  }

  patterns
}

// Returns the reply's status. It's as if the work had been marked in the kept fabric all along.
pub fn School.merge_fabric(edit self, id: Int, into: Int) -> Int {
  if not @fabrics.has(id) { return 404 }
  if not @fabrics.has(into) or into == id { return 400 }
  @fabrics.retain(other => other != id)
  for edit mark in @marks {
    if mark.fabric_id == id { mark.fabric_id = into }
  }

  204
}

// Returns the reply's status.
pub fn School.delete_fabric(edit self, id: Int) -> Int {
  if not @fabrics.has(id) { return 404 }
  if @marks.any(mark => mark.fabric_id == id) { return 409 }
  @fabrics.retain(other => other != id)
  204
}

// ## Replies

pub data Grid is Json { skills: List<Skill>, items: List<GridRow> }

pub data GridRow is Json {
  student_id: Int,
  name: Text,
  next_pattern_id: Int?,
  is_ready: Bool,
  weaknesses: List<Int>,
  cells: List<Cell>,
}

pub fn School.grid(self) -> Grid {
  items = @students.map(student => GridRow {
    student_id: student.id,
    name: student.name,
    next_pattern_id: @next_pattern(student)?.id,
    is_ready: @is_ready(student),
    weaknesses: @weaknesses(student),
    cells: @skills.map(skill => @cell(student, skill)),
  })

  Grid { skills: @skills, items }
}

pub data Progress is Json {
  student_id: Int,
  name: Text,
  next_pattern: NextPattern?,
  is_ready: Bool,
  weaknesses: List<Int>,
  skills: List<SkillProgress>,
}

pub data NextPattern is Json { id: Int, name: Text, requires: List<Int> }

pub data SkillProgress is Json {
  skill_id: Int,
  name: Text,
  is_mastered: Bool,
  garments: Int,
  fabrics: Int,
  more_garments: Int,
  more_fabrics: Int,
  marks: List<JudgedMark>,
}

pub data JudgedMark is Json {
  id: Int,
  garment_id: Int,
  fabric_id: Int,
  score: Int,
  verdict: Text,
  counts_until: Moment?,
}

pub fn School.progress(self, student: Student) -> Progress {
  Progress {
    student_id: student.id,
    name: student.name,
    next_pattern: @next_pattern(student).map(next => {
      NextPattern { id: next.id, name: next.name, requires: next.requires }
    }),
    is_ready: @is_ready(student),
    weaknesses: @weaknesses(student),
    skills: @skills.map(skill => @skill_progress(student, skill)),
  }
}

// At best, each garment is sewn or resewn in a fabric of its own.
fn garments_left(cell: Cell, skill: Skill) -> Int {
  var garments = cell.garments
  while garments < skill.garments_needed or garments < skill.fabrics_needed { garments += 1 }
  garments - cell.garments
}

fn School.skill_progress(self, student: Student, skill: Skill) -> SkillProgress {
  cell = @cell(student, skill)
  SkillProgress {
    skill_id: skill.id,
    name: skill.name,
    is_mastered: cell.is_mastered,
    garments: cell.garments,
    fabrics: cell.fabrics,
    more_garments: garments_left(cell, skill),
    more_fabrics: skill.fabrics_needed - min(cell.fabrics, skill.fabrics_needed),
    marks: @marks_of(student, skill).map(mark => {
      verdict = @verdict(student, skill, mark)
      JudgedMark {
        id: mark.id,
        garment_id: mark.garment.id,
        fabric_id: mark.fabric_id,
        score: mark.score,
        counts_until: if verdict == "counts" { last_moment(mark, skill) } else { none },
        verdict,
      }
    }),
  }
}

pub data Groups is Json { groups: List<Group> }
pub data Group is Json { skill_id: Int, skill: Text, students: List<Student> }

// Many groupings are right, so this judges the server's and doesn't make its own.
pub fn School.expect_groups(self, groups: [Group], present: [Student], size: Int) {
  placed = groups.flat_map(group => copy group.students).sorted_by(student => student.id)
  expect placed == present.filter(student => not @weaknesses(student).is_empty())
  for group in groups {
    expect 1 <= group.students.size <= size
    expect group.students.all(student => @weaknesses(student).has(group.skill_id))
    expect @skills.any(skill => skill.id == group.skill_id and skill.name == group.skill)

    // Those who practice one skill are split no further than the size asks for.
    alike = groups.filter(other => other.skill_id == group.skill_id)
    expect alike.size == alike.sum(other => other.students.size).ceil_div(size)
  }
}

// ## Plans

pub data Plan is Json { student_id: Int, garments: List<PlannedGarment>, blocked: List<Blocked> }
pub data PlannedGarment is Json { pattern_id: Int, garment_id: Int?, sewings: List<Sewing> }

pub data Sewing is Json {
  skill_id: Int,
  fabric_id: Int,
  is_resewing: Bool,
  risks_mark_id: Int?,
  wait_days: Int? = none,
}

pub data Blocked is Json { skill_id: Int, reason: Text }

// A planned garment gets an id above this, so it's newer than any that's begun.
const last_begun_id = 1_000_000

// One sewing of a skill. A way to sew the skill is a list of these.
data Sewn { garment: Garment, fabric_id: Int }

fn School.garments_with(self, student: Student, skill: Skill) -> List<Garment> {
  @garments.filter(
    one => one.student_id == student.id and @pattern(one.pattern_id).exercises(skill.id)
  )
}

fn School.is_short(self, student: Student, skill: Skill) -> Bool {
  counted = @counted(student, skill)
  garments_left(@cell(student, skill), skill)
    > @garments_with(student, skill).count(one => not counted.any(mark => mark.garment == one))
}

fn School.marks_on(self, garment: Garment) -> List<Mark> {
  @marks
    .filter(mark => mark.garment == garment and not mark.is_withdrawn)
    .sorted_by(mark => (mark.sewn_at, mark.id))
}

fn School.is_resewing(self, garment: Garment, skill: Skill) -> Bool {
  @marks_on(garment).any(mark => mark.skill_id == skill.id)
}

fn School.is_change(self, sewn: Sewn, skill: Skill) -> Bool {
  marks = @marks_on(sewn.garment)
  own = marks.last_where(mark => mark.skill_id == skill.id) else marks.first() else return false
  own.fabric_id != sewn.fabric_id
}

fn masters(way: [Sewn], counted: [Mark], skill: Skill) -> Bool {
  kept = counted.filter(mark => not way.any(sewn => sewn.garment == mark.garment))
  fabrics = kept.map(mark => mark.fabric_id) + way.map(sewn => sewn.fabric_id)
  fabrics.size >= skill.garments_needed and Set.of(fabrics).size >= skill.fabrics_needed
}

// Returns every way to sew this many of the garments, newest first.
fn School.ways(self, garments: [Garment], count: Int) -> List<List<Sewn>> {
  if count == 0 { return [[]] }
  garment = garments.last() else return []
  older = garments[..garments.size - 1]
  @ways(older, count) + @ways(older, count - 1).flat_map(rest => {
    @fabrics.map(fabric_id => [Sewn { garment, fabric_id }] + rest)
  })
}

fn School.best_way(self, student: Student, skill: Skill) -> List<Sewn> {
  (garments, counted) = (@garments_with(student, skill), @counted(student, skill))
  for count in 1..=garments.size {
    best = @ways(garments, count).filter(way => masters(way, counted, skill)).min_by(way => {
      changes = way.count(sewn => @is_change(sewn, skill))
      (
        changes,
        way.count(sewn => @is_resewing(sewn.garment, skill)),
        way.map(sewn => -sewn.garment.id),
      )
    })

    if best is some(way) { return way }
  }

  panic("a weakness that isn't short or blocked can be mastered")
}

// Some ties between fabrics may go either way, so this judges the server's plan. It works out all
// but the fabrics for itself.
pub fn School.expect_plan(self, plan: Plan, student: Student, days: Int) {
  var later = School { ..self, now: @now + 24h * days }
  allowed = @patterns.filter(one => {
    @has_begun(student, one.id) or @is_past(student, one) and @refusal(student, one.id) is none
  })

  var blocked = List<Blocked>(), planned = List<Skill>()
  for skill in @skills.filter(one => later.weaknesses(student).has(one.id)) {
    if @fabrics.size < skill.fabrics_needed {
      blocked.push(Blocked { skill_id: skill.id, reason: "too_few_fabrics" })
    } else if later.is_short(student, skill) and not allowed.any(one => one.exercises(skill.id)) {
      blocked.push(Blocked { skill_id: skill.id, reason: "no_pattern" })
    } else {
      planned.push(skill)
    }
  }

  expect plan.student_id == student.id and plan.blocked == blocked
  loop {
    short = planned.filter(skill => later.is_short(student, skill))
    if short.is_empty() { break }
    best = allowed.max_by(one => (short.count(skill => one.exercises(skill.id)), one.step))
    pattern_id = best?.id else panic("a short weakness with no pattern is blocked")
    id = last_begun_id + 1 + later.garments.size
    later.garments.push(Garment { id, student_id: student.id, pattern_id })
  }

  best_ways = Map.of(planned, skill => (skill.id, later.best_way(student, skill)))
  listed =
    later.garments.filter(one => best_ways.any((_, way) => way.any(sewn => sewn.garment == one)))
  expect plan.garments.map(one => (one.pattern_id, one.garment_id))
    == listed.map(one => (one.pattern_id, if one.id > last_begun_id { none } else { some(one.id) }))

  for at, garment in listed {
    skills = planned.filter(skill => best_ways[skill.id].any(sewn => sewn.garment == garment))
    expect plan.garments[at].sewings.map(one => (one.skill_id, one.is_resewing, one.risks_mark_id))
      == skills.map(skill => {
        risked = @counted(student, skill).first_where(mark => mark.garment == garment)
        (skill.id, @is_resewing(garment, skill), risked?.id)
      })

    expect plan.garments[at].sewings.map(one => one.wait_days) == skills.map(skill => {
      if days > skill.recent_days { some(days - skill.recent_days) } else { none }
    })
  }

  later.expect_fabrics(plan, student, listed, best_ways)
}

// `listed` has the plan's garments.
fn School.expect_fabrics(
  self,
  plan: Plan,
  student: Student,
  listed: [Garment],
  best_ways: Map<Int, List<Sewn>>,
) {
  for at, garment in listed {
    sewings = plan.garments[at].sewings

    // The fabrics that each sewing could have, given the rest of the plan.
    good = sewings.map(sewing => @fabrics.filter(fabric_id => {
      skill = @skills.first_where(one => one.id == sewing.skill_id) else panic("it was expected")
      way = List.filled_by(listed.size, other => other).filter_map(other => {
        given = try plan.garments[other].sewings.first_where(one => one.skill_id == skill.id)
        Sewn {
          garment: listed[other],
          fabric_id: if other == at { fabric_id } else { given.fabric_id },
        }
      })

      masters(way, @counted(student, skill), skill)
        and way.count(sewn => @is_change(sewn, skill))
          == best_ways[skill.id].count(sewn => @is_change(sewn, skill))
    }))

    shared = @fabrics.filter(id => @marks_on(garment).is_empty() and good.all(ids => ids.has(id)))
    expect sewings.map(sewing => some(sewing.fabric_id))
      == good.map(ids => shared.min() else ids.min())
  }
}
