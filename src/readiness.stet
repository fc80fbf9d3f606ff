// Decides which garment a student sews next, and what stands between them and it.
import sql { Row }
import ./mastery { Cell }

// A pattern, with the ids of the skills that it requires and that its parts exercise.
pub data Stage is Row {
  pattern_id: Int,
  step: Int,
  name: Text,
  requires: List<Int>,
  exercises: List<Int>,
}

// The database's keys make these true of every course.
pub spec fn has_own_ids(course: [Stage]) -> Bool { course.all_distinct(stage => stage.pattern_id) }
spec fn has_own_steps(course: [Stage]) -> Bool { course.all_distinct(stage => stage.step) }

// The patterns that one student has begun, and their row of the grid.
pub data Standing { begun: List<Int>, cells: List<Cell> }

pub type Refusal = not_next | skills_missing

spec fn has_mastered(standing: Standing, skill_id: Int) -> Bool {
  any cell in standing.cells { cell.skill_id == skill_id and cell.is_mastered }
}

// They've begun a pattern at this step or a higher one.
spec fn has_reached(standing: Standing, course: [Stage], step: Int) -> Bool {
  any stage in course { standing.begun.has(stage.pattern_id) and stage.step >= step }
}

// Returns the highest step among the patterns that they've begun.
fn Standing.furthest_step(self, course: [Stage]) -> Int? {
  course.filter_map(stage => if @begun.has(stage.pattern_id) { stage.step } else { none }).max()
}

// Returns the earliest pattern above their furthest step.
pub fn Standing.next_stage(self, course: [Stage]) -> Stage? {
  claim (result is none) == every stage in course { has_reached(self, course, stage.step) }
  claim if result is some(next) {
    course.has(next) and not @begun.has(next.pattern_id) and every stage in course {
      stage.step >= next.step or has_reached(self, course, stage.step)
    }
  }

  // Nobody is sent back.
  claim if result is some(next) { not has_reached(self, course, next.step) }

  furthest = @furthest_step(course) else return course.min_by(stage => stage.step)
  course.filter(stage => stage.step > furthest).min_by(stage => stage.step)
}

pub fn Standing.unmastered(self, skills: [Int]) -> List<Int> {
  claim every skill_id: Int {
    result.has(skill_id) == (skills.has(skill_id) and not has_mastered(self, skill_id))
  }

  skills.filter(skill_id => not @cells.any(cell => cell.skill_id == skill_id and cell.is_mastered))
}

pub fn Standing.is_ready(self, course: [Stage]) -> Bool {
  claim result
    == (@next_stage(course) is some(next)
      and every skill_id in next.requires { has_mastered(self, skill_id) })

  @next_stage(course) is some(next) and @unmastered(next.requires).is_empty()
}

// Returns the pattern with this id, if it's their next or they're already past its step.
fn Standing.within_reach(self, course: [Stage], pattern_id: Int) -> Stage? {
  if @next_stage(course) is some(next) and next.pattern_id == pattern_id { return next }
  furthest = try @furthest_step(course)
  course.first_where(stage => stage.pattern_id == pattern_id and stage.step <= furthest)
}

// Says why they may not begin a garment of this pattern. They may always repeat a pattern, since
// that's how they earn evidence. One below their furthest step is optional, and takes only the
// skills that it requires.
pub fn Standing.refusal(self, course: [Stage], pattern_id: Int) -> Refusal? {
  spec is_behind = any stage in course {
    stage.pattern_id == pattern_id and has_reached(self, course, stage.step)
  }

  spec is_next = @next_stage(course) is some(next) and next.pattern_id == pattern_id

  claim if @begun.has(pattern_id) { result is none }
  claim if is_next { (result is none) == @is_ready(course) }
  claim (result == :not_next) == not (@begun.has(pattern_id) or is_next or is_behind)

  // An optional pattern is open to them exactly when they've mastered all that it requires.
  claim if is_behind and not @begun.has(pattern_id) and has_own_ids(course) {
    every stage in course {
      if stage.pattern_id == pattern_id {
        (result is none) == every skill_id in stage.requires { has_mastered(self, skill_id) }
      }
    }
  }

  // Nobody gets to a new pattern with a required skill missing, or by skipping one that's above
  // their furthest step.
  claim if result is none and not @begun.has(pattern_id) {
    any stage in course {
      stage.pattern_id == pattern_id
        and (every skill_id in stage.requires { has_mastered(self, skill_id) })
        and every other in course {
          other.step >= stage.step or has_reached(self, course, other.step)
        }
    }
  }

  if @begun.has(pattern_id) { return none }
  wanted = @within_reach(course, pattern_id) else return :not_next
  if @unmastered(wanted.requires).is_empty() { none } else { :skills_missing }
}

// Returns the patterns that they may begin without advancing: those that they've begun before, and
// the optional ones that are open to them.
pub fn Standing.practice_stages(self, course: [Stage]) -> List<Stage> {
  claim every stage in result { course.has(stage) }
  claim if has_own_ids(course) {
    every stage in course {
      result.has(stage)
        == (@refusal(course, stage.pattern_id) is none and @next_stage(course) != stage)
    }
  }

  furthest = @furthest_step(course) else return []
  course.filter(stage => {
    stage.step <= furthest
      and (@begun.has(stage.pattern_id) or @unmastered(stage.requires).is_empty())
  })
}

// Returns the skills that keep them from their next pattern. Once they have none, it returns those
// of the whole course that they haven't mastered, optional patterns included.
pub fn Standing.weaknesses(self, course: [Stage]) -> List<Int> {
  claim every skill_id in result { not has_mastered(self, skill_id) }
  claim if @next_stage(course) is some(next) { result == @unmastered(next.requires) }
  claim if @next_stage(course) is none {
    every skill_id: Int {
      result.has(skill_id)
        == (not has_mastered(self, skill_id)
          and any stage in course { stage.exercises.has(skill_id) })
    }
  }

  // Someone who is held back is always told why, and someone who is ready has nothing to practice.
  claim if @next_stage(course) is not none { result.is_empty() == @is_ready(course) }

  if @next_stage(course) is some(next) { return @unmastered(next.requires) }
  @unmastered(Set.of(course.flat_map(stage => copy stage.exercises)).keys().sorted())
}

// ## What a pattern below a student's furthest step can't do to them

pub proof fn adding_an_early_pattern_changes_nothing(
  standing: Standing,
  course: [Stage],
  added: Stage,
  longer: [Stage],
) {
  require has_own_steps(course), has_reached(standing, course, added.step)
  require every stage in course { longer.has(stage) }
  require every stage in longer { course.has(stage) or stage == added }

  claim standing.next_stage(longer) == standing.next_stage(course)
  claim standing.is_ready(longer) == standing.is_ready(course)
}

pub proof fn beginning_an_early_pattern_changes_nothing(
  standing: Standing,
  course: [Stage],
  pattern_id: Int,
  later: Standing,
) {
  require has_own_steps(course)
  require every stage in course {
    if stage.pattern_id == pattern_id { has_reached(standing, course, stage.step) }
  }

  require later.cells == standing.cells
  require every id: Int {
    later.begun.has(id) == (standing.begun.has(id) or id == pattern_id)
  }

  claim later.next_stage(course) == standing.next_stage(course)
  claim later.is_ready(course) == standing.is_ready(course)
}
