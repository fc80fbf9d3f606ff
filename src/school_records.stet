// Reads the course and students' work, for the rules in mastery.stet and readiness.stet. Mastery is
// never stored, so a new mark, a withdrawal or the passing of time shows at once.
import sql { Row }
import server/db { Tx }
import ./access { Skill, Student, VisibleWork }
import ./mastery { Attempt, Standard }
import ./readiness { Stage, Standing }

// What every student is judged against, as of one moment.
pub data Syllabus { skills: List<Skill>, course: List<Stage>, now: Moment }

pub fn load_syllabus(edit tx: Tx) -> Syllabus {
  claim if succeeds {
    Tx.all<Skill> returned result.skills
      and Tx.all<Stage> returned result.course
      and Clock.now returned result.now
  }

  skills = tx.all<Skill>("select * from {access.skills()} order by id")
  course = tx.all<Stage>("""
    select id as pattern_id, step, name,
      array(select requirement.skill_id from {access.requirements()}
        where requirement.pattern_id = pattern.id order by 1) as requires,
      array(select part.skill_id from {access.parts()}
        where part.pattern_id = pattern.id order by 1) as exercises
    from {access.patterns()} order by step
    """)

  Syllabus { skills, course, now: Clock.now() }
}

pub fn standard_of(skill: Skill) -> Standard {
  // Students are judged by the numbers that the school set.
  claim result.skill_id == skill.id
  claim result.garments_needed == skill.garments_needed
  claim result.fabrics_needed == skill.fabrics_needed
  claim result.recent_days == skill.recent_days

  Standard {
    skill_id: skill.id,
    garments_needed: skill.garments_needed,
    fabrics_needed: skill.fabrics_needed,
    recent_days: skill.recent_days,
  }
}

// The patterns that a student has begun, and their marks, apart from any that were withdrawn.
// Work that was marked in a merged entry has the kept fabric's id.
pub data History { student: Student, begun: List<Int> = [], attempts: List<Attempt> = [] }

data BegunRow is Row { student_id: Int, pattern_id: Int }
data AttemptRow is Row { student_id: Int, attempt: Attempt }

// It has all of that student's rows, and nobody else's.
spec fn has_own_work(history: History, begun: [BegunRow], marked: [AttemptRow]) -> Bool {
  id = history.student.id
  history.begun == begun.filter(row => row.student_id == id).map(row => row.pattern_id)
    and history.attempts == marked.filter(row => row.student_id == id).map(row => row.attempt)
}

// Returns a history for each student, in the same order.
pub fn load_histories(edit tx: Tx, work: VisibleWork, students: [Student]) -> List<History> {
  claim if succeeds and students.all_distinct(student => student.id) {
    result.map(history => history.student) == students
  }

  claim if succeeds {
    any Tx.all<BegunRow> returned begun {
      any Tx.all<AttemptRow> returned marked {
        every history in result { has_own_work(history, begun, marked) }
      }
    }
  }

  ids = students.map(student => student.id)
  begun = tx.all<BegunRow>(
    "select distinct student_id, pattern_id from {work.garments} where student_id = any({ids})"
  )

  // This joins every entry. A join to just the merged ones is slow until Postgres has counted them.
  marked = tx.all<AttemptRow>("""
    select student_id, mark.id as mark_id, garment_id, mark.skill_id,
      coalesce(fabric.merged_into, fabric.id) as fabric_id, score, pass_score, help, sewn_at
    from {work.marks} join {access.parts()} using (pattern_id, skill_id)
      join {access.fabric_entries()} on fabric.id = mark.fabric_id
    where student_id = any({ids}) and withdrawn_at is null
    order by mark.id
    """)

  histories_of(students, begun, marked)
}

fn histories_of(students: [Student], begun: [BegunRow], marked: [AttemptRow]) -> List<History> {
  claim if students.all_distinct(student => student.id) {
    result.map(history => history.student) == students
  }

  claim every history in result { has_own_work(history, begun, marked) }

  var histories = Map.of(students, student => (student.id, History { student }))
  for row in begun {
    edit history = histories.get(row.student_id) else panic("only these students were asked for")
    history.begun.push(row.pattern_id)
  }

  for row in marked {
    edit history = histories.get(row.student_id) else panic("only these students were asked for")
    history.attempts.push(row.attempt)
  }

  histories.values()
}

pub fn load_history(edit tx: Tx, work: VisibleWork, student: Student) -> History {
  claim if succeeds {
    result.student == student
      and any Tx.all<BegunRow> returned begun {
        any Tx.all<AttemptRow> returned marked { has_own_work(result, begun, marked) }
      }
  }

  load_histories(edit tx, work, [student])[0]
}

pub fn History.standing(self, syllabus: Syllabus) -> Standing {
  claim result.begun == @begun

  // Each skill has one cell, which judges all of this history's marks by that skill's standard.
  claim result.cells.size == syllabus.skills.size
  claim every at, skill in syllabus.skills {
    result.cells[at] == mastery.assess(@attempts, standard_of(skill), syllabus.now)
  }

  // Nobody masters a skill on fewer garments or fabrics than the school asks for.
  claim every at, skill in syllabus.skills {
    cell = result.cells[at]
    if cell.is_mastered {
      cell.garments >= skill.garments_needed and cell.fabrics >= skill.fabrics_needed
    }
  }

  attempts = mastery.BySkill(@attempts)
  cells = syllabus.skills.map(skill => {
    mastery.assess(attempts.at(skill.id), standard_of(skill), syllabus.now)
  })

  Standing { begun: @begun, cells }
}
