// What stands between one student and their next garment, and why each of their marks counts or
// not.
import error
import json { Json }
import server/db { Tx }
import server/http { MaybeStaff }
import server/verbs { Verbs }
import ./access { Skill, Student }
import ./api
import ./mastery { Attempt, Verdict }
import ./school_records { History, Syllabus }

pub fn add_routes(edit router: http.Router<Text>) {
  router.with(api.long_read, group => group.query("GET /students/:id/progress", show_progress))
}

data Progress is Json {
  student_id: Int,
  name: Text,
  next_pattern: NextPattern?,
  is_ready: Bool,
  weaknesses: List<Int>,
  skills: List<SkillProgress>,
}

data NextPattern is Json { id: Int, name: Text, requires: List<Int> }

// A garment in a new fabric goes toward both `more_garments` and `more_fabrics`.
data SkillProgress is Json {
  skill_id: Int,
  name: Text,
  is_mastered: Bool,
  garments: Int,
  fabrics: Int,
  more_garments: Int,
  more_fabrics: Int,
  marks: List<JudgedMark>,
}

data JudgedMark is Json {
  id: Int,
  garment_id: Int,
  fabric_id: Int,
  score: Int,
  verdict: Verdict,
  counts_until: Moment?,
}

fn show_progress(user: MaybeStaff<Text>, edit tx: Tx, id: Int) -> Progress {
  claim if succeeds {
    any school_records.load_syllabus returned syllabus {
      any school_records.load_history returned history {
        Tx.find<Student> returned some(history.student) and result == progress_of(history, syllabus)
      }
    }
  }

  student = error.found(tx.find<Student>(access.students(access.visible_accounts(user)), id))
  syllabus = school_records.load_syllabus(edit tx)
  history = school_records.load_history(edit tx, access.visible_work(user), student)
  progress_of(history, syllabus)
}

fn progress_of(history: History, syllabus: Syllabus) -> Progress {
  spec judged = history.standing(syllabus)
  claim result.student_id == history.student.id and result.name == history.student.name
  claim result.weaknesses == judged.weaknesses(syllabus.course)
  claim match judged.next_stage(syllabus.course) {
    some(stage) => result.next_pattern is some(next)
      and next.id == stage.pattern_id
      and next.name == stage.name
      and next.requires == stage.requires
    none => result.next_pattern is none
  }

  claim result.skills.size == syllabus.skills.size
  claim every at, skill in syllabus.skills {
    result.skills[at] == skill_progress(skill, history.attempts, syllabus.now)
  }

  // A student is told that they're ready exactly when they wouldn't be refused their next pattern.
  claim result.is_ready
    == (result.next_pattern is some(next) and judged.refusal(syllabus.course, next.id) is none)

  standing = history.standing(syllabus)
  attempts = mastery.BySkill(history.attempts)
  Progress {
    student_id: history.student.id,
    name: history.student.name,
    next_pattern: standing.next_stage(syllabus.course).map(stage => {
      NextPattern { id: stage.pattern_id, name: stage.name, requires: stage.requires }
    }),
    is_ready: standing.is_ready(syllabus.course),
    weaknesses: standing.weaknesses(syllabus.course),
    skills: syllabus.skills.map(
      skill => skill_progress(skill, attempts.at(skill.id), syllabus.now)
    ),
  }
}

spec fn is_shortfall(more: Int, so_far: Int, needed: Int) -> Bool {
  if so_far >= needed { more == 0 } else { so_far + more == needed }
}

fn skill_progress(skill: Skill, attempts: [Attempt], now: Moment) -> SkillProgress {
  // A student is shown the same cell as their teachers are.
  spec shown = mastery.assess(attempts, school_records.standard_of(skill), now)
  claim result.skill_id == skill.id and result.name == skill.name
  claim result.is_mastered == shown.is_mastered
  claim result.garments == shown.garments and result.fabrics == shown.fabrics

  spec larger_need = max(skill.garments_needed, skill.fabrics_needed)
  claim is_shortfall(result.more_garments, result.garments, larger_need)
  claim is_shortfall(result.more_fabrics, result.fabrics, skill.fabrics_needed)

  // They're asked for enough garments to carry the fabrics that they need, at one to a garment.
  claim result.garments + result.more_garments >= result.fabrics + result.more_fabrics

  // Whatever they go on to sew, they can't master the skill on fewer garments than they were told.
  claim every sewn: List<Attempt> {
    if mastery.assess(sewn, school_records.standard_of(skill), now) returns later {
      if later.is_mastered {
        result.more_garments <= max(later.garments - result.garments, 0)
      }
    }
  }

  // Nobody is told that nothing is left to do for a skill that holds them back, or the reverse.
  claim result.is_mastered == (result.more_garments == 0 and result.more_fabrics == 0)

  // Each mark is listed with its own verdict, and one that counts says for how long.
  spec judged = mastery.verdicts(attempts, school_records.standard_of(skill), now)
  claim result.marks.size == judged.size
  claim every at, mark in result.marks {
    (attempt, verdict) = judged[at]
    mark.id == attempt.mark_id
      and mark.garment_id == attempt.garment_id
      and mark.fabric_id == attempt.fabric_id
      and mark.score == attempt.score
      and mark.verdict == verdict
      and if verdict is :counts {
        mark.counts_until == attempt.sewn_at + 24h * skill.recent_days
      } else {
        mark.counts_until is none
      }
  }

  standard = school_records.standard_of(skill)
  cell = mastery.assess(attempts, standard, now)
  marks = mastery.verdicts(attempts, standard, now).map(((attempt, verdict)) => {
    JudgedMark {
      id: attempt.mark_id,
      garment_id: attempt.garment_id,
      fabric_id: attempt.fabric_id,
      score: attempt.score,
      verdict,
      counts_until: if verdict is :counts { attempt.recent_until(standard) } else { none },
    }
  })

  SkillProgress {
    skill_id: skill.id,
    name: skill.name,
    is_mastered: cell.is_mastered,
    garments: cell.garments,
    fabrics: cell.fabrics,
    more_garments: cell.more_garments(standard),
    more_fabrics: cell.more_fabrics(standard),
    marks,
  }
}
