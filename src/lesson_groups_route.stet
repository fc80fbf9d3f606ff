// Suggests lesson groups, from the grid as it is now. They aren't saved.
import json { Json }
import server/db { Tx }
import server/http
import server/verbs { Verbs }
import ./access { Skill, Student, Teacher }
import ./lesson_groups { Group, GroupSize, Need }
import ./school_records { Syllabus }
import ./api { Only }

pub fn add_routes(edit router: http.Router<Text>) {
  router.with(api.long_read, group => group.query("GET /lesson-groups", show_groups))
}

// Giving `student_id`, once for each, limits the groups to those who are present.
data Wanted is http.Query { size: GroupSize = 4, student_id: List<Int> = [] }

data LessonGroups is Json { groups: List<LessonGroup> }
data LessonGroup is Json { skill_id: Int, skill: Text, students: List<Student> }

// The whole school's marks aren't held at once, but only this many students'.
const batch_size = 100

fn show_groups(teacher: Teacher, edit tx: Tx, _only: Only<Wanted>, wanted: Wanted) -> LessonGroups {
  // The groups are for the needs of the students who were read, in the size that was asked for.
  claim if succeeds {
    any Tx.all<Student> returned students {
      any school_records.load_syllabus returned syllabus {
        any load_needs(_, _, asked, against) returned needs {
          asked == students
            and against == syllabus
            and result.groups
              == with_names(lesson_groups.suggest(needs, wanted.size), students, syllabus.skills)
        }
      }
    }
  }

  var rows = access.students(access.all_accounts(teacher))
  if not wanted.student_id.is_empty() { rows = rows.where("id = any({wanted.student_id})") }
  students = tx.all<Student>("select id, name from {rows} order by id")
  syllabus = school_records.load_syllabus(edit tx)
  needs = load_needs(teacher, edit tx, students, syllabus)
  LessonGroups {
    groups: with_names(lesson_groups.suggest(needs, wanted.size), students, syllabus.skills),
  }
}

// It has the weaknesses in a history that was read for its own student.
spec fn is_from_own_history(need: Need, syllabus: Syllabus) -> Bool {
  any school_records.load_histories returned histories {
    any history in histories {
      history.student.id == need.student_id
        and need.weaknesses == history.standing(syllabus).weaknesses(syllabus.course)
    }
  }
}

fn load_needs(
  teacher: Teacher,
  edit tx: Tx,
  students: [Student],
  syllabus: Syllabus,
) -> List<Need> {
  // No student is lost or repeated between batches.
  claim if succeeds and students.all_distinct(student => student.id) {
    result.map(need => need.student_id) == students.map(student => student.id)
  }

  claim if succeeds {
    every need in result { is_from_own_history(need, syllabus) }
  }

  var needs = List<Need>()
  for batch in students.chunks(batch_size) {
    invariant if students.all_distinct(student => student.id) {
      _rest.remaining().flat_map(later => later) == students[needs.size..]
        and needs.map(need => need.student_id) == students[..needs.size].map(student => student.id)
    }

    prove if students.all_distinct(student => student.id) {
      batch == students[needs.size..needs.size + batch.size]
    }

    histories = school_records.load_histories(edit tx, access.all_work(teacher), batch)
    needs.append(histories.map(history => {
      weaknesses = history.standing(syllabus).weaknesses(syllabus.course)
      Need { student_id: history.student.id, weaknesses }
    }))
  }

  needs
}

fn with_names(groups: [Group], students: [Student], skills: [Skill]) -> List<LessonGroup> {
  claim result.size == groups.size
  claim every at, named in result {
    named.skill_id == groups[at].skill_id
      and named.students.map(student => student.id) == groups[at].students
      and (every student in named.students { students.has(student) })
      and any skill in skills { skill.id == named.skill_id and skill.name == named.skill }
  }

  skill_names = Map.of(skills, skill => (skill.id, copy skill.name))
  by_id = Map.of(students, student => (student.id, copy student))
  groups.map(group => {
    LessonGroup {
      skill_id: group.skill_id,
      skill: skill_names.get(group.skill_id) else panic("a pattern only names skills that exist"),
      students: group.students.map(
        id => by_id.get(id) else panic("only these students were placed")
      ),
    }
  })
}
