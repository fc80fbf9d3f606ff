// Suggests lesson groups, from the grid as it is now. They aren't saved.
import json { Json }
import server/db { Tx }
import server/http
import server/verbs { Verbs }
import ./access { Student, Teacher }
import ./grouping { GroupSize, Need }
import ./standings

pub fn add_routes(edit router: http.Router<Text>) {
  router.query("GET /lesson-groups", show_groups)
}

// Giving `student_id`, once for each, limits the groups to those who are present.
data Wanted is http.Query { size: GroupSize = 4, student_id: List<Int> = [] }

data LessonGroups is Json { groups: List<LessonGroup> }
data LessonGroup is Json { skill_id: Int, skill: Text, students: List<Student> }

// The whole school's marks aren't held at once, but only this many students'.
const batch_size = 100

fn show_groups(teacher: Teacher, edit tx: Tx, wanted: Wanted) -> LessonGroups {
  var rows = access.students(access.all_accounts(teacher))
  if not wanted.student_id.is_empty() { rows = rows.where("id = any({wanted.student_id})") }
  students = tx.all<Student>("select id, name from {rows} order by id")
  syllabus = standings.load_syllabus(edit tx)

  var needs = List<Need>()
  for batch in students.chunks(batch_size) {
    for history in standings.load_histories(edit tx, access.all_work(teacher), batch) {
      weaknesses = history.standing(syllabus).weaknesses(syllabus.course)
      needs.push(Need { student_id: history.student.id, weaknesses })
    }
  }

  skill_names = Map.of(syllabus.skills, skill => (skill.id, copy skill.name))
  by_id = Map.of(students, student => (student.id, copy student))
  groups = grouping.plan(needs, wanted.size).map(group => {
    LessonGroup {
      skill_id: group.skill_id,
      skill: skill_names.get(group.skill_id) else panic("a pattern only names skills that exist"),
      students: group.students.map(
        id => by_id.get(id) else panic("only these students were placed")
      ),
    }
  })

  LessonGroups { groups }
}
