// The student-by-skill grid, which also tells teachers who is ready to advance.
import json { Json }
import server/db { Tx }
import server/http
import server/verbs { Verbs }
import ./access { Skill, Student, Teacher }
import ./api { Only, Paging }
import ./mastery { Cell }
import ./school_records { History, Syllabus }

pub fn add_routes(edit router: http.Router<Text>) {
  router.with(api.long_read, group => group.query("GET /grid", show_grid))
}

// Each row has a cell for each of `skills`, in the same order.
data Grid is Json { skills: List<Skill>, items: List<GridRow>, next: Text? }

data GridRow is Json {
  student_id: Int,
  name: Text,
  next_pattern_id: Int?,
  is_ready: Bool,
  weaknesses: List<Int>,
  cells: List<Cell>,
}

fn show_grid(teacher: Teacher, edit tx: Tx, _only: Only<Paging>, paging: Paging) -> Grid {
  claim if succeeds {
    any school_records.load_syllabus returned syllabus {
      any school_records.load_histories returned histories {
        result.skills == syllabus.skills
          and result.items.size == histories.size
          and every at, history in histories { result.items[at] == grid_row(history, syllabus) }
      }
    }
  }

  syllabus = school_records.load_syllabus(edit tx)
  students = tx.page<Student>(access.students(access.all_accounts(teacher)), "id", paging.page())
  histories = school_records.load_histories(edit tx, access.all_work(teacher), students.items)
  items = histories.map(history => grid_row(history, syllabus))
  Grid { skills: syllabus.skills, items, next: students.next }
}

fn grid_row(history: History, syllabus: Syllabus) -> GridRow {
  spec judged = history.standing(syllabus)
  claim result.student_id == history.student.id and result.name == history.student.name
  claim result.next_pattern_id == judged.next_stage(syllabus.course)?.pattern_id
  claim result.weaknesses == judged.weaknesses(syllabus.course)
  claim result.cells == judged.cells

  // The grid calls a student ready exactly when they wouldn't be refused their next pattern.
  claim result.is_ready
    == (result.next_pattern_id is some(next) and judged.refusal(syllabus.course, next) is none)

  standing = history.standing(syllabus)
  GridRow {
    student_id: history.student.id,
    name: history.student.name,
    next_pattern_id: standing.next_stage(syllabus.course)?.pattern_id,
    is_ready: standing.is_ready(syllabus.course),
    weaknesses: standing.weaknesses(syllabus.course),
    cells: standing.cells,
  }
}
