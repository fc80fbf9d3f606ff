// Tells a student what to sew, from their work as it is now. The plan isn't saved.
import error
import server/db { Tx }
import server/http { MaybeStaff }
import server/verbs { Verbs }
import ./access { Student, VisibleWork }
import ./sewing_plan { BegunGarment, DaysAhead, Plan, Supplies }
import ./api { Only }
import ./school_records

pub fn add_routes(edit router: http.Router<Text>) {
  router.with(api.long_read, group => group.query("GET /students/:id/plan", show_plan))
}

data Wanted is http.Query { days: DaysAhead = 0 }

fn show_plan(
  user: MaybeStaff<Text>,
  edit tx: Tx,
  id: Int,
  _only: Only<Wanted>,
  wanted: Wanted,
) -> Plan {
  claim if succeeds {
    any school_records.load_syllabus returned syllabus {
      any school_records.load_history returned history {
        any load_supplies(_, _, student_id) returned supplies {
          Tx.find<Student> returned some(history.student)
            and student_id == history.student.id
            and result == sewing_plan.make(history, supplies, syllabus, wanted.days)
        }
      }
    }
  }

  student = error.found(tx.find<Student>(access.students(access.visible_accounts(user)), id))
  work = access.visible_work(user)
  syllabus = school_records.load_syllabus(edit tx)
  history = school_records.load_history(edit tx, work, student)
  sewing_plan.make(history, load_supplies(edit tx, work, student.id), syllabus, wanted.days)
}

fn load_supplies(edit tx: Tx, work: VisibleWork, student_id: Int) -> Supplies {
  Supplies {
    garments: tx.all<BegunGarment>(
      "select id, pattern_id from {work.garments} where student_id = {student_id} order by id"
    ),
    fabrics: tx.all<Int>("select id from {access.fabrics()} order by id"),
  }
}
