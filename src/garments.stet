// A garment is one physical piece, which one student sews from one pattern.
import error
import format { Flat }
import json { Json }
import sql { Row }
import server/db { Page, Tx }
import server/http { Created, MaybeStaff }
import server/row
import server/verbs { Verbs }
import ./access { Pattern, Student, Teacher }
import ./api { Added, Only, Paging }
import ./readiness { Standing }
import ./school_records

pub fn add_routes(edit router: http.Router<Text>) {
  router.read("GET /garments", list_garments)
  router.with(api.long_read, group => group.change("POST /garments", begin_garment))
  router.change("DELETE /garments/:id", delete_garment)
}

pub data Garment is Json, Row { id: Int, student_id: Int, pattern_id: Int, begun_at: Moment }
data Wanted is http.Query { student_id: Int? = none, paging: Flat<Paging> }

fn list_garments(user: MaybeStaff<Text>, _only: Only<Wanted>, wanted: Wanted) -> Page<Garment> {
  var rows = access.visible_garments(user)
  if wanted.student_id is some(student_id) { rows = rows.where("student_id = {student_id}") }
  db.page<Garment>(rows, "id", wanted.paging.value.page())
}

data NewGarment is Json { student_id: Int, pattern_id: Int }

fn begin_garment(teacher: Teacher, edit tx: Tx, new: NewGarment) -> Created<Added> {
  claim before save_garment(pattern_id: saved) { Standing.refusal(pattern_id: saved) returned none }

  // What's saved is for the student and the pattern that were asked for.
  claim before save_garment(_, _, student_id, pattern_id) {
    (any Tx.find<Student, sql.Rows<access.Accounts>, Int>(_, _, id) returned some(found) {
      id == new.student_id and found.id == student_id
    })
      and any Tx.find<Pattern, sql.Rows<Pattern>, Int>(_, _, id) returned some(found) {
        id == new.pattern_id and found.id == pattern_id
      }
  }

  // Nobody who is ready is held back, once their work has been read.
  claim save_garment called or not any school_records.load_history returned history {
    any school_records.load_syllabus returned syllabus {
      any Tx.find<Pattern> returned some(pattern) {
        history.standing(syllabus).refusal(syllabus.course, pattern.id) is none
      }
    }
  }

  claim save_garment.calls.size <= 1

  student = error.check_field(
    "student_id",
    tx.find<Student>(access.students(access.all_accounts(teacher)), new.student_id),
    "must be a current student's",
  )

  pattern = error.check_field(
    "pattern_id",
    tx.find<Pattern>(access.patterns(), new.pattern_id),
    "must be a pattern's",
  )

  syllabus = school_records.load_syllabus(edit tx)
  history = school_records.load_history(edit tx, access.all_work(teacher), student)
  if history.standing(syllabus).refusal(syllabus.course, pattern.id) is some(refusal) {
    fail match refusal {
      :not_next => error.conflict("An earlier pattern comes first.", code: "not_next")
      :skills_missing => error.conflict("A required skill isn't mastered.", code: "skills_missing")
    }
  }

  Created(save_garment(teacher, edit tx, student.id, pattern.id))
}

fn save_garment(teacher: Teacher, edit tx: Tx, student_id: Int, pattern_id: Int) -> Added {
  row.required(tx.execute_one<Added>("""
    insert into {access.writable_garments(teacher)} (student_id, pattern_id)
    values ({student_id}, {pattern_id}) returning id
    """))
}

// This is for one that was begun by mistake. A foreign key refuses it once there's a mark.
fn delete_garment(teacher: Teacher, edit tx: Tx, id: Int) {
  tx.must_change("delete from {access.writable_garments(teacher)} where id = {id}")
}
