// A mark is a teacher's record of one sewing of one part. Resewing the part gets a mark of its own.
import error
import json { Json }
import sql { Row }
import server/db { Page, Tx }
import server/http { Created, MaybeStaff }
import server/row
import server/verbs { Verbs }
import ./access { Fabric, Part, Teacher }
import ./api { Added, Only, Paging }
import ./garments { Garment }
import ./mastery { Help, Score }

pub fn add_routes(edit router: http.Router<Text>) {
  router.query("GET /garments/:id/marks", list_marks)
  router.change("POST /garments/:id/marks", add_mark)
  router.change("POST /marks/:id/withdraw", withdraw_mark)
}

data Mark is Json, Row {
  id: Int,
  skill_id: Int,
  fabric_id: Int,
  score: Score,
  minutes: Int,
  help: Help,
  note: Text,
  sewn_at: Moment,
  marked_at: Moment,
  marked_by: Int,
  withdrawn_at: Moment?,
  withdrawn_by: Int?,
}

fn list_marks(
  user: MaybeStaff<Text>,
  edit tx: Tx,
  id: Int,
  _only: Only<Paging>,
  paging: Paging,
) -> Page<Mark> {
  garment = error.found(tx.find<Garment>(access.visible_garments(user), id))
  tx.page<Mark>(access.visible_marks(user).where("garment_id = {garment.id}"), "id", paging.page())
}

type Minutes = Int where 1 <= it <= 100_000
type Note = Text where it.char_count() <= 2000, "must have at most 2000 characters"

// `help` has no default, so that work never counts as unaided just because nobody said.
data NewMark is Json {
  skill_id: Int,
  fabric_id: Int,
  score: Score,
  minutes: Minutes,
  help: Help,
  note: Note = "",
  sewn_at: Moment? = none,
}

fn add_mark(teacher: Teacher, edit tx: Tx, id: Int, new: NewMark) -> Created<Added> {
  garment = error.found(tx.find<Garment>(access.all_garments(teacher), id))
  part = error.check_field(
    "skill_id",
    tx.one<Part>("""
      select * from {access.parts()}
      where pattern_id = {garment.pattern_id} and skill_id = {new.skill_id}
      """),
    "must be the skill of one of this garment's parts",
  )

  fabric = error.check_field(
    "fabric_id",
    tx.find<Fabric>(access.fabrics(), new.fabric_id),
    "must be a fabric's",
  )

  now = Clock.now()
  sewn_at = sewing_date(teacher, edit tx, garment, part, new.sewn_at, now)
  Created(row.required(tx.execute_one<Added>("""
    insert into {access.all_marks(teacher)} (
      student_id, pattern_id, garment_id, skill_id, fabric_id,
      score, minutes, help, note, sewn_at, marked_at, marked_by)
    values (
      {garment.student_id}, {garment.pattern_id}, {garment.id}, {part.skill_id}, {fabric.id},
      {new.score}, {new.minutes}, {new.help}, {new.note}, {sewn_at}, {now},
      {access.account_id(teacher)})
    returning id
    """)))
}

// Returns the date that was given, or else now, and refuses one that could misplace the mark among
// its part's other sewings.
fn sewing_date(
  teacher: Teacher,
  edit tx: Tx,
  garment: Garment,
  part: Part,
  given: Moment?,
  now: Moment,
) -> Moment {
  // Nothing tells a correction from a resewing, and a correction that was dated now would outrank
  // the sewings that came after it.
  lacks_date = given is none and has_withdrawn_mark(teacher, edit tx, garment, part)
  sewn_at = error.check_field(
    "sewn_at",
    if lacks_date { none } else { some(given else now) },
    "must be given once this part has a withdrawn mark, since this may be a correction",
  )

  // Work that was dated in the future would stay recent for too long, and outrank its own resewing.
  error.check_field(
    "sewn_at",
    if Moment.epoch() <= sewn_at <= now { some(sewn_at) } else { none },
    "can't be in the future, or before 1970",
  )
}

fn has_withdrawn_mark(teacher: Teacher, edit tx: Tx, garment: Garment, part: Part) -> Bool {
  withdrawn = tx.one<Int>("""
    select id from {access.all_marks(teacher)}
    where garment_id = {garment.id} and skill_id = {part.skill_id} and withdrawn_at is not null
    limit 1
    """)

  withdrawn is not none
}

fn withdraw_mark(teacher: Teacher, edit tx: Tx, id: Int) {
  mark = error.found(tx.find<Mark>(access.all_marks(teacher), id))
  if mark.withdrawn_at is not none { return }
  tx.must_change("""
    update {access.all_marks(teacher)}
    set withdrawn_at = now(), withdrawn_by = {access.account_id(teacher)} where id = {id}
    """)
}
