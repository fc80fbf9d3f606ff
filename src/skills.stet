// The skills that the school teaches, and what it takes to master each.
import error
import json { Json }
import server/db { Page, Tx }
import server/http { Created, SignedIn }
import server/row
import server/verbs { Verbs }
import ./access { Head, Skill }
import ./api { Added, Only, Paging }
import ./mastery { Days, Needed }
import ./names { Name }

pub fn add_routes(edit router: http.Router<Text>) {
  router.read("GET /skills", list_skills)
  router.change("POST /skills", add_skill)
  router.change("PUT /skills/:id", replace_skill)
  router.change("DELETE /skills/:id", delete_skill)
}

fn list_skills(_: SignedIn<Text>, _only: Only<Paging>, paging: Paging) -> Page<Skill> {
  db.page<Skill>(access.skills(), "id", paging.page())
}

data NewSkill is Json {
  name: Name,
  garments_needed: Needed,
  fabrics_needed: Needed,
  recent_days: Days,
}

fn add_skill(head: Head, edit tx: Tx, new: NewSkill) -> Created<Added> {
  key = names.key_for_new_skill(edit tx, new.name)
  Created(row.required(tx.execute_one<Added>("""
    insert into {head.skills()} (name, name_key, garments_needed, fabrics_needed, recent_days)
    values ({new.name}, {key}, {new.garments_needed}, {new.fabrics_needed}, {new.recent_days})
    returning id
    """)))
}

// Mastery isn't stored, so the new standard applies at once, to old work too.
fn replace_skill(head: Head, edit tx: Tx, id: Int, new: NewSkill) {
  skill = error.found(tx.find<Skill>(access.skills(), id))
  key = names.key_for_changed_skill(edit tx, skill, new.name)
  tx.must_change("""
    update {head.skills()}
    set name = {new.name}, name_key = {key},
      garments_needed = {new.garments_needed}, fabrics_needed = {new.fabrics_needed},
      recent_days = {new.recent_days}
    where id = {id}
    """)
}

// Foreign keys refuse this if the skill is in use.
fn delete_skill(head: Head, edit tx: Tx, id: Int) {
  tx.must_change("delete from {head.skills()} where id = {id}")
}
