// The course. A pattern is a kind of garment, such as a yukata, and students take them in the order
// of their steps. Its parts say which skills it exercises, and it may require others to begin.
import json { Json }
import sql { Row }
import server/db { Page, Tx }
import server/http { Created, SignedIn }
import server/row
import server/verbs { Verbs }
import ./access { Head }
import ./api { Added, Only, Paging }
import ./mastery { Score }
import ./names { Name }

pub fn add_routes(edit router: http.Router<Text>) {
  router.read("GET /patterns", list_patterns)
  router.change("POST /patterns", add_pattern)
  router.change("PUT /patterns/:id", replace_pattern)
  router.change("DELETE /patterns/:id", delete_pattern)
}

data PartView is Json { skill_id: Int, name: Text, pass_score: Score }

data PatternView is Json, Row {
  id: Int,
  step: Int,
  name: Text,
  parts: json.AsText<List<PartView>>,
  requires: List<Int>,
}

fn list_patterns(_: SignedIn<Text>, _only: Only<Paging>, paging: Paging) -> Page<PatternView> {
  rows: sql.Rows<PatternView> = """
    select id, step, name,
      (select coalesce(json_agg(part order by part.skill_id), '[]') from {access.parts()}
        where part.pattern_id = pattern.id) as parts,
      array(select requirement.skill_id from {access.requirements()}
        where requirement.pattern_id = pattern.id order by 1) as requires
    from {access.patterns()}
    """
  db.page<PatternView>(rows, "step", paging.page())
}

type Step = Int where 1 <= it <= 1_000_000

data NewPart is Json { skill_id: Int, name: Name, pass_score: Score }

type NewParts = List<NewPart>
  where not it.is_empty() and Set.of(it.map(part => part.skill_id)).size == it.size,
    "must have at least one part, and no two for the same skill"

// `requires` has no default, since leaving it out would open the pattern to everyone.
data NewPattern is Json { step: Step, name: Name, parts: NewParts, requires: Set<Int> }

fn add_pattern(head: Head, edit tx: Tx, new: NewPattern) -> Created<Added> {
  added = row.required(
    tx.execute_one<Added>(
      "insert into {head.patterns()} (step, name) values ({new.step}, {new.name}) returning id"
    )
  )

  save_parts_and_requirements(head, edit tx, added.id, new)
  Created(added)
}

fn replace_pattern(head: Head, edit tx: Tx, id: Int, new: NewPattern) {
  tx.must_change(
    "update {head.patterns()} set step = {new.step}, name = {new.name} where id = {id}"
  )

  // A foreign key refuses to drop a part that has been marked.
  kept = new.parts.map(part => part.skill_id)
  tx.execute("delete from {head.parts()} where pattern_id = {id} and skill_id <> all({kept})")
  tx.execute("delete from {head.requirements()} where pattern_id = {id}")
  save_parts_and_requirements(head, edit tx, id, new)
}

fn save_parts_and_requirements(head: Head, edit tx: Tx, id: Int, new: NewPattern) {
  for part in new.parts {
    tx.execute("""
      insert into {head.parts()} (pattern_id, skill_id, name, pass_score)
      values ({id}, {part.skill_id}, {part.name}, {part.pass_score})
      on conflict (pattern_id, skill_id)
      do update set name = excluded.name, pass_score = excluded.pass_score
      """)
  }

  for skill_id in new.requires {
    tx.execute("insert into {head.requirements()} (pattern_id, skill_id) values ({id}, {skill_id})")
  }
}

// A foreign key refuses this if anyone has begun the pattern.
fn delete_pattern(head: Head, edit tx: Tx, id: Int) {
  tx.must_change("delete from {head.patterns()} where id = {id}")
}
