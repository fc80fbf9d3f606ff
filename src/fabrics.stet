// The school's fabrics. A mark names one from this list, so that a second spelling of a fabric
// can't count toward mastery as a second fabric. If one is listed under two names anyway, a head
// merges the entries.
import error
import json { Json }
import server/db { Page, Tx }
import server/http { Created, SignedIn }
import server/row
import server/verbs { Verbs }
import ./access { Fabric, Head }
import ./api { Added, Only, Paging }
import ./names { Name }

pub fn add_routes(edit router: http.Router<Text>) {
  router.read("GET /fabrics", list_fabrics)
  router.change("POST /fabrics", add_fabric)
  router.change("DELETE /fabrics/:id", delete_fabric)
  router.change("POST /fabrics/:id/merge", merge_fabric)
}

fn list_fabrics(_: SignedIn<Text>, _only: Only<Paging>, paging: Paging) -> Page<Fabric> {
  db.page<Fabric>(access.fabrics(), "id", paging.page())
}

data NewFabric is Json { name: Name }

fn add_fabric(head: Head, edit tx: Tx, new: NewFabric) -> Created<Added> {
  key = names.key_for_new_fabric(edit tx, new.name)
  Created(row.required(tx.execute_one<Added>("""
    insert into {head.fabrics()} (name, name_key) values ({new.name}, {key}) returning id
    """)))
}

// The entries that were merged into it go too. A foreign key refuses this if a mark names any.
fn delete_fabric(head: Head, edit tx: Tx, id: Int) {
  tx.must_change("delete from {head.fabrics()} where id = {id}")
}

data Merge is Json { into: Int }

// Marks stay as they are, and school_records.stet reads each as work in the kept fabric.
fn merge_fabric(head: Head, edit tx: Tx, id: Int, body: http.Later<Merge>) {
  merged = error.found(tx.find<Fabric>(access.fabrics(), id))
  kept = error.check_field(
    "into",
    tx.find<Fabric>(access.fabrics().where("id <> {merged.id}"), body.read().into),
    "must be another fabric's id",
  )

  tx.must_change("""
    update {head.fabric_entries()} set merged_into = {kept.id}
    where id = {merged.id} or merged_into = {merged.id}
    """)
}
