// The school's fabrics. A mark names one from this list, so that a second spelling of a fabric
// can't count toward mastery as a second fabric.
import json { Json }
import server/db { Page, Tx }
import server/http { Created, SignedIn }
import server/row
import server/verbs { Verbs }
import ./access { Fabric, Head }
import ./api { Added, Name, Paging }

pub fn add_routes(edit router: http.Router<Text>) {
  router.read("GET /fabrics", list_fabrics)
  router.change("POST /fabrics", add_fabric)
  router.change("DELETE /fabrics/:id", delete_fabric)
}

fn list_fabrics(_: SignedIn<Text>, paging: Paging) -> Page<Fabric> {
  db.page<Fabric>(access.fabrics(), "id", paging.page())
}

data NewFabric is Json { name: Name }

fn add_fabric(head: Head, edit tx: Tx, new: NewFabric) -> Created<Added> {
  Created(row.required(tx.execute_one<Added>("""
    insert into {head.fabrics()} (name, name_key) values ({new.name}, {api.name_key(new.name)})
    returning id
    """)))
}

// A foreign key refuses this if a mark names the fabric.
fn delete_fabric(head: Head, edit tx: Tx, id: Int) {
  tx.must_change("delete from {head.fabrics()} where id = {id}")
}
