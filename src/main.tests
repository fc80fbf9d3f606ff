// Runs the real server beside an empty database. Each subject's tests are beside its module, and
// they share the requests in calls.tests and the schools in schools.tests.
import sql
import server/access_test { Customer }
import server/db { Schema }
import server/request_search
import server/test_db
import ./access { set_up_student }
import ./schools { with_course }

with main

pub fn with_server(scene: fn()) { test_db.run(main, database.Migrations.steps, scene) }

// The migrations from when a name's key still had its spaces.
const early_steps = 11

// The database begins as that early version left it, and the server upgrades it as it starts.
pub fn with_early_database(inserts: [Sql] = [], autostart: Bool = true, scene: fn()) {
  steps = database.Migrations.steps
  test_db.run(main, steps[..early_steps], autostart: autostart, inserts: inserts, scene)
}

// ## Every route

// Only `people` send the requests, and a student may save nothing, so the staff are among them.
fn set_up_senders(name: Str) -> Customer {
  customer = set_up_student(name)
  Customer { people: customer.staff + customer.people }
}

// A seed takes about 25 s, so the gate only tries two. Widen the range to search for longer.
test "no series of requests gets a 500" {
  set_time_limit(5m)
  request_search.run(with_course, u8(each(1..=2)), set_up_senders)
}
