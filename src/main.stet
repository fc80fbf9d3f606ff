// A sewing school's service, which pools the marks on whole garments into evidence for separate
// skills. Any number of copies can share the database. NOTES.md lists the rules that must hold.

import cores
import keys
import settings
import system
import server/config
import server/db { Db, Tx }
import server/http
import ./access { Role }
import ./accounts
import ./database
import ./fabrics
import ./skills
import ./patterns
import ./garments
import ./marks
import ./grid
import ./progress
import ./sewing_plan_route
import ./lesson_groups_route
import ./school_records

// Whichever route saves a garment, its student was cleared for its pattern. That was judged from
// their own history, and from the course, as both were read in the same transaction.
claim before garments.save_garment(_, _, student_id, pattern_id) inside db.change {
  any school_records.load_syllabus returned syllabus {
    any school_records.load_history returned history {
      history.student.id == student_id
        and history.standing(syllabus).refusal(syllabus.course, pattern_id) is none
    }
  }
}

claim never uses access.writable_garments except [garments.save_garment, garments.delete_garment]

fn add_routes(edit router: http.Router<Text>) {
  accounts.add_routes(edit router)
  fabrics.add_routes(edit router)
  skills.add_routes(edit router)
  patterns.add_routes(edit router)
  garments.add_routes(edit router)
  marks.add_routes(edit router)
  grid.add_routes(edit router)
  progress.add_routes(edit router)
  sewing_plan_route.add_routes(edit router)
  lesson_groups_route.add_routes(edit router)
  router.health("/healthz", () => true)
}

// HOSTS lists the names that the server answers to, and DATABASE_URL names the database.
fn main() {
  system.private_file_modes()  // so that this machine's other users can't read what it saves
  host = settings.host("HOST") else "127.0.0.1"
  port = settings.port("PORT") else 8080
  admin_token = Keys.get("ADMIN_TOKEN") else fail config.invalid("ADMIN_TOKEN", "it isn't set")
  if not keys.has_min_size(admin_token, 16) {
    fail config.invalid("ADMIN_TOKEN", "it's under 16 bytes, so it could be guessed")
  }

  http_config = http.Config { max_body: 65_536, staff_role: Int(Role.teacher) }

  // Check the settings first, since a migration can't be undone.
  http_config.validate(host)

  // Transactions behave as if they ran one at a time, across all copies of the server. So what a
  // handler has checked is still true when it commits.
  var opened = db.open_from_settings(db.all_serializable())
  opened.migrate<database.Migrations>()

  // Up to four cores serve requests. They share what's created above, and the database's
  // connections. Each has its own copy of anything that's created inside this call
  // (`stet doc SERVICE.cores`).
  cores.each(config.core_count(port), _ => {
    with Db = opened {
      http.serve(
        host,
        port,
        http_config,
        request => access.sign_in(request, admin_token),
        http.json_errors,
        add_routes,
      )
    }
  })
}
