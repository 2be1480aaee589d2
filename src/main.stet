// A theater's costume fitting register: an HTTP service on Postgres. Any number of copies can share
// the database. database.stet has the tables, and access.stet says who may do what. NOTES.md lists
// the rules that must always hold.

import cores
import keys
import settings
import system
import server/config
import server/db { Db }
import server/http
import server/kept_replies
import ./access
import ./accounts
import ./actors
import ./assignments
import ./batch_edits
import ./cues
import ./database
import ./fitters
import ./fitting_notes
import ./garments
import ./measurements
import ./plan
import ./productions
import ./quick_changes
import ./routes
import ./scenes

// ## Rules for every route, including any that's added
// `db.wrapped` is one attempt at a request's handler. If that fails, it's rolled back.

// Nothing is written once a plan has been read, so the plan that's checked is the one that's saved.
claim before Db.write() inside db.wrapped { not plan.load called }

// No handler goes on to succeed after `plan.revise` has refused its edit. `retries.write_once` may
// then commit the record of a refused key.
claim before Db.commit(_) inside db.transaction, db.Database.migrate {
  plan.revise never failed or db.wrapped failed _
}

// Permission to edit a plan only comes with that check.
claim never uses access.lock_production except [plan.revise]

// An actor's own lists are only read for a fitter who passed the check for that actor in the same
// transaction. A garment's list spans actors, so `notes_of_own_actors` has that check in its SQL.
claim before access.measurements(fitter) inside db.snapshot { access.was_checked(fitter) }
claim before access.fitting_notes(fitter) inside db.snapshot { access.was_checked(fitter) }

// Nothing else reaches those rows, such as a report or a refusal.
claim never uses access.measurements except [measurements.list_measurements]
claim never uses access.fitting_notes except [fitting_notes.list_notes]
claim never uses access.notes_of_own_actors except [fitting_notes.list_garment_notes]

claim never uses access.measurements_to_edit except [
  measurements.set_measurement,
  measurements.delete_measurement,
]

claim never uses access.fitting_notes_to_edit except [
  fitting_notes.add_note,
  fitting_notes.delete_note,
]

claim never uses access.next_note_id except [fitting_notes.add_note]

// ## The server

fn add_routes(edit router: http.Router<Text>) {
  // Every route but /healthz refuses a name in its query that it doesn't take.
  claim never uses http.Router.adds except [routes.add_read, routes.add_write, http.Router.health]

  add_routes_that_take_retries(edit router)
  accounts.add_new_token_route(edit router)
  kept_replies.delete_when_expired(edit router)
}

fn add_routes_that_take_retries(edit router: http.Router<Text>) {
  // Each write heeds an Idempotency-Key. Even a PUT or a DELETE has to, or its retry would undo
  // what was saved in between.
  claim before routes.add_write(_, _, _, key) { key != :ignored }
  claim never uses http.Router.ignore_idempotency_keys

  accounts.add_routes(edit router)
  actors.add_routes(edit router)
  fitters.add_routes(edit router)
  measurements.add_routes(edit router)
  fitting_notes.add_routes(edit router)
  productions.add_routes(edit router)
  cues.add_routes(edit router)

  // These work through a production's whole plan. This limit is on the server's own computing, and
  // not on waiting for Postgres, which only counts toward a request's 30 s. With the largest plans,
  // adding assignments has taken about 2 s in all, and moving the fullest scene 16 to 24 s.
  router.with(http.Options { cpu: 5s }, group => {
    scenes.add_routes(edit group)
    garments.add_routes(edit group)
    assignments.add_routes(edit group)
    batch_edits.add_routes(edit group)
    quick_changes.add_routes(edit group)
  })

  router.health("/healthz", () => true)
}

// HOSTS lists the names that the server answers to, and DATABASE_URL names the database.
pub fn main() {
  system.private_file_modes()  // so that this machine's other users can't read what it saves
  host = settings.host("HOST") else "127.0.0.1"
  port = settings.port("PORT") else 8080
  admin_token = Keys.get("ADMIN_TOKEN") else fail config.invalid("ADMIN_TOKEN", "it isn't set")
  if not keys.has_min_size(admin_token, 16) {
    fail config.invalid("ADMIN_TOKEN", "it's under 16 bytes, so it could be guessed")
  }

  http_config = http.Config { max_body: 65_536 }

  // Check the settings first, since a migration can't be undone.
  http_config.validate(host)

  // An edit to a plan reads all of it, so serializable ones would keep undoing each other's work.
  // They wait for the production's lock instead, and then read what the last one saved.
  var opened = db.open_from_settings(db.all_read_committed())
  opened.migrate<database.Migrations>()

  // Up to four cores serve requests. They share what's created above, and the database's
  // connections. Each has its own copy of anything that's created inside this call.
  cores.each(config.core_count(port), _ => {
    with Db = opened {
      http.serve(
        host,
        port,
        http_config,
        request => access.sign_in(request, admin_token),
        http.json_errors,
        add_routes,
      )
    }
  })
}
