// A service that hands students' submissions to grading machines, and keeps their marks. NOTES.md
// lists what must always hold, and README.md says how each of those rules is checked.

import cores
import settings
import system
import server/auth
import server/config
import server/http
import server/members
import server/saved_state
import server/saved_state_disk
import ./accounts
import ./assignments
import ./breakdowns
import ./corrections
import ./courses
import ./extensions
import ./jobs
import ./mark_changes
import ./marks
import ./privacy
import ./resets
import ./runners
import ./state { admin_role, database }
import ./submissions
import ./timing

// Nothing sets a password without spending a code.
claim never uses members.set_password except [resets.use_code]

fn add_routes(edit router: http.Router<Text>) {
  accounts.add_routes(edit router)
  courses.add_routes(edit router)
  resets.add_routes(edit router)
  assignments.add_routes(edit router)
  extensions.add_routes(edit router)
  submissions.add_routes(edit router)
  runners.add_routes(edit router)
  jobs.add_routes(edit router)
  breakdowns.add_routes(edit router)
  marks.add_routes(edit router)
  corrections.add_routes(edit router)
  mark_changes.add_routes(edit router)
  router.health("/healthz", () => true)
  router.background(() => timing.run())
}

fn sign_in(request: http.SignInRequest) -> auth.SignIn<Text> {
  members.identify_caller(request, database.members())
}

fn main() {
  system.private_file_modes()  // so that this machine's other users can't read what it saves
  host = settings.host("HOST") else "127.0.0.1"
  port = settings.port("PORT") else 8080
  http_config = http.Config { max_body: 65_536, staff_role: admin_role }

  // Check the settings first, since opening the data may upgrade it, and that can't be undone.
  http_config.validate(host)
  with saved_state.Store = saved_state_disk.open(database) {
    members.add_admin_from_env("ADMIN_NAME", "ADMIN_PASSWORD", database, admin_role)
    cores.each(config.core_count(port), _ => {
      http.serve(
        host,
        port,
        http_config,
        sign_in,
        http.coded_errors,
        add_routes,
        store: database.upkeep(),
      )
    })
  }
}
