// The routes by which instructors issue and revoke the keys of their course's runners.
import json { Json }
import server/account
import server/api_keys { Key }
import server/http { Created, Reply, Request, Response, SignedIn }
import server/members
import server/saved_state { Tx }
import server/verbs { Verbs }
import ./access
import ./state { database, Title }

const max_runners = 1_000

pub fn add_routes(edit router: http.Router<Text>) {
  router.with(members.slow, group => group.write("POST /courses/:course/runners", create))
  router.read("GET /courses/:course/runners", list)
  router.write("DELETE /courses/:course/runners/:runner", revoke)
}

data NewRunner is Json { label: Title, password: account.Password? }

// A key outlasts a session, so ten minutes after logging in, this needs the password too.
fn create(caller: SignedIn<Text>, request: Request, course: Str, new: NewRunner) -> Response {
  _ = access.instructor(database.state(), caller.id, course)
  api_keys.create(
    request,
    caller,
    new.password,
    new.label,
    database,
    password_grace: 10m,
    rights: :team(course),
    max_keys: max_runners,
    respond: (state, tx, key) => {
      _ = access.instructor(state, tx.user_id, course)  // They may have just lost the role.
      Created(key).respond()
    },
  )
}

data Runners is Json { runners: List<Key> }

fn list(caller: SignedIn<Text>, course: Str) -> Runners {
  viewer = access.instructor(database.state(), caller.id, course)
  Runners { runners: api_keys.list(database.members(), :team(viewer.course)) }
}

fn revoke(caller: SignedIn<Text>, request: Request, course: Str, runner: Str) -> Response {
  database.write(request, caller, (state, tx) => {
    viewer = access.instructor(state, tx.user_id, course)
    api_keys.revoke(edit tx, :team(viewer.course), runner)
    http.empty(204)
  })
}

// A key can read hidden tests and report verdicts, so it mustn't outlast its maker's role.
pub fn revoke_keys_made_by(edit tx: Tx, course: Str, instructor: Str) {
  for key in api_keys.list(tx.members, :team(course)) {
    if key.creator == instructor { api_keys.revoke(edit tx, :team(course), key.id) }
  }
}
