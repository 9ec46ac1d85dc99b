// The codes that instructors hand to students who have forgotten their passwords.
import error
import json { Json }
import server/auth
import server/http { Request, Response, SignedIn }
import server/verbs { Verbs }
import ./access
import ./state { database, ResetCode }

const lifetime = 24h

pub fn add_routes(edit router: http.Router<Text>) {
  router.write("POST /courses/:course/people/:person/reset", make_code)
}

data NewCode is Json { expires_at: Moment }

fn make_code(caller: SignedIn<Text>, request: Request, course: Str, person: Str) -> Response {
  database.write(request, caller, (state, tx) => {
    _ = access.instructor(state, tx.user_id, course)
    member = error.found(tx.members.by_name(person))
    if state.role(course, member.id) != :student { fail error.not_found() }

    token = auth.new_token()
    code = ResetCode { hash: token.hash, course, maker: tx.user_id, expires_at: tx.now + lifetime }
    state.reset_codes.put(member.id, code)
    http.json_of(201, NewCode { expires_at: code.expires_at }).with_token("code", token)
  })
}
