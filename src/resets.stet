// The codes that instructors and the admin hand to people who are locked out of their accounts.
import error
import json { Json }
import sha256
import unicode
import server/auth
import server/http { Anyone, NoLimit, Request, Response, SignedIn, Staff }
import server/members { Member, Members }
import server/rules
import server/saved_state { Tx }
import server/verbs { Verbs }
import ./access
import ./runners
import ./state { admin_role, database, ResetCode, State, SubmissionId }

const lifetime = 24h

pub fn add_routes(edit router: http.Router<Text>) {
  router.write("POST /courses/:course/people/:person/reset", make_code)
  router.write("POST /people/:person/reset", make_code_as_admin)

  // It hashes a password, so it gets a longer time limit.
  router.with(members.slow, group => group.write("POST /reset", reset))
}

fn make_code(caller: SignedIn<Text>, request: Request, course: Str, person: Str) -> Response {
  database.write(request, caller, (state, tx) => {
    _ = access.instructor(state, tx.user_id, course)
    member = error.found(tx.members.by_name(person))
    if state.role(course, member.id) != :student { fail error.not_found() }
    if is_used_elsewhere(state, member, tx.user_id) {
      fail error.forbidden(
        "That account is used outside your courses, so you can't reset it.",
        code: "used_elsewhere",
      )
    }

    issue(edit state, tx, member.id, course)
  })
}

fn make_code_as_admin(caller: Staff<Text>, request: Request, person: Str) -> Response {
  database.write(request, caller, (state, tx) => {
    member = error.found(tx.members.by_name(person))
    if member.role >= admin_role {
      fail error.forbidden("An admin's account can't be reset.", code: "used_elsewhere")
    }

    issue(edit state, tx, member.id, course: none)
  })
}

data NewCode is Json { expires_at: Moment }

fn issue(edit state: State, tx: Tx, account: Str, course: Str?) -> Response {
  token = auth.new_token()
  code = ResetCode { hash: token.hash, course, maker: tx.user_id, expires_at: tx.now + lifetime }
  state.reset_codes.put(account, code)
  http.json_of(201, NewCode { expires_at: code.expires_at }).with_token("code", token)
}

// An instructor can enroll anyone, and can use a code themselves. So they mustn't have one for an
// account that can read or submit where they have no say.
fn is_used_elsewhere(state: State, member: Member, maker: Str) -> Bool {
  claim if not result {
    member.role < admin_role
      and if state.is_numbered() { instructs_every_course_of(state, maker, member.id) }
  }

  enrollments = state.people.all_with_key(it => it.account, member.id).keys()
  work = state.standings.all_with_key(it => it.student, member.id).keys()
  member.role >= admin_role
    or work.any(((assignment, _)) => state.role(assignment.course, maker) != :instructor)
    or enrollments.any(((course, _)) => state.role(course, maker) != :instructor)
}

// For someone who loses their role in the course. It ends their own code, or those that they made.
pub fn end_codes(edit state: State, course: Str, account: Str) {
  claim every student: Text {
    earlier = (old state).reset_codes.row(student)
    is_theirs = earlier?.course == course and (student == account or earlier?.maker == account)
    state.reset_codes.row(student) == if is_theirs { none } else { earlier }
  }

  students = state.reset_codes.all_with_key(it => it.person, (course, account)).keys()
  for done, student in students {
    invariant every key: Text {
      state.reset_codes.row(key)
        == if students[..done].has(key) { none } else { (old state).reset_codes.row(key) }
    }

    state.reset_codes.remove(student)
  }
}

// The password is read later, so that one which is missing or isn't text gets `bad_password` too.
data Reset is Json { name: Text, code: Text, password: json.RawJson? }

// A code is too long to guess, and nothing is hashed without a good one, so this needs no limit.
fn reset(_: Anyone<NoLimit>, request: Request, sent: Reset) -> Response {
  member = holder(database.state(), database.members(), sent.name, sent.code, Clock.now())
  password = hash_new_password(sent.password, member.name)
  database.write(request, rules.no_caller(), (state, tx) => {
    use_code(edit state, edit tx, sent.name, sent.code, password)
    http.empty(204)
  })
}

// This refuses what signing up does, in the same words. `hash_password` has the rest of those
// rules.
fn hash_new_password(sent: json.RawJson?, name: Str) -> members.PasswordHash {
  password = json.try_decode<Text>(sent?.text() else "null")
    else fail error.bad_request("the password is missing", code: "bad_password")
  if unicode.name_key(password) == unicode.name_key(name) {
    fail error.bad_request(
      "the password can't be the name that you sign in with",
      code: "bad_password",
    )
  }

  members.hash_password(password, database)
}

// This checks the code again, since it may have been used or ended while the password was hashed.
fn use_code(edit state: State, edit tx: Tx, name: Str, code: Str, password: members.PasswordHash) {
  // A password is only set with its own account's code, in time, and that code is then gone.
  claim before members.set_password(_, id, _, _, _) {
    (old state).reset_codes.row(id) is some(saved)
      and saved.hash == sha256.sha256_of(code.bytes)
      and (old tx).now < saved.expires_at
  }

  // Whoever made the code could use it, so only the admin's may be a way into another course.
  claim before members.set_password(_, id, _, _, _) {
    if (old state).is_numbered() and (old state).reset_codes.row(id) is some(saved) {
      saved.course is none or instructs_every_course_of(old state, saved.maker, id)
    }
  }

  claim members.set_password.calls.size <= 1
  claim if succeeds {
    any members.set_password(_, id, _, _, _) returned _ { ends_just_codes_of(state, old state, id) }
  }

  member = holder(state, tx.members, name, code, tx.now)
  state.reset_codes.remove(member.id)
  end_keys_and_codes(edit state, edit tx, member.id)
  members.set_password(edit tx, member.id, password, members.allowed_by_app(), database)
}

// Whoever had the old password may have made them. Any in a course that the account has left ended
// when it did.
fn end_keys_and_codes(edit state: State, edit tx: Tx, account: Str) {
  claim identical(state, State { ..old state, reset_codes: state.reset_codes })
  claim if succeeds {
    every other: Text {
      earlier = (old state).reset_codes.row(other)
      is_theirs = earlier?.course is some(course)
        and state.people.row((course, account)) is not none
        and (other == account or earlier?.maker == account)
      state.reset_codes.row(other) == if is_theirs { none } else { earlier }
    }
  }

  enrollments = state.people.all_with_key(it => it.account, account).keys()
  for done, (course, _) in enrollments {
    invariant every other: Text {
      earlier = (old state).reset_codes.row(other)
      is_ended = earlier?.course is some(its)
        and enrollments[..done].has((its, account))
        and (other == account or earlier?.maker == account)
      state.reset_codes.row(other) == if is_ended { none } else { earlier }
    }

    runners.revoke_keys_made_by(edit tx, course, account)
    end_codes(edit state, course, account)
  }
}

// The account's own code is gone, and so are those that it made as an instructor. No other is.
spec fn ends_just_codes_of(after: State, before: State, account: Str) -> Bool {
  after.reset_codes.row(account) is none and every other: Text {
    (later, earlier) = (after.reset_codes.row(other), before.reset_codes.row(other))
    if earlier?.maker == account and earlier?.course is not none {
      later is none or not before.codes_have_their_roles()
    } else {
      other == account or later == earlier
    }
  }
}

// Those that the account is in, and those that it has work in.
spec fn instructs_every_course_of(state: State, maker: Str, account: Str) -> Bool {
  (every course: Text {
    if state.people.row((course, account)) is not none {
      state.people.row((course, maker))?.role == :instructor
    }
  })
    and every id: SubmissionId {
      if state.submissions.row(id) is not none and id.student == account {
        state.people.row((id.assignment.course, maker))?.role == :instructor
      }
    }
}

// Returns the account with this name, if this is its code. Every refusal is the same.
fn holder(state: State, all: Members, name: Str, code: Str, now: Moment) -> Member {
  if all.by_name(name) is some(member)
      and state.reset_codes.get(member.id) is some(saved)
      and saved.hash == sha256.sha256(code)
      and now < saved.expires_at
      and (saved.course is none or not is_used_elsewhere(state, member, saved.maker)) {
    return member
  }

  fail error.forbidden("That code doesn't work. Ask an instructor for a new one.", code: "bad_code")
}
