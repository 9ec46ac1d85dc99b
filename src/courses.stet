// The routes for courses and their rosters.
import error
import json { Json }
import server/http { Created, Reply, Request, Response, SignedIn, Staff }
import server/saved_state { Tx }
import server/verbs { Verbs }
import ./access
import ./extensions
import ./resets
import ./runners
import ./state { Course, database, Name, Person, Role, State, Title }

// A correction visits every student in one change, which other writers wait for.
const max_people = 2_000

pub fn add_routes(edit router: http.Router<Text>) {
  router.write("POST /courses", create)
  router.read("GET /courses", list_own)
  router.read("GET /courses/:course/people", list_people)
  router.write("PUT /courses/:course/people/:person", enroll)
  router.write("DELETE /courses/:course/people/:person", remove)
}

data NewCourse is Json { name: Name, title: Title, instructor: Text }

fn create(caller: Staff<Text>, request: Request, new: NewCourse) -> Response {
  database.write(request, caller, (state, tx) => {
    if state.courses.has(new.name) { fail error.conflict("That name is in use.", code: "taken") }
    member = error.check_field("instructor", tx.members.by_name(new.instructor), "has no account")
    state.courses.insert(new.name, Course { title: new.title })
    state.people.insert((new.name, member.id), Person { name: member.name, role: :instructor })
    Created(new).respond()
  })
}

data CourseReply { name: Text, title: Text, role: Role }
data CoursesReply is Json { courses: List<CourseReply> }

fn list_own(caller: SignedIn<Text>, request: Request) -> CoursesReply {
  database.read(request, state => {
    enrollments = state.people.all_with_key(it => it.account, caller.id).to_list()
    courses = enrollments.map((((name, _), person)) => {
      course = state.courses.get(name) else panic("a course is never removed")
      CourseReply { name, title: course.title, role: person.role }
    })

    CoursesReply { courses }
  })
}

data PersonReply is Json { name: Text, role: Role }
data PeopleReply is Json { people: List<PersonReply> }

fn list_people(caller: SignedIn<Text>, request: Request, course: Str) -> PeopleReply {
  database.read(request, state => {
    viewer = access.instructor(state, caller.id, course)
    people = state.people.all().under(viewer.course).values().sorted_by(person => person.name[..])
    PeopleReply { people: people.map(Person { name, role } => PersonReply { name, role }) }
  })
}

data Enrollment is Json { role: Role }

fn enroll(
  caller: SignedIn<Text>,
  request: Request,
  course: Str,
  person: Str,
  wanted: Enrollment,
) -> Response {
  database.write(request, caller, (state, tx) => {
    viewer = access.instructor(state, tx.user_id, course)
    member = error.found(tx.members.by_name(person))
    role = state.role(viewer.course, member.id)
    if role is none and state.people.count_under(viewer.course) >= max_people {
      fail error.conflict("A course can have {max_people} people.", code: "course_full")
    }

    if role is some(held) and held != wanted.role {
      check_may_lose_role(state, viewer.course, held)
      end_privileges(edit state, edit tx, viewer.course, member.id, held)
    }

    state.people.put((viewer.course, member.id), Person { name: member.name, role: wanted.role })
    http.json_of(200, PersonReply { name: member.name, role: wanted.role })
  })
}

// A student's work is kept, and counts again if they're put back.
fn remove(caller: SignedIn<Text>, request: Request, course: Str, person: Str) -> Response {
  database.write(request, caller, (state, tx) => {
    viewer = access.instructor(state, tx.user_id, course)
    member = error.found(tx.members.by_name(person))
    held = error.found(state.role(viewer.course, member.id))
    check_may_lose_role(state, viewer.course, held)
    end_privileges(edit state, edit tx, viewer.course, member.id, held)
    state.people.remove((viewer.course, member.id))
    http.empty(204)
  })
}

fn check_may_lose_role(state: State, course: Str, role: Role) {
  if role != :instructor { return }

  if state.people.all().under(course).values().count(person => person.role == :instructor) == 1 {
    fail error.conflict("A course needs an instructor.", code: "last_instructor")
  }
}

// Ends everything that came with a role in the course, for someone who is losing it.
fn end_privileges(edit state: State, edit tx: Tx, course: Str, account: Str, role: Role) {
  match role {
    :student => extensions.end_all(edit state, course, account)
    :instructor => {
      runners.revoke_keys_made_by(edit tx, course, account)
      tx.withhold_stored_responses(account)
    }
  }

  resets.end_codes(edit state, course, account)
}
