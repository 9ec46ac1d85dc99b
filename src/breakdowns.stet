// The list that tells instructors which breakdowns are holding up their students' results.
import json { Json }
import server/http { Request, SignedIn }
import server/verbs { Verbs }
import ./access
import ./queue { TaskId }
import ./state { AssignmentId, database, State }

// A list with more entries than this has only the start of each reason.
const max_whole_reasons = 1_000
const short_reason_bytes = 200

pub fn add_routes(edit router: http.Router<Text>) {
  // The reply can have tens of megabytes.
  router.with(http.Options { cpu: 2s }, group => {
    group.read("GET /courses/:course/assignments/:assignment/breakdowns", list)
  })
}

data BreakdownReply {
  student: Text,
  submission: Int,
  hidden: Bool,
  count: Int,
  runner: Text,
  reason: Text,
}

data Breakdowns is Json { breakdowns: List<BreakdownReply> }

fn list(caller: SignedIn<Text>, request: Request, course: Str, assignment: Str) -> Breakdowns {
  database.read(request, state => {
    (found, _) = access.instructor(state, caller.id, course).assignment(state, assignment)
    Breakdowns { breakdowns: breakdowns_in(state, found) }
  })
}

fn breakdowns_in(state: State, assignment: AssignmentId) -> List<BreakdownReply> {
  // However many there are, none is left out, and the reasons can't make the list too large.
  claim every id: TaskId {
    if id.submission.assignment == assignment
        and state.queue.task(id)?.breakdown is some(last)
        and state.people.row((assignment.course, id.submission.student)) is some(student) {
      any each in result {
        each.student == student.name
          and each.submission == id.submission.number
          and each.hidden == id.is_hidden
          and each.reason
            == if result.size > 1_000 { last.reason.first_bytes(200) } else { last.reason }
      }
    }
  }

  claim result.size <= 1_000 or every each in result { each.reason.size <= 200 }

  listed = state.queue.broken(assignment).filter_map(id => {
    student = try state.people.get((assignment.course, id.submission.student))
    (id, student.name)
  })

  is_long = listed.size > max_whole_reasons
  listed.map(((id, student)) => {
    last = state.queue.last_breakdown(id) else panic("a broken task has a breakdown")
    BreakdownReply {
      student,
      submission: id.submission.number,
      hidden: id.is_hidden,
      count: last.count,
      runner: last.runner.trim_prefix("key:"),  // This leaves the id that revokes its key.
      reason: if is_long { last.reason.first_bytes(short_reason_bytes) } else { last.reason },
    }
  })
}
