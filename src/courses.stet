// The routes for courses.
import error
import json { Json }
import server/http { Created, Reply, Request, Response, Staff }
import server/verbs { Verbs }
import ./state { Course, database, Name, Title }

pub fn add_routes(edit router: http.Router<Text>) { router.write("POST /courses", create) }

data NewCourse is Json { name: Name, title: Title }

fn create(caller: Staff<Text>, request: Request, new: NewCourse) -> Response {
  database.write(request, caller, (state, _) => {
    if state.courses.has(new.name) { fail error.conflict("That name is in use.", code: "taken") }
    state.courses.insert(new.name, Course { title: new.title })
    Created(new).respond()
  })
}
