import server/scenarios
import ./scenes { log_in, open_course, sign_up, with_server }

with scenarios

test "only the admin opens a course, and each name is used once" {
  with_server(() => {
    (admin, ann) = (log_in("root"), sign_up("ann"))
    course = `{"name":"cs1","title":"Programming","instructor":"ann"}`
    expect ann.post("/courses", course).status() == 403
    expect admin.post("/courses", course.replace("cs1", "a/b")).status() == 400
    expect admin.post("/courses", course.replace("ann", "nobody")).status() == 400
    expect admin.post("/courses", course).status() == 201
    expect admin.post("/courses", course).status() == 409
    expect ann.get("/courses").text_at("courses.0.role") == "instructor"
  })
}

test "only an instructor sees or changes the roster" {
  with_server(() => {
    class = open_course("cs1")
    (ann, stranger) = (class.add("ann"), sign_up("bo"))
    expect ann.get("{class.path}/people").status() == 403
    expect ann.put("{class.path}/people/ann", `{"role":"instructor"}`).status() == 403
    expect stranger.put("{class.path}/people/bo", `{"role":"student"}`).status() == 404
    expect class.instructor.get("{class.path}/people").text_at("people.0.name") == "ann"

    class.remove("ann")
    expect ann.get("/courses").int_at("courses.size") == 0
  })
}

test "a course keeps an instructor" {
  with_server(() => {
    class = open_course("cs1")
    own = "{class.path}/people/cs1-prof"
    expect class.instructor.delete(own).status() == 409
    expect class.instructor.put(own, `{"role":"student"}`).status() == 409
    _ = class.add("ta", "instructor")
    expect class.instructor.delete(own).status() == 204
  })
}
