import server/scenarios
import ./scenes { log_in, sign_up, with_server }

with scenarios

test "only the admin opens a course, and each name is used once" {
  with_server(() => {
    (admin, course) = (log_in("root"), `{"name":"cs1","title":"Programming"}`)
    expect sign_up("ann").post("/courses", course).status() == 403
    expect admin.post("/courses", course).status() == 201
    expect admin.post("/courses", course).status() == 409
    expect admin.post("/courses", course.replace("cs1", "a/b")).status() == 400
  })
}
