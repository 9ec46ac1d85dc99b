import server/scenarios
import ./scenes {
  assignment_body, open_course, restart_after_kill, sign_up, usual_groups, with_server,
}

with scenarios

test "students see an assignment's groups, but no scripts or hidden tests" {
  with_server(() => {
    class = open_course("cs1")
    (ann, homework) = (class.add("ann"), class.assign())
    restart_after_kill()

    shown = ann.get(homework)
    expect shown.json_at("groups.1")
      == `{"name":"speed","points":20.50,"requires":["basics"],"visible_tests":["small"]}`
    expect not shown.contains("secret") and not shown.contains("run ")
    expect ann.get("{class.path}/assignments").text_at("assignments.0.name") == "hw"
    expect sign_up("bo").get(homework).status() == 404
  })
}

test "an assignment needs an instructor, a free name and exact points" {
  with_server(() => {
    class = open_course("cs1")
    path = "{class.path}/assignments"
    expect class.add("ann").post(path, assignment_body("hw")).status() == 403
    for bad_points in ["0.125", "-1", "1000000.01"] {
      body = assignment_body("hw", usual_groups.replace("0.25", bad_points))
      expect class.instructor.post(path, body).status() == 400
    }

    _ = class.assign()
    expect class.instructor.post(path, assignment_body("hw")).status() == 409
  })
}

test "only an instructor moves a deadline" {
  with_server(() => {
    class = open_course("cs1")
    (ann, homework) = (class.add("ann"), class.assign())
    later = `{"deadline":"2027-03-02T10:00:00Z"}`
    expect ann.put("{homework}/deadline", later).status() == 403
    expect class.instructor.put("{homework}/deadline", later).status() == 200
    expect ann.get(homework).text_at("deadline").starts_with("2027-03-02T10:00:00")
  })
}
