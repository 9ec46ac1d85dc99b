import tasks
import server/scenarios { power_loss, start, wait }
import ./scenes { hand_in, open_course, with_server }

with scenarios

test "a submission survives a power loss, and the latest one counts" {
  with_server(() => {
    class = open_course("cs1")
    (ann, homework) = (class.add("ann"), class.assign())
    (first, second) = (hand_in(ann, homework), hand_in(ann, homework))
    power_loss()
    start([])

    expect ann.get("{first}/source").text_at("source") == "by ann"
    expect ann.get(first).json_at("counts") == "false"
      and ann.get(second).json_at("counts") == "true"
    expect ann.get("{homework}/submissions/ann").int_at("submissions.size") == 2
  })
}

test "submissions that arrive together each get a number" {
  with_server(() => {
    class = open_course("cs1")
    (ann, homework) = (class.add("ann"), class.assign())
    paths = simulate(only: [], () => tasks.map_index(3, _ => hand_in(ann, homework)))
    expect Set.of(paths).size == 3
  })
}

test "a student sees their own visible tests, and an instructor sees everything" {
  with_server(() => {
    class = open_course("cs1")
    (ann, bo, homework) = (class.add("ann"), class.add("bo"), class.assign())
    results = hand_in(ann, homework)
    expect ann.get(results).text_at("groups.0.tests.0.outcome") == "pending"
    expect not ann.get(results).contains("secret")
    expect class.instructor.get(results).text_at("groups.0.tests.1.name") == "secret-edge"
    for path in [results, "{results}/source", "{homework}/submissions/ann"] {
      expect bo.get(path).status() == 404
    }
  })
}

test "only a student submits, and not after the deadline" {
  with_server(() => {
    class = open_course("cs1")
    (ann, homework) = (class.add("ann"), class.assign())
    expect class.instructor.post("{homework}/submissions", `{"source":""}`).status() == 403
    wait(59m, jumps: 2)
    expect ann.post("{homework}/submissions", `{"source":""}`).status() == 201
    wait(1m)
    expect ann.post("{homework}/submissions", `{"source":""}`).text_at("error") == "closed"
  })
}

test "a student can submit 500 times" {
  set_time_limit(2m)
  with_server(() => {
    class = open_course("cs1")
    (ann, homework) = (class.add("ann"), class.assign())
    for _ in 0..500 { _ = hand_in(ann, homework) }
    expect ann.post("{homework}/submissions", `{"source":""}`).text_at("error") == "too_many"
  })
}
