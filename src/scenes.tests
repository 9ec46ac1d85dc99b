// What the scenario tests share. They run the real server on a simulated network, disk and clock.
import json
import server/scenarios {
  anonymous, as_user, kill, main_host, move_clock, power_loss, Reply, start, TestClient,
}
import ./main

// ## The server and its clock

pub fn with_server(scene: fn()) {
  scenarios.run(main.main, settings: ["ADMIN_NAME=root", "ADMIN_PASSWORD=root password"], scene)
}

pub fn restart_after_kill() {
  kill()
  start([])
}

// Unlike a kill, this loses whatever wasn't synced.
pub fn restart_after_power_loss() {
  power_loss()
  start([])
}

// A time such as "14:00:00". Every scene starts on day 1.
pub fn at(time: Str, day: Int = 1) -> Moment {
  json.decode<Moment>("\"2027-03-{day.zero_pad(2)}T{time}Z\"")
}

pub fn server_time() -> Moment { main_host().run_function(() => Clock.now()).round_down(1ms) }

// The server's clock then stands still, partway through that millisecond.
pub fn set_clock(time: Str, day: Int = 1) {
  main_host().set_clock_speed(0)
  move_clock(at(time, day) - server_time())
  expect server_time() == at(time, day)
}

// The status, with the code if it's a refusal.
pub fn outcome(reply: Reply) -> Text {
  if reply.status() < 400 { return "{reply.status()}" }
  "{reply.status()} {reply.text_at("error")}"
}

// ## People and courses

pub fn sign_up(name: Str) -> TestClient {
  as_user(name).with_login(anonymous().post("/join", "name={name}&password={name}+password", :form))
}

pub fn log_in(name: Str) -> TestClient {
  as_user(name)
    .with_login(anonymous().post("/login", "name={name}&password={name}+password", :form))
}

// A course, with its instructor and the path that its routes are under.
pub data Class { path: Text, instructor: TestClient }

pub fn open_course(name: Str) -> Class {
  instructor = sign_up("{name}-prof")
  body = json.object().put("name", name).put("title", name).put("instructor", instructor.name)
  expect log_in("root").post("/courses", body.finish()).status() == 201
  Class { path: "/courses/{name}", instructor }
}

// Puts someone on the roster, or changes their role.
pub fn Class.enroll(self, name: Str, role: Str = "student") {
  body = json.object().put("role", role).finish()
  expect @instructor.put("{@path}/people/{name.percent_encode()}", body).status() == 200
}

pub fn Class.remove(self, name: Str) {
  expect @instructor.delete("{@path}/people/{name.percent_encode()}").status() == 204
}

// Signs someone up, and enrolls them.
pub fn Class.add(self, name: Str, role: Str = "student") -> TestClient {
  client = sign_up(name)
  @enroll(name, role)
  client
}

// ## Assignments

// "style" stands alone, and "speed" needs "basics". Two of the tests are hidden.
pub const usual_groups = """
  [\{"name": "basics", "points": 10, "tests": [
     \{"name": "adds", "script": "run adds", "hidden": false},
     \{"name": "secret-edge", "script": "run edge", "hidden": true}]},
   \{"name": "speed", "points": 20.5, "requires": ["basics"], "tests": [
     \{"name": "small", "script": "run small", "hidden": false},
     \{"name": "secret-large", "script": "run large", "hidden": true}]},
   \{"name": "style", "points": 0.25, "tests": [
     \{"name": "lint", "script": "run lint", "hidden": false}]}]
  """

pub const one_test = `[{"name":"all","points":3,"tests":[{"name":"t","script":"","hidden":false}]}]`

pub const two_groups = """
  [\{"name": "open", "points": 10, "tests": [\{"name": "adds", "script": "", "hidden": false}]},
   \{"name": "shut", "points": 5, "tests": [\{"name": "secret", "script": "", "hidden": true}]}]
  """

// A scene starts just after 09:00, so this is due in about an hour.
pub fn assignment_body(name: Str, groups: Str = usual_groups) -> Text {
  """
    \{"name": "{name}", "title": "About {name}", "deadline": "2027-03-01T10:00:00Z", "groups": {groups}}
    """
}

// Returns the path that the assignment's routes are under.
pub fn Class.assign(self, name: Str = "hw", groups: Str = usual_groups) -> Text {
  expect @instructor.post("{@path}/assignments", assignment_body(name, groups)).status() == 201
  "{@path}/assignments/{name}"
}

pub fn Class.set_deadline(self, homework: Str, deadline: Str) {
  body = json.object().put("deadline", deadline).finish()
  expect @instructor.put("{homework}/deadline", body).status() == 200
}

// Submits a program that says whose it is, and returns the path of its results.
pub fn hand_in(student: TestClient, homework: Str) -> Text {
  body = json.object().put("source", "by {student.name}").finish()
  number = student.post("{homework}/submissions", body).int_at("number")
  "{homework}/submissions/{student.name}/{number}"
}

// ## Runners

pub fn Class.add_runner(self, label: Str = "runner") -> TestClient {
  body = json.object().put("label", label).put("password", "{@instructor.name} password")
  key = @instructor.post("{@path}/runners", body.finish()).text_at("key")
  as_user(label).with_header("authorization", "Bearer {key}")
}

// A job that a runner has claimed.
pub data Claimed { path: Text, source: Text, tests: List<Text>, scripts: List<Text> }

pub fn Claimed.summary(self) -> Text { "{@source}: {@tests.join(" ")}" }

// Returns none if there's no work.
pub fn try_claim(runner: TestClient) -> Claimed? {
  lease = runner.post("/jobs", "")
  if lease.status() == 204 { return none }

  path = "/jobs/{lease.text_at("id")}"
  job = runner.get(path)
  tests = List.filled_by(job.int_at("tests.size"), i => job.text_at("tests.{i}.name"))
  scripts = List.filled_by(tests.size, i => job.text_at("tests.{i}.script"))
  Claimed { path, source: job.text_at("source"), tests, scripts }
}

pub fn claim_job(runner: TestClient) -> Claimed { try_claim(runner) else panic("there's a job") }

// Reports that the tests in `failing` failed and the others passed, and returns the status.
pub fn Claimed.report(self, runner: TestClient, failing: [Str] = []) -> Int {
  var results = json.object()
  for name in @tests {
    verdict = if failing.has(name) { "failed" } else { "passed" }
    results =
      results.object(name, json.object().put("verdict", verdict).put("output", "{name} {verdict}"))
  }

  runner.post("{@path}/report", json.object().object("results", results).finish()).status()
}

// Does every job that there is, and returns their summaries.
pub fn run_all(runner: TestClient, failing: [Str] = []) -> List<Text> {
  var done = List<Text>()
  while try_claim(runner) is some(job) {
    expect job.report(runner, failing) == 204
    done.push(job.summary())
  }

  done
}

// ## Corrections

// Gives one test a new script.
pub fn Class.fix(self, homework: Str, name: Str, script: Str = "fixed") -> Reply {
  reply = @instructor.put("{homework}/tests/{name}", json.object().put("script", script).finish())
  expect reply.status() == 200
  reply
}

// Replaces some text in the suite's JSON.
pub fn Class.rewrite(self, homework: Str, from: Str, to: Str) -> Reply {
  current = @instructor.get("{homework}/groups").body
  expect current.contains(from)
  reply = @instructor.put("{homework}/groups", current.replace(from, to))
  expect reply.status() == 200
  reply
}

// A course whose submissions have all been graded.
pub data Graded {
  class: Class,
  students: Map<Text, TestClient>,
  runner: TestClient,
  homework: Text,
}

// Each student submits once for each time that they're named.
pub fn Graded.new(senders: [Str], failing: [Str] = []) -> Graded {
  class = open_course("cs1")
  (runner, homework) = (class.add_runner(), class.assign())
  var students = Map<Text, TestClient>()
  for name in senders {
    if not students.has(name) { students[name] = class.add(name) }
    _ = hand_in(students[name], homework)
  }

  _ = run_all(runner, failing)
  Graded { class, students, runner, homework }
}
