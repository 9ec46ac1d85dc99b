// Runs the built server on the largest suite, submission and report that it allows, and kills it
// partway. It starts in an empty folder, with the program's path in PROGRAM, a free port in PORT,
// and its address in URL.
import exec
import json { Json }
import settings
import web

type Points = Decimal(2)
data Test is Json { name: Text, script: Text, hidden: Bool }
data Group is Json { name: Text, points: Points, requires: List<Text>, tests: List<Test> }
data Suite is Json { revision: Int, groups: List<Group> }
data Verdict is Json { verdict: Text, output: Text }

// Starts the server, and waits until it says that it's ready.
fn start() -> exec.Child {
  program = settings.program("PROGRAM") else panic("PROGRAM isn't set")
  options = exec.Start {
    output: :pipe,
    error: :inherit,
    overrides: exec.any_environment(),
    settings: [
      exec.EnvVar { name: "ADMIN_NAME", value: "root" },
      exec.EnvVar { name: "ADMIN_PASSWORD", value: "a long password" },
    ],
  }

  :started(server) = exec.start(program, options) else panic("the server didn't start")
  if Exec.stream(server, :output)?.next() is none { panic("the server didn't start") }
  server
}

fn client(token: Str? = none) -> web.Client {
  url = settings.url("URL") else panic("URL isn't set")
  web.Client {
    site: web.site(url),
    auth: token.map(text => web.bearer_from_secret(copy text, url)),
  }
}

// Fails unless the reply is a 2xx. One that has no body is returned as null.
fn call(api: web.Client, method: Str, path: Url, body: json.Whole = "\{}") -> json.Doc {
  sent: web.Body = if method == "GET" { :empty } else { :json(body) }
  reply = api.request(path, web.Request { method, body: sent, max_body: 64 << 20 })
  if reply.status == 204 { json.parse("null") } else { reply.json() }
}

fn signed_in(route: Url, name: Str) -> web.Client {
  login = json.object().put("name", name).put("password", "a long password").finish()
  client(call(client(), "POST", route, login).at("token").text())
}

fn largest_groups(letter: Str) -> List<Group> {
  List.filled_by(100, at => {
    tests = List.filled_by(5, place => Test {
      name: "t{at}-{place}",
      script: letter.repeat(65_536),
      hidden: false,
    })

    Group { name: "g{at}", points: 1_000_000, requires: [], tests }
  })
}

// Runs the one job that there is, which has every test.
fn grade(runner: web.Client, verdict: Str) {
  id = call(runner, "POST", "/jobs").at("id").text()
  job = call(runner, "GET", "/jobs/{id}")
  var results = Map<Text, Verdict>()
  for each in job.at("tests").items() {
    if each.at("script").text().size != 65_536 { panic("a script was cut short") }
    results[each.at("name").text()] = Verdict { verdict, output: "o".repeat(30_000) }
  }

  if results.size != 500 or job.at("source").text().size != 262_144 { panic("the job isn't whole") }
  _ = call(runner, "POST", "/jobs/{id}/report", json.object().put("results", results).finish())
}

fn main() {
  var server = start()
  (instructor, student) = (signed_in("/join", "prof"), signed_in("/join", "ann"))
  _ = call(
    signed_in("/login", "root"),
    "POST",
    "/courses",
    `{"name":"cs1","title":"CS 1","instructor":"prof"}`,
  )
  _ = call(instructor, "PUT", "/courses/cs1/people/ann", `{"role":"student"}`)
  runner =
    client(call(instructor, "POST", "/courses/cs1/runners", `{"label":"lab"}`).at("key").text())

  assignment =
    json.object().put("name", "hw").put("title", "Homework").put("deadline", Clock.now() + 1h)
  _ = call(
    instructor,
    "POST",
    "/courses/cs1/assignments",
    assignment.put("groups", largest_groups("a")).finish(),
  )

  // JSON takes six bytes to write each of these.
  source = "\u{1}".repeat(262_144)
  _ = call(
    student,
    "POST",
    "/courses/cs1/assignments/hw/submissions",
    json.object().put("source", source).finish(),
  )
  grade(runner, "failed")
  _ = call(instructor, "PUT", "/courses/cs1/assignments/hw/groups", json.encode(Suite {
    revision: 1,
    groups: largest_groups("b"),
  }))

  _ = exec.stop(server, :kill, 0s)
  server = start()
  grade(runner, "passed")
  if call(instructor, "GET", "/courses/cs1/assignments/hw/groups").root().decode<Suite>().groups
      != largest_groups("b") {
    panic("the correction is lost")
  }

  if call(student, "GET", "/courses/cs1/assignments/hw/submissions/ann/1").at("progress").text()
      != "done" {
    panic("the results are lost")
  }

  change = call(instructor, "GET", "/courses/cs1/assignments/hw/corrections/2")
  if change.at("changed").item(0).at("after").at("mark").json() != "100000000.00" {
    panic("the mark is wrong")
  }

  if exec.stop(server, :term, 10s) is not :exited(0) { panic("the server didn't stop cleanly") }
}
