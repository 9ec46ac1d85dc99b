// The routes by which runners claim jobs and report on them.
//
// They read the time in three ways, which only disagree just after the clock is set back:
// - A change asks whether a job is still held by `tx.now`, since the store's rules go by that.
// - It counts a new lease, rest or pause from `runner_time`, since `tx.now` may be standing still
//   ahead of the clock, and that would make the wait too long.
// - A read has no `tx`, so it asks `Clock.now()`.
import codec
import error
import json { Json }
import server/http { Created, Reply, Request, Response, SignedIn }
import server/verbs { Verbs }
import ./access
import ./dispatch
import ./queue
import ./reports { Reports }
import ./state { database }
import ./timing { runner_time }

// A job can carry every script of a suite.
const for_runners = http.Options { caller_kinds: ["team_key"], cpu: 2s }

pub fn add_routes(edit router: http.Router<Text>) {
  router.with(for_runners, group => {
    group.write("POST /jobs", claim_next)
    group.read("GET /jobs/:job", show)
    group.write("POST /jobs/:job/renew", renew)
    group.with(
      http.Options { max_body: 16_000_000 },
      large => large.write("POST /jobs/:job/report", report),
    )
  })
}

data Lease is Json { id: Text, expires_at: Moment }

// The reply is stored in case the request is repeated, so the large parts have their own route.
fn claim_next(caller: SignedIn<Text>, request: Request) -> Response {
  job_id = codec.hex(Random.bytes(16))
  database.write(request, caller, (state, tx) => {
    course = access.course_of_runner(tx.members, caller)
    now = runner_time(tx)
    proof queue.holds_no_more_later(state.queue, tx.user_id, now, tx.now)
    job = dispatch.start_job(edit state, course, tx.user_id, job_id, now)
      else return http.empty(204)
    Created(Lease { id: job.id, expires_at: job.expires_at }).respond()
  })
}

data TestToRun { name: Text, version: Int, script: Text }
data JobReply is Json { assignment: Text, source: Text, tests: List<TestToRun> }

fn show(caller: SignedIn<Text>, request: Request, job: Str) -> JobReply {
  now = Clock.now()
  database.read(request, state => {
    held = access.held_job(state, caller.id, job, now)
    id = held.task_id.submission
    tests = held.current_tests(state).map(each => {
      script = state.script(id.assignment, each.name, each.version)
      TestToRun { name: each.name, version: each.version, script }
    })

    JobReply { assignment: id.assignment.name, source: state.source(id), tests }
  })
}

fn renew(caller: SignedIn<Text>, request: Request, job: Str) -> Response {
  database.write(request, caller, (state, tx) => {
    held = access.held_job(state, tx.user_id, job, tx.now)
    renewed = dispatch.renew_job(edit state, held, runner_time(tx))
    http.json_of(200, Lease { id: renewed.id, expires_at: renewed.expires_at })
  })
}

data JobReport is Json { results: Reports }

fn report(caller: SignedIn<Text>, request: Request, job: Str, sent: JobReport) -> Response {
  database.write(request, caller, (state, tx) => {
    held = access.held_job(state, tx.user_id, job, tx.now)
    error.check(
      sent.results.all((name, _) => held.job.versions.has(name)),
      "A result names a test that isn't in this job.",
    )

    dispatch.finish_job(edit state, held, sent.results, runner_time(tx))
    http.empty(204)
  })
}
