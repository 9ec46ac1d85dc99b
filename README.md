# Coursework grading runners

An HTTP service that hands students' submissions to grading machines, called runners, and keeps
their marks. Students take turns, a group is skipped if its prerequisites failed, and feedback goes
ahead of regrading. When an instructor fixes a test, only the results that it affects are rerun.

The service never runs any code. A submission and a test's script are text that it passes on.

## Running it

    stet build
    ADMIN_NAME=root ADMIN_PASSWORD='a long password' tmp/main

It listens on `HOST` (127.0.0.1) and `PORT` (8080), and keeps its data in the folder `DATA` (data).
The admin only opens courses. This takes one submission from start to finish:

```sh
call() { curl -s -X "$2" "127.0.0.1:8080$3" ${1:+-H "Authorization: Bearer $1"} ${4:+--json "$4"}; }
field() { sed "s/.*\"$1\":\"\([^\"]*\)\".*/\1/"; }

admin=$(call '' POST /login '{"name": "root", "password": "a long password"}' | field token)
prof=$(call '' POST /join '{"name": "prof", "password": "another password"}' | field token)
ann=$(call '' POST /join '{"name": "ann", "password": "a third password"}' | field token)

call "$admin" POST /courses '{"name": "cs1", "title": "Programming", "instructor": "prof"}'
call "$prof" PUT /courses/cs1/people/ann '{"role": "student"}'
runner=$(call "$prof" POST /courses/cs1/runners '{"label": "lab-1"}' | field key)
call "$prof" POST /courses/cs1/assignments '{
  "name": "hw", "title": "Adding", "deadline": "2099-01-01T00:00:00Z", "groups": [
    {"name": "basics", "points": 10,
     "tests": [{"name": "adds", "script": "add 1 2 = 4", "hidden": false}]},
    {"name": "large", "points": 2.5, "requires": ["basics"],
     "tests": [{"name": "million", "script": "add 999999 1 = 1000000", "hidden": true}]}]}'

hw=/courses/cs1/assignments/hw
call "$ann" POST $hw/submissions '{"source": "add a b = a + b"}'

grade() {
  job=$(call "$runner" POST /jobs | field id)
  call "$runner" GET "/jobs/$job"
  call "$runner" POST "/jobs/$job/report" "{\"results\": {\"$1\": {\"verdict\": \"$2\"}}}"
}

grade adds failed
call "$ann" GET $hw/submissions/ann/1

# The test was wrong. Fixing it takes Ann from 0 to 12.50.
call "$prof" PUT $hw/tests/adds '{"script": "add 1 2 = 3"}'
grade adds passed
grade million passed
call "$prof" GET $hw/corrections/2
call "$prof" GET $hw/marks
```

## Routes

Bodies are JSON, and callers send a bearer token. An error is `{"error": code, "message": words}`.
To make a write safe to repeat, send an `idempotency-key` header. Below, `C` is `/courses/:course`
and `A` is `C/assignments/:assignment`.

| Who | Route | What it does |
|-|-|-|
| Anyone | `POST /join`, `POST /login` | Takes `{name, password}`, and returns a `token` |
| Anyone | `GET /healthz` | Says whether it's up |
| Signed in | `POST /logout`, `GET /courses` | Ends the session, or lists your courses |
| Admin | `POST /courses` | Opens a course: `{name, title, instructor}` |
| In the course | `GET C/assignments`, `GET A` | Deadlines, groups and the names of visible tests |
| Student | `POST A/submissions` | Submits `{source}` |
| That student, or an instructor | `GET A/submissions/:student` | Lists their submissions |
| | `GET A/submissions/:student/:number` | Results. Hidden ones and the `mark` are for instructors until release |
| | `GET A/submissions/:student/:number/source` | What was sent |
| Instructor | `GET C/people`, `PUT` or `DELETE C/people/:name` | The roster. `role` is `student` or `instructor` |
| | `GET` or `POST C/runners`, `DELETE C/runners/:id` | Runners' keys: `{label, password}`. The password can be left out just after logging in |
| | `POST C/assignments` | Sets an assignment, as above |
| | `PUT A/deadline` | Moves the `{deadline}` |
| | `PUT A/tests/:test` | Fixes one test's `{script}` |
| | `GET` or `PUT A/groups` | The whole suite, `{revision, groups}`. Edit the groups and put it back. It's refused if the revision has moved on |
| | `GET A/corrections`, `GET A/corrections/:revision` | Whose marks `changed`, and who is still `pending` |
| | `GET A/marks` | Every mark, which is null until it's known, and whether they're `final` |
| | `GET A/breakdowns` | The work that runners have broken down on |
| | `POST A/release` | Shows students their hidden results and marks |
| Runner | `POST /jobs` | Claims a job, `{id, expires_at}`. 204 means to ask again later |
| | `GET /jobs/:id` | Its `source`, and its `tests`, each with a `name`, `version` and `script` |
| | `POST /jobs/:id/renew` | Keeps it for five more minutes, up to an hour in all |
| | `POST /jobs/:id/report` | Ends it: `{"results": {name: {verdict, output}}}` |

A runner's `verdict` is `passed`, `failed` or `runner_error`. It should report `failed` if the
student's program doesn't compile, crashes or runs out of time, and `runner_error` only for its own
troubles. Those tests are retried, as are any that it leaves out. A job that's over gets 404.
Runners are trusted, and have to keep one job's files away from the next.

## What's proved and what's tested

Proved, for every input:

- A mark is the exact sum of the groups whose tests, and whose prerequisites' tests, all passed in
  their current versions. There's no mark while any group is undecided, and always one when nothing
  is left to run.
- Points are only lost to a `failed` result. Recording a `runner_error` or a missing verdict changes
  no result.
- A test gets a new version exactly when it's new, its script's hash changes or it's made visible.
  The tests picked for a job are exactly those with no current result whose prerequisites passed,
  where a visible test only waits for visible ones.
- Before release, the outcomes worked out for a student, and the visible tests picked to run, are
  the same whatever the hidden results are. They include no hidden test and no mark.
- No route accepts a submission after the deadline, removes one or changes its source, lets anyone
  but an instructor change an assignment, releases one early or takes a release back.

Checked on every write: a result comes from a runner that holds a live job for that version of that
test, and isn't changed until there's a new version. Only the admin opens a course, and only they or
its instructors change its roster.

Only tested: that the routes pass the right data to those functions and reply with what they return,
keeping the queue up to date, taking turns, retrying after breakdowns, the lists of changed marks,
keeping courses and students apart, and surviving crashes and disk faults. Most of that is also
compared with a plain model on random runs.

`slow/rush.py tmp/main` plays a deadline rush at the limits, with 1,999 students, 500 tests and
five submissions each. On four cores it took 1,300 submissions and 370 jobs a second, made a
correction in 0.4 s, and used 520 MB.
