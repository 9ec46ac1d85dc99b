# Coursework grading runners

An HTTP service that hands students' submissions to grading machines, called runners, and keeps
their marks. Students take turns, a group is skipped if its prerequisites failed, and feedback goes
ahead of regrading. When an instructor fixes a test, only the results that it affects are rerun.

The service never runs any code. A submission and a test's script are text that it passes on.

## Running it

    stet build
    ADMIN_NAME=root ADMIN_PASSWORD='a long password' tmp/main

It listens on `HOST` (127.0.0.1) and `PORT` (8080), and keeps its data in the folder `DATA` (data).
The admin opens courses and resets passwords. This takes one submission from start to finish:

```sh
call() { curl -s -X "$2" "127.0.0.1:8080$3" ${1:+-H "Authorization: Bearer $1"} ${4:+--json "$4"}; }
field() { sed "s/.*\"$1\":\"\([^\"]*\)\".*/\1/"; }

admin=$(call '' POST /login '{"name": "root", "password": "a long password"}' | field token)
prof=$(call '' POST /join '{"name": "prof", "password": "another password"}' | field token)
ann=$(call '' POST /join '{"name": "ann", "password": "a third password"}' | field token)

call "$admin" POST /courses '{"name": "cs1", "title": "Programming", "instructor": "prof"}'
call "$prof" PUT /courses/cs1/people/ann '{"role": "student"}'
runner=$(call "$prof" POST /courses/cs1/runners '{"label": "lab-1"}' | field key)
call "$prof" POST /courses/cs1/assignments '{
  "name": "hw", "title": "Adding", "deadline": "2099-01-01T00:00:00Z", "groups": [
    {"name": "basics", "points": 10,
     "tests": [{"name": "adds", "script": "add 1 2 = 4", "hidden": false}]},
    {"name": "large", "points": 2.5, "requires": ["basics"],
     "tests": [{"name": "million", "script": "add 999999 1 = 1000000", "hidden": true}]}]}'

hw=/courses/cs1/assignments/hw
call "$ann" POST $hw/submissions '{"source": "add a b = a + b"}'

grade() {
  job=$(call "$runner" POST /jobs | field id)
  call "$runner" GET "/jobs/$job"
  call "$runner" POST "/jobs/$job/report" "{\"results\": {\"$1\": {\"verdict\": \"$2\"}}}"
}

grade adds failed
call "$ann" GET $hw/submissions/ann/1

# The test was wrong. Fixing it takes Ann from 0 to 12.50.
call "$prof" PUT $hw/tests/adds '{"script": "add 1 2 = 3"}'
grade adds passed
grade million passed
call "$prof" GET $hw/corrections/2
call "$prof" GET $hw/marks
```

## Routes

Bodies are JSON, and callers send a bearer token. An error is `{"error": code, "message": words}`.
To make a write safe to repeat, send an `idempotency-key` header. Below, `C` is `/courses/:course`
and `A` is `C/assignments/:assignment`.

| Who | Route | What it does |
|-|-|-|
| Anyone | `POST /join`, `POST /login` | Takes `{name, password}`, and returns a `token` |
| Anyone | `POST /reset` | Sets a new password: `{name, code, password}` |
| Anyone | `GET /healthz` | Says whether it's up |
| Signed in | `POST /logout`, `GET /courses` | Ends the session, or lists your courses |
| Admin | `POST /courses` | Opens a course: `{name, title, instructor}` |
| | `POST /people/:name/reset` | Makes a reset code for any account but an admin's, `{code, expires_at}` |
| In the course | `GET C/assignments`, `GET A` | Deadlines, groups and the names of visible tests. A student also gets `my_deadline` |
| Student | `POST A/submissions` | Submits `{source}` |
| That student, or an instructor | `GET A/submissions/:student` | Lists their submissions |
| | `GET A/submissions/:student/:number` | Results. Hidden ones and the `mark` are for instructors until they're released to that student |
| | `GET A/submissions/:student/:number/source` | What was sent |
| Instructor | `GET C/people`, `PUT` or `DELETE C/people/:name` | The roster. `role` is `student` or `instructor` |
| | `POST C/people/:name/reset` | Makes a code for a student who has forgotten their password, `{code, expires_at}` |
| | `GET` or `POST C/runners`, `DELETE C/runners/:id` | Runners' keys: `{label, password}`. The password can be left out just after logging in |
| | `POST C/assignments` | Sets an assignment, as above |
| | `PUT A/deadline` | Moves the `{deadline}`, and changes no extension |
| | `PUT` or `DELETE A/extensions/:student` | Gives one student a later `{deadline}`, or withdraws it |
| | `GET A/extensions` | Each `student` and their `deadline`, past ones included |
| | `PUT A/tests/:test` | Fixes one test's `{script}` |
| | `GET` or `PUT A/groups` | The whole suite, `{revision, groups}`. Edit the groups and put it back. It's refused if the revision has moved on |
| | `GET A/corrections`, `GET A/corrections/:revision` | Whose marks `changed`, and who is still `pending` |
| | `GET A/marks` | Every mark, which is null until it's known, and whether it's `final` and `released`. Also whether the whole list is `final` |
| | `GET A/breakdowns` | The work that runners have broken down on. If there are over 1,000 entries, each `reason` is cut to at most 200 bytes |
| | `POST A/release` | Shows students their hidden results and marks. It may take `{"hold_back": true}`, and says who is `held_back` |
| Runner | `POST /jobs` | Claims a job, `{id, expires_at}`. 204 means to ask again later |
| | `GET /jobs/:id` | Its `source`, and its `tests`, each with a `name`, `version` and `script` |
| | `POST /jobs/:id/renew` | Keeps it for five more minutes, up to an hour in all |
| | `POST /jobs/:id/report` | Ends it: `{"results": {name: {verdict, output}}}` |

A submission arrives when the service has read the whole of its request, and that's its `sent_at`.
To allow for the wait to be read, it's in time if it arrives up to five seconds after the student's
own deadline, inclusive. A later one gets 409 `closed`. One that arrives in time may have to wait
its turn to be saved, and is accepted if that comes up to ten seconds after the deadline itself.
Past that, their time is over, and it gets 409 `closed` too. Until then, their mark isn't `final`.
The whole list is `final` once every mark is, and the assignment's own ten seconds have passed.

A student's own deadline is the later of the assignment's and their extension. An extension can be
given after the deadline, which undoes `final` for that student alone. It gets 409 `not_later`
unless it's later than the assignment's deadline. Once results are released to the student, giving
or withdrawing one gets 409 `released`.

A release gets 409 `still_open` until the assignment's ten seconds have passed and every student's
time is over. With `hold_back`, it only waits for the first of those, and leaves out the students
whose time isn't over. They see `released` as false, and can go on submitting. They stay held back
until you release again once their time is over.

**Classmates could pass released results to a held-back student,** including what the hidden tests
printed, and the service can't stop that. If it matters, wait and release to everyone at once.

**So work that's sent in time is still refused if the service is over five seconds behind in
reading,** and work that's sent up to five seconds late may be accepted. On four cores, it read and
saved 540 of the largest submissions within a second. It can only hold so many at once: three for
each MiB of memory, and fewer than three for each eight files that it may open (`ulimit -Hn`). Any
more arrive when there's room, so allow 8,000 files for a full course.

A runner's `verdict` is `passed`, `failed` or `runner_error`. It should report `failed` if the
student's program doesn't compile, crashes or runs out of time, and `runner_error` only for its own
troubles. Those tests are retried, as are any that it leaves out. A job that's over gets 404.
A student's program can print anything, so cut each `output` to 4,096 bytes and make it valid UTF-8.
A report that's too large or isn't valid is refused whole, and leaves the job open until it expires.
Runners are trusted, and have to keep one job's files away from the next.

A key holds at most 16 jobs at once, visible and hidden together, over all of its course's
assignments, so a machine that runs more needs more keys. While it holds 16 its claims get 204, but
it can still read, renew and report them. A job stops counting as soon as it's reported or expires.

If the server's clock is set back, a job still lasts five minutes, or up to five from the step. So
renew by the time that has passed, and not by comparing an earlier `expires_at` with the clock.

## Resetting a password

An instructor gets a code, and hands it to the student, who chooses a new password and logs in:

```sh
code=$(call "$prof" POST /courses/cs1/people/ann/reset | field code)
call '' POST /reset '{"name": "ann", "code": "'$code'", "password": "a newer password"}'
ann=$(call '' POST /login '{"name": "ann", "password": "a newer password"}' | field token)
```

The code is only shown that once, and nothing changes for the student until it's used. Using it ends
their old password, their sessions, and any runner keys and codes that the account made. It leaves
their roles, work, marks and extensions as they were. It works once, within 24 hours. A newer code
ends it, and so does the student or its maker losing their role in the course. Any code that doesn't
work gets 403 `bad_code`. A password that `POST /join` would refuse gets 400 `bad_password`, and the
code can be tried again.

**Whoever holds a code can take over the account,** and that includes the instructor who made it. So
check who is asking, and hand it over privately. For the same reason, asking for one gets 403
`used_elsewhere` if the account is an admin's, or if it's on the roster or has work in a course that
you don't instruct. Using the code checks that again.

**An instructor can still take an account that's in nobody else's course,** and has no work in one,
by enrolling it and resetting it. Its owner notices when their password stops working.

The admin can help anyone else, including an instructor, with `POST /people/:name/reset`. That gets
404 for a name with no account, and 403 `used_elsewhere` for an admin's. Its code works like an
instructor's, but no roster or work ends or blocks it. A reset undoes no submission or change to a
course, so if the account was taken, look at what was done with it.

## What's proved and what's tested

The numbers are those of the rules in NOTES.md. The proofs are about calls that return, and take the
store's word for what its tables do. Those marked \* also assume that the data was saved by this
server, starting from an empty store. Nothing checks that as it runs.

**The proofs are about accounts, and not about who holds them.** The admin can reset any account but
an admin's and act as its owner, and rules 3, 6 and 10 allow for that. An instructor who has taken
an account that was in nobody else's course keeps it when it's enrolled in one, until it's reset.

**1. Breakdowns.** Proved: a report changes a result only to the `passed` or `failed` that it gives,
and loses no verdict unless the test was corrected while it ran. A `runner_error`, a missing verdict
or a job that expires changes none. On every route, a result comes from the runner that holds a live
job for that version of that test, and is only replaced by one for another version. Points are only
lost to a `failed` result. The list of breakdowns leaves out none for anyone on the roster, and
gives each reason whole, or cut as described above. Only tested: that a full course's list fits in a
reply, that a late verdict on an old version is dropped, and that a job which expired or broke down
is retried, and how soon, even if the clock is set back.

**2. Marks.** Proved: a mark is the exact sum of the groups whose tests, and whose prerequisites'
tests, all passed in their current versions, and there's none while any group is undecided. The list
of marks gives each student that of their last submission, or 0 if they sent none\*. A sheet shows
the true outcome of each group and test, with its saved output. After every change, the queue has a
task for each test that's due, so a submission that counts has a mark once it has no tasks\*. A job
starts with exactly the tests that are due: those with no current result whose prerequisites passed,
where a visible test only waits for visible ones. Only tested: that a runner is then sent the right
source and scripts, and that a later report leaves a saved output alone.

**3. Hidden tests.** Proved: no route releases results to a student whose time isn't over, takes a
release back, or saves a submission of theirs after it. A release reaches every student whose time
is over, and gets `still_open` just as described above. Until results are released to a student,
what they're told when they read submissions doesn't depend on hidden results or outputs, marks, the
queue or other students' work. That includes `progress`, which groups are listed, and refusals.
Nothing that happens to a hidden job changes those replies, or whose visible tests go next\*. Only
tested, by playing the same random term in two courses: that this holds over many steps and
corrections, and that the other routes tell students nothing. The names in `held_back` are only
tested too, as is that nothing but a release ends holding back. Not hidden: that a correction was
made, and how long feedback takes. So a student whose program stalls or breaks a runner on a hidden
test can learn that result from the delay.

**4. Corrections.** Proved: a suite has the groups, points, prerequisites and tests that were sent,
and no two tests share a name\*. On every route, a test gets a new version exactly when it's new,
its script's hash changes or it's made visible. Fixing one test leaves every other test and group as
it was\*. Scripts, corrections and changes of mark are never rewritten. When a student's mark is
compared with their last, a change is saved just if the two differ. No correction rewrites a saved
result, output or source. Only tested: that marks are compared after each report and correction, the
lists that are made from those changes, and that the largest course's corrections fit in one change.

**5. Turns.** Proved\*: a runner that isn't paused, and holds fewer than 16 jobs, gets one whenever
any is waiting in its course. Feedback goes first, then regrading, then hidden tests. Within each,
the student at the front of the line goes next. A single change to the queue moves only its own
student, who goes to the back on joining a line or starting a job. A report pauses no runner if it
has a `passed` or a `failed`, or if its job was a retry. Only tested: that other breakdowns do pause
one, and for how long, that the routes combine changes to the queue so that nobody gains or loses a
turn, that a student's latest submission goes first, and that feedback is a submission's first run
of its visible tests.

**6. Submissions.** Proved: no route removes a submission, changes its source or its time, or makes
any but the last one count. A source is read back as it was saved. A student on the roster and their
instructors can read their submissions, and no other account can. No route lets anyone but an
instructor change an assignment or an extension. Only tested: that the saved source is the one that
was sent, keeping courses apart on the other routes, and surviving crashes and disk faults.

**7. Deadlines.** Proved: a student's submission is accepted just if it's read within five seconds
of their own deadline, its turn comes within ten, the assignment isn't closed or released to them
and they have submissions left. Its arrival is saved as its `sent_at`, to the millisecond. No route
saves one whose `sent_at` or whose turn is later than that. Only tested: that the time of arrival is
read before any wait, and that a busy server reads a request within five seconds.

**8. A key's jobs.** Proved: no route gives a job to a key that already holds 16 which haven't
expired, and a claim by such a key changes no task, line or pause.

**9. Final marks.** Proved: a student's mark is `final` just when it's known and the assignment is
saved as closed or released to them. No route then adds a submission of theirs, or opens it to them
again without moving their own deadline, whatever the clock says. The list is `final` just when
every mark is and the assignment itself is closed or released. No route closes or releases it until
over ten seconds after its deadline, or closes an extension until over ten seconds after that. Only
tested: that listing the marks then closes them, and that moving a deadline opens them again.

**10. Extensions.** Proved: setting a student's extension changes nothing that's saved about anyone
else. A student is shown the assignment's deadline, their own, and whether results are released to
them. Only tested: the routes' refusals, the list of extensions, that moving the deadline changes
none, that leaving the course ends them, and that no reply to another student shows one.

**11. Reset codes.** Proved: a code only sets its own account's password, and only before it
expires, and it's then gone. Nothing else resets a password. On every route, a code is only made by
the admin or an instructor of the student's course, for 24 hours, and no instructor's is left once
they or the student has lost that role\*. Only tested: that a good code is accepted, that a newer
one ends it, that it's only shown once, that no roster or work stops the admin's, that the admin
gets none for an admin, and the words of refusals.

**12. After a reset.** Proved: the codes that the account made as an instructor are gone\*, and no
other is but the one that was used. Only tested: that its runner keys end, that the new password
works, and that the old one and earlier sessions don't, even with a login or a second reset at the
same moment, a crash or a failing disk.

**13. Whose code.** Proved\*: an instructor's code only sets a password if, at that moment, its
maker instructs every course that the account is in or has work in. Only tested: that asking for a
code is refused in the same cases.

Checked on every write, and not proved: only the admin opens a course, and only they or its
instructors change its roster.

Except where they speak of every route or change, the proofs stop at the functions that the handlers
call. That a handler passes on the real caller and request, and sends what it gets back, is only
tested. For that, src/term.tests plays random terms beside a plain model. It compares each job, and
whose turn it was, and after each step the marks and one sheet. At the end it compares every sheet,
and the lists of changed marks. src/extensions.tests does the same for deadlines, extensions and
releases, with a clock that jumps both ways.

`slow/rush.py tmp/main` plays a deadline rush at the limits, with 1,999 students, 500 tests and
five submissions each, to two assignments. On four cores it took 1,500 submissions and 400 jobs a
second, and used 2 GB. A correction took 0.4 s, or up to 1 s if it ended everyone's wait for
feedback. Other writes wait for a correction, and one that needs over 2 s is refused. With an
extension for every student, listing the marks or releasing them took under 0.1 s. Resetting every
student's password took 6 s in all. test/breakdowns.py lists the 11,994 breakdowns of such a course,
which took 0.1 s.
