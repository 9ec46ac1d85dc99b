# Coursework grading runners

This HTTP service manages the grading of a programming course. Students submit programs, and it
hands them to grading machines, called runners, which run the instructors' tests and report back.
Students get feedback in turn, even in the rush before a deadline, and instructors get exact marks.
When an instructor fixes a test, the service reruns only the results that the fix affects, and lists
whose marks changed.

The service never runs any code, so you supply the runners. A submission and a test's script are
just text that it passes on. NOTES.md has the rules that must always hold, and the finer rules and
limits that this page leaves out.

## Running it

    stet build
    ADMIN_NAME=root ADMIN_PASSWORD='a long password' tmp/main

It listens on `HOST` (127.0.0.1) and `PORT` (8080), and keeps its data in the folder `DATA` (data).
The two settings above make the admin's account, which opens courses and resets passwords.

### An example

Run this in a second terminal, against a server that has no data yet. It opens a course with one
student and one assignment, and then plays the part of a runner.

```sh
call() {
  curl -sw '\n' -X "$2" "127.0.0.1:8080$3" ${1:+-H "Authorization: Bearer $1"} ${4:+--json "$4"}
}
field() { sed "s/.*\"$1\":\"\([^\"]*\)\".*/\1/"; }

admin=$(call '' POST /login '{"name": "root", "password": "a long password"}' | field token)
prof=$(call '' POST /join '{"name": "prof", "password": "another password"}' | field token)
ann=$(call '' POST /join '{"name": "ann", "password": "a third password"}' | field token)

call "$admin" POST /courses '{"name": "cs1", "title": "Programming", "instructor": "prof"}'
call "$prof" PUT /courses/cs1/people/ann '{"role": "student"}'
runner=$(call "$prof" POST /courses/cs1/runners '{"label": "lab-1"}' | field key)
call "$prof" POST /courses/cs1/assignments '{
  "name": "hw", "title": "Adding", "deadline": "2099-01-01T00:00:00Z", "groups": [
    {"name": "basics", "points": 10,
     "tests": [{"name": "adds", "script": "add 1 2 = 4", "hidden": false}]},
    {"name": "large", "points": 2.5, "requires": ["basics"],
     "tests": [{"name": "million", "script": "add 999999 1 = 1000000", "hidden": true}]}]}'

hw=/courses/cs1/assignments/hw
call "$ann" POST $hw/submissions '{"source": "add a b = a + b"}'

grade() {
  job=$(call "$runner" POST /jobs | field id)
  call "$runner" GET "/jobs/$job"
  call "$runner" POST "/jobs/$job/report" "{\"results\": {\"$1\": {\"verdict\": \"$2\"}}}"
}

grade adds failed
call "$ann" GET $hw/submissions/ann/1
```

Ann has failed `adds`, so `large` is skipped and her mark is 0. But the test was wrong. Prof fixes
it, and the runner grades her again:

```sh
call "$prof" PUT $hw/tests/adds '{"script": "add 1 2 = 3"}'
grade adds passed
grade million passed
call "$prof" GET $hw/corrections/2
call "$prof" GET $hw/marks
```

The fix answers with the new revision of the tests:

```json
{"revision": 2, "changed_tests": ["adds"]}
```

The correction says that it took Ann from 0 to 12.50, and that nobody is still to be regraded. Your
`made_at` will differ.

```json
{"correction": {"revision": 2, "author": "prof", "made_at": "2027-01-07T22:31:36.847Z",
                "changed_tests": ["adds"]},
 "pending": [],
 "changed": [{"student": "ann", "submission": 1,
              "before": {"revision": 1, "mark": 0.00}, "after": {"revision": 2, "mark": 12.50}}]}
```

The list of marks has her new mark. It isn't final, since the deadline hasn't passed.

```json
{"revision": 2, "final": false,
 "marks": [{"student": "ann", "submission": 1, "mark": 12.50, "final": false, "released": false}]}
```

## How grading works

An assignment has a **suite** of tests, in groups. A group earns all of its points if its tests and
its prerequisites all pass, and otherwise none. It's skipped if a prerequisite failed. A student's
**mark** is what their last submission earns, and not their best. It's 0 if they sent nothing.

A test is visible or hidden. Students see their visible results as they come in. They see hidden
results and their mark only once an instructor **releases** them.

A runner claims a **job**, which is some visible tests of one submission or some hidden ones, but
never both. Each course hands out **feedback** first, which is a submission's first run of its
visible tests. Reruns of visible tests come next, and hidden tests last. Within each of those three
kinds, students take turns, one job at a time.

A **breakdown** is a job that expires, or whose runner couldn't judge a test. It never counts
against the student, and the tests that have no result are tried again.

A **correction** is any change to a suite, and gives the suite its next **revision**. A test gets a
new **version**, and is run again, if it's new, its script changes or it's made visible.

## Routes

Bodies are JSON, and callers send a bearer token. An error is `{"error": code, "message": words}`.
To make a write safe to repeat, send an `idempotency-key` header. NOTES.md says which repeats get a
different answer. Below, `C` is `/courses/:course` and `A` is `C/assignments/:assignment`.

| Who | Route | What it does |
|-|-|-|
| Anyone | `POST /join`, `POST /login` | Takes `{name, password}`, and returns a `token` |
| Anyone | `POST /reset` | Sets a new password: `{name, code, password}` |
| Anyone | `GET /healthz` | Says whether it's up |
| Signed in | `POST /logout`, `GET /courses` | Ends the session, or lists your courses |
| Admin | `POST /courses` | Opens a course: `{name, title, instructor}` |
| | `POST /people/:name/reset` | Makes a reset code for any account but an admin's, `{code, expires_at}` |
| In the course | `GET C/assignments`, `GET A` | Deadlines, groups and the names of visible tests. A student also gets `my_deadline` |
| Student | `POST A/submissions` | Submits `{source}` |
| That student, or an instructor | `GET A/submissions/:student` | Lists their submissions |
| | `GET A/submissions/:student/:number` | Results. Hidden ones and the `mark` are for instructors until they're released to that student |
| | `GET A/submissions/:student/:number/source` | What was sent |
| Instructor | `GET C/people`, `PUT` or `DELETE C/people/:name` | The roster. `role` is `student` or `instructor` |
| | `POST C/people/:name/reset` | Makes a code for a student who has forgotten their password, `{code, expires_at}` |
| | `GET` or `POST C/runners`, `DELETE C/runners/:id` | Runners' keys: `{label, password}`. The password can be left out just after logging in |
| | `POST C/assignments` | Sets an assignment, as in the example |
| | `PUT A/deadline` | Moves the `{deadline}`, and changes no extension |
| | `PUT` or `DELETE A/extensions/:student` | Gives one student a later `{deadline}`, or withdraws it |
| | `GET A/extensions` | Each `student` and their `deadline`, past ones included |
| | `PUT A/tests/:test` | Fixes one test's `{script}` |
| | `GET` or `PUT A/groups` | The whole suite, `{revision, groups}`. Edit the groups and put it back. It's refused if the revision has moved on |
| | `GET A/corrections`, `GET A/corrections/:revision` | Whose marks `changed`, and who is still `pending` |
| | `GET A/marks` | Every mark, which is null until it's known, and whether it's `final` and `released`. Also whether the whole list is `final` |
| | `GET A/breakdowns` | The work that runners have broken down on. If there are over 1,000 entries, each `reason` is cut to at most 200 bytes |
| | `POST A/release` | Shows students their hidden results and marks. It may take `{"hold_back": true}`, and says who is `held_back` |
| Runner | `POST /jobs` | Claims a job, `{id, expires_at}`. 204 means to ask again later |
| | `GET /jobs/:id` | Its `source`, and its `tests`, each with a `name`, `version` and `script` |
| | `POST /jobs/:id/renew` | Keeps it for five more minutes, up to an hour in all |
| | `POST /jobs/:id/report` | Ends it: `{"results": {name: {verdict, output}}}` |

## Deadlines and extensions

A student's **own deadline** is the later of the assignment's and their extension. An extension can
be given after the deadline has passed. It gets 409 `not_later` unless it's later than the
assignment's deadline. Once results are released to the student, giving or withdrawing one gets 409
`released`.

A submission arrives when the service has read the whole of its request, and that's its `sent_at`.
It has to arrive at most five seconds after the student's own deadline, which allows for the wait to
be read. It then has to get its turn to be saved at most ten seconds after that deadline. If it
misses either, it gets 409 `closed`.

**So work that's sent in time is still refused if the service is over five seconds behind in
reading,** and work that's sent up to five seconds late may be accepted. On four cores, it read and
saved 540 of the largest submissions within a second. It can only hold so many at once: three for
each MiB of memory, and fewer than three for each eight files that it may open (`ulimit -Hn`). Any
more arrive when there's room, so allow 8,000 files for a full course.

## Final marks

A student's **time is over** once their own deadline is more than ten seconds past, or the
assignment is closed or released to them.

Listing the marks **closes** the assignment to every student whose time is over, after waiting for
any submission that's being saved. It stays closed to them even if the clock is set back. Only a
change to their own deadline opens it again, whether by an extension or by moving the assignment's.

A mark is `final` once it's known and the assignment is closed or released to its student. A
correction can still change it. The whole list is `final` once every mark is, and the assignment's
own ten seconds have passed.

## Releasing results

A release can't be undone. It gets 409 `still_open` until the assignment's ten seconds have passed
and every student's time is over.

With `hold_back`, it only waits for the first of those, and leaves out the students whose time isn't
over. They see `released` as false, and can go on submitting. They stay held back until you release
again once their time is over.

**Classmates could pass released results to a held-back student,** including what the hidden tests
printed, and the service can't stop that. If it matters, wait and release to everyone at once.

**Before a release, students can still see that a correction was made, and how long their feedback
takes.** That depends on how busy all kinds of job keep the runners. So a student whose program
stalls or breaks a runner on a hidden test can learn that result from the delay.

## Writing a runner

A runner claims a job, reads it, runs its tests and reports on them, as `grade` does in the example.
Runners are trusted, and have to keep one job's files away from the next.

A `verdict` is `passed`, `failed` or `runner_error`. Report `failed` if the student's program
doesn't compile, crashes or runs out of time, and `runner_error` only for the runner's own troubles.
A test that's left out counts as a `runner_error`. A verdict on a test that was corrected while it
ran is dropped.

A student's program can print anything, so cut each `output` to 4,096 bytes and make it valid UTF-8.
A report that's too large or isn't valid is refused whole, and leaves the job open until it expires.

A job lasts five minutes unless it's renewed, and one that's over gets 404. The server's clock can
be set back, so renew by the time that has passed, and not by comparing `expires_at` with a clock.

A key is given at most 16 jobs at once, visible and hidden together, over all of its course's
assignments, so a machine that runs more needs more keys. While it holds 16, or more in old data,
its claims get 204 and change nothing, but it can still read, renew and report its jobs. A job stops
counting as soon as it's reported or expires.

## Resetting a password

An instructor gets a code, and hands it to the student, who chooses a new password and logs in:

```sh
code=$(call "$prof" POST /courses/cs1/people/ann/reset | field code)
call '' POST /reset '{"name": "ann", "code": "'$code'", "password": "a newer password"}'
ann=$(call '' POST /login '{"name": "ann", "password": "a newer password"}' | field token)
```

The code is only shown that once, and nothing changes for the student until it's used. Using it ends
their old password, their sessions, and any runner keys and codes that the account made. It leaves
their roles, work, marks and extensions as they were. It works once, within 24 hours, and NOTES.md
says what ends it sooner. Any code that doesn't work gets 403 `bad_code`. A password that
`POST /join` would refuse gets 400 `bad_password`, and the code can be tried again.

**Whoever holds a code can take over the account,** and that includes the instructor who made it. So
check who is asking, and hand it over privately. For the same reason, asking for one gets 403
`used_elsewhere` if the account is an admin's, or if it's on the roster or has work in a course that
you don't instruct. Using the code checks that again.

**An instructor can still take an account that's in nobody else's course,** and has no work in one,
by enrolling it and resetting it. Its owner notices when their password stops working.
Enrolling it in another course later doesn't take it back, but a reset does.

The admin can help anyone else, including an instructor, with `POST /people/:name/reset`. That gets
404 for a name with no account, and 403 `used_elsewhere` for an admin's. Its code works like an
instructor's, but no roster or work ends or blocks it. A reset undoes no submission or change to a
course, so if the account was taken, look at what was done with it.

## What's proved and what's tested

`stet prove --thorough` checks the proofs, which hold for every input. `stet test --thorough
--scripts` runs the tests, which try chosen and random cases. The proofs have these limits:

- They're about calls that return, and take the store's word for what its tables do.
- Unless they speak of every route, they stop at the functions that the handlers call. That a
  handler passes on the real caller and request, and sends what it gets back, is only tested.
- They're about accounts, and not about who holds them.
- Those marked \* assume that the data was saved by this server, starting from an empty store.
  Nothing checks that as it runs.

The numbers below are those of the rules in NOTES.md.

### 1. Breakdowns
These are proved:
- Points are only lost to a `failed` result. A `runner_error`, a missing verdict or a job that
  expires changes no result.
- A report changes a result only to the `passed` or `failed` that it gives. It loses no verdict,
  unless the test was corrected while it ran.
- On every route, a result comes from the runner that holds a live job for that version of that
  test. It's only replaced by a result for another version.
- The list of breakdowns leaves out none for anyone on the roster. Each reason is whole, or cut as
  the table of routes says.

It's only tested that a job which broke down is retried, and how soon, even if the clock is set
back. The same goes for dropping a late verdict, and for a full course's list fitting in a reply.

### 2. Marks
These are proved:
- A mark is the exact sum of the groups whose tests, and whose prerequisites' tests, all passed in
  their current versions. There's no mark while any group is undecided.
- The list of marks gives each student that of their last submission, or 0 if they sent none\*.
- A submission's results show the true outcome of each group and test, with its saved output.
- A job starts with exactly the visible or the hidden tests that are due. A test is due if it has no
  current result and its prerequisites passed, where a visible test only waits for visible ones.
- On every route, a due test of a student's last submission stays queued or running. So once nothing
  is left to run for that submission, it has a mark\*.

It's only tested that a runner is sent the right source and scripts, and that a later report leaves
a saved output alone.

### 3. Hidden tests
These are proved:
- No route releases results to a student whose time isn't over, takes a release back, or saves a
  submission of theirs after it.
- A release reaches every student whose time is over, and gets `still_open` just as described above.
- Until results are released to a student, what they're told when they read submissions doesn't
  depend on hidden results or outputs, marks, the queue or other students' work. That includes
  `progress`, which groups are listed, and refusals.
- Nothing that happens to a hidden job changes those replies, or whose visible tests go next\*.

It's only tested that this holds over many steps and corrections, and that the other routes tell
students nothing. The names in `held_back` are only tested too, as is that nothing but a release
ends holding back.

### 4. Corrections
These are proved:
- A suite has the groups, points, prerequisites and tests that were sent, and no two of its tests
  share a name\*.
- On every route, a test gets a new version exactly when it's new, its script's hash changes or it's
  made visible.
- Fixing one test leaves every other test and group as it was\*.
- When a student's mark is compared with their last, a change is saved just if the two differ.
- Scripts, corrections and changes of mark are never rewritten. No correction rewrites a saved
  result, output or source.

It's only tested that marks are compared after each report and correction, that the lists made from
those changes are right, and that the largest course can be corrected at once.

### 5. Turns
For each of the three kinds of job, a course keeps its waiting students in a line, as at a counter.
These are proved\*:
- A runner gets a job whenever any is waiting in its course, unless it holds 16 or has been paused
  for a breakdown.
- Feedback goes first, then regrading, then hidden tests. Within each, the student at the front of
  the line goes next.
- A single change to the queue moves only its own student, who goes to the back on joining a line or
  starting a job.
- A report pauses no runner if it has a `passed` or a `failed`, or if its job was a retry.

It's only tested that other breakdowns do pause a runner, and for how long, and that the routes
combine changes to the queue so that nobody gains or loses a turn. The same goes for a student's
latest submission going first, and for which jobs count as feedback.

### 6. Submissions
These are proved:
- No route removes a submission, changes its source or its time, or makes any but the last count.
- A source is read back as it was saved.
- A student on the roster and their instructors can read their submissions. No other account can.
- No route lets anyone but an instructor change an assignment or an extension.

Two rules are checked on every write, and not proved: only the admin opens a course, and only they
or its instructors change its roster. It's only tested that the saved source is the one that was
sent, that the other routes keep courses apart, and that work survives crashes and disk faults.

### 7. Deadlines
These are proved:
- A submission is accepted just if it's read within five seconds of the student's own deadline, its
  turn comes within ten, the assignment isn't closed or released to them, and they have submissions
  left.
- Its arrival is saved as its `sent_at`, to the millisecond. No route saves one whose `sent_at` or
  whose turn is too late.

It's only tested that the time of arrival is read before any wait, and that a busy server reads a
request within five seconds.

### 8. A key's jobs
It's proved that no route gives a job to a key that already holds 16 which haven't expired. A claim
by such a key changes no job, turn or pause.

### 9. Final marks
These are proved:
- A mark is `final` just when it's known and the assignment is closed or released to its student.
  The list is `final` just when every mark is, and the assignment itself is closed or released.
- No route then adds a submission of theirs, or opens the assignment to them again without moving
  their own deadline, whatever the clock says.
- No route closes or releases an assignment until over ten seconds after its deadline, or closes an
  extension until over ten seconds after that ends.

It's only tested that listing the marks closes the assignment, and that moving a deadline opens it.

### 10. Extensions
These are proved:
- Setting a student's extension changes nothing that's saved about anyone else.
- A student is shown the assignment's deadline, their own, and whether results are released to them.

It's only tested that moving the deadline changes no extension, that leaving the course ends them,
and that no reply to another student shows one. The same goes for the list and the refusals.

### 11. Reset codes
These are proved:
- A code only sets its own account's password, and only before it expires, and it's then gone.
  Nothing else resets a password.
- On every route, a code is only made by the admin or an instructor of the student's course, and is
  for 24 hours.
- No instructor's code is left once they or the student has lost that role\*.
- An instructor's code only sets a password if, at that moment, its maker instructs every course
  that the account is in or has work in\*.

It's only tested that a good code is accepted, that a newer one ends it, that it's only shown once,
and that no roster or work stops the admin's. The same goes for when asking for a code gets
`used_elsewhere`, and for the words of refusals.

### 12. After a reset
It's proved that the codes which the account made as an instructor are gone\*, and that no other is
but the one that was used.

It's only tested that the account's runner keys end, that the new password works, and that the old
one and earlier sessions don't. Those tests include a login or a second reset at the same moment, a
crash and a failing disk.

## Speed

`slow/rush.py tmp/main` plays a deadline rush at the limits, with 1,999 students, 500 tests and
five submissions each, to two assignments. On four cores it took 1,500 submissions and 400 jobs a
second, and used 2 GB. A correction took 0.4 s, or up to 1 s if it ended everyone's wait for
feedback. Other writes wait for a correction, and one that needs over 2 s is refused. With an
extension for every student, listing the marks or releasing them took under 0.1 s. Resetting every
student's password took 6 s in all. test/breakdowns.py lists the 11,994 breakdowns of such a course,
which took 0.1 s.

## Finding your way in the code

src/main.stet lists the modules that have routes. These are the main ones behind them:

| Module in src/ | What it's for |
|-|-|
| state | The stored data. `State.rules` lists the rules for every change, by their numbers in NOTES.md |
| access | Who may do what |
| deadlines | A student's time: their deadline, closing, reopening and release |
| suite, grading | The versions of tests, and what results mean for groups and marks |
| sheets, work | What a reader is shown of one submission's results, which is called its sheet |
| queue, planning | Whose turn it is, and which tasks are waiting. A task is what's left to run of a submission's visible tests, or of its hidden ones |
| dispatch, reports | A job's life, and how a runner's verdicts become results |
| timing | How long jobs, waits for a retry and pauses last, and by which clock |

Most tests run the real server on a simulated disk, network and clock, with the helpers in
src/scenes.tests. src/term.tests plays random terms beside a plain model, and compares the jobs,
turns, results, marks and lists of changed marks. src/extensions.tests does the same for deadlines,
extensions and releases, with a clock that jumps both ways. src/privacy.tests plays one random term
in two courses whose hidden results differ, and compares all that the students see.
