# Reviews

## 2027-01-07, at 71a3989

One bug, in password resets. I found no wrong mark, lost work or panic.

Tried on the built server: `/reset` beside `/join` on 27 odd passwords; odd names, deadlines, points
and reports; repeats with an idempotency key; a body that ends after the deadline; four resets
racing four logins; a kill during a rush; a job that expires across a restart; a second server on
the same data; and data from the build before resets. At the limits, I tried 1,999 students with 500
tests and 2,500 prerequisites, a correction with 11,994 broken-down tasks, and the largest scripts,
source and outputs. I didn't try a failing disk, or moving the clock.

### Bug: an instructor of any course can take a student's account in another, even a classmate's, and keep it

Prof instructs cs1, whose students Ann and Bob haven't submitted yet, as at the start of any term.
Eve instructs art. Each course has an assignment `hw`.

**Keeping an account.**
1. Eve enrolls Ann in art, gets a code with `POST /courses/art/people/ann/reset`, uses it, and logs
   in as Ann.
2. As Ann, she submits once to art and once to cs1. Both get 201.
3. Ann's session and password get 401, so Prof sends `POST /courses/cs1/people/ann/reset`.

Prof got 403 `used_elsewhere`, also once Ann had been removed from art. Eve then got 403 too, and
the admin 404, so nobody could give Ann her account back. Eve's submission counted as Ann's, and
after the release Eve read its hidden results and its mark.

**A classmate's account.** Eve is also a student of cs1, as a teaching assistant might be, and Bob
has an extension there.
1. Eve enrolls Bob in art and asks for a code. She gets 403 `used_elsewhere`, as README.md says.
2. She signs up as eve2, makes eve2 an instructor of art, and asks again as eve2.

That gave her a code, which got 204. As Bob, `GET /courses/cs1/assignments/hw` showed her his
extension as `my_deadline`.

**The right answer:** someone who has no authority in cs1 can't submit or read there as one of its
students (rules 6 and 10 in NOTES.md), and Prof can get Ann back in, which is what the ticket is
for. README.md warns that such an account can be reset by any instructor. It doesn't say that this
can't be undone, and it says that classmates are refused.

### For the owner to decide

I saw each of these. All but the last are named, at least in part, in README.md or NOTES.md.

1. **A student with work in two courses can't be helped.** Dan submitted to cs1 and to art, and both
   instructors got 403 `used_elsewhere`, where the ticket says 201. Work is never removed, so that
   will be most students after their first term.
2. **Any instructor can block any student's reset.** Cat had work in cs1, and a code from Prof. Eve
   made Cat an instructor of art, which needs no consent. The code then got 403 `bad_code`, and Prof
   got 403 for a new one.
3. **An instructor can take a fellow instructor's account,** though the ticket gives 404 for one. A
   tutor made Prof a student, reset the password and made Prof an instructor again. The tutor's next
   correction, sent as Prof, had `author` prof.
4. **A student can learn a hidden result by timing,** which SPEC.md says they can't see. With one
   runner, Ann's next feedback took 10 s if her program had broken it on a hidden test, and 0.05 s
   if it hadn't.
5. **A correction's list can miss students whom it cost points.** Bob had passed a visible test, and
   his hidden one was waiting. The fixed test failed him, yet he was neither `changed` nor
   `pending`, since he'd had no mark.
6. **A submission that no runner can judge has no mark,** so the list of marks isn't `final`, and
   nobody can enter a verdict.
7. **Removing a student by mistake ends their extension.** Ann was put back at once, and her next
   submission got 409 `closed`.
8. **The admin can't rescue a course whose only instructor is locked out.** Adding an instructor and
   asking for a code both got 404.
9. **Repeating a reset says that it failed.** `POST /reset` sent twice with one `idempotency-key`
   got 204, and then 403 `bad_code`, "Ask an instructor for a new one", though the new password
   worked. The ticket gives 403 for a used code, but README.md says that the key makes a write safe
   to repeat.

## 2027-01-07, a second look, at 1cea42b

Three more bugs. The first can cost students an assignment, and the other two are minor. I found no
wrong mark, no loss of accepted work and no leak of a hidden result. I didn't try again what's listed
above, and the code hasn't changed since.

Tried on the built server, on four cores: a full disk and failing syncs across a deadline; full
memory; data files that were cut short, altered or reached through a link; data from the builds at
ec10913 and e4dbba7, with jobs running; odd bytes in sources and outputs; another course's
instructor and key on 12 routes; removing the maker of 999 keys; a reset after nine wrong
passwords; 4,000 stalled uploads or logins beside a submission; 40 corrections at once in a full
course with 4,851 prerequisites; and a job of 196 MB. I moved the clock in scenario tests, which run
the real `main`, and didn't commit those.

### Bug 1: a stranger can have a class's in-time submissions refused as late

Eve has signed up, and is in no course. Forty students of cs1 are connected.

1. Eve opens 500 connections. On each she sends all but the last byte of
   `POST /courses/cs1/assignments/hw/submissions`, whose `source` is `\u0000` 262,144 times (1.6 MB).
2. At 300 ms before the deadline, she sends the 500 last bytes.
3. At 250 ms before it, each student sends the whole of a submission, `{"source":"x"}`.

Eve got 404 each time. In four tries, 40, 40, 22 and 40 of the students got 409 `closed`. Without
her, all got 201. More connections reach further back:

| Eve's connections | Students sent this early | Refused, of 40, in each try |
|-|-|-|
| 200 | 0.1 s | 0 |
| 1,000 | 0.5 s | 37, 9 |
| 2,000 | 0.75 s | 15 |
| 2,000 | 1 s | 0, 0, 0 |
| 3,000 | 1 s | 5, 6 |

It also happens with no attacker. When 540 students each finished sending a 256 KiB source 84 to
93 ms before the deadline, 44, 448 and 41 of them got 409 `closed`. With 20 KB sources, none did.

**The right answer:** 201 for every student, by rule 7 in NOTES.md. The ticket behind that rule
(ec403a6) calls it a fault to refuse work that was sent 50 ms early: "A student mustn't lose an
assignment because the service was busy." README.md does say that a request only arrives once it has
been read. But it puts that at up to 70 ms, and here an outsider stretched it to a second. The reply
isn't a busy server's 429 or 503, but "The deadline has passed."

### Bug 2: setting the clock back stops a runner, and a retry, for as long as the step

Seen in scenario tests.

- A runner reports a breakdown on Ann's job. The clock is then set back an hour, and Bob submits.
  The runner's claims got 204 for the next hour, also after a restart, while Bob waited.
- A runner holds Ann's job when the clock jumps a day ahead, so the job expires. Three seconds later
  the clock is put right. Her visible tests weren't handed out again for 24 hours, and she stayed at
  `grading`, with an idle runner. A correction freed them.

**The right answer:** NOTES.md says that the runner gets no job for 10 s, and that the job is retried
after 5 s. It says what setting the clock back does to closing and to codes, but not to these.

### Bug 3: the list of breakdowns fails when there are very many

In a course of 1,999 students with five submissions each, every job is reported as `runner_error`,
with 4,096 NUL bytes as its output. `GET A/breakdowns` worked with 8,000 such tasks. It got 507 with
10,000, and 507 or 500 `over_cpu` with all 11,994. With stack traces or colored text as the output
it always worked, though the reply was up to 100 MB, so this takes unusual output.

**The right answer:** the list. All of that is within the limits in NOTES.md, and there's no other
way to see why the marks are held up, or to ask for part of the list.

### For the owner to decide

I saw each of these. NOTES.md gives the rules behind the first, third and fourth.

1. **One test that runners can't judge holds up the marks of the course's other assignments.** Eighty
   students submitted to `lab`, where one visible test always got `runner_error`. Each such report
   paused one of the two healthy runners for 10 s, and the retries count as feedback, so they went
   first. The runners did 301 jobs in 25 minutes. When I stopped, the one submission to `hw` still
   hadn't had its hidden test run.
2. **A reset leaves working what a thief made with the account.** A teaching assistant was a student
   of one of Prof's courses, and an instructor of another. After their password was reset, a runner
   key from their old session still got a hidden test's script and a student's source, and its
   verdict was accepted. A code from that session still reset a student's password. README.md doesn't
   say to look for either.
3. **A server whose memory is full stops grading, and says that it's well.** With `STET_MEMORY=128M`,
   that took 1,065 submissions to a suite of 500 tests. Submissions, runners' claims and extensions
   then got 507, and no route removes old work. `GET /healthz` still gave 200, as it did while a full
   or failing disk refused every write.
4. **A clock that's wrong for a moment has lasting effects.** Listing the marks while it was a day
   fast closed the assignment. Once it was right, submissions got 409 `closed` 50 minutes before the
   deadline, until that was moved to a different time. A code that had been refused as expired
   worked again.
