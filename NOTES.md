# Notes

## Open questions
SPEC.md is a brief, so these were decided here. Each could fairly go the other way.

- **Which submission counts?** The last one sent by the deadline, and not the best. Late ones are
  refused, and nobody has a deadline of their own.
- **Do points belong to a group or to a test?** To a group, which earns all of them or none. For
  partial credit, use smaller groups.
- **What if a prerequisite fails only on a hidden test?** Skipping the visible tests that follow it
  would give that away. So those still run, though their group earns nothing.
- **What if a submission breaks every runner?** It's retried for ever, ever less often, and has no
  mark until a runner reports on it. Instructors can see it, but can't enter a verdict by hand, and
  nothing stops them releasing without that mark. If its student is removed, it's still retried but
  no longer listed.
- **Does moving the deadline earlier rule out what was sent after the new one?** No, it still
  counts. The alternative is to fall back on the student's last submission before it.
- **May the time that feedback takes depend on hidden jobs?** It does, since they share runners.
  With one idle runner, a breakdown on a hidden test delayed the next feedback by 10 s, so a student
  can signal hidden results to themselves. Separate runners for hidden tests would stop that.
- **Should one student be able to hold up the rest?** Five submissions that each break a runner
  pause five runners for 10 s. The alternative is a limit on the jobs that each may have at once.
- **Should a correction's list have students who had no mark yet?** It doesn't. Hidden tests run
  last, so in a rush that can be everyone, and the list is empty though their feedback changed.
- **What if a course's only instructor forgets their password?** Nobody can run the course again,
  since there's no reset and the admin can't add an instructor. Letting the admin do so would also
  let them into any course.
- **May an account be named by an email address?** No. Nothing here can check whose it is, and an
  instructor would be likely to trust it. The alternative is to send mail, or to accept that risk.
- **Is old work ever removed?** No. Every submission's results stay in memory, at up to about 80 KB
  each, so a server that's used term after term fills up, and then refuses writes.

## Rules that must always hold
1. A runner's breakdown never counts as my failure.
2. My final mark is the exact sum of the points that I earned under the current version of every
   test.
3. Before release, I can't see a hidden test's result, or anything that reveals one.
4. When I fix a test, only the results that it affects are rerun, and I'm told whose marks changed.
5. I get my turn however much others submit, and my feedback goes ahead of regrading.
6. Work that was accepted is never lost, and only I, my instructors and their runners can see it.
7. If my submission arrives by the deadline, and the service gets to it within ten seconds of the
   deadline, it isn't refused as late. If it arrives after the deadline, it's never accepted.
8. No runner's key is ever given a job while it holds 16.
9. Once marks are called `final`, no further submission is accepted, unless an instructor moves the
   deadline before release.

## Other rules
Submissions
- One that arrives at the very moment of the deadline is in time. It's judged by the deadline as
  that stands when it's saved. Moving the deadline earlier doesn't undo any.
- A student's submissions are numbered in the order that they're saved, and the highest number
  counts. If two overlap, that one may have the earlier `sent_at`.
- A student who sent nothing has a mark of 0.
- The list of marks waits for submissions that are being saved, so it's only `final` once it has
  them all.
- Listing the marks over ten seconds after the deadline closes the assignment, even if the clock is
  later set back. If the clock was fast, moving the deadline opens it again. While the disk is full
  or failing, marks are only `final` if it was already closed or released.
- A replaced submission still has its visible tests run once, if it's among the student's five
  newest. Its hidden tests aren't run, and it isn't regraded. Its `progress` is `replaced` if that
  leaves tests without a result.
- Release can't be undone. The deadline is then fixed, but tests can still be corrected.

Turns
- Each course serves first feedback, then reruns of visible tests, then hidden tests. Within each of
  those, students take turns by the job, and a student's latest `sent_at` goes first.
- Students who join a line together, as after a correction, are in no set order.
- A job has either visible tests or hidden ones, never both. Students can still see how long their
  feedback takes, which depends on how busy all kinds of job keep the runners.
- A job that broke down is retried after 5 s, 20 s, 1 minute, then every 5 minutes, and from the
  tenth time every 30. A correction retries it at once.
- A runner that reports a breakdown gets no job for 10 s.
- A claim by a key that holds 16 jobs changes nothing, and isn't a breakdown. A key that holds more,
  in old data, keeps them, and gets no more until it holds fewer than 16.

Corrections
- A test is known by its name, so renaming it reruns it, and moving it to another group doesn't.
- Changing points or prerequisites, or hiding a test, voids no result. Making a hidden test visible
  reruns it. To rerun a test after mending a runner, change its script, as by adding a comment.
- A verdict on a test that was corrected while it ran is dropped.
- A correction's list compares a submission's last mark before it with its first mark after. It
  leaves out a student who had no mark yet, or who submitted again before being regraded.
- If corrections overlap, a change that spans several is listed under each, with the revisions that
  it compares.

People
- Anyone can make an account, and an instructor enrolls it by name, so they should check whose it
  is. Accounts can't be renamed or deleted, and there's no route to change or reset a password.
- An account's name can't be an email address, which is any name with an @ after its first
  character.
- A course always has an instructor. When one is removed or made a student, their runner keys end.
- A removed student's work is kept, and shows again if they're put back.

Limits
- A course has up to 2,000 people and 1,000 runner keys.
- A suite has 1 to 100 groups and up to 500 tests. A group needs a test, is worth 0 to 1,000,000
  points in hundredths, and can only require groups that are listed before it.
- A script has up to 64 KiB, and a whole suite's JSON up to 40 MB. Fixing tests one at a time can
  take a suite past that, and it then has to be made smaller to be put back whole.
- A student can submit 500 times to an assignment, with up to 256 KiB each time.
- A report has up to 16 MB, and the first 4,096 bytes of each output are kept.
- Names of courses, assignments, groups and tests have 1 to 64 lower-case letters, digits, hyphens
  or underscores.
