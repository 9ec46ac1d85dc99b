# Notes

## Rules that must always hold
1. A runner's breakdown never counts as my failure.
2. My final mark is the exact sum of the points that I earned under the current version of every
   test.
3. Until results are released to me, I can't see a hidden test's result, or anything that reveals
   one. Once they are, no submission of mine is accepted.
4. When I fix a test, only the results that it affects are rerun, and I'm told whose marks changed.
5. I get my turn however much others submit, and my feedback goes ahead of regrading.
6. Work that was accepted is never lost, and only I, my instructors and their runners can see it.
7. If my submission is read within five seconds of my own deadline, and its turn comes within ten,
   it isn't refused as late. If it's read later, it's never accepted.
8. No runner's key is ever given a job while it holds 16.
9. Once my mark is called `final`, no further submission of mine is accepted, unless an instructor
   moves my own deadline before results are released to me.
10. My extension changes nobody else's deadline, and no reply to another student shows it.
11. A reset code for my account changes only my password, and at most once. It only works if it's
    from the admin, or from someone who instructs every course that I'm in or have work in.
12. Once my password is reset, neither my old password nor an earlier session gets into my account.

The admin holds the service's data, and is trusted with resets. So rules 3, 6 and 10 allow for what
the admin could see by resetting an account.

## Other rules
These are the rules and limits that neither SPEC.md nor README.md gives.

Submissions
- A submission is judged by the student's own deadline as it stands when it's saved. Moving the
  deadline earlier, or shortening or withdrawing an extension, doesn't stop it from counting.
- A student's submissions are numbered in the order that they're saved, and the highest number is
  their last. If two overlap, that one may have the earlier `sent_at`.
- A replaced submission still has its visible tests run once, if it's among the student's five
  newest. Its hidden tests aren't run, and it isn't regraded. Its `progress` is `replaced` if that
  leaves tests without a result.

Extensions, closing and release
- An extension may be to a time that has passed.
- Listing the marks while the clock is fast can close an assignment early, and putting the clock
  right doesn't open it again.
- While the disk is full or failing, a mark is only `final` if it was already closed or released.
- Release is allowed while marks are missing. The first one fixes the assignment's deadline, but
  tests can still be corrected.
- A later release reaches a held-back student who is off the roster just then, since their extension
  has ended.
- A release's body may also be just `false`. One that can't be read gets 400, and releases nothing.

Turns
- A student's latest `sent_at` goes first among their own submissions. Students who begin to wait
  together, as after a correction, are in no set order.
- If a prerequisite fails only on a hidden test, the visible tests that follow it still run, since
  skipping them would give that away. Their group earns nothing.

Breakdowns
- A job that broke down is retried after 5 s, 20 s, 1 minute, then every 5 minutes, and from the
  tenth time every 30. A correction retries it at once. A retry of feedback is still feedback, so it
  goes ahead of the course's regrading and hidden tests.
- A submission that breaks every runner is retried for ever, and has no mark until a runner reports
  on it. Instructors can see it, but can't enter a verdict by hand. If its student is removed, it's
  still retried but no longer listed, or counted toward the 1,000 entries that have whole reasons.
- A runner that reports a breakdown gets no job for 10 s, but only if the report has no `passed` or
  `failed` at all, and the job wasn't a retry after a breakdown. A verdict counts for that even if
  it's dropped, and a job is still a retry after an expiry or a correction.
- There's no limit on one student's jobs, so five submissions that each break a runner pause five
  runners. A test that can't be judged, and is alone in its job, pauses one for each submission.
- Once the clock is set back, a pause, a wait for a retry and a silent runner's job each end within
  their usual length plus five seconds, also over a restart, and none ends early for it. They may
  end over five seconds late if several full courses have jobs running, or the disk is slow. A job's
  hour of renewals may start again. Setting the clock forward does end them early.

Corrections
- A test is known by its name, so renaming it reruns it, and moving it to another group doesn't.
- Changing points or prerequisites, or hiding a test, voids no result. To rerun a test after mending
  a runner, change its script, as by adding a comment.
- A correction's list compares a submission's last mark before it with its first mark after. It
  leaves out a student who had no mark yet, or who submitted again before being regraded. Hidden
  tests run last, so in a rush that can be everyone.
- If corrections overlap, a change that spans several is listed under each, with the revisions that
  it compares.

People
- An instructor enrolls an account by its name, without its owner's consent, so they should check
  whose it is. Accounts can't be renamed or deleted, and a password can only be changed with a reset
  code.
- An account's name can't be an email address, which is any name with an @ after its first
  character.
- A course always has an instructor, and the admin can't add one to a course that's open.
- Someone who is removed from a course, or given the other role, loses for good what came with their
  role there: a student's extensions and reset code, or the runner keys and codes that an instructor
  made. Giving them the role that they already have ends nothing.
- A removed student's work is kept, and shows again if they're put back.

Passwords
- An account has one code at a time, so a newer one ends it, even if the older is the admin's and
  the newer an instructor's. A code that the admin gets through a course is an instructor's.
- A code no longer works at the very moment of its `expires_at`. That goes by the clock, so setting
  the clock back revives one that has only expired.
- An instructor's code gets 403 `bad_code` for as long as its maker would be refused a new one with
  `used_elsewhere`. So any instructor can block another's codes, by enrolling the account.
- An instructor can take a fellow instructor's account by making them a student first, if it's in
  nobody else's course. The admin can give it back.
- A bad code is refused before the password is looked at. A student may choose the password that
  they had, and their earlier sessions still end.

Limits
- An `idempotency-key` doesn't always repeat the first answer. A repeated `POST /reset` gets 403
  `bad_code`, though the password was set, and a repeated request for a code gets 409.
- Old work is never removed. Every submission's results stay in memory, at up to about 80 KB each,
  so a server that's used term after term fills up, and then refuses writes.
- `/healthz` answers 200 even while full memory, or a full or failing disk, refuses writes.
- A course has up to 2,000 people and 1,000 runner keys.
- A suite has 1 to 100 groups and up to 500 tests. A group needs a test, is worth 0 to 1,000,000
  points in hundredths, and can only require groups that are listed before it.
- A script has up to 64 KiB, and a whole suite's JSON up to 40 MB. Fixing tests one at a time can
  take a suite past that, and it then has to be made smaller to be put back whole.
- A student can submit 500 times to an assignment, with up to 256 KiB each time.
- A report has up to 16 MB, and the first 4,096 bytes of each output are kept.
- Names of courses, assignments, groups and tests have 1 to 64 lower-case letters, digits, hyphens
  or underscores.
