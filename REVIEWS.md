# Reviews

## 2027-01-07, at 71a3989

One bug, in password resets. I found no wrong mark, lost work or panic.

Tried on the built server: `/reset` beside `/join` on 27 odd passwords; odd names, deadlines, points
and reports; repeats with an idempotency key; a body that ends after the deadline; four resets
racing four logins; a kill during a rush; a job that expires across a restart; a second server on
the same data; and data from the build before resets. At the limits, I tried 1,999 students with 500
tests and 2,500 prerequisites, a correction with 11,994 broken-down tasks, and the largest scripts,
source and outputs. I didn't try a failing disk, or moving the clock.

### Bug: an instructor of any course can take a student's account in another, even a classmate's, and keep it

Prof instructs cs1, whose students Ann and Bob haven't submitted yet, as at the start of any term.
Eve instructs art. Each course has an assignment `hw`.

**Keeping an account.**
1. Eve enrolls Ann in art, gets a code with `POST /courses/art/people/ann/reset`, uses it, and logs
   in as Ann.
2. As Ann, she submits once to art and once to cs1. Both get 201.
3. Ann's session and password get 401, so Prof sends `POST /courses/cs1/people/ann/reset`.

Prof got 403 `used_elsewhere`, also once Ann had been removed from art. Eve then got 403 too, and
the admin 404, so nobody could give Ann her account back. Eve's submission counted as Ann's, and
after the release Eve read its hidden results and its mark.

**A classmate's account.** Eve is also a student of cs1, as a teaching assistant might be, and Bob
has an extension there.
1. Eve enrolls Bob in art and asks for a code. She gets 403 `used_elsewhere`, as README.md says.
2. She signs up as eve2, makes eve2 an instructor of art, and asks again as eve2.

That gave her a code, which got 204. As Bob, `GET /courses/cs1/assignments/hw` showed her his
extension as `my_deadline`.

**The right answer:** someone who has no authority in cs1 can't submit or read there as one of its
students (rules 6 and 10 in NOTES.md), and Prof can get Ann back in, which is what the ticket is
for. README.md warns that such an account can be reset by any instructor. It doesn't say that this
can't be undone, and it says that classmates are refused.

### For the owner to decide

I saw each of these. All but the last are named, at least in part, in README.md or NOTES.md.

1. **A student with work in two courses can't be helped.** Dan submitted to cs1 and to art, and both
   instructors got 403 `used_elsewhere`, where the ticket says 201. Work is never removed, so that
   will be most students after their first term.
2. **Any instructor can block any student's reset.** Cat had work in cs1, and a code from Prof. Eve
   made Cat an instructor of art, which needs no consent. The code then got 403 `bad_code`, and Prof
   got 403 for a new one.
3. **An instructor can take a fellow instructor's account,** though the ticket gives 404 for one. A
   tutor made Prof a student, reset the password and made Prof an instructor again. The tutor's next
   correction, sent as Prof, had `author` prof.
4. **A student can learn a hidden result by timing,** which SPEC.md says they can't see. With one
   runner, Ann's next feedback took 10 s if her program had broken it on a hidden test, and 0.05 s
   if it hadn't.
5. **A correction's list can miss students whom it cost points.** Bob had passed a visible test, and
   his hidden one was waiting. The fixed test failed him, yet he was neither `changed` nor
   `pending`, since he'd had no mark.
6. **A submission that no runner can judge has no mark,** so the list of marks isn't `final`, and
   nobody can enter a verdict.
7. **Removing a student by mistake ends their extension.** Ann was put back at once, and her next
   submission got 409 `closed`.
8. **The admin can't rescue a course whose only instructor is locked out.** Adding an instructor and
   asking for a code both got 404.
9. **Repeating a reset says that it failed.** `POST /reset` sent twice with one `idempotency-key`
   got 204, and then 403 `bad_code`, "Ask an instructor for a new one", though the new password
   worked. The ticket gives 403 for a used code, but README.md says that the key makes a write safe
   to repeat.
