#!/usr/bin/env python3
"""Lists the breakdowns of a full course, on the built program, when every job has broken down."""
import os
import time

from harness import PASSWORD, call, fresh_call, join, running_server, together

STUDENTS = 1999
JOBS = STUDENTS * 6  # the visible tests of five submissions, and the hidden ones of the last
COURSE = "/courses/cs1"
OUTPUT = "\0" * 4096  # JSON takes six bytes to write each of these.


def open_course():
    """Returns the instructor's token, the students' tokens, and a runner's key for each job."""
    prof = join("prof")
    admin = call(None, "POST", "/login", {"name": "root", "password": PASSWORD})["token"]
    call(admin, "POST", "/courses", {"name": "cs1", "title": "CS 1", "instructor": "prof"})
    keys = [call(prof, "POST", COURSE + "/runners", {"label": "lab"})["key"] for _ in range(0, JOBS, 16)]

    def enroll(number):
        token = join(f"s{number}", number)
        call(prof, "PUT", f"{COURSE}/people/s{number}", {"role": "student"})
        return token

    return prof, together(enroll, range(STUDENTS)), (keys * 16)[:JOBS]


def groups(visible, hidden):
    return [
        {"name": "open", "points": 1, "tests": [{"name": each, "script": "", "hidden": False} for each in visible]},
        {"name": "shut", "points": 1, "tests": [{"name": hidden, "script": "", "hidden": True}]},
    ]


class Assignment:
    """It has some visible tests and one hidden, and every student has submitted five times."""

    def __init__(self, name, visible, hidden):
        self.path = f"{COURSE}/assignments/{name}"
        self.first_test = {False: visible[0], True: hidden}
        homework = {"name": name, "title": name, "deadline": "2100-01-01T00:00:00Z", "groups": groups(visible, hidden)}
        fresh_call(prof, "POST", COURSE + "/assignments", homework)
        together(lambda token: call(token, "POST", self.path + "/submissions", {"source": ""}), students * 5)

    def break_down(self, jobs):
        def report(key, job, is_hidden):
            results = {self.first_test[is_hidden]: {"verdict": "runner_error", "output": OUTPUT}}
            call(key, "POST", f"/jobs/{job}/report", {"results": results})

        together(lambda held: report(*held), jobs)

    def check_list(self, size, cut_to=None):
        listed = fresh_call(prof, "GET", self.path + "/breakdowns")["breakdowns"]
        assert len(listed) == size, len(listed)
        assert len({(each["student"], each["submission"], each["hidden"]) for each in listed}) == size
        assert all(each["reason"] == f"{self.first_test[each['hidden']]}: {OUTPUT}"[:cut_to] for each in listed)


def claim_all():
    """Returns each job's key and id, and whether it's hidden. The hidden ones are handed out last."""

    def claim(some_keys, is_hidden):
        return together(lambda key: (key, call(key, "POST", "/jobs")["id"], is_hidden), some_keys)

    return claim(keys[:-STUDENTS], False) + claim(keys[-STUDENTS:], True)


def list_many(homework):
    jobs = claim_all()
    homework.break_down(jobs[:1000])
    homework.check_list(1000)
    homework.break_down(jobs[1000:])
    homework.check_list(JOBS, cut_to=200)


def retry_with_largest_suite(homework):
    """A task is largest while it's retried, since it then has both a job's tests and a reason."""
    names = [f"t{number}".ljust(64, "_") for number in range(500)]
    correction = {"revision": 1, "groups": groups(names[1:], names[0])}
    fresh_call(prof, "PUT", homework.path + "/groups", correction)
    time.sleep(10)  # Every runner is paused.
    claim_all()
    homework.check_list(JOBS, cut_to=200)
    fresh_call(prof, "PUT", f"{homework.path}/tests/{names[1]}", {"script": "fixed"})


with running_server(os.environ["PROGRAM"], "."):
    prof, students, keys = open_course()
    hw = Assignment("hw", ["adds"], "secret")
    list_many(hw)
    retry_with_largest_suite(hw)
