#!/usr/bin/env python3
"""A deadline rush at the server's limits, on the built program. It prints how long each part takes.

Usage: slow/rush.py PROGRAM [STUDENTS [TESTS_PER_GROUP]]
"""
import http.client
import json
import os
import resource
import sys
import tempfile
import time
from datetime import datetime, timezone

sys.path.insert(0, os.path.join(os.path.dirname(__file__), "..", "test"))
from harness import PASSWORD, PORT, call, fresh_call, join, running_server, together

PROGRAM = os.path.abspath(sys.argv[1])
STUDENTS = int(sys.argv[2]) if len(sys.argv) > 2 else 1999
PER_GROUP = int(sys.argv[3]) if len(sys.argv) > 3 else 5
GROUPS = 100
COURSE = "/courses/cs1"
HOMEWORK = COURSE + "/assignments/hw"

# Every student is connected at once.
resource.setrlimit(resource.RLIMIT_NOFILE, (resource.getrlimit(resource.RLIMIT_NOFILE)[1],) * 2)


def timed(what, work):
    began = time.monotonic()
    result = work()
    print(f"{time.monotonic() - began:8.2f} s  {what}", flush=True)
    return result


def groups(script):
    """The last ten groups each require all of the first ninety. Each group has one hidden test."""
    return [
        {
            "name": f"g{at}",
            "points": 1,
            "requires": [f"g{need}" for need in range(90)] if at >= 90 else [],
            "tests": [
                {"name": f"t{at}-{place}", "script": script, "hidden": place == 0}
                for place in range(PER_GROUP)
            ],
        }
        for at in range(GROUPS)
    ]


def run_jobs(key):
    """Passes every test, except that odd-numbered students fail one whose script is "strict"."""
    jobs = 0
    while lease := call(key, "POST", "/jobs"):
        job = call(key, "GET", "/jobs/" + lease["id"])
        is_odd = int(job["source"].split()[0]) % 2 == 1
        results = {
            test["name"]: {"verdict": "failed" if is_odd and test["script"] == "strict" else "passed"}
            for test in job["tests"]
        }
        call(key, "POST", f"/jobs/{lease['id']}/report", {"results": results})
        jobs += 1
    return jobs


def rush():
    prof = join("prof")
    admin = call(None, "POST", "/login", {"name": "root", "password": PASSWORD})["token"]
    call(admin, "POST", "/courses", {"name": "cs1", "title": "CS 1", "instructor": "prof"})
    keys = [call(prof, "POST", COURSE + "/runners", {"label": "lab"})["key"] for _ in range(8)]
    homework = {"name": "hw", "title": "Homework", "deadline": "2100-01-01T00:00:00Z"}
    call(prof, "POST", COURSE + "/assignments", {**homework, "groups": groups("first")})

    def enroll(number):
        token = join(f"s{number}", number)
        call(prof, "PUT", f"{COURSE}/people/s{number}", {"role": "student"})
        return token

    def submit(number):
        call(tokens[number], "POST", HOMEWORK + "/submissions", {"source": f"{number} " + "x" * 20_000})

    def replace_suite(revision, script):
        fresh_call(prof, "PUT", HOMEWORK + "/groups", {"revision": revision, "groups": groups(script)})

    def grade():
        print(f"{'':12}{sum(timed('grade', lambda: together(run_jobs, keys)))} jobs")

    tokens = timed(f"enroll {STUDENTS} students", lambda: together(enroll, range(STUDENTS)))
    if STUDENTS == 1999:
        join("extra")
        call(prof, "PUT", COURSE + "/people/extra", {"role": "student"}, status=409)
    timed("submit five times each", lambda: together(submit, list(range(STUDENTS)) * 5))
    timed("correct every test, with everything waiting", lambda: replace_suite(1, "second"))
    grade()
    timed("fix one test", lambda: fresh_call(prof, "PUT", HOMEWORK + "/tests/t99-0", {"script": "strict"}))
    grade()

    marks = timed("list marks", lambda: fresh_call(prof, "GET", HOMEWORK + "/marks"))["marks"]
    assert len(marks) == STUDENTS
    assert all(row["mark"] == GROUPS - int(row["student"][1:]) % 2 for row in marks)
    effects = timed("list changes", lambda: fresh_call(prof, "GET", HOMEWORK + "/corrections/3"))
    assert not effects["pending"] and len(effects["changed"]) == STUDENTS // 2
    timed("correct every test, with everything graded", lambda: replace_suite(3, "third"))
    submit_in_the_last_moment(prof, tokens)
    submit_behind_uploads(prof, tokens[:40], [join("stranger")] * 500, 404)
    submit_behind_uploads(prof, tokens[1:41], [tokens[0]] * 500, 201)
    submit_behind_uploads(prof, [], tokens[:540], 201)
    extend_everyone(prof, tokens)
    end_everyones_wait(prof, tokens)
    reset_everyone(prof, tokens)


def submit_in_the_last_moment(prof, tokens):
    """A correction holds up every student's submission, from just before the deadline until after."""

    def send(connection, token, method, path, body):
        headers = {"content-type": "application/json", "authorization": "Bearer " + token}
        connection.request(method, HOMEWORK + path, json.dumps(body).encode(), headers)
        return time.time()

    connections = [http.client.HTTPConnection("127.0.0.1", PORT) for _ in range(STUDENTS + 1)]
    for connection in connections:
        connection.connect()
    deadline = int(time.time()) + 2
    moved = {"deadline": datetime.fromtimestamp(deadline, timezone.utc).isoformat()}
    fresh_call(prof, "PUT", HOMEWORK + "/deadline", moved)

    time.sleep(deadline - 0.2 - time.time())
    send(connections[-1], prof, "PUT", "/tests/t0-1", {"script": "last"})
    sent = [send(*each, "POST", "/submissions", {"source": ""}) for each in zip(connections, tokens)]
    statuses = [connection.getresponse().status for connection in connections]
    for connection in connections:
        connection.close()

    in_time = [status for status, at in zip(statuses, sent) if at < deadline - 0.02]
    assert statuses[-1] == 200 and set(in_time) == {201}, (in_time.count(201), len(in_time))
    print(f"{'':12}{len(in_time)} submitted in the last 0.2 s, behind a correction")


def submit_behind_uploads(prof, students, uploaders, upload_status):
    """The largest uploads all end just before the deadline, and then the students submit."""
    deadline = int(time.time()) + 8
    homework = {"name": f"due-{deadline}", "title": "Crowded", "groups": groups("")}
    homework["deadline"] = datetime.fromtimestamp(deadline, timezone.utc).isoformat()
    fresh_call(prof, "POST", COURSE + "/assignments", homework)

    def send_all_but_last_byte(token, body):
        connection = http.client.HTTPConnection("127.0.0.1", PORT)
        headers = {"content-type": "application/json", "authorization": "Bearer " + token}
        path = f"{COURSE}/assignments/{homework['name']}/submissions"
        connection.request("POST", path, body[:-1], {**headers, "content-length": len(body)})
        return connection

    largest = json.dumps({"source": "\0" * 262_144}).encode()
    large = [send_all_but_last_byte(token, largest) for token in uploaders]
    small = [send_all_but_last_byte(token, b'{"source":"x"}') for token in students]
    for connections, early in (large, 0.3), (small, 0.25):
        time.sleep(max(deadline - early - time.time(), 0))
        for connection in connections:
            connection.send(b"}")
    assert time.time() < deadline

    statuses = [connection.getresponse().status for connection in large + small]
    print(f"{time.time() - deadline:8.2f} s  past the deadline to answer {len(large)} large uploads")
    for connection in large + small:
        connection.close()
    assert statuses == [upload_status] * len(large) + [201] * len(small), statuses


def extend_everyone(prof, tokens):
    """Every student has an extension that runs out, and then one that holds back their results."""

    def extend(deadline):
        paths = [f"{HOMEWORK}/extensions/s{number}" for number in range(STUDENTS)]
        together(lambda path: call(prof, "PUT", path, {"deadline": deadline}), paths)

    def send(what, method, path, body=None):
        return timed(what, lambda: fresh_call(prof, method, HOMEWORK + path, body))

    fresh_call(prof, "PUT", HOMEWORK + "/deadline", {"deadline": "2020-01-01T00:00:00Z"})
    timed("give everyone an extension", lambda: extend("2020-01-02T00:00:00Z"))
    assert len(send("list extensions", "GET", "/extensions")["extensions"]) == STUDENTS
    send("list marks, which ends everyone's time", "GET", "/marks")
    send("move the deadline past every extension", "PUT", "/deadline", {"deadline": "2020-01-03T00:00:00Z"})

    extend("2100-01-01T00:00:00Z")
    assert len(send("hold everyone back", "POST", "/release", {"hold_back": True})["held_back"]) == STUDENTS
    together(lambda token: call(token, "POST", HOMEWORK + "/submissions", {"source": ""}), tokens)
    extend("2020-01-04T00:00:00Z")
    assert send("release to everyone", "POST", "/release")["held_back"] == []


def end_everyones_wait(prof, tokens):
    """Every submission waits for its last group, with all its other results in. Then that's hidden."""
    path = COURSE + "/assignments/stuck"
    suite = [
        {
            "name": f"g{at}",
            "points": 1,
            "requires": ["g0"] if at == GROUPS - 1 else [],
            "tests": [
                {"name": f"t{at}-{place}".ljust(64, "_"), "script": "", "hidden": False}
                for place in range(PER_GROUP)
            ],
        }
        for at in range(GROUPS)
    ]
    homework = {"name": "stuck", "title": "Stuck", "deadline": "2100-01-01T00:00:00Z"}
    fresh_call(prof, "POST", COURSE + "/assignments", {**homework, "groups": suite})
    together(lambda token: call(token, "POST", path + "/submissions", {"source": ""}), tokens * 5)

    # Every first job is claimed before any is reported, which takes a key for each 16.
    new_key = {"label": "lab", "password": PASSWORD}
    count = len(tokens) * 5
    keys = [call(prof, "POST", COURSE + "/runners", new_key)["key"] for _ in range(0, count, 16)]
    jobs = together(lambda key: (key, call(key, "POST", "/jobs")["id"]), (keys * 16)[:count])
    passed = {test["name"]: {"verdict": "passed"} for group in suite[:-1] for test in group["tests"]}
    together(lambda held: call(held[0], "POST", f"/jobs/{held[1]}/report", {"results": passed}), jobs)
    assert fresh_call(tokens[0], "GET", path + "/submissions/s0/1")["progress"] == "grading"

    for test in suite[-1]["tests"]:
        test["hidden"] = True
    correction = {"revision": 1, "groups": suite}
    timed("hide the tests that everyone waits for", lambda: fresh_call(prof, "PUT", path + "/groups", correction))
    assert fresh_call(tokens[0], "GET", path + "/submissions/s0/1")["progress"] == "done"
    assert fresh_call(prof, "GET", path + "/submissions/s0/1")["progress"] == "replaced"


def reset_everyone(prof, tokens):
    """Every student has a code that ends with its maker's role, and then one that they use."""
    names = [f"s{number}" for number in range(STUDENTS)]
    newer = "".join(str(number) for number in range(2000))[:4096]

    def get_codes(instructor, students):
        paths = [f"{COURSE}/people/{name}/reset" for name in students]
        return together(lambda path: call(instructor, "POST", path)["code"], paths)

    def use(codes, students, status):
        bodies = [{"name": name, "code": code, "password": newer} for name, code in zip(students, codes)]
        together(lambda body: call(None, "POST", "/reset", body, status=status), bodies)

    fresh_call(prof, "PUT", COURSE + "/people/s0", {"role": "instructor"})
    ended = timed("get a code for everyone", lambda: get_codes(tokens[0], names[1:]))
    timed("demote their maker", lambda: fresh_call(prof, "PUT", COURSE + "/people/s0", {"role": "student"}))
    use(ended, names[1:], 403)

    codes = get_codes(prof, names)
    timed("reset every password", lambda: use(codes, names, 204))
    together(lambda token: call(token, "GET", "/courses", status=401), tokens)
    fresh_call(None, "POST", "/login", {"name": "s0", "password": newer})


with tempfile.TemporaryDirectory() as folder, running_server(PROGRAM, folder) as server:
    rush()
    with open(f"/proc/{server.pid}/status") as status:
        print(*(line for line in status if line.startswith("VmHWM")), end="")
