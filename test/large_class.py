#!/usr/bin/env python3
"""Runs a large class through the built server, with real races and the longest allowed work."""
import json
import os
import re
import subprocess
import time
import uuid
from concurrent.futures import ThreadPoolExecutor
from datetime import datetime, timedelta, timezone
from http.client import HTTPConnection

STUDENTS = 200
ASSIGNMENTS = 20
PASSWORD = "a-password"


class Client:
    cookie = ""

    def post(self, export, **arguments):
        connection = HTTPConnection("127.0.0.1", int(os.environ["PORT"]), timeout=60)
        headers = {
            "content-type": "application/json",
            "cookie": self.cookie,
            "origin": f"http://127.0.0.1:{os.environ['PORT']}",
            "idempotency-key": str(uuid.uuid4()),
        }
        body = json.dumps(arguments, ensure_ascii=False).encode()
        connection.request("POST", f"/_calls/{export}", body, headers)
        reply = connection.getresponse()
        if cookies := reply.headers.get_all("set-cookie"):
            self.cookie = "; ".join(cookie.split(";")[0] for cookie in cookies)
        result = json.load(reply)
        connection.close()
        return reply.status, result

    def call(self, export, **arguments):
        status, result = self.post(export, **arguments)
        assert status == 200, (export, status, result)
        return result


def wait_for_log(pattern, count):
    for _ in range(1200):
        with open("server.log") as log:
            found = re.findall(pattern, log.read())
        if len(found) >= count:
            return found
        time.sleep(0.1)
    raise TimeoutError(pattern)


def in_days(days):
    return (datetime.now(timezone.utc) + timedelta(days=days)).strftime("%Y-%m-%dT%H:%M:00.000Z")


def enroll_students(join_code):
    def join(email, code):
        student = Client()
        student.call("account/join", name=email, email=email, password=PASSWORD, code=code)
        return student

    for number in range(STUDENTS):
        join(f"student{number}@example.com", None)
    mailed = wait_for_log(r'not sent, to "(\S+)".*\n(?:.*\n)*?.*mail:   (\S+)', STUDENTS)
    students = [join(email, code) for email, code in mailed]
    for student in students:
        student.call("my_courses/join", code=join_code)
    return students


def run_term():
    teacher = Client()
    teacher.call("account/sign_in", email="admin@example.com", password=PASSWORD)
    settings = {"name": "Poetry", "term": "Spring", "late_days": 5}
    course = teacher.call("courses/create", settings=settings)
    details = {"title": "Ode", "instructions": "", "due": in_days(7), "limit": None}
    ids = [
        teacher.call("assignments/post", course_id=course, details=details)
        for _ in range(ASSIGNMENTS)
    ]
    students = enroll_students(teacher.call("courses/get", course_id=course)["join_code"])

    # Each student asks for two days from four screens at once, and has enough for only two of them.
    def reserve(student, id):
        seen = {"free_until": details["due"], "reserved": 0}
        return student.post("my_work/reserve", course_id=course, id=id, seen=seen, days=2)[0]

    holders = 0  # of days for the first assignment
    with ThreadPoolExecutor(4) as screens:
        for student in students:
            statuses = list(screens.map(reserve, [student] * 4, ids[:4]))
            assert statuses.count(200) == 2
            holders += statuses[0] == 200

    # A revision is the largest request, since it has both versions.
    longest = {"was": "🌬" * 100_000, "now": "🍂" * 100_000}
    students[0].call("my_work/hand_in", course_id=course, id=ids[-1], text=longest["was"])
    students[0].call("my_work/revise", course_id=course, id=ids[-1], change=longest)

    started = time.monotonic()
    warning = teacher.call("progress/move_warning", course_id=course, id=ids[0], new_due=in_days(6))
    assert warning["effect"] == {"earlier": holders}, warning
    postponed = {"was": details, "now": {**details, "due": in_days(9)}}
    teacher.call("assignments/update", course_id=course, id=ids[0], change=postponed)
    assert len(teacher.call("progress/still_due", course_id=course)) == STUDENTS * ASSIGNMENTS - 1
    balances = [row["balance"] for row in teacher.call("roster/list", course_id=course)]
    assert balances == [{"left": 1, "reserved": 4, "spent": 0}] * STUDENTS
    print(f"The teacher's four largest calls took {time.monotonic() - started:.2f} s.")


environment = {
    **os.environ,
    "SMTP": "log",
    "ADMIN_EMAIL": "admin@example.com",
    "ADMIN_PASSWORD": PASSWORD,
}
with open("server.log", "w") as log:
    server = subprocess.Popen([os.environ["PROGRAM"]], env=environment, stdout=log, stderr=log)
try:
    wait_for_log(r"(?m)^ready ", 1)
    run_term()
finally:
    server.terminate()
    server.wait()
