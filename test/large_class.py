#!/usr/bin/env python3
"""Runs a large class through the built server, with real races and the longest allowed work."""
import time
from concurrent.futures import ThreadPoolExecutor
from datetime import datetime, timedelta, timezone

from served import enroll_students, in_days, serve, signed_in

STUDENTS = 200
ASSIGNMENTS = 20


def run_term():
    teacher = signed_in("admin")
    settings = {"name": "Poetry", "term": "Spring", "late_days": 5}
    course = teacher.call("courses/create", settings=settings)
    details = {"title": "Ode", "instructions": "", "due": in_days(7), "limit": None}
    ids = [
        teacher.call("assignments/post", course_id=course, details=details)
        for _ in range(ASSIGNMENTS)
    ]
    names = [f"student{number}" for number in range(STUDENTS)]
    students = enroll_students(names, teacher.call("courses/get", course_id=course)["join_code"])

    # Each student asks for two days from four screens at once, and has enough for only two of them.
    def reserve(student, id):
        seen = {"free_until": details["due"], "reserved": 0}
        return student.post("my_work/reserve", course_id=course, id=id, seen=seen, days=2)[0]

    holders = 0  # of days for the first assignment
    with ThreadPoolExecutor(4) as screens:
        for student in students:
            statuses = list(screens.map(reserve, [student] * 4, ids[:4]))
            assert statuses.count(200) == 2
            holders += statuses[0] == 200

    # A revision is the largest request, since it has both versions.
    longest = {"was": "🌬" * 100_000, "now": "🍂" * 100_000}
    students[0].call("my_work/hand_in", course_id=course, id=ids[-1], text=longest["was"])
    students[0].call("my_work/revise", course_id=course, id=ids[-1], change=longest)

    started = time.monotonic()
    warning = teacher.call("assignments/move_warning", course_id=course, id=ids[0], new_due=in_days(6))
    assert warning["effect"] == {"earlier": holders}, warning
    postponed = {"was": details, "now": {**details, "due": in_days(9)}}
    teacher.call("assignments/update", course_id=course, id=ids[0], change=postponed)
    assert len(teacher.call("progress/still_due", course_id=course)) == STUDENTS * ASSIGNMENTS - 1
    balances = [row["balance"] for row in teacher.call("roster/list", course_id=course)]
    assert balances == [{"left": 1, "reserved": 4, "spent": 0}] * STUDENTS
    print(f"The teacher's four largest calls took {time.monotonic() - started:.2f} s.")
    mark_everyone(teacher, course, students[0])
    give_zeros(teacher, course, students)


def miss_quiz(teacher, course):
    """Posts a quiz, and waits out its deadline. Returns its details, and the arguments that name it."""
    soon = (datetime.now(timezone.utc) + timedelta(seconds=5)).strftime("%Y-%m-%dT%H:%M:%S.000Z")
    details = {"title": "Quiz", "instructions": "", "due": soon, "limit": None, "out_of": 1000}
    id = teacher.call("assignments/post", course_id=course, details=details)
    time.sleep(5)
    return details, {"course_id": course, "id": id}


def mark_everyone(teacher, course, student):
    """Everyone misses a quiz, and gets the longest allowed comment."""
    details, quiz = miss_quiz(teacher, course)
    entry = {"points": 999.99, "comment": "🍂" * 10_000}
    for row in teacher.call("roster/list", course_id=course):
        teacher.call("marking/save", **quiz, student_id=row["id"], seen={}, entry=entry)

    started = time.monotonic()
    figures = teacher.call("returning/figures", **quiz)
    assert figures["going_back"] == STUDENTS, figures
    teacher.call("returning/give_back", **quiz, seen=figures)
    totals = [row["total"] for row in teacher.call("roster/list", course_id=course)]
    assert totals == [{"points": 999.99, "out_of": 1000}] * STUDENTS
    rows = teacher.call("progress/all_pieces", course_id=course)
    assert [row["state"] for row in rows].count("returned") == STUDENTS
    assert student.call("my_work/get", **quiz)["comment"] == entry["comment"]
    assert teacher.post("assignments/try_out_of", **quiz, out_of=999)[0] == 400
    teacher.call("assignments/delete", **quiz, seen=details)
    print(f"Returning, listing and deleting the marks took {time.monotonic() - started:.2f} s.")


def give_zeros(teacher, course, students):
    """Everyone takes the longest allowed name and misses a quiz. Four screens give them 0 at once."""
    longest = "🍂" * 100
    for student in students:
        name = student.call("account/me")["name"]
        student.call("account/rename", change={"was": name, "now": longest})
    _, quiz = miss_quiz(teacher, course)

    started = time.monotonic()
    recipients = teacher.call("zeros/recipients", **quiz)
    assert [row["name"] for row in recipients] == [longest] * STUDENTS
    seen = [row["id"] for row in recipients]
    with ThreadPoolExecutor(4) as screens:
        replies = list(screens.map(lambda _: teacher.post("zeros/give", **quiz, seen=seen), range(4)))
    refusals = [reply["code"] for status, reply in replies if status != 200]
    assert refusals == ["changed_elsewhere"] * 3, replies
    print(f"Naming the students and giving them 0 took {time.monotonic() - started:.2f} s.")

    totals = [row["total"] for row in teacher.call("roster/list", course_id=course)]
    assert totals == [{"points": 0, "out_of": 1000}] * STUDENTS
    assert teacher.call("zeros/recipients", **quiz) == []


serve(run_term)
