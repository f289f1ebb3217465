#!/usr/bin/env python3
"""Opens the data in before_marks/, which the last release without marks saved.

The admin teaches Poetry there. Ann has handed in its ode, and Bo hasn't.
"""
import shutil
from pathlib import Path

from served import in_days, serve, signed_in


def mark_old_work():
    teacher, ann = signed_in("admin"), signed_in("ann")
    [course] = teacher.call("courses/list")
    [summary] = teacher.call("progress/summaries", course_id=course["id"])
    details, ode = summary["details"], {"course_id": course["id"], "id": summary["id"]}
    assert details["out_of"] == 100, details
    rows = {row["piece"]["name"]: row for row in teacher.call("progress/report", **ode)["pieces"]}
    assert rows["Ann"]["state"] == "not_marked" and rows["Ann"]["needs_marking"], rows

    anns = {**ode, "student_id": rows["Ann"]["piece"]["student_id"]}
    paper = teacher.call("marking/get", **anns)
    assert paper["text"] == "Mists"
    teacher.call("marking/save", **anns, seen=paper["basis"], entry={"points": 100})
    assert teacher.call("returning/figures", **ode)["to_mark"] == 0

    # That hand-in was saved with no version, and revising it still outdates its mark.
    moved = {"was": details, "now": {**details, "due": in_days(7)}}
    teacher.call("assignments/update", **ode, change=moved)
    ann.call("my_work/revise", **ode, change={"was": "Mists", "now": "Fog"})
    assert teacher.call("returning/figures", **ode)["to_mark"] == 1


shutil.copytree(Path(__file__).parent / "before_marks", "data")
serve(mark_old_work)
