// What a teacher's screens show of the class.
import test_tabs { css }
import server/scenarios { TestClient }
import ./account { signed_in }
import ./classroom { Classroom, friday, poetry, rename, wait_until }
import ./main { play }
import ./marking
import ./people { invited }
import ./roster
import ./courses
import ./screens { open_list, spreadsheet }

with scenarios

// It's 30 hours after the ode was due. Ann has handed it in and Di has missed it, while Bo has
// until Monday and Cy until Sunday. Ed has been removed. Returns the course, the ode's id and Ann.
fn busy_weekend() -> (Classroom, Text, TestClient) {
  course = poetry()
  ode = course.post("Ode")
  ann = course.enroll("Ann")
  course.reserve(ann, ode, 4)
  for (name, days) in [("Bo", 3), ("Cy", 2), ("Di", 1), ("Ed", 5)] {
    course.reserve(course.enroll(name), ode, days)
  }

  course.set_removed("Ed", true)
  wait_until(friday + 30h + 1s)
  course.hand_in(ann, ode)
  (course, ode, ann)
}

test "the teacher sees when each remaining piece is now due, soonest first" with test_tabs {
  play(() => {
    (course, _, _) = busy_weekend()
    desk = course.teacher.open_tab("/teaching/{course.id}")
    expect desk.is_visible("Spring 2027 · 4 students · 5 late days each")
    expect desk.is_visible("Due Fri, Mar 5, 5:00 PM · the last is now due Mon, Mar 8, 5:00 PM")
    expect desk.is_visible("1 of 4 handed in, 1 missed")
    expect desk.attribute(css(".bar"), "viewBox") == "0 0 4 1"
    expect desk.count(css(".handed-in[width='1'], .missed[x='3'][width='1']")) == 2

    desk.click("Still due")
    expect desk.texts(css("td b")) == ["Cy", "Sun, Mar 7, 5:00 PM", "Bo", "Mon, Mar 8, 5:00 PM"]
    expect desk.texts(css("td .badge")) == ["2 days reserved", "3 days reserved"]
  })
}

test "an assignment's report has its totals, and each student's days" with test_tabs {
  play(() => {
    (course, ode, _) = busy_weekend()
    desk = open_list(course, ode)
    expect desk.texts(css("dd")) == ["1", "2", "1", "Mon, Mar 8", "5:00 PM"]
    expect desk.texts(css("td .status")) == ["Handed in", "Still due", "Still due", "Missed"]
    expect desk.is_visible("Sat, Mar 6, 11:00 PM")
    expect desk.texts(css("td .badge"))
      == ["2 days spent", "2 came back", "3 days reserved", "2 days reserved", "1 day spent"]
  })
}

test "the teacher sees the days that each student has left, reserved and spent" with test_tabs {
  play(() => {
    (course, _, _) = busy_weekend()
    desk = course.teacher.open_tab("/teaching/{course.id}/students")
    expect desk.texts(css("td b")) == ["Ann", "Bo", "Cy", "Di", "Ed"]
    expect desk.texts(css("td:nth-child(3)")) == ["3", "2", "3", "4", "0"]
    expect desk.texts(css("td:nth-child(4)")) == ["0", "3", "2", "0", "5"]
    expect desk.texts(css("td:nth-child(5)")) == ["2", "0", "0", "1", "0"]
  })
}

test "a student, another teacher and the admin see none of the class" {
  play(() => {
    (course, ode, ann) = busy_weekend()
    reading = Server.marking.get(course.id, ode, course.id_of("Ann"))
    asking = Server.assignments.move_warning(course.id, ode, friday + 90h)
    for outsider in [ann, course.enroll("Flo"), invited("Tom", :teacher).0, signed_in("admin")] {
      expect outsider.send(Server.progress.summaries(course.id)) fails e and e.kind is :not_found
      expect outsider.send(Server.progress.still_due(course.id)) fails e and e.kind is :not_found
      expect outsider.send(Server.progress.report(course.id, ode)) fails e and e.kind is :not_found
      expect outsider.send(Server.progress.all_pieces(course.id)) fails e and e.kind is :not_found
      expect outsider.send(asking) fails e and e.kind is :not_found
      expect outsider.send(reading) fails e and e.kind is :not_found
      expect outsider.send(Server.roster.list(course.id)) fails e and e.kind is :not_found
    }
  })
}

test "the teacher reads through the work, in order of name" with test_tabs {
  play(() => {
    course = poetry()
    ode = course.post("Ode")
    course.hand_in(course.enroll("Cy"), ode, "<b>Season</b> of mists")
    _ = course.enroll("Bo")
    course.hand_in(course.enroll("Ann"), ode, "O wild west wind")
    desk = open_list(course, ode)
    expect not desk.is_visible("Read Bo's work")
    desk.click("Read Ann's work")
    expect desk.texts(css("h1, article")) == ["Ann", "O wild west wind"]
    desk.click("Next")
    expect desk.texts(css("h1, article")) == ["Cy", "<b>Season</b> of mists"]
    expect desk.is_visible("2 of 2") and not desk.is_visible("Next")
  })
}

test "someone who is no longer a teacher can't open their course" {
  play(() => {
    (course, admin) = (poetry(), signed_in("admin"))
    admin.send(Server.people.set_role(people.id_of(admin, "Tess"), :student))
    tess = signed_in("tess")
    expect tess.send(Server.courses.list()).is_empty()
    expect tess.send(Server.roster.list(course.id)) fails e and e.kind is :not_found
  })
}

test "a course carries on while its teacher is a student, and she sees that afterward"
    with test_tabs {
  play(() => {
    (course, admin) = (poetry(), signed_in("admin"))
    (ann, _, ode) = (course.enroll("Ann"), course.enroll("Bo"), course.post("Ode", out_of: 20))
    tess_id = people.id_of(admin, "Tess")
    admin.send(Server.people.set_role(tess_id, :student))
    course.reserve(ann, ode, 2)
    wait_until(friday + 1h)
    course.hand_in(ann, ode)
    expect course.balance(ann) == (4, 0, 1)

    admin.send(Server.people.set_role(tess_id, :teacher))
    desk = open_list(course, ode)
    expect desk.texts(css("td :is(.person b, .status, .badge)"))
      == ["Ann", "Handed in", "1 day spent", "1 came back", "Bo", "Missed"]
  })
}

test "the spreadsheet has a row for each student's piece" with test_tabs {
  play(() => {
    (course, _, _) = busy_weekend()
    desk = course.teacher.open_tab("/teaching/{course.id}/students")
    desk.click("Spreadsheet")
    unquoted = desk.downloads()[0].text().replace(`"`, "")
    expect unquoted.lines() == [
      "Student,Email,Assignment,Status,Deadline,Handed in,Late days,Mark,Out of",
      "Ann,ann@example.com,Ode,Handed in,Mar 7, 2027, 5:00 PM,Mar 6, 2027, 11:00 PM,2,,100",
      "Bo,bo@example.com,Ode,Still due,Mar 8, 2027, 5:00 PM,,3,,100",
      "Cy,cy@example.com,Ode,Still due,Mar 7, 2027, 5:00 PM,,2,,100",
      "Di,di@example.com,Ode,Missed,Mar 6, 2027, 5:00 PM,,1,,100",
    ]
  })
}

test "the spreadsheet keeps a name from running as a formula, and adds nothing to Hebrew"
    with test_tabs {
  play(() => {
    course = poetry()
    _ = course.post("Ode", out_of: 20)
    for (account, name) in [("Ann", "=1+1"), ("Bo", "דוד")] { rename(course.enroll(account), name) }
    expect spreadsheet(course).map(row => Text(row.cut(',').0)) == ["'=1+1", "דוד"]
  })
}
