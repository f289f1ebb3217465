import test_tabs { css, open_blank_tab }
import server/scenarios { TestClient }
import ./account { sign_in_by_form }
import ./classroom { Classroom, friday, poetry, wait_until }
import ./main { play }
import ./people { invited }
import ./progress
import ./screens { open_list }

with scenarios

test "a teacher posts in their own time zone, and the list is in order of deadline" with test_tabs {
  play(() => {
    course = poetry()
    _ = course.post("Ode", due: friday + day * 7)
    desk = open_blank_tab()
    desk.set_time_zone("America/New_York")
    desk.visit("/teaching/{course.id}")
    sign_in_by_form(desk, "tess", "a-password")
    desk.click("New assignment")
    desk.type("Title", "Sonnet")
    desk.type("Deadline", "2027-02-05T12:00")
    desk.click("Post assignment")
    expect desk.is_visible("That time has already passed.")

    desk.type("Deadline", "2027-03-05T12:00")
    desk.click("Post assignment")
    expect desk.texts(css(".assignment h3")) == ["Sonnet", "Ode"]
    expect desk.is_visible("Due Fri, Mar 5, 12:00 PM")
    expect course.teacher.send(Server.progress.summaries(course.id))[0].details.due == friday
  })
}

test "a deadline in a mistyped year is refused" {
  play(() => {
    expect poetry().post("Ode", due: friday + day * 16_000) fails e
      and e.message == "That's over two years away. Check the year."
  })
}

test "neither a student nor another teacher can post, edit or delete" {
  play(() => {
    course = poetry()
    (ode, details) = (course.post("Ode"), Details { title: "Ode", due: friday })
    posting = Server.assignments.post(course.id, details)
    editing = Server.assignments.update(course.id, ode, Edit.of(details, details))
    deleting = Server.assignments.delete(course.id, ode, Seen.of(details))
    for outsider in [course.enroll("Ann"), invited("Tom", :teacher).0] {
      expect outsider.send(posting) fails e and e.kind is :not_found
      expect outsider.send(editing) fails e and e.kind is :not_found
      expect outsider.send(deleting) fails e and e.kind is :not_found
    }
  })
}

test "postponing refunds the days that it makes needless, and reserved days move with it"
    with test_tabs {
  play(() => {
    course = poetry()
    (ann, bo, ode) = (course.enroll("Ann"), course.enroll("Bo"), course.post("Ode"))
    course.reserve(ann, ode, 3)
    course.reserve(bo, ode, 4)
    wait_until(friday + 50h)
    course.hand_in(ann, ode)
    expect course.balance(ann) == (2, 0, 3)

    desk = open_list(course, ode)
    desk.click("Edit")
    desk.type("Deadline", "2027-03-06T23:00")
    desk.click("Save changes")
    desk.click("Move it")
    expect desk.is_visible("Due Sat, Mar 6, 11:00 PM")
    expect course.balance(ann) == (4, 0, 1)
    expect course.piece(bo, ode).standing.deadline == friday + 30h + 96h
  })
}

test "a deadline can be brought forward, but not into the past" {
  play(() => {
    course = poetry()
    (ann, ode) = (course.enroll("Ann"), course.post("Ode"))
    wait_until(friday - 24h)
    expect course.move(ode, friday - 25h) fails e and e.message == "That time has already passed."
    course.move(ode, friday - 1h)
    expect course.piece(ann, ode).standing.deadline == friday - 1h
  })
}

test "deleting an assignment returns its days, even to someone who is out of the course"
    with test_tabs {
  play(() => {
    course = poetry()
    (ann, ode) = (course.enroll("Ann"), course.post("Ode"))
    course.reserve(ann, ode, 3)
    course.reserve(ann, course.post("Haiku"), 1)
    course.set_removed("Ann", true)
    desk = open_list(course, ode)
    desk.click("Delete")
    desk.click("Delete assignment")
    expect desk.texts(css(".assignment h3")) == ["Haiku"]
    course.set_removed("Ann", false)
    expect course.balance(ann) == (4, 1, 0)
    expect course.hand_in(ann, ode) fails e
      and e.message == "That assignment is no longer in the course."
  })
}

test "work that comes in while the teacher is confirming stops the deletion" with test_tabs {
  play(() => {
    course = poetry()
    (ann, ode) = (course.enroll("Ann"), course.post("Ode"))
    desk = open_list(course, ode)
    desk.click("Delete")
    course.hand_in(ann, ode)
    desk.click("Delete assignment")
    expect desk.is_visible("Someone has handed this in, so it can't be deleted.")
    expect course.piece(ann, ode).work is not none
  })
}

test "more time reopens a missed piece for one student, at no cost" with test_tabs {
  play(() => {
    course = poetry()
    (ann, bo, ode) = (course.enroll("Ann"), course.enroll("Bo"), course.post("Ode"))
    course.reserve(ann, ode, 1)
    wait_until(friday + 50h)
    desk = open_list(course, ode)
    desk.click("Give Ann more time")
    desk.click("Save deadline")
    expect desk.is_visible("The class's deadline has passed, so choose a new one.")
    desk.type("New deadline", "2027-03-10T09:00")
    desk.click("Save deadline")
    expect desk.texts(css("td b")) == ["Ann", "Thu, Mar 11, 9:00 AM", "Bo"]
    expect desk.texts(css("td .badge")) == ["Given more time", "1 day reserved"]

    tab = ann.open_tab("/courses/{course.id}/{ode}")
    expect tab.texts(css(".choice b"))[..2] == ["Wed, Mar 10, 9:00 AM", "Thu, Mar 11, 9:00 AM"]
    expect tab.is_visible("Handing in now uses no late days, and you get 1 back.")
    course.hand_in(ann, ode)
    expect course.balance(ann) == (5, 0, 0)
    expect course.hand_in(bo, ode) fails e and e.message.starts_with("Your deadline has passed.")
  })
}

test "more time refunds a late hand-in, and only the teacher can give it" {
  play(() => {
    course = poetry()
    (ann, ode) = (course.enroll("Ann"), course.post("Ode"))
    expect course.give_time("Ann", ode, friday - 1h) fails e
      and e.message == "Choose a time after the class's deadline."
    course.reserve(ann, ode, 2)
    wait_until(friday + 30h)
    course.hand_in(ann, ode)
    expect ann.send(course.giving_time("Ann", ode, friday + 31h)) fails e and e.kind is :not_found
    course.give_time("Ann", ode, friday + 31h)
    expect course.balance(ann) == (5, 0, 0)
  })
}

test "an assignment is out of 100, or another whole number that its students see" with test_tabs {
  play(() => {
    course = poetry()
    desk = course.teacher.open_tab("/teaching/{course.id}/new")
    expect desk.value("Out of") == "100"
    desk.type("Title", "Ode")
    desk.type("Deadline", "2027-03-05T17:00")
    for refused in ["0", "7.5", "1001", ""] {
      desk.type("Out of", refused)
      desk.click("Post assignment")
      expect desk.attribute("Out of", "aria-invalid") == "true"
    }

    desk.type("Out of", "1000")
    desk.click("Post assignment")
    [ode] = course.teacher.send(Server.progress.summaries(course.id)) else panic("one was posted")
    expect course.enroll("Ann").open_tab("/courses/{course.id}/{ode.id}").is_visible("Out of 1000")
  })
}
