// What a teacher is asked, and a student is told, when the class's deadline moves.
import test_tabs { BrowserTab, css }
import server/scenarios { TestClient, kill, start }
import ./classroom { Classroom, friday, ode_handed_in, poetry, wait_until }
import ./main { play }
import ./progress
import ./screens { open_edit_form, open_list, question }

with scenarios

fn save_deadline(desk: BrowserTab, due: Moment) {
  desk.type("Deadline", "{due}".first_bytes(16))
  desk.click("Save changes")
}

// Expects the same on the first screen, the course's and the assignment's.
fn expect_notice(course: Classroom, student: TestClient, id: Str, from: Str?) {
  tab = student.open_tab("/account")
  for address in ["/", "/courses/{course.id}", "/courses/{course.id}/{id}"] {
    tab.visit(address)
    expect tab.screen().contains("moved earlier") == (from is not none)
    if from is some(date) {
      expect tab.is_visible("The class's deadline was moved earlier, from {date}")
    }
  }

  tab.close()
}

test "bringing a deadline forward asks the teacher, and tells those who are still writing"
    with test_tabs {
  play(() => {
    course = poetry()
    [ann, bo, cy, di] =
      ["Ann", "Bo", "Cy", "Di"].map(name => course.enroll(name)) else panic("there are four")
    ode = course.post("Ode")
    for student in [ann, bo] { course.reserve(student, ode, 2) }
    course.hand_in(bo, ode)
    course.reserve(cy, ode, 1)
    course.set_removed("Cy", true)

    desk = open_edit_form(course, ode)
    save_deadline(desk, friday - 48h)
    expect question(desk) == [
      "Move the deadline 2 days earlier?",
      "It would move from Fri, Mar 5, 5:00 PM to Wed, Mar 3, 5:00 PM. 1 student has days reserved for it. No mail is sent, so you should tell the class.",
    ]
    desk.click("Don't move it")
    expect course.piece(ann, ode).class_due == friday
    expect desk.value("Deadline") == "2027-03-03T17:00"

    desk.click("Save changes")
    desk.click("Move it")
    expect course.piece(ann, ode).standing.deadline == friday
    for student in [ann, di] { expect_notice(course, student, ode, "Fri, Mar 5, 5:00 PM") }
    expect_notice(course, bo, ode, none)
    expect bo.open_tab("/courses/{course.id}/{ode}")
      .is_visible("You can revise this until Wed, Mar 3, 5:00 PM, at no cost.")
  })
}

test "an earlier deadline's notice outlasts edits and a restart, until the deadline is back"
    with test_tabs {
  play(() => {
    course = poetry()
    (ann, ode) = (course.enroll("Ann"), course.post("Ode"))
    course.move(ode, friday - 48h)
    desk = open_edit_form(course, ode)
    save_deadline(desk, friday - 24h)
    desk.click("Edit")
    desk.type("Title", "Ode to autumn")
    desk.click("Save changes")
    expect desk.texts(css("hgroup :is(h1, p)"))
      == ["Ode to autumn", "Due Thu, Mar 4, 5:00 PM", "Out of 100"]
    desk.close()

    kill()
    start([])
    expect_notice(course, ann, ode, "Fri, Mar 5, 5:00 PM")
    save_deadline(open_edit_form(course, ode), friday)
    expect_notice(course, ann, ode, none)
  })
}

test "cutting one student's granted time needs neither question nor notice" with test_tabs {
  play(() => {
    course = poetry()
    (ann, ode) = (course.enroll("Ann"), course.post("Ode"))
    course.give_time("Ann", ode, friday + 72h)
    desk = open_list(course, ode)
    desk.click("Give Ann more time")
    desk.type("New deadline", "2027-03-05T21:00")
    desk.click("Save deadline")
    expect course.piece(ann, ode).standing.deadline == friday + 4h
    expect_notice(course, ann, ode, none)
  })
}

test "an edit that can't be saved is refused at its field, with no question" with test_tabs {
  play(() => {
    course = poetry()
    desk = open_edit_form(course, course.post("Ode"))
    save_deadline(desk, friday - 168h)
    expect desk.texts(css(".field-error")) == ["That time has already passed."]
    expect question(desk).is_empty()

    desk.type("Title", " ")
    save_deadline(desk, friday - 48h)
    expect desk.texts(css(".field-error")) == ["Enter up to 100 characters."]
    expect question(desk).is_empty()
  })
}

test "an edit is refused for its deadline first, and then for cutting below a mark" with test_tabs {
  play(() => {
    (course, ode, ann) = ode_handed_in()
    course.mark("Ann", ode, 17.5)
    desk = open_edit_form(course, ode)
    desk.type("Out of", "17")
    for (due, refusal) in [
      (friday - 168h, "That time has already passed."),
      (friday + 72h, "A mark of 17.5 has been saved or returned, so it can't be less."),
    ] {
      save_deadline(desk, due)
      expect desk.texts(css(".field-error, .form-error, dialog")) == [refusal]
    }

    desk.type("Out of", "18")
    desk.click("Save changes")
    piece = course.piece(ann, ode)
    expect question(desk).is_empty() and (piece.class_due, piece.out_of) == (friday + 72h, 18)
  })
}

test "the question before a deadline moves is asked again if its figures change" with test_tabs {
  play(() => {
    course = poetry()
    (ann, ode) = (course.enroll("Ann"), course.post("Ode"))
    desk = open_edit_form(course, ode)
    save_deadline(desk, friday - 25h - 10m)
    expect question(desk)[0] == "Move the deadline 1 day, 1 hour, and 10 minutes earlier?"
    expect question(desk)[1].contains("0 students have days reserved")

    course.reserve(ann, ode, 2)
    desk.click("Move it")
    expect question(desk)[1].contains("1 student has days reserved")
    expect course.piece(ann, ode).class_due == friday
    desk.click("Move it")
    expect desk.is_visible("Due Thu, Mar 4, 3:50 PM")
  })
}

test "agreeing to move a deadline doesn't undo a move that another screen made meanwhile"
    with test_tabs {
  play(() => {
    course = poetry()
    (ann, ode) = (course.enroll("Ann"), course.post("Ode"))
    desk = open_edit_form(course, ode)
    save_deadline(desk, friday - 24h)
    course.move(ode, friday - 48h)
    desk.click("Move it")
    expect course.piece(ann, ode).class_due == friday - 48h
    expect desk.value("Deadline") == "2027-03-04T17:00"
  })
}

table Choice  | from_friday: Duration | written: Str {
  wednesday   | -48h                  | "Wed, Mar 3, 5:00 PM"
  just_before | -1m                   | "Fri, Mar 5, 4:59 PM"
  as_posted   | 0s                    | "Fri, Mar 5, 5:00 PM"
  sunday      | 48h                   | "Sun, Mar 7, 5:00 PM"
}

type Choices = List<Choice> where 3 <= it.size <= 6

test "however a deadline moves, each cut is asked about, and students see the latest that it had" (
  choices: Choices,
  has_more_time: Bool,
) with test_tabs {
  set_time_limit(5m)
  play(() => {
    course = poetry()
    (ann, ode) = (course.enroll("Ann"), course.post("Ode"))
    if has_more_time { course.give_time("Ann", ode, friday + 90h) }

    var history: List<Choice> = [:as_posted]
    for choice in choices {
      (desk, due) = (open_edit_form(course, ode), friday + choice.from_friday)
      is_cut = due < course.piece(ann, ode).class_due
      save_deadline(desk, due)
      expect question(desk).is_empty() != is_cut
      if is_cut { desk.click("Move it") }
      desk.close()
      expect course.piece(ann, ode).class_due == due

      history.push(choice)
      latest = history.max_by(it => it.from_friday)
      expect_notice(course, ann, ode, if latest == choice { none } else { latest?.written })
    }
  })
}

test "postponing a deadline that has passed asks first, and says what it would do" with test_tabs {
  play(() => {
    course = poetry()
    (ann, bo, cy, ode) =
      (course.enroll("Ann"), course.enroll("Bo"), course.enroll("Cy"), course.post("Ode"))
    course.reserve(ann, ode, 3)
    course.reserve(cy, ode, 1)
    wait_until(friday + 49h)
    course.hand_in(ann, ode)
    wait_until(friday + 50h)

    desk = open_edit_form(course, ode)
    save_deadline(desk, friday + 24h * 31)
    expect question(desk) == [
      "Move the deadline 31 days later?",
      "It would move from Fri, Mar 5, 5:00 PM to Mon, Apr 5, 5:00 PM. 3 days come back from late hand-ins, and 2 missed pieces open again. The days can't be taken back.",
    ]
    desk.click("Don't move it")
    expect course.balance(ann) == (2, 0, 3) and desk.value("Deadline") == "2027-04-05T17:00"

    save_deadline(desk, friday + 27h)
    expect question(desk) == [
      "Move the deadline 1 day and 3 hours later?",
      "It would move from Fri, Mar 5, 5:00 PM to Sat, Mar 6, 8:00 PM. 2 days come back from late hand-ins, and 1 missed piece opens again. The days can't be taken back.",
    ]
    desk.click("Move it")
    expect course.balance(ann) == (4, 0, 1)
    expect course.piece(ann, ode).standing.deadline == friday + 72h
    expect course.piece(cy, ode).standing.deadline == friday + 51h
    expect desk.texts(css("td .status")) == ["Handed in", "Missed", "Still due"]
  })
}

type Few = Int where 0 <= it <= 3

// Someone who hands in does so an hour before their own deadline, if the scene gets that far.
data Pupil { reserved: Few, hands_in: Bool, has_more_time: Bool, is_removed: Bool }

// Plays the ode until `now`, and returns the course and the ode's id.
fn play_class(pupils: [Pupil], now: Moment) -> (Classroom, Text) {
  course = poetry()
  ode = course.post("Ode")
  var hand_ins = List<(Moment, TestClient)>()
  for number, pupil in pupils {
    student = course.enroll("pupil{number}")
    course.reserve(student, ode, pupil.reserved)
    if pupil.has_more_time { course.give_time("pupil{number}", ode, friday + 12h) }

    at = course.piece(student, ode).standing.deadline - 1h
    if pupil.hands_in and at < now { hand_ins.push((at + 1s * number, student)) }
  }

  for (at, student) in hand_ins.sorted_by(it => it.0) {
    wait_until(at)
    course.hand_in(student, ode)
  }

  for number, pupil in pupils { course.set_removed("pupil{number}", pupil.is_removed) }

  wait_until(now)
  (course, ode)
}

// Postpones the ode through the form, and compares its question with what then happens.
fn expect_foretold(pupils: [Pupil], now: Moment, new_due: Moment) {
  (course, ode) = play_class(pupils, now)
  reporting = Server.progress.report(course.id, ode)
  (before, desk) = (course.teacher.send(reporting), open_edit_form(course, ode))
  save_deadline(desk, new_due)
  asked = question(desk)
  expect asked.is_empty() == (now < friday)
  if not asked.is_empty() {
    expect course.teacher.send(reporting) == before
    desk.click("Move it")
  }

  after = course.teacher.send(reporting)
  expect after.summary.details.due == new_due
  refunded =
    before.pieces.sum(it => it.piece.standing.days) - after.pieces.sum(it => it.piece.standing.days)
  reopened = before.summary.missed - after.summary.missed
  if asked.last() is some(detail) {
    expect detail.contains(". {refunded} day") and detail.contains(" {reopened} missed piece")
  } else {
    expect refunded == 0 and reopened == 0
  }
}

test "whatever the class has done, no day comes back and no piece opens again unasked" (
  pupils: [Pupil; 4],
  days_gone: Few,
  extra_days: Few,
) with test_tabs {
  set_time_limit(5m)
  play(
    () => expect_foretold(
      pupils,
      friday - 10m + 24h * days_gone,
      friday + 23h + 30m + 24h * extra_days,
    )
  )
}

test "a removed student's refund and missed piece aren't counted" with test_tabs {
  late = Pupil { reserved: 1, hands_in: true, has_more_time: false, is_removed: true }
  play(() => expect_foretold([late, Pupil { ..late, hands_in: false }], friday + 30h, friday + 48h))
}
