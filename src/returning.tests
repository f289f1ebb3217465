import tasks
import test_tabs { BrowserTab, css }
import server/scenarios { TestClient, checkpoint, kill, start, wait }
import ./account { signed_in }
import ./classroom { Classroom, friday, ode_handed_in, poetry, saturday, wait_until }
import ./main { play }
import ./my_courses
import ./people { invited }
import ./screens {
  listed_marks, mark_shown, open_list, open_piece, question, save_typed, spreadsheet_marks,
  total_shown,
}

with scenarios

test "a mark is held back until its student's deadline, and never goes by itself" with test_tabs {
  play(() => {
    (course, ode, _) = ode_handed_in()
    course.mark("Ann", ode, 16)
    wait_until(friday - 1m)
    (desk, since) = (open_list(course, ode), checkpoint())
    desk.click("Return marks")
    expect question(desk) == [
      "There's nothing to return",
      "0 marks go back, and 1 is held back for a deadline that hasn't passed. 0 hand-ins need marking. 1 student can still hand in or revise, the last until Fri, Mar 5, 5:00 PM.",
    ]
    desk.click("Close")

    wait(2m)
    expect listed_marks(desk) == ["16 / 20", "Marked"]
    for label in ["Return marks", "Return now"] { desk.click(label) }
    expect listed_marks(desk) == ["16 / 20", "Returned"]

    for (comment, state) in [("Good", "Marked"), ("", "Returned")] {
      course.mark("Ann", ode, 16, comment)
      wait(10s)
      expect listed_marks(desk) == ["16 / 20", state]
    }

    expect since.outgoing_calls("MAIL").is_empty()
  })
}

test "the question before marks are returned is asked again if its figures change" with test_tabs {
  play(() => {
    (course, ode, _) = ode_handed_in()
    bo = course.enroll("Bo")
    course.reserve(bo, ode, 1)
    wait_until(saturday)
    course.mark("Ann", ode, 16)
    desk = open_list(course, ode)
    desk.click("Return marks")
    expect question(desk)[1].contains("the last until Sat, Mar 6, 5:00 PM")

    course.reserve(bo, ode, 2)
    desk.click("Return now")
    expect question(desk)[1].contains("the last until Sun, Mar 7, 5:00 PM")
    expect course.returned("Ann", ode) is none
    desk.click("Return now")
    expect question(desk).is_empty() and course.returned("Ann", ode) == 16
  })
}

test "a return that races more time goes first, or not at all" {
  play(() => {
    (course, ode, _) = ode_handed_in()
    wait_until(saturday)
    course.mark("Ann", ode, 16)
    racing = [
      course.teacher.new_call(course.giving_back(ode)),
      course.teacher.new_call(course.giving_time("Ann", ode, friday + 90h)),
    ]

    simulate(only: [], () => {
      accepted = tasks.map_index(2, i => racing[i].send().status() == 200)
      expect accepted[1] and (course.returned("Ann", ode) is not none) == accepted[0]
      expect course.figures(ode) == (0, if accepted[0] { 0 } else { 1 }, 0, 1)
    })
  })
}

test "students, another teacher and the admin can't return a mark, or get the figures" {
  play(() => {
    (course, ode, ann) = ode_handed_in()
    wait_until(saturday)
    course.mark("Ann", ode, 12)
    bo = course.enroll("Bo")
    course.set_removed("Bo", true)
    for outsider in [ann, bo, invited("Tom", :teacher).0, signed_in("admin")] {
      expect outsider.send(course.giving_back(ode)) fails e and e.kind is :not_found
      expect outsider.send(Server.returning.figures(course.id, ode)) fails e
        and e.kind is :not_found
    }
  })
}

fn screens(course: Classroom, student: TestClient, id: Str) -> List<Text> {
  ["/", "/courses/{course.id}", "/courses/{course.id}/{id}"].map(address => {
    tab = student.open_tab(address)
    screen = tab.screen()
    tab.close()
    screen
  })
}

test "a class is marked on Friday, and each student gets their mark after their deadline"
    with test_tabs {
  set_time_limit(2m)
  play(() => {
    (course, ode, ann) = ode_handed_in()
    [bo, cy, di, ed] =
      ["Bo", "Cy", "Di", "Ed"].map(name => course.enroll(name)) else panic("there are four")
    for student in [bo, di] { course.hand_in(student, ode) }
    course.reserve(cy, ode, 2)
    course.reserve(ed, ode, 3)
    wait_until(friday + 30m)
    course.hand_in(cy, ode)
    wait_until(friday + 3h)

    (unmarked, desk) = (screens(course, ann, ode), open_piece(course, "Bo", ode))
    save_typed(desk, "12", button: "Save and next")
    expect desk.texts(css("h1")) == ["Cy"]
    save_typed(desk, "15")
    course.mark("Ann", ode, 17.5, "Fine ending")
    desk.click("Ode")
    expect not desk.is_visible("Mark Ed's piece")
    expect course.mark("Ed", ode, 0) fails e and e.kind is :invalid
    expect screens(course, ann, ode) == unmarked

    desk.click("Return marks")
    expect question(desk) == [
      "Return 2 marks?",
      "2 marks go back, and 1 is held back for a deadline that hasn't passed. 1 hand-in needs marking. 2 students can still hand in or revise, the last until Mon, Mar 8, 5:00 PM. No mail is sent.",
    ]
    desk.click("Not yet")
    for student in [ann, bo, cy] { expect mark_shown(course, student, ode).is_empty() }

    for label in ["Return marks", "Return now"] { desk.click(label) }
    desk.close()
    expect mark_shown(course, ann, ode) == ["17.5 / 20", "Fine ending"]
    expect mark_shown(course, bo, ode) == ["12 / 20"]

    wait_until(saturday + 24h)
    expect mark_shown(course, cy, ode).is_empty() and course.figures(ode) == (1, 0, 1, 1)
    course.return_marks(ode)
    expect mark_shown(course, cy, ode) == ["15 / 20"]
  })
}

test "an outdated mark isn't returned until it's saved again" with test_tabs {
  play(() => {
    (course, ode, ann) = ode_handed_in()
    course.mark("Ann", ode, 14)
    for text in ["Fog", "Mists"] { course.revise(ann, ode, text) }
    wait_until(saturday)
    expect course.figures(ode) == (0, 0, 1, 0)
    course.return_marks(ode)
    expect mark_shown(course, ann, ode).is_empty()

    desk = open_piece(course, "Ann", ode)
    for label in ["Save and next", "Return marks", "Return now"] { desk.click(label) }
    expect listed_marks(desk) == ["14 / 20", "Returned"]
    expect mark_shown(course, ann, ode) == ["14 / 20"]
  })
}

test "a comment is shown just as it was typed" with test_tabs {
  play(() => {
    (course, ode, ann) = ode_handed_in()
    wait_until(saturday)
    desk = open_piece(course, "Ann", ode)
    desk.paste("Comment", "Be <b>bold</b>\n  & brief")
    save_typed(desk, "20")
    course.return_marks(ode)
    expect course.piece(ann, ode).comment == "Be <b>bold</b>\n  & brief"
    expect mark_shown(course, ann, ode) == ["20 / 20", "Be <b>bold</b> & brief"]
  })
}

test "a removed student's mark is kept, and waits for a return after they're let back in"
    with test_tabs {
  play(() => {
    (course, ode, ann) = ode_handed_in()
    bo = course.enroll("Bo")
    course.hand_in(bo, ode)
    wait_until(saturday)
    course.mark("Ann", ode, 10)
    course.mark("Bo", ode, 19)
    course.set_removed("Bo", true)
    expect course.set_out_of(ode, 15) fails e and e.field == "out_of"
    expect course.figures(ode) == (1, 0, 0, 0)
    course.return_marks(ode)
    course.set_removed("Bo", false)
    expect mark_shown(course, ann, ode) == ["10 / 20"] and mark_shown(course, bo, ode).is_empty()

    course.return_marks(ode)
    expect mark_shown(course, bo, ode) == ["19 / 20"]
    course.set_removed("Bo", true)
    expect bo.send(Server.my_courses.list()).is_empty()
    expect bo.send(Server.my_courses.get(course.id)) fails e and e.kind is :forbidden
    expect course.piece(bo, ode) fails e and e.kind is :forbidden
  })
}

test "a returned mark stays after a revision, labeled, and no longer counts" with test_tabs {
  set_time_limit(2m)
  play(() => {
    (course, ode, ann) = ode_handed_in()
    tuesday = friday + 96h
    wait_until(saturday)
    course.mark("Ann", ode, 9, "Try again")
    course.return_marks(ode)
    course.give_time("Ann", ode, tuesday)
    expect total_shown(course, ann, "Ann") == "9 / 20" and course.balance(ann) == (5, 0, 0)

    wait(24h)
    course.revise(ann, ode, "Fog")
    expect mark_shown(course, ann, ode)
      == ["9 / 20", "Marked before your latest hand-in", "Try again"]
    expect total_shown(course, ann, "Ann") == "" and spreadsheet_marks(course) == [",20"]

    wait(24h)
    before = screens(course, ann, ode)
    desk = open_piece(course, "Ann", ode)
    outdated = "9 / 20, marked before the latest hand-in"
    expect desk.is_visible("Saved: {outdated}")
    desk.type("Comment", "")
    save_typed(desk, "16")
    expect desk.texts(css(".saved p")) == ["Saved: 16 / 20", "Last returned: {outdated}"]
    desk.close()
    expect screens(course, ann, ode) == before and course.balance(ann) == (5, 0, 0)

    wait_until(tuesday - 1m)
    expect course.figures(ode) == (0, 1, 0, 1)
    wait(2m)
    course.return_marks(ode)
    expect mark_shown(course, ann, ode) == ["16 / 20"] and course.balance(ann) == (5, 0, 0)
  })
}

test "a missed piece's mark counts until work comes in" with test_tabs {
  set_time_limit(2m)
  play(() => {
    course = poetry()
    (bo, cy, ode) = (course.enroll("Bo"), course.enroll("Cy"), course.post("Ode", out_of: 20))
    course.reserve(bo, ode, 1)
    wait_until(saturday + 24h)
    course.mark("Bo", ode, 0)
    expect course.figures(ode) == (1, 0, 0, 0)
    course.return_marks(ode)
    expect total_shown(course, bo, "Bo") == "0 / 20" and total_shown(course, cy, "Cy") == ""

    course.give_time("Bo", ode, friday + 72h)
    expect course.piece(bo, ode).standing.deadline == friday + 96h
    expect total_shown(course, bo, "Bo") == "0 / 20" and mark_shown(course, bo, ode) == ["0 / 20"]

    wait_until(saturday + 48h)
    course.hand_in(bo, ode)
    expect mark_shown(course, bo, ode) == ["0 / 20", "Marked before your latest hand-in"]
    expect total_shown(course, bo, "Bo") == "" and course.balance(bo) == (5, 0, 0)
  })
}

test "a total follows what's returned, and what that's out of" with test_tabs {
  set_time_limit(2m)
  play(() => {
    (course, ode, ann) = ode_handed_in()
    haiku = course.post("Haiku", out_of: 10)
    course.hand_in(ann, haiku)
    wait_until(saturday)
    course.mark("Ann", ode, 17.5)
    course.mark("Ann", haiku, 8.25)
    for id in [ode, haiku] { course.return_marks(id) }
    expect total_shown(course, ann, "Ann") == "25.75 / 30"

    course.mark("Ann", ode, 15)
    kill()
    start([])
    expect listed_marks(open_list(course, ode)) == ["15 / 20", "Marked"]
    expect mark_shown(course, ann, ode) == ["17.5 / 20"]
    expect spreadsheet_marks(course) == ["17.5,20", "8.25,10"]

    expect course.set_out_of(ode, 17) fails e and e.field == "out_of"
    course.set_out_of(ode, 18)
    expect total_shown(course, ann, "Ann") == "25.75 / 28"
    course.return_marks(ode)
    expect total_shown(course, ann, "Ann") == "23.25 / 28"
    course.teacher.send(course.clearing("Ann", haiku))
    expect total_shown(course, ann, "Ann") == "15 / 18"
      and mark_shown(course, ann, haiku).is_empty()
  })
}
