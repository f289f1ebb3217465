import tasks
import test_tabs { BrowserTab, css }
import server/scenarios { checkpoint, wait }
import ../share/points { Points }
import ./account { signed_in }
import ./assignments { MoreTime }
import ./classroom { Classroom, friday, poetry, wait_until }
import ./main { play }
import ./marking { listed_marks, ode_handed_in, open_list, open_piece, save_typed }
import ./people { invited }

with scenarios

const saturday = friday + 19h

fn question(desk: BrowserTab) -> List<Text> { desk.texts(css("dialog :is(h2, p)")) }

fn returned(course: Classroom, name: Str, id: Str) -> Points? {
  course.teacher.send(Server.marking.get(course.id, id, course.id_of(name))).returned
}

test "a mark is held back until its student's deadline, and never goes by itself" with test_tabs {
  play(() => {
    (course, ode, _) = ode_handed_in()
    course.mark("Ann", ode, 16)
    wait_until(friday - 1m)
    (desk, since) = (open_list(course, ode), checkpoint())
    desk.click("Return marks")
    expect question(desk) == [
      "There's nothing to return",
      "0 marks go back, and 1 is held back for a deadline that hasn't passed. 0 hand-ins need marking. 1 student can still hand in or revise, the last until Fri, Mar 5, 5:00 PM.",
    ]
    desk.click("Close")

    wait(2m)
    expect listed_marks(desk) == ["16 / 20", "Marked"]
    for label in ["Return marks", "Return now"] { desk.click(label) }
    expect listed_marks(desk) == ["16 / 20", "Returned"]

    for (comment, state) in [("Good", "Marked"), ("", "Returned")] {
      course.mark("Ann", ode, 16, comment)
      wait(10s)
      expect listed_marks(desk) == ["16 / 20", state]
    }

    expect since.outgoing_calls("MAIL").is_empty()
  })
}

test "the question is asked again if its figures change while it's open" with test_tabs {
  play(() => {
    (course, ode, _) = ode_handed_in()
    bo = course.enroll("Bo")
    course.reserve(bo, ode, 1)
    wait_until(saturday)
    course.mark("Ann", ode, 16)
    desk = open_list(course, ode)
    desk.click("Return marks")
    expect question(desk)[1].contains("the last until Sat, Mar 6, 5:00 PM")

    course.reserve(bo, ode, 2)
    desk.click("Return now")
    expect question(desk)[1].contains("the last until Sun, Mar 7, 5:00 PM")
    expect returned(course, "Ann", ode) is none
    desk.click("Return now")
    expect question(desk).is_empty() and returned(course, "Ann", ode) == 16
  })
}

test "a return that races more time goes first, or not at all" {
  play(() => {
    (course, ode, _) = ode_handed_in()
    wait_until(saturday)
    course.mark("Ann", ode, 16)
    later = calls.Edit.of(MoreTime { due: none }, MoreTime { due: friday + 90h })
    racing = [
      course.teacher.new_call(course.giving_back(ode)),
      course.teacher.new_call(
        Server.assignments.give_time(course.id, ode, course.id_of("Ann"), later)
      ),
    ]

    simulate(only: [], () => {
      accepted = tasks.map_index(2, i => racing[i].send().status() == 200)
      expect accepted[1] and (returned(course, "Ann", ode) is not none) == accepted[0]
      expect course.figures(ode) == (0, if accepted[0] { 0 } else { 1 }, 0, 1)
    })
  })
}

test "its student, another teacher and the admin can't return a mark, or get the figures" {
  play(() => {
    (course, ode, ann) = ode_handed_in()
    wait_until(saturday)
    course.mark("Ann", ode, 12)
    for outsider in [ann, invited("Tom", :teacher).0, signed_in("admin")] {
      expect outsider.send(course.giving_back(ode)) fails e and e.kind is :not_found
      expect outsider.send(Server.returning.figures(course.id, ode)) fails e
        and e.kind is :not_found
    }
  })
}
