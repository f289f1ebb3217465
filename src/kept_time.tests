// A student keeps their time to revise when a teacher's change gives its days back.
import calls { Edit }
import tasks
import test_tabs { css }
import server/scenarios { TestClient, kill, start }
import ../share/late_days { Days }
import ./assignments { Details }
import ./classroom { Classroom, friday, poetry, saturday, wait_until }
import ./main { play }
import ./my_work
import ./screens { open_list }

with scenarios

// Ann reserves days for the ode, and hands it in. Returns the course, the ode's id and Ann.
fn handed_in_late(reserved: Days, late: Duration) -> (Classroom, Text, TestClient) {
  course = poetry()
  (ann, ode) = (course.enroll("Ann"), course.post("Ode"))
  course.reserve(ann, ode, reserved)
  wait_until(friday + late)
  course.hand_in(ann, ode, "Fog")
  (course, ode, ann)
}

test "an extra hour gives a day back, and leaves the time that it had paid for" with test_tabs {
  play(() => {
    (course, ode, ann) = handed_in_late(2, 30m)
    expect course.balance(ann) == (4, 0, 1)
    wait_until(friday + 3h)
    course.move(ode, friday + 1h)
    expect course.balance(ann) == (5, 0, 0)

    tab = ann.open_tab("/courses/{course.id}/{ode}")
    expect tab.is_visible("You can revise this until Sat, Mar 6, 5:00 PM, at no cost.")
    expect tab.is_visible("Due for the class Fri, Mar 5, 6:00 PM, and for you Sat, Mar 6, 5:00 PM")
    tab.close()

    desk = open_list(course, ode)
    expect desk.is_visible("Sat, Mar 6, 5:00 PM")
    expect desk.texts(css("td .badge")) == ["On time", "2 came back"]
    desk.visit("/teaching/{course.id}/students")
    desk.click("Spreadsheet")
    expect desk.downloads()[0].text().replace(`"`, "").lines()[1..]
      == ["Ann,ann@example.com,Ode,Handed in,Mar 6, 2027, 5:00 PM,Mar 5, 2027, 5:30 PM,0,,100"]
    desk.close()

    // The two calls take about 5 ms. wallet.tests tries the very last instant.
    wait_until(friday + 24h - 10ms)
    course.revise(ann, ode, "Mists")
    expect course.balance(ann) == (5, 0, 0)
    wait_until(friday + 24h + 1s)
    expect course.revise(ann, ode, "Haze") fails e
      and e.message.starts_with("Your deadline has passed.")
  })
}

test "the time that's kept is what the student had just before the refund" {
  play(() => {
    (course, ode, ann) = handed_in_late(3, 25h)
    course.move(ode, friday + 10m)
    expect course.balance(ann) == (3, 0, 2)
    expect course.piece(ann, ode).standing.deadline == friday + 48h + 10m

    course.move(ode, friday + 2h)
    expect course.balance(ann) == (4, 0, 1)
    expect course.piece(ann, ode).standing.deadline == friday + 48h + 10m

    wait_until(friday + 47h)
    course.revise(ann, ode, "Mists")
    expect course.balance(ann) == (4, 0, 1)
  })
}

test "cutting granted time leaves kept time, which needs no day in the wallet" {
  play(() => {
    (course, ode, ann) = handed_in_late(2, 30m)
    wait_until(friday + 3h)
    course.give_time("Ann", ode, friday + 72h)
    expect course.balance(ann) == (5, 0, 0)
    course.reserve(ann, course.post("Haiku", due: friday + 168h), 5)

    course.give_time("Ann", ode, friday + 4h, was: friday + 72h)
    expect course.piece(ann, ode).standing.deadline == friday + 24h

    wait_until(saturday)
    course.revise(ann, ode, "Mists")
    expect course.balance(ann) == (0, 5, 0)
  })
}

test "a removed student gets kept time, and it outlasts a restart" {
  play(() => {
    (course, ode, ann) = handed_in_late(2, 30m)
    course.set_removed("Ann", true)
    course.move(ode, friday + 1h)
    kill()
    start([])
    course.set_removed("Ann", false)
    expect course.piece(ann, ode).standing.deadline == friday + 24h
  })
}

test "a revision that races a postponement is accepted, whichever comes first" {
  play(() => {
    (course, ode, ann) = handed_in_late(2, 30m)
    wait_until(friday + 3h)
    details = Details { title: "Ode", due: friday }
    later = Edit.of(details, Details { ..details, due: friday + 1h })
    both = [
      course.teacher.new_call(Server.assignments.update(course.id, ode, later)),
      ann.new_call(Server.my_work.revise(course.id, ode, Edit.of("Fog", "Mists"))),
    ]

    simulate(only: [], () => {
      expect tasks.map_index(2, i => both[i].send().status()) == [200, 200]

      // If the revision was first, it still needs its day.
      standing = course.piece(ann, ode).standing
      expect [(0, friday + 24h), (1, friday + 25h)].has((standing.days, standing.deadline))
    })
  })
}
