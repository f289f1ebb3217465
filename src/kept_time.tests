// A student keeps their time to revise when a teacher's change gives its days back.
import calls { Edit }
import test_tabs { css }
import server/scenarios { TestClient }
import ../share/late_days { Days }
import ./assignments { move }
import ./classroom { Classroom, friday, poetry, wait_until }
import ./main { play }
import ./my_work

with scenarios

// Ann reserves days for the ode, and hands it in. Returns the course, the ode's id and Ann.
fn handed_in_late(reserved: Days, late: Duration) -> (Classroom, Text, TestClient) {
  course = poetry()
  (ann, ode) = (course.enroll("Ann"), course.post("Ode"))
  course.reserve(ann, ode, reserved)
  wait_until(friday + late)
  course.hand_in(ann, ode, "Fog")
  (course, ode, ann)
}

fn revise(course: Classroom, student: TestClient, id: Str) {
  saved = course.piece(student, id).work else panic("it hasn't been handed in")
  _ = student.send(Server.my_work.revise(course.id, id, Edit.of(saved, "{saved}!")))
}

test "an extra hour gives a day back, and leaves the time that it had paid for" with test_tabs {
  play(() => {
    (course, ode, ann) = handed_in_late(2, 30m)
    expect course.balance(ann) == (4, 0, 1)
    wait_until(friday + 3h)
    move(course, ode, friday + 1h)
    expect course.balance(ann) == (5, 0, 0)

    tab = ann.open_tab("/courses/{course.id}/{ode}")
    expect tab.is_visible("You can revise this until Sat, Mar 6, 5:00 PM, at no cost.")
    expect tab.is_visible("Due for the class Fri, Mar 5, 6:00 PM, and for you Sat, Mar 6, 5:00 PM")
    tab.close()

    desk = course.teacher.open_tab("/teaching/{course.id}/assignments/{ode}")
    expect desk.is_visible("Sat, Mar 6, 5:00 PM")
    expect desk.texts(css("td .badge")) == ["On time", "2 came back"]
    desk.visit("/teaching/{course.id}/students")
    desk.click("Spreadsheet")
    expect desk.downloads()[0].text().replace(`"`, "").lines()[1..]
      == ["Ann,ann@example.com,Ode,Handed in,Mar 6, 2027, 5:00 PM,Mar 5, 2027, 5:30 PM,0"]
    desk.close()

    wait_until(friday + 24h)
    revise(course, ann, ode)
    expect course.balance(ann) == (5, 0, 0)
    wait_until(friday + 24h + 1s)
    expect revise(course, ann, ode) fails e and e.message.starts_with("Your deadline has passed.")
  })
}
