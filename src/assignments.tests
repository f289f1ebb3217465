import test_tabs { css, open_blank_tab }
import server/scenarios
import ./account { sign_in_by_form }
import ./classroom { friday, poetry }
import ./main { play }
import ./people { invited }
import ./progress

with scenarios

test "a teacher posts in their own time zone, and the list is in order of deadline" with test_tabs {
  play(() => {
    course = poetry()
    _ = course.post("Ode", due: friday + day * 7)
    desk = open_blank_tab()
    desk.set_time_zone("America/New_York")
    desk.visit("/teaching/{course.id}")
    sign_in_by_form(desk, "tess", "a-password")
    desk.click("New assignment")
    desk.type("Title", "Sonnet")
    desk.type("Deadline", "2027-02-05T12:00")
    desk.click("Post assignment")
    expect desk.is_visible("That time has already passed.")

    desk.type("Deadline", "2027-03-05T12:00")
    desk.click("Post assignment")
    expect desk.texts(css(".assignment h3")) == ["Sonnet", "Ode"]
    expect desk.is_visible("Due Fri, Mar 5, 12:00 PM")
    expect course.teacher.send(Server.progress.summaries(course.id))[0].details.due == friday
  })
}

test "a deadline in a mistyped year is refused" {
  play(() => {
    expect poetry().post("Ode", due: friday + day * 16_000) fails e
      and e.message == "That's over two years away. Check the year."
  })
}

test "neither a student nor another teacher can post" {
  play(() => {
    course = poetry()
    posting = Server.assignments.post(course.id, Details { title: "Ode", due: friday })
    for outsider in [course.enroll("Ann"), invited("Tom", :teacher).0] {
      expect outsider.send(posting) fails e and e.kind is :not_found
    }
  })
}
