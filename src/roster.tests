import test_tabs { css, open_tab }
import server/scenarios
import ./account { join_by_form, joined }
import ./classroom { Classroom, poetry }
import ./main { play }
import ./courses { Settings }
import ./my_courses
import ./screens { question }

with scenarios

test "a student joins with the code, however it's typed, and the teacher sees them" with test_tabs {
  play(() => {
    course = poetry()
    tab = joined("Ann").open_tab("/")
    tab.click("Join a course")
    tab.type("Course code", "AAAA-AAAA")
    tab.click("Join course")
    expect tab.is_visible("No course has that code. Check it with your teacher.")
    tab.type("Course code", course.code().lower_ascii().replace("-", " "))
    tab.click("Join course")
    expect tab.texts(css("h1")) == ["Poetry"]

    desk = course.teacher.open_tab("/teaching/{course.id}/students")
    expect desk.texts(css(".join-code")) == [course.code()]
    expect desk.texts(css(".person small")) == ["ann@example.com"]
  })
}

test "a join link lasts through creating an account" with test_tabs {
  play(() => {
    course = poetry()
    tab = open_tab("/join?code={course.code()}")
    join_by_form(tab, "Ann")
    tab.click("Join course")
    expect tab.address() == "/courses/{course.id}"
  })
}

test "a replaced code stops working, and those who used it stay" {
  play(() => {
    course = poetry()
    (ann, old_code) = (course.enroll("Ann"), course.code())
    course.teacher.send(Server.courses.replace_code(course.id))
    expect joined("Bo").send(Server.my_courses.join(old_code)) fails e and e.kind is :invalid
    expect ann.send(Server.my_courses.list()).size == 1
  })
}

test "replacing the code asks first, and then shows the new one" with test_tabs {
  play(() => {
    course = poetry()
    (desk, old_code) = (course.teacher.open_tab("/teaching/{course.id}/students"), course.code())
    desk.click("Replace code")
    expect question(desk)[0] == "Replace the code?"
    desk.click("Cancel")
    expect course.code() == old_code and desk.texts(css(".join-code")) == [old_code]

    for label in ["Replace code", "Replace it"] { desk.click(label) }
    expect course.code() != old_code and desk.texts(css(".join-code")) == [course.code()]
  })
}

test "a teacher can't join their own course" {
  play(() => {
    course = poetry()
    expect course.teacher.send(Server.my_courses.join(course.code())) fails e
      and e.message == "That's your own course."
  })
}

test "a removed student is kept out until the teacher lets them back in" with test_tabs {
  play(() => {
    course = poetry()
    ann = course.enroll("Ann")
    desk = course.teacher.open_tab("/teaching/{course.id}/students")
    desk.click("Remove Ann")
    desk.click("Remove student")
    expect ann.send(Server.my_courses.list()).is_empty()
    expect ann.send(Server.my_courses.get(course.id)) fails e and e.kind is :forbidden
    expect ann.send(Server.my_courses.join(course.code())) fails e and e.kind is :forbidden
    letting_in = course.setting_removed("Ann", false)
    expect ann.send(letting_in) fails e and e.kind is :not_found

    desk.click("Let Ann back in")
    expect ann.send(Server.my_courses.list()).size == 1
  })
}

test "a removed student keeps the same teacher's other course" {
  play(() => {
    course = poetry()
    settings = Settings { name: "Prose", term: "Spring 2027", late_days: 5 }
    prose = Classroom { ..course, id: course.teacher.send(Server.courses.create(settings)) }
    ann = course.enroll("Ann")
    _ = ann.send(Server.my_courses.join(prose.code()))
    course.set_removed("Ann", true)
    expect ann.send(Server.my_courses.list()) == [ann.send(Server.my_courses.get(prose.id))]
    expect ann.send(Server.my_courses.get(course.id)) fails e and e.kind is :forbidden
  })
}

test "a student who changes their name is still known by their address" with test_tabs {
  play(() => {
    course = poetry()
    tab = course.enroll("Ann").open_tab("/account")
    tab.type("Your name", "Annie Lee")
    tab.click("Change name")
    listed = course.teacher.send(Server.roster.list(course.id))[0]
    expect listed.name == "Annie Lee" and listed.email == "ann@example.com"
  })
}
