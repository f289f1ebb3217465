import tasks
import test_tabs { css }
import server/scenarios
import ./account { joined }
import ./classroom { poetry, reserving }
import ./main { play }
import ./people { invited }

test "a teacher creates a course, once its number of late days makes sense"
    with scenarios, test_tabs {
  play(() => {
    tab = invited("tess", :teacher).0.open_tab("/")
    tab.click("New course")
    tab.type("Course name", "Poetry")
    tab.type("Term", "Spring 2027")
    tab.type("Late days for each student", "-1")
    tab.click("Create course")
    expect tab.is_visible("Choose a number from 0 to 30.")

    tab.type("Late days for each student", "4")
    tab.click("Create course")
    tab.click("Courses")
    expect tab.texts(css(".course h3")) == ["Poetry"]
    expect tab.has_text(css(".course"), "4 late days each")
  })
}

test "a student can't create a course" with scenarios, test_tabs {
  play(() => {
    ann = joined("ann")
    expect not ann.open_tab("/").is_visible("New course")
    creating = Server.courses.create(Settings { name: "Poetry", term: "Spring 2027" })
    expect ann.send(creating) fails e and e.message == "Only a teacher can create a course."
  })
}

test "a new allowance goes to everyone, and can't be less than someone has taken"
    with scenarios, test_tabs {
  play(() => {
    course = poetry()
    (ann, bo) = (course.enroll("Ann"), course.enroll("Bo"))
    course.reserve(bo, course.post("Ode"), 3)
    desk = course.teacher.open_tab("/teaching/{course.id}")
    desk.click("Settings")
    desk.type("Late days for each student", "2")
    desk.click("Save settings")
    expect desk.is_visible("A student has already reserved or spent 3, so it can't be fewer.")
    desk.type("Late days for each student", "3")
    desk.click("Save settings")
    expect course.balance(ann) == (3, 0, 0) and course.balance(bo) == (0, 3, 0)
  })
}

test "if an allowance is cut just as days are reserved, only one of the two happens"
    with scenarios {
  play(() => {
    course = poetry()
    (ann, ode) = (course.enroll("Ann"), course.post("Ode"))
    settings = course.teacher.send(Server.courses.get(course.id)).settings
    cutting =
      Server.courses.update(course.id, Edit.of(settings, Settings { ..settings, late_days: 2 }))
    racing = [course.teacher.new_call(cutting), ann.new_call(reserving(course, ode, 4))]
    simulate(only: [], () => {
      statuses = tasks.map_index(2, i => racing[i].send().status())
      expect statuses.count(status => status == 200) == 1
      expect course.balance(ann) == if statuses[0] == 200 { (2, 0, 0) } else { (1, 4, 0) }
    })
  })
}

test "a student can't raise the allowance, or see or replace the code" with scenarios {
  play(() => {
    course = poetry()
    ann = course.enroll("Ann")
    settings = course.teacher.send(Server.courses.get(course.id)).settings
    raising =
      Server.courses.update(course.id, Edit.of(settings, Settings { ..settings, late_days: 30 }))
    expect ann.send(raising) fails e and e.kind is :not_found
    expect ann.send(Server.courses.get(course.id)) fails e and e.kind is :not_found
    expect ann.send(Server.courses.replace_code(course.id)) fails e and e.kind is :not_found
  })
}

test "a teacher's list has nobody else's courses" with scenarios {
  play(() => {
    expect poetry().teacher.send(Server.courses.list()).size == 1
    expect invited("Tom", :teacher).0.send(Server.courses.list()).is_empty()
  })
}
