import test_tabs { css }
import server/scenarios
import ./account { joined }
import ./main { play }
import ./people { invited }

test "a teacher creates a course, once its number of late days makes sense"
    with scenarios, test_tabs {
  play(() => {
    tab = invited("tess", :teacher).0.open_tab("/")
    tab.click("New course")
    tab.type("Course name", "Poetry")
    tab.type("Term", "Spring 2027")
    tab.type("Late days for each student", "-1")
    tab.click("Create course")
    expect tab.is_visible("Choose a number from 0 to 30.")

    tab.type("Late days for each student", "4")
    tab.click("Create course")
    tab.click("Courses")
    expect tab.texts(css(".course h3")) == ["Poetry"]
    expect tab.has_text(css(".course"), "4 late days each")
  })
}

test "a student can't create a course" with scenarios, test_tabs {
  play(() => {
    ann = joined("ann")
    expect not ann.open_tab("/").is_visible("New course")
    creating = Server.courses.create(Settings { name: "Poetry", term: "Spring 2027" })
    expect ann.send(creating) fails e and e.message == "Only a teacher can create a course."
  })
}
