import test_tabs { css, open_tab }
import server/scenarios
import ./account { join_by_form, sign_in_by_form }
import ./main { play }

test "README.md's first assignment goes as it says" with scenarios, test_tabs {
  play(() => {
    desk = open_tab("/")
    sign_in_by_form(desk, "admin", "a-password")
    desk.click("New course")
    desk.type("Course name", "Poetry")
    desk.type("Term", "Spring")
    for label in ["Create course", "New assignment"] { desk.click(label) }
    desk.type("Title", "Ode")
    desk.type("Deadline", "2027-03-02T17:00")
    for label in ["Post assignment", "Students"] { desk.click(label) }

    tab = open_tab("/", browser: "private window")
    join_by_form(tab, "Ann")
    tab.click("Join a course")
    tab.type("Course code", desk.texts(css(".join-code"))[0])
    tab.click("Join course")

    tab.click(css(".assignment", showing: "Ode"))
    tab.click(css(".choice", showing: "2 late days"))
    tab.click("Reserve 2 late days")
    expect tab.is_visible("3 of 5 late days left")
    desk.click("Still due")
    expect desk.texts(css("td b")) == ["Ann", "Thu, Mar 4, 5:00 PM"]

    tab.type("Text to hand in", "Season of mists")
    for label in ["Hand in", "Yes, hand it in"] { tab.click(label) }
    expect tab.has_text(css(".alert.success"), "You got 2 late days back.")
    expect tab.is_visible("5 of 5 late days left")
  })
}
