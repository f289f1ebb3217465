// A student isn't charged more than the question said, unless a day begins while the work is sent.
import calls { Edit }
import test_tabs { BrowserTab, css }
import server/scenarios { TestClient, wait }
import ../share/late_days { Days }
import ./assignments { give_ann_time, move }
import ./classroom { Classroom, friday, poetry, wait_until }
import ./main { play }

with scenarios

// Ann has reserved these days, and presses "Hand in" at this time. Returns the course, the ode's
// id, Ann and her tab.
fn ann_is_asked(reserved: Days, at: Moment) -> (Classroom, Text, TestClient, BrowserTab) {
  course = poetry()
  (ann, ode) = (course.enroll("Ann"), course.post("Ode", out_of: 20))
  course.reserve(ann, ode, reserved)
  wait_until(at - 5s)
  tab = ann.open_tab("/courses/{course.id}/{ode}")
  tab.type("Text to hand in", "Mists")
  wait_until(at)
  tab.click("Hand in")
  (course, ode, ann, tab)
}

fn asks(tab: BrowserTab, cost: Str) -> Bool {
  tab.texts(css("dialog p")).any(it => it.contains("Handing in now uses {cost}"))
}

const yes = "Yes, hand it in"

test "a day that begins under the question has it asked again, and declining changes nothing"
    with test_tabs {
  play(() => {
    (course, ode, ann, tab) = ann_is_asked(2, friday - 20s)
    expect asks(tab, "no late days, and you get 2 back.")
    wait_until(friday + 2m)
    tab.click(yes)
    expect asks(tab, "1 late day, and you get 1 back.") and course.piece(ann, ode).work is none

    tab.click("Cancel")
    expect tab.value("Text to hand in") == "Mists" and course.balance(ann) == (3, 2, 0)
    for label in ["Hand in", yes] { tab.click(label) }
    expect course.piece(ann, ode).work == "Mists" and course.balance(ann) == (4, 0, 1)
  })
}

test "so does a second day, and agreeing to that hands in" with test_tabs {
  play(() => {
    (course, ode, ann, tab) = ann_is_asked(3, friday + 24h - 20s)
    wait_until(friday + 24h + 2m)
    tab.click(yes)
    expect asks(tab, "2 late days, and you get 1 back.") and course.piece(ann, ode).work is none
    tab.click(yes)
    expect course.piece(ann, ode).work == "Mists" and course.balance(ann) == (3, 0, 2)
  })
}

test "so does a deadline that's brought forward under it" with test_tabs {
  play(() => {
    thursday_noon = friday - 29h
    (course, ode, ann, tab) = ann_is_asked(2, thursday_noon)
    move(course, ode, thursday_noon + 5m)
    wait_until(thursday_noon + 10m)
    tab.click(yes)
    expect asks(tab, "1 late day, and you get 1 back.") and course.piece(ann, ode).work is none
  })
}

test "a hand-in that's on its way as a day begins is accepted, and charged that day"
    with test_tabs {
  play(() => {
    (course, _, ann, tab) = ann_is_asked(2, friday - 2s)
    tab.set_network(:late_request(5s))
    tab.click(yes)
    wait(10s)
    expect tab.has_text(css(".alert.success"), "using 1 late day")
    expect course.balance(ann) == (4, 0, 1)
  })
}

test "a cost that has fallen isn't asked about again" with test_tabs {
  play(() => {
    (course, ode, ann, tab) = ann_is_asked(2, friday + 19h)
    expect asks(tab, "1 late day, and you get 1 back.")
    give_ann_time(course, course.teacher, ode, friday + 96h)
    wait(each(0s, 5s))
    tab.click(yes)
    expect course.piece(ann, ode).work == "Mists" and course.balance(ann) == (5, 0, 0)
  })
}

test "agreeing once the last day is over is refused, and the text stays" with test_tabs {
  reserved: Days = each(0, 2)
  play(() => {
    (course, ode, ann, tab) = ann_is_asked(reserved, friday + 24h * reserved - 20s)
    wait(2m)
    tab.click(yes)
    expect tab.has_text(css(".form-error"), "Your deadline has passed.")
    expect tab.count(css("dialog")) == 0 and tab.value("Text to hand in") == "Mists"
    expect course.piece(ann, ode).work is none
  })
}
