// A student isn't charged more than the question said, unless a day begins while the work is sent.
import clock { FakeClock }
import test_server { every_time }
import test_tabs { BrowserTab, css }
import server/scenarios { TestClient, move_clock, wait }
import ../share/late_days { Days }
import ./classroom { Classroom, friday, poetry, saturday, wait_until }
import ./main { play }
import ./screens { question }

with scenarios

// Ann has reserved these days, and presses "Hand in" at this time. Returns the course, the ode's
// id, Ann and her tab.
fn ann_is_asked(reserved: Days, at: Moment) -> (Classroom, Text, TestClient, BrowserTab) {
  course = poetry()
  (ann, ode) = (course.enroll("Ann"), course.post("Ode", out_of: 20))
  course.reserve(ann, ode, reserved)
  wait_until(at - 5s)
  tab = ann.open_tab("/courses/{course.id}/{ode}")
  tab.type("Text to hand in", "Mists")
  wait_until(at)
  tab.click("Hand in")
  (course, ode, ann, tab)
}

fn asks(tab: BrowserTab, cost: Str) -> Bool {
  tab.texts(css("dialog p")).any(it => it.contains("Handing in now uses {cost}"))
}

const yes = "Yes, hand it in"

test "a hand-in is asked about again if a day begins meanwhile, and declining changes nothing"
    with test_tabs {
  play(() => {
    (course, ode, ann, tab) = ann_is_asked(2, friday - 20s)
    expect asks(tab, "no late days, and you get 2 back.")
    wait_until(friday + 2m)
    tab.click(yes)
    expect asks(tab, "1 late day, and you get 1 back.") and course.piece(ann, ode).work is none

    tab.click("Cancel")
    expect tab.value("Text to hand in") == "Mists" and course.balance(ann) == (3, 2, 0)
    for label in ["Hand in", yes] { tab.click(label) }
    expect course.piece(ann, ode).work == "Mists" and course.balance(ann) == (4, 0, 1)
  })
}

test "only the question that's asked again says that a hand-in's cost has gone up" with test_tabs {
  play(() => {
    (course, _, ann, tab) = ann_is_asked(2, friday - 20s)
    cost = "Handing in now uses 1 late day, and you get 1 back. Afterward you can't reserve more days for it."
    wait_until(friday + 2m)
    tab.click(yes)
    expect question(tab) == ["Hand in Ode?", "The cost has gone up since you were asked. {cost}"]

    for label in ["Cancel", "Hand in"] { tab.click(label) }
    expect question(tab) == ["Hand in Ode?", cost]
    tab.click(yes)
    expect course.balance(ann) == (4, 0, 1)
  })
}

test "a hand-in is asked about again if a second day begins, and agreeing then hands it in"
    with test_tabs {
  play(() => {
    (course, ode, ann, tab) = ann_is_asked(3, friday + 24h - 20s)
    wait_until(friday + 24h + 2m)
    tab.click(yes)
    expect asks(tab, "2 late days, and you get 1 back.") and course.piece(ann, ode).work is none
    tab.click(yes)
    expect course.piece(ann, ode).work == "Mists" and course.balance(ann) == (3, 0, 2)
  })
}

test "a hand-in is asked about again if its deadline is brought forward meanwhile" with test_tabs {
  play(() => {
    thursday_noon = friday - 29h
    (course, ode, ann, tab) = ann_is_asked(2, thursday_noon)
    course.move(ode, thursday_noon + 5m)
    wait_until(thursday_noon + 10m)
    tab.click(yes)
    expect asks(tab, "1 late day, and you get 1 back.") and course.piece(ann, ode).work is none
  })
}

test "a hand-in that's on its way as a day begins is accepted, and charged that day"
    with test_tabs {
  play(() => {
    (course, _, ann, tab) = ann_is_asked(2, friday - 2s)
    tab.set_network(:late_request(5s))
    tab.click(yes)
    wait(10s)
    expect tab.has_text(css(".alert.success"), "using 1 late day")
    expect course.balance(ann) == (4, 0, 1)
  })
}

test "a cost that has fallen isn't asked about again" with test_tabs {
  play(() => {
    (course, ode, ann, tab) = ann_is_asked(2, saturday)
    expect asks(tab, "1 late day, and you get 1 back.")
    course.give_time("Ann", ode, friday + 96h)
    wait(each(0s, 5s))
    tab.click(yes)
    expect course.piece(ann, ode).work == "Mists" and course.balance(ann) == (5, 0, 0)
  })
}

test "a hand-in that's agreed to after its last day is refused, and the text stays" with test_tabs {
  reserved: Days = each(0, 2)
  play(() => {
    (course, ode, ann, tab) = ann_is_asked(reserved, friday + 24h * reserved - 20s)
    wait(2m)
    tab.click(yes)
    expect tab.has_text(css(".form-error"), "Your deadline has passed.")
    expect tab.count(css("dialog")) == 0 and tab.value("Text to hand in") == "Mists"
    expect course.piece(ann, ode).work is none
  })
}

// A day begins 20 seconds after she's asked, unless the teacher changes that.
type Meanwhile = nothing | brought_forward | more_time
type Pause = short | just_before_the_day | just_after_it | asleep_for_an_hour

// Her screen may not be hearing of changes, and her request may be slow.
type Line = good | behind | slow

test "a student is asked again just if a hand-in costs more by the time that she agrees"
    with test_tabs {
  set_time_limit(5m)
  (meanwhile, pause, line) = (each(Meanwhile.all), each(Pause.all), each(Line.all))
  play(() => {
    (course, ode, ann, tab) = ann_is_asked(2, friday - 20s)
    if line is :behind {
      tab.set_network(:lost_request(every_time), only: "/_calls/live")
    }

    var due = friday
    match meanwhile {
      :nothing => {}
      :brought_forward => {
        due = friday - 15s
        course.move(ode, due)
      }
      :more_time => {
        due = friday + 96h
        course.give_time("Ann", ode, due)
      }
    }

    match pause {
      :short => wait(1s)
      :just_before_the_day => wait_until(friday - 1s)
      :just_after_it => wait_until(friday + 1s)
      :asleep_for_an_hour => move_clock(1h)
    }

    costs_more = Clock.now() > due
    if line is :slow { tab.set_network(:late_request(5s), optional: true) }
    tab.click(yes)
    wait(10s)
    expect asks(tab, "1 late day, and you get 1 back.") == costs_more
    if costs_more {
      expect course.piece(ann, ode).work is none and course.balance(ann) == (3, 2, 0)
      expect tab.value("Text to hand in") == "Mists"
      tab.click(yes)
      wait(10s)
    }

    piece = course.piece(ann, ode)
    arrived = piece.standing.handed_in_at else panic("nothing was handed in")
    expect piece.work == "Mists" and course.balance(ann).2 == if arrived > due { 1 } else { 0 }
  })
}

test "a hand-in's cost goes by the server's clock, even if the device's is put right meanwhile"
    with test_tabs {
  (error, pause) = (each(1h, -1h), each(10s, 30s))
  play(() => {
    course = poetry()
    ann = course.enroll("Ann")
    ode = course.post("Ode", due: Clock.now() + 20s)
    course.reserve(ann, ode, 2)
    tab = with Clock = FakeClock { ms: FakeClock {}.ms + error.ms() } {
      ann.open_tab("/courses/{course.id}/{ode}")
    }

    tab.type("Text to hand in", "Mists")
    tab.click("Hand in")
    wait(pause)  // This gives the tab the scene's time.
    tab.click(yes)
    expect asks(tab, "1 late day") == (pause > 20s)
    expect (course.piece(ann, ode).work is none) == (pause > 20s)
  })
}
