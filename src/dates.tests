// A date shows its year when that isn't the current one in the reader's time zone, and a
// deadline that's under two days away is given in hours.
import test_tabs { BrowserTab, css, open_blank_tab }
import time
import server/scenarios { wait }
import ./account { sign_in_by_form }
import ./classroom { friday, poetry, wait_until }
import ./main { play }

with scenarios

fn utc(text: Str) -> Moment { time.parse("{text}:00Z") else panic("that's a valid time") }

fn open_in_zone(name: Str, zone: Str) -> BrowserTab {
  tab = open_blank_tab(browser: name)
  tab.set_time_zone(zone)
  tab.visit("/")
  sign_in_by_form(tab, name, "a-password")
  tab
}

test "a deadline in another year says so, going by the reader's time zone" with test_tabs {
  (zone, dates) = each(
    ("UTC", ["Fri, Mar 5, 5:00 PM", "Sat, Jan 1, 2028, 2:00 AM", "Sun, Mar 12, 2028, 5:00 PM"]),
    (
      "America/New_York",
      ["Fri, Mar 5, 12:00 PM", "Fri, Dec 31, 9:00 PM", "Sun, Mar 12, 2028, 1:00 PM"],
    ),
  )
  play(() => {
    course = poetry()
    _ = course.enroll("Ann")
    _ = course.post("Ode")
    _ = course.post("Elegy", due: utc("2028-01-01T02:00"))
    _ = course.post("Haiku", due: utc("2028-03-12T17:00"))
    desk = open_in_zone("tess", zone)
    desk.click("Poetry")
    expect desk.texts(css(".assignment p")) == dates.map(date => "Due {date}")
    desk.close()

    list = open_in_zone("ann", zone).screen()
    for date in dates { expect list.contains("Due {date} · ") }
  })
}

test "a late day is 24 hours, so it ends an hour later once the clocks go forward" with test_tabs {
  play(() => {
    course = poetry()
    epic = course.post("Epic", due: utc("2027-03-13T04:59"))
    course.reserve(course.enroll("Ann"), epic, 2)
    tab = open_in_zone("ann", "America/New_York")
    tab.visit("/courses/{course.id}/{epic}")
    expect tab.has_text(
      css(".due-line"),
      "Due for the class Fri, Mar 12, 11:59 PM, and for you Mon, Mar 15, 12:59 AM",
    )
  })
}

// Expects the screen to have a date in that month, and the year in all of those or in none.
fn expect_year(tab: BrowserTab, month: Str, year: Str, is_shown: Bool) {
  screen = tab.screen()
  dates = screen.split_text(", {month} ").list()
  expect dates.size > 1
  for date in dates[1..] {
    expect date.first_bytes("31, 2027".size).contains(year) == is_shown
  }
}

test "on every screen, just the dates of another year show it" with test_tabs {
  set_time_limit(2m)
  (zone, is_2028) = each(("America/New_York", false), ("Asia/Tokyo", true))
  play(() => {
    wait_until(utc("2027-12-30T12:00"))
    course = poetry()
    ann = course.enroll("Ann")
    due = utc("2028-02-11T12:00")
    (ode, haiku) = (course.post("Ode", due: due), course.post("Haiku", due: due))
    course.hand_in(ann, ode)
    course.reserve(ann, haiku, 1)
    course.move(haiku, due - 48h)
    wait_until(utc("2028-01-01T02:00"))

    tab = open_in_zone("ann", zone)
    expect_year(tab, "Feb", "2028", not is_2028)
    for (address, has_hand_in) in [("", true), ("/{ode}", true), ("/{haiku}", false)] {
      tab.visit("/courses/{course.id}{address}")
      expect_year(tab, "Feb", "2028", not is_2028)
      if has_hand_in { expect_year(tab, "Dec", "2027", is_2028) }
    }

    tab.close()
    desk = open_in_zone("tess", zone)
    for address in ["", "/work/{course.id_of("Ann")}"] {
      desk.visit("/teaching/{course.id}/assignments/{ode}{address}")
      expect_year(desk, "Dec", "2027", is_2028)
    }

    for address in ["", "/due", "/assignments/{ode}", "/assignments/{haiku}"] {
      desk.visit("/teaching/{course.id}{address}")
      expect_year(desk, "Feb", "2028", not is_2028)
    }

    desk.click("Edit")
    desk.type("Deadline", "2028-02-02T12:00")
    desk.click("Save changes")
    expect_year(desk, "Feb", "2028", not is_2028)
  })
}

test "a screen that's open at midnight follows the new year" with test_tabs {
  play(() => {
    wait_until(utc("2028-01-01T04:58") + 30s)
    course = poetry()
    _ = course.enroll("Ann")
    _ = course.post("Ode", due: utc("2028-02-11T12:00"))
    tab = open_in_zone("ann", "America/New_York")
    wait_until(utc("2028-01-01T05:00") - 1s)
    expect_year(tab, "Feb", "2028", true)
    wait(2s)
    expect_year(tab, "Feb", "2028", false)
  })
}

test "every screen gives a deadline that's 47 hours away in hours" with test_tabs {
  play(() => {
    course = poetry()
    (bo, ode) = (course.enroll("Bo"), course.post("Ode"))
    wait_until(utc("2027-03-03T17:30"))
    for address in ["/", "/courses/{course.id}", "/courses/{course.id}/{ode}"] {
      expect bo.open_tab(address).texts(css("time")) == ["in 47 hours"]
    }

    for address in ["due", "assignments/{ode}"] {
      desk = course.teacher.open_tab("/teaching/{course.id}/{address}")
      expect desk.texts(css("time")) == ["in 47 hours"]
    }
  })
}

test "an open screen counts down in hours from 48 hours before a deadline to 24" with test_tabs {
  (left, before, after) = each(
    (48h, "in 2 days", "in 47 hours"),
    (30h, "in 30 hours", "in 29 hours"),
    (24h, "in 24 hours", "in 23 hours"),
  )
  play(() => {
    course = poetry()
    (bo, _) = (course.enroll("Bo"), course.post("Ode"))
    wait_until(friday - left - 100s)
    tab = bo.open_tab("/")
    wait_until(friday - left - 1s)
    expect tab.texts(css("time")) == [before]
    wait(2s)
    expect tab.texts(css("time")) == [after]
  })
}
