// A date shows its year when that isn't the current one in the reader's time zone.
import test_tabs { BrowserTab, css, open_blank_tab }
import time
import server/scenarios
import ./account { sign_in_by_form }
import ./classroom { poetry }
import ./main { play }

with scenarios

fn utc(text: Str) -> Moment { time.parse("{text}:00Z") else panic("that's a valid time") }

fn open_in_zone(name: Str, zone: Str) -> BrowserTab {
  tab = open_blank_tab(browser: name)
  tab.set_time_zone(zone)
  tab.visit("/")
  sign_in_by_form(tab, name, "a-password")
  tab
}

test "a deadline in another year says so, going by the reader's time zone" with test_tabs {
  play(() => {
    course = poetry()
    _ = course.enroll("Ann")
    _ = course.post("Ode")
    _ = course.post("Elegy", due: utc("2028-01-01T02:00"))
    _ = course.post("Haiku", due: utc("2028-03-12T17:00"))
    expect course.teacher.open_tab("/teaching/{course.id}").texts(css(".assignment p")) == [
      "Due Fri, Mar 5, 5:00 PM",
      "Due Sat, Jan 1, 2028, 2:00 AM",
      "Due Sun, Mar 12, 2028, 5:00 PM",
    ]
    expect open_in_zone("ann", "America/New_York").texts(css(".assignment p")) == [
      "Poetry · Due Fri, Mar 5, 12:00 PM · in 4 days",
      "Poetry · Due Fri, Dec 31, 9:00 PM · in 10 months",
      "Poetry · Due Sun, Mar 12, 2028, 1:00 PM · in 1 year",
    ]
  })
}
