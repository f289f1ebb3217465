// No name changes the direction or the order of what's written around it.
import calls { Edit }
import test_tabs { BrowserTab, css }
import server/scenarios { TestClient, wait }
import ./classroom { friday, poetry, rename, saturday, wait_until }
import ./courses { Settings }
import ./main { play }
import ./account { signed_in }
import ./screens { open_list, open_piece, question }

with scenarios

// A test can't see where a letter is drawn. So this puts brackets where Unicode's rules for
// direction seal some text off from the rest, and leaves any other control for the test to trip on.
fn bracketed(text: Str) -> Text { text.replace("\u{2068}", "«").replace("\u{2069}", "»") }

test "a name that ends in an override doesn't turn a question round" with test_tabs {
  name = each("Ann\u{202e}", "Ann\u{2069}\u{202e}")
  play(() => {
    course = poetry()
    ode = course.post("Ode", out_of: 20)
    rename(course.enroll("Ann"), name)
    for other in ["Bo", "Mira"] { _ = course.enroll(other) }
    wait_until(saturday)
    list = open_list(course, ode)
    list.click("Give 0 for no work")
    expect question(list)[1].starts_with("Ann, Bo, and Mira will see a 0 at once. Anyone")

    course.mark(name, ode, 5)
    desk = open_piece(course, name, ode)
    desk.click("Clear mark")
    expect question(desk)[0] == "Clear Ann's mark of 5?"
  })
}

test "Hebrew names keep their places in a list" with test_tabs {
  play(() => {
    course = poetry()
    ode = course.post("Ode", out_of: 20)
    for (account, name) in [("Tamar", "תמר"), ("David", "דוד"), ("Sarah", "שרה"), ("Ann", "Ann")] {
      rename(course.enroll(account), name)
    }

    wait_until(saturday)
    desk = open_list(course, ode)
    desk.click("Give 0 for no work")
    expect bracketed(question(desk)[1]).starts_with("Ann, «דוד», «שרה», and «תמר» will see a 0")
  })
}

// This has Hebrew, Arabic, each control of direction, and each character that ends a paragraph. Its
// initials are plain, since an avatar draws those in a box of their own.
const unruly = "Aדודليلى\u{200f}\u{61c}\u{2069}\u{2069}\u{202c}\u{202a}\u{202b}\u{202d}\u{202e}"
  + "\u{2066}\u{2067}\u{2068}\u{2029}\u{85}\u{1c}\u{1d}\u{1e}\r\nש Z"

// Whether all that runs from right to left is sealed off, with nothing that could break the seal.
fn is_orderly(text: Str) -> Bool {
  var is_sealed = false
  for c in text.chars {
    match Int(c) {
      0x2068 if not is_sealed => is_sealed = true
      0x2069 if is_sealed => is_sealed = false
      0x202a..=0x202e | 0x2066..=0x2069 => return false
      0x1c..=0x1e | 0x85 | 0x2029 if is_sealed => return false
      0x590..=0x8ff | 0x200f if not is_sealed => return false
      else => {}
    }
  }

  not is_sealed
}

// Opens each screen and each question that has a name in it, and calls `look` at each.
fn tour(people: Str, things: Str, look: fn(BrowserTab)) {
  course = poetry()
  was = course.teacher.send(Server.courses.get(course.id)).settings
  named = Settings { ..was, name: things, term: things }
  _ = course.teacher.send(Server.courses.update(course.id, Edit.of(was, named)))
  ann = course.enroll("Ann")
  for person in [ann, course.teacher] { rename(person, people) }
  (home, desk) = ("/courses/{course.id}", "/teaching/{course.id}")
  look(ann.open_tab(home))
  look(signed_in("admin").open_tab("/people"))

  ode = course.post(things, due: Clock.now() + 1m)
  for address in ["/", home, "/account"] { look(ann.open_tab(address)) }
  tab = ann.open_tab("{home}/{ode}")
  tab.type("Text to hand in", "Mists")
  tab.click("Hand in")
  look(tab)
  for address in ["/", desk, "{desk}/due", "{desk}/new", "{desk}/settings"] {
    look(course.teacher.open_tab(address))
  }

  wait(1m)
  for (address, button) in [
    ("{desk}/students", "Remove"),
    ("{desk}/assignments/{ode}", "More time"),
    ("{desk}/assignments/{ode}", "Delete"),
    ("{desk}/assignments/{ode}", "Give 0 for no work"),
  ] {
    asking = course.teacher.open_tab(address)
    look(asking)
    asking.click(css("button", text: button))
    look(asking)
  }

  course.mark(people, ode, 5)
  marking = open_piece(course, people, ode)
  expect is_orderly(marking.title())
  marking.click("Clear mark")
  look(marking)
  marking.click("Cancel")
  marking.type("Mark", "6")
  marking.click(css(".back"))
  look(marking)
}

test "on every screen, a person's name is sealed off from what's around it" with test_tabs {
  set_time_limit(2m)
  play(() => tour(people: unruly, things: "Ode", tab => {
    for text in tab.texts(css("body")) { expect is_orderly(text) }
  }))
}

test "a course's name, its term or a title is sealed off wherever it's in a sentence"
    with test_tabs {
  set_time_limit(2m)
  play(() => tour(people: "Ann", things: unruly, tab => {
    for text in tab.texts(css("p, h2")) { expect is_orderly(text) }
  }))
}
