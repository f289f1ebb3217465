import tasks
import test_tabs { BrowserTab, css }
import server/scenarios { TestClient, stored_rows, wait }
import ./account { signed_in }
import ./classroom { Classroom, friday, ode_handed_in, poetry, saturday, wait_until }
import ./main { play }
import ./people { invited }
import ./my_work
import ./screens { listed_marks, open_edit_form, open_list, open_piece, save_typed }

with scenarios

test "a piece can be marked once it's handed in or missed, and not while it's still due" {
  play(() => {
    (course, ode, _) = ode_handed_in()
    course.reserve(course.enroll("Bo"), ode, 1)
    course.mark("Ann", ode, 17.5, "Fine ending")
    expect course.basis("Ann", ode).mark
      == SavedMark { entry: Entry { points: 17.5, comment: "Fine ending" }, version: 1 }

    wait_until(friday + 23h)
    expect course.mark("Bo", ode, 0) fails e
      and e.message == "This is still due, so it can't be marked yet."
    wait_until(friday + 25h)
    course.mark("Bo", ode, 0)
    expect course.basis("Bo", ode).mark == SavedMark { entry: Entry { points: 0 }, version: none }
  })
}

test "a save is refused after a revision, even if the text has been changed back" {
  play(() => {
    (course, ode, ann) = ode_handed_in()
    saving = course.saving("Ann", ode, Entry { points: 14 })
    for text in ["Fog", "Mists"] { course.revise(ann, ode, text) }
    expect course.teacher.send(saving) fails e and e.message.starts_with("The work has changed")
    expect course.basis("Ann", ode).mark is none
  })
}

test "handing in the same text again is no new version, so its mark stands" with test_tabs {
  play(() => {
    (course, ode, ann) = ode_handed_in()
    course.mark("Ann", ode, 14)
    wait(1h)
    tab = ann.open_tab("/courses/{course.id}/{ode}")
    for label in ["Revise", "Hand in this version"] { tab.click(label) }
    expect not tab.is_visible("Text to hand in")
    expect tab.is_visible("Handed in Mon, Mar 1, 9:00 AM, on time.")
    expect course.basis("Ann", ode).version == 1
    expect listed_marks(open_list(course, ode)) == ["14 / 20", "Marked"]
  })
}

test "a mark isn't cleared from an outdated screen, or while its student is removed" {
  play(() => {
    (course, ode, _) = ode_handed_in()
    course.mark("Ann", ode, 12)
    outdated = course.clearing("Ann", ode)
    course.mark("Ann", ode, 13)
    expect course.teacher.send(outdated) fails e and e.code == "changed_elsewhere"

    clearing = course.clearing("Ann", ode)
    course.set_removed("Ann", true)
    expect course.teacher.send(clearing) fails e and e.kind is :not_found
    course.set_removed("Ann", false)
    course.teacher.send(clearing)
    expect course.basis("Ann", ode).mark is none
  })
}

test "of two saves that race a revision, one at most is accepted, for the version that was read" {
  play(() => {
    (course, ode, ann) = ode_handed_in()
    racing = [
      course.teacher.new_call(course.saving("Ann", ode, Entry { points: 12 })),
      course.teacher.new_call(course.saving("Ann", ode, Entry { points: 13 })),
      ann.new_call(Server.my_work.revise(course.id, ode, calls.Edit.of("Mists", "Fog"))),
    ]

    simulate(only: [], () => {
      accepted = tasks.map_index(3, i => racing[i].send().status() == 200)
      saved: SavedMark? = match accepted {
        [true, false, true] => SavedMark { entry: Entry { points: 12 }, version: 1 }
        [false, true, true] => SavedMark { entry: Entry { points: 13 }, version: 1 }
        [false, false, true] => none
        else => panic("both saves were accepted, or the revision wasn't")
      }

      expect course.basis("Ann", ode) == Basis { version: 2, mark: saved }
    })
  })
}

test "students, another teacher and the admin can't save, clear or read a mark" {
  play(() => {
    (course, ode, ann) = ode_handed_in()
    course.mark("Ann", ode, 12)
    saving = course.saving("Ann", ode, Entry { points: 20 })
    reading = Server.marking.get(course.id, ode, course.id_of("Ann"))
    bo = course.enroll("Bo")
    course.set_removed("Bo", true)
    for outsider in [ann, bo, invited("Tom", :teacher).0, signed_in("admin")] {
      expect outsider.send(saving) fails e and e.kind is :not_found
      expect outsider.send(course.clearing("Ann", ode)) fails e and e.kind is :not_found
      expect outsider.send(reading) fails e and e.kind is :not_found
    }
  })
}

test "a cut below a removed student's outdated mark is refused, before any question"
    with test_tabs {
  play(() => {
    (course, ode, ann) = ode_handed_in()
    course.mark("Ann", ode, 17.5)
    course.revise(ann, ode, "Fog")
    course.set_removed("Ann", true)

    desk = open_edit_form(course, ode)
    desk.type("Deadline", "2027-03-04T17:00")
    desk.type("Out of", "17")
    desk.click("Save changes")
    expect desk.texts(css(".field-error, dialog"))
      == ["A mark of 17.5 has been saved or returned, so it can't be less."]

    desk.type("Out of", "18")
    for label in ["Save changes", "Move it"] { desk.click(label) }
    expect desk.is_visible("Out of 18")
  })
}

test "deleting an assignment deletes its marks, and no other's" with test_tabs {
  play(() => {
    (course, ode, _) = ode_handed_in()
    haiku = course.post("Haiku")
    wait_until(friday + 1h)
    for id in [ode, haiku] { course.mark("Ann", id, 0) }
    desk = open_list(course, haiku)
    for label in ["Delete", "Delete assignment"] { desk.click(label) }
    expect stored_rows("marks").size == 1 and course.basis("Ann", ode).mark is not none
  })
}

test "the list shows each saved mark, and a state to filter by" with test_tabs {
  play(() => {
    (course, ode, ann) = ode_handed_in()
    for name in ["Bo", "Cy"] { course.hand_in(course.enroll(name), ode) }
    course.mark("Ann", ode, 17.5)
    course.mark("Bo", ode, 0)
    course.revise(ann, ode, "Fog")
    desk = open_list(course, ode)
    expect listed_marks(desk) == ["17.5 / 20", "Outdated", "0 / 20", "Marked", "", "Not marked"]

    desk.click(css(":not(th) > button", text: "Marking"))
    desk.click(css("label", showing: "Outdated"))
    expect desk.texts(css(".person b")) == ["Ann"]
  })
}

fn whats_saved(desk: BrowserTab) -> List<Text> { desk.texts(css(".mark-state, .saved p")) }

test "a revision refuses one save, whether or not the screen had followed it" with test_tabs {
  has_followed = each(true, false)
  play(() => {
    (course, ode, ann) = ode_handed_in()
    desk = open_piece(course, "Ann", ode)
    desk.type("Mark", "14")
    desk.type("Comment", "Misty")
    course.revise(ann, ode, "Fog")
    if has_followed { wait(3s) }
    expect desk.texts(css("article")) == [if has_followed { "Fog" } else { "Mists" }]

    desk.double_click("Save")
    expect desk.has_text(css(".form-error"), "The work has changed since you opened it")
    expect desk.texts(css("article")) == ["Fog"] and whats_saved(desk) == ["Not marked"]
    expect desk.value("Mark") == "14" and desk.value("Comment") == "Misty"

    wait(3s)
    desk.click("Save")
    expect whats_saved(desk) == ["Marked", "Saved: 14 / 20", "Misty"]
    expect desk.value("Mark") == "14"
    for text in ["Haze", "Fog"] { course.revise(ann, ode, text) }
    desk.click("Ode")
    expect listed_marks(desk) == ["14 / 20", "Outdated"]
  })
}

test "a mark from another screen refuses one save, and is shown" with test_tabs {
  play(() => {
    (course, ode, _) = ode_handed_in()
    (desk, laptop) =
      (open_piece(course, "Ann", ode), open_piece(course, "Ann", ode, browser: "laptop"))
    laptop.type("Mark", "13")
    laptop.type("Comment", "Good")
    desk.type("Comment", "Fair")
    save_typed(desk, "12")
    wait(3s)

    laptop.click("Save")
    expect laptop.has_text(css(".form-error"), "The mark has changed on another screen")
    expect whats_saved(laptop) == ["Marked", "Saved: 12 / 20", "Fair"]
    expect laptop.value("Mark") == "13" and laptop.value("Comment") == "Good"

    wait(3s)
    laptop.click("Save")
    expect whats_saved(laptop) == ["Marked", "Saved: 13 / 20", "Good"]
  })
}

test "clearing a mark on another screen refuses one save" with test_tabs {
  play(() => {
    (course, ode, _) = ode_handed_in()
    course.mark("Ann", ode, 12, "Fair")
    desk = open_piece(course, "Ann", ode)
    desk.type("Mark", "13")
    course.teacher.send(course.clearing("Ann", ode))
    wait(3s)
    desk.click("Save")
    expect desk.has_text(css(".form-error"), "The mark has changed on another screen")
    expect whats_saved(desk) == ["Not marked"]

    wait(3s)
    desk.click("Save")
    expect whats_saved(desk) == ["Marked", "Saved: 13 / 20", "Fair"]
  })
}

test "a mark or a comment that doesn't fit is refused at its field" with test_tabs {
  play(() => {
    (course, ode, _) = ode_handed_in()
    wait_until(saturday)
    desk = open_piece(course, "Ann", ode)
    desk.type("Comment", "Good")
    for typed in ["", "20.01", "-1", "17.555", "A", "1,5"] {
      save_typed(desk, typed)
      expect desk.attribute("Mark", "aria-invalid") == "true"
    }

    desk.type("Comment", "")
    desk.paste("Comment", "é".repeat(10_001))
    save_typed(desk, "20")
    expect desk.attribute("Comment", "aria-invalid") == "true"
      and whats_saved(desk) == ["Not marked"]

    desk.type("Comment", "")
    for typed in ["0", "19.99", "20"] {
      save_typed(desk, typed)
      expect whats_saved(desk) == ["Marked", "Saved: {typed} / 20"]
    }
  })
}

test "a missed piece is marked from the list, and clearing its mark asks first" with test_tabs {
  play(() => {
    course = poetry()
    (_, ode) = (course.enroll("Bo"), course.post("Ode", out_of: 20))
    wait_until(friday + 1h)
    desk = open_list(course, ode)
    desk.click("Mark Bo's piece")
    save_typed(desk, "0")
    for label in ["Clear mark", "Cancel"] { desk.click(label) }
    expect whats_saved(desk) == ["Marked", "Saved: 0 / 20"]
    for label in ["Clear mark", "Clear it"] { desk.click(label) }
    expect whats_saved(desk) == ["Not marked"] and desk.value("Mark") == ""

    desk.set_network(:lost_reply(1))
    save_typed(desk, "1")
    wait(10s)
    save_typed(desk, "2")
    expect whats_saved(desk) == ["Marked", "Saved: 2 / 20"]
  })
}

test "saving and moving on opens the next hand-in that needs marking, or else the list"
    with test_tabs {
  play(() => {
    (course, ode, ann) = ode_handed_in()
    for name in ["Flo", "Di", "Cy", "Bo", "Gus"] { course.hand_in(course.enroll(name), ode) }
    _ = course.enroll("Ed")
    for name in ["Ann", "Di"] { course.mark(name, ode, 9.5) }
    course.revise(ann, ode, "Fog")
    course.set_removed("Gus", true)
    wait_until(friday + 1h)

    desk = open_piece(course, "Cy", ode)
    for (next, offered) in [("Flo", ""), ("Ann", "9.5"), ("Bo", "")] {
      save_typed(desk, "9.5", button: "Save and next")
      expect desk.texts(css("h1")) == [next] and desk.value("Mark") == offered
    }

    save_typed(desk, "9.5", button: "Save and next")
    expect desk.texts(css("td .mark-state"))
      == ["Marked", "Marked", "Marked", "Marked", "Not marked", "Marked"]
  })
}

test "leaving a piece asks first, just if there's unsaved typing" with test_tabs {
  field = each("Mark", "Comment")
  play(() => {
    (course, ode, _) = ode_handed_in()
    course.hand_in(course.enroll("Bo"), ode)
    desk = open_piece(course, "Ann", ode)
    save_typed(desk, "12.50")
    desk.click("Next")
    desk.type(field, "14")
    for label in ["Previous", "Stay here"] { desk.click(label) }
    desk.back()
    desk.click("Stay here")
    expect desk.texts(css("h1")) == ["Bo"] and desk.value(field) == "14"

    for label in ["Previous", "Discard it"] { desk.click(label) }
    expect desk.texts(css("h1")) == ["Ann"]
    expect desk.value("Mark") == "12.5" and desk.value("Comment") == ""
  })
}

test "typing isn't lost if its student is removed meanwhile" with test_tabs {
  play(() => {
    (course, ode, _) = ode_handed_in()
    desk = open_piece(course, "Ann", ode)
    desk.type("Comment", "Fine ending")
    course.set_removed("Ann", true)
    wait(5s)
    expect desk.screen().contains("has been removed") and desk.screen().contains("Fine ending")
  })
}

test "a missed piece that's due again can have its mark cleared, but not changed" with test_tabs {
  play(() => {
    course = poetry()
    (_, ode) = (course.enroll("Bo"), course.post("Ode", out_of: 20))
    wait_until(friday + 1h)
    course.mark("Bo", ode, 0)
    course.move(ode, friday + 24h)
    desk = open_list(course, ode)
    desk.click("Mark Bo's piece")
    expect desk.texts(css("form button")) == ["Clear mark"]
    for label in ["Clear mark", "Clear it"] { desk.click(label) }
    expect whats_saved(desk) == ["Not marked"]
  })
}

test "a revision that overtakes a save refuses it, and the screen doesn't move on" with test_tabs {
  play(() => {
    (course, ode, ann) = ode_handed_in()
    desk = open_piece(course, "Ann", ode)
    desk.set_network(:late_request(5s))
    save_typed(desk, "14", button: "Save and next")
    course.revise(ann, ode, "Fog")
    wait(10s)
    expect desk.has_text(css(".form-error"), "The work has changed since you opened it")
    expect whats_saved(desk) == ["Not marked"] and desk.value("Mark") == "14"
  })
}
