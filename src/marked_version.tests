// A mark that was typed for one version isn't saved for another until the teacher has been told.
import test_tabs { BrowserTab, css, open_tab }
import server/scenarios { wait }
import ./account { sign_in_by_form }
import ./classroom { Classroom, friday, ode_handed_in, poetry, saturday, wait_until }
import ./main { play }
import ./marking { Entry, SavedMark }
import ./screens { listed_marks, open_piece, save_typed }

with scenarios

fn is_told(desk: BrowserTab) -> Bool {
  desk.texts(css(".form-error")).any(it => it.starts_with("The work has changed"))
}

type Return = reload | back | closed_tab

// Returns the tab that she's then in.
fn come_back(desk: BrowserTab, way: Return, course: Classroom, ode: Str) -> BrowserTab {
  match way {
    :reload => desk.reload()
    :back => {
      desk.visit("/healthz")  // This is no screen of the page's, so it stands for another site.
      desk.back()
    }
    :closed_tab => {
      wait(5s)  // Stet takes a moment to keep typing on the device.
      desk.close()
      return open_piece(course, "Ann", ode)
    }
  }

  desk
}

test "typing that comes back is refused once, just if the work has been revised" with test_tabs {
  (way, is_revised) = (each(Return.all), each(true, false))
  play(() => {
    course = poetry()
    (ann, ode) = (course.enroll("Ann"), course.post("Ode", out_of: 20))
    rest = "\nAnd so on.".repeat(80)
    course.hand_in(ann, ode, "No thesis.{rest}")
    var desk = open_piece(course, "Ann", ode)
    desk.type("Mark", "8")
    desk.type("Comment", "There is no thesis")
    if is_revised { course.revise(ann, ode, "A fine thesis.{rest}") }
    desk = come_back(desk, way, course, ode)

    desk.click("Save")
    expect is_told(desk) == is_revised
    expect desk.value("Mark") == "8" and desk.value("Comment") == "There is no thesis"
    if is_revised {
      expect course.basis("Ann", ode).mark is none
      wait(3s)
      save_typed(desk, "15")
    }

    expect course.basis("Ann", ode).mark?.entry.comment == "There is no thesis"
    desk.click("Ode")
    expect listed_marks(desk) == [if is_revised { "15 / 20" } else { "8 / 20" }, "Marked"]
  })
}

test "typing that comes back after the teacher's session has ended is refused for revised work"
    with test_tabs {
  play(() => {
    (course, ode, ann) = ode_handed_in()
    desk = open_tab("/teaching/{course.id}/assignments/{ode}/work/{course.id_of("Ann")}")
    sign_in_by_form(desk, "tess", "a-password")
    desk.type("Mark", "8")
    course.teacher.send(Server.account.change_password("a-password", "another-password"))
    course.revise(ann, ode, "Fog")
    desk.reload()
    sign_in_by_form(desk, "tess", "another-password")
    desk.click("Save")
    expect is_told(desk) and desk.value("Mark") == "8"
  })
}

test "a 0 that was typed for no work isn't saved for a hand-in until the teacher is told"
    with test_tabs {
  play(() => {
    course = poetry()
    (bo, ode) = (course.enroll("Bo"), course.post("Ode", out_of: 20))
    wait_until(saturday)
    desk = open_piece(course, "Bo", ode)
    desk.type("Mark", "0")
    course.give_time("Bo", ode, friday + 96h)
    course.hand_in(bo, ode)

    desk.reload()
    desk.click("Save")
    expect is_told(desk) and course.basis("Bo", ode).mark is none
    wait(3s)
    desk.click("Save")
    expect course.basis("Bo", ode).mark == SavedMark { entry: Entry { points: 0 }, version: 1 }
  })
}

test "the teacher is told of a revision that comes just after a refusal about the mark"
    with test_tabs {
  play(() => {
    (course, ode, ann) = ode_handed_in()
    desk = open_piece(course, "Ann", ode)
    course.mark("Ann", ode, 12)
    desk.set_network(:late_reply(1s))
    save_typed(desk, "8")
    course.revise(ann, ode, "Fog")
    wait(3s)
    expect is_told(desk) and desk.value("Mark") == "8"
  })
}

test "unsaved typing for one piece refuses no save of another, and just one of its own"
    with test_tabs {
  play(() => {
    (course, ode, ann) = ode_handed_in()
    (bo, haiku) = (course.enroll("Bo"), course.post("Haiku", out_of: 10))
    for (student, id) in [(ann, haiku), (bo, ode)] { course.hand_in(student, id) }
    desk = open_piece(course, "Ann", ode)
    desk.type("Mark", "8")
    for text in ["Fog", "Haze"] { course.revise(ann, ode, text) }
    for (student, id) in [(ann, haiku), (bo, ode)] { course.revise(student, id, "Rain") }

    for (name, id, typed, saved) in [("Bo", ode, "12", "12 / 20"), ("Ann", haiku, "7", "7 / 10")] {
      other = open_piece(course, name, id)
      save_typed(other, typed)
      expect not is_told(other) and other.is_visible("Saved: {saved}")
    }

    desk.reload()
    desk.click("Save")
    expect is_told(desk) and course.basis("Ann", ode).mark is none
    wait(3s)
    desk.click("Save")
    expect desk.is_visible("Saved: 8 / 20")
  })
}

type Ending = left_open | discarded | saved

// Using the menu has the page quote her typing after a reload, where it would have put it back.
type Move = revise | type_again | use_menu | save | come_back(Return) | type_in_another_tab(Ending)
type Moves = List<Move> where it.size <= 4

// The comment names the version that she's reading as she types it.
fn type_for_whats_shown(desk: BrowserTab, mark: Str = "8") {
  desk.type("Mark", mark)
  desk.type("Comment", "For {desk.texts(css("article")).join("")}.")
}

// If her typing is only quoted, she copies it into the form.
fn save_what_came_back(desk: BrowserTab) {
  if desk.screen().cut_text("You had typed:").1?.cut_text("For ").1 is some(quoted) {
    desk.type("Comment", "For {quoted.cut('.').0}.")
    desk.click("Dismiss")
  }

  wait(3s)
  save_typed(desk, "8")
}

// She types a mark, makes these moves, and saves.
fn expect_no_mark_for_unread_work(moves: [Move]) {
  play(() => {
    course = poetry()
    (ann, ode) = (course.enroll("Ann"), course.post("Ode", out_of: 20))
    course.hand_in(ann, ode, "Version 1")
    var desk = open_piece(course, "Ann", ode), version = 1, told_of = 0
    var outdated = List<Text>()
    type_for_whats_shown(desk)
    for move in moves + [Move.save] {
      match move {
        :revise => {
          version += 1
          outdated.clear()
          course.revise(ann, ode, "Version {version}")
        }
        :type_again => type_for_whats_shown(desk)
        :use_menu => {
          desk.click("Account menu")
          desk.press("escape")
        }
        :come_back(way) => {
          desk = come_back(desk, way, course, ode)
          if desk.is_visible("Outdated") { outdated += desk.texts(css(".saved .written")) }
        }
        :type_in_another_tab(ending) => {
          other = open_piece(course, "Ann", ode)
          type_for_whats_shown(other, mark: "{Int(ending)}")
          match ending {
            :left_open => {}
            :discarded => for label in ["Ode", "Discard it"] { other.click(label) }
            :saved => other.click("Save")
          }
        }
        :save => {
          save_what_came_back(desk)
          if is_told(desk) { told_of = version }
          expect told_of != 1

          // One refusal is all that it takes.
          if desk.count(css(".form-error")) > 0 { save_what_came_back(desk) }
          saved = course.basis("Ann", ode).mark else panic("her second try was refused too")
          expect saved.version == version and saved.entry.comment == desk.value("Comment")

          // She may save a mark again if the screen opened with it labeled as outdated.
          expect saved.entry.comment == "For Version {version}."
            or told_of == version
            or outdated.has(saved.entry.comment)
        }
      }
    }
  })
}

test "whatever the teacher does first, a mark is for the version that she read or was told of" (
  before: Moves,
  after: Moves,
) with test_tabs {
  set_time_limit(5m)
  expect_no_mark_for_unread_work(before + [Move.revise] + after)
}

test "no way back to a mark's typing, with any one other move, saves it for unread work"
    with test_tabs {
  set_time_limit(5m)
  moves = [Move.type_again, :use_menu, :save]
    + Return.all.map(way => Move.come_back(way))
    + Ending.all.map(ending => Move.type_in_another_tab(ending))
  (move, way) = (each(moves), each(Return.all))
  if each(true, false) {
    expect_no_mark_for_unread_work([move, :type_again, :revise, :come_back(way)])
  } else {
    expect_no_mark_for_unread_work([:revise, move, :come_back(way)])
  }
}

type Fate = saved | discarded | erased

test "typing that has gone doesn't refuse a mark for a later version" with test_tabs {
  (fate, way) = (each(Fate.all), each(Return.all))
  play(() => {
    (course, ode, ann) = ode_handed_in()
    var desk = open_piece(course, "Ann", ode)
    desk.type("Mark", "8")
    desk = come_back(desk, way, course, ode)
    match fate {
      :saved => desk.click("Save and next")
      :discarded => for label in ["Ode", "Discard it"] { desk.click(label) }
      :erased => {
        desk.type("Mark", "")
        desk.click("Ode")
      }
    }

    course.revise(ann, ode, "Fog")
    desk.back()
    wait(3s)
    expect desk.value("Mark") == if fate is :saved { "8" } else { "" }
    desk.reload()
    save_typed(desk, "15")
    expect course.basis("Ann", ode).mark == SavedMark { entry: Entry { points: 15 }, version: 2 }
  })
}

test "a browser's note of the version that was typed for is read as earlier releases wrote it"
    with test_tabs {
  (noted, is_outdated) = each(("0", true), ("1", true), ("2", false))
  play(() => {
    (course, ode, ann) = ode_handed_in()
    course.revise(ann, ode, "Fog")
    desk = open_piece(course, "Ann", ode)
    desk.store(:local, "typed for/{ode}/{course.id_of("Ann")}/a closed tab", noted)
    desk.reload()
    save_typed(desk, "8")
    expect is_told(desk) == is_outdated
  })
}
