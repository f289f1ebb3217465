// A mark that was typed for one version isn't saved for another until the teacher has been told.
import calls { Edit }
import test_tabs { BrowserTab, css }
import server/scenarios { wait }
import ./assignments { MoreTime }
import ./classroom { friday, poetry, wait_until }
import ./main { play }
import ./marking { Entry, SavedMark, listed_marks, ode_handed_in, open_piece, save_typed }

with scenarios

fn is_told(desk: BrowserTab) -> Bool {
  desk.texts(css(".form-error")).any(it => it.starts_with("The work has changed"))
}

fn leave_and_come_back(desk: BrowserTab) {
  desk.visit("/healthz")  // This is no screen of the page's, so it stands for another site.
  desk.back()
}

type Return = reload | back | closed_tab

test "typing that comes back is refused once, just if the work has been revised" with test_tabs {
  (way, is_revised) = (each(Return.all), each(true, false))
  play(() => {
    course = poetry()
    (ann, ode) = (course.enroll("Ann"), course.post("Ode", out_of: 20))
    rest = "\nAnd so on.".repeat(80)
    course.hand_in(ann, ode, "No thesis.{rest}")
    var desk = open_piece(course, "Ann", ode)
    desk.type("Mark", "8")
    desk.type("Comment", "There is no thesis")
    if is_revised { course.revise(ann, ode, "A fine thesis.{rest}") }
    match way {
      :reload => desk.reload()
      :back => leave_and_come_back(desk)
      :closed_tab => {
        desk.close()
        desk = open_piece(course, "Ann", ode)
      }
    }

    desk.click("Save")
    expect is_told(desk) == is_revised
    expect desk.value("Mark") == "8" and desk.value("Comment") == "There is no thesis"
    if is_revised {
      expect course.basis("Ann", ode).mark is none
      wait(3s)
      save_typed(desk, "15")
    }

    expect course.basis("Ann", ode).mark?.entry.comment == "There is no thesis"
    desk.click("Ode")
    expect listed_marks(desk) == [if is_revised { "15 / 20" } else { "8 / 20" }, "Marked"]
  })
}

test "a 0 that was typed for no work isn't saved for a hand-in until she's told" with test_tabs {
  play(() => {
    course = poetry()
    (bo, ode) = (course.enroll("Bo"), course.post("Ode", out_of: 20))
    wait_until(friday + 19h)
    desk = open_piece(course, "Bo", ode)
    desk.type("Mark", "0")
    tuesday = Edit.of(MoreTime { due: none }, MoreTime { due: friday + 96h })
    _ = course.teacher.send(
      Server.assignments.give_time(course.id, ode, course.id_of("Bo"), tuesday)
    )
    course.hand_in(bo, ode)

    desk.reload()
    desk.click("Save")
    expect is_told(desk) and course.basis("Bo", ode).mark is none
    wait(3s)
    desk.click("Save")
    expect course.basis("Bo", ode).mark == SavedMark { entry: Entry { points: 0 }, version: 1 }
  })
}

test "she's told of a revision that comes just after a refusal about the mark" with test_tabs {
  play(() => {
    (course, ode, ann) = ode_handed_in()
    desk = open_piece(course, "Ann", ode)
    course.mark("Ann", ode, 12)
    desk.set_network(:late_reply(1s))
    save_typed(desk, "8")
    course.revise(ann, ode, "Fog")
    wait(3s)
    expect is_told(desk) and desk.value("Mark") == "8"
  })
}
