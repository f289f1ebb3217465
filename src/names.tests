// No name changes the direction or the order of what's written around it.
import calls { Edit }
import test_tabs
import server/scenarios { TestClient }
import ./classroom { friday, poetry, wait_until }
import ./main { play }
import ./marking { open_list, open_piece }
import ./returning { question }
import ./account

with scenarios

// A test can't see where a letter is drawn. So this puts brackets where Unicode's rules for
// direction seal some text off from the rest, and leaves any other control for the test to trip on.
fn bracketed(text: Str) -> Text { text.replace("\u{2068}", "«").replace("\u{2069}", "»") }

fn rename(person: TestClient, name: Str) {
  _ = person.send(Server.account.rename(Edit.of(person.send(Server.account.me()).name, name)))
}

test "a name that ends in an override doesn't turn a question round" with test_tabs {
  name = each("Ann\u{202e}", "Ann\u{2069}\u{202e}")
  play(() => {
    course = poetry()
    ode = course.post("Ode", out_of: 20)
    rename(course.enroll("Ann"), name)
    for other in ["Bo", "Mira"] { _ = course.enroll(other) }
    wait_until(friday + 19h)
    list = open_list(course, ode)
    list.click("Give 0 for no work")
    expect question(list)[1].starts_with("Ann, Bo, and Mira will see a 0 at once. Anyone")

    course.mark(name, ode, 5)
    desk = open_piece(course, name, ode)
    desk.click("Clear mark")
    expect question(desk)[0] == "Clear Ann's mark of 5?"
  })
}

test "Hebrew names keep their places in a list" with test_tabs {
  play(() => {
    course = poetry()
    ode = course.post("Ode", out_of: 20)
    for (account, name) in [("Tamar", "תמר"), ("David", "דוד"), ("Sarah", "שרה"), ("Ann", "Ann")] {
      rename(course.enroll(account), name)
    }

    wait_until(friday + 19h)
    desk = open_list(course, ode)
    desk.click("Give 0 for no work")
    expect bracketed(question(desk)[1]).starts_with("Ann, «דוד», «שרה», and «תמר» will see a 0")
  })
}
