// Cancel erases a revision's draft, so it asks first if that would lose anything.
import test_tabs { BrowserTab, css }
import server/scenarios { wait }
import ./classroom { friday, poetry, wait_until }
import ./main { play }

with scenarios

const field = "Text to hand in"

fn is_asking(tab: BrowserTab) -> Bool { tab.count(css("dialog")) == 1 }

fn listed_drafts(tab: BrowserTab) -> List<Text> {
  tab.visit("/")
  tab.texts(css(".draft"))
}

test "a revision outlasts its deadline and a declined Cancel, and goes once that's agreed to"
    with test_tabs {
  play(() => {
    course = poetry()
    (ann, ode) = (course.enroll("Ann"), course.post("Ode", out_of: 20))
    course.hand_in(ann, ode, "O wild west wind")
    wait_until(friday - 1m)
    tab = ann.open_tab("/courses/{course.id}/{ode}")
    for label in ["Revise", "Cancel"] { tab.click(label) }
    expect not is_asking(tab) and tab.is_visible("Revise")

    tab.click("Revise")
    tab.type(field, "A better one")
    wait(2m)
    tab.click("Cancel")
    expect is_asking(tab)
    tab.click("Keep them")
    course.give_time("Ann", ode, friday + 96h)
    wait(5s)
    tab.click("Hand in this version")
    expect course.piece(ann, ode).work == "A better one"

    tab.click("Revise")
    tab.type(field, "Worse")
    for label in ["Cancel", "Erase them"] { tab.click(label) }
    expect tab.texts(css(".written")) == ["A better one"] and listed_drafts(tab).is_empty()
    expect course.piece(ann, ode).work == "A better one"
  })
}

// What has happened since she typed.
type Since = nothing | deadline_passed | reloaded | revised_elsewhere

type Answer = keep | escape | erase

test "Cancel only loses a revision's text if that's what's handed in, or the student agrees"
    with test_tabs {
  set_time_limit(5m)
  typed = each("Mists", "Mists ", "mists", "", "Fog")
  (since, answer) = (each(Since.all), each(Answer.all))
  play(() => {
    course = poetry()
    ann = course.enroll("Ann")
    ode = course.post("Ode", due: Clock.now() + 20s)
    course.hand_in(ann, ode, "Mists")
    course.reserve(ann, course.post("Haiku"), 2)
    tab = ann.open_tab("/courses/{course.id}/{ode}")
    tab.click("Revise")
    tab.type(field, "Mists and")
    tab.type(field, typed)
    match since {
      :nothing => {}
      :deadline_passed => wait(30s)
      :reloaded => {
        tab.reload()
        tab.click("Revise")
      }
      :revised_elsewhere => {
        course.revise(ann, ode, "Fog")
        wait(5s)
      }
    }

    (text, handed_in) = (tab.value(field), course.piece(ann, ode).work)
    tab.click("Cancel")
    expect is_asking(tab) == (text != handed_in)
    if is_asking(tab) {
      match answer {
        :keep => tab.click("Keep them")
        :escape => tab.press("escape")
        :erase => tab.click("Erase them")
      }
    }

    is_kept = text != handed_in and answer is not :erase
    expect tab.is_visible(field) == is_kept
    if is_kept { expect tab.value(field) == typed }
    expect listed_drafts(tab).size == if is_kept { 1 } else { 0 }
    expect course.piece(ann, ode).work == handed_in and course.balance(ann) == (3, 2, 0)
  })
}
