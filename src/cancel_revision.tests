// Cancel erases a revision's draft, so it asks first if that would lose anything.
import test_tabs { BrowserTab, css }
import server/scenarios { wait }
import ./assignments { give_ann_time }
import ./classroom { friday, poetry, wait_until }
import ./main { play }

with scenarios

const field = "Text to hand in"

fn is_asking(tab: BrowserTab) -> Bool { tab.count(css("dialog")) == 1 }

fn listed_drafts(tab: BrowserTab) -> List<Text> {
  tab.visit("/")
  tab.texts(css(".draft"))
}

test "a revision outlasts its deadline and a declined Cancel, and goes once that's agreed to"
    with test_tabs {
  play(() => {
    course = poetry()
    (ann, ode) = (course.enroll("Ann"), course.post("Ode", out_of: 20))
    course.hand_in(ann, ode, "O wild west wind")
    wait_until(friday - 1m)
    tab = ann.open_tab("/courses/{course.id}/{ode}")
    for label in ["Revise", "Cancel"] { tab.click(label) }
    expect not is_asking(tab) and tab.is_visible("Revise")

    tab.click("Revise")
    tab.type(field, "A better one")
    wait(2m)
    tab.click("Cancel")
    expect is_asking(tab)
    tab.click("Keep them")
    give_ann_time(course, course.teacher, ode, friday + 96h)
    wait(5s)
    tab.click("Hand in this version")
    expect course.piece(ann, ode).work == "A better one"

    tab.click("Revise")
    tab.type(field, "Worse")
    for label in ["Cancel", "Erase them"] { tab.click(label) }
    expect tab.texts(css(".written")) == ["A better one"] and listed_drafts(tab).is_empty()
    expect course.piece(ann, ode).work == "A better one"
  })
}
