// What a student's screens show of their deadlines and their wallet.
import calls { Edit, Seen }
import test_server { every_time }
import test_tabs { BrowserTab, css }
import server/scenarios { becomes_true, wait }
import ./assignments { Details }
import ./classroom { Classroom, friday, poetry, reserving, wait_until }
import ./courses { Settings }
import ./main { play }
import ./my_work

with scenarios

// Counts the coins that are drawn as left, reserved and spent.
fn coins(tab: BrowserTab) -> (Int, Int, Int) {
  (
    tab.count(css(".coins .left")),
    tab.count(css(".coins .reserved")),
    tab.count(css(".coins .spent")),
  )
}

fn pick(tab: BrowserTab, label: Str) { tab.click(css(".choice", showing: label)) }

test "a student reserves days, and gives one back" with test_tabs {
  play(() => {
    course = poetry()
    tab = course.enroll("Ann").open_tab("/courses/{course.id}/{course.post("Ode")}")
    pick(tab, "3 late days")
    tab.click("Reserve 3 late days")
    expect tab.is_visible("2 of 5 late days left") and coins(tab) == (2, 3, 0)
    expect tab.texts(css(".legend li")) == ["3 reserved", "0 spent"]
    expect tab.has_text(
      css(".due-line"),
      "Due for the class Fri, Mar 5, 5:00 PM, and for you Mon, Mar 8, 5:00 PM",
    )

    wait(1s)
    pick(tab, "2 late days")
    tab.click("Give back 1 late day")
    expect coins(tab) == (3, 2, 0)
  })
}

test "only the deadlines that the server would allow are offered" with test_tabs {
  play(() => {
    course = poetry()
    (ann, ode, haiku) = (course.enroll("Ann"), course.post("Ode"), course.post("Haiku", limit: 1))
    course.reserve(ann, ode, 3)
    course.reserve(ann, haiku, 1)
    tab = ann.open_tab("/courses/{course.id}/{haiku}")
    expect tab.texts(css(".choice small")) == ["On time", "1 late day"]

    tab.close()  // An open tab would go on asking for changes through five simulated days.
    wait_until(friday + 25h)
    expect ann.open_tab("/courses/{course.id}/{ode}").texts(css(".choice b"))
      == ["Sun, Mar 7, 5:00 PM", "Mon, Mar 8, 5:00 PM", "Tue, Mar 9, 5:00 PM"]
  })
}

test "of two open screens that reserve the same days, the second is told what's left"
    with test_tabs {
  play(() => {
    course = poetry()
    ann = course.enroll("Ann")
    laptop = ann.open_tab("/courses/{course.id}/{course.post("Ode")}")
    phone = ann.open_tab("/courses/{course.id}/{course.post("Haiku")}", browser: "phone")
    pick(laptop, "4 late days")
    pick(phone, "3 late days")
    phone.set_network(:late_request(2s))
    phone.click("Reserve 3 late days")
    laptop.click("Reserve 4 late days")
    expect becomes_true(5s, () => phone.is_visible("You have only 1 late day left."))
    expect coins(phone) == (1, 4, 0) and coins(laptop) == (1, 4, 0)
  })
}

test "days are reserved once, whatever the network does" with test_tabs {
  play(() => {
    course = poetry()
    tab = course.enroll("Ann").open_tab("/courses/{course.id}/{course.post("Ode")}")
    pick(tab, "2 late days")
    tab.set_network(each(:lost_request(1), :lost_reply(1), :repeat(5s)))
    tab.click("Reserve 2 late days")
    wait(45s)
    expect coins(tab) == (3, 2, 0)
  })
}

test "lists follow the student's own deadlines, and an open screen sees one pass" with test_tabs {
  play(() => {
    course = poetry()
    (ann, ode) = (course.enroll("Ann"), course.post("Ode"))
    _ = course.post("Haiku", due: friday + 24h)
    course.reserve(ann, ode, 2)
    wait_until(friday + 24h - 2m)
    tab = ann.open_tab("/")
    expect tab.texts(css(".assignment h3")) == ["Haiku", "Ode"] and coins(tab) == (3, 2, 0)
    tab.click("Poetry")
    expect tab.texts(css("section :is(h2, h3, .badge)"))
      == ["To do", "Haiku", "Ode", "2 days reserved"]

    wait(3m)
    expect tab.texts(css("section :is(h2, h3)")) == ["To do", "Ode", "Missed", "Haiku"]
    tab.click("Courses")
    expect tab.texts(css(".assignment p")) == ["Poetry · Due Sun, Mar 7, 5:00 PM · in 23 hours"]
  })
}

test "a student who is 25 hours late pays two of three days, and revises for free" with test_tabs {
  play(() => {
    course = poetry()
    (ann, ode) = (course.enroll("Ann"), course.post("Ode"))
    course.reserve(ann, ode, 3)
    wait_until(friday + 25h + 1s)
    tab = ann.open_tab("/courses/{course.id}/{ode}")
    tab.type("Text to hand in", "O wild west wind")
    expect tab.is_visible("4 words, 16 characters")
    expect tab.is_visible("Handing in now uses 2 late days, and you get 1 back.")
    tab.click("Hand in")
    tab.click("Yes, hand it in")
    expect tab.is_visible(
      "Handed in Sat, Mar 6, 6:00 PM, using 2 late days. You got 1 late day back."
    )
    expect tab.is_visible("You can revise this until Sun, Mar 7, 5:00 PM, at no cost.")

    tab.click("Revise")
    tab.type("Text to hand in", "O mild west wind")
    tab.click("Hand in this version")
    expect tab.texts(css(".written")) == ["O mild west wind"] and coins(tab) == (3, 0, 2)
    tab.click("Poetry")
    expect tab.texts(css(".badge")) == ["2 days spent", "1 came back"]
  })
}

test "a draft outlasts a reload, and the deadline passing as it's typed" with test_tabs {
  play(() => {
    course = poetry()
    (ann, ode) = (course.enroll("Ann"), course.post("Ode"))
    wait_until(friday - 1m)
    tab = ann.open_tab("/courses/{course.id}/{ode}")
    tab.type("Text to hand in", "O wild")
    wait(100s)
    expect tab.is_visible("Your deadline has passed. Ask your teacher if you need more time.")
    expect not tab.is_visible("Hand in")
    tab.reload()
    expect tab.value("Text to hand in") == "O wild"
  })
}

test "work is handed in once, whatever the network does" with test_tabs {
  play(() => {
    course = poetry()
    (ann, ode) = (course.enroll("Ann"), course.post("Ode"))
    course.reserve(ann, ode, 2)
    tab = ann.open_tab("/courses/{course.id}/{ode}")
    tab.type("Text to hand in", "O wild west wind")
    tab.click("Hand in")
    tab.set_network(each(:lost_request(1), :lost_reply(1), :repeat(5s)))
    tab.click("Yes, hand it in")
    wait(45s)
    expect tab.is_visible("Handed in Mon, Mar 1, 9:00 AM, on time. You got 2 late days back.")
    expect coins(tab) == (5, 0, 0) and not tab.has_text(css("body"), "already")
  })
}

test "a reload after a hand-in's reply was lost says that it was saved, and drops the draft"
    with test_tabs {
  play(() => {
    course = poetry()
    tab = course.enroll("Ann").open_tab("/courses/{course.id}/{course.post("Ode")}")
    tab.type("Text to hand in", "O wild west wind")
    tab.click("Hand in")
    tab.set_network(:lost_reply(every_time))
    tab.click("Yes, hand it in")
    tab.set_network(:ok)
    tab.reload()
    wait(20s)
    expect tab.screen().contains("The form that you sent before this page loaded was saved.")
    expect tab.stored_keys(:unsent).is_empty()
  })
}

test "a draft can still be read if another screen hands in first" with test_tabs {
  play(() => {
    course = poetry()
    (ann, ode) = (course.enroll("Ann"), course.post("Ode"))
    laptop = ann.open_tab("/courses/{course.id}/{ode}")
    laptop.type("Text to hand in", "A better ending")
    course.hand_in(ann, ode, "From the phone")
    expect becomes_true(15s, () => laptop.is_visible("From the phone"))
    expect laptop.screen().contains("A better ending")
  })
}

test "each course has a wallet of its own, and what's due in them is in one list" with test_tabs {
  play(() => {
    course = poetry()
    settings = Settings { name: "Logic", term: "Spring 2027", late_days: 2 }
    logic = Classroom { ..course, id: course.teacher.send(Server.courses.create(settings)) }
    ann = course.enroll("Ann")
    _ = ann.send(Server.my_courses.join(logic.code()))
    tab = ann.open_tab("/")
    expect tab.is_visible("Nothing is due. Enjoy it.")

    (ode, proofs) = (course.post("Ode"), logic.post("Proofs"))
    course.reserve(ann, ode, 1)
    logic.reserve(ann, proofs, 2)
    expect ann.send(reserving(course, proofs, 3)) fails e and e.kind is :not_found
    tab.reload()
    expect tab.texts(css(".course > p")) == ["0 late days left", "4 late days left"]
    expect tab.texts(css(".assignment h3")) == ["Ode", "Proofs"]
    expect tab.texts(css(".date-tile b")) == ["6", "7"]
  })
}

test "work can still be read after its deadline, but not revised" with test_tabs {
  play(() => {
    course = poetry()
    (ann, ode) = (course.enroll("Ann"), course.post("Ode"))
    course.hand_in(ann, ode, "Season of mists")
    wait_until(friday + 1s)
    tab = ann.open_tab("/courses/{course.id}/{ode}")
    expect tab.is_visible("Season of mists") and not tab.is_visible("Revise")
  })
}

test "a draft can be found after its assignment is deleted and posted again" with test_tabs {
  play(() => {
    course = poetry()
    (ann, ode) = (course.enroll("Ann"), course.post("Ode"))
    tab = ann.open_tab("/courses/{course.id}/{ode}")
    tab.type("Text to hand in", "Season of mists")
    tab.click("Courses")
    delete_ode(course, ode)
    _ = course.post("Ode")
    tab.reload()
    expect is_found_from_home(tab, "Season of mists")
  })
}

type Mishap = deleted | removed | too_late | handed_in_elsewhere

test "whatever becomes of its assignment, a draft can be found from the first screen"
    with test_tabs {
  (mishap, is_revision) = (each(Mishap.all), each(false, true))
  if is_revision and mishap is :deleted { return }  // An assignment that has work can't be.
  play(() => {
    course = poetry()
    (ann, ode) = (course.enroll("Ann"), course.post("Ode"))
    if is_revision { course.hand_in(ann, ode, "Fog") }
    tab = ann.open_tab("/courses/{course.id}/{ode}")
    if is_revision { tab.click("Revise") }
    draft = "Season of mists and mellow fruitfulness. ".repeat(10) + "The end"
    tab.type("Text to hand in", draft)
    tab.close()

    match mishap {
      :deleted => delete_ode(course, ode)
      :removed => course.set_removed("Ann", true)
      :too_late => wait_until(friday + 1s)
      :handed_in_elsewhere => if is_revision {
        course.revise(ann, ode, "Rain")
      } else {
        course.hand_in(ann, ode)
      }
    }

    expect is_found_from_home(ann.open_tab("/"), draft)
  })
}

fn delete_ode(course: Classroom, id: Str) {
  seen = Seen.of(Details { title: "Ode", due: friday })
  course.teacher.send(Server.assignments.delete(course.id, id, seen))
}

// Follows each link of the first screen, as someone would who has lost the address.
fn is_found_from_home(tab: BrowserTab, draft: Str) -> Bool {
  tab.visit("/")
  tab.texts(css("main a")).any(link => {
    tab.visit("/")
    tab.click(css("main a", text: link))
    tab.screen().contains(draft)
  })
}

const too_late = "Your deadline has passed. Ask your teacher if you need more time."

test "someone who is revising is told when their time is up" with test_tabs {
  play(() => {
    course = poetry()
    (ann, ode) = (course.enroll("Ann"), course.post("Ode"))
    course.hand_in(ann, ode)
    wait_until(friday - 10s)
    tab = ann.open_tab("/courses/{course.id}/{ode}")
    tab.click("Revise")
    wait(20s)
    expect tab.is_visible(too_late) and not tab.is_visible("This uses no more late days.")
  })
}

type Ending = unchanged | postponed | brought_forward | more_time

test "an open form offers to hand in just when the server would accept it" with test_tabs {
  (ending, is_revision, waited) = (each(Ending.all), each(false, true), each(20s, 40s))
  play(() => {
    course = poetry()
    (ann, ode) = (course.enroll("Ann"), course.post("Ode"))
    if is_revision { course.hand_in(ann, ode, "Fog") }
    wait_until(friday - 30s)
    tab = ann.open_tab("/courses/{course.id}/{ode}")
    if is_revision { tab.click("Revise") }
    tab.type("Text to hand in", "Mists")

    match ending {
      :unchanged => {}
      :postponed => course.move(ode, friday + 1h)
      :brought_forward => course.move(ode, friday - 20s)
      :more_time => course.give_time("Ann", ode, friday + 1h)
    }

    wait(waited)
    is_offered = tab.count(css("form button.primary")) == 1
    expect tab.is_visible(too_late) != is_offered and tab.value("Text to hand in") == "Mists"
    reply = if is_revision {
      ann.post_call(Server.my_work.revise(course.id, ode, Edit.of("Fog", "Mists")))
    } else {
      ann.post_call(Server.my_work.hand_in(course.id, ode, "Mists"))
    }

    expect is_offered == (reply.status() == 200)
  })
}
