// The proofs stop at the server. In these scenes, Ann and Bo take turns at one browser.
import test_tabs { BrowserTab, TabStorageArea, css, open_tab }
import server/scenarios { TestClient, becomes_true, wait }
import ./account { sign_in_by_form }
import ./classroom { poetry }
import ./main { play }

with scenarios

type Writing = first_version | revision

// Ann has reserved two days, and leaves a draft in this tab. Her client is on another device.
fn ann_types(writing: Writing) -> (TestClient, BrowserTab) {
  course = poetry()
  (ann, _, ode) = (course.enroll("Ann"), course.enroll("Bo"), course.post("Ode"))
  course.reserve(ann, ode, 2)
  if writing is :revision { course.hand_in(ann, ode, "Early mists") }
  tab = open_tab("/courses/{course.id}/{ode}")
  sign_in_by_form(tab, "ann", "a-password")
  if writing is :revision { tab.click("Revise") }
  tab.type("Text to hand in", "Season of mists")
  wait(5s)
  (ann, tab)
}

fn sign_out(tab: BrowserTab) {
  tab.click("Account menu")
  tab.click("Sign out")
  if tab.is_visible("Erase and sign out") { tab.click("Erase and sign out") }
}

fn expect_nothing_of_anns(tab: BrowserTab) {
  expect tab.value("Text to hand in") == "" and not tab.screen().contains("mists")
  expect tab.is_visible("5 of 5 late days left")
}

test "a classmate who signs in next isn't shown a draft" with test_tabs {
  writing = each(Writing.all)
  play(() => {
    (_, tab) = ann_types(writing)
    address = tab.address()
    sign_out(tab)
    tab.visit(address)
    expect not tab.screen().contains("mists")
    sign_in_by_form(tab, "bo", "a-password")
    expect_nothing_of_anns(tab)
    tab.type("Text to hand in", "O wild west wind")
    wait(5s)

    sign_out(tab)
    sign_in_by_form(tab, "ann", "a-password")
    tab.visit(address)
    if writing is :revision { tab.click("Revise") }
    expect tab.value("Text to hand in") == if writing is :revision { "Early mists" } else { "" }
    expect not tab.screen().contains("west wind")
  })
}

test "a classmate who signs in over a screen whose session has ended isn't shown a draft"
    with test_tabs {
  writing = each(Writing.all)
  play(() => {
    (ann, tab) = ann_types(writing)
    ann.send(Server.account.change_password("a-password", "another-password"))
    expect becomes_true(2m, () => tab.is_visible("Your session has ended."))
    expect not tab.is_visible("Text to hand in") and not tab.screen().contains("mists")
    sign_in_by_form(tab, "bo", "a-password")
    expect_nothing_of_anns(tab)
  })
}

test "a classmate who finds a tab that was left open, or presses Back, isn't shown a draft"
    with test_tabs {
  writing = each(Writing.all)
  play(() => {
    (_, forgotten) = ann_types(writing)
    address = forgotten.address()
    tab = open_tab(address)
    tab.click("Courses")
    sign_out(tab)
    wait(5s)
    expect not forgotten.screen().contains("mists")

    sign_in_by_form(tab, "bo", "a-password")
    wait(5s)
    expect not forgotten.screen().contains("mists")
    tab.back()
    expect tab.address() == address
    expect_nothing_of_anns(tab)
  })
}

test "a draft isn't erased unless its author agrees, even if their session expires" with test_tabs {
  writing = each(Writing.all)
  play(() => {
    (_, tab) = ann_types(writing)
    address = tab.address()
    for label in ["Account menu", "Sign out", "Stay signed in"] { tab.click(label) }
    tab.close()
    wait(24h * 31)

    later = open_tab(address)
    sign_in_by_form(later, "ann", "a-password")
    expect later.screen().contains("Season of mists")
  })
}

// Anyone at a browser can read all of its storage. A test is only shown the signed-in account's
// part, so the author signs in again to look at theirs.
fn expect_nothing_stored(tab: BrowserTab, author: Str = "ann") {
  sign_in_by_form(tab, author, "a-password")
  for area in TabStorageArea.all {
    for key in tab.stored_keys(area) {
      expect not (tab.stored(area, key) else "").contains("mists")
    }
  }
}

test "signing out leaves no draft in the browser's storage" with test_tabs {
  play(() => {
    (_, tab) = ann_types(:first_version)
    sign_out(tab)
    expect_nothing_stored(tab)
  })
}

test "signing out while a hand-in is stuck on its way leaves no draft in storage" with test_tabs {
  writing = each(Writing.all)
  play(() => {
    (_, tab) = ann_types(writing)
    tab.set_network(:offline)
    press_hand_in(tab)
    sign_out(tab)
    wait(1m)
    tab.set_network(:ok)
    tab.close()
    expect_nothing_stored(open_tab("/"))
  })
}

test "a hand-in that's refused just after its author has signed out leaves no draft in storage"
    with test_tabs {
  play(() => {
    course = poetry()
    (ann, ode) = (course.enroll("Ann"), course.post("Ode"))
    tab = open_tab("/courses/{course.id}/{ode}")
    sign_in_by_form(tab, "ann", "a-password")
    tab.type("Text to hand in", "Season of mists")
    tab.set_network(:late_request(5s))
    press_hand_in(tab)
    sign_out(tab)
    course.hand_in(ann, ode, "From the phone")
    wait(1m)
    expect_nothing_stored(tab)
  })
}

test "a teacher who signs out leaves nothing of a mark in the browser" with test_tabs {
  is_saved = each(true, false)
  play(() => {
    course = poetry()
    (ann, ode) = (course.enroll("Ann"), course.post("Ode"))
    course.hand_in(ann, ode)
    tab = open_tab("/teaching/{course.id}/assignments/{ode}/work/{course.id_of("Ann")}")
    sign_in_by_form(tab, "tess", "a-password")
    tab.type("Mark", "14")
    tab.type("Comment", "Too many mists")
    if is_saved { tab.click("Save") }
    wait(5s)
    tab.set_allowed(:dialogs, true)
    sign_out(tab)
    expect_nothing_stored(tab, author: "tess")
  })
}

type Move = type_more | go_home | reload | open_another_tab | close_tab | hand_in | fail_to_hand_in
type Moves = List<Move> where it.size <= 4

fn press_hand_in(tab: BrowserTab) {
  for label in ["Hand in", "Yes, hand it in", "Hand in this version"] {
    if tab.texts(css("button")).has(label) { tab.click(label) }
  }
}

test "whatever a student has done at a browser, signing out leaves none of their work there" (
  writing: Writing,
  moves: Moves,
) with test_tabs {
  set_time_limit(5m)
  play(() => {
    var tab = ann_types(writing).1
    address = tab.address()
    for move in moves {
      match move {
        :type_more => {
          if tab.address() != address { tab.visit(address) }
          if tab.is_visible("Revise") { tab.click("Revise") }
          tab.type("Text to hand in", "{tab.value("Text to hand in")} and mists")
        }
        :go_home => tab.click("Courses")
        :reload => tab.reload()
        :open_another_tab => tab = open_tab(address)
        :close_tab => {
          tab.close()
          tab = open_tab("/")
        }
        :hand_in => press_hand_in(tab)
        :fail_to_hand_in => {
          tab.set_network(:offline, optional: true)
          press_hand_in(tab)
          wait(40s)
          tab.set_network(:ok)
          wait(20s)
        }
      }
    }

    sign_out(tab)
    expect_nothing_stored(tab)
  })
}
