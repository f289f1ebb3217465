import tasks
import test_tabs { BrowserTab }
import server/scenarios { TestClient, checkpoint, kill, start, wait }
import ./account { signed_in }
import ./classroom { Classroom, friday, poetry, rename, saturday, wait_until }
import ./main { play }
import ./marking { Entry }
import ./people { invited }
import ./screens { listed_marks, mark_shown, open_list, question, spreadsheet_marks, total_shown }

with scenarios

// Neither Ann nor Bo has handed in the ode, which is out of 20. Returns the course, its id and
// them.
fn ode_skipped() -> (Classroom, Text, TestClient, TestClient) {
  course = poetry()
  (course, course.post("Ode", out_of: 20), course.enroll("Ann"), course.enroll("Bo"))
}

test "only the teacher gets the names or gives zeros, and only after the deadline" {
  play(() => {
    (course, ode, ann, bo) = ode_skipped()
    course.set_removed("Bo", true)
    outsiders = [ann, bo, invited("Tom", :teacher).0, signed_in("admin")]
    asking = Server.zeros.recipients(course.id, ode)
    giving = Server.zeros.give(course.id, ode, Seen.of([course.id_of("Ann")]))
    wait_until(friday - 1m)
    expect course.teacher.send(asking) fails e and e.kind is :invalid
    expect course.teacher.send(giving) fails e
      and e.message == "The deadline hasn't passed, so nobody can get 0 yet."

    wait(2m)
    for outsider in outsiders {
      expect outsider.send(asking) fails e and e.kind is :not_found
      expect outsider.send(giving) fails e and e.kind is :not_found
    }

    expect course.recipients(ode) == ["Ann"] and course.returned("Ann", ode) is none
    since = checkpoint()
    course.teacher.send(giving)
    wait(1m)
    expect course.returned("Ann", ode) == 0 and since.outgoing_calls("MAIL").is_empty()
    expect course.piece(ann, ode).standing.status is :missed and course.balance(ann) == (5, 0, 0)
  })
}

test "a student with late days or more time gets no 0 until their own deadline has passed" {
  play(() => {
    (course, ode, ann, bo) = ode_skipped()
    _ = course.enroll("Cy")
    course.give_time("Ann", ode, friday + 48h)
    course.reserve(bo, ode, 1)
    wait_until(friday + 24h - 1m)
    expect course.recipients(ode) == ["Cy"]
    course.give_zeros(ode)
    for student in [ann, bo] { expect course.piece(student, ode).score is none }
    for name in ["Ann", "Bo"] { expect course.basis(name, ode).mark is none }

    wait(2m)
    expect course.recipients(ode) == ["Bo"]
    course.give_zeros(ode)
    expect course.returned("Bo", ode) == 0 and course.balance(bo) == (4, 0, 1)

    wait_until(friday + 48h + 1m)
    expect course.recipients(ode) == ["Ann"]
  })
}

test "a removed student gets no 0 until they're let back in, and it's given again" {
  play(() => {
    (course, ode, _, bo) = ode_skipped()
    wait_until(saturday)
    course.set_removed("Bo", true)
    expect course.recipients(ode) == ["Ann"]
    course.give_zeros(ode)
    course.set_removed("Bo", false)
    expect course.returned("Ann", ode) == 0 and course.piece(bo, ode).score is none
    expect course.recipients(ode) == ["Bo"]
  })
}

test "zeros are refused if their students have changed, but not if only a name has" {
  play(() => {
    (course, ode, ann, bo) = ode_skipped()
    wait_until(saturday)
    course.set_removed("Bo", true)
    for_ann = course.giving_zeros(ode)
    swap = [course.setting_removed("Ann", true), course.setting_removed("Bo", false)]
    rename(bo, "Ann")
    for call in swap { course.teacher.send(call) }
    expect course.recipients(ode) == ["Ann"]
    expect course.teacher.send(for_ann) fails e and e.code == "changed_elsewhere"

    for_bo = course.giving_zeros(ode)
    rename(bo, "Bob")
    course.teacher.send(for_bo)
    course.set_removed("Ann", false)
    expect course.returned("Bob", ode) == 0 and course.piece(ann, ode).score is none
  })
}

test "of zeros and a mark that race for one piece, just one is saved" {
  play(() => {
    (course, ode, _, _) = ode_skipped()
    wait_until(saturday)
    racing = [
      course.teacher.new_call(course.giving_zeros(ode)),
      course.teacher.new_call(course.giving_zeros(ode)),
      course.teacher.new_call(course.saving("Ann", ode, Entry { points: 4 })),
    ]

    simulate(only: [], () => {
      accepted = tasks.map_index(3, i => racing[i].send().status() == 200)
      expect accepted.count(it => it) == 1
      expect course.basis("Ann", ode).mark?.entry.points == if accepted[2] { 4 } else { 0 }
      for name in ["Ann", "Bo"] { expect (course.returned(name, ode) is none) == accepted[2] }
    })
  })
}

// ## The button

const button = "Give 0 for no work"
const nobody = "There's nobody to give 0 to."
const zero_of_20: List<Text> = ["0 / 20", "Nothing was handed in."]

fn naming(how_many: Str, names: Str) -> List<Text> {
  [
    "Give 0 to {how_many}?",
    "{names} will see a 0 at once. Anyone who has a saved mark or still has time to hand in is left out. No mail is sent.",
  ]
}

test "an open list gains the button for zeros when the deadline passes" with test_tabs {
  play(() => {
    (course, ode, _, _) = ode_skipped()
    wait_until(friday - 1m)
    desk = open_list(course, ode)
    expect desk.is_visible("Return marks") and not desk.is_visible(button)
    wait(2m)
    expect desk.is_visible(button)
  })
}

test "a skipped piece counts as 0 once the teacher agrees, and after a restart" with test_tabs {
  set_time_limit(2m)
  play(() => {
    (course, ode, ann, bo) = ode_skipped()
    haiku = course.post("Haiku", out_of: 10)
    for (student, id) in [(ann, ode), (bo, ode), (bo, haiku)] { course.hand_in(student, id) }
    wait_until(saturday)
    for name in ["Ann", "Bo"] { course.mark(name, ode, 17.5) }
    course.mark("Bo", haiku, 6)
    for id in [ode, haiku] { course.return_marks(id) }

    desk = open_list(course, haiku)
    desk.click(button)
    expect question(desk) == naming("1 student", "Ann")
    desk.click("Not yet")
    expect total_shown(course, ann, "Ann") == "17.5 / 20"
    expect listed_marks(desk) == ["", "Not marked", "6 / 10", "Returned"]

    for label in [button, "Give 0"] { desk.click(label) }
    expect desk.is_visible("1 student has been given 0.")
    expect listed_marks(desk) == ["0 / 10", "Returned", "6 / 10", "Returned"]
    desk.close()
    for is_restarted in [false, true] {
      if is_restarted {
        kill()
        start([])
      }

      expect mark_shown(course, ann, haiku) == ["0 / 10", "Nothing was handed in."]
      expect total_shown(course, ann, "Ann") == "17.5 / 30"
      expect total_shown(course, bo, "Bo") == "23.5 / 30"
      expect spreadsheet_marks(course) == ["17.5,20", "17.5,20", "0,10", "6,10"]
    }
  })
}

test "the question before zeros has the names in order, and saved marks are left alone"
    with test_tabs {
  set_time_limit(2m)
  play(() => {
    (course, ode, ann, bo) = ode_skipped()
    for student in [ann, bo] { course.hand_in(student, ode) }
    (ed, di, cy) = (course.enroll("Ed"), course.enroll("Di"), course.enroll("Cy"))
    wait_until(saturday)
    course.mark("Ann", ode, 15)
    course.mark("Cy", ode, 5)
    desk = open_list(course, ode)
    desk.click(button)
    expect question(desk) == naming("2 students", "Di and Ed")
    desk.click("Give 0")
    for student in [di, ed] { expect mark_shown(course, student, ode) == zero_of_20 }
    for student in [ann, bo, cy] { expect mark_shown(course, student, ode).is_empty() }
    expect listed_marks(desk) == [
      "15 / 20", "Marked", "", "Not marked", "5 / 20", "Marked",
      "0 / 20", "Returned", "0 / 20", "Returned",
    ]

    desk.click(button)
    expect desk.is_visible(nobody) and question(desk).is_empty()
  })
}

test "the question before zeros is asked again if its students change" with test_tabs {
  set_time_limit(2m)
  play(() => {
    (course, ode, ann, bo) = ode_skipped()
    wait_until(saturday)
    desk = open_list(course, ode)
    desk.click(button)
    expect question(desk) == naming("2 students", "Ann and Bo")

    course.mark("Ann", ode, 4)
    cy = course.enroll("Cy")
    desk.click("Give 0")
    expect question(desk) == naming("2 students", "Bo and Cy")
    for name in ["Bo", "Cy"] { expect course.basis(name, ode).mark is none }

    desk.click("Give 0")
    for student in [bo, cy] { expect mark_shown(course, student, ode) == zero_of_20 }
    expect mark_shown(course, ann, ode).is_empty()
    expect listed_marks(desk) == ["4 / 20", "Marked", "0 / 20", "Returned", "0 / 20", "Returned"]
  })
}

test "the teacher is told if nobody is left to get a 0 by the time that she agrees" with test_tabs {
  play(() => {
    (course, ode, _, _) = ode_skipped()
    wait_until(saturday)
    desk = open_list(course, ode)
    desk.click(button)
    course.give_time("Ann", ode, friday + 96h)
    course.set_removed("Bo", true)
    desk.click("Give 0")
    expect desk.is_visible(nobody) and question(desk).is_empty()
    expect listed_marks(desk) == ["", "Not marked"]
  })
}

test "postponing the deadline takes away the button for zeros, and its open question"
    with test_tabs {
  play(() => {
    (course, ode, _, _) = ode_skipped()
    wait_until(saturday)
    desk = open_list(course, ode)
    desk.click(button)
    agreeing = course.giving_zeros(ode)
    course.move(ode, friday + 96h)
    expect course.teacher.send(agreeing) fails e and e.kind is :invalid
    wait(10s)
    expect listed_marks(desk) == ["", "Not marked", "", "Not marked"]
    expect not desk.is_visible(button) and question(desk).is_empty()
  })
}

test "a zero can be cleared or corrected, and is outdated by work that comes in" with test_tabs {
  set_time_limit(2m)
  play(() => {
    (course, ode, ann, bo) = ode_skipped()
    wait_until(saturday)
    course.give_zeros(ode)
    course.teacher.send(course.clearing("Bo", ode))
    expect mark_shown(course, bo, ode).is_empty() and total_shown(course, bo, "Bo") == ""

    course.give_time("Ann", ode, friday + 96h)
    wait(24h)
    course.hand_in(ann, ode)
    expect mark_shown(course, ann, ode)
      == ["0 / 20", "Marked before your latest hand-in", "Nothing was handed in."]
    expect total_shown(course, ann, "Ann") == ""
    expect listed_marks(open_list(course, ode)) == ["0 / 20", "Outdated", "", "Not marked"]

    course.give_zeros(ode)
    course.mark("Bo", ode, 3)
    expect mark_shown(course, bo, ode) == zero_of_20
    course.return_marks(ode)
    expect mark_shown(course, bo, ode) == ["3 / 20"]
  })
}
