import calls { Edit }
import tasks
import server/scenarios { TestClient, checkpoint, wait }
import ./account { signed_in }
import ./assignments { give_ann_time }
import ./classroom { Classroom, friday, poetry, wait_until }
import ./main { play }
import ./marking { Entry }
import ./people { invited }
import ./returning { returned }
import ./roster

with scenarios

const saturday = friday + 19h

// Neither Ann nor Bo has handed in the ode, which is out of 20. Returns the course, its id and
// them.
fn ode_skipped() -> (Classroom, Text, TestClient, TestClient) {
  course = poetry()
  (course, course.post("Ode", out_of: 20), course.enroll("Ann"), course.enroll("Bo"))
}

test "only the teacher gets the names or gives zeros, and only after the deadline" {
  play(() => {
    (course, ode, ann, bo) = ode_skipped()
    course.set_removed("Bo", true)
    outsiders = [ann, bo, invited("Tom", :teacher).0, signed_in("admin")]
    asking = Server.zeros.recipients(course.id, ode)
    giving = Server.zeros.give(course.id, ode, Seen.of([course.id_of("Ann")]))
    wait_until(friday - 1m)
    expect course.teacher.send(asking) fails e and e.kind is :invalid
    expect course.teacher.send(giving) fails e
      and e.message == "The deadline hasn't passed, so nobody can get 0 yet."

    wait(2m)
    for outsider in outsiders {
      expect outsider.send(asking) fails e and e.kind is :not_found
      expect outsider.send(giving) fails e and e.kind is :not_found
    }

    expect course.recipients(ode) == ["Ann"] and returned(course, "Ann", ode) is none
    since = checkpoint()
    course.teacher.send(giving)
    wait(1m)
    expect returned(course, "Ann", ode) == 0 and since.outgoing_calls("MAIL").is_empty()
    expect course.piece(ann, ode).standing.status is :missed and course.balance(ann) == (5, 0, 0)
  })
}

test "a student with late days or more time gets no 0 until their own deadline has passed" {
  play(() => {
    (course, ode, ann, bo) = ode_skipped()
    _ = course.enroll("Cy")
    give_ann_time(course, course.teacher, ode, friday + 48h)
    course.reserve(bo, ode, 1)
    wait_until(friday + 24h - 1m)
    expect course.recipients(ode) == ["Cy"]
    course.give_zeros(ode)
    for student in [ann, bo] { expect course.piece(student, ode).score is none }
    for name in ["Ann", "Bo"] { expect course.basis(name, ode).mark is none }

    wait(2m)
    expect course.recipients(ode) == ["Bo"]
    course.give_zeros(ode)
    expect returned(course, "Bo", ode) == 0 and course.balance(bo) == (4, 0, 1)

    wait_until(friday + 48h + 1m)
    expect course.recipients(ode) == ["Ann"]
  })
}

test "a removed student gets no 0 until they're let back in, and it's given again" {
  play(() => {
    (course, ode, _, bo) = ode_skipped()
    wait_until(saturday)
    course.set_removed("Bo", true)
    expect course.recipients(ode) == ["Ann"]
    course.give_zeros(ode)
    course.set_removed("Bo", false)
    expect returned(course, "Ann", ode) == 0 and course.piece(bo, ode).score is none
    expect course.recipients(ode) == ["Bo"]
  })
}

test "it's who the students are that has to stay the same, and not their names" {
  play(() => {
    (course, ode, ann, bo) = ode_skipped()
    (ann_id, bo_id) = (course.id_of("Ann"), course.id_of("Bo"))
    wait_until(saturday)
    course.set_removed("Bo", true)
    for_ann = course.giving_zeros(ode)
    _ = bo.send(Server.account.rename(Edit.of("Bo", "Ann")))
    course.teacher.send(Server.roster.set_removed(course.id, ann_id, true))
    course.teacher.send(Server.roster.set_removed(course.id, bo_id, false))
    expect course.recipients(ode) == ["Ann"]
    expect course.teacher.send(for_ann) fails e and e.code == "changed_elsewhere"

    for_bo = course.giving_zeros(ode)
    _ = bo.send(Server.account.rename(Edit.of("Ann", "Bob")))
    course.teacher.send(for_bo)
    course.set_removed("Ann", false)
    expect returned(course, "Bob", ode) == 0 and course.piece(ann, ode).score is none
  })
}

test "of zeros and a mark that race for one piece, just one is saved" {
  play(() => {
    (course, ode, _, _) = ode_skipped()
    wait_until(saturday)
    racing = [
      course.teacher.new_call(course.giving_zeros(ode)),
      course.teacher.new_call(course.giving_zeros(ode)),
      course.teacher.new_call(course.saving("Ann", ode, Entry { points: 4 })),
    ]

    simulate(only: [], () => {
      accepted = tasks.map_index(3, i => racing[i].send().status() == 200)
      expect accepted.count(it => it) == 1
      expect course.basis("Ann", ode).mark?.entry.points == if accepted[2] { 4 } else { 0 }
      for name in ["Ann", "Bo"] { expect (returned(course, name, ode) is none) == accepted[2] }
    })
  })
}
