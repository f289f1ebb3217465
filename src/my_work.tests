// These call the server directly, as anyone could.
import tasks
import server/scenarios { kill, start, wait }
import ./account { joined }
import ./classroom { friday, poetry, reserving, wait_until }
import ./main { play }

with scenarios

test "reserved days push back one student's deadline, on one assignment" {
  play(() => {
    course = poetry()
    (ann, bo, ode, haiku) =
      (course.enroll("Ann"), course.enroll("Bo"), course.post("Ode"), course.post("Haiku"))
    course.reserve(ann, ode, 2)
    expect course.piece(ann, ode).standing.deadline == friday + 48h
    expect course.piece(ann, haiku).standing.deadline == friday
    expect course.piece(bo, ode).standing.deadline == friday
    expect course.balance(ann) == (3, 2, 0) and course.balance(bo) == (5, 0, 0)
  })
}

test "four screens each reserve two of five days at once, and exactly two succeed" {
  play(() => {
    course = poetry()
    ann = course.enroll("Ann")
    ids = ["Ode", "Haiku", "Elegy", "Epic"].map(title => course.post(title))
    simulate(only: [], () => {
      replies = tasks.map_index(ids.size, i => ann.post_call(reserving(course, ids[i], 2)))
      expect replies.count(reply => reply.status() == 200) == 2
      expect replies.count(reply => reply.contains("You have only 1 late day left.")) == 2
    })

    expect course.balance(ann) == (1, 4, 0)
  })
}

test "a screen that's behind can't undo a newer reservation" {
  play(() => {
    course = poetry()
    (ann, ode) = (course.enroll("Ann"), course.post("Ode"))
    course.reserve(ann, ode, 3)
    expect ann.send(reserving(course, ode, 1)) fails e and e.code == "changed_elsewhere"
  })
}

test "an assignment's limit holds on the server" {
  (limit, message) = each(
    (0, "Late days can't be used on this assignment."),
    (1, "This assignment allows at most 1 late day."),
  )
  play(() => {
    course = poetry()
    expect course.reserve(course.enroll("Ann"), course.post("Exam", limit: limit), 2) fails e
      and e.message == message
  })
}

test "days can't be reserved after the deadline, and those that ran out are spent" {
  play(() => {
    course = poetry()
    (ann, ode) = (course.enroll("Ann"), course.post("Ode"))
    course.reserve(ann, ode, 1)
    wait_until(friday + 1m)
    expect course.reserve(ann, ode, 0) fails e
      and e.message.starts_with("You have to keep 1 late day")
    wait(24h)
    expect course.reserve(ann, ode, 2) fails e
      and e.message.starts_with("Your deadline has passed.")
    expect course.balance(ann) == (4, 0, 1)
  })
}

test "a reservation is saved once, even if the server crashes or its disk fails" {
  play(() => {
    course = poetry()
    (ann, ode) = (course.enroll("Ann"), course.post("Ode"))
    same_call = ann.with_header("idempotency-key", "first")
    _ = simulate(() => same_call.post_call(reserving(course, ode, 2)))
    same_call.send(reserving(course, ode, 2))
    kill()
    start([])
    expect course.balance(ann) == (3, 2, 0)
  })
}

test "someone who isn't in the course can't open an assignment or reserve days for it" {
  play(() => {
    course = poetry()
    (stranger, ode) = (joined("mal"), course.post("Ode"))
    expect course.piece(stranger, ode) fails e and e.kind is :not_found
    expect stranger.send(reserving(course, ode, 1)) fails e and e.kind is :not_found
  })
}

test "late work is refused without a reservation, however full the wallet is" {
  play(() => {
    course = poetry()
    (ann, ode) = (course.enroll("Ann"), course.post("Ode"))
    wait_until(friday + 1s)
    expect course.hand_in(ann, ode) fails e and e.message.starts_with("Your deadline has passed.")
    expect course.piece(ann, ode).work is none and course.balance(ann) == (5, 0, 0)
  })
}

test "the days that come back can be reserved again, and the work outlasts a restart" {
  play(() => {
    course = poetry()
    (ann, ode, epic) =
      (course.enroll("Ann"), course.post("Ode"), course.post("Epic", due: friday + 100h))
    course.reserve(ann, ode, 5)
    expect course.reserve(ann, epic, 1) fails e and e.message == "You have no late days left."
    wait_until(friday + 1s)
    longest = "🌬".repeat(100_000)
    course.hand_in(ann, ode, longest)
    kill()
    start([])
    course.reserve(ann, epic, 4)
    expect course.balance(ann) == (0, 4, 1) and course.piece(ann, ode).work == longest
  })
}

test "of two screens that hand in at once, one is told that it's already in" {
  play(() => {
    course = poetry()
    (ann, ode) = (course.enroll("Ann"), course.post("Ode"))
    course.reserve(ann, ode, 3)
    simulate(only: [], () => {
      replies = tasks.map_index(
        2,
        i => ann.post_call(Server.my_work.hand_in(course.id, ode, "Version {i}")),
      )
      winner = replies.find_where(reply => reply.status() == 200) else panic("both were refused")
      expect replies[1 - winner].contains("You've already handed this in.")
      expect course.piece(ann, ode).work == "Version {winner}" and course.balance(ann) == (5, 0, 0)
    })
  })
}

test "a revision is refused from an outdated screen, and once the paid day is over" {
  play(() => {
    course = poetry()
    (ann, ode) = (course.enroll("Ann"), course.post("Ode"))
    course.reserve(ann, ode, 3)
    wait_until(friday + 1h)
    course.hand_in(ann, ode, "First")
    _ = ann.send(Server.my_work.revise(course.id, ode, Edit.of("First", "Second")))
    expect ann.send(Server.my_work.revise(course.id, ode, Edit.of("First", "Third"))) fails e
      and e.code == "changed_elsewhere"
    wait(24h)
    expect ann.send(Server.my_work.revise(course.id, ode, Edit.of("Second", "Third"))) fails e
      and e.message.starts_with("Your deadline has passed.")
    expect course.piece(ann, ode).work == "Second" and course.balance(ann) == (4, 0, 1)
  })
}
