import calls { Edit, Seen }
import server/access_test { Customer }
import server/request_search
import server/scenarios { TestClient, anonymous, wait }
import server/two_worlds
import ./account { joined, signed_in }
import ./assignments { Details }
import ./classroom { Classroom, friday, poetry, reserving, wait_until }
import ./courses { Settings }
import ./main { play }
import ./marking { Basis, Entry, SavedMark }
import ./people { id_of, invited }
import ./my_work { Booking }
import ./progress
import ./returning
import ./zeros

const for_everyone: List<access_test.Exception> = [
  :shared("/_calls/account/join"),
  :shared("/_calls/reset/*"),
  :shared_input("/_calls/my_courses/join", "code"),  // It works for whoever has been given it.
]

// This fails if a user can see or change what's another's, or use what's only for admins. It finds
// each export by itself.
test "each route keeps users apart" with scenarios {
  set_time_limit(5m)
  access_test.run(
    play,
    set_up_users,
    for_everyone + [
      // A removed student keeps the other courses that the search makes. The next test tries these.
      :outlives_removal("/_calls/my_courses/list"),
      :outlives_removal("/_calls/my_courses/get"),
    ],
  )
}

// The search can't make a second course here, so no route is let off for a removed student.
test "a student who is removed from their only course can get nothing of it" with scenarios {
  set_time_limit(5m)
  access_test.run(play, set_up_users, for_everyone + [:untested("/_calls/courses/create")])
}

test "only an admin can tell who has been invited" with scenarios {
  set_time_limit(5m)
  two_worlds.run(play, worlds => {
    (admin, (bo, _)) = (signed_in("admin"), invited("bo"))
    _ = worlds.secretly_either(
      owner: admin,
      outsiders: [bo, anonymous()],
      () => admin.post_call(Server.people.invite("Ann", "ann@example.com", :student)),
      () => admin.post_call(Server.people.invite("Ann", "amy@example.com", :student)),
    )
  })
}

// Each of these plays a scene twice, changing only what Ann does. It fails if any query or mutation
// then tells her classmate something different.
test "a student can't tell whether a classmate has reserved days" with scenarios {
  set_time_limit(5m)
  two_worlds.run(play, worlds => {
    course = poetry()
    (ann, bo, ode) = (course.enroll("Ann"), course.enroll("Bo"), course.post("Ode"))
    _ = worlds.secretly(owner: ann, outsiders: [bo], () => ann.post_call(reserving(course, ode, 3)))
    pry(course, bo, ode)
  })
}

test "a student can't tell whether a classmate has handed in" with scenarios {
  set_time_limit(5m)
  two_worlds.run(play, worlds => {
    course = poetry()
    (ann, bo, ode) = (course.enroll("Ann"), course.enroll("Bo"), course.post("Ode"))
    handing_in = Server.my_work.hand_in(course.id, ode, "Season of mists")
    _ = worlds.secretly(owner: ann, outsiders: [bo], () => ann.post_call(handing_in))
    pry(course, bo, ode)
  })
}

type Secret = late_hand_in | revision | days_given_back | more_time | removal

test "a student can't tell what becomes of a classmate after the class's deadline" with scenarios {
  set_time_limit(10m)
  secret = each(Secret.all)
  two_worlds.run(play, worlds => {
    course = poetry()
    (ann, bo, ode) = (course.enroll("Ann"), course.enroll("Bo"), course.post("Ode"))
    for student in [ann, bo] { course.reserve(student, ode, 3) }
    wait_until(friday + 25h)
    if secret is :revision { course.hand_in(ann, ode, "Mists") }

    booking = Seen.of(Booking { free_until: friday, reserved: 3 })
    granting = course.giving_time("Ann", ode, friday + 90h)
    removing = course.setting_removed("Ann", true)
    _ = worlds.secretly(owner: ann, outsiders: [bo], () => match secret {
      :late_hand_in => ann.post_call(Server.my_work.hand_in(course.id, ode, "Mists"))
      :revision => ann.post_call(Server.my_work.revise(course.id, ode, Edit.of("Mists", "Fog")))
      :days_given_back => ann.post_call(Server.my_work.reserve(course.id, ode, booking, 2))
      :more_time => course.teacher.post_call(granting)
      :removal => course.teacher.post_call(removing)
    })

    _ = course.post("Haiku", due: friday + 100h)  // A new id mustn't count the changes before it.
    pry(course, bo, ode)
  })
}

test "a student can't tell whether their own mark has been saved or corrected" with scenarios {
  set_time_limit(10m)
  is_correction = each(false, true)
  two_worlds.run(play, worlds => {
    course = poetry()
    (ann, ode) = (course.enroll("Ann"), course.post("Ode"))
    course.hand_in(ann, ode)
    wait_until(friday + 1h)
    if is_correction {
      course.mark("Ann", ode, 9)
      course.return_marks(ode)
    }

    saving = course.saving("Ann", ode, Entry { points: 17.5, comment: "Fine ending" })
    _ = worlds.secretly(
      owner: course.teacher,
      outsiders: [ann],
      () => course.teacher.post_call(saving),
    )
    _ = course.piece(ann, ode)
    pry_after_hand_in(course, ann, ode)
  })
}

test "a student can't tell what a classmate got" with scenarios {
  set_time_limit(10m)
  two_worlds.run(play, worlds => {
    course = poetry()
    (ann, bo, ode) = (course.enroll("Ann"), course.enroll("Bo"), course.post("Ode"))
    for student in [ann, bo] { course.hand_in(student, ode) }
    wait_until(friday + 1h)
    course.mark("Bo", ode, 12)
    low = course.saving("Ann", ode, Entry { points: 9 })
    high = course.saving("Ann", ode, Entry { points: 17.5, comment: "Fine ending" })
    _ = worlds.secretly_either(
      owner: ann,
      outsiders: [bo],
      () => course.teacher.post_call(low),
      () => course.teacher.post_call(high),
    )
    course.return_marks(ode)
    _ = course.piece(bo, ode)
    pry_after_hand_in(course, bo, ode)
  })
}

// These are the calls whose arguments two_worlds can't make up by itself.
fn pry(course: Classroom, classmate: TestClient, ode: Str) {
  pose_as_teacher(course, classmate, ode)
  course.reserve(classmate, ode, 5)
  course.hand_in(classmate, ode, "Wind")
  _ = classmate.send(Server.my_work.revise(course.id, ode, Edit.of("Wind", "West wind")))
}

fn pry_after_hand_in(course: Classroom, student: TestClient, ode: Str) {
  pose_as_teacher(course, student, ode)
  expect course.reserve(student, ode, 1) fails _
}

fn pose_as_teacher(course: Classroom, classmate: TestClient, ode: Str) {
  details = Details { title: "Ode", due: friday }
  settings = Settings { name: "Poetry", term: "Spring 2027", late_days: 5 }
  cut = Edit.of(settings, Settings { ..settings, late_days: 0 })
  expect classmate.send(Server.marking.get(course.id, ode, course.id_of("Ann"))) fails _
  expect classmate.send(
    Server.assignments.update(course.id, ode, Edit.of(details, details))
  ) fails _
  expect classmate.send(Server.assignments.move_warning(course.id, ode, friday - 1h)) fails _
  expect classmate.send(Server.progress.report(course.id, ode)) fails _
  expect classmate.send(Server.courses.update(course.id, cut)) fails _
  expect classmate.send(Server.assignments.delete(course.id, ode, Seen.of(details))) fails _
  expect classmate.send(Server.returning.figures(course.id, ode)) fails _
  expect classmate.send(Server.zeros.recipients(course.id, ode)) fails _

  // These guess that Ann has nine, which is right in one world at most.
  (ann_id, nine) = (course.id_of("Ann"), SavedMark { entry: Entry { points: 9 }, version: 1 })
  seen = Seen.of(Basis { version: 1, mark: nine })
  expect classmate.send(Server.marking.save(course.id, ode, ann_id, seen, nine.entry)) fails _
  expect classmate.send(Server.marking.clear(course.id, ode, ann_id, Seen.of(nine))) fails _
  expect classmate.send(Server.assignments.try_out_of(course.id, ode, 9)) fails _
  expect classmate.send(Server.zeros.give(course.id, ode, Seen.of([ann_id]))) fails _
}

// This sends generated requests, moves the clock and restarts the server.
test "no request breaks a rule or panics" (seed: request_search.Seed) with scenarios {
  set_time_limit(10m)
  request_search.run(play, seed, set_up_users)
}

const only_for_teachers = """
  /_calls/assignments/* /_calls/progress/* /_calls/roster/* /_calls/courses/* /_calls/marking/*
  /_calls/returning/* /_calls/zeros/* except /_calls/courses/list
  """

// This is called for each of two classes, on one server.
fn set_up_users(name: Str) -> Customer {
  ((teacher, _), signed_out) = (invited(name, :teacher), joined("old-{name}"))
  expect signed_out.post("/_calls/sign_out", "").status() == 204
  settings = Settings { name: "{name}'s course", term: "{name}'s term", late_days: 4 }
  course = Classroom { id: teacher.send(Server.courses.create(settings)), teacher }
  (student, dropout) = (course.enroll("student-{name}"), course.enroll("dropout-{name}"))
  (admin, (leaver, leaver_id)) = (signed_in("admin"), invited("left-{name}", :admin))
  removing = course.setting_removed("dropout-{name}", true)
  invite_by_mistake(admin, "stranger-{name}")
  set_up_work(name, course, student, dropout)
  fewer_days = Edit.of(settings, Settings { ..settings, late_days: 3 })
  _ = teacher.send(Server.courses.update(course.id, fewer_days))
  Customer {
    people: [copy student, copy teacher],
    staff: [copy admin],
    staff_only: ["/_calls/people/*"],
    refused: [(signed_out, "/_calls/account/me"), (student, only_for_teachers)],
    leavers: [
      (leaver, admin.new_call(Server.people.set_disabled(leaver_id, true))),
      (dropout, teacher.new_call(removing)),
    ],
  }
}

fn set_up_work(name: Str, course: Classroom, student: TestClient, dropout: TestClient) {
  essay = course.post("{name}'s essay")
  course.reserve(student, essay, 2)
  poem = course.post("{name}'s poem")
  course.hand_in(student, poem, "{name}'s draft")
  _ = student.send(
    Server.my_work.revise(course.id, poem, Edit.of("{name}'s draft", "{name}'s verses"))
  )

  // The student who will be removed has days, work and marks to lose.
  course.reserve(dropout, essay, 1)
  quiz = course.post("{name}'s quiz", due: Clock.now() + 2s)
  for author in [student, dropout] { course.hand_in(author, quiz, "{name}'s answers") }
  zeroed = course.post("{name}'s riddle", due: Clock.now() + 2s)
  unmarked = course.post("{name}'s limerick", due: Clock.now() + 2s)
  wait(2s)
  set_up_marks(name, course, poem, quiz)
  _ = course.recipients(unmarked)  // It's the first call that's replayed, so this keeps its names.
  course.give_zeros(zeroed)

  course.give_time("student-{name}", essay, friday + 1h)

  posted = Details { title: "{name}'s essay", due: friday }
  sooner = Details { ..posted, due: friday - 1h }
  _ = course.teacher.send(Server.assignments.move_warning(course.id, essay, sooner.due))
  _ = course.teacher.send(Server.assignments.update(course.id, essay, Edit.of(posted, sooner)))

  mistake = Details { title: "{name}'s mistake", due: friday }
  course.teacher.send(
    Server.assignments.delete(course.id, course.post(mistake.title), Seen.of(mistake))
  )
}

fn set_up_marks(name: Str, course: Classroom, poem: Str, quiz: Str) {
  course.mark("student-{name}", poem, 1, "{name}'s slip")
  course.teacher.send(course.clearing("student-{name}", poem))
  for author in ["student", "dropout"] {
    course.mark("{author}-{name}", quiz, 70, "{name}'s praise")
  }

  course.return_marks(quiz)
  course.mark("dropout-{name}", quiz, 60, "{name}'s second thoughts")
}

// The second invitation stays open, so there's one for others to try to withdraw.
fn invite_by_mistake(admin: TestClient, name: Str) {
  inviting = Server.people.invite(name, "{name.lower_ascii()}@example.com", :teacher)
  admin.send(inviting)
  admin.send(Server.people.withdraw(id_of(admin, name)))
  admin.send(inviting)
  admin.send(Server.people.set_role(id_of(admin, name), :student))
}
