import calls { Edit, Seen }
import server/access_test { Customer }
import server/request_search
import server/scenarios { TestClient, anonymous }
import server/two_worlds
import ./account { joined, signed_in }
import ./assignments { Details, MoreTime }
import ./classroom { Classroom, friday, poetry, reserving, wait_until }
import ./courses { Settings }
import ./main { play }
import ./marking
import ./people { id_of, invited }
import ./my_work { Booking }
import ./progress
import ./roster

// This fails if a user can see or change what's another's, or use what's only for admins. It finds
// each export by itself.
test "each route keeps users apart" with scenarios {
  set_time_limit(5m)
  access_test.run(play, set_up_users, [
    :shared("/_calls/account/join"),
    :shared("/_calls/reset/*"),
    :shared_input("/_calls/my_courses/join", "code"),  // It works for whoever has been given it.

    // A removed student keeps their other courses. roster.tests shows that they lose just the one.
    :outlives_removal("/_calls/my_courses/list"),
    :outlives_removal("/_calls/my_courses/get"),
  ])
}

test "only an admin can tell who has been invited" with scenarios {
  set_time_limit(5m)
  two_worlds.run(play, worlds => {
    (admin, (bo, _)) = (signed_in("admin"), invited("bo"))
    _ = worlds.secretly_either(
      owner: admin,
      outsiders: [bo, anonymous()],
      () => admin.post_call(Server.people.invite("Ann", "ann@example.com", :student)),
      () => admin.post_call(Server.people.invite("Ann", "amy@example.com", :student)),
    )
  })
}

// Each of these plays a scene twice, changing only what Ann does. It fails if any query or mutation
// then tells her classmate something different.
test "a student can't tell whether a classmate has reserved days" with scenarios {
  set_time_limit(5m)
  two_worlds.run(play, worlds => {
    course = poetry()
    (ann, bo, ode) = (course.enroll("Ann"), course.enroll("Bo"), course.post("Ode"))
    _ = worlds.secretly(owner: ann, outsiders: [bo], () => ann.post_call(reserving(course, ode, 3)))
    pry(course, bo, ode)
  })
}

test "a student can't tell whether a classmate has handed in" with scenarios {
  set_time_limit(5m)
  two_worlds.run(play, worlds => {
    course = poetry()
    (ann, bo, ode) = (course.enroll("Ann"), course.enroll("Bo"), course.post("Ode"))
    handing_in = Server.my_work.hand_in(course.id, ode, "Season of mists")
    _ = worlds.secretly(owner: ann, outsiders: [bo], () => ann.post_call(handing_in))
    pry(course, bo, ode)
  })
}

type Secret = late_hand_in | revision | days_given_back | more_time | removal

test "a student can't tell what becomes of a classmate after the class's deadline" with scenarios {
  set_time_limit(10m)
  secret = each(Secret.all)
  two_worlds.run(play, worlds => {
    course = poetry()
    (ann, bo, ode) = (course.enroll("Ann"), course.enroll("Bo"), course.post("Ode"))
    ann_id = course.id_of("Ann")
    for student in [ann, bo] { course.reserve(student, ode, 3) }
    wait_until(friday + 25h)
    if secret is :revision { course.hand_in(ann, ode, "Mists") }

    booking = Seen.of(Booking { free_until: friday, reserved: 3 })
    later = Edit.of(MoreTime { due: none }, MoreTime { due: friday + 90h })
    _ = worlds.secretly(owner: ann, outsiders: [bo], () => match secret {
      :late_hand_in => ann.post_call(Server.my_work.hand_in(course.id, ode, "Mists"))
      :revision => ann.post_call(Server.my_work.revise(course.id, ode, Edit.of("Mists", "Fog")))
      :days_given_back => ann.post_call(Server.my_work.reserve(course.id, ode, booking, 2))
      :more_time =>
        course.teacher.post_call(Server.assignments.give_time(course.id, ode, ann_id, later))
      :removal => course.teacher.post_call(Server.roster.set_removed(course.id, ann_id, true))
    })

    _ = course.post("Haiku", due: friday + 100h)  // A new id mustn't count the changes before it.
    pry(course, bo, ode)
  })
}

// These are the calls whose arguments two_worlds can't make up by itself.
fn pry(course: Classroom, classmate: TestClient, ode: Str) {
  details = Details { title: "Ode", due: friday }
  settings = Settings { name: "Poetry", term: "Spring 2027", late_days: 5 }
  cut = Edit.of(settings, Settings { ..settings, late_days: 0 })
  expect classmate.send(Server.marking.get(course.id, ode, course.id_of("Ann"))) fails _
  expect classmate.send(
    Server.assignments.update(course.id, ode, Edit.of(details, details))
  ) fails _
  expect classmate.send(Server.progress.move_warning(course.id, ode, friday - 1h)) fails _
  expect classmate.send(Server.progress.report(course.id, ode)) fails _
  expect classmate.send(Server.courses.update(course.id, cut)) fails _
  course.reserve(classmate, ode, 5)
  course.hand_in(classmate, ode, "Wind")
  _ = classmate.send(Server.my_work.revise(course.id, ode, Edit.of("Wind", "West wind")))
}

// This sends generated requests, moves the clock and restarts the server.
test "no request breaks a rule or panics" (seed: request_search.Seed) with scenarios {
  set_time_limit(10m)
  request_search.run(play, seed, set_up_users)
}

const only_for_teachers = """
  /_calls/assignments/* /_calls/progress/* /_calls/roster/* /_calls/courses/* /_calls/marking/*
  /_calls/returning/* except /_calls/courses/list
  """

// This is called for each of two classes, on one server.
fn set_up_users(name: Str) -> Customer {
  ((teacher, _), signed_out) = (invited(name, :teacher), joined("old-{name}"))
  expect signed_out.post("/_calls/sign_out", "").status() == 204
  settings = Settings { name: "{name}'s course", term: "{name}'s term", late_days: 3 }
  course = Classroom { id: teacher.send(Server.courses.create(settings)), teacher }
  (student, dropout) = (course.enroll("student-{name}"), course.enroll("dropout-{name}"))
  (admin, (leaver, leaver_id)) = (signed_in("admin"), invited("left-{name}", :admin))
  removing = Server.roster.set_removed(course.id, course.id_of("dropout-{name}"), true)
  invite_by_mistake(admin, "stranger-{name}")
  set_up_work(name, course, student)
  Customer {
    people: [copy student, copy teacher],
    staff: [copy admin],
    staff_only: ["/_calls/people/*"],
    refused: [(signed_out, "/_calls/account/me"), (student, only_for_teachers)],
    leavers: [
      (leaver, admin.new_call(Server.people.set_disabled(leaver_id, true))),
      (dropout, teacher.new_call(removing)),
    ],
  }
}

fn set_up_work(name: Str, course: Classroom, student: TestClient) {
  essay = course.post("{name}'s essay")
  course.reserve(student, essay, 2)
  poem = course.post("{name}'s poem")
  course.hand_in(student, poem, "{name}'s draft")
  _ = student.send(
    Server.my_work.revise(course.id, poem, Edit.of("{name}'s draft", "{name}'s verses"))
  )

  later = Edit.of(MoreTime { due: none }, MoreTime { due: friday + 1h })
  _ = course.teacher.send(
    Server.assignments.give_time(course.id, essay, course.id_of("student-{name}"), later)
  )

  posted = Details { title: "{name}'s essay", due: friday }
  sooner = Details { ..posted, due: friday - 1h }
  _ = course.teacher.send(Server.progress.move_warning(course.id, essay, sooner.due))
  _ = course.teacher.send(Server.assignments.update(course.id, essay, Edit.of(posted, sooner)))

  mistake = Details { title: "{name}'s mistake", due: friday }
  course.teacher.send(
    Server.assignments.delete(course.id, course.post(mistake.title), Seen.of(mistake))
  )
}

// The second invitation stays open, so there's one for others to try to withdraw.
fn invite_by_mistake(admin: TestClient, name: Str) {
  inviting = Server.people.invite(name, "{name.lower_ascii()}@example.com", :teacher)
  admin.send(inviting)
  admin.send(Server.people.withdraw(id_of(admin, name)))
  admin.send(inviting)
  admin.send(Server.people.set_role(id_of(admin, name), :student))
}
