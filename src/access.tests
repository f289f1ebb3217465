import server/access_test { Customer }
import server/scenarios { anonymous }
import server/two_worlds
import ./account { joined, signed_in }
import ./classroom { Classroom }
import ./courses { Settings }
import ./main { play }
import ./people { invited }

// This fails if a user can see or change what's another's, or use what's only for admins. It finds
// each export by itself.
test "each route keeps users apart" with scenarios {
  set_time_limit(5m)
  access_test.run(play, set_up_users, [
    :shared("/_calls/account/join"),
    :shared("/_calls/reset/*"),
    :shared_input("/_calls/my_courses/join", "code"),  // It works for whoever has been given it.
  ])
}

test "only an admin can tell who has been invited" with scenarios {
  set_time_limit(5m)
  two_worlds.run(play, worlds => {
    (admin, (bo, _)) = (signed_in("admin"), invited("bo"))
    _ = worlds.secretly_either(
      owner: admin,
      outsiders: [bo, anonymous()],
      () => admin.post_call(Server.people.invite("Ann", "ann@example.com", :student)),
      () => admin.post_call(Server.people.invite("Ann", "amy@example.com", :student)),
    )
  })
}

// This is called for each of two teachers, on one server.
fn set_up_users(name: Str) -> Customer {
  ((teacher, _), signed_out, admin) =
    (invited(name, :teacher), joined("old-{name}"), signed_in("admin"))
  expect signed_out.post("/_calls/sign_out", "").status() == 204
  (leaver, leaver_id) = invited("left-{name}", :admin)
  settings = Settings { name: "{name}'s course", term: "{name}'s term" }
  course = Classroom { id: teacher.send(Server.courses.create(settings)), teacher }
  student = course.enroll("student-{name}")
  essay = course.post("{name}'s essay")
  course.reserve(student, essay, 2)
  course.hand_in(student, course.post("{name}'s poem"), "{name}'s verses")
  Customer {
    people: [student, teacher],
    staff: [copy admin],
    staff_only: ["/_calls/people/*"],
    refused: [(signed_out, "/_calls/account/me")],
    leavers: [(leaver, admin.new_call(Server.people.set_disabled(leaver_id, true)))],
  }
}
