// Who may see and do what. Queries and mutations get their rows from these functions, and don't
// test the user themselves.
import calls
import server/backend { User }
import ./roles { Role }
import ./state { Course, State }

pub fn may_teach(user: User) -> Bool { user.role >= Role.teacher.rank() }

pub fn check_may_teach(user: User) {
  if not may_teach(user) { fail calls.forbidden("Only a teacher can create a course.") }
}

// Gives each course with its id, newest first.
pub fn courses_taught(db: State, user: User) -> List<(Text, Course)> {
  if not may_teach(user) { return [] }
  db.courses.all_with_key(it => it.teacher, user.id).to_list().reversed()
}
