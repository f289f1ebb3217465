// A teacher's list of the students in a course.
import fields
import server/backend { Now, User }
import ./access
import ./access { Teacher }
import ./account
import ./mark { Total, score_of, total_of }
import ./standing { Balance }
import ./state { Assignment, Enrollment, State }

pub data Enrolled {
  key id: Text,
  name: Text,
  email: Text,
  is_removed: Bool,
  balance: Balance,
  total: Total?,
}

pub Enrolled is fields.Fields

export query list(user: User, db: State, now: Now, course_id: Text) -> List<Enrolled> {
  teacher = access.as_teacher(db, user, course_id)
  assignments = teacher.assignments(db)
  teacher.enrollments(db)
    .map(((id, enrollment)) => describe(db, teacher, assignments, id, enrollment, now))
}

pub fn describe(
  db: State,
  teacher: Teacher,
  assignments: [(Text, Assignment)],
  id: Str,
  enrollment: Enrollment,
  now: Moment,
) -> Enrolled {
  wallet = teacher.wallet_of(db, id)
  scores = assignments.map(((assignment_id, assignment)) => {
    returned = teacher.returned_mark(db, assignment_id, id)
    score_of(returned, wallet.piece(assignment_id).version(), assignment.out_of)
  })

  Enrolled {
    id,
    name: account.name_of(db, id),
    email: enrollment.email,
    is_removed: enrollment.is_removed,
    balance: Balance(wallet, teacher.course.late_days, assignments, now),
    total: total_of(scores),
  }
}

// Their wallet and their work are kept, in case they're let back in.
export mutation set_removed(
  user: User,
  edit db: State,
  course_id: Text,
  student_id: Text,
  is_removed: Bool,
) {
  var enrollment = access.as_teacher(db, user, course_id).enrollment(db, student_id)
  enrollment.is_removed = is_removed
  db.enrollments.put((course_id, student_id), enrollment)
}
