// The courses that a student takes.
import calls
import server/backend { Tx, User }
import ./access
import ./access { Student }
import ./account
import ./join_codes
import ./state { Enrollment, State }

pub data MyCourse { key id: Text, name: Text, term: Text, teacher: Text }

fn describe(db: State, student: Student) -> MyCourse {
  course = student.course
  MyCourse {
    id: student.course_id,
    name: course.name,
    term: course.term,
    teacher: account.name_of(db, course.teacher_id),
  }
}

export query list(user: User, db: State) -> List<MyCourse> {
  access.courses_taken(db, user).map(student => describe(db, student))
}

export query get(user: User, db: State, course_id: Text) -> MyCourse {
  describe(db, access.as_student(db, user, course_id))
}

// Returns the course's id. Joining a second time changes nothing.
export mutation join(user: User, edit db: State, edit tx: Tx, code: Text) -> Text {
  course_id = access.course_to_join(db, user, join_codes.tidy(code))
  if not db.enrollments.has((course_id, user.id)) {
    email = tx.members.get(user.id)?.name else fail calls.not_found()
    db.enrollments.insert((course_id, user.id), Enrollment { email })
  }

  course_id
}
