// The courses that a student takes.
import calls
import server/backend { Now, Tx, User }
import ./access
import ./access { Student }
import ./account
import ./join_codes
import ./mark { Score, Total, score_of, total_of }
import ./standing { Balance, Standing }
import ./state { Enrollment, State }

pub data ListedPiece {
  key id: Text,
  title: Text,
  moved_from: Moment?,
  standing: Standing,
  score: Score?,
}

// The pieces are in order of the student's own deadlines.
pub data MyCourse {
  key id: Text,
  name: Text,
  term: Text,
  teacher: Text,
  balance: Balance,
  total: Total?,
  pieces: List<ListedPiece>,
}

pub fn describe(db: State, student: Student, now: Moment) -> MyCourse {
  (course, wallet, assignments) = (student.course, student.wallet(db), student.assignments(db))
  pieces = assignments.map(((id, assignment)) => ListedPiece {
    id,
    title: assignment.title,
    moved_from: assignment.moved_from,
    standing: Standing(wallet.piece(id), assignment.due, now),
    score: score_of(student.returned_mark(db, id), wallet.piece(id).version(), assignment.out_of),
  })

  MyCourse {
    id: student.course_id,
    name: course.name,
    term: course.term,
    teacher: account.name_of(db, course.teacher_id),
    balance: Balance(wallet, course.late_days, assignments, now),
    total: total_of(pieces.map(it => it.score)),
    pieces: pieces.sorted_by(piece => piece.standing.deadline),
  }
}

export query list(user: User, db: State, now: Now) -> List<MyCourse> {
  access.courses_taken(db, user).map(student => describe(db, student, now))
}

export query get(user: User, db: State, now: Now, course_id: Text) -> MyCourse {
  describe(db, access.as_student(db, user, course_id), now)
}

// Returns the course's id. Joining a second time changes nothing.
export mutation join(user: User, edit db: State, edit tx: Tx, code: Text) -> Text {
  course_id = access.course_to_join(db, user, join_codes.tidy(code))
  if not db.enrollments.has((course_id, user.id)) {
    email = tx.members.get(user.id)?.name else fail calls.not_found()
    db.enrollments.insert((course_id, user.id), Enrollment { email })
  }

  course_id
}
