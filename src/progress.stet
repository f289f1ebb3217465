// Where each student stands with each assignment, for their teacher. Removed students are left out.
import fields
import server/backend { Now, User }
import ../share/points { OutOf, Points }
import ./access
import ./access { Teacher }
import ./account
import ./assignments { Details }
import ./mark { MarkState, counted, score_of, state_of }
import ./standing { Standing }
import ./state { Assignment, State }
import ./wallet { Wallet }

pub data StudentPiece {
  student_id: Text,
  name: Text,
  email: Text,
  assignment_id: Text,
  title: Text,
  out_of: OutOf,
  standing: Standing,
}

pub StudentPiece is fields.Fields

// Marks are only read for the screens that show them, since their comments may be long.
pub data MarkedPiece {
  piece: StudentPiece,
  state: MarkState,
  saved: Points?,
  counted: Points?,
  needs_marking: Bool,
}

pub MarkedPiece is fields.Fields

// `last_due` is the latest deadline of the pieces that are still open.
pub data Summary {
  key id: Text,
  details: Details,
  is_past_due: Bool,
  handed_in: Int,
  open: Int,
  missed: Int,
  last_due: Moment?,
}

data Report { summary: Summary, pieces: List<StudentPiece> }
pub data MarkedReport { summary: Summary, pieces: List<MarkedPiece> }

export query summaries(user: User, db: State, now: Now, course_id: Text) -> List<Summary> {
  reports(db, access.as_teacher(db, user, course_id), now).map(it => it.summary)
}

export query all_pieces(user: User, db: State, now: Now, course_id: Text) -> List<MarkedPiece> {
  teacher = access.as_teacher(db, user, course_id)
  reports(db, teacher, now).flat_map(it => it.pieces).map(piece => with_marks(db, teacher, piece))
}

// Every piece that can still come in.
export query still_due(user: User, db: State, now: Now, course_id: Text) -> List<StudentPiece> {
  reports(db, access.as_teacher(db, user, course_id), now)
    .flat_map(it => it.pieces.filter(piece => piece.standing.status is :open))
}

export query report(user: User, db: State, now: Now, course_id: Text, id: Text) -> MarkedReport {
  teacher = access.as_teacher(db, user, course_id)
  Report { summary, pieces } = report_on(id, teacher.assignment(db, id), class_of(db, teacher), now)
  MarkedReport { summary, pieces: pieces.map(piece => with_marks(db, teacher, piece)) }
}

data ClassMember { id: Text, name: Text, email: Text, wallet: Wallet }

fn class_of(db: State, teacher: Teacher) -> List<ClassMember> {
  teacher.current_enrollments(db).map(((id, enrollment)) => ClassMember {
    id,
    name: account.name_of(db, id),
    email: enrollment.email,
    wallet: teacher.wallet_of(db, id),
  })
}

fn reports(db: State, teacher: Teacher, now: Moment) -> List<Report> {
  students = class_of(db, teacher)
  teacher.assignments(db).map(((id, assignment)) => report_on(id, assignment, students, now))
}

fn report_on(id: Str, assignment: Assignment, students: [ClassMember], now: Moment) -> Report {
  pieces = students.map(student => StudentPiece {
    student_id: student.id,
    name: student.name,
    email: student.email,
    assignment_id: id,
    title: assignment.title,
    out_of: assignment.out_of,
    standing: Standing(student.wallet.piece(id), assignment.due, now),
  })

  open = pieces.filter(it => it.standing.status is :open)
  summary = Summary {
    id,
    details: Details(assignment),
    is_past_due: now > assignment.due,
    handed_in: pieces.count(it => it.standing.status is :handed_in),
    open: open.size,
    missed: pieces.count(it => it.standing.status is :missed),
    last_due: open.map(it => it.standing.deadline).max(),
  }

  Report { summary, pieces }
}

fn with_marks(db: State, teacher: Teacher, piece: StudentPiece) -> MarkedPiece {
  saved = teacher.saved_mark(db, piece.assignment_id, piece.student_id)
  returned = teacher.returned_mark(db, piece.assignment_id, piece.student_id)
  state = state_of(saved, returned, piece.standing.version)
  MarkedPiece {
    piece,
    state,
    saved: saved?.points,
    counted: counted(score_of(returned, piece.standing.version, piece.out_of))?.points,
    needs_marking: state.needs_marking(piece.standing.version),
  }
}
