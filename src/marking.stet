// Reading and marking one student's piece. The student is shown none of this until it's returned.
import calls { Seen }
import server/backend { Tx, User }
import server/private_rows { Private }
import ../share/points { Points, is_within }
import ../share/refusals { still_due, work_changed }
import ./access
import ./access { Teacher }
import ./mark { Comment, Mark, Score, score_of }
import ./piece { Piece }
import ./state { State }

pub data Entry { points: Points, comment: Comment = "" }

// `version` is the one that was marked.
pub data SavedMark { entry: Entry, version: Int? }

fn describe(mark: Mark) -> SavedMark {
  SavedMark { entry: Entry { points: mark.points, comment: mark.comment }, version: mark.version }
}

// What a teacher's mark rests on. It's refused if this has changed since they opened the piece.
pub data Basis { version: Int?, mark: SavedMark? }

// `returned` is the mark that the student sees.
pub data Paper { text: Text?, basis: Basis, returned: Score? }

export query get(user: User, db: State, course_id: Text, id: Text, student_id: Text) -> Paper {
  teacher = access.as_teacher(db, user, course_id)
  out_of = teacher.assignment(db, id).out_of
  version = piece_of(db, teacher, id, student_id).version()
  Paper {
    text: teacher.work_of(db, id, student_id)?.text,
    basis: Basis { version, mark: teacher.saved_mark(db, id, student_id).map(describe) },
    returned: score_of(teacher.returned_mark(db, id, student_id), version, out_of),
  }
}

// Returns what a further save from the same screen rests on.
export mutation save(
  user: User,
  edit db: State,
  edit tx: Tx,
  course_id: Text,
  id: Text,
  student_id: Text,
  seen: Seen<Basis>,
  entry: Entry,
) -> Basis {
  teacher = access.as_teacher(db, user, course_id)
  assignment = teacher.assignment(db, id)
  piece = piece_of(db, teacher, id, student_id)
  if piece.status(assignment.due, tx.now) is :open { fail calls.invalid(still_due) }

  if not is_within(entry.points, assignment.out_of) {
    fail calls.invalid("Enter a mark from 0 to {assignment.out_of}.", field: "points")
  }

  version = piece.version()
  why = if seen.value.version != version {
    work_changed
  } else {
    "The mark has changed on another screen, so yours wasn't saved. Save again to replace it."
  }

  seen.check_unchanged(
    Basis { version, mark: teacher.saved_mark(db, id, student_id).map(describe) },
    message: why,
  )
  saved = Mark { points: entry.points, comment: entry.comment, version }
  db.marks.put((course_id, id, student_id), Private(user.id, saved))
  Basis { version, mark: describe(saved) }
}

// This takes back any returned mark too.
export mutation clear(
  user: User,
  edit db: State,
  course_id: Text,
  id: Text,
  student_id: Text,
  seen: Seen<SavedMark>,
) {
  teacher = access.as_teacher(db, user, course_id)
  _ = piece_of(db, teacher, id, student_id)
  saved = teacher.saved_mark(db, id, student_id)
    else fail calls.not_found("That mark has already been cleared.")
  seen.check_unchanged(describe(saved))
  db.marks.remove((course_id, id, student_id))
  db.returned.remove((course_id, id, student_id))
}

fn piece_of(db: State, teacher: Teacher, id: Str, student_id: Str) -> Piece {
  if teacher.enrollment(db, student_id).is_removed {
    fail calls.not_found("That student has been removed. Let them back in to read their work.")
  }

  teacher.wallet_of(db, student_id).piece(id)
}
