// When a mark is accepted, what marking and returning change, and what a student is shown.
part of promises

// It's the mark that was last returned, with a warning just if that was for another version.
spec fn is_score_of(shown: Score?, db: State, course_id: Str, id: Str, student_id: Str) -> Bool {
  returned = db.returned_mark(course_id, id, student_id) else return shown is none
  score = shown else return false
  score.points == returned.points
    and score.out_of == db.assignments.row((course_id, id))?.out_of
    and score.is_outdated
      == (returned.version != db.saved_piece(course_id, id, student_id).hand_in?.version)
}

pub fn get_course(user: User, db: State, now: Now, course_id: Text) -> MyCourse {
  claim if succeeds {
    every piece in result.pieces { is_score_of(piece.score, db, course_id, piece.id, user.id) }
  }

  my_courses.get(user, db, now, course_id)
}

// The teacher gets a text together with its own version.
pub fn get_paper(user: User, db: State, course_id: Text, id: Text, student_id: Text) -> Paper {
  claim if succeeds {
    result.text == db.saved_text(course_id, id, student_id)
      and result.basis.version == db.saved_piece(course_id, id, student_id).hand_in?.version
  }

  marking.get(user, db, course_id, id, student_id)
}

spec fn only_marks_differ(before: State, after: State) -> Bool {
  identical(after, State { ..before, marks: after.marks, returned: after.returned })
}

pub fn save_mark(
  user: User,
  edit db: State,
  edit tx: Tx,
  course_id: Text,
  id: Text,
  student_id: Text,
  seen: Seen<Basis>,
  entry: Entry,
) -> Basis {
  claim succeeds == may_mark(old db, user, course_id, id, student_id, seen.value, entry, tx.now)
  claim if succeeds {
    db.saved_mark(course_id, id, student_id)
      == Mark { points: entry.points, comment: entry.comment, version: seen.value.version }
  }

  claim only_marks_differ(old db, db) and identical(db.returned, old db.returned)
  claim db.marks.differs_only_at(old db.marks, (course_id, id, student_id))

  marking.save(user, edit db, edit tx, course_id, id, student_id, seen, entry)
}

spec fn may_mark(
  db: State,
  user: User,
  course_id: Str,
  id: Str,
  student_id: Str,
  seen: Basis,
  entry: Entry,
  now: Moment,
) -> Bool {
  assignment = db.assignments.row((course_id, id)) else return false
  (piece, saved) =
    (db.saved_piece(course_id, id, student_id), db.saved_mark(course_id, id, student_id))
  seen_mark = seen.mark.map(it => Mark {
    points: it.entry.points,
    comment: it.entry.comment,
    version: it.version,
  })

  db.courses.row(course_id)?.teacher_id == user.id
    and user.role >= Role.teacher.rank()
    and db.is_in_course(course_id, student_id)
    and (piece.hand_in is not none or now > piece.deadline(assignment.due))
    and entry.points.units <= assignment.out_of * 100
    and seen.version == piece.hand_in?.version
    and seen_mark == saved
}

pub fn clear_mark(
  user: User,
  edit db: State,
  course_id: Text,
  id: Text,
  student_id: Text,
  seen: Seen<SavedMark>,
) {
  claim if succeeds {
    db.saved_mark(course_id, id, student_id) is none
      and db.returned_mark(course_id, id, student_id) is none
  }

  claim only_marks_differ(old db, db)
  claim db.marks.differs_only_at(old db.marks, (course_id, id, student_id))
  claim db.returned.differs_only_at(old db.returned, (course_id, id, student_id))

  marking.clear(user, edit db, course_id, id, student_id, seen)
}

pub fn return_marks(
  user: User,
  edit db: State,
  edit tx: Tx,
  course_id: Text,
  id: Text,
  seen: Seen<Figures>,
) {
  // So what each student gets is their own mark, and whether they get it rests on nobody else's.
  claim db.only_returned_due(old db, course_id, id, tx.now)
  claim if succeeds {
    every student_id: Text {
      if (old db).is_due_back(course_id, id, student_id, tx.now) {
        db.returned_mark(course_id, id, student_id)
          == (old db).saved_mark(course_id, id, student_id)
      }
    }
  }

  claim only_marks_differ(old db, db) and identical(db.marks, old db.marks)

  returning.give_back(user, edit db, edit tx, course_id, id, seen)
}
