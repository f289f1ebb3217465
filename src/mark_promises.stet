// When a mark is accepted, what marking, returning and giving 0 change, and what a student is
// shown.
part of promises

// It's the mark that was last returned, with a warning just if that was for another version.
spec fn is_score_of(shown: Score?, db: State, course_id: Str, id: Str, student_id: Str) -> Bool {
  returned = db.returned_mark(course_id, id, student_id) else return shown is none
  score = shown else return false
  score.points == returned.points
    and score.out_of == db.assignments.row((course_id, id))?.out_of
    and score.is_outdated
      == (returned.version != db.saved_piece(course_id, id, student_id).hand_in?.version)
}

pub fn get_course(user: User, db: State, now: Now, course_id: Text) -> MyCourse {
  claim if succeeds {
    every piece in result.pieces { is_score_of(piece.score, db, course_id, piece.id, user.id) }
  }

  my_courses.get(user, db, now, course_id)
}

// The teacher gets a text together with its own version.
pub fn get_paper(user: User, db: State, course_id: Text, id: Text, student_id: Text) -> Paper {
  claim if succeeds {
    result.text == db.saved_text(course_id, id, student_id)
      and result.basis.version == db.saved_piece(course_id, id, student_id).hand_in?.version
  }

  marking.get(user, db, course_id, id, student_id)
}

spec fn only_marks_differ(before: State, after: State) -> Bool {
  identical(after, State { ..before, marks: after.marks, returned: after.returned })
}

pub fn save_mark(
  user: User,
  edit db: State,
  edit tx: Tx,
  course_id: Text,
  id: Text,
  student_id: Text,
  seen: Seen<Basis>,
  entry: Entry,
) -> Basis {
  claim succeeds == may_mark(old db, user, course_id, id, student_id, seen.value, entry, tx.now)
  claim if succeeds {
    db.saved_mark(course_id, id, student_id)
      == Mark { points: entry.points, comment: entry.comment, version: seen.value.version }
  }

  claim only_marks_differ(old db, db) and identical(db.returned, old db.returned)
  claim db.marks.differs_only_at(old db.marks, (course_id, id, student_id))

  marking.save(user, edit db, edit tx, course_id, id, student_id, seen, entry)
}

spec fn may_mark(
  db: State,
  user: User,
  course_id: Str,
  id: Str,
  student_id: Str,
  seen: Basis,
  entry: Entry,
  now: Moment,
) -> Bool {
  assignment = db.assignments.row((course_id, id)) else return false
  (piece, saved) =
    (db.saved_piece(course_id, id, student_id), db.saved_mark(course_id, id, student_id))
  seen_mark = seen.mark.map(it => Mark {
    points: it.entry.points,
    comment: it.entry.comment,
    version: it.version,
  })

  db.courses.row(course_id)?.teacher_id == user.id
    and user.role >= Role.teacher.rank()
    and db.is_in_course(course_id, student_id)
    and (piece.hand_in is not none or now > piece.deadline(assignment.due))
    and entry.points.units <= assignment.out_of * 100
    and seen.version == piece.hand_in?.version
    and seen_mark == saved
}

pub fn clear_mark(
  user: User,
  edit db: State,
  course_id: Text,
  id: Text,
  student_id: Text,
  seen: Seen<SavedMark>,
) {
  claim if succeeds {
    db.saved_mark(course_id, id, student_id) is none
      and db.returned_mark(course_id, id, student_id) is none
  }

  claim only_marks_differ(old db, db)
  claim db.marks.differs_only_at(old db.marks, (course_id, id, student_id))
  claim db.returned.differs_only_at(old db.returned, (course_id, id, student_id))

  marking.clear(user, edit db, course_id, id, student_id, seen)
}

pub fn return_marks(
  user: User,
  edit db: State,
  edit tx: Tx,
  course_id: Text,
  id: Text,
  seen: Seen<Figures>,
) {
  // So what each student gets is their own mark, and whether they get it rests on nobody else's.
  claim db.only_returned_due(old db, course_id, id, tx.now)
  claim if succeeds {
    every student_id: Text {
      if (old db).is_due_back(course_id, id, student_id, tx.now) {
        db.returned_mark(course_id, id, student_id)
          == (old db).saved_mark(course_id, id, student_id)
      }
    }
  }

  claim only_marks_differ(old db, db) and identical(db.marks, old db.marks)

  returning.give_back(user, edit db, edit tx, course_id, id, seen)
}

spec fn may_give_zeros(db: State, user: User, course_id: Str, id: Str, now: Moment) -> Bool {
  assignment = db.assignments.row((course_id, id)) else return false
  db.courses.row(course_id)?.teacher_id == user.id
    and user.role >= Role.teacher.rank()
    and now > assignment.due
}

pub fn get_recipients(
  user: User,
  db: State,
  now: Now,
  course_id: Text,
  id: Text,
) -> List<Recipient> {
  claim succeeds == may_give_zeros(db, user, course_id, id, now)
  claim if succeeds {
    every named in result {
      db.is_due_zero(course_id, id, named.id, now)
        and named.name == (db.names.row(named.id) else "")
    }
  }

  claim if succeeds {
    every student_id: Text {
      if db.is_due_zero(course_id, id, student_id, now) {
        any named in result { named.id == student_id }
      }
    }
  }

  zeros.recipients(user, db, now, course_id, id)
}

pub fn give_zeros(
  user: User,
  edit db: State,
  edit tx: Tx,
  course_id: Text,
  id: Text,
  seen: Seen<List<Text>>,
) {
  claim if succeeds { may_give_zeros(old db, user, course_id, id, tx.now) }
  claim db.only_gave_zeros(old db, user.id, course_id, id, tx.now)
  claim only_marks_differ(old db, db)

  // Those who get one are just those whom the teacher agreed to.
  claim if succeeds {
    every student_id: Text {
      seen.value.has(student_id) == (old db).is_due_zero(course_id, id, student_id, tx.now)
    }
  }

  claim if succeeds {
    every student_id in seen.value { db.has_zero(course_id, id, student_id) }
  }

  // Whoever is due one, it never touches a piece that has a saved mark, has been handed in, or
  // still could be.
  claim every key: (Text, Text, Text) {
    piece = (old db).saved_piece(key.0, key.1, key.2)
    has_time = (old db).assignments.row((key.0, key.1)) is some(assignment)
      and tx.now <= piece.deadline(assignment.due)
    if (old db).marks.row(key) is not none or piece.hand_in is not none or has_time {
      identical(db.marks.row(key), (old db).marks.row(key))
        and identical(db.returned.row(key), (old db).returned.row(key))
    }
  }

  zeros.give(user, edit db, edit tx, course_id, id, seen)
}

// If nothing has changed since the question, agreeing to it is accepted.
pub fn give_zeros_as_asked(
  user: User,
  edit db: State,
  edit tx: Tx,
  course_id: Text,
  id: Text,
) -> Bool fails nothing {
  claim result

  named = zeros.recipients(user, db, tx.now, course_id, id) catch _ { return true }
  zeros.give(user, edit db, edit tx, course_id, id, Seen.of(named.map(it => it.id))) catch _ {
    return false
  }

  true
}
