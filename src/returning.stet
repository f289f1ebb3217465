// Returning an assignment's marks to its students. Removed students are left out.
import calls { Seen }
import server/backend { Now, Tx, User }
import server/private_rows { Private }
import ./access
import ./access { Teacher }
import ./mark { state_of }
import ./state { State }

// What returning would do. `last_deadline` is the latest of those who can still hand in or revise.
pub data Figures {
  going_back: Int,
  held_back: Int,
  to_mark: Int,
  still_writing: Int,
  last_deadline: Moment?,
}

export query figures(user: User, db: State, now: Now, course_id: Text, id: Text) -> Figures {
  add_up(survey(db, access.as_teacher(db, user, course_id), id, now))
}

export mutation give_back(
  user: User,
  edit db: State,
  edit tx: Tx,
  course_id: Text,
  id: Text,
  seen: Seen<Figures>,
) {
  teacher = access.as_teacher(db, user, course_id)
  lines = survey(db, teacher, id, tx.now)
  seen.check_unchanged(add_up(lines))
  copy_to_students(edit db, teacher, id, lines, tx.now)
}

fn copy_to_students(edit db: State, teacher: Teacher, id: Str, lines: [Line], now: Moment) {
  proved require every line in lines {
    line.fate is not :goes_back or db.is_due_back(teacher.course_id, id, line.student_id, now)
  }

  claim db.only_returned_due(old db, teacher.course_id, id, now)
  claim identical(db, State { ..old db, returned: db.returned })
  claim every line in lines {
    line.fate is not :goes_back
      or db.returned_mark(teacher.course_id, id, line.student_id)
        == db.saved_mark(teacher.course_id, id, line.student_id)
  }

  course_id = teacher.course_id
  spec before = db
  for done, Line { student_id, fate, .. } in lines {
    invariant db.only_returned_due(before, course_id, id, now)
    invariant every line in lines[..done] {
      line.fate is not :goes_back
        or db.returned_mark(course_id, id, line.student_id)
          == before.saved_mark(course_id, id, line.student_id)
    }

    if fate is not :goes_back { continue }
    saved = teacher.saved_mark(db, id, student_id) else panic("only a saved mark goes back")
    db.returned.put((course_id, id, student_id), Private(student_id, saved))
  }
}

type Fate = goes_back | held_back | to_mark | nothing_to_do

// `writing_until` is the student's own deadline, unless that has passed.
data Line { student_id: Text, fate: Fate, writing_until: Moment? }

fn survey(db: State, teacher: Teacher, id: Str, now: Moment) -> List<Line> {
  claim if succeeds {
    every line in result {
      (line.fate is :goes_back) == db.is_due_back(teacher.course_id, id, line.student_id, now)
    }
  }

  claim if succeeds {
    every student_id: Text {
      if db.is_in_course(teacher.course_id, student_id) {
        any line in result { line.student_id == student_id }
      }
    }
  }

  class_due = teacher.assignment(db, id).due
  teacher.current_students(db)
    .map(student_id => line_for(db, teacher, id, student_id, class_due, now))
}

fn line_for(
  db: State,
  teacher: Teacher,
  id: Str,
  student_id: Str,
  class_due: Moment,
  now: Moment,
) -> Line {
  piece = teacher.wallet_of(db, student_id).piece(id)
  deadline = piece.deadline(class_due)
  saved = teacher.saved_mark(db, id, student_id)
  state = state_of(saved, teacher.returned_mark(db, id, student_id), piece.version())
  fate: Fate = match state {
    :marked => if now > deadline { :goes_back } else { :held_back }
    else => if state.needs_marking(piece.version()) { :to_mark } else { :nothing_to_do }
  }

  Line { student_id, fate, writing_until: if now <= deadline { some(deadline) } else { none } }
}

fn add_up(lines: [Line]) -> Figures {
  deadlines = lines.filter_map(it => it.writing_until)
  Figures {
    going_back: lines.count(it => it.fate is :goes_back),
    held_back: lines.count(it => it.fate is :held_back),
    to_mark: lines.count(it => it.fate is :to_mark),
    still_writing: deadlines.size,
    last_deadline: deadlines.max(),
  }
}
