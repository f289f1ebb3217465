// Giving 0 to each student who has missed an assignment and has no saved mark.
import calls { Seen }
import server/backend { Now, Tx, User }
import server/private_rows { Private }
import ./access
import ./access { Teacher }
import ./account
import ./mark { Mark }
import ./state { State }

pub data Recipient { id: Text, name: Text }

export query recipients(
  user: User,
  db: State,
  now: Now,
  course_id: Text,
  id: Text,
) -> List<Recipient> {
  missed_and_unmarked(db, access.as_teacher(db, user, course_id), id, now)
    .map(student_id => Recipient { id: student_id, name: account.name_of(db, student_id) })
}

// `seen` has the recipients' ids, in the order that they were sent. Names can change, or be shared.
export mutation give(
  user: User,
  edit db: State,
  edit tx: Tx,
  course_id: Text,
  id: Text,
  seen: Seen<List<Text>>,
) {
  teacher = access.as_teacher(db, user, course_id)
  student_ids = missed_and_unmarked(db, teacher, id, tx.now)
  seen.check_unchanged(student_ids)
  save_and_return(edit db, user.id, course_id, id, student_ids, tx.now)
}

fn save_and_return(
  edit db: State,
  teacher_id: Str,
  course_id: Str,
  id: Str,
  student_ids: [Text],
  now: Moment,
) {
  proved require every student_id in student_ids { db.is_due_zero(course_id, id, student_id, now) }
  claim db.only_gave_zeros(old db, teacher_id, course_id, id, now)
  claim identical(db, State { ..old db, marks: db.marks, returned: db.returned })
  claim every student_id in student_ids { db.has_zero(course_id, id, student_id) }

  zero = Mark { points: 0, comment: "Nothing was handed in.", version: none }
  spec before = db
  for done, student_id in student_ids {
    invariant db.only_gave_zeros(before, teacher_id, course_id, id, now)
    invariant every earlier in student_ids[..done] { db.has_zero(course_id, id, earlier) }

    db.marks.put((course_id, id, student_id), Private(teacher_id, zero))
    db.returned.put((course_id, id, student_id), Private(student_id, zero))
  }
}

// A piece isn't missed until its student's own deadline, and no mark may be returned before that.
fn missed_and_unmarked(db: State, teacher: Teacher, id: Str, now: Moment) -> List<Text> {
  claim if succeeds {
    every student_id in result { db.is_due_zero(teacher.course_id, id, student_id, now) }
  }

  claim if succeeds {
    every student_id: Text {
      if db.is_due_zero(teacher.course_id, id, student_id, now) { result.has(student_id) }
    }
  }

  class_due = teacher.assignment(db, id).due
  if now <= class_due {
    fail calls.invalid("The deadline hasn't passed, so nobody can get 0 yet.")
  }

  // The privacy proof can't follow a filter that reads private rows, so they're read first.
  students = teacher.current_students(db).map(student_id => {
    is_missed = teacher.wallet_of(db, student_id).piece(id).status(class_due, now) is :missed
    (student_id, is_missed and not db.marks.has((teacher.course_id, id, student_id)))
  })

  students.filter(((_, gets_zero)) => gets_zero).map(((student_id, _)) => student_id)
}
