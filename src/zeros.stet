// Giving 0 to each student who has missed an assignment and has no saved mark.
import calls { Seen }
import server/backend { Now, Tx, User }
import server/private_rows { Private }
import ./access
import ./access { Teacher }
import ./account
import ./mark { Mark }
import ./state { State }

pub data Recipient { id: Text, name: Text }

export query recipients(
  user: User,
  db: State,
  now: Now,
  course_id: Text,
  id: Text,
) -> List<Recipient> {
  missed_and_unmarked(db, access.as_teacher(db, user, course_id), id, now)
    .map(student_id => Recipient { id: student_id, name: account.name_of(db, student_id) })
}

// `seen` has the recipients' ids, in the order that they were sent. Names can change, or be shared.
export mutation give(
  user: User,
  edit db: State,
  edit tx: Tx,
  course_id: Text,
  id: Text,
  seen: Seen<List<Text>>,
) {
  teacher = access.as_teacher(db, user, course_id)
  student_ids = missed_and_unmarked(db, teacher, id, tx.now)
  seen.check_unchanged(student_ids)
  zero = Mark { points: 0, comment: "Nothing was handed in.", version: none }
  for student_id in student_ids {
    db.marks.put((course_id, id, student_id), Private(user.id, zero))
    db.returned.put((course_id, id, student_id), Private(student_id, zero))
  }
}

// A piece isn't missed until its student's own deadline, and no mark may be returned before that.
fn missed_and_unmarked(db: State, teacher: Teacher, id: Str, now: Moment) -> List<Text> {
  class_due = teacher.assignment(db, id).due
  if now <= class_due {
    fail calls.invalid("The deadline hasn't passed, so nobody can get 0 yet.")
  }

  teacher.current_students(db).filter(student_id => {
    teacher.wallet_of(db, student_id).piece(id).status(class_due, now) is :missed
      and not db.marks.has((teacher.course_id, id, student_id))
  })
}
