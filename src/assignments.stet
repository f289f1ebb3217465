// Posting and changing a course's assignments.
import calls { Edit, Seen }
import server/backend { Now, Tx, User }
import server/private_rows { Private }
import ../share/late_days { Days, day }
import ../share/points { OutOf, in_figures, is_within, usual_out_of }
import ./access
import ./access { Teacher }
import ./piece { Piece }
import ./state { Assignment, Instructions, State, Title }
import ./wallet { Adjustment }

pub data Details {
  title: Title,
  instructions: Instructions = "",
  due: Moment,
  limit: Days? = none,
  out_of: OutOf = usual_out_of,
}

pub fn Details.new(assignment: Assignment) -> Details {
  Assignment { title, instructions, due, limit, out_of, .. } = assignment
  Details { title, instructions, due, limit, out_of }
}

fn Details.to_save(self, moved_from: Moment? = none) -> Assignment {
  Assignment {
    title: @title,
    instructions: @instructions,
    due: @due,
    limit: @limit,
    moved_from,
    out_of: @out_of,
  }
}

// Returns the new assignment's id.
export mutation post(
  user: User,
  edit db: State,
  edit tx: Tx,
  course_id: Text,
  details: Details,
) -> Text {
  _ = access.as_teacher(db, user, course_id)
  check_deadline(details.due, tx.now)
  id = tx.new_id()
  db.assignments.insert((course_id, id), details.to_save())
  id
}

// Reserved days count from the new deadline, and spent days that it makes needless come back.
export mutation update(
  user: User,
  edit db: State,
  edit tx: Tx,
  course_id: Text,
  id: Text,
  change: Edit<Details>,
) -> Details {
  teacher = access.as_teacher(db, user, course_id)
  saved = teacher.assignment(db, id)
  details = change.over(Details(saved))
  check_deadline(details.due, tx.now, was: saved.due)
  check_out_of(db, teacher, id, details.out_of)
  latest = max(saved.due, saved.moved_from else saved.due)
  moved_from = if details.due < latest { some(latest) } else { none }
  db.assignments.put((course_id, id), details.to_save(moved_from: moved_from))
  adjust_wallets(edit db, teacher, id, :deadline_moved(saved.due, details.due))
  details
}

// Every day that was reserved for it comes back, and any marks for missing it go.
export mutation delete(user: User, edit db: State, course_id: Text, id: Text, seen: Seen<Details>) {
  teacher = access.as_teacher(db, user, course_id)
  seen.check_unchanged(Details(teacher.assignment(db, id)))
  if db.has_work(course_id, id) {
    fail calls.invalid("Someone has handed this in, so it can't be deleted.")
  }

  db.assignments.remove((course_id, id))
  _ = db.marks.remove_range(:under((course_id, id)))
  _ = db.returned.remove_range(:under((course_id, id)))
  adjust_wallets(edit db, teacher, id, :assignment_deleted)
}

// One student's own deadline, or none if they go by the class's.
pub data MoreTime { due: Moment? }

export mutation give_time(
  user: User,
  edit db: State,
  edit tx: Tx,
  course_id: Text,
  id: Text,
  student_id: Text,
  change: Edit<MoreTime>,
) -> MoreTime {
  teacher = access.as_teacher(db, user, course_id)
  class_due = teacher.assignment(db, id).due
  _ = teacher.enrollment(db, student_id)
  given = change.over(MoreTime { due: teacher.wallet_of(db, student_id).piece(id).granted })
  check_more_time(given, class_due, tx.now)
  adjust_wallet(edit db, teacher, student_id, id, :time_granted(given.due, class_due))
  given
}

// This includes the students who have been removed, since they may be let back in.
fn adjust_wallets(edit db: State, teacher: Teacher, id: Str, adjustment: Adjustment) {
  spec before = db
  keys = teacher.wallet_keys(db)
  for done, (_, student_id) in keys {
    invariant db.only_adjusted_wallets(before, teacher.course_id, id, adjustment)
    invariant every i in 0..done { db.has_adjusted(before, keys[i], id, adjustment) }

    // With this, the proof needn't consider adjusting a wallet twice, which is far slower.
    invariant every i in done..keys.size {
      identical(db.wallets.row(keys[i]), before.wallets.row(keys[i]))
    }

    // These steps save the prover a minute of searching.
    prove keys[done].0 == teacher.course_id
    adjust_wallet(edit db, teacher, student_id, id, adjustment)
    prove db.has_adjusted(before, keys[done], id, adjustment)
    spec was = before.saved_wallet(teacher.course_id, student_id)
    prove db.saved_wallet(teacher.course_id, student_id).is_no_worse_than(was)
  }
}

fn adjust_wallet(
  edit db: State,
  teacher: Teacher,
  student_id: Str,
  id: Str,
  adjustment: Adjustment,
) {
  var wallet = teacher.wallet_of(db, student_id)
  wallet.adjust(id, adjustment)
  db.wallets.put((teacher.course_id, student_id), Private(student_id, wallet))
}

// A deadline may only be set in the past if that's later than it `was`, as when lateness is
// forgiven afterward. Otherwise it would shut students out with no warning.
fn check_deadline(due: Moment, now: Moment, was: Moment? = none) {
  is_postponed = was is some(earlier) and due >= earlier
  if due <= now and not is_postponed {
    fail calls.invalid("That time has already passed.", field: "due")
  }

  if due > now + day * 730 {
    fail calls.invalid("That's over two years away. Check the year.", field: "due")
  }
}

fn check_out_of(db: State, teacher: Teacher, id: Str, out_of: OutOf) {
  if out_of >= teacher.assignment(db, id).out_of { return }
  highest = teacher.highest_mark(db, id)
  if not is_within(highest, out_of) {
    fail calls.invalid(
      "A mark of {in_figures(highest)} has been saved or returned, so it can't be less.",
      field: "out_of",
    )
  }
}

fn check_more_time(given: MoreTime, class_due: Moment, now: Moment) {
  if given.due is some(due) {
    check_deadline(due, now)
    if due <= class_due {
      fail calls.invalid("Choose a time after the class's deadline.", field: "due")
    }
  } else if class_due <= now {
    fail calls.invalid("The class's deadline has passed, so choose a new one.", field: "due")
  }
}

// ## Before an edit
// The page calls these two ahead of `update`, to ask about a move of the class's deadline. They
// refuse the deadline and the "Out of" that it would, so that it needn't ask about those.

// What a teacher should know before they move the class's deadline.
pub data Warning { old_due: Moment, new_due: Moment, effect: Effect }

pub type Effect = earlier(students_with_days: Int) | later(days_back: Int, pieces_reopened: Int)

// Returns none if the move needs no question. Removed students aren't counted.
export query move_warning(
  user: User,
  db: State,
  now: Now,
  course_id: Text,
  id: Text,
  new_due: Moment,
) -> Warning? {
  teacher = access.as_teacher(db, user, course_id)
  old_due = teacher.assignment(db, id).due
  check_deadline(new_due, now, was: old_due)
  if new_due == old_due or now < old_due < new_due { return none }

  pieces =
    teacher.current_students(db).map(student_id => teacher.wallet_of(db, student_id).piece(id))
  Warning { old_due, new_due, effect: effect_of_move(pieces, old_due, new_due, now) }
}

fn effect_of_move(pieces: [Piece], old_due: Moment, new_due: Moment, now: Moment) -> Effect {
  if new_due < old_due {
    return :earlier(pieces.count(it => it.hand_in is none and it.reserved > 0))
  }

  :later(
    pieces.sum(it => it.cost() - it.recounted(new_due, it.deadline(old_due)).cost()),
    pieces.count(it => it.status(old_due, now) is :missed and it.status(new_due, now) is :open),
  )
}

// This isn't part of `move_warning`, whose privacy proof couldn't then cover the course's teacher.
export query try_out_of(user: User, db: State, course_id: Text, id: Text, out_of: OutOf) {
  check_out_of(db, access.as_teacher(db, user, course_id), id, out_of)
}
