// What a student does with one assignment.
import calls { CallError, Edit, Seen }
import server/backend { Now, Tx, User }
import server/private_rows { Private }
import ../share/late_days { Days, days_late, in_words, max_days }
import ../share/refusals { costs_more_code, deadline_passed }
import ./access
import ./access { Student }
import ./mark { Score, score_of }
import ./piece { Piece }
import ./standing { Standing }
import ./state { Assignment, State, Work }
import ./wallet { Refusal, Terms }

pub type WorkText = state.WorkText

// What a student's choice of days rests on. It's refused if this has changed on another screen.
pub data Booking { free_until: Moment, reserved: Int }

// `days_begun` is what a hand-in would use now.
pub data MyPiece {
  title: Text,
  instructions: Text,
  class_due: Moment,
  moved_from: Moment?,
  limit: Days?,
  out_of: Int,
  standing: Standing,
  booking: Booking,
  days_begun: Int,
  may_hand_in: Bool,
  work: WorkText?,
  score: Score?,
  comment: Text?,
}

export query get(user: User, db: State, now: Now, course_id: Text, id: Text) -> MyPiece {
  student = access.as_student(db, user, course_id)
  Assignment { title, instructions, due, limit, moved_from, out_of } = student.assignment(db, id)
  piece = student.wallet(db).piece(id)
  returned = student.returned_mark(db, id)
  MyPiece {
    title,
    instructions,
    class_due: due,
    moved_from,
    limit,
    out_of,
    standing: Standing(piece, due, now),
    booking: Booking { free_until: piece.free_until(due), reserved: piece.reserved },
    days_begun: days_late(piece.free_until(due), now),
    may_hand_in: now <= piece.deadline(due),
    work: student.work(db, id)?.text,
    score: score_of(returned, piece.version(), out_of),
    comment: returned?.comment,
  }
}

// `days` is how many to hold for this assignment in all, so 0 gives them all back.
export mutation reserve(
  user: User,
  edit db: State,
  edit tx: Tx,
  course_id: Text,
  id: Text,
  seen: Seen<Booking>,
  days: Days,
) {
  student = access.as_student(db, user, course_id)
  Assignment { due, limit, .. } = student.assignment(db, id)
  var wallet = student.wallet(db)
  piece = wallet.piece(id)
  seen.check_unchanged(Booking { free_until: piece.free_until(due), reserved: piece.reserved })

  terms = Terms { due, limit: limit else max_days, allowance: student.course.late_days }
  wallet.reserve(id, days, terms, tx.now) catch refusal { fail explain(refusal) }
  db.wallets.put((course_id, user.id), Private(user.id, wallet))
}

// The late days that a student was told a hand-in would use, and when they said yes, by our clock.
// It only protects its sender, so it's taken on trust.
pub data Agreement { days: Int, at: Moment }

// The page sets its own time by this, so that a device's wrong clock can't misdate an Agreement.
export query clock(_: User, now: Now) -> Moment { now }

// Whether the hand-in already used more days when it was agreed to. A day that begins while it's on
// its way is just charged.
fn Agreement.was_outdated(self, piece: Piece, class_due: Moment, now: Moment) -> Bool {
  days_late(piece.free_until(class_due), min(@at, now)) > @days
}

export mutation hand_in(
  user: User,
  edit db: State,
  edit tx: Tx,
  course_id: Text,
  id: Text,
  text: WorkText,
  agreed: Agreement? = none,
) {
  student = access.as_student(db, user, course_id)
  if student.work(db, id) is not none { fail explain(:already_handed_in) }
  (piece, due) = (student.wallet(db).piece(id), student.assignment(db, id).due)

  // If it's too late, `save_work` says so, and nobody is asked to agree to a higher cost in vain.
  is_in_time = tx.now <= piece.deadline(due)
  if is_in_time and agreed is some(told) and told.was_outdated(piece, due, tx.now) {
    fail explain(:costs_more_than_agreed)
  }

  save_work(edit db, student, id, text, tx.now)
}

// An Edit can't overwrite a version that was handed in from another screen.
export mutation revise(
  user: User,
  edit db: State,
  edit tx: Tx,
  course_id: Text,
  id: Text,
  change: Edit<WorkText>,
) -> WorkText {
  student = access.as_student(db, user, course_id)
  saved = student.work(db, id) else fail calls.not_found("You haven't handed this in yet.")
  text = change.over(saved.text)
  if text != saved.text { save_work(edit db, student, id, text, tx.now) }
  text
}

fn save_work(edit db: State, student: Student, id: Str, text: WorkText, now: Moment) {
  due = student.assignment(db, id).due
  var wallet = student.wallet(db)
  wallet.hand_in(id, due, now) catch refusal { fail explain(refusal) }
  db.wallets.put((student.course_id, student.id), Private(student.id, wallet))
  db.works.put((student.course_id, id, student.id), Private(student.id, Work { text }))
}

fn explain(refusal: Refusal) -> CallError {
  error = calls.invalid(match refusal {
    :deadline_passed => deadline_passed
    :already_handed_in => "You've already handed this in."
    :costs_more_than_agreed => "This now uses more late days, so it wasn't handed in."
    :days_begun(days) => "You have to keep {in_words(days)}, since a day that has begun is used."
    :over_limit(0) => "Late days can't be used on this assignment."
    :over_limit(limit) => "This assignment allows at most {in_words(limit)}."
    :too_few_left(0) => "You have no late days left."
    :too_few_left(left) => "You have only {in_words(left)} left."
  })

  if refusal is :costs_more_than_agreed { error.with_code(costs_more_code) } else { error }
}
