// The rules about wallets, which `State.rules` and `State.invariants` apply to every change.
part of state

// A wallet that has never been saved is empty.
fn opened(stored: Private<Wallet>?) -> Wallet {
  row = stored else return Wallet {}
  row.read(private_rows.read_as(row.owner)) else panic("that's the row's own owner")
}

// A rule about one piece is given its course, assignment and student, as in a key of `works`, and
// then the piece as it `was` and as it is now.
//
// This tests `rule` on each piece that has changed, in the courses that it `applies_to`.
fn all_changed_pieces(
  before: State,
  after: State,
  applies_to: fn(Str) -> Bool,
  rule: fn((Str, Str, Str), Piece, Piece) -> Bool,
) -> Bool {
  after.wallets.all_changes(before.wallets, ((course_id, student_id), old_row, new_row) => {
    if not applies_to(course_id) { return true }
    (old_wallet, wallet) = (opened(old_row), opened(new_row))
    wallet.changed_since(old_wallet)
      .all(id => rule((course_id, id, student_id), old_wallet.piece(id), wallet.piece(id)))
  })
}

fn all_changed_by_anyone(
  before: State,
  after: State,
  rule: fn((Str, Str, Str), Piece, Piece) -> Bool,
) -> Bool {
  all_changed_pieces(before, after, _ => true, rule)
}

fn all_changed_by_teacher(
  before: State,
  after: State,
  tx: saved_state.Tx,
  rule: fn((Str, Str, Str), Piece, Piece) -> Bool,
) -> Bool {
  all_changed_pieces(before, after, course_id => before.is_teacher(tx, course_id), rule)
}

// Anyone but the course's teacher is held to the rules for a student.
fn all_changed_by_student(
  before: State,
  after: State,
  tx: saved_state.Tx,
  rule: fn((Str, Str, Str), Piece, Piece) -> Bool,
) -> Bool {
  all_changed_pieces(before, after, course_id => not before.is_teacher(tx, course_id), rule)
}

// A wallet starts empty, so it's enough to look each time that more is taken from it.
fn none_overdrawn(before: State, after: State) -> Bool {
  after.wallets.all_changes(before.wallets, ((course_id, _), old_row, new_row) => {
    taken = opened(new_row).taken()
    taken <= opened(old_row).taken()
      or (after.courses.get(course_id) is some(course) and taken <= course.late_days)
  })
}

// The other way to overdraw a wallet is to lower its course's allowance.
fn allowances_cover_wallets(before: State, after: State) -> Bool {
  after.courses.all_changes(before.courses, (course_id, old_course, course) => {
    allowance = course?.late_days else 0
    allowance >= (old_course?.late_days else 0)
      or after.wallets.all()
        .under(course_id)
        .keys()
        .all(key => opened(after.wallets.get(key)).taken() <= allowance)
  })
}

fn only_own_wallets(before: State, after: State, tx: saved_state.Tx) -> Bool {
  after.wallets.all_changes(before.wallets, ((course_id, student_id), _, wallet) => {
    wallet?.owner == student_id and (student_id == tx.user_id or before.is_teacher(tx, course_id))
  })
}

fn only_students_in_course(before: State, after: State, tx: saved_state.Tx) -> Bool {
  after.wallets.all_changes(before.wallets, ((course_id, student_id), _, _) => {
    before.is_teacher(tx, course_id) or before.is_in_course(course_id, student_id)
  })
    and after.works.all_changes(before.works, ((course_id, _, student_id), _, _) => {
      before.is_in_course(course_id, student_id)
    })
}

// Days that were reserved before a limit was lowered may be kept, but not added to.
fn reservations_keep_limits(before: State, after: State) -> Bool {
  all_changed_by_anyone(before, after, ((course_id, id, _), was, piece) => {
    if piece.reserved <= was.reserved { return true }
    assignment = after.assignments.get((course_id, id)) else return false
    piece.hand_in is none and piece.reserved <= (assignment.limit else piece.reserved)
  })
}

fn students_act_in_time(before: State, after: State, tx: saved_state.Tx) -> Bool {
  all_changed_by_student(before, after, tx, ((course_id, id, _), was, piece) => {
    after.assignments.get((course_id, id)) is some(assignment)
      and is_fair_step(was, piece, assignment.due, tx.now)
  })
}

// A student acts by their own deadline, keeps each day that has begun, and pays for just those days
// if they hand in. They can't give themselves time, and a revision is just a newer version.
fn is_fair_step(was: Piece, piece: Piece, class_due: Moment, now: Moment) -> Bool {
  if was.hand_in is some(earlier) {
    return now <= was.deadline(class_due)
      and piece.version() is some(version)
      and version > earlier.version
      and piece == Piece { ..was, hand_in: HandIn { ..earlier, at: now, version } }
  }

  begun = days_late(was.free_until(class_due), now)
  if begun > was.cost() or piece.granted != was.granted { return false }
  match piece.hand_in {
    some(done) => done.at == now and done.days_used == begun and done.kept_until is none
    none => piece.reserved >= begun
  }
}

// A teacher can't make a piece cost more, or change its version or when it was handed in.
fn teachers_only_give(before: State, after: State, tx: saved_state.Tx) -> Bool {
  all_changed_by_teacher(before, after, tx, (_, was, piece) => {
    piece.cost() <= was.cost()
      and piece.hand_in?.at == was.hand_in?.at
      and piece.version() == was.version()
  })
}

// While an assignment exists, a teacher's change leaves its reservations as they are. Granted time
// only changes by itself, and not as a side effect of editing the assignment.
fn teachers_leave_extensions(before: State, after: State, tx: saved_state.Tx) -> Bool {
  all_changed_by_teacher(before, after, tx, ((course_id, id, _), was, piece) => {
    assignment = after.assignments.get((course_id, id)) else return true
    is_fair_grant = before.assignments.get((course_id, id)) == assignment
      and piece.free_until(assignment.due) > tx.now
    piece.reserved == was.reserved and (piece.granted == was.granted or is_fair_grant)
  })
}

// This covers a later deadline for the class, and more time for one student.
fn postponing_never_shortens(before: State, after: State, tx: saved_state.Tx) -> Bool {
  all_changed_by_teacher(before, after, tx, ((course_id, id, _), was, piece) => {
    old_due = before.assignments.get((course_id, id))?.due else return true
    due = after.assignments.get((course_id, id))?.due else return true
    piece.free_until(due) < was.free_until(old_due) or piece.deadline(due) >= was.deadline(old_due)
  })
}

// A hand-in that a teacher's change touches keeps the days that it still needs, and no others.
fn refunds_are_exact(before: State, after: State, tx: saved_state.Tx) -> Bool {
  all_changed_by_teacher(before, after, tx, ((course_id, id, _), was, piece) => {
    done = piece.hand_in else return true
    assignment = after.assignments.get((course_id, id)) else return false
    needed = days_late(piece.free_until(assignment.due), done.at)
    done.days_used == min(was.cost(), needed)
  })
}

// A student whose days come back keeps the deadline that they had, and no other change touches
// that.
fn refunds_keep_time(before: State, after: State, tx: saved_state.Tx) -> Bool {
  all_changed_by_teacher(before, after, tx, ((course_id, id, _), was, piece) => {
    done = piece.hand_in else return true
    if done.days_used >= was.cost() { return done.kept_until == was.hand_in?.kept_until }
    old_due = before.assignments.get((course_id, id))?.due else return false
    done.kept_until == was.deadline(old_due)
  })
}

// The rules above only look at wallets that changed, so they'd miss one that was left out.
fn refunds_reach_everyone(before: State, after: State) -> Bool {
  after.assignments.all_changes(before.assignments, ((course_id, id), old_row, assignment) => {
    if old_row is none or old_row?.due == assignment?.due { return true }
    after.wallets.all()
      .under(course_id)
      .keys()
      .all(key => is_owed_nothing(opened(after.wallets.get(key)).piece(id), assignment))
  })
}

fn is_owed_nothing(piece: Piece, assignment: Assignment?) -> Bool {
  done = piece.hand_in else return assignment is not none or piece.reserved == 0
  class_due = assignment?.due else return true  // `no_work_orphaned` refuses that deletion.
  done.days_used <= days_late(piece.free_until(class_due), done.at)
}

// Each version has to be recorded in the wallet, so the rule about deadlines covers work too, and a
// text can't change under its mark.
fn only_own_work(before: State, after: State, tx: saved_state.Tx) -> Bool {
  after.works.all_changes(before.works, ((course_id, id, student_id), _, work) => {
    was = opened(before.wallets.get((course_id, student_id))).piece(id)
    piece = opened(after.wallets.get((course_id, student_id))).piece(id)
    work?.owner == student_id
      and student_id == tx.user_id
      and piece.hand_in?.at == tx.now
      and piece.version() != was.version()
  })
}

// Work is never deleted, so it's enough to look when a hand-in is recorded.
fn hand_ins_have_work(before: State, after: State) -> Bool {
  all_changed_by_anyone(before, after, ((course_id, id, student_id), was, piece) => {
    is_new = was.hand_in is none and piece.hand_in is not none
    not is_new or after.works.has((course_id, id, student_id))
  })
}

// These let a claim say what's saved. They can't be called from code.
pub spec fn State.saved_wallet(self, course_id: Str, student_id: Str) -> Wallet {
  opened(@wallets.row((course_id, student_id)))
}

pub spec fn State.saved_piece(self, course_id: Str, id: Str, student_id: Str) -> Piece {
  @saved_wallet(course_id, student_id).piece(id)
}

pub spec fn State.saved_text(self, course_id: Str, id: Str, student_id: Str) -> WorkText? {
  row = try @works.row((course_id, id, student_id))
  row.read(private_rows.read_as(student_id))?.text
}

// What a proof needs to know of a loop in which a teacher goes through a course's wallets.
pub spec fn State.only_adjusted_wallets(
  self,
  before: State,
  course_id: Str,
  id: Str,
  adjustment: Adjustment,
) -> Bool {
  every key: (Text, Text) {
    (old_row, new_row) = (before.wallets.row(key), @wallets.row(key))
    identical(new_row, old_row)
      or (key.0 == course_id
        and new_row?.owner == key.1
        and opened(new_row).is_adjustment_of(opened(old_row), id, adjustment)
        and opened(new_row).is_no_worse_than(opened(old_row)))
  }
}

pub spec fn State.has_adjusted(
  self,
  before: State,
  key: (Text, Text),
  id: Str,
  adjustment: Adjustment,
) -> Bool {
  opened(@wallets.row(key)).is_adjustment_of(opened(before.wallets.row(key)), id, adjustment)
}
