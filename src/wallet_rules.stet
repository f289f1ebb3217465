// The rules about wallets, which `State.rules` and `State.invariants` apply to every change.
part of state

// A wallet that has never been saved is empty.
fn opened(stored: Private<Wallet>?) -> Wallet {
  row = stored else return Wallet {}
  row.read(private_rows.read_as(row.owner)) else panic("that's the row's own owner")
}

fn none_overdrawn(before: State, after: State) -> Bool {
  after.wallets.all_changes(before.wallets, ((course_id, _), _, wallet) => {
    after.courses.get(course_id) is some(course) and opened(wallet).taken() <= course.late_days
  })
}

fn only_own_wallets(before: State, after: State, tx: saved_state.Tx) -> Bool {
  after.wallets.all_changes(before.wallets, ((_, student_id), _, wallet) => {
    wallet?.owner == student_id and student_id == tx.user_id
  })
}

fn students_act_in_time(before: State, after: State, tx: saved_state.Tx) -> Bool {
  after.wallets.all_changes(before.wallets, ((course_id, student_id), was, wallet) => {
    student_id != tx.user_id or opened(wallet).all_changes(opened(was), (id, old_piece, piece) => {
      after.assignments.get((course_id, id)) is some(assignment)
        and is_fair_step(old_piece, piece, assignment.due, tx.now)
    })
  })
}

// A student acts by their own deadline, keeps each day that has begun, and pays for just those days
// if they hand in. They can't grant themselves time, or undo a hand-in.
fn is_fair_step(was: Piece, piece: Piece, class_due: Moment, now: Moment) -> Bool {
  begun = days_late(was.free_until(class_due), now)
  if begun > was.cost() or piece.granted != was.granted { return false }
  match piece.hand_in {
    some(done) => done.at == now and done.days_used == begun
    none => was.hand_in is none and piece.reserved >= begun
  }
}
