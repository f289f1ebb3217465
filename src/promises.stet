// A server that refused everything, or saved the wrong number, would keep all of the store's rules.
// So each function here makes one call, and claims when that's accepted and what it saves. Nothing
// calls them. On the mutations themselves, these claims slow the proofs of the store's rules so
// much that those fail.
part mark_promises

import calls { Edit, Seen }
import server/backend { Now, Tx, User }
import ../share/late_days { Days, days_late }
import ./assignments { Details, MoreTime }
import ./mark { Mark, Score }
import ./marking { Basis, Entry, Paper, SavedMark }
import ./my_courses { MyCourse }
import ./my_work { Agreement, Booking, MyPiece }
import ./piece { Piece }
import ./returning { Figures }
import ./roles { Role }
import ./standing { Standing }
import ./state { State, WorkText }
import ./zeros { Recipient }

pub fn get(user: User, db: State, now: Now, course_id: Text, id: Text) -> MyPiece {
  spec posted = db.assignments.row((course_id, id))
  claim succeeds == (db.is_in_course(course_id, user.id) and posted is not none)
  claim if succeeds and posted is some(assignment) {
    result.standing == Standing(db.saved_piece(course_id, id, user.id), assignment.due, now)
      and result.may_hand_in == (now <= result.standing.deadline)
      and result.moved_from == assignment.moved_from
      and result.work == db.saved_text(course_id, id, user.id)
  }

  claim if succeeds {
    is_score_of(result.score, db, course_id, id, user.id)
      and result.comment == db.returned_mark(course_id, id, user.id)?.comment
  }

  my_work.get(user, db, now, course_id, id)
}

pub fn reserve(
  user: User,
  edit db: State,
  edit tx: Tx,
  course_id: Text,
  id: Text,
  seen: Seen<Booking>,
  days: Days,
) {
  spec was = (old db).saved_piece(course_id, id, user.id)
  claim succeeds == may_reserve(old db, course_id, id, user.id, seen.value, days, tx.now)
  claim if succeeds {
    db.saved_piece(course_id, id, user.id) == Piece { ..was, reserved: days }
  }

  my_work.reserve(user, edit db, edit tx, course_id, id, seen, days)
}

spec fn may_reserve(
  db: State,
  course_id: Str,
  id: Str,
  student_id: Str,
  seen: Booking,
  days: Days,
  now: Moment,
) -> Bool {
  course = db.courses.row(course_id) else return false
  assignment = db.assignments.row((course_id, id)) else return false
  piece = db.saved_piece(course_id, id, student_id)
  free_until = piece.free_until(assignment.due)
  db.is_in_course(course_id, student_id)
    and seen == Booking { free_until, reserved: piece.reserved }
    and piece.hand_in is none
    and days_late(free_until, now) <= min(piece.reserved, days)
    and days <= max(piece.reserved, assignment.limit else days)
    and db.saved_wallet(course_id, student_id).taken() - piece.reserved + days <= course.late_days
}

pub fn hand_in(
  user: User,
  edit db: State,
  edit tx: Tx,
  course_id: Text,
  id: Text,
  text: WorkText,
  agreed: Agreement?,
) {
  spec was = (old db).saved_piece(course_id, id, user.id)
  claim succeeds
    == ((old db).is_in_course(course_id, user.id)
      and (old db).saved_text(course_id, id, user.id) is none
      and (old db).assignments.row((course_id, id)) is some(assignment)
      and tx.now <= was.deadline(assignment.due)
      and if agreed is some(told) {
        days_late(was.free_until(assignment.due), min(told.at, tx.now)) <= told.days
      })

  claim if succeeds {
    db.saved_text(course_id, id, user.id) == text
      and db.saved_piece(course_id, id, user.id).hand_in?.at == tx.now
  }

  // Nobody pays more than they agreed to, apart from the time that it took to arrive.
  claim if succeeds and was.hand_in is none and agreed is some(told) {
    db.saved_piece(course_id, id, user.id).cost() <= told.days + days_late(told.at, tx.now)
  }

  claim if fails { identical(db, old db) }

  my_work.hand_in(user, edit db, edit tx, course_id, id, text, agreed: agreed)
}

pub fn revise(
  user: User,
  edit db: State,
  edit tx: Tx,
  course_id: Text,
  id: Text,
  change: Edit<WorkText>,
) -> WorkText {
  claim if succeeds { db.saved_text(course_id, id, user.id) == result }

  // It never changes a balance, which rests on just what the pieces cost and which are open.
  spec was = (old db).saved_wallet(course_id, user.id)
  claim if was.piece(id).hand_in is not none {
    wallet = db.saved_wallet(course_id, user.id)
    wallet.taken() == was.taken()
      and wallet.piece(id).hand_in is not none
      and every other: Text { other == id or wallet.piece(other) == was.piece(other) }
  }

  my_work.revise(user, edit db, edit tx, course_id, id, change)
}

// A new version from an up-to-date screen is accepted until exactly the deadline that's shown.
pub fn revise_as_shown(
  user: User,
  edit db: State,
  edit tx: Tx,
  shown_at: Now,
  course_id: Text,
  id: Text,
  text: WorkText,
) -> Bool fails nothing {
  claim result

  shown = my_work.get(user, db, shown_at, course_id, id) catch _ { return true }
  saved = shown.work else return true
  if text == saved { return true }
  _ = my_work.revise(user, edit db, edit tx, course_id, id, Edit.of(saved, text)) catch _ {
    return tx.now > shown.standing.deadline
  }

  tx.now <= shown.standing.deadline
}

pub fn update(
  user: User,
  edit db: State,
  edit tx: Tx,
  course_id: Text,
  id: Text,
  change: Edit<Details>,
) -> Details {
  // The store's rule about postponing only sees the pieces that change. This covers everyone's.
  spec posted = (old db).assignments.row((course_id, id))
  claim if succeeds and posted is some(was) and result.due >= was.due {
    db.assignments.row((course_id, id))?.due == result.due and every student_id: Text {
      db.saved_piece(course_id, id, student_id).deadline(result.due)
        >= (old db).saved_piece(course_id, id, student_id).deadline(was.due)
    }
  }

  assignments.update(user, edit db, edit tx, course_id, id, change)
}

pub fn give_time(
  user: User,
  edit db: State,
  edit tx: Tx,
  course_id: Text,
  id: Text,
  student_id: Text,
  change: Edit<MoreTime>,
) -> MoreTime {
  claim if succeeds {
    db.saved_piece(course_id, id, student_id).granted == result.due
  }

  // Unless it cuts their granted time, their own deadline is no earlier.
  spec was = (old db).saved_piece(course_id, id, student_id)
  claim if succeeds and db.assignments.row((course_id, id))?.due is some(due) {
    piece = db.saved_piece(course_id, id, student_id)
    piece.free_until(due) < was.free_until(due) or piece.deadline(due) >= was.deadline(due)
  }

  // It's for one student, and one of their pieces.
  claim db.wallets.differs_only_at(old db.wallets, (course_id, student_id))
  claim every other: Text {
    other == id
      or db.saved_piece(course_id, other, student_id)
        == (old db).saved_piece(course_id, other, student_id)
  }

  assignments.give_time(user, edit db, edit tx, course_id, id, student_id, change)
}
