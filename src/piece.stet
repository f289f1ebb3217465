// Where one student stands with one assignment. The class's deadline is saved with the assignment,
// so it's passed in as `class_due`.
import ../share/late_days { Days, days_late, pushed_back }

// `at` is the newest version's time. `kept_until` is the deadline that the student had just before
// a teacher's change last gave them days back. They keep that time to revise, for free. `version`
// goes up with each revision, since two of those can have the same text, or even the same time.
pub data HandIn { at: Moment, days_used: Days, kept_until: Moment? = none, version: Int = 1 }

// `granted` is a later deadline that the teacher has given this student, at no cost.
pub data Piece { reserved: Days = 0, granted: Moment? = none, hand_in: HandIn? = none }
  where (hand_in?.days_used else 0) <= reserved

pub type Status = open | handed_in | missed

// This is none while there's no work.
pub fn Piece.version(self) -> Int? { @hand_in?.version }

// The days that this piece keeps out of the wallet.
pub fn Piece.cost(self) -> Days {
  claim if @hand_in is some(done) { result == done.days_used } else { result == @reserved }

  @hand_in?.days_used else @reserved
}

// The time from which this student's late days are counted.
pub fn Piece.free_until(self, class_due: Moment) -> Moment {
  claim if @granted is some(later) and later > class_due {
    result == later
  } else {
    result == class_due
  }

  max(class_due, @granted else class_due)
}

// The student's own deadline. After a hand-in, it's the end of the last day that they've paid for,
// or of the time that they've kept if that's later.
pub fn Piece.deadline(self, class_due: Moment) -> Moment {
  claim every at: Moment {
    is_paid_for = days_late(@free_until(class_due), at) <= @cost()
    is_kept = @hand_in?.kept_until is some(kept) and at <= kept
    (at <= result) == (is_paid_for or is_kept)
  }

  usual = pushed_back(@free_until(class_due), @cost())
  max(usual, @hand_in?.kept_until else usual)
}

pub fn Piece.status(self, class_due: Moment, now: Moment) -> Status {
  claim (result is :handed_in) == (@hand_in is not none)
  claim (result is :missed)
    == (@hand_in is none and days_late(@free_until(class_due), now) > @reserved)

  if @hand_in is not none { return :handed_in }
  if now <= @deadline(class_due) { :open } else { :missed }
}

// Gives back the days that a hand-in no longer needs, now that its deadline has moved. If there are
// any, the student keeps `had_until`, which was their own deadline before the move.
pub fn Piece.recounted(self, class_due: Moment, had_until: Moment) -> Piece {
  claim result.reserved == @reserved
    and result.granted == @granted
    and result.hand_in?.at == @hand_in?.at
  claim if @hand_in is some(done) {
    result.cost() == min(done.days_used, days_late(@free_until(class_due), done.at))
  }

  // Wherever the deadline has gone, the student doesn't pay for it.
  claim result.cost() <= @cost()

  done = @hand_in else return self
  needed = days_late(@free_until(class_due), done.at)
  if needed >= done.days_used { return self }
  Piece { ..self, hand_in: HandIn { ..done, days_used: needed, kept_until: had_until } }
}
