// The arithmetic of late days, which the server and the page both use.

pub const max_days = 30

pub type Days = Int where 0 <= it <= max_days, "Choose a number from 0 to 30."

pub const day = 24h

// How many late days it takes to hand in at `at`.
pub fn days_late(due: Moment, at: Moment) -> Int {
  // Work that's on time uses no day, and any part of a day uses a whole one.
  spec micros_late = at.micros() - due.micros()
  claim if micros_late <= 0 {
    result == 0
  } else {
    (result - 1) * 86_400_000_000 < micros_late <= result * 86_400_000_000
  }

  max(0, (at - due).micros().ceil_div(day.micros()))
}

pub fn pushed_back(due: Moment, days: Days) -> Moment {
  // It's the last moment that those days pay for.
  claim every at: Moment { (at <= result) == (days_late(due, at) <= days) }

  due + day * days
}

// Gives "1 late day" or "3 late days".
pub fn in_words(days: Int) -> Text { days.with_noun("late day", "late days") }
