// One student's late days in one course. No balance is saved. It's the course's allowance less what
// the pieces cost, so a day can't be lost or counted twice.
import ../share/late_days { Days, days_late }
import ./piece { HandIn, Piece }

// The pieces are by assignment id. One that nobody has touched isn't saved.
pub data Wallet { pieces: Map<Text, Piece> = Map() }

// What the teacher has set: a deadline, the most days that it may take, and the term's supply.
pub data Terms { due: Moment, limit: Days, allowance: Days }

pub type Refusal =
  | deadline_passed
  | already_handed_in
  | costs_more_than_agreed
  | days_begun(Int)
  | over_limit(Int)
  | too_few_left(Int)

pub fn Wallet.piece(self, id: Str) -> Piece { @pieces.get(id) else Piece {} }

// The days that are reserved or spent.
pub fn Wallet.taken(self) -> Int { @pieces.values().sum(it => it.cost()) }

// Returns the ids of the pieces that differ.
pub fn Wallet.changed_since(self, was: Wallet) -> List<Text> {
  claim every id in result { @piece(id) != was.piece(id) }
  claim every id: Text {
    if @piece(id) != was.piece(id) { result.has(id) }
  }

  ids = @pieces.keys() + was.pieces.keys().filter(id => not @pieces.has(id))
  ids.filter(id => @piece(id) != was.piece(id))
}

// Sets how many days are reserved for a piece, which may be more or fewer than before.
pub fn Wallet.reserve(edit self, id: Str, days: Days, terms: Terms, now: Moment) {
  spec was = (old self).piece(id)
  spec wanted = old @taken() - was.reserved + days
  claim succeeds
    == (was.hand_in is none
      and days_late(was.free_until(terms.due), now) <= min(was.reserved, days)
      and (days <= was.reserved or days <= terms.limit)
      and wanted <= terms.allowance)
  claim if succeeds {
    @piece(id) == Piece { ..was, reserved: days } and @taken() == wanted
  }

  claim every other: Text {
    if other != id { @piece(other) == (old self).piece(other) }
  }

  // Nobody ends up overdrawn, or shuts themselves out.
  claim if succeeds {
    @taken() <= terms.allowance and @piece(id).status(terms.due, now) is :open
  }

  var piece = @piece(id)
  if piece.hand_in is not none { fail Refusal.already_handed_in }
  if now > piece.deadline(terms.due) { fail Refusal.deadline_passed }

  begun = days_late(piece.free_until(terms.due), now)
  if days < begun { fail Refusal.days_begun(begun) }

  // Someone who reserved before the limit was lowered keeps their days.
  if days > max(terms.limit, piece.reserved) { fail Refusal.over_limit(terms.limit) }

  left = terms.allowance - @taken()
  if days - piece.reserved > left { fail Refusal.too_few_left(left) }

  piece.reserved = days
  @pieces[id] = piece
}

// Records a hand-in, or a newer version of one. The reserved days that it doesn't use come back.
pub fn Wallet.hand_in(edit self, id: Str, class_due: Moment, now: Moment) {
  spec was = (old self).piece(id)
  spec late = days_late(was.free_until(class_due), now)
  claim succeeds == (late <= was.cost() or (was.hand_in?.kept_until is some(kept) and now <= kept))
  claim if succeeds and was.hand_in is none {
    @piece(id) == Piece { ..was, hand_in: HandIn { at: now, days_used: late } }
      and @taken() == old @taken() - was.cost() + late
  }

  // A revision changes nothing but the time and the version.
  claim if succeeds and was.hand_in is some(done) {
    @piece(id).version() is some(version)
      and version == done.version + 1
      and @piece(id) == Piece { ..was, hand_in: HandIn { ..done, at: now, version } }
      and @taken() == old @taken()
  }

  claim every other: Text {
    if other != id { @piece(other) == (old self).piece(other) }
  }

  // Handing in never takes a day that the student hadn't set aside.
  claim @taken() <= old @taken()

  piece = @piece(id)
  if now > piece.deadline(class_due) { fail Refusal.deadline_passed }
  hand_in = match piece.hand_in {
    some(earlier) => HandIn { ..earlier, at: now, version: earlier.version + 1 }
    none => HandIn { at: now, days_used: days_late(piece.free_until(class_due), now) }
  }

  @pieces[id] = Piece { ..piece, hand_in }
}

// What a teacher has done that bears on a piece.
pub type Adjustment =
  | deadline_moved(old_due: Moment, class_due: Moment)
  | time_granted(until: Moment?, class_due: Moment)
  | assignment_deleted

pub fn Wallet.adjust(edit self, id: Str, adjustment: Adjustment) {
  spec was = (old self).piece(id)
  claim @is_adjustment_of(old self, id, adjustment)

  // Nobody pays for it, and whoever is still writing keeps all the extra time that they had.
  claim @is_no_worse_than(old self)
  claim if adjustment is :deadline_moved(_, class_due) and was.hand_in is none {
    @piece(id).deadline(class_due) == was.deadline(class_due)
  }

  piece = @piece(id)
  adjusted = match adjustment {
    :deadline_moved(old_due, class_due) => piece.recounted(class_due, piece.deadline(old_due))
    :time_granted(granted, class_due) =>
      Piece { ..piece, granted }.recounted(class_due, piece.deadline(class_due))
    :assignment_deleted => if piece.hand_in is none { Piece {} } else { piece }
  }

  if adjusted != piece { @pieces[id] = adjusted }
}

// A hand-in keeps just the days that it still needs, and a deleted assignment keeps none. No other
// piece changes.
pub spec fn Wallet.is_adjustment_of(self, before: Wallet, id: Str, adjustment: Adjustment) -> Bool {
  (was, piece) = (before.piece(id), @piece(id))
  is_adjusted = match adjustment {
    :deadline_moved(old_due, class_due) => is_recount(was, piece, was.granted, old_due, class_due)
    :time_granted(until, class_due) => is_recount(was, piece, until, class_due, class_due)
    :assignment_deleted => piece == if was.hand_in is none { Piece {} } else { was }
  }

  is_adjusted and every other: Text {
    if other != id { @piece(other) == before.piece(other) }
  }
}

// This counts days without `recounted` or `free_until`, so that it can't share a mistake with them.
spec fn is_recount(
  was: Piece,
  piece: Piece,
  granted: Moment?,
  old_due: Moment,
  class_due: Moment,
) -> Bool {
  if piece.reserved != was.reserved or piece.granted != granted { return false }
  done = was.hand_in else return piece.hand_in is none
  needed = min(days_late(class_due, done.at), days_late(granted else class_due, done.at))
  if needed >= done.days_used { return piece.hand_in == done }
  piece.hand_in?.at == done.at
    and piece.cost() == needed
    and piece.hand_in?.kept_until == was.deadline(old_due)
}

// No piece costs or reserves more than it did, and each hand-in keeps its time and version.
pub spec fn Wallet.is_no_worse_than(self, was: Wallet) -> Bool {
  @taken() <= was.taken() and every id: Text {
    @piece(id).cost() <= was.piece(id).cost()
      and @piece(id).reserved <= was.piece(id).reserved
      and @piece(id).hand_in?.at == was.piece(id).hand_in?.at
      and @piece(id).version() == was.piece(id).version()
  }
}
