// What a teacher has made of one piece.
import fields
import ../share/points { Hundredths, OutOf, Points }

pub type Comment = Text where it.char_count() <= 10_000, "Keep this to 10,000 characters."

// `version` is that of the work that was marked, or none if the piece had been missed.
pub data Mark { points: Points, comment: Comment, version: Int? }

pub type MarkState = not_marked | outdated | marked | returned

// `version` is the piece's as it is now.
pub fn state_of(saved: Mark?, returned: Mark?, version: Int?) -> MarkState {
  mark = saved else return :not_marked
  if mark.version != version { return :outdated }
  if returned == mark { :returned } else { :marked }
}

// A missed piece may be marked, but only a hand-in needs to be.
pub fn MarkState.needs_marking(self, version: Int?) -> Bool {
  version is not none and self is :not_marked | :outdated
}

// A returned mark as it's shown.
pub data Score { points: Points, out_of: OutOf, is_outdated: Bool }

// `version` is the piece's as it is now.
pub fn score_of(returned: Mark?, version: Int?, out_of: OutOf) -> Score? {
  mark = try returned
  Score { points: mark.points, out_of, is_outdated: mark.version != version }
}

pub data Total { points: Hundredths, out_of: Int }

pub Total is fields.Fields

// Adds up the marks that count, if any do.
pub fn total_of(scores: [Score?]) -> Total? {
  claim (result is not none) == any score in scores { score is some(it) and not it.is_outdated }
  claim if result is some(total) {
    total.points.units == scores.sum(score => if score is some(it) and not it.is_outdated {
      it.points.units
    } else {
      0
    })
      and total.out_of
        == scores.sum(score => if score is some(it) and not it.is_outdated { it.out_of } else { 0 })
  }

  if scores.all(it => counted(it) is none) { return none }
  Total {
    points: Hundredths.units(scores.sum(it => counted(it)?.points.units else 0)),
    out_of: scores.sum(it => counted(it)?.out_of else 0),
  }
}

pub fn counted(score: Score?) -> Score? {
  if score?.is_outdated == false { score } else { none }
}
