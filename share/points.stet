// The numbers that work is marked with, which the server and the page both use.

pub type OutOf = Int where 1 <= it <= 1000, "Choose a whole number from 1 to 1,000."

pub const usual_out_of = 100

pub type Hundredths = Decimal(2)

pub type Points = Hundredths where it >= 0, "A mark can't be below 0."

pub fn is_within(points: Points, out_of: OutOf) -> Bool { points.units <= out_of * 100 }

// Gives "17.5" or "12".
pub fn in_figures(points: Hundredths) -> Text { points.text().without_trailing_zeros() }

expect in_figures(17.5) == "17.5" and in_figures(100) == "100" and in_figures(0) == "0"
