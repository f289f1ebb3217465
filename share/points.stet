// The numbers that work is marked with, which the server and the page both use.

pub type OutOf = Int where 1 <= it <= 1000, "Choose a whole number from 1 to 1,000."

pub const usual_out_of = 100
