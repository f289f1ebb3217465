// The arithmetic of late days, which the server and the page both use.

pub const max_days = 30

pub type Days = Int where 0 <= it <= max_days, "Choose a number from 0 to 30."
