// The refusals that the server and the page both give, or have to recognize.

pub const deadline_passed = "Your deadline has passed. Ask your teacher if you need more time."

pub const still_due = "This is still due, so it can't be marked yet."

pub const work_changed =
  "The work has changed since you opened it, so your mark wasn't saved. Read it, and save again."

// The page asks about a hand-in again if its refusal has this code.
pub const costs_more_code = "costs_more"
