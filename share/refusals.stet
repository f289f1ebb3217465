// A refusal that the server and the page both give.

pub const work_changed =
  "The work has changed since you opened it, so your mark wasn't saved. Read it, and save again."
