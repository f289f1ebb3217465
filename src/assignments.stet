// Posting and changing a course's assignments.
import calls
import server/backend { Tx, User }
import ../share/late_days { Days, day }
import ./access
import ./state { Assignment, Instructions, State, Title }

pub data Details { title: Title, instructions: Instructions = "", due: Moment, limit: Days? = none }

pub fn Details.new(assignment: Assignment) -> Details {
  Assignment { title, instructions, due, limit } = assignment
  Details { title, instructions, due, limit }
}

fn Details.to_save(self) -> Assignment {
  Assignment { title: @title, instructions: @instructions, due: @due, limit: @limit }
}

// Returns the new assignment's id.
export mutation post(
  user: User,
  edit db: State,
  edit tx: Tx,
  course_id: Text,
  details: Details,
) -> Text {
  _ = access.as_teacher(db, user, course_id)
  check_deadline(details.due, tx.now)
  id = tx.new_id()
  db.assignments.insert((course_id, id), details.to_save())
  id
}

fn check_deadline(due: Moment, now: Moment) {
  if due <= now {
    fail calls.invalid("That time has already passed.", field: "due")
  }

  if due > now + day * 730 {
    fail calls.invalid("That's over two years away. Check the year.", field: "due")
  }
}
