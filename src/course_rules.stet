// The rules about courses, which `State.rules` applies to every change.
part of state

fn State.is_teacher(self, tx: saved_state.Tx, course_id: Str) -> Bool {
  // Several rules rest on this, so only a claim would notice a mistake in it.
  claim result
    == (@courses.row(course_id)?.teacher_id == tx.user_id and tx.role >= Role.teacher.rank())

  @courses.get(course_id) is some(course) and course.is_taught_by(tx.user_id, tx.role)
}

// Whether they've joined it, and haven't been removed.
pub fn State.is_in_course(self, course_id: Str, student_id: Str) -> Bool {
  @enrollments.get((course_id, student_id))?.is_removed == false
}

// A course can't be removed or handed over either.
fn only_own_courses(before: State, after: State, tx: saved_state.Tx) -> Bool {
  after.courses.all_changes(before.courses, (id, was, _) => {
    (was is none or before.is_teacher(tx, id)) and after.is_teacher(tx, id)
  })
}

// A removed student's row has to stay, or they could join again with the code.
fn students_only_join(before: State, after: State, tx: saved_state.Tx) -> Bool {
  after.enrollments.all_changes(before.enrollments, ((course_id, student_id), was, enrollment) => {
    if enrollment is none { return false }
    if was is none { student_id == tx.user_id } else { before.is_teacher(tx, course_id) }
  })
}

fn only_teachers_post(before: State, after: State, tx: saved_state.Tx) -> Bool {
  after.assignments.all_changes(before.assignments, ((course_id, _), _, _) => {
    before.is_teacher(tx, course_id)
  })
}

// A deadline may only be set in the past if that postpones it.
fn no_deadline_backdated(before: State, after: State, tx: saved_state.Tx) -> Bool {
  after.assignments.all_changes(before.assignments, (_, was, assignment) => {
    due = assignment?.due else return true
    due > tx.now or (was is some(earlier) and due >= earlier.due)
  })
}

fn latest_deadline_remembered(before: State, after: State) -> Bool {
  after.assignments.all_changes(before.assignments, (_, old_row, new_row) => {
    assignment = new_row else return true
    was = old_row else return assignment.moved_from is none
    latest = max(assignment.due, max(was.due, was.moved_from else was.due))
    if latest == assignment.due {
      assignment.moved_from is none
    } else {
      assignment.moved_from == latest
    }
  })
}

fn no_work_orphaned(before: State, after: State) -> Bool {
  after.assignments.all_changes(before.assignments, ((course_id, id), _, assignment) => {
    assignment is not none or not after.has_work(course_id, id)
  })
}
