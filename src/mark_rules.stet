// The rules about marks, which `State.rules` and `State.invariants` apply to every change.
part of state

fn opened_mark(stored: Private<Mark>?) -> Mark? {
  row = try stored
  row.read(private_rows.read_as(row.owner))
}

fn State.piece_at(self, key: (Text, Text, Text)) -> Piece {
  (course_id, id, student_id) = key
  opened(@wallets.get((course_id, student_id))).piece(id)
}

fn only_teachers_mark(before: State, after: State, tx: saved_state.Tx) -> Bool {
  after.marks.all_changes(before.marks, ((course_id, _, _), _, row) => {
    before.is_teacher(tx, course_id) and (row is none or row?.owner == tx.user_id)
  })
    and after.returned.all_changes(before.returned, ((course_id, _, student_id), _, row) => {
      before.is_teacher(tx, course_id) and (row is none or row?.owner == student_id)
    })
}

fn marks_are_current(before: State, after: State, tx: saved_state.Tx) -> Bool {
  after.marks.all_changes(before.marks, (key, _, row) => {
    saved = opened_mark(row) else return true
    assignment = after.assignments.get((key.0, key.1)) else return false
    piece = after.piece_at(key)
    saved.version == piece.hand_in?.version
      and (piece.hand_in is not none or tx.now > piece.deadline(assignment.due))
  })
}

fn clearing_takes_back(before: State, after: State) -> Bool {
  after.marks.all_changes(before.marks, (key, _, row) => {
    row is not none or not after.returned.has(key)
  })
}

fn returns_wait(before: State, after: State, tx: saved_state.Tx) -> Bool {
  after.returned.all_changes(before.returned, (key, _, row) => {
    returned = opened_mark(row) else return true
    assignment = after.assignments.get((key.0, key.1)) else return false
    piece = after.piece_at(key)
    opened_mark(after.marks.get(key)) == returned
      and returned.version == piece.hand_in?.version
      and tx.now > piece.deadline(assignment.due)
      and after.is_in_course(key.0, key.2)
  })
}

fn fits(row: Private<Mark>?, assignment: Assignment?) -> Bool {
  hundredths = opened_mark(row)?.points.units else return true
  assignment?.out_of is some(out_of) and hundredths <= out_of * 100
}

// A returned mark begins as a copy of a saved one, so it's enough to look at those.
fn marks_in_range(before: State, after: State) -> Bool {
  after.marks.all_changes(before.marks, ((course_id, id, _), _, row) => {
    fits(row, after.assignments.get((course_id, id)))
  })
}

fn assignments_cover_marks(before: State, after: State) -> Bool {
  after.assignments.all_changes(before.assignments, ((course_id, id), was, assignment) => {
    if (assignment?.out_of else 0) >= (was?.out_of else 0) { return true }
    after.marks.all()
        .under((course_id, id))
        .keys()
        .all(key => fits(after.marks.get(key), assignment))
      and after.returned.all()
        .under((course_id, id))
        .keys()
        .all(key => fits(after.returned.get(key), assignment))
  })
}

// These let a claim say what's saved. They can't be called from code.
pub spec fn State.saved_mark(self, course_id: Str, id: Str, student_id: Str) -> Mark? {
  opened_mark(@marks.row((course_id, id, student_id)))
}

pub spec fn State.returned_mark(self, course_id: Str, id: Str, student_id: Str) -> Mark? {
  opened_mark(@returned.row((course_id, id, student_id)))
}

// Whether returning an assignment's marks now would return this student's.
pub spec fn State.is_due_back(self, course_id: Str, id: Str, student_id: Str, now: Moment) -> Bool {
  assignment = @assignments.row((course_id, id)) else return false
  saved = @saved_mark(course_id, id, student_id) else return false
  piece = @saved_piece(course_id, id, student_id)
  @is_in_course(course_id, student_id)
    and saved.version == piece.hand_in?.version
    and @returned_mark(course_id, id, student_id) != saved
    and now > piece.deadline(assignment.due)
}

// No returned mark has changed but those that were due back, and each of those is the saved one.
pub spec fn State.only_returned_due(
  self,
  before: State,
  course_id: Str,
  id: Str,
  now: Moment,
) -> Bool {
  every key: (Text, Text, Text) {
    identical(@returned.row(key), before.returned.row(key))
      or (key.0 == course_id
        and key.1 == id
        and @returned.row(key)?.owner == key.2
        and before.is_due_back(course_id, id, key.2, now)
        and opened_mark(@returned.row(key)) == opened_mark(before.marks.row(key)))
  }
}

// Whether "Give 0 for no work" would give this student one now.
pub spec fn State.is_due_zero(self, course_id: Str, id: Str, student_id: Str, now: Moment) -> Bool {
  assignment = @assignments.row((course_id, id)) else return false
  piece = @saved_piece(course_id, id, student_id)
  @is_in_course(course_id, student_id)
    and piece.hand_in is none
    and now > piece.deadline(assignment.due)
    and @marks.row((course_id, id, student_id)) is none
}

pub spec fn State.has_zero(self, course_id: Str, id: Str, student_id: Str) -> Bool {
  zero = Mark { points: 0, comment: "Nothing was handed in.", version: none }
  @saved_mark(course_id, id, student_id) == zero
    and @returned_mark(course_id, id, student_id) == zero
}

// No mark has changed but for those who were due a zero, and each of those is saved and returned.
pub spec fn State.only_gave_zeros(
  self,
  before: State,
  teacher_id: Str,
  course_id: Str,
  id: Str,
  now: Moment,
) -> Bool {
  every key: (Text, Text, Text) {
    (identical(@marks.row(key), before.marks.row(key))
        and identical(@returned.row(key), before.returned.row(key)))
      or (key.0 == course_id
        and key.1 == id
        and @marks.row(key)?.owner == teacher_id
        and @returned.row(key)?.owner == key.2
        and before.is_due_zero(course_id, id, key.2, now)
        and @has_zero(course_id, id, key.2))
  }
}
