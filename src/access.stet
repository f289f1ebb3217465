// Who may see and do what. Queries and mutations get their rows from these functions, and don't
// test the user themselves.
import calls
import server/backend { User }
import server/private_rows { Reader }
import ../share/points { Points }
import ./mark { Mark }
import ./roles { Role }
import ./state { Assignment, Course, Enrollment, State, Work }
import ./wallet { Wallet }

// A stranger is told this whether or not the course exists.
const no_course = "That isn't one of your courses."
const was_removed = "Your teacher has removed you from this course. Ask them to let you back in."

// ## Teachers

// The caller, as the teacher of one course. Only this module can make one.
pub check Teacher { pub readonly course_id: Text, pub readonly course: Course }

pub fn may_teach(user: User) -> Bool { user.role >= Role.teacher.rank() }

pub fn check_may_teach(user: User) {
  if not may_teach(user) { fail calls.forbidden("Only a teacher can create a course.") }
}

pub fn as_teacher(db: State, user: User, course_id: Str) -> Teacher {
  claim succeeds == (db.courses.row(course_id)?.teacher_id == user.id and may_teach(user))
  claim if succeeds { result.course_id == course_id }

  course = db.courses.get(course_id) else fail calls.not_found(no_course)
  if not course.is_taught_by(user.id, user.role) { fail calls.not_found(no_course) }
  Teacher { course_id, course }
}

// Gives the newest first.
pub fn courses_taught(db: State, user: User) -> List<Teacher> {
  if not may_teach(user) { return [] }
  ids = db.courses.all_with_key(it => it.teacher, user.id).keys()
  ids.reversed().map(id => as_teacher(db, user, id))
}

// Gives each with its student's id, including those who have been removed. The proof of
// `current_students` needs the `to_list`.
pub fn Teacher.enrollments(self, db: State) -> List<(Text, Enrollment)> {
  db.enrollments.all().under(@course_id).to_list().map(((key, row)) => (key.1, row))
}

// Leaves out those who have been removed.
pub fn Teacher.current_enrollments(self, db: State) -> List<(Text, Enrollment)> {
  @enrollments(db).filter(((_, enrollment)) => not enrollment.is_removed)
}

// Gives just their ids.
pub fn Teacher.current_students(self, db: State) -> List<Text> {
  claim every id in result { db.is_in_course(@course_id, id) }
  claim every id: Text {
    if db.is_in_course(@course_id, id) { result.has(id) }
  }

  @current_enrollments(db).map(((id, _)) => id)
}

pub fn Teacher.enrollment(self, db: State, student_id: Str) -> Enrollment {
  db.enrollments.get((@course_id, student_id))
    else fail calls.not_found("That student isn't in this course.")
}

pub fn Teacher.assignments(self, db: State) -> List<(Text, Assignment)> {
  assignments_in(db, @course_id)
}

pub fn Teacher.assignment(self, db: State, id: Str) -> Assignment {
  assignment_in(db, @course_id, id)
}

pub fn Teacher.wallet_of(self, db: State, student_id: Str) -> Wallet {
  stored = db.wallets.get((@course_id, student_id)) else return Wallet {}
  stored.read(private_rows.read_as(student_id)) else panic("a wallet is saved under its owner's id")
}

// Each is the course's id and a student's, who may have been removed.
pub fn Teacher.wallet_keys(self, db: State) -> List<(Text, Text)> {
  db.wallets.all().under(@course_id).keys()
}

pub fn Teacher.most_days_taken(self, db: State) -> Int {
  @wallet_keys(db).map(((_, student_id)) => @wallet_of(db, student_id).taken()).max() else 0
}

pub fn Teacher.work_of(self, db: State, assignment_id: Str, student_id: Str) -> Work? {
  stored = try db.works.get((@course_id, assignment_id, student_id))
  stored.read(private_rows.read_as(student_id))
}

pub fn Teacher.saved_mark(self, db: State, assignment_id: Str, student_id: Str) -> Mark? {
  stored = try db.marks.get((@course_id, assignment_id, student_id))
  stored.read(private_rows.read_as(@course.teacher_id)) else panic("a saved mark is its teacher's")
}

pub fn Teacher.returned_mark(self, db: State, assignment_id: Str, student_id: Str) -> Mark? {
  stored = try db.returned.get((@course_id, assignment_id, student_id))
  stored.read(private_rows.read_as(student_id)) else panic("a returned mark is its student's")
}

// This counts those that are saved or returned, even if they're outdated or a removed student's.
pub fn Teacher.highest_mark(self, db: State, assignment_id: Str) -> Points {
  claim every student_id: Text {
    if db.saved_mark(@course_id, assignment_id, student_id) is some(it) { it.points <= result }
  }

  claim every student_id: Text {
    if db.returned_mark(@course_id, assignment_id, student_id) is some(it) { it.points <= result }
  }

  saved = db.marks.all()
    .under((@course_id, assignment_id))
    .keys()
    .map(key => @saved_mark(db, assignment_id, key.2)?.points else 0)
  returned = db.returned.all()
    .under((@course_id, assignment_id))
    .keys()
    .map(key => @returned_mark(db, assignment_id, key.2)?.points else 0)
  max(saved.max() else 0, returned.max() else 0)
}

// ## Students

// The caller, as a student in one course. Only this module can make one.
pub check Student {
  pub readonly id: Text,
  pub readonly course_id: Text,
  pub readonly course: Course,
  reader: Reader,
}

pub spec fn Student.reads_as(self, user_id: Str) -> Bool {
  @id == user_id and @reader.owner == user_id
}

pub fn as_student(db: State, user: User, course_id: Str) -> Student {
  claim if succeeds {
    result.reader.owner == user.id and result.course_id == course_id
  }

  claim if succeeds {
    db.enrollments.row((course_id, user.id))?.is_removed == false
  }

  enrollment = db.enrollments.get((course_id, user.id)) else fail calls.not_found(no_course)
  if enrollment.is_removed { fail calls.forbidden(was_removed) }
  course = db.courses.get(course_id) else panic("a course is never removed")
  if course.teacher_id == user.id { panic("a teacher can't join their own course") }
  Student { id: user.id, course_id, course, reader: private_rows.read_as(user.id) }
}

// Gives the newest first.
pub fn courses_taken(db: State, user: User) -> List<Student> {
  keys = db.enrollments.all_with_key(it => it.current_student, user.id).keys()
  keys.reversed().map(((course_id, _)) => as_student(db, user, course_id))
}

pub fn Student.assignments(self, db: State) -> List<(Text, Assignment)> {
  assignments_in(db, @course_id)
}

pub fn Student.assignment(self, db: State, id: Str) -> Assignment {
  assignment_in(db, @course_id, id)
}

pub fn Student.wallet(self, db: State) -> Wallet {
  stored = db.wallets.get((@course_id, @id)) else return Wallet {}
  stored.read(@reader) else panic("a wallet is saved under its owner's id")
}

pub fn Student.work(self, db: State, assignment_id: Str) -> Work? {
  stored = try db.works.get((@course_id, assignment_id, @id))
  stored.read(@reader)
}

pub fn Student.returned_mark(self, db: State, assignment_id: Str) -> Mark? {
  stored = try db.returned.get((@course_id, assignment_id, @id))
  stored.read(@reader) else panic("a returned mark is its student's")
}

// Returns the id of the course that has this code.
pub fn course_to_join(db: State, user: User, code: Str) -> Text {
  (id, course) = db.courses.find(it => it.join_code, code)
    else fail calls.invalid("No course has that code. Check it with your teacher.", field: "code")
  if course.teacher_id == user.id { fail calls.invalid("That's your own course.", field: "code") }
  if db.enrollments.get((id, user.id))?.is_removed == true { fail calls.forbidden(was_removed) }
  id
}

// ## What everyone in a course may see

// Gives each with its id, in order of the class's deadline.
fn assignments_in(db: State, course_id: Str) -> List<(Text, Assignment)> {
  claim every row in result { db.assignments.row((course_id, row.0)) == row.1 }

  found = db.assignments.all().under(course_id).to_list().map(((key, row)) => (key.1, row))
  found.sorted_by(((_, assignment)) => assignment.due)
}

fn assignment_in(db: State, course_id: Str, id: Str) -> Assignment {
  db.assignments.get((course_id, id))
    else fail calls.not_found("That assignment is no longer in the course.")
}
