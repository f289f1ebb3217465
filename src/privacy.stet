// Proves that students never see each other's work, wallets or marks, or a mark that hasn't been
// returned. Nothing calls this code. It makes each call in two worlds that differ only in rows that
// the caller may not see, and compares them.
part privacy_of_changes

import calls { Edit, Seen }
import server/backend { Now, Tx, User }
import ../share/late_days { Days }
import ../share/points { OutOf }
import ./access
import ./access { Student, Teacher }
import ./account
import ./assignments { Details, MoreTime }
import ./courses { Settings }
import ./marking { Basis, Entry, SavedMark }
import ./my_courses
import ./my_work { Agreement, Booking }
import ./progress
import ./returning { Figures }
import ./roster
import ./state { Assignment, Enrollment, State, UserName, WorkText }
import ./zeros

// This doesn't use access.stet, or a mistake there would change the rule along with the code.
spec fn may_see(db: State, user_id: Str, course_id: Str, student_id: Str) -> Bool {
  user_id == student_id or db.courses.row(course_id)?.teacher_id == user_id
}

// Every wallet, work or mark that the user may not see can differ, or exist in only one world.
spec fn look_alike(one: State, other: State, user_id: Str) -> Bool {
  // A new table won't compile until it's listed here.
  State {
    names,
    courses: taught,
    enrollments,
    assignments: posted,
    wallets,
    works,
    marks,
    returned,
  } = one

  same_wallets = every key: (Text, Text) {
    if may_see(one, user_id, key.0, key.1) { identical(wallets.row(key), other.wallets.row(key)) }
  }

  same_works = every key: (Text, Text, Text) {
    if may_see(one, user_id, key.0, key.2) { identical(works.row(key), other.works.row(key)) }
  }

  // Not even its own student may see a mark that's only saved.
  same_marks = every key: (Text, Text, Text) {
    if taught.row(key.0)?.teacher_id == user_id { identical(marks.row(key), other.marks.row(key)) }
  }

  same_returned = every key: (Text, Text, Text) {
    if may_see(one, user_id, key.0, key.2) { identical(returned.row(key), other.returned.row(key)) }
  }

  identical(names, other.names)
    and identical(taught, other.courses)
    and identical(enrollments, other.enrollments)
    and identical(posted, other.assignments)
    and same_wallets
    and same_works
    and same_marks
    and same_returned
}

// Any caller, and any two States that should look alike to them.
pub type Worlds { user: User, one: State, other: State }
  claim look_alike(@one, @other, @user.id)

pub type Proof = ProofOnly<Bool>

// A proof can't compare walks of two different tables. So for a call that walks a course's wallets,
// work or marks, it uses this to leave out that course's own teacher.
fn Worlds.teaches(self, course_id: Str) -> Bool {
  @one.courses.get(course_id)?.teacher_id == @user.id
}

// A refusal can give a secret away too.
type Outcome<T, E> = replied(T) | refused(E)

fn outcome<T, E>(call: fn() -> T fails E) -> Outcome<T, E> {
  :replied(call() catch refusal { return :refused(refusal) })
}

// ## Queries
// Each query that takes the State gives the same reply in both worlds. Add any new one here.

fn Worlds.same_reply<T, E>(self, ask: fn(State) -> T fails E) -> Proof {
  (first, second) = (outcome(() => ask(@one)), outcome(() => ask(@other)))
  proof_only(identical(first, second))
}

pub fn Worlds.account_me(self) -> Proof fails nothing {
  claim result

  @same_reply(db => account.me(@user, db))
}

pub fn Worlds.courses_list(self) -> Proof fails nothing {
  claim result

  @same_reply(db => courses.list(@user, db))
}

pub fn Worlds.courses_get(self, course_id: Text) -> Proof fails nothing {
  claim result

  @same_reply(db => courses.get(@user, db, course_id))
}

pub fn Worlds.my_courses_list(self, now: Now) -> Proof fails nothing {
  claim result

  if outcome(() => access.courses_taken(@one, @user)) is :replied(students) {
    prove every student in students {
      if my_courses.describe(@one, student, now) returns first
          and my_courses.describe(@other, student, now) returns second {
        identical(first, second)
      }
    } by {
      same_course(self, student, now)
    }
  }

  @same_reply(db => my_courses.list(@user, db, now))
}

// The prover can't compare a list of lists in one go.
proof fn same_course(worlds: Worlds, student: Student, now: Moment) {
  require student.reads_as(worlds.user.id)
  claim if my_courses.describe(worlds.one, student, now) returns first
      and my_courses.describe(worlds.other, student, now) returns second {
    identical(first, second)
  }
}

pub fn Worlds.my_courses_get(self, now: Now, course_id: Text) -> Proof fails nothing {
  claim result

  @same_reply(db => my_courses.get(@user, db, now, course_id))
}

pub fn Worlds.my_work_get(self, now: Now, course_id: Text, id: Text) -> Proof fails nothing {
  claim result

  @same_reply(db => my_work.get(@user, db, now, course_id, id))
}

pub fn Worlds.progress_summaries(self, now: Now, course_id: Text) -> Proof fails nothing {
  claim result

  @same_reply(db => progress.summaries(@user, db, now, course_id))
}

pub fn Worlds.progress_all_pieces(self, now: Now, course_id: Text) -> Proof fails nothing {
  claim result

  @same_reply(db => progress.all_pieces(@user, db, now, course_id))
}

pub fn Worlds.progress_still_due(self, now: Now, course_id: Text) -> Proof fails nothing {
  claim result

  @same_reply(db => progress.still_due(@user, db, now, course_id))
}

pub fn Worlds.progress_report(self, now: Now, course_id: Text, id: Text) -> Proof fails nothing {
  claim result

  @same_reply(db => progress.report(@user, db, now, course_id, id))
}

pub fn Worlds.marking_get(self, course_id: Text, id: Text, student_id: Text) -> Proof
    fails nothing {
  claim result

  @same_reply(db => marking.get(@user, db, course_id, id, student_id))
}

pub fn Worlds.assignments_move_warning(
  self,
  now: Now,
  course_id: Text,
  id: Text,
  new_due: Moment,
) -> Proof fails nothing {
  claim result

  @same_reply(db => assignments.move_warning(@user, db, now, course_id, id, new_due))
}

pub fn Worlds.assignments_try_out_of(self, course_id: Text, id: Text, out_of: OutOf) -> Proof
    fails nothing {
  claim result

  if @teaches(course_id) { return proof_only(true) }
  @same_reply(db => assignments.try_out_of(@user, db, course_id, id, out_of))
}

pub fn Worlds.returning_figures(self, now: Now, course_id: Text, id: Text) -> Proof fails nothing {
  claim result

  @same_reply(db => returning.figures(@user, db, now, course_id, id))
}

pub fn Worlds.zeros_recipients(self, now: Now, course_id: Text, id: Text) -> Proof fails nothing {
  claim result

  @same_reply(db => zeros.recipients(@user, db, now, course_id, id))
}

pub fn Worlds.roster_list(self, now: Now, course_id: Text) -> Proof fails nothing {
  claim result

  if outcome(() => access.as_teacher(@one, @user, course_id)) is :replied(teacher) {
    posted = teacher.assignments(@one)
    enrolled = teacher.enrollments(@one)
    prove every row in enrolled {
      if roster.describe(@one, teacher, posted, row.0, row.1, now) returns first
          and roster.describe(@other, teacher, posted, row.0, row.1, now) returns second {
        identical(first, second)
      }
    } by {
      same_student(self, teacher, posted, row.0, row.1, now)
    }
  }

  @same_reply(db => roster.list(@user, db, now, course_id))
}

proof fn same_student(
  worlds: Worlds,
  teacher: Teacher,
  posted: [(Text, Assignment)],
  id: Str,
  enrollment: Enrollment,
  now: Moment,
) {
  require worlds.one.courses.row(teacher.course_id)?.teacher_id == worlds.user.id
  claim if roster.describe(worlds.one, teacher, posted, id, enrollment, now) returns first
      and roster.describe(worlds.other, teacher, posted, id, enrollment, now) returns second {
    identical(first, second)
  }
}
