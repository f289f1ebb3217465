// What the server saves, and the rules that it follows. Rows are held in memory, and each change is
// synced to a log on disk before the reply is sent.
part course_rules
part mark_rules
part wallet_rules

import server/members
import server/private_rows { Private }
import server/saved_state
import server/store
import ../share/late_days { Days, days_late }
import ../share/points { OutOf, usual_out_of }
import ./mark { Mark }
import ./piece { HandIn, Piece }
import ./roles { Role }
import ./wallet { Adjustment, Wallet }

// A form shows the message that follows each `where`.
pub type UserName = Text
  where not it.is_blank() and it.char_count() <= 100, "Enter a name of up to 100 characters."

pub type Title = Text
  where not it.is_blank() and it.char_count() <= 100, "Enter up to 100 characters."

pub type Instructions = Text where it.char_count() <= 10_000, "Keep this to 10,000 characters."

pub type WorkText = Text
  where not it.is_blank() and it.char_count() <= 100_000,
    "Enter your work, in up to 100,000 characters."

// `late_days` is how many each student gets. It's saved only here, so it's the same for them all.
pub data Course { teacher_id: Text, name: Title, term: Title, late_days: Days, join_code: Text }

// Someone who is no longer a teacher loses their courses, until they're made one again.
pub fn Course.is_taught_by(self, user_id: Str, rank: Int) -> Bool {
  @teacher_id == user_id and rank >= Role.teacher.rank()
}

pub data CourseIndexes { teacher: store.Index<Text>, join_code: store.Index<Text> }

pub CourseIndexes is store.Indexes<Text, Course> {
  fn add_keys(edit self, _id: Text, course: Course) {
    @teacher.add(course.teacher_id)
    @join_code.add_unique(course.join_code)
  }
}

// Students choose their own names, so the teacher is also shown the address that they confirmed.
pub data Enrollment { email: Text, is_removed: Bool = false }

pub data EnrollmentIndexes { current_student: store.Index<Text> }

pub EnrollmentIndexes is store.Indexes<(Text, Text), Enrollment> {
  fn add_keys(edit self, key: (Text, Text), enrollment: Enrollment) {
    if not enrollment.is_removed { @current_student.add(key.1) }
  }
}

// `limit` is the most late days that a student may reserve for it. `moved_from` is the latest
// deadline that it has had, for as long as `due` is earlier than that.
pub data Assignment {
  title: Title,
  instructions: Instructions,
  due: Moment,
  limit: Days?,
  moved_from: Moment? = none,
  out_of: OutOf = usual_out_of,
}

// When it was handed in is in its author's wallet.
pub data Work { text: WorkText }

pub type State {
  pub names: store.Table<Text, UserName> = store.Table(),  // by user id
  pub courses: store.Table<Text, Course, store.InMemory, CourseIndexes> = store.Table(),

  // By course and student.
  pub enrollments: store.Table<(Text, Text), Enrollment, store.InMemory, EnrollmentIndexes> =
    store.Table(),

  // By course and id.
  pub assignments: store.Table<(Text, Text), Assignment> = store.Table(),

  // By course and student.
  pub wallets: store.Table<(Text, Text), Private<Wallet>> = store.Table(),

  // By course, assignment and student.
  pub works: store.Table<(Text, Text, Text), Private<Work>> = store.Table(),

  // These have the same keys. A saved mark belongs to the teacher, and returning it gives its
  // student a copy.
  pub marks: store.Table<(Text, Text, Text), Private<Mark>> = store.Table(),
  pub returned: store.Table<(Text, Text, Text), Private<Mark>> = store.Table(),
}

pub State is store.Tables

pub const database = saved_state.Database<State>.new()

// Users sign in with an email address that they've shown is theirs. Their session is in a cookie.
pub const store_options: saved_state.Options = saved_state.Options {
  members: members.Options {
    token_transport: :cookie,
    names: :confirmed_emails,
    // So that an admin who leaves can be removed by another.
    top_role: Role.admin.rank(),
  },
}

pub State is saved_state.Stored {
  keeps_members = true
  keeps_jobs = true
  staff_role = Role.admin.rank()  // The lowest rank for an export that takes `Staff`.

  // This runs after every change, whichever mutation made it. If a rule is broken, nothing is
  // saved.
  fn rules(before: State, after: State, edit tx: saved_state.Tx) {
    // A new table won't compile until it's listed here.
    State {
      names,
      courses: _,
      enrollments: _,
      assignments: _,
      wallets: _,
      works: _,
      marks: _,
      returned: _,
    } = after

    only_own_name = names.all_changes(before.names, (member_id, _, _) => member_id == tx.user_id)
    tx.guard_rule(
      "only an admin can set someone else's name",
      only_own_name or tx.role >= Role.admin.rank(),
    )

    kept_own_courses = tx.keeps_rule(
      "only its teacher can create or change a course",
      only_own_courses(before, after, tx),
    )
    proved require kept_own_courses

    kept_roster = tx.keeps_rule(
      "students join by themselves, and only the teacher removes them",
      students_only_join(before, after, tx),
    )
    proved require kept_roster

    kept_assignments = tx.keeps_rule(
      "only the teacher can post or change an assignment",
      only_teachers_post(before, after, tx),
    )
    proved require kept_assignments

    kept_deadlines = tx.keeps_rule(
      "a deadline isn't pulled into the past",
      no_deadline_backdated(before, after, tx),
    )
    proved require kept_deadlines

    kept_latest_deadline = tx.keeps_rule(
      "an earlier deadline records the latest that it was moved from",
      latest_deadline_remembered(before, after),
    )
    proved require kept_latest_deadline

    kept_handed_in =
      tx.keeps_rule("an assignment that has work isn't deleted", no_work_orphaned(before, after))
    proved require kept_handed_in

    kept_own_wallets =
      tx.keeps_rule("nobody can touch a classmate's wallet", only_own_wallets(before, after, tx))
    proved require kept_own_wallets

    kept_outsiders_out = tx.keeps_rule(
      "only a student who is in the course can reserve or hand in",
      only_students_in_course(before, after, tx),
    )
    proved require kept_outsiders_out

    kept_limits = tx.keeps_rule(
      "a reservation keeps to its assignment's limit",
      reservations_keep_limits(before, after),
    )
    proved require kept_limits

    kept_students_in_time = tx.keeps_rule(
      "a student acts in time, and pays for each day begun",
      students_act_in_time(before, after, tx),
    )
    proved require kept_students_in_time

    kept_days = tx.keeps_rule(
      "a teacher's change never costs a student a day",
      teachers_only_give(before, after, tx),
    )
    proved require kept_days

    kept_extensions = tx.keeps_rule(
      "a teacher's change doesn't drop a student's extension",
      teachers_leave_extensions(before, after, tx),
    )
    proved require kept_extensions

    kept_own_deadlines = tx.keeps_rule(
      "postponing never makes a student's own deadline earlier",
      postponing_never_shortens(before, after, tx),
    )
    proved require kept_own_deadlines

    kept_refunds_exact = tx.keeps_rule(
      "a hand-in gets back just the days that it no longer needs",
      refunds_are_exact(before, after, tx),
    )
    proved require kept_refunds_exact

    kept_time_to_revise = tx.keeps_rule(
      "a student keeps the time that refunded days had paid for",
      refunds_keep_time(before, after, tx),
    )
    proved require kept_time_to_revise

    kept_refunds = tx.keeps_rule(
      "moving or deleting an assignment refunds every wallet",
      refunds_reach_everyone(before, after),
    )
    proved require kept_refunds

    kept_work = tx.keeps_rule(
      "work only changes when its author hands it in",
      only_own_work(before, after, tx),
    )
    proved require kept_work

    kept_marks = tx.keeps_rule(
      "only the teacher can mark or return work",
      only_teachers_mark(before, after, tx),
    )
    proved require kept_marks

    kept_marked_version = tx.keeps_rule(
      "a mark is for the current version of a piece that isn't still due",
      marks_are_current(before, after, tx),
    )
    proved require kept_marked_version

    kept_clearing = tx.keeps_rule(
      "clearing a mark takes back its returned one",
      clearing_takes_back(before, after),
    )
    proved require kept_clearing

    kept_returns = tx.keeps_rule(
      "only a current mark is returned, after its student's deadline",
      returns_wait(before, after, tx),
    )
    proved require kept_returns
  }

  // These run after every change too, and on all of the rows when a new release starts.
  fn invariants(before: State, after: State, edit checks: saved_state.Checks) {
    kept_in_credit = checks.keeps_rule("no wallet is overdrawn", none_overdrawn(before, after))
    proved require kept_in_credit

    kept_covered = checks.keeps_rule(
      "an allowance isn't cut below what a student has taken",
      allowances_cover_wallets(before, after),
    )
    proved require kept_covered

    kept_saved = checks.keeps_rule("a hand-in has saved work", hand_ins_have_work(before, after))
    proved require kept_saved

    kept_in_range =
      checks.keeps_rule("a mark isn't above what it's out of", marks_in_range(before, after))
    proved require kept_in_range

    kept_marks_covered = checks.keeps_rule(
      "an assignment isn't cut below its marks, or deleted without them",
      assignments_cover_marks(before, after),
    )
    proved require kept_marks_covered
  }
}

pub fn State.has_work(self, course_id: Str, assignment_id: Str) -> Bool {
  @works.count_under((course_id, assignment_id)) > 0
}
