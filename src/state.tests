// These tests break each rule on purpose. The mutations never do, so nothing else would notice if a
// rule were weakened or removed.
import ../share/points { Points }
import ./piece { HandIn }

fn course_of(teacher_id: Str, late_days: Days = 3) -> Course {
  Course { teacher_id, name: "Poetry", term: "Spring", late_days, join_code: teacher_id }
}

fn enroll(edit db: State, student_id: Str, is_removed: Bool = false) {
  db.enrollments.put(("poetry", student_id), Enrollment { email: "", is_removed })
}

const due = Moment.from_seconds(1_800_000_000)
const ode = Assignment { title: "Ode", instructions: "", due, limit: none }

// Changes Ann's wallet, with none of a Wallet's own checks.
fn set_piece(edit db: State, id: Str, piece: Piece) {
  var wallet = opened(db.wallets.get(("poetry", "ann")))
  wallet.pieces[id] = piece
  db.wallets.put(("poetry", "ann"), Private("ann", wallet))
}

fn handed_in(at: Moment, days_used: Days, kept_until: Moment? = none, version: Int = 1) -> Piece {
  Piece { reserved: 2, hand_in: HandIn { at, days_used, kept_until, version } }
}

fn write_ode(edit db: State, text: WorkText) {
  db.works.put(("poetry", "ode", "ann"), Private("ann", Work { text }))
}

fn hand_in_ode(edit db: State, at: Moment, days_used: Days) {
  write_ode(edit db, "O wind")
  set_piece(edit db, "ode", handed_in(at, days_used))
}

fn revise_ode(edit db: State, version: Int) {
  write_ode(edit db, "O breeze")
  set_piece(edit db, "ode", handed_in(due, 0, version: version))
}

fn move_ode(edit db: State, to: Moment) {
  moved_from = if to < due { some(due) } else { none }
  db.assignments.put(("poetry", "ode"), Assignment { ..ode, due: to, moved_from })
}

fn delete_ode(edit db: State) {
  db.assignments.remove(("poetry", "ode"))
  set_piece(edit db, "ode", Piece {})
}

fn grant(edit db: State, granted: Moment?) {
  set_piece(edit db, "ode", Piece { reserved: 2, granted })
}

// Tess teaches poetry to Ann and Bo, who have three days each. Ann has reserved two for the ode,
// and Bo has written an epic.
fn sample_state() -> State {
  var sample = State {}
  sample.courses.insert("poetry", course_of("tess"))
  for id in ["ann", "bo"] { enroll(edit sample, id) }
  for id in ["ode", "epic"] { sample.assignments.insert(("poetry", id), ode) }
  set_piece(edit sample, "ode", Piece { reserved: 2 })
  sample.works.insert(("poetry", "epic", "bo"), Private("bo", Work { text: "Sing, Muse" }))
  sample
}

table role_of(user_id: Str) -> Role {
  "admin"         => :admin
  "tess" or "tom" => :teacher
  else            => :student
}

fn is_allowed(user_id: Str, now: Moment = due, make_edit: fn(edit State)) -> Bool {
  is_allowed_from(sample_state(), user_id, now, make_edit)
}

fn is_allowed_from(
  before: State,
  user_id: Str,
  now: Moment = due,
  make_edit: fn(edit State),
) -> Bool {
  var after = copy before
  var tx = saved_state.fake_tx(user_id, now, role_of(user_id).rank())
  make_edit(edit after)
  saved_state.run_rules(before, after, edit tx)
  tx.broken_rule is none
}

test "only an admin can set someone else's name" {
  expect is_allowed(each("ann", "admin"), db => db.names.put("ann", "Ann"))
  expect not is_allowed(each("bo", "tess"), db => db.names.put("ann", "Ann"))
}

test "only its teacher can create or change a course" {
  expect is_allowed("tom", db => db.courses.put("logic", course_of("tom")))
  expect is_allowed("tess", db => db.courses.put("poetry", course_of("tess", late_days: 9)))
  expect not is_allowed("ann", db => db.courses.put("logic", course_of("ann")))
  expect not is_allowed("tom", db => db.courses.put("poetry", course_of("tom")))
  expect not is_allowed("admin", db => db.courses.put("poetry", course_of("tess", late_days: 9)))
}

test "students join by themselves, and only the teacher removes them" {
  expect is_allowed("cy", db => enroll(edit db, "cy"))
  expect not is_allowed("bo", db => enroll(edit db, "cy"))
  expect is_allowed("tess", db => enroll(edit db, "ann", is_removed: true))
  expect not is_allowed(each("ann", "bo", "tom"), db => enroll(edit db, "ann", is_removed: true))
  expect not is_allowed(each("ann", "tess"), db => db.enrollments.remove(("poetry", "ann")))
}

test "only a student who is in the course can reserve, hand in or revise" {
  is_removed: Bool? = each(some(false), some(true), none)
  var before = sample_state()
  before.enrollments.remove(("poetry", "ann"))
  if is_removed is some(flag) { enroll(edit before, "ann", is_removed: flag) }

  is_in = is_removed == false
  expect is_allowed_from(before, "ann", db => set_piece(edit db, "ode", Piece { reserved: 3 }))
    == is_in
  expect is_allowed_from(before, "ann", db => hand_in_ode(edit db, due, 0)) == is_in
  hand_in_ode(edit before, due, 0)
  expect is_allowed_from(before, "ann", db => revise_ode(edit db, 2)) == is_in
}

test "a reservation keeps to its assignment's limit, unless it was made before that was lowered" {
  (limit, reserved, is_fair) = each((3, 3, true), (2, 3, false), (0, 3, false), (0, 1, true))
  var before = sample_state()
  before.assignments.put(("poetry", "ode"), Assignment { ..ode, limit })
  expect is_allowed_from(before, "ann", db => set_piece(edit db, "ode", Piece { reserved }))
    == is_fair
}

test "days can't be reserved for no assignment, or along with a hand-in" {
  expect not is_allowed("ann", db => set_piece(edit db, "haiku", Piece { reserved: 1 }))
  expect not is_allowed("ann", db => {
    write_ode(edit db, "O wind")
    set_piece(edit db, "ode", Piece { ..handed_in(due, 0), reserved: 3 })
  })
}

test "only the teacher can post or change an assignment" {
  haiku = Assignment { ..ode, due: due + 1h }
  expect is_allowed("tess", db => db.assignments.put(("poetry", "haiku"), haiku))
  expect not is_allowed(each("ann", "tom"), db => db.assignments.put(("poetry", "haiku"), haiku))
}

test "no wallet is overdrawn" {
  expect is_allowed("ann", db => set_piece(edit db, "epic", Piece { reserved: 1 }))
  expect not is_allowed("ann", db => set_piece(edit db, "epic", Piece { reserved: 2 }))
}

test "nobody can touch a classmate's wallet, or throw their own away" {
  expect not is_allowed(each("bo", "tom"), db => set_piece(edit db, "ode", Piece { reserved: 1 }))
  expect not is_allowed(each("ann", "tess"), db => db.wallets.remove(("poetry", "ann")))
}

test "a student acts in time, and can't give themselves more" {
  expect is_allowed("ann", due + 48h, db => set_piece(edit db, "ode", Piece { reserved: 3 }))
  expect not is_allowed("ann", due + 49h, db => set_piece(edit db, "ode", Piece { reserved: 3 }))
  expect not is_allowed("ann", due + 25h, db => set_piece(edit db, "ode", Piece { reserved: 1 }))
  expect not is_allowed(
    "ann",
    due + 1h,
    db => db.wallets.put(("poetry", "ann"), Private("ann", Wallet {})),
  )
  expect not is_allowed("ann", db => set_piece(edit db, "ode", Piece { granted: due + 1h }))
}

test "a hand-in pays for each day that has begun, and no other" {
  now = due + 1h
  expect is_allowed("ann", now, db => hand_in_ode(edit db, now, 1))
  expect not is_allowed("ann", now, db => hand_in_ode(edit db, now, each(0, 2)))
  expect not is_allowed("ann", now, db => hand_in_ode(edit db, due, 1))
}

test "a hand-in has saved work, by that student and for that assignment" {
  done = Piece { hand_in: HandIn { at: due, days_used: 0 } }
  expect not is_allowed("ann", db => set_piece(edit db, "ode", handed_in(due, 0)))
  expect not is_allowed("ann", db => {
    hand_in_ode(edit db, due, 0)
    set_piece(edit db, "epic", done)
  })
}

test "work only changes when its author hands it in" {
  key = ("poetry", "ode", "ann")
  work = Private("ann", Work { text: "O wind" })
  expect is_allowed("ann", db => {
    db.works.put(key, work)
    set_piece(edit db, "ode", handed_in(due, 0))
  })

  expect not is_allowed(each("ann", "bo", "tess"), db => db.works.put(key, work))
}

test "a teacher's change never costs a student a day, or fakes a hand-in" {
  expect is_allowed("tess", db => delete_ode(edit db))
  expect not is_allowed("tess", db => set_piece(edit db, "ode", Piece { reserved: 3 }))
  expect not is_allowed("tess", db => set_piece(edit db, "ode", handed_in(due, 0)))

  // With the text already there, no other rule refuses it.
  var before = sample_state()
  write_ode(edit before, "O wind")
  expect not is_allowed_from(before, "tess", db => set_piece(edit db, "ode", handed_in(due, 0)))
}

test "a teacher can't drop a reservation, except with its own assignment" {
  expect not is_allowed("tess", db => set_piece(edit db, "ode", Piece { reserved: each(0, 1) }))

  var before = sample_state()
  set_piece(edit before, "epic", Piece { reserved: 1 })
  expect is_allowed_from(before, "tess", db => delete_ode(edit db))
  expect not is_allowed_from(before, "tess", db => {
    delete_ode(edit db)
    set_piece(edit db, "epic", Piece {})
  })
}

test "granted time can be changed, but not into the past or along with its assignment" {
  var before = sample_state()
  grant(edit before, due + 10h)
  expect is_allowed_from(before, "tess", due + 1h, db => grant(edit db, due + 2h))
  expect is_allowed_from(before, "tess", due - 1h, db => grant(edit db, none))
  expect not is_allowed_from(before, "tess", due + 1h, db => grant(edit db, due + 1h))
  expect not is_allowed_from(before, "tess", due, db => grant(edit db, none))
  expect not is_allowed_from(before, "tess", due - 1h, db => {
    move_ode(edit db, due + 1h)
    grant(edit db, none)
  })
}

test "a deadline isn't pulled into the past" {
  expect is_allowed("tess", due - 2h, db => move_ode(edit db, due - 1h))
  expect is_allowed("tess", due + 2h, db => move_ode(edit db, due + 1h))
  expect not is_allowed("tess", due - 1h, db => move_ode(edit db, due - 1h))
  expect not is_allowed("tess", due, db => db.assignments.put(("poetry", "haiku"), ode))
}

test "an earlier deadline records the latest that it was moved from" {
  var before = sample_state()
  move_ode(edit before, due - 2h)

  (to, latest) = each<(Moment, Moment?)>((due - 3h, some(due)), (due - 1h, some(due)), (due, none))
  moved_from: Moment? = each(none, some(due - 2h), some(due))
  moved = Assignment { ..ode, due: to, moved_from }
  expect is_allowed_from(
    before,
    "tess",
    due - 9h,
    db => db.assignments.put(("poetry", "ode"), moved),
  ) == (moved_from == latest)
}

test "a hand-in gets back the days that a later deadline makes needless, and no others" {
  at = due + 30h
  var before = sample_state()
  hand_in_ode(edit before, at, 2)

  kept = each(0, 1, 2)
  piece = handed_in(at, kept, kept_until: if kept < 2 { some(due + 48h) } else { none })
  is_move_allowed = is_allowed_from(before, "tess", at, db => {
    move_ode(edit db, due + 10h)
    set_piece(edit db, "ode", piece)
  })

  is_grant_allowed = is_allowed_from(before, "tess", at, db => {
    set_piece(edit db, "ode", Piece { ..piece, granted: at + 1h })
  })

  expect is_move_allowed == (kept == 1) and is_grant_allowed == (kept == 0)
}

test "a refund leaves a student just the time that they had" {
  at = due + 30m
  var before = sample_state()
  hand_in_ode(edit before, at, 1)

  kept_until: Moment? = each(none, some(due + 23h), some(due + 24h), some(due + 25h))
  (piece, later) = (handed_in(at, 0, kept_until: kept_until), due + each(1h, 90h))
  is_move_allowed = is_allowed_from(before, "tess", at, db => {
    move_ode(edit db, later)
    set_piece(edit db, "ode", piece)
  })

  is_grant_allowed = is_allowed_from(before, "tess", at, db => {
    set_piece(edit db, "ode", Piece { ..piece, granted: later })
  })

  expect is_move_allowed == (kept_until == due + 24h) and is_grant_allowed == is_move_allowed
}

test "only a refund changes kept time" {
  expect not is_allowed("ann", db => {
    write_ode(edit db, "O wind")
    set_piece(edit db, "ode", handed_in(due, 0, kept_until: due + 24h))
  })

  var before = sample_state()
  set_piece(edit before, "ode", handed_in(due, 0, kept_until: due + 24h))
  kept_until: Moment? = each(none, some(due + 23h), some(due + 25h))
  changed = handed_in(due, 0, kept_until: kept_until, version: each(1, 2))
  expect not is_allowed_from(before, each("ann", "tess"), db => set_piece(edit db, "ode", changed))
}

test "a revision comes in by the end of the kept time, and costs what the piece did" {
  kept_until = due + 30h
  var before = sample_state()
  set_piece(edit before, "ode", handed_in(due + 1h, 1, kept_until: kept_until))

  (now, days_used) = (kept_until + each(0s, 1ms), each(0, 1, 2))
  is_fair = is_allowed_from(before, "ann", now, db => {
    write_ode(edit db, "O breeze")
    set_piece(edit db, "ode", handed_in(now, days_used, kept_until: kept_until, version: 2))
  })

  expect is_fair == (now == kept_until and days_used == 1)
}

test "an assignment isn't deleted while a wallet holds days for it" {
  expect not is_allowed("tess", db => db.assignments.remove(("poetry", "ode")))
}

test "work is never deleted, by itself or with its assignment" {
  expect is_allowed("tess", db => delete_ode(edit db))
  expect not is_allowed("tess", db => db.assignments.remove(("poetry", "epic")))
  expect not is_allowed(each("bo", "tess"), db => db.works.remove(("poetry", "epic", "bo")))
}

test "an allowance isn't cut below what a student has taken" {
  expect is_allowed("tess", db => db.courses.put("poetry", course_of("tess", late_days: 2)))
  expect not is_allowed("tess", db => db.courses.put("poetry", course_of("tess", late_days: 1)))
}

test "each revision has a newer version, even in the same instant, and a teacher can't change that" {
  var before = sample_state()
  hand_in_ode(edit before, due, 0)
  version = each(0, 1, 2)
  expect is_allowed_from(before, "ann", db => revise_ode(edit db, version)) == (version == 2)

  piece = handed_in(due, 0, version: version)
  expect is_allowed_from(before, "tess", db => set_piece(edit db, "ode", piece)) == (version == 1)
}

// ## Marks

const anns_ode: (Text, Text, Text) = ("poetry", "ode", "ann")
const nine = Mark { points: 9, comment: "", version: 1 }

fn save_mark(edit db: State, mark: Mark) { db.marks.put(anns_ode, Private("tess", mark)) }
fn return_mark(edit db: State, mark: Mark) { db.returned.put(anns_ode, Private("ann", mark)) }

// Ann has handed in the ode on time, and Tess has given it nine.
fn marked_state() -> State {
  var marked = sample_state()
  hand_in_ode(edit marked, due, 0)
  save_mark(edit marked, nine)
  marked
}

test "only the teacher can mark or return work" {
  user_id = each("tess", "ann", "tom", "admin")
  (before, ten) = (marked_state(), Private(user_id, Mark { ..nine, points: 10 }))
  is_teacher = user_id == "tess"
  expect is_allowed_from(before, user_id, db => db.marks.put(anns_ode, ten)) == is_teacher
  expect is_allowed_from(before, user_id, db => db.marks.remove(anns_ode)) == is_teacher
  expect is_allowed_from(before, user_id, due + 1h, db => return_mark(edit db, nine)) == is_teacher
}

test "a saved mark is its teacher's, and a returned one is its student's" {
  before = marked_state()
  expect not is_allowed_from(before, "tess", db => db.marks.put(anns_ode, Private("ann", nine)))
  expect not is_allowed_from(
    before,
    "tess",
    due + 1h,
    db => db.returned.put(anns_ode, Private("bo", nine)),
  )
}

test "a mark is for the current version of a piece that isn't still due" {
  version: Int? = each(none, some(1), some(2))
  ten = Mark { points: 10, comment: "", version }
  expect is_allowed_from(marked_state(), "tess", db => save_mark(edit db, ten)) == (version == 1)
  expect is_allowed("tess", due + 49h, db => save_mark(edit db, ten)) == (version is none)
  expect not is_allowed("tess", due + 48h, db => save_mark(edit db, ten))
}

test "clearing a mark takes back its returned one" {
  var before = marked_state()
  return_mark(edit before, nine)
  expect not is_allowed_from(before, "tess", db => db.marks.remove(anns_ode))
  expect is_allowed_from(before, "tess", db => {
    db.marks.remove(anns_ode)
    db.returned.remove(anns_ode)
  })
}

test "a mark isn't above what it's out of" {
  points: Points = each(100, 100.01)
  expect is_allowed_from(marked_state(), "tess", db => save_mark(edit db, Mark { ..nine, points }))
    == (points == 100)
}

test "an assignment isn't cut below its marks, or deleted without them" {
  var before = sample_state()
  if each(true, false) { save_mark(edit before, nine) } else { return_mark(edit before, nine) }

  cut = Assignment { ..ode, out_of: each(8, 9) }
  expect is_allowed_from(before, "tess", db => db.assignments.put(("poetry", "ode"), cut))
    == (cut.out_of == 9)
  expect not is_allowed_from(before, "tess", db => delete_ode(edit db))
}

test "only a current mark is returned, after its student's deadline" {
  var before = marked_state()
  expect not is_allowed_from(before, "tess", due, db => return_mark(edit db, nine))

  match each(0..4) {
    0 => save_mark(edit before, Mark { ..nine, comment: "Try again" })
    1 => revise_ode(edit before, 2)
    2 => set_piece(edit before, "ode", handed_in(due, 0, kept_until: due + 2h))
    else => enroll(edit before, "ann", is_removed: true)
  }

  expect not is_allowed_from(before, "tess", due + 1h, db => return_mark(edit db, nine))
}
