// Each mutation gives the same reply in both worlds, and they still look alike afterward. Add any
// new one here. Those that manage accounts, such as signing in or inviting, are left out.
part of privacy

fn attempt<T, E>(
  take db: State,
  take tx: Tx,
  change: fn(edit State, edit Tx) -> T fails E,
) -> (Outcome<T, E>, State) {
  // allow(lost-edit): it's a trial, which nothing saves.
  reply = change(edit db, edit tx) catch refusal { return (:refused(refusal), db) }
  (:replied(reply), db)
}

fn Worlds.same_change<T, E>(self, tx: Tx, change: fn(edit State, edit Tx) -> T fails E) -> Proof {
  (first, one) = attempt(copy @one, copy tx, change)
  (second, other) = attempt(copy @other, copy tx, change)
  proof_only(identical(first, second) and look_alike(one, other, @user.id))
}

pub fn Worlds.my_work_reserve(
  self,
  start: Tx,
  course_id: Text,
  id: Text,
  seen: Seen<Booking>,
  days: Days,
) -> Proof fails nothing {
  claim result

  @same_change(
    start,
    (db, tx) => my_work.reserve(@user, edit db, edit tx, course_id, id, seen, days),
  )
}

pub fn Worlds.my_work_hand_in(
  self,
  start: Tx,
  course_id: Text,
  id: Text,
  text: WorkText,
  agreed: Agreement?,
) -> Proof fails nothing {
  claim result

  @same_change(
    start,
    (db, tx) => my_work.hand_in(@user, edit db, edit tx, course_id, id, text, agreed: agreed),
  )
}

pub fn Worlds.my_work_revise(
  self,
  start: Tx,
  course_id: Text,
  id: Text,
  change: Edit<WorkText>,
) -> Proof fails nothing {
  claim result

  @same_change(start, (db, tx) => my_work.revise(@user, edit db, edit tx, course_id, id, change))
}

pub fn Worlds.my_courses_join(self, start: Tx, code: Text) -> Proof fails nothing {
  claim result

  @same_change(start, (db, tx) => my_courses.join(@user, edit db, edit tx, code))
}

pub fn Worlds.account_rename(self, start: Tx, change: Edit<UserName>) -> Proof fails nothing {
  claim result

  @same_change(start, (db, _) => account.rename(@user, edit db, change))
}

pub fn Worlds.assignments_post(self, start: Tx, course_id: Text, details: Details) -> Proof
    fails nothing {
  claim result

  @same_change(start, (db, tx) => assignments.post(@user, edit db, edit tx, course_id, details))
}

pub fn Worlds.assignments_give_time(
  self,
  start: Tx,
  course_id: Text,
  id: Text,
  student_id: Text,
  change: Edit<MoreTime>,
) -> Proof fails nothing {
  claim result

  @same_change(
    start,
    (db, tx) => assignments.give_time(@user, edit db, edit tx, course_id, id, student_id, change),
  )
}

pub fn Worlds.marking_save(
  self,
  start: Tx,
  course_id: Text,
  id: Text,
  student_id: Text,
  seen: Seen<Basis>,
  entry: Entry,
) -> Proof fails nothing {
  claim result

  @same_change(
    start,
    (db, tx) => marking.save(@user, edit db, edit tx, course_id, id, student_id, seen, entry),
  )
}

pub fn Worlds.marking_clear(
  self,
  start: Tx,
  course_id: Text,
  id: Text,
  student_id: Text,
  seen: Seen<SavedMark>,
) -> Proof fails nothing {
  claim result

  @same_change(start, (db, _) => marking.clear(@user, edit db, course_id, id, student_id, seen))
}

// This compares just the reply and the courses. A proof doesn't know that a new course's id has no
// wallets under it, which its teacher would then be allowed to see.
pub fn Worlds.courses_create(self, start: Tx, settings: Settings) -> Proof fails nothing {
  claim result

  @same_reply(world => {
    var db = copy world, tx = copy start

    // allow(lost-edit): it's a trial, which nothing saves.
    id = courses.create(@user, edit db, edit tx, settings)
    (id, copy db.courses)
  })
}

pub fn Worlds.courses_replace_code(self, start: Tx, course_id: Text) -> Proof fails nothing {
  claim result

  @same_change(start, (db, tx) => courses.replace_code(@user, edit db, edit tx, course_id))
}

pub fn Worlds.roster_set_removed(
  self,
  start: Tx,
  course_id: Text,
  student_id: Text,
  is_removed: Bool,
) -> Proof fails nothing {
  claim result

  @same_change(
    start,
    (db, _) => roster.set_removed(@user, edit db, course_id, student_id, is_removed),
  )
}

// The next five leave out the course's own teacher, for the reason that `Worlds.teaches` gives.
pub fn Worlds.assignments_update(
  self,
  start: Tx,
  course_id: Text,
  id: Text,
  change: Edit<Details>,
) -> Proof fails nothing {
  claim result

  if @teaches(course_id) { return proof_only(true) }
  @same_change(
    start,
    (db, tx) => assignments.update(@user, edit db, edit tx, course_id, id, change),
  )
}

pub fn Worlds.assignments_delete(
  self,
  start: Tx,
  course_id: Text,
  id: Text,
  seen: Seen<Details>,
) -> Proof fails nothing {
  claim result

  if @teaches(course_id) { return proof_only(true) }
  @same_change(start, (db, _) => assignments.delete(@user, edit db, course_id, id, seen))
}

pub fn Worlds.courses_update(self, start: Tx, course_id: Text, change: Edit<Settings>) -> Proof
    fails nothing {
  claim result

  if @teaches(course_id) { return proof_only(true) }
  @same_change(start, (db, _) => courses.update(@user, edit db, course_id, change))
}

pub fn Worlds.returning_give_back(
  self,
  start: Tx,
  course_id: Text,
  id: Text,
  seen: Seen<Figures>,
) -> Proof fails nothing {
  claim result

  if @teaches(course_id) { return proof_only(true) }
  @same_change(start, (db, tx) => returning.give_back(@user, edit db, edit tx, course_id, id, seen))
}

pub fn Worlds.zeros_give(
  self,
  start: Tx,
  course_id: Text,
  id: Text,
  seen: Seen<List<Text>>,
) -> Proof fails nothing {
  claim result

  if @teaches(course_id) { return proof_only(true) }
  @same_change(start, (db, tx) => zeros.give(@user, edit db, edit tx, course_id, id, seen))
}

pub type PrivateAct =
  | reserve(Seen<Booking>, Days)
  | hand_in(WorkText, Agreement?)
  | revise(Edit<WorkText>)

// Nothing of a student's act is copied to a row that a classmate may see, not even that it
// happened.
pub fn leaves_no_trace(
  before: State,
  author: User,
  start: Tx,
  course_id: Text,
  id: Text,
  act: PrivateAct,
  classmate_id: Text,
) -> Proof fails nothing {
  claim result

  (_, after) = attempt(copy before, copy start, (db, tx) => match act {
    :reserve(seen, days) => my_work.reserve(author, edit db, edit tx, course_id, id, seen, days)
    :hand_in(text, agreed) =>
      my_work.hand_in(author, edit db, edit tx, course_id, id, text, agreed: agreed)
    :revise(change) => {
      _ = my_work.revise(author, edit db, edit tx, course_id, id, change)
    }
  })

  proof_only(
    may_see(before, classmate_id, course_id, author.id) or look_alike(before, after, classmate_id)
  )
}
