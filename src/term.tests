// Plays a generated term on the server and on a plain model of NOTES.md, and compares what everyone
// is told after each step. This covers the code between the proved rules and the replies.
import calls { Edit, Seen }
import server/scenarios { TestClient }
import ../share/late_days { Days }
import ../share/points { Hundredths, OutOf }
import ./account { signed_in }
import ./assignments { Details }
import ./classroom { Classroom, friday, poetry, wait_until }
import ./courses { Settings }
import ./main { play }
import ./mark { MarkState, Score, Total }
import ./marking { SavedMark }
import ./my_courses
import ./piece { Status }
import ./progress
import ./returning { Figures }
import ./roster
import ./standing { Balance, Standing }

// Time is counted in half days from Friday's deadline. Deadlines fall on those, and steps are taken
// an hour earlier.
fn moment(time: Int) -> Moment { friday + 12h * time }

type Which = Int where 0 <= it <= 1
type Few = Int where 0 <= it <= 4
type Offset = Int where -3 <= it <= 4

type Step =
  | pass(half_days: Few)
  | reserve(student: Which, task: Which, days: Few)
  | hand_in(student: Which, task: Which)
  | change(task: Which, from_now: Offset, limit: Few)
  | grant(student: Which, task: Which, from_now: Offset?)
  | delete(task: Which)
  | remove_or_restore(student: Which)
  | allow(days: Few)

type Steps = List<Step> where 12 <= it.size <= 24

// ## The model

data Task { due: Int = 0, limit: Days = 4, out_of: OutOf = 100, is_deleted: Bool = false }

data Entry {
  reserved: Int = 0,
  days: Int = 0,
  granted: Int? = none,
  handed_in: Int? = none,
  kept: List<Int> = [],
}

data Pupil { entries: List<Entry> = [Entry {}, Entry {}], is_removed: Bool = false }

data Model {
  now: Int = 0,
  allowance: Int = 5,
  tasks: List<Task> = [Task {}, Task {}],
  pupils: List<Pupil> = [Pupil {}, Pupil {}],
}

fn Model.entry(self, student: Int, task: Int) -> Entry { @pupils[student].entries[task] }
fn Model.taken(self, student: Int) -> Int { @pupils[student].entries.sum(it => it.days) }

fn Model.usual_deadline(self, student: Int, task: Int) -> Int {
  (entry, due) = (@entry(student, task), @tasks[task].due)
  max(due, entry.granted else due) + 2 * entry.days
}

fn Model.deadline(self, student: Int, task: Int) -> Int {
  var latest = @usual_deadline(student, task)
  for kept in @entry(student, task).kept { latest = max(latest, kept) }
  latest
}

fn Model.status(self, student: Int, task: Int) -> Status {
  if @entry(student, task).handed_in is not none { return :handed_in }
  if @now <= @deadline(student, task) { :open } else { :missed }
}

fn Model.may_act(self, student: Int, task: Int) -> Bool {
  not @pupils[student].is_removed
    and not @tasks[task].is_deleted
    and @now <= @deadline(student, task)
}

// Gives back one day at a time, for as long as the hand-in would still be in time.
fn Model.refund(edit self, student: Int, task: Int) {
  at = @entry(student, task).handed_in else return
  while @entry(student, task).days > 0 and at <= @usual_deadline(student, task) - 2 {
    @pupils[student].entries[task].days -= 1
  }
}

// If a teacher's change gives days back, the student keeps the deadline that they had `before` it.
fn Model.refund_and_keep(edit self, student: Int, task: Int, before: Model) {
  @refund(student, task)
  if @entry(student, task).days < before.entry(student, task).days {
    @pupils[student].entries[task].kept.push(before.deadline(student, task))
  }
}

// Takes the step, and returns whether it's allowed. If not, the caller drops this model.
fn Model.apply(edit self, step: Step) -> Bool {
  before = copy self
  match step {
    :pass(half_days) => {
      @now += half_days
      true
    }
    :reserve(student, task, days) => {
      (was, could_act) = (@entry(student, task), @may_act(student, task))
      @pupils[student].entries[task] = Entry { ..was, reserved: days, days }
      could_act
        and @may_act(student, task)
        and was.handed_in is none
        and (days <= was.days or days <= @tasks[task].limit)
        and @taken(student) <= @allowance
    }
    :hand_in(student, task) => {
      if not @may_act(student, task) { return false }
      @pupils[student].entries[task].handed_in = @now
      if before.entry(student, task).handed_in is none { @refund(student, task) }
      true
    }
    :change(task, from_now, limit) => {
      was = @tasks[task]
      @tasks[task] = Task { ..was, due: @now + from_now, limit }
      for student in 0..2 { @refund_and_keep(student, task, before) }
      not was.is_deleted and (from_now >= 0 or @now + from_now >= was.due)
    }
    :grant(student, task, from_now) => {
      Task { due, is_deleted, .. } = @tasks[task]
      granted = from_now.map(it => @now + it)
      @pupils[student].entries[task].granted = granted
      @refund_and_keep(student, task, before)
      not is_deleted
        and if granted is some(until) { until >= @now and until > due } else { due >= @now }
    }
    :delete(task) => {
      if @tasks[task].is_deleted or @pupils.any(it => it.entries[task].handed_in is not none) {
        return false
      }

      @tasks[task].is_deleted = true
      for edit pupil in @pupils { pupil.entries[task] = Entry {} }
      true
    }
    :remove_or_restore(student) => {
      @pupils[student].is_removed = not @pupils[student].is_removed
      true
    }
    :allow(days) => {
      @allowance = days
      @taken(0) <= days and @taken(1) <= days
    }
  }
}

// ## The server

const names: List<Text> = ["Ann", "Bo"]

data Term {
  course: Classroom,
  students: List<TestClient>,
  student_ids: List<Text>,
  task_ids: List<Text>,
}

fn Term.sign_in_again(edit self) {
  @course.teacher = signed_in("tess")
  @students = ["ann", "bo"].map(name => signed_in(name))
}

// The model supplies what an up-to-date screen would show.
fn Term.send(self, step: Step, model: Model) {
  (course, teacher) = (@course, @course.teacher)
  match step {
    :pass(half_days) => if half_days > 0 { wait_until(moment(model.now + half_days) - 1h) }
    :reserve(student, task, days) => course.reserve(@students[student], @task_ids[task], days)
    :hand_in(student, task) => {
      (author, id) = (@students[student], @task_ids[task])
      saved = course.piece(author, id).work else return course.hand_in(author, id)
      course.revise(author, id, "{saved}!")
    }
    :change(task, from_now, limit) => {
      was = details_of(model.tasks[task])
      change = Edit.of(was, Details { ..was, due: moment(model.now + from_now), limit })
      _ = teacher.send(Server.assignments.update(course.id, @task_ids[task], change))
    }
    :grant(student, task, from_now) => {
      was = model.entry(student, task).granted.map(moment)
      due = from_now.map(it => moment(model.now + it))
      course.give_time(names[student], @task_ids[task], due, was: was)
    }
    :delete(task) => {
      seen = Seen.of(details_of(model.tasks[task]))
      teacher.send(Server.assignments.delete(course.id, @task_ids[task], seen))
    }
    :remove_or_restore(student) =>
      course.set_removed(names[student], not model.pupils[student].is_removed)
    :allow(late_days) => {
      was = teacher.send(Server.courses.get(course.id)).settings
      _ = teacher.send(Server.courses.update(course.id, Edit.of(was, Settings {
        ..was,
        late_days,
      })))
    }
  }
}

fn details_of(task: Task) -> Details {
  Details { title: "Ode", due: moment(task.due), limit: task.limit, out_of: task.out_of }
}

fn Term.accepts(self, step: Step, model: Model) -> Bool {
  @send(step, model) catch refusal {
    expect refusal.kind is :invalid | :forbidden | :not_found
    return false
  }

  true
}

fn Term.expect_shown(self, model: Model, student: Int) {
  var reserved = 0
  for task, entry in model.pupils[student].entries {
    if model.status(student, task) is :open { reserved += entry.days }
  }

  (taken, student_id) = (model.taken(student), @student_ids[student])
  balance = Balance { left: model.allowance - taken, reserved, spent: taken - reserved }
  listed = @course.teacher.send(Server.roster.list(@course.id))
  expect listed.first_where(it => it.id == student_id)?.balance == balance

  for_teacher = @course.teacher.send(Server.progress.all_pieces(@course.id))
    .map(it => it.piece)
    .filter(it => it.student_id == student_id)
  if model.pupils[student].is_removed {
    expect for_teacher.is_empty()
    return
  }

  own = @students[student].send(Server.my_courses.get(@course.id))
  expect own.balance == balance
  for task, id in @task_ids {
    shown = own.pieces.first_where(it => it.id == id)?.standing
    expect for_teacher.first_where(it => it.assignment_id == id)?.standing == shown
    expect (shown is none) == model.tasks[task].is_deleted
    Standing { status, deadline, days, days_returned, .. } = shown else continue
    entry = model.entry(student, task)
    expect status == model.status(student, task)
    expect deadline == moment(model.deadline(student, task))
    expect (days, days_returned) == (entry.days, entry.reserved - entry.days)
  }
}

// Random steps seldom reach a late hand-in, so a term may begin with these.
const opening: List<Step> = [
  :reserve(0, 0, 3), :reserve(1, 0, 2), :reserve(1, 1, 2), :pass(3), :hand_in(0, 0),
]

test "the server agrees with a plain model of a term" (is_under_way: Bool, steps: Steps)
    with scenarios {
  set_time_limit(5m)
  play_term(if is_under_way { opening + steps } else { steps })
}

test "the server agrees with the model in a term that outlasts everyone's session" with scenarios {
  set_time_limit(5m)
  play_term(opening + List.filled(17, Step.pass(3)))
}

fn begin_term() -> Term {
  course = poetry()
  students = names.map(name => course.enroll(name))
  student_ids = names.map(name => course.id_of(name))
  task_ids = List.filled_by(2, _ => course.post("Ode", limit: 4))
  wait_until(friday - 1h)
  Term { course, students, student_ids, task_ids }
}

fn play_term(steps: [Step]) {
  play(() => {
    var term = begin_term()
    var model = Model {}
    for step in steps {
      var next = copy model
      is_allowed = next.apply(step)
      expect term.accepts(step, model) == is_allowed
      if next.now / 40 > model.now / 40 { term.sign_in_again() }  // A session lasts 60 half days.
      if is_allowed { model = next }
      for student in 0..2 { term.expect_shown(model, student) }
    }
  })
}

// ## A term with marks
// Only the first task is marked, so that the steps meet often.

type MarkingStep =
  | other(Step)
  | pass
  | write(student: Which)
  | mark(student: Which, points: Few)
  | clear(student: Which)
  | give_back
  | give_zeros
  | rescale(Few)

type MarkingSteps = List<MarkingStep> where 12 <= it.size <= 24

data Given { points: Int, comment: Text = "", is_outdated: Bool = false }

// The lists are by student.
data Book {
  model: Model = Model {},
  saved: List<Given?> = [none, none],
  returned: List<Given?> = [none, none],
}

fn Book.state(self, student: Int) -> MarkState {
  saved = @saved[student] else return :not_marked
  if saved.is_outdated {
    :outdated
  } else if @returned[student] == saved {
    :returned
  } else {
    :marked
  }
}

fn Book.is_past_due(self) -> Bool { @model.now > @model.tasks[0].due }

fn Book.would_get_zero(self, student: Int) -> Bool {
  @model.entry(student, 0).handed_in is none
    and @saved[student] is none
    and not @model.pupils[student].is_removed
    and not @model.may_act(student, 0)
}

// As with `Model.apply`, the caller drops this if the step isn't allowed.
fn Book.apply(edit self, step: MarkingStep) -> Bool {
  is_posted = not @model.tasks[0].is_deleted
  match step {
    :pass | :write(_) => panic("`spelled_out` replaces these")
    :other(other) => {
      if other is :delete(0) { (@saved, @returned) = ([none, none], [none, none]) }
      if other is :hand_in(student, 0) {
        if edit @saved[student] is some(given) { given.is_outdated = true }
        if edit @returned[student] is some(given) { given.is_outdated = true }
      }

      @model.apply(other)
    }
    :mark(student, points) => {
      @saved[student] = Given { points }
      is_posted
        and not @model.pupils[student].is_removed
        and @model.status(student, 0) is not :open
        and points <= @model.tasks[0].out_of
    }
    :clear(student) => {
      had_mark = @saved[student] is not none
      (@saved[student], @returned[student]) = (none, none)
      had_mark and not @model.pupils[student].is_removed
    }
    :give_back => {
      for student in 0..2 {
        if @model.pupils[student].is_removed or @model.may_act(student, 0) { continue }
        if @state(student) is :marked { @returned[student] = @saved[student] }
      }

      is_posted
    }
    :give_zeros => {
      for student in 0..2 {
        if not @would_get_zero(student) { continue }
        @saved[student] = Given { points: 0, comment: "Nothing was handed in." }
        @returned[student] = @saved[student]
      }

      is_posted and @is_past_due()
    }
    :rescale(few) => {
      @model.tasks[0].out_of = few + 1
      is_posted and (@saved + @returned).all(it => (it?.points else 0) <= few + 1)
    }
  }
}

fn spelled_out(step: MarkingStep) -> MarkingStep {
  match step {
    :pass => :other(:pass(1))
    :write(student) => :other(:hand_in(student, 0))
    else => step
  }
}

fn as_points(whole: Int) -> Hundredths { Hundredths.units(whole * 100) }

fn Term.send_marking(self, step: MarkingStep, model: Model) {
  (course, id) = (@course, @task_ids[0])
  match step {
    :pass | :write(_) => panic("`spelled_out` replaces these")
    :other(other) => @send(other, model)
    :mark(student, points) => course.mark(names[student], id, as_points(points))
    :clear(student) => {
      seen = course.basis(names[student], id).mark
        else SavedMark { entry: marking.Entry { points: 0 }, version: none }
      course.teacher.send(Server.marking.clear(course.id, id, @student_ids[student], Seen.of(seen)))
    }
    :give_back => course.return_marks(id)
    :give_zeros => course.give_zeros(id)
    :rescale(few) => course.set_out_of(id, few + 1)
  }
}

fn Term.expect_marks(self, book: Book) {
  (course, id, model) = (@course, @task_ids[0], book.model)
  Task { out_of, is_deleted, .. } = model.tasks[0]
  if is_deleted { return }

  var figures = Figures {
    going_back: 0,
    held_back: 0,
    to_mark: 0,
    still_writing: 0,
    last_deadline: none,
  }

  report = course.teacher.send(Server.progress.report(course.id, id))
  expect report.summary.is_past_due == book.is_past_due()
  if book.is_past_due() {
    expect course.recipients(id)
      == [0, 1].filter(student => book.would_get_zero(student)).map(student => names[student])
  }

  rows = report.pieces
  enrolled = course.teacher.send(Server.roster.list(course.id))
  for student, student_id in @student_ids {
    (state, returned) = (book.state(student), book.returned[student])
    total: Total? = if returned is some(given) and not given.is_outdated {
      Total { points: as_points(given.points), out_of }
    } else {
      none
    }

    expect enrolled.first_where(it => it.id == student_id)?.total == total
    if model.pupils[student].is_removed { continue }

    own = @students[student].send(Server.my_courses.get(course.id))
    score = returned.map(it => Score {
      points: as_points(it.points),
      out_of,
      is_outdated: it.is_outdated,
    })

    expect own.total == total and own.pieces.first_where(it => it.id == id)?.score == score

    row = rows.first_where(it => it.piece.student_id == student_id) else panic("they aren't listed")
    needs_marking = model.status(student, 0) is :handed_in and state is :not_marked | :outdated
    expect row.state == state
      and row.needs_marking == needs_marking
      and row.counted == total?.points
    expect row.saved == book.saved[student].map(it => as_points(it.points))

    if needs_marking { figures.to_mark += 1 }
    if model.may_act(student, 0) {
      deadline = moment(model.deadline(student, 0))
      figures.still_writing += 1
      figures.last_deadline = max(deadline, figures.last_deadline else deadline)
      if state is :marked { figures.held_back += 1 }
    } else if state is :marked {
      figures.going_back += 1
    }
  }

  expect course.teacher.send(Server.returning.figures(course.id, id)) == figures
}

// Random steps seldom reopen a returned piece, so a term may begin with these.
const reopening: List<MarkingStep> = [
  :write(0), :pass, :mark(0, 3), :mark(1, 0), :give_back, :other(:change(0, 1, 4)),
]

test "the server agrees with a plain model of marking" (is_reopened: Bool, steps: MarkingSteps)
    with scenarios {
  set_time_limit(5m)
  play_marking(if is_reopened { reopening + steps } else { steps })
}

// Ann gets a 0, while Bo still has a late day to run.
const zeros_given: List<MarkingStep> = [:other(:reserve(1, 0, 1)), :give_zeros, :pass, :give_zeros]

test "the server agrees with the model of marking once zeros have been given" (steps: MarkingSteps)
    with scenarios {
  set_time_limit(5m)
  play_marking(zeros_given + steps)
}

fn play_marking(steps: [MarkingStep]) {
  play(() => {
    var term = begin_term(), book = Book {}
    for step in steps.map(spelled_out) {
      var next = copy book, is_accepted = true
      term.send_marking(step, book.model) catch refusal {
        expect refusal.kind is :invalid | :forbidden | :not_found
        is_accepted = false
      }

      is_allowed = next.apply(step)
      expect is_accepted == is_allowed
      if next.model.now / 40 > book.model.now / 40 { term.sign_in_again() }
      if is_allowed { book = next }
      term.expect_marks(book)
      for student in 0..2 { term.expect_shown(book.model, student) }
    }
  })
}
