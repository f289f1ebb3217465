// The course that most scenes start from, and the calls that they make to the server. A helper such
// as `saving` or `giving_time` only builds its call, for a scene to send later or as someone else.
import calls { Edit, ExportCall, Seen }
import time
import server/scenarios { TestClient, wait }
import ../share/late_days { Days }
import ../share/points { OutOf, Points }
import ./account { joined }
import ./assignments { Details, MoreTime }
import ./courses { Settings }
import ./marking { Basis, Entry }
import ./my_courses
import ./my_work { Booking, MyPiece }
import ./people { invited }
import ./progress
import ./returning
import ./roster
import ./zeros

// A scene starts on the Monday before, just after 09:00 UTC.
pub const friday = time.parse("2027-03-05T17:00:00Z") else panic("that's a valid time")
pub const saturday = friday + 19h  // It's noon.

pub data Classroom { id: Text, teacher: TestClient }

// Tess teaches poetry, and gives each student five late days.
pub fn poetry() -> Classroom {
  (teacher, _) = invited("Tess", :teacher)
  settings = Settings { name: "Poetry", term: "Spring 2027", late_days: 5 }
  Classroom { id: teacher.send(Server.courses.create(settings)), teacher }
}

// Ann has handed in the ode, which is out of 20. Returns the course, the ode's id and Ann.
pub fn ode_handed_in() -> (Classroom, Text, TestClient) {
  course = poetry()
  (ann, ode) = (course.enroll("Ann"), course.post("Ode", out_of: 20))
  course.hand_in(ann, ode, "Mists")
  (course, ode, ann)
}

pub fn Classroom.code(self) -> Text { @teacher.send(Server.courses.get(@id)).join_code }

pub fn Classroom.enroll(self, name: Str) -> TestClient {
  student = joined(name)
  _ = student.send(Server.my_courses.join(@code()))
  student
}

pub fn Classroom.id_of(self, name: Str) -> Text {
  students = @teacher.send(Server.roster.list(@id))
  students.first_where(it => it.name == name)?.id else panic("they aren't in the course")
}

pub fn rename(person: TestClient, name: Str) {
  _ = person.send(Server.account.rename(Edit.of(person.send(Server.account.me()).name, name)))
}

// Returns the assignment's id.
pub fn Classroom.post(
  self,
  title: Str,
  due: Moment = friday,
  limit: Days? = none,
  out_of: OutOf = 100,
) -> Text {
  @teacher.send(Server.assignments.post(@id, Details { title, due, limit, out_of }))
}

pub fn Classroom.move(self, id: Str, due: Moment) {
  was = @teacher.send(Server.progress.report(@id, id)).summary.details
  _ = @teacher.send(Server.assignments.update(@id, id, Edit.of(was, Details { ..was, due })))
}

// `was` is the time that they've already been given, if any.
pub fn Classroom.giving_time(
  self,
  name: Str,
  id: Str,
  due: Moment?,
  was: Moment? = none,
) -> ExportCall<MoreTime> {
  change = Edit.of(MoreTime { due: was }, MoreTime { due })
  Server.assignments.give_time(@id, id, @id_of(name), change)
}

pub fn Classroom.give_time(self, name: Str, id: Str, due: Moment?, was: Moment? = none) {
  _ = @teacher.send(@giving_time(name, id, due, was: was))
}

pub fn Classroom.piece(self, student: TestClient, id: Str) -> MyPiece {
  student.send(Server.my_work.get(@id, id))
}

// Gives the days that are left, reserved and spent.
pub fn Classroom.balance(self, student: TestClient) -> (Int, Int, Int) {
  balance = student.send(Server.my_courses.get(@id)).balance
  (balance.left, balance.reserved, balance.spent)
}

pub fn Classroom.reserve(self, student: TestClient, id: Str, days: Days) {
  student.send(Server.my_work.reserve(@id, id, Seen.of(@piece(student, id).booking), days))
}

// The call from a screen that shows Friday's deadline, with nothing reserved.
pub fn reserving(course: Classroom, id: Str, days: Days) -> ExportCall<()> {
  Server.my_work.reserve(course.id, id, Seen.of(Booking { free_until: friday, reserved: 0 }), days)
}

pub fn wait_until(moment: Moment) { wait(moment - Clock.now()) }

pub fn Classroom.hand_in(self, student: TestClient, id: Str, text: Str = "O wild west wind") {
  student.send(Server.my_work.hand_in(@id, id, text))
}

pub fn Classroom.revise(self, student: TestClient, id: Str, text: Str) {
  saved = @piece(student, id).work else panic("it hasn't been handed in")
  _ = student.send(Server.my_work.revise(@id, id, Edit.of(saved, text)))
}

pub fn Classroom.setting_removed(self, name: Str, is_removed: Bool) -> ExportCall<()> {
  Server.roster.set_removed(@id, @id_of(name), is_removed)
}

pub fn Classroom.set_removed(self, name: Str, is_removed: Bool) {
  @teacher.send(@setting_removed(name, is_removed))
}

pub fn Classroom.basis(self, name: Str, id: Str) -> Basis {
  @teacher.send(Server.marking.get(@id, id, @id_of(name))).basis
}

// The call from a screen that shows the piece as it is now.
pub fn Classroom.saving(self, name: Str, id: Str, entry: Entry) -> ExportCall<Basis> {
  Server.marking.save(@id, id, @id_of(name), Seen.of(@basis(name, id)), entry)
}

pub fn Classroom.mark(self, name: Str, id: Str, points: Points, comment: Str = "") {
  _ = @teacher.send(@saving(name, id, Entry { points, comment }))
}

pub fn Classroom.clearing(self, name: Str, id: Str) -> ExportCall<()> {
  saved = @basis(name, id).mark else panic("it hasn't been marked")
  Server.marking.clear(@id, id, @id_of(name), Seen.of(saved))
}

// Gives how many go back, are held back, need marking, and can still hand in or revise.
pub fn Classroom.figures(self, id: Str) -> (Int, Int, Int, Int) {
  figures = @teacher.send(Server.returning.figures(@id, id))
  (figures.going_back, figures.held_back, figures.to_mark, figures.still_writing)
}

pub fn Classroom.giving_back(self, id: Str) -> ExportCall<()> {
  Server.returning.give_back(@id, id, Seen.of(@teacher.send(Server.returning.figures(@id, id))))
}

pub fn Classroom.return_marks(self, id: Str) { @teacher.send(@giving_back(id)) }

pub fn Classroom.returned(self, name: Str, id: Str) -> Points? {
  @teacher.send(Server.marking.get(@id, id, @id_of(name))).returned?.points
}

// Gives the names of those who would get 0, in alphabetical order.
pub fn Classroom.recipients(self, id: Str) -> List<Text> {
  @teacher.send(Server.zeros.recipients(@id, id)).map(it => it.name).sorted()
}

pub fn Classroom.giving_zeros(self, id: Str) -> ExportCall<()> {
  recipients = @teacher.send(Server.zeros.recipients(@id, id))
  Server.zeros.give(@id, id, Seen.of(recipients.map(it => it.id)))
}

pub fn Classroom.give_zeros(self, id: Str) { @teacher.send(@giving_zeros(id)) }

pub fn Classroom.set_out_of(self, id: Str, out_of: OutOf) {
  was = @teacher.send(Server.progress.report(@id, id)).summary.details
  _ = @teacher.send(Server.assignments.update(@id, id, Edit.of(was, Details { ..was, out_of })))
}
