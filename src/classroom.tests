// The course that most scenes start from.
import server/scenarios { TestClient }
import ./account { joined }
import ./courses { Settings }
import ./my_courses
import ./people { invited }
import ./roster

pub data Classroom { id: Text, teacher: TestClient }

// Tess teaches poetry, and gives each student five late days.
pub fn poetry() -> Classroom {
  (teacher, _) = invited("Tess", :teacher)
  settings = Settings { name: "Poetry", term: "Spring 2027", late_days: 5 }
  Classroom { id: teacher.send(Server.courses.create(settings)), teacher }
}

pub fn Classroom.code(self) -> Text { @teacher.send(Server.courses.get(@id)).join_code }

pub fn Classroom.enroll(self, name: Str) -> TestClient {
  student = joined(name)
  _ = student.send(Server.my_courses.join(@code()))
  student
}

pub fn Classroom.id_of(self, name: Str) -> Text {
  students = @teacher.send(Server.roster.list(@id))
  students.first_where(it => it.name == name)?.id else panic("they aren't in the course")
}
