// The courses that a teacher runs.
import calls { Edit }
import server/backend { Tx, User }
import server/store
import ../share/late_days { Days }
import ./access
import ./access { Teacher }
import ./join_codes
import ./state { Course, CourseIndexes, State, Title }

pub data Settings { name: Title, term: Title, late_days: Days = 5 }
pub data TaughtCourse { key id: Text, settings: Settings, join_code: Text, students: Int }

fn Settings.new(course: Course) -> Settings {
  Settings { name: course.name, term: course.term, late_days: course.late_days }
}

fn describe(db: State, teacher: Teacher) -> TaughtCourse {
  TaughtCourse {
    id: teacher.course_id,
    settings: Settings(teacher.course),
    join_code: teacher.course.join_code,
    students: teacher.current_enrollments(db).size,
  }
}

export query list(user: User, db: State) -> List<TaughtCourse> {
  access.courses_taught(db, user).map(teacher => describe(db, teacher))
}

export query get(user: User, db: State, course_id: Text) -> TaughtCourse {
  describe(db, access.as_teacher(db, user, course_id))
}

// Returns the new course's id.
export mutation create(user: User, edit db: State, edit tx: Tx, settings: Settings) -> Text {
  access.check_may_teach(user)
  Settings { name, term, late_days } = settings
  (id, join_code) = (tx.new_id(), unused_code(db.courses, edit tx))
  db.courses.insert(id, Course { teacher_id: user.id, name, term, late_days, join_code })
  id
}

export mutation update(
  user: User,
  edit db: State,
  course_id: Text,
  change: Edit<Settings>,
) -> Settings {
  teacher = access.as_teacher(db, user, course_id)
  settings = change.over(Settings(teacher.course))
  Settings { name, term, late_days } = settings
  most_taken = teacher.most_days_taken(db)
  if late_days < most_taken {
    fail calls.invalid(
      "A student has already reserved or spent {most_taken}, so it can't be fewer.",
      field: "late_days",
    )
  }

  db.courses.put(course_id, Course { ..teacher.course, name, term, late_days })
  settings
}

export mutation replace_code(user: User, edit db: State, edit tx: Tx, course_id: Text) {
  teacher = access.as_teacher(db, user, course_id)
  db.courses.put(course_id, Course {
    ..teacher.course,
    join_code: unused_code(db.courses, edit tx),
  })
}

// It takes only the courses, so that privacy.stet can prove that the code says nothing of a wallet.
fn unused_code(
  courses: store.Table<Text, Course, store.InMemory, CourseIndexes>,
  edit tx: Tx,
) -> Text {
  loop {
    code = join_codes.from_seed(tx.new_id())
    if courses.find(it => it.join_code, code) is none { return code }
  }
}
