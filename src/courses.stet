// The courses that a teacher runs.
import server/backend { Tx, User }
import ../share/late_days { Days }
import ./access
import ./state { Course, State, Title }

pub data Settings { name: Title, term: Title, late_days: Days = 5 }
pub data TaughtCourse { key id: Text, settings: Settings }

fn Settings.new(course: Course) -> Settings {
  Settings { name: course.name, term: course.term, late_days: course.late_days }
}

export query list(user: User, db: State) -> List<TaughtCourse> {
  access.courses_taught(db, user)
    .map(((id, course)) => TaughtCourse { id, settings: Settings(course) })
}

// Returns the new course's id.
export mutation create(user: User, edit db: State, edit tx: Tx, settings: Settings) -> Text {
  access.check_may_teach(user)
  Settings { name, term, late_days } = settings
  id = tx.new_id()
  db.courses.insert(id, Course { teacher_id: user.id, name, term, late_days })
  id
}
