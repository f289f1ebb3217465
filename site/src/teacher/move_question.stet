// Asks a teacher before they move the class's deadline in a way that could catch someone out.
import widgets/dialog
import /src/progress { Warning }
import ../words

// The class carries on while a question is open, so it's asked again if its figures have changed.
pub fn may_move(course_id: Text, id: Text, new_due: Moment) -> Bool {
  var agreed: Warning? = none
  loop {
    current = await Server.progress.move_warning(course_id, id, new_due)
    warning = current else return true
    if agreed == warning { return true }
    if not await ask(warning) { return false }
    agreed = warning
  }
}

fn ask(warning: Warning) -> Bool {
  Warning { old_due, new_due, students_with_days } = warning
  students = students_with_days.with_noun("student has", "students have")
  await dialog.confirm(
    "Move the deadline {words.length(old_due - new_due)} earlier?",
    detail: "It would move from {words.when(old_due)} to {words.when(new_due)}. {students} days reserved for it. No mail is sent, so you should tell the class.",
    accept: "Move it",
    decline: "Don't move it",
    is_destructive: true,
  )
}
