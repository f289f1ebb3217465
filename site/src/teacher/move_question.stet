// Asks a teacher before they move the class's deadline in a way that could catch someone out.
import widgets/dialog
import /src/assignments { Details, Effect, Warning }
import ../words

// The class carries on while a question is open, so it's asked again if its figures have changed.
pub fn may_move(course_id: Text, id: Text, edited: Details) -> Bool {
  var agreed: Warning? = none
  loop {
    current = await Server.assignments.move_warning(course_id, id, edited.due)
    warning = current else return true
    if agreed == warning { return true }

    // This fails if the edit would be refused for its "Out of", which spares her the question.
    await Server.assignments.try_out_of(course_id, id, edited.out_of)
    if not await ask(warning) { return false }
    agreed = warning
  }
}

fn ask(warning: Warning) -> Bool {
  Warning { old_due, new_due, effect } = warning
  how_far = match effect {
    :earlier(_) => "{words.length(old_due - new_due)} earlier"
    :later(_, _) => "{words.length(new_due - old_due)} later"
  }

  await dialog.confirm(
    "Move the deadline {how_far}?",
    detail: "It would move from {words.when(old_due)} to {words.when(new_due)}. {describe(effect)}",
    accept: "Move it",
    decline: "Don't move it",
    is_destructive: true,
  )
}

fn describe(effect: Effect) -> Text {
  match effect {
    :earlier(students_with_days) => {
      students = students_with_days.with_noun("student has", "students have")
      "{students} days reserved for it. No mail is sent, so you should tell the class."
    }
    :later(days_back, pieces_reopened) => {
      days = days_back.with_noun("day comes", "days come")
      pieces = pieces_reopened.with_noun("missed piece opens", "missed pieces open")
      "{days} back from late hand-ins, and {pieces} again. The days can't be taken back."
    }
  }
}
