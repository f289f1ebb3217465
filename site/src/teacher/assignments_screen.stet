// A course's assignments, with how much of each has come in.
import /src/progress { Summary }
import ../parts { DateTile }
import ../words
import ./course_layout { CourseLayout }

view AssignmentsScreen(course_id: Text) at "/teaching/{course_id}" in CourseLayout {
  live summaries = await Server.progress.summaries(course_id)

  if @summaries.is_empty() {
    <p class="empty">
      "Post your first assignment, and give the class the code that's under Students."
    </p>
  }
  <div class="assignments">
    for summary in @summaries { <AssignmentRow course_id={course_id} summary={summary}/> }
  </div>
}

view AssignmentRow(course_id: Str, summary: Summary) {
  details = summary.details

  <a class="assignment card" href="/teaching/{course_id}/assignments/{summary.id}">
    <DateTile at={details.due}/>
    <div>
      <h3>{details.title}</h3>
      <p class="muted">
        "Due {words.when(details.due)}"
        if summary.last_due is some(last) and last > details.due {
          " · the last is now due {words.when(last)}"
        }
      </p>
    </div>
    <ProgressBar summary={summary}/>
  </a>
}

view ProgressBar(summary: Summary) {
  total = summary.handed_in + summary.open + summary.missed

  <div class="progress">
    <small>
      "{summary.handed_in} of {total} handed in"
      if summary.missed > 0 { <span class="danger">", {summary.missed} missed"</span> }
    </small>
    <svg class="bar" viewBox="0 0 {max(total, 1)} 1" preserveAspectRatio="none" aria-hidden="true">
      <rect class="handed-in" width="{summary.handed_in}" height="1"/>
      <rect class="missed" x="{total - summary.missed}" width="{summary.missed}" height="1"/>
    </svg>
  </div>
}
