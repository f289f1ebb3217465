// A course's assignments, as its teacher sees them.
import /src/assignments { Posted }
import ../parts { DateTile }
import ../words
import ./course_layout { CourseLayout }

view AssignmentsScreen(course_id: Text) at "/teaching/{course_id}" in CourseLayout {
  live posted = await Server.assignments.list(course_id)

  if @posted.is_empty() {
    <p class="empty">
      "Post your first assignment, and give the class the code that's under Students."
    </p>
  }
  <div class="assignments">
    for assignment in @posted { <AssignmentRow assignment={assignment}/> }
  </div>
}

view AssignmentRow(assignment: Posted) {
  details = assignment.details

  <div class="assignment card">
    <DateTile at={details.due}/>
    <div><h3>{details.title}</h3><p class="muted">"Due {words.when(details.due)}"</p></div>
  </div>
}
