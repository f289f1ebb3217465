// Each piece of work that's still to come in, and when it's now due.
import extra/data_table { DataTable }
import /src/progress
import ../parts { DaysBadges, Deadline, Person }
import ./course_layout { CourseLayout }

view DueScreen(course_id: Text) at "/teaching/{course_id}/due" in CourseLayout {
  live pieces = await Server.progress.still_due(course_id)
  live columns = [
    data_table.column("name", "Student", also_shows: ["email"]),
    data_table.column("title", "Assignment", filter: true, cell_class: "wrap"),
    data_table.column("standing.deadline", "Now due"),
    data_table.column("late_days", "Late days", has_data: false),
  ]
  live table = data_table.table(
    @pieces,
    it => "{it.assignment_id}/{it.student_id}",
    @columns,
    default_sort: "standing.deadline,name",
  )

  <DataTable table={@table} label="Work that's still due" empty="Nothing is still to come in.">
    view cell(piece, field) {
      match field {
        "name" => <Person name={piece.name} email={piece.email}/>
        "title" => <a href="/teaching/{course_id}/assignments/{piece.assignment_id}">
          {piece.title}
        </a>
        "standing.deadline" => <Deadline standing={piece.standing}/>
        else => <DaysBadges standing={piece.standing}/>
      }
    }
  </DataTable>
}
