// The students in a course, and the code that lets more in.
import browser
import icons { Icon }
import extra/data_table { DataTable }
import widgets/dialog
import widgets/toasts
import /src/courses { TaughtCourse }
import /src/roster { Enrolled }
import ../coins { Coins }
import ../direction { sealed_off }
import ../parts { Person }
import ../words
import ./course_layout { CourseLayout }
import ./spreadsheet { DownloadButton }

view StudentsScreen(course_id: Text) at "/teaching/{course_id}/students" in CourseLayout {
  live course = await Server.courses.get(course_id)
  live students = await Server.roster.list(course_id)
  live columns = [
    data_table.column("name", "Student", also_shows: ["email"]),
    data_table.column("wallet", "Wallet", has_data: false),
    data_table.column("balance.left", "Left"),
    data_table.column("balance.reserved", "Reserved"),
    data_table.column("balance.spent", "Spent"),
    data_table.column("total.points", "Total"),
    data_table.actions_column("Actions", width: 130),
  ]
  live table = data_table.table(@students, it => it.id, @columns, default_sort: "name")

  <JoinCodeCard course={@course}/>
  <DataTable table={@table} label="Students and their wallets" empty="Nobody has joined yet.">
    view buttons() {
      <DownloadButton course_id={course_id} course_name={@course.settings.name}/>
    }
    view cell(student, field) {
      match field {
        "name" => <Person
          name={student.name}
          email={student.email}
          is_removed={student.is_removed}
        />
        "wallet" => <Coins balance={student.balance}/>
        "total.points" => if student.total is some(total) {
          {words.score(total.points, total.out_of)}
        }
        "actions" => <RemoveButton course_id={course_id} student={student}/>
        else => "{@table.cell_text(student, field)}"
      }
    }
  </DataTable>
}

view JoinCodeCard(course: TaughtCourse) {
  fn copy_link() {
    if await Clipboard.write("{window.location.origin}/join?code={course.join_code}") {
      toasts.show("The link has been copied.", kind: :success)
    } else {
      toasts.show("Your browser wouldn't copy the link. Share the code instead.", kind: :error)
    }
  }

  fn replace_code() {
    detail = "The old code and link will stop working. Students who have joined stay in the course."
    if await dialog.confirm("Replace the code?", detail: detail, accept: "Replace it") {
      await Server.courses.replace_code(course.id)
    }
  }

  <div class="card row invitation">
    <div>
      <p class="muted">"Students join with this code"</p>
      <p class="join-code">{course.join_code}</p>
    </div>
    <div class="row">
      <button on.click={await copy_link()}><Icon name={icons.link}/>"Copy link"</button>
      <button class="ghost" on.click={await replace_code()}>"Replace code"</button>
    </div>
  </div>
}

view RemoveButton(course_id: Text, student: Enrolled) {
  fn remove() {
    detail = "They won't be able to open the course. Their wallet and their work are kept."
    if await dialog.confirm(
      "Remove {sealed_off(student.name)}?",
      detail: detail,
      accept: "Remove student",
      is_destructive: true,
    ) {
      await Server.roster.set_removed(course_id, student.id, true)
    }
  }

  if student.is_removed {
    <button
      class="small"
      aria-label="Let {student.name} back in"
      on.click={await Server.roster.set_removed(course_id, student.id, false)}
    >
      "Let back in"
    </button>
  } else {
    <button class="small ghost" aria-label="Remove {student.name}" on.click={await remove()}>
      "Remove"
    </button>
  }
}
