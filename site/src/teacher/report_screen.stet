// One assignment, with where each student stands.
import calls
import icons { Icon }
import locale
import router
import extra/data_table { DataTable }
import widgets/dialog
import /share/late_days { Days, in_words }
import /src/assignments
import /src/courses
import /src/mark { MarkState }
import /src/piece { Status }
import /src/progress { MarkedPiece, StudentPiece, Summary }
import ../direction { sealed_off }
import ../layout { Shell }
import ../parts { BackLink, DaysBadges, Deadline, MarkStateLabel, Person }
import ../words
import ./more_time_dialog { MoreTimeDialog }
import ./return_button { ReturnButton }
import ./zeros_button { ZerosButton }

view ReportScreen(course_id: Text, id: Text) at "/teaching/{course_id}/assignments/{id}" in Shell {
  live course = await Server.courses.get(course_id)
  live report = await Server.progress.report(course_id, id)
  live details = @report.summary.details

  <title>{@details.title}</title>
  <main class="flow">
    <header>
      <hgroup>
        <BackLink href="/teaching/{course_id}">{@course.settings.name}</BackLink>
        <h1>{@details.title}</h1>
        <p>"Due {words.when(@details.due)}{limit_note(@details.limit)}"</p>
        <p>"Out of {@details.out_of}"</p>
      </hgroup>
      <DeleteButton course_id={course_id} summary={@report.summary}/>
      <a class="button" href="/teaching/{course_id}/assignments/{id}/edit">
        <Icon name={icons.pencil}/>"Edit"
      </a>
      if @report.summary.is_past_due { <ZerosButton course_id={course_id} id={id}/> }
      <ReturnButton course_id={course_id} id={id}/>
    </header>
    <Totals summary={@report.summary}/>
    if not @details.instructions.is_blank() {
      <details>
        <summary>"Instructions"</summary><p class="written">{@details.instructions}</p>
      </details>
    }
    <PiecesTable course_id={course_id} pieces={@report.pieces}/>
  </main>
}

view DeleteButton(course_id: Text, summary: Summary) {
  live decision = calls.deciding_on(summary.details)

  fn delete() {
    detail =
      "Any late days that were reserved for it go back to their wallets, and any marks are deleted."
    if await dialog.confirm(
      "Delete {sealed_off(summary.details.title)}?",
      detail: detail,
      accept: "Delete assignment",
      is_destructive: true,
    ) {
      await Server.assignments.delete(course_id, summary.id, @decision.seen)
      router.push("/teaching/{course_id}")
    }
  }

  if summary.handed_in == 0 {
    <button class="ghost" on.click={await delete()}>"Delete"</button>
  }
}

fn limit_note(limit: Days?) -> Text {
  match limit {
    none => ""
    some(0) => " · No late days allowed"
    some(most) => " · At most {in_words(most)}"
  }
}

view Totals(summary: Summary) {
  <dl class="stats">
    <div><dt>"Handed in"</dt><dd>"{summary.handed_in}"</dd></div>
    <div><dt>"Still due"</dt><dd>"{summary.open}"</dd></div>
    <div><dt>"Missed"</dt><dd>"{summary.missed}"</dd></div>
    if summary.last_due is some(last) {
      <div>
        <dt>"The last is now due"</dt><dd>{words.day(last)}</dd><dd>{locale.moment_time(last)}</dd>
      </div>
    }
  </dl>
}

const statuses =
  Status.all.map(it => data_table.FilterOption { value: it.name, label: words.status(it) })

const mark_states =
  MarkState.all.map(it => data_table.FilterOption { value: it.name, label: words.mark_state(it) })

view PiecesTable(course_id: Text, pieces: List<MarkedPiece>) {
  live columns = [
    data_table.column("piece.name", "Student", also_shows: ["piece.email"]),
    data_table.column("piece.standing.status", "Status", options: statuses),
    data_table.column("piece.standing.deadline", "Their deadline"),
    data_table.column("late_days", "Late days", has_data: false),
    data_table.column("saved", "Mark"),
    data_table.column("state", "Marking", options: mark_states),
    data_table.actions_column("Actions", width: 170),
  ]
  live table =
    data_table.table(pieces, it => it.piece.student_id, @columns, default_sort: "piece.name")
  var giving_time_to: Text? = none

  <DataTable table={@table} label="Each student's work" empty="Nobody has joined this course yet.">
    view cell(row, field) {
      piece = row.piece
      match field {
        "piece.name" => <Person name={piece.name} email={piece.email}/>
        "piece.standing.status" => <PieceStatus piece={piece}/>
        "piece.standing.deadline" => <Deadline standing={piece.standing}/>
        "saved" => if row.saved is some(saved) { {words.score(saved, piece.out_of)} }
        "state" => <MarkStateLabel state={row.state}/>
        "actions" => <PieceActions
          course_id={course_id}
          piece={piece}
          has_mark={row.saved is not none}
          on.give_time={@giving_time_to = piece.student_id}
        />
        else => <DaysBadges standing={piece.standing}/>
      }
    }
  </DataTable>
  if pieces.first_where(it => it.piece.student_id == @giving_time_to)?.piece is some(piece) {
    <MoreTimeDialog course_id={course_id} piece={piece} on.close={@giving_time_to = none}/>
  }
}

view PieceStatus(piece: StudentPiece) {
  <div class="two-lines">
    status = piece.standing.status
    <span class="status" class.success={status is :handed_in} class.danger={status is :missed}>
      {words.status(status)}
    </span>
    if piece.standing.handed_in_at is some(at) { <small>{words.when(at)}</small> }
  </div>
}

view PieceActions(course_id: Text, piece: StudentPiece, has_mark: Bool, on.give_time) {
  <div class="row-actions">
    if piece.standing.status is :handed_in {
      <a
        class="button small"
        aria-label="Read {piece.name}'s work"
        href="/teaching/{course_id}/assignments/{piece.assignment_id}/work/{piece.student_id}"
      >
        "Read"
      </a>
    } else if piece.standing.status is :missed or has_mark {
      <a
        class="button small"
        aria-label="Mark {piece.name}'s piece"
        href="/teaching/{course_id}/assignments/{piece.assignment_id}/work/{piece.student_id}"
      >
        "Mark"
      </a>
    }
    <button class="small ghost" aria-label="Give {piece.name} more time" on.click={on.give_time()}>
      "More time"
    </button>
  </div>
}
