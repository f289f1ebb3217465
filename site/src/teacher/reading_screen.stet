// Where a teacher reads and marks what has been handed in, one student after another.
import icons { Icon }
import locale
import router
import /src/marking
import /src/progress { MarkedPiece, StudentPiece }
import ../direction { sealed_off }
import ../layout { Shell }
import ../parts { BackLink, DaysBadges }
import ../words
import ./mark_panel { MarkPanel }

view ReadingScreen(
  course_id: Text,
  id: Text,
  student_id: Text,
) at "/teaching/{course_id}/assignments/{id}/work/{student_id}" in Shell {
  live paper = await Server.marking.get(course_id, id, student_id)
  live report = await Server.progress.report(course_id, id)
  live rows = by_name(@report.pieces)
  live pile = @rows.map(it => it.piece).filter(it => it.standing.status is :handed_in)

  fn open_next() {
    latest = by_name((await Server.progress.report(course_id, id)).pieces)
    match next_to_mark(latest, student_id) {
      some(next) => router.push("/teaching/{course_id}/assignments/{id}/work/{next}")
      none => router.push("/teaching/{course_id}/assignments/{id}")
    }
  }

  row = @rows.first_where(it => it.piece.student_id == student_id) else return
  piece = row.piece

  <title>"{sealed_off(piece.name)}: {sealed_off(piece.title)}"</title>
  <main class="flow narrow">
    <hgroup>
      <BackLink href="/teaching/{course_id}/assignments/{id}">{piece.title}</BackLink>
      <h1>{sealed_off(piece.name)}</h1>
      <p>{piece.email}</p>
      <p>
        if piece.standing.handed_in_at is some(at) { "Handed in {words.when(at)} · " }
        if @paper.text is some(text) { "{words.word_count(text)} " }
        <DaysBadges standing={piece.standing}/>
      </p>
    </hgroup>
    if @paper.text is some(text) {
      <article class="card written">{text}</article>
    } else {
      <p class="empty">"Nothing has been handed in."</p>
    }
    <MarkPanel course_id={course_id} row={row} paper={@paper} on.move_on={await open_next()}/>
    if @pile.find_where(it => it.student_id == student_id) is some(position) {
      <nav class="row" aria-label="Other students' work">
        if @pile.get(position - 1) is some(previous) {
          <a
            class="button"
            href="/teaching/{course_id}/assignments/{id}/work/{previous.student_id}"
          >
            <Icon name={icons.chevron_left}/>"Previous"
          </a>
        }
        <span class="muted">"{position + 1} of {@pile.size}"</span>
        if @pile.get(position + 1) is some(next) {
          <a
            class="button end"
            href="/teaching/{course_id}/assignments/{id}/work/{next.student_id}"
          >
            "Next"<Icon name={icons.chevron_right}/>
          </a>
        }
      </nav>
    }
  </main>
}

fn by_name(take rows: List<MarkedPiece>) -> List<MarkedPiece> {
  locale.sort_by(edit rows, it => it.piece.name)
  rows
}

// Returns the id of the first student after this one whose hand-in needs marking, wrapping round.
fn next_to_mark(rows: [MarkedPiece], student_id: Str) -> Text? {
  here = try rows.find_where(it => it.piece.student_id == student_id)
  others = rows[here + 1..] + rows[..here]
  others.first_where(it => it.needs_marking)?.piece.student_id
}
