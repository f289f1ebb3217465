// Where a teacher reads what has been handed in, one student after another.
import icons { Icon }
import locale
import /src/marking
import /src/progress { StudentPiece }
import ../layout { Shell }
import ../parts { BackLink, DaysBadges }
import ../words

view ReadingScreen(
  course_id: Text,
  id: Text,
  student_id: Text,
) at "/teaching/{course_id}/assignments/{id}/work/{student_id}" in Shell {
  live paper = await Server.marking.get(course_id, id, student_id)
  live work = @paper.text else ""
  live report = await Server.progress.report(course_id, id)
  live pile = handed_in_by_name(@report.pieces.map(it => it.piece))

  position = @pile.find_where(it => it.student_id == student_id) else return
  piece = @pile[position]

  <title>"{piece.name}: {piece.title}"</title>
  <main class="flow narrow">
    <hgroup>
      <BackLink href="/teaching/{course_id}/assignments/{id}">{piece.title}</BackLink>
      <h1>{piece.name}</h1>
      <p>{piece.email}</p>
      <p>
        if piece.standing.handed_in_at is some(at) { "Handed in {words.when(at)} · " }
        "{words.word_count(@work)} "
        <DaysBadges standing={piece.standing}/>
      </p>
    </hgroup>
    <article class="card written">{@work}</article>
    <nav class="row" aria-label="Other students' work">
      if @pile.get(position - 1) is some(previous) {
        <a class="button" href="/teaching/{course_id}/assignments/{id}/work/{previous.student_id}">
          <Icon name={icons.chevron_left}/>"Previous"
        </a>
      }
      <span class="muted">"{position + 1} of {@pile.size}"</span>
      if @pile.get(position + 1) is some(next) {
        <a class="button end" href="/teaching/{course_id}/assignments/{id}/work/{next.student_id}">
          "Next"<Icon name={icons.chevron_right}/>
        </a>
      }
    </nav>
  </main>
}

fn handed_in_by_name(pieces: [StudentPiece]) -> List<StudentPiece> {
  var pile = pieces.filter(it => it.standing.status is :handed_in)
  locale.sort_by(edit pile, it => it.name)
  pile
}
