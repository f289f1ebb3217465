// A student's view of one course: their wallet, and their own deadline for each assignment.
import /src/my_courses
import /src/piece { Status }
import ../coins { WalletCard }
import ../direction { sealed_off }
import ../layout { Shell }
import ../words
import ./piece_row { PieceRow }

table heading(status: Status) -> Str {
  :open      => "To do"
  :handed_in => "Handed in"
  :missed    => "Missed"
}

view CourseScreen(course_id: Text) at "/courses/{course_id}" in Shell {
  live course = await Server.my_courses.get(course_id)

  <title>{@course.name}</title>
  <main class="flow">
    <hgroup>
      <h1>{@course.name}</h1><p>"{sealed_off(@course.term)} · {sealed_off(@course.teacher)}"</p>
    </hgroup>
    <div class="with-sidebar">
      <aside class="stack">
        <WalletCard balance={@course.balance}/>
        if @course.total is some(total) {
          <dl class="stats total">
            <div><dt>"Your total"</dt><dd>{words.score(total.points, total.out_of)}</dd></div>
          </dl>
        }
        <HowItWorks/>
      </aside>
      <div class="stack">
        if @course.pieces.is_empty() {
          <p class="empty">"{sealed_off(@course.teacher)} hasn't posted anything yet."</p>
        }
        for status in Status.all key status {
          pieces = @course.pieces.filter(it => it.standing.status == status)
          if pieces.is_empty() { continue }
          <section class="assignments">
            <h2>{heading(status)}</h2>
            for piece in pieces { <PieceRow course_id={course_id} piece={piece}/> }
          </section>
        }
      </div>
    </div>
  </main>
}

view HowItWorks() {
  <details class="how-it-works">
    <summary>"How late days work"</summary>
    <ol>
      <li>"Reserve days before your deadline. Each one pushes it back by 24 hours."</li>
      <li>"Hand in when you're ready. Any part of a day late uses a whole day."</li>
      <li>"The days that you didn't need come straight back. If you never hand in, none do."</li>
    </ol>
  </details>
}
