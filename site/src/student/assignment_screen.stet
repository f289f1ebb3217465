// Where a student reads an assignment, chooses their deadline, and hands in.
import /src/my_courses
import /src/my_work { MyPiece }
import ../coins { WalletCard }
import ../layout { Shell }
import ../parts { BackLink, MovedNotice, ReturnedMark, TimeLeft }
import ../words
import ./deadline_picker { DeadlinePicker }
import ./work_panel { WorkPanel }

view AssignmentScreen(course_id: Text, id: Text) at "/courses/{course_id}/{id}" in Shell {
  live course = await Server.my_courses.get(course_id)
  live piece = await Server.my_work.get(course_id, id)

  <title>{@piece.title}</title>
  <main class="flow">
    <hgroup>
      <BackLink href="/courses/{course_id}">{@course.name}</BackLink>
      <h1>{@piece.title}</h1>
      <DueLine piece={@piece}/>
      <p>"Out of {@piece.out_of}"</p>
      <MovedNotice standing={@piece.standing} moved_from={@piece.moved_from}/>
    </hgroup>
    <div class="with-sidebar">
      <aside class="stack">
        <WalletCard balance={@course.balance}/>
        if @piece.standing.status is :open {
          <DeadlinePicker
            course_id={course_id}
            id={id}
            piece={@piece}
            days_left={@course.balance.left}
          />
        }
      </aside>
      <div class="stack">
        if @piece.score is some(score) {
          <section class="card stack">
            <h2>"Your mark"</h2>
            <ReturnedMark score={score}/>
            if @piece.comment is some(comment) and not comment.is_blank() {
              <p class="written comment">{comment}</p>
            }
          </section>
        }
        if not @piece.instructions.is_blank() {
          <section class="card stack">
            <h2>"Instructions"</h2><p class="written">{@piece.instructions}</p>
          </section>
        }
        <WorkPanel course_id={course_id} id={id} piece={@piece}/>
      </div>
    </div>
  </main>
}

view DueLine(piece: MyPiece) {
  deadline = piece.standing.deadline

  <p class="due-line">
    if deadline != piece.class_due {
      "Due for the class {words.when(piece.class_due)}, and for you "
    } else {
      "Due "
    }
    <b>{words.when(deadline)}</b>
    if piece.standing.status is :open { " · " <TimeLeft until={deadline}/> }
  </p>
}
