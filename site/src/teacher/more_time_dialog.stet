// Gives one student a later deadline, which costs them no late days.
import editing { Draft }
import widgets/dialog
import /src/assignments { MoreTime }
import /src/progress { StudentPiece }
import ../direction { sealed_off }
import ../layout { Field }

pub view MoreTimeDialog(course_id: Text, piece: StudentPiece, on.close) {
  var draft = Draft.of(MoreTime { due: piece.standing.granted })

  <dialog.Dialog aria-label="Give more time" on.close={on.close()}>
    <form
      edits={edit @draft}
      key={piece.student_id}
      on.submit={
        await Server.assignments.give_time(course_id, piece.assignment_id, piece.student_id, form)
        on.close()
      }
    >
      <h2>"More time for {sealed_off(piece.name)}"</h2>
      <p class="muted">
        if piece.standing.status is :handed_in {
          "They'll get back any late days that they spent on this, and can revise it until at least then."
        } else {
          "This takes nothing from their wallet. Any late days that they reserved for it count from the new deadline."
        }
      </p>
      <Field
        label="New deadline"
        hint="Leave this blank to use the class's deadline."
        type="datetime-local"
        value={edit @draft.due}
      />
      <footer>
        <button type="button" on.click={on.close()}>"Cancel"</button>
        <button class="primary">"Save deadline"</button>
      </footer>
    </form>
  </dialog.Dialog>
}
