// The mark that's saved for a piece, and the form that changes it.
import router
import widgets/dialog
import /share/points { in_figures }
import /share/refusals { still_due }
import /src/marking { Entry, Paper, SavedMark }
import /src/progress { MarkedPiece }
import ../direction { sealed_off }
import ../layout { Field }
import ../parts { MarkStateLabel }
import ../words
import ./marked_version

data Typed { points: Text = "", comment: Text = "" }

fn as_typed(mark: SavedMark?) -> Typed {
  entry = mark?.entry else return Typed {}
  Typed { points: in_figures(entry.points), comment: entry.comment }
}

type Afterward = stay | move_on

pub view MarkPanel(course_id: Text, row: MarkedPiece, paper: Paper, on.move_on) {
  // This isn't a Draft, which would merge another screen's mark into what has been typed.
  var typed = as_typed(paper.basis.mark)
  var untouched = as_typed(paper.basis.mark)
  live has_typing = @typed != @untouched
  live leaving = router.hold_before_leaving(@has_typing, "Leave without saving your mark?")
  live saver = marked_version.saver(course_id, row.piece, paper.basis, @has_typing)
  live piece = row.piece

  fn save(entry: Entry, afterward: Afterward = :stay) {
    sent = @typed
    await @saver.save(entry)
    @untouched = sent
    if afterward is :move_on { await on.move_on() }
  }

  fn clear(saved: SavedMark) {
    if await dialog.confirm(
      "Clear {sealed_off(@piece.name)}'s mark of {in_figures(saved.entry.points)}?",
      detail: "Its comment goes too, and any mark that was returned for this piece is taken back at once.",
      accept: "Clear it",
      is_destructive: true,
    ) {
      await @saver.clear(saved)
      (@typed, @untouched) = (Typed {}, Typed {})
    }
  }

  fn discard() {
    @typed = @untouched
    @saver.forget_typing()
    @leaving.go_on()
  }

  <section class="card stack">
    <div class="row"><h2>"Your mark"</h2><MarkStateLabel state={row.state}/></div>
    <WhatsSaved paper={paper} out_of={@piece.out_of}/>
    <form key={@piece.student_id} on.submit={await save(form)}>
      <Field
        label="Mark"
        hint="From 0 to {@piece.out_of}, with up to two decimal places."
        inputmode="decimal"
        name="points"
        value={edit @typed.points}
        required
      />
      <label>
        "Comment" <textarea class="tall" name="comment" value={edit @typed.comment}></textarea>
      </label>
      if @piece.standing.status is :open {
        <p class="alert">{still_due}</p>
      }
      <footer>
        if paper.basis.mark is some(saved) {
          <button type="button" class="ghost" on.click={await clear(saved)}>"Clear mark"</button>
        }
        if @piece.standing.status is not :open {
          <button>"Save"</button>
          <button class="primary" name="afterward" value="move_on">"Save and next"</button>
        }
      </footer>
    </form>
  </section>
  if @leaving.is_held {
    <dialog.AlertDialog aria-label="Unsaved mark" class="stack" on.close={@leaving.cancel()}>
      <h2>"Leave without saving?"</h2>
      <p>"What you've typed for {sealed_off(@piece.name)} hasn't been saved."</p>
      <div class="row">
        <button class="end" autofocus on.click={@leaving.cancel()}>"Stay here"</button>
        <button class="danger" on.click={discard()}>"Discard it"</button>
      </div>
    </dialog.AlertDialog>
  }
}

view WhatsSaved(paper: Paper, out_of: Int) {
  SavedMark { entry, version } = paper.basis.mark else return

  <div class="saved">
    <p>
      <b>"Saved: {words.score(entry.points, out_of)}"</b>
      if version != paper.basis.version { ", marked before the latest hand-in" }
    </p>
    if not entry.comment.is_blank() { <p class="written">{entry.comment}</p> }
    if paper.returned is some(returned) {
      <p class="muted">
        "Last returned: {words.score(returned.points, out_of)}"
        if returned.is_outdated { ", marked before the latest hand-in" }
      </p>
    }
  </div>
}
