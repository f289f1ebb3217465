// The mark that's saved for a piece, and the form that changes it.
import calls { Seen }
import widgets/dialog
import /share/points { in_figures }
import /src/marking { Basis, Entry, Paper, SavedMark }
import /src/progress { MarkedPiece, StudentPiece }
import ../layout { Field }
import ../parts { MarkStateLabel }
import ../words

pub view MarkPanel(course_id: Text, row: MarkedPiece, paper: Paper) {
  // The screen follows changes that the teacher may not notice. So this only catches up with it at
  // their own change, or once a refusal has told them what happened.
  var opened = paper.basis

  // These aren't a Draft, which would merge another screen's mark into what has been typed.
  var points = paper.basis.mark.map(it => in_figures(it.entry.points)) else ""
  var comment: Text = paper.basis.mark?.entry.comment else ""
  live piece = row.piece

  fn save(entry: Entry) {
    // Just after a refusal, the new text may not have been drawn yet.
    seen = if (paper.basis.version else 0) < (@opened.version else 0) { paper.basis } else { @opened }
    @opened = await Server.marking.save(course_id, @piece.assignment_id, @piece.student_id, Seen.of(seen), entry) catch refusal {
      if refusal.code == "changed_elsewhere" {
        @opened = (await Server.marking.get(course_id, @piece.assignment_id, @piece.student_id)).basis
      }

      fail refusal
    }
  }

  fn clear(saved: SavedMark) {
    if await dialog.confirm(
      "Clear {@piece.name}'s mark?",
      detail: "Its comment goes too, and any mark that was returned for this piece is taken back at once.",
      accept: "Clear it",
      is_destructive: true,
    ) {
      await Server.marking.clear(course_id, @piece.assignment_id, @piece.student_id, Seen.of(saved))
      @opened.mark = none
      (@points, @comment) = ("", "")
    }
  }

  <section class="card stack">
    <div class="row"><h2>"Your mark"</h2><MarkStateLabel state={row.state}/></div>
    <WhatsSaved row={row} paper={paper}/>
    <form key={@piece.student_id} on.submit={await save(form)}>
      <Field
        label="Mark"
        hint="From 0 to {@piece.out_of}, with up to two decimal places."
        inputmode="decimal"
        name="points"
        value={edit @points}
        required
      />
      <label>"Comment" <textarea class="tall" name="comment" value={edit @comment}></textarea></label>
      if @piece.standing.status is :open {
        <p class="alert">"This is still due, so it can't be marked yet."</p>
      }
      <footer>
        if paper.basis.mark is some(saved) {
          <button type="button" class="ghost" on.click={await clear(saved)}>"Clear mark"</button>
        }
        if @piece.standing.status is not :open { <button>"Save"</button> }
      </footer>
    </form>
  </section>
}

view WhatsSaved(row: MarkedPiece, paper: Paper) {
  entry = paper.basis.mark?.entry else return

  <div class="saved">
    <p>
      <b>"Saved: {words.score(entry.points, row.piece.out_of)}"</b>
      if row.state is :outdated { ", before the latest hand-in" }
      if paper.returned is some(returned) {
        " · Returned: {words.score(returned, row.piece.out_of)}"
      }
    </p>
    if not entry.comment.is_blank() { <p class="written">{entry.comment}</p> }
  </div>
}
