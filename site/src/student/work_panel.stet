// Writing a piece of work, handing it in, and revising it.
import drafts
import editing { Draft }
import icons { Icon }
import widgets/dialog
import /share/late_days { in_words }
import /src/my_work { MyPiece, WorkText }
import ../words

pub view WorkPanel(course_id: Text, id: Text, piece: MyPiece) {
  var is_revising = false

  <section class="card stack">
    <h2>"Your work"</h2>
    match piece.work {
      none => <HandInForm course_id={course_id} id={id} piece={piece}/>
      some(text) if @is_revising => <ReviseForm
        course_id={course_id}
        id={id}
        text={text}
        may_hand_in={piece.may_hand_in}
        on.close={@is_revising = false}
      />
      some(text) => <Receipt piece={piece} text={text} on.revise={@is_revising = true}/>
    }
  </section>
}

// The form stays after the deadline, so that a draft is still there if the teacher gives more time.
view HandInForm(course_id: Text, id: Text, piece: MyPiece) {
  var draft = Draft<WorkText>.blank()
  live cost = cost_in_words(piece.days_begun, piece.booking.reserved)

  <form
    edits={edit @draft}
    key={id}
    on.submit={
      detail = "{@cost} Afterward you can't reserve more days for it."
      if await dialog.confirm("Hand in {piece.title}?", detail: detail, accept: "Yes, hand it in") {
        await Server.my_work.hand_in(course_id, id, form)
      }
    }
  >
    <Editor text={edit @draft}/>
    <drafts.Autosave name="work {id}"/>
    if piece.may_hand_in {
      <footer>
        <p class="cost">{@cost}</p>
        <button class="primary"><Icon name={icons.send}/>"Hand in"</button>
      </footer>
    } else {
      <TooLate/>
    }
  </form>
}

view ReviseForm(course_id: Text, id: Text, text: WorkText, may_hand_in: Bool, on.close) {
  var draft = Draft.of(text)

  <form
    edits={edit @draft}
    key={id}
    on.submit={
      await Server.my_work.revise(course_id, id, form)
      on.close()
    }
  >
    <Editor text={edit @draft}/>
    <drafts.Autosave name="revision {id}"/>
    if not may_hand_in { <TooLate/> }
    <footer>
      if may_hand_in { <p class="cost">"This uses no more late days."</p> }
      <button
        type="button"
        on.click={
          form.reset()
          on.close()
        }
      >
        "Cancel"
      </button>
      if may_hand_in { <button class="primary">"Hand in this version"</button> }
    </footer>
  </form>
}

view TooLate() {
  <p class="alert danger">"Your deadline has passed. Ask your teacher if you need more time."</p>
}

view Editor(edit text: Draft<WorkText>) {
  <div>
    <textarea
      aria-label="Text to hand in"
      placeholder="Write or paste your work here."
      value={edit @text}
      required
    ></textarea>
    <small class="hint">{words.word_count(@text.text())}</small>
  </div>
}

view Receipt(piece: MyPiece, text: Str, on.revise) {
  standing = piece.standing
  at = standing.handed_in_at else return

  <p class="alert success" role="status">
    "Handed in {words.when(at)}"
    if standing.days == 0 { ", on time." } else { ", using {in_words(standing.days)}." }
    if standing.days_returned > 0 { " You got {in_words(standing.days_returned)} back." }
  </p>
  <p class="written">{text}</p>
  if piece.may_hand_in {
    <div class="row">
      <p class="cost">"You can revise this until {words.when(standing.deadline)}, at no cost."</p>
      <button on.click={on.revise()}><Icon name={icons.pencil}/>"Revise"</button>
    </div>
  }
}

fn cost_in_words(used: Int, reserved: Int) -> Text {
  spending = if used == 0 { "no late days" } else { in_words(used) }
  if reserved <= used { return "Handing in now uses {spending}." }
  "Handing in now uses {spending}, and you get {reserved - used} back."
}
