// Writing a piece of work, handing it in, and revising it.
import drafts
import editing { Draft }
import icons { Icon }
import widgets/dialog
import /share/late_days { in_words }
import /share/refusals { deadline_passed }
import /src/my_work { MyPiece, WorkText }
import ../server_clock
import ../words
import ./cost_question { cost_in_words }

pub view WorkPanel(course_id: Text, id: Text, piece: MyPiece) {
  var is_revising = false

  <section class="card stack">
    <h2>"Your work"</h2>
    match piece.work {
      none => <HandInForm course_id={course_id} id={id} piece={piece}/>
      some(text) if @is_revising => <ReviseForm
        course_id={course_id}
        id={id}
        text={text}
        may_hand_in={piece.may_hand_in}
        on.close={@is_revising = false}
      />
      some(text) => <Receipt piece={piece} text={text} on.revise={@is_revising = true}/>
    }
  </section>
}

// The form stays after the deadline, so that a draft is still there if the teacher gives more time.
view HandInForm(course_id: Text, id: Text, piece: MyPiece) {
  var draft = Draft<WorkText>.blank()

  // This is done ahead, so that a hand-in waits for nothing. It's done again as each day begins, in
  // case the device's clock has been put back.
  task set_clock {
    restart on piece.days_begun

    await server_clock.set()
  }

  <form
    edits={edit @draft}
    key={id}
    on.submit={
      // The call has to be made here, with `form` itself. If a function sent the text, a reload
      // after a lost reply couldn't tell that the draft had been handed in.
      var answer = await cost_question.ask(piece)
      while answer.take() is some(agreed) {
        await Server.my_work.hand_in(course_id, id, form, agreed: agreed) catch refusal {
          answer = await cost_question.ask_again(course_id, id, refusal)
        }
      }
    }
  >
    <Editor text={edit @draft}/>
    <drafts.Autosave name="work {id}"/>
    if piece.may_hand_in {
      <footer>
        <p class="cost">{cost_in_words(piece)}</p>
        <button class="primary"><Icon name={icons.send}/>"Hand in"</button>
      </footer>
    } else {
      <TooLate/>
    }
  </form>
}

view ReviseForm(course_id: Text, id: Text, text: WorkText, may_hand_in: Bool, on.close) {
  var draft = Draft.of(text)

  <form
    edits={edit @draft}
    key={id}
    on.submit={
      await Server.my_work.revise(course_id, id, form)
      on.close()
    }
  >
    <Editor text={edit @draft}/>
    <drafts.Autosave name="revision {id}"/>
    if not may_hand_in { <TooLate/> }
    <footer>
      if may_hand_in { <p class="cost">"This uses no more late days."</p> }
      <button
        type="button"
        on.click={
          if @draft.text() == text or await may_erase() {
            form.reset()
            on.close()
          }
        }
      >
        "Cancel"
      </button>
      if may_hand_in { <button class="primary">"Hand in this version"</button> }
    </footer>
  </form>
}

fn may_erase() -> Bool {
  await dialog.confirm(
    "Erase your changes?",
    detail: "They haven't been handed in, and you can't get them back. The version that you handed in stays as it is.",
    accept: "Erase them",
    decline: "Keep them",
    is_destructive: true,
  )
}

view TooLate() {
  <p class="alert danger">{deadline_passed}</p>
}

view Editor(edit text: Draft<WorkText>) {
  <div>
    <textarea
      aria-label="Text to hand in"
      placeholder="Write or paste your work here."
      value={edit @text}
      required
    ></textarea>
    <small class="hint">{words.word_count(@text.text())}</small>
  </div>
}

view Receipt(piece: MyPiece, text: Str, on.revise) {
  standing = piece.standing
  at = standing.handed_in_at else return

  <p class="alert success" role="status">
    "Handed in {words.when(at)}"
    if standing.days == 0 { ", on time." } else { ", using {in_words(standing.days)}." }
    if standing.days_returned > 0 { " You got {in_words(standing.days_returned)} back." }
  </p>
  <p class="written">{text}</p>
  if piece.may_hand_in {
    <div class="row">
      <p class="cost">"You can revise this until {words.when(standing.deadline)}, at no cost."</p>
      <button on.click={on.revise()}><Icon name={icons.pencil}/>"Revise"</button>
    </div>
  }
}
