// Returns an assignment's marks, once the teacher has agreed to what that will do.
import calls { Seen }
import icons { Icon }
import widgets/dialog
import widgets/toasts
import /src/returning { Figures }
import ../words

pub view ReturnButton(course_id: Text, id: Text) {
  var nothing_to_return: Figures? = none

  // The class carries on while the question is open, so it's asked again if its figures change.
  fn return_marks() {
    loop {
      figures = await Server.returning.figures(course_id, id)
      if figures.going_back == 0 {
        @nothing_to_return = figures
        return
      }

      if not await ask(figures) { return }

      // allow(unchecked-edit): these are the figures that the question gave.
      await Server.returning.give_back(course_id, id, Seen.of(figures)) catch refusal {
        if refusal.code == "changed_elsewhere" { continue }
        fail refusal
      }

      marks = figures.going_back.with_noun("mark has", "marks have")
      toasts.show("{marks} been returned.", kind: :success)
      return
    }
  }

  <button class="primary" on.click={await return_marks()}>
    <Icon name={icons.send}/>"Return marks"
  </button>
  if @nothing_to_return is some(figures) {
    <dialog.Dialog
      aria-label="Nothing to return"
      class="stack"
      on.close={@nothing_to_return = none}
    >
      <h2>"There's nothing to return"</h2>
      <p>{describe(figures)}</p>
      <div class="row">
        <button class="end" on.click={@nothing_to_return = none}>"Close"</button>
      </div>
    </dialog.Dialog>
  }
}

fn ask(figures: Figures) -> Bool {
  await dialog.confirm(
    "Return {figures.going_back.with_noun("mark", "marks")}?",
    detail: "{describe(figures)} No mail is sent.",
    accept: "Return now",
    decline: "Not yet",
  )
}

fn describe(figures: Figures) -> Text {
  going = figures.going_back.with_noun("mark goes", "marks go")
  held = figures.held_back.with_noun("is", "are")
  why = if figures.held_back > 0 { " for a deadline that hasn't passed" } else { "" }
  to_mark = figures.to_mark.with_noun("hand-in needs", "hand-ins need")
  writing = figures.still_writing.with_noun("student", "students")
  until = figures.last_deadline.map(last => ", the last until {words.when(last)}") else ""
  "{going} back, and {held} held back{why}. {to_mark} marking. {writing} can still hand in or revise{until}."
}
