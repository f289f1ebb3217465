// Gives 0 to those who have missed an assignment, once the teacher has agreed to who they are.
import calls { Seen }
import locale
import widgets/dialog
import widgets/toasts
import /src/zeros { Recipient }
import ../direction { sealed_off }

const left_out = "Anyone who has a saved mark or still has time to hand in is left out."

pub view ZerosButton(course_id: Text, id: Text) {
  // The class carries on while the question is open, so it's asked again if the students change.
  fn give_zeros() {
    loop {
      recipients = await Server.zeros.recipients(course_id, id)
      if recipients.is_empty() {
        toasts.show("There's nobody to give 0 to.")
        return
      }

      if not await ask(recipients) { return }

      // allow(unchecked-edit): these are the students that the question named.
      await Server.zeros.give(course_id, id, Seen.of(recipients.map(it => it.id))) catch refusal {
        if refusal.code == "changed_elsewhere" { continue }
        fail refusal
      }

      students = recipients.size.with_noun("student has", "students have")
      toasts.show("{students} been given 0.", kind: :success)
      return
    }
  }

  <button on.click={await give_zeros()}>"Give 0 for no work"</button>
}

fn ask(recipients: List<Recipient>) -> Bool {
  var names = recipients.map(it => it.name)
  locale.sort_by(edit names, name => name)
  await dialog.confirm(
    "Give 0 to {names.size.with_noun("student", "students")}?",
    detail: "{locale.list(names.map(name => sealed_off(name)))} will see a 0 at once. {left_out} No mail is sent.",
    accept: "Give 0",
    decline: "Not yet",
  )
}
