// Signing out erases a student's drafts, or a classmate could read them in this browser's storage.
// `erase_unsent_at_sign_out` won't do, since it also erases them unasked when a session expires.
import calls
import drafts
import widgets/dialog

var has_agreed = false

pub fn sign_out() {
  if not drafts.all.is_empty() {
    @has_agreed = await dialog.confirm(
      "Erase your drafts?",
      detail: "You have writing here that you haven't handed in. Signing out erases it, so that nobody else at this browser can read it.",
      accept: "Erase and sign out",
      decline: "Stay signed in",
      is_destructive: true,
    )
    if not @has_agreed { return }
    erase_drafts()
  }

  Server.sign_out("/")
}

// A sign-out waits for a hand-in that's on its way, and a refusal stores its draft again.
task erase_again {
  await calls.at_sign_out(() => if @has_agreed { erase_drafts() })
}

fn erase_drafts() {
  for draft in copy drafts.all { drafts.discard(draft) }

  // `discard` skips a draft that's being sent.
  for key in Storage.keys(:unsent) { _ = Storage.set(:unsent, key, none) }
}
