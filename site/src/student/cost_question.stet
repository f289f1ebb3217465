// Asks a student to agree to what a first hand-in costs. A day may begin while the question is
// open, so the server checks the answer, and the question is asked again if the cost had gone up.
import calls { CallError }
import widgets/dialog
import /share/late_days { in_words }
import /share/refusals { costs_more_code }
import /src/my_work { Agreement, MyPiece }
import ../direction { sealed_off }
import ../server_clock

// Returns none if they decline.
pub fn ask(piece: MyPiece, preface: Str = "") -> Agreement? {
  has_agreed = await dialog.confirm(
    "Hand in {sealed_off(piece.title)}?",
    detail: "{preface}{cost_in_words(piece)} Afterward you can't reserve more days for it.",
    accept: "Yes, hand it in",
  )
  if not has_agreed { return none }
  Agreement { days: piece.days_begun, at: server_clock.now() }
}

// Asks with the true cost, if that's why the hand-in was refused. Any other refusal is passed on.
pub fn ask_again(course_id: Text, id: Text, refusal: CallError) -> Agreement? {
  if refusal.code != costs_more_code { fail refusal }
  piece = await Server.my_work.get(course_id, id)
  await ask(piece, preface: "The cost has gone up since you were asked. ")
}

pub fn cost_in_words(piece: MyPiece) -> Text {
  (used, reserved) = (piece.days_begun, piece.booking.reserved)
  spending = if used == 0 { "no late days" } else { in_words(used) }
  if reserved <= used { return "Handing in now uses {spending}." }
  "Handing in now uses {spending}, and you get {reserved - used} back."
}
