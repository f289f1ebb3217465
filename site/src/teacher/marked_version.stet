// A mark that was typed for one version of the work is never saved for another, unless the teacher
// has been told that the work changed. What tells her is the server's refusal of a save that names
// an older version. So each save names the oldest version that her typing may be for.
//
// A version is none while there's no work.
import calls { CallError, Seen }
import page { StorageArea }
import storage
import /share/refusals { work_changed }
import /src/marking { Basis, Entry, SavedMark }
import /src/progress { StudentPiece }

// Saves and clears the mark for one form. `shown` is what's drawn, and follows changes that the
// teacher may not notice. So the vars only catch up at her own change, or when she's told of one.
pub helper saver(course_id: Text, piece: StudentPiece, shown: Basis, has_typing: Bool) {
  // The typing that these are about may come back into this form, or be copied here.
  var earlier_notes = notes_on(piece)
  var own_note_key = "{key_prefix(piece)}{page.uuid()}"

  var typed_for = oldest(shown.version, @earlier_notes)
  var known_mark = shown.mark

  pub fn save(entry: Entry) {
    // allow(unchecked-edit): no refresh changes the vars, and the server refuses an older version.
    seen = Seen.of(basis_to_name())
    (id, student_id) = (piece.assignment_id, piece.student_id)
    saved = await Server.marking.save(course_id, id, student_id, seen, entry) catch refusal {
      if refusal.code != "changed_elsewhere" { fail refusal }
      fail await tell_of_change(refusal, seen.value)
    }

    catch_up(saved)
    erase_earlier_notes()
  }

  pub fn clear(mark: SavedMark) {
    // allow(unchecked-edit): this is the mark that the teacher was asked about.
    await Server.marking.clear(course_id, piece.assignment_id, piece.student_id, Seen.of(mark))
    @known_mark = none
  }

  // Call this if the form's typing is dropped just as the form goes.
  pub fn forget_typing() {
    erase_earlier_notes()
    store(@own_note_key, none)
  }

  // Just after a refusal, the version that she was told of may not have been drawn yet.
  fn basis_to_name() -> Basis {
    if is_older(shown.version, @typed_for) { return shown }
    Basis { version: @typed_for, mark: @known_mark }
  }

  // Catches up, so that her next save is accepted, and returns what to tell her. The refusal may
  // have been about the mark, with a revision coming just after it.
  fn tell_of_change(refusal: CallError, named: Basis) -> CallError {
    catch_up((await Server.marking.get(course_id, piece.assignment_id, piece.student_id)).basis)
    if @typed_for == named.version { return refusal }
    erase_earlier_notes()
    CallError { ..refusal, message: work_changed }
  }

  fn catch_up(basis: Basis) { (@typed_for, @known_mark) = (basis.version, basis.mark) }

  task keep_own_note {
    restart on @typed_for, has_typing

    if has_typing {
      write_own_note()
    } else if Storage.get(:session, @own_note_key) is not none {
      forget_typing()
    }
  }

  // Another tab can't tell this form's note from a closed one's, and may erase it.
  live other_tabs =
    storage.watch(key_prefix(piece), on.outside_change: if has_typing { write_own_note() })

  fn write_own_note() { store(@own_note_key, as_stored(@typed_for)) }

  fn erase_earlier_notes() {
    for note in @earlier_notes { store(note.key, none) }
  }
}

// No work is older than any version.
fn is_older(version: Int?, other: Int?) -> Bool {
  other_number = other else return false
  number = version else return true
  number < other_number
}

fn oldest(shown: Int?, notes: [Note]) -> Int? {
  var version = shown
  for note in notes {
    if is_older(note.version, version) { version = note.version }
  }

  version
}

// ## Notes
// Stet brings unsaved typing back after a reload, Back or a closed tab, but not the version that it
// was typed for. So a form that has any keeps a note of that, which lasts as long. Browsers have
// notes from earlier releases, so their keys and their text can't change.

data Note { key: Text, version: Int? }

// Stet keeps the typing both for its tab and for the device.
const areas: [StorageArea] = [:session, :local]

const stored_for_no_work = "0"

fn key_prefix(piece: StudentPiece) -> Text { "typed for/{piece.assignment_id}/{piece.student_id}/" }

fn notes_on(piece: StudentPiece) -> List<Note> {
  prefix = key_prefix(piece)
  areas.flat_map(
    area => Storage.keys(area)
      .filter(key => key.starts_with(prefix))
      .filter_map(key => read_note(area, key))
  )
}

fn read_note(area: StorageArea, key: Str) -> Note? {
  text = try Storage.get(area, key)
  if text == stored_for_no_work { return Note { key, version: none } }
  Note { key, version: try text.to_int() }
}

fn as_stored(version: Int?) -> Text {
  if version is some(number) { "{number}" } else { stored_for_no_work }
}

// With none, this erases the note.
fn store(key: Str, text: Str?) {
  for area in areas { _ = Storage.set(area, key, text) }
}
