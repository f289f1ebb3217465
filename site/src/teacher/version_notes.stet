// Stet brings a mark's unsaved typing back after a reload, Back or a closed tab, but not the
// version that it was typed for. So a form that has any keeps a note of that, which lasts as long.
import page { StorageArea }
import storage

// Stet keeps the typing both for its tab and for the device.
const areas: [StorageArea] = [:session, :local]

// Each note's key starts with its piece's `prefix`. Versions count from 1, so 0 is for no work.
fn notes_under(prefix: Str) -> List<(Text, Int)> {
  areas.flat_map(
    area => Storage.keys(area)
      .filter(key => key.starts_with(prefix))
      .filter_map(key => (copy key, try Storage.get(area, key)?.to_int()))
  )
}

// The oldest version that any typing for this piece may be for, in a form that opens on `shown`.
pub fn oldest(prefix: Str, shown: Int?) -> Int? {
  noted = notes_under(prefix).map(((_, version)) => version).min() else return shown
  version = min(noted, shown else 0)
  if version == 0 { none } else { version }
}

// Keeps one form's note, for as long as it has typing.
pub helper keeper(prefix: Text, version: Int?, has_typing: Bool) {
  var own_key = "{prefix}{page.uuid()}"
  var earlier_keys = notes_under(prefix).map(((key, _)) => key)

  // Another tab can't tell this form's note from a closed one's, and may erase it.
  live other_tabs = storage.watch(prefix, on.outside_change: if has_typing { write() })

  task follow_typing {
    restart on version, has_typing

    if has_typing { write() } else if Storage.get(:session, @own_key) is not none { erase_all() }
  }

  fn write() { set(@own_key, "{version else 0}") }

  // These are the notes that were there when the form opened.
  pub fn erase_earlier() {
    for key in @earlier_keys { set(key, none) }
  }

  pub fn erase_all() {
    erase_earlier()
    set(@own_key, none)
  }
}

fn set(key: Str, value: Str?) {
  for area in areas { _ = Storage.set(area, key, value) }
}
