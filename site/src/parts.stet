// Small views that several screens draw.
import avatar { Avatar }
import locale

pub view Person(name: Str, email: Str, is_removed: Bool = false) {
  <div class="person">
    <Avatar name={name}/>
    <div><b>{name}</b><small>{email}</small></div>
    if is_removed { <span class="badge">"Removed"</span> }
  </div>
}

// A leaf from a calendar. The same date is always written out beside it.
pub view DateTile(at: Moment) {
  date = locale.local_date(at) else return

  <div class="date-tile" aria-hidden="true">
    <small>{locale.month_name(date.month, short: true)}</small>
    <b>"{date.day}"</b>
  </div>
}
