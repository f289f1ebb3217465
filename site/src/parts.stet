// Small views that several screens draw.
import avatar { Avatar }

pub view Person(name: Str, email: Str, is_removed: Bool = false) {
  <div class="person">
    <Avatar name={name}/>
    <div><b>{name}</b><small>{email}</small></div>
    if is_removed { <span class="badge">"Removed"</span> }
  </div>
}
