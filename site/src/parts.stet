// Small views that several screens draw.
import avatar { Avatar }
import icons { Icon }
import locale
import widgets/relative_time { RelativeTime }
import /src/mark { MarkState, Score }
import /src/standing { Standing }
import ./direction { sealed_off }
import ./words

pub view Person(name: Str, email: Str, is_removed: Bool = false) {
  <div class="person">
    <Avatar name={name}/>
    <div class="two-lines"><b>{sealed_off(name)}</b><small>{email}</small></div>
    if is_removed { <span class="badge">"Removed"</span> }
  </div>
}

// A leaf from a calendar. The same date is always written out beside it.
pub view DateTile(at: Moment) {
  date = locale.local_date(at) else return

  <div class="date-tile" aria-hidden="true">
    <small>{locale.month_name(date.month, short: true)}</small>
    <b>"{date.day}"</b>
  </div>
}

// RelativeTime would call 47 hours "1 day", so the second day is given in hours.
pub view TimeLeft(until: Moment) {
  var now = Clock.now()
  live left = until - @now

  // This looks just after each whole hour that's left, and each minute in case the device sleeps.
  task follow_clock {
    restart on until

    loop {
      @now = Clock.now()
      await sleep(min(1m, Duration.from_ms(@left.ms().floor_mod(1h.ms()) + 1)))
    }
  }

  if 24h <= @left < 48h {
    <time datetime="{until}" title={locale.date_time(until)}>
      "in {@left.ms() / 1h.ms()} hours"
    </time>
  } else {
    <RelativeTime at={until}/>
  }
}

pub view Deadline(standing: Standing) {
  if standing.status is :open {
    <div class="two-lines">
      <b>{words.when(standing.deadline)}</b><small><TimeLeft until={standing.deadline}/></small>
    </div>
  } else {
    <span class="muted">{words.when(standing.deadline)}</span>
  }
}

// Tells a student that a piece which is still due has been brought forward.
pub view MovedNotice(standing: Standing, moved_from: Moment?) {
  if standing.status is :open and moved_from is some(latest) {
    <p class="warning">"The class's deadline was moved earlier, from {words.when(latest)}"</p>
  }
}

// Says what has become of the late days that were reserved for a piece.
pub view DaysBadges(standing: Standing) {
  days = standing.days.with_noun("day", "days")

  <span class="badges">
    if standing.granted is not none { <span class="badge primary">"Given more time"</span> }
    if standing.days == 0 {
      if standing.status is :handed_in { <span class="badge">"On time"</span> }
    } else if standing.status is :open {
      <span class="badge warning">"{days} reserved"</span>
    } else {
      <span class="badge">"{days} spent"</span>
    }
    if standing.days_returned > 0 {
      <span class="badge success">"{standing.days_returned} came back"</span>
    }
  </span>
}

pub view MarkStateLabel(state: MarkState) {
  <span
    class="mark-state"
    class.muted={state is :not_marked}
    class.warning={state is :outdated}
    class.success={state is :returned}
  >
    {words.mark_state(state)}
  </span>
}

pub view ReturnedMark(score: Score) {
  <div class="score">
    <b>{words.score(score.points, score.out_of)}</b>
    if score.is_outdated {
      <small class="warning">"Marked before your latest hand-in"</small>
    }
  </div>
}

pub view BackLink(children: view(), ...a) {
  <a class="back" ...><Icon name={icons.arrow_left}/>children()</a>
}
