// Lists the deadlines that a student can afford, and reserves the days for the one that they pick.
import calls
import icons { Icon }
import widgets/toasts
import /share/late_days { Days, in_words, max_days, pushed_back }
import /src/my_work { MyPiece }
import ../words

pub view DeadlinePicker(course_id: Text, id: Text, piece: MyPiece, days_left: Int) {
  live decision = calls.deciding_on(piece.booking)
  live reserved = piece.booking.reserved
  live limit = max(piece.limit else max_days, @reserved)
  live most = min(@limit, @reserved + days_left)
  var picked: Days? = none

  // A pick lapses if it's no longer on offer, as when its days were reserved on another screen.
  live chosen = if @picked is some(days) and piece.days_begun <= days <= @most {
    days
  } else {
    Days(@reserved)
  }

  fn save() {
    await Server.my_work.reserve(course_id, id, @decision.seen, @chosen)
    @picked = none
    toasts.show("Your deadline has moved.", kind: :success)
  }

  <section class="card stack">
    <h2>"Your deadline"</h2>
    <div class="choices" role="group" aria-label="Deadlines to choose from">
      for count in piece.days_begun..=@most {
        days = Days(count)
        <button class="plain choice" aria-pressed={days == @chosen} on.click={@picked = days}>
          <b>
            {words.when(pushed_back(piece.booking.free_until, days))}
            if days == @reserved { <Icon name={icons.circle_check}/> }
          </b>
          <small>
            if days == 0 { "On time" } else { {in_words(days)} }
          </small>
        </button>
      }
    </div>
    if @chosen != @reserved {
      <button class="primary" on.click={await save()}>{action_label(@reserved, @chosen)}</button>
      <small class="warning">
        "Until you press that, it's still due {words.when(piece.standing.deadline)}."
      </small>
    }
    <small class="muted">
      {advice(piece.limit, is_at_limit: @most == @limit, days_left: days_left)}
    </small>
  </section>
}

fn action_label(reserved: Int, chosen: Int) -> Text {
  if chosen < reserved { return "Give back {in_words(reserved - chosen)}" }
  if reserved == 0 { "Reserve {in_words(chosen)}" } else { "Reserve {chosen - reserved} more" }
}

fn advice(limit: Days?, is_at_limit: Bool, days_left: Int) -> Text {
  match limit {
    some(0) => "Late days can't be used on this assignment."
    some(most) if is_at_limit =>
      "This assignment allows at most {in_words(most)}. Any that you don't use come back."
    _ if days_left == 0 => "You have no more late days to reserve."
    else =>
      "It's safe to reserve more than you need. Any that you don't use come back when you hand in."
  }
}
