// What the page is told of a wallet. A student and their teacher get it from the same code, so they
// never see different figures.
import fields
import ./piece { Piece, Status }
import ./state { Assignment }
import ./wallet { Wallet }

// `days` are reserved while the piece is open, and spent after that.
pub data Standing {
  status: Status,
  deadline: Moment,
  days: Int,
  days_returned: Int,
  handed_in_at: Moment?,
  granted: Moment?,
  version: Int?,
}

pub Standing is fields.Fields

pub fn Standing.new(piece: Piece, class_due: Moment, now: Moment) -> Standing {
  claim result.days == (piece.hand_in?.days_used else piece.reserved)
  claim result.days + result.days_returned == piece.reserved and result.days_returned >= 0
  spec usual = max(class_due, piece.granted else class_due) + 24h * piece.cost()
  claim result.deadline == max(usual, piece.hand_in?.kept_until else usual)
  claim result.handed_in_at == piece.hand_in?.at and result.granted == piece.granted
  claim match result.status {
    :handed_in => piece.hand_in is not none
    :open => piece.hand_in is none and now <= result.deadline
    :missed => piece.hand_in is none and now > result.deadline
  }

  Standing {
    status: piece.status(class_due, now),
    deadline: piece.deadline(class_due),
    days: piece.cost(),
    days_returned: piece.reserved - piece.cost(),
    handed_in_at: piece.hand_in?.at,
    granted: piece.granted,
    version: piece.version(),
  }
}

// Nothing calls this, and it's only here for its claim: while a piece and the class's deadline stay
// as they are, a hand-in is accepted until just the deadline that was shown.
pub fn shown_deadline_is_kept(
  take wallet: Wallet,
  id: Str,
  class_due: Moment,
  shown_at: Moment,
  now: Moment,
) -> Bool fails nothing {
  claim result

  deadline = Standing(wallet.piece(id), class_due, shown_at).deadline
  wallet.hand_in(id, class_due, now) catch _ { return now > deadline }
  now <= deadline
}

pub data Balance { left: Int, reserved: Int, spent: Int }

pub Balance is fields.Fields

pub fn Balance.new(
  wallet: Wallet,
  allowance: Int,
  assignments: [(Text, Assignment)],
  now: Moment,
) -> Balance {
  claim result.left == allowance - wallet.taken()
  claim result.left + result.reserved + result.spent == allowance

  // Days count as reserved until their piece is handed in, or they've all gone by.
  claim result.reserved == assignments.sum(((id, assignment)) => {
    Piece { reserved: days, granted, hand_in } = wallet.piece(id)
    deadline = max(assignment.due, granted else assignment.due) + 24h * days
    if hand_in is none and now <= deadline { days } else { 0 }
  })

  reserved = assignments.sum(((id, assignment)) => {
    piece = wallet.piece(id)
    if piece.status(assignment.due, now) is :open { piece.reserved } else { 0 }
  })

  Balance { left: allowance - wallet.taken(), reserved, spent: wallet.taken() - reserved }
}
