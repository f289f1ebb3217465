// What the page is told of a wallet. A student and their teacher get it from the same code, so they
// never see different figures.
import fields
import ./piece { Piece, Status }
import ./state { Assignment }
import ./wallet { Wallet }

// `days` are reserved while the piece is open, and spent after that.
pub data Standing {
  status: Status,
  deadline: Moment,
  days: Int,
  days_returned: Int,
  handed_in_at: Moment?,
  granted: Moment?,
}

pub Standing is fields.Fields

pub fn Standing.new(piece: Piece, class_due: Moment, now: Moment) -> Standing {
  claim result.days + result.days_returned == piece.reserved and result.days_returned >= 0

  Standing {
    status: piece.status(class_due, now),
    deadline: piece.deadline(class_due),
    days: piece.cost(),
    days_returned: piece.reserved - piece.cost(),
    handed_in_at: piece.hand_in?.at,
    granted: piece.granted,
  }
}

pub data Balance { left: Int, reserved: Int, spent: Int }

pub Balance is fields.Fields

pub fn Balance.new(
  wallet: Wallet,
  allowance: Int,
  assignments: [(Text, Assignment)],
  now: Moment,
) -> Balance {
  claim result.left == allowance - wallet.taken()
  claim result.left + result.reserved + result.spent == allowance

  reserved = assignments.sum(((id, assignment)) => {
    piece = wallet.piece(id)
    if piece.status(assignment.due, now) is :open { piece.reserved } else { 0 }
  })

  Balance { left: allowance - wallet.taken(), reserved, spent: wallet.taken() - reserved }
}
