import ./piece { HandIn }

const due = Moment.from_seconds(1_800_000_000)

test "days are reserved until their piece is handed in or its own deadline has passed" {
  var wallet = Wallet {}
  wallet.pieces["ode"] = Piece { reserved: 8, hand_in: HandIn { at: due + 1h, days_used: 1 } }
  wallet.pieces["haiku"] = Piece { reserved: 2 }
  wallet.pieces["epic"] = Piece { reserved: 4, granted: due + 10h }
  assignment = Assignment { title: "Poem", instructions: "", due, limit: none }
  assignments = ["ode", "haiku", "epic", "untouched"].map(id => (Text(id), assignment))

  (late, reserved, spent) = each((48h, 6, 1), (48h + 1ms, 4, 3), (106h, 4, 3), (106h + 1ms, 0, 7))
  expect Balance(wallet, 10, assignments, due + late) == Balance { left: 3, reserved, spent }
}

test "a course with no assignments has a full wallet" {
  expect Balance(Wallet {}, 5, [], due) == Balance { left: 5, reserved: 0, spent: 0 }
}
