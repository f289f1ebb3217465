const due = Moment.from_seconds(1_800_000_000)
const terms = Terms { due, limit: 4, allowance: 5 }

fn wallet_with(essay_days: Days) -> Wallet {
  var wallet = Wallet {}
  wallet.reserve("essay", essay_days, terms, due - 1h)
  wallet
}

test "any part of a day uses a whole one, and the rest come back" {
  (late, used) = each((-30h, 0), (0s, 0), (1ms, 1), (24h, 1), (24h + 1ms, 2), (72h, 3))
  var wallet = wallet_with(3)
  wallet.hand_in("essay", due, due + late)
  expect wallet.taken() == used
}

test "nothing can be handed in or reserved after the student's own deadline" {
  var wallet = wallet_with(2)
  too_late = due + 48h + 1ms
  expect wallet.hand_in("essay", due, too_late) fails Refusal.deadline_passed
  expect wallet.reserve("essay", each(0, 3), terms, too_late) fails Refusal.deadline_passed
  expect wallet.taken() == 2
}

test "all of a term's pieces share one supply" {
  var wallet = wallet_with(3)
  expect wallet.reserve("quiz", 3, terms, due) fails Refusal.too_few_left(2)
  wallet.reserve("essay", 2, terms, due)
  wallet.reserve("quiz", 3, terms, due)
  expect wallet.taken() == 5
}

test "during an extension, days can be added, but one that has begun can't be given back" {
  var wallet = wallet_with(3)
  wallet.reserve("essay", 4, terms, due + 25h)
  wallet.reserve("essay", 2, terms, due + 25h)
  expect wallet.reserve("essay", 1, terms, due + 25h) fails Refusal.days_begun(2)
}

test "a lowered limit stops more days, but takes none away" {
  var wallet = wallet_with(3)
  stricter = Terms { ..terms, limit: 1 }
  expect wallet.reserve("essay", 4, stricter, due) fails Refusal.over_limit(1)
  wallet.reserve("essay", 2, stricter, due)
}

test "a hand-in can be replaced until the end of the day that was paid for" {
  var wallet = wallet_with(3)
  wallet.hand_in("essay", due, due + 1h)
  expect wallet.reserve("essay", 2, terms, due + 2h) fails Refusal.already_handed_in
  wallet.hand_in("essay", due, due + 24h)
  expect wallet.taken() == 1
  expect wallet.hand_in("essay", due, due + 25h) fails Refusal.deadline_passed
}

test "a moved deadline refunds the days that it makes needless, and never charges any" {
  (moved, used) = each((-48h, 3), (0s, 3), (2h - 1ms, 3), (2h, 2), (26h, 1), (50h, 0), (900h, 0))
  var wallet = wallet_with(4)
  wallet.hand_in("essay", due, due + 50h)
  wallet.adjust("essay", :deadline_moved(due, due + moved))
  expect wallet.taken() == used
}

test "an open piece keeps its days and its granted time, and counts from the later deadline" {
  (moved, deadline) = each((-10h, 58h), (10h, 58h), (11h, 59h))
  var wallet = wallet_with(2)
  wallet.adjust("essay", :time_granted(due + 10h, due))
  wallet.adjust("essay", :deadline_moved(due, due + moved))
  expect wallet.piece("essay").deadline(due + moved) == due + deadline
}

test "kept time outlasts a second refund and an earlier deadline, and then ends exactly" {
  var wallet = wallet_with(3)
  wallet.hand_in("essay", due, due + 25h)
  wallet.adjust("essay", :deadline_moved(due, due + 1h))
  wallet.adjust("essay", :deadline_moved(due + 1h, due + 40h))
  wallet.adjust("essay", :deadline_moved(due + 40h, due + 30h))
  wallet.hand_in("essay", due + 30h, due + 48h)
  expect wallet.taken() == 0
  expect wallet.hand_in("essay", due + 30h, due + 48h + 1ms) fails Refusal.deadline_passed
}

test "a refund goes by the newest version's time" {
  var wallet = wallet_with(1)
  wallet.hand_in("essay", due, due + 30m)
  wallet.hand_in("essay", due, due + 2h)
  wallet.adjust("essay", :deadline_moved(due, due + 1h))
  expect wallet.taken() == 1
}
