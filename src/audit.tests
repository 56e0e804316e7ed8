const accepted = dispute(0, none)

// None of it has been credited or written off.
fn dispute(disputed: Naira, reason: Reason?) -> Verdict {
  shares = Settlement { recovered: 0, written_off: 0, open: disputed, overcredited: 0 }
  Verdict { disputed, reason, shares }
}

// The attempt has three parts, and each costs 2.50.
fn verdicts_on(billable: PartCount, lines: [(BilledParts, Amount)]) -> List<Verdict> {
  review(lines.map(((parts, amount)) => Charge(parts, amount)), 3, billable, 2.5).verdicts
}

test "a long message may be billed on one line or on several, and at a discount" {
  expect verdicts_on(3, [(3, 7.5)]) == [accepted]
  expect verdicts_on(3, [(1, 2.5), (2, 4)]) == [accepted, accepted]
}

test "only the excess is disputed, and its reason is given" {
  expect verdicts_on(0, [(1, 2.5)]) == [dispute(2.5, :not_billable)]
  expect verdicts_on(2, [(3, 7.5)]) == [dispute(2.5, :too_many_parts)]
  expect verdicts_on(2, [(2, 5.0001)]) == [dispute(0.0001, :wrong_price)]
  expect verdicts_on(2, [(2, 5), (2, 5)]) == [accepted, dispute(5, :already_billed)]
  expect verdicts_on(3, [(2, 5), (2, 5)]) == [accepted, dispute(2.5, :already_billed)]
}

test "odd lines are judged too" {
  expect verdicts_on(1, [(0, 1), (1, 2.5)]) == [dispute(1, :wrong_price), accepted]
  expect verdicts_on(0, [(1, 0)]) == [accepted]
  expect verdicts_on(1, [(Int.max_value(), 10)]) == [dispute(7.5, :too_many_parts)]
  expect unmatched(Charge(1, 3)) == dispute(3, :unknown_attempt)
  expect unmatched(Charge(1, 0)) == accepted
}

test "parts that haven't been billed are still owed" {
  audit = review([Charge(1, 2)], 3, 3, 2.5)
  expect audit.accepted == 2 and audit.not_invoiced == 5
}

test "free lines waive only the parts beyond those that aren't billable" {
  (free, owed) = each((1, 2), (2, 1), (3, 0), (4, 0))
  expect review([Charge(free, 0)], 3, 2, 2.5).not_invoiced == Naira.units(25_000 * owed)
}
