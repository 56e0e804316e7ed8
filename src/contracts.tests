fn credits_under(rule: CustomerRule) -> List<Naira> {
  terms = CustomerTerms { rule, price_per_part: 4.5 }
  [Outcome.delivered, :pending, :failed].map(state => terms.credit_due(2, state))
}

test "each customer rule refunds its own outcomes" {
  expect credits_under(:sent) == [0, 0, 0]
  expect credits_under(:not_failed) == [0, 0, 9]
  expect credits_under(:delivered) == [0, 9, 9]
}

// The billable parts of a three-part attempt, under each of the carrier rules in turn.
fn owed_for(statuses: [outcome.Status]) -> List<Int> {
  var receipts = List<Receipt>()
  for index, status in statuses {
    receipts.push(Receipt { part: index + 1, status, reported_at: Moment.epoch() })
  }

  CarrierRule.all.map(rule => Int(rule.billable_parts(3, receipts)))
}

test "each carrier rule pays for its own parts" {
  expect owed_for([:delivered, :delivered, :delivered]) == [3, 3, 3, 3]
  expect owed_for([:delivered, :delivered]) == [3, 3, 0, 2]
  expect owed_for([:delivered, :expired]) == [3, 0, 0, 1]
  expect owed_for([]) == [3, 3, 0, 0]
}
