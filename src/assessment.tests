import ./contracts { CarrierRule }
import ./outcome { Status }

// A two-part attempt at 2.00 a part, which the carrier has billed in full.
fn billed_attempt(rule: CarrierRule, first: Status, second: Status) -> Attempt {
  now = Moment.epoch()
  Attempt {
    terms: CarrierTerms { rule, price_per_part: 2 },
    sent_at: now,
    receipts: [
      Receipt { part: 1, status: first, reported_at: now },
      Receipt { part: 2, status: second, reported_at: now },
    ],
    charges: [Charge { parts: 2, amount: 4 }],
  }
}

fn sold_for_ten(take attempts: List<Attempt>) -> Message {
  Message { parts: 2, terms: CustomerTerms { rule: :delivered, price_per_part: 5 }, attempts }
}

test "a message that two routes delivered is sold once, and costs twice" {
  attempt = billed_attempt(:delivered, :delivered, :delivered)
  expect assess(sold_for_ten([attempt, attempt])).figures == Figures {
    outcome: :delivered,
    price: 10,
    credit_due: 0,
    accepted: 8,
    disputed: 0,
    not_invoiced: 0,
  }
}

test "a message whose halves came by two routes is refunded, and each carrier has its own rule" {
  assessed = assess(sold_for_ten([
    billed_attempt(:delivered, :delivered, :failed),
    billed_attempt(:delivered_parts, :failed, :delivered),
  ]))

  expect assessed.figures == Figures {
    outcome: :failed,
    price: 10,
    credit_due: 10,
    accepted: 2,
    disputed: 6,
    not_invoiced: 0,
  }

  expect assessed.verdicts == [
    [Verdict { disputed: 4, reason: :not_billable }],
    [Verdict { disputed: 2, reason: :too_many_parts }],
  ]
}
