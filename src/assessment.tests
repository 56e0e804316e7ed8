import ./contracts { CarrierRule }
import ./outcome { Status }
import ./settlement { Settlement }

// A two-part attempt at 2.00 a part, which the carrier has billed in full.
fn billed_attempt(rule: CarrierRule, first: Status, second: Status) -> Attempt {
  now = Moment.epoch()
  Attempt {
    terms: CarrierTerms { rule, price_per_part: 2 },
    sent_at: now,
    receipts: [
      Receipt { part: 1, status: first, reported_at: now },
      Receipt { part: 2, status: second, reported_at: now },
    ],
    charges: [Charge(2, 4)],
  }
}

fn sold_for_ten(take attempts: List<Attempt>) -> Message {
  Message { parts: 2, terms: CustomerTerms { rule: :delivered, price_per_part: 5 }, attempts }
}

fn all_open(open: Naira) -> Settlement {
  Settlement { recovered: 0, written_off: 0, open, overcredited: 0 }
}

test "a message that two routes delivered is sold once, and costs twice" {
  attempt = billed_attempt(:delivered, :delivered, :delivered)
  expect assess(sold_for_ten([attempt, attempt])).figures == Figures {
    outcome: :delivered,
    price: 10,
    credit_due: 0,
    accepted: 8,
    disputed: 0,
    not_invoiced: 0,
    recovered: 0,
    written_off: 0,
    open: 0,
  }
}

test "a message whose halves came by two routes is refunded, and each carrier has its own rule" {
  assessed = assess(sold_for_ten([
    billed_attempt(:delivered, :delivered, :failed),
    billed_attempt(:delivered_parts, :failed, :delivered),
  ]))

  expect assessed.figures == Figures {
    outcome: :failed,
    price: 10,
    credit_due: 10,
    accepted: 2,
    disputed: 6,
    not_invoiced: 0,
    recovered: 0,
    written_off: 0,
    open: 6,
  }

  expect assessed.verdicts == [
    [Verdict { disputed: 4, reason: :not_billable, shares: all_open(4) }],
    [Verdict { disputed: 2, reason: :too_many_parts, shares: all_open(2) }],
  ]
}

test "what's overcredited on one line doesn't settle another" {
  var attempt = billed_attempt(:delivered, :delivered, :delivered)
  attempt.charges = [
    Charge { parts: 2, amount: 5, credits: 4, write_offs: 0 },
    Charge { parts: 2, amount: 4, credits: 0, write_offs: 1 },
  ]

  figures = assess(sold_for_ten([attempt])).figures
  expect figures.accepted == 4 and figures.disputed == 5
  expect figures.recovered == 1 and figures.written_off == 1 and figures.open == 3
}
