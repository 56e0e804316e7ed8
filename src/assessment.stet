// Works out all the money for one message from its records, so that the customer's credit, the
// carriers' disputes and the margin can't disagree about what happened.
import json { Json }
import sql { Row }
import ./audit { Audit, Charge, Verdict }
import ./contracts { CarrierTerms, CustomerTerms, parts_owed }
import ./money { Naira }
import ./outcome { Outcome, Parts, Receipt, all_arrived, any_lost, are_among }

pub data Attempt {
  terms: CarrierTerms,
  sent_at: Moment,
  receipts: List<Receipt>,
  charges: List<Charge>,
}

pub data Message { parts: Parts, terms: CustomerTerms, attempts: List<Attempt> }

pub data Figures is Json, Row {
  outcome: Outcome,
  price: Naira,
  credit_due: Naira,
  accepted: Naira,      // Invoiced by carriers, within their contracts.
  disputed: Naira,      // Invoiced beyond them.
  not_invoiced: Naira,  // Owed to carriers, who haven't billed it yet.

  // These three add up to `disputed`.
  recovered: Naira,
  written_off: Naira,
  open: Naira,
}

// `verdicts` has a list for each attempt, with a verdict for each of its charges.
pub data Assessment { figures: Figures, verdicts: List<List<Verdict>> }

// The receipts that aren't dated more than 24 hours before their attempt.
spec fn timely(attempt: Attempt) -> [Receipt] {
  attempt.receipts.filter(receipt => attempt.sent_at - receipt.reported_at <= 24h)
}

spec fn is_delivered(message: Message) -> Bool {
  any attempt in message.attempts { all_arrived(message.parts, timely(attempt)) }
}

spec fn has_failed(message: Message) -> Bool {
  every attempt in message.attempts { any_lost(message.parts, timely(attempt)) }
}

spec fn customer_owes(message: Message) -> Bool {
  match message.terms.rule {
    :sent => true
    :not_failed => not has_failed(message)
    :delivered => is_delivered(message)
  }
}

spec fn is_billed_honestly(attempt: Attempt, parts: Int) -> Bool {
  owed = parts_owed(attempt.terms.rule, parts, timely(attempt))
  audit.is_honest(attempt.charges, owed, attempt.terms.price_per_part)
}

spec fn is_not_discounted(attempt: Attempt, parts: Int) -> Bool {
  owed = parts_owed(attempt.terms.rule, parts, timely(attempt))
  audit.has_no_discount(attempt.charges, parts - owed, attempt.terms.price_per_part)
}

spec fn contract_cost(message: Message) -> Naira {
  message.attempts.sum(attempt => {
    attempt.terms.price_per_part * parts_owed(attempt.terms.rule, message.parts, timely(attempt))
  })
}

fn Attempt.receipts_that_count(self) -> List<Receipt> {
  @receipts.filter(receipt => outcome.is_timely(receipt.reported_at, @sent_at))
}

fn Attempt.review(self, parts: Parts) -> Audit {
  billable = @terms.rule.billable_parts(parts, @receipts_that_count())
  audit.review(@charges, parts, billable, @terms.price_per_part)
}

pub fn assess(message: Message) -> Assessment {
  claim (result.figures.outcome is :delivered) == is_delivered(message)
  claim (result.figures.outcome is :failed) == has_failed(message)

  // The customer pays one price or nothing, however many attempts there were.
  claim result.figures.price == message.terms.price_per_part * message.parts
  claim result.figures.credit_due == if customer_owes(message) { 0 } else { result.figures.price }

  // Each charge has its own attempt's verdict.
  claim result.verdicts.size == message.attempts.size
  claim every i, attempt in message.attempts {
    result.verdicts[i] == attempt.review(message.parts).verdicts
  }

  // Only a charge's excess is disputed, and for the right reason.
  claim every i, attempt in message.attempts {
    audit.dispute_just_the_excess(
      result.verdicts[i],
      attempt.charges,
      parts_owed(attempt.terms.rule, message.parts, timely(attempt)),
      attempt.terms.price_per_part,
    )
  }

  // No honest charge is disputed, and the message's figure is just what its charges' verdicts say.
  claim every i, attempt in message.attempts {
    if is_billed_honestly(attempt, message.parts) {
      result.verdicts[i].all(verdict => verdict.disputed == 0)
    }
  }

  claim result.figures.disputed
    == result.verdicts.sum(verdicts => verdicts.sum(verdict => verdict.disputed))

  // Each charge's dispute is split by its own credits and write-offs, so what's overcredited on one
  // line settles no other.
  claim every i, attempt in message.attempts {
    every j, charge in attempt.charges { audit.is_settled_by(result.verdicts[i][j], charge) }
  }

  claim result.figures.recovered
    == result.verdicts.sum(verdicts => verdicts.sum(verdict => verdict.shares.recovered))
  claim result.figures.written_off
    == result.verdicts.sum(verdicts => verdicts.sum(verdict => verdict.shares.written_off))
  claim result.figures.open
    == result.verdicts.sum(verdicts => verdicts.sum(verdict => verdict.shares.open))

  // Every disputed naira is just one of the three.
  claim result.figures.recovered + result.figures.written_off + result.figures.open
    == result.figures.disputed
  claim result.figures.recovered >= 0 and result.figures.written_off >= 0
  claim result.figures.open >= 0

  // Nothing is written off that an admin didn't give up.
  claim result.figures.written_off
    <= message.attempts.sum(attempt => attempt.charges.sum(charge => charge.write_offs))

  // The carriers get no more than their contracts allow, and none of what they billed goes missing.
  claim result.figures.accepted + result.figures.not_invoiced <= contract_cost(message)
  claim result.figures.accepted + result.figures.disputed
    == message.attempts.sum(attempt => attempt.charges.sum(charge => charge.amount))

  // Each billable part that no line has billed or waived is still owed, at its own route's price.
  claim result.figures.not_invoiced == message.attempts.sum(attempt => {
    owed = parts_owed(attempt.terms.rule, message.parts, timely(attempt))
    attempt.terms.price_per_part * audit.parts_to_come(attempt.charges, message.parts, owed)
  })

  // Only a carrier's discount makes a message look cheaper than its contracts say. An invoice
  // that's missing, repeated or too high doesn't, and nor does a lost part at no charge.
  claim if message.attempts.all(attempt => is_not_discounted(attempt, message.parts)) {
    result.figures.accepted + result.figures.not_invoiced == contract_cost(message)
  }

  prove every attempt in message.attempts {
    audit.shares_add_up(attempt.review(message.parts).verdicts, attempt.charges)
  }

  add_up(message.parts, message.terms, message.outcome(), message.audits())
}

fn Message.outcome(self) -> Outcome {
  outcome.of_message(@parts, @attempts.map(attempt => attempt.receipts_that_count()))
}

fn Message.audits(self) -> List<Audit> { @attempts.map(attempt => attempt.review(@parts)) }

fn add_up(parts: Parts, terms: CustomerTerms, state: Outcome, audits: [Audit]) -> Assessment {
  figures = Figures {
    outcome: state,
    price: terms.price_of(parts),
    credit_due: terms.credit_due(parts, state),
    accepted: audits.sum(each => each.accepted),
    disputed: audits.sum(each => each.verdicts.sum(verdict => verdict.disputed)),
    not_invoiced: audits.sum(each => each.not_invoiced),
    recovered: audits.sum(each => each.verdicts.sum(verdict => verdict.shares.recovered)),
    written_off: audits.sum(each => each.verdicts.sum(verdict => verdict.shares.written_off)),
    open: audits.sum(each => each.verdicts.sum(verdict => verdict.shares.open)),
  }

  Assessment { figures, verdicts: audits.map(each => copy each.verdicts) }
}

spec fn have_the_same_evidence(a: Attempt, b: Attempt) -> Bool {
  a.terms == b.terms
    and a.sent_at == b.sent_at
    and a.charges == b.charges
    and are_among(timely(a), timely(b))
    and are_among(timely(b), timely(a))
}

// Shuffling or repeating receipts changes no outcome, credit, cost or dispute, and nor does adding
// any that are dated more than 24 hours before their attempt.
pub proof fn order_and_early_receipts_are_ignored(a: Message, b: Message) {
  require a.parts == b.parts and a.terms == b.terms and a.attempts.size == b.attempts.size
  require every i in 0..a.attempts.size { have_the_same_evidence(a.attempts[i], b.attempts[i]) }

  claim assess(a) == assess(b)

  prove a.outcome() == b.outcome() by {
    outcome.order_and_repeats_are_ignored(
      a.parts,
      a.attempts.map(attempt => attempt.receipts_that_count()),
      b.attempts.map(attempt => attempt.receipts_that_count()),
    )
  }

  prove every i in 0..a.attempts.size {
    a.attempts[i].review(a.parts) == b.attempts[i].review(a.parts)
  } by {
    same_review(a.parts, a.attempts[i], b.attempts[i])
  }

  prove a.audits() == b.audits()
}

proof fn same_review(parts: Parts, a: Attempt, b: Attempt) {
  require have_the_same_evidence(a, b)

  claim a.review(parts) == b.review(parts)

  prove parts_owed(a.terms.rule, parts, timely(a)) == parts_owed(a.terms.rule, parts, timely(b))
}

spec fn has_part_taken_back(attempt: Attempt, parts: Int) -> Bool {
  any part in 1..=parts { outcome.is_taken_back(timely(attempt), part) }
}

// A message that has had a part taken back on every attempt is refunded, unless its contract bills
// whatever is sent.
pub proof fn what_is_taken_back_is_refunded(message: Message) {
  require every attempt in message.attempts { has_part_taken_back(attempt, message.parts) }

  claim assess(message).figures.outcome is :failed
  claim message.terms.rule is :sent
    or assess(message).figures.credit_due == assess(message).figures.price

  prove every attempt in message.attempts {
    any_lost(message.parts, timely(attempt)) and not all_arrived(message.parts, timely(attempt))
  }
}

// Whatever is reported about its other attempts, this one's lines keep their verdicts. If it
// arrived whole, the message is still delivered, and isn't refunded.
pub proof fn other_attempts_are_untouched(a: Message, b: Message, at: Size) {
  require a.parts == b.parts and at < a.attempts.size and at < b.attempts.size
  require a.attempts[at] == b.attempts[at]

  claim assess(b).verdicts[at] == assess(a).verdicts[at]
  claim if all_arrived(a.parts, timely(a.attempts[at])) {
    assess(b).figures.outcome is :delivered and assess(b).figures.credit_due == 0
  }
}

spec fn differ_only_in_settlement(a: Attempt, b: Attempt) -> Bool {
  a.terms == b.terms
    and a.sent_at == b.sent_at
    and a.receipts == b.receipts
    and audit.bill_the_same(a.charges, b.charges)
}

spec fn without_shares(figures: Figures) -> Figures {
  Figures { ..figures, recovered: 0, written_off: 0, open: 0 }
}

// Credits and write-offs change no outcome, refund, accepted charge, dispute or reason.
pub proof fn settling_changes_only_the_shares(a: Message, b: Message) {
  require a.parts == b.parts and a.terms == b.terms and a.attempts.size == b.attempts.size
  require every i in 0..a.attempts.size { differ_only_in_settlement(a.attempts[i], b.attempts[i]) }

  claim without_shares(assess(a).figures) == without_shares(assess(b).figures)
  claim every i in 0..a.attempts.size {
    audit.dispute_the_same(assess(a).verdicts[i], assess(b).verdicts[i])
  }

  prove a.outcome() == b.outcome()
  prove every i in 0..a.attempts.size {
    audit.find_the_same(a.attempts[i].review(a.parts), b.attempts[i].review(a.parts))
  } by {
    attempt = a.attempts[i]
    billable = attempt.terms.rule.billable_parts(a.parts, attempt.receipts_that_count())
    audit.review_ignores_settlement(
      attempt.charges,
      b.attempts[i].charges,
      a.parts,
      billable,
      attempt.terms.price_per_part,
    )
  }

  same_sums(a.parts, a.terms, a.outcome(), a.audits(), b.audits())
}

proof fn same_sums(parts: Parts, terms: CustomerTerms, state: Outcome, a: [Audit], b: [Audit]) {
  require a.size == b.size and every i in 0..a.size { audit.find_the_same(a[i], b[i]) }

  claim without_shares(add_up(parts, terms, state, a).figures)
    == without_shares(add_up(parts, terms, state, b).figures)
}
