// Checks the invoice lines that bill one attempt against what its contract allows.
import json { Json }
import sql { Row }
import ./contracts { PartCount, Price }
import ./money { Naira }
import ./outcome { Parts }
import ./settlement { Settlement }

// These are wider than any honest line, since a wrong one has to be read to be disputed.
pub type BilledParts = Int where 0 <= it
pub type Amount = Naira where 0 <= it <= 10_000_000

// `credits` and `write_offs` are the totals of all that have been recorded for its line.
pub data Charge is Row { parts: BilledParts, amount: Amount, credits: Amount, write_offs: Amount }

pub fn Charge.new(parts: BilledParts, amount: Amount) -> Charge {
  Charge { parts, amount, credits: 0, write_offs: 0 }
}

pub type Reason = unknown_attempt | not_billable | already_billed | too_many_parts | wrong_price
pub Reason is Json
pub Reason is Row

// There's a reason just when some of the charge is disputed.
pub data Verdict is Row { disputed: Naira, reason: Reason?, shares: Settlement }

pub fn Charge.disputed_for(self, disputed: Naira, reason: Reason?) -> Verdict {
  Verdict { disputed, reason, shares: settlement.split(disputed, @credits, @write_offs) }
}

pub spec fn is_settled_by(verdict: Verdict, charge: Charge) -> Bool {
  settlement.is_split(verdict.shares, verdict.disputed, charge.credits, charge.write_offs)
}

pub data Audit {
  verdicts: List<Verdict>,  // One for each charge.
  accepted: Naira,
  not_invoiced: Naira,  // What the carrier is still expected to bill for this attempt.
}

// The verdict on a charge that matches none of our attempts.
pub fn unmatched(charge: Charge) -> Verdict {
  claim result.disputed == charge.amount
  claim if charge.amount == 0 {
    result.reason is none
  } else {
    result.reason is some(:unknown_attempt)
  }

  claim is_settled_by(result, charge)

  charge.disputed_for(charge.amount, if charge.amount > 0 { :unknown_attempt } else { none })
}

// The verdict on each charge of a canceled invoice, whatever was credited or written off.
pub const canceled = Verdict { disputed: 0, reason: none, shares: settlement.split(0, 0, 0) }

// `left` is how many of the `billable` parts no earlier line has asked money for.
fn judge(charge: Charge, billable: PartCount, left: PartCount, price: Price) -> Verdict {
  claim charge.amount - result.disputed == min(charge.amount, price * min(charge.parts, left))
  claim (result.reason is none) == (result.disputed == 0)

  allowed: Naira = price * min(charge.parts, left)
  if charge.amount <= allowed { return charge.disputed_for(0, none) }
  charge.disputed_for(charge.amount - allowed, reason_for(charge.parts, billable, left))
}

fn reason_for(billed: BilledParts, billable: PartCount, left: PartCount) -> Reason {
  if billable == 0 { return :not_billable }
  if billed <= left { return :wrong_price }
  if left < billable { :already_billed } else { :too_many_parts }
}

// A carrier may list a part for nothing, as when it was lost.
spec fn parts_charged_for(charges: [Charge]) -> Int {
  charges.sum(charge => if charge.amount > 0 { charge.parts } else { 0 })
}

spec fn free_parts(charges: [Charge]) -> Int {
  charges.sum(charge => if charge.amount == 0 { charge.parts } else { 0 })
}

pub spec fn is_honest(charges: [Charge], billable: Int, price: Price) -> Bool {
  parts_charged_for(charges) <= billable
    and charges.all(charge => charge.amount <= price * charge.parts)
}

// The carrier asks at least its price for each part, but for up to `unbillable` that it lists for
// nothing.
pub spec fn has_no_discount(charges: [Charge], unbillable: Int, price: Price) -> Bool {
  price == 0
    or (charges.all(charge => charge.amount == 0 or charge.amount >= price * charge.parts)
      and free_parts(charges) <= unbillable)
}

// The billable parts that have been neither charged for nor waived. Free lines are taken to be for
// the parts that aren't billable, and only waive any beyond those.
pub spec fn parts_to_come(charges: [Charge], parts: Int, billable: Int) -> Int {
  waived = max(free_parts(charges) - (parts - billable), 0)
  max(billable - parts_charged_for(charges) - waived, 0)
}

// What a charge asks beyond the price of its parts that are billable, once `earlier` are billed.
spec fn excess(charge: Charge, earlier: Int, billable: Int, price: Price) -> Naira {
  fair_parts = min(earlier + charge.parts, billable) - min(earlier, billable)
  max(charge.amount - price * fair_parts, 0)
}

spec fn first_reason_that_fits(charge: Charge, earlier: Int, billable: Int) -> Reason {
  if billable == 0 { return :not_billable }
  if charge.parts > 0 and earlier + charge.parts > billable {
    return if earlier > 0 { :already_billed } else { :too_many_parts }
  }

  :wrong_price
}

spec fn is_fair(
  verdict: Verdict,
  charge: Charge,
  earlier: Int,
  billable: Int,
  price: Price,
) -> Bool {
  verdict.disputed == excess(charge, earlier, billable, price)
    and verdict.reason
      == if verdict.disputed == 0 {
        none
      } else {
        some(first_reason_that_fits(charge, earlier, billable))
      }
}

// Each charge is disputed for just its own excess, whatever the others ask for.
pub spec fn dispute_just_the_excess(
  verdicts: [Verdict],
  charges: [Charge],
  billable: Int,
  price: Price,
) -> Bool {
  verdicts.size == charges.size and every i in 0..charges.size {
    is_fair(verdicts[i], charges[i], parts_charged_for(charges[..i]), billable, price)
  }
}

pub spec fn shares_add_up(verdicts: [Verdict], charges: [Charge]) -> Bool {
  recovered = verdicts.sum(verdict => verdict.shares.recovered)
  written_off = verdicts.sum(verdict => verdict.shares.written_off)
  open = verdicts.sum(verdict => verdict.shares.open)
  recovered + written_off + open == verdicts.sum(verdict => verdict.disputed)
    and recovered >= 0
    and open >= 0
    and 0 <= written_off <= charges.sum(charge => charge.write_offs)
}

// A carrier may bill a long message on one line or on several. The charges use up the billable
// parts in the order given, so it's the later of two duplicates that's disputed. A free line uses
// up none, since it may be for a part that was lost.
pub fn review(charges: [Charge], parts: Parts, billable: PartCount, price: Price) -> Audit {
  claim result.verdicts.size == charges.size
  claim every i, verdict in result.verdicts { 0 <= verdict.disputed <= charges[i].amount }
  claim dispute_just_the_excess(result.verdicts, charges, billable, price)
  claim every i, verdict in result.verdicts { is_settled_by(verdict, charges[i]) }
  claim shares_add_up(result.verdicts, charges)

  // All that was billed is either accepted or disputed.
  claim result.accepted + result.verdicts.sum(verdict => verdict.disputed)
    == charges.sum(charge => charge.amount)

  // The carrier never gets more than its contract allows, even once it has billed the rest.
  claim result.accepted + result.not_invoiced <= price * billable
  claim result.not_invoiced == price * parts_to_come(charges, parts, billable)

  // Nor does it get less, unless it asked for less.
  claim if has_no_discount(charges, parts - billable, price) {
    result.accepted + result.not_invoiced == price * billable
  }

  claim if is_honest(charges, billable, price) {
    result.verdicts.all(verdict => verdict.disputed == 0)
  }

  var verdicts = List<Verdict>(), accepted: Naira = 0, left = billable, unlisted: PartCount = parts
  for at, charge in charges {
    invariant verdicts.size == at
    invariant left == max(billable - parts_charged_for(charges[..at]), 0)
    invariant unlisted
      == max(parts - parts_charged_for(charges[..at]) - free_parts(charges[..at]), 0)
    invariant every i in 0..at {
      is_fair(verdicts[i], charges[i], parts_charged_for(charges[..i]), billable, price)
    }

    invariant shares_add_up(verdicts, charges[..at])
    invariant accepted + price * left <= price * billable
    invariant if has_no_discount(charges, parts - billable, price) {
      accepted + price * left == price * billable
    }

    invariant accepted + verdicts.sum(verdict => verdict.disputed)
      == charges[..at].sum(earlier => earlier.amount)

    verdict = judge(charge, billable, left, price)
    accepted += charge.amount - verdict.disputed
    if charge.amount > 0 { left -= min(charge.parts, left) }
    unlisted -= min(charge.parts, unlisted)
    verdicts.push(verdict)
  }

  Audit { verdicts, accepted, not_invoiced: price * min(left, unlisted) }
}

pub spec fn bill_the_same(a: [Charge], b: [Charge]) -> Bool {
  a.size == b.size
    and every i in 0..a.size { a[i].parts == b[i].parts and a[i].amount == b[i].amount }
}

pub spec fn dispute_the_same(a: [Verdict], b: [Verdict]) -> Bool {
  a.size == b.size and every i in 0..a.size {
    a[i].disputed == b[i].disputed and a[i].reason == b[i].reason
  }
}

pub spec fn find_the_same(a: Audit, b: Audit) -> Bool {
  a.accepted == b.accepted
    and a.not_invoiced == b.not_invoiced
    and dispute_the_same(a.verdicts, b.verdicts)
    and a.verdicts.sum(verdict => verdict.disputed) == b.verdicts.sum(verdict => verdict.disputed)
}

pub proof fn review_ignores_settlement(
  a: [Charge],
  b: [Charge],
  parts: Parts,
  billable: PartCount,
  price: Price,
) {
  require bill_the_same(a, b)

  claim find_the_same(review(a, parts, billable, price), review(b, parts, billable, price))

  prove every i in 0..=a.size { parts_charged_for(a[..i]) == parts_charged_for(b[..i]) }
  prove dispute_the_same(
    review(a, parts, billable, price).verdicts,
    review(b, parts, billable, price).verdicts,
  )
}
