// What happened to a message, going by its delivery receipts. Only which receipts exist matters,
// and never when they were uploaded or how often.
import csv { Csv }
import json { Json }
import sql { Row }

// How many parts a message has, or which one is meant. A concatenated text counts them in a byte.
pub type Parts = Int where 1 <= it <= 255

pub type Status = delivered | failed | expired | rejected | enroute | reversed
pub Status is Csv
pub Status is Json
pub Status is Row

pub data Receipt { part: Parts, status: Status, reported_at: Moment }

// How far a carrier's clock may be behind ours.
pub const clock_allowance = 24h

// A receipt that's dated any earlier can't be about this attempt, so it counts for nothing.
pub fn is_timely(reported_at: Moment, sent_at: Moment) -> Bool {
  sent_at - reported_at <= clock_allowance
}

pub type Outcome = delivered | failed | pending
pub Outcome is Json
pub Outcome is Row

pub table reported_by(status: Status) -> Outcome {
  :delivered                                    => :delivered
  :failed or :expired or :rejected or :reversed => :failed
  :enroute                                      => :pending
}

// A part has arrived if it has a delivery that's dated after all of its reversals.
pub spec fn has_arrived(receipts: [Receipt], part: Int) -> Bool {
  any delivery in receipts {
    delivery.part == part and delivery.status is :delivered and every other in receipts {
      if other.part == part and other.status is :reversed {
        other.reported_at < delivery.reported_at
      }
    }
  }
}

pub spec fn is_lost(receipts: [Receipt], part: Int) -> Bool {
  not has_arrived(receipts, part) and receipts.any(receipt => {
    receipt.part == part and receipt.status is :failed | :expired | :rejected | :reversed
  })
}

// The carrier has reversed this part, and hasn't delivered it again since.
pub spec fn is_taken_back(receipts: [Receipt], part: Int) -> Bool {
  any reversal in receipts {
    reversal.part == part and reversal.status is :reversed and not any other in receipts {
      other.part == part and other.status is :delivered and other.reported_at > reversal.reported_at
    }
  }
}

pub spec fn all_arrived(parts: Int, receipts: [Receipt]) -> Bool {
  every part in 1..=parts { has_arrived(receipts, part) }
}

pub spec fn any_lost(parts: Int, receipts: [Receipt]) -> Bool {
  any part in 1..=parts { is_lost(receipts, part) }
}

// `receipts` are one attempt's timely ones. A delivery wins over a failure, since carriers go on
// trying after they have reported one. Only a reversal takes it back.
pub fn of_part(receipts: [Receipt], part: Int) -> Outcome {
  claim (result is :delivered) == has_arrived(receipts, part)
  claim (result is :failed) == is_lost(receipts, part)
  claim if is_taken_back(receipts, part) { result is :failed }

  if receipts.any(each => each.reports(part, :delivered) and not each.is_reversed(receipts)) {
    return :delivered
  }

  if receipts.any(each => each.reports(part, :failed)) { :failed } else { :pending }
}

fn Receipt.reports(self, part: Int, outcome: Outcome) -> Bool {
  @part == part and reported_by(@status) == outcome
}

// This goes by dates, since the order of uploads mustn't matter. A reversal wins a tie.
fn Receipt.is_reversed(self, receipts: [Receipt]) -> Bool {
  receipts.any(other => {
    other.part == @part and other.status is :reversed and other.reported_at >= @reported_at
  })
}

// A receipt for a part that the message doesn't have counts for nothing.
pub fn of_attempt(parts: Parts, receipts: [Receipt]) -> Outcome {
  claim (result is :delivered) == all_arrived(parts, receipts)
  claim (result is :failed) == any_lost(parts, receipts)

  var is_whole = true
  for part in 1..parts + 1 {
    // No earlier part was lost, and `is_whole` says whether they all arrived.
    invariant is_whole == all_arrived(part - 1, receipts) and not any_lost(part - 1, receipts)

    match of_part(receipts, part) {
      :delivered => {}
      :failed => return :failed
      :pending => is_whole = false
    }
  }

  if is_whole { :delivered } else { :pending }
}

// `attempts` has the receipts of each attempt. A phone can't join parts that came by different
// attempts, so those never add up to a delivery.
pub fn of_message(parts: Parts, attempts: [List<Receipt>]) -> Outcome {
  claim (result is :delivered) == attempts.any(receipts => all_arrived(parts, receipts))
  claim (result is :failed) == attempts.all(receipts => any_lost(parts, receipts))

  if attempts.any(receipts => of_attempt(parts, receipts) is :delivered) { return :delivered }
  if attempts.all(receipts => of_attempt(parts, receipts) is :failed) { :failed } else { :pending }
}

// True if each receipt in `fewer` is also in `more`, wherever and however often.
pub spec fn are_among(fewer: [Receipt], more: [Receipt]) -> Bool {
  every receipt in fewer { more.has(receipt) }
}

pub proof fn order_and_repeats_are_ignored(parts: Parts, a: [List<Receipt>], b: [List<Receipt>]) {
  require a.size == b.size
  require every i in 0..a.size { are_among(a[i], b[i]) and are_among(b[i], a[i]) }

  claim of_message(parts, a) == of_message(parts, b)

  prove every i in 0..a.size { of_attempt(parts, a[i]) == of_attempt(parts, b[i]) }
}

// No other late receipt undoes a delivery, and nor does another attempt.
pub proof fn only_a_reversal_undoes_a_delivery(
  parts: Parts,
  before: [List<Receipt>],
  after: [List<Receipt>],
) {
  require before.size <= after.size
  require every i in 0..before.size { are_among(before[i], after[i]) }
  require every i in 0..before.size {
    every receipt in after[i] {
      if receipt.status is :reversed { before[i].has(receipt) }
    }
  }

  claim if of_message(parts, before) is :delivered { of_message(parts, after) is :delivered }
}

pub proof fn other_parts_are_untouched(part: Int, before: [Receipt], after: [Receipt]) {
  require are_among(before, after)
  require every receipt in after { receipt.part != part or before.has(receipt) }

  claim of_part(after, part) == of_part(before, part)
}
