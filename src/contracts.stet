// What a contract makes billable, to a customer or by a carrier.
import json { Json }
import sql { Row }
import ./money { Naira }
import ./outcome { Outcome, Parts, Receipt, all_arrived, any_lost, has_arrived, is_taken_back }

pub type Price = Naira where 0 <= it <= 10_000

// Which messages a customer pays for.
pub type CustomerRule = sent | not_failed | delivered
pub CustomerRule is Json
pub CustomerRule is Row

pub data CustomerTerms is Row { rule: CustomerRule, price_per_part: Price }

table is_billable(rule: CustomerRule, state: Outcome) -> Bool {
  :sent       | _          => true
  :not_failed | :failed    => false
  :not_failed | _          => true
  :delivered  | :delivered => true
  :delivered  | _          => false
}

// What a message is sold for, before any credit.
pub fn CustomerTerms.price_of(self, parts: Parts) -> Naira { @price_per_part * parts }

// A message that isn't billable is refunded in full, even if some of its parts arrived.
pub fn CustomerTerms.credit_due(self, parts: Parts, state: Outcome) -> Naira {
  claim result == 0 or result == @price_per_part * parts
  claim if state is :delivered { result == 0 }

  if is_billable(@rule, state) { 0 } else { @price_of(parts) }
}

// What a carrier is paid for. The first three are about a whole attempt.
pub type CarrierRule = sent | not_failed | delivered | delivered_parts
pub CarrierRule is Json
pub CarrierRule is Row

pub data CarrierTerms is Row { rule: CarrierRule, price_per_part: Price }

pub type PartCount = Int where 0 <= it <= 255

pub spec fn parts_owed(rule: CarrierRule, parts: Int, receipts: [Receipt]) -> Int {
  match rule {
    :sent => parts
    :not_failed => if any_lost(parts, receipts) { 0 } else { parts }
    :delivered => if all_arrived(parts, receipts) { parts } else { 0 }
    :delivered_parts => range_list(1, parts + 1).count(part => has_arrived(receipts, part))
  }
}

// Each attempt is judged by its own receipts, so two carriers may both be owed for one message.
pub fn CarrierRule.billable_parts(self, parts: Parts, receipts: [Receipt]) -> PartCount {
  claim result == parts_owed(self, parts, receipts)
  claim result <= parts

  // A part that was taken back is only paid for by a contract that pays for whatever is sent.
  claim if self is not :sent and any part in 1..=parts { is_taken_back(receipts, part) } {
    if self is :delivered_parts { result < parts } else { result == 0 }
  }

  match self {
    :sent => parts
    :not_failed => if outcome.of_attempt(parts, receipts) is :failed { 0 } else { parts }
    :delivered => if outcome.of_attempt(parts, receipts) is :delivered { parts } else { 0 }
    :delivered_parts => count_delivered(parts, receipts)
  }
}

fn count_delivered(parts: Parts, receipts: [Receipt]) -> PartCount {
  var count = 0
  for part in 1..parts + 1 {
    if outcome.of_part(receipts, part) is :delivered { count += 1 }
  }

  count
}
