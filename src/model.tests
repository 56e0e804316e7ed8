// A slow, plain model of the service, which main.tests compares it with. It's written from SPEC.md
// and NOTES.md, and calls none of the program's code. Its amounts are in whole naira.

pub data Try { message: Str, parts: Int, carrier: Int, reference: Str }

// All the attempts that there may be. The carriers use the same references.
pub const tries: [Try; 4] = [
  Try { message: "long", parts: 2, carrier: 1, reference: "a" },
  Try { message: "long", parts: 2, carrier: 2, reference: "a" },
  Try { message: "long", parts: 2, carrier: 1, reference: "b" },
  Try { message: "short", parts: 1, carrier: 2, reference: "b" },
]

pub const customer_price = 5
pub const carrier_price = 2

// An `attempt` is a position in `tries`.
pub data Report { attempt: Int, part: Int, status: Text }
pub data Bill { invoice: Int, item: Int, attempt: Int, parts: Int, amount: Int }

pub data Model {
  customer_rule: Text,
  carrier_rules: List<Text>,
  sent: Set<Int> = Set(),
  reports: List<Report> = [],
  bills: List<Bill> = [],
  canceled: Set<Int> = Set(),
}

fn Model.state_of_part(self, attempt: Int, part: Int) -> Str {
  var state: Str = "pending"
  for report in @reports {
    if report.attempt != attempt or report.part != part { continue }
    if report.status == "delivered" { return "delivered" }
    if report.status != "enroute" { state = "failed" }
  }

  state
}

fn Model.count_parts(self, attempt: Int, state: Str) -> Int {
  var count = 0
  for part in 1..=tries[attempt].parts {
    if @state_of_part(attempt, part) == state { count += 1 }
  }

  count
}

// Returns what the customer pays, and what they're refunded.
pub fn Model.paid_and_refunded(self) -> (Int, Int) {
  var paid = 0, refunded = 0
  for message in ["long", "short"] {
    attempts = @sent.keys().filter(attempt => tries[attempt].message == message)
    parts = tries[attempts.first() else continue].parts
    pays = match @customer_rule {
      "delivered" => attempts.any(attempt => @count_parts(attempt, "delivered") == parts)
      "not_failed" => attempts.any(attempt => @count_parts(attempt, "failed") == 0)
      else => true
    }

    if pays { paid += parts * customer_price } else { refunded += parts * customer_price }
  }

  (paid, refunded)
}

fn Model.parts_to_pay(self, attempt: Int) -> Int {
  if not @sent.has(attempt) { return 0 }
  (parts, delivered) = (tries[attempt].parts, @count_parts(attempt, "delivered"))
  match @carrier_rules[tries[attempt].carrier - 1] {
    "delivered_parts" => delivered
    "delivered" => if delivered == parts { parts } else { 0 }
    "not_failed" => if @count_parts(attempt, "failed") == 0 { parts } else { 0 }
    else => parts
  }
}

fn Model.standing_bills(self) -> List<Bill> {
  @bills.filter(bill => not @canceled.has(bill.invoice))
}

fn Model.excess_of(self, bill: Bill) -> Int {
  billed_before = @standing_bills()
    .filter(
      other => other.attempt == bill.attempt
        and (other.invoice, other.item) < (bill.invoice, bill.item)
    )
    .sum(other => other.parts)
  var fair = 0
  for nth in 1..=bill.parts {
    if billed_before + nth <= @parts_to_pay(bill.attempt) { fair += carrier_price }
  }

  max(bill.amount - fair, 0)
}

pub fn Model.disputed_on(self, invoice: Int) -> Int {
  @standing_bills().filter(bill => bill.invoice == invoice).sum(bill => @excess_of(bill))
}

// Returns what the campaign costs if we win every dispute, and if we lose every one.
pub fn Model.costs(self) -> (Int, Int) {
  var worst = 0, excess = 0
  for attempt in @sent {
    bills = @standing_bills().filter(bill => bill.attempt == attempt)
    to_come = max(@parts_to_pay(attempt) - bills.sum(bill => bill.parts), 0)
    worst += bills.sum(bill => bill.amount) + to_come * carrier_price
    excess += bills.sum(bill => @excess_of(bill))
  }

  (worst - excess, worst)
}
