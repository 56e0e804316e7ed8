// A slow, plain model of the service, which scenes/histories.tests compares it with. It's written
// from SPEC.md and NOTES.md, and calls none of the program's code. Its amounts are in
// ten-thousandths of a naira, its times are in hours, and it shows each row of a reply as its
// fields with spaces between them.

pub data Try {
  campaign: Int,
  message: Text,
  parts: Int,
  route: Int,
  reference: Text,
  hour: Int = 0,
}

// All the attempts that there may be, as they should be uploaded. The carriers use the same
// references, and the campaigns the same names for their messages.
pub const tries: [Try; 7] = [
  Try { campaign: 1, message: "long", parts: 2, route: 1, reference: "a" },
  Try { campaign: 1, message: "long", parts: 2, route: 2, reference: "a" },
  Try { campaign: 1, message: "long", parts: 2, route: 3, reference: "b" },
  Try { campaign: 1, message: "short", parts: 1, route: 2, reference: "b" },
  Try { campaign: 2, message: "long", parts: 3, route: 4, reference: "A" },
  Try { campaign: 2, message: "short", parts: 1, route: 1, reference: "A" },
  Try { campaign: 2, message: "short", parts: 1, route: 1, reference: "c" },
]

pub const message_names: [Text; 2] = ["long", "short"]

// An invoice or a route is the second carrier's if its id is odd, so a mix-up of ids shows.
pub fn carrier_of(id: Int) -> Int { 1 + id % 2 }

pub data Terms { rule: Text, price: Int }

// An `attempt` is a position in `tries`.
pub data Receipt { attempt: Int, part: Int, status: Text, hour: Int }
pub data Bill { invoice: Int, item: Int, attempt: Int, parts: Int, amount: Int }

pub data Stance { disputed: Int = 0, reason: Text = "null" }
pub data Credit { invoice: Int, item: Int, note: Text, amount: Int }

pub data Model {
  campaigns: List<Terms>,
  routes: List<Terms>,
  most_lines: Int,              // Of a note, a notice or a write-off.
  sent: Map<Int, Try> = Map(),  // Each attempt as it was uploaded, which may be by mistake.
  withdrawn: Set<Try> = Set(),
  receipts: Set<Receipt> = Set(),
  bills: Set<Bill> = Set(),
  canceled: Set<Int> = Set(),
  credited: Map<(Int, Text), Int> = Map(),  // By campaign and message.
  told: Map<Bill, Stance> = Map(),          // What the notices so far leave the carrier believing.
  carrier_credits: Set<Credit> = Set(),
  given_up: Map<Bill, Int> = Map(),  // By all the write-offs so far.
}

pub fn naira(amounts: [Int]) -> Text {
  amounts
    .map(amount => {
      sign = if amount < 0 { "-" } else { "" }
      (whole, fraction) = (amount.abs() / 10_000, amount.abs() % 10_000)
      if fraction == 0 { "{sign}{whole}" } else { "{sign}{whole}.{fraction.zero_pad(4)}" }
    })
    .join(" ")
}

// ## Attempts and invoices

// Returns the position of the first row that would put back a withdrawn attempt.
pub fn Model.first_to_restore(self, rows: [(Int, Try)]) -> Int? {
  rows.find_where(((attempt, row)) => @withdrawn.has(row) and not @sent.has(attempt))
}

// Returns false if the file is refused, even from an admin who asks to restore.
pub fn Model.add_attempts(edit self, rows: [(Int, Try)]) -> Bool {
  var sent = copy @sent
  for (attempt, row) in rows {
    for at, other in sent {
      is_same_message = other.campaign == row.campaign and other.message == row.message
      if at == attempt and other != row { return false }
      if is_same_message and other.parts != row.parts { return false }
    }

    sent[attempt] = row
  }

  @sent = sent
  true
}

// Every figure is worked out from `sent`, so it's then as if the attempt had never been uploaded.
pub fn Model.withdraw(edit self, campaign: Int, row: Try) {
  wanted = Try { ..row, campaign }
  if @sent.any((_, sent) => sent == wanted) { @withdrawn.add(wanted) }
  @sent.retain((_, sent) => sent != wanted)
}

pub fn Model.as_sent(self, attempt: Int) -> Try { @sent.get(attempt) else tries[attempt] }

fn Model.is_too_old(self, receipt: Receipt) -> Bool {
  receipt.hour + 24 < @as_sent(receipt.attempt).hour
}

pub const unmatched_fields: Str = "reference part status"

pub fn Model.unmatched(self, carrier: Int) -> List<Text> {
  var rows = List<Text>()
  for receipt in @receipts {
    sent = @as_sent(receipt.attempt)
    is_matched =
      @sent.has(receipt.attempt) and receipt.part <= sent.parts and not @is_too_old(receipt)
    if carrier_of(sent.route) == carrier and not is_matched {
      rows.push("{sent.reference} {receipt.part} {receipt.status}")
    }
  }

  rows.sorted()
}

// Plays the part's receipts in the order of their dates. Of those with one date, a reversal is
// last.
fn Model.state_of_part(self, attempt: Int, part: Int) -> Str {
  var state: Str = "pending"
  for receipt in @receipts.keys().sorted_by(each => (each.hour, each.status == "reversed")) {
    if receipt.attempt != attempt or receipt.part != part or @is_too_old(receipt) { continue }
    match receipt.status {
      "delivered" => state = "delivered"
      "reversed" => state = "failed"
      "enroute" => {}
      else => if state != "delivered" { state = "failed" }
    }
  }

  state
}

fn Model.count_parts(self, attempt: Int, state: Str) -> Int {
  var count = 0
  for part in 1..=@as_sent(attempt).parts {
    if @state_of_part(attempt, part) == state { count += 1 }
  }

  count
}

pub fn Model.terms_of(self, attempt: Int) -> Terms { @routes[tries[attempt].route - 1] }

fn Model.parts_to_pay(self, attempt: Int) -> Int {
  if not @sent.has(attempt) { return 0 }
  (parts, delivered) = (@as_sent(attempt).parts, @count_parts(attempt, "delivered"))
  match @terms_of(attempt).rule {
    "delivered_parts" => delivered
    "delivered" => if delivered == parts { parts } else { 0 }
    "not_failed" => if @count_parts(attempt, "failed") == 0 { parts } else { 0 }
    else => parts
  }
}

fn Model.standing_bills(self, attempt: Int) -> List<Bill> {
  @bills.keys().filter(bill => bill.attempt == attempt and not @canceled.has(bill.invoice))
}

pub fn Model.bills_on(self, invoice: Int) -> List<Bill> {
  @bills.keys().filter(bill => bill.invoice == invoice).sorted_by(bill => bill.item)
}

fn Model.billed_before(self, bill: Bill) -> Int {
  @standing_bills(bill.attempt)
    .filter(other => other.amount > 0 and (other.invoice, other.item) < (bill.invoice, bill.item))
    .sum(other => other.parts)
}

fn Model.fair_parts(self, bill: Bill) -> Int {
  var count = 0
  for nth in 1..=bill.parts {
    if @billed_before(bill) + nth <= @parts_to_pay(bill.attempt) { count += 1 }
  }

  count
}

fn Model.excess_of(self, bill: Bill) -> Int {
  if @canceled.has(bill.invoice) { return 0 }
  max(bill.amount - @fair_parts(bill) * @terms_of(bill.attempt).price, 0)
}

fn Model.reason_for(self, bill: Bill) -> Str {
  if @excess_of(bill) == 0 { return "null" }
  if not @sent.has(bill.attempt) { return "unknown_attempt" }
  if @parts_to_pay(bill.attempt) == 0 { return "not_billable" }
  if @fair_parts(bill) == bill.parts { return "wrong_price" }
  if @billed_before(bill) > 0 { "already_billed" } else { "too_many_parts" }
}

fn Model.still_owed(self, attempt: Int) -> Int {
  var owed = @parts_to_pay(attempt), lost = @as_sent(attempt).parts - @parts_to_pay(attempt)
  for bill in @standing_bills(attempt) {
    for _ in 0..bill.parts {
      if bill.amount == 0 and lost > 0 { lost -= 1 } else { owed -= 1 }
    }
  }

  max(owed, 0) * @terms_of(attempt).price
}

fn Model.credits_on(self, bill: Bill) -> Int {
  @carrier_credits.keys()
    .filter(credit => credit.invoice == bill.invoice and credit.item == bill.item)
    .sum(credit => credit.amount)
}

fn Model.recovered(self, bill: Bill) -> Int { min(@credits_on(bill), @excess_of(bill)) }

fn Model.written_off(self, bill: Bill) -> Int {
  min(@given_up.get(bill) else 0, @excess_of(bill) - @recovered(bill))
}

pub fn Model.open(self, bill: Bill) -> Int {
  @excess_of(bill) - @recovered(bill) - @written_off(bill)
}

fn Model.overcredited(self, bill: Bill) -> Int {
  if @canceled.has(bill.invoice) { 0 } else { max(@credits_on(bill) - @excess_of(bill), 0) }
}

fn Model.shares_of(self, bills: [Bill]) -> Text {
  naira([
    bills.sum(bill => @recovered(bill)),
    bills.sum(bill => @written_off(bill)),
    bills.sum(bill => @open(bill)),
    bills.sum(bill => @overcredited(bill)),
  ])
}

pub const line_fields: Str =
  "item reference parts amount disputed reason recovered written_off open overcredited"

pub fn Model.lines(self, invoice: Int) -> List<Text> {
  @bills_on(invoice).map(bill => {
    amounts = naira([bill.amount, @excess_of(bill)])
    about = "{bill.item} {tries[bill.attempt].reference} {bill.parts}"
    "{about} {amounts} {@reason_for(bill)} {@shares_of([bill])}"
  })
}

pub const balance_fields: Str = """
  totals.lines totals.billed totals.accepted totals.disputed raised totals.payable
  totals.recovered totals.written_off totals.open totals.overcredited
  """

pub fn Model.balance(self, invoice: Int) -> Text {
  bills = @bills_on(invoice)
  (billed, disputed) = (bills.sum(bill => bill.amount), bills.sum(bill => @excess_of(bill)))
  accepted = if @canceled.has(invoice) { 0 } else { billed - disputed }
  raised = bills.sum(bill => @told.get(bill)?.disputed else 0)
  payable = accepted + bills.sum(bill => @written_off(bill))
  "{bills.size} {naira([billed, accepted, disputed, raised, payable])} {@shares_of(bills)}"
}

// ## Messages and campaigns

data Sold {
  message: Text,
  outcome: Text,
  price: Int,
  refund: Int,
  accepted: Int,
  disputed: Int,
  owed: Int,
  recovered: Int,
  written_off: Int,
  open: Int,
}

fn Model.outcome_of(self, attempts: [Int]) -> Text {
  if attempts.any(attempt => @count_parts(attempt, "delivered") == @as_sent(attempt).parts) {
    return "delivered"
  }

  if attempts.any(attempt => @count_parts(attempt, "failed") == 0) { "pending" } else { "failed" }
}

fn Model.sold_in(self, campaign: Int) -> List<Sold> {
  terms = @campaigns[campaign - 1]
  var sold = List<Sold>()
  for message in message_names {
    attempts = @sent.keys().filter(at => {
      @as_sent(at).campaign == campaign and @as_sent(at).message == message
    })

    price = terms.price * @as_sent(attempts.first() else continue).parts
    outcome = @outcome_of(attempts)
    pays = match terms.rule {
      "delivered" => outcome == "delivered"
      "not_failed" => outcome != "failed"
      else => true
    }

    bills = attempts.flat_map(attempt => @standing_bills(attempt))
    sold.push(Sold {
      message,
      outcome,
      price,
      refund: if pays { 0 } else { price },
      accepted: bills.sum(bill => bill.amount - @excess_of(bill)),
      disputed: bills.sum(bill => @excess_of(bill)),
      owed: attempts.sum(attempt => @still_owed(attempt)),
      recovered: bills.sum(bill => @recovered(bill)),
      written_off: bills.sum(bill => @written_off(bill)),
      open: bills.sum(bill => @open(bill)),
    })
  }

  sold
}

fn totals_of(sold: [Sold]) -> Text {
  naira([
    sold.sum(one => one.price),
    sold.sum(one => one.refund),
    sold.sum(one => one.accepted),
    sold.sum(one => one.disputed),
    sold.sum(one => one.owed),
    sold.sum(one => one.recovered),
    sold.sum(one => one.written_off),
    sold.sum(one => one.open),
  ])
}

pub const message_fields: Str = """
  message figures.outcome
  figures.price figures.credit_due figures.accepted figures.disputed figures.not_invoiced
  figures.recovered figures.written_off figures.open
  """

pub fn Model.messages(self, campaign: Int) -> List<Text> {
  @sold_in(campaign).map(one => "{one.message} {one.outcome} {totals_of([one])}")
}

pub const margin_fields: Str = """
  messages.delivered messages.failed messages.pending
  totals.price totals.credit_due totals.accepted totals.disputed totals.not_invoiced
  totals.recovered totals.written_off totals.open
  credited revenue cost margin margin_if_disputes_fail
  """

pub fn Model.margin(self, campaign: Int) -> Text {
  sold = @sold_in(campaign)
  counts =
    ["delivered", "failed", "pending"].map(outcome => "{sold.count(one => one.outcome == outcome)}")
  credited = message_names.sum(message => @credited.get((campaign, message)) else 0)
  paid = sold.sum(one => one.price - one.refund)
  cost = sold.sum(one => one.accepted + one.owed + one.written_off)
  worst_cost = cost + sold.sum(one => one.open)
  results = naira([credited, paid, cost, paid - cost, paid - worst_cost])
  "{counts.join(" ")} {totals_of(sold)} {results}"
}

// ## Notes and notices

// There's nothing to issue if it has no lines.
pub data Document { amount: Int = 0, lines: List<Text> = [], remaining: Int = 0 }

fn Document.add(edit self, about: Str, amount: Int) {
  @amount += amount
  @lines.push("{about} {naira([amount])}")
}

pub const note_fields: Str = "message outcome amount"

// A note may take any of the messages that are due, so this is told which.
pub fn Model.issue_note(edit self, campaign: Int, taken: [Text]) -> Document {
  var note = Document {}
  sold = @sold_in(campaign)
  for message in message_names {
    key = (campaign, copy message)
    one = sold.first_where(each => each.message == message)
    refund = one?.refund else 0
    change = refund - (@credited.get(key) else 0)
    if change == 0 { continue }
    if not taken.has(message) {
      note.remaining += 1
      continue
    }

    note.add("{message} {one?.outcome else "withdrawn"}", change)
    @credited[key] = refund
  }

  note
}

pub const notice_fields: Str = "item reference billed reason amount"

pub fn Model.issue_notice(edit self, invoice: Int) -> Document {
  var notice = Document {}
  for bill in @bills_on(invoice) {
    told = @told.get(bill) else Stance {}
    held = Stance { disputed: @excess_of(bill), reason: @reason_for(bill) }
    if told == held { continue }
    if notice.lines.size == @most_lines {
      notice.remaining += 1
      continue
    }

    about = "{bill.item} {tries[bill.attempt].reference} {naira([bill.amount])} {held.reason}"
    notice.add(about, held.disputed - told.disputed)
    @told[bill] = held
  }

  notice
}

// ## Carriers' credits and write-offs

// Returns each code that the file may be refused with. It's saved if there are none.
pub fn Model.add_credits(edit self, invoice: Int, rows: [Credit]) -> Set<Text> {
  if @canceled.has(invoice) { return Set.of(["invoice_canceled"]) }
  var after = copy self, codes = Set<Text>()
  after.carrier_credits.extend(rows)
  for row in rows {
    if after.carrier_credits.count(other => Credit { ..other, amount: row.amount } == row) > 1 {
      codes.add("credit_taken")
    }

    if not @bills_on(invoice).any(bill => bill.item == row.item) { codes.add("unknown_item") }
  }

  if @bills_on(invoice).any(bill => not (0 <= after.credits_on(bill) <= bill.amount)) {
    codes.add("credit_out_of_range")
  }

  if codes.is_empty() { @carrier_credits = after.carrier_credits }
  codes
}

pub const credit_fields: Str = "item note amount"

pub fn Model.credits(self, invoice: Int) -> List<Text> {
  @carrier_credits.keys()
    .filter(credit => credit.invoice == invoice)
    .sorted_by(credit => (credit.item, copy credit.note))
    .map(credit => "{credit.item} {credit.note} {naira([credit.amount])}")
}

pub const write_off_fields: Str = "item reference reason amount"

pub fn Model.write_off(edit self, invoice: Int, reason: Str?) -> Document {
  var write_off = Document {}
  for bill in @bills_on(invoice) {
    if reason is some(wanted) and wanted != @reason_for(bill) { continue }
    beyond_raised = max(@excess_of(bill) - (@told.get(bill)?.disputed else 0), 0)
    amount = @open(bill) - beyond_raised
    if amount <= 0 { continue }
    if write_off.lines.size == @most_lines {
      write_off.remaining += 1
      continue
    }

    write_off.add("{bill.item} {tries[bill.attempt].reference} {@reason_for(bill)}", amount)
    @given_up.get_or_insert(bill, 0) += amount
  }

  write_off
}
