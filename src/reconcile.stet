// Keeps the stored figures of messages and invoice lines true. Whatever changes a record calls
// `follow` once, before it commits, and needn't call anything else. A new kind of change gets a
// case in `Change`, and an arm in `follow`.
import sql { Row }
import server/db { Tx }
import server/row_ids { Id }
import ./access { Carriers, Turn }
import ./assessment { Attempt, Figures, Message }
import ./bulk
import ./contracts { CarrierTerms, CustomerTerms }
import ./invoices { Invoice }
import ./line_figures { AttemptKey, Line }
import ./outcome { Parts, Receipt }
import ./turns

// What a transaction has done to the records.
pub type Change =
  | attempts_added(message_ids: List<Int>)
  | attempts_withdrawn(List<WithdrawnAttempt>)
  | receipts_or_lines_added(carrier_id: Id<Carriers>, references: List<Text>)
  | credits_or_write_offs_added(invoice: Invoice, items: List<Int>)
  | invoice_canceled(Invoice)

pub data WithdrawnAttempt { message_id: Int, key: AttemptKey }

// Each arm finds the messages that the change touched. Reassessing those only reaches the lines
// that count and that match an attempt, so the arm itself saves any others that are affected.
pub fn follow(edit tx: Tx, turn: Turn, take change: Change) {
  var touched = Set<Int>()
  match take change {
    :attempts_added(message_ids) => touched.extend(message_ids)
    :attempts_withdrawn(attempts) => for batch in attempts.chunks(bulk.batch_size) {
      line_figures.unmatch(edit tx, turn, batch.map(attempt => copy attempt.key))
      touched.extend(batch.map(attempt => attempt.message_id))
    }
    :receipts_or_lines_added(carrier_id, references) => {
      for batch in references.chunks(bulk.batch_size) {
        touched.extend(messages_of(edit tx, carrier_id, batch))
      }
    }
    :credits_or_write_offs_added(invoice, items) => for batch in items.chunks(bulk.batch_size) {
      references = line_figures.resettle(edit tx, turn, invoice, batch)
      touched.extend(messages_of(edit tx, invoice.carrier_id, references))
    }
    :invoice_canceled(invoice) => {
      line_figures.cancel(edit tx, turn, invoice)
      touched = messages_billed_by(edit tx, invoice)
    }
  }

  for batch in touched.keys().sorted().chunks(bulk.batch_size) { reassess(edit tx, turn, batch) }
}

// Reassesses the messages whose figures a migration has found to be from an older rule.
pub fn catch_up() {
  loop {
    ids = db.all<Int>("select message_id from {access.stale_messages()} limit {bulk.batch_size}")
    if ids.is_empty() { return }
    turns.queue_for(:others, () => db.transaction(tx => {
      turn = access.take_turn(edit tx)
      reassess(edit tx, turn, ids.sorted())
      tx.execute("delete from {turn.stale_messages()} where message_id = any({ids})")
    }))
  }
}

// ## Finding the messages

// Returns the ids of the messages whose attempts this carrier knows by these references.
fn messages_of(edit tx: Tx, carrier_id: Id<Carriers>, references: [Text]) -> List<Int> {
  tx.all<Int>("""
    select message_id from unnest({references}::text[]) wanted (reference), lateral (
      select message_id from {access.attempts()}
      where carrier_id = {carrier_id} and attempt.reference = wanted.reference offset 0) found
    """)
}

data Listed is Row { item: Int, reference: Text }

fn messages_billed_by(edit tx: Tx, invoice: Invoice) -> Set<Int> {
  var message_ids = Set<Int>(), after = 0
  loop {
    batch = tx.all<Listed>("""
      select item, reference from {access.lines()}
      where invoice_id = {invoice.id} and item > {after} order by item limit {bulk.batch_size}
      """)
    after = (batch.last() else return message_ids).item
    references = batch.map(line => copy line.reference)
    message_ids.extend(messages_of(edit tx, invoice.carrier_id, references))
  }
}

// ## Reassessing them

data MessageRow is Row { id: Int, campaign_id: Int, parts: Parts, terms: CustomerTerms }
data AttemptRow is Row { message_id: Int, key: AttemptKey, terms: CarrierTerms, sent_at: Moment }
data ReceiptRow is Row { key: AttemptKey, receipt: Receipt }
data AssessmentRow is Row { message_id: Int, campaign_id: Int, figures: Figures }

// Starts again from all of each message's records, and never from its last figures, so the order of
// uploads can't leave a trace.
fn reassess(edit tx: Tx, turn: Turn, ids: [Int]) {
  attempts = load_attempts(edit tx, ids).group_by(row => row.message_id)
  receipts = load_receipts(edit tx, ids).group_by(row => copy row.key)
  lines = load_lines(edit tx, ids).group_by(line => copy line.key)

  var assessments = List<AssessmentRow>(), changed_lines = List<Line>(), gone = List<Int>()
  for message in load_messages(edit tx, ids) {
    tries = attempts.get(message.id) else {
      gone.push(message.id)
      continue
    }

    assessed = assessment.assess(Message {
      parts: message.parts,
      terms: message.terms,
      attempts: tries.map(attempt => Attempt {
        terms: attempt.terms,
        sent_at: attempt.sent_at,
        receipts: (receipts.get(attempt.key) else []).map(row => row.receipt),
        charges: (lines.get(attempt.key) else []).map(line => line.charge),
      }),
    })

    assessments.push(AssessmentRow {
      message_id: message.id,
      campaign_id: message.campaign_id,
      figures: assessed.figures,
    })

    for i, attempt in tries {
      for j, line in lines.get(attempt.key) else [] {
        verdict = assessed.verdicts[i][j]
        if verdict != line.verdict { changed_lines.push(Line { ..copy line, verdict }) }
      }
    }
  }

  line_figures.save(edit tx, turn, changed_lines)
  save_figures(edit tx, turn, assessments)
  if not gone.is_empty() { mark_gone(edit tx, turn, gone) }
}

// A message with no attempts isn't sold, so it has no figures. Its row is kept for its credit
// lines.
fn mark_gone(edit tx: Tx, turn: Turn, ids: [Int]) {
  tx.execute("delete from {turn.assessments()} where message_id = any({ids})")
  tx.execute("update {turn.messages()} set is_gone = true where id = any({ids})")
}

fn save_figures(edit tx: Tx, turn: Turn, assessments: [AssessmentRow]) {
  _ = tx.insert_all(turn.assessments(), assessments, on_conflict: """
    (message_id) do update set
      outcome = excluded.outcome, price = excluded.price, credit_due = excluded.credit_due,
      accepted = excluded.accepted, disputed = excluded.disputed, not_invoiced = excluded.not_invoiced,
      recovered = excluded.recovered, written_off = excluded.written_off, open = excluded.open
    """)
}

fn load_messages(edit tx: Tx, ids: [Int]) -> List<MessageRow> {
  tx.all<MessageRow>("""
    select message.id, campaign_id, parts, rule, price_per_part
    from {access.messages()}
    join {access.campaigns()} on campaign.id = campaign_id
    join {access.contracts()} on contract.id = contract_id
    where message.id = any({ids})
    """)
}

fn load_attempts(edit tx: Tx, ids: [Int]) -> List<AttemptRow> {
  tx.all<AttemptRow>("""
    select message_id, attempt.carrier_id, reference, rule, price_per_part, sent_at
    from {access.attempts()} join {access.routes()} on route.id = route_id
    where message_id = any({ids})
    """)
}

// Of those that differ only in their dates, the latest stands for them all. It counts if any does,
// and a part's latest delivery and latest reversal decide whether it has arrived.
fn load_receipts(edit tx: Tx, ids: [Int]) -> List<ReceiptRow> {
  tx.all<ReceiptRow>("""
    select carrier_id, reference, part, status, reported_at
    from {access.attempts()}, lateral (
      select part, status, max(reported_at) as reported_at from {access.receipts()}
      where receipt.carrier_id = attempt.carrier_id and receipt.reference = attempt.reference
      group by part, status) found
    where message_id = any({ids})
    """)
}

// In the order that they use up an attempt's billable parts.
fn load_lines(edit tx: Tx, ids: [Int]) -> List<Line> {
  tx.all<Line>("""
    select found.*
    from {access.attempts()}, lateral (
      select * from {access.lines_that_count()}
      where invoice_line.carrier_id = attempt.carrier_id
        and invoice_line.reference = attempt.reference
      offset 0) found
    where message_id = any({ids})
    order by invoice_id, item
    """)
}
