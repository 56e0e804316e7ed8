// Keeps the stored figures of messages and invoice lines true. Whatever changes a record calls
// `reassess` before it commits. That starts again from all of the message's records, and never from
// its last figures, so the order of uploads can't leave a trace.
import sql { Row }
import server/db { Tx }
import server/row_ids { Id }
import ./access { Carriers, Turn }
import ./assessment { Attempt, Figures, Message }
import ./audit { Charge, Verdict }
import ./contracts { CarrierTerms, CustomerTerms }
import ./invoices { Invoice }
import ./line_figures { AttemptKey, Line }
import ./outcome { Parts, Receipt }
import ./turns
import ./uploads

// Returns the ids of the messages whose attempts this carrier knows by these references.
pub fn messages_of(edit tx: Tx, carrier_id: Id<Carriers>, references: [Text]) -> List<Int> {
  tx.all<Int>("""
    select message_id from unnest({references}::text[]) wanted (reference), lateral (
      select message_id from {access.attempts()}
      where carrier_id = {carrier_id} and attempt.reference = wanted.reference offset 0) found
    """)
}

pub fn reassess(edit tx: Tx, turn: Turn, message_ids: Set<Int>) {
  for batch in message_ids.keys().sorted().chunks(uploads.batch_size) {
    reassess_batch(edit tx, turn, batch)
  }
}

// For lines that have new credits or write-offs. Each is saved here, since `reassess` only finds
// those that match an attempt.
pub fn resettle(edit tx: Tx, turn: Turn, invoice: Invoice, items: [Int]) {
  var touched = Set<Int>()
  for batch in items.chunks(uploads.batch_size) {
    references = line_figures.resettle(edit tx, turn, invoice, batch)
    touched.extend(messages_of(edit tx, invoice.carrier_id, references))
  }

  reassess(edit tx, turn, touched)
}

// Reassesses the messages whose figures a migration has found to be from an older rule.
pub fn catch_up() {
  loop {
    ids = db.all<Int>("select message_id from {access.stale_messages()} limit {uploads.batch_size}")
    if ids.is_empty() { return }
    turns.queue_for(:others, () => db.transaction(tx => {
      turn = access.take_turn(edit tx)
      reassess(edit tx, turn, Set.of(ids))
      tx.execute("delete from {turn.stale_messages()} where message_id = any({ids})")
    }))
  }
}

data MessageRow is Row { id: Int, campaign_id: Int, parts: Parts, terms: CustomerTerms }
data AttemptRow is Row { message_id: Int, key: AttemptKey, terms: CarrierTerms, sent_at: Moment }
data ReceiptRow is Row { key: AttemptKey, receipt: Receipt }
data AssessmentRow is Row { message_id: Int, campaign_id: Int, figures: Figures }

fn reassess_batch(edit tx: Tx, turn: Turn, ids: [Int]) {
  attempts = load_attempts(edit tx, ids).group_by(row => row.message_id)
  receipts = load_receipts(edit tx, ids).group_by(row => copy row.key)
  lines = load_lines(edit tx, ids).group_by(line => copy line.key)

  var assessments = List<AssessmentRow>(), changed_lines = List<Line>(), gone = List<Int>()
  for message in load_messages(edit tx, ids) {
    tries = attempts.get(message.id) else {
      gone.push(message.id)
      continue
    }

    assessed = assessment.assess(Message {
      parts: message.parts,
      terms: message.terms,
      attempts: tries.map(attempt => Attempt {
        terms: attempt.terms,
        sent_at: attempt.sent_at,
        receipts: (receipts.get(attempt.key) else []).map(row => row.receipt),
        charges: (lines.get(attempt.key) else []).map(line => line.charge),
      }),
    })

    assessments.push(AssessmentRow {
      message_id: message.id,
      campaign_id: message.campaign_id,
      figures: assessed.figures,
    })

    for i, attempt in tries {
      for j, line in lines.get(attempt.key) else [] {
        verdict = assessed.verdicts[i][j]
        if verdict != line.verdict { changed_lines.push(Line { ..copy line, verdict }) }
      }
    }
  }

  line_figures.save(edit tx, turn, changed_lines)
  save_figures(edit tx, turn, assessments)
  if not gone.is_empty() { mark_gone(edit tx, turn, gone) }
}

// A message with no attempts isn't sold, so it has no figures. Its row is kept for its credit
// lines.
fn mark_gone(edit tx: Tx, turn: Turn, ids: [Int]) {
  tx.execute("delete from {turn.assessments()} where message_id = any({ids})")
  tx.execute("update {turn.messages()} set is_gone = true where id = any({ids})")
}

fn save_figures(edit tx: Tx, turn: Turn, assessments: [AssessmentRow]) {
  _ = tx.insert_all(turn.assessments(), assessments, on_conflict: """
    (message_id) do update set
      outcome = excluded.outcome, price = excluded.price, credit_due = excluded.credit_due,
      accepted = excluded.accepted, disputed = excluded.disputed, not_invoiced = excluded.not_invoiced,
      recovered = excluded.recovered, written_off = excluded.written_off, open = excluded.open
    """)
}

fn load_messages(edit tx: Tx, ids: [Int]) -> List<MessageRow> {
  tx.all<MessageRow>("""
    select message.id, campaign_id, parts, rule, price_per_part
    from {access.messages()}
    join {access.campaigns()} on campaign.id = campaign_id
    join {access.contracts()} on contract.id = contract_id
    where message.id = any({ids})
    """)
}

fn load_attempts(edit tx: Tx, ids: [Int]) -> List<AttemptRow> {
  tx.all<AttemptRow>("""
    select message_id, attempt.carrier_id, reference, rule, price_per_part, sent_at
    from {access.attempts()} join {access.routes()} on route.id = route_id
    where message_id = any({ids})
    """)
}

// Of those that differ only in their dates, the latest stands for them all. It counts if any does,
// and a part's latest delivery and latest reversal decide whether it has arrived.
fn load_receipts(edit tx: Tx, ids: [Int]) -> List<ReceiptRow> {
  tx.all<ReceiptRow>("""
    select carrier_id, reference, part, status, reported_at
    from {access.attempts()}, lateral (
      select part, status, max(reported_at) as reported_at from {access.receipts()}
      where receipt.carrier_id = attempt.carrier_id and receipt.reference = attempt.reference
      group by part, status) found
    where message_id = any({ids})
    """)
}

// In the order that they use up an attempt's billable parts.
fn load_lines(edit tx: Tx, ids: [Int]) -> List<Line> {
  tx.all<Line>("""
    select found.*
    from {access.attempts()}, lateral (
      select * from {access.lines_that_count()}
      where invoice_line.carrier_id = attempt.carrier_id
        and invoice_line.reference = attempt.reference
      offset 0) found
    where message_id = any({ids})
    order by invoice_id, item
    """)
}
