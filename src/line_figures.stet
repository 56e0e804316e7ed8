// Stores what each invoice line is disputed for, why, and how much of that is settled. audit.stet
// decides those figures, and no other module writes a line. Apart from `add`, these functions are
// for reconcile.stet, which knows what else has to follow.
import sql { Row }
import server/db { Tx }
import ./access { Turn }
import ./audit { Charge, Verdict }
import ./invoices { Billed, Invoice }

pub data AttemptKey is Row { carrier_id: Int, reference: Text }

pub data Line is Row {
  invoice_id: Int,
  item: Int,
  key: AttemptKey,
  charge: Charge,
  verdict: Verdict,
}

// Adds the items that the invoice doesn't have yet, and returns how many that was. Each is disputed
// in full, until a reassessment finds its attempt.
pub fn add(edit tx: Tx, turn: Turn, invoice: Invoice, rows: [Billed]) -> Int {
  lines = rows.map(billed => {
    charge = Charge(billed.parts, billed.amount)
    Line {
      invoice_id: invoice.id.value,
      item: billed.item,
      key: AttemptKey { carrier_id: invoice.carrier_id.value, reference: billed.reference },
      charge,
      verdict: audit.unmatched(charge),
    }
  })

  tx.insert_all(turn.lines(), lines, on_conflict: "(invoice_id, item) do nothing")
}

pub fn save(edit tx: Tx, turn: Turn, lines: [Line]) {
  _ = tx.insert_all(turn.lines(), lines, on_conflict: """
    (invoice_id, item) do update set
      credits = excluded.credits, write_offs = excluded.write_offs,
      disputed = excluded.disputed, reason = excluded.reason,
      recovered = excluded.recovered, written_off = excluded.written_off, open = excluded.open,
      overcredited = excluded.overcredited
    """)
}

// Every line gets the same verdict, so none has to be loaded.
pub fn cancel(edit tx: Tx, turn: Turn, invoice: Invoice) {
  Verdict { disputed, reason, shares } = audit.canceled
  tx.execute("""
    update {turn.lines()} set
      disputed = {disputed}, reason = {reason},
      recovered = {shares.recovered}, written_off = {shares.written_off}, open = {shares.open},
      overcredited = {shares.overcredited}
    where invoice_id = {invoice.id} and (disputed, overcredited) <> ({disputed}, {shares.overcredited})
    """)
}

// For the lines of attempts that have been withdrawn.
pub fn unmatch(edit tx: Tx, turn: Turn, keys: [AttemptKey]) {
  var lines = tx.all<Line>("""
    select found.* from unnest(
      {keys.map(key => key.carrier_id)}::bigint[],
      {keys.map(key => copy key.reference)}::text[]
    ) wanted (carrier_id, reference), lateral (
      select * from {access.lines_that_count()}
      where invoice_line.carrier_id = wanted.carrier_id and invoice_line.reference = wanted.reference
      offset 0) found
    """)
  for edit line in lines { line.verdict = audit.unmatched(line.charge) }
  save(edit tx, turn, lines)
}

// Adds up these lines' credits and write-offs again, and splits each one's dispute by them. Returns
// the references that they bill.
pub fn resettle(edit tx: Tx, turn: Turn, invoice: Invoice, items: [Int]) -> List<Text> {
  var lines = tx.all<Line>("""
    select found.*,
      (select coalesce(sum(amount), 0) from {access.carrier_credits()}
        where invoice_id = {invoice.id} and carrier_credit.item = wanted.item) as credits,
      (select coalesce(sum(amount), 0) from {access.write_off_lines()}
        where invoice_id = {invoice.id} and write_off_line.item = wanted.item) as write_offs
    from unnest({items}::bigint[]) wanted (item), lateral (
      select invoice_id, item, carrier_id, reference, parts, amount, disputed, reason,
        recovered, written_off, open, overcredited
      from {access.lines()}
      where invoice_id = {invoice.id} and invoice_line.item = wanted.item offset 0) found
    """)
  for edit line in lines {
    line.verdict = line.charge.disputed_for(line.verdict.disputed, line.verdict.reason)
  }

  save(edit tx, turn, lines)
  lines.map(line => copy line.key.reference)
}
