// Carriers' invoices. A month's lines may not fit in one file, so an invoice is added first, and
// its lines are uploaded in as many files as it takes.
import csv { Csv }
import error
import format
import json { Json }
import sql { Row }
import server/db { Page, Tx }
import server/http { Created, SignedIn }
import server/row
import server/row_ids { Id }
import server/verbs { Verbs }
import ./access { Carriers, Invoices, Turn }
import ./audit { Amount, BilledParts, Reason }
import ./bulk
import ./carriers
import ./fields { Paging, Reference }
import ./line_figures
import ./money { Naira }
import ./reconcile
import ./settlement { Settlement }
import ./turns
import ./uploads { Counts, Numbered }

pub fn add_routes(edit router: http.Router<Text>) {
  router.change("POST /carriers/:id/invoices", add_invoice)
  router.query("GET /carriers/:id/invoices", list_invoices)
  router.with(bulk.limits, group => {
    group.query("GET /invoices/:id", show_balance)
    group.write("POST /invoices/:id/lines", upload)
    group.query("GET /invoices/:id/lines", list_lines)
    group.write("POST /invoices/:id/cancel", post_cancel)
  })
}

data NewInvoice is Json { number: Reference }

pub data Invoice is Json, Row {
  id: Id<Invoices>,
  carrier_id: Id<Carriers>,
  number: Text,
  is_canceled: Bool,
}

fn add_invoice(
  _: SignedIn<Text>,
  edit tx: Tx,
  id: Id<Carriers>,
  new: NewInvoice,
) -> Created<Invoice> {
  carriers.check_exists(edit tx, id)
  added = tx.execute_one<Invoice>("""
    insert into {access.invoices()} (carrier_id, number) values ({id}, {new.number})
    on conflict do nothing returning *
    """)
  Created(added else fail error.conflict(code: "number_taken"))
}

fn list_invoices(
  _: SignedIn<Text>,
  edit tx: Tx,
  id: Id<Carriers>,
  paging: Paging,
) -> Page<Invoice> {
  carriers.check_exists(edit tx, id)
  tx.page<Invoice>(access.invoices().where("carrier_id = {id}"), "id", paging.page())
}

// Fails with 404 if there's no such invoice.
pub fn get(edit tx: Tx, id: Id<Invoices>) -> Invoice {
  error.found(tx.find<Invoice>(access.invoices(), id))
}

// Also fails with 409 if it's canceled.
pub fn get_standing(edit tx: Tx, id: Id<Invoices>) -> Invoice {
  invoice = get(edit tx, id)
  if invoice.is_canceled { fail error.conflict(code: "invoice_canceled") }
  invoice
}

// Nothing on a canceled invoice is either accepted or disputed.
data Totals is Json, Row {
  lines: Int,
  billed: Naira,
  accepted: Naira,
  disputed: Naira,
  shares: format.Flat<Settlement>,
  payable: Naira,
}

// `raised` is what the notices so far have disputed.
data Balance is Json { invoice: Invoice, totals: Totals, raised: Naira }

fn show_balance(_: SignedIn<Text>, edit tx: Tx, id: Id<Invoices>) -> Balance {
  invoice = get(edit tx, id)
  totals = row.required(tx.one<Totals>("""
    select
      count(*) as lines,
      coalesce(sum(amount), 0) as billed,
      coalesce(sum(amount - disputed) filter (where not {invoice.is_canceled}), 0) as accepted,
      coalesce(sum(disputed), 0) as disputed,
      coalesce(sum(recovered), 0) as recovered,
      coalesce(sum(written_off), 0) as written_off,
      coalesce(sum(open), 0) as open,
      coalesce(sum(overcredited), 0) as overcredited,
      coalesce(sum(amount - disputed + written_off) filter (where not {invoice.is_canceled}), 0) as payable
    from {access.lines()} where invoice_id = {id}
    """))
  raised = row.required(
    tx.one<Naira>("select coalesce(sum(amount), 0) from {access.notices()} where invoice_id = {id}")
  )
  Balance { invoice, totals, raised }
}

fn post_cancel(
  operator: SignedIn<Text>,
  request: http.Request,
  body: http.Body,
  id: Id<Invoices>,
) -> Invoice {
  turns.change(operator.id, request, body, (tx, turn) => cancel(edit tx, turn, id))
}

// For an invoice that was uploaded by mistake, or that the carrier has replaced. Its lines are
// kept, but no longer count, so another invoice may bill those parts, and have its number.
fn cancel(edit tx: Tx, turn: Turn, id: Id<Invoices>) -> Invoice {
  invoice = get(edit tx, id)
  if invoice.is_canceled { return invoice }
  tx.execute("update {access.invoices()} set is_canceled = true where id = {id}")
  reconcile.follow(edit tx, turn, :invoice_canceled(invoice))
  Invoice { ..invoice, is_canceled: true }
}

// A line's number on its invoice. It's what tells a file that was sent twice from a carrier that
// billed twice.
pub type Item = Int where 1 <= it
pub data Billed is Csv, Row { item: Item, reference: Reference, parts: BilledParts, amount: Amount }

fn upload(_: SignedIn<Text>, id: Id<Invoices>, body: http.TextBody) -> Counts {
  uploads.save<Billed, Counts>(body, (tx, turn, rows) => {
    invoice = get_standing(edit tx, id)
    (added, references) = uploads.in_batches(rows, batch => {
      (add_lines(edit tx, turn, invoice, batch), batch.map(billed => copy billed.row.reference))
    })

    reconcile.follow(edit tx, turn, :receipts_or_lines_added(invoice.carrier_id, references))
    Counts.of(added, rows.size)
  })
}

// Returns how many were new. A row may repeat what's stored or an earlier row, but not contradict
// it.
fn add_lines(edit tx: Tx, turn: Turn, invoice: Invoice, batch: [Numbered<Billed>]) -> Int {
  rows = batch.map(billed => copy billed.row)
  added = line_figures.add(edit tx, turn, invoice, rows)
  if added == rows.size { return added }

  stored = Set.of(tx.all<Billed>("""
    select found.* from unnest({rows.map(row => row.item)}::bigint[]) wanted (item), lateral (
      select item, reference, parts, amount from {access.lines()}
      where invoice_id = {invoice.id} and invoice_line.item = wanted.item offset 0) found
    """))
  if batch.first_where(billed => not stored.has(billed.row)) is some(billed) {
    fail error.conflict(
      "The item on line {billed.line} has other details already.",
      code: "item_taken",
    )
  }

  added
}

data CheckedLine is Row {
  item: Int,
  reference: Text,
  parts: Int,
  amount: Naira,
  disputed: Naira,
  reason: Reason?,
  shares: format.Flat<Settlement>,
}

CheckedLine is Json { writes_null = true }

data Filter is http.Query { disputed: Bool? = none, open: Bool? = none }

fn list_lines(
  _: SignedIn<Text>,
  edit tx: Tx,
  id: Id<Invoices>,
  filter: Filter,
  paging: Paging,
) -> Page<CheckedLine> {
  _ = get(edit tx, id)
  var lines = access.lines().where("invoice_id = {id}")
  if filter.disputed is some(wanted) { lines = lines.where("(disputed > 0) = {wanted}") }
  if filter.open is some(wanted) { lines = lines.where("(open > 0) = {wanted}") }
  tx.page<CheckedLine>(lines, "item", paging.page())
}
