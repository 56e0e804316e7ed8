// Uploads of carriers' credit notes, each row of which is for one invoice line. A row is never
// changed, so a mistake is put right by a negative amount under another note's number.
import csv { Csv }
import error
import json { Json }
import sql { Row }
import server/db { Page, Tx }
import server/http { SignedIn }
import server/row_ids { Id }
import server/verbs { Verbs }
import ./access { Invoices, Turn }
import ./bulk
import ./fields { Paging, Reference }
import ./invoices { Item }
import ./money { Naira }
import ./reconcile
import ./uploads { Counts, Numbered }

pub fn add_routes(edit router: http.Router<Text>) {
  router.query("GET /invoices/:id/carrier-credits", list_credits)
  router.with(bulk.limits, group => group.write("POST /invoices/:id/carrier-credits", upload))
}

data Credit is Csv, Json, Row { note: Reference, item: Item, amount: Naira }

fn upload(_: SignedIn<Text>, id: Id<Invoices>, body: http.TextBody) -> Counts {
  uploads.save<Credit, Counts>(body, (tx, turn, rows) => {
    invoice = invoices.get_standing(edit tx, id)
    (added, touched) = uploads.in_batches(rows, batch => {
      check_items(edit tx, id, batch)
      (add_credits(edit tx, turn, id, batch), batch.map(credit => credit.row.item))
    })

    // A later row may bring a line back in range, so this waits for the whole file.
    items = touched.sorted()
    for batch in items.chunks(bulk.batch_size) { check_totals(edit tx, id, batch) }
    reconcile.follow(edit tx, turn, :credits_or_write_offs_added(invoice, items))
    Counts.of(added, rows.size)
  })
}

fn check_items(edit tx: Tx, id: Id<Invoices>, batch: [Numbered<Credit>]) {
  known = Set.of(tx.all<Int>("""
    select found.item from unnest({batch.map(credit => credit.row.item)}::bigint[]) wanted (item), lateral (
      select item from {access.lines()}
      where invoice_id = {id} and invoice_line.item = wanted.item offset 0) found
    """))
  if batch.first_where(credit => not known.has(credit.row.item)) is some(credit) {
    fail error.conflict(
      "The item on line {credit.line} isn't on the invoice.",
      code: "unknown_item",
    )
  }
}

data NewCredit is Row { invoice_id: Id<Invoices>, credit: Credit }

// Returns how many were new. A row may repeat what's stored or an earlier row, but not contradict
// it.
fn add_credits(edit tx: Tx, turn: Turn, id: Id<Invoices>, batch: [Numbered<Credit>]) -> Int {
  credits = batch.map(credit => NewCredit { invoice_id: id, credit: credit.row })
  added = tx.insert_all(turn.carrier_credits(), credits, on_conflict: "do nothing")
  if added == credits.size { return added }

  stored = Set.of(tx.all<Credit>("""
    select found.* from unnest(
      {batch.map(credit => credit.row.item)}::bigint[],
      {batch.map(credit => copy credit.row.note)}::text[]
    ) wanted (item, note), lateral (
      select note, item, amount from {access.carrier_credits()}
      where invoice_id = {id} and carrier_credit.item = wanted.item and carrier_credit.note = wanted.note
      offset 0) found
    """))
  if batch.first_where(credit => not stored.has(credit.row)) is some(credit) {
    fail error.conflict(
      "The note and item on line {credit.line} have another amount already.",
      code: "credit_taken",
    )
  }

  added
}

// The database compares them, since a total that's out of range may be too large to read.
fn check_totals(edit tx: Tx, id: Id<Invoices>, items: [Int]) {
  wrong = tx.one<Int>("""
    select item from unnest({items}::bigint[]) wanted (item), lateral (
      select sum(amount) as credited from {access.carrier_credits()}
      where invoice_id = {id} and carrier_credit.item = wanted.item) total
    where credited < 0 or credited > (
      select amount from {access.lines()} where invoice_id = {id} and invoice_line.item = wanted.item)
    order by item limit 1
    """)
  if wrong is some(item) {
    fail error.conflict(
      "The credits for item {item} would come to less than nothing, or more than it billed.",
      code: "credit_out_of_range",
    )
  }
}

fn list_credits(_: SignedIn<Text>, edit tx: Tx, id: Id<Invoices>, paging: Paging) -> Page<Credit> {
  _ = invoices.get(edit tx, id)
  tx.page<Credit>(access.carrier_credits().where("invoice_id = {id}"), "item, note", paging.page())
}
