// Write-offs, which give up what a carrier won't credit. Each takes only what the carrier has been
// asked for by a notice. It's final, though how much of it counts follows each line's dispute.
import error
import json { Json }
import sql { Row, Rows }
import server/db { Page, Tx }
import server/http { Created, SignedIn, Staff }
import server/row
import server/row_ids { Id }
import server/verbs { Verbs }
import ./access { Invoices, Turn, WriteOffs }
import ./audit { Reason }
import ./bulk
import ./documents { Due, Issued }
import ./fields { Paging }
import ./invoices
import ./money { Naira }
import ./reconcile
import ./turns

pub fn add_routes(edit router: http.Router<Text>) {
  router.query("GET /invoices/:id/write-offs", list_write_offs)
  router.with(bulk.limits, group => {
    group.write("POST /invoices/:id/write-offs", post_write_off)
    group.query("GET /write-offs/:id/lines", list_lines)
  })
}

data WriteOff is Json, Row {
  id: Id<WriteOffs>,
  invoice_id: Id<Invoices>,
  lines: Int,
  amount: Naira,
  issued_by: Int,
  issued_at: Moment,
}

data Filter { reason: Reason? = none }

// A write-off is final, so an empty reason mustn't be taken to mean all of them.
Filter is http.Query { null_is_none = false }

fn due_in(invoice_id: Id<Invoices>, filter: Filter) -> Rows<Due> {
  var lines = access.lines().where("invoice_id = {invoice_id} and open > 0")
  if filter.reason is some(wanted) { lines = lines.where("reason = {wanted}") }
  """
    select item as key, reason, open - unraised as amount
    from {lines}, lateral (
      select greatest(invoice_line.disputed - coalesce(sum(dispute_line.amount), 0), 0) as unraised
      from {access.notice_lines()}
      where dispute_line.invoice_id = invoice_line.invoice_id
        and dispute_line.item = invoice_line.item) told
    where open > unraised
    """
}

fn post_write_off(
  admin: Staff<Text>,
  request: http.Request,
  body: http.Body,
  id: Id<Invoices>,
  filter: Filter,
) -> Created<Issued<WriteOff>> {
  option = turns.Option { name: "reason", value: filter.reason.map(reason => copy reason.name) }
  Created(turns.change(admin.id, request, body, option, (tx, turn) => {
    issue(edit tx, turn, admin, id, filter)
  }))
}

fn issue(
  edit tx: Tx,
  turn: Turn,
  admin: Staff<Text>,
  id: Id<Invoices>,
  filter: Filter,
) -> Issued<WriteOff> {
  invoice = invoices.get(edit tx, id)
  draft = documents.draft(
    edit tx,
    due_in(id, filter),
    if_none: "Nothing is both open and raised by a notice.",
  )
  write_off = row.required(tx.execute_one<WriteOff>("""
    insert into {turn.write_offs(admin)} (invoice_id, lines, amount, issued_by)
    values ({id}, {draft.total.lines}, {draft.total.amount}, {access.account_of(admin.id)})
    returning *
    """))
  items = tx.execute_all<Int>("""
    insert into {turn.write_off_lines(admin)} (write_off_id, invoice_id, item, reason, amount)
    select {write_off.id}, {id}, key, reason, amount from {draft.lines} line
    returning item
    """)
  reconcile.follow(edit tx, turn, :credits_or_write_offs_added(invoice, items))
  draft.issued_as(write_off)
}

fn list_write_offs(
  _: SignedIn<Text>,
  edit tx: Tx,
  id: Id<Invoices>,
  paging: Paging,
) -> Page<WriteOff> {
  _ = invoices.get(edit tx, id)
  tx.page<WriteOff>(access.write_offs().where("invoice_id = {id}"), "id", paging.page())
}

// The reason is as it was when the write-off was issued.
data WriteOffLine is Json, Row { item: Int, reference: Text, reason: Reason, amount: Naira }

fn list_lines(
  _: SignedIn<Text>,
  edit tx: Tx,
  id: Id<WriteOffs>,
  paging: Paging,
) -> Page<WriteOffLine> {
  write_off = error.found(tx.find<WriteOff>(access.write_offs(), id))
  lines: Rows<WriteOffLine> = """
    select item, reference, reason, amount
    from {access.write_off_lines()}, lateral (
      select reference from {access.lines()}
      where invoice_line.invoice_id = write_off_line.invoice_id and invoice_line.item = write_off_line.item
      offset 0) found
    where invoice_id = {write_off.invoice_id} and write_off_id = {id}
    """
  tx.page<WriteOffLine>(lines, "item", paging.page())
}
