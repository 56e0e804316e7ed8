// The notices that tell a carrier what we dispute, which the routes and tables call disputes. Each
// has, for each of an invoice's lines, the difference between what's disputed now and what earlier
// notices raised. A notice is final, so a late receipt that justifies a charge is a negative line
// in the next one, and a new reason for the same amount is a line of 0.
import error
import json { Json }
import sql { Row, Rows }
import server/db { Page, Tx }
import server/http { Created, SignedIn }
import server/row
import server/row_ids { Id }
import server/verbs { Verbs }
import ./access { Carriers, Invoices, Notices, Turn }
import ./audit { Reason }
import ./bulk
import ./documents { Due, Issued }
import ./fields { Paging }
import ./invoices
import ./money { Naira }
import ./turns

pub fn add_routes(edit router: http.Router<Text>) {
  router.read("GET /disputes", list_notices)
  router.with(bulk.limits, group => {
    group.write("POST /invoices/:id/disputes", post_notice)
    group.query("GET /disputes/:id/lines", list_lines)
  })
}

data Notice is Json, Row {
  id: Id<Notices>,
  invoice_id: Id<Invoices>,
  carrier_id: Id<Carriers>,
  lines: Int,
  amount: Naira,
  issued_by: Int,
  issued_at: Moment,
}

fn due_in(invoice_id: Id<Invoices>) -> Rows<Due> {
  """
    select item as key, reason, disputed - raised as amount
    from {access.lines()}, lateral (
      select
        coalesce(sum(dispute_line.amount), 0) as raised,
        (array_agg(dispute_line.reason order by dispute_id desc))[1] as latest_reason
      from {access.notice_lines()}
      where dispute_line.invoice_id = invoice_line.invoice_id
        and dispute_line.item = invoice_line.item) told
    where invoice_id = {invoice_id} and (disputed <> raised or reason is distinct from latest_reason)
    """
}

fn post_notice(
  operator: SignedIn<Text>,
  request: http.Request,
  body: http.Body,
  id: Id<Invoices>,
) -> Created<Issued<Notice>> {
  Created(turns.change(operator.id, request, body, (tx, turn) => {
    issue(edit tx, turn, operator, id)
  }))
}

fn issue(edit tx: Tx, turn: Turn, operator: SignedIn<Text>, id: Id<Invoices>) -> Issued<Notice> {
  invoice = invoices.get(edit tx, id)
  draft = documents.draft(edit tx, due_in(id), if_none: "Nothing is left to raise or to withdraw.")
  notice = row.required(tx.execute_one<Notice>("""
    insert into {turn.notices()} (invoice_id, carrier_id, lines, amount, issued_by)
    values ({id}, {invoice.carrier_id}, {draft.total.lines}, {draft.total.amount}, {access.account_of(operator.id)})
    returning *
    """))
  tx.execute("""
    insert into {turn.notice_lines()} (dispute_id, invoice_id, item, reason, amount)
    select {notice.id}, {id}, key, reason, amount from {draft.lines} line
    """)
  draft.issued_as(notice)
}

data Filter is http.Query { invoice_id: Int? = none, carrier_id: Int? = none }

fn list_notices(_: SignedIn<Text>, filter: Filter, paging: Paging) -> Page<Notice> {
  var notices = access.notices()
  if filter.invoice_id is some(id) { notices = notices.where("invoice_id = {id}") }
  if filter.carrier_id is some(id) { notices = notices.where("carrier_id = {id}") }
  db.page<Notice>(notices, "id", paging.page())
}

// A line has no reason if it withdraws all that was raised.
data NoticeLine is Row { item: Int, reference: Text, billed: Naira, reason: Reason?, amount: Naira }

NoticeLine is Json { writes_null = true }

fn list_lines(_: SignedIn<Text>, edit tx: Tx, id: Id<Notices>, paging: Paging) -> Page<NoticeLine> {
  notice = error.found(tx.find<Notice>(access.notices(), id))
  lines: Rows<NoticeLine> = """
    select item, reference, billed, reason, amount
    from {access.notice_lines()}, lateral (
      select reference, amount as billed from {access.lines()}
      where invoice_line.invoice_id = dispute_line.invoice_id and invoice_line.item = dispute_line.item
      offset 0) found
    where invoice_id = {notice.invoice_id} and dispute_id = {id}
    """
  tx.page<NoticeLine>(lines, "item", paging.page())
}
