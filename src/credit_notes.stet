// The credit notes that refund our customers. (What carriers credit us is in carrier_credits.stet.)
// Each has, for each of a campaign's messages, the difference between the credit that's due and
// what earlier notes gave. A note is final, so a late delivery is a negative line in the next one.
import error
import json { Json }
import sql { Row, Rows }
import server/db { Page, Tx }
import server/http { Created, SignedIn }
import server/row
import server/row_ids { Id }
import server/verbs { Verbs }
import ./access { Campaigns, CreditNotes, Customers, Turn }
import ./bulk
import ./campaigns
import ./documents { Due, Issued }
import ./fields { Paging }
import ./money { Naira }
import ./turns

pub fn add_routes(edit router: http.Router<Text>) {
  router.read("GET /credit-notes", list_notes)
  router.with(bulk.limits, group => {
    group.write("POST /campaigns/:id/credit-notes", post_note)
    group.query("GET /credit-notes/:id/lines", list_lines)
  })
}

data CreditNote is Json, Row {
  id: Id<CreditNotes>,
  campaign_id: Id<Campaigns>,
  customer_id: Id<Customers>,
  lines: Int,
  amount: Naira,
  issued_by: Int,
  issued_at: Moment,
}

// Without `offset 0`, Postgres may read every campaign's messages to get these in order.
fn due_in(campaign_id: Id<Campaigns>) -> Rows<Due> {
  all: Rows<Due> = """
    select message_id as key, outcome as reason, credit_due - (
      select coalesce(sum(amount), 0) from {access.credit_note_lines()}
      where credit_line.message_id = due.message_id) as amount
    from (
      select message_id, outcome, credit_due from {access.assessments()} where campaign_id = {campaign_id}
      union all
      select id, 'withdrawn', 0 from {access.messages()} where campaign_id = {campaign_id} and is_gone) due
    offset 0
    """
  all.where("amount <> 0")
}

fn post_note(
  operator: SignedIn<Text>,
  request: http.Request,
  body: http.Body,
  id: Id<Campaigns>,
) -> Created<Issued<CreditNote>> {
  Created(turns.change(operator.id, request, body, (tx, turn) => {
    issue(edit tx, turn, operator, id)
  }))
}

fn issue(
  edit tx: Tx,
  turn: Turn,
  operator: SignedIn<Text>,
  id: Id<Campaigns>,
) -> Issued<CreditNote> {
  campaign = campaigns.get(edit tx, id)
  draft =
    documents.draft(edit tx, due_in(id), if_none: "Earlier notes have credited just what's due.")
  customer_id = row.required(
    tx.one<Int>("select customer_id from {access.contracts()} where id = {campaign.contract_id}")
  )
  note = row.required(tx.execute_one<CreditNote>("""
    insert into {turn.credit_notes()} (campaign_id, customer_id, lines, amount, issued_by)
    values ({id}, {customer_id}, {draft.total.lines}, {draft.total.amount}, {access.account_of(operator.id)})
    returning *
    """))
  tx.execute("""
    insert into {turn.credit_note_lines()} (note_id, message_id, outcome, amount)
    select {note.id}, key, reason, amount from {draft.lines} line
    """)
  draft.issued_as(note)
}

data Filter is http.Query { campaign_id: Int? = none, customer_id: Int? = none }

fn list_notes(_: SignedIn<Text>, filter: Filter, paging: Paging) -> Page<CreditNote> {
  var notes = access.credit_notes()
  if filter.campaign_id is some(id) { notes = notes.where("campaign_id = {id}") }
  if filter.customer_id is some(id) { notes = notes.where("customer_id = {id}") }
  db.page<CreditNote>(notes, "id", paging.page())
}

// A message's outcome, or `withdrawn` if it's gone.
type LineOutcome = delivered | failed | pending | withdrawn
LineOutcome is Json
LineOutcome is Row

// The outcome is as it was when the note was issued.
data CreditNoteLine is Json, Row { message: Text, outcome: LineOutcome, amount: Naira }

fn list_lines(
  _: SignedIn<Text>,
  edit tx: Tx,
  id: Id<CreditNotes>,
  paging: Paging,
) -> Page<CreditNoteLine> {
  note = error.found(tx.find<CreditNote>(access.credit_notes(), id))
  lines: Rows<CreditNoteLine> = """
    select reference as message, outcome, amount
    from {access.messages()}, lateral (
      select note_id, outcome, amount from {access.credit_note_lines()}
      where credit_line.message_id = message.id offset 0) found
    where campaign_id = {note.campaign_id} and note_id = {id}
    """
  tx.page<CreditNoteLine>(lines, "message", paging.page())
}
