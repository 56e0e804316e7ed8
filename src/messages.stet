// Shows what was decided about a campaign's messages, and the records that it was decided from.
import error
import json { Json }
import sql { Row, Rows }
import server/db { Page, Tx }
import server/http { SignedIn }
import server/row_ids { Id }
import server/verbs { Verbs }
import ./access { Campaigns }
import ./assessment { Figures }
import ./campaigns
import ./audit { Reason }
import ./contracts { Naira }
import ./fields { Paging }
import ./outcome { Outcome, Parts, Status }

pub fn add_routes(edit router: http.Router<Text>) {
  router.query("GET /campaigns/:id/messages", list_messages)
  router.query("GET /campaigns/:id/messages/:message*", show_message)
}

data Assessed is Json, Row { message: Text, parts: Parts, figures: Figures }

fn assessed_in(campaign_id: Id<Campaigns>) -> Rows<Assessed> {
  """
    select reference as message, parts, outcome, price, credit_due, accepted, disputed, not_invoiced
    from {access.messages()} join {access.assessments()} on message_id = message.id
    where message.campaign_id = {campaign_id}
    """
}

data Filter is http.Query { outcome: Outcome? = none }

fn list_messages(
  _: SignedIn<Text>,
  edit tx: Tx,
  id: Id<Campaigns>,
  filter: Filter,
  paging: Paging,
) -> Page<Assessed> {
  _ = campaigns.get(edit tx, id)
  var rows = assessed_in(id)
  if filter.outcome is some(wanted) { rows = rows.where("outcome = {wanted}") }
  tx.page<Assessed>(rows, "message", paging.page())
}

data Attempt is Json, Row { carrier_id: Int, route: Text, reference: Text, sent_at: Moment }
data Receipt is Json, Row { part: Int, status: Status, reported_at: Moment }

data Line is Row {
  invoice_id: Int,
  item: Int,
  parts: Int,
  amount: Naira,
  disputed: Naira,
  reason: Reason?,
}

Line is Json { writes_null = true }

data Evidence is Json { attempt: Attempt, receipts: List<Receipt>, invoice_lines: List<Line> }
data Explained is Json { message: Text, parts: Parts, figures: Figures, attempts: List<Evidence> }

fn show_message(
  _: SignedIn<Text>,
  edit tx: Tx,
  id: Id<Campaigns>,
  message: http.WithSlashes,
) -> Explained {
  assessed = error.found(
    tx.one<Assessed>("select * from {assessed_in(id)} assessed where message = {message.text}")
  )
  tries = tx.all<Attempt>("""
    select attempt.carrier_id, route.name as route, attempt.reference, sent_at
    from {access.messages()}
    join {access.attempts()} on message_id = message.id
    join {access.routes()} on route.id = route_id
    where campaign_id = {id} and message.reference = {message.text}
    order by sent_at, attempt.carrier_id, attempt.reference
    """)

  var attempts = List<Evidence>()
  for attempt in tries { attempts.push(load_evidence(edit tx, attempt)) }
  Explained {
    message: assessed.message,
    parts: assessed.parts,
    figures: assessed.figures,
    attempts,
  }
}

fn load_evidence(edit tx: Tx, attempt: Attempt) -> Evidence {
  receipts = tx.all<Receipt>("""
    select part, status, reported_at from {access.receipts()}
    where carrier_id = {attempt.carrier_id} and reference = {attempt.reference}
    order by part, reported_at, status
    """)
  invoice_lines = tx.all<Line>("""
    select invoice_id, item, parts, amount, disputed, reason from {access.lines_that_count()}
    where carrier_id = {attempt.carrier_id} and reference = {attempt.reference}
    order by invoice_id, item
    """)
  Evidence { attempt, receipts, invoice_lines }
}
