// Shows what was decided about a campaign's messages, and the records that it was decided from.
import error
import format
import json { Json }
import sql { Row, Rows }
import server/db { Page, Tx }
import server/http { SignedIn }
import server/row_ids { Id }
import server/verbs { Verbs }
import ./access { Campaigns }
import ./assessment { Figures }
import ./audit { Reason }
import ./bulk
import ./campaigns
import ./fields { Paging }
import ./line_figures { AttemptKey }
import ./money { Naira }
import ./outcome { Outcome, Parts, Status }
import ./settlement { Settlement }

pub fn add_routes(edit router: http.Router<Text>) {
  router.query("GET /campaigns/:id/messages", list_messages)
  router.with(bulk.limits, group => {
    group.query("GET /campaigns/:id/messages/:message*", show_message)
  })
}

data Assessed is Json, Row { message: Text, parts: Parts, figures: Figures }

fn assessed_in(campaign_id: Id<Campaigns>) -> Rows<Assessed> {
  """
    select reference as message, parts, outcome, price, credit_due, accepted, disputed, not_invoiced,
      recovered, written_off, open
    from {access.messages()} join {access.assessments()} on message_id = message.id
    where message.campaign_id = {campaign_id}
    """
}

data Filter is http.Query { outcome: Outcome? = none }

fn list_messages(
  _: SignedIn<Text>,
  edit tx: Tx,
  id: Id<Campaigns>,
  filter: Filter,
  paging: Paging,
) -> Page<Assessed> {
  _ = campaigns.get(edit tx, id)
  var rows = assessed_in(id)
  if filter.outcome is some(wanted) { rows = rows.where("outcome = {wanted}") }
  tx.page<Assessed>(rows, "message", paging.page())
}

data Attempt is Json, Row { carrier_id: Int, route: Text, reference: Text, sent_at: Moment }
data Receipt is Json, Row { part: Int, status: Status, reported_at: Moment }

data Line is Row {
  invoice_id: Int,
  item: Int,
  parts: Int,
  amount: Naira,
  disputed: Naira,
  reason: Reason?,
  shares: format.Flat<Settlement>,
}

Line is Json { writes_null = true }

data Evidence is Json { attempt: Attempt, receipts: List<Receipt>, invoice_lines: List<Line> }
data Explained is Json { message: Text, parts: Parts, figures: Figures, attempts: List<Evidence> }

fn show_message(
  _: SignedIn<Text>,
  edit tx: Tx,
  id: Id<Campaigns>,
  message: http.WithSlashes,
) -> Explained {
  assessed = error.found(
    tx.one<Assessed>("select * from {assessed_in(id)} assessed where message = {message.text}")
  )
  Explained {
    message: assessed.message,
    parts: assessed.parts,
    figures: assessed.figures,
    attempts: load_evidence(edit tx, attempts_of(id, message.text)),
  }
}

fn attempts_of(campaign_id: Id<Campaigns>, message: Str) -> Rows<Attempt> {
  """
    select attempt.carrier_id, route.name as route, attempt.reference, sent_at
    from {access.messages()}
    join {access.attempts()} on message_id = message.id
    join {access.routes()} on route.id = route_id
    where campaign_id = {campaign_id} and message.reference = {message}
    """
}

data ReceiptRow is Row { key: AttemptKey, receipt: Receipt }
data LineRow is Row { key: AttemptKey, line: Line }

fn load_evidence(edit tx: Tx, tries: Rows<Attempt>) -> List<Evidence> {
  attempts = tx.all<Attempt>("select * from {tries} tried order by sent_at, carrier_id, reference")
  receipts = tx.all<ReceiptRow>("""
    select carrier_id, reference, part, status, reported_at
    from {tries} tried join {access.receipts()} using (carrier_id, reference)
    order by part, reported_at, status
    """)
    .group_by(row => copy row.key)
  lines = tx.all<LineRow>("""
    select carrier_id, reference, invoice_id, item, parts, amount, disputed, reason,
      recovered, written_off, open, overcredited
    from {tries} tried join {access.lines_that_count()} using (carrier_id, reference)
    order by invoice_id, item
    """)
    .group_by(row => copy row.key)

  attempts.map(attempt => {
    key = AttemptKey { carrier_id: attempt.carrier_id, reference: attempt.reference }
    Evidence {
      attempt,
      receipts: (receipts.get(key) else [])
        .map(row => row.receipt)
        .filter(receipt => outcome.is_timely(receipt.reported_at, attempt.sent_at)),
      invoice_lines: (lines.get(key) else []).map(row => row.line),
    }
  })
}
