// Shows what was decided about a campaign's messages.
import json { Json }
import sql { Row, Rows }
import server/db { Page, Tx }
import server/http { SignedIn }
import server/row_ids { Id }
import server/verbs { Verbs }
import ./access { Campaigns }
import ./assessment { Figures }
import ./campaigns
import ./fields { Paging }
import ./outcome { Outcome, Parts }

pub fn add_routes(edit router: http.Router<Text>) {
  router.query("GET /campaigns/:id/messages", list_messages)
}

data Assessed is Json, Row { message: Text, parts: Parts, figures: Figures }

fn assessed_in(campaign_id: Id<Campaigns>) -> Rows<Assessed> {
  """
    select reference as message, parts, outcome, price, credit_due, accepted, disputed, not_invoiced
    from {access.messages()} join {access.assessments()} on message_id = message.id
    where message.campaign_id = {campaign_id}
    """
}

data Filter is http.Query { outcome: Outcome? = none }

fn list_messages(
  _: SignedIn<Text>,
  edit tx: Tx,
  id: Id<Campaigns>,
  filter: Filter,
  paging: Paging,
) -> Page<Assessed> {
  _ = campaigns.get(edit tx, id)
  var rows = assessed_in(id)
  if filter.outcome is some(wanted) { rows = rows.where("outcome = {wanted}") }
  tx.page<Assessed>(rows, "message", paging.page())
}
