// Takes back attempts that were uploaded by mistake. A withdrawn attempt is deleted, so nothing can
// count it, and a copy is kept in a table that no figure is worked out from. Uploads look there, so
// that they don't put it back by accident.
import json { Json }
import sql { Row }
import server/db { Page, Tx }
import server/http { SignedIn, Staff }
import server/row_ids { Id }
import server/verbs { Verbs }
import ./access { Campaigns, Turn }
import ./attempts { Sent }
import ./bulk
import ./campaigns
import ./fields { Paging }
import ./line_figures { AttemptKey }
import ./reconcile { WithdrawnAttempt }
import ./uploads { Numbered }

pub fn add_routes(edit router: http.Router<Text>) {
  router.query("GET /campaigns/:id/withdrawn-attempts", list_withdrawn)
  router.with(bulk.limits, group => {
    group.write("POST /campaigns/:id/withdrawn-attempts", upload)
  })
}

data Tally is Json { withdrawn: Int, skipped: Int }

fn upload(admin: Staff<Text>, id: Id<Campaigns>, body: http.TextBody) -> Tally {
  uploads.save<Sent, Tally>(body, (tx, turn, rows) => {
    _ = campaigns.get(edit tx, id)
    (withdrawn, taken_back) = uploads.in_batches(rows, batch => {
      matches = find_matches(edit tx, id, batch)
      if not matches.is_empty() { withdraw(edit tx, turn, admin, matches) }
      (matches.size, matches.map(attempt => attempt.as_withdrawn()))
    })

    reconcile.follow(edit tx, turn, :attempts_withdrawn(taken_back))
    Tally { withdrawn, skipped: rows.size - withdrawn }
  })
}

data Stored is Row { campaign_id: Id<Campaigns>, message_id: Int, carrier_id: Int, sent: Sent }

fn Stored.as_withdrawn(self) -> WithdrawnAttempt {
  key = AttemptKey { carrier_id: @carrier_id, reference: @sent.reference }
  WithdrawnAttempt { message_id: @message_id, key }
}

// Returns each of the campaign's attempts that a row matches in every column, once, and in the
// rows' order. Times are sent as numbers, since a list of Moments is refused outside the years 0 to
// 9999, and an upload isn't.
fn find_matches(edit tx: Tx, campaign_id: Id<Campaigns>, batch: [Numbered<Sent>]) -> List<Stored> {
  rows = Set.of(batch.map(sent => copy sent.row)).keys()
  tx.all<Stored>("""
    select found.* from unnest(
      {rows.map(row => copy row.message)}::text[],
      {rows.map(row => row.parts)}::bigint[],
      {rows.map(row => copy row.route)}::text[],
      {rows.map(row => copy row.reference)}::text[],
      {rows.map(row => row.sent_at.micros())}::bigint[]
    ) with ordinality wanted (message, parts, route, reference, micros, position), lateral (
      select campaign_id, message_id, attempt.carrier_id,
        message.reference as message, parts, route.name as route, attempt.reference, sent_at
      from {access.attempts()}
      join {access.messages()} on message.id = message_id
      join {access.routes()} on route.id = route_id
      where attempt.carrier_id = (select carrier_id from {access.routes()} where name = wanted.route)
        and attempt.reference = wanted.reference
      offset 0) found
    where campaign_id = {campaign_id}
      and (found.message, found.parts, found.route, extract(epoch from found.sent_at) * 1000000)
        = (wanted.message, wanted.parts, wanted.route, wanted.micros)
    order by position
    """)
}

data NewWithdrawal is Row { campaign_id: Id<Campaigns>, sent: Sent, withdrawn_by: Int }

fn withdraw(edit tx: Tx, turn: Turn, admin: Staff<Text>, matches: [Stored]) {
  _ = tx.insert_all(
    turn.withdrawn_attempts(admin),
    matches.map(attempt => NewWithdrawal {
      campaign_id: attempt.campaign_id,
      sent: attempt.sent,
      withdrawn_by: access.account_of(admin.id),
    }),
  )

  carrier_ids = matches.map(attempt => attempt.carrier_id)
  references = matches.map(attempt => copy attempt.sent.reference)
  tx.execute("""
    delete from {turn.attempts()}
    where (carrier_id, reference) in (select * from unnest({carrier_ids}::bigint[], {references}::text[]))
    """)
}

data Withdrawn is Row {
  id: Int = 0,  // Only for the list's order.
  message: Text,
  parts: Int,
  route: Text,
  reference: Text,
  sent_at: Moment,
  withdrawn_by: Int,
  withdrawn_at: Moment,
}

Withdrawn is Json { skip id }

fn list_withdrawn(
  _: SignedIn<Text>,
  edit tx: Tx,
  id: Id<Campaigns>,
  paging: Paging,
) -> Page<Withdrawn> {
  _ = campaigns.get(edit tx, id)
  tx.page<Withdrawn>(access.withdrawn_attempts().where("campaign_id = {id}"), "id", paging.page())
}
