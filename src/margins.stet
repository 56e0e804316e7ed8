// What each campaign earned, added up from its messages' figures.
import json { Json }
import sql { Row }
import server/db { Page, Tx }
import server/http { SignedIn }
import server/owned
import server/row
import server/row_ids { Id }
import server/verbs { Verbs }
import ./access { Campaigns }
import ./bulk
import ./campaigns { Campaign }
import ./money { Naira }

pub fn add_routes(edit router: http.Router<Text>) {
  router.with(bulk.limits, group => {
    group.query("GET /campaigns/:id/margin", show_margin)
    group.query("GET /margins", list_margins)
  })
}

data MessageCounts is Json, Row { delivered: Int, failed: Int, pending: Int }

data Totals is Json, Row {
  price: Naira,
  credit_due: Naira,
  accepted: Naira,
  disputed: Naira,
  not_invoiced: Naira,
  recovered: Naira,
  written_off: Naira,
  open: Naira,
}

data Margin is Json {
  campaign: Campaign,
  messages: MessageCounts,
  totals: Totals,
  credited: Naira,  // By the notes so far. The margin counts all that's due, issued or not.
  revenue: Naira,
  cost: Naira,
  margin: Naira,
  margin_if_disputes_fail: Naira,
}

// What carriers have yet to invoice is a cost already, or a campaign would look best before its
// invoices came.
fn margin_of(
  campaign: Campaign,
  messages: MessageCounts,
  totals: Totals,
  credited: Naira,
) -> Margin {
  claim result.campaign == campaign and result.messages == messages
  claim result.totals == totals and result.credited == credited

  // All that the messages were sold for is refunded, owed to a carrier, or margin.
  claim totals.price == totals.credit_due + result.revenue
  claim result.cost == totals.accepted + totals.not_invoiced + totals.written_off
  claim result.revenue == result.cost + result.margin
  claim result.revenue == result.cost + totals.open + result.margin_if_disputes_fail

  revenue = totals.price - totals.credit_due
  cost = totals.accepted + totals.not_invoiced + totals.written_off
  margin = revenue - cost
  Margin {
    campaign,
    messages,
    totals,
    credited,
    revenue,
    cost,
    margin,
    margin_if_disputes_fail: margin - totals.open,
  }
}

// A campaign doesn't look better for a note that hasn't been issued, or an invoice that hasn't
// come.
pub proof fn paperwork_leaves_the_margin_alone(before: Margin, after: Margin) {
  require before.totals.price == after.totals.price
  require before.totals.credit_due == after.totals.credit_due
  require before.totals.written_off == after.totals.written_off
  require after.totals.accepted - before.totals.accepted
    == before.totals.not_invoiced - after.totals.not_invoiced

  claim margin_of(before.campaign, before.messages, before.totals, before.credited).margin
    == margin_of(after.campaign, after.messages, after.totals, after.credited).margin
}

data Sums is Row { messages: MessageCounts, totals: Totals }

fn load_margin(edit tx: Tx, campaign: Campaign) -> Margin {
  sums = row.required(tx.one<Sums>("""
    select
      count(*) filter (where outcome = 'delivered') as delivered,
      count(*) filter (where outcome = 'failed') as failed,
      count(*) filter (where outcome = 'pending') as pending,
      coalesce(sum(price), 0) as price,
      coalesce(sum(credit_due), 0) as credit_due,
      coalesce(sum(accepted), 0) as accepted,
      coalesce(sum(disputed), 0) as disputed,
      coalesce(sum(not_invoiced), 0) as not_invoiced,
      coalesce(sum(recovered), 0) as recovered,
      coalesce(sum(written_off), 0) as written_off,
      coalesce(sum(open), 0) as open
    from {access.assessments()} where campaign_id = {campaign.id}
    """))
  credited = row.required(
    tx.one<Naira>(
      "select coalesce(sum(amount), 0) from {access.credit_notes()} where campaign_id = {campaign.id}"
    )
  )
  margin_of(campaign, sums.messages, sums.totals, credited)
}

fn show_margin(_: SignedIn<Text>, edit tx: Tx, id: Id<Campaigns>) -> Margin {
  campaign = campaigns.get(edit tx, id)
  load_margin(edit tx, campaign)
}

// Pages are short, since each margin reads all of its campaign's messages.
fn list_margins(_: SignedIn<Text>, edit tx: Tx, paging: owned.Wanted<25>) -> Page<Margin> {
  page = tx.page<Campaign>(access.campaigns(), "id", paging.page())
  var items = List<Margin>()
  for campaign in page.items { items.push(load_margin(edit tx, campaign)) }
  Page { items, next: page.next }
}
