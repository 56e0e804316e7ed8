// Uploads of attempts. An attempt is one try at sending all the parts of a message by one route.
// The carrier knows it by a reference, which its receipts and invoices quote.
import csv { Csv }
import error
import sql { Row }
import server/db { Tx }
import server/http { MaybeStaff }
import server/row_ids { Id }
import server/verbs { Verbs }
import ./access { Campaigns, Turn }
import ./bulk
import ./campaigns
import ./fields { Reference }
import ./outcome { Parts }
import ./reconcile
import ./uploads { Counts, Numbered }

pub fn add_routes(edit router: http.Router<Text>) {
  router.with(bulk.limits, group => group.write("POST /campaigns/:id/attempts", upload))
}

// Rows with the same `message` are tries of one message.
pub data Sent is Csv, Row {
  message: Reference,
  parts: Parts,
  route: Reference,
  reference: Reference,
  sent_at: Moment,
}

data Options is http.Query { restore: Bool = false }

fn upload(
  caller: MaybeStaff<Text>,
  id: Id<Campaigns>,
  options: Options,
  body: http.TextBody,
) -> Counts {
  if options.restore and caller.staff is none {
    fail error.forbidden("Only an admin may restore withdrawn attempts.")
  }

  uploads.save<Sent, Counts>(body, (tx, turn, rows) => {
    _ = campaigns.get(edit tx, id)
    (added, message_ids) = uploads.in_batches(rows, batch => {
      if not options.restore { check_none_withdrawn(edit tx, id, batch) }
      messages = add_messages(edit tx, turn, id, batch)
      (add_attempts(edit tx, turn, messages, batch), messages.map((_, message) => message.id))
    })

    reconcile.follow(edit tx, turn, :attempts_added(message_ids))
    Counts.of(added, rows.size)
  })
}

// Refuses a row that would put back an attempt that was withdrawn from this campaign. None would
// while its reference is in use, since it's then a repeat, or is refused as another attempt's.
fn check_none_withdrawn(edit tx: Tx, campaign_id: Id<Campaigns>, batch: [Numbered<Sent>]) {
  references = Set.of(batch.map(sent => copy sent.row.reference)).keys()
  withdrawn = Set.of(tx.all<Sent>("""
    select found.* from unnest({references}::text[]) wanted (reference), lateral (
      select campaign_id, message, parts, route, reference, sent_at from {access.withdrawn_attempts()}
      where withdrawn_attempt.reference = wanted.reference offset 0) found
    where campaign_id = {campaign_id} and not exists (
      select 1 from {access.attempts()}
      where attempt.carrier_id = (select carrier_id from {access.routes()} where name = found.route)
        and attempt.reference = found.reference
      offset 0)
    """))
  if batch.first_where(sent => withdrawn.has(sent.row)) is some(sent) {
    fail error.conflict(
      "The attempt on line {sent.line} was withdrawn, and only an admin can restore it.",
      code: "attempt_withdrawn",
    )
  }
}

data NewMessage is Row { campaign_id: Id<Campaigns>, reference: Text, parts: Parts }
data Message is Row { id: Int, reference: Text, parts: Parts }

// Returns each of the batch's messages as it's stored, by its reference. One that's new, or was
// gone, has the number of parts that its first row gives.
fn add_messages(
  edit tx: Tx,
  turn: Turn,
  campaign_id: Id<Campaigns>,
  batch: [Numbered<Sent>],
) -> Map<Text, Message> {
  var seen = Set<Text>()
  new = batch
    .filter(sent => seen.add(sent.row.message))
    .map(sent => NewMessage { campaign_id, reference: sent.row.message, parts: sent.row.parts })

  _ = tx.insert_all(turn.messages(), new, on_conflict: """
    (campaign_id, reference) do update set parts = excluded.parts, is_gone = false where message.is_gone
    """)
  references = new.map(message => copy message.reference)
  stored = tx.all<Message>("""
    select found.* from unnest({references}::text[]) wanted (reference), lateral (
      select id, reference, parts from {access.messages()}
      where campaign_id = {campaign_id} and message.reference = wanted.reference offset 0) found
    """)
  Map.of(stored, message => (copy message.reference, copy message))
}

data Route is Row { id: Int, carrier_id: Int, name: Text }

data Attempt is Row {
  carrier_id: Int,
  reference: Text,
  message_id: Int,
  route_id: Int,
  sent_at: Moment,
}

// Returns how many were new. A row may repeat what's stored or an earlier row, but not contradict
// it.
fn add_attempts(
  edit tx: Tx,
  turn: Turn,
  messages: Map<Text, Message>,
  batch: [Numbered<Sent>],
) -> Int {
  names = Set.of(batch.map(sent => copy sent.row.route)).keys()
  routes = Map.of(
    tx.all<Route>("select id, carrier_id, name from {access.routes()} where name = any({names})"),
    route => (copy route.name, copy route),
  )

  var attempts = List<Attempt>()
  for sent in batch {
    route = routes.get(sent.row.route)
      else fail error.bad_request("Line {sent.line} names an unknown route.", code: "unknown_route")
    message = messages.get(sent.row.message) else panic("each of the batch's messages was added")
    if message.parts != sent.row.parts {
      fail error.conflict(
        "The message on line {sent.line} has a part count of {message.parts}.",
        code: "parts_differ",
      )
    }

    attempts.push(Attempt {
      carrier_id: route.carrier_id,
      reference: sent.row.reference,
      message_id: message.id,
      route_id: route.id,
      sent_at: sent.row.sent_at,
    })
  }

  added =
    tx.insert_all(turn.attempts(), attempts, on_conflict: "(carrier_id, reference) do nothing")
  if added < attempts.size and find_contradiction(edit tx, attempts) is some(index) {
    fail error.conflict(
      "The reference on line {batch[index].line} is another attempt's.",
      code: "reference_taken",
    )
  }

  added
}

// Returns the position of the first attempt that differs from the one stored under its reference.
fn find_contradiction(edit tx: Tx, attempts: [Attempt]) -> Int? {
  carrier_ids = attempts.map(attempt => attempt.carrier_id)
  references = attempts.map(attempt => copy attempt.reference)
  stored = Set.of(tx.all<Attempt>("""
    select carrier_id, reference, message_id, route_id, sent_at from {access.attempts()}
    where (carrier_id, reference) in (select * from unnest({carrier_ids}::bigint[], {references}::text[]))
    """))
  attempts.find_where(attempt => not stored.has(attempt))
}
