// Uploads of delivery receipts. One that matches no attempt is kept, and counts as soon as its
// attempt is uploaded.
import csv { Csv }
import json { Json }
import sql { Row, Rows }
import server/db { Page, Tx }
import server/http { SignedIn }
import server/row_ids { Id }
import server/verbs { Verbs }
import ./access { Carriers, Turn }
import ./bulk
import ./carriers
import ./fields { Paging, Reference }
import ./outcome { Parts, Status }
import ./reconcile
import ./uploads { Counts, Numbered }

pub fn add_routes(edit router: http.Router<Text>) {
  router.with(bulk.limits, group => {
    group.write("POST /carriers/:id/receipts", upload)
    group.query("GET /carriers/:id/unmatched-receipts", list_unmatched)
  })
}

data Receipt is Csv, Json, Row {
  reference: Reference,
  part: Parts,
  status: Status,
  reported_at: Moment,
}

fn upload(_: SignedIn<Text>, id: Id<Carriers>, body: http.TextBody) -> Counts {
  uploads.save<Receipt, Counts>(body, (tx, turn, rows) => {
    carriers.check_exists(edit tx, id)
    (added, references) = uploads.in_batches(rows, batch => {
      (add_receipts(edit tx, turn, id, batch), batch.map(each => copy each.row.reference))
    })

    reconcile.follow(edit tx, turn, :receipts_or_lines_added(id, references))
    Counts.of(added, rows.size)
  })
}

data NewReceipt is Row { carrier_id: Id<Carriers>, receipt: Receipt }

// Returns how many were new.
fn add_receipts(edit tx: Tx, turn: Turn, id: Id<Carriers>, batch: [Numbered<Receipt>]) -> Int {
  receipts = batch.map(each => NewReceipt { carrier_id: id, receipt: each.row })
  tx.insert_all(turn.receipts(), receipts, on_conflict: "do nothing")
}

// These are for an attempt that we don't have, or for a part that its message doesn't, or are dated
// too long before their attempt.
fn list_unmatched(
  _: SignedIn<Text>,
  edit tx: Tx,
  id: Id<Carriers>,
  paging: Paging,
) -> Page<Receipt> {
  carriers.check_exists(edit tx, id)
  unmatched: Rows<Receipt> = """
    select reference, part, status, reported_at from {access.receipts()}
    where carrier_id = {id} and not exists (
      select 1 from {access.attempts()} join {access.messages()} on message.id = attempt.message_id
      where attempt.carrier_id = receipt.carrier_id and attempt.reference = receipt.reference
        and receipt.part <= message.parts
        and attempt.sent_at - receipt.reported_at <= {outcome.clock_allowance}
      offset 0)
    """
  tx.page<Receipt>(unmatched, "reference, part, status, reported_at", paging.page())
}
