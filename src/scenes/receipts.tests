// Uploading receipts, and the outcomes that follow. reversals.tests has those that take a delivery
// back.
import sql
import server/scenarios { TestClient }
import ../main
import ./helpers/replies {
  column, counts, fields_of, figures_of, outcomes, unmatched_receipts, verdicts,
}
import ./helpers/requests {
  issue_note, receipt_columns, send_attempts, send_lines, send_receipts, upload,
}
import ./helpers/set_up { admin, glo, march, mtn, with_campaigns, with_upgrade }
import ./helpers/stored { count_of }

with main

test "outcomes follow late and repeated receipts" {
  with_campaigns(ada => {
    _ = send_attempts(ada, ["m1,2,mtn,a", "m2,1,mtn,b", "m3,1,mtn,c"])
    first = ["a,1,delivered", "a,2,expired", "b,1,delivered", "b,1,delivered", "c,1,enroute"]
    expect send_receipts(ada, mtn, first).body == counts(4, 1)
    expect outcomes(ada) == "failed delivered pending"

    expect send_receipts(ada, mtn, ["a,2,delivered", "b,1,failed", "c,1,rejected"]).status() == 200
    expect send_receipts(ada, mtn, first).body == counts(0, 5)
    expect outcomes(ada) == "delivered delivered failed"
    expect column(ada.get("/campaigns/1/messages?outcome=failed"), "message") == "m3"
  })
}

test "two carriers may use one reference, and their parts don't add up" {
  with_campaigns(ada => {
    _ = send_attempts(ada, ["m1,2,mtn,a", "m1,2,glo,a"])
    _ = send_receipts(ada, mtn, ["a,1,delivered", "a,2,failed"])
    _ = send_receipts(ada, glo, ["a,2,delivered"])
    expect outcomes(ada) == "pending"
    _ = send_receipts(ada, glo, ["a,1,delivered"])
    expect outcomes(ada) == "delivered"
  })
}

test "a receipt that comes before its attempt waits for it" {
  with_campaigns(ada => {
    _ = send_receipts(ada, mtn, ["a,1,delivered", "a,2,failed"])
    expect column(ada.get("/carriers/1/unmatched-receipts"), "part") == "1 2"
    _ = send_attempts(ada, ["m1,1,mtn,a"])
    expect outcomes(ada) == "delivered"
    expect column(ada.get("/carriers/1/unmatched-receipts"), "part") == "2"
  })
}

test "a file with one bad receipt is refused whole" {
  with_campaigns(ada => {
    for bad in ["a,1,arrived", "a,0,failed", "a\u{0},1,failed", `"a,1,failed`] {
      expect send_receipts(ada, mtn, ["a,1,delivered", bad]).status() == 400
    }

    expect send_receipts(ada, 3, ["a,1,delivered"]).status() == 404
    expect count_of("select 1 from receipt") == 0
  })
}

test "whatever fails, a file is saved whole or not at all, and a retry refunds once" {
  set_time_limit(5m)
  with_campaigns(ada => {
    _ = send_attempts(ada, ["m1,1,mtn,a", "m2,1,mtn,b"])
    receipts = ["a,1,delivered", "b,1,failed"]
    retrying = ada.with_header("idempotency-key", "k")
    simulate(() => {
      if send_receipts(ada, mtn, receipts).end is :status(200) { _ = issue_note(retrying) }
    })

    saved = count_of("select 1 from receipt")
    expect (saved, outcomes(ada)) is (0, "pending pending") | (2, "delivered failed")
    expect send_receipts(ada, mtn, receipts).body == counts(2 - saved, saved)
    expect fields_of(issue_note(retrying), "lines amount") == "1 6"
    expect count_of("select 1 from credit_note") == 1 and count_of("select 1 from credit_line") == 1
  })
}

// ## Receipts from before their attempt

// Message "s" has a delivery that's dated seven years before its attempt, and then a failure.
fn expect_old_delivery_to_be_ignored(client: TestClient) {
  expect figures_of(client) == ["s failed 6 6 0 2 0"]
  expect verdicts(client) == ["2 not_billable"]
  expect client.get("/campaigns/{march}/messages/s").json_at("attempts.0.receipts")
    == `[{"part":1,"status":"failed","reported_at":"2027-03-01T08:00:00.000Z"}]`
  expect unmatched_receipts(client) == ["S1 delivered"]
}

test "a delivery from years before its attempt doesn't make the customer pay" {
  is_attempt_first = each(true, false)
  with_campaigns(ada => {
    if is_attempt_first { _ = send_attempts(ada, ["s,1,bulk,S1"]) }
    _ = upload(ada, "/carriers/1/receipts", receipt_columns, [
      "S1,1,delivered,2020-03-01T09:00:00+01:00",
      "S1,1,failed,2027-03-01T09:00:00+01:00",
    ])
    if not is_attempt_first { _ = send_attempts(ada, ["s,1,bulk,S1"]) }
    _ = send_lines(ada, ["1,S1,1,2"])
    expect_old_delivery_to_be_ignored(ada)
  })
}

test "a receipt from exactly 24 hours before its attempt counts, and none from earlier" {
  with_campaigns(ada => {
    _ = send_attempts(ada, ["p,1,bulk,P1", "q,1,bulk,Q1", "r,1,bulk,R1"])
    _ = upload(ada, "/carriers/1/receipts", receipt_columns, [
      "P1,1,delivered,2027-02-28T08:00:00Z",
      "Q1,1,delivered,2027-02-28T07:59:59Z",
      "R1,1,failed,2027-02-28T07:59:59Z",
    ])
    expect outcomes(ada) == "delivered pending pending"
    expect unmatched_receipts(ada) == ["Q1 delivered", "R1 failed"]
    for (message, shown) in [("p", 1), ("q", 0), ("r", 0)] {
      expect ada.get("/campaigns/{march}/messages/{message}").int_at("attempts.0.receipts.size")
        == shown
    }
  })
}

test "a receipt counts even if the same one was also sent with a date that's too early" {
  with_campaigns(ada => {
    _ = send_attempts(ada, ["s,1,bulk,S1"])
    _ = upload(ada, "/carriers/1/receipts", receipt_columns, [
      "S1,1,delivered,2020-03-01T09:00:00+01:00",
      "S1,1,delivered,2027-03-01T09:00:00+01:00",
    ])
    expect outcomes(ada) == "delivered" and unmatched_receipts(ada) == ["S1 delivered"]
  })
}

// As an older build left them, when a receipt's date decided nothing.
const rows_with_an_old_delivery: Sql = """
  insert into message values (1, 1, 's', 1);
  insert into attempt values (1, 'S1', 1, 1, '2027-03-01T09:00:00+01:00');
  insert into receipt values
    (1, 'S1', 1, 'delivered', '2020-03-01T09:00:00+01:00'),
    (1, 'S1', 1, 'failed', '2027-03-01T09:00:00+01:00');
  insert into assessment values (1, 1, 'delivered', 6, 0, 2, 0, 0);
  insert into invoice_line values (1, 1, 1, 'S1', 1, 2, 0, null)
  """

test "a stored delivery from years before its attempt stops counting at an upgrade" {
  with_upgrade(:before_withdrawals, rows_with_an_old_delivery, () => {
    expect_old_delivery_to_be_ignored(admin())
  })
}
