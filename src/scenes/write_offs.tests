// Giving up what a carrier won't credit. documents.tests has what write-offs share with notes and
// notices.
import sql
import tasks
import server/scenarios { TestClient }
import ../main
import ./helpers/faults { fail_and_retry, race }
import ./helpers/replies {
  both_margins, column, expect_refusal, fields_of, invoice_totals, item_shows, margin_of, rows_of,
  shares,
}
import ./helpers/requests {
  cancel_invoice, issue_notice, send_attempts, send_credits, send_lines, send_receipts, withdraw,
  write_off,
}
import ./helpers/set_up { admin, mtn, record_credit_note, with_campaigns, with_raised_disputes }
import ./helpers/stored { count_of, is_allowed }

with main

fn written_off_lines(client: TestClient, id: Int) -> List<Text> {
  rows_of(client.get("/write-offs/{id}/lines"), "item reference reason amount")
}

// The carrier credits 8 of the 12 that were raised, and two write-offs give up the rest.
fn with_settled_disputes(scene: fn(TestClient)) {
  with_raised_disputes(ada => {
    record_credit_note(ada)
    expect write_off(ada).status() == 403
    first = write_off(admin(), "?reason=wrong_price")
    expect first.status() == 201
    expect fields_of(first, "id invoice_id lines amount issued_by") == "1 1 1 1 1"
    expect fields_of(write_off(admin()), "id lines amount") == "2 2 3"
    expect write_off(admin()).text_at("code") == "nothing_to_issue"
    scene(ada)
  })
}

const second_write_off: List<Text> = ["2 B not_billable 1", "3 C not_billable 2"]

test "credits and write-offs take a dispute from its notice to what's payable" {
  with_settled_disputes(ada => {
    expect written_off_lines(ada, 2) == second_write_off
    expect invoice_totals(ada, "accepted disputed {shares} payable") == "2 12 8 4 0 0 6"
    expect margin_of(ada, "cost {both_margins}") == "6 0 0"
  })
}

test "a delivery after a write-off isn't paid for twice, and leaves the write-off as it was" {
  with_settled_disputes(ada => {
    _ = send_receipts(ada, mtn, ["C,1,delivered"])
    expect item_shows(ada, 3, "disputed written_off") == "0 0"
    expect invoice_totals(ada, "accepted written_off payable") == "4 2 6"
    expect margin_of(ada, "revenue cost margin") == "12 6 6"
    expect written_off_lines(ada, 2) == second_write_off
    expect issue_notice(ada).status() == 201
    expect rows_of(ada.get("/disputes/2/lines"), "item amount") == ["3 -2"]

    // The write-off counts again if the line is disputed again.
    _ = withdraw(admin(), ["c,1,bulk,C"])
    expect item_shows(ada, 3, "reason {shares}") == "unknown_attempt 0 2 0 0"
  })
}

test "a credit takes the place of a write-off, and an unmatched line's is in no margin" {
  with_raised_disputes(ada => {
    expect fields_of(write_off(admin()), "lines amount") == "4 12"
    expect invoice_totals(ada, "payable") == "14" and margin_of(ada, "cost margin") == "9 -3"

    _ = send_credits(ada, ["CN1,2,3"])
    expect item_shows(ada, 2, "recovered written_off") == "3 1"
    expect invoice_totals(ada, "payable") == "11" and margin_of(ada, "margin") == "0"

    _ = send_attempts(ada, ["x,1,bulk,X"])
    _ = send_receipts(ada, mtn, ["X,1,failed"])
    expect margin_of(ada, "cost margin") == "11 -5"
    _ = withdraw(admin(), ["x,1,bulk,X"])
    expect margin_of(ada, "margin") == "0"
  })
}

test "a dispute that grows after its write-off has to be raised before the rest is written off" {
  with_raised_disputes(ada => {
    _ = write_off(admin())
    _ = withdraw(admin(), ["a,1,bulk,A"])
    expect item_shows(ada, 1, "disputed written_off open") == "3 1 2"
    expect write_off(admin()).status() == 409
    expect fields_of(issue_notice(ada), "amount") == "2"
    expect write_off(admin()).status() == 201
    expect written_off_lines(ada, 2) == ["1 A unknown_attempt 2"]
  })
}

test "a write-off takes only the raised part of a dispute that has grown, less its credits" {
  with_raised_disputes(ada => {
    // Item 1 is now disputed for 3, of which 1 was raised. Item 4 is disputed for 3 of its 5.
    _ = withdraw(admin(), ["a,1,bulk,A"])
    _ = send_attempts(ada, ["x,1,bulk,X"])
    _ = send_receipts(ada, mtn, ["X,1,delivered"])
    _ = send_credits(ada, ["CN1,1,0.25"])
    for reason in ["unknown_attempt", "wrong_price"] { _ = write_off(admin(), "?reason={reason}") }
    expect written_off_lines(ada, 1) == ["1 A unknown_attempt 0.7500"]
    expect written_off_lines(ada, 2) == ["4 X wrong_price 3"]
    expect item_shows(ada, 1, shares) == "0.2500 0.7500 2 0"
  })
}

test "nothing on a canceled invoice is settled or payable, but what was recorded is still listed" {
  with_settled_disputes(ada => {
    _ = cancel_invoice(ada)
    expect invoice_totals(ada, "{shares} payable") == "0 0 0 0 0"
    expect margin_of(ada, "totals.not_invoiced cost margin") == "2 2 4"
    refusal = send_credits(ada, ["CN2,3,1"])
    expect_refusal(refusal, 409, "invoice_canceled")
    expect write_off(admin()).text_at("code") == "nothing_to_issue"
    expect column(ada.get("/invoices/1/carrier-credits"), "item") == "2 4"
    expect column(ada.get("/invoices/1/write-offs"), "amount") == "1 3"
    expect fields_of(issue_notice(ada), "amount") == "-12"
  })
}

// ## Options

test "a write-off needs an invoice and a known reason, and its key is for that reason alone" {
  with_raised_disputes(ada => {
    for query in [
      "?reason=tired", "?reason=", "?reason", "?reason=wrong_price&reason=not_billable",
    ] {
      expect write_off(admin(), query).status() == 400
    }

    expect write_off(admin(), "?reason=already_billed").text_at("code") == "nothing_to_issue"
    expect write_off(admin(), invoice: 2).status() == 404
    for path in ["/invoices/2/write-offs", "/write-offs/1/lines"] {
      expect ada.get(path).status() == 404
    }

    keyed = admin().with_header("idempotency-key", "k")
    first = write_off(keyed, "?reason=wrong_price")
    expect write_off(keyed, "?reason=wrong_price").body == first.body
    expect write_off(keyed).text_at("code") == "key_reused"
    expect ada.get("/invoices/1/write-offs").json_at("items")
      == "[{first.body.replace(`,"remaining":0`, "")}]"
  })
}

test "a write-off with an option that it doesn't take gives up nothing" {
  with_campaigns(ada => {
    path = "/invoices/1/write-offs"
    _ = send_attempts(ada, ["a,1,bulk,A"])
    _ = send_receipts(ada, mtn, ["A,1,delivered"])
    _ = send_lines(ada, ["1,A,1,3", "2,X,1,1000"])
    expect fields_of(issue_notice(ada), "amount") == "1001"
    for query in [
      "?Reason=wrong_price",
      "?reasons=wrong_price",
      "?item=1",
      "?wrong_price",
      "?reason=wrong_price&item=2",
    ] {
      expect write_off(admin(), query).status() == 400
    }

    expect admin().post(path, `{"reason": "wrong_price"}`).status() == 400
    expect admin().post(path, "reason=wrong_price", :form).status() == 400
    expect ada.get(path).json_at("items") == "[]" and invoice_totals(ada, "open") == "1001"

    expect fields_of(write_off(admin(), "?reason=wrong_price"), "amount remaining") == "1 0"
    expect fields_of(admin().post(path, `{}`), "amount") == "1000"
  })
}

test "a write-off's reason is heeded however it's escaped" {
  with_raised_disputes(_ => {
    expect fields_of(write_off(admin(), "?%72eason=wrong%5Fprice"), "amount") == "1"
  })
}

// ## Races and failures

test "when several admins write off at once, each naira is written off once" {
  with_raised_disputes(ada => {
    expect tasks.map_index(3, _ => write_off(admin()).status()).sorted() == [201, 409, 409]
    expect invoice_totals(ada, shares) == "0 12 0 0"
  })
}

test "a write-off that races a credit goes by all of that file or none of it" {
  set_time_limit(5m)
  with_raised_disputes(ada => {
    (issued, sent) = race(admin(), (client, i) => if i == 0 {
      write_off(client)
    } else {
      send_credits(client, ["CN1,2,3", "CN1,4,5"])
    })

    expect sent.status() == 200 and fields_of(issued, "lines amount") is "4 12" | "3 4"
    expect invoice_totals(ada, "{shares} payable") == "8 4 0 0 6"
    expect margin_of(ada, "cost {both_margins}") == "6 0 0"
  })
}

test "whatever fails, a write-off is issued with its costs, and once" {
  set_time_limit(5m)
  with_raised_disputes(ada => {
    expect fields_of(fail_and_retry(admin(), client => write_off(client)), "lines amount") == "4 12"
    expect count_of("select 1 from write_off") == 1
      and count_of("select 1 from write_off_line") == 4
    expect invoice_totals(ada, shares) == "0 12 0 0" and margin_of(ada, "cost") == "9"
  })
}

// A write-off with one line, which is on invoice 1.
fn forged_write_off(item: Int, amount: Int, total: Int, lines: Int = 1) -> sql.Statement {
  """
    with forged as (
      insert into write_off (invoice_id, lines, amount, issued_by) values (1, {lines}, {total}, 1) returning id)
    insert into write_off_line select 1, {item}, id, 'not_billable', {amount} from forged
    """
}

test "the database itself refuses a write-off that takes too much, changes or doesn't add up" {
  with_raised_disputes(ada => {
    // Item 1 is written off, 3 of item 2 is open, item 3 is no longer disputed, and no notice has
    // raised item 5.
    _ = write_off(admin(), "?reason=wrong_price")
    _ = send_credits(ada, ["CN1,2,1"])
    _ = send_receipts(ada, mtn, ["C,1,delivered"])
    _ = send_lines(ada, ["5,Y,1,1"])
    for (item, amount) in [(1, 1), (1, 0), (1, -1), (2, 4), (3, 2), (5, 1)] {
      expect not is_allowed(forged_write_off(item, amount, total: amount))
    }

    expect not is_allowed(forged_write_off(2, 3, total: 2))
    expect not is_allowed(forged_write_off(2, 3, total: 3, lines: 2))
    expect not is_allowed("insert into write_off_line values (1, 2, 1, 'not_billable', 3)")
    expect not is_allowed("update write_off_line set reason = 'not_billable'")
    expect not is_allowed("update write_off set issued_by = 2")
    expect not is_allowed("with gone as (delete from write_off_line) delete from write_off")
    expect not is_allowed("insert into write_off values (99, 1, 0, 0, 1)")
    expect is_allowed(forged_write_off(2, 3, total: 3))
  })
}
