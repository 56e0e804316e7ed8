// What carriers credit, and how that settles a dispute.
import sql
import tasks
import ../main
import ./helpers/faults { fail_and_retry }
import ./helpers/replies {
  both_margins, counts, expect_refusal, fields_of, invoice_totals, item_shows, items_where,
  margin_of, rows_of, shares,
}
import ./helpers/requests { send_attempts, send_credits, send_lines, send_receipts }
import ./helpers/set_up {
  admin, march, mtn, record_credit_note, with_campaigns, with_raised_disputes, with_upgrade,
}
import ./helpers/stored { count_of, is_allowed }

with main

test "a credit shows on its line and its message, and the lines can be listed by what's open" {
  with_raised_disputes(ada => {
    _ = send_lines(ada, ["5,A,0,0"])
    record_credit_note(ada)
    page = ada.get("/campaigns/{march}/messages/b")
    expect fields_of(page, shares, "attempts.0.invoice_lines.0.") == "3 0 1 0"
    expect fields_of(page, "recovered written_off open", "figures.") == "3 0 1"
    for (filter, items) in [
      ("open=false", "4 5"),
      ("open=false&disputed=true", "4"),
      ("open=false&disputed=false", "5"),
      ("open=true&disputed=false", ""),
    ] {
      expect items_where(ada, filter) == items
    }
  })
}

test "a delivery after a credit leaves it overcredited, which lowers no cost" {
  with_raised_disputes(ada => {
    _ = send_credits(ada, ["CN1,3,2"])
    _ = send_receipts(ada, mtn, ["C,1,delivered"])
    expect item_shows(ada, 3, "recovered overcredited") == "0 2"
    expect margin_of(ada) == "12 4 8 3"

    _ = send_credits(ada, ["DN1,3,-2"])
    expect item_shows(ada, 3, "overcredited") == "0"
    expect margin_of(ada) == "12 4 8 3"
    expect ada.get("/invoices/1/carrier-credits").json_at("items")
      == `[{"note":"CN1","item":3,"amount":2.0000},{"note":"DN1","item":3,"amount":-2.0000}]`
  })
}

test "two equal rows on one credit note count once, unless one has another number" {
  with_campaigns(ada => {
    _ = send_attempts(ada, ["b,2,bulk,B"])
    _ = send_receipts(ada, mtn, ["B,1,failed"], at: "09:00")
    _ = send_lines(ada, ["1,B,2,4"])
    expect send_credits(ada, ["CN1,1,2", "CN1,1,2"]).body == counts(1, 1)
    expect invoice_totals(ada, "recovered open") == "2 2"
    _ = send_credits(ada, ["CN1b,1,2"])
    expect invoice_totals(ada, "recovered open") == "4 0"
  })
}

test "a credit on the other of two duplicates settles nothing, until it's moved" {
  with_campaigns(ada => {
    _ = send_attempts(ada, ["a,1,bulk,A"])
    _ = send_receipts(ada, mtn, ["A,1,delivered"], at: "09:00")
    _ = send_lines(ada, ["1,A,1,2", "2,A,1,2"])
    _ = send_credits(ada, ["CN1,1,2"])
    expect item_shows(ada, 1, "overcredited") == "2" and invoice_totals(ada, "payable") == "2"
    expect item_shows(ada, 2, "open reason") == "2 already_billed"
    _ = send_credits(ada, ["FIX1,1,-2", "FIX1,2,2"])
    expect invoice_totals(ada, "overcredited open recovered payable") == "0 0 2 2"
  })
}

test "a file with one bad credit is refused whole, and only its totals have to be in range" {
  with_raised_disputes(ada => {
    _ = send_credits(ada, ["CN1,2,3"])
    for (bad, code) in [
      ("CN1,2,4", "credit_taken"),
      ("CN2,3,2", "credit_taken"),  // The line above has another amount.
      ("CN2,9,1", "unknown_item"),
      ("CN2,2,1.0001", "credit_out_of_range"),
      ("CN2,1,-1", "credit_out_of_range"),
      ("CN2,2,922337203685477", "credit_out_of_range"),  // The total doesn't fit in a Naira.
    ] {
      refusal = send_credits(ada, ["CN2,3,1", bad])
      expect_refusal(refusal, 409, code)
    }

    for bad in [
      ",2,1",
      "{"n".repeat(201)},2,1",
      "C\u{0},2,1",
      "CN2,0,1",
      "CN2,2,0.00001",
      "CN2,2",
    ] {
      expect send_credits(ada, ["CN2,3,1", bad]).status() == 400
    }

    expect send_credits(ada, ["CN2,3,1"], invoice: 2).status() == 404
    expect invoice_totals(ada, "recovered") == "3" and count_of("select 1 from carrier_credit") == 1

    expect send_credits(ada, ["CN3,2,-4", "CN4,2,5"]).body == counts(2, 0)
    expect item_shows(ada, 2, "recovered open") == "4 0"
    expect send_credits(ada, ["CN5,2,900000000000000", "CN6,2,-900000000000001"]).status() == 200
    expect item_shows(ada, 2, "recovered open") == "3 1"
  })
}

test "credits are listed by item and then note, a page at a time" {
  with_raised_disputes(ada => {
    path = "/invoices/1/carrier-credits"
    expect send_credits(ada, ["a,2,1", "b,1,0", "B,2,1", " a ,2,1.00"]).body == counts(3, 1)
    first = ada.get("{path}?limit=2")
    expect rows_of(first, "item note") == ["1 b", "2 B"]
    expect rows_of(ada.get("{path}?after={first.text_at("next")}"), "item note") == ["2 a"]
    expect ada.get("/invoices/2/carrier-credits").status() == 404
  })
}

// As an older build left them, when a dispute never ended.
const rows_with_raised_disputes: Sql = """
  insert into message values (1, 1, 'a', 1), (2, 1, 'b', 2), (3, 1, 'c', 1);
  insert into attempt values (1, 'A', 1, 1, now()), (1, 'B', 2, 1, now()), (1, 'C', 3, 1, now());
  insert into receipt values (1, 'A', 1, 'delivered', now()), (1, 'B', 1, 'failed', now());
  insert into assessment values
    (1, 1, 'delivered', 6, 0, 2, 1, 0), (2, 1, 'failed', 12, 12, 0, 4, 0), (3, 1, 'pending', 6, 6, 0, 2, 0);
  insert into invoice_line values
    (1, 1, 1, 'A', 1, 3, 1, 'wrong_price'), (1, 2, 1, 'B', 2, 4, 4, 'not_billable'),
    (1, 3, 1, 'C', 1, 2, 2, 'not_billable'), (1, 4, 1, 'X', 1, 5, 5, 'unknown_attempt');
  with notice as (insert into dispute values (default, 1, 1, 4, 12, 1))
  insert into dispute_line select 1, item, 1, reason, disputed from invoice_line
  """

test "all that was disputed before an upgrade is open after it" {
  with_upgrade(:before_write_offs, rows_with_raised_disputes, () => {
    expect invoice_totals(admin(), "{shares} payable") == "0 0 12 0 2"
    expect fields_of(admin().get("/campaigns/{march}/messages/b"), "figures.open") == "4"
    expect margin_of(admin(), "totals.open cost {both_margins}") == "7 2 4 -3"
    expect items_where(admin(), "open=true") == "1 2 3 4"
  })
}

// ## Races and failures

test "credits that race can't add up to more than their line billed" {
  with_raised_disputes(ada => {
    expect tasks.map_index(3, i => send_credits(ada, ["CN{i},2,1.5"]).status()).sorted()
      == [200, 200, 409]
    expect item_shows(ada, 2, shares) == "3 0 1 0"
  })
}

test "whatever fails, credits are saved with all that they recover, or not at all" {
  set_time_limit(5m)
  with_raised_disputes(ada => {
    expect fail_and_retry(ada, client => send_credits(client, ["CN1,2,3", "CN1,4,5"])).status()
      == 200
    expect invoice_totals(ada, shares) == "8 0 4 0" and margin_of(ada, both_margins) == "4 0"
  })
}

test "the database itself refuses shares that are negative or don't add up to their dispute" {
  with_raised_disputes(_ => {
    expect not is_allowed("update invoice_line set recovered = 1")
    expect not is_allowed("update invoice_line set written_off = -1, open = open + 1")
    expect not is_allowed("update invoice_line set credits = amount + 1")
    expect not is_allowed("update assessment set open = 0")
    expect not is_allowed("update assessment set recovered = disputed + 1, open = -1")
    expect is_allowed("update invoice_line set recovered = 1, open = open - 1")
    expect is_allowed("update assessment set recovered = 1, open = open - 1")
  })
}
