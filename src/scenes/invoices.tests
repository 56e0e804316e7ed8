// Carriers' invoices, and what their lines are disputed for.
import sql
import ../main
import ./helpers/faults { fail_and_retry, race }
import ./helpers/replies {
  balance_of, column, counts, fields_of, figures_of, invoice_totals, margin_of, reasons, shares,
  verdicts,
}
import ./helpers/requests {
  add_invoice, cancel_invoice, issue_notice, send_attempts, send_credits, send_lines, send_receipts,
}
import ./helpers/set_up { admin, glo, mtn, with_campaigns, with_raised_disputes, with_upgrade }
import ./helpers/stored { count_of }

with main

test "an invoice's number is its carrier's own" {
  with_campaigns(ada => {
    expect add_invoice(ada, mtn, "N2").status() == 201
      and add_invoice(ada, glo, "N2").status() == 201
    expect add_invoice(ada, mtn, "N2").status() == 409 and add_invoice(ada, 3, "N2").status() == 404
    expect column(ada.get("/carriers/2/invoices"), "id") == "3"
  })
}

test "each invoice line is checked against its attempt" {
  with_campaigns(invoiced_by: glo, ada => {
    _ = send_attempts(ada, ["m1,2,glo,a", "m2,2,glo,b", "m3,1,glo,c", "m4,1,glo,d", "m5,1,mtn,e"])
    _ = send_receipts(ada, glo, ["a,1,delivered", "a,2,delivered", "b,1,delivered"])
    _ = send_receipts(ada, glo, ["c,1,delivered", "d,1,delivered"])
    lines = ["1,a,2,6", "2,b,2,6", "3,c,2,6", "4,d,1,3.25", "5,e,1,3", "6,a,1,3"]
    expect send_lines(ada, lines).body == counts(6, 0)
    expect reasons(ada, 1)
      == "null not_billable too_many_parts wrong_price unknown_attempt already_billed"
    expect column(ada.get("/invoices/1/lines?disputed=true"), "disputed") == "6 3 0.2500 3 3"
    expect column(ada.get("/invoices/1/lines?disputed=false"), "item") == "1"
  })
}

test "a line is checked again when its attempt or its receipt comes late" {
  with_campaigns(invoiced_by: glo, ada => {
    _ = send_lines(ada, ["1,a,1,3"])
    expect reasons(ada, 1) == "unknown_attempt"
    _ = send_attempts(ada, ["m1,1,glo,a"])
    expect reasons(ada, 1) == "not_billable"
    _ = send_receipts(ada, glo, ["a,1,delivered"])
    expect reasons(ada, 1) == "null"
  })
}

test "of two invoices for one attempt the later is disputed, whichever lines came first" {
  with_campaigns(ada => {
    _ = send_attempts(ada, ["m1,1,mtn,a"])
    _ = add_invoice(ada, mtn, "N2")
    for invoice in each([1, 2], [2, 1]) { _ = send_lines(ada, ["1,a,1,2"], invoice) }
    expect reasons(ada, 1) == "null" and reasons(ada, 2) == "already_billed"
  })
}

test "invoice lines can be sent again, but not changed" {
  with_campaigns(ada => {
    _ = send_attempts(ada, ["m1,1,mtn,a"])
    expect send_lines(ada, ["1,a,1,2"]).body == counts(1, 0)
    expect send_lines(ada, ["1,a,1,2.00"]).body == counts(0, 1)
    expect send_lines(ada, ["2,b,1,2", "1,a,1,3"]).text_at("code") == "item_taken"
    expect send_lines(ada, ["2,b,1,-2"]).status() == 400
    expect send_lines(ada, ["2,b,1,2"], invoice: 2).status() == 404
    expect reasons(ada, 1) == "null"
  })
}

test "whatever fails, invoice lines are saved with their verdicts and costs, or not at all" {
  set_time_limit(5m)
  with_campaigns(ada => {
    _ = send_attempts(ada, ["m1,1,mtn,a"])
    expect fail_and_retry(ada, client => send_lines(client, ["1,a,1,1", "2,a,1,2"])).status() == 200
    expect reasons(ada, 1) == "null already_billed"
    expect margin_of(ada) == "0 1 -1 -3"
  })
}

// ## Lines at no charge

test "a lost part that's listed at no charge doesn't put the delivered one in dispute" {
  lines = each(["1,a,1,2", "2,a,1,0"], ["1,a,1,0", "2,a,1,2"])
  with_campaigns(ada => {
    _ = send_attempts(ada, ["m1,2,by part,a"])
    _ = send_receipts(ada, mtn, ["a,1,failed", "a,2,delivered"])
    _ = send_lines(ada, lines.map(line => line[..]))
    expect balance_of(ada) == "2 2 0 0"
    expect margin_of(ada) == "0 2 -2 -2"
  })
}

test "a delivered part is still owed when only the lost one has been listed, at no charge" {
  with_campaigns(ada => {
    _ = send_attempts(ada, ["m1,2,by part,a"])
    _ = send_receipts(ada, mtn, ["a,1,failed", "a,2,delivered"])
    _ = send_lines(ada, ["1,a,1,0"])
    expect margin_of(ada) == "0 2 -2 -2"

    // The carrier waives the delivered part too.
    _ = send_lines(ada, ["2,a,1,0"])
    expect margin_of(ada) == "0 0 0 0"
  })
}

test "a free part that shares a line with a paid one still uses up a billable part" {
  with_campaigns(ada => {
    _ = send_attempts(ada, ["c,3,by part,C"])
    _ = send_receipts(ada, mtn, ["C,1,failed", "C,2,delivered", "C,3,delivered"], at: "09:00")
    _ = send_lines(ada, ["1,C,2,2", "2,C,1,2"])
    expect verdicts(ada) == ["0 null", "2 already_billed"] and margin_of(ada, "cost") == "2"
  })
}

// As an older build left them, when a line at no charge used up a billable part.
const rows_with_a_free_line: Sql = """
  insert into message values (1, 1, 'm1', 2);
  insert into attempt values (1, 'a', 1, 2, now());
  insert into receipt values (1, 'a', 1, 'failed', now()), (1, 'a', 2, 'delivered', now());
  insert into assessment values (1, 1, 'failed', 12, 12, 0, 2, 0);
  insert into invoice_line values (1, 1, 1, 'a', 1, 0, 0, null), (1, 2, 1, 'a', 1, 2, 2, 'already_billed')
  """

test "figures from an older rule are put right before the server answers" {
  with_upgrade(:before_free_lines, rows_with_a_free_line, () => {
    expect balance_of(admin()) == "2 2 0 0"
    expect margin_of(admin()) == "0 2 -2 -2"
  })
}

// ## Canceling

test "a canceled invoice gives way to the one that replaces it" {
  with_campaigns(ada => {
    _ = send_attempts(ada, ["m1,1,mtn,a"])
    _ = add_invoice(ada, mtn, "N1 corrected")
    _ = send_lines(ada, ["1,a,1,9", "2,nobody,1,1"])
    _ = send_lines(ada, ["1,a,1,2"], invoice: 2)
    _ = issue_notice(ada)
    expect reasons(ada, 2) == "already_billed" and margin_of(ada) == "0 2 -2 -11"

    for _ in 0..2 {
      expect ada.post("/invoices/1/cancel", "").json_at("is_canceled") == "true"
    }

    expect reasons(ada, 2) == "null" and margin_of(ada) == "0 2 -2 -2"
    expect balance_of(ada) == "10 0 0 8"
    expect fields_of(issue_notice(ada), "amount") == "-8"
    expect send_lines(ada, ["3,a,1,2"]).text_at("code") == "invoice_canceled"
    expect add_invoice(ada, mtn, "N1").status() == 201
      and add_invoice(ada, mtn, "N1").status() == 409
  })
}

test "lines that race a cancel never count, whether or not they're saved" {
  set_time_limit(5m)
  with_campaigns(ada => {
    _ = send_attempts(ada, ["m1,1,mtn,a"])
    (canceled, sent) = race(ada, (client, i) => {
      if i == 0 { cancel_invoice(client) } else { send_lines(client, ["1,a,1,9", "2,nobody,1,1"]) }
    })

    expect canceled.status() == 200
    expect (sent.status(), balance_of(ada)) is (200, "10 0 0 0") | (409, "0 0 0 0")
    expect figures_of(ada) == ["m1 pending 6 6 0 0 2"]
  })
}

test "a notice that races a cancel is either refused, or withdrawn whole by the next" {
  set_time_limit(5m)
  with_campaigns(ada => {
    _ = send_attempts(ada, ["m1,1,mtn,a"])
    _ = send_lines(ada, ["1,a,1,9", "2,nobody,1,1"])
    (canceled, notice) =
      race(ada, (client, i) => if i == 0 { cancel_invoice(client) } else { issue_notice(client) })

    expect canceled.status() == 200 and issue_notice(ada).status() == notice.status()
    expect (notice.status(), column(ada.get("/disputes"), "amount")) is (201, "8 -8") | (409, "")
    expect balance_of(ada) == "10 0 0 0"
  })
}

test "credits that race a cancel never count, whether or not they're saved" {
  set_time_limit(5m)
  with_raised_disputes(ada => {
    (canceled, sent) = race(ada, (client, i) => if i == 0 {
      cancel_invoice(client)
    } else {
      send_credits(client, ["CN1,1,3"])
    })

    expect canceled.status() == 200
    expect (sent.status(), count_of("select 1 from carrier_credit")) is (200, 1) | (409, 0)
    expect invoice_totals(ada, "{shares} payable") == "0 0 0 0 0"
  })
}

test "whatever fails, a cancel frees its parts for the next invoice, or changes nothing" {
  set_time_limit(5m)
  with_campaigns(ada => {
    _ = send_attempts(ada, ["m1,1,mtn,a"])
    _ = add_invoice(ada, mtn, "N2")
    _ = send_lines(ada, ["1,a,1,9"])
    _ = send_lines(ada, ["1,a,1,2"], invoice: 2)
    expect fail_and_retry(ada, client => cancel_invoice(client)).status() == 200
    expect count_of("select 1 from invoice_line where disputed > 0") == 0
    expect margin_of(ada) == "0 2 -2 -2"
  })
}
