// The notices that tell carriers what's disputed. documents.tests has what they share with notes
// and write-offs.
import sql
import ../main
import ./helpers/faults { fail_and_retry }
import ./helpers/replies { balance_of, column, fields_of, rows_of }
import ./helpers/requests {
  add_invoice, issue_notice, send_attempts, send_lines, send_receipts, withdraw,
}
import ./helpers/set_up { admin, glo, mtn, with_campaigns }
import ./helpers/stored { count_of, is_allowed }

with main

test "a charge is disputed once, and withdrawn if a late receipt justifies it" {
  with_campaigns(invoiced_by: glo, ada => {
    _ = send_attempts(ada, ["m1,1,glo,a", "m2,1,glo,b"])
    _ = send_receipts(ada, glo, ["a,1,delivered"])
    expect issue_notice(ada).text_at("code") == "nothing_to_issue"
    _ = send_lines(ada, ["1,a,1,3", "2,b,1,3", "3,nobody,1,4"])
    expect balance_of(ada) == "10 3 7 0"
    expect fields_of(issue_notice(ada), "carrier_id lines amount") == "2 2 7"
    expect issue_notice(ada).text_at("code") == "nothing_to_issue"

    _ = send_receipts(ada, glo, ["b,1,delivered"])
    expect issue_notice(ada).status() == 201
    expect column(ada.get("/disputes/1/lines"), "reason") == "not_billable unknown_attempt"
    expect ada.get("/disputes/2/lines").json_at("items")
      == `[{"item":2,"reference":"b","billed":3.0000,"reason":null,"amount":-3.0000}]`
    expect balance_of(ada) == "10 6 4 4"

    expect column(ada.get("/disputes?carrier_id=2&invoice_id=1"), "amount") == "7 -3"
    for filter in ["carrier_id=1", "invoice_id=2"] {
      expect ada.get("/disputes?{filter}").int_at("items.size") == 0
    }

    expect issue_notice(ada, 2).status() == 404 and ada.get("/disputes/3/lines").status() == 404
  })
}

test "a carrier is told when only the reason for a dispute has changed" {
  with_campaigns(ada => {
    _ = send_lines(ada, ["1,U1,1,2"])
    expect fields_of(issue_notice(ada), "amount") == "2"
    _ = send_attempts(ada, ["u,1,bulk,U1"])
    _ = send_receipts(ada, mtn, ["U1,1,failed"])
    notice = issue_notice(ada)
    expect notice.status() == 201 and fields_of(notice, "lines amount") == "1 0"
    expect fields_of(ada.get("/invoices/1"), "raised") == "2"
    expect issue_notice(ada).status() == 409

    _ = withdraw(admin(), ["u,1,bulk,U1"])
    expect issue_notice(ada).status() == 201
    for (id, line) in [
      (1, "1 unknown_attempt 2"),
      (2, "1 not_billable 0"),
      (3, "1 unknown_attempt 0"),
    ] {
      expect rows_of(ada.get("/disputes/{id}/lines"), "item reason amount") == [line]
    }
  })
}

test "whatever fails, a notice is issued whole, and once" {
  set_time_limit(5m)
  with_campaigns(ada => {
    _ = send_lines(ada, ["1,a,1,1", "2,b,1,2"])
    notice = fail_and_retry(ada, client => issue_notice(client))
    expect fields_of(notice, "lines amount") == "2 3"
    expect count_of("select 1 from dispute") == 1 and count_of("select 1 from dispute_line") == 2
  })
}

// A notice with one line, which is for the first item of invoice 1.
fn forged_notice(lines: Int, total: Int, amount: Int, invoice: Int = 1) -> sql.Statement {
  """
    with notice as (
      insert into dispute (invoice_id, carrier_id, lines, amount, issued_by)
      values ({invoice}, 1, {lines}, {total}, 1) returning id)
    insert into dispute_line select 1, 1, id, 'wrong_price', {amount} from notice
    """
}

test "the database itself refuses a notice that raises the wrong amount, changes or doesn't add up" {
  with_campaigns(ada => {
    _ = add_invoice(ada, mtn, "N2")
    _ = send_lines(ada, ["1,a,1,5"])
    _ = issue_notice(ada)

    // Of the 5.00 that was raised, 3.00 is still disputed. Nothing has been raised on item 2.
    _ = send_attempts(ada, ["m1,1,mtn,a"])
    _ = send_lines(ada, ["2,nobody,1,4"])
    expect not is_allowed("insert into dispute_line values (1, 2, 1, 'unknown_attempt', 4)")
    expect not is_allowed("update dispute_line set reason = 'wrong_price'")
    expect not is_allowed("update dispute set issued_by = 1")
    expect not is_allowed("with gone as (delete from dispute_line) delete from dispute")
    expect not is_allowed("insert into dispute values (9, 1, 1, 0, 0, 1)")
    for amount in [1, -1, -6] { expect not is_allowed(forged_notice(1, amount, amount)) }
    expect not is_allowed(forged_notice(1, -3, -2)) and not is_allowed(forged_notice(2, -2, -2))
    expect not is_allowed(forged_notice(1, -2, -2, invoice: 2))
    expect is_allowed(forged_notice(1, -2, -2))
  })
}
