// The notes that refund customers. documents.tests has what they share with notices and write-offs.
import sql
import ../main
import ./helpers/faults { race }
import ./helpers/replies { column, fields_of, margin_of }
import ./helpers/requests { issue_note, send_attempts, send_receipts }
import ./helpers/set_up { glo, mtn, with_campaigns }
import ./helpers/stored { is_allowed }

with main

test "a message is refunded once, however many routes failed" {
  with_campaigns(ada => {
    _ = send_attempts(ada, ["m1,2,mtn,a", "m1,2,glo,a", "m2,1,mtn,b", "m3,1,mtn,c"])
    _ = send_receipts(ada, mtn, ["a,1,failed", "b,1,delivered"])
    _ = send_receipts(ada, glo, ["a,2,failed"])
    expect fields_of(issue_note(ada), "customer_id lines amount issued_by") == "1 2 18 2"
    expect ada.get("/credit-notes/1/lines").json_at("items.0")
      == `{"message":"m1","outcome":"failed","amount":12.0000}`

    _ = send_attempts(ada, ["m1,2,mtn,again"])
    expect issue_note(ada).text_at("code") == "nothing_to_issue"
    expect margin_of(ada, "credited") == "18"
    expect issue_note(ada, 3).status() == 404 and ada.get("/credit-notes/2/lines").status() == 404
  })
}

test "a late delivery takes its refund back, even in a note that comes to zero" {
  with_campaigns(ada => {
    _ = send_attempts(ada, ["m1,1,mtn,a"])
    _ = issue_note(ada)
    _ = send_receipts(ada, mtn, ["a,1,delivered"])
    _ = send_attempts(ada, ["m2,1,mtn,b"])
    expect issue_note(ada).status() == 201
    expect column(ada.get("/credit-notes/2/lines"), "amount") == "-6 6"
    expect column(ada.get("/credit-notes?customer_id=1&campaign_id=1"), "amount") == "6 0"
    for filter in ["customer_id=2", "campaign_id=2"] {
      expect ada.get("/credit-notes?{filter}").int_at("items.size") == 0
    }
  })
}

test "a note that races an upload goes by all of that file or none of it" {
  set_time_limit(5m)
  with_campaigns(ada => {
    _ = send_attempts(ada, ["m1,1,mtn,a", "m2,1,mtn,b", "m3,1,mtn,c"])
    receipts = ["a,1,delivered", "b,1,delivered", "c,1,failed"]
    (note, sent) = race(ada, (client, i) => if i == 0 {
      issue_note(client)
    } else {
      send_receipts(client, mtn, receipts)
    })

    expect note.status() == 201 and sent.status() == 200
    credited = column(ada.get("/credit-notes/{note.int_at("id")}/lines"), "outcome")
    expect (fields_of(note, "amount"), credited, issue_note(ada).status()) is (
      "18",
      "pending pending pending",
      201,
    ) | ("6", "failed", 409)
    expect margin_of(ada, "credited") == "6"
  })
}

// A note with one line, which is for message 1.
fn forged_note(lines: Int, total: Int, amount: Int) -> sql.Statement {
  """
    with note as (
      insert into credit_note (campaign_id, customer_id, lines, amount, issued_by)
      values (1, 1, {lines}, {total}, 1) returning id)
    insert into credit_line select 1, id, 'failed', {amount} from note
    """
}

test "the database itself refuses a second refund, and a note that changes or doesn't add up" {
  with_campaigns(ada => {
    _ = send_attempts(ada, ["m1,1,mtn,a"])
    _ = issue_note(ada)
    _ = send_attempts(ada, ["m2,1,mtn,b"])
    _ = issue_note(ada)
    expect not is_allowed("insert into credit_line values (1, 2, 'failed', 6)")
    expect not is_allowed("insert into credit_line values (1, 2, 'delivered', -6)")
    expect not is_allowed("update credit_line set amount = 12")
    expect not is_allowed("update credit_line set outcome = 'failed'")
    expect not is_allowed("update credit_note set issued_by = 1")
    expect not is_allowed("delete from credit_line")
    expect not is_allowed("with gone as (delete from credit_line) delete from credit_note")
    expect not is_allowed("insert into credit_note values (9, 1, 1, 0, 0, 1)")
    for amount in [6, -1, -12] { expect not is_allowed(forged_note(1, amount, amount)) }
    expect not is_allowed(forged_note(1, -5, -6)) and not is_allowed(forged_note(2, -6, -6))

    // Taking the refund back is allowed.
    expect is_allowed(forged_note(1, -6, -6))
  })
}
