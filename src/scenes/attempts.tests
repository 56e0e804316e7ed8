// Uploading attempts, and the page that shows a message's records.
import ../main
import ./helpers/faults { fail_and_retry }
import ./helpers/replies { counts, fields_of, margin_of, reasons }
import ./helpers/requests { send_attempts, send_lines, send_receipts }
import ./helpers/set_up { april, glo, mtn, with_campaigns }
import ./helpers/stored { count_of }

with main

test "attempts can be sent again, and a retry isn't a new message" {
  with_campaigns(ada => {
    expect send_attempts(ada, ["m1,2,mtn,a", "m1,2,mtn,a", "m2,1,mtn,b"]).body == counts(2, 1)
    expect send_attempts(ada, [" m1 ,2,mtn,a", "m1,2,glo,a"]).body == counts(1, 1)
    expect send_attempts(ada, []).body == counts(0, 0)
    expect count_of("select id from message") == 2
  })
}

test "a file with one bad attempt is refused whole, and the line is named" {
  (bad, status) = each(
    ("m1,3,glo,c", 409),  // The message has two parts.
    ("m3,1,mtn,a", 409),  // The reference is stored for another message.
    ("m3,1,mtn,b", 409),  // The line above has it.
    ("m3,1,airtel,c", 400),
    ("m3,0,mtn,c", 400),
    ("m3,256,mtn,c", 400),
    ("m3,1,mtn,", 400),
    ("m3,1,mtn", 400),
  )
  with_campaigns(ada => {
    expect send_attempts(ada, ["m1,2,mtn,a"]).status() == 200
    refusal = send_attempts(ada, ["m2,1,mtn,b", bad])
    expect refusal.status() == status and refusal.text_at("error").contains("ine 3")
    expect count_of("select id from message") == 1 and count_of("select 1 from attempt") == 1
  })
}

test "a message shows the records that it was decided from" {
  with_campaigns(invoiced_by: glo, ada => {
    _ = send_attempts(ada, ["a/1,1,mtn,a", "a/1,1,glo,a", "other,1,glo,b"])
    _ = send_receipts(ada, mtn, ["a,1,failed"])
    _ = send_lines(ada, ["7,a,1,3", "8,b,1,3"])
    shown = ada.get("/campaigns/1/messages/a%2F1")
    expect shown.text_at("figures.outcome") == "pending" and shown.int_at("attempts.size") == 2
    expect shown.text_at("attempts.0.attempt.sent_at") == "2027-03-01T08:00:00.000Z"
    expect shown.text_at("attempts.0.receipts.0.status") == "failed"
    expect fields_of(shown, "attempts.0.invoice_lines attempts.1.receipts") == "[] []"
    expect shown.json_at("attempts.1.invoice_lines")
      == `[{"invoice_id":1,"item":7,"parts":1,"amount":3.0000,"disputed":3.0000,"reason":"not_billable",`
        + `"recovered":0.0000,"written_off":0.0000,"open":3.0000,"overcredited":0.0000}]`
    expect ada.get("/campaigns/1/messages/a").status() == 404
    for id in [april, 3] {
      expect ada.get("/campaigns/{id}/messages/other").status() == 404
    }
  })
}

test "whatever fails, attempts are saved with their messages and verdicts, or not at all" {
  set_time_limit(5m)
  with_campaigns(ada => {
    _ = send_lines(ada, ["1,a,1,3"])
    expect fail_and_retry(ada, client => send_attempts(client, ["m1,1,mtn,a", "m2,2,mtn,b"]))
        .status()
      == 200
    expect reasons(ada, 1) == "wrong_price" and margin_of(ada) == "0 6 -6 -7"
  })
}
