// What each campaign earned.
import ../main
import ./helpers/replies { column, margin_of }
import ./helpers/requests { send_attempts, send_lines, send_receipts }
import ./helpers/set_up { april, glo, mtn, with_campaigns }

with main

test "a retried message earns once, and costs what each route's contract says" {
  with_campaigns(invoiced_by: glo, ada => {
    expect margin_of(ada) == "0 0 0 0"
    _ = send_attempts(ada, ["m1,2,mtn,a", "m1,2,glo,b", "m2,1,glo,c", "m3,1,mtn,d"])
    _ = send_receipts(ada, mtn, ["a,1,delivered", "a,2,failed"])
    _ = send_receipts(ada, glo, ["b,1,delivered", "b,2,delivered", "c,1,failed"])

    // Only m1 earns. MTN is owed for three parts at 2.00, and Glo for two at 3.00.
    expect margin_of(ada) == "12 12 0 0"
    expect ada.get("/campaigns/1/margin").json_at("messages")
      == `{"delivered":1,"failed":1,"pending":1}`

    // Glo takes 1.00 off m1, and bills m2, which it didn't deliver.
    _ = send_lines(ada, ["1,b,2,5", "2,c,1,3"])
    expect margin_of(ada) == "12 11 1 -2"
  })
}

test "one invoice is shared out among the campaigns that it bills" {
  with_campaigns(ada => {
    _ = send_attempts(ada, ["m1,1,mtn,a"])
    _ = send_attempts(ada, ["m1,3,mtn,b"], april)
    _ = send_receipts(ada, mtn, ["a,1,delivered"])
    _ = send_lines(ada, ["1,a,1,2", "2,b,3,7", "3,nobody,1,2"])
    expect column(ada.get("/margins"), "margin_if_disputes_fail") == "4 -7"
    next = ada.get("/margins?limit=1").text_at("next")
    expect column(ada.get("/margins?after={next}"), "campaign.name") == "April"
    expect ada.get("/campaigns/3/margin").status() == 404
  })
}
