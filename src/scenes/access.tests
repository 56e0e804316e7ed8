// Who may call what.
import server/access_test { Customer }
import server/scenarios { anonymous }
import ../main { with_server }
import ./helpers/requests {
  add_invoice, issue_note, issue_notice, send_attempts, send_credits, send_lines, send_receipts,
  withdraw, write_off,
}
import ./helpers/set_up { add_operator, admin, glo, with_campaigns }

with main

test "only admins hand out tokens, and a new token ends the last one" {
  with_server(() => {
    ada = add_operator("ada")
    expect ada.get("/customers").status() == 200 and anonymous().get("/customers").status() == 401
    expect ada.post("/accounts/2/token", "").status() == 403
    expect ada.get("/accounts").status() == 403
    expect admin().get("/accounts").json_at("items.1") == `{"id":2,"name":"ada","role":"operator"}`
    expect admin().post("/accounts/2/token", "").status() == 201
    expect ada.get("/customers").status() == 401
  })
}

test "a stranger can use no route, and an operator none of an admin's" {
  set_time_limit(5m)
  access_test.run(scene => with_campaigns(_ => scene()), set_up_operator, [:shared("/*")])
}

// The test copies these requests, so the set-up uses each route that it can't guess.
fn set_up_operator(name: Str) -> Customer {
  operator = add_operator(name)
  _ = send_attempts(operator, ["{name},1,glo,{name}"])
  _ = send_receipts(operator, glo, ["{name},1,failed", "{name},2,failed"])
  invoice = add_invoice(operator, glo, name).int_at("id")
  _ = send_lines(operator, ["1,{name},1,3"], invoice)
  _ = issue_note(operator)
  _ = issue_notice(operator, invoice)
  _ = send_credits(operator, ["{name},1,1"], invoice)
  _ = write_off(admin(), "", invoice)
  _ = operator.get("/campaigns/1/messages/{name}")
  _ = send_attempts(operator, ["{name},1,mtn,{name}"])
  _ = withdraw(admin(), ["{name},1,mtn,{name}"])
  Customer {
    people: [copy operator, admin()],
    refused: [
      (operator, "POST /accounts/* /customers/* /carriers /carriers/:id/routes"),
      (operator, "POST /campaigns/:id/withdrawn-attempts /invoices/:id/write-offs"),
    ],
  }
}
