// Adding customers, carriers, their terms and campaigns.
import server/scenarios
import ../main { with_server }
import ./helpers/requests { named, send_attempts, terms }
import ./helpers/set_up { add_operator, admin, with_campaigns }

with main

test "an admin adds a customer, once" {
  with_server(() => {
    ada = add_operator("ada")
    expect ada.post("/customers", named("Eko Bank")).status() == 403
    expect admin().post("/customers", named("Eko Bank")).status() == 201
    expect admin().post("/customers", named("Eko Bank")).text_at("code") == "name_taken"
    expect ada.get("/customers").json_at("items") == `[{"id":1,"name":"Eko Bank"}]`
  })
}

test "an admin records contracts and routes" {
  (party, terms_path) =
    each(("/customers", "/customers/1/contracts"), ("/carriers", "/carriers/1/routes"))
  with_server(() => {
    (ada, good) = (add_operator("ada"), terms("standard", "delivered", "2.3456"))
    expect admin().post(terms_path, good).status() == 404 and ada.get(terms_path).status() == 404
    expect ada.post(party, named("Eko")).status() == 403
    expect admin().post(party, named("Eko")).status() == 201
    expect ada.post(terms_path, good).status() == 403
    for price in ["-1", "2.34567", "10000.01"] {
      expect admin().post(terms_path, terms("standard", "delivered", price)).status() == 400
    }

    expect admin().post(terms_path, terms("standard", "always", "1")).status() == 400
    expect admin().post(terms_path, good).status() == 201
    expect admin().post(terms_path, terms("standard", "sent", "1")).status() == 409
    expect ada.get(party).text_at("items.0.name") == "Eko"
    expect ada.get(terms_path).json_at("items.0.price_per_part") == "2.3456"
  })
}

test "a campaign needs a contract, and a name of its own" {
  with_campaigns(ada => {
    expect ada.post("/campaigns", `{"name":"May","contract_id":2}`).status() == 400
    expect ada.post("/campaigns", `{"name":"March","contract_id":1}`).status() == 409
    expect ada.get("/campaigns").int_at("items.size") == 2
    expect send_attempts(ada, ["m1,1,mtn,a"], campaign: 3).status() == 404
  })
}
