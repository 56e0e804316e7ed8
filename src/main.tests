// These tests run the real server beside an empty database, on a simulated network and clock.
import json
import keys { FakeKeys }
import server/db { Schema }
import server/scenarios { TestClient, anonymous, as_user }
import server/test_db

with scenarios

const admin_token: Str = "the admin's token for tests"

// The test database accepts any client, so its password is empty.
with Keys, KeyChecks =
  FakeKeys.with_keys([("DATABASE_URL", "".bytes), ("ADMIN_TOKEN", admin_token.bytes)])

fn with_server(scene: fn()) { test_db.run(main, database.Migrations.steps, scene) }

fn with_token(name: Str, token: Str) -> TestClient {
  as_user(name).with_header("authorization", "Bearer {token}")
}

fn admin() -> TestClient { with_token("admin", admin_token) }

fn add_operator(name: Str) -> TestClient {
  body = json.object().text("name", name).text("role", "operator").finish()
  id = admin().post("/accounts", body).int_at("id")
  with_token(name, admin().post("/accounts/{id}/token", "").text_at("token"))
}

fn named(name: Str) -> Text { json.object().text("name", name).finish() }

// ## Accounts, customers and carriers

test "only admins hand out tokens, and a new token ends the last one" {
  with_server(() => {
    ada = add_operator("ada")
    expect ada.get("/customers").status() == 200 and anonymous().get("/customers").status() == 401
    expect ada.post("/accounts/2/token", "").status() == 403
    expect admin().post("/accounts/2/token", "").status() == 201
    expect ada.get("/customers").status() == 401
  })
}

test "an admin adds a customer, once" {
  with_server(() => {
    ada = add_operator("ada")
    expect ada.post("/customers", named("Eko Bank")).status() == 403
    expect admin().post("/customers", named("Eko Bank")).status() == 201
    expect admin().post("/customers", named("Eko Bank")).text_at("code") == "name_taken"
    expect ada.get("/customers").json_at("items") == `[{"id":1,"name":"Eko Bank"}]`
  })
}

fn terms(name: Str, rule: Str, price: Str) -> Text {
  `{"name":"` + name + `","rule":"` + rule + `","price_per_part":` + price + "}"
}

test "an admin records contracts and routes" {
  (party, terms_path) =
    each(("/customers", "/customers/1/contracts"), ("/carriers", "/carriers/1/routes"))
  with_server(() => {
    (ada, good) = (add_operator("ada"), terms("standard", "delivered", "2.3456"))
    expect admin().post(terms_path, good).status() == 404 and ada.get(terms_path).status() == 404
    expect ada.post(party, named("Eko")).status() == 403
    expect admin().post(party, named("Eko")).status() == 201
    expect ada.post(terms_path, good).status() == 403
    for price in ["-1", "2.34567", "10000.01"] {
      expect admin().post(terms_path, terms("standard", "delivered", price)).status() == 400
    }

    expect admin().post(terms_path, terms("standard", "always", "1")).status() == 400
    expect admin().post(terms_path, good).status() == 201
    expect admin().post(terms_path, terms("standard", "sent", "1")).status() == 409
    expect ada.get(party).text_at("items.0.name") == "Eko"
    expect ada.get(terms_path).json_at("items.0.price_per_part") == "2.3456"
  })
}
