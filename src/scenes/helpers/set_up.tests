// Where scenes start from. Each runs the real server beside a database of its own, on a simulated
// network and clock.
import json
import sql
import server/db { Schema }
import server/scenarios { TestClient, as_user }
import ../../database { Migrations }
import ../../main { admin_token, with_server, with_server_on }
import ./replies { both_margins, counts, fields_of, invoice_totals, items_where, margin_of }
import ./requests {
  add_invoice, issue_notice, named, send_attempts, send_credits, send_lines, send_receipts, terms,
}

// ## Callers

pub fn with_token(name: Str, token: Str) -> TestClient {
  as_user(name).with_header("authorization", "Bearer {token}")
}

pub fn admin() -> TestClient { with_token("admin", admin_token) }

pub fn add_operator(name: Str) -> TestClient {
  body = json.object().text("name", name).text("role", "operator").finish()
  id = admin().post("/accounts", body).int_at("id")
  with_token(name, admin().post("/accounts/{id}/token", "").text_at("token"))
}

// ## Records

// The ids of the campaigns and the carriers.
pub const march = 1
pub const april = 2
pub const mtn = 1
pub const glo = 2

// Both campaigns are sold at 6 a part, and billed on delivery. Invoice 1 has no lines yet. The
// scene is given an operator.
pub fn with_campaigns(invoiced_by: Int = mtn, most_lines: Int? = none, scene: fn(TestClient)) {
  with_server(most_lines, () => {
    for (path, body) in [
      ("/customers", named("Eko Bank")),
      ("/customers/1/contracts", terms("2027", "delivered", "6")),
      ("/carriers", named("MTN")),
      ("/carriers/1/routes", terms("bulk", "delivered", "2")),
      ("/carriers/1/routes", terms("mtn", "sent", "2")),
      ("/carriers/1/routes", terms("by part", "delivered_parts", "2")),
      ("/carriers", named("Glo")),
      ("/carriers/2/routes", terms("glo", "delivered", "3")),
    ] {
      expect admin().post(path, body).status() == 201
    }

    ada = add_operator("ada")
    for body in [`{"name":"March","contract_id":1}`, `{"name":"April","contract_id":1}`] {
      expect ada.post("/campaigns", body).status() == 201
    }

    expect add_invoice(ada, invoiced_by, "N1").status() == 201
    scene(ada)
  })
}

// Invoice 1 has four lines, which are disputed for 1, 4, 2 and 5, and a notice has raised them all.
// The last matches no attempt.
pub fn with_raised_disputes(scene: fn(TestClient)) {
  with_campaigns(ada => {
    _ = send_attempts(ada, ["a,1,bulk,A", "b,2,bulk,B", "c,1,bulk,C"])
    _ = send_receipts(ada, mtn, ["A,1,delivered", "B,1,failed"])
    _ = send_lines(ada, ["1,A,1,3", "2,B,2,4", "3,C,1,2", "4,X,1,5"])
    expect fields_of(issue_notice(ada), "amount") == "12"
    scene(ada)
  })
}

// After `with_raised_disputes`, the carrier credits part of item 2, and all of item 4.
pub fn record_credit_note(ada: TestClient) {
  expect send_credits(ada, ["CN1,2,3", "CN1,4,5"]).body == counts(2, 0)
  expect send_credits(ada, ["CN1,2,3", "CN1,4,5"]).body == counts(0, 2)
  expect invoice_totals(ada, "recovered open payable") == "8 4 2"
  expect items_where(ada, "open=true") == "1 2 3"
  expect margin_of(ada, "totals.recovered totals.open {both_margins}") == "3 4 4 0"
  expect issue_notice(ada).status() == 409
}

// ## Upgrades

// Each is named for what it lacked. A build had only the first so many migrations, and the comment
// names any that came next.
pub table OlderBuild | migrations: Size {
  before_free_lines  | 24  // create_stale_message
  before_withdrawals | 26  // create_withdrawn_attempt
  before_write_offs  | 30  // split_line_disputes
  before_restores    | 39  // index_withdrawn_attempts
  before_tidying     | 42
}

// Every older build could store these. Route 1 is "bulk", and route 2 is "by part".
const older_set_up: Sql = """
  insert into customer values (1, 'Eko Bank');
  insert into contract values (1, 1, '2027', 'delivered', 6);
  insert into campaign values (1, 1, 'March'), (2, 1, 'April');
  insert into carrier values (1, 'MTN');
  insert into route values (1, 1, 'bulk', 'delivered', 2), (2, 1, 'by part', 'delivered_parts', 2);
  insert into invoice values (1, 1, 'N1')
  """

// Starts the server on what that build left, which is the set-up above and these rows.
pub fn with_upgrade(build: OlderBuild, rows: Sql, scene: fn()) {
  with_server_on(Migrations.steps[..build.migrations], [older_set_up, rows], scene)
}
