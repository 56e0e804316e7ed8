// These tests run the real server beside an empty database, on a simulated network and clock.
import json
import random
import sql
import tasks
import time
import server/db { Schema }
import server/scenarios { BodyType, Reply, TestClient, set_peer }
import server/test_db
import ./audit { Reason }
import ./contracts { CarrierRule, CustomerRule }
import ./model { Bill, Credit, Document, Model, Report, Terms, Try, carrier_of, naira, tries }
import ./outcome { Status }
import ./uploads
import ./scenes/helpers/draws { draw_from }
import ./scenes/helpers/replies {
  column, counts, expect_added, expect_withdrawn, fields_of, figures_of, invoice_totals, margin_of,
  note_lines, outcomes, rows_of, shares, withdrew,
}
import ./scenes/helpers/requests {
  add_invoice, attempt_columns, cancel_invoice, issue_note, issue_notice, named, receipt_columns,
  restore, send_attempts, send_credits, send_lines, send_receipts, terms, upload, withdraw,
  write_off,
}
import ./scenes/helpers/set_up {
  add_operator, admin, april, glo, march, mtn, with_campaigns, with_raised_disputes,
}
import ./scenes/helpers/stored { expect_all_to_be_told, saved_rows }

with main

fn main_with_limit(lines: Int) -> u8 {
  serve(documents.Limit { lines }) catch e { panic("the server failed: {e}") }
  0
}

// `most_lines` stands in for the limit on a note, a notice or a write-off.
pub fn with_server(most_lines: Int? = none, scene: fn()) {
  lines = most_lines else return test_db.run(main, database.Migrations.steps, scene)
  test_db.run(() => main_with_limit(lines), database.Migrations.steps, scene)
}

// Starts the server on a database that has had just these migrations, and has these rows.
pub fn with_server_on(migrations: [db.Step], inserts: [Sql], scene: fn()) {
  test_db.run(main, migrations, inserts: inserts, scene)
}

// ## Attempts

test "a file that has no header isn't taken for an empty one" {
  with_campaigns(ada => {
    refusal = upload(ada, "/campaigns/1/attempts", "m1,1,mtn,a,2027-03-01T09:00:00Z", [])
    expect refusal.text_at("code") == "missing_column"
    expect ada.post("/campaigns/1/attempts", "", :text).status() == 400
  })
}

test "spaces around a column's name are trimmed, as they are around a cell" {
  gap = each(", ", " ,", ",\t")
  with_campaigns(ada => {
    header = attempt_columns.replace(",", gap)
    row = "m1,1,mtn,a,2027-03-01T09:00:00Z".replace(",", gap)
    expect upload(ada, "/campaigns/1/attempts", header, [row]).body == counts(1, 0)
    expect upload(ada, "/campaigns/1/attempts", "{header},parts", ["{row},2"]).status() == 400
  })
}

// ## Credit notes

test "an idempotency key belongs to one operator and one request" {
  with_campaigns(ada => {
    keyed = ada.with_header("idempotency-key", "k")
    _ = send_attempts(ada, ["m1,1,mtn,a"])
    first = issue_note(keyed)
    _ = send_attempts(ada, ["m2,1,mtn,b"])
    again = issue_note(keyed)
    expect again.status() == 201 and again.body == first.body
    expect cancel_invoice(keyed).text_at("code") == "key_reused"
    expect issue_note(admin().with_header("idempotency-key", "k")).int_at("id") == 2
    expect issue_note(ada.with_header("idempotency-key", " ")).text_at("code") == "odd_key"
  })
}

// ## Options

test "a note, a notice or a cancel with any option does nothing" {
  with_campaigns(ada => {
    _ = send_attempts(ada, ["a,1,bulk,A", "b,1,bulk,B"])
    _ = send_lines(ada, ["1,A,1,2"])
    for (path, body) in [
      ("/campaigns/{march}/credit-notes?message=a", ""),
      ("/campaigns/{march}/credit-notes?dry_run=true", ""),
      ("/invoices/1/disputes", `{"item": 1}`),
      ("/invoices/1/cancel?item=1", ""),
    ] {
      expect ada.post(path, body).status() == 400
    }

    for path in ["/credit-notes", "/disputes"] { expect ada.get(path).json_at("items") == "[]" }
    expect ada.get("/invoices/1").json_at("invoice.is_canceled") == "false"
    expect fields_of(issue_note(ada), "amount remaining") == "12 0"
    expect fields_of(issue_notice(ada), "amount remaining") == "2 0"
  })
}

// Draws a name and value for a query or a form. It's never just a write-off's `reason`.
fn draw_option(edit rng: random.Rng) -> Text {
  names = ["item", "limit", "after", "id", "restore", "REASON", "reason+", "reason[]", "%ff", ""]
  values = ["=wrong_price", "=1", "=true", "=", ";reason=wrong_price", "%3Dwrong_price"]
  draw_from(edit rng, names) + draw_from(edit rng, values)
}

test "a final request changes nothing unless all of it is understood, wherever the rest is put" {
  (path, understood) = each(
    ("/campaigns/1/credit-notes", ""),
    ("/invoices/1/disputes", ""),
    ("/invoices/1/cancel", ""),
    ("/invoices/1/write-offs", ""),
    ("/invoices/1/write-offs", "reason=wrong_price"),
  )
  var rng = random.new(1)
  with_raised_disputes(ada => {
    _ = send_lines(ada, ["5,Y,1,1"])  // Now each of them has something to do.
    (client, before) = (admin().with_header("idempotency-key", "k"), saved_rows())
    var requests = List<(Text, Text)>()
    for _ in 0..20 {
      option = draw_option(edit rng)
      requests.push(("{understood}&{option}", ""))
      requests.push(("{option}&{understood}", `{}`))
      requests.push((understood, option))
      requests.push((understood, json.object().text(option, "wrong_price").finish()))
    }

    for body in [`{"reason":null}`, `{}{"item":1}`, `""`, "[]", "null", "1", " ", `{`] {
      requests.push((understood, body))
    }

    if not path.ends_with("write-offs") { requests.push(("reason=wrong_price", "")) }
    for (query, body) in requests {
      body_type = BodyType.all[rng.below(BodyType.all.size)]
      expect client.post("{path}?{query}", body, body_type).status() == 400
    }

    expect saved_rows() == before

    // No refusal has used up the key, and a repeat is checked as the first request was.
    expect client.post("{path}?{understood}", `{ }`).status() is 200 | 201
    expect saved_rows() != before
    expect client.post("{path}?{understood}&item=1", "").status() == 400
  })
}

// ## More lines than a document may have
// These allow two. slow/huge_documents.py tries the real limit.

const size_fields: Str = "lines amount remaining"

fn items_in(client: TestClient, kind: Str, id: Int) -> Text {
  column(client.get("/{kind}/{id}/lines"), "item")
}

test "notices and write-offs take the lowest items first, until none remain" {
  with_campaigns(most_lines: 2, ada => {
    _ = send_lines(ada, ["10,E,1,16", "2,B,1,2", "9,D,1,8", "1,A,1,1", "3,C,1,4"])
    for kind in ["disputes", "write-offs"] {
      for i, (size, items) in [("2 3 3", "1 2"), ("2 12 1", "3 9"), ("1 16 0", "10")] {
        expect fields_of(admin().post("/invoices/1/{kind}", ""), size_fields) == size
        expect items_in(ada, kind, i + 1) == items
      }

      expect admin().post("/invoices/1/{kind}", "").text_at("code") == "nothing_to_issue"
    }

    expect invoice_totals(ada, "payable open") == "31 0"

    _ = cancel_invoice(ada)
    for size in ["2 -3 3", "2 -12 1", "1 -16 0"] {
      expect fields_of(issue_notice(ada), size_fields) == size
    }

    expect_all_to_be_told()
  })
}

test "notes take any messages, even those that are gone, until none remain" {
  with_campaigns(most_lines: 2, ada => {
    rows: List<Str> = ["a,1,bulk,A", "b,1,bulk,B", "c,1,bulk,C"]
    _ = send_attempts(ada, rows)
    for size in ["2 12 1", "1 6 0"] { expect fields_of(issue_note(ada), size_fields) == size }
    expect issue_note(ada).status() == 409 and margin_of(ada, "credited") == "18"

    _ = withdraw(admin(), rows[1..])
    _ = send_receipts(ada, mtn, ["A,1,delivered"])
    for size in ["2 -12 1", "1 -6 0"] { expect fields_of(issue_note(ada), size_fields) == size }
    expect_all_to_be_told()
  })
}

test "the next document goes by the records as they then are, and a repeated key issues none" {
  with_campaigns(most_lines: 2, ada => {
    keyed = ada.with_header("idempotency-key", "k")
    _ = send_lines(ada, ["1,A,1,2", "2,B,1,2", "3,C,1,2", "4,D,1,2", "5,E,1,2"])
    for _ in 0..2 {
      expect fields_of(issue_notice(keyed), "id {size_fields}") == "1 2 4 3"
    }

    // Item 1 has a new reason, and item 3 is no longer disputed.
    _ = send_attempts(ada, ["a,1,bulk,A", "c,1,bulk,C"])
    _ = send_receipts(ada, mtn, ["C,1,delivered"])
    expect fields_of(issue_notice(ada), size_fields) == "2 2 1"
    expect items_in(ada, "disputes", 2) == "1 4"

    // Neither item 1, which has another reason, nor item 5, which isn't raised, is left out.
    expect fields_of(write_off(admin(), "?reason=unknown_attempt"), size_fields) == "2 4 0"
    expect items_in(ada, "write-offs", 1) == "2 4"
  })
}

// ## The server against a plain model

const campaign_ids = [1, 2]
const invoice_ids = [1, 2, 3, 4]

// Gives the server and the model the same terms. Any twelve seeds in a row pair each customer's
// rule with each carrier's.
fn set_up_model(seed: Int, most_lines: Int, edit rng: random.Rng) -> Model {
  var expected = Model { campaigns: [], routes: [], most_lines }
  for path in ["/customers", "/carriers"] {
    for id in 1..=3 { expect admin().post(path, named("{id}")).int_at("id") == id }
  }

  // Campaign 1 has contract 2 and customer 3, and campaign 2 has contract 3 and customer 1.
  _ = admin().post("/customers/3/contracts", terms("unused", "sent", "1"))
  for id in campaign_ids {
    (rule, price) = (CustomerRule.all[(seed + id) % 3].name, rng.below(100_000))
    _ = admin().post("/customers/{customer_of(id)}/contracts", terms("2027", rule, naira([price])))
    campaign = json.object().text("name", "March").put("contract_id", id + 1).finish()
    expect admin().post("/campaigns", campaign).int_at("id") == id
    expected.campaigns.push(Terms { rule, price })
  }

  for id in 1..=4 {
    rule = CarrierRule.all[if id == 1 { seed % 4 } else { rng.below(4) }].name
    price = if rng.below(10) == 0 { 0 } else { rng.below(50_000) }
    route = terms("route {id}", rule, naira([price]))
    expect admin().post("/carriers/{carrier_of(id)}/routes", route).int_at("id") == id
    expected.routes.push(Terms { rule, price })
  }

  for id in invoice_ids {
    expect add_invoice(admin(), carrier_of(id), "N{id}").int_at("id") == id
  }

  expected
}

fn customer_of(campaign: Int) -> Int { [3, 1][campaign - 1] }

// Draws from one to `most` positions in `tries`, which may repeat.
fn draw_attempts(edit rng: random.Rng, most: Int, fits: fn(Try) -> Bool) -> List<Int> {
  wanted = 1 + rng.below(most)
  var drawn = List<Int>()
  while drawn.size < wanted {
    attempt = rng.below(tries.size)
    if fits(tries[attempt]) { drawn.push(attempt) }
  }

  drawn
}

fn time_at(hour: Int) -> Moment { Moment.from_seconds(1_803_888_000) + 1h * hour }

fn send_tries(client: TestClient, path: Str, rows: [Try]) -> Reply {
  lines = rows.map(row => {
    "{row.message},{row.parts},route {row.route},{row.reference},{time_at(row.hour)}"
  })

  upload(client, path, attempt_columns, lines.map(line => line[..]))
}

// The stored attempts that have ever been withdrawn from their campaign.
fn restored_attempts() -> List<List<Text?>> {
  test_db.rows("""
    select (campaign_id, message.reference, parts, route.name, attempt.reference, sent_at)::text
    from attempt join message on message.id = message_id join route on route.id = route_id
    intersect select (campaign_id, message, parts, route, reference, sent_at)::text from withdrawn_attempt
    order by 1
    """)
}

// A file that would put back a withdrawn attempt is then sent by an admin, who asks for that.
fn add_tries(ada: TestClient, edit expected: Model, campaign: Int, rows: [(Int, Try)]) {
  (path, file) = ("/campaigns/{campaign}/attempts", rows.map(((_, row)) => row))
  (had, restored) = (expected.sent.size, restored_attempts())
  var reply = send_tries(ada, path, file)
  expect restored_attempts() == restored

  if expected.first_to_restore(rows) is some(position) {
    expect reply.status() == 409
    compare_figures(ada, expected)
    refusal = replace(edit reply, send_tries(admin(), "{path}?restore=true", file))
    if reply.status() == 200 { expect_withdrawn(refusal, line: position + 2) }
  }

  if expected.add_attempts(rows) {
    expect_added(reply, expected.sent.size - had, rows.size)
  } else {
    expect reply.status() == 409
  }
}

fn send_random_attempts(ada: TestClient, edit expected: Model, edit rng: random.Rng) {
  campaign = 1 + rng.below(2)
  attempts = draw_attempts(edit rng, 3, sent => sent.campaign == campaign)
  add_tries(ada, edit expected, campaign, attempts.map(attempt => (attempt, tries[attempt])))
}

// Uploads an attempt to any campaign, as any message, with any number of parts and another time.
fn misfile_random_attempt(ada: TestClient, edit expected: Model, edit rng: random.Rng) {
  (attempt, campaign) = (rng.below(tries.size), 1 + rng.below(2))
  message = model.message_names[rng.below(2)]
  row = Try { ..tries[attempt], campaign, message, parts: 1 + rng.below(3), hour: rng.below(3) - 1 }
  add_tries(ada, edit expected, campaign, [(attempt, row)])
}

// Some rows are for the other campaign, for an attempt that isn't stored, or wrong in one column.
fn withdraw_random_attempts(edit expected: Model, edit rng: random.Rng) {
  (campaign, had) = (1 + rng.below(2), expected.sent.size)
  var rows = List<Try>()
  for attempt in draw_attempts(edit rng, 8, _ => true) {
    var row = expected.as_sent(attempt)
    match rng.below(12) {
      0 => row.message = model.message_names[rng.below(2)]
      1 => row.parts = 1 + rng.below(3)
      2 => row.route = 1 + rng.below(5)
      3 => row.hour += 1
      else => {}
    }

    expected.withdraw(campaign, row)
    rows.push(row)
  }

  withdrawn = had - expected.sent.size
  expect send_tries(admin(), "/campaigns/{campaign}/withdrawn-attempts", rows).body
    == withdrew(withdrawn, rows.size - withdrawn)
}

fn send_random_receipts(ada: TestClient, edit expected: Model, edit rng: random.Rng) {
  (carrier, had) = (1 + rng.below(2), expected.reports.size)
  var rows = List<Text>()
  for attempt in draw_attempts(edit rng, 5, sent => carrier_of(sent.route) == carrier) {
    status = match rng.below(8) {
      0..=2 => Status.delivered
      3 => Status.reversed
      else => Status.all[rng.below(Status.all.size)]
    }

    part = 1 + rng.below(if rng.below(5) == 0 { 4 } else { tries[attempt].parts })
    hour = [2, 3, 4, 2, 3, 4, 40_000, -23, -24, -25, -26, -60_000][rng.below(12)]
    rows.push("{tries[attempt].reference},{part},{status.name},{time_at(hour)}")
    expected.reports.add(Report { attempt, part, status: status.name, hour })
  }

  reply = upload(ada, "/carriers/{carrier}/receipts", receipt_columns, rows.map(row => row[..]))
  expect_added(reply, expected.reports.size - had, rows.size)
}

fn send_random_lines(ada: TestClient, edit expected: Model, edit rng: random.Rng) {
  (invoice, had) = (1 + rng.below(4), expected.bills.size)
  var bills = List<Bill>()
  for attempt in draw_attempts(edit rng, 4, sent => carrier_of(sent.route) == carrier_of(invoice)) {
    // Lines don't come in the order that they count in, and an item that's drawn again is a repeat.
    (item, parts) = (1 + rng.below(12), rng.below(tries[attempt].parts + 2))
    fair = parts * expected.terms_of(attempt).price
    amount = [fair, fair, fair + 1, 0, rng.below(fair + 1), rng.below(200_000)][rng.below(6)]
    earlier = expected.bills_on(invoice) + bills
    bills.push(earlier.first_where(bill => bill.item == item)
      else Bill { invoice, item, attempt, parts, amount })
  }

  rows = bills.map(bill => {
    "{bill.item},{tries[bill.attempt].reference},{bill.parts},{naira([bill.amount])}"
  })

  reply = send_lines(ada, rows.map(row => row[..]), invoice)
  if expected.canceled.has(invoice) {
    expect reply.status() == 409
  } else {
    expected.bills.extend(bills)
    expect_added(reply, expected.bills.size - had, rows.size)
  }
}

// Mostly one that has lines, since little can be settled on the others.
fn draw_invoice(expected: Model, edit rng: random.Rng) -> Int {
  if rng.below(8) > 0 and rng.choice(expected.bills.keys()) is some(bill) { return bill.invoice }
  1 + rng.below(4)
}

// Some rows are repeats, take an earlier credit back, or have the file refused.
fn send_random_credits(ada: TestClient, edit expected: Model, edit rng: random.Rng) {
  (invoice, had) = (draw_invoice(expected, edit rng), expected.carrier_credits.size)
  var credits = List<Credit>()
  for _ in 0..=rng.below(3) {
    note = "CN{rng.below(12)}"
    earlier = rng.choice(
      expected.carrier_credits.keys().filter(credit => credit.invoice == invoice) + credits
    )
    credits.push(match (rng.below(12), earlier, rng.choice(expected.bills_on(invoice))) {
      (0, some(credit), _) => credit
      (1..=2, some(credit), _) => Credit { ..credit, note, amount: -credit.amount }
      (3, _, some(bill)) => Credit { invoice, item: bill.item, note, amount: bill.amount }
      (4..=10, _, some(bill)) => {
        Credit { invoice, item: bill.item, note, amount: rng.below(bill.amount / 2 + 1) }
      }
      else => Credit { invoice, item: 1 + rng.below(12), note, amount: rng.below(3) - 1 }
    })
  }

  rows = credits.map(credit => "{credit.note},{credit.item},{naira([credit.amount])}")
  reply = send_credits(ada, rows.map(row => row[..]), invoice)
  refusals = expected.add_credits(invoice, credits)
  if refusals.is_empty() {
    expect_added(reply, expected.carrier_credits.size - had, rows.size)
  } else {
    expect reply.status() == 409 and refusals.has(reply.text_at("code"))
  }
}

fn compare_figures(ada: TestClient, expected: Model) {
  for id in campaign_ids {
    expect rows_of(ada.get("/campaigns/{id}/messages"), model.message_fields)
      == expected.messages(id)
    expect margin_of(ada, model.margin_fields, id) == expected.margin(id)
  }

  for id in invoice_ids {
    expect rows_of(ada.get("/invoices/{id}/lines"), model.line_fields) == expected.lines(id)
    expect fields_of(ada.get("/invoices/{id}"), model.balance_fields) == expected.balance(id)
  }
}

fn compare_unmatched(ada: TestClient, expected: Model) {
  for id in 1..=2 {
    expect rows_of(ada.get("/carriers/{id}/unmatched-receipts?limit=1000"), model.unmatched_fields)
      == expected.unmatched(id)
  }
}

// Returns whether the document was issued.
fn compare_issued(reply: Reply, document: Document, most_lines: Int) -> Bool {
  expect document.lines.size == min(document.lines.size + document.remaining, most_lines)
  if document.lines.is_empty() {
    expect reply.text_at("code") == "nothing_to_issue"
    return false
  }

  expect fields_of(reply, "lines amount") == "{document.lines.size} {naira([document.amount])}"
  expect reply.int_at("remaining") == document.remaining
  true
}

// The documents so far, by their ids.
data Issued {
  notes: Map<Int, Document> = Map(),
  notices: Map<Int, Document> = Map(),
  write_offs: Map<Int, Document> = Map(),
}

fn write_off_at_random(edit expected: Model, edit issued: Issued, edit rng: random.Rng) {
  invoice = draw_invoice(expected, edit rng)
  reason = Reason.all.get(rng.below(2 * Reason.all.size))?.name
  reply = write_off(admin(), reason.map(name => "?reason={name}") else "", invoice)
  document = expected.write_off(invoice, reason)
  if compare_issued(reply, document, expected.most_lines) {
    issued.write_offs[reply.int_at("id")] = document
  }
}

fn messages_in_note(ada: TestClient, reply: Reply) -> List<Text> {
  if reply.status() != 201 { return [] }
  rows_of(ada.get("/credit-notes/{reply.int_at("id")}/lines"), "message")
}

// Asks once for each note and notice. Returns how many lines they left out.
fn settle(ada: TestClient, edit expected: Model, edit issued: Issued) -> Int {
  var remaining = 0
  for id in campaign_ids {
    reply = issue_note(ada, id)
    note = expected.issue_note(id, messages_in_note(ada, reply))
    if not compare_issued(reply, note, expected.most_lines) { continue }
    expect fields_of(reply, "campaign_id customer_id") == "{id} {customer_of(id)}"
    issued.notes[reply.int_at("id")] = note
    remaining += reply.int_at("remaining")
  }

  for id in invoice_ids {
    (reply, notice) = (issue_notice(ada, id), expected.issue_notice(id))
    if not compare_issued(reply, notice, expected.most_lines) { continue }
    expect fields_of(reply, "invoice_id carrier_id") == "{id} {carrier_of(id)}"
    issued.notices[reply.int_at("id")] = notice
    remaining += reply.int_at("remaining")
  }

  remaining
}

test "uploads and withdrawals in any order give the model's outcomes, credits, disputes and margins" {
  set_time_limit(5m)
  seed = each(0..32)
  var rng = random.new(u64(seed))

  // In the last histories, a document may have so few lines that records change before the next.
  most_lines: Int? = if seed < 24 { none } else { 1 + seed % 2 }
  with_server(most_lines, () => {
    ada = add_operator("ada")
    var expected = set_up_model(seed, most_lines else 2_000_000, edit rng), issued = Issued {}
    for step in 1..=72 {
      match rng.below(36) {
        0..=6 => send_random_attempts(ada, edit expected, edit rng)
        7..=13 => send_random_receipts(ada, edit expected, edit rng)
        14..=17 => send_random_lines(ada, edit expected, edit rng)
        18..=19 => misfile_random_attempt(ada, edit expected, edit rng)
        20..=22 => withdraw_random_attempts(edit expected, edit rng)
        23..=28 => send_random_credits(ada, edit expected, edit rng)
        29..=34 => write_off_at_random(edit expected, edit issued, edit rng)
        else => {
          invoice = 1 + rng.below(4)
          expect cancel_invoice(ada, invoice).status() == 200
          expected.canceled.add(invoice)
        }
      }

      if step % 8 == 0 { _ = settle(ada, edit expected, edit issued) }
      if step % 8 == 4 { compare_unmatched(ada, expected) }
      compare_figures(ada, expected)
    }

    while settle(ada, edit expected, edit issued) > 0 {}
    expect_all_to_be_told()

    // Each document still says what it did when it was issued.
    for id, note in issued.notes {
      expect rows_of(ada.get("/credit-notes/{id}/lines"), model.note_fields) == note.lines
    }

    for id, notice in issued.notices {
      expect rows_of(ada.get("/disputes/{id}/lines"), model.notice_fields) == notice.lines
    }

    for id, document in issued.write_offs {
      expect rows_of(ada.get("/write-offs/{id}/lines"), model.write_off_fields) == document.lines
    }

    for id in invoice_ids {
      expect rows_of(ada.get("/invoices/{id}/carrier-credits"), model.credit_fields)
        == expected.credits(id)
      expect rows_of(ada.get("/invoices/{id}/lines?open=true"), "item")
        == expected.bills_on(id).filter(bill => expected.open(bill) > 0).map(bill => "{bill.item}")
    }
  })
}

// ## Races and failures

test "uploads that race all count" {
  with_campaigns(invoiced_by: glo, ada => {
    _ = send_attempts(ada, ["m1,2,glo,a"])
    statuses = tasks
      .map_index(5, i => match i {
        0 => send_receipts(ada, glo, ["a,1,delivered"])
        1 => send_receipts(ada, glo, ["a,2,delivered"])
        2 => send_attempts(ada, ["m2,1,mtn,b"])
        3 => send_receipts(ada, mtn, ["b,1,delivered"])
        else => send_lines(ada, ["1,a,2,5"])
      })
      .map(reply => reply.status())
    expect statuses.all(status => status == 200)
    expect outcomes(ada) == "delivered delivered"
    expect margin_of(ada) == "18 7 11 11"
  })
}

test "when several operators settle at once, only one note and one notice are issued" {
  with_campaigns(invoiced_by: glo, ada => {
    _ = send_attempts(ada, ["m1,1,glo,a"])
    _ = send_lines(ada, ["1,a,1,3"])
    expect tasks.map_index(3, _ => issue_note(ada).status()).sorted() == [201, 409, 409]
    expect tasks.map_index(3, _ => issue_notice(ada).status()).sorted() == [201, 409, 409]
  })
}

test "when several operators ask at once for more lines than fit, each line is issued once" {
  with_campaigns(most_lines: 2, ada => {
    _ = send_attempts(ada, ["a,1,bulk,A", "b,1,bulk,B", "c,1,bulk,C", "d,1,bulk,D", "e,1,bulk,E"])
    _ = send_lines(ada, ["1,A,1,2", "2,B,1,2", "3,C,1,2", "4,D,1,2", "5,E,1,2"])
    for path in ["/campaigns/1/credit-notes", "/invoices/1/disputes", "/invoices/1/write-offs"] {
      expect tasks.map_index(3, _ => admin().post(path, "").int_at("remaining")).sorted()
        == [0, 1, 3]
    }

    expect_all_to_be_told()
    expect invoice_totals(ada, shares) == "0 10 0 0"
  })
}

// Makes the calls one after another, without waiting, while an upload to April is being saved to a
// slow database. Returns when that was answered, and their replies.
fn calls_during_an_upload(count: Int, call: concurrent fn(Int) -> Reply) -> (Moment, List<Reply>) {
  set_peer("sql", :slow(400ms))
  ended = tasks.all(
    () => {
      expect send_attempts(admin(), ["other,1,bulk,O"], april).status() == 200
      Clock.now()
    },
    () => tasks.map_index(count, i => {
      _ = tasks.sleep(2s + 200ms * i)
      call(i)
    }),
  )
  set_peer("sql", :ok)
  ended
}

fn time_of(reply: Reply, field: Str) -> Moment {
  time.parse(reply.text_at(field)) else panic("{field} isn't a time")
}

test "a note or a notice isn't dated before a withdrawal that it waited for, and reports" {
  with_campaigns(ada => {
    _ = send_attempts(ada, ["m,1,bulk,A"])
    _ = send_lines(ada, ["1,A,1,2"])
    expect fields_of(issue_note(ada), "amount") == "6"
    (_, replies) = calls_during_an_upload(3, i => match i {
      0 => withdraw(admin(), ["m,1,bulk,A"])
      1 => issue_note(ada)
      else => issue_notice(ada)
    })

    expect note_lines(ada, 2) == ["m withdrawn -6"]
    expect rows_of(ada.get("/disputes/1/lines"), "reason amount") == ["unknown_attempt 2"]
    withdrawn_at = time_of(ada.get("/campaigns/1/withdrawn-attempts"), "items.0.withdrawn_at")
    for issued in replies[1..] { expect time_of(issued, "issued_at") >= withdrawn_at }
  })
}

test "whatever we date is dated after the upload that it waited for, and before it's answered" {
  kind = each(0..4)
  with_raised_disputes(ada => {
    _ = send_lines(ada, ["5,Y,1,1"])
    (uploaded, replies) = calls_during_an_upload(1, _ => match kind {
      0 => issue_note(ada)
      1 => issue_notice(ada)
      2 => write_off(admin())
      else => withdraw(admin(), ["a,1,bulk,A"])
    })

    answered = Clock.now()
    dated = if kind < 3 {
      time_of(replies[0], "issued_at")
    } else {
      time_of(ada.get("/campaigns/1/withdrawn-attempts"), "items.0.withdrawn_at")
    }

    expect uploaded <= dated <= answered
  })
}

test "no column of ours takes its time from the start of a transaction, before the wait for a turn" {
  with_server(() => {
    expect test_db.rows("""
      select table_name::text from information_schema.columns
      where table_schema = 'public' and table_name not in ('st_step', 'acted_once')
        and column_default ~* 'now|transaction_timestamp|current_(timestamp|date)|localtimestamp'
      """)
      .is_empty()
  })
}

// ## Files of more than one batch

type FileKind = attempts | receipts | lines

// A row about message `n`.
fn good_row(kind: FileKind, n: Int) -> Text {
  match kind {
    :attempts => "m{n},1,glo,r{n}"
    :receipts => "r{n},1,delivered"
    :lines => "{n},r{n},1,4"
  }
}

// Sends a whole batch of good rows, and then `last`.
fn send_long_file(client: TestClient, kind: FileKind, last: Str) -> Reply {
  good = List.filled_by(uploads.batch_size, i => good_row(kind, i + 1))
  rows = good.map(row => row[..]) + [last]
  match kind {
    :attempts => send_attempts(client, rows)
    :receipts => send_receipts(client, glo, rows)
    :lines => send_lines(client, rows)
  }
}

test "a file that's refused for a row past its first batch saves nothing" {
  set_time_limit(5m)
  (kind, bad, status) = each(
    (FileKind.attempts, "m1,2,glo,last", 409),  // The first batch gave the message one part.
    (FileKind.attempts, "last,1,glo,r1", 409),  // The first batch used the reference.
    (FileKind.attempts, "last,1,airtel,last", 400),
    (FileKind.receipts, "last,1,arrived", 400),
    (FileKind.lines, "1,r1,1,5", 409),  // The first batch gave the item another amount.
    (FileKind.lines, "0,last,1,4", 400),
  )
  with_campaigns(invoiced_by: glo, ada => {
    _ = send_attempts(ada, ["m2,1,glo,r2"])
    before = saved_rows()
    refusal = send_long_file(ada, kind, bad)
    expect refusal.status() == status
    expect refusal.text_at("error").contains("ine {uploads.batch_size + 2}")
    expect saved_rows() == before
  })
}

test "a new row counts, even after a whole batch of repeats" {
  set_time_limit(5m)
  size = uploads.batch_size
  with_campaigns(invoiced_by: glo, ada => {
    for kind in FileKind.all {
      for n in [size + 1, size + 2] {
        reply = send_long_file(ada, kind, good_row(kind, n))
        expect_added(reply, if n == size + 1 { n } else { 1 }, size + 1)

        // Look now, since the next kind of file would reassess a message that this one missed.
        report = ada.get("/campaigns/1/margin")
        match kind {
          :attempts => expect report.int_at("messages.pending") == n
          :receipts => expect report.int_at("messages.delivered") == n
          :lines => expect fields_of(report, "totals.disputed") == "{n}"
        }
      }
    }

    // Each message earns 6.00, and is billed at 4.00 on a route that costs 3.00.
    (total, fields) = (size + 2, "revenue totals.accepted totals.disputed totals.not_invoiced")
    expect margin_of(ada, fields) == "{6 * total} {3 * total} {total} 0"
    expect cancel_invoice(ada).status() == 200
    expect margin_of(ada, fields) == "{6 * total} 0 0 {3 * total}"
  })
}

test "a withdrawal of more than one batch takes effect whole, or not at all" {
  set_time_limit(5m)
  size = uploads.batch_size
  with_campaigns(ada => {
    // The first message's retry is in the second batch.
    _ = send_long_file(ada, :attempts, "m1,1,mtn,retry")
    good = List.filled_by(size, i => good_row(:attempts, i + 1))
    rows = good.map(row => row[..])
    before = saved_rows()
    expect withdraw(admin(), rows + ["m1,0,mtn,retry"]).text_at("error").contains("ine {size + 2}")
    expect saved_rows() == before

    expect withdraw(admin(), rows + [rows[0], "m1,1,mtn,retry"]).body == withdrew(size + 1, 1)
    expect figures_of(ada).is_empty()

    // A name that's used again is still split only once.
    expect send_attempts(ada, ["m1,2,mtn,a", "m1,1,mtn,b"]).text_at("code") == "parts_differ"
    expect restore(admin(), rows + ["m1,2,mtn,retry"]).text_at("code") == "parts_differ"
  })
}

test "the first withdrawn row is named even past the first batch, and nothing is saved" {
  set_time_limit(5m)
  size = uploads.batch_size
  with_campaigns(ada => {
    withdrawn: List<Str> = ["y,1,glo,y", "x,1,glo,x"]
    _ = send_attempts(ada, withdrawn)
    _ = withdraw(admin(), withdrawn.reversed())
    good = List.filled_by(size + 1, i => good_row(:attempts, i + 1))
    (rows, before) = (good.map(row => row[..]) + withdrawn, saved_rows())
    expect_withdrawn(send_attempts(ada, rows), line: size + 3)
    expect saved_rows() == before
    expect restore(admin(), rows).body == counts(size + 3, 0)
  })
}

test "credits and a write-off of more than one batch take effect whole, or not at all" {
  set_time_limit(5m)
  size = uploads.batch_size + 1
  with_campaigns(invoiced_by: glo, ada => {
    // Each line is disputed for 4.00.
    for kind in [FileKind.attempts, :lines] { _ = send_long_file(ada, kind, good_row(kind, size)) }
    _ = issue_notice(ada)

    good = List.filled_by(size, i => "CN1,{i + 1},1")
    (rows, before) = (good.map(row => row[..]), saved_rows())
    for (bad, code, place) in [
      ("CN1,1,2", "credit_taken", "line {size + 2} "),
      ("CN1,{size + 1},1", "unknown_item", "line {size + 2} "),
      ("CN2,1,4", "credit_out_of_range", "item 1 "),
      ("CN2,{size},4", "credit_out_of_range", "item {size} "),
    ] {
      refusal = send_credits(ada, rows + [bad])
      expect refusal.text_at("code") == code and refusal.text_at("error").contains(place)
    }

    expect saved_rows() == before

    // Item 1 is out of range until the second batch.
    expect send_credits(ada, ["CN0,1,-9"] + rows + ["CN2,1,9"]).body == counts(size + 2, 0)
    expect margin_of(ada, "totals.recovered totals.open") == "{size} {3 * size}"
    expect fields_of(write_off(admin()), "lines amount") == "{size} {3 * size}"
    expect margin_of(ada, "cost totals.open") == "{3 * size} 0"

    // A new row counts, even after a whole batch of repeats.
    expect send_credits(ada, rows + ["CN3,{size},3"]).body == counts(1, size)
    expect invoice_totals(ada, shares) == "{size + 3} {3 * size - 3} 0 0"
  })
}
