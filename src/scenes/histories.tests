// Compares the server with the plain model in src/model.tests, over random histories.
import json
import random
import server/scenarios { Reply, TestClient }
import server/test_db
import ../audit { Reason }
import ../contracts { CarrierRule, CustomerRule }
import ../main { with_server }
import ../model { Bill, Credit, Document, Model, Receipt, Terms, Try, carrier_of, naira, tries }
import ../outcome { Status }
import ./helpers/replies { expect_added, expect_withdrawn, fields_of, margin_of, rows_of, withdrew }
import ./helpers/requests {
  add_invoice, attempt_columns, cancel_invoice, issue_note, issue_notice, named, receipt_columns,
  send_credits, send_lines, terms, upload, write_off,
}
import ./helpers/set_up { add_operator, admin }
import ./helpers/stored { expect_all_to_be_told }

with main

// ## Setting up

const campaign_ids = [1, 2]
const invoice_ids = [1, 2, 3, 4]

// Gives the server and the model the same terms. Any twelve seeds in a row pair each customer's
// rule with each carrier's.
fn set_up_model(seed: Int, most_lines: Int, edit rng: random.Rng) -> Model {
  var expected = Model { campaigns: [], routes: [], most_lines }
  for path in ["/customers", "/carriers"] {
    for id in 1..=3 { expect admin().post(path, named("{id}")).int_at("id") == id }
  }

  // Campaign 1 has contract 2 and customer 3, and campaign 2 has contract 3 and customer 1.
  _ = admin().post("/customers/3/contracts", terms("unused", "sent", "1"))
  for id in campaign_ids {
    (rule, price) = (CustomerRule.all[(seed + id) % 3].name, rng.below(100_000))
    _ = admin().post("/customers/{customer_of(id)}/contracts", terms("2027", rule, naira([price])))
    campaign = json.object().text("name", "March").put("contract_id", id + 1).finish()
    expect admin().post("/campaigns", campaign).int_at("id") == id
    expected.campaigns.push(Terms { rule, price })
  }

  for id in 1..=4 {
    rule = CarrierRule.all[if id == 1 { seed % 4 } else { rng.below(4) }].name
    price = if rng.below(10) == 0 { 0 } else { rng.below(50_000) }
    route = terms("route {id}", rule, naira([price]))
    expect admin().post("/carriers/{carrier_of(id)}/routes", route).int_at("id") == id
    expected.routes.push(Terms { rule, price })
  }

  for id in invoice_ids {
    expect add_invoice(admin(), carrier_of(id), "N{id}").int_at("id") == id
  }

  expected
}

fn customer_of(campaign: Int) -> Int { [3, 1][campaign - 1] }

// ## Drawing uploads

// Draws from one to `most` positions in `tries`, which may repeat.
fn draw_attempts(edit rng: random.Rng, most: Int, fits: fn(Try) -> Bool) -> List<Int> {
  wanted = 1 + rng.below(most)
  var drawn = List<Int>()
  while drawn.size < wanted {
    attempt = rng.below(tries.size)
    if fits(tries[attempt]) { drawn.push(attempt) }
  }

  drawn
}

fn time_at(hour: Int) -> Moment { Moment.from_seconds(1_803_888_000) + 1h * hour }

fn send_tries(client: TestClient, path: Str, rows: [Try]) -> Reply {
  lines = rows.map(row => {
    "{row.message},{row.parts},route {row.route},{row.reference},{time_at(row.hour)}"
  })

  upload(client, path, attempt_columns, lines.map(line => line[..]))
}

// The stored attempts that have ever been withdrawn from their campaign.
fn restored_attempts() -> List<List<Text?>> {
  test_db.rows("""
    select (campaign_id, message.reference, parts, route.name, attempt.reference, sent_at)::text
    from attempt join message on message.id = message_id join route on route.id = route_id
    intersect select (campaign_id, message, parts, route, reference, sent_at)::text from withdrawn_attempt
    order by 1
    """)
}

// A file that would put back a withdrawn attempt is then sent by an admin, who asks for that.
fn add_tries(ada: TestClient, edit expected: Model, campaign: Int, rows: [(Int, Try)]) {
  (path, file) = ("/campaigns/{campaign}/attempts", rows.map(((_, row)) => row))
  (had, restored) = (expected.sent.size, restored_attempts())
  var reply = send_tries(ada, path, file)
  expect restored_attempts() == restored

  if expected.first_to_restore(rows) is some(position) {
    expect reply.status() == 409
    compare_figures(ada, expected)
    refusal = replace(edit reply, send_tries(admin(), "{path}?restore=true", file))
    if reply.status() == 200 { expect_withdrawn(refusal, line: position + 2) }
  }

  if expected.add_attempts(rows) {
    expect_added(reply, expected.sent.size - had, rows.size)
  } else {
    expect reply.status() == 409
  }
}

fn send_random_attempts(ada: TestClient, edit expected: Model, edit rng: random.Rng) {
  campaign = 1 + rng.below(2)
  attempts = draw_attempts(edit rng, 3, sent => sent.campaign == campaign)
  add_tries(ada, edit expected, campaign, attempts.map(attempt => (attempt, tries[attempt])))
}

// Uploads an attempt to any campaign, as any message, with any number of parts and another time.
fn misfile_random_attempt(ada: TestClient, edit expected: Model, edit rng: random.Rng) {
  (attempt, campaign) = (rng.below(tries.size), 1 + rng.below(2))
  message = model.message_names[rng.below(2)]
  row = Try { ..tries[attempt], campaign, message, parts: 1 + rng.below(3), hour: rng.below(3) - 1 }
  add_tries(ada, edit expected, campaign, [(attempt, row)])
}

// Some rows are for the other campaign, for an attempt that isn't stored, or wrong in one column.
fn withdraw_random_attempts(edit expected: Model, edit rng: random.Rng) {
  (campaign, had) = (1 + rng.below(2), expected.sent.size)
  var rows = List<Try>()
  for attempt in draw_attempts(edit rng, 8, _ => true) {
    var row = expected.as_sent(attempt)
    match rng.below(12) {
      0 => row.message = model.message_names[rng.below(2)]
      1 => row.parts = 1 + rng.below(3)
      2 => row.route = 1 + rng.below(5)
      3 => row.hour += 1
      else => {}
    }

    expected.withdraw(campaign, row)
    rows.push(row)
  }

  withdrawn = had - expected.sent.size
  expect send_tries(admin(), "/campaigns/{campaign}/withdrawn-attempts", rows).body
    == withdrew(withdrawn, rows.size - withdrawn)
}

fn send_random_receipts(ada: TestClient, edit expected: Model, edit rng: random.Rng) {
  (carrier, had) = (1 + rng.below(2), expected.receipts.size)
  var rows = List<Text>()
  for attempt in draw_attempts(edit rng, 5, sent => carrier_of(sent.route) == carrier) {
    status = match rng.below(8) {
      0..=2 => Status.delivered
      3 => Status.reversed
      else => Status.all[rng.below(Status.all.size)]
    }

    part = 1 + rng.below(if rng.below(5) == 0 { 4 } else { tries[attempt].parts })
    hour = [2, 3, 4, 2, 3, 4, 40_000, -23, -24, -25, -26, -60_000][rng.below(12)]
    rows.push("{tries[attempt].reference},{part},{status.name},{time_at(hour)}")
    expected.receipts.add(Receipt { attempt, part, status: status.name, hour })
  }

  reply = upload(ada, "/carriers/{carrier}/receipts", receipt_columns, rows.map(row => row[..]))
  expect_added(reply, expected.receipts.size - had, rows.size)
}

fn send_random_lines(ada: TestClient, edit expected: Model, edit rng: random.Rng) {
  (invoice, had) = (1 + rng.below(4), expected.bills.size)
  var bills = List<Bill>()
  for attempt in draw_attempts(edit rng, 4, sent => carrier_of(sent.route) == carrier_of(invoice)) {
    // Lines don't come in the order that they count in, and an item that's drawn again is a repeat.
    (item, parts) = (1 + rng.below(12), rng.below(tries[attempt].parts + 2))
    fair = parts * expected.terms_of(attempt).price
    amount = [fair, fair, fair + 1, 0, rng.below(fair + 1), rng.below(200_000)][rng.below(6)]
    earlier = expected.bills_on(invoice) + bills
    bills.push(earlier.first_where(bill => bill.item == item)
      else Bill { invoice, item, attempt, parts, amount })
  }

  rows = bills.map(bill => {
    "{bill.item},{tries[bill.attempt].reference},{bill.parts},{naira([bill.amount])}"
  })

  reply = send_lines(ada, rows.map(row => row[..]), invoice)
  if expected.canceled.has(invoice) {
    expect reply.status() == 409
  } else {
    expected.bills.extend(bills)
    expect_added(reply, expected.bills.size - had, rows.size)
  }
}

// Mostly one that has lines, since little can be settled on the others.
fn draw_invoice(expected: Model, edit rng: random.Rng) -> Int {
  if rng.below(8) > 0 and rng.choice(expected.bills.keys()) is some(bill) { return bill.invoice }
  1 + rng.below(4)
}

// Some rows are repeats, take an earlier credit back, or have the file refused.
fn send_random_credits(ada: TestClient, edit expected: Model, edit rng: random.Rng) {
  (invoice, had) = (draw_invoice(expected, edit rng), expected.carrier_credits.size)
  var credits = List<Credit>()
  for _ in 0..=rng.below(3) {
    note = "CN{rng.below(12)}"
    earlier = rng.choice(
      expected.carrier_credits.keys().filter(credit => credit.invoice == invoice) + credits
    )
    credits.push(match (rng.below(12), earlier, rng.choice(expected.bills_on(invoice))) {
      (0, some(credit), _) => credit
      (1..=2, some(credit), _) => Credit { ..credit, note, amount: -credit.amount }
      (3, _, some(bill)) => Credit { invoice, item: bill.item, note, amount: bill.amount }
      (4..=10, _, some(bill)) => {
        Credit { invoice, item: bill.item, note, amount: rng.below(bill.amount / 2 + 1) }
      }
      else => Credit { invoice, item: 1 + rng.below(12), note, amount: rng.below(3) - 1 }
    })
  }

  rows = credits.map(credit => "{credit.note},{credit.item},{naira([credit.amount])}")
  reply = send_credits(ada, rows.map(row => row[..]), invoice)
  refusals = expected.add_credits(invoice, credits)
  if refusals.is_empty() {
    expect_added(reply, expected.carrier_credits.size - had, rows.size)
  } else {
    expect reply.status() == 409 and refusals.has(reply.text_at("code"))
  }
}

// ## Comparing

fn compare_figures(ada: TestClient, expected: Model) {
  for id in campaign_ids {
    expect rows_of(ada.get("/campaigns/{id}/messages"), model.message_fields)
      == expected.messages(id)
    expect margin_of(ada, model.margin_fields, id) == expected.margin(id)
  }

  for id in invoice_ids {
    expect rows_of(ada.get("/invoices/{id}/lines"), model.line_fields) == expected.lines(id)
    expect fields_of(ada.get("/invoices/{id}"), model.balance_fields) == expected.balance(id)
  }
}

fn compare_unmatched(ada: TestClient, expected: Model) {
  for id in 1..=2 {
    expect rows_of(ada.get("/carriers/{id}/unmatched-receipts?limit=1000"), model.unmatched_fields)
      == expected.unmatched(id)
  }
}

// Returns whether the document was issued.
fn compare_issued(reply: Reply, document: Document, most_lines: Int) -> Bool {
  expect document.lines.size == min(document.lines.size + document.remaining, most_lines)
  if document.lines.is_empty() {
    expect reply.text_at("code") == "nothing_to_issue"
    return false
  }

  expect fields_of(reply, "lines amount") == "{document.lines.size} {naira([document.amount])}"
  expect reply.int_at("remaining") == document.remaining
  true
}

// The documents so far, by their ids.
data Issued {
  notes: Map<Int, Document> = Map(),
  notices: Map<Int, Document> = Map(),
  write_offs: Map<Int, Document> = Map(),
}

fn write_off_at_random(edit expected: Model, edit issued: Issued, edit rng: random.Rng) {
  invoice = draw_invoice(expected, edit rng)
  reason = Reason.all.get(rng.below(2 * Reason.all.size))?.name
  reply = write_off(admin(), reason.map(name => "?reason={name}") else "", invoice)
  document = expected.write_off(invoice, reason)
  if compare_issued(reply, document, expected.most_lines) {
    issued.write_offs[reply.int_at("id")] = document
  }
}

fn messages_in_note(ada: TestClient, reply: Reply) -> List<Text> {
  if reply.status() != 201 { return [] }
  rows_of(ada.get("/credit-notes/{reply.int_at("id")}/lines"), "message")
}

// Asks once for each note and notice. Returns how many lines they left out.
fn settle(ada: TestClient, edit expected: Model, edit issued: Issued) -> Int {
  var remaining = 0
  for id in campaign_ids {
    reply = issue_note(ada, id)
    note = expected.issue_note(id, messages_in_note(ada, reply))
    if not compare_issued(reply, note, expected.most_lines) { continue }
    expect fields_of(reply, "campaign_id customer_id") == "{id} {customer_of(id)}"
    issued.notes[reply.int_at("id")] = note
    remaining += reply.int_at("remaining")
  }

  for id in invoice_ids {
    (reply, notice) = (issue_notice(ada, id), expected.issue_notice(id))
    if not compare_issued(reply, notice, expected.most_lines) { continue }
    expect fields_of(reply, "invoice_id carrier_id") == "{id} {carrier_of(id)}"
    issued.notices[reply.int_at("id")] = notice
    remaining += reply.int_at("remaining")
  }

  remaining
}

// ## The histories

test "uploads and withdrawals in any order give the model's outcomes, credits, disputes and margins" {
  set_time_limit(5m)
  seed = each(0..32)
  var rng = random.new(u64(seed))

  // In the last histories, a document may have so few lines that records change before the next.
  most_lines: Int? = if seed < 24 { none } else { 1 + seed % 2 }
  with_server(most_lines, () => {
    ada = add_operator("ada")
    var expected = set_up_model(seed, most_lines else 2_000_000, edit rng), issued = Issued {}
    for step in 1..=72 {
      match rng.below(36) {
        0..=6 => send_random_attempts(ada, edit expected, edit rng)
        7..=13 => send_random_receipts(ada, edit expected, edit rng)
        14..=17 => send_random_lines(ada, edit expected, edit rng)
        18..=19 => misfile_random_attempt(ada, edit expected, edit rng)
        20..=22 => withdraw_random_attempts(edit expected, edit rng)
        23..=28 => send_random_credits(ada, edit expected, edit rng)
        29..=34 => write_off_at_random(edit expected, edit issued, edit rng)
        else => {
          invoice = 1 + rng.below(4)
          expect cancel_invoice(ada, invoice).status() == 200
          expected.canceled.add(invoice)
        }
      }

      if step % 8 == 0 { _ = settle(ada, edit expected, edit issued) }
      if step % 8 == 4 { compare_unmatched(ada, expected) }
      compare_figures(ada, expected)
    }

    while settle(ada, edit expected, edit issued) > 0 {}
    expect_all_to_be_told()

    // Each document still says what it did when it was issued.
    for id, note in issued.notes {
      expect rows_of(ada.get("/credit-notes/{id}/lines"), model.note_fields) == note.lines
    }

    for id, notice in issued.notices {
      expect rows_of(ada.get("/disputes/{id}/lines"), model.notice_fields) == notice.lines
    }

    for id, document in issued.write_offs {
      expect rows_of(ada.get("/write-offs/{id}/lines"), model.write_off_fields) == document.lines
    }

    for id in invoice_ids {
      expect rows_of(ada.get("/invoices/{id}/carrier-credits"), model.credit_fields)
        == expected.credits(id)
      expect rows_of(ada.get("/invoices/{id}/lines?open=true"), "item")
        == expected.bills_on(id).filter(bill => expected.open(bill) > 0).map(bill => "{bill.item}")
    }
  })
}
