// The requests that scenes make.
import json
import server/scenarios { Reply, TestClient }

// ## Bodies

pub fn named(name: Str) -> Text { json.object().text("name", name).finish() }

pub fn terms(name: Str, rule: Str, price: Str) -> Text {
  `{"name":"` + name + `","rule":"` + rule + `","price_per_part":` + price + "}"
}

// ## Uploads

pub const attempt_columns: Str = "message,parts,route,reference,sent_at"
pub const receipt_columns: Str = "reference,part,status,reported_at"
pub const line_columns: Str = "item,reference,parts,amount"
pub const credit_columns: Str = "note,item,amount"

// `ending` is added to each row.
pub fn upload(client: TestClient, path: Str, header: Str, rows: [Str], ending: Str = "") -> Reply {
  client.post(path, "{header}\n{rows.map(row => "{row}{ending}\n").join("")}", :text)
}

// Each row is "message,parts,route,reference", and is dated 09:00 in Lagos.
pub fn send_attempts(
  client: TestClient,
  rows: [Str],
  campaign: Int = 1,
  to: Str = "attempts",
) -> Reply {
  upload(client, "/campaigns/{campaign}/{to}", attempt_columns, rows, ",2027-03-01T09:00:00+01:00")
}

pub fn withdraw(client: TestClient, rows: [Str], campaign: Int = 1) -> Reply {
  send_attempts(client, rows, campaign, to: "withdrawn-attempts")
}

pub fn restore(client: TestClient, rows: [Str], campaign: Int = 1) -> Reply {
  send_attempts(client, rows, campaign, to: "attempts?restore=true")
}

// Each row is "reference,part,status", and is dated `at` that time on the day of the attempts.
pub fn send_receipts(client: TestClient, carrier: Int, rows: [Str], at: Str = "09:05") -> Reply {
  upload(client, "/carriers/{carrier}/receipts", receipt_columns, rows, ",2027-03-01T{at}:00+01:00")
}

pub fn send_lines(client: TestClient, rows: [Str], invoice: Int = 1) -> Reply {
  upload(client, "/invoices/{invoice}/lines", line_columns, rows)
}

pub fn send_credits(client: TestClient, rows: [Str], invoice: Int = 1) -> Reply {
  upload(client, "/invoices/{invoice}/carrier-credits", credit_columns, rows)
}

// ## Invoices and documents

pub fn add_invoice(client: TestClient, carrier: Int, number: Str) -> Reply {
  client.post("/carriers/{carrier}/invoices", json.object().text("number", number).finish())
}

pub fn cancel_invoice(client: TestClient, invoice: Int = 1) -> Reply {
  client.post("/invoices/{invoice}/cancel", "")
}

pub fn issue_note(client: TestClient, campaign: Int = 1) -> Reply {
  client.post("/campaigns/{campaign}/credit-notes", "")
}

pub fn issue_notice(client: TestClient, invoice: Int = 1) -> Reply {
  client.post("/invoices/{invoice}/disputes", "")
}

pub fn write_off(client: TestClient, query: Str = "", invoice: Int = 1) -> Reply {
  client.post("/invoices/{invoice}/write-offs{query}", "")
}
