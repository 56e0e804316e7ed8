// Reads the server's replies as short text, for a scene to compare. Every amount is shown in the
// same way, as in "2" or "0.2500".
import json
import server/scenarios { Reply, TestClient }

import ../../model

// ## Any reply

// Shows some of a reply's fields, with spaces between them, as there are between their names.
pub fn fields_of(reply: Reply, fields: Str, prefix: Str = "") -> Text {
  fields.words()
    .map(field => reply.json_at("{prefix}{field}").trim_suffix(".0000").replace(`"`, ""))
    .join(" ")
}

// Shows those fields of each item in a list.
pub fn rows_of(list: Reply, fields: Str) -> List<Text> {
  List.filled_by(list.int_at("items.size"), i => fields_of(list, fields, "items.{i}."))
}

pub fn column(list: Reply, field: Str) -> Text { rows_of(list, field).join(" ") }

pub fn expect_refusal(reply: Reply, status: Int, code: Str) {
  expect reply.status() == status and reply.text_at("code") == code
}

// ## Uploads

pub fn counts(added: Int, repeated: Int) -> Text {
  json.object().put("added", added).put("repeated", repeated).finish()
}

pub fn withdrew(withdrawn: Int, skipped: Int) -> Text {
  json.object().put("withdrawn", withdrawn).put("skipped", skipped).finish()
}

pub fn expect_added(reply: Reply, added: Int, rows: Int) {
  expect reply.body == counts(added, rows - added)
}

pub fn expect_withdrawn(refusal: Reply, line: Int) {
  expect_refusal(refusal, 409, "attempt_withdrawn")
  expect refusal.text_at("error").contains("line {line} ")
}

// ## Campaigns

pub const both_margins: Str = "margin margin_if_disputes_fail"

pub fn margin_of(
  client: TestClient,
  fields: Str = "revenue cost margin margin_if_disputes_fail",
  campaign: Int = 1,
) -> Text {
  fields_of(client.get("/campaigns/{campaign}/margin"), fields)
}

pub fn outcomes(client: TestClient) -> Text {
  column(client.get("/campaigns/1/messages"), "figures.outcome")
}

pub fn figures_of(client: TestClient) -> List<Text> {
  rows_of(client.get("/campaigns/1/messages"), """
    message figures.outcome
    figures.price figures.credit_due figures.accepted figures.disputed figures.not_invoiced
    """)
}

pub fn note_lines(client: TestClient, note: Int) -> List<Text> {
  rows_of(client.get("/credit-notes/{note}/lines"), model.note_fields)
}

// ## Carriers and invoices

pub fn unmatched_receipts(client: TestClient) -> List<Text> {
  rows_of(client.get("/carriers/1/unmatched-receipts"), "reference status")
}

pub const shares: Str = "recovered written_off open overcredited"

pub fn invoice_totals(client: TestClient, fields: Str) -> Text {
  fields_of(client.get("/invoices/1"), fields, "totals.")
}

pub fn balance_of(client: TestClient) -> Text {
  fields_of(client.get("/invoices/1"), "totals.billed totals.accepted totals.disputed raised")
}

pub fn reasons(client: TestClient, invoice: Int) -> Text {
  column(client.get("/invoices/{invoice}/lines"), "reason")
}

pub fn verdicts(client: TestClient) -> List<Text> {
  rows_of(client.get("/invoices/1/lines"), "disputed reason")
}

pub fn item_shows(client: TestClient, item: Int, fields: Str) -> Text {
  fields_of(client.get("/invoices/1/lines"), fields, "items.{item - 1}.")
}

pub fn items_where(client: TestClient, filter: Str) -> Text {
  column(client.get("/invoices/1/lines?{filter}"), "item")
}
