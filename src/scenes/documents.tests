// What notes, notices and write-offs share. A cancel takes its options and its key as they do.
import json
import random
import sql
import tasks
import time
import server/scenarios { BodyType, Reply, TestClient, set_peer }
import server/test_db
import ../main { with_server }
import ./helpers/draws { draw_from }
import ./helpers/replies {
  both_margins, column, expect_refusal, fields_of, invoice_totals, margin_of, note_lines, rows_of,
  shares,
}
import ./helpers/requests {
  cancel_invoice, issue_note, issue_notice, send_attempts, send_lines, send_receipts, withdraw,
  write_off,
}
import ./helpers/set_up {
  admin, april, glo, march, mtn, with_campaigns, with_raised_disputes, with_upgrade,
}
import ./helpers/stored { expect_all_to_be_told, saved_rows }

with main

// Where a note, a notice and a write-off are asked for, in an order that gives each something to
// do.
const document_paths: [Str; 3] = [
  "/campaigns/1/credit-notes", "/invoices/1/disputes", "/invoices/1/write-offs",
]

test "a document is answered as it's listed, with how many lines remain, and isn't issued twice" {
  with_campaigns(ada => {
    _ = send_attempts(ada, ["a,1,bulk,A"])
    _ = send_lines(ada, ["1,A,1,2"])
    for i, (list, start, refusal) in [
      (
        "/credit-notes",
        `{"id":1,"campaign_id":1,"customer_id":1,"lines":1,"amount":6.0000`,
        "Earlier notes have credited just what's due.",
      ),
      (
        "/disputes",
        `{"id":1,"invoice_id":1,"carrier_id":1,"lines":1,"amount":2.0000`,
        "Nothing is left to raise or to withdraw.",
      ),
      (
        "/invoices/1/write-offs",
        `{"id":1,"invoice_id":1,"lines":1,"amount":2.0000`,
        "Nothing is both open and raised by a notice.",
      ),
    ] {
      issued = admin().post(document_paths[i], "")
      fields = start + `,"issued_by":1,"issued_at":` + issued.json_at("issued_at")
      expect issued.status() == 201 and issued.body == fields + `,"remaining":0}`
      expect ada.get(list).json_at("items") == "[" + fields + "}]"

      again = admin().post(document_paths[i], "")
      expect_refusal(again, 409, "nothing_to_issue")
      expect again.text_at("error") == refusal
    }
  })
}

test "when several operators settle at once, only one note and one notice are issued" {
  with_campaigns(invoiced_by: glo, ada => {
    _ = send_attempts(ada, ["m1,1,glo,a"])
    _ = send_lines(ada, ["1,a,1,3"])
    expect tasks.map_index(3, _ => issue_note(ada).status()).sorted() == [201, 409, 409]
    expect tasks.map_index(3, _ => issue_notice(ada).status()).sorted() == [201, 409, 409]
  })
}

// ## Options and idempotency keys

test "a note, a notice or a cancel with any option does nothing" {
  with_campaigns(ada => {
    _ = send_attempts(ada, ["a,1,bulk,A", "b,1,bulk,B"])
    _ = send_lines(ada, ["1,A,1,2"])
    for (path, body) in [
      ("/campaigns/{march}/credit-notes?message=a", ""),
      ("/campaigns/{march}/credit-notes?dry_run=true", ""),
      ("/invoices/1/disputes", `{"item": 1}`),
      ("/invoices/1/cancel?item=1", ""),
    ] {
      expect ada.post(path, body).status() == 400
    }

    for path in ["/credit-notes", "/disputes"] { expect ada.get(path).json_at("items") == "[]" }
    expect ada.get("/invoices/1").json_at("invoice.is_canceled") == "false"
    expect fields_of(issue_note(ada), "amount remaining") == "12 0"
    expect fields_of(issue_notice(ada), "amount remaining") == "2 0"
  })
}

test "a caller's role is checked first, then the options, and then the id" {
  with_campaigns(ada => {
    for path in [
      "/campaigns/9/credit-notes", "/invoices/9/disputes", "/invoices/9/write-offs",
      "/invoices/9/cancel",
    ] {
      expect admin().post(path, "").status() == 404
      expect_refusal(admin().post("{path}?item=1", ""), 400, "unknown_option")
    }

    expect write_off(ada, "?item=1", invoice: 9).status() == 403
  })
}

// Draws a name and value for a query or a form. It's never just a write-off's `reason`.
fn draw_option(edit rng: random.Rng) -> Text {
  names = ["item", "limit", "after", "id", "restore", "REASON", "reason+", "reason[]", "%ff", ""]
  values = ["=wrong_price", "=1", "=true", "=", ";reason=wrong_price", "%3Dwrong_price"]
  draw_from(edit rng, names) + draw_from(edit rng, values)
}

test "a final request changes nothing unless all of it is understood, wherever the rest is put" {
  (path, understood) = each(
    ("/campaigns/1/credit-notes", ""),
    ("/invoices/1/disputes", ""),
    ("/invoices/1/cancel", ""),
    ("/invoices/1/write-offs", ""),
    ("/invoices/1/write-offs", "reason=wrong_price"),
  )
  var rng = random.new(1)
  with_raised_disputes(ada => {
    _ = send_lines(ada, ["5,Y,1,1"])  // Now each of them has something to do.
    (client, before) = (admin().with_header("idempotency-key", "k"), saved_rows())
    var requests = List<(Text, Text)>()
    for _ in 0..20 {
      option = draw_option(edit rng)
      requests.push(("{understood}&{option}", ""))
      requests.push(("{option}&{understood}", `{}`))
      requests.push((understood, option))
      requests.push((understood, json.object().text(option, "wrong_price").finish()))
    }

    for body in [`{"reason":null}`, `{}{"item":1}`, `""`, "[]", "null", "1", " ", `{`] {
      requests.push((understood, body))
    }

    if not path.ends_with("write-offs") { requests.push(("reason=wrong_price", "")) }
    for (query, body) in requests {
      body_type = BodyType.all[rng.below(BodyType.all.size)]
      expect client.post("{path}?{query}", body, body_type).status() == 400
    }

    expect saved_rows() == before

    // No refusal has used up the key, and a repeat is checked as the first request was.
    expect client.post("{path}?{understood}", `{ }`).status() is 200 | 201
    expect saved_rows() != before
    expect client.post("{path}?{understood}&item=1", "").status() == 400
  })
}

test "an idempotency key belongs to one operator and one request" {
  with_campaigns(ada => {
    keyed = ada.with_header("idempotency-key", "k")
    _ = send_attempts(ada, ["m1,1,mtn,a"])
    first = issue_note(keyed)
    _ = send_attempts(ada, ["m2,1,mtn,b"])
    again = issue_note(keyed)
    expect again.status() == 201 and again.body == first.body
    expect cancel_invoice(keyed).text_at("code") == "key_reused"
    expect issue_note(admin().with_header("idempotency-key", "k")).int_at("id") == 2
    expect issue_note(ada.with_header("idempotency-key", " ")).text_at("code") == "odd_key"
  })
}

const keyed_documents: Sql = embed "keyed_documents.sql"

test "a key from before an upgrade gets its first answer after it, and issues nothing" {
  with_upgrade(:before_tidying, keyed_documents, () => {
    expect margin_of(admin(), "credited revenue cost {both_margins}") == "6 0 2 -2 -2"
    _ = send_attempts(admin(), ["b,1,bulk,B"])
    _ = send_lines(admin(), ["2,B,1,2"])
    before = saved_rows()
    for i, (key, list) in [
      ("k1", "/credit-notes"),
      ("k2", "/disputes"),
      ("k4", "/invoices/1/write-offs"),
    ] {
      repeat = admin().with_header("idempotency-key", key).post(document_paths[i], "")
      first = admin().get(list).json_at("items.0").trim_suffix("}") + `,"remaining":0}`
      expect repeat.status() == 201 and repeat.body == first
    }

    expect saved_rows() == before
    for i, amount in ["6", "2", "2"] {
      expect fields_of(admin().post(document_paths[i], ""), "id amount") == "2 {amount}"
    }
  })
}

// ## More lines than a document may have
// These allow two. slow/huge_documents.py tries the real limit.

const size_fields: Str = "lines amount remaining"

fn items_in(client: TestClient, kind: Str, id: Int) -> Text {
  column(client.get("/{kind}/{id}/lines"), "item")
}

test "notices and write-offs take the lowest items first, until none remain" {
  with_campaigns(most_lines: 2, ada => {
    _ = send_lines(ada, ["10,E,1,16", "2,B,1,2", "9,D,1,8", "1,A,1,1", "3,C,1,4"])
    for kind in ["disputes", "write-offs"] {
      for i, (size, items) in [("2 3 3", "1 2"), ("2 12 1", "3 9"), ("1 16 0", "10")] {
        expect fields_of(admin().post("/invoices/1/{kind}", ""), size_fields) == size
        expect items_in(ada, kind, i + 1) == items
      }

      expect admin().post("/invoices/1/{kind}", "").text_at("code") == "nothing_to_issue"
    }

    expect invoice_totals(ada, "payable open") == "31 0"

    _ = cancel_invoice(ada)
    for size in ["2 -3 3", "2 -12 1", "1 -16 0"] {
      expect fields_of(issue_notice(ada), size_fields) == size
    }

    expect_all_to_be_told()
  })
}

test "notes take any messages, even those that are gone, until none remain" {
  with_campaigns(most_lines: 2, ada => {
    rows: List<Str> = ["a,1,bulk,A", "b,1,bulk,B", "c,1,bulk,C"]
    _ = send_attempts(ada, rows)
    for size in ["2 12 1", "1 6 0"] { expect fields_of(issue_note(ada), size_fields) == size }
    expect issue_note(ada).status() == 409 and margin_of(ada, "credited") == "18"

    _ = withdraw(admin(), rows[1..])
    _ = send_receipts(ada, mtn, ["A,1,delivered"])
    for size in ["2 -12 1", "1 -6 0"] { expect fields_of(issue_note(ada), size_fields) == size }
    expect_all_to_be_told()
  })
}

test "the next document goes by the records as they then are, and a repeated key issues none" {
  with_campaigns(most_lines: 2, ada => {
    keyed = ada.with_header("idempotency-key", "k")
    _ = send_lines(ada, ["1,A,1,2", "2,B,1,2", "3,C,1,2", "4,D,1,2", "5,E,1,2"])
    for _ in 0..2 {
      expect fields_of(issue_notice(keyed), "id {size_fields}") == "1 2 4 3"
    }

    // Item 1 has a new reason, and item 3 is no longer disputed.
    _ = send_attempts(ada, ["a,1,bulk,A", "c,1,bulk,C"])
    _ = send_receipts(ada, mtn, ["C,1,delivered"])
    expect fields_of(issue_notice(ada), size_fields) == "2 2 1"
    expect items_in(ada, "disputes", 2) == "1 4"

    // Neither item 1, which has another reason, nor item 5, which isn't raised, is left out.
    expect fields_of(write_off(admin(), "?reason=unknown_attempt"), size_fields) == "2 4 0"
    expect items_in(ada, "write-offs", 1) == "2 4"
  })
}

test "when several operators ask at once for more lines than fit, each line is issued once" {
  with_campaigns(most_lines: 2, ada => {
    _ = send_attempts(ada, ["a,1,bulk,A", "b,1,bulk,B", "c,1,bulk,C", "d,1,bulk,D", "e,1,bulk,E"])
    _ = send_lines(ada, ["1,A,1,2", "2,B,1,2", "3,C,1,2", "4,D,1,2", "5,E,1,2"])
    for path in document_paths {
      expect tasks.map_index(3, _ => admin().post(path, "").int_at("remaining")).sorted()
        == [0, 1, 3]
    }

    expect_all_to_be_told()
    expect invoice_totals(ada, shares) == "0 10 0 0"
  })
}

// ## Dates

// Makes the calls one after another, without waiting, while an upload to April is being saved to a
// slow database. Returns when that was answered, and their replies.
fn calls_during_an_upload(count: Int, call: concurrent fn(Int) -> Reply) -> (Moment, List<Reply>) {
  set_peer("sql", :slow(400ms))
  ended = tasks.all(
    () => {
      expect send_attempts(admin(), ["other,1,bulk,O"], april).status() == 200
      Clock.now()
    },
    () => tasks.map_index(count, i => {
      _ = tasks.sleep(2s + 200ms * i)
      call(i)
    }),
  )
  set_peer("sql", :ok)
  ended
}

fn time_of(reply: Reply, field: Str) -> Moment {
  time.parse(reply.text_at(field)) else panic("{field} isn't a time")
}

test "a note or a notice isn't dated before a withdrawal that it waited for, and reports" {
  with_campaigns(ada => {
    _ = send_attempts(ada, ["m,1,bulk,A"])
    _ = send_lines(ada, ["1,A,1,2"])
    expect fields_of(issue_note(ada), "amount") == "6"
    (_, replies) = calls_during_an_upload(3, i => match i {
      0 => withdraw(admin(), ["m,1,bulk,A"])
      1 => issue_note(ada)
      else => issue_notice(ada)
    })

    expect note_lines(ada, 2) == ["m withdrawn -6"]
    expect rows_of(ada.get("/disputes/1/lines"), "reason amount") == ["unknown_attempt 2"]
    withdrawn_at = time_of(ada.get("/campaigns/1/withdrawn-attempts"), "items.0.withdrawn_at")
    for issued in replies[1..] { expect time_of(issued, "issued_at") >= withdrawn_at }
  })
}

test "whatever we date is dated after the upload that it waited for, and before it's answered" {
  kind = each(0..4)
  with_raised_disputes(ada => {
    _ = send_lines(ada, ["5,Y,1,1"])
    (uploaded, replies) = calls_during_an_upload(1, _ => match kind {
      0 => issue_note(ada)
      1 => issue_notice(ada)
      2 => write_off(admin())
      else => withdraw(admin(), ["a,1,bulk,A"])
    })

    answered = Clock.now()
    dated = if kind < 3 {
      time_of(replies[0], "issued_at")
    } else {
      time_of(ada.get("/campaigns/1/withdrawn-attempts"), "items.0.withdrawn_at")
    }

    expect uploaded <= dated <= answered
  })
}

test "no column of ours takes its time from the start of a transaction, before the wait for a turn" {
  with_server(() => {
    expect test_db.rows("""
      select table_name::text from information_schema.columns
      where table_schema = 'public' and table_name not in ('st_step', 'acted_once')
        and column_default ~* 'now|transaction_timestamp|current_(timestamp|date)|localtimestamp'
      """)
      .is_empty()
  })
}
