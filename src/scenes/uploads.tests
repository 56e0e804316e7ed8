// What every kind of file shares.
import tasks
import server/scenarios { Reply, TestClient }
import ../bulk
import ../main
import ./helpers/replies {
  counts, expect_added, expect_refusal, expect_withdrawn, fields_of, figures_of, invoice_totals,
  margin_of, outcomes, shares, withdrew,
}
import ./helpers/requests {
  attempt_columns, cancel_invoice, credit_columns, issue_notice, line_columns, receipt_columns,
  restore, send_attempts, send_credits, send_lines, send_receipts, upload, withdraw, write_off,
}
import ./helpers/set_up { admin, glo, mtn, with_campaigns }
import ./helpers/stored { saved_rows }

with main

test "a file that has no header isn't taken for an empty one" {
  with_campaigns(ada => {
    refusal = upload(ada, "/campaigns/1/attempts", "m1,1,mtn,a,2027-03-01T09:00:00Z", [])
    expect refusal.text_at("code") == "missing_column"
    expect ada.post("/campaigns/1/attempts", "", :text).status() == 400
  })
}

test "spaces around a column's name are trimmed, as they are around a cell" {
  gap = each(", ", " ,", ",\t")
  with_campaigns(ada => {
    header = attempt_columns.replace(",", gap)
    row = "m1,1,mtn,a,2027-03-01T09:00:00Z".replace(",", gap)
    expect upload(ada, "/campaigns/1/attempts", header, [row]).body == counts(1, 0)
    expect upload(ada, "/campaigns/1/attempts", "{header},parts", ["{row},2"]).status() == 400
  })
}

test "a file is read before its id is looked up, and may have no rows" {
  (path, header, nothing) = each(
    ("/campaigns/:id/attempts", attempt_columns, counts(0, 0)),
    ("/campaigns/:id/withdrawn-attempts", attempt_columns, withdrew(0, 0)),
    ("/carriers/:id/receipts", receipt_columns, counts(0, 0)),
    ("/invoices/:id/lines", line_columns, counts(0, 0)),
    ("/invoices/:id/carrier-credits", credit_columns, counts(0, 0)),
  )
  with_campaigns(_ => {
    (known, unknown) = (path.replace(":id", "1"), path.replace(":id", "9"))
    expect upload(admin(), unknown, header, []).status() == 404
    reply = upload(admin(), known, header, [])
    expect reply.status() == 200 and reply.body == nothing
    for target in [known, unknown] {
      expect_refusal(admin().post(target, "x", :text), 400, "missing_column")
    }
  })
}

test "a canceled invoice refuses even a file with no rows" {
  with_campaigns(ada => {
    _ = cancel_invoice(ada)
    expect_refusal(send_lines(ada, []), 409, "invoice_canceled")
    expect_refusal(send_credits(ada, []), 409, "invoice_canceled")
  })
}

test "an operator who asks to restore is refused before the file or the campaign is looked at" {
  with_campaigns(ada => {
    expect ada.post("/campaigns/9/attempts?restore=true", "x", :text).status() == 403
  })
}

test "uploads that race all count" {
  with_campaigns(invoiced_by: glo, ada => {
    _ = send_attempts(ada, ["m1,2,glo,a"])
    statuses = tasks
      .map_index(5, i => match i {
        0 => send_receipts(ada, glo, ["a,1,delivered"])
        1 => send_receipts(ada, glo, ["a,2,delivered"])
        2 => send_attempts(ada, ["m2,1,mtn,b"])
        3 => send_receipts(ada, mtn, ["b,1,delivered"])
        else => send_lines(ada, ["1,a,2,5"])
      })
      .map(reply => reply.status())
    expect statuses.all(status => status == 200)
    expect outcomes(ada) == "delivered delivered"
    expect margin_of(ada) == "18 7 11 11"
  })
}

// ## Files of more than one batch

type FileKind = attempts | receipts | lines

// A row about message `n`.
fn good_row(kind: FileKind, n: Int) -> Text {
  match kind {
    :attempts => "m{n},1,glo,r{n}"
    :receipts => "r{n},1,delivered"
    :lines => "{n},r{n},1,4"
  }
}

// Sends a whole batch of good rows, and then `last`.
fn send_long_file(client: TestClient, kind: FileKind, last: Str) -> Reply {
  good = List.filled_by(bulk.batch_size, i => good_row(kind, i + 1))
  rows = good.map(row => row[..]) + [last]
  match kind {
    :attempts => send_attempts(client, rows)
    :receipts => send_receipts(client, glo, rows)
    :lines => send_lines(client, rows)
  }
}

test "a file that's refused for a row past its first batch saves nothing" {
  set_time_limit(5m)
  (kind, bad, status) = each(
    (FileKind.attempts, "m1,2,glo,last", 409),  // The first batch gave the message one part.
    (FileKind.attempts, "last,1,glo,r1", 409),  // The first batch used the reference.
    (FileKind.attempts, "last,1,airtel,last", 400),
    (FileKind.receipts, "last,1,arrived", 400),
    (FileKind.lines, "1,r1,1,5", 409),  // The first batch gave the item another amount.
    (FileKind.lines, "0,last,1,4", 400),
  )
  with_campaigns(invoiced_by: glo, ada => {
    _ = send_attempts(ada, ["m2,1,glo,r2"])
    before = saved_rows()
    refusal = send_long_file(ada, kind, bad)
    expect refusal.status() == status
    expect refusal.text_at("error").contains("ine {bulk.batch_size + 2}")
    expect saved_rows() == before
  })
}

test "a new row counts, even after a whole batch of repeats" {
  set_time_limit(5m)
  size = bulk.batch_size
  with_campaigns(invoiced_by: glo, ada => {
    for kind in FileKind.all {
      for n in [size + 1, size + 2] {
        reply = send_long_file(ada, kind, good_row(kind, n))
        expect_added(reply, if n == size + 1 { n } else { 1 }, size + 1)

        // Look now, since the next kind of file would reassess a message that this one missed.
        report = ada.get("/campaigns/1/margin")
        match kind {
          :attempts => expect report.int_at("messages.pending") == n
          :receipts => expect report.int_at("messages.delivered") == n
          :lines => expect fields_of(report, "totals.disputed") == "{n}"
        }
      }
    }

    // Each message earns 6.00, and is billed at 4.00 on a route that costs 3.00.
    (total, fields) = (size + 2, "revenue totals.accepted totals.disputed totals.not_invoiced")
    expect margin_of(ada, fields) == "{6 * total} {3 * total} {total} 0"
    expect cancel_invoice(ada).status() == 200
    expect margin_of(ada, fields) == "{6 * total} 0 0 {3 * total}"
  })
}

test "a withdrawal of more than one batch takes effect whole, or not at all" {
  set_time_limit(5m)
  size = bulk.batch_size
  with_campaigns(ada => {
    // The first message's retry is in the second batch.
    _ = send_long_file(ada, :attempts, "m1,1,mtn,retry")
    good = List.filled_by(size, i => good_row(:attempts, i + 1))
    rows = good.map(row => row[..])
    before = saved_rows()
    expect withdraw(admin(), rows + ["m1,0,mtn,retry"]).text_at("error").contains("ine {size + 2}")
    expect saved_rows() == before

    expect withdraw(admin(), rows + [rows[0], "m1,1,mtn,retry"]).body == withdrew(size + 1, 1)
    expect figures_of(ada).is_empty()

    // A name that's used again is still split only once.
    expect send_attempts(ada, ["m1,2,mtn,a", "m1,1,mtn,b"]).text_at("code") == "parts_differ"
    expect restore(admin(), rows + ["m1,2,mtn,retry"]).text_at("code") == "parts_differ"
  })
}

test "the first withdrawn row is named even past the first batch, and nothing is saved" {
  set_time_limit(5m)
  size = bulk.batch_size
  with_campaigns(ada => {
    withdrawn: List<Str> = ["y,1,glo,y", "x,1,glo,x"]
    _ = send_attempts(ada, withdrawn)
    _ = withdraw(admin(), withdrawn.reversed())
    good = List.filled_by(size + 1, i => good_row(:attempts, i + 1))
    (rows, before) = (good.map(row => row[..]) + withdrawn, saved_rows())
    expect_withdrawn(send_attempts(ada, rows), line: size + 3)
    expect saved_rows() == before
    expect restore(admin(), rows).body == counts(size + 3, 0)
  })
}

test "credits and a write-off of more than one batch take effect whole, or not at all" {
  set_time_limit(5m)
  size = bulk.batch_size + 1
  with_campaigns(invoiced_by: glo, ada => {
    // Each line is disputed for 4.00.
    for kind in [FileKind.attempts, :lines] { _ = send_long_file(ada, kind, good_row(kind, size)) }
    _ = issue_notice(ada)

    good = List.filled_by(size, i => "CN1,{i + 1},1")
    (rows, before) = (good.map(row => row[..]), saved_rows())
    for (bad, code, place) in [
      ("CN1,1,2", "credit_taken", "line {size + 2} "),
      ("CN1,{size + 1},1", "unknown_item", "line {size + 2} "),
      ("CN2,1,4", "credit_out_of_range", "item 1 "),
      ("CN2,{size},4", "credit_out_of_range", "item {size} "),
    ] {
      refusal = send_credits(ada, rows + [bad])
      expect refusal.text_at("code") == code and refusal.text_at("error").contains(place)
    }

    expect saved_rows() == before

    // Item 1 is out of range until the second batch.
    expect send_credits(ada, ["CN0,1,-9"] + rows + ["CN2,1,9"]).body == counts(size + 2, 0)
    expect margin_of(ada, "totals.recovered totals.open") == "{size} {3 * size}"
    expect fields_of(write_off(admin()), "lines amount") == "{size} {3 * size}"
    expect margin_of(ada, "cost totals.open") == "{3 * size} 0"

    // A new row counts, even after a whole batch of repeats.
    expect send_credits(ada, rows + ["CN3,{size},3"]).body == counts(1, size)
    expect invoice_totals(ada, shares) == "{size + 3} {3 * size - 3} 0 0"
  })
}
