// Deliveries that a carrier takes back.
import server/scenarios { TestClient }
import ../main
import ../model
import ./helpers/faults { race }
import ./helpers/replies {
  counts, fields_of, figures_of, invoice_totals, item_shows, margin_of, note_lines, outcomes,
  unmatched_receipts, verdicts,
}
import ./helpers/requests {
  issue_note, issue_notice, receipt_columns, send_attempts, send_lines, send_receipts, terms,
  upload, write_off,
}
import ./helpers/set_up { admin, march, mtn, with_campaigns }

with main

fn outcome_and_credit(client: TestClient, message: Str, campaign: Int = march) -> Text {
  fields_of(
    client.get("/campaigns/{campaign}/messages/{message}"),
    "outcome credit_due",
    "figures.",
  )
}

// Message "a" is delivered and billed, and then reversed at 11:00.
fn with_reversed_delivery(scene: fn(TestClient)) {
  with_campaigns(ada => {
    _ = send_attempts(ada, ["a,1,bulk,A"])
    _ = send_receipts(ada, mtn, ["A,1,delivered"], at: "09:01")
    _ = send_lines(ada, ["1,A,1,2"])
    expect margin_of(ada, "margin") == "4"
    expect send_receipts(ada, mtn, ["A,1,reversed"], at: "11:00").body == counts(1, 0)
    scene(ada)
  })
}

test "a delivery that's taken back is refunded and disputed, and is still shown" {
  with_reversed_delivery(ada => {
    expect outcome_and_credit(ada, "a") == "failed 6"
    expect ada.get("/campaigns/{march}/messages/a").json_at("attempts.0.receipts")
      == `[{"part":1,"status":"delivered","reported_at":"2027-03-01T08:01:00.000Z"},`
        + `{"part":1,"status":"reversed","reported_at":"2027-03-01T10:00:00.000Z"}]`
    expect verdicts(ada) == ["2 not_billable"]
    expect margin_of(ada) == "0 0 0 -2"
    expect issue_note(ada).status() == 201 and note_lines(ada, 1) == ["a failed 6"]
    expect fields_of(issue_notice(ada), "amount") == "2"
  })
}

test "a delivery after a reversal counts, until another reversal takes it back" {
  with_reversed_delivery(ada => {
    expect issue_note(ada).status() == 201 and issue_notice(ada).status() == 201
    _ = send_receipts(ada, mtn, ["A,1,delivered"], at: "12:00")
    expect outcomes(ada) == "delivered" and margin_of(ada, "margin") == "4"
    expect fields_of(issue_note(ada), "amount") == "-6"
    expect fields_of(issue_notice(ada), "amount") == "-2"

    before = margin_of(ada, model.margin_fields)
    expect send_receipts(ada, mtn, ["A,1,failed"], at: "13:00").body == counts(1, 0)
    expect margin_of(ada, model.margin_fields) == before and verdicts(ada) == ["0 null"]

    _ = send_receipts(ada, mtn, ["A,1,reversed"], at: "14:00")
    expect outcomes(ada) == "failed" and fields_of(issue_note(ada), "amount") == "6"
  })
}

test "a reversal of one part fails a long message, and leaves the other part delivered" {
  (rule, verdict, margin) =
    each(("delivered", "4 not_billable", "0"), ("delivered_parts", "2 too_many_parts", "-2"))
  with_campaigns(ada => {
    _ = admin().post("/carriers/1/routes", terms("long", rule, "2"))
    _ = send_attempts(ada, ["b,2,long,B"])
    for part in 1..=2 {
      _ = send_receipts(ada, mtn, ["B,{part},delivered"], at: "09:01")
    }

    _ = send_lines(ada, ["1,B,2,4"])
    _ = send_receipts(ada, mtn, ["B,2,reversed"], at: "11:00")
    expect outcome_and_credit(ada, "b") == "failed 12"
    expect verdicts(ada) == [verdict] and margin_of(ada, "margin") == margin
  })
}

test "a message that arrived on another attempt is still delivered after a reversal" {
  with_campaigns(ada => {
    _ = send_attempts(ada, ["c,1,bulk,C1", "c,1,bulk,C2"])
    for reference in ["C1", "C2"] {
      _ = send_receipts(ada, mtn, ["{reference},1,delivered"], at: "09:01")
    }

    _ = send_lines(ada, ["1,C1,1,2", "2,C2,1,2"])
    _ = send_receipts(ada, mtn, ["C1,1,reversed"], at: "11:00")
    expect outcomes(ada) == "delivered" and issue_note(ada).status() == 409
    expect verdicts(ada) == ["2 not_billable", "0 null"]
    expect margin_of(ada, "revenue cost margin") == "6 2 4"
  })
}

test "a reversal with no delivery to take back is a plain failure" {
  (rule, credit) = each(("delivered", 6), ("not_failed", 6), ("sent", 0))
  with_campaigns(ada => {
    _ = admin().post("/customers/1/contracts", terms("other", rule, "6"))
    campaign = ada.post("/campaigns", `{"name":"March","contract_id":2}`).int_at("id")
    _ = send_attempts(ada, ["d,1,bulk,D"], campaign)
    _ = send_receipts(ada, mtn, ["D,1,reversed"], at: "11:00")
    expect outcome_and_credit(ada, "d", campaign) == "failed {credit}"
  })
}

test "a reversal is unmatched until it has an attempt, or if it's dated too early" {
  with_campaigns(ada => {
    _ = send_receipts(ada, mtn, ["E,1,delivered"], at: "09:01")
    _ = send_receipts(ada, mtn, ["E,1,reversed"], at: "11:00")
    expect unmatched_receipts(ada) == ["E delivered", "E reversed"]
    _ = send_attempts(ada, ["e,1,bulk,E"])
    expect outcomes(ada) == "failed" and unmatched_receipts(ada).is_empty()

    _ = send_attempts(ada, ["f,1,bulk,F"])
    _ = upload(ada, "/carriers/1/receipts", receipt_columns, [
      "F,1,reversed,2027-02-27T09:00:00+01:00",
    ])
    expect outcomes(ada) == "failed pending" and unmatched_receipts(ada) == ["F reversed"]
  })
}

test "a reversal that's dated too early takes back no delivery, and nor does another carrier's" {
  with_campaigns(ada => {
    _ = send_attempts(ada, ["a,1,bulk,A"])
    _ = send_receipts(ada, mtn, ["A,1,delivered"], at: "09:01")
    _ = upload(ada, "/carriers/1/receipts", receipt_columns, ["A,1,reversed,2027-02-28T07:59:59Z"])
    _ = upload(ada, "/carriers/2/receipts", receipt_columns, ["A,1,reversed,2027-03-01T10:00:00Z"])
    _ = send_receipts(ada, mtn, ["A,2,reversed"], at: "11:00")
    expect outcomes(ada) == "delivered" and unmatched_receipts(ada) == ["A reversed", "A reversed"]
  })
}

test "a misdated reversal goes by its date, and isn't listed as unmatched" {
  with_campaigns(ada => {
    _ = send_attempts(ada, ["d,1,bulk,D", "e,1,bulk,E"])
    reply = upload(ada, "/carriers/1/receipts", receipt_columns, [
      "D,1,delivered,2027-03-01T09:01:30.250+01:00",
      "D,1,reversed,2027-03-01T09:01:30+01:00",
      "E,1,delivered,2027-03-01T09:01:00+01:00",
      "E,1,reversed,2072-03-01T09:00:00+01:00",
    ])
    expect reply.body == counts(4, 0)
    expect outcomes(ada) == "delivered failed" and unmatched_receipts(ada).is_empty()
  })
}

test "a line keeps its write-off when a reversal has it disputed for more, and for another reason" {
  with_campaigns(ada => {
    _ = send_attempts(ada, ["g,1,bulk,G"])
    _ = send_receipts(ada, mtn, ["G,1,delivered"], at: "09:01")
    _ = send_lines(ada, ["1,G,1,3"])
    expect fields_of(issue_notice(ada), "amount") == "1"
    expect fields_of(write_off(admin()), "amount") == "1" and invoice_totals(ada, "payable") == "3"

    _ = send_receipts(ada, mtn, ["G,1,reversed"], at: "11:00")
    expect item_shows(ada, 1, "disputed reason written_off open") == "3 not_billable 1 2"
    expect invoice_totals(ada, "payable") == "1" and margin_of(ada, "cost margin") == "1 -1"
    expect write_off(admin()).status() == 409
    expect fields_of(issue_notice(ada), "amount") == "2"
  })
}

// ## The order of uploads

// Every order of the numbers below `size`.
fn orders_of(size: Int) -> List<List<Int>> {
  if size == 0 { return [[]] }
  orders_of(size - 1).flat_map(order => List.filled_by(size, at => {
    var longer = copy order
    longer.insert(at, size - 1)
    longer
  }))
}

test "deliveries and reversals go by their dates, in whatever order they're uploaded or repeated" {
  // A part was delivered, reversed and delivered again, and then reversed or reported as failed.
  (last, time, expected) = each(
    ("failed", "13:00", "delivered 0"),
    ("reversed", "11:59", "delivered 0"),
    ("reversed", "12:00", "failed 6"),
    ("reversed", "13:00", "failed 6"),
  )
  reports: List<(Str, Str)> = [
    ("delivered", "09:01"),
    ("reversed", "11:00"),
    ("delivered", "12:00"),
    (last, time),
  ]
  with_campaigns(ada => {
    for n, order in orders_of(reports.size) {
      _ = send_attempts(ada, ["m{n},1,bulk,A{n}"])
      for at in order {
        _ = send_receipts(ada, mtn, ["A{n},1,{reports[at].0}"], at: reports[at].1)
      }

      expect outcome_and_credit(ada, "m{n}") == expected

      first = reports[order[0]]
      expect send_receipts(ada, mtn, ["A{n},1,{first.0}"], at: first.1).body == counts(0, 1)
      expect outcome_and_credit(ada, "m{n}") == expected
    }
  })
}

test "a reversal that races a delivery goes by their dates" {
  set_time_limit(5m)
  (time, figures) = each(("09:01", "m1 failed 6 6 0 0 2"), ("12:00", "m1 delivered 6 0 0 0 2"))
  with_campaigns(ada => {
    _ = send_attempts(ada, ["m1,1,mtn,a"])
    (reversal, delivery) = race(ada, (client, i) => if i == 0 {
      send_receipts(client, mtn, ["a,1,reversed"], at: "11:00")
    } else {
      send_receipts(client, mtn, ["a,1,delivered"], at: time)
    })

    expect reversal.status() == 200 and delivery.status() == 200
    expect figures_of(ada) == [figures]
  })
}
