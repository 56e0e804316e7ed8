// Taking back attempts that were uploaded by mistake.
import random
import sql
import tasks
import server/scenarios { Reply, TestClient, wait }
import ../main
import ./helpers/draws { draw_from }
import ./helpers/faults { fail_and_retry, race }
import ./helpers/replies {
  column, counts, expect_withdrawn, fields_of, figures_of, margin_of, note_lines, outcomes, reasons,
  rows_of, unmatched_receipts, verdicts, withdrew,
}
import ./helpers/requests {
  attempt_columns, issue_note, restore, send_attempts, send_lines, send_receipts, upload, withdraw,
}
import ./helpers/set_up {
  add_operator, admin, april, march, mtn, with_campaigns, with_token, with_upgrade,
}

with main

test "a retry that went to the wrong campaign is withdrawn, and the customer pays once" {
  with_campaigns(ada => {
    retry = ["m,1,bulk,A2"]
    _ = send_attempts(ada, ["m,1,bulk,A1"], march)
    _ = send_attempts(ada, retry, april)
    _ = send_receipts(ada, mtn, ["A1,1,failed", "A2,1,delivered"])
    _ = send_lines(ada, ["1,A2,1,2"])
    expect send_attempts(ada, retry, march).text_at("code") == "reference_taken"

    expect withdraw(ada, retry, april).status() == 403
    first = withdraw(admin(), retry, april)
    expect first.status() == 200 and first.body == withdrew(1, 0)
    expect withdraw(admin(), retry, april).body == withdrew(0, 1)
    expect ada.get("/campaigns/{april}/messages").json_at("items") == "[]"
    expect margin_of(ada, campaign: april) == "0 0 0 0"
    expect unmatched_receipts(ada) == ["A2 delivered"]
    expect verdicts(ada) == ["2 unknown_attempt"]

    expect send_attempts(ada, retry, march).body == counts(1, 0)
    expect outcomes(ada) == "delivered"
    expect unmatched_receipts(ada).is_empty() and verdicts(ada) == ["0 null"]
    expect margin_of(ada) == "6 2 4 4"
    expect rows_of(ada.get("/campaigns/{april}/withdrawn-attempts"), "reference withdrawn_by")
      == ["A2 1"]
  })
}

test "a message is judged by the attempts that it has left, and only exact rows withdraw any" {
  with_campaigns(ada => {
    _ = send_attempts(ada, ["m,1,bulk,A1", "m,1,bulk,A2"], march)
    _ = send_attempts(ada, ["n,1,bulk,A3"], april)
    _ = send_receipts(ada, mtn, ["A1,1,failed", "A2,1,delivered"])
    expect withdraw(admin(), ["m,1,bulk,A2", "m,many,bulk,A1"], march).status() == 400
    expect outcomes(ada) == "delivered"

    reply = upload(admin(), "/campaigns/{march}/withdrawn-attempts", attempt_columns, [
      "m,2,bulk,A1,2027-03-01T09:00:00+01:00",
      "n,1,bulk,A3,2027-03-01T09:00:00+01:00",
      "m,1,bulk,A2,2027-03-01T08:00:00Z",
    ])
    expect reply.body == withdrew(1, 2)
    expect figures_of(ada) == ["m failed 6 6 0 0 0"]
    expect column(ada.get("/campaigns/{april}/messages"), "message") == "n"
  })
}

test "a withdrawal needs a campaign and each of the columns, and skips a row that differs in any" {
  with_campaigns(ada => {
    (path, row) = ("/campaigns/{march}/withdrawn-attempts", "m,1,bulk,A1,2027-03-01T08:00:00Z")
    _ = send_attempts(ada, ["m,1,bulk,A1"])
    expect withdraw(admin(), ["m,1,bulk,A1"], campaign: 3).status() == 404
    expect upload(admin(), path, "message,parts,route,reference", ["m,1,bulk,A1"]).text_at("code")
      == "missing_column"
    for (right, wrong) in [
      ("m,", "M,"),
      (",1,", ",2,"),
      ("bulk", "mtn"),
      ("bulk", "nowhere"),
      ("A1", "a1"),
      ("00Z", "00.000001Z"),
    ] {
      expect upload(admin(), path, attempt_columns, [row.replace(right, wrong)]).body
        == withdrew(0, 1)
    }

    expect upload(admin(), path, attempt_columns, [row]).body == withdrew(1, 0)
    expect ada.get("/campaigns/{march}/messages?outcome=withdrawn").status() == 400
  })
}

test "a row that's malformed for an upload gets the same answer from a withdrawal" {
  bad = each(
    "m\u{0},1,bulk,A2",
    "m,1,bulk\u{0},A2",
    "m,1,bulk,A2\u{0}",
    "m,256,bulk,A2",
    "m,1,bulk,",
    "m,1,bulk",
  )
  with_campaigns(ada => {
    _ = send_attempts(ada, ["m,1,bulk,A1"])
    refusal = withdraw(admin(), ["m,1,bulk,A1", bad])
    expect refusal.status() == 400 and refusal.body == send_attempts(ada, ["m,1,bulk,A1", bad]).body
    expect outcomes(ada) == "pending"
  })
}

test "withdrawn attempts are listed as they were, oldest withdrawal first" {
  with_campaigns(ada => {
    path = "/campaigns/{march}/withdrawn-attempts"
    _ = admin().post("/accounts", `{"name":"bola","role":"admin"}`)
    bola = with_token("bola", admin().post("/accounts/3/token", "").text_at("token"))
    _ = send_attempts(ada, ["m,2,bulk,A1", "m,2,bulk,A2", "n,1,bulk,A3"])
    expect withdraw(bola, ["m,2,bulk,A2", "m,2,bulk,A1", "m,2,bulk,A2"]).body == withdrew(2, 1)
    wait(1h)
    _ = send_attempts(ada, ["m,3,bulk,A1"])
    _ = withdraw(admin(), ["n,1,bulk,A3", "m,3,bulk,A1"])

    list = ada.get(path)
    expect rows_of(list, "message parts reference withdrawn_by")
      == ["m 2 A2 3", "m 2 A1 3", "n 1 A3 1", "m 3 A1 1"]
    expect list.json_at("items.0").starts_with(
      `{"message":"m","parts":2,"route":"bulk","reference":"A2","sent_at":"2027-03-01T08:00:00.000Z",`
    )
    expect list.text_at("items.1.withdrawn_at").starts_with("2027-03-01T09:00:")
    expect list.text_at("items.2.withdrawn_at").starts_with("2027-03-01T10:00:")

    next = ada.get("{path}?limit=3").text_at("next")
    expect column(ada.get("{path}?after={next}"), "parts") == "3"
    expect ada.get("/campaigns/{april}/withdrawn-attempts").json_at("items") == "[]"
    expect ada.get("/campaigns/3/withdrawn-attempts").status() == 404
  })
}

// ## Messages that are gone

// April's message "x" is refunded 18.00, and then its only attempt is withdrawn.
fn refund_and_withdraw(ada: TestClient) {
  _ = send_attempts(ada, ["x,3,bulk,B1"], april)
  _ = send_receipts(ada, mtn, ["B1,1,failed"])
  expect fields_of(issue_note(ada, april), "amount") == "18"
  expect withdraw(admin(), ["x,3,bulk,B1"], april).body == withdrew(1, 0)
}

test "the next note takes back the refund on a message that's gone" {
  with_campaigns(ada => {
    refund_and_withdraw(ada)
    expect ada.get("/campaigns/{april}/messages/x").status() == 404
    expect margin_of(ada, "totals.credit_due credited", april) == "0 18"
    expect fields_of(issue_note(ada, april), "amount") == "-18"
    expect note_lines(ada, 2) == ["x withdrawn -18"]
    expect note_lines(ada, 1) == ["x failed 18"]
    expect issue_note(ada, april).status() == 409
  })
}

test "the name of a message that's gone may be used again, with another number of parts" {
  with_campaigns(ada => {
    refund_and_withdraw(ada)
    expect send_attempts(ada, ["x,2,bulk,B2"], april).body == counts(1, 0)
    expect fields_of(
      ada.get("/campaigns/{april}/messages/x"),
      "parts figures.outcome figures.price",
    ) == "2 pending 12"
    expect fields_of(issue_note(ada, april), "amount") == "-6"
    expect note_lines(ada, 2) == ["x pending -6"]
    expect margin_of(ada, "credited", april) == "12"
  })
}

// ## Odd rows

const placeholder_dates: [Str; 3] = [
  "9999-12-31T23:59:59-05:00", "9999-12-31T23:59:59-01:00", "0000-01-01T00:00:00+01:00",
]

// Sends March a file in which "x" is sent at this time, and "y" at the usual one.
fn send_placeholder(client: TestClient, to: Str, sent_at: Str) -> Reply {
  upload(client, "/campaigns/{march}/{to}", attempt_columns, [
    "x,1,bulk,X,{sent_at}",
    "y,1,bulk,Y,2027-03-01T09:00:00+01:00",
  ])
}

fn withdraw_placeholder(sent_at: Str) {
  expect send_placeholder(admin(), "withdrawn-attempts", sent_at).body == withdrew(2, 0)
  expect admin().get("/campaigns/{march}/messages").json_at("items") == "[]"
  expect column(admin().get("/campaigns/{march}/withdrawn-attempts"), "reference") == "X Y"
  expect_withdrawn(send_placeholder(admin(), "attempts", sent_at), line: 2)
  expect send_attempts(admin(), ["x,1,bulk,X"]).body == counts(1, 0)
}

test "an attempt with a placeholder date is withdrawn by the file that uploaded it" {
  sent_at = each(placeholder_dates)
  with_campaigns(ada => {
    expect send_placeholder(ada, "attempts", sent_at).body == counts(2, 0)
    withdraw_placeholder(sent_at)
  })
}

// As an older build left them, when it couldn't withdraw "x".
const rows_with_a_placeholder: Sql = """
  insert into message values (default, 1, 'x', 1), (default, 1, 'y', 1);
  insert into attempt values
    (1, 'X', 1, 1, '9999-12-31T23:59:59-05:00'), (1, 'Y', 2, 1, '2027-03-01T09:00:00+01:00');
  insert into assessment values (1, 1, 'pending', 6, 6, 0, 0, 0), (2, 1, 'pending', 6, 6, 0, 0, 0)
  """

test "a placeholder date that was stored before an upgrade is withdrawn after it" {
  with_upgrade(:before_restores, rows_with_a_placeholder, () => {
    withdraw_placeholder(placeholder_dates[0])
  })
}

// A cell of a file, with text that means something in CSV, in SQL or in one of its arrays.
fn draw_cell(edit rng: random.Rng) -> Text {
  pieces: List<Str> = ["NULL", `""`, ",", `\`, "'", `{`, `}`, "a b", "a\nb", "%", "ẹ́", "📨"]
  `"` + List.filled_by(1 + rng.below(3), _ => draw_from(edit rng, pieces)).join("") + `"`
}

// Returns two times that are a microsecond apart, near an end of some calendar or range.
fn draw_times(edit rng: random.Rng) -> (Text, Text) {
  day = draw_from(edit rng, [
    "-004713-11-25", "-000001-12-31", "0000-01-01", "0000-02-29", "0001-01-01", "1582-10-10",
    "1969-12-31", "2027-03-01", "9999-12-31", "+010000-01-01", "+020236-12-31",
  ])
  time = draw_from(edit rng, ["00:00:00.00000", "23:59:59.99999", "12:34:56.78901"])
  offset = draw_from(edit rng, ["Z", "+01:00", "-05:00", "+23:59", "-23:59"])
  digit = rng.below(9)
  ("{day}T{time}{digit}{offset}", "{day}T{time}{digit + 1}{offset}")
}

test "whatever row an upload accepts is withdrawn by that row, and not by one a moment later" {
  var rng = random.new(1)
  with_campaigns(ada => {
    (uploads_to, withdrawals_to) = ("/campaigns/1/attempts", "/campaigns/1/withdrawn-attempts")
    for _ in 0..100 {
      start = "{draw_cell(edit rng)},{1 + rng.below(255)},bulk,{draw_cell(edit rng)}"
      (time, later) = draw_times(edit rng)
      (row, other) = ("{start},{time}", "{start},{later}")
      expect upload(ada, uploads_to, attempt_columns, [row]).body == counts(1, 0)
      expect upload(admin(), withdrawals_to, attempt_columns, [other]).body == withdrew(0, 1)
      expect upload(admin(), withdrawals_to, attempt_columns, [row]).body == withdrew(1, 0)
      expect_withdrawn(upload(ada, uploads_to, attempt_columns, [row]), line: 2)
    }

    expect figures_of(ada).is_empty() and ada.get(withdrawals_to).int_at("items.size") == 100
  })
}

// ## Files that are sent again

const aprils_file: [Str; 2] = ["a,1,bulk,A", "b,1,bulk,B"]

// Both of April's messages are delivered, and then "a" is withdrawn.
fn with_a_withdrawal(scene: fn(TestClient)) {
  with_campaigns(ada => {
    _ = send_attempts(ada, aprils_file, april)
    _ = send_receipts(ada, mtn, ["A,1,delivered", "B,1,delivered"])
    expect withdraw(admin(), ["a,1,bulk,A"], april).body == withdrew(1, 0)
    expect margin_of(ada, "revenue", april) == "6"
    scene(ada)
  })
}

fn expect_withdrawal_to_stand(ada: TestClient) {
  for client in [copy ada, admin()] {
    expect_withdrawn(
      send_attempts(client, ["a,1,bulk,A", "b,1,bulk,B", "c,1,bulk,C"], april),
      line: 2,
    )
  }

  in_utc: Str = "a,1,bulk,A,2027-03-01T08:00:00Z"
  expect_withdrawn(upload(ada, "/campaigns/{april}/attempts", attempt_columns, [in_utc]), line: 2)
  expect column(ada.get("/campaigns/{april}/messages"), "message") == "b"
  expect send_attempts(ada, ["a,1,bulk,A"], march).body == counts(1, 0)
}

test "a file that's sent again doesn't undo a withdrawal" {
  with_a_withdrawal(ada => expect_withdrawal_to_stand(ada))
}

// As an older build left them, when an upload took no notice of withdrawals.
const rows_with_a_withdrawal: Sql = """
  insert into message values (default, 2, 'a', 1, true), (default, 2, 'b', 1, false);
  insert into attempt values (1, 'B', 2, 1, '2027-03-01T09:00:00+01:00');
  insert into assessment values (2, 2, 'pending', 6, 6, 0, 0, 0);
  insert into withdrawn_attempt values (2, default, 'a', 1, 'bulk', 'A', '2027-03-01T09:00:00+01:00', 1)
  """

test "a withdrawal from before an upgrade isn't undone after it" {
  with_upgrade(:before_restores, rows_with_a_withdrawal, () => {
    expect_withdrawal_to_stand(add_operator("ada"))
  })
}

test "only an admin restores a withdrawn attempt, and a corrected one needs no restoring" {
  with_a_withdrawal(ada => {
    withdrawals = "/campaigns/{april}/withdrawn-attempts"
    expect restore(ada, aprils_file, april).status() == 403
      and margin_of(ada, "revenue", april) == "6"
    expect restore(admin(), aprils_file, april).body == counts(1, 1)
    expect margin_of(ada, "revenue", april) == "12"
      and column(ada.get(withdrawals), "message") == "a"
    expect send_attempts(ada, aprils_file, april).body == counts(0, 2)

    expect withdraw(admin(), ["a,1,bulk,A"], april).body == withdrew(1, 0)
    expect column(ada.get(withdrawals), "message") == "a a"
    expect_withdrawn(send_attempts(ada, aprils_file, april), line: 2)
    corrected: Str = "a,1,bulk,A,2027-03-01T09:05:00+01:00"
    expect upload(ada, "/campaigns/{april}/attempts", attempt_columns, [corrected]).body
      == counts(1, 0)
  })
}

test "a row needs restoring only if it matches a withdrawal in every column" {
  (right, other) =
    each(("m,", "M,"), (",1,", ",2,"), ("bulk", "mtn"), ("A1", "a1"), ("00Z", "00.000001Z"))
  with_campaigns(ada => {
    (path, row) = ("/campaigns/{march}/attempts", "m,1,bulk,A1,2027-03-01T08:00:00Z")
    _ = send_attempts(ada, ["m,1,bulk,A1"])
    _ = withdraw(admin(), ["m,1,bulk,A1"])
    expect_withdrawn(upload(ada, path, attempt_columns, [row]), line: 2)
    expect upload(ada, path, attempt_columns, [row.replace(right, other)]).body == counts(1, 0)
  })
}

test "nothing but an admin's `restore=true` restores, and that overrides no other refusal" {
  with_a_withdrawal(ada => {
    file = "{attempt_columns}\na,1,bulk,A,2027-03-01T08:00:00Z"
    for (query, status) in [("restore=false", 409), ("Restore=true", 409), ("restore=", 400)] {
      for client in [copy ada, admin()] {
        expect client.post("/campaigns/{april}/attempts?{query}", file, :text).status() == status
      }
    }

    expect restore(ada, ["c,1,bulk,C"], april).status() == 403

    // Another carrier's attempt isn't the one that was withdrawn, though it has its reference.
    expect send_attempts(ada, ["c,1,glo,A"], april).body == counts(1, 0)
    expect_withdrawn(send_attempts(ada, aprils_file, april), line: 2)

    _ = send_attempts(ada, ["a,1,bulk,A"], march)
    expect send_attempts(ada, aprils_file, april).text_at("code") == "reference_taken"
    expect restore(admin(), aprils_file, april).text_at("code") == "reference_taken"
    expect margin_of(ada, "revenue", april) == "6"
  })
}

// ## Races and failures

test "a retry that races the withdrawal of its message's only attempt is sold, and is all it costs" {
  set_time_limit(5m)
  with_campaigns(ada => {
    _ = send_attempts(ada, ["m1,1,mtn,a"])
    _ = issue_note(ada)
    (withdrawal, sent) = race(admin(), (client, i) => if i == 0 {
      withdraw(client, ["m1,1,mtn,a"])
    } else {
      send_attempts(client, ["m1,1,mtn,b"])
    })

    expect withdrawal.status() == 200 and sent.status() == 200
    expect figures_of(ada) == ["m1 pending 6 6 0 0 2"]
    expect issue_note(ada).text_at("code") == "nothing_to_issue"
  })
}

test "a file that's sent again while its attempt is being withdrawn leaves that withdrawn" {
  set_time_limit(5m)
  with_campaigns(ada => {
    _ = send_attempts(ada, ["m1,1,mtn,a"])
    (withdrawal, sent) = race(admin(), (client, i) => if i == 0 {
      withdraw(client, ["m1,1,mtn,a"])
    } else {
      send_attempts(client, ["m1,1,mtn,a"])
    })

    expect withdrawal.status() == 200 and figures_of(ada).is_empty()
    if sent.body != counts(0, 1) { expect_withdrawn(sent, line: 2) }
  })
}

test "when several admins withdraw an attempt at once, it's withdrawn once" {
  with_campaigns(ada => {
    _ = send_attempts(ada, ["m1,1,mtn,a"])
    expect tasks.map_index(3, _ => withdraw(admin(), ["m1,1,mtn,a"]).int_at("withdrawn")).sorted()
      == [0, 0, 1]
    expect column(ada.get("/campaigns/1/withdrawn-attempts"), "reference") == "a"
  })
}

test "whatever fails, attempts are withdrawn with all that followed from them, or not at all" {
  set_time_limit(5m)
  with_campaigns(ada => {
    _ = send_attempts(ada, ["m1,1,mtn,a", "m1,1,mtn,b", "m2,1,mtn,c"])
    _ = send_lines(ada, ["1,a,1,2", "2,b,1,2"])
    expect fail_and_retry(admin(), client => withdraw(client, ["m1,1,mtn,b", "m2,1,mtn,c"]))
        .status()
      == 200
    expect figures_of(ada) == ["m1 pending 6 6 2 0 0"]
    expect reasons(ada, 1) == "null unknown_attempt"
    expect column(ada.get("/campaigns/1/withdrawn-attempts"), "reference") == "b c"
  })
}
