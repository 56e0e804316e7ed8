// Goes round the server, to the scene's database.
import sql
import server/db { Db }
import server/test_db

pub fn count_of(query: Sql) -> Int { test_db.rows(query).size }

// The records, their figures, the notes, the notices and the write-offs. Ids are left out, since a
// rollback uses some up.
pub fn saved_rows() -> List<List<Text?>> {
  test_db.rows("""
    select (reference, parts, is_gone)::text from message
    union all select (message, route, reference)::text from withdrawn_attempt
    union all select (carrier_id, reference, route_id)::text from attempt
    union all select receipt::text from receipt
    union all select (outcome, price, credit_due, accepted, disputed, not_invoiced)::text from assessment
    union all select (recovered, written_off, open)::text from assessment
    union all select invoice::text from invoice
    union all select invoice_line::text from invoice_line
    union all select (campaign_id, lines, amount)::text from credit_note
    union all select (invoice_id, lines, amount)::text from dispute
    union all select (invoice_id, item, reason, amount)::text from dispute_line
    union all select carrier_credit::text from carrier_credit
    union all select (invoice_id, lines, amount)::text from write_off
    union all select (invoice_id, item, reason, amount)::text from write_off_line
    order by 1
    """)
}

// Goes by the stored lines, and not by the model.
pub fn expect_all_to_be_told() {
  expect test_db.rows("""
    select reference from message left join assessment on message_id = id
    where coalesce(credit_due, 0) <> (select coalesce(sum(amount), 0) from credit_line where message_id = id)
    union all
    select reference from invoice_line line, lateral (
      select coalesce(sum(amount), 0) as raised, (array_agg(reason order by dispute_id desc))[1] as given
      from dispute_line where invoice_id = line.invoice_id and item = line.item) told
    where (disputed, reason) is distinct from (raised, given)
    """)
    .is_empty()
}

// Sends a statement straight to the database, as a faulty route or another program might.
pub fn is_allowed(statement: sql.Statement) -> Bool {
  with db.Pool = db.new_pool(), Db = test_db.of_scene() {
    _ = db.execute(statement) catch _ { return false }
  }

  true
}
