// What credit notes, dispute notices and write-offs share. Each takes as many of the lines that are
// due as it may, and nothing is kept about the rest, so the next starts again from the records.
import error
import format
import json { Json }
import settings
import sql { Row, Rows }
import server/db { Tx }
import server/row
import ./money { Naira }

// The most lines that one may have. The database checks them all before it commits, which takes
// minutes for this many, and fails for 10,000,000. Main gives it, so that a test can lower it.
pub data Limit { lines: Int = 2_000_000 }

// A line that's due. Its key is a message's id or an invoice's item, and no two have the same. Its
// reason is the message's outcome, or what the item is disputed for.
pub data Due is Row { key: Int, reason: Text?, amount: Naira }

// The next document, for its own module to save.
pub data Draft { lines: Rows<Due>, total: Total }

pub data Total is Row { lines: Int, amount: Naira, remaining: Int, last_key: Int? }

// Takes the lines that have the lowest keys, and counts the rest. Fails with 409 if none is due.
pub fn draft(edit tx: Tx, due: Rows<Due>, if_none: error.Sentence) -> Draft {
  most = settings.Given<Limit>.get().lines
  total = row.required(tx.one<Total>("""
    select
      count(*) filter (where is_taken) as lines,
      coalesce(sum(amount) filter (where is_taken), 0) as amount,
      count(*) filter (where not is_taken) as remaining,
      max(key) filter (where is_taken) as last_key
    from (select key, amount, row_number() over (order by key) <= {most} as is_taken from {due} due) ranked
    """))
  last_key = total.last_key else fail error.conflict(if_none, code: "nothing_to_issue")
  Draft { lines: "select * from {due} due where key <= {last_key} order by key", total }
}

// The default is for an answer that an older build kept for an idempotency key.
pub data Issued<D> { document: format.Flat<D>, remaining: Int = 0 }
pub Issued<D: Json> is Json

pub fn Draft.issued_as<D>(self, take document: D) -> Issued<D> {
  Issued { document: format.Flat(document), remaining: @total.remaining }
}
