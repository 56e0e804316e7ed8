// What credit notes, dispute notices and write-offs share. Each takes as many of the lines that are
// due as it may, and nothing is kept about the rest, so the next starts again from the records.
import settings
import sql { Row, Rows }
import server/db { Tx }
import server/row
import ./contracts { Naira }

// The most lines that one may have. The database checks them all before it commits, which takes
// minutes for this many, and fails for 10,000,000. Main gives it, so that a test can lower it.
pub data Limit { lines: Int = 2_000_000 }

// A line that's due. No two have the same key.
pub data Due is Row { key: Int, amount: Naira }

pub data Total is Row { lines: Int, amount: Naira, remaining: Int }

// Adds up the lines that the next document takes, which have the lowest keys, and counts the rest.
pub fn total_of(edit tx: Tx, due: Rows<Due>) -> Total {
  most = settings.Given<Limit>.get().lines
  row.required(tx.one<Total>("""
    select
      count(*) filter (where is_taken) as lines,
      coalesce(sum(amount) filter (where is_taken), 0) as amount,
      count(*) filter (where not is_taken) as remaining
    from (select amount, row_number() over (order by key) <= {most} as is_taken from {due} due) ranked
    """))
}
