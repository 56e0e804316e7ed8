// What the uploads share. Each is a CSV file that's saved whole or not at all. Its rows are keyed
// by the sender's own references, so it's always safe to send a file again.
import csv { Csv }
import error
import json { Json }
import tasks
import server/db { Tx }
import server/http
import ./access { Turn }
import ./bulk
import ./turns

// A row of a file, with the line that it starts on.
pub data Numbered<T> { line: Int, row: T }

// `repeated` counts the rows that were already saved, or that the file has more than once.
pub data Counts is Json { added: Int, repeated: Int }

pub fn Counts.of(added: Int, rows: Int) -> Counts { Counts { added, repeated: rows - added } }

// Columns that T has no field for are ignored.
fn read<T: Csv + Owned>(body: http.TextBody) -> List<Numbered<T>> {
  var rows = List<Numbered<T>>()
  {
    var reader = csv.named_reader(body.text, ',', max_cells: 1000)
    error.check(
      csv.column_names<T>().all(name => reader.names.any(header => header.trim() == name)),
      "The first line has to name each of the columns.",
      code: "missing_column",
    )
    while reader.next() {
      row = reader.decode<T>(csv.RecordOptions { trim_cells: true })
      rows.push(Numbered { line: reader.line, row })
      if not tasks.yield_now() { fail error.unavailable("the upload was stopped") }
    }
  } catch e {
    match e {
      csv.ParseError(problem) => fail problem.error()
      csv.RecordError(problem) => fail problem.error()
      error.Error(problem) => fail problem
    }
  }

  rows
}

// Reads a file, and calls `f` with its rows in one transaction. It's only read once it has left the
// queue, so that those that are waiting hold no rows.
pub inline fn save<T: Csv + Owned, R: Owned>(
  body: http.TextBody,
  f: fn(edit Tx, Turn, [Numbered<T>]) -> R fails error.Error,
) -> R {
  turns.queue_for(:uploads, () => {
    rows = read<T>(body)
    db.transaction(tx => {
      turn = access.take_turn(edit tx)
      f(edit tx, turn, rows)
    })
  })
}

// Calls `apply` with each batch. That returns how many of its rows changed anything, and what the
// rows are about, such as their messages. This returns the total, and each thing that a batch with
// any changes was about, once.
pub inline fn in_batches<T, K: Key + Copy + Owned>(
  rows: [Numbered<T>],
  apply: fn([Numbered<T>]) -> (Int, List<K>) fails error.Error,
) -> (Int, List<K>) {
  var total = 0, touched = Set<K>()
  for batch in rows.chunks(bulk.batch_size) {
    (changed, subjects) = apply(batch)
    if changed == 0 { continue }
    total += changed
    touched.extend(subjects)
  }

  (total, touched.keys())
}
