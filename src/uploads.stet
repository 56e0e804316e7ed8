// What the uploads share. Each is a CSV file that's saved whole or not at all. Its rows are keyed
// by the sender's own references, so it's always safe to send a file again.
import csv { Csv }
import error
import json { Json }
import tasks
import server/db { Tx }
import server/http
import ./access { Turn }
import ./turns

// A row of a file, with the line that it starts on.
pub data Numbered<T> { line: Int, row: T }

// `repeated` counts the rows that were already saved, or that the file has more than once.
pub data Counts is Json { added: Int, repeated: Int }

// Columns that T has no field for are ignored.
fn read<T: Csv + Owned>(body: http.TextBody) -> List<Numbered<T>> {
  var rows = List<Numbered<T>>()
  {
    var reader = csv.named_reader(body.text, ',', max_cells: 1000)
    error.check(
      csv.column_names<T>().all(name => reader.names.any(header => header.trim() == name)),
      "The first line has to name each of the columns.",
      code: "missing_column",
    )
    while reader.next() {
      row = reader.decode<T>(csv.RecordOptions { trim_cells: true })
      rows.push(Numbered { line: reader.line, row })
      if not tasks.yield_now() { fail error.unavailable("the upload was stopped") }
    }
  } catch e {
    match e {
      csv.ParseError(problem) => fail problem.error()
      csv.RecordError(problem) => fail problem.error()
      error.Error(problem) => fail problem
    }
  }

  rows
}

// Saves a file in one transaction, by calling `add`, which returns how many rows were new. It's
// only read once it has left the queue, so that those that are waiting hold no rows.
pub inline fn save<T: Csv + Owned>(
  body: http.TextBody,
  add: fn(edit Tx, Turn, [Numbered<T>]) -> Int fails error.Error,
) -> Counts {
  turns.queue_for(:uploads, () => {
    rows = read<T>(body)
    added = db.transaction(tx => {
      turn = access.take_turn(edit tx)
      add(edit tx, turn, rows)
    })

    Counts { added, repeated: rows.size - added }
  })
}
