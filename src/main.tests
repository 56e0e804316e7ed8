// Starts the real server for the tests in scenes/, which can't name main themselves.
import sql
import server/db { Schema }
import server/test_db

fn main_with_limit(lines: Int) -> u8 {
  serve(documents.Limit { lines }) catch e { panic("the server failed: {e}") }
  0
}

// `most_lines` stands in for the limit on a note, a notice or a write-off.
pub fn with_server(most_lines: Int? = none, scene: fn()) {
  lines = most_lines else return test_db.run(main, database.Migrations.steps, scene)
  test_db.run(() => main_with_limit(lines), database.Migrations.steps, scene)
}

// Starts the server on a database that has had just these migrations, and has these rows.
pub fn with_server_on(migrations: [db.Step], inserts: [Sql], scene: fn()) {
  test_db.run(main, migrations, inserts: inserts, scene)
}
