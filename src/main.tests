// Starts the real server beside a database, on a simulated network and clock that begins on
// 2027-03-01. The tests that do so are called scenes. They're in scenes/, a file for each subject.
import sql
import server/db { Schema }
import server/test_db
import ./database { Migrations }

pub fn with_server(scene: fn()) { test_db.run(main, Migrations.steps, scene) }

// Starts on a database that has had just these `migrations`, and then these `inserts`. The server
// runs any other migrations itself.
pub fn with_saved_rows(migrations: [db.Step], inserts: [Sql], scene: fn()) {
  test_db.run(main, migrations, inserts: inserts, scene)
}
