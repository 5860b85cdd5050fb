// A scene runs the real server beside a database, on a simulated network and clock. This file
// starts it, and tests its settings. The other scenes are in src/scenes/, a file for each subject.
import keys { KeyChecks }
import sql
import server/db { Schema }
import server/scenarios { mail_relay_address }
import server/test_db
import ./scenes/helpers { address, database_keys, password }

with scenarios
with Keys, KeyChecks = database_keys()

fn server_settings() -> List<Text> {
  [
    "SMTP={mail_relay_address("smtp")}",
    "MAIL_FROM=planner@example.org",
    "CHIEF_EMAIL={address("chief")}",
    "CHIEF_PASSWORD={password("chief")}",
  ]
}

pub fn with_server(scene: fn()) { with_server_on(database.Migrations.steps, [], scene) }

// The server starts on a database that has had these migrations, and then these inserts.
pub fn with_server_on(migrations: [db.Step], inserts: [Sql], scene: fn()) {
  test_db.run(main, migrations, settings: server_settings(), inserts: inserts, scene)
}

// ## Starting up

test "a PUBLIC_URL that isn't a web address stops the server before it touches the database" {
  url = each(
    "ctd.example.org",
    "ftp://ctd.example.org",
    "HTTPS://ctd.example.org",
    "https:/ctd.example.org",
    " https://ctd.example.org",
    "https://ctd.example.org ",
    "https://ctd.example.org\nCode: 1",
    "https://ctd.example.org/\u{a0}",
  )
  settings = server_settings() + ["PUBLIC_URL={url}"]
  test_db.run(main, [], autostart: false, settings: settings, () => {
    server = scenarios.start_command("")
    expect server.wait_for_exit(10s) == 2 and server.stderr().contains("PUBLIC_URL")
    expect test_db.rows("select 1 from pg_tables where tablename = 'cruise'").is_empty()
  })
}
