// A scene runs the real server beside a database, on a simulated network and clock. This file
// starts it, and tests its settings. The other scenes are in src/scenes/, a file for each subject.
import keys { KeyChecks }
import sql
import server/db { Schema }
import server/scenarios { anonymous, mail_relay_address }
import server/test_db
import ./scenes/helpers { address, database_keys, password }

with scenarios
with Keys, KeyChecks = database_keys()

fn server_settings() -> List<Text> {
  [
    "SMTP={mail_relay_address("smtp")}",
    "MAIL_FROM=planner@example.org",
    "CHIEF_EMAIL={address("chief")}",
    "CHIEF_PASSWORD={password("chief")}",
  ]
}

pub fn with_server(scene: fn()) { with_server_on(database.Migrations.steps, [], scene) }

// The server starts on a database that has had these migrations, and then these inserts.
pub fn with_server_on(migrations: [db.Step], inserts: [Sql], scene: fn()) {
  test_db.run(main, migrations, settings: server_settings(), inserts: inserts, scene)
}

// ## Starting up

test "anyone can ask whether the server is up" {
  with_server(() => { expect anonymous().get("/healthz").status() == 200 })
}

// With this value for the setting, or with none, the server names it and stops before it migrates.
fn expect_no_start(name: Str, value: Str?, exit_code: Int) {
  var settings = server_settings().filter(setting => not setting.starts_with("{name}="))
  if value is some(given) { settings.push("{name}={given}") }
  test_db.run(main, [], autostart: false, settings: settings, () => {
    server = scenarios.start_command("")
    expect server.wait_for_exit(10s) == exit_code and server.stderr().contains(name)
    expect test_db.rows("select 1 from pg_tables where tablename = 'cruise'").is_empty()
  })
}

test "the server doesn't start without a mail relay and an address to send from" {
  (name, value, exit_code) =
    each<(Str, Str?, Int)>(("SMTP", none, 1), ("MAIL_FROM", none, 2), ("MAIL_FROM", "planner", 2))
  expect_no_start(name, value, exit_code)
}

test "a PUBLIC_URL that isn't a web address stops the server before it touches the database" {
  url = each(
    "ctd.example.org",
    "ftp://ctd.example.org",
    "HTTPS://ctd.example.org",
    "https:/ctd.example.org",
    " https://ctd.example.org",
    "https://ctd.example.org ",
    "https://ctd.example.org\nCode: 1",
    "https://ctd.example.org/\u{a0}",
  )
  expect_no_start("PUBLIC_URL", url, exit_code: 2)
}
