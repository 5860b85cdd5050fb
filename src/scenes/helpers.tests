// The steps that several files of scenes share. A helper that only one of them needs is in that
// file, and src/main.tests has the ones that start the server.
import csv
import json
import keys { FakeKeys }
import sql
import server/db
import server/password_reset
import server/scenarios {
  Reply, TestClient, anonymous, as_user, becomes_true, checkpoint, kill, last_as_reply, set_peer,
  start, wait,
}
import server/test_db
import /src/accounts

// ## The server and its surroundings

// The test database accepts any client, so its password is empty.
pub fn database_keys() -> FakeKeys { FakeKeys.with_keys([("DATABASE_URL", "".bytes)]) }

// Time passes quickest while the server is off.
pub fn skip(time: Duration) {
  kill()
  wait(time)
  start([])
}

// A backup that's restored at once has the same rows, so all that's left to do is to mark it.
pub fn restore(is_marked: Bool = true, link: scenarios.PeerResponse = :ok) {
  if scenarios.program_is_running() { kill() }
  if is_marked { run_sql("update st_origin set is_copy = true") }
  set_peer("smtp", link, optional: true)  // There may be nothing left to mail.
  start([])
}

pub fn run_sql(statement: Sql) {
  with db.Pool = db.new_pool(), db.Db = test_db.of_scene() {
    _ = db.execute(db.unchecked(statement))
  }
}

// The relay takes a mail in the first three of these, though it confirms it at once only in the
// first.
pub fn each_link() -> scenarios.PeerResponse {
  each<scenarios.PeerResponse>(:ok, :slow(1m), :drop, :down, :status(550))
}

// Returns the status, and a conflict's code.
pub fn outcome(reply: Reply) -> Text {
  if reply.status() == 409 { "409 {reply.text_at("code")}" } else { "{reply.status()}" }
}

// ## Accounts

// Wherever a helper takes a person's name, it also takes a whole address.
pub fn address(name: Str) -> Text {
  if name.has('@') { name } else { "{name}@example.org" }
}

pub fn password(name: Str) -> Text { "the password of {name}" }

pub fn try_login(name: Str, secret: Str) -> Reply {
  anonymous()
    .post("/login", json.object().put("email", address(name)).put("password", secret).finish())
}

pub fn log_in(name: Str) -> TestClient { as_user(name).with_login(try_login(name, password(name))) }

pub fn id_of(name: Str) -> Text { try_login(name, password(name)).text_at("id") }

pub fn forgot(name: Str) {
  body = json.object().put("email", address(name)).finish()
  expect anonymous().post("/password/forgot", body).status() == 202
}

pub fn set_password(code: Str, secret: Str) -> Reply {
  anonymous().post("/password", json.object().put("code", code).put("password", secret).finish())
}

pub fn expect_bad_code(code: Str) {
  reply = set_password(code, "a late password")
  expect reply.status() == 403 and reply.text_at("code") == "bad_code"
}

// ## Mail

// Returns the text of the mail that `action` causes.
pub fn mail_from(action: fn()) -> Text {
  since = checkpoint()
  action()
  expect becomes_true(2h, () => not since.outgoing_calls("MAIL").is_empty())
  last_as_reply(since.outgoing_calls("MAIL")).body
}

pub fn code_in(mail: Str) -> Text {
  (mail.cut_text("Code: ").1 else panic("the mail has no code")).trim()
}

pub fn codes_for(name: Str, since: scenarios.Checkpoint) -> List<Text> {
  since.outgoing_calls("MAIL {address(name)}").map(mail => code_in(mail.body))
}

// Unlike a call of the server, this doesn't use the code up.
pub fn still_works(mail: scenarios.OutgoingCall) -> Bool {
  with db.Pool = db.new_pool(), db.Db = test_db.of_scene() {
    password_reset.is_valid_code(code_in(mail.body), accounts.store)
  }
}

// ## Cruises and their people

// Returns the cruise's path. Its margin is 100.
pub fn add_cruise(
  chief: TestClient,
  name: Str = "AT50",
  spacing_dm: Int = 20,
  bottle_ml: Int? = none,
) -> Text {
  var body = json.object().put("name", name).put("spacing_dm", spacing_dm).put("margin_dm", 100)
  if bottle_ml is some(ml) { body = body.put("bottle_ml", ml) }
  "/cruises/{chief.post("/cruises", body.finish()).text_at("id")}"
}

pub fn add_person(chief: TestClient, cruise: Str, name: Str, role: Str = "scientist") -> Reply {
  chief.post(
    "{cruise}/people",
    json.object().put("email", address(name)).put("role", role).finish(),
  )
}

// Adds someone who needs an invitation, and returns its code.
pub fn invite(chief: TestClient, cruise: Str, name: Str, role: Str = "scientist") -> Text {
  code_in(mail_from(() => { expect add_person(chief, cruise, name, role).status() == 201 }))
}

// Invites a newcomer, who then chooses a password and logs in.
pub fn join(chief: TestClient, cruise: Str, name: Str, role: Str = "scientist") -> TestClient {
  expect set_password(invite(chief, cruise, name, role), password(name)).status() == 204
  log_in(name)
}

pub data Listed is json.Json { id: Text, email: Text, status: Text }

pub fn entry_of(viewer: TestClient, cruise: Str, name: Str) -> Listed {
  people = json.decode<List<Listed>>(viewer.get("{cruise}/people").json_at("items"))
  people.first_where(person => person.email == address(name)) else panic("they aren't listed")
}

// This logs in afresh, since a session ends after 30 days.
pub fn status_of(cruise: Str, name: Str) -> Text { entry_of(log_in("chief"), cruise, name).status }

// ## Invitations

// Returns the cruise's path, once the first try at Ann's mail has had time to end.
pub fn cruise_with_ann() -> Text {
  chief = log_in("chief")
  cruise = add_cruise(chief)
  expect add_person(chief, cruise, "ann").status() == 201
  wait(2s)
  cruise
}

// Leaves things as they are if the server dies once it has recorded a confirmed mail, but before
// the library has ended that mail's job. The server is left off. Returns the cruise's path.
pub fn crash_after_confirmation() -> Text {
  set_peer("smtp", :slow(3s))
  cruise = cruise_with_ann()
  run_sql("create table unfinished as select * from st_call")
  wait(5s)
  expect status_of(cruise, "ann") == "invited"
  kill()
  run_sql("insert into st_call overriding system value select * from unfinished")
  cruise
}

pub fn replace_path(cruise: Str, name: Str) -> Text {
  "{cruise}/people/{entry_of(log_in("chief"), cruise, name).id}/invitation"
}

pub fn ask_to_replace(cruise: Str, name: Str) -> Text {
  outcome(log_in("chief").post(replace_path(cruise, name), ""))
}

// Ann gets one more mail, and its code works.
pub fn expect_replaced(cruise: Str) {
  since = checkpoint()
  expect ask_to_replace(cruise, "ann") == "202"
  wait(1m)
  expect status_of(cruise, "ann") == "invited"
  [code] = codes_for("ann", since) else panic("there should be one mail")
  expect set_password(code, password("ann")).status() == 204
}

// ## Casts and their requests

// Returns the cast's path.
pub fn add_cast(
  chief: TestClient,
  cruise: Str,
  bottles: Int = 24,
  bottom_dm: Int = 12_000,
  name: Str = "Deep",
) -> Text {
  body = json.object().put("name", name).put("bottom_dm", bottom_dm).put("bottles", bottles)
  "{cruise}/casts/{chief.post("{cruise}/casts", body.finish()).int_at("id")}"
}

pub fn ask(
  person: TestClient,
  cast: Str,
  depth: Int,
  tolerance: Int = 0,
  lab: Str = "Nutrients",
  ml: Int? = none,
) -> Reply {
  var body = json.object().put("lab", lab).put("depth_dm", depth).put("tolerance_dm", tolerance)
  if ml is some(volume) { body = body.put("volume_ml", volume) }
  person.post("{cast}/requests", body.finish())
}

pub fn lock(chief: TestClient, cast: Str) {
  reply = chief.patch(cast, `{"is_locked":true}`)
  expect reply.status() == 200 and reply.json_at("is_locked") == "true"
}

// A request's depth, tolerance, lab and volume.
pub type Wanted = (Int, Int, Text, Int)

// These get one bottle at 250 and two at 5000.
pub const three_labs: List<Wanted> = [
  (5000, 50, "Oxygen", 1000),
  (5000, 50, "DNA", 12_000),
  (250, 10, "Nutrients", 250),
]

// So do these.
pub const four_labs: List<Wanted> = [
  (5000, 50, "Oxygen", 1000),
  (5000, 50, "DNA", 12_000),
  (5000, 50, "POC", 4000),
  (250, 10, "Nutrients", 250),
]

// This gets a bottle at 11900, as deep as the margin allows.
pub const near_the_seabed: List<Wanted> = [(11_950, 100, "Salts", 500)]

pub data Station { cruise: Text, cast: Text, chief: TestClient, ann: TestClient }

// An unlocked cast of four 10-liter bottles, with its bottom at 12000. The scientist Ann makes
// these requests, whose ids count from 1.
pub fn station(requests: [Wanted]) -> Station {
  chief = log_in("chief")
  cruise = add_cruise(chief, bottle_ml: 10_000)
  (cast, ann) = (add_cast(chief, cruise, bottles: 4), join(chief, cruise, "ann"))
  for (depth, tolerance, lab, ml) in requests { _ = ask(ann, cast, depth, tolerance, lab, ml) }
  Station { cruise, cast, chief, ann }
}

data Mark is json.Json { is_covered: Bool }

// Returns the cast's firings, and whether each of its requests is covered.
pub fn plan_of(person: TestClient, cast: Str) -> (List<Int>, List<Bool>) {
  marks = json.decode<List<Mark>>(person.get("{cast}/requests").json_at("items"))
  (
    json.decode<List<Int>>(person.get(cast).json_at("firings_dm")),
    marks.map(mark => mark.is_covered),
  )
}

// Returns one field of each of the cast's requests, as JSON, oldest first.
pub fn each_request(person: TestClient, cast: Str, field: Str) -> Text {
  listed = person.get("{cast}/requests")
  List.filled_by(listed.int_at("items.size"), i => listed.json_at("items.{i}.{field}")).join(" ")
}

// Returns the cast's `firings_dm` and `bottles_at`, and each request's `is_supplied`.
pub fn budget_of(person: TestClient, cast: Str) -> Text {
  shown = person.get(cast)
  "{shown.json_at("firings_dm")} {shown.json_at("bottles_at")} {each_request(person, cast, "is_supplied")}"
}

// Returns the `bottom_dm`, `is_locked`, `firings_dm` and `unsafe_bottom_dm` of the cast at
// `prefix`.
pub fn bottoms_in(reply: Reply, prefix: Str = "") -> Text {
  ["bottom_dm", "is_locked", "firings_dm", "unsafe_bottom_dm"]
    .map(field => reply.json_at("{prefix}{field}"))
    .join(" ")
}

// Returns the cast's budget, its requests and its sheet.
pub fn on_deck(person: TestClient, cast: Str) -> List<Text> {
  [budget_of(person, cast), person.get("{cast}/requests").body, person.get("{cast}/sheet.csv").body]
}

// ## Sheets

pub data SheetRow is csv.Csv {
  cast: Text,
  bottle: Int,
  depth_m: Text,
  depth_dm: Int,
  labs: Text,
  requests: Text,
}

pub fn sheet_lines(reply: Reply) -> List<Text> {
  csv.decode<SheetRow>(reply.body, ',').map(row => {
    "{row.cast} | {row.bottle} | {row.depth_m} | {row.depth_dm} | {row.labs} | {row.requests}"
  })
}

data DrawnRow is csv.Csv {
  cast: Text,
  bottle: Int,
  depth_m: Text,
  depth_dm: Int,
  labs: Text,
  requests: Text,
  draws: Text,
  left_ml: Int,
}

// Like `sheet_lines`, with the two columns that a budget adds.
pub fn drawn_lines(reply: Reply) -> List<Text> {
  (starts, rows) = (sheet_lines(reply), csv.decode<DrawnRow>(reply.body, ','))
  List.filled_by(rows.size, at => "{starts[at]} | {rows[at].draws} | {rows[at].left_ml}")
}

pub fn expect_download(reply: Reply, name: Str, lines: [Text]) {
  expect reply.body == "\u{feff}{lines.join("\r\n")}\r\n"
  expect reply.header("content-disposition").contains("filename=\"{name}\"")
}
