// The server starts on a database that an older build wrote.
import keys { KeyChecks }
import sql
import server/db { Schema }
import server/scenarios { checkpoint, day, wait }
import server/test_db
import /src/database
import /src/main { with_server_on }
import ./helpers {
  add_cruise, add_person, ask, ask_to_replace, bottoms_in, budget_of, database_keys, drawn_lines,
  each_request, expect_replaced, lock, log_in, run_sql, skip, status_of,
}

with scenarios
with Keys, KeyChecks = database_keys()

const old_cruise: Text = "/cruises/tenant:old"

// The old database lacks the migration that has the words `before`, and all later ones. It has
// `old_cruise` and the rows of `inserts`. The chief then leads that cruise, and any other accounts
// are its crew.
fn upgrade(before: Str, inserts: [Sql], scene: fn()) {
  steps = database.Migrations.steps
  first_new = steps.find_where(step => step.statement().with_placeholders().contains(before))
    else panic("no migration has those words")

  var rows: List<Sql> = ["insert into cruise values ('tenant:old', 'AT49', 20, 100)"]
  rows.extend(inserts)
  with_server_on(steps[..first_new], rows, () => {
    // Adding them by the route would invite some of them again.
    run_sql("""
      insert into st_seat (tenant, who, role)
      select 'tenant:old', id, case name when 'chief@example.org' then 'chief' else 'crew' end
      from st_member
      """)
    scene()
  })
}

// ## Invitations

// Each of these tests lists its people in a table `saved`, whose times are in days from now. These
// give them their accounts and their codes.
const add_accounts: Sql = """
  insert into st_member (id, name, login_name, stamp, login)
  select id, id || '@example.org', id || '@example.org', 's', login from saved
  """

const add_codes: Sql = """
  insert into st_reset_code
  select id, id, 's', now() + (expires_at - 30) * interval '24h', now() + expires_at * interval '24h'
  from saved where expires_at is not null
  """

test "an invitation from before they were recorded is left alone too" {
  inserts: List<Sql> = [
    "create table saved (id, login, expires_at) as values ('ann', 'invited', 9)",
    add_accounts,
    add_codes,
  ]
  upgrade(before: "create table invitation", inserts, () => {
    (chief, since) = (log_in("chief"), checkpoint())
    expect add_person(chief, add_cruise(chief), "ann").text_at("id") == "ann"
    wait(1m)
    expect since.outgoing_calls("MAIL").is_empty()
  })
}

test "invitations from before there were statuses get theirs from what was saved" {
  inserts: List<Sql> = [
    // With no `kept_until`, the invitation wasn't recorded.
    """
      create table saved as select * from (values
        ('accepted', 'password', null, 26, -1, 'active'),
        ('confirmed', 'invited', 26, 26, -1, 'invited'),
        ('ending', 'invited', 1, 1, null, 'invited'),
        ('ended', 'invited', -1, -1, -28, 'expired'),
        ('queued', 'invited', null, 3, -28, 'sending'),
        ('retrying', 'invited', 29, 2, null, 'sending'),
        ('unconfirmed', 'invited', 28, -1, 1, 'sending'),
        ('interrupted', 'invited', 30, 20, 3, 'sending'),
        ('refused', 'invited', 29, -1, null, 'not_mailed'),
        ('refused.long.ago', 'invited', -10, -40, null, 'not_mailed'),
        ('unrecorded', 'invited', 29, null, null, 'invited'),
        ('untried', 'invited', null, null, null, 'not_mailed')
      ) saved (id, login, expires_at, kept_until, arrives_by, status)
      """,
    add_accounts,
    add_codes,
    """
      insert into invitation
      select id, now() + kept_until * interval '24h', now() + arrives_by * interval '24h'
      from saved where kept_until is not null
      """,
  ]
  upgrade(before: "add column is_confirmed", inserts, () => {
    for row in test_db.rows("select id, status from saved") {
      [some(name), some(status)] = row else panic("each row has both")
      expect status_of(old_cruise, name) == status
    }

    for name in ["confirmed", "ending"] { expect ask_to_replace(old_cruise, name) == "202" }
    for name in ["unrecorded", "unconfirmed"] {
      expect ask_to_replace(old_cruise, name) == "409 on_its_way"
    }

    skip(day * 3 + 1m)
    expect status_of(old_cruise, "interrupted") == "not_mailed"
  })
}

test "an invitation that a restore ended under an older build is expired after the upgrade" {
  inserts: List<Sql> = [
    // The restore took Ann's code, and Bo was invited after it.
    """
      create table saved (id, login, expires_at)
      as values ('ann', 'invited', null), ('bo', 'invited', 30)
      """,
    add_accounts,
    add_codes,
    """
      insert into invitation (member_id, kept_until, arrives_by, is_confirmed)
      select id, now() + interval '720h', now() + interval '72h', true from saved
      """,
  ]
  upgrade(before: "add column unsafe_bottom_dm", inserts, () => {
    expect status_of(old_cruise, "ann") == "expired" and status_of(old_cruise, "bo") == "invited"
    expect ask_to_replace(old_cruise, "bo") == "409 on_its_way"
    expect_replaced(old_cruise)
  })
}

// ## Casts

test "a cast from before there were budgets has none, and keeps its sheet" {
  inserts: List<Sql> = [
    """
      insert into ctd_cast (cruise_id, name, bottom_dm, margin_dm, spacing_dm, bottles, firings_dm)
      values ('tenant:old', 'Old', 12000, 100, 20, 3, '[1000, 2000]'),
        ('tenant:old', 'Empty', 900, 0, 1, 1, '[]')
      """,
    """
      insert into depth_request (cruise_id, cast_id, author_id, lab, depth_dm, tolerance_dm, is_covered)
      select 'tenant:old', 1, 'ann', * from (values
        ('A', 1000, 0, true), ('B', 2000, 0, true), ('C', 1500, 500, true), ('D', 1400, 600, true),
        ('E', 11950, 20, false)) asked
      """,
  ]
  upgrade(before: "add column bottle_ml", inserts, () => {
    (chief, cast) = (log_in("chief"), "{old_cruise}/casts/1")
    for path in [old_cruise, cast] { expect chief.get(path).json_at("bottle_ml") == "null" }

    expect each_request(chief, cast, "volume_ml") == "0 0 0 0 0"
    expect each_request(chief, cast, "source_dm") == "1000 2000 2000 1000 null"
    expect budget_of(chief, cast) == "[1000,2000] [1,1] null null null null null"
    expect chief.get("{old_cruise}/casts/2").json_at("bottles_at") == "[]"

    lines: List<Text> = [
      "\u{feff}cast,bottle,depth_m,depth_dm,labs,requests",
      `"Old","1","200.0","2000","B; C; D","2; 3; 4"`,
      `"Old","2","100.0","1000","A; C; D","1; 3; 4"`,
    ]
    lock(chief, cast)
    expect chief.get("{cast}/sheet.csv").body == lines.join("\r\n") + "\r\n"

    _ = chief.patch(cast, `{"bottle_ml":1,"is_locked":false}`)
    expect budget_of(chief, cast) == "[1000,2000] [1,1] true true true true false"
  })
}

const budgeted_cast: List<Sql> = [
  "update cruise set bottle_ml = 10000",
  """
    insert into ctd_cast
      (cruise_id, name, bottom_dm, margin_dm, spacing_dm, bottles, bottle_ml, firings_dm, bottles_at)
    values ('tenant:old', 'Old', 12000, 100, 20, 3, 10000, '[1000]', '[2]')
    """,
  """
    insert into depth_request (cruise_id, cast_id, author_id, lab, depth_dm, tolerance_dm,
      volume_ml, is_covered, source_dm, is_supplied)
    values ('tenant:old', 1, 'ann', 'DNA', 1000, 0, 12000, true, 1000, true)
    """,
]

test "a cast from before there were locks is unlocked, keeps its sheet and takes requests" {
  upgrade(before: "add column is_locked", budgeted_cast, () => {
    (chief, cast) = (log_in("chief"), "{old_cruise}/casts/1")
    expect chief.get(cast).json_at("is_locked") == "false"
    expect drawn_lines(chief.get("{cast}/sheet.csv")) == [
      "Old | 1 | 100.0 | 1000 | DNA | 1 | DNA: 10000 | 0",
      "Old | 2 | 100.0 | 1000 | DNA | 1 | DNA: 2000 | 8000",
    ]
    expect ask(chief, cast, 3000).status() == 201
    expect budget_of(chief, cast) == "[1000,3000] [2,1] true true"
  })
}

test "a cast that was locked before there were unsafe bottoms has none, and keeps its sheet" {
  lock_it: Sql = "update ctd_cast set is_locked = true"
  upgrade(before: "add column unsafe_bottom_dm", budgeted_cast + [lock_it], () => {
    (chief, cast) = (log_in("chief"), "{old_cruise}/casts/1")
    lines: List<Text> = [
      "\u{feff}cast,bottle,depth_m,depth_dm,labs,requests,draws,left_ml",
      "Old,1,100.0,1000,DNA,1,DNA: 10000,0",
      "Old,2,100.0,1000,DNA,1,DNA: 2000,8000",
    ]
    expect bottoms_in(chief.get(cast)) == "12000 true [1000] null"
    expect chief.get("{cast}/sheet.csv").body == lines.join("\r\n") + "\r\n"
  })
}
