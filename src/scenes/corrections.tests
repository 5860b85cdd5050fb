// Correcting a locked cast's bottom, by each of its three outcomes.
import error
import keys { KeyChecks }
import tasks
import server/scenarios { becomes_true, set_peer, wait }
import /src/main { with_server }
import ./helpers {
  Station, add_cast, add_cruise, ask, bottoms_in, database_keys, each_request, expect_download,
  join, lock, log_in, near_the_seabed, on_deck, outcome, plan_of, run_sql, sheet_lines, skip,
  station, three_labs,
}

with scenarios
with Keys, KeyChecks = database_keys()

// ## It's accepted

test "a chief corrects a locked cast's bottom, and nothing else with it" {
  with_server(() => {
    Station { cast, chief, ann, .. } = station(three_labs)
    lock(chief, cast)
    before = on_deck(ann, cast)
    for (change, bottom) in [
      (`{"bottom_dm":11800}`, 11_800),
      (`{"bottom_dm":11700,"bottles":4,"is_locked":true}`, 11_700),
      (`{"bottom_dm":12500}`, 12_500),
    ] {
      reply = chief.patch(cast, change)
      expect reply.status() == 200 and reply.int_at("bottom_dm") == bottom
      expect reply.json_at("is_locked") == "true" and on_deck(ann, cast) == before
    }

    expect outcome(chief.patch(cast, `{"bottom_dm":12400,"margin_dm":50}`)) == "409 cast_locked"
    expect ann.patch(cast, `{"bottom_dm":12400}`).status() == 403
    expect ann.get(cast).int_at("bottom_dm") == 12_500
  })
}

test "a firing that the old bottom held up stays where it was until the cast is unlocked" {
  with_server(() => {
    chief = log_in("chief")
    cast = add_cast(chief, add_cruise(chief, bottle_ml: 10_000), bottles: 2)
    _ = ask(chief, cast, 11_950, 100, "Salts", ml: 500)
    expect chief.get(cast).json_at("firings_dm") == "[11900]"

    lock(chief, cast)
    expect chief.patch(cast, `{"bottom_dm":12200}`).status() == 200
    lock(chief, cast)
    expect chief.get(cast).json_at("firings_dm") == "[11900]"
    expect each_request(chief, cast, "source_dm") == "11900"
    expect chief.patch(cast, `{"is_locked":false}`).json_at("firings_dm") == "[11950]"
  })
}

// ## A new plan would cover more

test "a locked cast refuses a deeper bottom only if a new plan would cover more requests" {
  with_server(() => {
    chief = log_in("chief")
    cruise = add_cruise(chief, bottle_ml: 10_000)
    (roomy, full) = (add_cast(chief, cruise, bottles: 2), add_cast(chief, cruise, bottles: 1))
    for cast in [roomy, full] {
      for depth in [1000, 11_950] { _ = ask(chief, cast, depth) }
      lock(chief, cast)
      expect chief.patch(cast, `{"bottom_dm":12049}`).status() == 200
    }

    // With one bottle, the deeper request could only take the other's place.
    expect chief.patch(full, `{"bottom_dm":12050}`).status() == 200
    reply = chief.patch(roomy, `{"bottom_dm":12050}`)
    expect outcome(reply) == "409 cast_locked" and reply.contains("cover more")
    expect chief.get(roomy).int_at("bottom_dm") == 12_049
    for cast in [roomy, full] { expect plan_of(chief, cast) == ([1000], [true, false]) }

    _ = chief.patch(roomy, `{"bottom_dm":12050,"is_locked":false}`)
    expect plan_of(chief, roomy) == ([1000, 11_950], [true, true])
  })
}

test "a bottom that would cover more requests neither withholds a sheet nor releases it" {
  with_server(() => {
    chief = log_in("chief")
    cast = add_cast(chief, add_cruise(chief, bottle_ml: 10_000), bottles: 2)
    _ = chief.patch(cast, `{"bottle_ml":null}`)
    for (lab, depth) in [("Oxygen", 5000), ("Salts", 11_950)] {
      _ = ask(chief, cast, depth, 0, lab)
    }

    lock(chief, cast)

    expect outcome(chief.patch(cast, `{"bottom_dm":12050}`)) == "409 cast_locked"
    expect bottoms_in(chief.get(cast)) == "12000 true [5000] null"
    expect sheet_lines(chief.get("{cast}/sheet.csv")) == ["Deep | 1 | 500.0 | 5000 | Oxygen | 1"]

    expect outcome(chief.patch(cast, `{"bottom_dm":0}`)) == "409 sheet_unsafe"
    expect outcome(chief.patch(cast, `{"bottom_dm":12050}`)) == "409 cast_locked"
    expect bottoms_in(chief.get(cast)) == "12000 true [5000] 0"
  })
}

// ## It's too shallow

test "a locked cast refuses a bottom that would put a firing within the margin" {
  with_server(() => {
    Station { cast, chief, ann, .. } = station(three_labs)
    lock(chief, cast)
    expect chief.patch(cast, `{"bottom_dm":5100}`).status() == 200
    (shown, before) = (ann.get(cast).body, on_deck(ann, cast))

    for change in [`{"bottom_dm":5099}`, `{"bottom_dm":5099,"is_locked":true}`, `{"bottom_dm":0}`] {
      expect outcome(chief.patch(cast, change)) == "409 sheet_unsafe"
    }

    expect ann.get(cast).body == shown.replace(`"unsafe_bottom_dm":null`, `"unsafe_bottom_dm":0`)
    expect on_deck(ann, cast)[..2] == before[..2]
    expect chief.patch(cast, `{"bottom_dm":5099,"is_locked":false}`).json_at("firings_dm")
      == "[250,4999]"
  })
}

test "once a correction is refused as too shallow, nobody gets the sheet" {
  with_server(() => {
    Station { cruise, cast, chief, ann } = station(near_the_seabed)
    (crew, outsider) = (join(chief, cruise, "deck", "crew"), join(chief, add_cruise(chief), "bo"))
    other = add_cast(chief, cruise)
    _ = ask(chief, other, 300)
    lock(chief, cast)
    refusal = chief.patch(cast, `{"bottom_dm":11800}`)

    for is_restarted in [false, true] {
      if is_restarted { skip(1s) }
      for person in [crew, ann, chief] {
        expect outcome(person.get("{cast}/sheet.csv")) == "409 sheet_unsafe"
      }

      expect outsider.get("{cast}/sheet.csv").status() == 404
      expect bottoms_in(crew.get(cast)) == "12000 true [11900] 11800"
      expect bottoms_in(crew.get("{cruise}/casts"), "items.0.") == "12000 true [11900] 11800"
    }

    expect outcome(refusal) == "409 sheet_unsafe"
    expect crew.get("{other}/sheet.csv").status() == 200
  })
}

test "an unsafe bottom is the latest that was refused, until a revision is accepted" {
  with_server(() => {
    Station { cast, chief, ann, .. } = station(near_the_seabed)
    expect bottoms_in(ann.get(cast)) == "12000 false [11900] null"
    lock(chief, cast)
    printed = ann.get("{cast}/sheet.csv").body

    for change in [`{"bottom_dm":11800}`, `{"bottom_dm":11999}`, `{"is_locked":true}`, `{}`] {
      expect outcome(chief.patch(cast, change)) == "409 sheet_unsafe"
    }

    expect outcome(chief.patch(cast, `{"name":"Other"}`)) == "409 cast_locked"
    expect outcome(ann.patch(cast, `{"bottom_dm":12000}`)) == "403"
    expect outcome(chief.patch(cast, `{"unsafe_bottom_dm":null}`)) == "400"
    expect outcome(ask(ann, cast, 300)) == "409 cast_locked"
    expect outcome(chief.delete(cast)) == "409 cast_locked"
    expect bottoms_in(ann.get(cast)) == "12000 true [11900] 11999"

    // The present bottom takes back a typo.
    expect bottoms_in(chief.patch(cast, `{"bottom_dm":12000}`)) == "12000 true [11900] null"
    expect ann.get("{cast}/sheet.csv").body == printed
    expect outcome(ann.patch(cast, `{"bottom_dm":11800}`)) == "403"
    expect outcome(chief.patch(cast, `{"bottom_dm":11800,"margin_dm":50}`)) == "409 cast_locked"
    expect outcome(chief.patch(cast, `{"unsafe_bottom_dm":11800}`)) == "400"
    expect bottoms_in(ann.get(cast)) == "12000 true [11900] null"
  })
}

test "unlocking a cast plans it for its unsafe bottom" {
  with_server(() => {
    Station { cast, chief, ann, .. } = station(near_the_seabed)
    lock(chief, cast)
    expect outcome(chief.patch(cast, `{"bottom_dm":11960}`)) == "409 sheet_unsafe"
    expect bottoms_in(chief.patch(cast, `{"is_locked":false}`)) == "11960 false [11860] null"
    expect sheet_lines(ann.get("{cast}/sheet.csv")) == ["Deep | 1 | 1186.0 | 11860 | Salts | 1"]
  })
}

test "a firing at the surface can be unsafe too, and a cast with no firings is safe at any bottom" {
  with_server(() => {
    chief = log_in("chief")
    cast = add_cast(chief, add_cruise(chief), bottles: 2, bottom_dm: 100, name: "Pier")
    (sheet, header) = ("{cast}/sheet.csv", "cast,bottle,depth_m,depth_dm,labs,requests")
    id = ask(chief, cast, 30, 30, "Salts").int_at("id")
    lock(chief, cast)
    expect plan_of(chief, cast) == ([0], [true])
    expect_download(chief.get(sheet), "cast-1.csv", [header, "Pier,1,0.0,0,Salts,{id}"])

    expect outcome(chief.patch(cast, `{"bottom_dm":99}`)) == "409 sheet_unsafe"
    unlocked = chief.patch(cast, `{"is_locked":false}`)
    expect bottoms_in(unlocked) == "99 false [] null" and unlocked.json_at("bottles_at") == "[]"
    expect plan_of(chief, cast) == ([], [false])
    expect_download(chief.get(sheet), "cast-1-draft.csv", ["{header},status"])

    lock(chief, cast)
    accepted = chief.patch(cast, `{"bottom_dm":0}`)
    expect accepted.status() == 200 and bottoms_in(accepted) == "0 true [] null"
    expect outcome(chief.patch(cast, `{"bottom_dm":100}`)) == "409 cast_locked"
    expect_download(chief.get(sheet), "cast-1.csv", [header])
  })
}

test "a late repeat of a refused correction doesn't withhold the sheet again" {
  with_server(() => {
    Station { cast, chief, .. } = station(near_the_seabed)
    lock(chief, cast)
    retrying = chief.with_header("idempotency-key", "k")
    expect outcome(retrying.patch(cast, `{"bottom_dm":1200}`)) == "409 sheet_unsafe"
    expect chief.patch(cast, `{"bottom_dm":12000}`).status() == 200
    expect outcome(retrying.patch(cast, `{"bottom_dm":1200}`)) == "409 sheet_unsafe"
    expect bottoms_in(chief.get(cast)) == "12000 true [11900] null"
  })
}

test "whatever fails, a chief who is told that a sheet is unsafe has stopped it" {
  set_time_limit(120s)
  with_server(() => {
    chief = log_in("chief")
    cast = add_cast(chief, add_cruise(chief), bottom_dm: 1000)
    _ = ask(chief, cast, 900)
    lock(chief, cast)

    retrying = chief.with_header("idempotency-key", "k")
    correct = retrying.new_request("PATCH", cast, `{"bottom_dm":999}`)
    if simulate(() => correct.send()).end is not :status(409) {
      expect becomes_true(5m, () => correct.send().end is :status(409))
    }

    expect becomes_true(5m, () => chief.get(cast).end is :status(200))
    expect outcome(chief.get("{cast}/sheet.csv")) == "409 sheet_unsafe"
  })
}

test "a shallow bottom holds, even if another chief unlocks the cast just then" {
  head_start = 10ms * each(-2, 0, 2)  // The bottom's, over a database that takes 10 ms to answer.
  with_server(() => {
    Station { cruise, cast, chief, ann } = station(near_the_seabed)
    other = join(chief, cruise, "cy", "chief")
    lock(chief, cast)
    set_peer("sql", :slow(10ms))
    _ = simulate(only: [], () => tasks.map_index(2, i => {
      wait(30ms + if i == 0 { 0ms } else { head_start })
      if i == 1 { return other.patch(cast, `{"is_locked":false}`) }
      _ = chief.patch(cast, `{"bottom_dm":11960}`)
      sheet = ann.get("{cast}/sheet.csv")
      expect not sheet.body.contains("11900")
      sheet
    }))

    set_peer("sql", :ok)
    expect bottoms_in(ann.get(cast)) == "11960 false [11860] null"
  })
}

test "the database refuses an unsafe bottom on an unlocked cast" {
  with_server(() => {
    Station { cast, chief, .. } = station(near_the_seabed)
    lock(chief, cast)
    _ = chief.patch(cast, `{"bottom_dm":11800}`)
    expect run_sql("update ctd_cast set is_locked = false") fails error.Error { .. }
    expect bottoms_in(chief.get(cast)) == "12000 true [11900] 11800"
  })
}
