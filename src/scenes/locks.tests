// Locking and unlocking a cast, and what it refuses in between. corrections.tests has the one
// change that it takes.
import keys { KeyChecks }
import tasks
import server/scenarios { set_peer, wait }
import /src/main { with_server }
import ./helpers {
  Station, add_cast, ask, budget_of, database_keys, join, lock, on_deck, outcome, station,
  three_labs,
}

with scenarios
with Keys, KeyChecks = database_keys()

test "a chief locks a cast, and everyone reads it as before, but no longer as a draft" {
  with_server(() => {
    Station { cruise, cast, chief, ann } = station(three_labs)
    expect ann.get(cast).json_at("is_locked") == "false"
    expect budget_of(ann, cast) == "[250,5000] [1,2] true true true"
    var before = on_deck(ann, cast)
    for cell in [",status", ",DRAFT", `,"DRAFT"`] { before[2] = before[2].replace(cell, "") }

    lock(chief, cast)
    for person in [chief, ann, join(chief, cruise, "deck", "crew")] {
      expect person.get(cast).json_at("is_locked") == "true"
      expect person.get("{cruise}/casts").json_at("items.0.is_locked") == "true"
      expect on_deck(person, cast) == before
    }
  })
}

test "a revision unlocks a cast before its other changes, and locks it after them" {
  with_server(() => {
    Station { cast, chief, ann, .. } = station(three_labs)
    lock(chief, cast)
    expect chief.patch(cast, `{"is_locked":false,"bottles":2}`).json_at("is_locked") == "false"
    expect budget_of(ann, cast) == "[250,5000] [1,1] true false true"
    expect ask(ann, cast, 5040, 20, "POC", ml: 4000).status() == 201
    expect ann.get(cast).json_at("firings_dm") == "[250,5035]"

    expect chief.patch(cast, `{"is_locked":true,"bottles":3}`).json_at("is_locked") == "true"
    expect budget_of(ann, cast) == "[250,5035] [1,2] true true true true"
  })
}

test "a locked cast refuses every change, even a chief's, but takes its present settings" {
  with_server(() => {
    Station { cast, chief, ann, .. } = station(three_labs)
    lock(chief, cast)
    before = (chief.get(cast).body, on_deck(chief, cast))

    for person in [ann, chief] {
      expect outcome(ask(person, cast, 5040, 20, "POC", ml: 4000)) == "409 cast_locked"
      expect outcome(person.delete("{cast}/requests/1")) == "409 cast_locked"
    }

    expect outcome(chief.delete(cast)) == "409 cast_locked"
    for change in [
      `{"name":"Other"}`,
      `{"bottles":5}`,
      `{"bottle_ml":null}`,
      `{"bottle_ml":10001}`,
      `{"margin_dm":50}`,
      `{"spacing_dm":21}`,
      `{"bottles":5,"is_locked":true}`,
    ] {
      expect outcome(chief.patch(cast, change)) == "409 cast_locked"
    }

    for same in [
      `{}`,
      `{"bottles":4,"is_locked":true}`,
      `{"name":"Deep","bottom_dm":12000,"margin_dm":100,"spacing_dm":20,"bottle_ml":10000}`,
    ] {
      expect chief.patch(cast, same).status() == 200
    }

    expect (chief.get(cast).body, on_deck(chief, cast)) == before
  })
}

test "a call that would be refused anyway gets the same refusal from a locked cast" {
  with_server(() => {
    Station { cruise, cast, chief, ann } = station(three_labs)
    (bo, crew) = (join(chief, cruise, "bo"), join(chief, cruise, "deck", "crew"))
    var bodies = List<List<Text>>()
    for is_locked in [false, true] {
      if is_locked { lock(chief, cast) }
      refusals = [
        (403, ann.patch(cast, `{"is_locked":false}`)),
        (403, ann.patch(cast, `{"is_locked":true}`)),
        (403, crew.patch(cast, `{"is_locked":false}`)),
        (403, ann.delete(cast)),
        (403, ask(crew, cast, 300)),
        (403, bo.delete("{cast}/requests/1")),
        (404, ann.delete("{cast}/requests/99")),
        (400, chief.patch(cast, `{"is_locked":"no"}`)),
        (400, chief.patch(cast, `{"is_locked":null}`)),
        (400, chief.patch(cast, `{"is_locked":0}`)),
        (400, chief.patch(cast, `{"is_locked":false,"bottles":0}`)),
        (400, chief.patch(cast, `{"name":"a\u0000b"}`)),
        (400, ask(ann, cast, -1)),
        (400, ask(ann, cast, 300, lab: "a\u{0}b")),
        (
          400,
          chief.post("{cruise}/casts", `{"name":"x","bottom_dm":9,"bottles":1,"is_locked":true}`),
        ),
      ]
      for (status, reply) in refusals { expect reply.status() == status }
      expect chief.get(cast).json_at("is_locked") == "{is_locked}"
      bodies.push(refusals.map(((_, reply)) => reply.body))
    }

    expect bodies[0] == bodies[1]
  })
}

test "a change that comes just as a cast is locked is either in the locked plan or refused" {
  head_start = 10ms * each(-2, 0, 2)  // The lock's, over a database that takes 10 ms to answer.
  with_server(() => {
    Station { cast, chief, ann, .. } = station(three_labs)
    set_peer("sql", :slow(10ms))
    results = simulate(only: [], () => tasks.map_index(3, i => {
      wait(30ms + if i == 0 { 0ms } else { head_start })
      match i {
        0 => {
          lock(chief, cast)
          chief.get("{cast}/sheet.csv").body
        }
        1 => outcome(ask(ann, cast, 5040, 20, "POC", ml: 4000))
        else => outcome(ann.delete("{cast}/requests/3"))
      }
    }))

    set_peer("sql", :ok)
    expect chief.get("{cast}/sheet.csv").body == results[0]
    expect results[1] == if results[0].contains("POC") { "201" } else { "409 cast_locked" }
    expect results[2] == if results[0].contains("Nutrients") { "409 cast_locked" } else { "204" }
  })
}

test "a retry of a request that got in before the lock is told that it did" {
  with_server(() => {
    Station { cast, chief, ann, .. } = station(three_labs)
    retrying = ann.with_header("idempotency-key", "k")
    id = ask(retrying, cast, 300).int_at("id")
    lock(chief, cast)
    before = on_deck(ann, cast)
    expect ask(retrying, cast, 300).int_at("id") == id
    expect on_deck(ann, cast) == before
  })
}

test "while one cast is locked, the cruise's others change as usual" {
  with_server(() => {
    Station { cruise, cast, chief, ann } = station(three_labs)
    lock(chief, cast)
    (before, other) = (on_deck(ann, cast), add_cast(chief, cruise, bottles: 2))
    expect ask(ann, other, 300).status() == 201
    expect chief.patch(other, `{"bottles":1}`).json_at("is_locked") == "false"
    expect ann.delete("{other}/requests/4").status() == 204
    expect chief.delete(other).status() == 204
    expect on_deck(ann, cast) == before
  })
}
