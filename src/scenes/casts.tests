// Casts, their requests and their plans.
import error
import json
import keys { KeyChecks }
import sql
import tasks
import server/db
import server/scenarios { becomes_true }
import server/test_db
import /src/main { with_server }
import ./helpers {
  add_cast, add_cruise, add_person, ask, database_keys, each_request, id_of, join, log_in, outcome,
  plan_of, skip,
}

with scenarios
with Keys, KeyChecks = database_keys()

// ## Casts

test "a cast has its cruise's spacing and margin, unless the chief gives it others" {
  with_server(() => {
    chief = log_in("chief")
    cruise = add_cruise(chief, spacing_dm: 10)
    cast = add_cast(chief, cruise, bottom_dm: 1000)
    expect chief.get(cast).int_at("margin_dm") == 100 and chief.get(cast).int_at("spacing_dm") == 10

    own = chief.post(
      "{cruise}/casts",
      `{"name":"Rough","bottom_dm":900,"bottles":12,"margin_dm":0,"spacing_dm":25}`,
    )
    expect own.int_at("margin_dm") == 0 and own.int_at("spacing_dm") == 25

    revised = chief.patch(cast, `{"margin_dm":200}`)
    expect revised.int_at("margin_dm") == 200 and revised.int_at("bottom_dm") == 1000

    expect chief.delete(cast).status() == 204
    expect chief.get("{cruise}/casts").int_at("items.size") == 1
    for reply in [chief.get(cast), chief.patch(cast, `{}`), chief.delete(cast)] {
      expect reply.status() == 404
    }
  })
}

test "a cast's numbers are whole and in range, and its firings can't be set" {
  with_server(() => {
    chief = log_in("chief")
    cast = add_cast(chief, add_cruise(chief))
    for bad in [
      `{"bottles":0}`,
      `{"bottles":65}`,
      `{"bottom_dm":120001}`,
      `{"bottom_dm":99.5}`,
      `{"margin_dm":-1}`,
      `{"margin_dm":null}`,
      `{"spacing_dm":0}`,
      `{"name":""}`,
      `{"name":"a\u0000b"}`,
      `{"firings_dm":[999]}`,
    ] {
      expect chief.patch(cast, bad).status() == 400
    }
  })
}

test "the name of a cruise, a cast or a lab has 1 to 100 characters, however many bytes those take" {
  with_server(() => {
    chief = log_in("chief")
    cruise = add_cruise(chief)
    cast = add_cast(chief, cruise)
    for (size, status) in [(0, 400), (100, 201), (101, 400)] {
      name = "é".repeat(size)
      new_cruise = `{"name":"?","spacing_dm":20,"margin_dm":100}`.replace("?", name)
      new_cast = `{"name":"?","bottom_dm":1000,"bottles":2}`.replace("?", name)
      expect chief.post("/cruises", new_cruise).status() == status
      expect chief.post("{cruise}/casts", new_cast).status() == status
      expect ask(chief, cast, 300, lab: name).status() == status
    }
  })
}

test "only a chief changes a cast" {
  with_server(() => {
    chief = log_in("chief")
    cruise = add_cruise(chief)
    cast = add_cast(chief, cruise)
    for role in ["scientist", "crew"] {
      person = join(chief, cruise, role, role)
      expect person.get(cast).status() == 200
      expect person.patch(cast, `{"margin_dm":0}`).status() == 403
      expect person.delete(cast).status() == 403
      expect person.post("{cruise}/casts", `{"name":"x","bottom_dm":9,"bottles":1}`).status() == 403
    }
  })
}

data ListedCast { id: Int }
data CastPage is json.Json { items: List<ListedCast>, next: Text? }

test "a cruise's casts are listed 100 at a time, oldest first" {
  with_server(() => {
    chief = log_in("chief")
    cruise = add_cruise(chief)
    casts = List.filled_by(101, _ => add_cast(chief, cruise))

    first = json.decode<CastPage>(chief.get("{cruise}/casts").body)
    next = first.next else panic("there should be a second page")
    second = json.decode<CastPage>(chief.get("{cruise}/casts?after={next}").body)
    expect first.items.map(cast => "{cruise}/casts/{cast.id}") == casts[..100]
    expect second.items.map(cast => "{cruise}/casts/{cast.id}") == casts[100..]
    expect second.next is none
  })
}

// ## Requests and the plan

test "the plan and the marks follow every change" {
  with_server(() => {
    chief = log_in("chief")
    cruise = add_cruise(chief, spacing_dm: 10)
    (cast, other) = (add_cast(chief, cruise, bottles: 2, bottom_dm: 1000), add_cast(chief, cruise))
    ann = join(chief, cruise, "ann")
    expect ask(ann, cast, 950, 20).json_at("is_covered") == "false"
    expect ask(ann, cast, 800).json_at("is_covered") == "true"
    _ = ask(ann, cast, 100, 10)
    shared = ask(chief, cast, 810, 10).int_at("id")
    expect plan_of(ann, cast) == ([100, 800], [false, true, true, true])

    _ = chief.patch(cast, `{"bottles":1}`)
    expect plan_of(ann, cast) == ([800], [false, true, false, true])
    _ = chief.patch(cast, `{"bottles":3,"bottom_dm":1040}`)
    expect plan_of(ann, cast) == ([100, 800, 940], [true, true, true, true])
    _ = chief.patch(cast, `{"bottom_dm":899}`)
    expect plan_of(ann, cast) == ([100], [false, false, true, false])
    _ = chief.patch(cast, `{"margin_dm":0,"spacing_dm":715}`)
    expect plan_of(ann, cast) == ([800], [false, true, false, true])
    expect chief.delete("{cast}/requests/{shared}").status() == 204
    expect plan_of(ann, cast) == ([100], [false, false, true])
    expect plan_of(ann, other) == ([], [])

    expect chief.delete(cast).status() == 204
    expect ask(ann, cast, 100).status() == 404 and ann.get("{cast}/requests").status() == 404
  })
}

test "a request is withdrawn by its author or a chief, and outlasts its author's place" {
  with_server(() => {
    chief = log_in("chief")
    cruise = add_cruise(chief)
    (cast, other) = (add_cast(chief, cruise), add_cast(chief, cruise))
    (ann, bo) = (join(chief, cruise, "ann"), join(chief, cruise, "bo"))
    (first, second) = (ask(ann, cast, 100).int_at("id"), ask(ann, cast, 200).int_at("id"))
    expect ask(join(chief, cruise, "deck", "crew"), cast, 300).status() == 403
    expect ask(ann, cast, -1).status() == 400 and ask(ann, cast, 1, -1).status() == 400

    expect bo.delete("{cast}/requests/{first}").status() == 403
    expect ann.delete("{other}/requests/{first}").status() == 404
    expect ann.delete("{cast}/requests/{first}").status() == 204

    _ = add_person(chief, cruise, "ann", "crew")
    expect ann.delete("{cast}/requests/{second}").status() == 403
    _ = chief.delete("{cruise}/people/{id_of("ann")}")
    expect plan_of(bo, cast) == ([200], [true])
    expect chief.delete("{cast}/requests/{second}").status() == 204
    expect plan_of(bo, cast) == ([], [])
  })
}

test "changes that come at once all reach the plan" {
  with_server(() => {
    chief = log_in("chief")
    cruise = add_cruise(chief)
    (cast, ann) = (add_cast(chief, cruise), join(chief, cruise, "ann"))
    statuses = tasks.map_index(5, i => {
      if i == 2 {
        chief.patch(cast, `{"bottom_dm":500}`).status()
      } else {
        ask(ann, cast, 100 + 100 * i).status()
      }
    })

    expect statuses == [201, 201, 200, 201, 201]
    (firings, marks) = plan_of(ann, cast)
    expect firings == [100, 200, 400] and marks.sorted() == [false, true, true, true]
  })
}

test "the database refuses a statement that breaks a cast's limits or its marks" {
  with_server(() => {
    chief = log_in("chief")
    cast = add_cast(chief, add_cruise(chief, spacing_dm: 10), bottles: 4, bottom_dm: 1000)
    for depth in [100, 110, 900, 901] { _ = ask(chief, cast, depth) }

    with db.Pool = db.new_pool(), db.Db = test_db.of_scene() {
      bad: List<Sql> = [
        "update ctd_cast set bottom_dm = 999",
        "update ctd_cast set margin_dm = 101",
        "update ctd_cast set firings_dm = '[-1, 100, 110, 900]', bottles_at = '[1, 1, 1, 1]'",
        "update ctd_cast set firings_dm = '[null, 100, 110, 900]', bottles_at = '[1, 1, 1, 1]'",
        "update ctd_cast set firings_dm = '[0.5, 100, 110, 900]', bottles_at = '[1, 1, 1, 1]'",
        "update ctd_cast set firings_dm = '[100, 110, 900, 105]', bottles_at = '[1, 1, 1, 1]'",
        "update ctd_cast set spacing_dm = 11",
        "update ctd_cast set bottles = 2",
        "update ctd_cast set firings_dm = '[100, 110]', bottles_at = '[1, 1]'",
        "update depth_request set is_covered = true",
        "update depth_request set tolerance_dm = 1",
      ]
      for statement in bad {
        expect db.execute(db.unchecked(statement)) fails error.Error { status: 500, .. }
      }

      expect db.execute(db.unchecked("update ctd_cast set bottles = 3")) == 1
    }

    expect chief.get(cast).int_at("bottles") == 3
    expect plan_of(chief, cast) == ([100, 110, 900], [true, true, true, false])
  })
}

// ## Retries

test "a retry adds one request, and the plan has it, whatever fails" {
  set_time_limit(120s)
  with_server(() => {
    chief = log_in("chief")
    cast = add_cast(chief, add_cruise(chief))
    retrying = chief.with_header("idempotency-key", "k")
    _ = simulate(() => ask(retrying, cast, 300))
    expect becomes_true(5m, () => ask(retrying, cast, 300).end is :status(201))
    expect plan_of(chief, cast) == ([300], [true])
  })
}

test "a key that's been used gives its request's first reply, and refuses any other request" {
  with_server(() => {
    chief = log_in("chief")
    cast = add_cast(chief, add_cruise(chief))
    retrying = chief.with_header("idempotency-key", "k1")
    first = ask(retrying, cast, 300)
    expect first.status() == 201
    expect outcome(ask(retrying, cast, 400)) == "409 key_reused"

    again = ask(retrying, cast, 300)
    expect again.status() == 201 and again.body == first.body
    expect each_request(chief, cast, "depth_dm") == "300"
  })
}

test "a key is remembered for a day" {
  with_server(() => {
    chief = log_in("chief")
    cast = add_cast(chief, add_cruise(chief))
    retrying = chief.with_header("idempotency-key", "k1")
    for (time, depths) in [(0s, "300"), (23h, "300"), (2h, "300 300")] {
      skip(time)
      expect ask(retrying, cast, 300).status() == 201
      expect each_request(chief, cast, "depth_dm") == depths
    }
  })
}
