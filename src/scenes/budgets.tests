// Which requests are supplied with water, and from how many bottles.
import error
import keys { KeyChecks }
import sql
import tasks
import server/scenarios
import /src/main { with_server }
import ./helpers {
  Station, add_cast, add_cruise, ask, budget_of, database_keys, drawn_lines, each_request,
  four_labs, join, log_in, run_sql, station,
}

with scenarios
with Keys, KeyChecks = database_keys()

// ## Bottle sizes and volumes

test "a cast has its cruise's bottle size, unless the chief gives it another or removes it" {
  with_server(() => {
    chief = log_in("chief")
    (cruise, plain) = (add_cruise(chief, bottle_ml: 10_000), add_cruise(chief, "Plain"))
    expect chief.get(cruise).int_at("bottle_ml") == 10_000
    expect chief.get("/cruises").json_at("items.1.bottle_ml") == "null"
    expect chief.get(add_cast(chief, plain)).json_at("bottle_ml") == "null"

    cast = add_cast(chief, cruise, bottles: 4)
    expect chief.patch(cast, `{"bottles":2}`).int_at("bottle_ml") == 10_000
    expect chief.patch(cast, `{"bottle_ml":100000}`).int_at("bottle_ml") == 100_000
    expect chief.patch(cast, `{"bottle_ml":null}`).json_at("bottle_ml") == "null"
    expect chief.patch(cast, `{"bottles":3}`).json_at("bottle_ml") == "null"

    for (given, shown) in [("1", 1), ("null", 10_000)] {
      body = `{"name":"x","bottom_dm":9,"bottles":1,"bottle_ml":?}`.replace("?", given)
      expect chief.post("{cruise}/casts", body).int_at("bottle_ml") == shown
    }

    expect ask(chief, cast, 100).int_at("volume_ml") == 0
    expect ask(chief, cast, 100, 0, "DNA", ml: 1_000_000).int_at("volume_ml") == 1_000_000
  })
}

test "a bad bottle size or volume is refused, as is a scientist's revision, and nothing changes" {
  with_server(() => {
    chief = log_in("chief")
    cruise = add_cruise(chief, bottle_ml: 10_000)
    (cast, ann) = (add_cast(chief, cruise, bottles: 4), join(chief, cruise, "ann"))
    paths: List<Text> = ["/cruises", "{cruise}/casts", "{cast}/requests"]
    before = paths.map(path => chief.get(path).body)

    for bad in ["0", "100001", "2.5", `"7"`] {
      new_cruise = `{"name":"x","spacing_dm":1,"margin_dm":0,"bottle_ml":?}`
      new_cast = `{"name":"x","bottom_dm":9,"bottles":1,"bottle_ml":?}`
      expect chief.post("/cruises", new_cruise.replace("?", bad)).status() == 400
      expect chief.post("{cruise}/casts", new_cast.replace("?", bad)).status() == 400
      expect chief.patch(cast, `{"bottle_ml":?}`.replace("?", bad)).status() == 400
    }

    for bad in ["-1", "1000001", "2.5", "null"] {
      request = `{"lab":"x","depth_dm":9,"tolerance_dm":0,"volume_ml":?}`
      expect ann.post("{cast}/requests", request.replace("?", bad)).status() == 400
    }

    expect ann.patch(cast, `{"bottle_ml":5000}`).status() == 403
    expect paths.map(path => chief.get(path).body) == before
  })
}

// ## Spare bottles

test "a spare bottle is closed where water runs short, and the budget follows each revision" {
  with_server(() => {
    Station { cast, chief, .. } = station(four_labs)
    expect budget_of(chief, cast) == "[250,5000] [1,2] true true true true"

    _ = chief.patch(cast, `{"bottles":2}`)
    expect budget_of(chief, cast) == "[250,5000] [1,1] true false true true"
    expect each_request(chief, cast, "is_covered") == "true true true true"
    expect each_request(chief, cast, "source_dm") == "5000 5000 5000 250"

    _ = chief.patch(cast, `{"bottle_ml":16999}`)
    expect budget_of(chief, cast) == "[250,5000] [1,1] true false true true"
    _ = chief.patch(cast, `{"bottle_ml":17000}`)
    expect budget_of(chief, cast) == "[250,5000] [1,1] true true true true"
    _ = chief.patch(cast, `{"bottle_ml":null}`)
    expect budget_of(chief, cast) == "[250,5000] [1,1] null null null null"
  })
}

test "spares supply the most requests, with the fewest bottles that can" {
  with_server(() => {
    chief = log_in("chief")
    cast = add_cast(chief, add_cruise(chief, bottle_ml: 10_000), bottles: 3)
    _ = ask(chief, cast, 1000, 0, "Thorium", ml: 25_000)
    _ = ask(chief, cast, 3000, 0, "Salts", ml: 500)
    expect budget_of(chief, cast) == "[1000,3000] [1,1] false true"

    _ = chief.patch(cast, `{"bottles":4}`)
    expect budget_of(chief, cast) == "[1000,3000] [3,1] true true"
    _ = ask(chief, cast, 3000, 0, "DNA", ml: 15_000)
    expect budget_of(chief, cast) == "[1000,3000] [1,2] false true true"
    _ = chief.patch(cast, `{"bottles":5}`)
    expect budget_of(chief, cast) == "[1000,3000] [3,2] true true true"
  })
}

test "a spare that would help either firing goes to the deeper, until it isn't needed there" {
  with_server(() => {
    chief = log_in("chief")
    cast = add_cast(chief, add_cruise(chief, bottle_ml: 10_000), bottles: 3)
    for (lab, depth) in [("A", 1000), ("B", 1000), ("C", 3000), ("D", 3000)] {
      _ = ask(chief, cast, depth, 0, lab, ml: 6000)
    }

    expect budget_of(chief, cast) == "[1000,3000] [1,2] true false true true"
    expect chief.delete("{cast}/requests/3").status() == 204
    expect budget_of(chief, cast) == "[1000,3000] [2,1] true true true"
  })
}

test "a new firing takes back a spare, even for a request that needs no water" {
  with_server(() => {
    chief = log_in("chief")
    cast = add_cast(chief, add_cruise(chief, bottle_ml: 10_000), bottles: 2)
    _ = ask(chief, cast, 1000, 0, "DNA", ml: 15_000)
    expect budget_of(chief, cast) == "[1000] [2] true"

    expect ask(chief, cast, 3000, 0, "Salts").int_at("volume_ml") == 0
    expect budget_of(chief, cast) == "[1000,3000] [1,1] false true"
    expect each_request(chief, cast, "is_covered") == "true true"
    expect drawn_lines(chief.get("{cast}/sheet.csv")) == [
      "Deep | 1 | 300.0 | 3000 | Salts | 2 | Salts: 0 | 10000",
      "Deep | 2 | 100.0 | 1000 |  |  |  | 10000",
    ]
  })
}

// ## Who is supplied

test "of equal volumes the oldest is supplied, as requests come and go" {
  with_server(() => {
    chief = log_in("chief")
    cast = add_cast(chief, add_cruise(chief, bottle_ml: 10_000), bottles: 1)
    marks = ["A", "B", "C", "D"].map(
      lab => ask(chief, cast, 1000, 0, lab, ml: 6000).json_at("is_supplied")
    )

    expect marks == ["true", "false", "false", "false"]
    expect chief.delete("{cast}/requests/1").status() == 204
    expect budget_of(chief, cast) == "[1000] [1] true false false"
  })
}

test "a request draws only from its source, though another firing in its tolerance has water" {
  with_server(() => {
    chief = log_in("chief")
    cast = add_cast(chief, add_cruise(chief, bottle_ml: 10_000), bottles: 2)
    _ = ask(chief, cast, 1000, 0, "A", ml: 4000)
    _ = ask(chief, cast, 2000, 0, "B", ml: 1000)
    _ = ask(chief, cast, 1500, 500, "C", ml: 1000)
    _ = ask(chief, cast, 1400, 600, "D", ml: 8000)
    _ = ask(chief, cast, 11_950, 20, "E", ml: 100)
    expect budget_of(chief, cast) == "[1000,2000] [1,1] true true true false false"
    expect each_request(chief, cast, "source_dm") == "1000 2000 2000 1000 null"
    expect each_request(chief, cast, "is_covered") == "true true true true false"
    expect drawn_lines(chief.get("{cast}/sheet.csv")) == [
      "Deep | 1 | 200.0 | 2000 | B; C | 2; 3 | B: 1000; C: 1000 | 8000",
      "Deep | 2 | 100.0 | 1000 | A | 1 | A: 4000 | 6000",
    ]
  })
}

test "requests that come at once aren't promised the same water" {
  with_server(() => {
    chief = log_in("chief")
    cruise = add_cruise(chief, bottle_ml: 10_000)
    (cast, ann) = (add_cast(chief, cruise, bottles: 2), join(chief, cruise, "ann"))
    marks = tasks.map_index(5, i => {
      ask(if i % 2 == 0 { ann } else { chief }, cast, 1000, 0, "DNA", ml: 6000)
        .json_at("is_supplied")
    })

    expect marks.sorted() == ["false", "false", "true", "true", "true"]
    expect budget_of(chief, cast) == "[1000] [2] true true true false false"
  })
}

test "the database refuses a statement that promises bottles or water that a cast doesn't have" {
  with_server(() => {
    Station { cast, chief, .. } = station(four_labs)
    _ = ask(chief, cast, 11_950, 0, "Mud", ml: 0)

    bad: List<Sql> = [
      "update ctd_cast set bottles = 2",
      "update ctd_cast set bottles_at = '[1, 4]'",
      "update ctd_cast set bottles_at = '[1, 2, 1]'",
      "update ctd_cast set bottles_at = '[1, 2.5]'",
      "update ctd_cast set bottles_at = '[2, 1]'",
      "update ctd_cast set firings_dm = '[250, 5000, 6000]', bottles_at = '[1, 2, 0]'",
      "update ctd_cast set firings_dm = '[250, 5000, 6000]', bottles_at = '[1, 2, null]'",
      "update ctd_cast set firings_dm = '[250, 5001]'",
      "update ctd_cast set bottle_ml = 8499",
      "update ctd_cast set bottle_ml = null",
      "update depth_request set volume_ml = 4001 where lab = 'Oxygen'",
      "update depth_request set source_dm = 250 where lab = 'Oxygen'",
      "update depth_request set source_dm = 5001 where lab = 'Oxygen'",
      "update depth_request set is_supplied = true where lab = 'Mud'",
    ]
    for statement in bad {
      expect run_sql(statement) fails error.Error { status: 500, .. }
    }

    run_sql("update ctd_cast set bottles = 3, bottle_ml = 8500")
    expect budget_of(chief, cast) == "[250,5000] [1,2] true true true true false"
  })
}
