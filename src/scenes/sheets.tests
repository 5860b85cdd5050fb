// What the firing sheet says. corrections.tests has when it's withheld.
import keys { KeyChecks }
import server/scenarios
import /src/main { with_server }
import ./helpers {
  Station, add_cast, add_cruise, ask, database_keys, drawn_lines, expect_download, four_labs, join,
  lock, log_in, near_the_seabed, run_sql, sheet_lines, station,
}

with scenarios
with Keys, KeyChecks = database_keys()

// ## Its rows

test "the deck crew's sheet has a bottle for each firing, deepest first" {
  with_server(() => {
    chief = log_in("chief")
    cruise = add_cruise(chief)
    cast = add_cast(chief, cruise, bottom_dm: 1000, name: "Station 1")
    crew = join(chief, cruise, "deck", "crew")
    expect sheet_lines(crew.get("{cast}/sheet.csv")) == []

    for (depth, tolerance, lab) in [
      (5, 0, "=1+1"),
      (800, 0, "Oxygen"),
      (790, 20, "DNA, RNA"),
      (800, 5, "Oxygen"),
      (990, 0, "Mud"),
    ] {
      _ = ask(chief, cast, depth, tolerance, lab)
    }

    sheet = crew.get("{cast}/sheet.csv")
    expect sheet.header("content-type") == "text/csv; charset=utf-8"
    expect sheet.header("content-disposition").contains("cast-1-draft.csv")
    expect sheet_lines(sheet) == [
      "Station 1 | 1 | 80.0 | 800 | DNA, RNA; Oxygen | 2; 3; 4",
      "Station 1 | 2 | 0.5 | 5 | '=1+1 | 1",
    ]
    expect crew.get("{cruise}/casts/99/sheet.csv").status() == 404
  })
}

test "with a budget, the sheet has a row for each bottle, and says who draws how much from it" {
  with_server(() => {
    Station { cast, chief, .. } = station(four_labs)
    sheet = "{cast}/sheet.csv"
    expect chief.get(sheet).body
      .starts_with("\u{feff}cast,bottle,depth_m,depth_dm,labs,requests,draws,left_ml,status\r\n")
    expect drawn_lines(chief.get(sheet)) == [
      "Deep | 1 | 500.0 | 5000 | DNA; Oxygen; POC | 1; 3; 2 | Oxygen: 1000; POC: 4000; DNA: 5000 | 0",
      "Deep | 2 | 500.0 | 5000 | DNA | 2 | DNA: 7000 | 3000",
      "Deep | 3 | 25.0 | 250 | Nutrients | 4 | Nutrients: 250 | 9750",
    ]

    _ = chief.patch(cast, `{"bottles":2}`)
    expect drawn_lines(chief.get(sheet)) == [
      "Deep | 1 | 500.0 | 5000 | Oxygen; POC | 1; 3 | Oxygen: 1000; POC: 4000 | 5000",
      "Deep | 2 | 25.0 | 250 | Nutrients | 4 | Nutrients: 250 | 9750",
    ]

    _ = chief.patch(cast, `{"bottle_ml":17000}`)
    expect drawn_lines(chief.get(sheet))[0].ends_with("POC: 4000; DNA: 12000 | 0")

    _ = chief.patch(cast, `{"bottle_ml":null}`)
    expect chief.get(sheet).body
      .starts_with("\u{feff}cast,bottle,depth_m,depth_dm,labs,requests,status\r\n")
    expect sheet_lines(chief.get(sheet))[0]
      == "Deep | 1 | 500.0 | 5000 | DNA; Oxygen; POC | 1; 2; 3"
  })
}

test "nobody is listed on a bottle that they take nothing from, unless they asked for nothing" {
  with_server(() => {
    chief = log_in("chief")
    cast = add_cast(chief, add_cruise(chief, bottle_ml: 10_000), bottles: 24)
    expect drawn_lines(chief.get("{cast}/sheet.csv")) == []

    for (lab, ml) in [("DNA", 20_000), ("DNA", 10_000), ("=1+1", 0), ("DNA", 0)] {
      _ = ask(chief, cast, 1000, 0, lab, ml: ml)
    }

    expect drawn_lines(chief.get("{cast}/sheet.csv")) == [
      "Deep | 1 | 100.0 | 1000 | '=1+1; DNA | 3; 4; 2 | '=1+1: 0; DNA: 0; DNA: 10000 | 0",
      "Deep | 2 | 100.0 | 1000 | DNA | 1 | DNA: 10000 | 0",
      "Deep | 3 | 100.0 | 1000 | DNA | 1 | DNA: 10000 | 0",
    ]
  })
}

// ## Drafts

test "a sheet and its name say that it's a draft, except while its cast is locked" {
  with_server(() => {
    // With these ids, neither can be mistaken for the other or for a bottle's number.
    run_sql("alter sequence ctd_cast_id_seq restart with 7")
    run_sql("alter sequence depth_request_id_seq restart with 3")

    Station { cast, chief, ann, .. } = station(near_the_seabed)
    header = "cast,bottle,depth_m,depth_dm,labs,requests,draws,left_ml"
    row = "Deep,1,1190.0,11900,Salts,3,Salts: 500,9500"
    sheet = "{cast}/sheet.csv"
    expect_download(ann.get(sheet), "cast-7-draft.csv", ["{header},status", "{row},DRAFT"])
    lock(chief, cast)
    expect_download(ann.get(sheet), "cast-7.csv", [header, row])
    _ = chief.patch(cast, `{"is_locked":false}`)
    expect_download(ann.get(sheet), "cast-7-draft.csv", ["{header},status", "{row},DRAFT"])
  })
}

test "a sheet with no budget or no rows is a draft too" {
  with_server(() => {
    chief = log_in("chief")
    cast = add_cast(chief, add_cruise(chief, bottle_ml: 10_000), bottles: 2)
    _ = chief.patch(cast, `{"bottle_ml":null}`)
    (sheet, header) = ("{cast}/sheet.csv", "cast,bottle,depth_m,depth_dm,labs,requests")
    expect_download(chief.get(sheet), "cast-1-draft.csv", ["{header},status"])

    for (lab, depth) in [("Oxygen", 5000), ("Salts", 11_950)] {
      _ = ask(chief, cast, depth, 0, lab)
    }

    row = "Deep,1,500.0,5000,Oxygen,1"
    expect_download(chief.get(sheet), "cast-1-draft.csv", ["{header},status", "{row},DRAFT"])
    lock(chief, cast)
    expect_download(chief.get(sheet), "cast-1.csv", [header, row])
  })
}
