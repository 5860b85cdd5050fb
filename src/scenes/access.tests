// Cruises are kept apart, and each role to its own work, on every route.
import keys { KeyChecks }
import server/access_test { Customer }
import server/scenarios { anonymous, set_peer, wait }
import server/test_db
import server/two_worlds
import /src/main { with_server }
import ./helpers {
  add_cast, add_cruise, add_person, ask, database_keys, id_of, join, log_in, replace_path,
}

with scenarios
with Keys, KeyChecks = database_keys()

// The organizer creates the cruise, and its own chief then takes them off it.
fn set_up_cruise(name: Str) -> Customer {
  organizer = log_in("chief")
  cruise = add_cruise(organizer, name)
  chief = join(organizer, cruise, "{name}.chief", "chief")
  _ = chief.delete("{cruise}/people/{id_of("chief")}")
  scientist = join(chief, cruise, "{name}.scientist")
  crew = join(chief, cruise, "{name}.crew", "crew")
  leaver = join(chief, cruise, "{name}.leaver", "chief")

  cast = add_cast(chief, cruise, name: name)
  for person in [chief, scientist] { _ = ask(person, cast, 300, 10, name) }
  _ = chief.patch(cast, `{"bottles":12}`)

  // An invitation that's refused each time can always be replaced.
  set_peer("smtp", :status(550))
  unreached = add_person(chief, cruise, "{name}.unreached").text_at("id")
  wait(2s)
  expect chief.post("{cruise}/people/{unreached}/invitation", "").status() == 202
  wait(2s)
  set_peer("smtp", :ok)

  Customer {
    people: [chief, scientist, crew],
    refused: [(crew, "POST PUT PATCH DELETE /cruises/:cruise/*")],
    never_changes: [
      ([scientist, crew], "select * from st_seat"),
      ([scientist, crew], "select member_id, kept_until from invitation"),
      (
        [scientist, crew],
        "select id, name, bottom_dm, margin_dm, spacing_dm, bottles, bottle_ml, is_locked, unsafe_bottom_dm from ctd_cast",
      ),
      (
        [scientist],
        "select id, lab, depth_dm, tolerance_dm, volume_ml from depth_request where author_id = {id_of("{name}.chief")}",
      ),
    ],
    leavers: [
      (leaver, chief.new_request("DELETE", "{cruise}/people/{id_of("{name}.leaver")}", "")),
    ],
  }
}

// This finds each route by itself, including any that are added later.
test "each route keeps cruises apart, and each role to its own work" {
  set_time_limit(5m)
  access_test.run(
    with_server,
    set_up_cruise,
    [
      // One address has one account, and any chief may add it to their own cruise.
      :shared_input("POST /cruises/:cruise/people", "email"),
    ],
    read_rows: test_db.rows,
  )
}

test "nothing that another cruise's people are sent depends on what's in a cast" {
  set_time_limit(5m)
  two_worlds.run(with_server, worlds => {
    chief = log_in("chief")
    (ours, theirs) = (add_cruise(chief), add_cruise(chief))
    outsider = join(chief, theirs, "bo", "chief")
    cast = add_cast(chief, ours, bottom_dm: 1000)
    _ = ask(outsider, add_cast(outsider, theirs), 300)
    _ = worlds.secretly_either(
      owner: chief,
      outsiders: [outsider, anonymous()],
      () => ask(chief, cast, 300, 10, "Oxygen"),
      () => ask(chief, cast, 950, 0, "Mud"),
    )

    // Their cast's id, under the outsider's own cruise.
    stolen = cast.replace(ours, theirs)
    worlds.also_get([stolen, "{stolen}/requests", "{stolen}/sheet.csv"])
    _ = ask(outsider, stolen, 300)
    _ = outsider.post(replace_path(theirs, "bo"), "")
  })
}
