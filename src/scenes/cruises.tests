// Cruises, and who is on them.
import keys { KeyChecks }
import tasks
import server/scenarios { anonymous, checkpoint, day, wait }
import /src/main { with_server }
import ./helpers {
  add_cruise, add_person, code_in, database_keys, forgot, id_of, invite, join, log_in, mail_from,
  password, set_password, skip,
}

with scenarios
with Keys, KeyChecks = database_keys()

test "a cruise is created with its spacing and its margin" {
  with_server(() => {
    chief = log_in("chief")
    cruise = add_cruise(chief)
    expect chief.get(cruise).int_at("margin_dm") == 100
    expect chief.get("/cruises").text_at("items.0.name") == "AT50"
    expect anonymous().get(cruise).status() == 401
    expect chief.get("/cruises/other").status() == 404

    for bad in [
      `{"name":"x","spacing_dm":0,"margin_dm":100}`,
      `{"name":"x","spacing_dm":10,"margin_dm":-1}`,
      `{"name":"x","spacing_dm":10}`,
    ] {
      expect chief.post("/cruises", bad).status() == 400
    }
  })
}

test "a returning visitor keeps their account, and sees only their own cruises" {
  with_server(() => {
    chief = log_in("chief")
    (first, second) = (add_cruise(chief), add_cruise(chief))
    ann = join(chief, first, "ann")
    expect ann.get(second).status() == 404 and ann.get("/cruises").int_at("items.size") == 1

    since = checkpoint()
    expect add_person(chief, second, "ANN").text_at("id") == id_of("ann")
    wait(1m)
    expect since.outgoing_calls("MAIL").is_empty()
    expect ann.get(second).status() == 200

    expect chief.delete("{first}/people/{id_of("ann")}").status() == 204
    expect ann.get(first).status() == 404 and ann.get(second).status() == 200
  })
}

test "only a chief changes a cruise's people, and only an organizer creates a cruise" {
  with_server(() => {
    chief = log_in("chief")
    cruise = add_cruise(chief)
    ann = join(chief, cruise, "ann")
    expect add_person(ann, cruise, "bo").status() == 403
    expect ann.delete("{cruise}/people/{id_of("chief")}").status() == 403
    expect add_person(chief, cruise, "not an address").status() == 400

    expect add_person(chief, cruise, "ann", "chief").status() == 201
    expect join(ann, cruise, "bo").get(cruise).status() == 200
    expect add_person(ann, cruise, "chief", "crew").status() == 201
    expect add_person(chief, cruise, "cy").status() == 403
    expect ann.post("/cruises", `{"name":"x","spacing_dm":1,"margin_dm":1}`).status() == 403
  })
}

test "a cruise keeps a chief, even if two remove each other at once" {
  with_server(() => {
    chief = log_in("chief")
    cruise = add_cruise(chief)
    expect add_person(chief, cruise, "chief", "crew").status() == 409
    expect chief.delete("{cruise}/people/{id_of("chief")}").status() == 409

    chiefs = [chief, join(chief, cruise, "ann", "chief")]
    others = [id_of("ann"), id_of("chief")]
    statuses = tasks.map_index(2, i => chiefs[i].delete("{cruise}/people/{others[i]}").status())
    expect statuses.sorted() == [204, 404]
  })
}

test "someone's role can be changed just as they accept their invitation" {
  with_server(() => {
    chief = log_in("chief")
    cruise = add_cruise(chief)
    code = invite(chief, cruise, "ann")
    statuses = simulate(only: [], () => {
      tasks.map_index(2, i => {
        if i == 0 {
          set_password(code, password("ann")).status()
        } else {
          add_person(chief, cruise, "ann", "crew").status()
        }
      })
    })

    expect statuses == [204, 201]
  })
}

type Account = unknown | invited | invitation_expired | has_password

test "a person gets each place that they're given, whatever happens to their account meanwhile" {
  set_time_limit(120s)
  account = each(Account.all)
  with_server(() => {
    places = [(add_cruise(log_in("chief")), "crew"), (add_cruise(log_in("chief")), "chief")]
    var code = "none yet"
    if account is not :unknown {
      code = invite(log_in("chief"), places[0].0, "ann")
      wait(1s)
    }

    if account is :invitation_expired { skip(day * 31) }
    if account is :has_password {
      _ = set_password(code, password("ann"))
      code = code_in(mail_from(() => forgot("ann")))
    }

    chief = log_in("chief")
    _ = simulate(only: [], () => tasks.map_index(4, i => match i {
      0 => {
        expect set_password(code, "a new password").status()
          == if account is :invited | :has_password { 204 } else { 403 }
      }
      1 => forgot("ann")
      else => {
        expect add_person(chief, places[i - 2].0, "ann", places[i - 2].1).status() == 201
      }
    }))

    listed = places.map(((cruise, _)) => chief.get("{cruise}/people"))
    expect listed.map(people => people.text_at("items.0.role")) == ["crew", "chief"]
    expect listed[0].text_at("items.0.id") == listed[1].text_at("items.0.id")
  })
}
