// An invitation's life, and what adding its person again does to it. The other steps are in
// replacements.tests and restores.tests.
import keys { KeyChecks }
import tasks
import server/scenarios {
  TestClient, anonymous, becomes_true, checkpoint, day, kill, last_as_reply, set_peer, start, wait,
}
import /src/main { with_server }
import ./helpers {
  add_cruise, add_person, address, ask_to_replace, code_in, codes_for, crash_after_confirmation,
  cruise_with_ann, database_keys, each_link, entry_of, expect_bad_code, forgot, invite, join,
  log_in, mail_from, password, replace_path, restore, set_password, skip, status_of, still_works,
  try_login,
}

with scenarios
with Keys, KeyChecks = database_keys()

// ## Sending and using one

test "an invitation goes only to its address, and works once, even weeks later" {
  with_server(() => {
    chief = log_in("chief")
    (cruise, since) = (add_cruise(chief), checkpoint())
    code = invite(chief, cruise, "ann")
    expect since.places_reached(code) == [:mail(address("ann"))]

    skip(day * 29)
    expect set_password("a guess", password("ann")).status() == 403
    expect set_password(code, password("ann")).status() == 204
    expect set_password(code, "a thief's password").status() == 403
    expect log_in("ann").get("{cruise}/people").int_at("items.size") == 2
  })
}

test "an address is refused unless its invitation can be mailed" {
  with_server(() => {
    chief = log_in("chief")
    (cruise, since) = (add_cruise(chief), checkpoint())
    for (email, status) in [
      ("ann@-lab.org", 400),
      ("ann@lab-.org", 400),
      ("ann@{"x".repeat(64)}.org", 400),
      ("ann@my-lab.org", 201),
      ("o'brien+sea@lab.org", 201),
      ("ann@müller.de", 201),
    ] {
      expect add_person(chief, cruise, email, "crew").status() == status
    }

    wait(1m)
    expect since.outgoing_calls("MAIL").size == 3
    expect chief.get("{cruise}/people").int_at("items.size") == 4
  })
}

test "a newcomer who is added to several cruises at once gets one invitation" {
  with_server(() => {
    chief = log_in("chief")
    (cruises, since) = (List.filled_by(3, _ => add_cruise(chief)), checkpoint())
    code = code_in(mail_from(() => {
      statuses = simulate(only: [], () => {
        tasks.map_index(3, i => add_person(chief, cruises[i], "ann").status())
      })

      expect statuses == [201, 201, 201]
    }))

    wait(1m)
    expect since.outgoing_calls("MAIL").size == 1
    expect set_password(code, password("ann")).status() == 204
    expect log_in("ann").get("/cruises").int_at("items.size") == 3
  })
}

test "a code that's used several times at once sets one password" {
  with_server(() => {
    chief = log_in("chief")
    code = invite(chief, add_cruise(chief), "ann")
    statuses = simulate(only: [], () => {
      tasks.map_index(3, i => set_password(code, "password number {i}").status())
    })

    expect statuses.sorted() == [204, 403, 403]
    for i, status in statuses {
      expect try_login("ann", "password number {i}").status()
        == if status == 204 { 200 } else { 401 }
    }
  })
}

// ## Its status

test "every role sees who has a password, on each of their cruises" {
  with_server(() => {
    (since, chief) = (checkpoint(), log_in("chief"))
    cruises = [cruise_with_ann(), add_cruise(chief)]
    expect not add_person(chief, cruises[1], "ann", "crew").contains("invited")
    viewers = [join(chief, cruises[0], "bo", "crew"), join(chief, cruises[1], "cy")]
    code = codes_for("ann", since)[0]

    expect set_password(code, "short").status() == 400
    for i, viewer in viewers {
      expect entry_of(viewer, cruises[i], "ann").status == "invited"
      expect entry_of(viewer, cruises[i], "chief").status == "active"
    }

    expect set_password(code, password("ann")).status() == 204
    for i, viewer in viewers {
      expect entry_of(viewer, cruises[i], "ann").status == "active"
    }
  })
}

test "an invitation's status follows its mail, from the first try until it expires" {
  (link, statuses) = each<(scenarios.PeerResponse, [Str; 4])>(
    (:ok, ["invited", "invited", "invited", "expired"]),
    (:down, ["sending", "sending", "not_mailed", "not_mailed"]),
    (:status(550), ["not_mailed", "not_mailed", "not_mailed", "not_mailed"]),
    // The last try, at 73 hours, may have left too.
    (:drop, ["sending", "sending", "sending", "not_mailed"]),
  )
  with_server(() => {
    set_peer("smtp", link)
    cruise = cruise_with_ann()
    for i, time in [1m, 71h, 2h, day * 27] {
      skip(time)
      wait(2s)
      expect status_of(cruise, "ann") == statuses[i]
    }
  })
}

test "an invitation that's confirmed late is listed as expired when its code stops working" {
  with_server(() => {
    since = checkpoint()
    set_peer("smtp", :slow(5m))
    cruise = cruise_with_ann()
    expect status_of(cruise, "ann") == "sending"
    wait(6m)

    skip(day * 30 - 7m)
    mail = since.outgoing_calls("MAIL")[0]
    expect status_of(cruise, "ann") == "invited" and still_works(mail)
    skip(2m)
    expect status_of(cruise, "ann") == "expired" and not still_works(mail)
  })
}

test "the list says active exactly if a password was set, whatever fails meanwhile" {
  set_time_limit(120s)
  with_server(() => {
    (since, cruise) = (checkpoint(), cruise_with_ann())
    _ = simulate(() => set_password(codes_for("ann", since)[0], password("ann")))
    wait(2m)
    has_password = try_login("ann", password("ann")).status() == 200
    expect status_of(cruise, "ann") == if has_password { "active" } else { "invited" }
  })
}

// ## Adding the person again

test "an invitation that has expired is sent again by adding the person again" {
  with_server(() => {
    cruise = add_cruise(log_in("chief"))
    code = invite(log_in("chief"), cruise, "ann")
    skip(day * 31)
    expect set_password(code, password("ann")).status() == 403
    expect join(log_in("chief"), cruise, "ann").get(cruise).status() == 200
  })
}

test "an invitation that couldn't be mailed is sent by adding the person again" {
  // The link is down for as long as mail is tried, or the relay refuses it outright.
  (relay, time) = each<(scenarios.PeerResponse, Duration)>((:down, day * 3), (:status(550), 1m))
  with_server(() => {
    cruise = add_cruise(log_in("chief"))
    set_peer("smtp", relay)
    _ = add_person(log_in("chief"), cruise, "ann")
    wait(1m)
    skip(time)
    wait(1m)
    set_peer("smtp", :ok)

    code = invite(log_in("chief"), cruise, "ann")
    _ = add_person(log_in("chief"), cruise, "ann", "crew")
    expect set_password(code, password("ann")).status() == 204
  })
}

type Again = same_role | new_role | other_cruise | after_removal

test "adding someone again leaves their invitation working, and sends no other" {
  (again, delay) = (each(Again.all), each(1m, day * 29))
  with_server(() => {
    first = add_cruise(log_in("chief"))
    code = invite(log_in("chief"), first, "ann")
    skip(delay)

    (chief, since) = (log_in("chief"), checkpoint())
    cruise = if again is :other_cruise { add_cruise(chief) } else { first }
    role = if again is :new_role { "crew" } else { "scientist" }
    if again is :after_removal {
      ann = chief.get("{cruise}/people").text_at("items.0.id")
      expect chief.delete("{cruise}/people/{ann}").status() == 204
    }

    expect add_person(chief, cruise, "ANN", role).status() == 201
    wait(1m)
    expect set_password(code, password("ann")).status() == 204
    expect since.outgoing_calls("MAIL").is_empty()
    expect log_in("ann").get("{cruise}/people").text_at("items.0.role") == role
  })
}

test "an invitation that's being handed to a slow relay outlasts a change of role" {
  with_server(() => {
    chief = log_in("chief")
    cruise = add_cruise(chief)
    set_peer("smtp", :slow(2m))
    (since, code) = (checkpoint(), invite(chief, cruise, "ann"))
    expect add_person(chief, cruise, "ann", "crew").status() == 201
    wait(5m)
    expect set_password(code, password("ann")).status() == 204
    expect since.outgoing_calls("MAIL").size == 1
  })
}

test "an invitation is left alone for its whole life, if it was mailed late or replaced" {
  was_replaced = each(false, true)
  with_server(() => {
    cruise = add_cruise(log_in("chief"))
    if not was_replaced { set_peer("smtp", :down) }
    _ = add_person(log_in("chief"), cruise, "ann")
    wait(1m)
    skip(day * if was_replaced { 4 } else { 2 })
    code = code_in(mail_from(() => {
      if was_replaced { _ = ask_to_replace(cruise, "ann") } else { set_peer("smtp", :ok) }
    }))

    wait(1m)

    skip(day * 29)
    expect add_person(log_in("chief"), cruise, "ann", "crew").status() == 201
    expect set_password(code, password("ann")).status() == 204
  })
}

test "an invitation that the relay took but never confirmed outlasts a change of role" {
  with_server(() => {
    chief = log_in("chief")
    cruise = add_cruise(chief)
    set_peer("smtp", :drop)
    code = invite(chief, cruise, "ann")
    set_peer("smtp", :status(550))
    wait(1m)

    expect add_person(chief, cruise, "ann", "crew").status() == 201
    expect set_password(code, password("ann")).status() == 204
  })
}

test "an invitation that leaves at its last try isn't ended while the relay has it" {
  is_asked_for = each(false, true)
  with_server(() => {
    chief = log_in("chief")
    cruise = add_cruise(chief)
    set_peer("smtp", :down)
    _ = add_person(chief, cruise, "ann")
    wait(1m)
    kill()
    wait(day * 3)
    set_peer("smtp", :slow(1m))
    code = code_in(mail_from(() => start([])))

    if is_asked_for {
      forgot("ann")
      expect ask_to_replace(cruise, "ann") == "409 on_its_way"
    } else {
      _ = add_person(chief, cruise, "ann", "crew")
    }

    wait(10s)
    expect set_password(code, password("ann")).status() == 204
  })
}

// ## Crashes

fn invite_and_change_role(replay: Str = "") {
  with_server(() => {
    chief = log_in("chief")
    (cruise, since) = (add_cruise(chief), checkpoint())
    simulate(replay: replay, () => {
      _ = add_person(chief, cruise, "ann")
      wait(2s)
    })

    expect becomes_true(5m, () => add_person(chief, cruise, "ann").end is :status(201))
    expect becomes_true(20m, () => not since.outgoing_calls("MAIL").is_empty())
    expect becomes_true(5m, () => add_person(chief, cruise, "ann", "crew").end is :status(201))
    code = code_in(last_as_reply(since.outgoing_calls("MAIL")[..1]).body)
    expect set_password(code, password("ann")).status() == 204
  })
}

test "whatever fails while someone is invited, their first code outlasts a change of role" {
  set_time_limit(120s)
  invite_and_change_role()
}

test "the server comes back from a power cut, though it loses the database as it starts" {
  invite_and_change_role(
    "random_fault(step, 1), random_fault(step, 15), random_fault(step, 17), order(3651411648), dice(375982)"
  )
}

test "a confirmed invitation outlasts a crash, though a second try at its mail is refused" {
  with_server(() => {
    (since, cruise) = (checkpoint(), crash_after_confirmation())
    set_peer("smtp", :status(550))
    start([])
    wait(1m)

    skip(day * 4)
    expect add_person(log_in("chief"), cruise, "ann", "crew").status() == 201
    expect set_password(codes_for("ann", since)[0], password("ann")).status() == 204
  })
}

test "once it's confirmed, an invitation keeps its 30 days, whatever becomes of later tries" {
  link = each_link()
  with_server(() => {
    (since, cruise) = (checkpoint(), crash_after_confirmation())
    set_peer("smtp", link)
    start([])
    wait(2m)

    for days in [4, 25] {
      skip(day * days)
      wait(3s)
      expect status_of(cruise, "ann") == "invited"
      _ = add_person(log_in("chief"), cruise, "ann")
      expect since.outgoing_calls("MAIL").all(mail => still_works(mail))
    }
  })
}

// ## Its whole life

test "whatever the link does and whoever calls, each invitation gets three days to arrive" {
  set_time_limit(120s)
  (first_link, pause, next_link) = (each_link(), each(1m, day * 3, day * 30 - 1m), each_link())
  with_server(() => {
    (cruise, since) = (add_cruise(log_in("chief")), checkpoint())
    set_peer("smtp", first_link)
    for name in ["ann", "bo"] { _ = add_person(log_in("chief"), cruise, name) }
    replace_bo = replace_path(cruise, "bo")
    wait(3s)

    for (time_off, link) in [(pause, next_link), (71h, scenarios.PeerResponse.down)] {
      kill()
      wait(time_off)
      set_peer("smtp", link, optional: true)  // There may be nothing left to mail.
      start([])
      wait(3s)
      chief = log_in("chief")
      _ = add_person(chief, cruise, "ann")
      forgot("bo")
      _ = chief.post(replace_bo, "")
      wait(3s)
      for mail in since.outgoing_calls("MAIL") {
        if checkpoint().since - mail.at < 72h.ms() { expect still_works(mail) }
      }
    }

    // Waiting for those doesn't keep a chief from getting each of them a code in the end.
    set_peer("smtp", :ok, optional: true)
    skip(day * 3 + 1m)
    for name in ["ann", "bo"] {
      _ = add_person(log_in("chief"), cruise, name)
      wait(3s)
      expect since.outgoing_calls("MAIL {address(name)}").any(mail => still_works(mail))
    }
  })
}

type Caller = stranger | scientist | other_chief | chief
type Pause = minute | under_three_days | four_days | under_thirty_days

type Event =
  | asks_for_code(is_respelled: Bool)
  | guesses
  | adds_her(Caller)
  | replaces(Caller)
  | restores(is_marked: Bool)

fn client_of(caller: Caller) -> TestClient {
  if caller is :stranger { anonymous() } else { log_in(caller.name) }
}

// The other chief's cruise is one that Ann was taken off.
test "an invitation works for 30 days, unless her chief replaces it or a marked restore ends it" (
  events: [(Pause, Event); 6],
) {
  set_time_limit(120s)
  with_server(() => {
    (since, chief) = (checkpoint(), log_in("chief"))
    (cruise, other) = (cruise_with_ann(), add_cruise(chief))
    _ = join(chief, cruise, "scientist")
    _ = join(chief, other, "other_chief", "chief")
    ann = add_person(chief, other, "ann").text_at("id")
    expect chief.delete("{other}/people/{ann}").status() == 204

    var mail_count = 1, ended_count = 0  // A restore has ended that many of the mails.
    for (pause, event) in events {
      skip([1m, 71h, day * 4, day * 29][Int(pause)])
      age = checkpoint().since - since.outgoing_calls("MAIL {address("ann")}")[mail_count - 1].at
      is_ended = ended_count == mail_count
      match event {
        :asks_for_code(is_respelled) => forgot(if is_respelled { " ANN" } else { "ann" })
        :guesses => {
          expect_bad_code("a guess")
          expect try_login("ann", "a wrong guess").status() != 200
        }
        :adds_her(caller) => {
          _ = add_person(client_of(caller), cruise, "ann", "crew")
          if caller is :chief and (is_ended or age >= (day * 30).ms()) { mail_count += 1 }
        }
        :replaces(caller) => {
          for path in [cruise, other] {
            _ = client_of(caller).post("{path}/people/{ann}/invitation", "")
          }

          if caller is :chief and (is_ended or age >= 72h.ms()) { mail_count += 1 }
        }
        :restores(is_marked) => {
          restore(is_marked)
          if is_marked { ended_count = mail_count }
        }
      }

      wait(2s)
      mails = since.outgoing_calls("MAIL {address("ann")}")
      expect mails.size == mail_count
      is_fresh =
        ended_count < mail_count and checkpoint().since - mails[mail_count - 1].at < (day * 30).ms()
      for i, mail in mails {
        expect still_works(mail) == (is_fresh and i == mail_count - 1)
      }

      expect status_of(cruise, "ann") == if is_fresh { "invited" } else { "expired" }
    }
  })
}
