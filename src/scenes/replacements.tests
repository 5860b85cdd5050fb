// A chief replaces someone's invitation.
import keys { KeyChecks }
import tasks
import server/db
import server/scenarios { anonymous, becomes_true, checkpoint, day, kill, set_peer, start, wait }
import server/test_db
import /src/main { with_server }
import ./helpers {
  add_cruise, add_person, address, ask_to_replace, codes_for, cruise_with_ann, database_keys,
  each_link, entry_of, expect_bad_code, expect_replaced, forgot, id_of, join, log_in, outcome,
  password, replace_path, set_password, skip, status_of, still_works,
}

with scenarios
with Keys, KeyChecks = database_keys()

// ## Who may, and when

test "a chief replaces an invitation once it has had three days to arrive" {
  with_server(() => {
    (since, cruise) = (checkpoint(), cruise_with_ann())
    skip(71h)
    expect ask_to_replace(cruise, "ann") == "409 on_its_way"
    skip(2h)
    reply = log_in("chief").post(replace_path(cruise, "ann"), "")
    expect reply.status() == 202 and reply.body == ""
    expect ask_to_replace(cruise, "ann") == "409 on_its_way"
    wait(1m)
    expect ask_to_replace(cruise, "ann") == "409 on_its_way"

    [first, second] = codes_for("ann", since) else panic("there should be two mails")
    expect since.places_reached(second) == [:mail(address("ann"))]
    expect_bad_code(first)
    skip(day * 29)
    expect set_password(second, password("ann")).status() == 204
  })
}

test "only a chief of their cruise replaces an invitation, and only if they have no password" {
  with_server(() => {
    (chief, before) = (log_in("chief"), checkpoint())
    (cruise, other) = (cruise_with_ann(), add_cruise(chief))
    (bob, cy) = (join(chief, cruise, "bob"), join(chief, other, "cy", "chief"))
    expect ask_to_replace(cruise, "bob") == "409 has_password"
    skip(day * 4)

    (since, path) = (checkpoint(), replace_path(cruise, "ann"))
    expect outcome(anonymous().post(path, "")) == "401"
    expect outcome(bob.post(path, "")) == "403"
    expect outcome(bob.post("{cruise}/people/nobody/invitation", "")) == "403"
    expect outcome(cy.post(path, "")) == "404"
    expect outcome(cy.post(path.replace(cruise, other), "")) == "404"
    expect outcome(cy.post("{other}/people/{id_of("bob")}/invitation", "")) == "404"
    for name in ["bob", "chief"] { expect ask_to_replace(cruise, name) == "409 has_password" }
    expect chief.delete(path.trim_suffix("/invitation")).status() == 204
    expect outcome(chief.post(path, "")) == "404"

    wait(1m)
    expect since.outgoing_calls("MAIL").is_empty()
    expect set_password(codes_for("ann", before)[0], password("ann")).status() == 204
  })
}

test "an invitation that can't reach the relay is replaced once its tries have run out" {
  with_server(() => {
    set_peer("smtp", :down)
    cruise = cruise_with_ann()
    skip(1h)
    wait(2s)
    expect status_of(cruise, "ann") == "sending"
    expect ask_to_replace(cruise, "ann") == "409 on_its_way"
    skip(day * 5)
    wait(2s)
    expect status_of(cruise, "ann") == "not_mailed"

    set_peer("smtp", :ok)
    since = checkpoint()
    forgot("ann")
    wait(1m)
    expect since.outgoing_calls("MAIL").is_empty()
    expect_replaced(cruise)
  })
}

test "an invitation that the relay refuses for good is replaced at once" {
  with_server(() => {
    set_peer("smtp", :status(550))
    cruise = cruise_with_ann()
    expect status_of(cruise, "ann") == "not_mailed"
    set_peer("smtp", :ok)
    expect_replaced(cruise)
  })
}

test "an invitation that has expired is replaced" {
  with_server(() => {
    (since, cruise) = (checkpoint(), cruise_with_ann())
    skip(day * 31)
    expect status_of(cruise, "ann") == "expired"
    expect_bad_code(codes_for("ann", since)[0])
    expect_replaced(cruise)
  })
}

// ## Races

test "two cruises' chiefs who ask at once to replace an invitation cause one mail" {
  with_server(() => {
    cruises = [cruise_with_ann(), add_cruise(log_in("chief"))]
    chiefs = [log_in("chief"), join(log_in("chief"), cruises[1], "cy", "chief")]
    _ = add_person(chiefs[1], cruises[1], "ann")
    skip(day * 4)

    (since, paths) = (checkpoint(), cruises.map(cruise => replace_path(cruise, "ann")))
    outcomes = simulate(only: [], () => {
      tasks.map_index(2, i => outcome(chiefs[i].post(paths[i], "")))
    })

    expect outcomes.sorted() == ["202", "409 on_its_way"]
    wait(1m)
    [code] = codes_for("ann", since) else panic("there should be one mail")
    expect set_password(code, password("ann")).status() == 204
    for i, chief in chiefs { expect entry_of(chief, cruises[i], "ann").status == "active" }
  })
}

test "an invitation that's used just as it's replaced is either used or replaced" {
  head_start = 10ms * each(0..12)  // The chief's, over a database that takes 10 ms to answer.
  with_server(() => {
    (since, cruise) = (checkpoint(), cruise_with_ann())
    skip(day * 4)
    (chief, path) = (log_in("chief"), replace_path(cruise, "ann"))
    code = codes_for("ann", since)[0]
    set_peer("sql", :slow(10ms))
    outcomes = simulate(only: [], () => tasks.map_index(2, i => {
      if i == 1 { return outcome(chief.post(path, "")) }
      wait(head_start)
      outcome(set_password(code, password("ann")))
    }))

    set_peer("sql", :ok)
    wait(1m)
    after = (status_of(cruise, "ann"), codes_for("ann", since).size)
    if outcomes[0] == "204" {
      expect outcomes[1] == "409 has_password" and after == ("active", 1)
    } else {
      expect outcomes == ["403", "202"] and after == ("invited", 2)
    }
  })
}

// A mail that couldn't leave gets its last try, three days later and with this link. A busy
// database holds that up once it has its code, and `action` gets in first.
fn during_last_try(link: scenarios.PeerResponse, action: concurrent fn()) {
  kill()
  wait(day * 3)
  set_peer("smtp", link)
  set_peer("sql", :slow(50ms))
  _ = tasks.map_index(2, i => {
    if i == 0 { return lock_invitations_for_a_while() }
    wait(300ms)
    start([])
    wait(1s)
    action()
  })

  set_peer("sql", :ok)
}

// A transaction can't sleep, so this takes its time by calling a slow database.
fn lock_invitations_for_a_while() {
  with db.Pool = db.new_pool(), db.Db = test_db.of_scene() {
    db.transaction(tx => {
      tx.execute(db.unchecked("lock table invitation"))
      for _ in 0..100 { _ = tx.one<Int>("select 1") }
    })
  }
}

test "an invitation that's replaced just as its last try begins isn't mailed" {
  with_server(() => {
    set_peer("smtp", :down)
    (since, cruise) = (checkpoint(), cruise_with_ann())
    (chief, path) = (log_in("chief"), replace_path(cruise, "ann"))
    during_last_try(:ok, () => { expect chief.post(path, "").status() == 202 })
    wait(1m)
    expect since.outgoing_calls("MAIL").map(mail => still_works(mail)) == [true]
  })
}

test "no mail leaves with a dead code, however a chief invites again and whatever the link does" {
  (is_added_again, link) = (each(false, true), each_link())
  with_server(() => {
    set_peer("smtp", :down)
    (since, cruise) = (checkpoint(), cruise_with_ann())
    (chief, path) = (log_in("chief"), replace_path(cruise, "ann"))
    during_last_try(link, () => {
      _ = if is_added_again { add_person(chief, cruise, "ann") } else { chief.post(path, "") }
    })

    wait(2m)
    expect since.outgoing_calls("MAIL").all(mail => still_works(mail))
    is_confirmed = link is :ok | :slow(_)
    expect (status_of(cruise, "ann") == "invited") == is_confirmed
  })
}

// ## Retries

test "a replacement that's sent again with its key is done once" {
  with_server(() => {
    (since, cruise) = (checkpoint(), cruise_with_ann())
    skip(day * 4)
    retrying = log_in("chief").with_header("idempotency-key", "k")

    // Without the key, a refused mail could be replaced again.
    set_peer("smtp", :status(550))
    expect retrying.post(replace_path(cruise, "ann"), "").status() == 202
    wait(2s)
    set_peer("smtp", :ok)
    expect retrying.post(replace_path(cruise, "ann"), "").status() == 202
    wait(1m)
    expect status_of(cruise, "ann") == "not_mailed" and codes_for("ann", since).size == 1
  })
}

test "whatever fails while an invitation is replaced, a retry ends in a code that works" {
  set_time_limit(120s)
  with_server(() => {
    (before, cruise) = (checkpoint(), cruise_with_ann())
    skip(day * 4)
    (since, path) = (checkpoint(), replace_path(cruise, "ann"))
    retrying = log_in("chief").with_header("idempotency-key", "k")
    simulate(() => {
      _ = retrying.post(path, "")
      wait(2s)
    })

    expect becomes_true(5m, () => retrying.post(path, "").end is :status(202))
    expect becomes_true(20m, () => not codes_for("ann", since).is_empty())
    expect_bad_code(codes_for("ann", before)[0])
    expect set_password(codes_for("ann", since)[0], password("ann")).status() == 204
  })
}
