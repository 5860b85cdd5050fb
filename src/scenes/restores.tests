// What restoring a backup does to invitations.
import keys { KeyChecks }
import server/scenarios { checkpoint, day, set_peer, wait }
import /src/main { with_server }
import ./helpers {
  add_cruise, add_person, ask_to_replace, codes_for, crash_after_confirmation, cruise_with_ann,
  database_keys, expect_bad_code, join, log_in, password, restore, set_password, skip, status_of,
  still_works,
}

with scenarios
with Keys, KeyChecks = database_keys()

// Ann was invited a minute ago and Cy 4 days ago, Bob has a password, and Di's mail is queued.
// Returns the cruise's path.
fn cruise_to_back_up() -> Text {
  cruise = add_cruise(log_in("chief"))
  _ = join(log_in("chief"), cruise, "bob")
  _ = add_person(log_in("chief"), cruise, "cy")
  wait(2s)
  skip(day * 4)
  _ = add_person(log_in("chief"), cruise, "ann")
  wait(2s)
  set_peer("smtp", :down)
  _ = add_person(log_in("chief"), cruise, "di")
  wait(1m)
  cruise
}

test "a marked restore ends invitations, and a chief can send new ones at once" {
  with_server(() => {
    (before, cruise) = (checkpoint(), cruise_to_back_up())
    since = checkpoint()
    restore()
    for name in ["ann", "cy"] {
      expect_bad_code(codes_for(name, before)[0])
      expect status_of(cruise, name) == "expired"
    }

    expect status_of(cruise, "bob") == "active"
    expect add_person(log_in("chief"), cruise, "ann").status() == 201
    expect ask_to_replace(cruise, "cy") == "202"
    wait(5m)
    for name in ["ann", "cy", "di"] { expect status_of(cruise, name) == "invited" }

    skip(1m)
    expect ask_to_replace(cruise, "ann") == "409 on_its_way"
    for name in ["ann", "cy", "di"] {
      expect status_of(cruise, name) == "invited"
      [code] = codes_for(name, since) else panic("there should be one mail")
      expect set_password(code, password(name)).status() == 204
    }
  })
}

test "a restore that isn't marked ends no invitation" {
  with_server(() => {
    (since, cruise) = (checkpoint(), cruise_to_back_up())
    restore(is_marked: false)
    expect status_of(cruise, "ann") == "invited"
    expect add_person(log_in("chief"), cruise, "ann").status() == 201
    wait(1m)
    [code] = codes_for("ann", since) else panic("there should be one mail")
    expect set_password(code, password("ann")).status() == 204
  })
}

// What had become of Ann's mail when the backup was taken.
type Fate =
  | confirmed
  | confirmed_but_queued
  | queued
  | unconfirmed
  | unconfirmed_and_ended
  | refused

fn cruise_where(fate: Fate) -> Text {
  if fate is :confirmed_but_queued { return crash_after_confirmation() }
  set_peer("smtp", match fate {
    :queued => :down
    :unconfirmed | :unconfirmed_and_ended => :drop
    :refused => :status(550)
    else => :ok
  })

  cruise = cruise_with_ann()
  if fate is :unconfirmed_and_ended {
    set_peer("smtp", :status(550))
    wait(1m)
  }

  cruise
}

test "after any restore, `invited` means that a code works, and a chief can get someone one" {
  set_time_limit(120s)
  (fate, is_marked, is_added_again) = (each(Fate.all), each(false, true), each(false, true))
  link = each<scenarios.PeerResponse>(:ok, :down, :status(550))
  with_server(() => {
    (since, cruise) = (checkpoint(), cruise_where(fate))
    restore(is_marked, link)
    for time in [0s, 1m] {
      wait(time)
      if status_of(cruise, "ann") == "invited" {
        expect since.outgoing_calls("MAIL").any(mail => still_works(mail))
      }
    }

    set_peer("smtp", :ok, optional: true)
    if is_added_again {
      _ = add_person(log_in("chief"), cruise, "ann")
    } else {
      _ = ask_to_replace(cruise, "ann")
    }

    wait(3m)
    expect since.outgoing_calls("MAIL").any(mail => still_works(mail))
  })
}
