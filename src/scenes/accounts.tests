// Logging in and out, and forgotten passwords.
import json
import keys { KeyChecks }
import server/scenarios { anonymous, checkpoint, day, set_peer, wait }
import /src/main { with_server }
import ./helpers {
  add_cruise, address, code_in, codes_for, cruise_with_ann, database_keys, forgot, invite, join,
  log_in, mail_from, password, set_password, skip, status_of, try_login,
}

with scenarios
with Keys, KeyChecks = database_keys()

// ## Sessions

test "the first chief scientist comes from the settings, and needs their password" {
  with_server(() => {
    expect try_login("chief", password("chief")).text_at("email") == address("chief")
    expect try_login("chief", "a wrong guess").status() == 401
    expect try_login("nobody", password("nobody")).status() == 401
  })
}

test "logging out ends the session" {
  with_server(() => {
    chief = log_in("chief")
    expect chief.post("/logout", "").status() == 204
    expect chief.get("/cruises").status() == 401
  })
}

test "a 21st login ends the session that was used longest ago" {
  with_server(() => {
    chief = log_in("chief")
    expect set_password(invite(chief, add_cruise(chief), "ann"), password("ann")).status() == 204
    sessions = List.filled_by(21, _ => {
      wait(2s)
      log_in("ann")
    })

    expect sessions.map(ann => ann.get("/cruises").status()) == [401] + List.filled(20, 200)
  })
}

// ## Passwords

test "a short or well-known password is refused, and doesn't use up the code" {
  with_server(() => {
    chief = log_in("chief")
    code = invite(chief, add_cruise(chief), "ann")
    for weak in ["kx7#qpz", "password"] {
      reply = set_password(code, weak)
      expect reply.status() == 400 and reply.text_at("code") == "bad_password"
    }

    expect set_password(code, "kx7#qpzw").status() == 204
    expect try_login("ann", "kx7#qpzw").status() == 200
  })
}

// ## Reset codes

test "a reset code still works days late, however many were asked for meanwhile" {
  with_server(() => {
    before = log_in("chief")
    first = code_in(mail_from(() => forgot("chief")))
    var latest = first
    for _ in 0..70 {
      skip(61m)
      latest = code_in(mail_from(() => forgot("chief")))
    }

    expect set_password(first, "a new password").status() == 204
    expect try_login("chief", "a new password").status() == 200
    expect try_login("chief", password("chief")).status() == 401
    expect before.get("/cruises").status() == 401
    for used in [first, latest] {
      expect set_password(used, "a thief's password").status() == 403
    }
  })
}

test "a reset code's days begin when the mail link comes back, and then run out" {
  with_server(() => {
    set_peer("smtp", :down)
    forgot("chief")
    wait(1m)  // The first tries fail.
    skip(day * 2)
    late = code_in(mail_from(() => set_peer("smtp", :ok)))
    skip(day * 2)
    expect set_password(late, "a new password").status() == 204

    stale = code_in(mail_from(() => forgot("chief")))
    skip(day * 3 + 1m)
    expect set_password(stale, "another password").status() == 403
  })
}

test "a second reset code is sent within the hour only if the first has been used" {
  with_server(() => {
    chief = log_in("chief")
    _ = join(chief, add_cruise(chief), "ann")
    since = checkpoint()
    for _ in 0..2 {
      forgot("ann")
      wait(1m)
    }

    [first] = codes_for("ann", since) else panic("there should be one mail")
    expect set_password(first, "a new password").status() == 204
    forgot("ann")
    wait(1m)
    [_, second] = codes_for("ann", since) else panic("there should be two mails")
    expect set_password(second, "a newer password").status() == 204
  })
}

test "asking doesn't fill an inbox, mail a stranger, or end an invitation that's on its way" {
  with_server(() => {
    chief = log_in("chief")
    invitation = invite(chief, add_cruise(chief), "ann")
    skip(day * 2)
    _ = mail_from(() => forgot("chief"))

    since = checkpoint()
    for name in ["chief", "nobody", "ann"] { forgot(name) }
    wait(1m)
    expect since.outgoing_calls("MAIL").is_empty()
    expect set_password(invitation, password("ann")).status() == 204
  })
}

test "asking for a reset code leaves an invitation alone, and works once it's been used" {
  with_server(() => {
    (since, cruise) = (checkpoint(), cruise_with_ann())
    expect status_of(cruise, "ann") == "invited" and status_of(cruise, "chief") == "active"
    for days in [4, 6, 19] {
      skip(day * days)
      forgot("ann")
      wait(1m)
    }

    expect set_password(codes_for("ann", since)[0], password("ann")).status() == 204
    expect codes_for("ann", since).size == 1
    expect status_of(cruise, "ann") == "active"
    expect set_password(code_in(mail_from(() => forgot("ann"))), "a new password").status() == 204
  })
}

test "asking for an invitee's code counts toward the hourly limit, as for any address" {
  name = each("ann", "chief", "nobody")
  with_server(() => {
    _ = cruise_with_ann()
    body = json.object().put("email", address(name)).finish()
    statuses = List.filled_by(70, _ => anonymous().post("/password/forgot", body).status())
    expect statuses == List.filled(60, 202) + List.filled(10, 429)
  })
}
