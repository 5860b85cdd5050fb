// What each mail says, and who gets it.
import json
import keys { KeyChecks }
import server/scenarios { checkpoint, start }
import /src/main { with_server }
import ./helpers {
  Listed, add_cruise, add_person, address, code_in, database_keys, forgot, invite, log_in,
  mail_from, password, set_password, try_login,
}

with scenarios
with Keys, KeyChecks = database_keys()

test "a reset code goes only to its address, and each mail says how long its code lasts" {
  with_server(() => {
    (chief, since) = (log_in("chief"), checkpoint())
    code = code_in(mail_from(() => forgot("CHIEF")))
    expect since.places_reached(code) == [:mail(address("chief"))]

    _ = invite(chief, add_cruise(chief), "ann")
    [reset, invitation] = since.outgoing_calls("MAIL") else panic("there should be two mails")
    expect reset.contains("new password") and reset.contains("within 3 days")
    expect invitation.contains("added to a cruise") and invitation.contains("within 30 days")
  })
}

test "an invitation and a reset mail read as they should, from first line to last" {
  with_server(() => {
    chief = log_in("chief")
    invitation = mail_from(() => { _ = add_person(chief, add_cruise(chief), "ann") })
    expect invitation.lines() == [
      "You've been added to a cruise in the CTD Bottle Trip Planner.",
      "",
      "To choose a password, send it with this code to POST /password.",
      "The code works once, within 30 days.",
      "",
      "Log in as: ann@example.org",
      "Code: {code_in(invitation)}",
    ]

    start(["PUBLIC_URL=https://ctd.example.org"])
    reset = mail_from(() => forgot("chief"))
    expect reset.lines() == [
      "If you didn't ask for a new password, ignore this mail.",
      "",
      "To choose a password, send it with this code to POST /password.",
      "The code works once, within 3 days.",
      "",
      "Server: https://ctd.example.org",
      "Log in as: chief@example.org",
      "Code: {code_in(reset)}",
    ]
  })
}

// Returns the rest of each of the mail's lines that begins with `label`.
fn lines_after(label: Str, mail: Str) -> List<Text> {
  mail.lines().filter(line => line.starts_with(label)).map(line => "{line.trim_prefix(label)}")
}

test "each mail says who to log in as, and names the server if it's given" {
  url = each<Str?>("https://ctd.example.org", none, "")
  with_server(() => {
    if url is some(given) { start(["PUBLIC_URL={given}"]) }
    chief = log_in("chief")
    invitation = mail_from(() => {
      expect add_person(chief, add_cruise(chief), "x@münchen.de", "crew").status() == 201
    })

    expect set_password(code_in(invitation), password("x")).status() == 204
    expect try_login("x@münchen.de", password("x")).status() == 200

    for mail in [invitation, mail_from(() => forgot("x@münchen.de"))] {
      expect lines_after("Log in as: ", mail) == ["x@münchen.de"]
      expect lines_after("Server:", mail)
        == if url is some(given) and given != "" { [" {given}"] } else { [] }
    }
  })
}

test "a mail is all that its reader needs to log in, however their address was typed" {
  local = each("ann", "Ann.Lee", "o'brien+sea=1")
  domain =
    each("lab.org", "LAB.org", "MÜNCHEN.de", "mu\u{308}nchen.de", "xn--mnchen-3ya.de", "海洋.jp")
  url = "http://Ship:8080/{"a=b/".repeat(30)}ü"
  with_server(() => {
    start(["PUBLIC_URL={url}"])
    (cruise, typed) = (add_cruise(log_in("chief")), "{local}@{domain}")
    for secret in ["the first password", "the second password"] {
      mail = mail_from(() => {
        if secret.contains("first") {
          expect add_person(log_in("chief"), cruise, typed, "crew").status() == 201
        } else {
          forgot(typed)
        }
      })

      [email] = lines_after("Log in as: ", mail) else panic("the mail should name one address")
      expect lines_after("Server: ", mail) == [url]
      expect set_password(code_in(mail), secret).status() == 204
      expect try_login(email, secret).status() == 200

      people = json.decode<List<Listed>>(log_in("chief").get("{cruise}/people").json_at("items"))
      expect people.any(person => person.email == email)
    }
  })
}
