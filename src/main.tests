// These tests run the real server beside an empty database, on a simulated network and clock.
import json
import keys { FakeKeys }
import server/db { Schema }
import server/scenarios { Reply, TestClient, anonymous, as_user }
import server/test_db

with scenarios

// The test database accepts any client, so its password is empty.
with Keys, KeyChecks = FakeKeys.with_keys([("DATABASE_URL", "".bytes)])

fn with_server(scene: fn()) {
  test_db.run(
    main,
    database.Migrations.steps,
    settings: ["CHIEF_EMAIL={address("chief")}", "CHIEF_PASSWORD={password("chief")}"],
    scene,
  )
}

fn address(name: Str) -> Text { "{name}@example.org" }
fn password(name: Str) -> Text { "the password of {name}" }

fn try_login(name: Str, secret: Str) -> Reply {
  anonymous()
    .post("/login", json.object().put("email", address(name)).put("password", secret).finish())
}

test "the first chief scientist comes from the settings, and needs their password" {
  with_server(() => {
    expect try_login("chief", password("chief")).text_at("email") == address("chief")
    expect try_login("chief", "a wrong guess").status() == 401
    expect try_login("nobody", password("nobody")).status() == 401
  })
}

fn log_in(name: Str) -> TestClient { as_user(name).with_login(try_login(name, password(name))) }

// ## Cruises

// Returns the cruise's path. Its firings are at least 1 m apart, and 10 m off the bottom.
fn add_cruise(chief: TestClient, name: Str = "AT50") -> Text {
  body = json.object().put("name", name).put("spacing_dm", 10).put("margin_dm", 100).finish()
  "/cruises/{chief.post("/cruises", body).text_at("id")}"
}

test "a cruise is created with its spacing and its margin" {
  with_server(() => {
    chief = log_in("chief")
    cruise = add_cruise(chief)
    expect chief.get(cruise).int_at("margin_dm") == 100
    expect chief.get("/cruises").text_at("items.0.name") == "AT50"
    expect anonymous().get(cruise).status() == 401
    expect chief.get("/cruises/other").status() == 404

    for bad in [
      `{"name":"x","spacing_dm":0,"margin_dm":100}`,
      `{"name":"x","spacing_dm":10,"margin_dm":-1}`,
      `{"name":"x","spacing_dm":10}`,
    ] {
      expect chief.post("/cruises", bad).status() == 400
    }
  })
}
