// These tests run the real server beside an empty database, on a simulated network and clock.
import json
import keys { FakeKeys }
import server/db { Schema }
import server/scenarios { Reply, TestClient, anonymous, as_user }
import server/test_db

with scenarios

// The test database accepts any client, so its password is empty.
with Keys, KeyChecks = FakeKeys.with_keys([("DATABASE_URL", "".bytes)])

fn with_server(scene: fn()) {
  test_db.run(
    main,
    database.Migrations.steps,
    settings: ["CHIEF_EMAIL={address("chief")}", "CHIEF_PASSWORD={password("chief")}"],
    scene,
  )
}

fn address(name: Str) -> Text { "{name}@example.org" }
fn password(name: Str) -> Text { "the password of {name}" }

fn try_login(name: Str, secret: Str) -> Reply {
  anonymous()
    .post("/login", json.object().put("email", address(name)).put("password", secret).finish())
}

test "the first chief scientist comes from the settings, and needs their password" {
  with_server(() => {
    expect try_login("chief", password("chief")).text_at("email") == address("chief")
    expect try_login("chief", "a wrong guess").status() == 401
    expect try_login("nobody", password("nobody")).status() == 401
  })
}
