// These tests run the real server beside an empty database, on a simulated network and clock. The
// clock starts on 2027-03-01, just after 09:00 UTC.
import keys { FakeKeys }
import server/db { Schema }
import server/scenarios { TestClient, anonymous, as_user }
import server/test_db

with scenarios

const owner_token: Str = "the owner's token for tests"

// The test database accepts any client, so its password is empty.
with Keys, KeyChecks =
  FakeKeys.with_keys([("DATABASE_URL", "".bytes), ("OWNER_TOKEN", owner_token.bytes)])

fn with_server(scene: fn()) { test_db.run(main, database.Migrations.steps, scene) }

fn with_token(name: Str, token: Str) -> TestClient {
  as_user(name).with_header("authorization", "Bearer {token}")
}

fn owner() -> TestClient { with_token("owner", owner_token) }

test "the owner signs in by their token, and a stranger doesn't" {
  with_server(() => {
    expect owner().get("/me").text_at("role") == "owner"
    expect anonymous().get("/me").status() == 401
    expect with_token("eve", "a guess at the owner's token").get("/me").status() == 401
  })
}
