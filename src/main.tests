// These tests run the real server beside an empty database, on a simulated network and clock.
import json
import keys { FakeKeys }
import server/db { Schema }
import server/scenarios { TestClient, anonymous, as_user }
import server/test_db
import ./access { Role }

with scenarios

const admin_token: Str = "the admin's token for tests"

// The test database accepts any client, so its password is empty.
with Keys, KeyChecks =
  FakeKeys.with_keys([("DATABASE_URL", "".bytes), ("ADMIN_TOKEN", admin_token.bytes)])

fn with_server(scene: fn()) { test_db.run(main, database.Migrations.steps, scene) }

fn with_token(name: Str, token: Str) -> TestClient {
  as_user(name).with_header("authorization", "Bearer {token}")
}

fn admin() -> TestClient { with_token("admin", admin_token) }

data User { id: Int, client: TestClient }

fn add_user(name: Str, role: Role) -> User {
  body = json.object().put("name", name).put("role", role).finish()
  id = admin().post("/accounts", body).int_at("id")
  User { id, client: with_token(name, admin().post("/accounts/{id}/token", "").text_at("token")) }
}

// ## Accounts

test "only the admin manages accounts" {
  with_server(() => {
    ann = add_user("ann", :lawyer)
    expect admin().get("/accounts").json_at("items") == `[{"id":1,"name":"ann","role":"lawyer"}]`
    expect anonymous().get("/accounts").status() == 401
    expect ann.client.get("/accounts").status() == 403
    expect ann.client.post("/accounts", `{"name":"bo","role":"lawyer"}`).status() == 403
    expect ann.client.post("/accounts/{ann.id}/token", "").status() == 403
    expect ann.client.delete("/accounts/{ann.id}/token").status() == 403
  })
}

test "a token stops working once it's replaced or revoked" {
  with_server(() => {
    (ann, bo) = (add_user("ann", :lawyer), add_user("bo", :reviewer))
    expect admin().post("/accounts/{ann.id}/token", "").status() == 201
    expect admin().delete("/accounts/{bo.id}/token").status() == 204
    for user in [ann, bo] { expect user.client.get("/accounts").status() == 401 }
  })
}
