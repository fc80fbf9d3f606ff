// These tests run the real server beside an empty database, on a simulated network and clock.
import json
import keys { FakeKeys }
import server/db { Schema }
import server/scenarios { TestClient, anonymous, as_user }
import server/test_db

with scenarios

const admin_token: Str = "the admin's token for tests"

// The test database accepts any client, so its password is empty.
with Keys, KeyChecks =
  FakeKeys.with_keys([("DATABASE_URL", "".bytes), ("ADMIN_TOKEN", admin_token.bytes)])

fn with_server(scene: fn()) { test_db.run(main, database.Migrations.steps, scene) }

fn with_token(name: Str, token: Str) -> TestClient {
  as_user(name).with_header("authorization", "Bearer {token}")
}

fn admin() -> TestClient { with_token("admin", admin_token) }

data Person { id: Int, client: TestClient }

fn add_person(name: Str, role: Str) -> Person {
  body = json.object().put("name", name).put("role", role).finish()
  id = admin().post("/accounts", body).int_at("id")
  Person { id, client: with_token(name, admin().post("/accounts/{id}/token", "").text_at("token")) }
}

// ## Accounts

test "the admin's token signs in a head, and a made-up one signs in nobody" {
  with_server(() => {
    expect admin().get("/me").body == `{"id":1,"name":"admin","role":"head"}`
    expect with_token("stranger", "a guess").get("/me").status() == 401
    expect anonymous().get("/me").status() == 401
  })
}

test "only a head manages accounts, and only staff list them" {
  with_server(() => {
    (aiko, sato) = (add_person("aiko", "student"), add_person("sato", "teacher"))
    for client in [aiko.client, sato.client] {
      expect client.post("/accounts", `{"name":"me","role":"head"}`).status() == 403
      expect client.post("/accounts/{aiko.id}/token", "").status() == 403
      expect client.delete("/accounts/{aiko.id}").status() == 403
    }

    expect aiko.client.get("/accounts").status() == 403
    expect sato.client.get("/accounts").text_at("items.1.name") == "aiko"
    expect admin().post("/accounts", `{"name":"\u3000","role":"student"}`).status() == 400
  })
}

test "a token ends when it's replaced, or when its account is closed" {
  with_server(() => {
    (aiko, sato) = (add_person("aiko", "student"), add_person("sato", "teacher"))
    expect aiko.client.get("/me").text_at("role") == "student"
    expect admin().post("/accounts/{aiko.id}/token", "").status() == 201
    expect aiko.client.get("/me").status() == 401

    expect admin().delete("/accounts/{sato.id}").status() == 204
    expect sato.client.get("/me").status() == 401
    expect admin().post("/accounts/{sato.id}/token", "").status() == 404
  })
}

test "the admin's account can't be closed or given a second token" {
  with_server(() => {
    expect admin().delete("/accounts/1").text_at("code") == "is_admin"
    expect admin().post("/accounts/1/token", "").text_at("code") == "is_admin"
  })
}
