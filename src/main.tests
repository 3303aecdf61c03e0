// These tests run the real server beside an empty database, on a simulated network and clock.
import json
import keys { FakeKeys }
import server/db { Schema }
import server/scenarios { Reply, TestClient, anonymous, as_user }
import server/test_db

with scenarios

const registrar_token: Str = "the registrar's token for tests"

// The test database accepts any client, so its password is empty.
with Keys, KeyChecks =
  FakeKeys.with_keys([("DATABASE_URL", "".bytes), ("REGISTRAR_TOKEN", registrar_token.bytes)])

fn with_server(scene: fn()) { test_db.run(main, database.Migrations.steps, scene) }

// ## Accounts

data Person { id: Int, client: TestClient }

fn with_token(name: Str, token: Str) -> TestClient {
  as_user(name).with_header("authorization", "Bearer {token}")
}

fn registrar() -> TestClient { with_token("registrar", registrar_token) }

fn add_person(name: Str, role: Str) -> Person {
  body = json.object().put("name", name).put("role", role).finish()
  id = registrar().post("/accounts", body).int_at("id")
  token = registrar().post("/accounts/{id}/token", "").text_at("token")
  Person { id, client: with_token(name, token) }
}

fn add_teacher(name: Str) -> TestClient { add_person(name, "teacher").client }

test "only the registrar hands out tokens, and a new token ends the last one" {
  with_server(() => {
    ann = add_person("ann", "teacher")
    expect ann.client.get("/accounts").status() == 200
    expect anonymous().get("/accounts").status() == 401
    expect ann.client.post("/accounts", `{"name":"bo","role":"registrar"}`).status() == 403
    expect ann.client.post("/accounts/{ann.id}/token", "").status() == 403
    expect registrar().post("/accounts/{ann.id}/token", "").status() == 201
    expect ann.client.get("/accounts").status() == 401
    expect registrar().post("/accounts/1/token", "").status() == 404
  })
}

test "a teacher can list the students, and a student only themselves" {
  with_server(() => {
    (ann, _) = (add_teacher("ann"), add_teacher("bo"))
    (sam, _) = (add_person("sam", "student"), add_person("tia", "student"))
    expect registrar().get("/accounts").int_at("items.size") == 5
    expect ann.get("/accounts").int_at("items.size") == 3
    expect sam.client.get("/accounts").int_at("items.size") == 1
    expect sam.client.get("/accounts").text_at("items.0.name") == "sam"
  })
}
