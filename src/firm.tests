// What the scenes share: a server, and the people who work at the firm.
import json
import server/db { Schema }
import server/scenarios { Reply, TestClient, as_user }
import server/test_db
import ./database
import ./main

pub const admin_token: Str = "the admin's token for tests"

pub fn with_server(scene: fn()) { test_db.run(main.main, database.Migrations.steps, scene) }

pub fn with_token(name: Str, token: Str) -> TestClient {
  as_user(name).with_header("authorization", "Bearer {token}")
}

pub fn admin() -> TestClient { with_token("admin", admin_token) }

// Returns the new account's id, and a client who is signed in to it.
pub fn hire(name: Str, role: Str) -> (Int, TestClient) {
  id = created(
    admin().post("/accounts", json.object().put("name", name).put("role", role).finish())
  )
  (id, with_token(name, admin().post("/accounts/{id}/token", "").text_at("token")))
}

pub fn created(reply: Reply) -> Int {
  expect reply.status() == 201
  reply.int_at("id")
}
