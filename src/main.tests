// These tests run the real server beside an empty database, on a simulated network and clock.
import server/scenarios { anonymous }
import ./firm { admin, fake_keys, hire, with_server }

with scenarios, Keys, KeyChecks = fake_keys()

const acme: Str = `{"name":"Acme GmbH","address":"Berlin","currency":"EUR"}`

test "only an admin hands out tokens, and a new token ends the last one" {
  with_server(() => {
    (id, ola) = hire("ola", "accountant")
    expect ola.post("/clients", acme).status() == 201
    expect ola.post("/accounts/{id}/token", "").status() == 403
    expect admin().post("/accounts/{id}/token", "").status() == 201
    expect ola.post("/clients", acme).status() == 401
  })
}

test "only an accountant adds a client" {
  with_server(() => {
    ((_, ola), (_, piotr)) = (hire("ola", "accountant"), hire("piotr", "manager"))
    expect ola.post("/clients", acme).text_at("currency") == "EUR"
    expect ola.post("/clients", acme.replace("EUR", "XXX")).status() == 400
    expect piotr.post("/clients", acme).status() == 403
    expect admin().post("/clients", acme).status() == 403
    expect anonymous().post("/clients", acme).status() == 401
  })
}

test "someone whose token is revoked is shut out, and stays on the list" {
  with_server(() => {
    (id, ola) = hire("ola", "accountant")
    expect ola.delete("/accounts/{id}/token").status() == 403
    expect admin().delete("/accounts/{id}/token").status() == 204
    expect ola.get("/accounts").status() == 401
    expect admin().get("/accounts").json_at("items.1")
      == `{"id":2,"name":"ola","role":"accountant"}`
  })
}
