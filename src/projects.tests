import keys
import server/scenarios
import ./firm { Firm, fake_keys, hire, with_server }
import ./replies { outcome }

with scenarios, Keys, keys.KeyChecks = fake_keys()

test "a project needs a client and a manager" {
  with_server(() => {
    ola = Firm().accountant
    no_client = ola.post("/projects", `{"name":"App","client_id":9,"manager_id":3}`)
    expect outcome(no_client) == "422 unknown_client"

    // Account 2 is the accountant's.
    no_manager = ola.post("/projects", `{"name":"App","client_id":1,"manager_id":2}`)
    expect outcome(no_manager) == "422 unknown_manager"
    expect ola.get("/projects").int_at("items.size") == 1
  })
}

test "an accountant hands a project to another manager" {
  with_server(() => {
    Firm { accountant, manager, .. } = Firm()
    (id, _) = hire("ewa", "manager")
    body = json.object().put("manager_id", id).finish()
    expect manager.put("/projects/1/manager", body).status() == 403
    expect accountant.put("/projects/9/manager", body).status() == 404
    expect accountant.put("/projects/1/manager", body).status() == 204
    expect manager.get("/projects").int_at("items.0.manager_id") == id
  })
}

test "a client's details can change, but not their currency" {
  with_server(() => {
    ola = Firm().accountant
    expect ola.put("/clients/1/details", `{"name":"Acme AG","address":"Bern"}`).status() == 204
    with_currency = `{"name":"Acme AG","address":"Bern","currency":"CHF"}`
    expect ola.put("/clients/1/details", with_currency).status() == 400
    expect ola.get("/clients").json_at("items.0")
      == `{"id":1,"name":"Acme AG","address":"Bern","currency":"EUR"}`
  })
}
