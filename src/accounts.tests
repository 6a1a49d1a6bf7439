import keys
import tasks
import server/scenarios { Call, Reply, TestClient, wait }
import ./firm { Firm, admin, fake_keys, hire, hours, invoice_body, with_server, with_token }
import ./replies { created, outcome }

with scenarios, Keys, keys.KeyChecks = fake_keys()

// Sends `quick` while `slow`, whose client has a slow body, is on its way. Returns slow's reply.
fn overtake(slow: Call, quick: Call) -> Reply {
  replies = tasks.map_index(2, at => {
    if at == 0 { return slow.send() }
    wait(200ms)
    quick.send()
  })

  expect replies[1].status() is 201 | 204
  replies[0]
}

test "an admin who is being revoked can't give themselves a new token" {
  with_server(() => {
    (id, jan) = hire("jan", "admin")
    renewal = jan.with_slow_body(1s).new_request("POST", "/accounts/{id}/token", `{   }`)
    revocation = admin().new_request("DELETE", "/accounts/{id}/token", "")
    expect overtake(renewal, revocation).status() == 401
  })
}

// Each write, with the account that may send it: the accountant's, the manager's or an admin's.
const writes: List<(Int, Text, Text, Text)> = [
  (2, "POST", "/clients", `{"name":"Acme","address":"Bern","currency":"CHF"}`),
  (2, "PUT", "/clients/1/details", `{"name":"Acme","address":"Bern"}`),
  (2, "POST", "/projects", `{"name":"App","client_id":1,"manager_id":3}`),
  (2, "PUT", "/projects/1/manager", `{"manager_id":3}`),
  (2, "POST", "/series", `{"code":"EXP","kind":"invoice"}`),
  (2, "POST", "/invoices", invoice_body(1, "4", [hours("1", "100")])),
  (2, "POST", "/drafts/2/issue", `{   }`),
  (2, "POST", "/drafts/2/reject", `{"reason":"No"}`),
  (2, "PUT", "/corrections/2/acknowledgement", `{"acknowledged_on":"2027-03-01"}`),
  (2, "DELETE", "/corrections/2/acknowledgement", `{   }`),
  (3, "POST", "/drafts", `{"reason":"Hours","changes":[{"line_id":1,"quantity":1}]}`),
  (3, "POST", "/drafts/discount", `{"reason":"Rebate","amount":5,"invoice_ids":[1]}`),
  (3, "POST", "/drafts/2/withdraw", `{   }`),
  (4, "POST", "/accounts", `{"name":"ewa","role":"admin"}`),
  (4, "POST", "/accounts/2/token", `{   }`),
  (4, "DELETE", "/accounts/2/token", `{   }`),
]

test "no write is saved once its token has been revoked or replaced" {
  (id, method, path, body) = each(writes)
  ending = each("DELETE", "POST")
  with_server(() => {
    firm = Firm()
    (_, jan) = hire("jan", "admin")
    _ = created(firm.invoice("4", [hours("10", "100")]))
    _ = created(firm.correct(`{'line_id':1,'quantity':9}`))
    _ = created(firm.request(`{'line_id':1,'quantity':8}`))

    caller = [firm.accountant, firm.manager, jan][id - 2]
    write = caller.with_slow_body(1s).new_request(method, path, body)
    expect overtake(write, admin().new_request(ending, "/accounts/{id}/token", "")).status() == 401
  })
}

test "revoking ADMIN_TOKEN is refused, since it would go on working" {
  with_server(() => {
    expect admin().delete("/accounts/1/token").status() == 422
    expect outcome(admin().post("/accounts/1/token", "")) == "422 token_is_a_setting"
  })
}

test "a token works exactly until the server says that it was revoked or replaced" {
  id = each(1..=4)
  methods = [each("DELETE", "POST"), each("DELETE", "POST")]
  with_server(() => {
    var live: List<(Int, TestClient)> = [(1, admin())], ended = List<(Int, TestClient)>()
    for role in ["accountant", "manager", "admin"] { live.push(hire(role, role)) }

    for method in methods {
      reply = admin().call(method, "/accounts/{id}/token", "")
      if reply.status() < 300 {
        ended.append(live.filter(holder => holder.0 == id))
        live.retain(holder => holder.0 != id)
      }

      if reply.status() == 201 { live.push((id, with_token("new", reply.text_at("token")))) }
      expect reply.status() < 300 or id == 1
      for (_, client) in live { expect client.get("/series").status() == 200 }
      for (_, client) in ended { expect client.get("/series").status() == 401 }
    }
  })
}

test "revoking an admin doesn't end the tokens that they handed out" {
  with_server(() => {
    ((ola_id, ola), (jan_id, jan)) = (hire("ola", "accountant"), hire("jan", "admin"))
    renewed = with_token("renewed", jan.post("/accounts/{ola_id}/token", "").text_at("token"))
    expect admin().delete("/accounts/{jan_id}/token").status() == 204
    expect [jan, ola, renewed].map(caller => caller.get("/invoices").status()) == [401, 401, 200]
  })
}
