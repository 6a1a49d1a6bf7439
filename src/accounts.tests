import keys
import tasks
import server/scenarios { Call, Reply, wait }
import ./firm { admin, fake_keys, hire, with_server }

with scenarios, Keys, keys.KeyChecks = fake_keys()

// Sends `quick` while `slow`, whose client has a slow body, is on its way. Returns slow's reply.
fn overtake(slow: Call, quick: Call) -> Reply {
  replies = tasks.map_index(2, at => {
    if at == 0 { return slow.send() }
    wait(200ms)
    quick.send()
  })

  expect replies[1].status() is 201 | 204
  replies[0]
}

test "an admin who is being revoked can't give themselves a new token" {
  with_server(() => {
    (id, jan) = hire("jan", "admin")
    renewal = jan.with_slow_body(1s).new_request("POST", "/accounts/{id}/token", `{   }`)
    revocation = admin().new_request("DELETE", "/accounts/{id}/token", "")
    expect overtake(renewal, revocation).status() == 401
  })
}
