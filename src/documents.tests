import keys
import server/scenarios
import ./firm { Firm, fake_keys, refusal, with_server }

with scenarios, Keys, keys.KeyChecks = fake_keys()

test "an accountant adds a series, under a code that's free" {
  with_server(() => {
    Firm { accountant, manager, .. } = Firm()
    body = `{"code":"EXP","kind":"invoice"}`
    expect manager.post("/series", body).status() == 403
    expect accountant.post("/series", body).status() == 201
    expect refusal(accountant.post("/series", body)) == "409 series_exists"
    expect accountant.post("/series", body.replace("EXP", "FV/2027")).status() == 400
    expect manager.get("/series").int_at("items.size") == 3
  })
}
