import keys
import tasks
import server/scenarios
import ./firm { fake_keys, firm_with_draft, hire, with_server }
import ./replies { outcome }

with scenarios, Keys, keys.KeyChecks = fake_keys()

test "an accountant rejects a draft, and says why" {
  with_server(() => {
    firm = firm_with_draft()
    why = `{"reason":"The contract says 100"}`
    expect firm.manager.post("/drafts/1/reject", why).status() == 403
    expect firm.accountant.post("/drafts/1/reject", why).status() == 204

    draft = firm.manager.get("/drafts/1")
    expect draft.text_at("status") == "rejected"
    expect draft.text_at("rejection_reason") == "The contract says 100"
    expect outcome(firm.issue(1)) == "409 draft_closed"
    expect outcome(firm.manager.post("/drafts/1/withdraw", "")) == "409 draft_closed"
  })
}

test "a manager withdraws only their own draft" {
  with_server(() => {
    firm = firm_with_draft()
    (_, ewa) = hire("ewa", "manager")
    expect ewa.post("/drafts/1/withdraw", "").status() == 403
    expect firm.manager.post("/drafts/1/withdraw", "").status() == 204
    expect outcome(firm.issue(1)) == "409 draft_closed"
  })
}

test "a draft that's withdrawn as it's issued ends up as just one of those" {
  with_server(() => {
    firm = firm_with_draft()
    statuses = tasks.map_index(2, at => {
      if at == 0 {
        firm.issue(1).status()
      } else {
        firm.manager.post("/drafts/1/withdraw", "").status()
      }
    })

    status = firm.manager.get("/drafts/1").text_at("status")
    issued = firm.manager.get("/corrections").int_at("items.size")
    expect (statuses, status, issued) == ([201, 409], "issued", 1)
      or (statuses, status, issued) == ([409, 204], "withdrawn", 0)
  })
}
