import keys
import tasks
import server/scenarios
import ./firm { Firm, amounts_at, created, fake_keys, hours, refusal, with_server }

with scenarios, Keys, keys.KeyChecks = fake_keys()

// A firm that has one invoice, with lines 1 to 3.
fn billed_firm() -> Firm {
  firm = Firm()
  _ = created(firm.invoice("4.3215", [hours("10.5", "95.55"), hours("2", "100"), hours("3", "80")]))
  firm
}

test "a correction is the draft that was shown, and starts where the last one ended" {
  with_server(() => {
    firm = billed_firm()
    invoice = firm.manager.get("/invoices/1")
    draft = firm.request(`{'line_id':1,'quantity':8}`)
    expect firm.manager.post("/drafts/1/issue", "").status() == 403

    first = firm.issue(created(draft))
    expect first.text_at("number") == "KOR/2027/1"
      and first.text_at("lines.0.follows") == "FV/2027/1"
    for part in ["lines", "taxes", "total"] { expect first.json_at(part) == draft.json_at(part) }

    second = firm.correct(`{'line_id':1,'version':2,'unit_price':90}`)
    expect second.text_at("number") == "KOR/2027/2"
    expect second.text_at("lines.0.follows") == "KOR/2027/1"
    expect second.json_at("lines.0.before") == first.json_at("lines.0.after")

    // The earlier documents haven't changed.
    expect firm.manager.get("/corrections/{created(first)}").body == first.body
    expect firm.manager.get("/invoices/1").body == invoice.body
    expect firm.manager.get("/corrections/1").status() == 404
    expect firm.manager.get("/corrections?invoice_id=1").int_at("items.size") == 2
    expect firm.manager.get("/corrections?invoice_id=9").int_at("items.size") == 0
    expect firm.manager.get("/corrections?draft_id=2").text_at("items.0.number") == "KOR/2027/2"
  })
}

test "a stale draft is refused whole, and takes no number" {
  with_server(() => {
    firm = billed_firm()
    overtaken = firm.request(`{'line_id':1,'quantity':8},{'line_id':2,'quantity':1}`)
    unrelated = created(firm.request(`{'line_id':1,'quantity':9}`))
    _ = created(firm.correct(`{'line_id':2,'tax':'exempt'}`))

    expect refusal(firm.issue(created(overtaken))) == "409 stale"
    shown = firm.manager.get("/drafts/1")
    expect shown.json_at("is_stale") == "true"
      and shown.json_at("lines") == overtaken.json_at("lines")
    expect refusal(firm.accountant.post("/drafts/2/issue?series=FV", "")) == "422 unknown_series"
    expect firm.issue(unrelated).text_at("number") == "KOR/2027/2"
    expect refusal(firm.issue(unrelated)) == "409 draft_closed"
    expect firm.manager.get("/drafts/2").json_at("is_stale") == "false"
    expect firm.issue(9).status() == 404
  })
}

// A cent is 4.5 grosze here. Converting each difference by itself would take back 0.15 of 0.14.
test "a line that's corrected to nothing in steps is cancelled exactly, at its original rate" {
  with_server(() => {
    firm = Firm()
    expect amounts_at(firm.invoice("4.5", [hours("3", "0.01")]), "total") == "0.03 0.01 0.14 0.03"
    _ = created(firm.invoice("9", [hours("1", "100")]))

    differences = [2, 1, 0].map(left => {
      amounts_at(firm.correct("\{'line_id':1,'quantity':{left}}"), "total.difference")
    })

    expect differences
      == ["-0.01 -0.01 -0.05 -0.01", "-0.01 0.00 -0.04 -0.01", "-0.01 0.00 -0.05 -0.01"]
  })
}

test "of the drafts for one line that are issued at once, only one gets through" {
  with_server(() => {
    firm = billed_firm()
    ids = [1, 1, 1, 2, 3].map(line => created(firm.request("\{'line_id':{line},'quantity':1}")))
    replies = tasks.map_index(5, at => firm.issue(ids[at]))

    expect replies[..3].count(reply => reply.status() == 201) == 1
    expect replies.filter(reply => reply.status() != 201).map(refusal) == ["409 stale", "409 stale"]
    numbers = replies.filter(reply => reply.status() == 201).map(reply => reply.text_at("number"))
    expect numbers.sorted() == ["KOR/2027/1", "KOR/2027/2", "KOR/2027/3"]
  })
}

test "a draft that's issued twice at once gets one number" {
  with_server(() => {
    firm = billed_firm()
    id = created(firm.request(`{'line_id':1,'quantity':8}`))
    expect tasks.map_index(2, _ => firm.issue(id).status()).sorted() == [201, 409]
    expect firm.manager.get("/corrections").int_at("items.size") == 1
  })
}

// This runs many times, with a different crash, outage or lost reply inside `simulate` each time.
test "whatever fails, a retry issues the correction once, and no number is lost" {
  set_time_limit(5m)
  with_server(() => {
    firm = billed_firm()
    id = created(firm.request(`{'line_id':1,'quantity':8}`))
    retrying = Firm { ..firm, accountant: firm.accountant.with_header("idempotency-key", "k") }
    _ = simulate(() => retrying.issue(id))

    expect retrying.issue(id).text_at("number") == "KOR/2027/1"
    next = firm.correct(`{'line_id':1,'quantity':7}`)
    expect next.text_at("number") == "KOR/2027/2" and next.int_at("lines.0.before.version") == 2
  })
}
