import keys
import tasks
import server/scenarios { day, kill, start, wait }
import ./firm { Firm, Sale, fake_keys, firm_in_january, hire, hours, quoted, with_server }
import ./replies { amounts_at, created, fields_at, number_or_refusal, outcome }

with scenarios, Keys, keys.KeyChecks = fake_keys()

// A firm that has one invoice, with lines 1 to 3.
fn billed_firm() -> Firm {
  firm = Firm()
  _ = created(firm.invoice("4.3215", [hours("10.5", "95.55"), hours("2", "100"), hours("3", "80")]))
  firm
}

test "a correction is the draft that was shown, and starts where the last one ended" {
  with_server(() => {
    firm = billed_firm()
    invoice = firm.manager.get("/invoices/1")
    draft = firm.request(`{'line_id':1,'quantity':8}`)
    expect firm.manager.post("/drafts/1/issue", "").status() == 403

    first = firm.issue(created(draft))
    expect first.text_at("number") == "KOR/2027/1"
      and first.text_at("lines.0.follows") == "FV/2027/1"
    for part in ["lines", "taxes", "total"] { expect first.json_at(part) == draft.json_at(part) }

    second = firm.correct(`{'line_id':1,'version':2,'unit_price':90}`)
    expect second.text_at("number") == "KOR/2027/2"
    expect second.text_at("lines.0.follows") == "KOR/2027/1"
    expect second.json_at("lines.0.before") == first.json_at("lines.0.after")

    // The earlier documents haven't changed.
    expect firm.manager.get("/corrections/{created(first)}").body == first.body
    expect firm.manager.get("/invoices/1").body == invoice.body
    expect firm.manager.get("/corrections/1").status() == 404
    expect firm.manager.get("/corrections?invoice_id=1").int_at("items.size") == 2
    expect firm.manager.get("/corrections?invoice_id=9").int_at("items.size") == 0
    expect firm.manager.get("/corrections?draft_id=2").text_at("items.0.number") == "KOR/2027/2"
  })
}

test "a stale draft is refused whole, and takes no number" {
  with_server(() => {
    firm = billed_firm()
    overtaken = firm.request(`{'line_id':1,'quantity':8},{'line_id':2,'quantity':1}`)
    unrelated = created(firm.request(`{'line_id':1,'quantity':9}`))
    _ = created(firm.correct(`{'line_id':2,'tax':'exempt'}`))

    expect outcome(firm.issue(created(overtaken))) == "409 stale"
    shown = firm.manager.get("/drafts/1")
    expect shown.json_at("is_stale") == "true"
      and shown.json_at("lines") == overtaken.json_at("lines")
    expect outcome(firm.accountant.post("/drafts/2/issue?series=FV", "")) == "422 unknown_series"
    expect firm.issue(unrelated).text_at("number") == "KOR/2027/2"
    expect outcome(firm.issue(unrelated)) == "409 draft_closed"
    expect firm.manager.get("/drafts/2").json_at("is_stale") == "false"
    expect firm.issue(9).status() == 404
  })
}

// A cent is 4.5 grosze here. Converting each difference by itself would take back 0.15 of 0.14.
test "a line that's corrected to nothing in steps is cancelled exactly, at its original rate" {
  with_server(() => {
    firm = Firm()
    expect amounts_at(firm.invoice("4.5", [hours("3", "0.01")]), "total") == "0.03 0.01 0.14 0.03"
    _ = created(firm.invoice("9", [hours("1", "100")]))

    differences = [2, 1, 0].map(left => {
      amounts_at(firm.correct("\{'line_id':1,'quantity':{left}}"), "total.difference")
    })

    expect differences
      == ["-0.01 -0.01 -0.05 -0.01", "-0.01 0.00 -0.04 -0.01", "-0.01 0.00 -0.05 -0.01"]
  })
}

// The clock starts on 2027-03-01, just after 09:00 UTC.
test "a draft from December that's issued in January belongs to the new year" {
  with_server(() => {
    firm = billed_firm()
    kill()
    wait(day * 305 + 13h + 30m)  // It's 23:30 on New Year's Eve in Warsaw.
    start([])
    expect firm.correct(`{'line_id':2,'quantity':1}`).text_at("number") == "KOR/2027/1"
    draft = firm.request(`{'line_id':1,'quantity':8}`)

    wait(1h)
    correction = firm.issue(created(draft))
    expect correction.text_at("number") == "KOR/2028/1"
    expect correction.text_at("issued_on") == "2028-01-01"
    expect correction.json_at("lines") == draft.json_at("lines")
    expect amounts_at(correction, "total.difference") == "-238.88 -54.94 -1032.32 -237.43"

    for (period, corrected) in [("to=2027-12-31", "-100.00"), ("from=2028-01-01", "-238.88")] {
      expect firm.manager.get("/reports/billing?{period}").json_at("items.0.corrected") == corrected
    }
  })
}

const buyer: Str = "buyer_name buyer_address buyer_tax_id"

test "a correction has the client's details of its own day, and keeps them" {
  with_server(() => {
    firm = billed_firm()
    invoice = firm.manager.get("/invoices/1")
    draft_id = created(firm.request(`{'line_id':1,'quantity':8}`))
    in_bern = `{"name":"Acme AG","address":"Bern","tax_id":"CH1"}`
    expect firm.accountant.put("/clients/1/details", in_bern).status() == 204
    first = firm.issue(draft_id)
    expect fields_at(first, "", buyer) == `"Acme AG" "Bern" "CH1"`

    in_lyon = `{"name":"Acme SA","address":"Lyon","tax_id":"FR2"}`
    expect firm.accountant.put("/clients/1/details", in_lyon).status() == 204
    expect fields_at(firm.correct(`{'line_id':1,'quantity':7}`), "", buyer)
      == `"Acme SA" "Lyon" "FR2"`
    expect firm.manager.get("/corrections/{created(first)}").body == first.body
    expect firm.manager.get("/invoices/1").body == invoice.body
  })
}

test "a draft is still its manager's, and can be issued, after the project has passed on" {
  with_server(() => {
    firm = billed_firm()
    (kept, dropped) = (firm.request(`{'line_id':1,'quantity':8}`), firm.request_discount("5", [1]))
    (manager_id, manager) = hire("ewa", "manager")
    hers = Firm { ..firm, manager, manager_id }
    handover = json.object().put("manager_id", manager_id).finish()
    expect firm.accountant.put("/projects/1/manager", handover).status() == 204

    correction = firm.issue(created(kept))
    expect correction.int_at("requested_by") == firm.manager_id
    expect correction.json_at("lines") == kept.json_at("lines")
    expect hers.manager.post("/drafts/{created(dropped)}/withdraw", "").status() == 403
    expect firm.manager.post("/drafts/{created(dropped)}/withdraw", "").status() == 204

    // From now on, only she requests changes.
    expect firm.request(`{'line_id':1,'quantity':7}`).status() == 403
    expect firm.request_discount("5", [1]).status() == 403
    expect hers.correct(`{'line_id':1,'quantity':7}`).int_at("requested_by") == manager_id
  })
}

test "of the drafts for one line that are issued at once, only one gets through" {
  with_server(() => {
    firm = billed_firm()
    ids = [1, 1, 1, 2, 3].map(line => created(firm.request("\{'line_id':{line},'quantity':1}")))
    replies = tasks.map_index(5, at => firm.issue(ids[at]))

    expect replies[..3].count(reply => reply.status() == 201) == 1
    expect replies.filter(reply => reply.status() != 201).map(outcome) == ["409 stale", "409 stale"]
    numbers = replies.filter(reply => reply.status() == 201).map(reply => reply.text_at("number"))
    expect numbers.sorted() == ["KOR/2027/1", "KOR/2027/2", "KOR/2027/3"]
  })
}

// The two write no line in common, so only the discount's having read line 3 puts them in order.
test "a discount that races a change to a line with no share either comes first or is stale" {
  set_time_limit(2m)
  with_server(() => {
    firm = billed_firm()
    ids = [firm.request_discount("0.01", [1]), firm.request(`{'line_id':3,'quantity':90}`)].map(
      created
    )
    ends =
      simulate(only: [], () => tasks.map_index(2, at => number_or_refusal(firm.issue(ids[at]))))

    expect ends == ["KOR/2027/1", "KOR/2027/2"] or ends == ["409 stale", "KOR/2027/1"]
  })
}

test "a draft that's issued twice at once gets one number" {
  with_server(() => {
    firm = billed_firm()
    id = created(firm.request(`{'line_id':1,'quantity':8}`))
    expect tasks.map_index(2, _ => firm.issue(id).status()).sorted() == [201, 409]
    expect firm.manager.get("/corrections").int_at("items.size") == 1
  })
}

// This runs many times, with a different crash, outage or lost reply inside `simulate` each time.
test "whatever fails, a retry issues the correction once, and no number is lost" {
  set_time_limit(5m)
  with_server(() => {
    firm = billed_firm()
    id = created(firm.request(`{'line_id':1,'quantity':8}`))
    retrying = firm.retrying()
    _ = simulate(() => retrying.issue(id))

    expect retrying.issue(id).text_at("number") == "KOR/2027/1"
    next = firm.correct(`{'line_id':1,'quantity':7}`)
    expect next.text_at("number") == "KOR/2027/2" and next.int_at("lines.0.before.version") == 2
  })
}

test "a draft and its correction give the dates and rate of each invoice that they change" {
  with_server(() => {
    firm = firm_in_january()
    for sale in [
      Sale { sold_on: "2026-10-30", rate: "4.25", rate_date: "2026-10-29" },
      Sale { sold_on: "2026-11-30", rate: "4.30", rate_date: "2026-11-27" },
      Sale { sold_on: "2026-12-31", rate: "4.3215", rate_date: "2026-12-30" },
    ] {
      _ = created(firm.sell(sale))
    }

    _ = created(firm.correct(`{'line_id':2,'quantity':0}`))
    expected = quoted("""
      [\{'id':1,'number':'FV/2027/1','issued_on':'2027-01-07','sold_on':'2026-10-30',
        'exchange_rate':4.25000000,'rate_date':'2026-10-29'},
      \{'id':3,'number':'FV/2027/3','issued_on':'2027-01-07','sold_on':'2026-12-31',
        'exchange_rate':4.32150000,'rate_date':'2026-12-30'}]
      """)

    draft = firm.request_discount("50", [3, 2, 1])
    correction = firm.issue(created(draft))
    for reply in [
      draft,
      correction,
      firm.manager.get("/drafts/2"),
      firm.manager.get("/corrections/5"),
    ] {
      expect reply.json_at("invoices") == expected.words().list().join("")
    }
  })
}
