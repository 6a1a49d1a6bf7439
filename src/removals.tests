// Removing a mistyped import.
import keys
import tasks
import server/scenarios { anonymous }
import ./firm {
  Firm, OldInvoice, Sale, admin, earlier, fake_keys, firm_in_january, hours, with_server,
}
import ./replies { created, outcome }

with scenarios, Keys, keys.KeyChecks = fake_keys()

fn paper(number: Str = "FS 17/2026") -> OldInvoice {
  OldInvoice { number, lines: [hours("10", "100")] }
}

fn discounted(number: Str = "FS 17/2026", on: Str = "2026-06-15") -> OldInvoice {
  OldInvoice {
    ..paper(number),
    corrections: [earlier("KFS 2/2026", on, `{'position':1,'discount':100}`)],
  }
}

fn lists_and_reports(firm: Firm) -> List<Text> {
  paths: List<Str> = [
    "/accounts", "/clients", "/projects", "/series", "/invoices", "/invoices?project_id=1",
    "/invoices?limit=1", "/drafts", "/corrections", "/reports/unacknowledged", "/reports/billing",
    "/reports/billing?to=2026-04-02", "/reports/billing?from=2026-06-15&to=2026-06-15",
  ]
  paths.map(path => {
    reply = firm.manager.get(path)
    expect reply.status() == 200
    reply.body
  })
}

test "a mistyped import is removed, imported again properly, and corrected" {
  with_server(() => {
    firm = firm_in_january()
    expect created(firm.bring_in(OldInvoice { ..paper(), rate: "43.215" })) == 1
    expect firm.billing() == ["1000.00 0.00 1000.00 43215.00 0.00 43215.00"]

    expect firm.remove(1).status() == 204
    for path in ["/invoices/1", "/invoices/1/current", "/lines/1/history"] {
      expect firm.manager.get(path).status() == 404
    }

    expect firm.manager.get("/invoices").int_at("items.size") == 0
    expect firm.billing() == ["0.00 0.00 0.00 0.00 0.00 0.00"]

    again = firm.bring_in(paper())
    expect (created(again), again.int_at("lines.0.line_id")) == (2, 2)
    expect firm.remove(1).status() == 404
    expect firm.billing() == ["1000.00 0.00 1000.00 4321.50 0.00 4321.50"]

    correction = firm.correct(`{'line_id':2,'quantity':8}`)
    expect correction.text_at("number") == "KOR/2027/1"
    expect correction.text_at("lines.0.follows") == "FS 17/2026"
    expect correction.int_at("lines.0.after.version") == 2
    expect correction.json_at("total.difference.net") == "-200.00"
    expect correction.json_at("total.difference.net_pln") == "-864.30"
  })
}

test "only an accountant removes an invoice, and only an imported one" {
  with_server(() => {
    firm = firm_in_january()
    expect [firm.bring_in(discounted()), firm.sell(Sale {})].map(created) == [1, 3]
    before = lists_and_reports(firm)
    for (caller, path, status) in [
      (anonymous(), "/invoices/1", 401),
      (firm.manager, "/invoices/1", 403),
      (admin(), "/invoices/1", 403),
      (firm.accountant, "/invoices/1?force=1", 400),
      (firm.accountant, "/invoices/2", 404),  // That's the earlier correction.
      (firm.accountant, "/invoices/999999", 404),
    ] {
      expect caller.delete(path).status() == status
      expect firm.manager.get("/invoices/1").status() == 200
    }

    expect outcome(firm.remove(3)) == "422 not_imported"
    expect lists_and_reports(firm) == before
    expect firm.sell(Sale {}).text_at("number") == "FV/2027/2"

    expect firm.remove(created(firm.correct(`{'line_id':2,'quantity':8}`))).status() == 404
    expect outcome(firm.remove(3)) == "422 not_imported"
  })
}

test "importing and removing leaves every list and report as it was" {
  with_server(() => {
    firm = firm_in_january()
    _ = created(firm.bring_in(discounted("FS 18/2026")))
    _ = created(firm.correct(`{'line_id':1,'quantity':8}`))
    before = lists_and_reports(firm)
    for _ in 0..2 {
      expect firm.remove(created(firm.bring_in(discounted()))).status() == 204
      expect lists_and_reports(firm) == before
    }
  })
}

test "an earlier correction keeps its number and date until its last invoice is removed" {
  with_server(() => {
    firm = firm_in_january()
    ids = [discounted(), discounted("FS 18/2026")].map(sent => created(firm.bring_in(sent)))
    expect firm.billing() == ["2000.00 -200.00 1800.00 8643.00 -864.30 7778.70"]

    expect firm.remove(ids[0]).status() == 204
    expect firm.billing() == ["1000.00 -100.00 900.00 4321.50 -432.15 3889.35"]
    history = firm.manager.get("/lines/2/history")
    expect history.int_at("items.size") == 2 and history.text_at("items.1.as_of") == "KFS 2/2026"

    redated = discounted(on: "2026-06-16")
    expect outcome(firm.bring_in(redated)) == "409 number_exists"
    expect firm.remove(ids[1]).status() == 204
    expect firm.bring_in(redated).status() == 201
  })
}

test "a series can issue again once the last of its imported numbers is removed" {
  with_server(() => {
    firm = firm_in_january()
    papers = [5, 6].map(at => OldInvoice { ..paper("FV/2027/{at}"), issued_on: "2027-01-04" })
    ids = papers.map(sent => created(firm.bring_in(sent)))
    expect firm.remove(ids[0]).status() == 204
    expect outcome(firm.sell(Sale {})) == "409 series_in_use"
    expect firm.remove(ids[1]).status() == 204
    expect firm.sell(Sale {}).text_at("number") == "FV/2027/1"
    expect outcome(firm.bring_in(papers[0])) == "409 series_in_use"
  })
}

test "a new request that names a removed import is answered as before it existed" {
  with_server(() => {
    firm = firm_in_january()
    change = `{'line_id':1,'quantity':8}`
    before = [firm.request(change), firm.request_discount("10", [1])]
    expect firm.remove(created(firm.bring_in(paper()))).status() == 204

    after = [firm.request(change), firm.request_discount("10", [1])]
    expect after.map(outcome) == ["422 unknown_line", "422 unknown_invoice"]
    expect after.map(reply => reply.body) == before.map(reply => reply.body)
    expect firm.manager.get("/drafts").int_at("items.size") == 0
  })
}

// ## Drafts and corrections from before the removal

test "an import stays once the service has corrected it, even to nothing or back again" {
  with_server(() => {
    firm = firm_in_january()
    id = created(firm.bring_in(OldInvoice { lines: [hours("5", "100"), hours("5", "100")] }))
    for quantity in [4, 0, 5] {
      correction = firm.correct("\{'line_id':2,'quantity':{quantity}}")
      before = lists_and_reports(firm)
      expect outcome(firm.remove(id)) == "409 corrected_since"
      expect lists_and_reports(firm) == before
      expect firm.manager.get("/corrections/{created(correction)}").body == correction.body
    }

    expect outcome(firm.bring_in(paper())) == "409 number_exists"
  })
}

// Draft 1 is a discount over invoice 1, which is new, and invoice 2, which is imported.
fn firm_with_discount(amount: Str) -> Firm {
  firm = firm_in_january()
  ids = [firm.sell(Sale {}), firm.bring_in(paper())].map(created)
  _ = created(firm.request_discount(amount, ids))
  firm
}

const no_share_for_the_import: Str = "0.01"

test "a pending draft that read a removed line is stale, and is otherwise shown as it was" {
  with_server(() => {
    firm = firm_with_discount(each("100", no_share_for_the_import))
    unrelated = firm.request(`{'line_id':1,'quantity':8}`)
    draft = firm.manager.get("/drafts/1")
    expect firm.remove(2).status() == 204
    if each(false, true) { _ = created(firm.bring_in(paper())) }

    expect outcome(firm.issue(1)) == "409 stale"
    expect firm.manager.get("/drafts").json_at("items.0.is_stale") == "true"
    expect firm.manager.get("/drafts/1").body.replace(`"is_stale":true`, `"is_stale":false`)
      == draft.body
    expect firm.manager.post("/drafts/1/withdraw", "").status() == 204

    expect firm.manager.get("/drafts/2").body == unrelated.body
    expect firm.issue(2).text_at("number") == "KOR/2027/1"
  })
}

test "a rejected or withdrawn draft outlasts its import" {
  with_server(() => {
    firm = firm_with_discount("100")
    closed = if each(true, false) {
      firm.accountant.post("/drafts/1/reject", `{"reason":"The rate is wrong"}`)
    } else {
      firm.manager.post("/drafts/1/withdraw", "")
    }

    expect closed.status() == 204
    draft = firm.manager.get("/drafts/1")
    expect firm.remove(2).status() == 204
    expect firm.manager.get("/drafts/1").body == draft.body
  })
}

test "an issued discount holds an import only if it gave it a share, and never changes" {
  (amount, status) = each(("100", 409), (no_share_for_the_import, 204))
  with_server(() => {
    firm = firm_with_discount(amount)
    correction = firm.issue(1)
    draft = firm.manager.get("/drafts/1")
    expect firm.remove(2).status() == status
    expect firm.manager.get("/corrections/{created(correction)}").body == correction.body
    expect firm.manager.get("/drafts/1").body == draft.body
  })
}

// ## Races, failures and repeats

test "of eight removals at once, one removes the import" {
  with_server(() => {
    firm = firm_in_january()
    id = created(firm.bring_in(each(paper(), discounted())))
    expect tasks.map_index(8, _ => firm.remove(id).status()).sorted()
      == [204, 404, 404, 404, 404, 404, 404, 404]
  })
}

test "an import that's removed as its correction is issued ends up as just one of those" {
  set_time_limit(2m)
  with_server(() => {
    firm = firm_with_discount("100")
    ends = simulate(only: [], () => tasks.map_index(2, at => {
      outcome(if at == 0 { firm.remove(2) } else { firm.issue(1) })
    }))

    if ends[0] == "204" {
      expect ends[1] == "409 stale"
      expect firm.billing() == ["1000.00 0.00 1000.00 4321.50 0.00 4321.50"]
    } else {
      expect ends == ["409 corrected_since", "201"]
      expect firm.billing() == ["2000.00 -100.00 1900.00 8643.00 -432.14 8210.86"]
    }
  })
}

test "whatever fails, a removal takes all of its import or nothing, and a retry finishes it" {
  set_time_limit(5m)
  with_server(() => {
    firm = Firm()
    without_it = lists_and_reports(firm)
    id = created(firm.bring_in(discounted()))
    with_it = lists_and_reports(firm)
    retrying = firm.retrying()
    first = simulate(() => retrying.remove(id))

    left = lists_and_reports(firm)
    expect left == without_it or (left == with_it and first.end is not :status(204))
    expect retrying.remove(id).status() == 204
    expect lists_and_reports(firm) == without_it
    expect firm.bring_in(discounted(on: "2026-06-16")).status() == 201
  })
}

test "a late repeat of a removed import doesn't bring it back" {
  with_server(() => {
    firm = firm_in_january()
    retrying = firm.retrying()
    expect firm.remove(created(retrying.bring_in(paper()))).status() == 204
    expect outcome(retrying.bring_in(paper())) == "409 already_done"
    expect firm.manager.get("/invoices").int_at("items.size") == 0
  })
}
