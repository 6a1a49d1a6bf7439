import keys
import server/scenarios { Reply, day, kill, start, wait }
import ./firm { Firm, fake_keys, hours, with_server }
import ./replies { amounts_at, created, outcome }

with scenarios, Keys, keys.KeyChecks = fake_keys()

// The clock starts on 2027-03-01. Time passes quickest while the server is off.
fn skip_days(days: Int) {
  kill()
  wait(day * days)
  start([])
}

fn acknowledge(firm: Firm, id: Int, on_day: Str) -> Reply {
  body = json.object().put("acknowledged_on", on_day).finish()
  firm.accountant.put("/corrections/{id}/acknowledgement", body)
}

test "a correction is reported until its acknowledgement is recorded" {
  with_server(() => {
    firm = Firm()
    _ = created(firm.invoice("4", [hours("10", "100"), hours("10", "50")]))
    first = created(firm.correct(`{'line_id':1,'quantity':8},{'line_id':2,'quantity':9}`))
    skip_days(3)
    _ = created(firm.correct(`{'line_id':1,'quantity':9}`))
    _ = created(firm.request(`{'line_id':1,'quantity':1}`))

    report = firm.manager.get("/reports/unacknowledged")
    expect report.int_at("items.size") == 2 and report.int_at("items.0.days_waiting") == 3
    expect amounts_at(report, "items.0.difference") == "-250.00 -57.50 -1000.00 -230.00"
    expect amounts_at(report, "items.1.difference") == "100.00 23.00 400.00 92.00"
    expect firm.manager.get("/reports/unacknowledged?client_id=2").int_at("items.size") == 0

    expect acknowledge(firm, first, "2027-03-01").status() == 204
    expect acknowledge(firm, first, "2027-03-04").status() == 204
    expect firm.manager.get("/corrections/{first}").text_at("acknowledged_on") == "2027-03-04"
    left = firm.manager.get("/reports/unacknowledged?client_id=1")
    expect left.int_at("items.size") == 1 and left.text_at("items.0.number") == "KOR/2027/2"

    expect firm.accountant.delete("/corrections/{first}/acknowledgement").status() == 204
    expect firm.manager.get("/reports/unacknowledged").body == report.body
  })
}

test "an acknowledgement needs an accountant, a correction and a day that it could have come on" {
  with_server(() => {
    firm = Firm()
    invoice = created(firm.invoice("4", [hours("10", "100")]))
    id = created(firm.correct(`{'line_id':1,'quantity':8}`))
    expect acknowledge(Firm { ..firm, accountant: firm.manager }, id, "2027-03-01").status() == 403
    expect acknowledge(firm, invoice, "2027-03-01").status() == 404
    expect outcome(acknowledge(firm, id, "2027-02-28")) == "422 wrong_date"
    expect outcome(acknowledge(firm, id, "2027-03-02")) == "422 wrong_date"
  })
}

test "an acknowledgement can be removed only while there is one" {
  with_server(() => {
    firm = Firm()
    _ = created(firm.invoice("4.25", [hours("10", "100")]))
    id = created(firm.correct(`{'line_id':1,'quantity':8}`))
    path = "/corrections/{id}/acknowledgement"
    expect firm.accountant.delete(path).status() == 404
    expect acknowledge(firm, id, "2027-03-01").status() == 204
    expect firm.accountant.delete(path).status() == 204
    expect firm.accountant.delete(path).status() == 404
  })
}

test "billing is reported for each project, with a shared discount in its own period" {
  with_server(() => {
    firm = Firm()
    second = Firm { ..firm, project_id: firm.add_project(client_id: 1) }
    _ = firm.add_project(firm.add_client("USD"))
    _ = created(firm.invoice("4", [hours("20", "100"), hours("10", "100")]))
    _ = created(second.invoice("4.5", [hours("10", "100")]))
    skip_days(1)
    _ = created(firm.issue(created(firm.request_discount("400", [1, 2]))))
    _ = created(firm.request(`{'line_id':1,'quantity':0}`))

    idle = "0.00 0.00 0.00 0.00 0.00 0.00"
    expect firm.billing() == [
      "3000.00 -300.00 2700.00 12000.00 -1200.00 10800.00",
      "1000.00 -100.00 900.00 4500.00 -450.00 4050.00",
      idle,
    ]
    expect firm.billing("?to=2027-03-01")[1] == "1000.00 0.00 1000.00 4500.00 0.00 4500.00"
    expect firm.billing("?from=2027-03-02")[1] == "0.00 -100.00 -100.00 0.00 -450.00 -450.00"
    expect firm.billing("?client_id=2") == [idle]
    expect outcome(firm.manager.get("/reports/billing?from=2027-03-02&to=2027-03-01"))
      == "422 wrong_date"
  })
}
