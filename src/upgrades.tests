// What an older build saved still works after an upgrade.
import keys
import sql
import server/db { Schema }
import server/scenarios { Reply }
import server/test_db
import ./database { Migrations }
import ./firm { Firm, OldInvoice, admin, fake_keys, hire, hours, with_server, with_token }
import ./main
import ./replies { amounts_at, created }
import ./rows {
  Correction, DocumentRow, Invoice, RawValues, StateRow, cancelled_state, commit, commit_all,
  earlier_correction, earlier_document, first_state, imported,
}

with scenarios, Keys, keys.KeyChecks = fake_keys()

// How many of the migrations each had. A comment names the first that it lacked.
table OlderBuild     | step_count: Int {
  before_sealing     | 26  // create_sealing_functions
  before_removals    | 56  // create_removal
  before_date_checks | 62  // check_drafts_by_key
}

// Starts the server on a database in which that build had saved these rows, in one transaction.
fn upgrade_from(build: OlderBuild, saved: [Sql], scene: fn()) {
  test_db.run(main.main, Migrations.steps[..build.step_count], autostart: false, () => {
    expect commit_all(saved) == "saved"
    scenarios.start([])
    expect scenarios.becomes_true(1m, () => admin().get("/healthz").end is :status(200))
    scene()
  })
}

fn staff_and_project() -> List<Sql> {
  [
    "insert into account (name, role) values ('ola', 'accountant'), ('piotr', 'manager')",
    "insert into client (name, address, currency) values ('Acme', 'Berlin', 'EUR')",
    "insert into project (name, client_id, manager_id) values ('Portal', 1, 3)",
  ]
}

// The firm that `staff_and_project` saved, with new tokens.
fn older_firm() -> Firm {
  staff = [2, 3].map(id => {
    with_token("account {id}", admin().post("/accounts/{id}/token", "").text_at("token"))
  })

  Firm { accountant: staff[0], manager: staff[1], manager_id: 3, project_id: 1 }
}

// ## Invoices, drafts and tokens

// An invoice, and a pending draft that would cancel its line.
fn older_books(invoice: Invoice = Invoice {}) -> List<Sql> {
  var statements = staff_and_project()
  statements.append(
    Invoice { ..invoice, document: DocumentRow { kind: "invoice", series: "FV" } }.statements()
  )
  statements.push("insert into draft (client_id, reason, requested_by) values (1, 'Hours', 3)")
  statements.push("insert into draft_line values (1, 3, 1, 0, 50, 0, 'vat_23')")
  statements
}

test "an invoice from before the upgrade can be corrected, and can't grow" {
  upgrade_from(:before_sealing, older_books(), () => {
    expect commit("insert into line values (4, 100, 2, 'Extra', 'h')")
      .contains("line_comes_with_its_invoice")
    expect commit("update draft set saved_in = pg_current_xact_id()")
      .contains("draft_keeps_its_request")

    correction = hire("ewa", "accountant").1.post("/drafts/1/issue", "")
    expect correction.text_at("number") == "KOR/2027/1"
    expect amounts_at(correction, "total.difference") == "-50.00 -11.50 -200.00 -46.00"
  })
}

// Line 3 had a discount of 10, and has been cancelled. Draft 2 would bring it back without that.
fn older_cancellation() -> List<Sql> {
  discounted = StateRow { ..first_state, unit_price: 60, discount: 10 }
  var statements = older_books(Invoice { states: [discounted] })
  statements.append(
    Correction { document: DocumentRow { id: 101 }, states: [cancelled_state] }.statements()
  )
  statements.push("insert into draft (client_id, reason, requested_by) values (1, 'Undo', 3)")
  statements.push("insert into draft_line values (2, 3, 2, 1, 60, 0, 'vat_23')")
  statements
}

test "a line cancelled before the upgrade gets its discount back, and an older draft stays as it is" {
  upgrade_from(:before_sealing, older_cancellation(), () => {
    firm = older_firm()
    draft = firm.request(`{'line_id':3,'quantity':1,'unit_price':60}`)
    expect amounts_at(draft, "total.after") == "50.00 11.50 200.00 46.00"
    for older in [firm.manager.get("/drafts/2"), firm.issue(2)] {
      expect amounts_at(older, "total.after") == "60.00 13.80 240.00 55.20"
    }
  })
}

test "a correction or a draft from before the upgrade gives its invoice's dates" {
  upgrade_from(:before_sealing, older_cancellation(), () => {
    for path in ["/corrections/101", "/drafts/1", "/drafts/2"] {
      expect_refers_to(admin().get(path), admin().get("/invoices/100"))
    }
  })
}

fn expect_refers_to(document: Reply, invoice: Reply) {
  expect document.int_at("invoices.size") == 1
  for name in ["id", "number", "issued_on", "sold_on", "exchange_rate", "rate_date"] {
    expect document.json_at("invoices.0.{name}") == invoice.json_at(name)
  }
}

test "an older invoice can be shown, corrected and cancelled, whatever its dates and rate" {
  (sold_on, rate_date) = each(("9999-01-01", "2000-01-01"), ("2000-01-01", "2026-02-26"))
  with_server(() => {
    firm = Firm()
    _ = created(firm.invoice("4.3", [hours("1", "100")]))
    expect RawValues { sold_on, rate_date, rate: "43" }.save() == "saved"

    for path in ["/invoices/9", "/invoices/9/current"] {
      expect firm.manager.get(path).text_at("sold_on") == sold_on
    }

    for (change, left) in [("'unit_price':10", "430.00"), ("'quantity':0", "0.00")] {
      correction = firm.correct("\{'line_id':9,{change}}")
      expect correction.json_at("total.after.gross_pln") == left
      expect_refers_to(correction, firm.manager.get("/invoices/9"))
    }
  })
}

test "a second token for ADMIN_TOKEN's account ends with the upgrade" {
  stored: Sql = "update account set token_hash = sha256('a token from an older build')"
  upgrade_from(:before_sealing, [stored], () => {
    expect with_token("old", "a token from an older build").get("/accounts").status() == 401
    expect commit(stored).contains("first_admin_has_no_stored_token")
  })
}

// ## Imports and dates

test "an import from before there were removals can be removed, and imported again" {
  paper =
    imported("FS 17/2026").statements() + earlier_correction(earlier_document, cancelled_state)
  upgrade_from(:before_removals, staff_and_project() + paper, () => {
    firm = older_firm()
    expect firm.remove(100).status() == 204
    expect firm.bring_in(OldInvoice {}).status() == 201
    expect firm.bring_in(OldInvoice { number: "KFS 1" }).status() == 201
  })
}

// Its one line has the same id, and is 10 hours at 100.
fn import_sold_in_2062(id: Int, number: Str) -> List<Sql> {
  state = StateRow {
    line_id: id,
    version: 1,
    quantity: 10,
    unit_price: 100,
    net: 1000,
    vat: 230,
    net_pln: 4321.5,
    vat_pln: 993.95,
  }

  [
    DocumentRow { ..imported(number).document, id }.insert(),
    "insert into invoice values ({id}, 1, '2062-03-31', 4.3215, '2062-03-30')",
    "insert into line values ({id}, {id}, 1, 'Work', 'h', 'vat_23')",
    state.insert(id),
  ]
}

test "an older import is shown, corrected and removed, whatever its number and dates" {
  saved = import_sold_in_2062(100, "FS 1/2026 ") + import_sold_in_2062(101, "FS 2/2026")
  upgrade_from(:before_date_checks, staff_and_project() + saved, () => {
    firm = older_firm()
    listed = firm.manager.get("/invoices")
    for row, number in ["FS 1/2026 ", "FS 2/2026"] {
      shown = firm.manager.get("/invoices/{100 + row}")
      fields: List<(Str, Str)> = [
        ("number", number),
        ("sold_on", "2062-03-31"),
        ("rate_date", "2062-03-30"),
      ]
      for (name, value) in fields {
        expect shown.text_at(name) == value and listed.text_at("items.{row}.{name}") == value
      }
    }

    correction = firm.correct(`{'line_id':100,'quantity':8}`)
    expect amounts_at(correction, "total.difference") == "-200.00 -46.00 -864.30 -198.79"
    expect correction.text_at("lines.0.follows") == "FS 1/2026 "
    expect firm.remove(101).status() == 204
  })
}

test "a series whose dates fell before the upgrade carries on" {
  first = DocumentRow { kind: "invoice", series: "FV" }
  var saved = Invoice { document: first }.statements()
  saved.append([
    DocumentRow { ..first, id: 101, sequence: 2, issued_on: "2027-02-28" }.insert(),
    "insert into invoice values (101, 1, '2027-02-28', 4, '2027-02-26')",
    "insert into line values (4, 101, 1, 'Work', 'h')",
    StateRow { ..first_state, line_id: 4 }.insert(101),
  ])

  upgrade_from(:before_date_checks, staff_and_project() + saved, () => {
    firm = older_firm()
    expect firm.manager.get("/invoices/101").text_at("issued_on") == "2027-02-28"
    _ = created(firm.correct(`{'line_id':4,'quantity':0}`))
    next = firm.invoice("4", [hours("1", "100")])
    expect next.text_at("number") == "FV/2027/3" and next.text_at("issued_on") == "2027-03-01"
  })
}
