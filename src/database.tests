// The database refuses a write that would break a rule, whichever program sends it.
import keys
import sql
import server/db { Db }
import server/scenarios { Reply }
import server/test_db
import ./firm {
  Firm, OldInvoice, admin, earlier, fake_keys, firm_with_draft, hire, hours, with_server,
  with_token,
}
import ./main
import ./money { Currency, Money }
import ./pricing { Tax }
import ./printed { OddCoins }
import ./replies { amounts_at, created }

with scenarios, Keys, keys.KeyChecks = fake_keys()

// Sends the statements in one transaction. Returns "saved", or why that was refused.
fn commit_all(statements: [Sql]) -> Text {
  with db.Pool = db.new_pool(), Db = test_db.of_scene() {
    db.transaction(tx => {
      for statement in statements { tx.execute(db.unchecked(statement)) }
    }) catch e {
      return "{e.detail()}"
    }
  }

  "saved"
}

fn commit(statement: Sql) -> Text { commit_all([statement]) }

// ## Documents written by hand
// With its defaults, each of these records is right for `firm_with_draft`. So a test spoils one
// thing at a time, and then saves the unspoiled one.

data DocumentRow {
  id: Int = 100,
  kind: Text = "correction",
  series: Text = "KOR",
  sequence: Int = 1,
  issued_by: Int = 2,
  client_id: Int = 1,
  currency: Text = "EUR",
  issued_on: Text = "2027-03-01",
  imported_as: Text? = none,  // It then has this number, and no series.
}

fn DocumentRow.insert(self) -> Sql {
  if @imported_as is some(number) {
    return """
      insert into document (
        id, kind, imported, number, year, issued_on, issued_by,
        client_id, buyer_name, buyer_address, currency)
      values (
        {@id}, {@kind}, true, {number}, 2027, {@issued_on}::text::date, {@issued_by},
        {@client_id}, 'Acme', 'Berlin', {@currency})
      """
  }

  """
    insert into document (
      id, kind, series, year, sequence, issued_on, issued_by,
      client_id, buyer_name, buyer_address, currency)
    values (
      {@id}, {@kind}, {@series}, 2027, {@sequence}, {@issued_on}::text::date, {@issued_by},
      {@client_id}, 'Acme', 'Berlin', {@currency})
    """
}

data StateRow {
  line_id: Int = 1,
  version: Int = 2,
  quantity: Int = 1,
  unit_price: Money = 50,
  discount: Money = 0,
  tax: Text = "vat_23",
  net: Money = 50,
  vat: Money = 11.5,
  net_pln: Money = 200,
  vat_pln: Money = 46,
}

fn StateRow.insert(self, document_id: Int) -> Sql {
  """
    insert into line_state (
      line_id, version, document_id, quantity, unit_price, discount, tax, net, vat, net_pln, vat_pln)
    values (
      {@line_id}, {@version}, {document_id}, {@quantity}, {@unit_price}, {@discount}, {@tax},
      {@net}, {@vat}, {@net_pln}, {@vat_pln})
    """
}

data Correction {
  document: DocumentRow = DocumentRow {},
  draft_id: Int = 1,
  states: List<StateRow> = [StateRow {}],
  draft_status: Text = "issued",
}

fn Correction.statements(self) -> List<Sql> {
  var statements: List<Sql> = [
    @document.insert(),
    "insert into correction values ({@document.id}, {@draft_id})",
    "update draft set status = {@draft_status} where id = {@draft_id} and status = 'pending'",
  ]
  for state in @states { statements.push(state.insert(@document.id)) }
  statements
}

fn Correction.save(self) -> Text { commit_all(@statements()) }
fn correct_to(state: StateRow) -> Text { Correction { states: [state] }.save() }

// An invoice of one line, whose id is 3.
data Invoice {
  document: DocumentRow = DocumentRow { kind: "invoice", series: "FV", sequence: 2 },
  project_id: Int = 1,
  rate: Int = 4,
  states: List<StateRow> = [first_state],
  odd_coins: OddCoins? = none,
}

const first_state = StateRow { line_id: 3, version: 1 }

fn Invoice.insert_line(self) -> Sql {
  odd = @odd_coins else return "insert into line values (3, {@document.id}, 1, 'Work', 'h')"
  """
    insert into line
    values (3, {@document.id}, 1, 'Work', 'h', {odd.tax}, {odd.vat}, {odd.net_pln}, {odd.vat_pln})
    """
}

fn Invoice.statements(self) -> List<Sql> {
  var statements: List<Sql> = [
    @document.insert(),
    "insert into invoice values ({@document.id}, {@project_id}, '2027-02-28', {@rate}, '2027-02-26')",
    @insert_line(),
  ]
  for state in @states { statements.push(state.insert(@document.id)) }
  statements
}

fn Invoice.save(self) -> Text { commit_all(@statements()) }

// ## Numbers

test "a number can't be skipped, repeated, changed or taken back" {
  with_server(() => {
    _ = created(firm_with_draft().request(`{'line_id':2,'unit_price':50}`))
    second = Correction { draft_id: 2, states: [StateRow { line_id: 2 }] }
    expect Correction { document: DocumentRow { sequence: 2 } }.save().contains("no_gaps")
    expect Correction {}.save() == "saved"

    for (sequence, expected) in [(1, "no_repeats"), (3, "no_gaps"), (2, "saved")] {
      document = DocumentRow { id: 101, sequence }
      expect Correction { ..second, document }.save().contains(expected)
    }

    expect commit("update document set buyer_name = 'Other'").contains("document_is_final")
    expect commit("""
      with states as (delete from line_state where document_id = 101),
        body as (delete from correction where id = 101)
      delete from document where id = 101
      """)
      .contains("document_is_kept")
  })
}

test "a document isn't dated before the one that precedes it in its series" {
  issued_on = each("2027-03-01", "2027-03-02")
  with_server(() => {
    _ = created(firm_with_draft().request(`{'line_id':2,'unit_price':50}`))
    expect Correction {}.save() == "saved"

    for (day, expected) in [("2027-02-28", "dates_never_fall"), (issued_on, "saved")] {
      document = DocumentRow { id: 101, sequence: 2, issued_on: day }
      correction = Correction { document, draft_id: 2, states: [StateRow { line_id: 2 }] }
      expect correction.save().contains(expected)
      invoice = Invoice { document: DocumentRow { ..Invoice {}.document, id: 102, issued_on: day } }
      expect invoice.save().contains(expected)
    }
  })
}

test "a number isn't used up without a whole invoice or correction behind it" {
  with_server(() => {
    firm = firm_with_draft()
    (correction, invoice) = (Correction {}.statements(), Invoice {}.statements())
    stateless_line: Sql = "insert into line values (4, 100, 2, 'Extra', 'h')"
    expect commit(DocumentRow {}.insert()).contains("document_is_whole")
    for count in 1..correction.size {
      expect commit_all(correction[..count]).contains("document_is_whole")
    }

    for count in 1..invoice.size {
      expect commit_all(invoice[..count]).contains("document_is_whole")
    }

    expect commit_all(invoice + [stateless_line]).contains("document_is_whole")

    // Nor does either take its number from the other's series.
    expect Invoice { document: DocumentRow {} }.save().contains("document_is_whole")
    expect Correction { document: Invoice {}.document }.save().contains("document_is_whole")
    expect commit("insert into correction values (1, 1)").contains("comes_with_its_number")
    expect firm.issue(1).text_at("number") == "KOR/2027/1"
    expect commit(
      "insert into invoice select id, 1, issued_on, 4, issued_on from document where kind = 'correction'"
    ).contains("comes_with_its_number")
  })
}

const as_usual = OddCoins { tax: :vat_23, vat: 0, net_pln: 0, vat_pln: 0 }

fn imported(number: Str) -> Invoice {
  Invoice { document: DocumentRow { kind: "invoice", imported_as: number }, odd_coins: as_usual }
}

test "an imported number is no other document's, and shares no year with a series" {
  with_server(() => {
    firm = Firm()
    _ = created(firm.invoice("4", [hours("1", "100")]))
    _ = created(firm.bring_in(OldInvoice {}))
    _ = created(firm.request(`{'line_id':1,'unit_price':50}`))
    expect imported("FS 17/2026").save().contains("number_has_one_document")
    for number in ["FV/2027/1", "FV/2027/7"] {
      expect imported(number).save().contains("series_has_its_year_to_itself")
    }

    expect imported("KOR/2027/3").save() == "saved"
    expect Correction { document: DocumentRow { id: 101 } }.save()
      .contains("series_has_its_year_to_itself")
  })
}

// ## Chains

test "a line's chain can't fork, skip a link, leave its rate or keep a remainder" {
  with_server(() => {
    firm = firm_with_draft()
    _ = created(firm.request(`{'line_id':1,'unit_price':50}`))
    expect correct_to(StateRow { version: 1 }).contains("no_forks")
    expect correct_to(StateRow { version: 3 }).contains("no_missing_link")
    expect correct_to(StateRow { net_pln: 210, vat_pln: 48.3 })
      .contains("state_keeps_original_rate")
    expect correct_to(StateRow { net: 0, vat: 0, net_pln: 0, vat_pln: 1 }).contains("nothing_left")
    expect correct_to(StateRow {}) == "saved"

    // Draft 2 was made from version 1 too.
    document = DocumentRow { id: 101, sequence: 2 }
    stale = Correction { document, draft_id: 2, states: [StateRow { version: 3 }] }
    expect stale.save().contains("state_follows_its_draft")
  })
}

test "a corrected line has the terms that its draft asked for" {
  with_server(() => {
    _ = firm_with_draft()
    for state in [
      StateRow { quantity: 2, net: 100, vat: 23, net_pln: 400, vat_pln: 92 },
      StateRow { unit_price: 100, net: 100, vat: 23, net_pln: 400, vat_pln: 92 },
      StateRow { discount: 50, net: 0, vat: 0, net_pln: 0, vat_pln: 0 },
      StateRow { tax: "exempt", vat: 0, vat_pln: 0 },
    ] {
      expect correct_to(state).contains("states_are_as_requested")
    }

    unasked = Correction { states: [StateRow {}, StateRow { line_id: 2 }] }
    expect unasked.save().contains("states_are_as_requested")
    expect correct_to(StateRow {}) == "saved"
  })
}

fn earlier_correction(document: DocumentRow, state: StateRow) -> List<Sql> {
  [document.insert(), state.insert(document.id)]
}

const earlier_document = DocumentRow { id: 101, imported_as: "KFS 1" }

test "a correction has no draft only if it's imported with its invoice, for the same client" {
  with_server(() => {
    client_id = firm_with_draft().add_client("EUR")
    invoice = imported("FS 1").statements()
    state = StateRow { line_id: 3, quantity: 0, net: 0, vat: 0, net_pln: 0, vat_pln: 0 }
    correction = earlier_correction(earlier_document, state)
    for statements in [
      Invoice {}.statements() + correction,
      invoice + earlier_correction(earlier_document, StateRow { ..state, line_id: 1 }),
      invoice + earlier_correction(DocumentRow { ..earlier_document, client_id }, state),
      invoice
        + earlier_correction(DocumentRow { ..earlier_document, issued_on: "2027-02-28" }, state),
    ] {
      expect commit_all(statements).contains("earlier_correction_follows_its_import")
    }

    expect commit_all(invoice + [StateRow { ..state, line_id: 1 }.insert(100)])
      .contains("state_follows_its_draft")
    expect commit_all(invoice + correction[..1]).contains("document_is_whole")
    expect commit_all(invoice + correction) == "saved"

    late = DocumentRow { id: 102, imported_as: "KFS 2" }
    expect commit_all(earlier_correction(late, StateRow { ..state, version: 3 }))
      .contains("earlier_correction_follows_its_import")
  })
}

// ## Drafts

test "a draft can't be issued in part" {
  with_server(() => {
    both = `{'line_id':1,'unit_price':50},{'line_id':2,'unit_price':50}`
    draft_id = created(firm_with_draft().request(both))
    expect Correction { draft_id }.save().contains("correction_leaves_nothing_out")
    expect Correction { draft_id, states: [StateRow {}, StateRow { line_id: 2 }] }.save() == "saved"
  })
}

test "a discount can't be issued once a line that got no share has been corrected, even back again" {
  with_server(() => {
    firm = firm_with_draft()
    draft_id = created(firm.request_discount("0.01", [1]))
    is_stale = each(false, true)
    if is_stale {
      for quantity in [2, 1] {
        _ = created(firm.correct("\{'line_id':2,'quantity':{quantity}}"))
      }
    }

    document = DocumentRow { sequence: if is_stale { 3 } else { 1 } }
    share = StateRow {
      unit_price: 100,
      discount: 0.01,
      net: 99.99,
      vat: 23,
      net_pln: 399.96,
      vat_pln: 91.99,
    }

    expect Correction { document, draft_id, states: [share] }.save()
      .contains(if is_stale { "correction_leaves_nothing_out" } else { "saved" })
  })
}

test "a draft is marked as issued exactly when it has a correction" {
  with_server(() => {
    firm = firm_with_draft()
    expect commit("update draft set status = 'issued'").contains("issued_draft_has_its_correction")
    for (status, rule) in [
      ("issued", "issued_draft_has_its"),
      ("rejected", "draft_starts_pending"),
    ] {
      expect commit("insert into draft values (9, {status}, 1, 'None', 3)").contains(rule)
    }

    expect Correction { draft_status: "pending" }.save().contains("correction_closes_its_draft")

    expect firm.manager.post("/drafts/1/withdraw", "").status() == 204
    expect Correction {}.save().contains("correction_closes_its_draft")
  })
}

// ## Amounts

test "a line's amounts follow from its terms, on a correction or an invoice" {
  with_server(() => {
    _ = firm_with_draft()
    for state in [
      StateRow { net: 30, vat: 6.9, net_pln: 120, vat_pln: 27.6 },
      StateRow { vat: 11.51 },
      StateRow { vat_pln: 45.99 },
      StateRow { quantity: 0, unit_price: 999, tax: "exempt", net: 30, net_pln: 120, vat_pln: 77 },
      StateRow { tax: "vat_99", vat: 0, vat_pln: 0 },
      StateRow { quantity: -1, unit_price: -50 },
      StateRow { unit_price: 40, discount: -10 },
    ] {
      expect correct_to(state).contains("amounts_follow_their_terms")
      invoice = Invoice { states: [StateRow { ..state, line_id: 3, version: 1 }] }
      expect invoice.save().contains("amounts_follow_their_terms")
    }

    expect Invoice {}.save() == "saved"
  })
}

test "a line in yen has no cents" {
  with_server(() => {
    firm = firm_with_draft()
    project_id = firm.add_project(firm.add_client("JPY"))
    document = DocumentRow { ..Invoice {}.document, client_id: 2, currency: "JPY" }
    whole = StateRow { ..first_state, unit_price: 49.5, vat: 12 }
    for (state, expected) in [
      (StateRow { ..whole, vat: 11.5 }, "amounts_follow_their_terms"),
      (
        StateRow { ..whole, net: 49.5, vat: 11, net_pln: 198, vat_pln: 45.54 },
        "amounts_follow_their_terms",
      ),
      (
        StateRow { ..whole, discount: 0.5, net: 49.5, vat: 11, net_pln: 198, vat_pln: 45.54 },
        "amounts_follow_their_terms",
      ),
      (whole, "saved"),
    ] {
      expect Invoice { document, project_id, states: [state] }.save().contains(expected)
    }
  })
}

const odd_state = StateRow { ..first_state, vat: 11.6, net_pln: 199.9, vat_pln: 46.01 }
const odd_coins = OddCoins { tax: :vat_23, vat: 0.1, net_pln: -0.1, vat_pln: 0.01 }

test "only an import has printed amounts, which are near the usual ones and give its odd coins" {
  with_server(() => {
    _ = firm_with_draft()
    paper = Invoice { ..imported("FS 1"), states: [odd_state], odd_coins }
    for (state, expected) in [
      (StateRow { ..odd_state, net_pln: 199.89 }, "state_keeps_original_rate"),
      (StateRow { ..odd_state, vat: 11.61 }, "amounts_follow_their_terms"),
      (StateRow { ..odd_state, vat_pln: 45.89 }, "amounts_follow_their_terms"),
      (
        StateRow { ..odd_state, tax: "exempt", vat: 0.01, vat_pln: 0 },
        "amounts_follow_their_terms",
      ),
      (StateRow { ..odd_state, vat_pln: 46 }, "odd_coins_are_as_printed"),
    ] {
      expect Invoice { ..paper, states: [state] }.save().contains(expected)
    }

    expect Invoice { ..paper, odd_coins: none }.save().contains("odd_coins_are_as_printed")
    expect Invoice { states: [odd_state], odd_coins }.save().contains("odd_coins_are_as_printed")
    expect paper.save() == "saved"
  })
}

test "an import in PLN has the same amounts in both columns" {
  with_server(() => {
    firm = firm_with_draft()
    project_id = firm.add_project(firm.add_client("PLN"))
    document = DocumentRow { ..imported("FS 1").document, client_id: 2, currency: "PLN" }
    odd_vats: List<(Money, Str)> = [(0, "printed_zloty_agree"), (0.01, "saved")]
    for (vat, expected) in odd_vats {
      expect Invoice {
        document,
        project_id,
        rate: 1,
        states: [
          StateRow { ..first_state, vat: first_state.vat + vat, net_pln: 50, vat_pln: 11.51 },
        ],
        odd_coins: OddCoins { ..as_usual, vat, vat_pln: 0.01 },
      }.save().contains(expected)
    }
  })
}

test "a correction of an imported line has exactly the odd coins that apply" {
  with_server(() => {
    firm = firm_with_draft()
    expect Invoice { ..imported("FS 1"), states: [odd_state], odd_coins }.save() == "saved"
    draft_id = created(firm.request(`{'line_id':3,'tax':'vat_8'}`))
    due = StateRow { line_id: 3, tax: "vat_8", vat: 4, net_pln: 199.9, vat_pln: 16 }
    for (state, expected) in [
      (StateRow { ..due, net_pln: 200 }, "state_keeps_original_rate"),
      (StateRow { ..due, vat: 4.1 }, "amounts_follow_their_terms"),
      (StateRow { ..due, vat_pln: 16.01 }, "amounts_follow_their_terms"),
      (due, "saved"),
    ] {
      correction = Correction { document: DocumentRow { id: 101 }, draft_id, states: [state] }
      expect correction.save().contains(expected)
    }
  })
}

// This fails if a currency or a tax treatment is added that the database would price differently.
test "the database accepts the server's amounts in every currency and tax treatment" {
  with_server(() => {
    firm = Firm()
    lines =
      Tax.all.flat_map(tax => [hours("10.5", "95.55", tax.name), hours("0.5", "99", tax.name)])
    for currency in Currency.all {
      project_id = firm.add_project(firm.add_client(currency.name.upper_ascii()))
      rate = if currency == :pln { "1" } else { "4.32150001" }
      _ = created(Firm { ..firm, project_id }.invoice(rate, lines))
    }
  })
}

// ## Values that the server couldn't read

// An invoice of one line and a draft for it, as another program might write them. The amounts do
// follow from the terms.
data Import {
  currency: Text = "EUR",
  issued_on: Text = "2026-03-01",
  sold_on: Text = "2026-02-28",
  rate: Text = "4",
  rate_date: Text = "2026-02-26",
  quantity: Text = "1",
  unit_price: Text = "50",
  discount: Text = "0",
  status: Text = "pending",
  requested_at: Text = "2026-03-01",
  new_quantity: Text = "0",
  new_unit_price: Text = "50",
  new_discount: Text = "0",
  new_tax: Text = "exempt",
}

fn Import.save(self) -> Text {
  commit_all([
    "insert into client values (9, 'Acme', 'Bern', null, {@currency})",
    "insert into project values (9, 'App', 9, 3)",
    """
      insert into document (
        id, kind, series, year, sequence, issued_on, issued_by,
        client_id, buyer_name, buyer_address, currency)
      select 9, 'invoice', 'FV', extract(year from day), 1, day, 2, 9, 'Acme', 'Bern', {@currency}
      from cast({@issued_on}::text as date) as given (day)
      """,
    """
      insert into invoice
      values (9, 9, {@sold_on}::text::date, {@rate}::text::numeric, {@rate_date}::text::date)
      """,
    "insert into line values (9, 9, 1, 'Work', 'h')",
    """
      insert into line_state (
        line_id, version, document_id, quantity, unit_price, discount, tax, net, vat, net_pln, vat_pln)
      select 9, 1, 9, quantity, price, discount, 'exempt', net, net * 0, net * rate, net * rate * 0
      from cast({@quantity}::text as numeric) quantity, cast({@unit_price}::text as numeric) price,
        cast({@discount}::text as numeric) discount, cast({@rate}::text as numeric) rate,
        round(quantity * price - discount, 2) net
      """,
    "insert into draft values (9, 'pending', 9, 'Hours', 3, {@requested_at}::text::timestamptz)",
    """
      insert into draft_line values (
        9, 9, 1, {@new_quantity}::text::numeric, {@new_unit_price}::text::numeric,
        {@new_discount}::text::numeric, {@new_tax})
      """,
    "update draft set status = {@status}",
  ])
}

test "an amount has to be a number" {
  with_server(() => {
    _ = Firm()
    expect Import { quantity: "NaN" }.save().contains("state_is_readable")
    expect Import {}.save() == "saved"
  })
}

fn odd_imports() -> List<Import> {
  var imports: List<Import> = [
    Import { currency: "eur" },
    Import { status: "cancelled" },
    Import { new_tax: "vat_22" },
    Import { quantity: "1000000", unit_price: "10001" },
  ]
  for number in ["NaN", "-1", "101", "1000001", "10000000001"] {
    imports.append([
      Import { rate: number },
      Import { quantity: number, unit_price: "0" },
      Import { quantity: "0", unit_price: number },
      Import { quantity: "2", unit_price: "9000000000", discount: number },
      Import { new_quantity: number, new_unit_price: "0" },
      Import { new_unit_price: number },
      Import { new_quantity: "1", new_unit_price: "10000000000", new_discount: number },
    ])
  }

  for day in ["infinity", "-infinity", "20270-03-01", "2027-03-01 BC"] {
    imports.append([
      Import { issued_on: day },
      Import { sold_on: day },
      Import { rate_date: day },
      Import { requested_at: day },
    ])
  }

  imports
}

test "whatever the database saves, the server can show and correct" {
  set_time_limit(2m)
  written = each(odd_imports())
  with_server(() => {
    firm = Firm()
    if written.save() != "saved" { expect Import {}.save() == "saved" }

    _ = created(firm.correct(`{'line_id':9,'tax':'vat_23'}`))
    for path in ["/clients", "/invoices/9", "/drafts/9", "/reports/billing"] {
      expect firm.manager.get(path).status() == 200
    }
  })
}

// ## What has been issued

test "an invoice can't be changed" {
  with_server(() => {
    _ = created(Firm().invoice("4", [hours("1", "100")]))
    expect commit("update invoice set exchange_rate = 5").contains("invoice_is_final")
    expect commit("update line set description = 'Other'").contains("line_is_final")
    expect commit("update line_state set vat = 0").contains("state_is_final")
    expect commit("delete from line_state").contains("state_is_kept")
  })
}

test "a correction and its draft can't be changed, or issued again" {
  with_server(() => {
    firm = Firm()
    _ = created(firm.invoice("4", [hours("1", "100")]))
    _ = created(firm.correct(`{'line_id':1,'unit_price':50}`))
    expect commit("insert into correction values (1, 1)").contains("issued_once")
    expect commit("update draft set status = 'pending'").contains("closed_draft_is_final")
    expect commit("update draft_line set base_version = 2").contains("draft_line_is_final")
    expect commit("update correction set draft_id = 1").contains("correction_is_final")
    expect commit("delete from correction").contains("correction_is_kept")
  })
}

const third_line: Sql = "insert into line values (3, 1, 3, 'Extra', 'h')"

test "an invoice can't gain a line" {
  with_server(() => {
    firm = firm_with_draft()
    invoice = firm.manager.get("/invoices/1")
    its_state = first_state.insert(document_id: 1)
    expect commit(third_line).contains("line_comes_with_its_invoice")
    expect commit_all([third_line, its_state]).contains("line_comes_with_its_invoice")
    expect firm.manager.get("/invoices/1").body == invoice.body
  })
}

fn ask_for_50(draft_id: Int, line_id: Int) -> Sql {
  "insert into draft_line values ({draft_id}, {line_id}, 1, 1, 50, 0, 'vat_23')"
}

test "a draft can't gain a line or change hands, and a correction can't gain a state" {
  with_server(() => {
    firm = firm_with_draft()
    expect commit(ask_for_50(1, line_id: 2)).contains("draft_line_comes_with_its_draft")
    changes: List<Sql> = [
      "update draft set saved_in = pg_current_xact_id()",
      "update draft set reason = 'Other'",
      "update draft set requested_by = 2",
    ]
    for change in changes { expect commit(change).contains("draft_keeps_its_request") }

    // This draft has read line 2, and gives it no share.
    id = created(firm.issue(created(firm.request_discount("0.01", [1]))))
    unchanged = StateRow {
      line_id: 2,
      unit_price: 100,
      net: 100,
      vat: 23,
      net_pln: 400,
      vat_pln: 92,
    }

    expect commit(unchanged.insert(id)).contains("state_comes_with_its_document")
  })
}

// ## Removals

fn remove(ids: [Int], removed_by: Int = 2) -> Text {
  commit("insert into removal select id, {removed_by} from document where id = any({ids})")
}

// After one invoice, this is documents 2, 3 and 4.
fn corrected_twice() -> OldInvoice {
  corrections = [8, 7].map(quantity => {
    earlier("KOR/2027/{quantity}", "2027-01-04", "\{'position':1,'quantity':{quantity}}")
  })

  OldInvoice { corrections }
}

test "only an import is removed, by an accountant, whole and for good" {
  with_server(() => {
    _ = created(firm_with_draft().bring_in(corrected_twice()))
    expect remove([1]).contains("only_imports_are_removed")
    expect remove([2, 3, 4], removed_by: 3).contains("removed_by_an_accountant")
    parts: List<List<Int>> = [[2], [3], [4], [2, 3], [2, 4], [3, 4]]
    for ids in parts { expect remove(ids).contains("removal_takes_whole_chains") }

    expect remove([2, 3, 4]) == "saved"
    expect commit("update removal set removed_by = 3").contains("removal_is_final")
    expect commit("delete from removal").contains("removal_is_kept")
  })
}

test "an import that the service has corrected can't be removed, even with that correction" {
  with_server(() => {
    firm = Firm()
    ids = [firm.bring_in(OldInvoice {}), firm.correct(`{'line_id':1,'quantity':0}`)].map(created)
    expect remove(ids[..1]).contains("removal_takes_whole_chains")
    expect remove(ids).contains("only_imports_are_removed")
  })
}

test "a draft can't be issued once one of its lines has been removed" {
  with_server(() => {
    firm = Firm()
    _ = created(firm.bring_in(OldInvoice { rate: "4", lines: [hours("10", "100")] }))
    _ = created(firm.request(`{'line_id':1,'quantity':1,'unit_price':50}`))
    is_removed = each(false, true)
    if is_removed { expect remove([1]) == "saved" }

    expect Correction {}.save()
      .contains(if is_removed { "issued_draft_has_no_removed_line" } else { "saved" })
  })
}

test "a removed document holds neither its number nor its series' year" {
  with_server(() => {
    firm = Firm()
    _ = created(firm.invoice("4", [hours("1", "100")]))
    _ = created(firm.request(`{'line_id':1,'unit_price':50}`))
    _ = created(firm.bring_in(corrected_twice()))
    expect remove([2, 3, 4]) == "saved"

    expect imported("FS 17/2026").save() == "saved"
    expect Correction { document: DocumentRow { id: 101 } }.save() == "saved"
  })
}

// ## Who and for whom

test "only an accountant issues a document" {
  with_server(() => {
    _ = firm_with_draft()
    for issued_by in [1, 3] {
      expect Correction { document: DocumentRow { issued_by } }.save()
        .contains("issued_by_an_accountant")
      expect Invoice { document: DocumentRow { ..Invoice {}.document, issued_by } }.save()
        .contains("issued_by_an_accountant")
    }
  })
}

fn request_by(account_id: Int, client_id: Int = 1) -> Text {
  commit_all([
    "insert into draft (id, client_id, reason, requested_by) values (9, {client_id}, 'Hours', {account_id})",
    ask_for_50(9, line_id: 2),
  ])
}

test "only a project's manager requests a change to it, and for its own client" {
  with_server(() => {
    firm = firm_with_draft()
    (stranger_id, _) = hire("ewa", "manager")
    expect request_by(stranger_id).contains("requested_by_its_manager")
    expect request_by(3, client_id: firm.add_client("EUR")).contains("requested_by_its_manager")

    // An accountant can't get around that by taking the project.
    expect commit("update project set manager_id = 2") == "saved"
    expect request_by(2).contains("requested_by_its_manager")
    expect commit("update project set manager_id = 3") == "saved"
    expect request_by(3) == "saved"
  })
}

test "a line's documents can't move to another client or currency" {
  with_server(() => {
    other_id = firm_with_draft().add_client("EUR")
    for (client_id, currency) in [(other_id, "EUR"), (1, "USD")] {
      expect Correction { document: DocumentRow { client_id, currency } }.save()
        .contains("document_is_for_its_client")
      expect Invoice { document: DocumentRow { ..Invoice {}.document, client_id, currency } }.save()
        .contains("document_is_for_its_client")
    }

    expect commit("update client set currency = 'USD'").contains("client_keeps_its_currency")
    expect commit("update project set client_id = {other_id}").contains("project_keeps_its_client")
  })
}

// ## Upgrading

// An invoice, and a pending draft for it, as the build before these rules saved them.
fn older_books(invoice: Invoice = Invoice {}) -> List<Sql> {
  var statements: List<Sql> = [
    "insert into account (name, role) values ('ola', 'accountant'), ('piotr', 'manager')",
    "insert into client (name, address, currency) values ('Acme', 'Berlin', 'EUR')",
    "insert into project (name, client_id, manager_id) values ('Portal', 1, 3)",
  ]
  statements.append(
    Invoice { ..invoice, document: DocumentRow { kind: "invoice", series: "FV" } }.statements()
  )
  statements.push("insert into draft (client_id, reason, requested_by) values (1, 'Hours', 3)")
  statements.push("insert into draft_line values (1, 3, 1, 0, 50, 0, 'vat_23')")
  statements
}

test "an invoice from before the upgrade can be corrected, and can't grow" {
  before_sealing = Migrations.steps[..26]
  test_db.run(main.main, before_sealing, inserts: older_books(), () => {
    expect commit("insert into line values (4, 100, 2, 'Extra', 'h')")
      .contains("line_comes_with_its_invoice")
    expect commit("update draft set saved_in = pg_current_xact_id()")
      .contains("draft_keeps_its_request")

    correction = hire("ewa", "accountant").1.post("/drafts/1/issue", "")
    expect correction.text_at("number") == "KOR/2027/1"
    expect amounts_at(correction, "total.difference") == "-50.00 -11.50 -200.00 -46.00"
  })
}

// Line 3 had a discount of 10, and has been cancelled. Draft 2 would bring it back without that.
fn older_cancellation() -> List<Sql> {
  discounted = StateRow { ..first_state, unit_price: 60, discount: 10 }
  cancelled = StateRow { line_id: 3, quantity: 0, net: 0, vat: 0, net_pln: 0, vat_pln: 0 }
  var statements = older_books(Invoice { states: [discounted] })
  statements.append(
    Correction { document: DocumentRow { id: 101 }, states: [cancelled] }.statements()
  )
  statements.push("insert into draft (client_id, reason, requested_by) values (1, 'Undo', 3)")
  statements.push("insert into draft_line values (2, 3, 2, 1, 60, 0, 'vat_23')")
  statements
}

// The people in `older_books`, with new tokens.
fn older_firm() -> Firm {
  staff = [2, 3].map(id => {
    with_token("account {id}", admin().post("/accounts/{id}/token", "").text_at("token"))
  })

  Firm { accountant: staff[0], manager: staff[1], manager_id: 3, project_id: 1 }
}

test "a line cancelled before the upgrade gets its discount back, and an older draft stays as it is" {
  test_db.run(main.main, Migrations.steps[..26], inserts: older_cancellation(), () => {
    firm = older_firm()
    draft = firm.request(`{'line_id':3,'quantity':1,'unit_price':60}`)
    expect amounts_at(draft, "total.after") == "50.00 11.50 200.00 46.00"
    for older in [firm.manager.get("/drafts/2"), firm.issue(2)] {
      expect amounts_at(older, "total.after") == "60.00 13.80 240.00 55.20"
    }
  })
}

test "a correction or a draft from before the upgrade gives its invoice's dates" {
  test_db.run(main.main, Migrations.steps[..26], inserts: older_cancellation(), () => {
    for path in ["/corrections/101", "/drafts/1", "/drafts/2"] {
      expect_refers_to(admin().get(path), admin().get("/invoices/100"))
    }
  })
}

fn expect_refers_to(document: Reply, invoice: Reply) {
  expect document.int_at("invoices.size") == 1
  for name in ["id", "number", "issued_on", "sold_on", "exchange_rate", "rate_date"] {
    expect document.json_at("invoices.0.{name}") == invoice.json_at(name)
  }
}

test "an older invoice can be shown, corrected and cancelled, whatever its dates and rate" {
  (sold_on, rate_date) = each(("9999-01-01", "2000-01-01"), ("2000-01-01", "2026-02-26"))
  with_server(() => {
    firm = Firm()
    _ = created(firm.invoice("4.3", [hours("1", "100")]))
    expect Import { sold_on, rate_date, rate: "43" }.save() == "saved"

    for path in ["/invoices/9", "/invoices/9/current"] {
      expect firm.manager.get(path).text_at("sold_on") == sold_on
    }

    for (change, left) in [("'unit_price':10", "430.00"), ("'quantity':0", "0.00")] {
      correction = firm.correct("\{'line_id':9,{change}}")
      expect correction.json_at("total.after.gross_pln") == left
      expect_refers_to(correction, firm.manager.get("/invoices/9"))
    }
  })
}

test "a second token for ADMIN_TOKEN's account ends with the upgrade" {
  stored: Sql = "update account set token_hash = sha256('a token from an older build')"
  test_db.run(main.main, Migrations.steps[..26], inserts: [stored], () => {
    expect with_token("old", "a token from an older build").get("/accounts").status() == 401
    expect commit(stored).contains("first_admin_has_no_stored_token")
  })
}

test "an import from before there were removals can be removed, and imported again" {
  cancelled = StateRow { line_id: 3, quantity: 0, net: 0, vat: 0, net_pln: 0, vat_pln: 0 }
  paper = imported("FS 17/2026").statements() + earlier_correction(earlier_document, cancelled)
  people_and_project = older_books()[..3]
  test_db.run(main.main, Migrations.steps[..56], autostart: false, () => {
    expect commit_all(people_and_project + paper) == "saved"
    scenarios.start([])
    expect scenarios.becomes_true(1m, () => admin().get("/healthz").end is :status(200))

    firm = older_firm()
    expect firm.remove(100).status() == 204
    expect firm.bring_in(OldInvoice {}).status() == 201
    expect firm.bring_in(OldInvoice { number: "KFS 1" }).status() == 201
  })
}

// Starts on what the build before the checks on numbers and dates saved, after `older_books`'
// people and project.
fn upgrade_from_unchecked(saved: [Sql], scene: fn(Firm)) {
  test_db.run(main.main, Migrations.steps[..62], autostart: false, () => {
    expect commit_all(older_books()[..3] + saved) == "saved"
    scenarios.start([])
    expect scenarios.becomes_true(1m, () => admin().get("/healthz").end is :status(200))
    scene(older_firm())
  })
}

// Its one line has the same id, and is 10 hours at 100.
fn import_sold_in_2062(id: Int, number: Str) -> List<Sql> {
  state = StateRow {
    line_id: id,
    version: 1,
    quantity: 10,
    unit_price: 100,
    net: 1000,
    vat: 230,
    net_pln: 4321.5,
    vat_pln: 993.95,
  }

  [
    DocumentRow { ..imported(number).document, id }.insert(),
    "insert into invoice values ({id}, 1, '2062-03-31', 4.3215, '2062-03-30')",
    "insert into line values ({id}, {id}, 1, 'Work', 'h', 'vat_23')",
    state.insert(id),
  ]
}

test "an older import is shown, corrected and removed, whatever its number and dates" {
  saved = import_sold_in_2062(100, "FS 1/2026 ") + import_sold_in_2062(101, "FS 2/2026")
  upgrade_from_unchecked(saved, firm => {
    listed = firm.manager.get("/invoices")
    for row, number in ["FS 1/2026 ", "FS 2/2026"] {
      shown = firm.manager.get("/invoices/{100 + row}")
      fields: List<(Str, Str)> = [
        ("number", number),
        ("sold_on", "2062-03-31"),
        ("rate_date", "2062-03-30"),
      ]
      for (name, value) in fields {
        expect shown.text_at(name) == value and listed.text_at("items.{row}.{name}") == value
      }
    }

    correction = firm.correct(`{'line_id':100,'quantity':8}`)
    expect amounts_at(correction, "total.difference") == "-200.00 -46.00 -864.30 -198.79"
    expect correction.text_at("lines.0.follows") == "FS 1/2026 "
    expect firm.remove(101).status() == 204
  })
}

test "a series whose dates fell before the upgrade carries on" {
  first = DocumentRow { kind: "invoice", series: "FV" }
  var saved = Invoice { document: first }.statements()
  saved.append([
    DocumentRow { ..first, id: 101, sequence: 2, issued_on: "2027-02-28" }.insert(),
    "insert into invoice values (101, 1, '2027-02-28', 4, '2027-02-26')",
    "insert into line values (4, 101, 1, 'Work', 'h')",
    StateRow { ..first_state, line_id: 4 }.insert(101),
  ])

  upgrade_from_unchecked(saved, firm => {
    expect firm.manager.get("/invoices/101").text_at("issued_on") == "2027-02-28"
    _ = created(firm.correct(`{'line_id':4,'quantity':0}`))
    next = firm.invoice("4", [hours("1", "100")])
    expect next.text_at("number") == "FV/2027/3" and next.text_at("issued_on") == "2027-03-01"
  })
}
