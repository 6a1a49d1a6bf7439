// What the scenes share: a server, and the people who work at the firm.
import json
import keys { FakeKeys }
import time { Date }
import server/db { Schema }
import server/scenarios { Reply, TestClient, as_user }
import server/test_db
import ./database
import ./main
import ./replies { created, fields_at }

const admin_token: Str = "the admin's token for tests"

// The test database accepts any client, so its password is empty.
pub fn fake_keys() -> FakeKeys {
  FakeKeys.with_keys([("DATABASE_URL", "".bytes), ("ADMIN_TOKEN", admin_token.bytes)])
}

pub fn with_server(scene: fn()) { test_db.run(main.main, database.Migrations.steps, scene) }

pub fn with_token(name: Str, token: Str) -> TestClient {
  as_user(name).with_header("authorization", "Bearer {token}")
}

pub fn admin() -> TestClient { with_token("admin", admin_token) }

// Returns the new account's id, and a client who is signed in to it.
pub fn hire(name: Str, role: Str) -> (Int, TestClient) {
  id = created(
    admin().post("/accounts", json.object().put("name", name).put("role", role).finish())
  )
  (id, with_token(name, admin().post("/accounts/{id}/token", "").text_at("token")))
}

// JSON that's written with single quotes, so that it fits in a string that has interpolations.
pub fn quoted(text: Str) -> Text { text.replace("'", "\"") }

pub fn days_after(day: Str, days: Int) -> Text {
  date = Date.parse(day) else panic("that's a date")
  (date.plus_days(days) else panic("that's a date")).text()
}

// ## The firm

// An accountant, and a manager who has one project, for a client who pays in euros.
pub data Firm { accountant: TestClient, manager: TestClient, manager_id: Int, project_id: Int }

pub fn Firm.new() -> Firm {
  ((_, accountant), (manager_id, manager)) = (hire("ola", "accountant"), hire("piotr", "manager"))
  var firm = Firm { accountant, manager, manager_id, project_id: 0 }
  firm.project_id = firm.add_project(firm.add_client("EUR"))
  firm
}

// Turns the clock back from 2027-03-01 to 2027-01-07.
pub fn firm_in_january() -> Firm {
  scenarios.move_clock(scenarios.day * -53)
  Firm()
}

// The same firm, whose accountant sends every write under one idempotency key.
pub fn Firm.retrying(self) -> Firm {
  Firm { ..self, accountant: @accountant.with_header("idempotency-key", "k") }
}

pub fn Firm.add_client(self, currency: Str) -> Int {
  body = quoted("\{'name':'Acme','address':'Main Street 1','currency':'{currency}'}")
  created(@accountant.post("/clients", body))
}

pub fn Firm.add_project(self, client_id: Int) -> Int {
  body = quoted("\{'name':'Portal','client_id':{client_id},'manager_id':{@manager_id}}")
  created(@accountant.post("/projects", body))
}

// ## Invoices

pub fn hours(quantity: Str, unit_price: Str, tax: Str = "vat_23") -> Text {
  quoted("\{'description':'Work','quantity':{quantity},'unit_price':{unit_price},'tax':'{tax}'}")
}

pub fn invoice_body(
  project_id: Int,
  rate: Str,
  lines: [Text],
  sold_on: Str = "2027-02-28",
  rate_date: Str = "2027-02-26",
) -> Text {
  quoted("""
    \{'project_id':{project_id},'sold_on':'{sold_on}','exchange_rate':{rate},
      'rate_date':'{rate_date}','lines':[{lines.join(",")}]}
    """)
}

// Issues an invoice for the firm's first project. Lines get their ids in order, from 1.
pub fn Firm.invoice(self, rate: Str, lines: [Text]) -> Reply {
  @accountant.post("/invoices", invoice_body(@project_id, rate, lines))
}

// A new invoice, whose defaults suit `firm_in_january`.
pub data Sale {
  project_id: Int = 1,
  series: Text = "FV",
  sold_on: Text = "2026-12-31",
  rate: Text = "4.3215",
  rate_date: Text = "2026-12-30",
  confirm_rate: Bool? = none,
  lines: List<Text> = [hours("10", "100")],
}

pub fn Firm.sell(self, sale: Sale) -> Reply {
  confirmation = if sale.confirm_rate is some(given) { ",'confirm_rate':{given}" } else { "" }
  @accountant.post("/invoices", quoted("""
    \{'project_id':{sale.project_id},'series':'{sale.series}','sold_on':'{sale.sold_on}',
      'exchange_rate':{sale.rate},'rate_date':'{sale.rate_date}','lines':[{sale.lines.join(",")}]
      {confirmation}}
    """))
}

// ## Imports

// Adds its VAT, net in złoty and VAT in złoty to a line or a change, as in "23 400 92".
pub fn printed_as(object: Str, amounts: Str) -> Text {
  [vat, net_pln, vat_pln] = amounts.words().list() else panic("there are three")
  "{object[..object.size - 1]},'printed':\{'vat':{vat},'net_pln':{net_pln},'vat_pln':{vat_pln}}}"
}

// An invoice from before the service. `extra` is more fields, with single quotes.
pub data OldInvoice {
  project_id: Int = 1,
  number: Text = "FS 17/2026",
  issued_on: Text = "2026-04-02",
  sold_on: Text = "2026-03-31",
  rate: Text = "4.3215",
  rate_date: Text = "2026-03-30",
  lines: List<Text> = [printed_as(hours("10", "100"), "230 4321.48 993.96")],
  gross: Text = "1230",
  corrections: List<Text> = [],
  extra: List<Text> = [],
}

// One of an OldInvoice's corrections. `changes` is like "{'position':1,'quantity':8}".
pub fn earlier(number: Str, issued_on: Str, changes: Str) -> Text {
  "\{'number':{json.quote(number)},'issued_on':'{issued_on}','changes':[{changes}]}"
}

pub fn Firm.bring_in(self, paper: OldInvoice) -> Reply {
  var optional = copy paper.extra
  if not paper.corrections.is_empty() {
    optional.push("'corrections':[{paper.corrections.join(",")}]")
  }

  @accountant.post("/invoices/import", quoted("""
    \{'project_id':{paper.project_id},'number':{json.quote(paper.number)},
      'issued_on':'{paper.issued_on}','sold_on':'{paper.sold_on}','exchange_rate':{paper.rate},
      'rate_date':'{paper.rate_date}','lines':[{paper.lines.join(",")}],'gross':{paper.gross}
      {optional.map(field => ",{field}").join("")}}
    """))
}

pub fn Firm.remove(self, invoice_id: Int) -> Reply { @accountant.delete("/invoices/{invoice_id}") }

// ## Corrections

// `changes` has single quotes, as in "{'line_id':1,'quantity':8}".
pub fn Firm.request(self, changes: Str) -> Reply {
  @manager.post("/drafts", quoted("\{'reason':'Agreed with the client','changes':[{changes}]}"))
}

pub fn Firm.issue(self, draft_id: Int) -> Reply { @accountant.post("/drafts/{draft_id}/issue", "") }

pub fn Firm.correct(self, changes: Str) -> Reply { @issue(created(@request(changes))) }

pub fn Firm.request_discount(self, amount: Str, invoice_ids: [Int]) -> Reply {
  body = "\{'reason':'Yearly rebate','amount':{amount},'invoice_ids':{json.encode(invoice_ids)}}"
  @manager.post("/drafts/discount", quoted(body))
}

// Invoice 1 has lines 1 and 2, each an hour at 100, and draft 1 asks for a price of 50 on line 1.
// Account 2 is the accountant's, and 3 is the manager's.
pub fn firm_with_draft() -> Firm {
  firm = Firm()
  _ = created(firm.invoice("4", [hours("1", "100"), hours("1", "100")]))
  _ = created(firm.request(`{'line_id':1,'unit_price':50}`))
  firm
}

// ## Reports

// For each project: invoiced, corrected and net, and then the same in złoty.
pub fn Firm.billing(self, query: Str = "") -> List<Text> {
  report = @manager.get("/reports/billing{query}")
  List.filled_by(report.int_at("items.size"), at => {
    fields_at(report, "items.{at}", "invoiced corrected net invoiced_pln corrected_pln net_pln")
  })
}
