// Rows for the tests to write by hand, as another program or an older build would.
import sql
import server/db { Db }
import server/test_db
import ./money { Money }
import ./printed { OddCoins }

// Sends the statements in one transaction. Returns "saved", or why that was refused.
pub fn commit_all(statements: [Sql]) -> Text {
  with db.Pool = db.new_pool(), Db = test_db.of_scene() {
    db.transaction(tx => {
      for statement in statements { tx.execute(db.unchecked(statement)) }
    }) catch e {
      return "{e.detail()}"
    }
  }

  "saved"
}

pub fn commit(statement: Sql) -> Text { commit_all([statement]) }

// ## Documents
// With its defaults, each of these records is right for `firm_with_draft`. So a test spoils one
// thing at a time, and then saves the unspoiled one.

pub data DocumentRow {
  id: Int = 100,
  kind: Text = "correction",
  series: Text = "KOR",
  sequence: Int = 1,
  issued_by: Int = 2,
  client_id: Int = 1,
  currency: Text = "EUR",
  issued_on: Text = "2027-03-01",
  imported_as: Text? = none,  // It then has this number, and no series.
}

pub fn DocumentRow.insert(self) -> Sql {
  if @imported_as is some(number) {
    return """
      insert into document (
        id, kind, imported, number, year, issued_on, issued_by,
        client_id, buyer_name, buyer_address, currency)
      values (
        {@id}, {@kind}, true, {number}, 2027, {@issued_on}::text::date, {@issued_by},
        {@client_id}, 'Acme', 'Berlin', {@currency})
      """
  }

  """
    insert into document (
      id, kind, series, year, sequence, issued_on, issued_by,
      client_id, buyer_name, buyer_address, currency)
    values (
      {@id}, {@kind}, {@series}, 2027, {@sequence}, {@issued_on}::text::date, {@issued_by},
      {@client_id}, 'Acme', 'Berlin', {@currency})
    """
}

pub data StateRow {
  line_id: Int = 1,
  version: Int = 2,
  quantity: Int = 1,
  unit_price: Money = 50,
  discount: Money = 0,
  tax: Text = "vat_23",
  net: Money = 50,
  vat: Money = 11.5,
  net_pln: Money = 200,
  vat_pln: Money = 46,
}

pub fn StateRow.insert(self, document_id: Int) -> Sql {
  """
    insert into line_state (
      line_id, version, document_id, quantity, unit_price, discount, tax, net, vat, net_pln, vat_pln)
    values (
      {@line_id}, {@version}, {document_id}, {@quantity}, {@unit_price}, {@discount}, {@tax},
      {@net}, {@vat}, {@net_pln}, {@vat_pln})
    """
}

pub data Correction {
  document: DocumentRow = DocumentRow {},
  draft_id: Int = 1,
  states: List<StateRow> = [StateRow {}],
  draft_status: Text = "issued",
}

pub fn Correction.statements(self) -> List<Sql> {
  var statements: List<Sql> = [
    @document.insert(),
    "insert into correction values ({@document.id}, {@draft_id})",
    "update draft set status = {@draft_status} where id = {@draft_id} and status = 'pending'",
  ]
  for state in @states { statements.push(state.insert(@document.id)) }
  statements
}

pub fn Correction.save(self) -> Text { commit_all(@statements()) }
pub fn correct_to(state: StateRow) -> Text { Correction { states: [state] }.save() }

// An invoice of one line, whose id is 3.
pub data Invoice {
  document: DocumentRow = DocumentRow { kind: "invoice", series: "FV", sequence: 2 },
  project_id: Int = 1,
  rate: Int = 4,
  states: List<StateRow> = [first_state],
  odd_coins: OddCoins? = none,
}

pub const first_state = StateRow { line_id: 3, version: 1 }

pub const cancelled_state = StateRow {
  line_id: 3,
  quantity: 0,
  net: 0,
  vat: 0,
  net_pln: 0,
  vat_pln: 0,
}

fn Invoice.insert_line(self) -> Sql {
  odd = @odd_coins else return "insert into line values (3, {@document.id}, 1, 'Work', 'h')"
  """
    insert into line
    values (3, {@document.id}, 1, 'Work', 'h', {odd.tax}, {odd.vat}, {odd.net_pln}, {odd.vat_pln})
    """
}

pub fn Invoice.statements(self) -> List<Sql> {
  var statements: List<Sql> = [
    @document.insert(),
    "insert into invoice values ({@document.id}, {@project_id}, '2027-02-28', {@rate}, '2027-02-26')",
    @insert_line(),
  ]
  for state in @states { statements.push(state.insert(@document.id)) }
  statements
}

pub fn Invoice.save(self) -> Text { commit_all(@statements()) }

// ## Imports

pub const as_usual = OddCoins { tax: :vat_23, vat: 0, net_pln: 0, vat_pln: 0 }

pub fn imported(number: Str) -> Invoice {
  Invoice { document: DocumentRow { kind: "invoice", imported_as: number }, odd_coins: as_usual }
}

pub fn earlier_correction(document: DocumentRow, state: StateRow) -> List<Sql> {
  [document.insert(), state.insert(document.id)]
}

pub const earlier_document = DocumentRow { id: 101, imported_as: "KFS 1" }

// ## Values that needn't fit the server's types

// An invoice of one line and a draft for it, as another program might write them. The amounts do
// follow from the terms.
pub data RawValues {
  currency: Text = "EUR",
  issued_on: Text = "2026-03-01",
  sold_on: Text = "2026-02-28",
  rate: Text = "4",
  rate_date: Text = "2026-02-26",
  quantity: Text = "1",
  unit_price: Text = "50",
  discount: Text = "0",
  status: Text = "pending",
  requested_at: Text = "2026-03-01",
  new_quantity: Text = "0",
  new_unit_price: Text = "50",
  new_discount: Text = "0",
  new_tax: Text = "exempt",
}

pub fn RawValues.save(self) -> Text {
  commit_all([
    "insert into client values (9, 'Acme', 'Bern', null, {@currency})",
    "insert into project values (9, 'App', 9, 3)",
    """
      insert into document (
        id, kind, series, year, sequence, issued_on, issued_by,
        client_id, buyer_name, buyer_address, currency)
      select 9, 'invoice', 'FV', extract(year from day), 1, day, 2, 9, 'Acme', 'Bern', {@currency}
      from cast({@issued_on}::text as date) as given (day)
      """,
    """
      insert into invoice
      values (9, 9, {@sold_on}::text::date, {@rate}::text::numeric, {@rate_date}::text::date)
      """,
    "insert into line values (9, 9, 1, 'Work', 'h')",
    """
      insert into line_state (
        line_id, version, document_id, quantity, unit_price, discount, tax, net, vat, net_pln, vat_pln)
      select 9, 1, 9, quantity, price, discount, 'exempt', net, net * 0, net * rate, net * rate * 0
      from cast({@quantity}::text as numeric) quantity, cast({@unit_price}::text as numeric) price,
        cast({@discount}::text as numeric) discount, cast({@rate}::text as numeric) rate,
        round(quantity * price - discount, 2) net
      """,
    "insert into draft values (9, 'pending', 9, 'Hours', 3, {@requested_at}::text::timestamptz)",
    """
      insert into draft_line values (
        9, 9, 1, {@new_quantity}::text::numeric, {@new_unit_price}::text::numeric,
        {@new_discount}::text::numeric, {@new_tax})
      """,
    "update draft set status = {@status}",
  ])
}
