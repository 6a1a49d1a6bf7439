// Showing invoices, whether the service issued them or they were imported.
import error
import format { Flat }
import json { Json }
import sql { Row }
import time { Date }
import server/db { Page, Tx }
import server/http { Created }
import server/verbs { Verbs }
import ./access { Accountant, Reader }
import ./api { Paging }
import ./documents { Header }
import ./figures { Column, Figures, StateView }
import ./invoice_rows { SaleDetails }
import ./lines { Entry }
import ./money { Rate }
import ./pricing { Tax }

pub fn add_routes(edit router: access.Router) {
  router.read("GET /invoices", list_invoices)
  router.query("GET /invoices/:id", show_invoice)
  router.query("GET /invoices/:id/current", show_current)
  router.query("GET /lines/:id/history", show_history)
}

data Summary is Json, Row { header: Flat<Header>, details: Flat<SaleDetails>, imported: Bool }

fn summaries() -> sql.Rows<Summary> {
  "select * from {access.documents()} join {access.invoices()} using (id)"
}

data Filter is http.Query { project_id: Int? = none }

fn list_invoices(_: Reader, filter: Filter, paging: Paging) -> Page<Summary> {
  var rows = summaries()
  if filter.project_id is some(id) { rows = rows.where("project_id = {id}") }
  db.page<Summary>(rows, "id", paging.page())
}

data LineView is Json {
  line_id: Int,
  position: Int,
  description: Text,
  unit: Text,
  as_of: Text,  // The number of the document that gave the line this state.
  state: Flat<StateView>,
}

spec fn LineView.shows(self, entry: Entry) -> Bool {
  @line_id == entry.line.line_id
    and @position == entry.position
    and @description == entry.description
    and @unit == entry.unit
    and @as_of == entry.document_number
    and @state.value.shows(entry.line.state)
}

fn LineView.of(entry: Entry) -> LineView {
  claim result.shows(entry)

  LineView {
    line_id: entry.line.line_id,
    position: entry.position,
    description: entry.description,
    unit: entry.unit,
    as_of: entry.document_number,
    state: Flat(StateView.of(entry.line.state)),
  }
}

data TaxTotal is Json { tax: Tax, amounts: Figures }

pub data Invoice is Json {
  summary: Flat<Summary>,
  lines: List<LineView>,
  taxes: List<TaxTotal>,
  total: Figures,
}

fn Invoice.of(take summary: Summary, entries: [Entry]) -> Invoice {
  spec shown = entries.map(entry => entry.line.state)

  claim result.lines.size == entries.size
  claim every at in 0..entries.size { result.lines[at].shows(entries[at]) }

  // The total is the sum of the lines, and so is each tax treatment's. Those add up to the total.
  claim every column: Column { result.total.at(column) == figures.due_in_all(shown, column) }
  claim every column: Column {
    every row in result.taxes {
      row.amounts.at(column) == figures.due_at_tax(shown, row.tax, column)
    }
  }

  claim every column: Column {
    result.taxes.sum(row => row.amounts.at(column)) == result.total.at(column)
  } by {
    figures.taxes_add_up(shown, column)
  }

  states = entries.map(entry => entry.line.state)
  var taxes = List<TaxTotal>()
  for at, tax in Tax.all {
    invariant every column: Column {
      taxes.sum(row => row.amounts.at(column))
        == Tax.all[..at].sum(each => figures.due_at_tax(shown, each, column))
    }

    taxed = figures.taxed_at(states, tax)
    if taxed.is_empty() { continue }
    taxes.push(TaxTotal { tax, amounts: Figures.of(figures.total(taxed)) })
  }

  Invoice {
    summary: Flat(summary),
    lines: entries.map(LineView.of),
    taxes,
    total: Figures.of(figures.total(states)),
  }
}

// The invoice as it was issued, whatever has been corrected since.
fn find(edit tx: Tx, id: Int) -> Invoice? {
  summary = try tx.find<Summary>(summaries(), id)
  Invoice.of(summary, lines.left_by(edit tx, id))
}

fn show_invoice(_: Reader, edit tx: Tx, id: Int) -> Invoice { error.found(find(edit tx, id)) }

// The reply to issuing or importing it.
pub fn show_saved(_: Accountant, edit tx: Tx, id: Int) -> Created<Invoice>? {
  Created(try find(edit tx, id))
}

// The invoice after all of its corrections.
fn show_current(_: Reader, edit tx: Tx, id: Int) -> Invoice {
  summary = error.found(tx.find<Summary>(summaries(), id))
  Invoice.of(summary, lines.latest_on(edit tx, [id]))
}

fn show_history(_: Reader, edit tx: Tx, id: Int, paging: Paging) -> Page<LineView> {
  _ = error.found(tx.one<Int>("select id from {access.lines()} where id = {id}"))
  page = tx.page<Entry>(lines.history(id), "version", paging.page())
  Page { items: page.items.map(LineView.of), next: page.next }
}

// What a draft or a correction says about an invoice that it changes.
pub data Reference is Json, Row {
  id: Int,
  number: Text,
  issued_on: Date,
  sold_on: Date,
  exchange_rate: Rate,
  rate_date: Date,
}

// Each of these invoices once, in order of their ids. A draft's may have been removed.
pub fn references(edit tx: Tx, ids: [Int]) -> List<Reference> {
  tx.all<Reference>("""
    select * from {access.documents_with_removed()} join {access.invoices()} using (id)
    where id = any({ids}) order by id
    """)
}
