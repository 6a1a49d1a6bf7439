// Reports. Both add up what the issued documents say, so a draft counts for nothing.
import format { Flat }
import json { Json }
import sql { Row }
import time
import server/db { Page, Tx }
import server/http
import server/verbs { Verbs }
import ./access { Reader }
import ./api { Day, Paging }
import ./corrections
import ./documents
import ./figures { Figures }
import ./lines
import ./money { Currency }
import ./pricing { Amounts }

pub fn add_routes(edit router: access.Router) {
  router.read("GET /reports/billing", billing)
  router.query("GET /reports/unacknowledged", unacknowledged)
}

// ## Net billing for each project

// Both days are included. A correction counts on its own date, and not on its invoice's.
data BillingFilter is http.Query { from: Day? = none, to: Day? = none, client_id: Int? = none }

// Nothing limits how much a project is billed, so a sum may not fit in Money. The database's own
// digits are passed on.
type Sum = json.AsText<json.RawJson>

// All of these are without VAT.
data Billing is Json, Row {
  project_id: Int,
  project: Text,
  client_id: Int,
  currency: Currency,
  invoiced: Sum,
  corrected: Sum,
  net: Sum,
  invoiced_pln: Sum,
  corrected_pln: Sum,
  net_pln: Sum,
}

fn billing(_: Reader, filter: BillingFilter, paging: Paging) -> Page<Billing> {
  if filter.from is some(from) and filter.to is some(to) and to < from {
    fail api.refusal("wrong_date", "the period ends before it begins")
  }

  var in_period = access.documents_with_removed()  // `access.lines` leaves out the removed ones.
  if filter.from is some(from) { in_period = in_period.where("issued_on >= {from}") }
  if filter.to is some(to) { in_period = in_period.where("issued_on <= {to}") }

  var rows: sql.Rows<Billing> = """
    select project.id as project_id, project.name as project, project.client_id, client.currency, sums.*
    from {access.projects()}
    join {access.clients()} on client.id = project.client_id
    cross join lateral (
      select
        coalesce(sum(net) filter (where kind = 'invoice'), 0.00)::text as invoiced,
        coalesce(sum(net) filter (where kind = 'correction'), 0.00)::text as corrected,
        coalesce(sum(net), 0.00)::text as net,
        coalesce(sum(net_pln) filter (where kind = 'invoice'), 0.00)::text as invoiced_pln,
        coalesce(sum(net_pln) filter (where kind = 'correction'), 0.00)::text as corrected_pln,
        coalesce(sum(net_pln), 0.00)::text as net_pln
      from {access.invoices()}
      join {access.lines()} on line.invoice_id = invoice.id
      join {lines.movements()} movement on movement.line_id = line.id
      join {in_period} on document.id = movement.document_id
      where invoice.project_id = project.id
    ) sums
    """
  if filter.client_id is some(id) { rows = rows.where("client_id = {id}") }
  db.page<Billing>(rows, "project_id", paging.page())
}

// ## Corrections that clients haven't acknowledged

data WaitingFilter is http.Query { client_id: Int? = none }
data WaitingRow is Row { correction: corrections.Summary, difference: Amounts }

data Waiting is Json {
  correction: Flat<corrections.Summary>,
  days_waiting: Int,
  difference: Figures,
}

// The oldest come first.
fn unacknowledged(_: Reader, edit tx: Tx, filter: WaitingFilter, paging: Paging) -> Page<Waiting> {
  var rows: sql.Rows<WaitingRow> = """
    select summary.*, difference.* from {corrections.summaries()} summary
    cross join lateral (
      select coalesce(sum(net), 0) as net, coalesce(sum(vat), 0) as vat,
        coalesce(sum(net_pln), 0) as net_pln, coalesce(sum(vat_pln), 0) as vat_pln
      from {lines.movements()} movement where movement.document_id = summary.id
    ) difference
    where summary.acknowledged_on is null
    """
  if filter.client_id is some(id) { rows = rows.where("client_id = {id}") }

  today = documents.today(edit tx)
  page = tx.page<WaitingRow>(rows, "id", paging.page())
  items = page.items.map(found => Waiting {
    correction: Flat(found.correction),
    days_waiting: time.days_between(found.correction.header.value.issued_on, today),
    difference: Figures.of(found.difference),
  })

  Page { items, next: page.next }
}
