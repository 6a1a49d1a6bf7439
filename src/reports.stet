// Reports. Both add up what the issued documents say, so a draft counts for nothing.
import format { Flat }
import json { Json }
import sql { Row }
import time
import server/db { Page, Tx }
import server/http
import server/verbs { Verbs }
import ./access { Reader }
import ./api { Paging }
import ./corrections
import ./documents
import ./figures { Figures }
import ./lines
import ./pricing { Amounts }

pub fn add_routes(edit router: http.Router<Text>) {
  router.query("GET /reports/unacknowledged", unacknowledged)
}

// ## Corrections that clients haven't acknowledged

data WaitingFilter is http.Query { client_id: Int? = none }
data WaitingRow is Row { correction: corrections.Summary, difference: Amounts }

data Waiting is Json {
  correction: Flat<corrections.Summary>,
  days_waiting: Int,
  difference: Figures,
}

// The oldest come first.
fn unacknowledged(_: Reader, edit tx: Tx, filter: WaitingFilter, paging: Paging) -> Page<Waiting> {
  var rows: sql.Rows<WaitingRow> = """
    select summary.*, difference.* from {corrections.summaries()} summary
    cross join lateral (
      select coalesce(sum(net), 0) as net, coalesce(sum(vat), 0) as vat,
        coalesce(sum(net_pln), 0) as net_pln, coalesce(sum(vat_pln), 0) as vat_pln
      from {lines.movements()} movement where movement.document_id = summary.id
    ) difference
    where summary.acknowledged_on is null
    """
  if filter.client_id is some(id) { rows = rows.where("client_id = {id}") }

  today = documents.today(edit tx)
  page = tx.page<WaitingRow>(rows, "id", paging.page())
  items = page.items.map(found => Waiting {
    correction: Flat(found.correction),
    days_waiting: time.days_between(found.correction.header.value.issued_on, today),
    difference: Figures.of(found.difference),
  })

  Page { items, next: page.next }
}
