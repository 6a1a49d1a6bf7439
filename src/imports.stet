// Bringing in an invoice from before the service, as it is on paper, and removing a mistyped one.
import error
import json { Json }
import sql { Row }
import time { Date }
import unicode
import server/db { Tx }
import server/http
import server/verbs { Verbs }
import ./access { Accountant }
import ./api { Day }
import ./chain { State }
import ./clients { Client, ClientDetails }
import ./documents { Paper }
import ./figures { Figures }
import ./invoice_rows { SaleDetails }
import ./invoice_views
import ./invoices
import ./lines { Link }
import ./money { Currency, Money, Rate }
import ./new_lines { PricedLine }
import ./replay { EarlierChange, PaperLine }
import ./typos

pub fn add_routes(edit router: access.Router) {
  router.with(http.Options { max_body: invoices.max_body }, group => {
    group.change_then("POST /invoices/import", import_invoice, invoice_views.show_saved)
  })

  router.change("DELETE /invoices/:id", remove)
}

// ## Importing

// This is only for what's sent, since an older import's number may begin or end with white space.
type Number = Text
  where 1 <= it.char_count() <= 50 and unicode.trim(it) == it,
    "must be 1 to 50 characters, with no white space at either end"

type PaperLines = List<PaperLine> where 1 <= it.size <= 500, "must have 1 to 500 lines"

type Changes = List<EarlierChange> where not it.is_empty(), "must have a change"

data EarlierCorrection is Json { number: Number, issued_on: Day, changes: Changes }

type EarlierCorrections = List<EarlierCorrection>
  where it.size <= 100 and it.sum(earlier => earlier.changes.size) <= 5000,
    "must have up to 100 corrections, with up to 5,000 changes in all"

data Import is Json {
  project_id: Int,
  number: Number,
  issued_on: Day,
  buyer: ClientDetails?,
  sold_on: Day,
  exchange_rate: Rate,
  rate_date: Day,
  lines: PaperLines,
  gross: Money,
  corrections: EarlierCorrections = [],
}

fn import_invoice(accountant: Accountant, edit tx: Tx, sent: Import) -> api.Saved {
  access.take_turn(edit tx)
  buyer = sent.buyer_for(invoice_rows.billed_client(edit tx, sent.sale_details()))
  sent.check_dates(documents.today(edit tx))
  priced = sent.price(buyer.currency)
  documents.check_numbers(edit tx, sent.all_papers(), buyer.id)
  api.saved(save(edit tx, accountant, priced, buyer))
}

fn Import.sale_details(self) -> SaleDetails {
  Import { project_id, sold_on, exchange_rate, rate_date, .. } = self
  SaleDetails { project_id, sold_on, exchange_rate, rate_date }
}

fn Import.buyer_for(self, take client: Client) -> Client {
  named = @buyer else return client
  Client { ..client, name: named.name, address: named.address, tax_id: named.tax_id }
}

fn Import.paper(self) -> Paper {
  Paper { kind: :invoice, number: @number, issued_on: @issued_on }
}

fn EarlierCorrection.paper(self) -> Paper {
  Paper { kind: :correction, number: @number, issued_on: @issued_on }
}

fn Import.all_papers(self) -> List<Paper> { [@paper()] + @corrections.map(EarlierCorrection.paper) }

fn Import.check_dates(self, today: Date) {
  days = @all_papers().map(paper => paper.issued_on) + [today]
  if not days.is_sorted() {
    fail api.refusal("wrong_date", "a document is dated in the future, or before the preceding one")
  }

  typos.check_import_dates(@issued_on, @sold_on, @rate_date) catch why {
    fail match why {
      :sale_too_far_ahead =>
        api.refusal("wrong_sale_date", "the sale is over 366 days after the invoice was issued")
      :future_rate =>
        api.refusal("wrong_rate_date", "the rate is dated after the invoice was issued")
    }
  }
}

// An import with every state worked out. A correction's states go by their lines' positions.
data PricedImport {
  paper: Paper,
  details: SaleDetails,
  lines: List<PricedLine>,
  corrections: List<PricedCorrection>,
}

data PricedCorrection { paper: Paper, states: Map<Int, State> }

fn Import.price(self, currency: Currency) -> PricedImport {
  var replayed = replay.invoice(@lines, currency, @exchange_rate)
  gross = Figures.of(figures.total(replayed.map(line => line.priced.first_state))).gross
  if gross != @gross {
    fail api.refusal("wrong_total", "the lines' gross comes to {gross}")
  }

  corrections = @corrections.map(earlier => PricedCorrection {
    paper: earlier.paper(),
    states: replay.correction(edit replayed, earlier.changes, currency, @exchange_rate),
  })

  // A line's odd coins aren't settled until the last of those.
  priced = replayed.map(line => line.priced)
  PricedImport { paper: @paper(), details: @sale_details(), lines: priced, corrections }
}

// Returns the invoice's id.
fn save(edit tx: Tx, accountant: Accountant, priced: PricedImport, buyer: Client) -> Int {
  id = documents.add_imported(edit tx, accountant, priced.paper, buyer)
  line_ids = invoice_rows.add(edit tx, accountant, id, priced.details, priced.lines)
  for correction in priced.corrections {
    document_id = documents.add_imported(edit tx, accountant, correction.paper, buyer)
    lines.add_states(edit tx, accountant, correction.states.map((position, state) => {
      Link { line_id: line_ids[position], document_id, state }
    }))
  }

  id
}

// ## Removing

data Removal is Row { document_id: Int, removed_by: Int }

fn remove(accountant: Accountant, edit tx: Tx, id: Int) {
  access.take_turn(edit tx)
  is_imported = error.found(tx.one<Bool>("""
    select imported from {access.documents()} where id = {id} and kind = 'invoice'
    """))
  if not is_imported {
    fail api.refusal("not_imported", "the service issued that invoice, so it can only be corrected")
  }

  // The invoice, and every correction that has changed one of its lines.
  document_ids = tx.all<Int>("select distinct document_id from {lines.states_on(id)}")

  // A correction that the service issued is there for good, and so is what it started from.
  issued =
    tx.one<Int>("select id from {access.corrections()} where id = any({document_ids}) limit 1")
  if issued is not none {
    fail error.conflict(
      "the service has issued a correction of that invoice",
      code: "corrected_since",
    )
  }

  rows = document_ids.map(document_id => Removal { document_id, removed_by: accountant.id })
  _ = tx.insert_all(access.removals_for(accountant), rows)
}
