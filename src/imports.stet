// Bringing in an invoice from before the service, as it is on paper.
import json { Json }
import server/db { Tx }
import server/http { Created }
import server/verbs { Verbs }
import ./access { Accountant }
import ./api { Day }
import ./clients { Client }
import ./documents { Paper }
import ./figures { Figures }
import ./invoices { Details, NewLine }
import ./money { Money, Rate }

pub fn add_routes(edit router: access.Router) {
  router.change_then("POST /invoices/import", import_invoice, show_imported)
}

type Number = Text where 1 <= it.char_count() <= 50, "must be 1 to 50 characters"

type PaperLines = List<NewLine> where 1 <= it.size <= 500, "must have 1 to 500 lines"

data Import is Json {
  project_id: Int,
  number: Number,
  issued_on: Day,
  buyer: clients.Details?,
  sold_on: Day,
  exchange_rate: Rate,
  rate_date: Day,
  lines: PaperLines,
  gross: Money,
}

fn import_invoice(accountant: Accountant, edit tx: Tx, sent: Import) -> api.Saved {
  Import { project_id, sold_on, exchange_rate, rate_date, .. } = sent
  details = Details { project_id, sold_on, exchange_rate, rate_date }
  buyer = sent.buyer_for(invoices.billed_client(edit tx, details))
  paper = Paper { kind: :invoice, number: sent.number, issued_on: sent.issued_on }
  if paper.issued_on > documents.today(edit tx) {
    fail api.refusal("wrong_date", "a document can't have been issued in the future")
  }

  states = invoices.first_states(sent.lines, buyer.currency, exchange_rate)
  gross = Figures.of(figures.total(states)).gross
  if gross != sent.gross {
    fail api.refusal("wrong_total", "the lines' gross comes to {gross}")
  }

  documents.check_numbers(edit tx, [paper], buyer.id)
  id = documents.add_imported(edit tx, accountant, paper, buyer)
  invoices.add(edit tx, accountant, id, details, sent.lines, states)
  api.saved(id)
}

fn show_imported(_: Accountant, edit tx: Tx, id: Int) -> Created<invoices.Invoice>? {
  Created(try invoices.find(edit tx, id))
}

fn Import.buyer_for(self, take client: Client) -> Client {
  named = @buyer else return client
  Client { ..client, name: named.name, address: named.address, tax_id: named.tax_id }
}
