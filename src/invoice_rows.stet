// Saving an invoice, whether it's new or imported.
import json { Json }
import sql { Row }
import time { Date }
import server/db { Tx }
import server/row
import ./access { Accountant }
import ./api
import ./clients { Client }
import ./lines { Link }
import ./money { Rate }
import ./new_lines { PricedLine }
import ./printed { OddCoins }
import ./projects { Project }

// An invoice is for one project, and fixes the exchange rate of its lines for good.
pub data SaleDetails is Json, Row {
  project_id: Int,
  sold_on: Date,
  exchange_rate: Rate,
  rate_date: Date,
}

// Fails unless the project exists, and the rate suits its client's currency.
pub fn billed_client(edit tx: Tx, details: SaleDetails) -> Client {
  project = tx.find<Project>(access.projects(), details.project_id)
    else fail api.refusal("unknown_project", "there is no project {details.project_id}")
  client = row.required(tx.find<Client>(access.clients(), project.client_id))
  if client.currency == :pln and details.exchange_rate != 1 {
    fail api.refusal("wrong_rate", "an invoice in PLN has a rate of 1")
  }

  client
}

data LineRow is Row {
  invoice_id: Int,
  position: Int,
  description: Text,
  unit: Text,
  odd_coins: OddCoins,
}

data AddedLine is Row { position: Int, id: Int }

// Saves the invoice that goes with the new document `id`. Returns its lines' ids, by position.
pub fn add(
  edit tx: Tx,
  accountant: Accountant,
  id: Int,
  details: SaleDetails,
  priced: [PricedLine],
) -> Map<Int, Int> {
  SaleDetails { project_id, sold_on, exchange_rate, rate_date } = details
  tx.execute("""
    insert into {access.invoices_for(accountant)} (id, project_id, sold_on, exchange_rate, rate_date)
    values ({id}, {project_id}, {sold_on}, {exchange_rate}, {rate_date})
    """)

  rows = priced.map(line => {
    PricedLine { position, description, unit, odd_coins, .. } = line
    LineRow { invoice_id: id, position, description, unit, odd_coins }
  })

  _ = tx.insert_all(access.lines_for(accountant), rows)
  added = tx.all<AddedLine>("select position, id from {access.lines()} where invoice_id = {id}")
  line_ids = Map.of(added, line => (line.position, line.id))
  lines.add_states(edit tx, accountant, priced.map(line => {
    Link { line_id: line_ids[line.position], document_id: id, state: line.first_state }
  }))

  line_ids
}
