// The firm's clients. Each is billed in one currency, which never changes.
import json { Json }
import sql { Row }
import server/db { Page, Tx }
import server/http { Created }
import server/row
import server/verbs { Verbs }
import ./access { Accountant, Reader }
import ./api { Name, Paging, Sentence }
import ./money { Currency }

pub fn add_routes(edit router: access.Router) {
  router.change_then("POST /clients", add_client, show_added)
  router.read("GET /clients", list_clients)
  router.change("PUT /clients/:id/details", set_details)
}

data NewClient is Json { name: Name, address: Sentence, tax_id: Name?, currency: Currency }

pub data Client is Json, Row {
  id: Int,
  name: Text,
  address: Text,
  tax_id: Text?,
  currency: Currency,
}

fn add_client(accountant: Accountant, edit tx: Tx, new: NewClient) -> api.Saved {
  api.saved(row.required(tx.execute_one<Int>("""
    insert into {access.clients_for(accountant)} (name, address, tax_id, currency)
    values ({new.name}, {new.address}, {new.tax_id}, {new.currency}) returning id
    """)))
}

fn show_added(_: Accountant, edit tx: Tx, id: Int) -> Created<Client>? {
  Created(try tx.find<Client>(access.clients(), id))
}

fn list_clients(_: Reader, paging: Paging) -> Page<Client> {
  db.page<Client>(access.clients(), "id", paging.page())
}

pub data ClientDetails is Json { name: Name, address: Sentence, tax_id: Name? }

fn set_details(accountant: Accountant, edit tx: Tx, id: Int, details: ClientDetails) {
  tx.must_change("""
    update {access.clients_for(accountant)}
    set name = {details.name}, address = {details.address}, tax_id = {details.tax_id}
    where id = {id}
    """)
}
