// The firm's clients. Each is billed in one currency.
import json { Json }
import sql { Row }
import server/db { Tx }
import server/http { Created }
import server/row
import server/verbs { Verbs }
import ./access { Accountant }
import ./api { Name, Sentence }
import ./money { Currency }

pub fn add_routes(edit router: http.Router<Text>) {
  router.change_then("POST /clients", add_client, show_added)
}

data NewClient is Json { name: Name, address: Sentence, tax_id: Name?, currency: Currency }
data Client is Json, Row { id: Int, name: Text, address: Text, tax_id: Text?, currency: Currency }

fn add_client(accountant: Accountant, edit tx: Tx, new: NewClient) -> api.Saved {
  api.saved(row.required(tx.execute_one<Int>("""
    insert into {access.clients_for(accountant)} (name, address, tax_id, currency)
    values ({new.name}, {new.address}, {new.tax_id}, {new.currency}) returning id
    """)))
}

fn show_added(_: Accountant, edit tx: Tx, id: Int) -> Created<Client>? {
  Created(try tx.find<Client>(access.clients(), id))
}
