// Projects. Each is for one client, and has one manager.
import json { Json }
import sql { Row }
import server/db { Page, Tx }
import server/http { Created }
import server/row
import server/verbs { Verbs }
import ./access { Accountant, Reader }
import ./api { Name, Paging }
import ./clients { Client }

pub fn add_routes(edit router: access.Router) {
  router.change_then("POST /projects", add_project, show_added)
  router.read("GET /projects", list_projects)
  router.change("PUT /projects/:id/manager", set_manager)
}

data NewProject is Json { name: Name, client_id: Int, manager_id: Int }
pub data Project is Json, Row { id: Int, name: Text, client_id: Int, manager_id: Int }

fn add_project(accountant: Accountant, edit tx: Tx, new: NewProject) -> api.Saved {
  client = tx.find<Client>(access.clients(), new.client_id)
    else fail api.refusal("unknown_client", "there is no client {new.client_id}")
  check_manager(edit tx, new.manager_id)

  api.saved(row.required(tx.execute_one<Int>("""
    insert into {access.projects_for(accountant)} (name, client_id, manager_id)
    values ({new.name}, {client.id}, {new.manager_id}) returning id
    """)))
}

fn check_manager(edit tx: Tx, id: Int) {
  if tx.one<Int>("select id from {access.accounts()} where id = {id} and role = 'manager'")
      is none {
    fail api.refusal("unknown_manager", "there is no manager {id}")
  }
}

fn show_added(_: Accountant, edit tx: Tx, id: Int) -> Created<Project>? {
  Created(try tx.find<Project>(access.projects(), id))
}

fn list_projects(_: Reader, paging: Paging) -> Page<Project> {
  db.page<Project>(access.projects(), "id", paging.page())
}

data NewManager is Json { manager_id: Int }

fn set_manager(accountant: Accountant, edit tx: Tx, id: Int, new: NewManager) {
  check_manager(edit tx, new.manager_id)
  tx.must_change(
    "update {access.projects_for(accountant)} set manager_id = {new.manager_id} where id = {id}"
  )
}
