// Who is calling, and which rows they may change. A statement takes each table from one of these
// functions. Everyone who is signed in may read the books, but writing a table takes a caller who
// has the role for it.

import error
import json { Json }
import keys
import sql { Row }
import server/auth
import server/db { Tx }
import server/http { SignedIn, Staff }
import server/tables
import server/verbs { NoDatabase }

// ## Callers

// The library knows a role by its number, and takes the last for its Staff. The roles aren't ranks:
// an accountant can't do a manager's job, and an admin can do neither.
pub type Role = manager | accountant | admin
pub Role is Json
pub Role is Row

// The first migration adds this account.
const admin_id = 1

data TokenOwner is Row { id: Int, role: Role }

// The admin's token is a setting. Every other is stored, as its hash.
pub fn sign_in(request: http.SignInRequest, admin_token: keys.Key) -> auth.SignIn<Text> {
  proof = auth.verify_key("ADMIN_TOKEN", request.bearer(), admin_token) catch e {
    return auth.key_unavailable(e)
  }

  if proof is not none {
    return auth.by_proof_lookup(proof, _ => :found("{admin_id}", Int(Role.admin)))
  }

  auth.by_hash(request.bearer(), hash => {
    owner = Accounts.whole().find_by_token<TokenOwner>("token_hash", hash) else return :unknown
    :found("{owner.id}", Int(owner.role))
  })
}

pub type Reader = SignedIn<Text>

pub check Accountant { pub readonly id: Int }

pub Accountant is verbs.Caller<Text> {
  checks = ["accountant"]
  fn admit(take by: SignedIn<Text>, _given: (), edit _tx: NoDatabase) -> Accountant {
    Accountant { id: account_in_role(by, :accountant) }
  }
}

pub check Manager { pub readonly id: Int }

pub Manager is verbs.Caller<Text> {
  checks = ["manager"]
  fn admit(take by: SignedIn<Text>, _given: (), edit _tx: NoDatabase) -> Manager {
    Manager { id: account_in_role(by, :manager) }
  }
}

fn account_in_role(caller: SignedIn<Text>, role: Role) -> Int {
  if caller.role != Int(role) { fail error.forbidden("this takes the role of {role}") }
  caller.id.to_int() else panic("sign_in gives an account's number as its id")
}

// ## Tables

pub type Writable<T> = sql.Writable<T, sql.Everyone>

pub type Accounts {}

Accounts is tables.Shared {
  name = "account"
  fixed = ["role"]
}

pub fn accounts() -> sql.Rows<Accounts> { Accounts.rows().read_only() }
pub fn accounts_for(_: Staff<Text>) -> Writable<Accounts> { Accounts.rows() }

pub type Clients {}

Clients is tables.Shared {
  name = "client"
  fixed = ["currency"]
}

pub fn clients() -> sql.Rows<Clients> { Clients.rows().read_only() }
pub fn clients_for(_: Accountant) -> Writable<Clients> { Clients.rows() }

pub type Projects {}

Projects is tables.Shared {
  name = "project"
  fixed = ["client_id"]
}

pub fn projects() -> sql.Rows<Projects> { Projects.rows().read_only() }
pub fn projects_for(_: Accountant) -> Writable<Projects> { Projects.rows() }

pub type Series {}
Series is tables.Shared { name = "series" }

pub fn series() -> sql.Rows<Series> { Series.rows().read_only() }
pub fn series_for(_: Accountant) -> Writable<Series> { Series.rows() }

pub type Documents {}
Documents is tables.Shared { name = "document" }

pub fn documents() -> sql.Rows<Documents> { Documents.rows().read_only() }
pub fn documents_for(_: Accountant) -> Writable<Documents> { Documents.rows() }

pub type Invoices {}
Invoices is tables.Shared { name = "invoice" }

pub fn invoices() -> sql.Rows<Invoices> { Invoices.rows().read_only() }
pub fn invoices_for(_: Accountant) -> Writable<Invoices> { Invoices.rows() }

pub type Lines {}
Lines is tables.Shared { name = "line" }

pub fn lines() -> sql.Rows<Lines> { Lines.rows().read_only() }
pub fn lines_for(_: Accountant) -> Writable<Lines> { Lines.rows() }

pub type LineStates {}
LineStates is tables.Shared { name = "line_state" }

pub fn line_states() -> sql.Rows<LineStates> { LineStates.rows().read_only() }
pub fn line_states_for(_: Accountant) -> Writable<LineStates> { LineStates.rows() }

pub type Drafts {}

Drafts is tables.Shared {
  name = "draft"
  fixed = ["client_id", "reason", "requested_by"]
}

pub fn drafts() -> sql.Rows<Drafts> { Drafts.rows().read_only() }
pub fn drafts_for(_: Accountant) -> Writable<Drafts> { Drafts.rows() }

// A manager's only change to a draft is to withdraw their own.
pub fn withdrawal(manager: Manager, id: Int) -> sql.Statement {
  "update {Drafts.rows()} set status = 'withdrawn' where id = {id} and requested_by = {manager.id}"
}

// Fails unless the manager has every one of the projects that the draft would touch.
pub fn new_drafts_for(edit tx: Tx, manager: Manager, project_ids: [Int]) -> Writable<Drafts> {
  others = tx.one<Int>("""
    select id from {projects()} where id = any({project_ids}) and manager_id <> {manager.id} limit 1
    """)
  if others is some(id) { fail error.forbidden("project {id} has another manager") }
  Drafts.rows()
}

pub type DraftLines {}
DraftLines is tables.Shared { name = "draft_line" }

pub fn draft_lines() -> sql.Rows<DraftLines> { DraftLines.rows().read_only() }
pub fn draft_lines_for(_: Manager) -> Writable<DraftLines> { DraftLines.rows() }

pub type Corrections {}
Corrections is tables.Shared { name = "correction" }

pub fn corrections() -> sql.Rows<Corrections> { Corrections.rows().read_only() }
pub fn corrections_for(_: Accountant) -> Writable<Corrections> { Corrections.rows() }

pub type Acknowledgements {}
Acknowledgements is tables.Shared { name = "acknowledgement" }

pub fn acknowledgements() -> sql.Rows<Acknowledgements> { Acknowledgements.rows().read_only() }
pub fn acknowledgements_for(_: Accountant) -> Writable<Acknowledgements> { Acknowledgements.rows() }
