// Who is calling, and which rows they may change. A statement takes each table from one of these
// functions. Everyone who is signed in may read the books, but writing a table takes a caller who
// has the role for it.

import error
import json { Json }
import keys
import sql { Row }
import server/auth
import server/db { Tx }
import server/http { SignedIn, Staff }
import server/tables
import server/verbs
import ./queries

// ## Callers

// The library knows a role by its number, and takes the last for its Staff. The roles aren't ranks:
// an accountant can't do a manager's job, and an admin can do neither.
pub type Role = manager | accountant | admin
pub Role is Json
pub Role is Row

// ADMIN_TOKEN's account, which the first migration adds.
pub const admin_id = 1

// Who sent a request, and with which token. ADMIN_TOKEN isn't stored, so it has no hash.
pub type Bearer { account_id: Int, token_hash: [u8; 32]? }

fn Bearer.name(self) -> Text { "{@account_id}" }

pub type Router = http.Router<Bearer>

data TokenOwner is Row { id: Int, role: Role }

// The admin's token is a setting. Every other is stored, as its hash.
pub fn sign_in(request: http.SignInRequest, admin_token: keys.Key) -> auth.SignIn<Bearer> {
  proof = auth.verify_key("ADMIN_TOKEN", request.bearer(), admin_token) catch e {
    return auth.key_unavailable(e)
  }

  if proof is not none {
    admin = Bearer { account_id: admin_id, token_hash: none }
    return auth.by_proof_lookup_with_id(proof, _ => :found(admin, Int(Role.admin)), Bearer.name)
  }

  auth.by_hash_with_id(request.bearer(), hash => {
    owner = Accounts.whole().find_by_token<TokenOwner>("token_hash", hash) else return :unknown
    :found(Bearer { account_id: owner.id, token_hash: hash }, Int(owner.role))
  }, Bearer.name)
}

// Every route takes one of the callers below. Each checks the query once it has checked the role,
// so that no handler has to.
data Incoming { request: http.Request }

pub check Reader {}

pub Reader is verbs.Caller<Bearer> {
  checks = []
  fn admit(take _by: SignedIn<Bearer>, given: Incoming, edit _tx: verbs.NoDatabase) -> Reader {
    queries.check_fields(given.request)
    Reader {}
  }
}

pub check Admin {}

pub Admin is verbs.Caller<Bearer> {
  checks = ["admin"]
  fn admit(take by: Staff<Bearer>, given: Incoming, edit tx: Tx) -> Admin {
    check_token(edit tx, by.id)
    queries.check_fields(given.request)
    Admin {}
  }
}

pub check Accountant { pub readonly id: Int }

pub Accountant is verbs.Caller<Bearer> {
  checks = ["accountant"]
  fn admit(take by: SignedIn<Bearer>, given: Incoming, edit tx: Tx) -> Accountant {
    id = account_in_role(edit tx, by, :accountant)
    queries.check_fields(given.request)
    Accountant { id }
  }
}

pub check Manager { pub readonly id: Int }

pub Manager is verbs.Caller<Bearer> {
  checks = ["manager"]
  fn admit(take by: SignedIn<Bearer>, given: Incoming, edit tx: Tx) -> Manager {
    id = account_in_role(edit tx, by, :manager)
    queries.check_fields(given.request)
    Manager { id }
  }
}

fn account_in_role(edit tx: Tx, caller: SignedIn<Bearer>, role: Role) -> Int {
  if caller.role != Int(role) { fail error.forbidden("this takes the role of {role}") }
  check_token(edit tx, caller.id)
  caller.id.account_id
}

// A token can end while its request waits for a body, a connection or another try. So a write looks
// it up again, in its own transaction.
fn check_token(edit tx: Tx, bearer: Bearer) {
  hash = bearer.token_hash else return
  if tx.one<Int>("select id from {accounts()} where token_hash = {hash}") != bearer.account_id {
    fail error.new(401, "that token has been revoked or replaced")
  }
}

// ## Tables

pub type Writable<T> = sql.Writable<T, sql.Everyone>

pub type Accounts {}

Accounts is tables.Shared {
  name = "account"
  fixed = ["role"]
}

pub fn accounts() -> sql.Rows<Accounts> { Accounts.rows().read_only() }
pub fn accounts_for(_: Admin) -> Writable<Accounts> { Accounts.rows() }

pub type Clients {}

Clients is tables.Shared {
  name = "client"
  fixed = ["currency"]
}

pub fn clients() -> sql.Rows<Clients> { Clients.rows().read_only() }
pub fn clients_for(_: Accountant) -> Writable<Clients> { Clients.rows() }

pub type Projects {}

Projects is tables.Shared {
  name = "project"
  fixed = ["client_id"]
}

pub fn projects() -> sql.Rows<Projects> { Projects.rows().read_only() }
pub fn projects_for(_: Accountant) -> Writable<Projects> { Projects.rows() }

pub type Series {}
Series is tables.Shared { name = "series" }

pub fn series() -> sql.Rows<Series> { Series.rows().read_only() }
pub fn series_for(_: Accountant) -> Writable<Series> { Series.rows() }

pub type Documents {}
Documents is tables.Shared { name = "document" }

// A removed import's rows stay, for the drafts that were worked out from them. This and `lines`
// leave them out, so reach an invoice or a state through one of those.
pub fn documents() -> sql.Rows<Documents> {
  documents_with_removed()
    .where("not exists (select 1 from {removals()} where removal.document_id = document.id)")
}

pub fn documents_with_removed() -> sql.Rows<Documents> { Documents.rows().read_only() }
pub fn documents_for(_: Accountant) -> Writable<Documents> { Documents.rows() }

pub type Removals {}
Removals is tables.Shared { name = "removal" }

pub fn removals() -> sql.Rows<Removals> { Removals.rows().read_only() }
pub fn removals_for(_: Accountant) -> Writable<Removals> { Removals.rows() }

pub type Invoices {}
Invoices is tables.Shared { name = "invoice" }

pub fn invoices() -> sql.Rows<Invoices> { Invoices.rows().read_only() }
pub fn invoices_for(_: Accountant) -> Writable<Invoices> { Invoices.rows() }

pub type Lines {}
Lines is tables.Shared { name = "line" }

pub fn lines() -> sql.Rows<Lines> {
  lines_with_removed()
    .where("not exists (select 1 from {removals()} where removal.document_id = line.invoice_id)")
}

pub fn lines_with_removed() -> sql.Rows<Lines> { Lines.rows().read_only() }
pub fn lines_for(_: Accountant) -> Writable<Lines> { Lines.rows() }

pub type LineStates {}
LineStates is tables.Shared { name = "line_state" }

pub fn line_states() -> sql.Rows<LineStates> { LineStates.rows().read_only() }
pub fn line_states_for(_: Accountant) -> Writable<LineStates> { LineStates.rows() }

pub type Drafts {}

Drafts is tables.Shared {
  name = "draft"
  fixed = ["client_id", "reason", "requested_by"]
}

pub fn drafts() -> sql.Rows<Drafts> { Drafts.rows().read_only() }
pub fn drafts_for(_: Accountant) -> Writable<Drafts> { Drafts.rows() }

// A manager's only change to a draft is to withdraw their own.
pub fn withdrawal(manager: Manager, id: Int) -> sql.Statement {
  "update {Drafts.rows()} set status = 'withdrawn' where id = {id} and requested_by = {manager.id}"
}

// Fails unless the manager has every one of the projects that the draft would touch.
pub fn new_drafts_for(edit tx: Tx, manager: Manager, project_ids: [Int]) -> Writable<Drafts> {
  others = tx.one<Int>("""
    select id from {projects()} where id = any({project_ids}) and manager_id <> {manager.id} limit 1
    """)
  if others is some(id) { fail error.forbidden("project {id} has another manager") }
  Drafts.rows()
}

pub type DraftLines {}
DraftLines is tables.Shared { name = "draft_line" }

pub fn draft_lines() -> sql.Rows<DraftLines> { DraftLines.rows().read_only() }
pub fn draft_lines_for(_: Manager) -> Writable<DraftLines> { DraftLines.rows() }

pub type Corrections {}
Corrections is tables.Shared { name = "correction" }

pub fn corrections() -> sql.Rows<Corrections> { Corrections.rows().read_only() }
pub fn corrections_for(_: Accountant) -> Writable<Corrections> { Corrections.rows() }

pub type Acknowledgements {}
Acknowledgements is tables.Shared { name = "acknowledgement" }

pub fn acknowledgements() -> sql.Rows<Acknowledgements> { Acknowledgements.rows().read_only() }
pub fn acknowledgements_for(_: Accountant) -> Writable<Acknowledgements> { Acknowledgements.rows() }

// ## Taking turns

type Turns {}
Turns is tables.Shared { name = "turn" }

// Call this first in a write that adds or removes a document, or adds a draft. Of two such writes
// that overlap, the database's rules let only one commit. This settles which before either has done
// its work, and the other waits and is then run again. Otherwise quick writes would keep beating a
// slow one, and Postgres would keep all of their read locks while it's open, and run out of room.
pub fn take_turn(edit tx: Tx) { tx.execute("update {Turns.rows()} set taken = taken + 1") }
