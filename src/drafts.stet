// A draft is a correction that a manager has requested. It has no number, and changes nothing until
// an accountant issues it.
import error
import format { Flat }
import json { Json }
import sql { Row }
import server/db { Page, Tx }
import server/http
import server/row
import server/verbs { Verbs }
import ./access { Accountant, Manager, Reader }
import ./api { Paging, Sentence }
import ./chain { Proposal, Step }
import ./comparison { Comparison }
import ./invoice_views
import ./line_checks
import ./lines { Entry }
import ./money { Currency }

pub fn add_routes(edit router: access.Router) {
  router.read("GET /drafts", list_drafts)
  router.query("GET /drafts/:id", show_draft)
  router.change("POST /drafts/:id/reject", reject)
  router.change("POST /drafts/:id/withdraw", withdraw)
}

pub type Status = pending | issued | rejected | withdrawn
pub Status is Json
pub Status is Row

// ## Saving

data DraftLine is Row { draft_id: Int, proposal: Proposal }

// `basis` is all of the lines that the proposals were worked out from, in the same order. One that
// doesn't change is saved too, so that the draft goes stale with it.
pub fn add(
  edit tx: Tx,
  manager: Manager,
  reason: Str,
  basis: [Entry],
  proposals: [Proposal],
) -> Int {
  drafts = access.new_drafts_for(edit tx, manager, basis.map(entry => entry.project_id))
  client_id = only_client(basis)
  _ = steps(basis, proposals)  // Refuse now what could never be issued.

  id = row.required(tx.execute_one<Int>("""
    insert into {drafts} (client_id, reason, requested_by)
    values ({client_id}, {reason}, {manager.id}) returning id
    """))
  rows = proposals.map(proposal => DraftLine { draft_id: id, proposal })
  _ = tx.insert_all(access.draft_lines_for(manager), rows)
  id
}

pub fn only_client(basis: [Entry]) -> Int {
  require not basis.is_empty()

  client_id = basis[0].client_id
  if basis.any(entry => entry.client_id != client_id) {
    fail api.refusal("several_clients", "one correction can't be for several clients")
  }

  client_id
}

pub fn steps(starts: [Entry], proposals: [Proposal]) -> List<Step> {
  chain.correct(starts.map(entry => entry.line), proposals) catch refusal {
    fail match refusal {
      :stale(line_id) => line_checks.stale(line_id)
      :unpriced(line_id, why) => line_checks.unpriced(line_id, why)
    }
  }
}

// Fails unless the draft is still waiting for a decision.
pub fn pending(edit tx: Tx, id: Int) -> Summary {
  draft = error.found(tx.find<Summary>(summaries(), id))
  if draft.status != :pending {
    fail error.conflict("that draft has been {draft.status}", code: "draft_closed")
  }

  draft
}

// In order of their lines.
pub fn proposals_of(edit tx: Tx, id: Int) -> List<Proposal> {
  tx.all<Proposal>("select * from {access.draft_lines()} where draft_id = {id} order by line_id")
}

// ## Closing without a correction

data Rejection is Json { reason: Sentence }

fn reject(accountant: Accountant, edit tx: Tx, id: Int, rejection: Rejection) {
  _ = pending(edit tx, id)
  tx.must_change("""
    update {access.drafts_for(accountant)}
    set status = 'rejected', rejected_by = {accountant.id}, rejection_reason = {rejection.reason}
    where id = {id}
    """)
}

fn withdraw(manager: Manager, edit tx: Tx, id: Int) {
  _ = pending(edit tx, id)
  if tx.execute_and_count(access.withdrawal(manager, id)) == 0 {
    fail error.forbidden("someone else requested that draft")
  }
}

// ## Showing

pub data Summary is Json, Row {
  id: Int,
  status: Status,
  is_stale: Bool,
  client_id: Int,
  currency: Currency,
  reason: Text,
  requested_by: Int,
  requested_at: Moment,
  rejected_by: Int?,
  rejection_reason: Text?,
}

// A pending draft is stale once one of its lines has been corrected or removed. The array keeps
// Postgres from scanning every line for each draft, as it does for a join.
fn summaries() -> sql.Rows<Summary> {
  """
    select draft.*, client.currency, draft.status = 'pending' and (exists (
      select 1 from {access.draft_lines()}
      join {access.line_states()} later
        on later.line_id = draft_line.line_id and later.version = draft_line.base_version + 1
      where draft_line.draft_id = draft.id
    ) or exists (
      select 1 from {access.lines_with_removed()}
      join {access.removals()} on removal.document_id = line.invoice_id
      where line.id = any(array(select line_id from {access.draft_lines()} where draft_id = draft.id))
    )) as is_stale
    from {access.drafts()} join {access.clients()} on client.id = draft.client_id
    """
}

data Filter is http.Query { status: Status? = none }

fn list_drafts(_: Reader, filter: Filter, paging: Paging) -> Page<Summary> {
  var rows = summaries()
  if filter.status is some(status) { rows = rows.where("status = {status}") }
  db.page<Summary>(rows, "id", paging.page())
}

pub data Draft is Json {
  summary: Flat<Summary>,
  invoices: List<invoice_views.Reference>,
  comparison: Flat<Comparison>,
}

// The draft as it was requested, even if its lines have moved on.
pub fn find(edit tx: Tx, id: Int) -> Draft? {
  summary = try tx.find<Summary>(summaries(), id)
  basis = lines.basis_of(edit tx, id)
  comparison = Comparison.of(basis, steps(basis, proposals_of(edit tx, id)))
  Draft {
    summary: Flat(summary),
    invoices: invoice_views.references(edit tx, comparison.invoice_ids()),
    comparison: Flat(comparison),
  }
}

fn show_draft(_: Reader, edit tx: Tx, id: Int) -> Draft { error.found(find(edit tx, id)) }
