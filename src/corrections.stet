// Corrections, which an accountant issues from drafts. One may cover several of a client's
// invoices.
import error
import format { Flat }
import json { Json }
import sql { Row }
import time { Date }
import server/db { Page, Tx }
import server/http { Created }
import server/verbs { Verbs }
import ./access { Accountant, Reader }
import ./api { Paging }
import ./chain { Step }
import ./comparison { Comparison }
import ./documents { Header, SeriesCode }
import ./drafts
import ./invoice_views
import ./lines { Link }

pub fn add_routes(edit router: access.Router) {
  router.change_then("POST /drafts/:id/issue", issue, (_, tx, id) => Created(try find(edit tx, id)))
  router.read("GET /corrections", list_corrections)
  router.query("GET /corrections/:id", show_correction)
  router.change("PUT /corrections/:id/acknowledgement", acknowledge)
  router.change("DELETE /corrections/:id/acknowledgement", remove_acknowledgement)
}

// ## Issuing

data Numbering is http.Query { series: SeriesCode = "KOR" }
data NoFields is Json {}

fn issue(
  accountant: Accountant,
  edit tx: Tx,
  id: Int,
  numbering: Numbering,
  body: http.Body,
  fields: http.Later<NoFields>,
) -> api.Saved {
  // A series that's named in the body is refused, and not passed over for the default.
  if not body.bytes.is_empty() { _ = fields.read() }

  access.take_turn(edit tx)
  draft = drafts.pending(edit tx, id)
  proposals = drafts.proposals_of(edit tx, id)
  latest = lines.latest(edit tx, proposals.map(proposal => proposal.line_id))
  if latest.size < proposals.size {
    fail error.conflict("an invoice has been removed since, so request this again", code: "stale")
  }

  changes = drafts.steps(latest, proposals).filter(step => step.is_change())

  place = documents.next_place(edit tx, numbering.series)
  document_id = documents.add(edit tx, accountant, :correction, place, draft.client_id)
  tx.execute(
    "insert into {access.corrections_for(accountant)} (id, draft_id) values ({document_id}, {id})"
  )
  lines.add_states(edit tx, accountant, changes.map(step => {
    Link { line_id: step.line_id, document_id, state: step.after }
  }))

  tx.must_change("update {access.drafts_for(accountant)} set status = 'issued' where id = {id}")
  api.saved(document_id)
}

// ## Showing

pub data Summary is Json, Row {
  header: Flat<Header>,
  draft_id: Int,
  reason: Text,
  requested_by: Int,
  acknowledged_on: Date?,
}

pub fn summaries() -> sql.Rows<Summary> {
  """
    select document.*, correction.draft_id, draft.reason, draft.requested_by, acknowledged_on
    from {access.corrections()}
    join {access.documents()} on document.id = correction.id
    join {access.drafts()} on draft.id = correction.draft_id
    left join {access.acknowledgements()} on acknowledgement.correction_id = correction.id
    """
}

data Filter is http.Query { invoice_id: Int? = none, draft_id: Int? = none }

fn list_corrections(_: Reader, filter: Filter, paging: Paging) -> Page<Summary> {
  var rows = summaries()
  if filter.draft_id is some(id) { rows = rows.where("draft_id = {id}") }
  if filter.invoice_id is some(id) {
    rows = rows.where("id in (select line_state.document_id from {lines.states_on(id)})")
  }

  db.page<Summary>(rows, "id", paging.page())
}

data Correction is Json {
  summary: Flat<Summary>,
  invoices: List<invoice_views.Reference>,
  comparison: Flat<Comparison>,
}

// Both sides are read from the lines' stored chains, and nothing is priced again.
fn find(edit tx: Tx, id: Int) -> Correction? {
  summary = try tx.find<Summary>(summaries(), id)
  (before, after) = (lines.found_by(edit tx, id), lines.left_by(edit tx, id))
  steps = List.filled_by(after.size, at => {
    Step {
      line_id: after[at].line.line_id,
      before: before[at].line.state,
      after: after[at].line.state,
    }
  })

  comparison = Comparison.of(before, steps)
  Correction {
    summary: Flat(summary),
    invoices: invoice_views.references(edit tx, comparison.invoice_ids()),
    comparison: Flat(comparison),
  }
}

fn show_correction(_: Reader, edit tx: Tx, id: Int) -> Correction { error.found(find(edit tx, id)) }

// ## The client's acknowledgement

data Acknowledgement is Json { acknowledged_on: Date }

fn acknowledge(accountant: Accountant, edit tx: Tx, id: Int, given: Acknowledgement) {
  issued_on = error.found(tx.find<Summary>(summaries(), id)).header.value.issued_on
  if not (issued_on <= given.acknowledged_on <= documents.today(edit tx)) {
    fail api.refusal("wrong_date", "that has to be between the correction's date and today")
  }

  tx.execute("""
    insert into {access.acknowledgements_for(accountant)} (correction_id, acknowledged_on, recorded_by)
    values ({id}, {given.acknowledged_on}, {accountant.id})
    on conflict (correction_id) do update
    set acknowledged_on = excluded.acknowledged_on, recorded_by = excluded.recorded_by
    """)
}

// For one that was recorded by mistake.
fn remove_acknowledgement(accountant: Accountant, edit tx: Tx, id: Int) {
  tx.must_change("delete from {access.acknowledgements_for(accountant)} where correction_id = {id}")
}
