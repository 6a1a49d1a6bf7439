// Storing and finding the states of lines.
import error
import sql { Row }
import server/db { Tx }
import ./access { Accountant }
import ./chain { Line, State }
import ./pricing { Amounts, PriceError }
import ./api

// A line in one of its states, with what a document says about it.
pub data Entry is Row {
  line: Line,
  client_id: Int,
  project_id: Int,
  invoice_id: Int,
  invoice_number: Text,
  position: Int,
  description: Text,
  unit: Text,
  document_id: Int,  // The invoice or the correction that gave it this state.
  document_number: Text,
}

// Every state of every line.
pub fn entries() -> sql.Rows<Entry> { entries_of(access.lines()) }

fn entries_of(lines: sql.Rows<access.Lines>) -> sql.Rows<Entry> {
  """
    select
      state.line_id, state.version, state.quantity, state.unit_price, state.discount, state.tax,
      state.net, state.vat, state.net_pln, state.vat_pln,
      line.invoice_id, line.position, line.description, line.unit,
      line.odd_tax, line.odd_vat, line.odd_net_pln, line.odd_vat_pln,
      invoice.project_id, invoice.exchange_rate,
      original.client_id, original.currency, original.number as invoice_number,
      state.document_id, source.number as document_number,
      case when state.quantity > 0 and state.unit_price > 0 then 0 else coalesce((
        select earlier.discount from {access.line_states()} earlier
        where earlier.line_id = state.line_id and earlier.version < state.version
          and earlier.quantity > 0 and earlier.unit_price > 0
        order by earlier.version desc limit 1), 0) end as dropped_discount
    from {access.line_states()} state
    join {lines} on line.id = state.line_id
    join {access.invoices()} on invoice.id = line.invoice_id
    join {access.documents_with_removed()} original on original.id = line.invoice_id
    join {access.documents_with_removed()} source on source.id = state.document_id
    """
}

// The lines that this correction changed, as it found them, in order of their ids.
pub fn found_by(edit tx: Tx, correction_id: Int) -> List<Entry> {
  tx.all<Entry>("""
    select entry.* from {entries()} entry
    join {access.line_states()} later
      on later.line_id = entry.line_id and later.previous_version = entry.version
    where later.document_id = {correction_id} order by entry.line_id
    """)
}

// The lines that this document added or changed, as it left them, in order of their ids.
pub fn left_by(edit tx: Tx, document_id: Int) -> List<Entry> {
  tx.all<Entry>(
    "select * from {entries()} entry where document_id = {document_id} order by line_id"
  )
}

// Every line as it stands now.
fn latest_entries() -> sql.Rows<Entry> {
  """
    select * from {entries()} entry
    where version = (select max(version) from {access.line_states()} where line_id = entry.line_id)
    """
}

// These lines as they stand now, in order of their ids.
pub fn latest(edit tx: Tx, line_ids: [Int]) -> List<Entry> {
  tx.all<Entry>(
    "select * from {latest_entries()} entry where line_id = any({line_ids}) order by line_id"
  )
}

// All of these invoices' lines as they stand now, in order of their ids.
pub fn latest_on(edit tx: Tx, invoice_ids: [Int]) -> List<Entry> {
  tx.all<Entry>(
    "select * from {latest_entries()} entry where invoice_id = any({invoice_ids}) order by line_id"
  )
}

// The lines as they stood when this draft was requested, in order of their ids. That includes any
// that have since been removed.
pub fn basis_of(edit tx: Tx, draft_id: Int) -> List<Entry> {
  tx.all<Entry>("""
    select entry.* from {entries_of(access.lines_with_removed())} entry
    join {access.draft_lines()}
      on draft_line.line_id = entry.line_id and draft_line.base_version = entry.version
    where draft_line.draft_id = {draft_id} order by entry.line_id
    """)
}

pub data Movement is Row { line_id: Int, document_id: Int, amounts: Amounts }

// What each document added to each of its lines. For an invoice that's the whole line, and for a
// correction it's the difference.
pub fn movements() -> sql.Rows<Movement> {
  """
    select state.line_id, state.document_id,
      state.net - coalesce(earlier.net, 0) as net,
      state.vat - coalesce(earlier.vat, 0) as vat,
      state.net_pln - coalesce(earlier.net_pln, 0) as net_pln,
      state.vat_pln - coalesce(earlier.vat_pln, 0) as vat_pln
    from {access.line_states()} state
    left join {access.line_states()} earlier
      on earlier.line_id = state.line_id and earlier.version = state.previous_version
    """
}

pub data NewState is Row { line_id: Int, document_id: Int, state: State }

pub fn add_states(edit tx: Tx, accountant: Accountant, states: [NewState]) {
  _ = tx.insert_all(access.line_states_for(accountant), states)
}

// `line` is the line's id, or its position on a new invoice.
pub fn price_refusal(line: Int, why: PriceError) -> error.Error {
  match why {
    :too_large => api.refusal("too_large", "line {line} would be worth over 10,000,000,000")
    :discount_too_large =>
      api.refusal("discount_too_large", "line {line} would be worth less than its discount")
    :fraction_of_coin => api.refusal(
      "fraction_of_coin",
      "line {line} has a discount in cents, and its currency has none",
    )
  }
}
