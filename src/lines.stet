// Storing and finding the states of lines.
import sql { Row }
import server/db { Tx }
import ./access { Accountant }
import ./chain { Line, State }
import ./pricing { Amounts }

// A line in one of its states, with what a document says about it.
pub data Entry is Row {
  line: Line,
  client_id: Int,
  project_id: Int,
  invoice_id: Int,
  invoice_number: Text,
  position: Int,
  description: Text,
  unit: Text,
  document_id: Int,  // The invoice or the correction that gave it this state.
  document_number: Text,
}

// A link of a line's chain: a state, and the document that gave it.
pub data Link is Row { line_id: Int, document_id: Int, state: State }

// An entry for each link, even if its line has been removed.
//
// Every row is looked up by its key, in a subquery whose `limit` keeps Postgres from turning it
// into a join. It plans a join by guessing how many rows each side has, and its guesses here can be
// so far off that it reads a whole table for each line. So choose the links, and don't filter the
// entries.
fn entries_at(links: sql.Rows<Link>) -> sql.Rows<Entry> {
  """
    select
      state.line_id, state.version, state.quantity, state.unit_price, state.discount, state.tax,
      state.net, state.vat, state.net_pln, state.vat_pln,
      line.invoice_id, line.position, line.description, line.unit,
      line.odd_tax, line.odd_vat, line.odd_net_pln, line.odd_vat_pln,
      invoice.project_id, invoice.exchange_rate,
      original.client_id, original.currency, original.number as invoice_number,
      state.document_id, source.number as document_number,
      case when state.quantity > 0 and state.unit_price > 0 then 0 else coalesce((
        select earlier.discount from {access.line_states()} earlier
        where earlier.line_id = state.line_id and earlier.version < state.version
          and earlier.quantity > 0 and earlier.unit_price > 0
        order by earlier.version desc limit 1), 0) end as dropped_discount
    from {links} state,
      lateral (select * from {access.lines_with_removed()} where id = state.line_id limit 1) line,
      lateral (select * from {access.invoices()} where id = line.invoice_id limit 1) invoice,
      lateral (
        select * from {access.documents_with_removed()} where id = line.invoice_id limit 1) original,
      lateral (
        select * from {access.documents_with_removed()} where id = state.document_id limit 1) source
    """
}

fn in_order(edit tx: Tx, links: sql.Rows<Link>) -> List<Entry> {
  tx.all<Entry>("select * from {entries_at(links)} entry order by line_id")
}

// Every state that this line has been in.
pub fn history(line_id: Int) -> sql.Rows<Entry> {
  entries_at("select * from {access.line_states()} where line_id = {line_id}")
}

// The lines that this correction changed, as it found them, in order of their ids.
pub fn found_by(edit tx: Tx, correction_id: Int) -> List<Entry> {
  in_order(edit tx, """
    select earlier.* from {access.line_states()} later, lateral (
      select * from {access.line_states()}
      where line_id = later.line_id and version = later.previous_version limit 1) earlier
    where later.document_id = {correction_id}
    """)
}

// The lines that this document added or changed, as it left them, in order of their ids.
pub fn left_by(edit tx: Tx, document_id: Int) -> List<Entry> {
  in_order(edit tx, "select * from {access.line_states()} where document_id = {document_id}")
}

// The array has Postgres find the lines first, and keeps its guess at their number out of the rest.
fn last_links(lines: sql.Rows<access.Lines>) -> sql.Rows<Link> {
  """
    select last.* from unnest(array(select id from {lines})) wanted (id), lateral (
      select * from {access.line_states()} where line_id = wanted.id
      order by version desc limit 1) last
    """
}

// These lines as they stand now, in order of their ids.
pub fn latest(edit tx: Tx, line_ids: [Int]) -> List<Entry> {
  in_order(edit tx, last_links(access.lines().where("id = any({line_ids})")))
}

// All of these invoices' lines as they stand now, in order of their ids.
pub fn latest_on(edit tx: Tx, invoice_ids: [Int]) -> List<Entry> {
  in_order(edit tx, last_links(access.lines().where("invoice_id = any({invoice_ids})")))
}

// The lines as they stood when this draft was requested, in order of their ids. That includes any
// that have since been removed.
pub fn basis_of(edit tx: Tx, draft_id: Int) -> List<Entry> {
  in_order(edit tx, """
    select base.* from {access.draft_lines()}, lateral (
      select * from {access.line_states()}
      where line_id = draft_line.line_id and version = draft_line.base_version limit 1) base
    where draft_line.draft_id = {draft_id}
    """)
}

// Every state that this invoice's lines have been in.
pub fn states_on(invoice_id: Int) -> sql.Rows<access.LineStates> {
  access.line_states()
    .where("line_id = any(array(select id from {access.lines()} where invoice_id = {invoice_id}))")
}

pub data Movement is Row { line_id: Int, document_id: Int, amounts: Amounts }

// What each document added to each of its lines. For an invoice that's the whole line, and for a
// correction it's the difference.
pub fn movements() -> sql.Rows<Movement> {
  """
    select state.line_id, state.document_id,
      state.net - coalesce(earlier.net, 0) as net,
      state.vat - coalesce(earlier.vat, 0) as vat,
      state.net_pln - coalesce(earlier.net_pln, 0) as net_pln,
      state.vat_pln - coalesce(earlier.vat_pln, 0) as vat_pln
    from {access.line_states()} state
    left join {access.line_states()} earlier
      on earlier.line_id = state.line_id and earlier.version = state.previous_version
    """
}

pub fn add_states(edit tx: Tx, accountant: Accountant, states: [Link]) {
  _ = tx.insert_all(access.line_states_for(accountant), states)
}
