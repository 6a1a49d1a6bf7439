// The database refuses a write that would break a rule, whichever program sends it.
import keys
import sql
import server/db { Db }
import server/scenarios
import server/test_db
import ./firm { Firm, created, fake_keys, hours, with_server }

with scenarios, Keys, keys.KeyChecks = fake_keys()

// Returns "saved", or why the statement was refused.
fn outcome(statement: Sql) -> Text {
  with db.Pool = db.new_pool(), Db = test_db.of_scene() {
    db.transaction(tx => tx.execute(db.unchecked(statement))) catch e { return "{e.detail()}" }
  }

  "saved"
}

fn add_document(sequence: Int) -> Text {
  outcome("""
    insert into document (
      kind, series, year, sequence, issued_on, issued_by,
      client_id, buyer_name, buyer_address, currency)
    values ('correction', 'KOR', 2027, {sequence}, '2027-03-01', 2, 1, 'Acme', 'Berlin', 'EUR')
    """)
}

test "a number can't be skipped, repeated, changed or taken back" {
  with_server(() => {
    _ = Firm()
    expect add_document(2).contains("no_gaps")
    expect add_document(1) == "saved"
    expect add_document(1).contains("no_repeats")
    expect add_document(3).contains("no_gaps")
    expect add_document(2) == "saved"
    expect outcome("update document set buyer_name = 'Other'").contains("document_is_final")
    expect outcome("delete from document where sequence = 2").contains("document_is_kept")
  })
}

fn add_state(version: Int, net: Int, net_pln: Int, vat_pln: Int = 0) -> Text {
  outcome("""
    insert into line_state (
      line_id, version, document_id, quantity, unit_price, discount, tax, net, vat, net_pln, vat_pln)
    values (1, {version}, 2, 1, {net}, 0, 'vat_0', {net}, 0, {net_pln}, {vat_pln})
    """)
}

test "a line's chain can't fork, skip a link, leave its rate or keep a remainder" {
  with_server(() => {
    firm = Firm()
    _ = created(firm.invoice("4", [hours("1", "100")]))
    _ = created(firm.request(`{'line_id':1,'unit_price':50}`))
    expect add_document(1) == "saved"
    expect add_state(version: 2, net: 50, net_pln: 200).contains("state_follows_its_draft")
    expect outcome("insert into correction values (2, 1)") == "saved"
    expect add_state(version: 1, net: 50, net_pln: 200).contains("no_forks")
    expect add_state(version: 3, net: 50, net_pln: 200).contains("no_missing_link")
    expect add_state(version: 2, net: 50, net_pln: 210).contains("state_keeps_original_rate")
    expect add_state(version: 2, net: 0, net_pln: 0, vat_pln: 1).contains("nothing_left")
    expect add_state(version: 2, net: 50, net_pln: 200) == "saved"
  })
}

test "an invoice can't be changed" {
  with_server(() => {
    _ = created(Firm().invoice("4", [hours("1", "100")]))
    expect outcome("update invoice set exchange_rate = 5").contains("invoice_is_final")
    expect outcome("update line set description = 'Other'").contains("line_is_final")
    expect outcome("update line_state set vat = 0").contains("state_is_final")
    expect outcome("delete from line_state").contains("state_is_kept")
  })
}

test "a correction and its draft can't be changed, or issued again" {
  with_server(() => {
    firm = Firm()
    _ = created(firm.invoice("4", [hours("1", "100")]))
    _ = created(firm.correct(`{'line_id':1,'unit_price':50}`))
    expect outcome("insert into correction values (1, 1)").contains("issued_once")
    expect outcome("update draft set status = 'pending'").contains("closed_draft_is_final")
    expect outcome("update draft_line set base_version = 2").contains("draft_line_is_final")
    expect outcome("update correction set draft_id = 1").contains("correction_is_final")
    expect outcome("delete from correction").contains("correction_is_kept")
  })
}
