// The database refuses a write that would break a rule, whichever program sends it.
import keys
import sql
import server/db { Db }
import server/scenarios
import server/test_db
import ./firm { Firm, fake_keys, with_server }

with scenarios, Keys, keys.KeyChecks = fake_keys()

// Returns "saved", or why the statement was refused.
fn outcome(statement: Sql) -> Text {
  with db.Pool = db.new_pool(), Db = test_db.of_scene() {
    db.transaction(tx => tx.execute(db.unchecked(statement))) catch e { return "{e.detail()}" }
  }

  "saved"
}

fn add_document(sequence: Int) -> Text {
  outcome("""
    insert into document (
      kind, series, year, sequence, issued_on, issued_by,
      client_id, buyer_name, buyer_address, currency)
    values ('correction', 'KOR', 2027, {sequence}, '2027-03-01', 2, 1, 'Acme', 'Berlin', 'EUR')
    """)
}

test "a number can't be skipped, repeated, changed or taken back" {
  with_server(() => {
    _ = Firm()
    expect add_document(2).contains("no_gaps")
    expect add_document(1) == "saved"
    expect add_document(1).contains("no_repeats")
    expect add_document(3).contains("no_gaps")
    expect add_document(2) == "saved"
    expect outcome("update document set buyer_name = 'Other'").contains("document_is_final")
    expect outcome("delete from document where sequence = 2").contains("document_is_kept")
  })
}
