// The database refuses a write that would break a rule, whichever program sends it. The rules on
// amounts and other values are in database_values.tests.
import keys
import sql
import server/scenarios
import ./firm { Firm, OldInvoice, earlier, fake_keys, firm_with_draft, hire, hours, with_server }
import ./replies { created }
import ./rows {
  Correction, DocumentRow, Invoice, StateRow, cancelled_state, commit, commit_all, correct_to,
  earlier_correction, earlier_document, first_state, imported,
}

with scenarios, Keys, keys.KeyChecks = fake_keys()

// ## Numbers

test "a number can't be skipped, repeated, changed or taken back" {
  with_server(() => {
    _ = created(firm_with_draft().request(`{'line_id':2,'unit_price':50}`))
    second = Correction { draft_id: 2, states: [StateRow { line_id: 2 }] }
    expect Correction { document: DocumentRow { sequence: 2 } }.save().contains("no_gaps")
    expect Correction {}.save() == "saved"

    for (sequence, expected) in [(1, "no_repeats"), (3, "no_gaps"), (2, "saved")] {
      document = DocumentRow { id: 101, sequence }
      expect Correction { ..second, document }.save().contains(expected)
    }

    expect commit("update document set buyer_name = 'Other'").contains("document_is_final")
    expect commit("""
      with states as (delete from line_state where document_id = 101),
        body as (delete from correction where id = 101)
      delete from document where id = 101
      """)
      .contains("document_is_kept")
  })
}

test "a document isn't dated before the one that precedes it in its series" {
  issued_on = each("2027-03-01", "2027-03-02")
  with_server(() => {
    _ = created(firm_with_draft().request(`{'line_id':2,'unit_price':50}`))
    expect Correction {}.save() == "saved"

    for (day, expected) in [("2027-02-28", "dates_never_fall"), (issued_on, "saved")] {
      document = DocumentRow { id: 101, sequence: 2, issued_on: day }
      correction = Correction { document, draft_id: 2, states: [StateRow { line_id: 2 }] }
      expect correction.save().contains(expected)
      invoice = Invoice { document: DocumentRow { ..Invoice {}.document, id: 102, issued_on: day } }
      expect invoice.save().contains(expected)
    }
  })
}

test "a number isn't used up without a whole invoice or correction behind it" {
  with_server(() => {
    firm = firm_with_draft()
    (correction, invoice) = (Correction {}.statements(), Invoice {}.statements())
    stateless_line: Sql = "insert into line values (4, 100, 2, 'Extra', 'h')"
    expect commit(DocumentRow {}.insert()).contains("document_is_whole")
    for count in 1..correction.size {
      expect commit_all(correction[..count]).contains("document_is_whole")
    }

    for count in 1..invoice.size {
      expect commit_all(invoice[..count]).contains("document_is_whole")
    }

    expect commit_all(invoice + [stateless_line]).contains("document_is_whole")

    // Nor does either take its number from the other's series.
    expect Invoice { document: DocumentRow {} }.save().contains("document_is_whole")
    expect Correction { document: Invoice {}.document }.save().contains("document_is_whole")
    expect commit("insert into correction values (1, 1)").contains("comes_with_its_number")
    expect firm.issue(1).text_at("number") == "KOR/2027/1"
    expect commit(
      "insert into invoice select id, 1, issued_on, 4, issued_on from document where kind = 'correction'"
    ).contains("comes_with_its_number")
  })
}

test "an imported number is no other document's, and shares no year with a series" {
  with_server(() => {
    firm = Firm()
    _ = created(firm.invoice("4", [hours("1", "100")]))
    _ = created(firm.bring_in(OldInvoice {}))
    _ = created(firm.request(`{'line_id':1,'unit_price':50}`))
    expect imported("FS 17/2026").save().contains("number_has_one_document")
    for number in ["FV/2027/1", "FV/2027/7"] {
      expect imported(number).save().contains("series_has_its_year_to_itself")
    }

    expect imported("KOR/2027/3").save() == "saved"
    expect Correction { document: DocumentRow { id: 101 } }.save()
      .contains("series_has_its_year_to_itself")
  })
}

// ## Chains

test "a line's chain can't fork, skip a link, leave its rate or keep a remainder" {
  with_server(() => {
    firm = firm_with_draft()
    _ = created(firm.request(`{'line_id':1,'unit_price':50}`))
    expect correct_to(StateRow { version: 1 }).contains("no_forks")
    expect correct_to(StateRow { version: 3 }).contains("no_missing_link")
    expect correct_to(StateRow { net_pln: 210, vat_pln: 48.3 })
      .contains("state_keeps_original_rate")
    expect correct_to(StateRow { net: 0, vat: 0, net_pln: 0, vat_pln: 1 }).contains("nothing_left")
    expect correct_to(StateRow {}) == "saved"

    // Draft 2 was made from version 1 too.
    document = DocumentRow { id: 101, sequence: 2 }
    stale = Correction { document, draft_id: 2, states: [StateRow { version: 3 }] }
    expect stale.save().contains("state_follows_its_draft")
  })
}

test "a corrected line has the terms that its draft asked for" {
  with_server(() => {
    _ = firm_with_draft()
    for state in [
      StateRow { quantity: 2, net: 100, vat: 23, net_pln: 400, vat_pln: 92 },
      StateRow { unit_price: 100, net: 100, vat: 23, net_pln: 400, vat_pln: 92 },
      StateRow { discount: 50, net: 0, vat: 0, net_pln: 0, vat_pln: 0 },
      StateRow { tax: "exempt", vat: 0, vat_pln: 0 },
    ] {
      expect correct_to(state).contains("states_are_as_requested")
    }

    unasked = Correction { states: [StateRow {}, StateRow { line_id: 2 }] }
    expect unasked.save().contains("states_are_as_requested")
    expect correct_to(StateRow {}) == "saved"
  })
}

test "a correction has no draft only if it's imported with its invoice, for the same client" {
  with_server(() => {
    client_id = firm_with_draft().add_client("EUR")
    invoice = imported("FS 1").statements()
    state = cancelled_state
    correction = earlier_correction(earlier_document, state)
    for statements in [
      Invoice {}.statements() + correction,
      invoice + earlier_correction(earlier_document, StateRow { ..state, line_id: 1 }),
      invoice + earlier_correction(DocumentRow { ..earlier_document, client_id }, state),
      invoice
        + earlier_correction(DocumentRow { ..earlier_document, issued_on: "2027-02-28" }, state),
    ] {
      expect commit_all(statements).contains("earlier_correction_follows_its_import")
    }

    expect commit_all(invoice + [StateRow { ..state, line_id: 1 }.insert(100)])
      .contains("state_follows_its_draft")
    expect commit_all(invoice + correction[..1]).contains("document_is_whole")
    expect commit_all(invoice + correction) == "saved"

    late = DocumentRow { id: 102, imported_as: "KFS 2" }
    expect commit_all(earlier_correction(late, StateRow { ..state, version: 3 }))
      .contains("earlier_correction_follows_its_import")
  })
}

// ## Drafts

test "a draft can't be issued in part" {
  with_server(() => {
    both = `{'line_id':1,'unit_price':50},{'line_id':2,'unit_price':50}`
    draft_id = created(firm_with_draft().request(both))
    expect Correction { draft_id }.save().contains("correction_leaves_nothing_out")
    expect Correction { draft_id, states: [StateRow {}, StateRow { line_id: 2 }] }.save() == "saved"
  })
}

test "a discount can't be issued once a line that got no share has been corrected, even back again" {
  with_server(() => {
    firm = firm_with_draft()
    draft_id = created(firm.request_discount("0.01", [1]))
    is_stale = each(false, true)
    if is_stale {
      for quantity in [2, 1] {
        _ = created(firm.correct("\{'line_id':2,'quantity':{quantity}}"))
      }
    }

    document = DocumentRow { sequence: if is_stale { 3 } else { 1 } }
    share = StateRow {
      unit_price: 100,
      discount: 0.01,
      net: 99.99,
      vat: 23,
      net_pln: 399.96,
      vat_pln: 91.99,
    }

    expect Correction { document, draft_id, states: [share] }.save()
      .contains(if is_stale { "correction_leaves_nothing_out" } else { "saved" })
  })
}

test "a draft is marked as issued exactly when it has a correction" {
  with_server(() => {
    firm = firm_with_draft()
    expect commit("update draft set status = 'issued'").contains("issued_draft_has_its_correction")
    for (status, rule) in [
      ("issued", "issued_draft_has_its"),
      ("rejected", "draft_starts_pending"),
    ] {
      expect commit("insert into draft values (9, {status}, 1, 'None', 3)").contains(rule)
    }

    expect Correction { draft_status: "pending" }.save().contains("correction_closes_its_draft")

    expect firm.manager.post("/drafts/1/withdraw", "").status() == 204
    expect Correction {}.save().contains("correction_closes_its_draft")
  })
}

// ## What has been issued

test "an invoice can't be changed" {
  with_server(() => {
    _ = created(Firm().invoice("4", [hours("1", "100")]))
    expect commit("update invoice set exchange_rate = 5").contains("invoice_is_final")
    expect commit("update line set description = 'Other'").contains("line_is_final")
    expect commit("update line_state set vat = 0").contains("state_is_final")
    expect commit("delete from line_state").contains("state_is_kept")
  })
}

test "a correction and its draft can't be changed, or issued again" {
  with_server(() => {
    firm = Firm()
    _ = created(firm.invoice("4", [hours("1", "100")]))
    _ = created(firm.correct(`{'line_id':1,'unit_price':50}`))
    expect commit("insert into correction values (1, 1)").contains("issued_once")
    expect commit("update draft set status = 'pending'").contains("closed_draft_is_final")
    expect commit("update draft_line set base_version = 2").contains("draft_line_is_final")
    expect commit("update correction set draft_id = 1").contains("correction_is_final")
    expect commit("delete from correction").contains("correction_is_kept")
  })
}

const third_line: Sql = "insert into line values (3, 1, 3, 'Extra', 'h')"

test "an invoice can't gain a line" {
  with_server(() => {
    firm = firm_with_draft()
    invoice = firm.manager.get("/invoices/1")
    its_state = first_state.insert(document_id: 1)
    expect commit(third_line).contains("line_comes_with_its_invoice")
    expect commit_all([third_line, its_state]).contains("line_comes_with_its_invoice")
    expect firm.manager.get("/invoices/1").body == invoice.body
  })
}

fn ask_for_50(draft_id: Int, line_id: Int) -> Sql {
  "insert into draft_line values ({draft_id}, {line_id}, 1, 1, 50, 0, 'vat_23')"
}

test "a draft can't gain a line or change hands, and a correction can't gain a state" {
  with_server(() => {
    firm = firm_with_draft()
    expect commit(ask_for_50(1, line_id: 2)).contains("draft_line_comes_with_its_draft")
    changes: List<Sql> = [
      "update draft set saved_in = pg_current_xact_id()",
      "update draft set reason = 'Other'",
      "update draft set requested_by = 2",
    ]
    for change in changes { expect commit(change).contains("draft_keeps_its_request") }

    // This draft has read line 2, and gives it no share.
    id = created(firm.issue(created(firm.request_discount("0.01", [1]))))
    unchanged = StateRow {
      line_id: 2,
      unit_price: 100,
      net: 100,
      vat: 23,
      net_pln: 400,
      vat_pln: 92,
    }

    expect commit(unchanged.insert(id)).contains("state_comes_with_its_document")
  })
}

// ## Removals

fn remove(ids: [Int], removed_by: Int = 2) -> Text {
  commit("insert into removal select id, {removed_by} from document where id = any({ids})")
}

// After one invoice, this is documents 2, 3 and 4.
fn corrected_twice() -> OldInvoice {
  corrections = [8, 7].map(quantity => {
    earlier("KOR/2027/{quantity}", "2027-01-04", "\{'position':1,'quantity':{quantity}}")
  })

  OldInvoice { corrections }
}

test "only an import is removed, by an accountant, whole and for good" {
  with_server(() => {
    _ = created(firm_with_draft().bring_in(corrected_twice()))
    expect remove([1]).contains("only_imports_are_removed")
    expect remove([2, 3, 4], removed_by: 3).contains("removed_by_an_accountant")
    parts: List<List<Int>> = [[2], [3], [4], [2, 3], [2, 4], [3, 4]]
    for ids in parts { expect remove(ids).contains("removal_takes_whole_chains") }

    expect remove([2, 3, 4]) == "saved"
    expect commit("update removal set removed_by = 3").contains("removal_is_final")
    expect commit("delete from removal").contains("removal_is_kept")
  })
}

test "an import that the service has corrected can't be removed, even with that correction" {
  with_server(() => {
    firm = Firm()
    ids = [firm.bring_in(OldInvoice {}), firm.correct(`{'line_id':1,'quantity':0}`)].map(created)
    expect remove(ids[..1]).contains("removal_takes_whole_chains")
    expect remove(ids).contains("only_imports_are_removed")
  })
}

test "a draft can't be issued once one of its lines has been removed" {
  with_server(() => {
    firm = Firm()
    _ = created(firm.bring_in(OldInvoice { rate: "4", lines: [hours("10", "100")] }))
    _ = created(firm.request(`{'line_id':1,'quantity':1,'unit_price':50}`))
    is_removed = each(false, true)
    if is_removed { expect remove([1]) == "saved" }

    expect Correction {}.save()
      .contains(if is_removed { "issued_draft_has_no_removed_line" } else { "saved" })
  })
}

test "a removed document holds neither its number nor its series' year" {
  with_server(() => {
    firm = Firm()
    _ = created(firm.invoice("4", [hours("1", "100")]))
    _ = created(firm.request(`{'line_id':1,'unit_price':50}`))
    _ = created(firm.bring_in(corrected_twice()))
    expect remove([2, 3, 4]) == "saved"

    expect imported("FS 17/2026").save() == "saved"
    expect Correction { document: DocumentRow { id: 101 } }.save() == "saved"
  })
}

// ## Who and for whom

test "only an accountant issues a document" {
  with_server(() => {
    _ = firm_with_draft()
    for issued_by in [1, 3] {
      expect Correction { document: DocumentRow { issued_by } }.save()
        .contains("issued_by_an_accountant")
      expect Invoice { document: DocumentRow { ..Invoice {}.document, issued_by } }.save()
        .contains("issued_by_an_accountant")
    }
  })
}

fn request_by(account_id: Int, client_id: Int = 1) -> Text {
  commit_all([
    "insert into draft (id, client_id, reason, requested_by) values (9, {client_id}, 'Hours', {account_id})",
    ask_for_50(9, line_id: 2),
  ])
}

test "only a project's manager requests a change to it, and for its own client" {
  with_server(() => {
    firm = firm_with_draft()
    (stranger_id, _) = hire("ewa", "manager")
    expect request_by(stranger_id).contains("requested_by_its_manager")
    expect request_by(3, client_id: firm.add_client("EUR")).contains("requested_by_its_manager")

    // An accountant can't get around that by taking the project.
    expect commit("update project set manager_id = 2") == "saved"
    expect request_by(2).contains("requested_by_its_manager")
    expect commit("update project set manager_id = 3") == "saved"
    expect request_by(3) == "saved"
  })
}

test "a line's documents can't move to another client or currency" {
  with_server(() => {
    other_id = firm_with_draft().add_client("EUR")
    for (client_id, currency) in [(other_id, "EUR"), (1, "USD")] {
      expect Correction { document: DocumentRow { client_id, currency } }.save()
        .contains("document_is_for_its_client")
      expect Invoice { document: DocumentRow { ..Invoice {}.document, client_id, currency } }.save()
        .contains("document_is_for_its_client")
    }

    expect commit("update client set currency = 'USD'").contains("client_keeps_its_currency")
    expect commit("update project set client_id = {other_id}").contains("project_keeps_its_client")
  })
}
