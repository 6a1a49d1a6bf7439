// The database refuses a wrong amount, and any value that the server couldn't read.
import keys
import server/scenarios
import ./firm { Firm, fake_keys, firm_with_draft, hours, with_server }
import ./money { Currency, Money }
import ./pricing { Tax }
import ./printed { OddCoins }
import ./replies { created }
import ./rows {
  Correction, DocumentRow, Invoice, RawValues, StateRow, as_usual, correct_to, first_state,
  imported,
}

with scenarios, Keys, keys.KeyChecks = fake_keys()

// ## Amounts

test "a line's amounts follow from its terms, on a correction or an invoice" {
  with_server(() => {
    _ = firm_with_draft()
    for state in [
      StateRow { net: 30, vat: 6.9, net_pln: 120, vat_pln: 27.6 },
      StateRow { vat: 11.51 },
      StateRow { vat_pln: 45.99 },
      StateRow { quantity: 0, unit_price: 999, tax: "exempt", net: 30, net_pln: 120, vat_pln: 77 },
      StateRow { tax: "vat_99", vat: 0, vat_pln: 0 },
      StateRow { quantity: -1, unit_price: -50 },
      StateRow { unit_price: 40, discount: -10 },
    ] {
      expect correct_to(state).contains("amounts_follow_their_terms")
      invoice = Invoice { states: [StateRow { ..state, line_id: 3, version: 1 }] }
      expect invoice.save().contains("amounts_follow_their_terms")
    }

    expect Invoice {}.save() == "saved"
  })
}

test "a line in yen has no cents" {
  with_server(() => {
    firm = firm_with_draft()
    project_id = firm.add_project(firm.add_client("JPY"))
    document = DocumentRow { ..Invoice {}.document, client_id: 2, currency: "JPY" }
    whole = StateRow { ..first_state, unit_price: 49.5, vat: 12 }
    for (state, expected) in [
      (StateRow { ..whole, vat: 11.5 }, "amounts_follow_their_terms"),
      (
        StateRow { ..whole, net: 49.5, vat: 11, net_pln: 198, vat_pln: 45.54 },
        "amounts_follow_their_terms",
      ),
      (
        StateRow { ..whole, discount: 0.5, net: 49.5, vat: 11, net_pln: 198, vat_pln: 45.54 },
        "amounts_follow_their_terms",
      ),
      (whole, "saved"),
    ] {
      expect Invoice { document, project_id, states: [state] }.save().contains(expected)
    }
  })
}

const odd_state = StateRow { ..first_state, vat: 11.6, net_pln: 199.9, vat_pln: 46.01 }
const odd_coins = OddCoins { tax: :vat_23, vat: 0.1, net_pln: -0.1, vat_pln: 0.01 }

test "only an import has printed amounts, which are near the usual ones and give its odd coins" {
  with_server(() => {
    _ = firm_with_draft()
    paper = Invoice { ..imported("FS 1"), states: [odd_state], odd_coins }
    for (state, expected) in [
      (StateRow { ..odd_state, net_pln: 199.89 }, "state_keeps_original_rate"),
      (StateRow { ..odd_state, vat: 11.61 }, "amounts_follow_their_terms"),
      (StateRow { ..odd_state, vat_pln: 45.89 }, "amounts_follow_their_terms"),
      (
        StateRow { ..odd_state, tax: "exempt", vat: 0.01, vat_pln: 0 },
        "amounts_follow_their_terms",
      ),
      (StateRow { ..odd_state, vat_pln: 46 }, "odd_coins_are_as_printed"),
    ] {
      expect Invoice { ..paper, states: [state] }.save().contains(expected)
    }

    expect Invoice { ..paper, odd_coins: none }.save().contains("odd_coins_are_as_printed")
    expect Invoice { states: [odd_state], odd_coins }.save().contains("odd_coins_are_as_printed")
    expect paper.save() == "saved"
  })
}

test "an import in PLN has the same amounts in both columns" {
  with_server(() => {
    firm = firm_with_draft()
    project_id = firm.add_project(firm.add_client("PLN"))
    document = DocumentRow { ..imported("FS 1").document, client_id: 2, currency: "PLN" }
    odd_vats: List<(Money, Str)> = [(0, "printed_zloty_agree"), (0.01, "saved")]
    for (vat, expected) in odd_vats {
      expect Invoice {
        document,
        project_id,
        rate: 1,
        states: [
          StateRow { ..first_state, vat: first_state.vat + vat, net_pln: 50, vat_pln: 11.51 },
        ],
        odd_coins: OddCoins { ..as_usual, vat, vat_pln: 0.01 },
      }.save().contains(expected)
    }
  })
}

test "a correction of an imported line has exactly the odd coins that apply" {
  with_server(() => {
    firm = firm_with_draft()
    expect Invoice { ..imported("FS 1"), states: [odd_state], odd_coins }.save() == "saved"
    draft_id = created(firm.request(`{'line_id':3,'tax':'vat_8'}`))
    due = StateRow { line_id: 3, tax: "vat_8", vat: 4, net_pln: 199.9, vat_pln: 16 }
    for (state, expected) in [
      (StateRow { ..due, net_pln: 200 }, "state_keeps_original_rate"),
      (StateRow { ..due, vat: 4.1 }, "amounts_follow_their_terms"),
      (StateRow { ..due, vat_pln: 16.01 }, "amounts_follow_their_terms"),
      (due, "saved"),
    ] {
      correction = Correction { document: DocumentRow { id: 101 }, draft_id, states: [state] }
      expect correction.save().contains(expected)
    }
  })
}

// This fails if a currency or a tax treatment is added that the database would price differently.
test "the database accepts the server's amounts in every currency and tax treatment" {
  with_server(() => {
    firm = Firm()
    lines =
      Tax.all.flat_map(tax => [hours("10.5", "95.55", tax.name), hours("0.5", "99", tax.name)])
    for currency in Currency.all {
      project_id = firm.add_project(firm.add_client(currency.name.upper_ascii()))
      rate = if currency == :pln { "1" } else { "4.32150001" }
      _ = created(Firm { ..firm, project_id }.invoice(rate, lines))
    }
  })
}

// ## Values that the server couldn't read

test "an amount has to be a number" {
  with_server(() => {
    _ = Firm()
    expect RawValues { quantity: "NaN" }.save().contains("state_is_readable")
    expect RawValues {}.save() == "saved"
  })
}

fn doubtful_values() -> List<RawValues> {
  var cases: List<RawValues> = [
    RawValues { currency: "eur" },
    RawValues { status: "cancelled" },
    RawValues { new_tax: "vat_22" },
    RawValues { quantity: "1000000", unit_price: "10001" },
  ]
  for number in ["NaN", "-1", "101", "1000001", "10000000001"] {
    cases.append([
      RawValues { rate: number },
      RawValues { quantity: number, unit_price: "0" },
      RawValues { quantity: "0", unit_price: number },
      RawValues { quantity: "2", unit_price: "9000000000", discount: number },
      RawValues { new_quantity: number, new_unit_price: "0" },
      RawValues { new_unit_price: number },
      RawValues { new_quantity: "1", new_unit_price: "10000000000", new_discount: number },
    ])
  }

  for day in ["infinity", "-infinity", "20270-03-01", "2027-03-01 BC"] {
    cases.append([
      RawValues { issued_on: day },
      RawValues { sold_on: day },
      RawValues { rate_date: day },
      RawValues { requested_at: day },
    ])
  }

  cases
}

test "whatever the database saves, the server can show and correct" {
  set_time_limit(2m)
  written = each(doubtful_values())
  with_server(() => {
    firm = Firm()
    if written.save() != "saved" { expect RawValues {}.save() == "saved" }

    _ = created(firm.correct(`{'line_id':9,'tax':'vat_23'}`))
    for path in ["/clients", "/invoices/9", "/drafts/9", "/reports/billing"] {
      expect firm.manager.get(path).status() == 200
    }
  })
}
