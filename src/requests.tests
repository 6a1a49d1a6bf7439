import keys
import server/scenarios
import ./firm { Firm, Sale, fake_keys, firm_in_january, hire, hours, invoice_body, with_server }
import ./replies { amounts_at, created, outcome }

with scenarios, Keys, keys.KeyChecks = fake_keys()

test "a draft shows before, after and the difference, in both currencies" {
  with_server(() => {
    firm = Firm()
    _ = created(firm.invoice("4.3215", [hours("10.5", "95.55"), hours("2", "100")]))
    draft = firm.request(`{'line_id':2,'tax':'not_subject'},{'line_id':1,'quantity':8}`)
    expect draft.text_at("status") == "pending" and draft.json_at("is_stale") == "false"
    expect amounts_at(draft, "lines.0.before.amounts") == "1003.28 230.75 4335.67 997.20"
    expect amounts_at(draft, "lines.0.after.amounts") == "764.40 175.81 3303.35 759.77"
    expect amounts_at(draft, "lines.0.difference") == "-238.88 -54.94 -1032.32 -237.43"
    expect amounts_at(draft, "lines.1.difference") == "0.00 -46.00 0.00 -198.79"
    expect amounts_at(draft, "total.difference") == "-238.88 -100.94 -1032.32 -436.22"

    expect draft.text_at("taxes.0.tax") == "vat_23"
      and draft.text_at("taxes.1.tax") == "not_subject"
    expect amounts_at(draft, "taxes.0.difference") == "-438.88 -100.94 -1896.62 -436.22"
    expect amounts_at(draft, "taxes.1.difference") == "200.00 0.00 864.30 0.00"

    expect firm.accountant.get("/drafts/1").body == draft.body
    expect firm.accountant.get("/drafts?status=pending").int_at("items.size") == 1
    expect firm.accountant.get("/drafts?status=issued").int_at("items.size") == 0
  })
}

test "a request that couldn't be issued is refused" {
  with_server(() => {
    firm = Firm()
    _ = created(firm.invoice("4.3", [hours("10", "100")]))
    elsewhere = invoice_body(firm.add_project(firm.add_client("EUR")), "4.3", [hours("1", "100")])
    _ = created(firm.accountant.post("/invoices", elsewhere))

    for (changes, expected) in [
      (`{'line_id':1,'quantity':10}`, "422 no_change"),
      (`{'line_id':1,'quantity':8},{'line_id':1,'quantity':9}`, "422 repeated_line"),
      (`{'line_id':1,'quantity':8},{'line_id':0,'quantity':9}`, "422 unknown_line"),
      (`{'line_id':1,'quantity':8},{'line_id':3,'quantity':9}`, "422 unknown_line"),
      (`{'line_id':1,'quantity':8},{'line_id':2,'quantity':9}`, "422 several_clients"),
      (`{'line_id':1,'discount':1000.01}`, "422 discount_too_large"),
      (`{'line_id':1,'unit_price':10000000000}`, "422 too_large"),
      (`{'line_id':1,'version':2,'quantity':8}`, "409 stale"),
    ] {
      expect outcome(firm.request(changes)) == expected
    }

    expect firm.request("").status() == 400
    expect firm.request(`{'line_id':1,'exchange_rate':4.5}`).status() == 400
    expect firm.accountant.get("/drafts").int_at("items.size") == 0
  })
}

test "only the manager of every line's project requests a change" {
  with_server(() => {
    firm = Firm()
    (manager_id, manager) = hire("ewa", "manager")
    var hers = Firm { ..firm, manager, manager_id }
    hers.project_id = hers.add_project(client_id: 1)
    for each in [firm, hers] { _ = created(each.invoice("4.3", [hours("10", "100")])) }

    (first, second) = (`{'line_id':1,'quantity':8}`, `{'line_id':2,'quantity':8}`)
    expect hers.request(first).status() == 403
    expect hers.request("{first},{second}").status() == 403
    expect firm.request("{first},{second}").status() == 403
    expect Firm { ..firm, manager: firm.accountant }.request(first).status() == 403
    expect hers.request(second).status() == 201
  })
}

test "one discount is spread by what lines are worth now, each at its own invoice's rate" {
  with_server(() => {
    firm = Firm()
    _ = created(firm.invoice("4", [hours("20", "100"), hours("10", "100", "not_subject")]))
    _ = created(firm.invoice("4.5", [hours("10", "100")]))
    _ = created(firm.correct(`{'line_id':1,'quantity':10}`))

    correction = firm.issue(created(firm.request_discount("100", [2, 1, 2])))
    expect correction.text_at("number") == "KOR/2027/2"
    expect amounts_at(correction, "lines.0.difference") == "-33.34 -7.67 -133.36 -30.67"
    expect amounts_at(correction, "lines.1.difference") == "-33.33 0.00 -133.32 0.00"
    expect amounts_at(correction, "lines.2.difference") == "-33.33 -7.67 -149.98 -34.50"
    expect correction.text_at("lines.2.invoice_number") == "FV/2027/2"
    expect correction.json_at("total.difference.net") == "-100.00"

    // Cancelling a line takes its share of the discount with it.
    cancelled = firm.correct(`{'line_id':3,'quantity':0}`)
    expect amounts_at(cancelled, "total.after") == "0.00 0.00 0.00 0.00"
    expect amounts_at(cancelled, "total.difference") == "-966.67 -222.33 -4350.02 -1000.50"
  })
}

test "a discount goes stale even with a line that got no share of it" {
  with_server(() => {
    firm = Firm()
    _ = created(firm.invoice("4", [hours("10", "100"), hours("0", "100")]))
    overtaken = firm.request_discount("100", [1])
    expect overtaken.int_at("lines.size") == 1
    _ = created(firm.correct(`{'line_id':2,'quantity':10}`))
    expect outcome(firm.issue(created(overtaken))) == "409 stale"

    // A line that gets no share isn't on the correction, and keeps its version.
    expect firm.issue(created(firm.request_discount("0.01", [1]))).int_at("lines.size") == 1
    expect firm.manager.get("/invoices/1/current").int_at("lines.1.version") == 2
  })
}

test "a discount that can't be spread is refused" {
  with_server(() => {
    firm = Firm()
    _ = created(firm.invoice("4", [hours("10", "100")]))
    in_yen = Firm { ..firm, project_id: firm.add_project(firm.add_client("JPY")) }
    _ = created(in_yen.invoice("0.0265", [hours("10", "9000")]))

    expect firm.request_discount("0", [1]).status() == 400
    expect firm.request_discount("1", []).status() == 400
    expect outcome(firm.request_discount("1000.01", [1])) == "422 discount_too_large"
    expect outcome(firm.request_discount("1", [1, 9])) == "422 unknown_invoice"
    expect outcome(firm.request_discount("1", [1, 2])) == "422 several_clients"
    expect outcome(firm.request_discount("0.5", [2])) == "422 fraction_of_coin"

    (_, ewa) = hire("ewa", "manager")
    expect Firm { ..firm, manager: ewa }.request_discount("1", [1]).status() == 403
    expect firm.request_discount("1000", [1]).json_at("total.after.gross_pln") == "0.00"
  })
}

test "a change's discount replaces the line's share of a rebate" {
  with_server(() => {
    firm = firm_in_january()
    id = created(firm.sell(Sale { rate: "4.25" }))
    _ = created(firm.issue(created(firm.request_discount("100", [id]))))
    correction = firm.correct(`{'line_id':1,'discount':50}`)
    expect amounts_at(correction, "lines.0.after.amounts") == "950.00 218.50 4037.50 928.63"
    expect amounts_at(correction, "total.difference") == "50.00 11.50 212.50 48.88"
  })
}

// ## Correcting a cancelled line back

// Line 1 is 10 hours at 100, less a rebate of 100.
fn firm_with_rebate() -> Firm {
  firm = Firm()
  _ = created(firm.invoice("4.3215", [hours("10", "100")]))
  _ = created(firm.issue(created(firm.request_discount("100", [1]))))
  firm
}

// Corrects line 1, and returns the discount and the amounts that it's left with.
fn after_change(firm: Firm, fields: Str) -> (Text, Text) {
  correction = firm.correct("\{'line_id':1,{fields}}")
  (correction.json_at("lines.0.after.discount"), amounts_at(correction, "lines.0.after.amounts"))
}

test "a line that's cancelled and corrected back has its rebate again" {
  with_server(() => {
    firm = firm_with_rebate()
    _ = after_change(firm, "'quantity':0")
    expect after_change(firm, "'quantity':10") == ("100.00", "900.00 207.00 3889.35 894.55")
  })
}

test "a rebate outlasts the corrections that leave its line cancelled" {
  with_server(() => {
    firm = firm_with_rebate()
    _ = after_change(firm, "'unit_price':0")
    expect after_change(firm, "'quantity':5") == ("0.00", "0.00 0.00 0.00 0.00")
    expect after_change(firm, "'unit_price':80") == ("100.00", "300.00 69.00 1296.45 298.18")
  })
}

test "a rebate that no longer fits is refused, and one that's given up stays gone" {
  with_server(() => {
    firm = firm_with_rebate()
    _ = after_change(firm, "'quantity':0")
    expect outcome(firm.request(`{'line_id':1,'quantity':0.5}`)) == "422 discount_too_large"
    expect after_change(firm, "'quantity':0.5,'discount':0") == ("0.00", "50.00 11.50 216.08 49.70")

    _ = after_change(firm, "'quantity':0")
    expect after_change(firm, "'quantity':10") == ("0.00", "1000.00 230.00 4321.50 993.95")
  })
}

test "a line that never had both hours and a price comes to life with no discount" {
  with_server(() => {
    firm = firm_with_rebate()
    _ = created(firm.invoice("4.3215", [hours("0", "100")]))
    expect firm.correct(`{'line_id':2,'quantity':10}`).json_at("total.after.net") == "1000.00"
  })
}

type Few = Int where 1 <= it <= 9

// Terms that leave a line with no hours or no price.
type Cancelled = no_hours(Few, Tax) | no_price(Few, Tax) | neither(Tax)
type Cancellations = List<Cancelled> where 1 <= it.size <= 4

fn Cancelled.fields(self) -> Text {
  (quantity, unit_price, tax) = match self {
    :no_hours(price, tax) => (0, price, tax)
    :no_price(count, tax) => (count, 0, tax)
    :neither(tax) => (0, 0, tax)
  }

  "'quantity':{quantity},'unit_price':{unit_price},'tax':'{tax}'"
}

type Concession = unchanged | rebate(Few) | new_discount(Few) | no_discount
type Rounds = List<(Concession, Cancellations)> where it.size <= 4

test "a line that's cancelled in any way and corrected back bills what it did" (rounds: Rounds) {
  set_time_limit(2m)
  with_server(() => {
    firm = Firm()
    discounted = hours("10.5", "95.55").replace("}", `,"discount":12.34}`)
    _ = created(firm.invoice("4.3215", [discounted, hours("3", "80")]))
    for (concession, cancellations) in rounds {
      // A request for the terms that the line has already is refused, and makes no draft.
      draft = match concession {
        :unchanged => firm.request(`{'line_id':1}`)
        :rebate(amount) => firm.request_discount("{amount}", [1])
        :new_discount(amount) => firm.request("\{'line_id':1,'discount':{amount}}")
        :no_discount => firm.request(`{'line_id':1,'discount':0}`)
      }

      if not draft.contains("no_change") { _ = created(firm.issue(created(draft))) }

      billed = amounts_at(firm.manager.get("/invoices/1/current"), "lines.0.amounts")
      for at, terms in cancellations {
        if at > 0 and terms == cancellations[at - 1] { continue }
        expect after_change(firm, terms.fields()) == ("0.00", "0.00 0.00 0.00 0.00")
      }

      expect after_change(firm, "'quantity':10.5,'unit_price':95.55,'tax':'vat_23'").1 == billed
    }
  })
}
