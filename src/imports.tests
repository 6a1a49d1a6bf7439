import keys
import tasks
import server/scenarios { Reply }
import server/test_db
import ./firm {
  Firm, OldInvoice, Sale, days_after, earlier, fake_keys, firm_in_january, hours, printed_as,
  quoted, with_server,
}
import ./replies { amounts_at, created, fields_at, outcome, refused_field }

with scenarios, Keys, keys.KeyChecks = fake_keys()

fn row_counts() -> List<List<Text?>> {
  test_db.rows("""
    select (select count(*) from document), (select count(*) from invoice),
      (select count(*) from line), (select count(*) from line_state)
    """)
}

// Sends the import, and expects it to have saved nothing unless it was accepted.
fn try_import(firm: Firm, paper: OldInvoice) -> Reply {
  before = row_counts()
  reply = firm.bring_in(paper)
  expect (row_counts() != before) == (reply.status() == 201)
  reply
}

test "an accountant imports an invoice with its own number, dates and buyer" {
  with_server(() => {
    firm = firm_in_january()
    paper = OldInvoice { extra: [`'buyer':{'name':'Acme AG','address':'Bonn'}`] }
    expect outcome(try_import(Firm { ..firm, accountant: firm.manager }, paper)) == "403"

    invoice = firm.bring_in(paper)
    expect fields_at(invoice, "", "number issued_on sold_on rate_date")
      == `"FS 17/2026" "2026-04-02" "2026-03-31" "2026-03-30"`
    expect fields_at(invoice, "", "buyer_name buyer_address") == `"Acme AG" "Bonn"`
    expect invoice.json_at("imported") == "true" and invoice.json_at("total.gross_pln") == "5315.44"
    expect firm.manager.get("/invoices/{created(invoice)}").body == invoice.body

    next = firm.sell(Sale {})
    expect fields_at(next, "", "number buyer_name buyer_address")
      == `"FV/2027/1" "Acme" "Main Street 1"`
    expect next.json_at("imported") == "false"

    listed = firm.manager.get("/invoices")
    expect [0, 1].map(row => listed.json_at("items.{row}.imported")) == ["true", "false"]
  })
}

test "an import's buyer is all the client's details, or none of them" {
  with_server(() => {
    firm = firm_in_january()
    details = `{"name":"Acme SE","address":"Bern","tax_id":"CHE-1"}`
    expect firm.accountant.put("/clients/1/details", details).status() == 204
    expect fields_at(firm.bring_in(OldInvoice {}), "", "buyer_name buyer_address buyer_tax_id")
      == `"Acme SE" "Bern" "CHE-1"`

    extra: List<Text> = [`'buyer':{'name':'Acme AG','address':'Bonn'}`]
    named = firm.bring_in(OldInvoice { number: "FS 18/2026", extra })
    expect named.status() == 201 and not named.contains("buyer_tax_id")
  })
}

test "an import has a new invoice's limits, a date that has come, and the total of its lines" {
  with_server(() => {
    firm = firm_in_january()
    at_home = firm.add_project(firm.add_client("PLN"))
    for (paper, expected) in [
      (OldInvoice { extra: ["'series':'FV'"] }, "400"),
      (OldInvoice { extra: ["'confirm_rate':true"] }, "400"),
      (OldInvoice { extra: [`'buyer':{'name':'Acme','address':'Bonn','vat_id':'1'}`] }, "400"),
      (OldInvoice { number: "" }, "400"),
      (OldInvoice { number: "ż".repeat(51) }, "400"),
      (OldInvoice { issued_on: "1999-12-31" }, "400"),
      (OldInvoice { rate: "100.01" }, "400"),
      (OldInvoice { lines: [], gross: "0" }, "400"),
      (OldInvoice { lines: [hours("10", "100").replace("Work", " ")] }, "400"),
      (OldInvoice { number: "FS{Char(u8(0))}" }, "400"),
      (OldInvoice { project_id: 9 }, "422 unknown_project"),
      (OldInvoice { project_id: at_home }, "422 wrong_rate"),
      (OldInvoice { lines: [hours("2", "10000000000")] }, "422 too_large"),
      (OldInvoice { issued_on: "2027-01-08" }, "422 wrong_date"),
      (OldInvoice { gross: "1230.01" }, "422 wrong_total"),
      (OldInvoice { gross: "-1230" }, "422 wrong_total"),
      (OldInvoice { number: "ż".repeat(50), issued_on: "2027-01-07" }, "201"),
      (OldInvoice { sold_on: "2027-01-01", rate_date: "2025-01-01" }, "201"),
    ] {
      expect outcome(try_import(firm, paper)) == expected
    }
  })
}

test "an import's rate is never unusual, and never its currency's last" {
  with_server(() => {
    firm = firm_in_january()
    if each(true, false) { _ = created(firm.sell(Sale { rate: "4.25" })) }
    paper = OldInvoice {
      number: "FS 1/2027",
      issued_on: "2027-01-07",
      rate: "43.215",
      rate_date: "2026-01-02",
      lines: [hours("10", "100")],
    }

    expect outcome(try_import(firm, paper)) == "201"
    expect firm.sell(Sale { rate: "4.25" }).status() == 201
  })
}

test "an import with several mistakes is refused for each in turn" {
  with_server(() => {
    firm = firm_in_january()
    first = OldInvoice { number: "FS 1/2026", lines: [hours("10", "100")] }
    _ = created(firm.bring_in(first))
    var paper = OldInvoice {
      rate_date: "2026-04-03",
      lines: [printed_as(hours("10", "100"), "230.00 4321.39 993.95")],
      gross: "1",
      corrections: [earlier("K", "2026-05-01", `{'position':1,'quantity':10}`)],
      number: first.number,
    }

    expect outcome(try_import(firm, paper)) == "422 wrong_rate_date"
    paper.rate_date = first.rate_date
    expect outcome(try_import(firm, paper)) == "422 wrong_amounts"
    paper.lines = first.lines
    expect outcome(try_import(firm, paper)) == "422 wrong_total"
    paper.gross = first.gross
    expect outcome(try_import(firm, paper)) == "422 no_change"
    paper.corrections = [earlier("K", "2026-05-01", to_8_hours)]
    expect outcome(try_import(firm, paper)) == "409 number_exists"
    paper.number = "FS 2/2026"
    expect outcome(try_import(firm, paper)) == "201"
  })
}

// ## Dates

test "an import can't have a sale or a rate from long after it was issued" {
  with_server(() => {
    firm = firm_in_january()
    at_home = OldInvoice {
      project_id: firm.add_project(firm.add_client("PLN")),
      rate: "1",
      lines: [hours("10", "100")],
    }

    slipped = OldInvoice { sold_on: "2062-03-31", rate_date: "2062-03-30" }
    for (paper, expected) in [
      (slipped, "422 wrong_sale_date"),
      (OldInvoice { ..slipped, gross: "1" }, "422 wrong_sale_date"),
      (OldInvoice { ..slipped, issued_on: "2027-01-08" }, "422 wrong_date"),
      (
        OldInvoice { ..slipped, corrections: [earlier("K", "2026-04-01", to_8_hours)] },
        "422 wrong_date",
      ),
      (OldInvoice { sold_on: "2027-04-04" }, "422 wrong_sale_date"),
      (OldInvoice { rate_date: "2026-04-03" }, "422 wrong_rate_date"),
      (OldInvoice { ..at_home, rate_date: "2026-04-03" }, "422 wrong_rate_date"),
      (
        OldInvoice { rate_date: "2026-04-03", lines: [hours("2", "10000000000")] },
        "422 wrong_rate_date",
      ),
      (OldInvoice { sold_on: "2027-04-03" }, "201"),  // The refused ones had this number.
      (OldInvoice { number: "FS 18/2026", rate_date: "2026-04-02" }, "201"),
      (OldInvoice { number: "FS 19/2026", rate_date: "2000-01-01" }, "201"),
    ] {
      expect outcome(try_import(firm, paper)) == expected
    }
  })
}

// Days count from the paper's own date, which may be today, or have a leap day within the year.
test "an import is saved exactly when its paper could have had its dates" {
  set_time_limit(2m)
  issued_on = each("2027-01-07", "2023-06-30")
  (currency, rate) = each(("EUR", "4.3"), ("PLN", "1"))
  with_server(() => {
    firm = firm_in_january()
    project_id = firm.add_project(firm.add_client(currency))
    for sale in [-8000, -1, 0, 61, 366, 367, 2_000_000] {
      for rate_day in [-8000, -11, 0, 1, 366, 2_000_000] {
        paper = OldInvoice {
          project_id,
          number: "FS {sale} {rate_day}",
          issued_on,
          sold_on: days_after(issued_on, sale),
          rate,
          rate_date: days_after(issued_on, rate_day),
          lines: [hours("10", "100")],
        }

        expected = if sale > 366 {
          "422 wrong_sale_date"
        } else if rate_day > 0 {
          "422 wrong_rate_date"
        } else {
          "201"
        }

        expect outcome(try_import(firm, paper)) == expected
      }
    }
  })
}

// ## Numbers

test "a number is imported once, and is kept and compared exactly as it was sent" {
  with_server(() => {
    firm = firm_in_january()
    for number in ["FS 17/2026", "fs 17/2026", "FS  17/2026", "NULL", `{"\,%}`] {
      expect firm.bring_in(OldInvoice { number }).text_at("number") == number
      expect outcome(try_import(firm, OldInvoice { number })) == "409 number_exists"
    }

    project_id = firm.add_project(firm.add_client("EUR"))
    expect outcome(try_import(firm, OldInvoice { project_id, issued_on: "2027-01-01" }))
      == "409 number_exists"
  })
}

test "a paper can't be imported again with a space beside its number" {
  with_server(() => {
    firm = firm_in_january()
    _ = created(firm.bring_in(OldInvoice { number: "FS 1/2026" }))
    for space in [" ", "\t", "\n", "\u{a0}"] {
      for number in ["FS 1/2026{space}", "{space}FS 1/2026", space] {
        expect refused_field(try_import(firm, OldInvoice { number })) == "number"
      }
    }

    corrections = [earlier("K ", "2026-05-01", to_8_hours)]
    expect refused_field(try_import(firm, OldInvoice { number: "FS 2/2026", corrections }))
      == "corrections[0].number"
    expect firm.manager.get("/reports/billing").json_at("items.0.invoiced") == "1000.00"
    expect outcome(try_import(firm, OldInvoice { number: "fs 1/2026" })) == "201"
  })
}

// Unicode's White_Space, from its PropList.txt.
table is_white_space(code: u32) -> Bool {
  0x9..=0xd or 0x20 or 0x85 or 0xa0 or 0x1680 or 0x2000..=0x200a => true
  0x2028 or 0x2029 or 0x202f or 0x205f or 0x3000 => true
  else => false
}

test "any document's number may have white space inside it, and nowhere else" {
  set_time_limit(2m)
  is_invoice = each(true, false)
  with_server(() => {
    firm = firm_in_january()
    for code in u32(1)..0x3002 {
      // Each white space, and the characters on either side of it.
      if not [code - 1, code, code + 1].any(is_white_space) { continue }

      char = Char.of(code) else panic("that's a character")
      for at, number in ["FS{char}{code}", "{char}FS {code}", "FS {code}{char}", "{char}"] {
        var paper = OldInvoice { number }
        if not is_invoice {
          corrections = [in_june(to_8_hours), earlier(number, "2026-09-01", to_7_hours)]
          paper = OldInvoice { number: "Paper {code} {at}", corrections }
        }

        if at > 0 and is_white_space(code) {
          expect refused_field(try_import(firm, paper))
            == if is_invoice { "number" } else { "corrections[1].number" }
        } else {
          expect outcome(try_import(firm, paper)) == "201"
        }
      }
    }
  })
}

test "whichever of a series and an import comes first has the year, even if the series is new" {
  (number, clashes) = each(
    ("EXP/2027/1", true),
    ("EXP/2027/7", true),
    ("EXP/2027/", true),
    ("EXP/2027/01/A", true),
    ("EXP/2026/1", false),
    ("EXP/2027", false),
    ("EXP/02027/1", false),
    ("EXP/20270/1", false),
    ("exp/2027/1", false),
    ("XEXP/2027/1", false),
    ("EXP/X/2027/1", false),
  )
  is_import_first = each(true, false)
  with_server(() => {
    firm = firm_in_january()
    if is_import_first { _ = created(firm.bring_in(OldInvoice { number })) }
    expect firm.accountant.post("/series", `{"code":"EXP","kind":"invoice"}`).status() == 201
    var last = firm.sell(Sale { series: "EXP" })
    if not is_import_first { last = firm.bring_in(OldInvoice { number }) }

    if clashes { expect outcome(last) == "409 series_in_use" } else { _ = created(last) }
    expect firm.sell(Sale {}).text_at("number") == "FV/2027/1"
  })
}

test "of an import and another document that want one number at once, only one is saved" {
  set_time_limit(2m)
  is_rival_imported = each(true, false)
  with_server(() => {
    firm = firm_in_january()
    replies = simulate(only: [], () => tasks.map_index(2, at => {
      if at == 0 or is_rival_imported {
        firm.bring_in(OldInvoice { number: "FV/2027/1" })
      } else {
        firm.sell(Sale {})
      }
    }))

    expect replies.filter(reply => reply.status() != 201).map(outcome)
      == [if is_rival_imported { "409 number_exists" } else { "409 series_in_use" }]
    expect firm.manager.get("/invoices").int_at("items.size") == 1
  })
}

// ## Earlier corrections

const to_8_hours: Str = `{'position':1,'quantity':8}`
const to_7_hours: Str = `{'position':1,'quantity':7}`

fn in_june(changes: Str) -> Text { earlier("KFS 2/2026", "2026-06-15", changes) }
fn in_september(changes: Str) -> Text { earlier("KFS 5/2026", "2026-09-01", changes) }

test "an earlier correction is in its lines' chains and the billing, and nowhere else" {
  with_server(() => {
    firm = firm_in_january()
    invoice = firm.bring_in(OldInvoice {
      rate: "4",
      lines: [hours("10", "50"), hours("5", "100")],
      corrections: [
        in_june("\{'position':2,'tax':'exempt'},{to_8_hours}"),
        in_september(`{'position':2,'unit_price':80}`),
      ],
    })

    expect amounts_at(invoice, "total") == "1000.00 230.00 4000.00 920.00"

    piotr = firm.manager
    current = piotr.get("/invoices/1/current")
    expect fields_at(current, "", "lines.0.as_of lines.1.as_of") == `"KFS 2/2026" "KFS 5/2026"`
    expect amounts_at(current, "total") == "800.00 92.00 3200.00 368.00"
    for (period, net) in [
      ("to=2026-04-01", "0.00"),
      ("to=2026-06-14", "1000.00"),
      ("from=2026-06-15&to=2026-06-15", "-100.00"),
      ("from=2026-06-15", "-200.00"),
    ] {
      expect piotr.get("/reports/billing?{period}").json_at("items.0.net") == net
    }

    for path in ["/corrections", "/corrections?invoice_id=1", "/reports/unacknowledged"] {
      expect piotr.get(path).int_at("items.size") == 0
    }

    expect piotr.get("/corrections/2").status() == 404 and piotr.get("/invoices/2").status() == 404
    acknowledgement = `{"acknowledged_on":"2027-01-07"}`
    expect firm.accountant.put("/corrections/2/acknowledgement", acknowledgement).status() == 404
  })
}

test "an earlier change follows the rules of a manager's" {
  with_server(() => {
    firm = firm_in_january()
    for (changes, expected) in [
      ("", "400"),
      (`{'line_id':1,'position':1,'quantity':8}`, "400"),
      (`{'position':1,'quantity':-1}`, "400"),
      (`{'position':1,'quantity':10}`, "422 no_change"),
      (`{'position':2,'quantity':8}`, "422 unknown_line"),
      ("\{'position':0,'quantity':8},{to_8_hours}", "422 unknown_line"),
      ("{to_8_hours},{to_7_hours}", "422 repeated_line"),
      (`{'position':1,'discount':1000.01}`, "422 discount_too_large"),
      (`{'position':1,'unit_price':10000000000}`, "422 too_large"),
      (`{'position':1,'version':2,'quantity':8}`, "409 stale"),
      (`{'position':1,'version':1,'quantity':8}`, "201"),
    ] {
      expect outcome(try_import(firm, OldInvoice { corrections: [in_june(changes)] })) == expected
    }
  })
}

test "a malformed change is refused for its first wrong field, whoever sends it" {
  with_server(() => {
    firm = firm_in_january()
    wrong = "'quantity':-1,'version':'one','hours':8"
    expect firm.request("\{'line_id':1,{wrong}}").text_at("field") == "changes[0].quantity"
    paper = OldInvoice { corrections: [in_june("\{'position':1,{wrong}}")] }
    expect refused_field(try_import(firm, paper)) == "corrections[0].changes[0].quantity"
  })
}

// An import of two lines, and one correction that makes these changes.
fn two_lines_with(changes: Str) -> OldInvoice {
  OldInvoice {
    lines: [hours("10", "100"), hours("10", "100")],
    gross: "2460",
    corrections: [earlier("K", "2026-05-01", changes)],
  }
}

test "a refusal names an imported line by its position, and a saved one by its id" {
  with_server(() => {
    firm = firm_in_january()
    _ = created(firm.sell(Sale { rate: "4.25" }))
    expect firm.bring_in(two_lines_with(`{'position':2,'discount':1000.01}`)).text_at("error")
      == "line 2 would be worth less than its discount"

    id = created(firm.bring_in(two_lines_with(`{'position':2,'quantity':5}`)))
    current = firm.manager.get("/invoices/{id}/current")
    expect fields_at(current, "lines.0", "line_id quantity version") == "2 10.000 1"
    expect fields_at(current, "lines.1", "line_id quantity version") == "3 5.000 2"

    expect firm.request(`{'line_id':3,'discount':500.01}`).text_at("error")
      == "line 3 would be worth less than its discount"
  })
}

test "an earlier correction's changes are all checked, by position, before any is priced" {
  with_server(() => {
    firm = firm_in_january()
    (unpriced, idle) = (`{'position':1,'discount':1000.01}`, `{'position':2}`)
    misprinted = printed_as(to_8_hours, "1 1 1")
    for (changes, expected) in [
      ("\{'position':0},{idle},{idle}", "422 repeated_line"),
      ("\{'position':3},{idle}", "422 no_change"),
      ("{idle},\{'position':{Int.min_value()}}", "422 unknown_line"),
      ("{unpriced},{idle}", "422 no_change"),
      ("\{'position':2,'discount':1000.01},{misprinted}", "422 wrong_amounts"),
    ] {
      expect outcome(try_import(firm, two_lines_with(changes))) == expected
    }
  })
}

test "a line that earlier corrections cancel and bring back has its discount again" {
  with_server(() => {
    firm = firm_in_january()
    changes: List<Str> = [
      "'discount':100", "'quantity':0", "'unit_price':0", "'quantity':5", "'unit_price':90",
    ]
    corrections = List.filled_by(changes.size, at => {
      earlier("KFS {at}", "2026-06-15", "\{'position':1,{changes[at]}}")
    })

    _ = created(firm.bring_in(OldInvoice { corrections }))
    history = firm.manager.get("/lines/1/history")
    expect List.filled_by(6, at => history.json_at("items.{at}.discount"))
      == ["0.00", "100.00", "0.00", "0.00", "0.00", "100.00"]
  })
}

test "each document of an import has a number of its own, and is dated in order" {
  with_server(() => {
    firm = firm_in_january()
    too_early = earlier("KFS 2/2026", "2026-04-01", to_8_hours)
    expect outcome(try_import(firm, OldInvoice { corrections: [too_early] })) == "422 wrong_date"
    for (number, issued_on, expected) in [
      ("KFS 5/2026", "2026-06-14", "422 wrong_date"),
      ("KFS 5/2026", "2027-01-08", "422 wrong_date"),
      ("KFS 2/2026", "2026-06-15", "409 number_exists"),
      ("FS 17/2026", "2026-06-15", "409 number_exists"),
      ("KFS 5/2026", "2026-06-15", "201"),
    ] {
      second = earlier(number, issued_on, to_7_hours)
      expect outcome(try_import(firm, OldInvoice { corrections: [in_june(to_8_hours), second] }))
        == expected
    }
  })
}

test "an earlier correction comes again only with its own client and date" {
  with_server(() => {
    firm = firm_in_january()
    first = OldInvoice { corrections: [in_june(to_8_hours), in_september(to_7_hours)] }
    _ = created(firm.bring_in(first))
    (same_client, other_client) = (firm.add_project(1), firm.add_project(firm.add_client("EUR")))
    for (project_id, number, issued_on, expected) in [
      (1, "KFS 2/2026", "2026-06-16", "409 number_exists"),
      (other_client, "KFS 2/2026", "2026-06-15", "409 number_exists"),
      (1, "FS 17/2026", "2026-04-02", "409 number_exists"),
      (same_client, "KFS 2/2026", "2026-06-15", "201"),
    ] {
      correction = earlier(number, issued_on, to_8_hours)
      paper = OldInvoice { project_id, number: "FS 18/2026", corrections: [correction] }
      expect outcome(try_import(firm, paper)) == expected
    }

    expect outcome(try_import(firm, OldInvoice { ..first, number: "FS 19/2026" })) == "201"
    expect outcome(try_import(firm, OldInvoice { number: "KFS 2/2026", issued_on: "2026-06-15" }))
      == "409 number_exists"
  })
}

test "a series that has imported numbers this year waits for the next, and another stands in" {
  with_server(() => {
    firm = firm_in_january()
    expect outcome(try_import(firm, OldInvoice { number: "FV/2026/9" })) == "201"
    expect firm.sell(Sale {}).text_at("number") == "FV/2027/1"
    for number in ["FV/2027/1", "FV/2027/7"] {
      expect outcome(try_import(firm, OldInvoice { number })) == "409 series_in_use"
      expect outcome(try_import(firm, OldInvoice {
        corrections: [earlier(number, "2027-01-04", to_8_hours)],
      })) == "409 series_in_use"
    }

    paper = OldInvoice { corrections: [earlier("KOR/2027/3", "2027-01-04", to_8_hours)] }
    expect outcome(try_import(firm, paper)) == "201"
    expect outcome(firm.correct(`{'line_id':1,'quantity':8}`)) == "409 series_in_use"
    expect firm.manager.get("/drafts/1").text_at("status") == "pending"
    expect firm.accountant.post("/series", `{"code":"K2","kind":"correction"}`).status() == 201
    expect firm.accountant.post("/drafts/1/issue?series=K2", "").text_at("number") == "K2/2027/1"

    scenarios.move_clock(scenarios.day * 365)
    expect firm.correct(`{'line_id':1,'quantity':7}`).text_at("number") == "KOR/2028/1"
  })
}

test "whatever fails, a retry imports the invoice and its correction once" {
  set_time_limit(5m)
  with_server(() => {
    firm = Firm()
    paper = OldInvoice { corrections: [in_june(to_8_hours)] }
    retrying = firm.retrying()
    _ = simulate(() => retrying.bring_in(paper))

    _ = created(retrying.bring_in(paper))
    expect firm.manager.get("/reports/billing").json_at("items.0.net") == "800.00"
  })
}

// ## Printed amounts

test "printed amounts are close to the usual ones, and the total is theirs" {
  with_server(() => {
    firm = firm_in_january()
    for (tax, amounts, gross, expected) in [
      ("vat_23", "230 4321.39 993.96", "1230", "422 wrong_amounts"),
      ("not_subject", "0.01 4321.48 0", "1000.01", "422 wrong_amounts"),
      ("vat_23", "90000000000000000 -90000000000000000 993.96", "1230", "422 wrong_amounts"),
      ("vat_23", "230.001 4321.48 993.96", "1230", "400"),
      ("vat_23", "230 4321.48 993.96", "1230.01", "422 wrong_total"),
      ("vat_23", "230.01 4321.40 993.96", "1230", "422 wrong_total"),
      ("vat_23", "230.01 4321.40 993.96", "1230.01", "201"),
    ] {
      line = printed_as(hours("10", "100", tax), amounts)
      expect outcome(try_import(firm, OldInvoice { lines: [line], gross })) == expected
    }
  })
}

test "in PLN the printed złoty are the net and the VAT, and are never negative" {
  with_server(() => {
    firm = firm_in_january()
    project_id = firm.add_project(firm.add_client("PLN"))
    paper = OldInvoice { project_id, rate: "1", lines: [hours("10", "100")] }
    for (amounts, expected) in [
      ("0.02 0.11 0.02", "422 wrong_amounts"),
      ("0.03 0.10 0.02", "422 wrong_amounts"),
      ("-0.01 0.10 -0.01", "422 wrong_amounts"),
      ("0 0.10 0", "201"),
    ] {
      change = printed_as(`{'position':1,'unit_price':0.01}`, amounts)
      expect outcome(try_import(firm, OldInvoice { ..paper, corrections: [in_june(change)] }))
        == expected
    }

    expect amounts_at(firm.correct(`{'line_id':1,'unit_price':10}`), "total.after")
      == "100.00 22.98 100.00 22.98"
  })
}

test "only an import's line takes printed amounts, and it takes no other new field" {
  with_server(() => {
    firm = Firm()
    line = quoted(printed_as(hours("10", "100"), "230 4321.48 993.96"))
    expect firm.invoice("4.3215", [line]).status() == 400
    for (right, wrong) in [("printed", "print"), (`"vat":230,`, ""), (`"vat":`, `"net":1,"vat":`)] {
      expect outcome(try_import(firm, OldInvoice { lines: [line.replace(right, wrong)] })) == "400"
    }
  })
}

// ## Later corrections

test "a correction starts from what was printed, and the line keeps its odd coins" {
  with_server(() => {
    firm = firm_in_january()
    _ = created(firm.bring_in(OldInvoice {}))
    first = firm.correct(`{'line_id':1,'quantity':8}`)
    expect fields_at(first, "", "number lines.0.follows") == `"KOR/2027/1" "FS 17/2026"`
    expect amounts_at(first, "total.before") == "1000.00 230.00 4321.48 993.96"
    expect amounts_at(first, "total.after") == "800.00 184.00 3457.18 795.17"
    expect amounts_at(firm.correct(`{'line_id':1,'quantity':0}`), "total.difference")
      == "-800.00 -184.00 -3457.18 -795.17"
    expect amounts_at(firm.correct(`{'line_id':1,'quantity':10}`), "total.after")
      == "1000.00 230.00 4321.48 993.96"
  })
}

test "the odd coins of VAT leave with their tax treatment, and come back with it" {
  with_server(() => {
    firm = firm_in_january()
    _ = created(firm.bring_in(OldInvoice {}))
    for (tax, vat, vat_pln) in [
      ("vat_8", "80.00", "345.72"),
      ("not_subject", "0.00", "0.00"),
      ("vat_23", "230.00", "993.96"),
    ] {
      expect amounts_at(firm.correct("\{'line_id':1,'tax':'{tax}'}"), "total.after")
        == "1000.00 {vat} 4321.48 {vat_pln}"
    }

    rebate = firm.issue(created(firm.request_discount("0.01", [1])))
    expect amounts_at(rebate, "total.after") == "999.99 230.00 4321.44 993.95"
  })
}

test "a line that was cancelled on paper comes back as it was last printed" {
  with_server(() => {
    firm = firm_in_january()
    rebate = printed_as(`{'position':1,'discount':100}`, "207 3889.36 894.55")
    corrections: List<Text> = [in_june(rebate), in_september(`{'position':1,'quantity':0}`)]
    _ = created(firm.bring_in(OldInvoice { corrections }))

    history = firm.manager.get("/lines/1/history")
    expect List.filled_by(history.int_at("items.size"), at => history.text_at("items.{at}.as_of"))
      == ["FS 17/2026", "KFS 2/2026", "KFS 5/2026"]
    billing = firm.manager.get("/reports/billing?to=2026-06-30")
    expect fields_at(billing, "items.0", "invoiced corrected invoiced_pln corrected_pln")
      == "1000.00 -100.00 4321.48 -432.12"

    back = firm.correct(`{'line_id':1,'quantity':10}`)
    expect fields_at(back, "", "number lines.0.follows") == `"KOR/2027/1" "KFS 5/2026"`
    expect back.int_at("lines.0.after.version") == 4
    expect back.json_at("lines.0.after.discount") == "100.00"
    expect amounts_at(back, "total.after") == "900.00 207.00 3889.36 894.55"
  })
}

test "an earlier change that has no printed amounts leaves its line no odd coins" {
  with_server(() => {
    firm = firm_in_january()
    _ = created(firm.bring_in(OldInvoice { corrections: [in_june(to_8_hours)] }))
    back = firm.correct(`{'line_id':1,'quantity':10}`)
    expect amounts_at(back, "total.before") == "800.00 184.00 3457.20 795.16"
    expect amounts_at(back, "total.after") == "1000.00 230.00 4321.50 993.95"
  })
}

test "cancelling an import takes back its last state, under the client's own details" {
  with_server(() => {
    firm = firm_in_january()
    details = `{"name":"Acme SE","address":"Bern","tax_id":"CHE-1"}`
    expect firm.accountant.put("/clients/1/details", details).status() == 204
    id = created(firm.bring_in(OldInvoice {
      extra: [`'buyer':{'name':'Acme AG','address':'Bonn'}`],
      corrections: [earlier("K", "2026-05-01", `{'position':1,'tax':'vat_8'}`)],
    }))

    cancellation = firm.correct(`{'line_id':1,'quantity':0}`)
    expect amounts_at(cancellation, "total.difference") == "-1000.00 -80.00 -4321.50 -345.72"
    expect fields_at(cancellation, "", "buyer_name buyer_tax_id") == `"Acme SE" "CHE-1"`
    expect firm.manager.get("/invoices/{id}").text_at("buyer_name") == "Acme AG"
  })
}

test "one discount covers an imported invoice and a new one" {
  with_server(() => {
    firm = firm_in_january()
    ids = [firm.bring_in(OldInvoice {}), firm.sell(Sale { rate: "4.25" })].map(created)
    rebate = firm.issue(created(firm.request_discount("100", ids)))
    for row, net_pln in ["-216.07", "-212.50"] {
      expect rebate.json_at("lines.{row}.difference.net") == "-50.00"
      expect rebate.json_at("lines.{row}.difference.net_pln") == net_pln
    }
  })
}
