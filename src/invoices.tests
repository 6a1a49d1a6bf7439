import keys
import tasks
import server/scenarios { day, kill, start, wait }
import ./firm {
  Firm, Sale, days_after, fake_keys, firm_in_january, hours, invoice_body, with_server,
}
import ./replies { amounts_at, created, number_or_refusal, outcome }

with scenarios, Keys, keys.KeyChecks = fake_keys()

test "an invoice shows its lines, taxes and total in both currencies" {
  with_server(() => {
    firm = Firm()
    invoice = firm.invoice("4.3215", [hours("10.5", "95.55"), hours("2", "100", "reverse_charge")])
    expect invoice.text_at("number") == "FV/2027/1" and invoice.text_at("currency") == "EUR"
    expect amounts_at(invoice, "lines.0.amounts") == "1003.28 230.75 4335.67 997.20"
    expect invoice.text_at("taxes.1.tax") == "reverse_charge"
    expect amounts_at(invoice, "taxes.1.amounts") == "200.00 0.00 864.30 0.00"
    expect amounts_at(invoice, "total") == "1203.28 230.75 5199.97 997.20"
    expect invoice.json_at("total.gross") == "1434.03"
    expect invoice.json_at("total.gross_pln") == "6197.17"

    // It stays as it was issued when the client moves.
    moved = `{"name":"Acme AG","address":"Bern"}`
    expect firm.accountant.put("/clients/1/details", moved).status() == 204
    expect firm.manager.get("/invoices/1").body == invoice.body
    expect firm.manager.get("/invoices?project_id=1").text_at("items.0.number") == "FV/2027/1"
    expect firm.manager.get("/invoices?project_id=2").int_at("items.size") == 0
  })
}

test "an invoice that's refused takes no number" {
  with_server(() => {
    firm = Firm()
    (ola, body) = (firm.accountant, invoice_body(1, "4.3", [hours("1", "100")]))
    expect firm.manager.post("/invoices", body).status() == 403
    expect firm.invoice("4.3", []).status() == 400
    expect firm.invoice("0", [hours("1", "100")]).status() == 400
    expect firm.invoice("4.3", [hours("-1", "100")]).status() == 400
    expect firm.invoice("4.3", [hours("1", "100.001")]).status() == 400
    expect ola.post("/invoices", body.replace("2027-02-28", "0000-01-01")).status() == 400
    expect outcome(firm.invoice("4.3", [hours("2", "10000000000")])) == "422 too_large"
    expect outcome(ola.post("/invoices", body.replace("02-26", "03-02"))) == "422 wrong_rate_date"
    expect outcome(ola.post("/invoices", in_series(body, "KOR"))) == "422 unknown_series"

    at_home = invoice_body(firm.add_project(firm.add_client("PLN")), "4.3", [hours("1", "100")])
    expect outcome(ola.post("/invoices", at_home)) == "422 wrong_rate"
    expect ola.post("/invoices", at_home.replace("4.3", "1")).text_at("number") == "FV/2027/1"
  })
}

fn in_series(body: Str, series: Str) -> Text { "\{\"series\":\"{series}\",{body[1..]}" }

// The clock starts on 2027-03-01, just after 09:00 UTC.
test "each series counts by itself, and starts again at the new year in Warsaw" {
  with_server(() => {
    (ola, body) = (Firm().accountant, invoice_body(1, "4.3", [hours("1", "100")]))
    expect ola.post("/series", `{"code":"EXP","kind":"invoice"}`).status() == 201
    expect ola.post("/invoices", body).text_at("number") == "FV/2027/1"
    expect ola.post("/invoices", in_series(body, "EXP")).text_at("number") == "EXP/2027/1"

    kill()
    wait(day * 305 + 13h + 30m)
    start([])
    expect ola.post("/invoices", body).text_at("number") == "FV/2027/2"

    wait(1h)
    first = ola.post("/invoices", body)
    expect first.text_at("number") == "FV/2028/1" and first.text_at("issued_on") == "2028-01-01"
  })
}

test "invoices that are issued at once get consecutive numbers" {
  with_server(() => {
    firm = Firm()
    numbers = tasks.map_index(5, _ => firm.invoice("4.3", [hours("1", "100")]).text_at("number"))
    expect numbers.sorted() == List.filled_by(5, at => "FV/2027/{at + 1}")
  })
}

test "an invoice's current state and a line's history follow the corrections" {
  with_server(() => {
    firm = Firm()
    _ = created(firm.invoice("4", [hours("10", "100"), hours("1", "50")]))
    for left in [8, 6] {
      _ = created(firm.correct("\{'line_id':1,'quantity':{left}}"))
    }

    current = firm.manager.get("/invoices/1/current")
    expect current.int_at("lines.0.version") == 3 and current.int_at("lines.1.version") == 1
    expect amounts_at(current, "total") == "650.00 149.50 2600.00 598.00"

    first = firm.manager.get("/lines/1/history?limit=2")
    rest = firm.manager.get("/lines/1/history?after={first.text_at("next")}")
    expect [
      first.text_at("items.0.as_of"),
      first.text_at("items.1.as_of"),
      rest.text_at("items.0.as_of"),
    ] == ["FV/2027/1", "KOR/2027/1", "KOR/2027/2"]
    expect firm.manager.get("/lines/9/history").status() == 404
    expect firm.manager.get("/invoices/2/current").status() == 404
  })
}

// ## Dates

test "a rate is dated on the day of sale or up to 10 days before, unless it's PLN's" {
  with_server(() => {
    firm = firm_in_january()
    for (rate_date, expected) in [
      ("2026-12-20", "422 wrong_rate_date"),
      ("2026-12-21", "FV/2027/1"),
      ("2027-01-01", "422 wrong_rate_date"),
      ("2026-12-31", "FV/2027/2"),
    ] {
      expect number_or_refusal(firm.sell(Sale { rate_date })) == expected
    }

    project_id = firm.add_project(firm.add_client("PLN"))
    at_home = firm.sell(Sale { project_id, rate: "1", rate_date: "2000-01-01" })
    expect number_or_refusal(at_home) == "FV/2027/3"
  })
}

test "a sale is dated up to 60 days ahead, and its rate then goes by the day of issue" {
  with_server(() => {
    firm = firm_in_january()
    ahead = Sale { sold_on: "2027-03-08", rate_date: "2026-12-28" }
    expect firm.sell(ahead).text_at("issued_on") == "2027-01-07"
    expect number_or_refusal(firm.sell(Sale { ..ahead, rate_date: "2026-12-27" }))
      == "422 wrong_rate_date"
    for sold_on in ["2027-03-09", "9999-01-01"] {
      for rate_date in ["2026-12-28", "2026-12-27"] {
        expect number_or_refusal(firm.sell(Sale { sold_on, rate_date })) == "422 wrong_sale_date"
      }
    }
  })
}

// Days count from today. Each limit is tried from both sides, against the sale and against today.
test "an invoice takes the next number exactly when its dates are possible" {
  sale = each(-9000, -11, -10, -1, 0, 1, 11, 60, 61, 2_000_000)
  (currency, rate) = each(("EUR", "4.3"), ("PLN", "1"))
  with_server(() => {
    firm = firm_in_january()
    scenarios.move_clock(-9h - 30m)  // It's half past midnight in Warsaw, and the 6th in UTC.
    project_id = firm.add_project(firm.add_client(currency))
    rate_days = List.filled_by(11, back => min(sale, 0) - back)

    var issued = 0
    for rate_day in [-365, -11, -10, -1, 0, 1].flat_map(days => [days, sale + days]) {
      expected = if sale > 60 {
        "422 wrong_sale_date"
      } else if rate_days.has(rate_day) or (currency == "PLN" and rate_day <= 0) {
        issued += 1
        "FV/2027/{issued}"
      } else {
        "422 wrong_rate_date"
      }

      (sold_on, rate_date) = (days_after("2027-01-07", sale), days_after("2027-01-07", rate_day))
      expect number_or_refusal(firm.sell(Sale { project_id, sold_on, rate, rate_date })) == expected
    }

    expect firm.manager.get("/invoices").int_at("items.size") == issued
  })
}

// ## Rates

test "a rate that's over double or under half of the currency's last has to be confirmed" {
  with_server(() => {
    firm = firm_in_january()
    expect number_or_refusal(firm.sell(Sale {})) == "FV/2027/1"
    project_id = firm.add_project(firm.add_client("EUR"))
    for rate in ["43.215", "8.6431", "2.1607"] {
      reply = firm.sell(Sale { project_id, rate })
      expect number_or_refusal(reply) == "422 unusual_rate"
      expect reply.text_at("error").contains("4.3215")
    }

    expect number_or_refusal(firm.sell(Sale { project_id, rate: "8.643" })) == "FV/2027/2"
    confirmed = Sale { project_id, rate: "43.215", confirm_rate: true }
    expect number_or_refusal(firm.sell(confirmed)) == "FV/2027/3"
    in_yen = Sale { project_id: firm.add_project(firm.add_client("JPY")), rate: "0.026" }
    expect number_or_refusal(firm.sell(in_yen)) == "FV/2027/4"
  })
}

// A new rate, from the last one in its currency.
type RateChange = same | double | over_double | half | under_half | tenfold | tenth

// Rates are in hundred-millionths.
fn RateChange.applied_to(self, last: Int) -> Int {
  match self {
    :same => last
    :double => last * 2
    :over_double => last * 2 + 1
    :half => last.ceil_div(2)
    :under_half => last.ceil_div(2) - 1
    :tenfold => last * 10
    :tenth => last / 10
  }
}

// Projects 1 and 2 are for two clients who pay in euros, and 3 is for one who pays in dollars.
type ProjectId = Int where 1 <= it <= 3

data Attempt {
  project_id: ProjectId,
  change: RateChange,
  confirm_rate: Bool?,
  is_export: Bool,  // It's then in another series, and for an earlier sale.
  is_cancelled: Bool,
}

type Attempts = List<Attempt> where it.size <= 12

test "no rate is far from the last one issued in its currency, unless it's confirmed" (
  attempts: Attempts,
) {
  set_time_limit(5m)
  with_server(() => {
    firm = firm_in_january()
    for currency in ["EUR", "USD"] { _ = firm.add_project(firm.add_client(currency)) }
    expect firm.accountant.post("/series", `{"code":"EXP","kind":"invoice"}`).status() == 201

    var last_rates = Map<Text, Int>(), issued = List<Text>()
    for attempt in attempts {
      Attempt { project_id, confirm_rate, .. } = attempt
      currency = if project_id == 3 { "USD" } else { "EUR" }
      last = last_rates.get(currency)
      rate = attempt.change.applied_to(last else 43_215_001)
      var sale = Sale {
        project_id,
        confirm_rate,
        rate: "{rate / 100_000_000}.{(rate % 100_000_000).zero_pad(8)}",
      }

      if attempt.is_export {
        sale = Sale { ..sale, series: "EXP", sold_on: "2026-06-30", rate_date: "2026-06-29" }
      }

      reply = firm.sell(sale)
      is_far = last is some(usual) and max(rate, usual) > 2 * min(rate, usual)
      if rate is not 1..=10_000_000_000 {
        expect reply.status() == 400
      } else if is_far and confirm_rate != true {
        expect number_or_refusal(reply) == "422 unusual_rate"
      } else {
        issued.push(sale.series)
        expect number_or_refusal(reply)
          == "{sale.series}/2027/{issued.count(each => each == sale.series)}"
        last_rates[currency] = rate
        if attempt.is_cancelled {
          _ = created(firm.correct("\{'line_id':{issued.size},'quantity':0}"))
        }
      }
    }
  })
}

// They share no series and no client, so only their having read the last rate puts them in order.
test "of two invoices at once whose rates are far apart, the later is refused" {
  set_time_limit(2m)
  is_first_in_euros = each(true, false)
  with_server(() => {
    firm = firm_in_january()
    expect firm.accountant.post("/series", `{"code":"EXP","kind":"invoice"}`).status() == 201
    project_id = firm.add_project(firm.add_client("EUR"))
    if not is_first_in_euros { _ = created(firm.sell(Sale { rate: "4" })) }

    sales = [Sale { rate: "2" }, Sale { project_id, series: "EXP", rate: "8" }]
    statuses = simulate(only: [], () => tasks.map_index(2, at => firm.sell(sales[at]).status()))
    expect statuses.sorted() == [201, 422]
  })
}

test "dates are checked before the rate, and confirming it waives nothing else" {
  with_server(() => {
    firm = firm_in_january()
    _ = created(firm.sell(Sale {}))
    at_home = firm.add_project(firm.add_client("PLN"))
    odd = Sale { rate: "43.215", confirm_rate: each(true, false) }
    for (sale, expected) in [
      (Sale { ..odd, rate_date: "2026-12-20" }, "422 wrong_rate_date"),
      (Sale { ..odd, rate_date: "2027-01-01" }, "422 wrong_rate_date"),
      (Sale { ..odd, sold_on: "2027-03-09" }, "422 wrong_sale_date"),
      (Sale { ..odd, project_id: at_home }, "422 wrong_rate"),
      (Sale {}, "FV/2027/2"),
    ] {
      expect number_or_refusal(firm.sell(sale)) == expected
    }
  })
}

// ## The order of refusals

test "an invoice with several mistakes is refused for each in turn" {
  with_server(() => {
    firm = firm_in_january()
    _ = created(firm.sell(Sale { rate: "4.25" }))
    var sale = Sale {
      project_id: 999,
      sold_on: "2062-03-31",
      rate: "42.5",
      lines: [hours("10", "100"), hours("2", "10000000000")],
      series: "KOR",
    }

    expect outcome(firm.sell(sale)) == "422 unknown_project"
    sale.project_id = 1
    expect outcome(firm.sell(sale)) == "422 wrong_sale_date"
    sale.sold_on = "2026-12-31"
    expect outcome(firm.sell(sale)) == "422 unusual_rate"
    sale.rate = "4.25"
    expect outcome(firm.sell(sale)) == "422 too_large"
    sale.lines[1] = hours("10", "100")
    expect outcome(firm.sell(sale)) == "422 unknown_series"
    sale.series = "FV"
    expect number_or_refusal(firm.sell(sale)) == "FV/2027/2"
  })
}
