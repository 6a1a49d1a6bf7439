import keys
import server/scenarios { Reply }
import ./firm { Firm, Sale, days_after, fake_keys, hours, invoice_body, quoted, with_server }
import ./replies { created, fields_at, outcome }

with scenarios, Keys, keys.KeyChecks = fake_keys()

test "an accountant adds a series, under a code that's free" {
  with_server(() => {
    Firm { accountant, manager, .. } = Firm()
    body = `{"code":"EXP","kind":"invoice"}`
    expect manager.post("/series", body).status() == 403
    expect accountant.post("/series", body).status() == 201
    expect outcome(accountant.post("/series", body)) == "409 series_exists"
    expect accountant.post("/series", body.replace("EXP", "FV/2027")).status() == 400
    expect manager.get("/series").int_at("items.size") == 3
  })
}

// Draft 1 is pending, and each kind of document has a second series.
fn firm_with_two_series() -> Firm {
  firm = Firm()
  for body in [`{"code":"FV2","kind":"invoice"}`, `{"code":"KOR2","kind":"correction"}`] {
    expect firm.accountant.post("/series", body).status() == 201
  }

  _ = created(firm.invoice("4", [hours("10", "100")]))
  _ = created(firm.request(`{'line_id':1,'quantity':8}`))
  firm
}

test "a correction whose series is in the body, as an invoice's is, takes no number from KOR" {
  with_server(() => {
    firm = firm_with_two_series()
    expect firm.accountant.post("/drafts/1/issue", `{"series":"KOR2"}`).status() == 400
    expect firm.accountant.post("/drafts/1/issue", `{}`).text_at("number") == "KOR/2027/1"
  })
}

test "wherever a series is named, the document is numbered in it or takes no number" {
  invoice_fields = invoice_body(1, "4", [hours("1", "100")]).trim_prefix("\{").trim_suffix("}")
  (is_invoice, is_in_body) = (each(true, false), each(true, false))
  name = each("series", "Series", "serie")
  with_server(() => {
    ola = firm_with_two_series().accountant
    (path, series) = if is_invoice { ("/invoices", "FV2") } else { ("/drafts/1/issue", "KOR2") }
    var fields = List<Text>()
    if is_invoice { fields.push(invoice_fields) }
    if is_in_body { fields.push(quoted("'{name}':'{series}'")) }
    query = if is_in_body { "" } else { "?{name}={series}" }

    reply = ola.post("{path}{query}", "\{{fields.join(",")}}")
    if name == "series" and is_in_body == is_invoice {
      expect reply.text_at("number") == "{series}/2027/1"
    } else {
      expect reply.status() == 400
      expect ola.get("/invoices").int_at("items.size") == 1
      expect ola.get("/corrections").int_at("items.size") == 0
    }
  })
}

// ## Midnight
// A transaction has the time at which it began, so one that began before midnight can take its
// number after one that began later. To these tests, that's a clock that goes back.

// It's two minutes or so past midnight in Warsaw, on 2027-03-01.
fn firm_at_midnight() -> Firm {
  scenarios.move_clock(-9h - 58m)
  Firm()
}

fn number_and_date(reply: Reply) -> Text {
  expect reply.status() == 201
  "{reply.text_at("number")} {reply.text_at("issued_on")}"
}

test "a request from before midnight isn't dated before one that overtook it" {
  with_server(() => {
    firm = firm_at_midnight()
    expect number_and_date(firm.sell(Sale {})) == "FV/2027/1 2027-03-01"
    expect number_and_date(firm.correct(`{'line_id':1,'quantity':8}`)) == "KOR/2027/1 2027-03-01"

    scenarios.move_clock(-5m)
    expect number_and_date(firm.sell(Sale {})) == "FV/2027/2 2027-03-01"
    expect number_and_date(firm.correct(`{'line_id':1,'quantity':7}`)) == "KOR/2027/2 2027-03-01"
  })
}

// Days count from this one, so day 2 begins a year.
const day_zero: Str = "2027-12-30"

// A sale and a rate that are just within their limits on one of the days.
fn edge_dates() -> List<(Int, Int)> {
  [0, 1, 2, 3].flat_map(day => [(9, day - 10), (day + 60, -5)])
}

test "however the clock moves, dates never fall, and an invoice is checked on the day it gets" {
  set_time_limit(5m)
  (first, second) = (each(0..4), each(0..4))
  with_server(() => {
    firm = firm_with_two_series()
    var today = -304, hours_left = 100
    var issued = Map<Text, List<Int>>()  // each document's day, by series and year
    issued["FV/2027"] = [today]

    // FV2 and KOR2 aren't held to the day that FV and KOR have reached.
    for (clock, suffix) in [(first, ""), (second, ""), (second, "2"), (first, "")] {
      scenarios.move_clock(scenarios.day * (clock - today))
      today = clock
      for series in ["FV{suffix}", "KOR{suffix}"] {
        prefix = "{series}/{days_after(day_zero, today)[..4]}"
        edit days = issued.get_or_insert(prefix, [])
        day = max(today, days.max() else today)

        var replies = List<Reply>()
        if series.starts_with("KOR") {
          hours_left -= 1
          id = created(firm.request("\{'line_id':1,'quantity':{hours_left}}"))
          replies.push(firm.accountant.post("/drafts/{id}/issue?series={series}", ""))
        } else {
          for (sale, rate) in edge_dates() {
            (sold_on, rate_date) = (days_after(day_zero, sale), days_after(day_zero, rate))
            reply = firm.sell(Sale { series, sold_on, rate_date })
            if sale > day + 60 {
              expect outcome(reply) == "422 wrong_sale_date"
            } else if rate < day - 10 {
              expect outcome(reply) == "422 wrong_rate_date"
            } else {
              replies.push(reply)
            }
          }
        }

        for reply in replies {
          days.push(day)
          expect number_and_date(reply) == "{prefix}/{days.size} {days_after(day_zero, day)}"
        }
      }
    }
  })
}

// ## What a document says

test "an invoice and its correction say what was sent, and which line of which invoice it was" {
  with_server(() => {
    firm = firm_with_two_series()
    hosting = `{"description":"Hosting","unit":"month","quantity":3,"unit_price":40,"tax":"vat_8"}`
    invoice = firm.invoice("4.5", [hours("0", "1"), hours("0", "1"), hosting])
    expect fields_at(invoice, "", "issued_on sold_on rate_date exchange_rate issued_by")
      == `"2027-03-01" "2027-02-28" "2027-02-26" 4.50000000 2`
    line = "line_id position description unit"
    expect fields_at(invoice, "lines.2", line) == `4 3 "Hosting" "month"`

    // The two lines before it get no share, and aren't shown.
    draft = firm.request_discount("10", [2])
    for reply in [draft, firm.issue(created(draft))] {
      expect fields_at(reply, "lines.0", line) == `4 3 "Hosting" "month"`
      expect fields_at(reply, "lines.0", "invoice_id invoice_number exchange_rate")
        == `2 "FV/2027/2" 4.50000000`
    }
  })
}
