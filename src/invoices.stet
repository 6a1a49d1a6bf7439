// Invoices. Each is for one project, and fixes the exchange rate of its lines for good.
import error
import json { Json }
import sql { Row }
import time { Date }
import server/db { Tx }
import server/http
import server/row
import server/verbs { Verbs }
import ./access { Accountant }
import ./api { Day, Name, Sentence }
import ./chain { State }
import ./clients { Client }
import ./documents { SeriesCode }
import ./invoice_views
import ./lines { Entry, Link }
import ./money { Amount, Currency, Rate }
import ./pricing { Quantity, Tax, Terms }
import ./printed { OddCoins }
import ./projects { Project }
import ./typos

// The largest invoice or import is under 3 MB, or under 6 if its text is all escapes.
pub const max_body = 8_000_000

pub fn add_routes(edit router: access.Router) {
  router.with(http.Options { max_body }, group => {
    group.change_then("POST /invoices", issue, invoice_views.show_saved)
  })
}

pub data SaleDetails is Json, Row {
  project_id: Int,
  sold_on: Date,
  exchange_rate: Rate,
  rate_date: Date,
}

pub data NewLine is Json {
  description: Sentence,
  unit: Name = "h",
  quantity: Quantity,
  unit_price: Amount,
  discount: Amount = 0,
  tax: Tax,
}

pub spec fn NewLine.terms(self) -> Terms {
  Terms { quantity: @quantity, unit_price: @unit_price, discount: @discount, tax: @tax }
}

type NewLines = List<NewLine> where 1 <= it.size <= 500, "must have 1 to 500 lines"

data NewInvoice is Json {
  project_id: Int,
  series: SeriesCode = "FV",
  sold_on: Day,
  exchange_rate: Rate,
  rate_date: Day,
  confirm_rate: Bool = false,
  lines: NewLines,
}

fn issue(accountant: Accountant, edit tx: Tx, new: NewInvoice) -> api.Saved {
  access.take_turn(edit tx)
  NewInvoice { project_id, sold_on, exchange_rate, rate_date, .. } = new
  details = SaleDetails { project_id, sold_on, exchange_rate, rate_date }
  client = billed_client(edit tx, details)

  place = documents.next_place(edit tx, new.series)
  typos.check_dates(place.issued_on, new.sold_on, new.rate_date, client.currency) catch why {
    fail date_refusal(why)
  }

  if not new.confirm_rate
      and last_rate(edit tx, client.currency) is some(last)
      and typos.is_unusual(new.exchange_rate, last) {
    fail api.refusal(
      "unusual_rate",
      "the last invoice in that currency has a rate of {last}, so this one needs confirm_rate",
    )
  }

  states = first_states(new.lines, client.currency, exchange_rate)
  id = documents.add(edit tx, accountant, :invoice, place, client.id)
  odd_coins = List.filled(states.size, printed.no_odd_coins)
  _ = add(edit tx, accountant, id, details, new.lines, states, odd_coins)
  api.saved(id)
}

// Fails unless the project exists, and the rate suits its client's currency.
pub fn billed_client(edit tx: Tx, details: SaleDetails) -> Client {
  project = tx.find<Project>(access.projects(), details.project_id)
    else fail api.refusal("unknown_project", "there is no project {details.project_id}")
  client = row.required(tx.find<Client>(access.clients(), project.client_id))
  if client.currency == :pln and details.exchange_rate != 1 {
    fail api.refusal("wrong_rate", "an invoice in PLN has a rate of 1")
  }

  client
}

data LineRow is Row {
  invoice_id: Int,
  position: Int,
  description: Text,
  unit: Text,
  odd_coins: OddCoins,
}

// Saves the invoice that goes with a new document. The three lists have an item for each line.
// Returns the lines' ids.
pub fn add(
  edit tx: Tx,
  accountant: Accountant,
  id: Int,
  details: SaleDetails,
  new_lines: [NewLine],
  states: [State],
  odd_coins: [OddCoins],
) -> List<Int> {
  SaleDetails { project_id, sold_on, exchange_rate, rate_date } = details
  tx.execute("""
    insert into {access.invoices_for(accountant)} (id, project_id, sold_on, exchange_rate, rate_date)
    values ({id}, {project_id}, {sold_on}, {exchange_rate}, {rate_date})
    """)

  _ = tx.insert_all(
    access.lines_for(accountant),
    List.filled_by(new_lines.size, at => {
      line = new_lines[at]
      LineRow {
        invoice_id: id,
        position: at + 1,
        description: line.description,
        unit: line.unit,
        odd_coins: odd_coins[at],
      }
    }),
  )

  line_ids =
    tx.all<Int>("select id from {access.lines()} where invoice_id = {id} order by position")
  lines.add_states(edit tx, accountant, List.filled_by(states.size, at => {
    Link { line_id: line_ids[at], document_id: id, state: states[at] }
  }))

  line_ids
}

fn date_refusal(why: typos.DateError) -> error.Error {
  match why {
    :sale_too_far_ahead => api.refusal("wrong_sale_date", "the sale is over 60 days from today")
    :future_rate => api.refusal("wrong_rate_date", "no rate is known yet for that day")
    :rate_of_another_day => api.refusal(
      "wrong_rate_date",
      "the rate has to be from the earlier of the day of sale and today, or up to 10 days before",
    )
  }
}

// The rate of the invoice that the service most recently issued in this currency, to any client.
fn last_rate(edit tx: Tx, currency: Currency) -> Rate? {
  tx.one<Rate>("""
    select exchange_rate from {access.documents()} join {access.invoices()} using (id)
    where kind = 'invoice' and currency = {currency} and not imported
    order by issued_on desc, id desc limit 1
    """)
}

pub fn first_states(new_lines: [NewLine], currency: Currency, rate: Rate) -> List<State> {
  claim succeeds == every line in new_lines { pricing.has_price(line.terms(), currency) }
  claim if succeeds { result.size == new_lines.size }
  claim if succeeds {
    every at in 0..result.size {
      result[at].version == 1
        and result[at].terms == new_lines[at].terms()
        and result[at].amounts == pricing.price(result[at].terms, currency, rate)
    }
  }

  var states = List<State>()
  for at, line in new_lines {
    NewLine { quantity, unit_price, discount, tax, .. } = line
    terms = Terms { quantity, unit_price, discount, tax }
    amounts = pricing.price(terms, currency, rate) catch why {
      fail lines.price_refusal(at + 1, why)
    }

    states.push(State { version: 1, terms, amounts })
  }

  states
}
