// Issuing a new invoice.
import error
import json { Json }
import server/db { Tx }
import server/http
import server/verbs { Verbs }
import ./access { Accountant }
import ./api { Day }
import ./documents { SeriesCode }
import ./invoice_rows { SaleDetails }
import ./invoice_views
import ./money { Currency, Rate }
import ./new_lines { NewLine }
import ./typos

// The largest invoice or import is under 3 MB, or under 6 if its text is all escapes.
pub const max_body = 8_000_000

pub fn add_routes(edit router: access.Router) {
  router.with(http.Options { max_body }, group => {
    group.change_then("POST /invoices", issue, invoice_views.show_saved)
  })
}

type NewLines = List<NewLine> where 1 <= it.size <= 500, "must have 1 to 500 lines"

data NewInvoice is Json {
  project_id: Int,
  series: SeriesCode = "FV",
  sold_on: Day,
  exchange_rate: Rate,
  rate_date: Day,
  confirm_rate: Bool = false,
  lines: NewLines,
}

fn issue(accountant: Accountant, edit tx: Tx, new: NewInvoice) -> api.Saved {
  access.take_turn(edit tx)
  NewInvoice { project_id, sold_on, exchange_rate, rate_date, .. } = new
  details = SaleDetails { project_id, sold_on, exchange_rate, rate_date }
  client = invoice_rows.billed_client(edit tx, details)

  place = documents.next_place(edit tx, new.series)
  typos.check_dates(place.issued_on, new.sold_on, new.rate_date, client.currency) catch why {
    fail date_refusal(why)
  }

  if not new.confirm_rate
      and last_rate(edit tx, client.currency) is some(last)
      and typos.is_unusual(new.exchange_rate, last) {
    fail api.refusal(
      "unusual_rate",
      "the last invoice in that currency has a rate of {last}, so this one needs confirm_rate",
    )
  }

  priced = new_lines.price_all(new.lines, client.currency, exchange_rate)
  id = documents.add(edit tx, accountant, :invoice, place, client.id)
  _ = invoice_rows.add(edit tx, accountant, id, details, priced)
  api.saved(id)
}

fn date_refusal(why: typos.DateError) -> error.Error {
  match why {
    :sale_too_far_ahead => api.refusal("wrong_sale_date", "the sale is over 60 days from today")
    :future_rate => api.refusal("wrong_rate_date", "no rate is known yet for that day")
    :rate_of_another_day => api.refusal(
      "wrong_rate_date",
      "the rate has to be from the earlier of the day of sale and today, or up to 10 days before",
    )
  }
}

// The rate of the invoice that the service most recently issued in this currency, to any client.
fn last_rate(edit tx: Tx, currency: Currency) -> Rate? {
  tx.one<Rate>("""
    select exchange_rate from {access.documents()} join {access.invoices()} using (id)
    where kind = 'invoice' and currency = {currency} and not imported
    order by issued_on desc, id desc limit 1
    """)
}
