// Slips in an invoice, which could be on it for good. These rules apply only as it's issued or
// imported, and aren't in the types that read it back, since an older invoice may break them.
import time { Date }
import ./money { Currency, Rate }

pub type DateError = sale_too_far_ahead | future_rate | rate_of_another_day

pub fn check_dates(issued_on: Date, sold_on: Date, rate_date: Date, currency: Currency) {
  spec issue = issued_on.day_number()
  spec sale = sold_on.day_number()
  spec rate = rate_date.day_number()

  claim (fails DateError.sale_too_far_ahead) == (sale > issue + 60)
  claim if sale <= issue + 60 and currency == :pln { succeeds == (rate <= issue) }
  claim if sale <= issue + 60 and currency != :pln {
    succeeds == (min(sale, issue) - 10 <= rate <= min(sale, issue))
  }

  // No invoice has a rate that wasn't known yet, and no sale is converted at a later day's.
  claim if succeeds { rate <= issue and (currency == :pln or rate <= sale) }

  if time.days_between(issued_on, sold_on) > 60 { fail DateError.sale_too_far_ahead }
  if rate_date > issued_on { fail DateError.future_rate }

  rate_age = time.days_between(rate_date, min(sold_on, issued_on))
  if currency != :pln and rate_age is not 0..=10 { fail DateError.rate_of_another_day }
}

pub type ImportDateError = sale_too_far_ahead | future_rate

// These are looser, since the paper can't be changed to suit them.
pub fn check_import_dates(issued_on: Date, sold_on: Date, rate_date: Date) {
  spec issue = issued_on.day_number()
  spec sale = sold_on.day_number()
  spec rate = rate_date.day_number()

  claim (fails ImportDateError.sale_too_far_ahead) == (sale > issue + 366)
  claim succeeds == (sale <= issue + 366 and rate <= issue)

  if time.days_between(issued_on, sold_on) > 366 { fail ImportDateError.sale_too_far_ahead }
  if rate_date > issued_on { fail ImportDateError.future_rate }
}

pub fn is_unusual(rate: Rate, last: Rate) -> Bool {
  claim result == (max(rate.units, last.units) > 2 * min(rate.units, last.units))

  // A slipped decimal point is caught, whichever way it went, if the rate that was meant is usual.
  claim every meant: Int {
    if last.units <= 2 * meant <= 4 * last.units
        and (rate.units >= 10 * meant or 10 * rate.units <= meant) {
      result
    }
  }

  rate.units > 2 * last.units or 2 * rate.units < last.units
}
