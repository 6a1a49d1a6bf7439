// What a line usually comes to, in both currencies. That follows from its terms and its invoice's
// rate alone, and never from its history, so rounding can't build up along a chain of corrections.
import json { Json }
import sql { Row }
import ./money { Amount, Currency, Money, Rate }

// Hours, or whatever else the line counts.
pub type Quantity = Decimal(3) where 0 <= it <= 1_000_000

// The last three carry no VAT, but are reported apart. Polish invoices call them "zw", "np" and
// "odwrotne obciążenie".
pub table Tax    | percent: Int {
  vat_23         | 23
  vat_8          | 8
  vat_5          | 5
  vat_0          | 0
  exempt         | 0
  not_subject    | 0
  reverse_charge | 0
}

pub Tax is Json
pub Tax is Row

// All that a correction can change about a line. The discount is an amount off the whole line.
pub data Terms is Json, Row { quantity: Quantity, unit_price: Amount, discount: Amount, tax: Tax }

pub fn Terms.is_cancelled(self) -> Bool { @quantity == 0 or @unit_price == 0 }

pub data Amounts is Row { net: Money, vat: Money, net_pln: Money, vat_pln: Money }

pub const nothing = Amounts { net: 0, vat: 0, net_pln: 0, vat_pln: 0 }

pub fn Amounts.minus(self, other: Amounts) -> Amounts {
  Amounts {
    net: @net - other.net,
    vat: @vat - other.vat,
    net_pln: @net_pln - other.net_pln,
    vat_pln: @vat_pln - other.vat_pln,
  }
}

pub type PriceError = too_large | discount_too_large | fraction_of_coin

// Whether `amount` is the multiple of `step` that's nearest to the fraction, with a tie going up.
spec fn is_rounded(amount: Int, numerator: Int, denominator: Int, step: Int) -> Bool {
  amount % step == 0
    and -denominator * step <= 2 * (numerator - amount * denominator) < denominator * step
}

// The quantity times the price, in hundredths, to the nearest coin.
pub spec fn rounded_value(terms: Terms, currency: Currency) -> Int {
  coin = currency.smallest_coin
  (terms.quantity.units * terms.unit_price.units + 500 * coin) / (1000 * coin) * coin
}

// Terms are refused only for a value over the limit, or a discount that can't come off it.
pub spec fn has_price(terms: Terms, currency: Currency) -> Bool {
  terms.discount.units <= rounded_value(terms, currency) <= 1_000_000_000_000
    and terms.discount.units % currency.smallest_coin == 0
}

pub fn price(terms: Terms, currency: Currency, rate: Rate) -> Amounts {
  spec coin = currency.smallest_coin
  spec exact_value = terms.quantity.units * terms.unit_price.units

  claim succeeds == has_price(terms, currency)
  claim if succeeds {
    is_rounded(result.net.units + terms.discount.units, exact_value, 1000, coin)
  }

  claim if succeeds {
    is_rounded(result.vat.units, result.net.units * terms.tax.percent, 100, coin)
  }

  claim if succeeds {
    is_rounded(result.net_pln.units, result.net.units * rate.units, 100_000_000, 1)
  }

  claim if succeeds {
    is_rounded(result.vat_pln.units, result.net_pln.units * terms.tax.percent, 100, 1)
  }

  // No line is worth less than nothing, and one that has no net leaves no grosz behind.
  claim if succeeds {
    result.net >= 0 and result.vat >= 0 and result.net_pln >= 0 and result.vat_pln >= 0
  }

  claim if succeeds and result.net == 0 { result == nothing }

  // A line that has no hours or no price can always be priced, at nothing.
  claim if (terms.quantity == 0 or terms.unit_price == 0) and terms.discount == 0 {
    succeeds and result == nothing
  }

  value = value_before_discount(terms, currency) else fail PriceError.too_large
  if terms.discount > value { fail PriceError.discount_too_large }
  if not currency.can_pay(terms.discount) { fail PriceError.fraction_of_coin }

  net: Money = value - terms.discount
  net_pln = net.mul(rate, :half_up) else never
  Amounts {
    net,
    vat: vat_on(net, terms.tax, currency),
    net_pln,
    vat_pln: vat_on(net_pln, terms.tax, :pln),
  }
}

// Returns none if that's more than a line may be worth.
fn value_before_discount(terms: Terms, currency: Currency) -> Amount? {
  coin = currency.smallest_coin
  coins = try terms.unit_price.units.mul_div(terms.quantity.units, 1000 * coin, :half_up)
  Amount.of(Money.units(coins * coin))
}

fn vat_on(net: Money, tax: Tax, currency: Currency) -> Money {
  require net >= 0

  coin = currency.smallest_coin
  coins = net.units.mul_div(tax.percent, 100 * coin, :half_up) else never
  Money.units(coins * coin)
}
