// Currencies and amounts of money.
import json { Json }
import sql { Row }

// Any sum or difference, in a client's currency or in złoty.
pub type Money = Decimal(2)

// What one line may be worth, in its own currency. With Rate's limit, that keeps a line's amounts
// within the 15 digits that any JSON reader can hold.
pub type Amount = Money where 0 <= it <= 10_000_000_000

// The złoty that one unit of a currency is worth.
pub type Rate = Decimal(8) where 0 < it <= 100

// `smallest_coin` is in hundredths, so it's 100 for a currency that has no cents.
pub table Currency | smallest_coin: Int {
  aud              | 1
  brl              | 1
  cad              | 1
  chf              | 1
  cny              | 1
  czk              | 1
  dkk              | 1
  eur              | 1
  gbp              | 1
  hkd              | 1
  huf              | 1
  ils              | 1
  inr              | 1
  isk              | 100
  jpy              | 100
  krw              | 100
  mxn              | 1
  nok              | 1
  nzd              | 1
  pln              | 1
  ron              | 1
  sek              | 1
  sgd              | 1
  uah              | 1
  usd              | 1
  zar              | 1
}

pub Currency is Json { casing = :upper }
pub Currency is Row { casing = :upper }

pub fn Currency.can_pay(self, amount: Money) -> Bool { amount.units % @smallest_coin == 0 }
