// Currencies and amounts of money.
import json { Json }
import sql { Row }

// `smallest_coin` is in hundredths, so it's 100 for a currency that has no cents.
pub table Currency | smallest_coin: Int {
  aud              | 1
  brl              | 1
  cad              | 1
  chf              | 1
  cny              | 1
  czk              | 1
  dkk              | 1
  eur              | 1
  gbp              | 1
  hkd              | 1
  huf              | 1
  ils              | 1
  inr              | 1
  isk              | 100
  jpy              | 100
  krw              | 100
  mxn              | 1
  nok              | 1
  nzd              | 1
  pln              | 1
  ron              | 1
  sek              | 1
  sgd              | 1
  uah              | 1
  usd              | 1
  zar              | 1
}

pub Currency is Json { casing = :upper }
pub Currency is Row { casing = :upper }
