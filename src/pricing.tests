fn hours(quantity: Quantity, unit_price: Amount, tax: Tax = :vat_23) -> Terms {
  Terms { quantity, unit_price, discount: 0, tax }
}

test "a line is priced in both currencies" {
  expect price(hours(10.5, 95.55), :eur, 4.3215)
    == Amounts { net: 1003.28, vat: 230.75, net_pln: 4335.67, vat_pln: 997.20 }
}

test "each tax treatment has its percentage" {
  vat = Tax.all.map(tax => price(hours(1, 100, tax), :eur, 4).vat)
  expect vat == [23, 8, 5, 0, 0, 0, 0]
}

test "half a cent goes up, and less goes down" {
  expect price(hours(0.5, 0.01), :eur, 4.5).net == 0.01
  expect price(hours(0.499, 0.01), :eur, 4.5) == nothing
  expect price(hours(1, 0.01), :eur, 4.5).net_pln == 0.05
}

test "yen are whole, and złoty still have grosze" {
  expect price(hours(1.5, 8333), :jpy, 0.026531)
    == Amounts { net: 12_500, vat: 2875, net_pln: 331.64, vat_pln: 76.28 }
  expect price(Terms { ..hours(1, 100), discount: 0.5 }, :jpy, 0.03) fails :fraction_of_coin
}

test "a discount may take all of a line, but no more" {
  expect price(Terms { ..hours(2, 50), discount: 100 }, :eur, 4.3) == nothing
  expect price(Terms { ..hours(2, 50), discount: 100.01 }, :eur, 4.3) fails :discount_too_large
}

test "the largest line is priced, and a larger one is refused" {
  expect price(hours(1, 10_000_000_000), :eur, 100).net_pln == 1_000_000_000_000
  expect price(hours(each(1.001, 1_000_000), 10_000_000_000), each(:eur, :jpy), 1) fails :too_large
}
