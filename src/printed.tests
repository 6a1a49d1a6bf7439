const usual = Amounts { net: 1000, vat: 230, net_pln: 4321.5, vat_pln: 993.95 }
const as_usual = Printed { vat: 230, net_pln: 4321.5, vat_pln: 993.95 }

fn fits(shown: Printed, currency: Currency = :eur) -> Bool {
  shown.in_place_of(usual, currency) is not none
}

test "a printed amount is up to 10 of its own currency's coins from the usual one" {
  expect fits(Printed { vat: 229.9, net_pln: 4321.4, vat_pln: 994.05 })
  expect not fits(Printed { ..as_usual, vat: each(229.89, 230.11) })
  expect not fits(Printed { ..as_usual, net_pln: each(4321.39, 4321.61) }, each(:eur, :jpy))
  expect not fits(Printed { ..as_usual, vat_pln: 994.06 }, :jpy)
  expect fits(Printed { ..as_usual, vat: 240 }, :jpy)
  expect not fits(Printed { ..as_usual, vat: each(241, 230.5) }, :jpy)
}

test "odd coins take no amount below 0, and add nothing to one that's 0" {
  odd = OddCoins { tax: :vat_23, vat: 0.1, net_pln: -0.1, vat_pln: 0.1 }
  expect odd.added_to(Amounts { net: 0.01, vat: 0, net_pln: 0.04, vat_pln: 0.01 }, :vat_23)
    == Amounts { net: 0.01, vat: 0, net_pln: 0, vat_pln: 0.11 }
}
