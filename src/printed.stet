// Amounts that another program rounded its own way, and the odd coins that they leave on a line.
import json { Json }
import sql { Row }
import ./money { Currency, Money }
import ./pricing { Amounts, Tax, nothing }

// The net isn't here, since it always follows from the terms.
pub data Printed is Json { vat: Money, net_pln: Money, vat_pln: Money }

// All three are in hundredths.
spec fn is_near(amount: Int, usual: Int, coin: Int) -> Bool {
  require coin > 0

  amount % coin == 0
    and max(0, usual - 10 * coin) <= amount <= usual + 10 * coin
    and (usual != 0 or amount == 0)
}

// Whether a paper may show these amounts in place of the usual ones.
pub spec fn may_show(amounts: Amounts, usual: Amounts, currency: Currency) -> Bool {
  amounts.net == usual.net
    and is_near(amounts.vat.units, usual.vat.units, currency.smallest_coin)
    and is_near(amounts.net_pln.units, usual.net_pln.units, 1)
    and is_near(amounts.vat_pln.units, usual.vat_pln.units, 1)
    and (currency != :pln or (amounts.net_pln == amounts.net and amounts.vat_pln == amounts.vat))
}

// Returns none if rounding can't explain them.
pub fn Printed.in_place_of(self, usual: Amounts, currency: Currency) -> Amounts? {
  spec shown = Amounts { net: usual.net, vat: @vat, net_pln: @net_pln, vat_pln: @vat_pln }

  claim (result is not none) == may_show(shown, usual, currency)
  claim if result is some(amounts) { amounts == shown }

  if currency == :pln and (@net_pln != usual.net or @vat_pln != @vat) { return none }
  fits = is_a_rounding(@vat, usual.vat, currency)
    and is_a_rounding(@net_pln, usual.net_pln, :pln)
    and is_a_rounding(@vat_pln, usual.vat_pln, :pln)
  if not fits { return none }

  Amounts { net: usual.net, vat: @vat, net_pln: @net_pln, vat_pln: @vat_pln }
}

fn is_a_rounding(amount: Money, usual: Money, currency: Currency) -> Bool {
  if usual == 0 { return amount == 0 }
  leeway = Money.units(10 * currency.smallest_coin)
  amount >= 0 and currency.can_pay(amount) and usual - leeway <= amount <= usual + leeway
}

// A line's printed amounts less the usual ones, and the tax treatment that they came with.
pub data OddCoins { tax: Tax?, vat: Money, net_pln: Money, vat_pln: Money }

pub OddCoins is Row {
  tax as "odd_tax"
  vat as "odd_vat"
  net_pln as "odd_net_pln"
  vat_pln as "odd_vat_pln"
}

pub const no_odd_coins = OddCoins { tax: none, vat: 0, net_pln: 0, vat_pln: 0 }

pub fn OddCoins.of(shown: Amounts, usual: Amounts, tax: Tax) -> OddCoins {
  Amounts { vat, net_pln, vat_pln, .. } = shown.minus(usual)
  OddCoins { tax, vat, net_pln, vat_pln }
}

spec fn carries(amount: Money, usual: Money, odd: Money) -> Bool {
  exact = usual.units + odd.units
  if usual == 0 or exact < 0 { amount == 0 } else { amount.units == exact }
}

// `usual` is for terms that have this tax treatment.
pub fn OddCoins.added_to(self, usual: Amounts, tax: Tax) -> Amounts {
  require usual.vat >= 0 and usual.net_pln >= 0 and usual.vat_pln >= 0

  claim result.net == usual.net and carries(result.net_pln, usual.net_pln, @net_pln)
  claim if @tax == tax {
    carries(result.vat, usual.vat, @vat) and carries(result.vat_pln, usual.vat_pln, @vat_pln)
  } else {
    result.vat == usual.vat and result.vat_pln == usual.vat_pln
  }

  // They never take a line below nothing, stay on a cancelled one, or reach one that has none.
  claim result.vat >= 0 and result.net_pln >= 0 and result.vat_pln >= 0
  claim if usual == nothing or self == no_odd_coins { result == usual }

  var amounts = Amounts { ..usual, net_pln: plus_odd(usual.net_pln, @net_pln) }
  if @tax == tax {
    amounts.vat = plus_odd(usual.vat, @vat)
    amounts.vat_pln = plus_odd(usual.vat_pln, @vat_pln)
  }

  amounts
}

fn plus_odd(usual: Money, odd: Money) -> Money {
  if usual == 0 { 0 } else { max(usual + odd, 0) }
}
