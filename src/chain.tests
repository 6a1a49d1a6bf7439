fn invoiced(line_id: Int, quantity: Quantity, unit_price: Amount, discount: Amount = 0) -> Line {
  terms = Terms { quantity, unit_price, discount, tax: :vat_23 }
  state = State { version: 1, terms, amounts: pricing.price(terms, :eur, 4.3215) }
  Line {
    line_id,
    currency: :eur,
    exchange_rate: 4.3215,
    state,
    dropped_discount: 0,
    odd_coins: printed.no_odd_coins,
  }
}

fn Line.take_step(edit self, change: Change) -> Step {
  step = correct([self], [@propose(change)])[0]
  @state = step.after
  step
}

test "a change keeps the terms that it leaves out" {
  var line = invoiced(1, 10, 100, discount: 30)
  _ = line.take_step(Change { quantity: 8 })
  _ = line.take_step(Change { tax: :exempt })
  expect line.state.terms == Terms { quantity: 8, unit_price: 100, discount: 30, tax: :exempt }
  expect line.state.version == 3
}

test "one stale proposal refuses them all, even if its line is back where it was" {
  var first = invoiced(1, 10, 100), second = invoiced(2, 10, 100)
  proposals = [first.propose(Change { quantity: 8 }), second.propose(Change { quantity: 8 })]
  _ = second.take_step(Change { quantity: 9 })
  _ = second.take_step(Change { quantity: 10 })
  expect correct([first, second], proposals) fails :stale(2)
}

test "a line can't be corrected to less than its discount, but it can to nothing" {
  var line = invoiced(1, 10, 100, discount: 300)
  expect line.take_step(Change { quantity: 2 }) fails :unpriced(1, :discount_too_large)
  expect line.take_step(Change { quantity: 0 }).after.amounts == nothing
}

test "the invoice and its corrections add up to nothing once it's cancelled" (
  changes: List<Change>,
) {
  var line = invoiced(1, 10.5, 95.55)
  var documents: List<Amounts> = [line.state.amounts]
  for change in changes {
    step = line.take_step(change) catch :unpriced(_, _) { continue }
    documents.push(step.difference())
  }

  documents.push(line.take_step(Change { quantity: 0 }).difference())
  expect documents.sum(each => each.net) == 0 and documents.sum(each => each.vat) == 0
  expect documents.sum(each => each.net_pln) == 0 and documents.sum(each => each.vat_pln) == 0
}

test "each state has the line's odd coins, and those of VAT only under their own treatment" {
  var line = invoiced(1, 10, 100)
  line.odd_coins = OddCoins { tax: :vat_23, vat: 0.03, net_pln: -0.02, vat_pln: 0.01 }
  expect line.take_step(Change { quantity: 8 }).after.amounts
    == Amounts { net: 800, vat: 184.03, net_pln: 3457.18, vat_pln: 795.17 }
  expect line.take_step(Change { quantity: 0 }).after.amounts == nothing
  expect line.take_step(Change { quantity: 10, tax: :vat_8 }).after.amounts
    == Amounts { net: 1000, vat: 80, net_pln: 4321.48, vat_pln: 345.72 }
}
