// Spreading one discount over many lines, in proportion to what each is worth now.
import ./chain { Change, Line, Proposal, Step }
import ./money { Amount, Currency, Money }
import ./pricing { Terms }

pub type SpreadError = more_than_billed | fraction_of_coin

type Coins = Decimal(0)

// Splits a number of coins by the largest remainder, so a tie for the last coin goes to the earlier
// line. Returns none if the lines don't have that many.
fn split(coins: Int, worths: [Int]) -> List<Int>? {
  require coins > 0 and worths.all(worth => worth >= 0)
  spec whole = worths.sum()

  claim (result is not none) == (coins <= whole)
  claim if result is some(shares) { shares.size == worths.size and shares.sum() == coins }
  claim if result is some(shares) {
    every at in 0..worths.size { 0 <= shares[at] <= worths[at] }
  }

  // Each is less than a coin from its exact share.
  claim if result is some(shares) {
    every at in 0..worths.size { -whole < shares[at] * whole - coins * worths[at] < whole }
  }

  if coins > worths.sum() { return none }
  shares = Coins.units(coins).split_by_weights(worths) else never
  shares.map(share => share.units)
}

// Returns a proposal for each line, which adds its share to the discount that it has already.
pub fn spread(amount: Amount, currency: Currency, lines: [Line]) -> List<Proposal> {
  require amount > 0 and lines.all(line => line.state.amounts.net >= 0)

  claim succeeds
    == (currency.can_pay(amount)
      and amount.units / currency.smallest_coin
        <= lines.sum(line => line.state.amounts.net.units / currency.smallest_coin))
  claim if succeeds { result.size == lines.size }
  claim if succeeds {
    result.sum(proposal => proposal.terms.discount.units)
      == lines.sum(line => line.state.terms.discount.units) + amount.units
  }

  claim if succeeds {
    every at in 0..lines.size { is_only_discounted(lines[at], result[at]) }
  }

  // The shares are weighted by the lines' nets.
  spec whole = lines.sum(line => line.state.amounts.net.units / currency.smallest_coin)
  claim if succeeds {
    every at in 0..lines.size {
      is_fair_share(lines[at], result[at], amount, whole, currency.smallest_coin)
    }
  }

  if not currency.can_pay(amount) { fail SpreadError.fraction_of_coin }

  coin = currency.smallest_coin
  worths = lines.map(line => line.state.amounts.net.units / coin)
  shares = split(amount.units / coin, worths) else fail SpreadError.more_than_billed

  var proposals = List<Proposal>()
  for at, line in lines {
    invariant proposals.size == at
    invariant every done in 0..at { is_only_discounted(lines[done], proposals[done]) }
    invariant proposals.sum(proposal => proposal.terms.discount.units)
      == lines[..at].sum(each => each.state.terms.discount.units) + shares[..at].sum() * coin

    discount = line.state.terms.discount + Money.units(shares[at] * coin)
    proposals.push(line.propose(Change { discount }))
  }

  proposals
}

// The line's discount grows by no more than its net, and its other terms stay.
spec fn is_only_discounted(line: Line, proposal: Proposal) -> Bool {
  (was, now) = (line.state.terms, proposal.terms)
  proposal.line_id == line.line_id
    and proposal.base_version == line.state.version
    and (now.quantity, now.unit_price, now.tax) == (was.quantity, was.unit_price, was.tax)
    and 0 <= now.discount.units - was.discount.units <= line.state.amounts.net.units
}

spec fn share_of(line: Line, proposal: Proposal) -> Int {
  proposal.terms.discount.units - line.state.terms.discount.units
}

// The share is in whole coins, and less than one from amount * net / whole. `whole` is in coins.
spec fn is_fair_share(
  line: Line,
  proposal: Proposal,
  amount: Amount,
  whole: Int,
  coin: Int,
) -> Bool {
  require coin > 0

  share = share_of(line, proposal)
  share % coin == 0
    and -whole
      < share / coin * whole - amount.units / coin * (line.state.amounts.net.units / coin)
      < whole
}

// The line's net follows from its terms, as that of each stored line does.
spec fn is_sound(line: Line, currency: Currency) -> Bool {
  terms = line.state.terms
  line.currency == currency
    and pricing.has_price(terms, currency)
    and line.state.amounts.net.units
      == pricing.rounded_value(terms, currency) - terms.discount.units
}

// Any discount that the lines can bear is accepted, and its correction takes exactly that much off
// their nets.
pub fn lowers_the_total_exactly(amount: Amount, currency: Currency, lines: [Line]) -> List<Step> {
  proved require every line in lines { is_sound(line, currency) }
  proved require amount > 0 and currency.can_pay(amount)
  proved require amount.units <= lines.sum(line => line.state.amounts.net.units)

  claim succeeds
  claim if succeeds {
    result.sum(step => step.after.amounts.net.units)
      == lines.sum(line => line.state.amounts.net.units) - amount.units
  }

  claim if succeeds {
    every step in result { 0 <= step.after.amounts.net <= step.before.amounts.net }
  }

  spec coin = currency.smallest_coin
  proof sum_scaled(
    lines,
    coin,
    line => line.state.amounts.net.units / coin,
    line => line.state.amounts.net.units,
  )
  proposals = spread(amount, currency, lines)
  steps = chain.correct(lines, proposals)
  prove every at in 0..lines.size {
    steps[at].after.amounts.net.units
      == lines[at].state.amounts.net.units - share_of(lines[at], proposals[at])
  }

  proof nets_fall_by_the_shares(lines, proposals, steps)
  steps
}

proof fn nets_fall_by_the_shares(lines: [Line], proposals: [Proposal], steps: [Step]) {
  require lines.size == proposals.size == steps.size
  require every at in 0..lines.size {
    steps[at].after.amounts.net.units
      == lines[at].state.amounts.net.units - share_of(lines[at], proposals[at])
  }

  claim steps.sum(step => step.after.amounts.net.units)
      + proposals.sum(proposal => proposal.terms.discount.units)
    == lines.sum(line => line.state.amounts.net.units)
      + lines.sum(line => line.state.terms.discount.units)

  last = lines.size - 1
  if last >= 0 {
    nets_fall_by_the_shares(lines[..last], proposals[..last], steps[..last])
  }
}

// A larger discount comes off the net cent for cent, and never raises what's owed in złoty.
pub fn comes_off_the_net(line: Line, terms: Terms, discount: Amount) -> Bool {
  require discount >= terms.discount

  claim succeeds
    == (pricing.has_price(terms, line.currency)
      and pricing.has_price(Terms { ..terms, discount }, line.currency))
  claim if succeeds { result }

  was = line.price(terms)
  now = line.price(Terms { ..terms, discount })
  was.net - now.net == discount - terms.discount and now.net_pln <= was.net_pln
}
