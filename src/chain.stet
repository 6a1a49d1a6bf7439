// A line and its chain of states. The invoice gives it the first, and each correction one more.
import sql { Row }
import ./money { Amount, Currency, Rate }
import ./pricing { Amounts, PriceError, Quantity, Tax, Terms, nothing }
import ./printed { OddCoins }

// Versions count from 1.
pub data State is Row { version: Int, terms: Terms, amounts: Amounts }

// A line in one of its states. The currency and the rate are its invoice's.
pub data Line is Row {
  line_id: Int,
  currency: Currency,
  exchange_rate: Rate,
  state: State,

  // If that state has no quantity or no price, the discount of the last one before it that had
  // both. Otherwise, or if none had, it's 0.
  dropped_discount: Amount,
  odd_coins: OddCoins,  // Only an imported line has any, and they never change.
}

// What the line bills if the service gives it these terms.
pub fn Line.price(self, terms: Terms) -> Amounts {
  @odd_coins.added_to(pricing.price(terms, @currency, @exchange_rate), terms.tax)
}

// ## Proposing

// New terms for a line, and the version that they were worked out from.
pub data Proposal is Row { line_id: Int, base_version: Int, terms: Terms }

// The terms that a manager or a paper gives a line. What's left out stays as it is.
pub data Change {
  quantity: Quantity? = none,
  unit_price: Amount? = none,
  discount: Amount? = none,
  tax: Tax? = none,
}

pub fn Change.applied_to(self, was: Terms, dropped_discount: Amount) -> Terms {
  var terms = Terms {
    quantity: @quantity else was.quantity,
    unit_price: @unit_price else was.unit_price,
    discount: @discount else 0,
    tax: @tax else was.tax,
  }

  // An earlier discount goes with the work that it was given on, or the line couldn't be cancelled.
  // It comes back with that work too.
  if @discount is none and not terms.is_cancelled() {
    terms.discount = if was.is_cancelled() { dropped_discount } else { was.discount }
  }

  terms
}

pub fn Line.propose(self, change: Change) -> Proposal {
  claim result.line_id == @line_id and result.base_version == @state.version

  // Each term is the one that was asked for, or else stays.
  spec was = @state.terms
  claim result.terms.quantity == (change.quantity else was.quantity)
  claim result.terms.unit_price == (change.unit_price else was.unit_price)
  claim result.terms.tax == (change.tax else was.tax)
  claim if change.discount is some(asked) {
    result.terms.discount == asked
  } else if result.terms.quantity == 0 or result.terms.unit_price == 0 {
    result.terms.discount == 0
  } else if was.quantity > 0 and was.unit_price > 0 {
    result.terms.discount == was.discount
  } else {
    result.terms.discount == @dropped_discount
  }

  terms = change.applied_to(@state.terms, @dropped_discount)
  Proposal { line_id: @line_id, base_version: @state.version, terms }
}

// ## Correcting

// What one correction does to a line.
pub data Step { line_id: Int, before: State, after: State }

pub fn Step.is_change(self) -> Bool { @before.terms != @after.terms }

pub fn Step.difference(self) -> Amounts {
  claim @before.amounts.net + result.net == @after.amounts.net
  claim @before.amounts.vat + result.vat == @after.amounts.vat
  claim @before.amounts.net_pln + result.net_pln == @after.amounts.net_pln
  claim @before.amounts.vat_pln + result.vat_pln == @after.amounts.vat_pln

  @after.amounts.minus(@before.amounts)
}

pub type Refusal = stale(Int) | unpriced(Int, PriceError)  // Each has the line's id.

spec fn follows(step: Step, line: Line, proposal: Proposal) -> Bool {
  step.line_id == line.line_id
    and step.before == line.state
    and step.before.version == proposal.base_version
    and step.after.version == step.before.version + 1
    and step.after.terms == proposal.terms
}

// Returns a step for each line, from the state that it's in to the proposal at the same position.
// One stale proposal refuses them all.
pub fn correct(lines: [Line], proposals: [Proposal]) -> List<Step> {
  require lines.size == proposals.size
  require every at in 0..lines.size { lines[at].line_id == proposals[at].line_id }

  claim (fails Refusal.stale(_))
    == any at in 0..lines.size { lines[at].state.version != proposals[at].base_version }

  // A draft that's fresh, and whose terms can all be priced, is never refused.
  claim succeeds == every at in 0..lines.size {
    lines[at].state.version == proposals[at].base_version
      and pricing.has_price(proposals[at].terms, lines[at].currency)
  }

  claim if succeeds {
    result.size == lines.size
      and every at in 0..lines.size { follows(result[at], lines[at], proposals[at]) }
  }

  // Each is priced at its own invoice's rate, and has its own odd coins.
  claim if succeeds {
    every at in 0..lines.size {
      result[at].after.amounts == lines[at].odd_coins.added_to(
        pricing.price(proposals[at].terms, lines[at].currency, lines[at].exchange_rate),
        proposals[at].terms.tax,
      )
    }
  }

  // Those never touch the net.
  claim if succeeds {
    every at in 0..lines.size {
      result[at].after.amounts.net.units + proposals[at].terms.discount.units
        == pricing.rounded_value(proposals[at].terms, lines[at].currency)
    }
  }

  for at, line in lines {
    if line.state.version != proposals[at].base_version { fail Refusal.stale(line.line_id) }
  }

  var steps = List<Step>()
  for at, line in lines { steps.push(line.step_to(proposals[at].terms)) }
  steps
}

fn Line.step_to(self, terms: Terms) -> Step {
  amounts = @price(terms) catch why { fail Refusal.unpriced(@line_id, why) }

  Step {
    line_id: @line_id,
    before: @state,
    after: State { version: @state.version + 1, terms, amounts },
  }
}

// Whatever state a line is in, correcting its hours or its price to 0 is accepted, and takes back
// exactly what stands billed, in both currencies.
pub fn cancels_exactly(line: Line, change: Change) -> Bool {
  require (change.quantity == 0 or change.unit_price == 0) and change.discount is none

  claim succeeds and result

  step = correct([line], [line.propose(change)])[0]
  step.after.amounts == nothing and step.difference() == nothing.minus(line.state.amounts)
}

// Correcting a cancelled line back to the quantity, price and tax of the state whose discount it
// dropped is accepted, and bills exactly what that state did, in both currencies.
pub fn comes_back_exactly(line: Line, earlier: State) -> Bool {
  proved require line.state.terms.quantity == 0 or line.state.terms.unit_price == 0
  proved require earlier.terms.quantity > 0 and earlier.terms.unit_price > 0
  proved require line.dropped_discount == earlier.terms.discount
  proved require pricing.has_price(earlier.terms, line.currency)
    and earlier.amounts == line.price(earlier.terms)

  claim succeeds and result

  Terms { quantity, unit_price, tax, .. } = earlier.terms
  step = correct([line], [line.propose(Change { quantity, unit_price, tax })])[0]
  step.after.amounts == earlier.amounts
}
