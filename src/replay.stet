// Working out the states that an imported invoice's lines went through on paper. They have no ids
// yet, so each line goes by its position.
import format { Flat }
import json { Json }
import ./api
import ./chain { Line, State }
import ./invoices { NewLine }
import ./lines
import ./money { Amount, Currency, Rate }
import ./pricing { Amounts, Quantity, Tax }
import ./printed { OddCoins, Printed, no_odd_coins }
import ./requests { RequestedChange }

pub data PaperLine is Json { line: Flat<NewLine>, printed: Printed? }

pub data EarlierChange is Json {
  position: Int,
  version: Int?,
  quantity: Quantity?,
  unit_price: Amount?,
  discount: Amount?,
  tax: Tax?,
  printed: Printed?,
}

fn EarlierChange.as_requested(self) -> RequestedChange {
  EarlierChange { position, version, quantity, unit_price, discount, tax, .. } = self
  RequestedChange { line_id: position, version, quantity, unit_price, discount, tax }
}

// The lines as the invoice left them.
pub fn invoice(sent: [PaperLine], currency: Currency, exchange_rate: Rate) -> List<Line> {
  claim if succeeds { result.size == sent.size }
  claim if succeeds {
    every at in 0..sent.size {
      result[at].state.terms == sent[at].line.value.terms()
        and are_on_paper(
          result[at].state.amounts,
          pricing.price(result[at].state.terms, currency, exchange_rate),
          sent[at].printed,
        )
    }
  }

  states = invoices.first_states(sent.map(each => each.line.value), currency, exchange_rate)
  var invoiced = List<Line>()
  for at, state in states {
    line = Line {
      line_id: at + 1,
      currency,
      exchange_rate,
      state,
      dropped_discount: 0,
      odd_coins: no_odd_coins,
    }

    invoiced.push(as_printed(line, state, sent[at].printed))
  }

  invoiced
}

// Moves the lines on by one correction. Returns those that it changed, as it left them.
pub fn correction(edit current: List<Line>, changes: [EarlierChange]) -> List<Line> {
  named = Map.of(changes, change => (change.position, change))
  proposals = requests.propose_all(
    current.filter(line => named.has(line.line_id)),
    changes.map(change => change.as_requested()),
  )

  for proposal in proposals {
    edit line = current[proposal.line_id - 1]
    amounts = pricing.price(proposal.terms, line.currency, line.exchange_rate) catch why {
      fail lines.price_refusal(line.line_id, why)
    }

    usual = State { version: line.state.version + 1, terms: proposal.terms, amounts }
    line = as_printed(line, usual, named[line.line_id].printed)
  }

  current.filter(line => named.has(line.line_id))
}

// Whether these are the amounts that were printed, or the usual ones if none were.
spec fn are_on_paper(amounts: Amounts, usual: Amounts, shown: Printed?) -> Bool {
  given = shown else return amounts == usual
  amounts
    == Amounts { net: usual.net, vat: given.vat, net_pln: given.net_pln, vat_pln: given.vat_pln }
}

// The line in its next state, which has the usual amounts unless others were printed.
fn as_printed(line: Line, usual: State, shown: Printed?) -> Line {
  claim succeeds
    == (shown is not some(given) or given.in_place_of(usual.amounts, line.currency) is not none)
  claim if succeeds {
    (result.state.version, result.state.terms) == (usual.version, usual.terms)
      and are_on_paper(result.state.amounts, usual.amounts, shown)
  }

  // Given the terms of its last imported state that has a quantity and a price, the service bills
  // exactly what that state did. So chain.comes_back_exactly covers it.
  claim if succeeds
      and usual.terms.quantity > 0
      and usual.terms.unit_price > 0
      and pricing.has_price(usual.terms, line.currency)
      and usual.amounts == pricing.price(usual.terms, line.currency, line.exchange_rate) {
    result.price(usual.terms) == result.state.amounts
  }

  claim if succeeds and (usual.terms.quantity == 0 or usual.terms.unit_price == 0) {
    result.odd_coins == line.odd_coins
  }

  var state = usual
  if shown is some(given) {
    state.amounts = given.in_place_of(usual.amounts, line.currency) else fail api.refusal(
      "wrong_amounts",
      "rounding doesn't explain what's printed for version {usual.version} of line {line.line_id}",
    )
  }

  var next = line
  next.move_to(state)
  if not state.terms.is_cancelled() {
    next.odd_coins = OddCoins.of(state.amounts, usual.amounts, state.terms.tax)
  }

  next
}
