// Working out the states that an imported invoice's lines went through on paper. They have no ids
// yet, so each line goes by its position.
import json { Json }
import ./chain { Line, State }
import ./invoices { NewLine }
import ./lines
import ./money { Amount, Currency, Rate }
import ./pricing { Quantity, Tax }
import ./printed
import ./requests { LineChange }

pub data EarlierChange is Json {
  position: Int,
  version: Int?,
  quantity: Quantity?,
  unit_price: Amount?,
  discount: Amount?,
  tax: Tax?,
}

fn EarlierChange.as_requested(self) -> LineChange {
  EarlierChange { position, version, quantity, unit_price, discount, tax } = self
  LineChange { line_id: position, version, quantity, unit_price, discount, tax }
}

// The lines as the invoice left them.
pub fn invoice(sent: [NewLine], currency: Currency, exchange_rate: Rate) -> List<Line> {
  states = invoices.first_states(sent, currency, exchange_rate)
  List.filled_by(states.size, at => {
    Line {
      line_id: at + 1,
      currency,
      exchange_rate,
      state: states[at],
      dropped_discount: 0,
      odd_coins: printed.no_odd_coins,
    }
  })
}

// Moves the lines on by one correction. Returns those that it changed, as it left them.
pub fn correction(edit current: List<Line>, changes: [EarlierChange]) -> List<Line> {
  named = Set.of(changes.map(change => change.position))
  proposals = requests.propose_all(
    current.filter(line => named.has(line.line_id)),
    changes.map(change => change.as_requested()),
  )

  for proposal in proposals {
    edit line = current[proposal.line_id - 1]
    amounts = pricing.price(proposal.terms, line.currency, line.exchange_rate) catch why {
      fail lines.price_refusal(line.line_id, why)
    }

    line.move_to(State { version: line.state.version + 1, terms: proposal.terms, amounts })
  }

  current.filter(line => named.has(line.line_id))
}
