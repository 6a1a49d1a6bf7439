// An invoice's lines before they're saved. They have no ids yet, so each goes by its position.
import json { Json }
import ./api { Name, Sentence }
import ./chain { State }
import ./line_checks
import ./money { Amount, Currency, Rate }
import ./pricing { Quantity, Tax, Terms }
import ./printed { OddCoins, no_odd_coins }

pub data NewLine is Json {
  description: Sentence,
  unit: Name = "h",
  quantity: Quantity,
  unit_price: Amount,
  discount: Amount = 0,
  tax: Tax,
}

pub spec fn NewLine.terms(self) -> Terms {
  Terms { quantity: @quantity, unit_price: @unit_price, discount: @discount, tax: @tax }
}

// All that an invoice saves about one of its lines. Positions count from 1.
pub data PricedLine {
  position: Int,
  description: Text,
  unit: Text,
  first_state: State,
  odd_coins: OddCoins = no_odd_coins,
}

pub fn price_all(sent: [NewLine], currency: Currency, rate: Rate) -> List<PricedLine> {
  claim succeeds == every line in sent { pricing.has_price(line.terms(), currency) }
  claim if succeeds { result.size == sent.size }
  claim if succeeds {
    every at in 0..result.size {
      result[at].position == at + 1
        and result[at].first_state.version == 1
        and result[at].first_state.terms == sent[at].terms()
        and result[at].first_state.amounts
          == pricing.price(result[at].first_state.terms, currency, rate)
    }
  }

  var priced = List<PricedLine>()
  for at, line in sent {
    position = at + 1
    NewLine { description, unit, quantity, unit_price, discount, tax } = line
    terms = Terms { quantity, unit_price, discount, tax }
    amounts = pricing.price(terms, currency, rate) catch why {
      fail line_checks.unpriced(position, why)
    }

    first_state = State { version: 1, terms, amounts }
    priced.push(PricedLine { position, description, unit, first_state })
  }

  priced
}
