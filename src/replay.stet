// Working out the states that an imported invoice's lines went through on paper.
import format { Flat }
import json { Json }
import ./api
import ./chain { Change, State }
import ./line_checks
import ./money { Amount, Currency, Rate }
import ./new_lines { NewLine, PricedLine }
import ./pricing { Amounts, Quantity, Tax, Terms }
import ./printed { OddCoins, Printed }

// A line as the papers so far have left it.
pub data ReplayedLine {
  priced: PricedLine,
  latest: State,
  dropped_discount: Amount = 0,  // As in chain.Line. lines.entries_at finds a saved line's.
}

// ## The invoice

pub data PaperLine is Json { line: Flat<NewLine>, printed: Printed? }

// The lines as the invoice left them, in order of their positions.
pub fn invoice(sent: [PaperLine], currency: Currency, rate: Rate) -> List<ReplayedLine> {
  claim if succeeds { result.size == sent.size }
  claim if succeeds {
    every at in 0..sent.size {
      result[at].priced.first_state == result[at].latest
        and result[at].latest.terms == sent[at].line.value.terms()
        and are_on_paper(
          result[at].latest.amounts,
          pricing.price(result[at].latest.terms, currency, rate),
          sent[at].printed,
        )
    }
  }

  var invoiced = List<ReplayedLine>()
  for at, priced in new_lines.price_all(sent.map(each => each.line.value), currency, rate) {
    usual = priced.first_state
    var line = ReplayedLine { priced, latest: usual }
    line.move_to(usual, sent[at].printed, currency)
    line.priced.first_state = line.latest
    invoiced.push(line)
  }

  invoiced
}

// ## Its earlier corrections

// How an import sends a Change. As in a manager's request, a `Flat<Change>` would alter which wrong
// field a 400 names.
pub data EarlierChange is Json {
  position: Int,
  version: Int?,
  quantity: Quantity?,
  unit_price: Amount?,
  discount: Amount?,
  tax: Tax?,
  printed: Printed?,
}

fn EarlierChange.change(self) -> Change {
  Change { quantity: @quantity, unit_price: @unit_price, discount: @discount, tax: @tax }
}

// Moves the lines on by one correction. Returns the states that it gave them, by position.
pub fn correction(
  edit lines: List<ReplayedLine>,
  changes: [EarlierChange],
  currency: Currency,
  rate: Rate,
) -> Map<Int, State> {
  // What the invoice itself printed stays.
  claim lines.size == old lines.size
  claim every at in 0..lines.size {
    lines[at].priced.first_state == (old lines)[at].priced.first_state
  }

  // As for a manager, every change is checked before any is priced.
  checked = line_checks
    .sorted_by_line(changes, each => each.position)
    .map(sent => (sent, checked_terms(lines, sent)))

  var states = Map<Int, State>()
  for (sent, terms) in checked {
    amounts = pricing.price(terms, currency, rate) catch why {
      fail line_checks.unpriced(sent.position, why)
    }

    edit line = lines[sent.position - 1]
    line.move_to(State { version: line.latest.version + 1, terms, amounts }, sent.printed, currency)
    states[sent.position] = line.latest
  }

  states
}

fn checked_terms(lines: [ReplayedLine], sent: EarlierChange) -> Terms {
  if not (1 <= sent.position <= lines.size) { fail line_checks.unknown(sent.position) }

  line = lines[sent.position - 1]
  terms = sent.change().applied_to(line.latest.terms, line.dropped_discount)
  line_checks.check_change(sent.position, line.latest, sent.version, terms)
  terms
}

// ## Printed amounts

// Whether these are the amounts that were printed, or the usual ones if none were.
spec fn are_on_paper(amounts: Amounts, usual: Amounts, shown: Printed?) -> Bool {
  given = shown else return amounts == usual
  amounts
    == Amounts { net: usual.net, vat: given.vat, net_pln: given.net_pln, vat_pln: given.vat_pln }
}

// Gives the line its next state, which has the usual amounts unless others were printed.
fn ReplayedLine.move_to(edit self, usual: State, shown: Printed?, currency: Currency) {
  claim succeeds
    == (shown is not some(given) or given.in_place_of(usual.amounts, currency) is not none)
  claim if succeeds {
    (@latest.version, @latest.terms) == (usual.version, usual.terms)
      and are_on_paper(@latest.amounts, usual.amounts, shown)
  }

  // Once it's saved with these odd coins, and is given the terms of its last imported state that
  // has a quantity and a price, it bills exactly what that state did. So chain.comes_back_exactly
  // covers it.
  claim every saved: chain.Line {
    if succeeds
        and saved.odd_coins == @priced.odd_coins
        and usual.terms.quantity > 0
        and usual.terms.unit_price > 0
        and pricing.has_price(usual.terms, saved.currency)
        and usual.amounts == pricing.price(usual.terms, saved.currency, saved.exchange_rate) {
      saved.price(usual.terms) == @latest.amounts
    }
  }

  claim if succeeds and (usual.terms.quantity == 0 or usual.terms.unit_price == 0) {
    @priced.odd_coins == old @priced.odd_coins
  }

  var state = usual
  if shown is some(given) {
    state.amounts = given.in_place_of(usual.amounts, currency) else fail api.refusal(
      "wrong_amounts",
      "rounding doesn't explain what's printed for version {usual.version} of line {@priced.position}",
    )
  }

  if not state.terms.is_cancelled() {
    @priced.odd_coins = OddCoins.of(state.amounts, usual.amounts, state.terms.tax)
    @dropped_discount = 0
  } else if not @latest.terms.is_cancelled() {
    @dropped_discount = @latest.terms.discount
  }

  @latest = state
}
