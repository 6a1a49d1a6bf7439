import ./chain { State }
import ./pricing
import ./printed

fn lines_worth(nets: [Amount], currency: Currency = :eur) -> List<Line> {
  List.filled_by(nets.size, at => {
    terms = Terms { quantity: 1, unit_price: nets[at], discount: 0, tax: :vat_23 }
    state = State { version: 1, terms, amounts: pricing.price(terms, currency, 4.3215) }
    Line {
      line_id: at + 1,
      currency,
      exchange_rate: 4.3215,
      state,
      dropped_discount: 0,
      odd_coins: printed.no_odd_coins,
    }
  })
}

fn shares(amount: Amount, nets: [Amount], currency: Currency = :eur) -> List<Amount> {
  spread(amount, currency, lines_worth(nets, currency)).map(proposal => proposal.terms.discount)
}

expect shares(100, [3000, 0, 1000]) == [75, 0, 25]
expect shares(1, [50, 50, 50]) == [0.34, 0.33, 0.33]
expect shares(0.01, [10, 30, 20]) == [0, 0.01, 0]
expect shares(60.01, [10, 0.01, 50]) == [10, 0.01, 50]
expect shares(60.02, [10, 0.01, 50]) fails :more_than_billed
expect shares(0.01, [0, 0]) fails :more_than_billed
expect shares(0.01, []) fails :more_than_billed
expect shares(100, [500, 500, 500], :jpy) == [34, 33, 33]
expect shares(100.5, [500], :jpy) fails SpreadError.fraction_of_coin
expect shares(10_000_000_000, [10_000_000_000, 10_000_000_000]) == [5_000_000_000, 5_000_000_000]
