// The figures that documents show.
import format { Flat }
import json { Json }
import ./chain { State }
import ./money { Money }
import ./pricing { Amounts, Tax, Terms }

pub data Figures is Json {
  net: Money,
  vat: Money,
  gross: Money,
  net_pln: Money,
  vat_pln: Money,
  gross_pln: Money,
}

pub fn Figures.of(amounts: Amounts) -> Figures {
  Amounts { net, vat, net_pln, vat_pln } = amounts
  Figures { net, vat, gross: net + vat, net_pln, vat_pln, gross_pln: net_pln + vat_pln }
}

pub fn taxed_at(states: [State], tax: Tax) -> List<State> {
  states.filter(state => state.terms.tax == tax)
}

pub fn total(states: [State]) -> Amounts {
  Amounts {
    net: states.sum(state => state.amounts.net),
    vat: states.sum(state => state.amounts.vat),
    net_pln: states.sum(state => state.amounts.net_pln),
    vat_pln: states.sum(state => state.amounts.vat_pln),
  }
}

pub data StateView is Json { version: Int, terms: Flat<Terms>, amounts: Figures }

pub fn StateView.of(state: State) -> StateView {
  StateView { version: state.version, terms: Flat(state.terms), amounts: Figures.of(state.amounts) }
}
