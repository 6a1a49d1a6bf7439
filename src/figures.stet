// The figures that documents show.
import format { Flat }
import json { Json }
import ./chain { State }
import ./money { Money }
import ./pricing { Amounts, Tax, Terms }

pub data Figures is Json {
  net: Money,
  vat: Money,
  gross: Money,
  net_pln: Money,
  vat_pln: Money,
  gross_pln: Money,
}

// So that one claim can be about all six figures.
pub type Column = net | vat | gross | net_pln | vat_pln | gross_pln

// What a document shows in a column, in hundredths.
pub spec fn Figures.at(self, column: Column) -> Int {
  match column {
    :net => @net.units
    :vat => @vat.units
    :gross => @gross.units
    :net_pln => @net_pln.units
    :vat_pln => @vat_pln.units
    :gross_pln => @gross_pln.units
  }
}

// What it ought to show there for these amounts.
pub spec fn due(amounts: Amounts, column: Column) -> Int {
  match column {
    :net => amounts.net.units
    :vat => amounts.vat.units
    :gross => amounts.net.units + amounts.vat.units
    :net_pln => amounts.net_pln.units
    :vat_pln => amounts.vat_pln.units
    :gross_pln => amounts.net_pln.units + amounts.vat_pln.units
  }
}

pub spec fn due_in_all(states: [State], column: Column) -> Int {
  states.sum(state => due(state.amounts, column))
}

pub spec fn due_at_tax(states: [State], tax: Tax, column: Column) -> Int {
  states.sum(state => if state.terms.tax == tax { due(state.amounts, column) } else { 0 })
}

pub proof fn taxes_add_up(states: [State], column: Column) {
  claim Tax.all.sum(tax => due_at_tax(states, tax, column)) == due_in_all(states, column)

  if states.size > 0 { taxes_add_up(states[..states.size - 1], column) }
}

pub fn Figures.of(amounts: Amounts) -> Figures {
  claim every column: Column { result.at(column) == due(amounts, column) }

  Amounts { net, vat, net_pln, vat_pln } = amounts
  Figures { net, vat, gross: net + vat, net_pln, vat_pln, gross_pln: net_pln + vat_pln }
}

pub fn taxed_at(states: [State], tax: Tax) -> List<State> {
  claim every column: Column {
    due_in_all(result, column) == due_at_tax(states, tax, column)
  }

  states.filter(state => state.terms.tax == tax)
}

pub fn total(states: [State]) -> Amounts {
  claim every column: Column { due(result, column) == due_in_all(states, column) }

  Amounts {
    net: states.sum(state => state.amounts.net),
    vat: states.sum(state => state.amounts.vat),
    net_pln: states.sum(state => state.amounts.net_pln),
    vat_pln: states.sum(state => state.amounts.vat_pln),
  }
}

pub data StateView is Json { version: Int, terms: Flat<Terms>, amounts: Figures }

pub spec fn StateView.shows(self, state: State) -> Bool {
  @version == state.version
    and @terms.value == state.terms
    and every column: Column { @amounts.at(column) == due(state.amounts, column) }
}

pub fn StateView.of(state: State) -> StateView {
  claim result.shows(state)

  StateView { version: state.version, terms: Flat(state.terms), amounts: Figures.of(state.amounts) }
}
