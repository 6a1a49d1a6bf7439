// The body of a draft or a correction: before, after and the difference, in both currencies.
import format { Flat }
import json { Json }
import ./chain { State, Step }
import ./figures { Figures, StateView }
import ./lines { Entry }
import ./money { Rate }
import ./pricing { Tax }

data LineChange is Json {
  line_id: Int,
  invoice_id: Int,
  invoice_number: Text,
  position: Int,
  description: Text,
  unit: Text,
  exchange_rate: Rate,
  follows: Text,  // The number of the document that left the line in its `before` state.
  before: StateView,
  after: StateView,
  difference: Figures,
}

data Totals is Json { before: Figures, after: Figures, difference: Figures }
data TaxTotals is Json { tax: Tax, totals: Flat<Totals> }

// The totals cover only the lines that change.
pub data Comparison is Json { lines: List<LineChange>, taxes: List<TaxTotals>, total: Totals }

// Each step starts from the entry at the same position.
pub fn Comparison.of(starts: [Entry], steps: [Step]) -> Comparison {
  require starts.size == steps.size
  require every at in 0..steps.size { starts[at].line.line_id == steps[at].line_id }

  var changes = List<LineChange>(), before = List<State>(), after = List<State>()
  for at, step in steps {
    if not step.is_change() { continue }
    changes.push(line_change(starts[at], step))
    before.push(step.before)
    after.push(step.after)
  }

  // A line whose tax changes leaves one treatment's total, and joins another's.
  taxes = Tax.all.filter_map(tax => {
    (was, now) = (figures.taxed_at(before, tax), figures.taxed_at(after, tax))
    if was.is_empty() and now.is_empty() { return none }
    TaxTotals { tax, totals: Flat(totals(was, now)) }
  })

  Comparison { lines: changes, taxes, total: totals(before, after) }
}

fn line_change(start: Entry, step: Step) -> LineChange {
  LineChange {
    line_id: step.line_id,
    invoice_id: start.invoice_id,
    invoice_number: start.invoice_number,
    position: start.position,
    description: start.description,
    unit: start.unit,
    exchange_rate: start.line.exchange_rate,
    follows: start.document_number,
    before: StateView.of(step.before),
    after: StateView.of(step.after),
    difference: Figures.of(step.difference()),
  }
}

fn totals(before: [State], after: [State]) -> Totals {
  (was, now) = (figures.total(before), figures.total(after))
  Totals { before: Figures.of(was), after: Figures.of(now), difference: Figures.of(now.minus(was)) }
}
