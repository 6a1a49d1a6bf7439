// The body of a draft or a correction: before, after and the difference, in both currencies.
import format { Flat }
import json { Json }
import ./chain { State, Step }
import ./figures { Column, Figures, StateView, due_at_tax, due_in_all }
import ./lines { Entry }
import ./money { Rate }
import ./pricing { Tax }

data ComparedLine is Json {
  line_id: Int,
  invoice_id: Int,
  invoice_number: Text,
  position: Int,
  description: Text,
  unit: Text,
  exchange_rate: Rate,
  follows: Text,  // The number of the document that left the line in its `before` state.
  before: StateView,
  after: StateView,
  difference: Figures,
}

data Totals is Json { before: Figures, after: Figures, difference: Figures }
data TaxTotals is Json { tax: Tax, totals: Flat<Totals> }

// The totals cover only the lines that change.
pub data Comparison is Json { lines: List<ComparedLine>, taxes: List<TaxTotals>, total: Totals }

pub fn Comparison.invoice_ids(self) -> List<Int> { @lines.map(line => line.invoice_id) }

spec fn ComparedLine.shows(self, step: Step) -> Bool {
  @line_id == step.line_id
    and @before.shows(step.before)
    and @after.shows(step.after)
    and every column: Column {
      @difference.at(column) == @after.amounts.at(column) - @before.amounts.at(column)
    }
}

spec fn ComparedLine.describes(self, start: Entry) -> Bool {
  (@line_id, @exchange_rate) == (start.line.line_id, start.line.exchange_rate)
    and @invoice_id == start.invoice_id
    and @invoice_number == start.invoice_number
    and @position == start.position
    and @description == start.description
    and @unit == start.unit
    and @follows == start.document_number
}

spec fn Totals.shows(self, column: Column, before: Int, after: Int) -> Bool {
  @before.at(column) == before
    and @after.at(column) == after
    and @difference.at(column) == after - before
}

// Each step starts from the entry at the same position.
pub fn Comparison.of(starts: [Entry], steps: [Step]) -> Comparison {
  require starts.size == steps.size
  require every at in 0..steps.size { starts[at].line.line_id == steps[at].line_id }

  spec changed = steps.filter(step => step.before.terms != step.after.terms)
  spec was = changed.map(step => step.before)
  spec now = changed.map(step => step.after)

  claim result.lines.size == changed.size
  claim every at in 0..changed.size { result.lines[at].shows(changed[at]) }

  // No change is shown under another line's invoice, description or rate.
  claim every row in result.lines {
    any start in starts { row.describes(start) }
  }

  claim every column: Column {
    result.total.shows(column, due_in_all(was, column), due_in_all(now, column))
  }

  claim every column: Column {
    every row in result.taxes {
      row.totals.value.shows(
        column,
        due_at_tax(was, row.tax, column),
        due_at_tax(now, row.tax, column),
      )
    }
  }

  claim every column: Column {
    result.total.shows(column, sum_before(result.taxes, column), sum_after(result.taxes, column))
  }

  claim every column: Column {
    result.taxes.sum(row => row.totals.value.difference.at(column))
      == result.total.difference.at(column)
  }

  var changes = List<ComparedLine>(), before = List<State>(), after = List<State>()
  for at, step in steps {
    invariant before == steps[..at].filter(each => each.is_change()).map(each => each.before)
    invariant after == steps[..at].filter(each => each.is_change()).map(each => each.after)
    invariant changes.size == before.size

    if not step.is_change() { continue }
    changes.push(line_change(starts[at], step))
    before.push(step.before)
    after.push(step.after)
  }

  Comparison { lines: changes, taxes: totals_by_tax(before, after), total: totals(before, after) }
}

spec fn sum_before(taxes: [TaxTotals], column: Column) -> Int {
  taxes.sum(row => row.totals.value.before.at(column))
}

spec fn sum_after(taxes: [TaxTotals], column: Column) -> Int {
  taxes.sum(row => row.totals.value.after.at(column))
}

// A line whose tax changes leaves one treatment's total, and joins another's.
fn totals_by_tax(before: [State], after: [State]) -> List<TaxTotals> {
  claim every column: Column {
    every row in result {
      row.totals.value.shows(
        column,
        due_at_tax(before, row.tax, column),
        due_at_tax(after, row.tax, column),
      )
    }
  }

  claim every column: Column { sum_before(result, column) == due_in_all(before, column) } by {
    figures.taxes_add_up(before, column)
  }

  claim every column: Column { sum_after(result, column) == due_in_all(after, column) } by {
    figures.taxes_add_up(after, column)  // Each line has exactly one treatment.
  }

  claim every column: Column {
    result.sum(row => row.totals.value.difference.at(column))
      == sum_after(result, column) - sum_before(result, column)
  }

  var taxes = List<TaxTotals>()
  for at, tax in Tax.all {
    invariant every column: Column {
      sum_before(taxes, column) == Tax.all[..at].sum(each => due_at_tax(before, each, column))
    }

    invariant every column: Column {
      sum_after(taxes, column) == Tax.all[..at].sum(each => due_at_tax(after, each, column))
    }

    (was, now) = (figures.taxed_at(before, tax), figures.taxed_at(after, tax))
    if was.is_empty() and now.is_empty() { continue }
    taxes.push(TaxTotals { tax, totals: Flat(totals(was, now)) })
  }

  taxes
}

fn line_change(start: Entry, step: Step) -> ComparedLine {
  proved require start.line.line_id == step.line_id

  claim result.shows(step) and result.describes(start)

  ComparedLine {
    line_id: step.line_id,
    invoice_id: start.invoice_id,
    invoice_number: start.invoice_number,
    position: start.position,
    description: start.description,
    unit: start.unit,
    exchange_rate: start.line.exchange_rate,
    follows: start.document_number,
    before: StateView.of(step.before),
    after: StateView.of(step.after),
    difference: Figures.of(step.difference()),
  }
}

fn totals(before: [State], after: [State]) -> Totals {
  claim every column: Column {
    result.shows(column, due_in_all(before, column), due_in_all(after, column))
  }

  (was, now) = (figures.total(before), figures.total(after))
  Totals { before: Figures.of(was), after: Figures.of(now), difference: Figures.of(now.minus(was)) }
}
