// What a manager can request. Each request makes a draft.
import json { Json }
import server/db { Tx }
import server/http { Created }
import server/row
import server/verbs { Verbs }
import ./access { Manager }
import ./api { Sentence }
import ./chain { Change, Line, Proposal }
import ./discount as discounts
import ./drafts { Draft }
import ./lines
import ./money { Amount }
import ./pricing { Quantity, Tax }

pub fn add_routes(edit router: access.Router) {
  router.change_then("POST /drafts", request_changes, show_requested)
  router.change_then("POST /drafts/discount", request_discount, show_requested)
}

const max_lines = 5000

fn show_requested(_: Manager, edit tx: Tx, id: Int) -> Created<Draft>? {
  Created(try drafts.find(edit tx, id))
}

// ## Changes to lines

pub data RequestedChange is Json {
  line_id: Int,
  version: Int?,  // The one that the manager was looking at.
  quantity: Quantity?,
  unit_price: Amount?,
  discount: Amount?,
  tax: Tax?,
}

type RequestedChanges = List<RequestedChange>
  where 1 <= it.size <= max_lines, "must have 1 to 5,000 changes"

data ChangeRequest is Json { reason: Sentence, changes: RequestedChanges }

fn request_changes(manager: Manager, edit tx: Tx, request: ChangeRequest) -> api.Saved {
  access.take_turn(edit tx)
  basis = lines.latest(edit tx, request.changes.map(change => change.line_id))
  proposals = propose_all(basis.map(entry => entry.line), request.changes)
  api.saved(drafts.add(edit tx, manager, request.reason, basis, proposals))
}

// `found` has those of the changes' lines that exist, in order of their ids. Returns a proposal for
// each of them.
pub fn propose_all(found: [Line], requested: [RequestedChange]) -> List<Proposal> {
  changes = requested.sorted_by(change => change.line_id)
  for at in 1..changes.size {
    if changes[at].line_id == changes[at - 1].line_id {
      fail api.refusal("repeated_line", "line {changes[at].line_id} is named twice")
    }
  }

  var proposals = List<Proposal>()
  for at, change in changes {
    // Both lists are in order, so they first differ at a line that wasn't found.
    if found.get(at)?.line_id != change.line_id {
      fail api.refusal("unknown_line", "there is no line {change.line_id}")
    }

    proposals.push(propose(found[at], change))
  }

  proposals
}

fn propose(latest: Line, change: RequestedChange) -> Proposal {
  spec asked = Change {
    quantity: change.quantity,
    unit_price: change.unit_price,
    discount: change.discount,
    tax: change.tax,
  }

  spec state = latest.state

  claim if succeeds { result == latest.propose(asked) }
  claim succeeds
    == ((change.version else state.version) == state.version
      and latest.propose(asked).terms != state.terms)

  RequestedChange { line_id, version, quantity, unit_price, discount, tax } = change
  if version is some(seen) and seen != latest.state.version { fail drafts.stale(line_id) }

  proposal = latest.propose(Change { quantity, unit_price, discount, tax })
  if proposal.terms == latest.state.terms {
    fail api.refusal("no_change", "line {line_id} has those terms already")
  }

  proposal
}

// ## One discount over many invoices

type InvoiceIds = List<Int> where 1 <= it.size <= max_lines, "must have 1 to 5,000 invoices"
type Discount = Amount where it > 0

// The amount is net, in the client's currency.
data DiscountRequest is Json { reason: Sentence, amount: Discount, invoice_ids: InvoiceIds }

fn request_discount(manager: Manager, edit tx: Tx, request: DiscountRequest) -> api.Saved {
  access.take_turn(edit tx)
  count = row.required(
    tx.one<Int>(
      "select count(*) from {access.lines()} where invoice_id = any({request.invoice_ids})"
    )
  )
  if count > max_lines {
    fail api.refusal("too_many_lines", "those invoices have over {max_lines} lines")
  }

  basis = lines.latest_on(edit tx, request.invoice_ids)
  found = Set.of(basis.map(entry => entry.invoice_id))
  if request.invoice_ids.first_where(id => not found.has(id)) is some(id) {
    fail api.refusal("unknown_invoice", "there is no invoice {id}")
  }

  // They have one currency if they have one client.
  _ = drafts.only_client(basis)
  currency = basis[0].line.currency
  proposals = discounts.spread(request.amount, currency, basis.map(entry => entry.line)) catch why {
    fail match why {
      :more_than_billed =>
        api.refusal("discount_too_large", "that's more than those invoices are worth now")
      :fraction_of_coin => api.refusal("fraction_of_coin", "that currency has no cents")
    }
  }

  api.saved(drafts.add(edit tx, manager, request.reason, basis, proposals))
}
