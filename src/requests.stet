// What a manager can request. Each request makes a draft.
import json { Json }
import server/db { Tx }
import server/http { Created }
import server/row
import server/verbs { Verbs }
import ./access { Manager }
import ./api { Sentence }
import ./chain { Change, Line, Proposal }
import ./discount as discounts
import ./drafts { Draft }
import ./line_checks
import ./lines
import ./money { Amount }
import ./pricing { Quantity, Tax }

pub fn add_routes(edit router: access.Router) {
  router.change_then("POST /drafts", request_changes, show_requested)
  router.change_then("POST /drafts/discount", request_discount, show_requested)
}

const max_lines = 5000

fn show_requested(_: Manager, edit tx: Tx, id: Int) -> Created<Draft>? {
  Created(try drafts.find(edit tx, id))
}

// ## Changes to lines

// How a manager sends a Change. A `Flat<Change>` would be read after the other fields, so a 400
// wouldn't always name the first field that's wrong.
data RequestedChange is Json {
  line_id: Int,
  version: Int?,  // The one that the manager was looking at.
  quantity: Quantity?,
  unit_price: Amount?,
  discount: Amount?,
  tax: Tax?,
}

fn RequestedChange.change(self) -> Change {
  Change { quantity: @quantity, unit_price: @unit_price, discount: @discount, tax: @tax }
}

type RequestedChanges = List<RequestedChange>
  where 1 <= it.size <= max_lines, "must have 1 to 5,000 changes"

data ChangeRequest is Json { reason: Sentence, changes: RequestedChanges }

fn request_changes(manager: Manager, edit tx: Tx, request: ChangeRequest) -> api.Saved {
  access.take_turn(edit tx)
  basis = lines.latest(edit tx, request.changes.map(change => change.line_id))
  proposals = propose_all(basis.map(entry => entry.line), request.changes)
  api.saved(drafts.add(edit tx, manager, request.reason, basis, proposals))
}

// `found` has those of the changes' lines that exist, in order of their ids. Returns a proposal for
// each of them.
fn propose_all(found: [Line], changes: [RequestedChange]) -> List<Proposal> {
  var proposals = List<Proposal>()
  for at, sent in line_checks.sorted_by_line(changes, each => each.line_id) {
    // Both lists are in order, so they first differ at a line that wasn't found.
    if found.get(at)?.line_id != sent.line_id { fail line_checks.unknown(sent.line_id) }
    proposals.push(propose(found[at], sent))
  }

  proposals
}

fn propose(latest: Line, sent: RequestedChange) -> Proposal {
  spec asked = Change {
    quantity: sent.quantity,
    unit_price: sent.unit_price,
    discount: sent.discount,
    tax: sent.tax,
  }

  spec state = latest.state

  claim if succeeds { result == latest.propose(asked) }
  claim succeeds
    == ((sent.version else state.version) == state.version
      and latest.propose(asked).terms != state.terms)

  proposal = latest.propose(sent.change())
  line_checks.check_change(sent.line_id, latest.state, sent.version, proposal.terms)
  proposal
}

// ## One discount over many invoices

type InvoiceIds = List<Int> where 1 <= it.size <= max_lines, "must have 1 to 5,000 invoices"
type Discount = Amount where it > 0

// The amount is net, in the client's currency.
data DiscountRequest is Json { reason: Sentence, amount: Discount, invoice_ids: InvoiceIds }

fn request_discount(manager: Manager, edit tx: Tx, request: DiscountRequest) -> api.Saved {
  access.take_turn(edit tx)
  count = row.required(
    tx.one<Int>(
      "select count(*) from {access.lines()} where invoice_id = any({request.invoice_ids})"
    )
  )
  if count > max_lines {
    fail api.refusal("too_many_lines", "those invoices have over {max_lines} lines")
  }

  basis = lines.latest_on(edit tx, request.invoice_ids)
  found = Set.of(basis.map(entry => entry.invoice_id))
  if request.invoice_ids.first_where(id => not found.has(id)) is some(id) {
    fail api.refusal("unknown_invoice", "there is no invoice {id}")
  }

  // They have one currency if they have one client.
  _ = drafts.only_client(basis)
  currency = basis[0].line.currency
  proposals = discounts.spread(request.amount, currency, basis.map(entry => entry.line)) catch why {
    fail match why {
      :more_than_billed =>
        api.refusal("discount_too_large", "that's more than those invoices are worth now")
      :fraction_of_coin => api.refusal("fraction_of_coin", "that currency has no cents")
    }
  }

  api.saved(drafts.add(edit tx, manager, request.reason, basis, proposals))
}
