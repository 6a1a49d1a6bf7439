// What a manager can request. Each request makes a draft.
import json { Json }
import server/db { Tx }
import server/http { Created }
import server/verbs { Verbs }
import ./access { Manager }
import ./api { Sentence }
import ./chain { Change, Proposal }
import ./drafts { Draft }
import ./lines { Entry }
import ./money { Amount }
import ./pricing { Quantity, Tax }

pub fn add_routes(edit router: http.Router<Text>) {
  router.change_then("POST /drafts", request_changes, show_requested)
}

fn show_requested(_: Manager, edit tx: Tx, id: Int) -> Created<Draft>? {
  Created(try drafts.find(edit tx, id))
}

// ## Changes to lines

data LineChange is Json {
  line_id: Int,
  version: Int?,  // The one that the manager was looking at.
  quantity: Quantity?,
  unit_price: Amount?,
  discount: Amount?,
  tax: Tax?,
}

type LineChanges = List<LineChange> where 1 <= it.size <= 5000, "must have 1 to 5,000 changes"

data ChangeRequest is Json { reason: Sentence, changes: LineChanges }

fn request_changes(manager: Manager, edit tx: Tx, request: ChangeRequest) -> api.Saved {
  changes = request.changes.sorted_by(change => change.line_id)
  for at in 1..changes.size {
    if changes[at].line_id == changes[at - 1].line_id {
      fail api.refusal("repeated_line", "line {changes[at].line_id} is named twice")
    }
  }

  basis = lines.latest(edit tx, changes.map(change => change.line_id))
  var proposals = List<Proposal>()
  for at, change in changes {
    // Both lists are in order, so they first differ at a line that wasn't found.
    if basis.get(at)?.line.line_id != change.line_id {
      fail api.refusal("unknown_line", "there is no line {change.line_id}")
    }

    proposals.push(propose(basis[at], change))
  }

  api.saved(drafts.add(edit tx, manager, request.reason, basis, proposals))
}

fn propose(latest: Entry, change: LineChange) -> Proposal {
  LineChange { line_id, version, quantity, unit_price, discount, tax } = change
  if version is some(seen) and seen != latest.line.state.version { fail drafts.stale(line_id) }

  proposal = latest.line.propose(Change { quantity, unit_price, discount, tax })
  if proposal.terms == latest.line.state.terms {
    fail api.refusal("no_change", "line {line_id} has those terms already")
  }

  proposal
}
