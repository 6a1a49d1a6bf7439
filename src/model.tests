// The server against a plain model of the books, which is written from the rules in whole cents and
// calls none of the server's code.
import keys
import server/scenarios { Reply, TestClient }
import ./firm {
  Firm, OldInvoice, earlier, fake_keys, hire, hours, invoice_body, printed_as, quoted, with_server,
}
import ./replies { created, outcome }

with scenarios, Keys, keys.KeyChecks = fake_keys()

// ## The model

// In the order that documents list them.
table Treatment  | percent: Int {
  vat_23         | 23
  vat_8          | 8
  vat_5          | 5
  vat_0          | 0
  exempt         | 0
  not_subject    | 0
  reverse_charge | 0
}

// Invoices and projects go by their ids. A line goes by its place, which is its id less 1.
data ModelLine {
  invoice: Int,
  project: Int,
  rate: Int,  // in ten-thousandths
  quarter_hours: Int,
  price: Int,
  discount: Int = 0,
  tax: Treatment = :vat_23,
  odd_coins: List<Int> = [0, 0, 0],
  odd_tax: Treatment = :vat_23,
}

// Projects 1 and 2 are for client 1, who pays in euros. Project 3 is for client 2, who pays in yen.
fn ModelLine.client(self) -> Int {
  if @project == 3 { 2 } else { 1 }
}

fn ModelLine.coin(self) -> Int {
  if @project == 3 { 100 } else { 1 }
}

fn rounded(numerator: Int, denominator: Int, coin: Int = 1) -> Int {
  (2 * numerator + denominator * coin) / (2 * denominator * coin) * coin
}

fn ModelLine.net(self) -> Int { rounded(@quarter_hours * @price, 4, @coin()) - @discount }

const columns: List<Text> = ["net", "vat", "gross", "net_pln", "vat_pln", "gross_pln"]

// The VAT, and the net and the VAT in złoty, as a new line would have them.
fn ModelLine.usual(self) -> List<Int> {
  net_pln = rounded(@net() * @rate, 10_000)
  [rounded(@net() * @tax.percent, 100, @coin()), net_pln, rounded(net_pln * @tax.percent, 100)]
}

fn ModelLine.with_odd_coins(self) -> List<Int> {
  List.filled_by(3, at => {
    odd = if at == 1 or @tax == @odd_tax { @odd_coins[at] } else { 0 }
    if @usual()[at] == 0 { 0 } else { max(0, @usual()[at] + odd) }
  })
}

fn ModelLine.amounts(self) -> List<Int> {
  [vat, net_pln, vat_pln] = @with_odd_coins() else panic("there are three")
  [@net(), vat, @net() + vat, net_pln, vat_pln, net_pln + vat_pln]
}

fn total(lines: [ModelLine]) -> List<Int> {
  List.filled_by(6, at => lines.sum(line => line.amounts()[at]))
}

fn plus(a: [Int], b: [Int]) -> List<Int> { List.filled_by(6, at => a[at] + b[at]) }
fn minus(a: [Int], b: [Int]) -> List<Int> { List.filled_by(6, at => a[at] - b[at]) }

const invoiced: List<ModelLine> = [
  ModelLine { invoice: 1, project: 1, rate: 43_215, quarter_hours: 42, price: 9555 },
  ModelLine { invoice: 1, project: 1, rate: 43_215, quarter_hours: 3, price: 5 },
  ModelLine { invoice: 2, project: 1, rate: 41_999, quarter_hours: 13, price: 3333 },
  ModelLine { invoice: 3, project: 2, rate: 42_507, quarter_hours: 13, price: 3333, tax: :exempt },
  ModelLine { invoice: 4, project: 3, rate: 265, quarter_hours: 7, price: 833_300, tax: :vat_8 },
  ModelLine { invoice: 4, project: 3, rate: 265, quarter_hours: 1, price: 20_200, tax: :vat_5 },

  // These two are imported.
  ModelLine {
    invoice: 5,
    project: 3,
    rate: 271,
    quarter_hours: 9,
    price: 50_000,
    odd_coins: [-1000, 10, -3],
  },
  ModelLine {
    invoice: 6,
    project: 1,
    rate: 43_001,
    quarter_hours: 8,
    price: 999,
    odd_coins: [4, -10, 1],
  },
]

const last_import = 7  // This line may have earlier corrections.

fn number(invoice: Int) -> Text {
  if invoice <= 4 { "FV/2027/{invoice}" } else { "FS {invoice}" }
}

fn issued_on(invoice: Int) -> Text {
  if invoice <= 4 { "2027-03-01" } else { "2027-02-27" }
}

// Each invoice has days of its own.
fn sold_on(invoice: Int) -> Text { "2027-02-2{invoice}" }
fn rate_date(invoice: Int) -> Text { "2027-02-1{invoice}" }

// `read` lists the lines that it was worked out from, and `age` is how many corrections there were.
data ModelDraft { id: Int, manager: Int, read: List<Int>, wanted: List<ModelLine>, age: Int }

data ModelCorrection {
  id: Int,
  client: Int,
  changed: List<Int>,
  difference: List<Int>,
  is_acknowledged: Bool = false,
}

data Books {
  firm: Firm,
  managers: List<(Int, TestClient)>,
  manager_of: List<Int> = [0, 1, 0],  // for each project
  lines: List<ModelLine> = invoiced,
  history: List<List<ModelLine>> = [invoiced],  // The lines, at first and after each correction.
  pending: List<ModelDraft> = [],
  corrections: List<ModelCorrection> = [],
  removed: List<Int> = [],                 // invoices
  billed: List<Int> = [0, 0, 0, 0, 0, 0],  // What the server's own documents add up to.
}

// ## What a document has to show

fn decimal(hundredths: Int) -> Text { "{hundredths / 100}.{(hundredths % 100).zero_pad(2)}" }

fn cents(reply: Reply, path: Str) -> Int {
  reply.json_at(path).replace(".", "").to_int() else panic("that's an amount")
}

fn cents_at(reply: Reply, path: Str) -> List<Int> {
  columns.map(name => cents(reply, "{path}.{name}"))
}

fn taxed_at(lines: [ModelLine], tax: Treatment) -> List<ModelLine> {
  lines.filter(line => line.tax == tax)
}

// Expects a row for each treatment that the lines have, and no other.
fn listed_taxes(reply: Reply, lines: [ModelLine]) -> List<Treatment> {
  used = Treatment.all.filter(tax => lines.any(line => line.tax == tax))
  listed = List.filled_by(reply.int_at("taxes.size"), row => reply.text_at("taxes.{row}.tax"))
  expect listed == used.map(tax => "{tax}")
  used
}

fn expect_invoice(reply: Reply, lines: [ModelLine]) {
  expect reply.int_at("lines.size") == lines.size
  for row, line in lines {
    expect cents_at(reply, "lines.{row}.amounts") == line.amounts()
  }

  for row, tax in listed_taxes(reply, lines) {
    expect cents_at(reply, "taxes.{row}.amounts") == total(taxed_at(lines, tax))
  }

  expect cents_at(reply, "total") == total(lines)
}

fn expect_totals(reply: Reply, path: Str, before: [ModelLine], after: [ModelLine]) {
  expect cents_at(reply, "{path}.before") == total(before)
  expect cents_at(reply, "{path}.after") == total(after)
  expect cents_at(reply, "{path}.difference") == minus(total(after), total(before))
}

// Expects a row for each invoice that these lines are on, and no other.
fn expect_invoices_of(reply: Reply, lines: [ModelLine]) {
  firsts = [1, 2, 3, 4, 5, 6].filter_map(id => lines.first_where(line => line.invoice == id))
  expect reply.int_at("invoices.size") == firsts.size
  for row, line in firsts {
    (id, path) = (line.invoice, "invoices.{row}")
    expect reply.int_at("{path}.id") == id
    expect cents(reply, "{path}.exchange_rate") == line.rate * 10_000
    expect ["number", "issued_on", "sold_on", "rate_date"].map(
      name => reply.text_at("{path}.{name}")
    ) == [number(id), issued_on(id), sold_on(id), rate_date(id)]
  }
}

// For a draft or a correction. Returns the lines that it changes.
fn Books.expect_comparison(self, reply: Reply, draft: ModelDraft) -> List<Int> {
  changed = draft.read.filter(at => draft.wanted[at] != @lines[at])
  (before, after) = (changed.map(at => @lines[at]), changed.map(at => draft.wanted[at]))
  expect reply.int_at("lines.size") == changed.size
  for row, at in changed {
    (was, now) = (before[row].amounts(), after[row].amounts())
    expect reply.int_at("lines.{row}.line_id") == at + 1
    expect cents_at(reply, "lines.{row}.before.amounts") == was
    expect cents_at(reply, "lines.{row}.after.amounts") == now
    expect plus(was, cents_at(reply, "lines.{row}.difference")) == now
  }

  for row, tax in listed_taxes(reply, before + after) {
    expect_totals(reply, "taxes.{row}", taxed_at(before, tax), taxed_at(after, tax))
  }

  expect_totals(reply, "total", before, after)
  expect_invoices_of(reply, before)
  changed
}

// ## Actions

type Place = Int where 0 <= it <= 7
type Small = Int where 0 <= it <= 45
type Coins = Int where 1 <= it <= 150_000
type Project = Int where 1 <= it <= 3
type InvoiceId = Int where 1 <= it <= 6
type Edit = set_hours(Small) | set_price(Small) | set_discount(Small) | set_tax(Treatment)
type Scope = one_project | two_projects | in_yen | two_clients | with_import | with_import_in_yen
type Request = change(Place, Edit) | change_two(Place, Place, Edit) | rebate(Scope, Coins)

type Action =
  | draft(Request)
  | draft_and_issue(Request)
  | draft_as_the_other_manager(Request)
  | issue_oldest
  | close_oldest(Bool)  // Whether it's rejected, and not withdrawn.
  | hand_over(Project)
  | switch_acknowledgement(Small)
  | remove(InvoiceId)

type Actions = List<Action> where it.size <= 20

// A change on paper. If it has printed amounts, they're up to this many coins from the usual ones.
type Slip = Int where -10 <= it <= 10
data EarlierChange { change: Edit, slips: [Slip; 3]? = none }
type EarlierChanges = List<EarlierChange> where it.size <= 6

fn Books.new(on_paper: [EarlierChange]) -> Books {
  firm = Firm()
  var books = Books { firm, managers: [(firm.manager_id, firm.manager), hire("ewa", "manager")] }
  _ = Firm { ..firm, manager_id: books.managers[1].0 }.add_project(client_id: 1)
  _ = firm.add_project(firm.add_client("JPY"))

  for id in 1..=6 {
    lines = invoiced.filter(line => line.invoice == id)
    rate = "{lines[0].rate / 10_000}.{(lines[0].rate % 10_000).zero_pad(4)}"
    sent =
      lines.map(line => hours(decimal(line.quarter_hours * 25), decimal(line.price), line.tax.name))
    reply = if id <= 4 {
      body = invoice_body(lines[0].project, rate, sent, sold_on(id), rate_date(id))
      firm.accountant.post("/invoices", body)
    } else {
      firm.bring_in(OldInvoice {
        project_id: lines[0].project,
        number: number(id),
        issued_on: issued_on(id),
        sold_on: sold_on(id),
        rate,
        rate_date: rate_date(id),
        lines: [lines[0].printed_on(sent[0])],
        gross: decimal(total(lines)[2]),
        corrections: if id == 6 { books.correct_on_paper(on_paper) } else { [] },
      })
    }

    expect_invoice(reply, lines)
    books.billed = plus(books.billed, cents_at(reply, "total"))
  }

  books
}

fn ModelLine.printed_on(self, object: Str) -> Text {
  printed_as(object, @with_odd_coins().map(decimal).join(" "))
}

// Makes those of the changes that a manager could have, and returns a correction for each.
fn Books.correct_on_paper(edit self, changes: [EarlierChange]) -> List<Text> {
  var corrections = List<Text>()
  for at, wanted in changes {
    was = @lines[last_import]
    var now = copy was
    field = now.apply(wanted.change, @history.map(lines => lines[last_import]))
    if now == was or now.net() < 0 { continue }

    if now.has_both() {
      slips = wanted.slips else [0, 0, 0]
      paper = ModelLine { ..now, odd_tax: now.tax, odd_coins: slips.map(slip => Int(slip)) }
      now.odd_tax = now.tax
      now.odd_coins = List.filled_by(3, kind => paper.with_odd_coins()[kind] - paper.usual()[kind])
    }

    var sent = "\{'position':1,{field}}"
    if wanted.slips is not none { sent = now.printed_on(sent) }
    corrections.push(earlier("KFS {at}", "2027-02-28", sent))
    @billed = plus(@billed, minus(now.amounts(), was.amounts()))
    @lines[last_import] = now
    @history.push(@lines)
  }

  corrections
}

fn ModelLine.has_both(self) -> Bool { @quarter_hours * @price > 0 }

// `states` are all that the line has been in. Returns the field that asks the server for the same.
fn ModelLine.apply(edit self, change: Edit, states: [ModelLine]) -> Text {
  field = match change {
    :set_discount(steps) => {
      @discount = steps * 7 * @coin()
      return "'discount':{decimal(@discount)}"
    }
    :set_hours(quarters) => {
      @quarter_hours = quarters
      "'quantity':{decimal(quarters * 25)}"
    }
    :set_price(steps) => {
      @price = steps * 333
      "'unit_price':{decimal(@price)}"
    }
    :set_tax(tax) => {
      @tax = tax
      "'tax':'{tax}'"
    }
  }

  last_with_both = states.last_where(state => state.has_both())
  @discount = if @has_both() { last_with_both?.discount else 0 } else { 0 }
  field
}

fn Scope.invoices(self) -> List<Int> {
  match self {
    :one_project => [1, 2]
    :two_projects => [3, 1, 2]
    :in_yen => [4]
    :two_clients => [2, 4]
    :with_import => [6, 1]
    :with_import_in_yen => [4, 5]
  }
}

fn Request.places(self) -> List<Int> {
  match self {
    :change(at, _) => [at]
    :change_two(one, other, _) => if one == other {
      [one]
    } else {
      [min(one, other), max(one, other)]
    }
    :rebate(scope, _) =>
      [0, 1, 2, 3, 4, 5, 6, 7].filter(at => scope.invoices().has(invoiced[at].invoice))
  }
}

// It's sent by the manager of its first line, or else by the other. Returns whether it was
// accepted.
fn Books.request(edit self, request: Request, by_the_other: Bool = false) -> Bool {
  read = request.places()
  own = @manager_of[@lines[read[0]].project - 1]
  manager = if by_the_other { 1 - own } else { own }
  sender = Firm { ..@firm, manager: @managers[manager].1 }
  is_forbidden = read.any(at => @manager_of[@lines[at].project - 1] != manager)
  is_mixed = read.any(at => @lines[at].client() != @lines[read[0]].client())

  var wanted = copy @lines
  (reply, expected) = match request {
    :change(_, change) | :change_two(_, _, change) => {
      var fields = List<Text>()
      for at in read {
        field = wanted[at].apply(change, @history.map(lines => lines[at]))
        fields.push("\{'line_id':{at + 1},{field}}")
      }

      // Of two lines that can't be changed, the reply is about the first.
      unusable = read.first_where(at => @is_removed(at) or wanted[at] == @lines[at])
      is_unknown = unusable is some(at) and @is_removed(at)
      is_idle = read.any(at => wanted[at] == @lines[at])
      is_negative = read.any(at => wanted[at].net() < 0)
      (
        sender.request(fields.join(",")),
        if is_unknown {
          "422 unknown_line"
        } else {
          change_outcome(is_idle, is_forbidden, is_mixed, is_negative)
        },
      )
    }
    :rebate(scope, coins) => {
      fits = not is_mixed and spread(edit wanted, read, coins)
      amount = decimal(coins * @lines[read[0]].coin())
      (
        sender.request_discount(amount, scope.invoices()),
        rebate_outcome(read.any(at => @is_removed(at)), is_mixed, fits, is_forbidden),
      )
    }
  }

  expect outcome(reply) == expected
  if expected != "201" { return false }

  draft = ModelDraft { id: created(reply), manager, read, wanted, age: @corrections.size }
  _ = @expect_comparison(reply, draft)
  @pending.push(draft)
  true
}

table change_outcome(is_idle: Bool, is_forbidden: Bool, is_mixed: Bool, is_negative: Bool) -> Str {
  true | _    | _    | _    => "422 no_change"
  _    | true | _    | _    => "403"
  _    | _    | true | _    => "422 several_clients"
  _    | _    | _    | true => "422 discount_too_large"
  _    | _    | _    | _    => "201"
}

table rebate_outcome(is_unknown: Bool, is_mixed: Bool, fits: Bool, is_forbidden: Bool) -> Str {
  true | _    | _     | _    => "422 unknown_invoice"
  _    | true | _     | _    => "422 several_clients"
  _    | _    | false | _    => "422 discount_too_large"
  _    | _    | _     | true => "403"
  _    | _    | _     | _    => "201"
}

// Returns false if those lines aren't worth that much.
fn spread(edit lines: List<ModelLine>, places: [Int], coins: Int) -> Bool {
  worths = lines.map(line => line.net() / line.coin())
  whole = places.sum(at => worths[at])
  if coins > whole { return false }

  left = coins - places.sum(at => coins * worths[at] / whole)
  for rank, at in places.sorted_by(at => -(coins * worths[at] % whole)) {
    share = coins * worths[at] / whole + if rank < left { 1 } else { 0 }
    lines[at].discount += share * lines[at].coin()
  }

  true
}

fn Books.is_stale(self, draft: ModelDraft) -> Bool {
  draft.read.any(at => @is_removed(at))
    or @corrections[draft.age..].any(later => later.changed.any(at => draft.read.has(at)))
}

fn Books.issue(edit self, which: Int) {
  draft = @pending.remove(which)
  expect @firm.manager.get("/drafts/{draft.id}").json_at("is_stale") == "{@is_stale(draft)}"
  reply = @firm.issue(draft.id)
  if @is_stale(draft) {
    expect outcome(reply) == "409 stale"
    return
  }

  client = @lines[draft.read[0]].client()
  expect reply.text_at("number") == "KOR/2027/{@corrections.size + 1}"
  expect reply.text_at("currency") == if client == 1 { "EUR" } else { "JPY" }
  expect reply.int_at("requested_by") == @managers[draft.manager].0
  changed = @expect_comparison(reply, draft)
  for at in changed { @lines[at] = draft.wanted[at] }
  @history.push(@lines)

  difference = cents_at(reply, "total.difference")
  @corrections.push(ModelCorrection { id: created(reply), client, changed, difference })
  @billed = plus(@billed, difference)
}

fn Books.close_oldest(edit self, is_rejected: Bool) {
  draft = @pending.remove(0)
  reply = if is_rejected {
    @firm.accountant.post("/drafts/{draft.id}/reject", `{"reason":"No"}`)
  } else {
    @managers[draft.manager].1.post("/drafts/{draft.id}/withdraw", "")
  }

  expect reply.status() == 204
  expect outcome(@firm.issue(draft.id)) == "409 draft_closed"
}

fn Books.hand_over(edit self, project: Project) {
  @manager_of[project - 1] = 1 - @manager_of[project - 1]
  body = quoted("\{'manager_id':{@managers[@manager_of[project - 1]].0}}")
  expect @firm.accountant.put("/projects/{project}/manager", body).status() == 204
}

fn Books.switch_acknowledgement(edit self, which: Int) {
  edit correction = @corrections[which]
  path = "/corrections/{correction.id}/acknowledgement"
  reply = if correction.is_acknowledged {
    @firm.accountant.delete(path)
  } else {
    @firm.accountant.put(path, `{"acknowledged_on":"2027-03-01"}`)
  }

  expect reply.status() == 204
  correction.is_acknowledged = not correction.is_acknowledged
}

fn Books.is_removed(self, place: Int) -> Bool { @removed.has(invoiced[place].invoice) }

fn Books.remove(edit self, id: InvoiceId) {
  reply = @firm.remove(id)
  if id <= 4 {
    expect outcome(reply) == "422 not_imported"
  } else if @removed.has(id) {
    expect reply.status() == 404
  } else if @corrections.any(one => one.changed.any(at => invoiced[at].invoice == id)) {
    expect outcome(reply) == "409 corrected_since"
  } else {
    expect reply.status() == 204
    @removed.push(id)
    @billed = minus(@billed, total(@lines.filter(line => line.invoice == id)))
  }
}

fn Books.perform(edit self, action: Action) {
  match action {
    :draft(request) => _ = @request(request)
    :draft_and_issue(request) => if @request(request) { @issue(@pending.size - 1) }
    :draft_as_the_other_manager(request) => _ = @request(request, by_the_other: true)
    :issue_oldest => if not @pending.is_empty() { @issue(0) }
    :close_oldest(is_rejected) => if not @pending.is_empty() { @close_oldest(is_rejected) }
    :hand_over(project) => @hand_over(project)
    :remove(id) => @remove(id)
    :switch_acknowledgement(which) => if not @corrections.is_empty() {
      @switch_acknowledgement(which % @corrections.size)
    }
  }
}

// ## What the books have to show

fn Books.expect_billing(self) {
  report = @firm.manager.get("/reports/billing")
  expect report.int_at("items.size") == 3
  for row in 0..3 {
    was = total(invoiced.filter(line => line.project == row + 1 and not @removed.has(line.invoice)))
    now = total(@lines.filter(line => line.project == row + 1 and not @removed.has(line.invoice)))
    for (suffix, at) in [("", 0), ("_pln", 3)] {
      shown =
        ["invoiced", "corrected", "net"].map(name => cents(report, "items.{row}.{name}{suffix}"))
      expect shown == [was[at], now[at] - was[at], now[at]]
    }
  }
}

fn Books.expect_unacknowledged(self) {
  for (query, clients) in [("", [1, 2]), ("?client_id=1", [1, 1]), ("?client_id=2", [2, 2])] {
    report = @firm.manager.get("/reports/unacknowledged{query}")
    waiting = @corrections.filter(one => not one.is_acknowledged and clients.has(one.client))
    expect report.int_at("items.size") == waiting.size
    for row, correction in waiting {
      expect report.int_at("items.{row}.id") == correction.id
      expect cents_at(report, "items.{row}.difference") == correction.difference
    }
  }
}

fn Books.expect_all(self) {
  @expect_billing()
  @expect_unacknowledged()
  for id in 1..=6 {
    if @removed.has(id) {
      expect @firm.manager.get("/invoices/{id}").status() == 404
      continue
    }

    expect_invoice(@firm.manager.get("/invoices/{id}"), invoiced.filter(line => line.invoice == id))
    expect_invoice(
      @firm.manager.get("/invoices/{id}/current"),
      @lines.filter(line => line.invoice == id),
    )
  }
}

fn play(actions: [Action], on_paper: [EarlierChange] = []) {
  with_server(() => {
    var books = Books(on_paper)
    for action in actions { books.perform(action) }
    books.expect_all()

    for at in 0..invoiced.size { books.perform(:draft_and_issue(:change(at, :set_hours(0)))) }
    expect books.billed == [0, 0, 0, 0, 0, 0]
    books.expect_all()
  })
}

test "the server agrees with the model, and cancelling every line leaves nothing" (
  actions: Actions,
  on_paper: EarlierChanges,
) {
  set_time_limit(5m)
  play(actions, on_paper)
}

// Generated runs are short, and may miss these.
test "the server agrees with the model on drafts that meet handovers, rebates and each other" {
  play([
    :draft(:rebate(:two_projects, 5000)),  // Refused, until one manager has both projects.
    :hand_over(2),
    :draft(:rebate(:two_projects, 5001)),
    :draft(:change(3, :set_tax(:reverse_charge))),
    :hand_over(2),
    :issue_oldest,
    :issue_oldest,  // That one is stale.
    :draft_and_issue(:rebate(:in_yen, 777)),
    :draft_and_issue(:change(5, :set_price(1))),  // It's then worth less than its share.
    :draft_and_issue(:change_two(5, 4, :set_tax(:not_subject))),
    :draft_and_issue(:change_two(0, 2, :set_discount(3))),
    :draft_and_issue(:change(0, :set_tax(:vat_0))),
    :draft_and_issue(:change_two(0, 1, :set_price(0))),
    :draft_and_issue(:rebate(:one_project, 99)),  // The cancelled lines get no share.
    :draft_and_issue(:change_two(0, 1, :set_price(9))),
    :draft(:change_two(0, 4, :set_hours(2))),
    :draft(:rebate(:two_clients, 1)),
    :draft_as_the_other_manager(:change(3, :set_hours(1))),
    :draft(:change(2, :set_hours(1))),
    :draft(:change(3, :set_hours(1))),
    :close_oldest(true),
    :close_oldest(false),
    :switch_acknowledgement(0),
    :switch_acknowledgement(1),
    :switch_acknowledgement(0),
  ])
}

test "the server agrees with the model on imported lines that shrink below their odd coins" {
  on_paper: List<EarlierChange> = [
    EarlierChange { change: :set_discount(2) },
    EarlierChange { change: :set_tax(:vat_5), slips: [-10, -10, 10] },
    EarlierChange { change: :set_hours(0), slips: [0, 0, 0] },
    EarlierChange { change: :set_tax(:vat_8) },
  ]

  actions: List<Action> = [
    :draft_and_issue(:change(7, :set_hours(1))),
    :draft_and_issue(:change(7, :set_tax(:vat_5))),
    :draft_and_issue(:rebate(:with_import, 999)),
    :draft_and_issue(:change(7, :set_price(1))),
    :draft_and_issue(:change(7, :set_discount(11))),
    :draft_and_issue(:change(6, :set_price(2))),
    :draft_and_issue(:rebate(:with_import_in_yen, 14_000)),
    :draft_and_issue(:change(6, :set_tax(:exempt))),
  ]

  play(actions, on_paper)
}

test "the server agrees with the model on removals that meet drafts and corrections" {
  actions: List<Action> = [
    :draft(:rebate(:with_import, 999)),
    :draft(:change(0, :set_hours(1))),
    :draft(:change(7, :set_hours(1))),
    :remove(6),
    :remove(6),
    :issue_oldest,  // That one is stale.
    :issue_oldest,
    :close_oldest(true),
    :draft(:rebate(:with_import, 1)),
    :draft(:change_two(0, 7, :set_hours(2))),
    :draft_and_issue(:rebate(:with_import_in_yen, 1000)),
    :remove(5),
    :remove(4),
  ]

  play(actions, [EarlierChange { change: :set_discount(2), slips: [1, -2, 3] }])
}
