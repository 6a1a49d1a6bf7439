// The server against a plain model of the books, which is written from the rules in whole cents and
// calls none of the server's code.
import keys
import server/scenarios { Reply }
import ./firm { Firm, created, fake_keys, hours, refusal, with_server }

with scenarios, Keys, keys.KeyChecks = fake_keys()

data ModelLine {
  rate: Int,  // in ten-thousandths
  quarter_hours: Int,
  price: Int,
  discount: Int = 0,
  percent: Int = 23,
}

fn ModelLine.net(self) -> Int { (@quarter_hours * @price + 2) / 4 - @discount }

fn ModelLine.amounts(self) -> List<Int> {
  net_pln = (@net() * @rate + 5000) / 10_000
  [@net(), (@net() * @percent + 50) / 100, net_pln, (net_pln * @percent + 50) / 100]
}

// `read` lists the lines that it was worked out from, and `age` is how many corrections there were.
data ModelDraft { id: Int, read: List<Int>, wanted: List<ModelLine>, age: Int }

data Books {
  firm: Firm,
  lines: List<ModelLine>,
  pending: List<ModelDraft> = [],
  corrected: List<List<Int>> = [],  // The lines that each correction changed.
  billed: List<Int>,                // What the server's own documents add up to.
}

type Place = Int where 0 <= it <= 2
type Small = Int where 0 <= it <= 45
type Cents = Int where 1 <= it <= 150_000

type Request = set_hours(Place, Small) | set_price(Place, Small) | switch_tax(Place) | rebate(Cents)
type Action = draft(Request) | draft_and_issue(Request) | issue_oldest
type Actions = List<Action> where it.size <= 12

fn decimal(hundredths: Int) -> Text { "{hundredths / 100}.{(hundredths % 100).zero_pad(2)}" }

fn cents_at(reply: Reply, path: Str) -> List<Int> {
  ["net", "vat", "net_pln", "vat_pln"].map(name => {
    reply.json_at("{path}.{name}").replace(".", "").to_int() else panic("that's an amount")
  })
}

fn plus(a: [Int], b: [Int]) -> List<Int> { List.filled_by(4, at => a[at] + b[at]) }

fn Books.new() -> Books {
  firm = Firm()
  first = firm.invoice("4.3215", [hours("10.5", "95.55"), hours("0.75", "0.05")])
  second = firm.invoice("4.1999", [hours("3.25", "33.33")])
  lines: List<ModelLine> = [
    ModelLine { rate: 43_215, quarter_hours: 42, price: 9555 },
    ModelLine { rate: 43_215, quarter_hours: 3, price: 5 },
    ModelLine { rate: 41_999, quarter_hours: 13, price: 3333 },
  ]
  Books { firm, lines, billed: plus(cents_at(first, "total"), cents_at(second, "total")) }
}

// Returns whether the request was accepted.
fn Books.request(edit self, request: Request) -> Bool {
  var wanted = copy @lines
  (at, field) = match request {
    :rebate(cents) => return @request_rebate(cents)
    :set_hours(at, quarters) => {
      wanted[at].quarter_hours = quarters
      (at, "'quantity':{decimal(quarters * 25)}")
    }
    :set_price(at, steps) => {
      wanted[at].price = steps * 333
      (at, "'unit_price':{decimal(steps * 333)}")
    }
    :switch_tax(at) => {
      wanted[at].percent = 23 - wanted[at].percent
      (at, "'tax':'vat_{wanted[at].percent}'")
    }
  }

  if wanted[at].quarter_hours * wanted[at].price == 0 { wanted[at].discount = 0 }
  reply = @firm.request("\{'line_id':{at + 1},{field}}")
  if wanted == @lines or wanted[at].net() < 0 {
    expect refusal(reply)
      == if wanted == @lines { "422 no_change" } else { "422 discount_too_large" }
    return false
  }

  @pending.push(ModelDraft { id: created(reply), read: [at], wanted, age: @corrected.size })
  true
}

fn Books.request_rebate(edit self, cents: Int) -> Bool {
  reply = @firm.request_discount(decimal(cents), [1, 2])
  whole = @lines.sum(line => line.net())
  if cents > whole {
    expect refusal(reply) == "422 discount_too_large"
    return false
  }

  var wanted = copy @lines
  left = cents - @lines.sum(line => cents * line.net() / whole)
  for rank, at in [0, 1, 2].sorted_by(at => -(cents * @lines[at].net() % whole)) {
    wanted[at].discount += cents * @lines[at].net() / whole + if rank < left { 1 } else { 0 }
  }

  @pending.push(ModelDraft { id: created(reply), read: [0, 1, 2], wanted, age: @corrected.size })
  true
}

fn Books.issue(edit self, which: Int) {
  draft = @pending.remove(which)
  reply = @firm.issue(draft.id)
  if @corrected[draft.age..].any(changed => changed.any(at => draft.read.has(at))) {
    expect refusal(reply) == "409 stale"
    return
  }

  changed = draft.read.filter(at => draft.wanted[at] != @lines[at])
  expect reply.text_at("number") == "KOR/2027/{@corrected.size + 1}"
  expect reply.int_at("lines.size") == changed.size
  for row, at in changed {
    before = cents_at(reply, "lines.{row}.before.amounts")
    after = cents_at(reply, "lines.{row}.after.amounts")
    expect before == @lines[at].amounts() and after == draft.wanted[at].amounts()
    expect plus(before, cents_at(reply, "lines.{row}.difference")) == after
    @lines[at] = draft.wanted[at]
  }

  @corrected.push(changed)
  @billed = plus(@billed, cents_at(reply, "total.difference"))
}

fn Books.correct(edit self, request: Request) {
  if @request(request) { @issue(@pending.size - 1) }
}

fn Books.expect_report(self) {
  report = @firm.manager.get("/reports/billing")
  expect report.json_at("items.0.net") == decimal(@lines.sum(line => line.amounts()[0]))
  expect report.json_at("items.0.net_pln") == decimal(@lines.sum(line => line.amounts()[2]))
}

test "the server agrees with the model, and cancelling every line leaves nothing" (
  actions: Actions,
) {
  set_time_limit(5m)
  with_server(() => {
    var books = Books()
    for action in actions {
      match action {
        :draft(request) => _ = books.request(request)
        :draft_and_issue(request) => books.correct(request)
        :issue_oldest => if not books.pending.is_empty() { books.issue(0) }
      }
    }

    books.expect_report()
    for at in 0..3 { books.correct(:set_hours(at, 0)) }
    expect books.billed == [0, 0, 0, 0]
    books.expect_report()
  })
}
