# Corrective invoice chains

This is an invoicing service for a Polish firm that bills its clients in their own currencies, and often has to correct an invoice afterward. It has an HTTP API, and keeps its data in Postgres.

A project manager requests a change to some invoiced lines, or one discount over many invoices. That makes a draft, which an accountant issues as a correction with the next number in its series. The correction shows before, after and the difference, both in the client's currency and in złoty, at each line's original exchange rate. Reports give each project's net billing, and the corrections that clients haven't acknowledged. Invoices from before the service can be imported as they were printed, and then corrected in the same way.

[NOTES.md](NOTES.md) has the rules that must always hold, and the finer ones that this page leaves out.

## Running it
This builds the service, and starts it on an empty development database:

    stet build
    export ADMIN_TOKEN=$(openssl rand -hex 16)
    DATA=$(mktemp -d) kit/bin/with-database tmp/main &
    until curl -so /dev/null 127.0.0.1:8080/healthz; do sleep 1; done

For real books, set DATABASE_URL to a database on Postgres 14 or later, and run `tmp/main` by itself. It makes its own tables, and several copies can share them. HOST and PORT default to 127.0.0.1 and 8080.

## Correcting an invoice
In the same shell, add an accountant, a manager, a client and a project:

    post() { curl -s "127.0.0.1:8080$2" -H "Authorization: Bearer $1" --json "$3"; echo; }

    post $ADMIN_TOKEN /accounts '{"name": "Ola", "role": "accountant"}'
    post $ADMIN_TOKEN /accounts '{"name": "Piotr", "role": "manager"}'
    ola=$(post $ADMIN_TOKEN /accounts/2/token '' | cut -d'"' -f4)
    piotr=$(post $ADMIN_TOKEN /accounts/3/token '' | cut -d'"' -f4)
    post $ola /clients '{"name": "Acme GmbH", "address": "Berlin", "currency": "EUR"}'
    post $ola /projects '{"name": "Portal", "client_id": 1, "manager_id": 3}'

Ola invoices 10 hours. Piotr then requests two corrections, one to 8 hours and one for a rebate:

    post $ola /invoices '{"project_id": 1, "sold_on": "2026-12-31",
      "exchange_rate": 4.25, "rate_date": "2026-12-30",
      "lines": [{"description": "Backend", "quantity": 10, "unit_price": 100, "tax": "vat_23"}]}'
    post $piotr /drafts '{"reason": "Two hours billed twice", "changes": [{"line_id": 1, "quantity": 8}]}'
    post $piotr /drafts/discount '{"reason": "Rebate", "amount": 50, "invoice_ids": [1]}'

Ola issues the first. The reply has figures for each line and each tax treatment, and this picks out its total:

    post $ola /drafts/1/issue '' | sed 's/.*"total"://' | grep -o '"[a-z]*":{[^}]*}'

```text
"before":{"net":1000.00,"vat":230.00,"gross":1230.00,"net_pln":4250.00,"vat_pln":977.50,"gross_pln":5227.50}
"after":{"net":800.00,"vat":184.00,"gross":984.00,"net_pln":3400.00,"vat_pln":782.00,"gross_pln":4182.00}
"difference":{"net":-200.00,"vat":-46.00,"gross":-246.00,"net_pln":-850.00,"vat_pln":-195.50,"gross_pln":-1045.50}
```

The rebate was worked out from 10 hours, so it's now stale, and is refused:

    post $ola /drafts/2/issue ''

```text
{"error":"line 1 has been corrected since, so request this again","code":"stale"}
```

## What to watch out for
- **Removing a series' last import lets a new invoice take that number.** If you remove the paper FV/2027/1 to type it again, an invoice that's issued in between becomes FV/2027/1, and the paper can't come back.
- **Revoking an admin doesn't end the tokens that they handed out.** Replace each of those too.
- **A change's `discount` replaces the line's share of a rebate, and doesn't add to it.** A line of 1,000.00 that had 100.00 off goes up to 950.00 with `"discount": 50`.
- **VAT is rounded for each line, so a total can be off its percentage.** A discount of 500.00 over 5,000 lines of 1,000.00 takes off 100.00 of VAT, where 23% is 115.00.

## Routes
Every call but `GET /healthz` takes a bearer token. Anyone who has one may use each GET. A `?` marks an optional field.

| Route | Role | Body or query |
|-|-|-|
| `POST /accounts` | admin | `name`, `role` (`manager`, `accountant` or `admin`) |
| `POST`, `DELETE /accounts/:id/token` | admin | Replaces or revokes the account's token, unless that's ADMIN_TOKEN |
| `POST /clients` | accountant | `name`, `address`, `tax_id?`, `currency` |
| `PUT /clients/:id/details` | accountant | `name`, `address`, `tax_id?` |
| `POST /projects` | accountant | `name`, `client_id`, `manager_id` |
| `PUT /projects/:id/manager` | accountant | `manager_id` |
| `POST /series` | accountant | `code`, `kind` (`invoice` or `correction`). FV and KOR exist already, and are the defaults |
| `GET /accounts`, `/clients`, `/projects`, `/series` | | |
| `POST /invoices` | accountant | `project_id`, `series?`, `sold_on`, `exchange_rate`, `rate_date`, `confirm_rate?`, `lines`. A line has `description`, `unit?`, `quantity`, `unit_price`, `discount?`, `tax` |
| `POST /invoices/import` | accountant | `project_id`, `sold_on`, `exchange_rate`, `rate_date` and `lines` as above, and the paper's `number`, `issued_on`, total `gross`, `buyer?` and `corrections?`. See below |
| `DELETE /invoices/:id` | accountant | Removes an import. See below |
| `GET /invoices` | | `project_id?` |
| `GET /invoices/:id`, `/invoices/:id/current` | | As it was issued, and after its corrections |
| `GET /lines/:id/history` | | |
| `POST /drafts` | manager | `reason`, `changes`. A change has `line_id`, and the new `quantity?`, `unit_price?`, `discount?` or `tax?`. With `version?`, it's refused unless the line is still at that version |
| `POST /drafts/discount` | manager | `reason`, `amount` (net), `invoice_ids` |
| `GET /drafts`, `/drafts/:id` | | `status?` (`pending`, `issued`, `rejected` or `withdrawn`). Each says whether it `is_stale` |
| `POST /drafts/:id/issue` | accountant | In the query, `series?`. The body is empty or `{}` |
| `POST /drafts/:id/reject` | accountant | `reason` |
| `POST /drafts/:id/withdraw` | its manager | |
| `GET /corrections`, `/corrections/:id` | | `invoice_id?`, `draft_id?` |
| `PUT`, `DELETE /corrections/:id/acknowledgement` | accountant | `acknowledged_on` |
| `GET /reports/billing` | | `from?`, `to?`, `client_id?` |
| `GET /reports/unacknowledged` | | `client_id?` |

- `tax` is `vat_23`, `vat_8`, `vat_5`, `vat_0`, `exempt`, `not_subject` or `reverse_charge`. src/money.stet lists the currencies.
- Amounts are exact JSON numbers with 2 places, and a total may have more digits than a float holds. A quantity may have 3 places, and a rate, which is złoty for one unit, 8.
- An invoice gets 422 `wrong_sale_date` or `wrong_rate_date` for a date outside the limits in NOTES.md. It gets `unusual_rate` for a rate that's over double or under half of the last invoice's in that currency, unless it has `"confirm_rate": true`. Smaller slips get through, such as 4.2315 for 4.3215, and so does any slip on a currency's first invoice.
- A draft or a correction that's shown with its lines has `invoices`: for each invoice with a changed line, in order of id, its `id`, `number`, `issued_on`, `sold_on`, `exchange_rate` and `rate_date`.
- A list or a report has up to `limit` (100) `items`. Pass its `next` as `after` for more.
- An error has a message in `error`, and may have a `code` or a `field`. It's 400 for a malformed request, such as one with a query field that its route doesn't take, 422 for one that can't be done, and 409 for `stale`, `draft_closed`, `number_exists`, `series_in_use` or `corrected_since`.
- A body may have 8,000,000 bytes for a new invoice or an import, and 2,000,000 on any other route. Past that it's 413.
- Send an `idempotency-key` header with a write, and a retry within a day won't repeat it.

### Importing
An import is an invoice as it was printed, with any corrections that it has had on paper:

    post $ola /invoices/import '{"project_id": 1, "number": "FS 17/2026", "issued_on": "2026-04-02",
      "sold_on": "2026-03-31", "exchange_rate": 4.3215, "rate_date": "2026-03-30", "gross": 1230,
      "lines": [{"description": "Backend", "quantity": 10, "unit_price": 100, "tax": "vat_23",
        "printed": {"vat": 230, "net_pln": 4321.48, "vat_pln": 993.96}}],
      "corrections": [{"number": "KFS 2/2026", "issued_on": "2026-06-15",
        "changes": [{"position": 1, "discount": 100,
          "printed": {"vat": 207, "net_pln": 3889.36, "vat_pln": 894.55}}]}]}'

- Every invoice says whether it was `imported`. An import can't be edited, and its `issued_by` is whoever imported it.
- `buyer` has `name`, `address` and `tax_id?`, and defaults to the client's details.
- `corrections` are oldest first. A change is like a manager's, with `position`, from 1, in place of `line_id`.
- A line or a change has the *usual amounts*, which are those that the service would work out, unless it has `printed`. Another program may have rounded differently, so those may be up to 10 coins from the usual ones, or it's 422 `wrong_amounts`. A coin is a currency's smallest, such as a cent, a grosz or a yen.
- What was printed less the usual amounts is the line's *odd coins*. Later corrections carry them along, until the line is cancelled.
- It's 422 `wrong_total` if the lines, before any correction, don't come to `gross`, and `wrong_date` if an `issued_on` is in the future or out of order.
- It's 422 `wrong_sale_date` if the sale is over 366 days after the invoice's `issued_on`, and `wrong_rate_date` if the rate is dated after that `issued_on`. Either may be any earlier day from 2000 on, and no rate is `unusual_rate`. So smaller slips get through, such as a sale in the wrong month, a year that's too early or a wrong rate.
- A number has 1 to 50 characters, and it's 400 if one begins or ends with white space. Numbers are otherwise compared exactly, so a different case, or different spaces inside, makes a different number. It's 409 `number_exists` if another document has it, though an earlier correction may come with each invoice that it covered.
- A series can't share a year with imported numbers, and whichever comes second gets 409 `series_in_use`. So import this year's FV and KOR numbers before issuing in those series, and then issue in others.

### Removing a mistyped import
`DELETE /invoices/:id` removes an import with its lines and earlier corrections, and frees their numbers. Then import the paper again, under a new `idempotency-key` if you use those.

- It's 422 `not_imported` for an invoice that the service issued, and 409 `corrected_since` once the service has issued a correction that changes one of the import's lines.
- Drafts that were worked out from it are still shown as they were requested, and a pending one becomes stale.
- Its rows stay in the database for those drafts, and the table `removal` lists its documents. Any other program that reads the books has to leave those out. A build from before removals wouldn't, so it refuses to start on an upgraded database. Stop any that's still running before you remove an import.

## How the rules are checked
`stet prove` checks the proofs, and `stet test --scripts` runs the tests. Some of the scripts need `psql`.

### What is proved
The calculations are proved for all inputs, taking each tax's percentage and each currency's coin as given. The proofs don't say that a route calls the right calculation with the right values, loads and saves the right rows, or writes its reply correctly.

**Pricing.** A line's terms are its quantity, price, discount and tax. Its usual net and VAT, in both currencies, follow from those and the rate. Each is rounded to the nearest coin and isn't negative, and all are 0 if the net is. Terms are refused only for a value over the limit, or a discount that's over the value or isn't in whole coins. A new invoice's lines have the terms that were sent, and are priced at the rate that was sent.

**Typos.** The sale date and rate date of a new invoice or an import pass exactly when they're within their limits. A rate is unusual exactly when it's over double or under half of the last one. That catches any slipped decimal point, unless the rate that was meant is unusual itself.

**Changes.** A change gives its line the terms that it names, and keeps the rest, with one exception. Unless the change names a discount, the line drops its discount when it's cancelled by a quantity or a price of 0, and gets it back once it has both.

**Corrections.** A draft is refused as stale if any of its lines has moved on from the version that it was worked out from. Otherwise its correction can be worked out, unless its terms are refused. That starts each line from its current state, gives it the next version, and prices it at its own rate, with its odd coins. Before plus the difference is after.

**Cancelling.** Cancelling a line, without naming a discount, can always be worked out, and takes back exactly what stands billed in both currencies. Correcting it back to its earlier quantity, price and tax, with the discount that it dropped, makes it bill exactly what it did.

**Discounts.** A discount is shared in proportion to its lines' nets, to within a coin. The shares add up to it, and none is more than its line's net, or raises its net in złoty. If the nets follow from the lines' terms, any discount in whole coins up to their total can be spread, and lowers that total by exactly as much.

**Imports.** Printed amounts are accepted exactly when they're within their limits. An imported invoice's lines start with the terms that were sent, and with the printed amounts or else the usual ones. Odd coins never change the net, make an amount negative or leave anything on a cancelled line. At the terms that they were printed with, the line bills exactly what was printed.

**Documents.** An invoice, a draft or a correction shows its lines' descriptions, terms and amounts. The last two show just the lines that change, each with its own invoice's number and rate. In every column, the total and each total by tax are the sums of those lines, and the totals by tax add up to the total.

One thing is proved of the routes themselves. A route that saves a document, a removal or a draft's lines has first asked for its turn to write, in the same transaction.

### What Postgres checks
Postgres checks these rules on every write, whichever route or program sends it. Each is tested with writes that break it.

**Numbers.** A series has no gaps or repeats, and its dates never fall within a year. A number is saved only with a whole invoice or correction of its series' kind. Apart from removed ones, no two documents share a number, and no series shares a year with imported numbers. An earlier correction that came with several invoices has one client and one date.

**Chains.** A line's chain of states has no fork or missing link. A correction is refused if any line of its draft has moved on or been removed, even one that it doesn't change. It makes exactly the draft's changes. Only an imported correction has no draft, and it's saved with its invoice and dated in order.

**Amounts.** Every net follows from its terms, and isn't negative. The other amounts that the service issues follow from the terms, the invoice's rate and the line's odd coins. Imported ones are within the limits for printed amounts, and a line's odd coins come from the right paper. All of a line's documents have one client and one currency. Terms, rates, currencies, statuses and the dates of documents and drafts are all values that the server can read.

**What has been saved.** An issued document and a draft's lines are never updated, deleted or added to, and a draft's reason and author never change. A draft is marked as issued exactly when it has its one correction, and a closed one stays closed. Only an import that the service hasn't corrected can be removed, and it goes for good, with all of its earlier corrections.

**People.** A document or a removal names an accountant. A draft names the manager that all of its lines' projects had when it was requested.

These checks have limits. Postgres can't tell whether the account that's named is the caller's, and isn't told a discount's amount. It accepts a draft that could never be issued, such as one with no lines, and doesn't check rows that are older than a rule. For two writes that overlap, the rules on imported numbers and removals hold only if both are serializable, as the server's are. Someone who switches the triggers off, runs them before the commit or hides a table behind a temporary one can get past them.

### What is only tested
The tests check that the calculations are given the right values. That means finding a line's latest state, rate and dropped discount, finding a currency's last rate, matching changes to their lines, and applying an import's earlier corrections. They also check the VAT percentages, and which lines get a discount's last cents.

They check that every invoice and import is looked over for typos, that an import has the right total and dates of issue, and that a refused invoice, import or removal changes nothing. They check that a removed import leaves every list and report, frees its numbers and makes its pending drafts stale, and that what an older build saved still works.

Signing in, roles, query fields, acknowledgements and both reports are only tested. So are a document's JSON, buyer and list of `invoices`, and the day that it gets at midnight.

Speed is only tested too. The scripts check that a discount's cost doesn't grow with the books, and that other writes wait for a slow correction and are then saved. slow/large_books.py times the largest discount on large books.

The tests compare the server with a plain model of the books, in euros and yen. They also race callers through two real copies, crash the server while it issues, imports and removes, and send it the largest requests.
