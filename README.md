# Corrective invoice chains

An HTTP service on Postgres for a Polish firm that bills its clients in their own currencies. Project managers request changes to invoiced lines, or one discount over many invoices. Accountants issue them as gaplessly numbered corrections, which show before, after and the difference in both currencies, at each line's original rate. Invoices from before the service can be imported as they were printed, and then corrected in the same way, or removed if they were mistyped. NOTES.md has the rules, and what was decided where SPEC.md is silent.

## Running it
Build it with `stet build`. It needs Postgres 14 or later, and makes its own tables in the database that DATABASE_URL names. HOST and PORT default to 127.0.0.1 and 8080. Several copies can share a database.

    export ADMIN_TOKEN=$(openssl rand -hex 16)
    tmp/main &

To try it on a development database, with no DATABASE_URL, run `kit/bin/with-database tmp/main &` instead. Once it's listening:

    post() { curl -s "127.0.0.1:8080$2" -H "Authorization: Bearer $1" --json "$3"; echo; }
    get() { curl -s "127.0.0.1:8080$2" -H "Authorization: Bearer $1"; echo; }

    post $ADMIN_TOKEN /accounts '{"name": "Ola", "role": "accountant"}'
    post $ADMIN_TOKEN /accounts '{"name": "Piotr", "role": "manager"}'
    ola=$(post $ADMIN_TOKEN /accounts/2/token '' | cut -d'"' -f4)
    piotr=$(post $ADMIN_TOKEN /accounts/3/token '' | cut -d'"' -f4)

    post $ola /clients '{"name": "Acme GmbH", "address": "Berlin", "currency": "EUR"}'
    post $ola /projects '{"name": "Portal", "client_id": 1, "manager_id": 3}'
    post $ola /invoices '{"project_id": 1, "sold_on": "2026-12-31",
      "exchange_rate": 4.3215, "rate_date": "2026-12-30",
      "lines": [{"description": "Backend", "quantity": 10, "unit_price": 95, "tax": "not_subject"}]}'

    post $piotr /drafts '{"reason": "Two hours billed twice", "changes": [{"line_id": 1, "quantity": 8}]}'
    post $piotr /drafts/discount '{"reason": "Rebate", "amount": 50, "invoice_ids": [1]}'
    post $ola /drafts/1/issue ''    # -190.00 EUR, -821.09 PLN
    post $ola /drafts/2/issue ''    # refused as stale, since it was worked out from 10 hours
    get $piotr /reports/billing

## Routes
Every call but `GET /healthz` takes a bearer token. Anyone who has one may use each GET. A `?` marks an optional field.

| Route | Role | Body or query |
|-|-|-|
| `POST /accounts` | admin | `name`, `role` (`manager`, `accountant` or `admin`) |
| `POST`, `DELETE /accounts/:id/token` | admin | Replaces or revokes the account's token, unless that's ADMIN_TOKEN |
| `POST /clients` | accountant | `name`, `address`, `tax_id?`, `currency` |
| `PUT /clients/:id/details` | accountant | `name`, `address`, `tax_id?` |
| `POST /projects` | accountant | `name`, `client_id`, `manager_id` |
| `PUT /projects/:id/manager` | accountant | `manager_id` |
| `POST /series` | accountant | `code`, `kind` (`invoice` or `correction`). FV and KOR exist already, and are the defaults |
| `GET /accounts`, `/clients`, `/projects`, `/series` | | |
| `POST /invoices` | accountant | `project_id`, `series?`, `sold_on`, `exchange_rate`, `rate_date`, `confirm_rate?`, `lines`. A line has `description`, `unit?`, `quantity`, `unit_price`, `discount?`, `tax` |
| `POST /invoices/import` | accountant | `project_id`, `sold_on`, `exchange_rate`, `rate_date` and `lines` as above, and the paper's `number`, `issued_on`, total `gross`, `buyer?` and `corrections?`. See below |
| `DELETE /invoices/:id` | accountant | Removes an import. See below |
| `GET /invoices` | | `project_id?` |
| `GET /invoices/:id`, `/invoices/:id/current` | | As it was issued, and after its corrections |
| `GET /lines/:id/history` | | |
| `POST /drafts` | manager | `reason`, `changes`. A change has `line_id`, and the new `quantity?`, `unit_price?`, `discount?` or `tax?`. With `version?`, it's refused unless the line is still at that version |
| `POST /drafts/discount` | manager | `reason`, `amount` (net), `invoice_ids` |
| `GET /drafts`, `/drafts/:id` | | `status?` (`pending`, `issued`, `rejected` or `withdrawn`). Each says whether it `is_stale` |
| `POST /drafts/:id/issue` | accountant | In the query, `series?`. The body is empty or `{}` |
| `POST /drafts/:id/reject` | accountant | `reason` |
| `POST /drafts/:id/withdraw` | its manager | |
| `GET /corrections`, `/corrections/:id` | | `invoice_id?`, `draft_id?` |
| `PUT`, `DELETE /corrections/:id/acknowledgement` | accountant | `acknowledged_on` |
| `GET /reports/billing` | | `from?`, `to?`, `client_id?` |
| `GET /reports/unacknowledged` | | `client_id?` |

- `tax` is `vat_23`, `vat_8`, `vat_5`, `vat_0`, `exempt`, `not_subject` or `reverse_charge`. src/money.stet lists the currencies.
- Amounts are exact JSON numbers with 2 places, and a total may have more digits than a float holds. A quantity may have 3 places, and a rate, which is złoty for one unit, 8.
- An invoice gets 422 `wrong_sale_date` or `wrong_rate_date` for a date outside the limits in NOTES.md. It gets `unusual_rate` for a rate that's over double or under half of the last invoice's in that currency, unless it has `"confirm_rate": true`. Smaller slips get through, such as 4.2315 for 4.3215, and so does any slip on a currency's first invoice.
- A draft or a correction that's shown with its lines has `invoices`: for each invoice with a changed line, in order of id, its `id`, `number`, `issued_on`, `sold_on`, `exchange_rate` and `rate_date`.
- A list or a report has up to `limit` (100) `items`. Pass its `next` as `after` for more.
- An error has a message in `error`, and may have a `code` or a `field`. It's 400 for a malformed request, such as one with a query field that its route doesn't take, 422 for one that can't be done, and 409 for `stale`, `draft_closed`, `number_exists`, `series_in_use` or `corrected_since`.
- A body may have 8,000,000 bytes for a new invoice or an import, and 2,000,000 on any other route. Past that it's 413.
- Send an `idempotency-key` header with a write, and a retry within a day won't repeat it.

### Importing
    post $ola /invoices/import '{"project_id": 1, "number": "FS 17/2026", "issued_on": "2026-04-02",
      "sold_on": "2026-03-31", "exchange_rate": 4.3215, "rate_date": "2026-03-30", "gross": 1230,
      "lines": [{"description": "Backend", "quantity": 10, "unit_price": 100, "tax": "vat_23",
        "printed": {"vat": 230, "net_pln": 4321.48, "vat_pln": 993.96}}],
      "corrections": [{"number": "KFS 2/2026", "issued_on": "2026-06-15",
        "changes": [{"position": 1, "discount": 100,
          "printed": {"vat": 207, "net_pln": 3889.36, "vat_pln": 894.55}}]}]}'

- Every invoice says whether it was `imported`. An import can't be edited, and its `issued_by` is whoever imported it.
- `buyer` has `name`, `address` and `tax_id?`, and defaults to the client's details.
- `corrections` are oldest first. A change is like a manager's, with `position`, from 1, in place of `line_id`.
- A line or a change has the usual amounts unless it has `printed`. Those may be up to 10 coins from the usual ones, or it's 422 `wrong_amounts`. Later corrections carry the odd coins along, until the line is cancelled.
- It's 422 `wrong_total` if the lines, before any correction, don't come to `gross`, and `wrong_date` if an `issued_on` is in the future or out of order.
- It's 422 `wrong_sale_date` if the sale is over 366 days after the invoice's `issued_on`, and `wrong_rate_date` if the rate is dated after that `issued_on`. Either may be any earlier day from 2000 on, and no rate is `unusual_rate`. So smaller slips get through, such as a sale in the wrong month, a year that's too early or a wrong rate.
- A number has 1 to 50 characters, and it's 400 if one begins or ends with white space. Numbers are otherwise compared exactly, so a different case, or different spaces inside, makes a different number. It's 409 `number_exists` if another document has it, though an earlier correction may come with each invoice that it covered.
- A series can't share a year with imported numbers, and whichever comes second gets 409 `series_in_use`. So import this year's FV and KOR numbers before issuing in those series, and then issue in others.

### Removing a mistyped import
`DELETE /invoices/:id` removes an import with its lines and earlier corrections, and frees their numbers. Then import the paper again, under a new `idempotency-key` if you use those.

- It's 422 `not_imported` for an invoice that the service issued, and 409 `corrected_since` once the service has issued a correction that changes one of the import's lines.
- Drafts that were worked out from it are still shown as they were requested, and a pending one becomes stale.
- Its rows stay in the database for those drafts, and the table `removal` lists its documents. Any other program that reads the books has to leave those out. A build from before removals wouldn't, so it refuses to start on an upgraded database. Stop any that's still running before you remove an import.

## How the rules are checked
The numbers are those of the rules in NOTES.md.

### Proved
All but the last hold of the calculations, for all inputs. The proofs don't say that a route calls the right calculation with the right values, loads and saves the right rows, or writes its reply correctly. So a rule's number marks just the part of it that's stated here. They take each tax's percentage and each currency's smallest coin as given.

**Invoices**
- A line's terms are its quantity, price, discount and tax. With the rate, they give its usual amounts: net and VAT, in both currencies. Each is rounded to the nearest coin and isn't negative, and all are 0 if the net is.
- Terms are refused only for a value over the limit, or a discount that's over the value or isn't in whole coins.
- A new invoice's lines have the terms that were sent, priced at the rate that was sent.
- Its dates pass exactly when they're within the limits in NOTES.md. Its rate is never from the future, or, except in PLN, from after the sale.
- Its rate counts as unusual exactly when it's over double or under half of the currency's last rate. That catches any slipped decimal point, if the rate that was meant isn't unusual itself. Finding the last rate is only tested.

**Imports**
- An import's sale date and rate date pass exactly when they're within the limits in NOTES.md.
- Printed amounts are accepted exactly when they're within the limits in NOTES.md.
- (11) An imported invoice's lines start with the terms that were sent, and the amounts that were printed, or else the usual ones. Applying its earlier corrections to them is only tested.
- A line's odd coins, which are its printed amounts less the usual ones, are added to later amounts as NOTES.md says. They never change the net, make an amount negative or leave anything on a cancelled line. At the terms that they were printed with, the line bills exactly what was printed. That they're taken from the right paper is only tested.

**Corrections**
- A change gives its line the terms that it names, and keeps the rest. But unless it names a discount, a line drops its discount when it's cancelled, by a quantity or a price of 0, and gets it back once it has both. Finding the dropped discount is only tested.
- (2) A draft is refused as stale if any of its lines is no longer at the version that it was worked out from. Otherwise its correction can be worked out, unless its terms are refused as above. That removing an import makes a draft stale isn't proved.
- (1, 4) A correction starts each line from its current state, gives it the next version, and prices it at its own rate, with its odd coins. Before plus the difference is after. Finding that state and rate is only tested.
- (4) Cancelling a line, without naming a discount, can always be worked out, and takes back exactly what stands billed, in both currencies.
- (8) So can correcting it back to its earlier quantity, price and tax. With its dropped discount, it then bills exactly what it did, in both currencies.
- (5) A discount is shared in proportion to its lines' nets, to within a coin. The shares add up to it, and none is more than its line's net, or raises its net in złoty. If the nets follow from the lines' terms, any discount in whole coins up to their total can be spread, and lowers that total by exactly as much.

**What a document shows**
- An invoice, a draft or a correction shows its lines' descriptions, terms and amounts. The last two show just the lines that change, each with its own invoice's number and rate.
- Its total and each of its totals by tax are the sums of those lines, and the totals by tax add up to the total. That covers net, VAT and gross in both currencies, and before, after and the difference.

**Taking turns**
- A route that saves a document, a removal or a draft's lines has first asked for its turn, in the same transaction. That the others then wait is only tested.

### Checked by Postgres
These are checked at run time, on every write, whichever route or program sends it. Each is tested with writes that break it.
- (1) A line's chain has no fork or missing link.
- (2) A correction is refused if any line of its draft has moved on, even one that it doesn't change. It makes all of the draft's changes, with exactly the draft's terms, and no others.
- (3) A series has no gaps or repeats, and a number is only saved with a whole invoice or correction of the series' kind.
- (16) A document isn't dated before the one that precedes it in its series and year.
- (12) Apart from removed ones, no two documents share a number, and no series shares a year with imported numbers. An earlier correction has a row for each of its invoices, all with one client and date. For two writes that overlap, this holds only if both are serializable, as the server's are.
- (11) An imported state's amounts are within the limits for printed ones, and a line's odd coins are those of the right state. A correction that has no draft is an imported one, saved with its invoice and dated in order.
- (4, 5) A state that the service issues has the amounts that follow from its terms, its invoice's rate and its line's odd coins. Every net follows from its terms, and isn't negative. All of a line's documents have one client and one currency.
- (6) The rows of an issued document are never updated or deleted, and none is added afterward. The same goes for a draft's lines, and its reason and author never change. A draft is marked as issued exactly when it has its one correction, and a closed one stays closed.
- (2, 6, 15) Only an import is removed, in an accountant's name, with all of its earlier corrections and for good. One that the service has corrected can't be, and a draft that has a removed line can't be issued. For a removal and a correction that overlap, this holds only if both are serializable.
- (7) A document names an accountant as its issuer. A draft names the manager that all of its lines' projects had when it was requested.
- The terms, rates and dates of documents and drafts, a draft's status and a client's currency are all values that the server can read.

Postgres can't tell whether the account that's named is the caller's, and isn't told a discount's amount. Rows that were saved before a rule was added aren't checked again. It accepts a draft that could never be issued, such as one with no lines. Someone who switches the triggers off, runs them before the commit or hides a table behind a temporary one can get past them.

### Only tested
- Finding each line's latest state, rate and dropped discount, and matching a request's changes to their lines.
- (9, 10) That every new invoice is checked for typos, that a refused one takes no number, and that older ones still work.
- (11, 13) An import's total, numbers, dates of issue and earlier corrections, that its other dates are checked, and that a refused one saves nothing.
- (2, 14, 15) That a removed import leaves every list and report, frees its numbers and makes its pending drafts stale, and that a refused removal changes nothing.
- (16) Which day a request gets at midnight, and that a new invoice's dates are checked against that day.
- (17) That the cost of a discount doesn't grow with the books, and that a slow one gets its turn among other writes, which wait and are then saved. slow/large_books.py times the largest on large books.
- Which lines get a discount's odd cents.
- The VAT percentages, which the server, the database and the tests each have a copy of.
- Documents' JSON, dates, buyers and lists of `invoices`, acknowledgements, and both reports.
- Signing in, ending a token, which role may call each route, and which query fields it takes.

The tests compare the server with a plain model of the books, which has three projects, two managers, euros and yen, every tax treatment, and two imported invoices, which it may remove. They also race callers and two real copies, including at midnight, crash it while it issues, imports and removes, upgrade an older database, and send it the largest requests. Some of the scripts need `psql`.
