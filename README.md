# Corrective invoice chains

An HTTP service on Postgres for a Polish firm that bills its clients in their own currencies. Project managers request changes to invoiced lines, or one discount over many invoices. Accountants issue them as gaplessly numbered corrections, which show before, after and the difference in both currencies, at each line's original rate. NOTES.md has the rules, and what was decided where SPEC.md is silent.

## Running it
Build it with `stet build`. It needs Postgres 14 or later, and makes its own tables in the database that DATABASE_URL names. HOST and PORT default to 127.0.0.1 and 8080. Several copies can share a database.

    export ADMIN_TOKEN=$(openssl rand -hex 16)
    tmp/main &

To try it on a development database, with no DATABASE_URL, run `kit/bin/with-database tmp/main &` instead. Once it's listening:

    post() { curl -s "127.0.0.1:8080$2" -H "Authorization: Bearer $1" --json "$3"; echo; }
    get() { curl -s "127.0.0.1:8080$2" -H "Authorization: Bearer $1"; echo; }

    post $ADMIN_TOKEN /accounts '{"name": "Ola", "role": "accountant"}'
    post $ADMIN_TOKEN /accounts '{"name": "Piotr", "role": "manager"}'
    ola=$(post $ADMIN_TOKEN /accounts/2/token '' | cut -d'"' -f4)
    piotr=$(post $ADMIN_TOKEN /accounts/3/token '' | cut -d'"' -f4)

    post $ola /clients '{"name": "Acme GmbH", "address": "Berlin", "currency": "EUR"}'
    post $ola /projects '{"name": "Portal", "client_id": 1, "manager_id": 3}'
    post $ola /invoices '{"project_id": 1, "sold_on": "2026-12-31",
      "exchange_rate": 4.3215, "rate_date": "2026-12-30",
      "lines": [{"description": "Backend", "quantity": 10, "unit_price": 95, "tax": "not_subject"}]}'

    post $piotr /drafts '{"reason": "Two hours billed twice", "changes": [{"line_id": 1, "quantity": 8}]}'
    post $piotr /drafts/discount '{"reason": "Rebate", "amount": 50, "invoice_ids": [1]}'
    post $ola /drafts/1/issue ''    # -190.00 EUR, -821.09 PLN
    post $ola /drafts/2/issue ''    # refused as stale, since it was worked out from 10 hours
    get $piotr /reports/billing

## Routes
Every call but `GET /healthz` takes a bearer token. Anyone who has one may use each GET. A `?` marks an optional field.

| Route | Role | Body or query |
|-|-|-|
| `POST /accounts` | admin | `name`, `role` (`manager`, `accountant` or `admin`) |
| `POST`, `DELETE /accounts/:id/token` | admin | Replaces or revokes the account's token |
| `POST /clients` | accountant | `name`, `address`, `tax_id?`, `currency` |
| `PUT /clients/:id/details` | accountant | `name`, `address`, `tax_id?` |
| `POST /projects` | accountant | `name`, `client_id`, `manager_id` |
| `PUT /projects/:id/manager` | accountant | `manager_id` |
| `POST /series` | accountant | `code`, `kind` (`invoice` or `correction`). FV and KOR exist already, and are the defaults |
| `GET /accounts`, `/clients`, `/projects`, `/series` | | |
| `POST /invoices` | accountant | `project_id`, `series?`, `sold_on`, `exchange_rate`, `rate_date`, `lines`. A line has `description`, `unit?`, `quantity`, `unit_price`, `discount?`, `tax` |
| `GET /invoices` | | `project_id?` |
| `GET /invoices/:id`, `/invoices/:id/current` | | As it was issued, and after its corrections |
| `GET /lines/:id/history` | | |
| `POST /drafts` | manager | `reason`, `changes`. A change has `line_id`, and the new `quantity?`, `unit_price?`, `discount?` or `tax?`. With `version?`, it's refused unless the line is still at that version |
| `POST /drafts/discount` | manager | `reason`, `amount` (net), `invoice_ids` |
| `GET /drafts`, `/drafts/:id` | | `status?` (`pending`, `issued`, `rejected` or `withdrawn`). Each says whether it `is_stale` |
| `POST /drafts/:id/issue` | accountant | In the query, `series?` |
| `POST /drafts/:id/reject` | accountant | `reason` |
| `POST /drafts/:id/withdraw` | its manager | |
| `GET /corrections`, `/corrections/:id` | | `invoice_id?`, `draft_id?` |
| `PUT`, `DELETE /corrections/:id/acknowledgement` | accountant | `acknowledged_on` |
| `GET /reports/billing` | | `from?`, `to?`, `client_id?` |
| `GET /reports/unacknowledged` | | `client_id?` |

- `tax` is `vat_23`, `vat_8`, `vat_5`, `vat_0`, `exempt`, `not_subject` or `reverse_charge`. src/money.stet lists the currencies.
- Amounts are exact JSON numbers with 2 places. A quantity may have 3, and a rate, which is złoty for one unit, 8.
- A list or a report has up to `limit` (100) `items`. Pass its `next` as `after` for more.
- An error has a message in `error`, and may have a `code` or a `field`. It's 400 for a malformed request, 422 for one that can't be done, and 409 for `stale` or `draft_closed`.
- Send an `idempotency-key` header with a write, and a retry within a day won't repeat it.

## How the rules are checked
**Proved,** of the calculations, for all inputs:
- A line's net, VAT and złoty amounts are each rounded to the nearest coin, and none is negative. A line that has no net has nothing left in either currency.
- Given some lines and a draft's proposals for them, the correction is refused as stale exactly when a line's version isn't the proposal's. If it's accepted, each step starts from the given state, gets the next version and is priced at that line's rate. Before plus the difference is after.
- From any state, correcting a line's quantity or price to 0, with no new discount, is accepted and takes back exactly what stands billed, in both currencies.
- A discount's shares add up to it, and none is more than its line's net. A share comes off the net cent for cent, and never raises the net in złoty.

**Enforced by Postgres** on every write, and tested with writes that break them: a series has no gaps or repeats; a line's chain has no fork or missing link; a corrected line follows the version that its draft was made from; a line's net in złoty is at its invoice's rate; a draft is issued once; and the rows of an issued document are never updated or deleted.

**Only tested:** finding each line's latest state and rate, and saving the result; that a discount is weighted by the lines' nets; the VAT percentages; documents' totals and JSON; dates; reports; and who may do what. The tests compare the server with a plain model of the books, race callers and two real copies, crash it while it issues, and send it the largest requests.
