# Notes

## Rules that must always hold
1. Every correction of a line starts from exactly where the previous one ended, and uses the line's original rate.
2. A draft is refused if any line that it was worked out from has been corrected or removed since.
3. Each numbering series has no gaps, and each number has an invoice or a correction behind it. No two documents share a number, whether imported or issued, even when they're sent at once.
4. A document is never dated before the one that precedes it in its series and year, even with several copies issuing at once.
5. Correcting a line down to nothing cancels it exactly, in both currencies, even if it was imported. Correcting it back to the same quantity, price and tax, without naming a discount, leaves it billing exactly what it did before.
6. A discount is spread to the last cent, and takes no line below nothing.
7. What has been issued or imported never changes or grows, and an import shows exactly what was printed. Unless it's an import that has been removed, an invoice can be shown, corrected and cancelled, and its series carries on, whatever its number, dates and rate.
8. A draft is issued whole, as it was requested, and never twice.
9. Only a project's manager requests a change to it, and only an accountant issues one.
10. A refused invoice, import or removal changes nothing, and uses up no number. Nor does a removal that fails partway.
11. Importing an invoice and removing it straight away leaves every list and report as it was, and the same numbers free.
12. A draft that's within the limits, and isn't stale, can be issued however large the books have grown, with no upkeep of the database by hand.

## Other rules

### Documents
- A number that the service gives is like KOR/2027/1, and has its date's year. Each series starts again from 1 every year. Ids, unlike numbers, may have gaps.
- A document is dated the day on which it's issued, in Warsaw, or like the one that precedes it in its series and year if that's later. So a request that's under way at midnight may get either day. A new invoice's dates are checked against the day that it gets, and one that gets the new day is refused if its rate is then too old.
- A document that the service issues keeps the client's name, address and tax id as they were on its date, even if it corrects an import that has another `buyer`. Whatever prints it adds the seller.
- A client has one currency for good, and an invoice in PLN has a rate of 1.
- A line's net is its quantity times its price, rounded, less its discount. A half rounds up. JPY, KRW and ISK are rounded to whole units. The VAT in złoty is taken from the net in złoty.

### New invoices
- A sale is at most 60 days after the day of issue, in any currency. A rate is dated on the earlier of those two days, or one of the 10 before it. In PLN, its date only can't be in the future.
- The dates are checked before `unusual_rate`, and `confirm_rate` waives nothing else. The last invoice in a currency may be for any client, in any series, and even cancelled, but is never an import.
- A wrong rate is mended by correcting the invoice to nothing and issuing another.

### Drafts and corrections
- A correction can't add a line, or change a description or the buyer. A change that leaves its line as it is gets refused.
- A line keeps its discount in full when its hours or price change. A cancelled line that's corrected back gets the one that it had when it last had both a quantity and a price, or none if it never did. Either is refused if the discount no longer fits. A `discount` in the change wins, even 0.
- A discount over many invoices is one correction. It's spread over all of their lines by their current nets. The last cents go to the largest remainders, and on a tie to the line that was saved first, whatever its invoice's date. An invoice that's listed twice counts once.
- One draft is for one client, and may span their projects. It can still be issued after a project has passed to another manager.
- A draft is stale even if its line has come back to the same terms, or got no share of its discount. It stays pending until it's rejected or withdrawn.
- An acknowledgement is dated between its correction's date and today, and can be changed. Removing one that isn't there gets 404.
- The billing report leaves out VAT, and counts each document on the day that it was issued.

### Imports
- An import has a new invoice's limits, apart from those on the sale date, the rate date and an unusual rate.
- Its `buyer` replaces all of the client's details, so one without a `tax_id` has none.
- `wrong_date` comes first of its dates, then `wrong_sale_date` and then `wrong_rate_date`, in any currency. Numbers are checked last, and `series_in_use` comes before `number_exists`.
- Earlier corrections count in a line's versions, history and current state, in `follows`, and in the billing report on their own dates. They aren't in `/corrections` or the unacknowledged report, and can't be acknowledged.
- An earlier change that changes only `printed` is no change.
- `printed` has all three of its amounts. Each is in whole coins, not negative, and 0 where the usual one is 0. In PLN, the złoty amounts equal the net and the VAT.
- A line's odd coins are those of its last imported state that has both a quantity and a price. Each state that the service issues has the usual amounts plus those, never below 0, and 0 where the usual amount is 0. The odd coins of VAT apply only under the tax treatment that they came with.
- A line that an import's own corrections cancel and bring back has what the paper says, even if that isn't what it billed before.
- The white space that a number can't begin or end with is Unicode's.
- Once an imported number begins `FV/2027/`, FV can't issue in 2027. That goes for either kind of document, and for a series that's added later.

### Removing an import
- An import that the service has corrected keeps its numbers for good, even if it's cancelled. A discount that gave it no share doesn't count, and nor does a draft.
- A removed import leaves every list and report, for every period. A new request that names it or its lines is answered as if they had never existed, and their ids are never given again.
- An earlier correction that also came with another invoice stays with that one, and keeps its number and date.
- A pending draft that was worked out from a removed line stays stale, even once the paper is imported again.

### Requests
- A write gets 401 if its token is revoked or replaced before its transaction begins, even if it was sent earlier.
- Account 1 has ADMIN_TOKEN and no other token. Only changing that setting and restarting ends it.
- Whoever can write to the database is trusted.
- The 400 for an unknown query field names the first such in `field`, and changes nothing. A 401, or a 403 for the caller's role, comes first. Issuing or importing a document is also refused if the body has an unknown field.
- `/healthz` ignores its query, and says only that the server is running.
- A date that's sent is from the year 2000 on, and a sale may be that long ago.
- The limits are 500 lines on an invoice, 5,000 lines in a draft, 100 earlier corrections with 5,000 changes in all in an import, a quantity of 1,000,000, a line's value or a discount of 10,000,000,000, and a rate of 100. Drafts aren't limited in number.
- Invoices, imports, removals, new drafts and corrections are saved one at a time, across all copies. So they all wait while a large one is saved, and one that's still waiting after 30 s gets 503. Reads and other writes don't wait for that turn.
