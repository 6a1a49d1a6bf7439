# Notes

## Rules that must always hold
1. Every correction of a line starts from exactly where the previous one ended.
2. A draft is refused if any line that it was worked out from has been corrected or removed since.
3. Each numbering series has no gaps or repeats, and each number has an invoice or a correction behind it.
4. Correcting a line down to nothing cancels it exactly, in both currencies. Every correction uses the line's original rate.
5. A discount is spread to the last cent, and takes no line below nothing.
6. What has been issued never changes or grows. A draft is issued whole, as it was requested, and never twice.
7. Only a project's manager requests a change to it, and only an accountant issues one.
8. Cancelling a line, and correcting it back to the same quantity, price and tax without naming a discount, leaves it billing exactly what it did before, in both currencies.
9. A refused invoice uses up no number.
10. An invoice that has been issued can be shown, corrected and cancelled, whatever its number, dates and rate. What was saved before a check was added stays as it is, and its series carries on.
11. An imported invoice shows exactly what was printed. Once its lines are cancelled, it and all of its corrections add up to nothing, in both currencies.
12. No two documents share a number, whether imported or issued, even when they're sent at once.
13. A refused import saves nothing.
14. Importing an invoice and removing it straight away leaves every list and report as it was, and the same numbers free.
15. A removal that's refused, or that fails partway, changes nothing.
16. A document is never dated before the one that precedes it in its series and year, even with several copies issuing at once.
17. A draft that's within the limits, and isn't stale, can be issued however large the books have grown, with no upkeep of the database by hand.

## Other rules
- A number that the service gives is like KOR/2027/1. Each series starts again from 1 every year, and is for invoices or for corrections. Ids, unlike numbers, may have gaps.
- The service backdates nothing. A document is dated the day on which it's issued, in Warsaw, or like the one that precedes it in its series and year if that's later. So a request that's under way at midnight may get either day. Its number has its date's year, and a new invoice's dates are checked against the day that it gets. One that gets the new day is refused if its rate is then too old.
- The accountant types in each invoice's rate and its date. A wrong one is mended by correcting the invoice to nothing and issuing another.
- A line's net is its quantity times its price, rounded, less its discount. A half rounds up. JPY, KRW and ISK are rounded to whole units.
- VAT is rounded for each line, so a total can be off its percentage by half a coin for each. The VAT in złoty is taken from the net in złoty.
- A line keeps its discount in full when its hours or price change, and the request is refused if the discount no longer fits. At a quantity or a price of 0, the line is cancelled, and shows no discount.
- A cancelled line that's corrected back gets the discount that it had when it last had both a quantity and a price, or none if it never did. That too is refused if it doesn't fit. A `discount` in the change wins, even 0.
- A correction can't add a line, or change a description or the buyer.
- A change that leaves its line as it is gets refused.
- A discount is spread over all lines of its invoices by their current nets. Odd cents go to the largest remainders, and on a tie to the line that was saved first, whatever its invoice's date. An invoice that's listed twice counts once.
- A discount over many invoices is one correction with one number.
- Everyone with an account reads everything. Whoever can write to the database is trusted.
- One draft is for one client, and may span their projects. A client has one currency for good, and an invoice in PLN has a rate of 1.
- A stale draft stays pending until it's rejected or withdrawn, and the manager requests the change again. It's stale even if its line has come back to the same terms, or got no share of its discount.
- A pending draft from an older build keeps its terms, even if it corrects a line back without its discount.
- A draft can still be issued after its project has passed to another manager.
- A document that the service issues keeps the client's name, address and tax id as they were on its date, even if it corrects an import that has another `buyer`. Whatever prints it adds the seller.
- A correction's totals cover only the lines that it changes.
- The billing report leaves out VAT, and counts each document on the day that it was issued.
- An accountant records a client's acknowledgement. It's dated between its correction's date and today, and can be changed or removed.
- A write gets 401 if its token is revoked or replaced before its transaction begins, even if it was sent earlier.
- Account 1 has ADMIN_TOKEN and no other token. Only changing that setting and restarting ends it.
- Every route but `/healthz` answers 400 to a query field that it doesn't take, and changes nothing. It names the first such in `field`. A 401 or a 403 for the caller's role comes first.
- Issuing or importing a document is also refused if the body has a field that the route doesn't take.
- A new invoice's sale is at most 60 days after the day of issue, in any currency. A rate is dated on the earlier of those two days, or one of the 10 before it. In PLN, its date only can't be in the future.
- Once its dates pass, a new invoice is refused if its rate is over double or under half of the last one issued in its currency, unless it has `confirm_rate`, which waives nothing else. The last may be for any client, in any series, and even cancelled, but is never an import. A currency's first invoice isn't compared.
- A date that's sent is from the year 2000 on, and a sale may be that long ago.
- Limits: 500 lines on an invoice, 5,000 lines in a draft, 100 earlier corrections with 5,000 changes in all in an import, a quantity of 1,000,000, a line's value or a discount of 10,000,000,000, and a rate of 100. Drafts aren't limited in number.
- Invoices, imports, removals, new drafts and corrections are saved one at a time, across all copies. So they all wait while a large one is saved, and one that's still waiting after 30 s gets 503. Reads and other writes don't wait for that turn.
- `/healthz` says only that the server is running.

### Imports
- An imported invoice can't be edited, and is listed, shown, corrected and discounted like any other.
- Its `buyer` replaces all of the client's details, so one without a `tax_id` has none.
- No `issued_on` is in the future, or before that of the preceding document in the import. The limits on a new invoice's sale date, rate date and unusual rate don't apply. All others do.
- In any currency, its sale is at most 366 days after its own `issued_on`, and its rate isn't dated after that `issued_on`. Those are checked in that order, straight after `wrong_date`.
- An earlier change follows the rules of a manager's change, including `version`. One that changes only `printed` is no change.
- Earlier corrections count in a line's versions, history and current state, in `follows`, and in the billing report on their own dates. They aren't in `/corrections` or the unacknowledged report, and can't be acknowledged.
- The net always follows from the terms. A line or an earlier change without `printed` has the usual amounts, which are those of a new line.
- `printed` has all three of its amounts. Each is in whole coins, not negative, within 10 of its currency's smallest coins of the usual one, and 0 where that's 0. In PLN, the złoty amounts equal the net and the VAT. Like any amount, one with over 2 places gets 400.
- The lines' gross, before any correction, totals `gross`.
- A line's odd coins are its printed amounts less the usual ones, in its last imported state that has both a quantity and a price. Each state that the service issues has the usual amounts plus those, never below 0, and 0 where the usual amount is 0. The odd coins of VAT apply only under the tax treatment that they came with.
- Rule 8 doesn't bind the paper. A line that an import's own corrections cancel and bring back has what the paper says.
- A number can't begin or end with white space, as Unicode defines it. It's otherwise kept and compared exactly as sent, with its case and spaces. An earlier correction's may come again with another invoice of the same client, with the same date, and is then the same document.
- A series can't share a year with imported numbers, of either kind of document, even if it's added later. Once an imported number begins `FV/2027/`, FV can't issue in 2027. Once it has, no such number can be imported.
- Numbers are checked last, and `series_in_use` comes before `number_exists`.

### Removing an import
- An accountant can remove an import, unless a correction that the service issued has changed one of its lines. One that has been corrected keeps its numbers for good, even if it's cancelled. A discount that gave it no share doesn't count. Removal is the one exception to rules 6 and 10, and an invoice that the service issued is never removed.
- Its lines and earlier corrections go with it. They leave every list and report, for every period, and a new request that names one is answered as if it had never existed. Their ids are never given again.
- Their numbers are free again, and a series can issue in a year once the last imported number in it has gone. An earlier correction that also came with another invoice stays with that one, and keeps its number and date.
- A draft doesn't prevent a removal, and is still listed and shown as it was requested. If it's pending, and was worked out from a removed line, it's stale for good, even once the paper is imported again.
