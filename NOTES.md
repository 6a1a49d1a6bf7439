# Notes

## Open questions
- **Should a pending draft from an older build still be able to lose a rebate?** One that corrects a cancelled line back was saved with a discount of 0, and a draft's terms never change. Reject it and request it again. A line that has already come back without its rebate needs a correction that names the `discount`.
- **How long ago may a sale be?** Any day from 2000 on. So a wrong year gets through if it's in both the sale's date and the rate's, or the invoice is in PLN.

## Rules that must always hold
1. Every correction of a line starts from exactly where the previous one ended.
2. A draft is refused if any line that it was worked out from has been corrected since.
3. Each numbering series has no gaps or repeats, and each number has an invoice or a correction behind it.
4. Correcting a line down to nothing cancels it exactly, in both currencies. Every correction uses the line's original rate.
5. A discount is spread to the last cent, and takes no line below nothing.
6. What has been issued never changes or grows. A draft is issued whole, as it was requested, and never twice.
7. Only a project's manager requests a change to it, and only an accountant issues one.
8. Cancelling a line, and correcting it back to the same quantity, price and tax without naming a discount, leaves it billing exactly what it did before, in both currencies.
9. A refused invoice uses up no number.
10. An invoice that has been issued can be shown, corrected and cancelled, whatever its dates and rate.

## Other rules
- A number is like KOR/2027/1. Each series starts again from 1 every year, and is for invoices or for corrections. Ids, unlike numbers, may have gaps.
- Nothing is backdated. A document is dated the day on which it's issued, in Warsaw.
- The accountant types in each invoice's rate and its date. A wrong one is mended by correcting the invoice to nothing and issuing another.
- A line's net is its quantity times its price, rounded, less its discount. A half rounds up. JPY, KRW and ISK are rounded to whole units.
- VAT is rounded for each line, so a total can be off its percentage by half a coin for each. The VAT in złoty is taken from the net in złoty.
- A line keeps its discount in full when its hours or price change, and the request is refused if the discount no longer fits. At a quantity or a price of 0, the line is cancelled, and shows no discount.
- A cancelled line that's corrected back gets the discount that it had when it last had both a quantity and a price, or none if it never did. That too is refused if it doesn't fit. A `discount` in the change wins, even 0.
- A correction can't add a line, or change a description or the buyer.
- A change that leaves its line as it is gets refused.
- A discount is spread over all lines of its invoices by their current nets. Odd cents go to the largest remainders, and on a tie to the older line. An invoice that's listed twice counts once.
- A discount over many invoices is one correction with one number.
- Everyone with an account reads everything. Whoever can write to the database is trusted.
- One draft is for one client, and may span their projects. A client has one currency for good, and an invoice in PLN has a rate of 1.
- A stale draft stays pending until it's rejected or withdrawn, and the manager requests the change again. It's stale even if its line has come back to the same terms, or got no share of its discount.
- A draft can still be issued after its project has passed to another manager.
- A document keeps the client's name, address and tax id as they were on its date. Whatever prints it adds the seller.
- A correction's totals cover only the lines that it changes.
- The billing report leaves out VAT, and counts each document on the day that it was issued.
- An accountant records a client's acknowledgement. It's dated between its correction's date and today, and can be changed or removed.
- A write gets 401 if its token is revoked or replaced before its transaction begins, even if it was sent earlier.
- Account 1 has ADMIN_TOKEN and no other token. Only changing that setting and restarting ends it.
- Every route but `/healthz` answers 400 to a query field that it doesn't take, and changes nothing. It names the first such in `field`. A 401 or a 403 for the caller's role comes first.
- Issuing an invoice or a correction is also refused if the body has a field that the route doesn't take.
- A sale is at most 60 days after the day of issue, in any currency. A rate is dated on the earlier of those two days, or one of the 10 before it. In PLN, its date only can't be in the future.
- Once its dates pass, an invoice is refused if its rate is over double or under half of the last one issued in its currency, unless it has `confirm_rate`, which waives nothing else. The last may be for any client, in any series, and even cancelled. A currency's first invoice isn't compared.
- A date that's sent is from the year 2000 on.
- Limits: 500 lines on an invoice, 5,000 lines in a draft, a quantity of 1,000,000, a line's value or a discount of 10,000,000,000, and a rate of 100. Drafts aren't limited in number.
- `/healthz` says only that the server is running.
