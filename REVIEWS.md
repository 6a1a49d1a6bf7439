# Reviews

## 2027-01-07, of 3cd2fdc
I found one bug, and no wrong amount, broken chain, gap in a series or lost data.

Unless it says otherwise, an invoice below is in EUR, sold on 2026-03-31, at 4.3215 dated 2026-03-30. Each line is 10 hours at 100.00 and `vat_23`, and an import was issued on 2026-04-02.

### Bug: on some books, a large discount can't be issued
**Input.** Start with an empty database, and one client and project. I used the Postgres 15 that `stet run` starts. Don't run `analyze` by hand.
1. Issue 100 invoices of 500 lines each. Wait 65 s.
2. Import 5,000 invoices of one line each, `G0` to `G4999`, with a `gross` of 1230. Give each the earlier correction `{"number": "K", "issued_on": "2026-05-01", "changes": [{"position": 1, "quantity": 5}]}`. Wait 65 s.
3. Request a discount of 500.00 over the first ten invoices, and issue it. Do that four times.

**The right answer** is 201 each time, in about a second, since NOTES.md allows 5,000 lines in a draft. On the same input, the build from before removals (177996c) takes 0.5 s for each.

**What it did.** The first three took 25, 27 and 27 s to issue. The fourth got 503 "it can't be done now" after 30 s, and so did a retry. Its draft stayed pending, and nothing was billed for it. Which one fails first will depend on the machine.

It was as slow on all four databases that I filled in about this way. On one, issuing a discount over 1,000 of the imports took 1.5 s, over 2,500 took 28 s, and over all 5,000 got 503. Restarting the server didn't help. After `analyze` was run by hand, that last draft was issued in 0.5 s. I didn't see it on books whose invoices were all one size, or on 10,000 imports of 1 to 20 lines.

### For the owner to decide
The program does each of these as NOTES.md says, but they could hurt a user. Tickets asked for all but the first.
1. **Any issued correction makes a mistyped import permanent.** This is the open question in NOTES.md. I imported `FS 17/2026` at 43.215 and cancelled it. Removing it got `corrected_since`, and importing it properly got `number_exists`. Billing keeps 43,215.00 złoty in 2026 and -43,215.00 in 2027, which is the harm that the ticket describes. A discount of 0.01 is enough to prevent a removal. If such an import has a wrongly dated earlier correction, the other invoices that it covered are refused with the right date.
2. **Mending an import can give its number away.** I imported the paper `FV/2027/1`, and removed it to type it again. A new invoice that was sent in between became FV/2027/1. So two real invoices have that number, and none of the papers in FV for 2027 can now be imported.
3. **An import's sale date and rate aren't checked for slips.** One that was issued in 2026, but sold on 2062-03-31 at 43.215 dated 2062-03-30, was accepted with no warning. Its correction showed those dates, and took off 8,643.00 złoty for 200.00 euros. By 1, it then can't be removed.
4. **One paper can be imported twice.** `FS 1/2026`, `fs 1/2026` and the first with a space at its end were all accepted, and billing counted 3,000.00. A number that's just a space is accepted too.
5. **Some wrong rates go on a new invoice for good.** The first invoice in USD was accepted at 39.5, and the next, at the right 3.95, got `unusual_rate`. 4.2315 for 4.3215 was accepted.
6. **VAT is rounded for each line.** 100 lines of 100.02 carry 2,300.00, where 23% of their total is 2,300.46.

### What else I tried
All of this went through the running server, and was answered rightly.
- 12,000 random steps against a separate model, in five currencies: imports with printed amounts and shared earlier corrections, removals, changes, discounts and stale drafts. I compared the documents, histories, paged lists and both reports.
- Odd text and numbers, repeated and unknown fields, malformed queries, wrong roles, another manager's project, a replaced token and reused idempotency keys.
- A removal sent at once with an issue, an import, a new invoice or a discount. Two drafts for one line at once, one key four times at once, and 16 callers importing or invoicing.
- 45 kills of the server during or just after the largest imports, removals and corrections, each followed by a restart and a retry.
- The largest requests while a second copy kept writing, and the reports over 10,000 imports in 200 projects.

I didn't try the turn of a year, an outage of Postgres, an upgrade, or writing to the tables directly.

## 2027-01-08, of 163f333
The code is the same as in the last review. Its bug is worse than it found, and I found a small new one. I found no wrong amount, broken chain, gap in a series or lost data.

Invoices and imports are as above, and so is the earlier correction `K`. I used the Postgres 15 that `stet run` starts.

### Bug: the slow discount needs no imports, can outlast `analyze`, and can stop other invoicing
**Input.** Start with an empty database, and one client and project.
1. Issue 120 invoices of 500 lines each. Wait 65 s. Request a discount of 500.00 over the first ten, and issue it. Do that twice.
2. Import 200 invoices of one line, each with `K`, and remove each straight away. Wait 65 s. Request the discount again, and issue it.
3. Run `analyze`, and restart the server. Request it again, and issue it.
4. Request and issue it once more. While that waits, have one other caller import invoices of 20 lines, with no pause between them.

**The right answer** is 201 to every call, with each discount issued in about a second, since all of this is within the limits in NOTES.md. The build from before removals (177996c) takes 0.5 s for each in step 1.

**What it did.**
1. They took 26 and 28 s to issue, though there were no imports, and the invoices were all one size.
2. Issuing got 503 after 30 s, and the draft stayed pending. Discounts over just two invoices and one were then issued, in 1.6 and 0.8 s.
3. It got 503 after 30 s again. So `analyze`, which helped in the last review, doesn't always.
4. After 1.6 s and 284 imports, nearly every import got 503, until the discount did too, at 30 s. So did a new invoice. Showing an invoice and revoking a token still worked, and afterward so did invoicing. At two imports a second, none was refused.

Other books showed it too:
- I imported 400 invoices of 100 lines, each with `K`, removed them all, and imported them again, as one would to mend a batch. A discount over 50 of them took 22 s to issue, and 24 s after `analyze`.
- On 81 invoices of 500 lines, one of which had 200 corrections, I ran `analyze`, and then imported and removed a single invoice. Of eight discounts of 5,000 lines that were issued at once, seven got 503. Those that I retried alone did too. There, another `analyze` helped.

### Small bug: at midnight, a later number can get an earlier date
**Input.** Run two copies on one database. Have six callers issue invoices of one line, with no pause, as midnight passes in Warsaw. To get there, I put a `now()` that adds a fixed offset ahead of Postgres's own on the search path.

**The right answer** is that dates never fall along a series. NOTES.md says that the service backdates nothing, and that a document is dated the day on which it's issued.

**What it did.** FV/2027/6590 was dated 2027-05-07, and FV/2027/6591 was dated 2027-05-06, for good. That happened at 24 of 100 midnights, and at 1 of 100 with a single copy. With the clock sped up, it happened to corrections too. It takes several callers at the moment of midnight, so it would be rare outside a batch.

### For the owner to decide
These are besides the six above. The program does them by design, but they could hurt a user.
1. **An admin can act as any accountant, even once they're revoked.** A second admin replaced an accountant's token, and I then revoked that admin's own. The token that they had taken still issued an invoice, whose `issued_by` is the accountant. So revoking an admin also means replacing every token that they handed out.
2. **A line's `discount` replaces its share of a rebate.** A line of 1,000.00 got a spread discount of 100.00. A later change with `"discount": 50` raised its net from 900.00 to 950.00. Only the draft's figures warn a manager who meant another 50.00 off.
3. **Odd coins don't shrink with their line.** I imported a line of 1,000 yen at 0.026, with a printed `vat` of 240, `net_pln` of 25.90 and `vat_pln` of 6.08, which are all at their limits. Corrected to a net of 3 yen, it had 11 yen of VAT, and in złoty a net of 0.00 with VAT of 0.12.
4. **An earlier change without `printed` drops the line's odd coins.** The invoice was printed with a `net_pln` of 4,321.48, and its earlier correction changed only the tax. That made it 4,321.50, so the correction adds 0.02 złoty to a net that it didn't change.
5. **The largest new invoice can get 413.** Its body is limited to 2 MB, where an import may have 8, and neither README.md nor NOTES.md says so. I only reached that with 500 lines whose text was hundreds of `\u` escapes each.

### What else I tried
I began with the four things that the last review left out. All of this was answered rightly.
- **The turn of a year.** Two copies issued 2,400 invoices and as many corrections, on a fast clock that crossed three new years. Each series began again from 1, with no gap or repeat, and each number had its date's year.
- **An outage.** A proxy cut about 1,000 connections to Postgres, including at commits, and took it away for 2, 8 and 15 s. Four callers invoiced, imported, removed, discounted and acknowledged, and retried under their keys. Each write was saved exactly once. I didn't crash Postgres itself.
- **Upgrades** of random books in three currencies, from 349b4ea, 39ae980 and 177996c. I killed the new build repeatedly as it migrated, and then started two at once. Documents and reports said what they had, and older drafts were issued unless they were stale. The old and new builds then wrote side by side, and cancelling every line left 0 in both currencies.
- **Direct writes.** Nine attempts to truncate, change, add to or remove what had been saved were refused. Postgres does accept an unknown role, and an acknowledgement dated `infinity`, which README.md doesn't say that it checks.
- A dump and a restore, with more writes afterward.
- Lines with 200 corrections, and a list of 100 pending drafts of 5,000 lines each. No read took a second.
- An idempotency key after a refusal, with another series and after its token was replaced, and paging through odd series codes.
