# Reviews

## 2027-01-07, of 3cd2fdc
I found one bug, and no wrong amount, broken chain, gap in a series or lost data.

Unless it says otherwise, an invoice below is in EUR, sold on 2026-03-31, at 4.3215 dated 2026-03-30. Each line is 10 hours at 100.00 and `vat_23`, and an import was issued on 2026-04-02.

### Bug: on some books, a large discount can't be issued
**Input.** Start with an empty database, and one client and project. I used the Postgres 15 that `stet run` starts. Don't run `analyze` by hand.
1. Issue 100 invoices of 500 lines each. Wait 65 s.
2. Import 5,000 invoices of one line each, `G0` to `G4999`, with a `gross` of 1230. Give each the earlier correction `{"number": "K", "issued_on": "2026-05-01", "changes": [{"position": 1, "quantity": 5}]}`. Wait 65 s.
3. Request a discount of 500.00 over the first ten invoices, and issue it. Do that four times.

**The right answer** is 201 each time, in about a second, since NOTES.md allows 5,000 lines in a draft. On the same input, the build from before removals (177996c) takes 0.5 s for each.

**What it did.** The first three took 25, 27 and 27 s to issue. The fourth got 503 "it can't be done now" after 30 s, and so did a retry. Its draft stayed pending, and nothing was billed for it. Which one fails first will depend on the machine.

It was as slow on all four databases that I filled in about this way. On one, issuing a discount over 1,000 of the imports took 1.5 s, over 2,500 took 28 s, and over all 5,000 got 503. Restarting the server didn't help. After `analyze` was run by hand, that last draft was issued in 0.5 s. I didn't see it on books whose invoices were all one size, or on 10,000 imports of 1 to 20 lines.

### For the owner to decide
The program does each of these as NOTES.md says, but they could hurt a user. Tickets asked for all but the first.
1. **Any issued correction makes a mistyped import permanent.** This is the open question in NOTES.md. I imported `FS 17/2026` at 43.215 and cancelled it. Removing it got `corrected_since`, and importing it properly got `number_exists`. Billing keeps 43,215.00 złoty in 2026 and -43,215.00 in 2027, which is the harm that the ticket describes. A discount of 0.01 is enough to prevent a removal. If such an import has a wrongly dated earlier correction, the other invoices that it covered are refused with the right date.
2. **Mending an import can give its number away.** I imported the paper `FV/2027/1`, and removed it to type it again. A new invoice that was sent in between became FV/2027/1. So two real invoices have that number, and none of the papers in FV for 2027 can now be imported.
3. **An import's sale date and rate aren't checked for slips.** One that was issued in 2026, but sold on 2062-03-31 at 43.215 dated 2062-03-30, was accepted with no warning. Its correction showed those dates, and took off 8,643.00 złoty for 200.00 euros. By 1, it then can't be removed.
4. **One paper can be imported twice.** `FS 1/2026`, `fs 1/2026` and the first with a space at its end were all accepted, and billing counted 3,000.00. A number that's just a space is accepted too.
5. **Some wrong rates go on a new invoice for good.** The first invoice in USD was accepted at 39.5, and the next, at the right 3.95, got `unusual_rate`. 4.2315 for 4.3215 was accepted.
6. **VAT is rounded for each line.** 100 lines of 100.02 carry 2,300.00, where 23% of their total is 2,300.46.

### What else I tried
All of this went through the running server, and was answered rightly.
- 12,000 random steps against a separate model, in five currencies: imports with printed amounts and shared earlier corrections, removals, changes, discounts and stale drafts. I compared the documents, histories, paged lists and both reports.
- Odd text and numbers, repeated and unknown fields, malformed queries, wrong roles, another manager's project, a replaced token and reused idempotency keys.
- A removal sent at once with an issue, an import, a new invoice or a discount. Two drafts for one line at once, one key four times at once, and 16 callers importing or invoicing.
- 45 kills of the server during or just after the largest imports, removals and corrections, each followed by a restart and a retry.
- The largest requests while a second copy kept writing, and the reports over 10,000 imports in 200 projects.

I didn't try the turn of a year, an outage of Postgres, an upgrade, or writing to the tables directly.
