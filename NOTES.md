# Notes

## Open questions
SPEC.md is a brief, so these were decided without the owner.
- **Where do exchange rates come from?** The accountant gives the rate and its date with each invoice. The service fetches nothing, and a wrong rate can only be mended by correcting the invoice to nothing and issuing another.
- **Is VAT worked out for each line, or on each total?** For each line, so that a line can be cancelled by itself. The VAT in złoty is taken from the net in złoty, and isn't the foreign VAT converted.
- **Is a discount over many invoices one document?** Yes, it's one correction with one number, and each of its lines keeps its own invoice's rate.
- **Can a document be backdated?** No. It's dated the day on which it's issued, in Warsaw, so invoices from before the service can't be brought in under their old numbers.
- **Who may see what?** Everyone with an account reads everything. A manager requests changes only on their own projects, so a discount across two managers' projects takes two requests.
- **How does a client acknowledge a correction?** Outside the service. An accountant records the day.

## Rules that must always hold
1. Every correction of a line starts from exactly where the previous one ended.
2. A draft is refused if any line that it was worked out from has been corrected since.
3. Each numbering series has no gaps or repeats.
4. Correcting a line down to nothing cancels it exactly, in both currencies. Every correction uses the line's original rate.
5. A discount is spread to the last cent, and takes no line below nothing.
6. What has been issued never changes, and no draft is issued twice.
7. Only a project's manager requests a change to it, and only an accountant issues one.
