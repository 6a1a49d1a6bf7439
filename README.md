# Corrective invoice chains

An invoicing service on Postgres, which issues gaplessly numbered corrections against the latest state of each line, at the line's original exchange rate.
