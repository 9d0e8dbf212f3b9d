# Notes

## Rules that must always hold
1. An empty shelf never lowers daily use, with or without `--recent-periods`. That includes a period in
   which a clinic had no batch in date and used nothing.
2. No tablet supplies a day before it arrives or after it expires, so stock that's expected to expire
   before it's used doesn't count as cover.
3. Different strengths are never combined.
4. No tablet is gained, lost or counted twice. Packs convert exactly, and if daily use is known, on hand
   plus sent is exactly what's expected to be used plus the waste.
5. An order is the fewest whole cartons that keep the clinic supplied for the time that it covers.
6. One more shipment never makes an order larger, or the months fewer.
7. If daily use is unknown, a figure for waste is shown only if it would be the same at every rate.
8. Every nonblank line after a header is read as its own row, or there's no plan.
9. Reports that contradict each other, or can't be converted, are refused and never guessed at.
10. A period that's doubtful (see README.md), or claims more days in stock than it had a batch in date,
    never passes in silence, whatever the order of the rows.
11. Tablets that the period before the latest left, and that expire after the latest count, never
    drop out without a row or a note for their batch.
12. `--recent-periods` never changes the date of the count, on hand or sent, or which reports are refused.
13. With fewer than 7 days in stock in an item's N latest periods, `--recent-periods` never lowers its
    daily use.

## Other rules
### Reading the files
- Columns may come in any order, and other columns and blank rows are ignored. The header may be
  separated by commas, semicolons, tabs or bars. A column that's used may not be repeated.
- A row is blank if each of its cells is, with or without quotes. A ditto mark isn't blank.
- Names of clinics, medicines, batches and columns match in any case. A strength has to be written
  exactly as in items.csv, so 500mg is refused if that has 500 mg.
- A number with no unit is refused, except 0. So are fractions and thousands separators.
- Each shipment has to fit the limit on a quantity, but their total has no limit.
- Every shipment's row is checked, even one that adds nothing. A shipment of 0 is still a row: it can't
  be repeated, silences the note on its delivery, and is named if its item was never reported.
- If shipments.csv is there and can't be read, or has no header, there's no plan.
- If shipments.csv isn't found and the folder can't be listed, there's no plan, and the exit code is 2.
- The N of `--recent-periods` has no upper limit, and may have a + or zeros before it.

### The order of problems
- Entries that would be overlooked as shipments are all named in one message, before any row is checked.
- The bad rows of the first file that has any are listed together. Overlaps and periods with no batch in
  date are looked for once the rows are good.
- Every period that's refused for having no batch in date is listed, at its first line, item by item
  and earliest first. An item whose periods overlap gets only its earliest overlap's problem.
- shipments.csv is checked after all of reports.csv, and before a clinic is refused for having too few
  deliveries.

### The figures
- Days between periods don't count towards daily use, and a clinic never borrows another's.
- Ordered cartons are taken to outlast the clinic's stock, its shipments and the time that the order covers.
- A delivery can be used on the day that it comes. It's too late to order for one on the day of the plan.
- A day that's only partly supplied uses up what there is.
- Daily use is rounded only to be shown. All else is worked out from the exact rate.
- Rounding the waste never shortens the supply. So an item that's expected to use less than a tablet
  before it expires is all waste, though it's supplied until then.
- Waste includes what arrives after the time that the order covers, if it won't be used.
- An item that was in stock and never used has no figure for months, is all waste, and isn't ordered.

### What's printed
- Clinics and items are sorted by name, and strengths as text.
- An item's notes come in this order: always empty, none used or running short; waste; a delivery after the
  count; an old count; missing batches; missing shipments; both kinds of "check days_empty" together,
  earliest period first; and periods over a year long, earliest first. Notes on waste and on missing
  batches go by expiry, and those on missing shipments by date, and then all by name.
- A batch gets one note on waste, for what was counted and sent together, even if daily use is unknown.
- A shipment gets its note as missing even if its batch has expired, but not if that has a row of zeros.
- Standard error names the clinics with no reports first. Then it names each item that has shipments, of
  any date, and no reports, in the order of clinics and then of items.
- A control character in a name is printed as U+FFFD, except that CSV keeps tabs. In CSV, a name that a
  spreadsheet would run as a formula gets a ' before it.
