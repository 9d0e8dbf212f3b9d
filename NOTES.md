# Notes

## Open questions
SPEC.md is a short brief, so these were decided without the owner.

1. **Should stock that was sent after a clinic's last count be an input?** The brief has only
   reports and a calendar, so such stock isn't known. If a delivery date falls between the count and
   the day of the plan, the item gets a warning that its order may be too large.
2. **What should a clinic get if its shelf was empty on every reported day?** It has no rate of use.
   The order is left open, with a warning, and is never shown as 0. Borrowing other clinics' rates
   would be a guess.
3. **How much should an order cover?** From the next delivery to the one after it, plus a buffer
   that is 30 days unless the user says otherwise.
4. **Can the ordered cartons expire before they're used?** The warehouse's own stock isn't an input,
   so they're taken to outlast both the clinic's stock and the time that the order covers.
5. **Should a period whose last batch expired partway through get a note?** `days_empty` is believed,
   as the owner asked. So 100 tablets from a batch that expired on 5 December, with `days_empty` 0,
   give 3.23 a day for the month and not 20.00, with no warning about the rate.
6. **Should a batch that the latest period leaves out get a note?** It's taken to be gone, even if
   the period before had plenty in date. So a forgotten row raises the order with no warning.
7. **Should an old count get a note?** It does only if deliveries.csv still lists a delivery since
   then. With only future dates there, a count from a year ago is used with no warning.
8. **Should stock that has all expired get figures, if there's no rate?** Months and waste are `?`,
   though they'd be 0.0 and all of it at any rate.
9. **Should waste be rounded up?** It is, so an item that's expected to use less than a tablet before
   it expires shows as all waste, though it's supplied until then. Rounding down would show one less.

## Rules that must always hold
1. Days with an empty shelf never lower the estimated rate of use.
2. Stock that's expected to expire before it's used doesn't count as cover.
3. Different strengths are never combined.
4. Converting packs never gains or loses a tablet.
5. If there is a rate of use, every tablet that was counted is either expected to be used or shown as
   likely waste.
6. An order is the fewest whole cartons that keep the clinic supplied for the time that it covers.
7. Reports that contradict each other, or can't be converted, are refused and never guessed at.
8. A period in which a clinic had no batch in date, and used nothing, never lowers its rate of use.
9. A doubtful period (see README.md) never passes in silence, whatever the order of the rows.

## Other rules
- Every period that's given counts towards the rate, however old. Days between periods don't count.
- An item's periods may not overlap at one clinic, or end after the day of the plan.
- The stock is what the item's latest period lists. A batch that it leaves out is taken to be gone.
- On hand is the count as reported, including any that has expired. Waste is all of that count that
  won't be used, even if it has expired already.
- A batch can be used on its expiry date. Of those that expire together, the first by name goes first.
- A delivery can be used on the day that it comes. It's too late to order for one on the day of the plan.
- Months are rounded down to a tenth. Daily use is shown rounded up to a hundredth, but all else is
  worked out from the exact rate.
- Waste is rounded up to whole tablets, and that rounding never shortens the supply.
- An item that was in stock and never used has no figure for months, is all waste, and isn't ordered.
- With no rate of use, months and waste are unknown too, unless nothing is on hand.
- Names of clinics, medicines, batches and columns match in any case. A strength has to be written
  exactly as in items.csv, so 500mg is refused if that has 500 mg.
- A number with no unit is refused, except 0. So are fractions and thousands separators.
- One bad row stops the whole plan. The bad rows of the first file that has any are listed together,
  and overlaps and periods with no batch in date are looked for once the rows are good.
- Every period that's refused for having no batch in date is listed, at its first line, item by item
  and earliest first. An item whose periods overlap gets only its earliest overlap's problem.
- Each doubtful period that isn't refused gets its own note, earliest first, after the item's other
  notes.
- A clinic with a delivery to come and no reports is named on standard error, and the exit code is
  still 0. An item that a clinic never reported isn't listed for it.
- A control character in a name is printed as U+FFFD, except that CSV keeps tabs and line breaks. In
  CSV, a name that a spreadsheet would run as a formula gets a ' before it.
- Clinics and items are sorted by name, and strengths as text.
- Columns may come in any order, and other columns and blank rows are ignored. The header may be
  separated by commas, semicolons, tabs or bars. A column that's used may not be repeated.
- A quoted cell may have several lines. But if two of its row's lines each read as a row, it's refused,
  since stray quotes such as ditto marks would hide all but one of them.
