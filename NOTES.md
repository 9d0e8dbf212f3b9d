# Notes

## Open questions
- What if shipments.csv isn't found, and the folder's files can be read but its names can't be listed?
  A Shipments.csv can't then be ruled out, so for now there's no plan, and the exit code is 2.

## Rules that must always hold
1. Days with an empty shelf never lower the estimated rate of use, with or without `--recent-periods`.
2. Stock that's expected to expire before it's used doesn't count as cover.
3. Different strengths are never combined.
4. Converting packs never gains or loses a tablet.
5. If there is a rate of use, on hand plus sent is exactly what's expected to be used plus the waste.
   No tablet is counted twice.
6. An order is the fewest whole cartons that keep the clinic supplied for the time that it covers.
7. Reports that contradict each other, or can't be converted, are refused and never guessed at.
8. A period in which a clinic had no batch in date, and used nothing, never lowers its rate of use.
9. A doubtful period (see README.md) never passes in silence, whatever the order of the rows.
10. A period that claims more days in stock than it had a batch in date never passes in silence,
    whatever the order of the rows.
11. Tablets that the period before the latest left, and that expire after the latest count, never
    drop out without a row or a note for their batch.
12. With no rate, a figure for waste is shown only if it would be the same at every rate.
13. No tablet supplies a day before it arrives or after it expires.
14. One more shipment never makes an order larger, or the months fewer.
15. Without `--recent-periods`, every period that's given counts towards the rate, however old.
16. `--recent-periods` never changes the date of the count, on hand or sent, or which reports are refused.
17. Every nonblank line after a header is read as its own row, or there's no plan.
18. With fewer than 7 days in stock in an item's N latest periods, `--recent-periods` never lowers its
    daily use.

## Other rules
- A shipment counts only if it arrives after its item's latest count, and then from the start of its
  day. It never changes daily use or on hand.
- If a delivery date falls between the count and the day of the plan, the item gets a note that its
  order may be too large. It names the first for which shipments.csv has no row with that clinic and date.
- A shipment of 0 is still a row. It silences that note, can't be repeated, and is named on standard
  error if its item was never reported.
- A shipment with tablets that arrives within the latest period gets a note if that period doesn't list
  its batch, even if the batch has expired. A row of zeros lists it.
- shipments.csv is checked after all of reports.csv, and before a clinic is refused for having too few
  deliveries. Every row is checked, even one that adds nothing. If the file is there and can't be read,
  or has no header, there's no plan.
- If shipments.csv isn't found, every entry of that name in any letter case is named, in one message.
  That comes before any row is checked.
- Each shipment has to fit the limit on a quantity, but their total has no limit.
- An item whose shelf was empty on every reported day has no rate of use, and borrows none from other
  clinics. Its order is left open, with a note, and is never shown as 0.
- An order covers the time from the next delivery to the one after it, plus a buffer that is 30 days
  unless the user says otherwise.
- Ordered cartons are used last. They're taken to outlast the clinic's stock, its shipments and the time
  that the order covers.
- `days_empty` is believed in every period that isn't refused. One that isn't doubtful gets a note,
  however old, if more of its days than that come after the latest expiry of the batches that it used or
  left some of.
- A latest count that's more than 90 days before the day of the plan gets a note, whatever the delivery
  calendar holds.
- Days between periods don't count towards the rate.
- The notes on weak reports ignore `--recent-periods N`, and so does the limit on an item's total use.
- N has no upper limit, and may have a + or zeros before it.
- An item's periods may not overlap at one clinic, or end after the day of the plan.
- The stock is what the item's latest period lists. A batch that it leaves out is taken to be gone. That
  batch gets a note if the period just before left tablets of it, and it expires after the latest count.
- On hand is the count as reported, including any that has expired. Waste is all that's on hand or sent
  and won't be used, even if it has expired already or arrives after the time that the order covers.
- A batch can be used on its expiry date. Of those that expire together, the first by name goes first.
- A delivery can be used on the day that it comes. It's too late to order for one on the day of the plan.
- A day that's only partly supplied uses up what there is, and counts as short. Months end at the first
  short day after the plan, whatever ran short before it.
- Months are rounded down to a tenth. Daily use is shown rounded up to a hundredth, but all else is
  worked out from the exact rate.
- Waste is rounded up to whole tablets, and that rounding never shortens the supply. So an item that's
  expected to use less than a tablet before it expires is all waste, though it's supplied until then.
- An item that was in stock and never used has no figure for months, is all waste, and isn't ordered.
- With no rate of use, months and waste are unknown too, unless no tablet on hand or sent could be used
  on any day after the count. Then there are 0.0 months, and all of it is waste, with a note for each
  batch with tablets.
- Names of clinics, medicines, batches and columns match in any case. A strength has to be written
  exactly as in items.csv, so 500mg is refused if that has 500 mg.
- A number with no unit is refused, except 0. So are fractions and thousands separators.
- One bad row stops the whole plan. The bad rows of the first file that has any are listed together,
  and overlaps and periods with no batch in date are looked for once the rows are good.
- Every period that's refused for having no batch in date is listed, at its first line, item by item
  and earliest first. An item whose periods overlap gets only its earliest overlap's problem.
- An item's notes come in this order: no rate, no use or running short; waste; a delivery after the
  count; an old count; missing batches; missing shipments; both kinds of "check days_empty" together,
  earliest period first; and periods over a year long, earliest first. Notes on waste and on missing
  batches go by expiry, and those on missing shipments by date, and then all by name.
- A clinic with a delivery to come and no reports is named on standard error, and the exit code is
  still 0. An item that a clinic never reported isn't listed for it. If it has shipments, of any date,
  it's named there once, after those clinics, in the order of clinics and then of items.
- A control character in a name is printed as U+FFFD, except that CSV keeps tabs. In CSV, a name that a
  spreadsheet would run as a formula gets a ' before it.
- Clinics and items are sorted by name, and strengths as text.
- Columns may come in any order, and other columns and blank rows are ignored. The header may be
  separated by commas, semicolons, tabs or bars. A column that's used may not be repeated.
- A row is blank if each of its cells is, with or without quotes. A ditto mark isn't blank.
