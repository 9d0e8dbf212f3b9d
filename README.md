# stock-months

Turns clinics' stock reports into months of supply, likely waste and an order in whole cartons. It
converts mixed packs by each batch's own sizes, and allows for empty shelves, expiry dates and stock
that was sent since the count.

    stet build -o tmp/stock-months
    tmp/stock-months example --on 2027-01-07

That prints a table like this for each clinic. Order is in cartons, and the other amounts in tablets.

    Hillside on 2027-01-07: cartons to deliver on 2027-01-15, to last until 2027-02-15 + 30 days
    Item                Counted     On hand  Daily use  Months  Waste  Order  Carton of
    Amoxicillin 250 mg  2026-12-31     2760      20.00     1.7   1580      1       1000
    Amoxicillin 500 mg  2026-12-31       95      30.00     0.0      0      4        500
    Paracetamol 500 mg  2026-12-31     6000      50.00     3.7      0      0       2000
    * Amoxicillin 250 mg: likely waste of 1,580 tablets in batch AX41, expiry 2027-01-31
    * Amoxicillin 500 mg: runs short for 7 days before the delivery

| Option | Meaning |
|-|-|
| `--on DATE` | Plan as of the end of this day, and not today |
| `--buffer-days DAYS` | Days of extra stock to order (30 by default) |
| `--recent-periods N` | Take daily use from each item's N latest periods, and not all |
| `--csv` | Print CSV, with a row for each clinic and item |

It exits with 1 for bad rows, which it lists by file and line, with 2 for a bad option or a file
that can't be read, with 3 if output was lost, and with 141 if its pipe was closed.

## Input
The folder holds four UTF-8 CSV files, as example/ does, and may hold shipments.csv too. Dates are
written as 2027-01-31. A link that leads out of the folder isn't followed.

| File | Columns | One row for each |
|-|-|-|
| items.csv | medicine, strength, tablets_per_carton | item, with the carton that it's ordered in |
| batches.csv | medicine, strength, batch, expiry, tablets_per_strip, tablets_per_bottle, tablets_per_carton | batch. Leave a size blank if there's no such pack. An expiry of 2027-01 means the month's last day |
| deliveries.csv | clinic, date | delivery. A clinic that reports needs at least two still to come |
| reports.csv | clinic, medicine, strength, batch, from, to, days_empty, used, left | batch that a clinic held in a period |
| shipments.csv | clinic, medicine, strength, batch, arrives, quantity | batch that reaches a clinic on a day |

In every file, a row or header is one line, so no cell may hold a line break. A line that ends inside
quotes, as one with a ditto mark may, is refused with `a quote isn't closed on this line`. The next line
is checked as a row of its own, though a bad header ends the checking. Quotes that pair up within a line
are read as CSV's own, even if they were meant as ditto marks. Lines end in LF or CR LF.

deliveries.csv is the only list of clinics, so a misspelt clinic there counts as another clinic, and the
real one loses that delivery. If the delivery is still to come, standard error says that the misspelt
clinic has no reports. If it's past, there's no message.

In a report:
- The period includes both `from` and `to`, and can be of any length.
- `days_empty` is the days on which the clinic had none of the item to give out, in any batch. A day
  with only expired stock is an empty day. It's the same on each of that item's rows for the period.
- `used` is what was dispensed, without losses or transfers, and `left` is the count at the end of
  `to`. Write each as `0` or as in `2 cartons + 1 bottle + 3 strips + 5 tablets`.
- If the clinic had no batch at all, leave `batch` blank, and write 0 for both. Every day of that
  period is empty.

An item's period is *doubtful* if, over all its rows, nothing was used, nothing is left of any batch
that was in date on its first day, and `days_empty` is less than its length. A batch is in date on
its expiry date.
- If it lists no batch that was in date on its first day, it's refused.
- If it lists one, the stock may have been lost or transferred. The figures are kept, and a note
  asks you to check `days_empty`.

In any period that isn't refused, `days_empty` is believed.

## Recent periods
Say that a clinic used 50 tablets a day until September, and 100 a day in its three monthly reports
since. Its whole year gives 62.61 a day, and `--recent-periods 3` gives 100.00. Months, waste, the order
and their notes all follow from that. N is any whole number, 1 or more.

Each item at each clinic goes by its own N latest periods, by date, or by all if it has no more. A period
counts once, however long it is and however many batches it lists. Every row is still checked, and the
date of the count, on hand, sent and the notes on weak reports don't change.

**An empty shelf still never lowers daily use.** A period that was empty on every day is one of the N,
unless leaving out one or more such periods would give a higher daily use, or one where there was none.
Then the highest is used. So with N = 2, and periods of 30 days:

| Tablets a day, earliest period first | Daily use |
|-|-|
| 50, 100, empty | 100.00 |
| 100, 50, empty | 75.00, as it was before the empty period |
| 50, 100, empty, empty | 100.00, as it was before the second |

**A few days in stock never lower it either.** Add up the days in stock of the item's N latest periods,
with wholly empty ones among the N. If that's fewer than 7, daily use is the higher of two exact rates:
the one above, and that of all periods. No note says so. Say that a clinic used 100 a day in October and
November, and then nothing, as it was empty until 31 December. With N = 1 it gets 98.39 a day, and not
0.00. At 7 days or more the latest periods are believed, however little was used.

## Shipments
Add this shipments.csv to a copy of example/:

    clinic,medicine,strength,batch,arrives,quantity
    Hillside,Amoxicillin,500 mg,AY08,2027-01-04,3 cartons

Hillside no longer runs short of that item, and needs 2 cartons and not 4:

    Item                Counted     On hand  Sent  Daily use  Months  Waste  Order  Carton of
    Amoxicillin 250 mg  2026-12-31     2760     0      20.00     1.7   1580      1       1000
    Amoxicillin 500 mg  2026-12-31       95  1500      30.00     1.5      0      2        500
    Paracetamol 500 mg  2026-12-31     6000     0      50.00     3.7      0      0       2000

Whenever the file is there, tables have the column `Sent`, and CSV has `tablets_sent` after
`tablets_on_hand`. It's the tablets of all shipments that arrive after the item's latest count. Each
can be used from the start of its day, and never earlier. A shipment that arrives on or before the
count adds nothing, and none changes daily use or on hand.

The file is checked after reports.csv, by the same rules for names, quantities and bad rows. A quantity
uses its batch's own pack sizes, and `arrives` is any date, past or future. A blank batch is refused,
and so is a second row for one clinic, item, batch and day.

**A file that would be overlooked.** If shipments.csv isn't found, but the folder has an entry of that
name in any letter case, such as Shipments.csv or a broken link, there's no plan. The exit code is 2, and
the message names the entry as it's spelled. Looking for one needs permission to list the folder. A file
by any other name, such as shipment.csv or shipments.csv.txt, is ignored with no message. So is a
Shipments.csv beside a readable shipments.csv.

**A delivery with no row.** An item gets this note for the first delivery after its count, up to the day
of the plan, for which shipments.csv has no row with that clinic and date, for any item:

    the delivery of 2027-01-05 came after the count, so the order may be too large

**A late lorry.** A shipment with tablets gets this note if it arrives within the item's latest period,
and that period doesn't list its batch. The note changes no figure. These follow the notes on forgotten
rows (see below), by date and then by name.

    batch NEW was due on 2026-11-29, and is missing from the latest count

**An item with no reports.** It gets no row, even if it has shipments. Then this is said once on
standard error, and the exit code is still 0:

    Hillside has no reports of Zinc 20 mg, so its shipments aren't counted

## Notes on weak reports
These say that a report needs checking. They change no figure, and refuse nothing.

**The last batch expired.** A period that lists a batch and isn't doubtful gets this note, however old
it is, if its days after the latest expiry of its batches are more than `days_empty`:

    from 2026-12-01 to 2026-12-31 no batch was in date for 26 days, so check days_empty

A batch counts only if the period used or left some of it, so a row of zeros doesn't. But one tablet is
enough, and then the batch counts until it expires, even if it came late or ran out early.

**A forgotten row.** A batch that an item's latest period doesn't list is taken to be gone. It gets
this note if the period before left tablets of it, and it expires after the latest count:

    batch NEW had 5,000 tablets on 2026-11-30, and is missing from the latest count

Only those two periods are compared, so a batch that dropped out earlier gets no note. Nor does one
with a row of zeros.

**An old count.** An item gets this note if its latest count is more than 90 days before the day of
the plan, whatever deliveries.csv holds. At 90 days it gets none.

    the count is 91 days old

**A wrong year.** Each period of more than 366 days gets this note, however old or empty it is, with or
without `--recent-periods`. These come after all of the item's other notes, earliest first.

    the period from 2025-12-01 to 2026-12-31 is over a year long, so check its dates

The period still counts as it's written. A wrong date that leaves it at 366 days or fewer gets no such note.

## How it's worked out
From the latest count on, each day's demand takes the stock that has arrived and is in date, first by
expiry and then by name. A day that isn't fully supplied is *short*, and its unmet demand is lost.
- **Daily use** is all that was used, divided by all the days that the item was on the shelf, in
  every period or in those that `--recent-periods` chooses.
- **Waste** is what's on hand or sent, and won't be used by its expiry date. So a shipment that arrives
  expired is all waste. The batches' exact use is added up by expiry and name, and each running total
  is rounded down to whole tablets. A batch gets one note, for what was counted and sent together.
- **Months** run from the day after the plan up to the first short day, in months of 30 days. Stock that
  comes after that gap adds none.
- **"Runs short"** counts every short day between the plan and the delivery, consecutive or not.
- **The order** arrives with the next delivery, and is used last. It's the fewest cartons that leave no
  day short until the delivery after it, plus the buffer.

A figure that can't be known is `?`, or an empty cell in CSV, and a note says why. An item that was
empty on every reported day has no rate, and so no daily use or order. If any tablet that's on hand or
sent could be used on some day after the count, its months and waste are unknown too. Otherwise it has
0.0 months and is all waste. NOTES.md has the smaller rules.

## What's proved, and what's tested
### Proved
These hold whenever the program finishes without crashing. They begin at a row that has been read from
its file, and end before the plan is printed. An empty day is one that `days_empty` reports.

From rows to periods:
- A name finds only that clinic, or that medicine and strength. A batch has the pack sizes and expiry
  of a row of batches.csv for the same batch, medicine and strength.
- Converting counts of packs to tablets is exact. It's refused only if a pack has no size or the
  total is too large to hold.
- Recording a report's row adds just its tablets, by its own batch's sizes, to its period's use,
  batches and on hand. It changes nothing for another clinic, medicine, strength or period.
- Recording a row fails if and only if it has an unknown name or an impossible period, can't be
  converted or counted, or contradicts itself or its period's earlier rows. Then there's no plan.
- No plan uses a period that ends after the day of the plan. That such a row is refused, and not just
  skipped, is only tested. So is that no other row is refused before it's recorded.
- Recording a shipment's row adds just its tablets, by its own batch's sizes, to its own clinic and
  item. It fails if and only if it has an unknown name, can't be converted, or repeats an earlier row's
  clinic, item, batch and day. Then there's no plan.

From periods to the plan:
- An item's periods are refused if and only if two overlap, their total use is too large to hold, or
  one is doubtful and lists no batch in date.
- Without `--recent-periods`, the rate is all the tablets used over all the days in stock. A period that
  lists no batch in date and used nothing adds no days, and all the others count in full. A wholly empty
  period leaves the rate unchanged.
- With it, the rate is pooled from the item's N latest periods by date, or all if it has no more. For each
  of those that's wholly empty, it may reach back to one more that had stock. If the N had fewer than 7
  days in stock, it may pool all the periods. The highest of those pooled rates is used, so with fewer than
  7 days the option never lowers the rate. Nor does adding a wholly empty period, at any number of days.
- Either way, there's no rate if and only if every reported day was empty. Adding empty days to a period,
  or marking more of its days as empty, never lowers the rate.
- The option never changes the date of the count, on hand, sent, or whether an item's reports are refused.
  The rules below hold with or without it.
- Each item that's recorded for a clinic is in that clinic's plan exactly once. It's assessed from
  its latest period's batches and date, at its own rate, and that date is never after the plan's.
- Its own shipments count if and only if they arrive after that date. None changes its rate or on hand.
- A clinic's plan is for its own next two deliveries. Once the files are accepted, a plan is refused
  if and only if a clinic that reported has fewer than two.

The figures. These rules take the stock in order of expiry, and let each counted batch or shipment meet
the earliest demand that's still unmet from its arrival to its expiry. That this is the same as handing
out tablets day by day is only tested, as is going by name when batches expire together.
- If there's a rate, the usable tablets and the waste add up to what's on hand plus what's sent. The
  usable tablets are rounded down as "How it's worked out" says.
- No tablet supplies a day before it arrives or after it expires, or is used twice: the demand that's met
  in any run of days is at most the tablets that had arrived and were in date on one of them.
- The supply lasts up to the first short day after the plan. The days that an item runs short are just
  the short days between the plan and the delivery.
- The order is the fewest whole cartons that meet the unmet demand in the time that it covers.
- With a rate, one more shipment never makes an item's order larger, or its months fewer.
- The supply never outlasts the last expiry date, and a clinic that uses an item is sent some if all
  its stock, on hand or sent, will expire before the delivery.
- If nothing arrives later than the day after the count, there's a second check, by expiry dates alone.
  What's usable is used by its expiry date, and there's waste only if not one more tablet could be. A day
  counts as supplied if and only if stock that's in date meets all demand until then. Cartons are
  ordered if and only if that stock doesn't last for the time that the order covers.
- The months, waste and order that are passed on for printing are those that were worked out. With no rate,
  the order has no figure.
- Months round down to a tenth, and daily use rounds up to a hundredth.
- With no rate, months and waste have figures if and only if no tablet on hand or sent could be used on
  a day after the count. They're 0.0 and all that's on hand or sent, which is the waste that every rate
  would give.

Weak reports:
- If an item's periods aren't refused, one is flagged if and only if it's doubtful, or claims more days
  in stock than it had a batch in date, counting only batches that it used or left some of. A doubtful
  one is flagged only as doubtful. For any other, the number of days after their latest expiry is exact.
- Apart from that, a period is flagged as over a year long if and only if it has more than 366 days.
- A batch is flagged as missing if and only if the period before the latest left tablets of it, the
  latest doesn't list it, and it expires after the latest count. Its tablets and date are the earlier
  period's.
- A shipment is flagged as missing if and only if it has tablets, arrives within the latest period, and
  that period doesn't list its batch.
- A count is flagged as old, with its age, if and only if it's more than 90 days before the plan.
- Whatever is flagged gets a note, which is passed on for printing, with or without a rate.

### Only tested
- Reading the files: that each nonblank line is recorded once as its own row or refused, and reading dates,
  numbers and written quantities. The claims use the same readers for quantities and expiry dates as the code.
- That shipments in another letter case, or behind a broken link, stop the plan.
- That an item gets the carton in items.csv, and which rows of items.csv, batches.csv and
  deliveries.csv are refused. So too that a shipment's batch can't be blank.
- Reading and passing on the options.
- Printing the plan: that every clinic, item and note appears just once, that each cell is in its column,
  and writing out the daily use. So too naming the clinics that sent no report, and the items that have
  shipments and no reports.
- The words, numbers and order of all notes, and choosing those that aren't about weak reports. That
  includes which delivery is named, and adding up a batch's waste for its note.
- The order of clinics, items and problems, each problem's words and line, and the exit codes.

src/model.tests compares every printed figure and note, in tables and CSV, with a model that hands out
tablets day by day. It draws three clinics and three items, batches that come and go, shipments, and rows
in any order, with and without `--recent-periods`. Another test checks through the command which periods
are refused or get a note on `days_empty`. Others draw lines with stray quotes, and folders with entries
named like shipments.csv. A script runs 600,000 report rows, which take about a second and 370 MB, or
420 MB if each gets a note. It also runs them with ditto marks, and runs `--recent-periods` on them and on
as many periods of one item. Another adds as many shipments, dated up to 9999, which takes about a second
and 490 MB.
