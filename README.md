# stock-months

stock-months is a command that tells a medicine warehouse what to send to each of its clinics. It reads
the clinics' stock reports, which may mix tablets, strips, bottles and cartons, and may cover periods of any
length. For each item it prints the months of supply, the likely waste and an order in whole cartons,
allowing for empty shelves and expiry dates.

## Make a plan
From the top of this project, build the command and run it on the folder example/:

    stet build -o tmp/stock-months
    tmp/stock-months example --on 2027-01-07

It prints a table for each clinic:

    Hillside on 2027-01-07: cartons to deliver on 2027-01-15, to last until 2027-02-15 + 30 days
    Item                Counted     On hand  Daily use  Months  Waste  Order  Carton of
    Amoxicillin 250 mg  2026-12-31     2760      20.00     1.7   1580      1       1000
    Amoxicillin 500 mg  2026-12-31       95      30.00     0.0      0      4        500
    Paracetamol 500 mg  2026-12-31     6000      50.00     3.7      0      0       2000
    * Amoxicillin 250 mg: likely waste of 1,580 tablets in batch AX41, expiry 2027-01-31
    * Amoxicillin 500 mg: runs short for 7 days before the delivery

    Lakeview on 2027-01-07: cartons to deliver on 2027-01-20, to last until 2027-03-20 + 30 days
    Item                Counted     On hand  Daily use  Months  Waste  Order  Carton of
    Paracetamol 500 mg  2026-12-31     1500      40.00     1.0      0      2       2000
    Zinc sulfate 20 mg  2026-12-31        0          ?     0.0      0      ?        100
    * Zinc sulfate 20 mg: empty on every reported day, so decide this order by hand

| Option | What it does |
|-|-|
| `--on DATE` | Plans as of the end of this day, and not today |
| `--buffer-days DAYS` | Orders this many days of extra stock (30 by default) |
| `--recent-periods N` | Takes daily use from each item's N latest periods (see below) |
| `--csv` | Prints CSV, with a row for each clinic and item |

## Read the plan
The first row says that Hillside counted 2,760 tablets on 31 December, and uses 20 a day. But 1,580 will
expire unused, so the stock lasts only 1.7 months. The warehouse should deliver one carton of 1,000 on
15 January. The lines that begin with `*` are notes.

From the latest count on, each day's demand takes the stock that has arrived and is in date, first by expiry
and then by name. A batch is in date on its expiry date. A day that isn't fully supplied is *short*, and its
unmet demand is lost.

- **On hand** is the tablets at the latest count, including any that had expired.
- **Daily use** is all the tablets that were used, divided by the days that the item was on the shelf, in all
  its periods however old. It's shown rounded up to a hundredth.
- **Months** run from the day after the plan up to the first short day, so stock that comes after a gap adds
  none. They have 30 days, and are rounded down to a tenth.
- **Waste** is the tablets, on hand or sent, that won't be used by their expiry date. The running total of the
  batches' use is rounded down, so a tablet that's in doubt counts as waste.
- **Order** is the fewest cartons that leave no day short from the next delivery until the one after it, plus
  the buffer. Those cartons are used last, and **Carton of** gives their size.
- **"Runs short"** counts every short day between the plan and the delivery, consecutive or not.

A figure that can't be known is `?`, or an empty cell in CSV, and a note says why. An item that was empty on
every reported day has no daily use or order. Its months and waste are unknown too, unless no tablet could be
used on any day after the count. Then it has 0.0 months and is all waste.

## Use your own data
Put four UTF-8 CSV files in a folder, as in example/. The fifth, shipments.csv, is optional. Write dates as
2027-01-31, and quantities as `0` or as in `2 cartons + 1 bottle + 3 strips + 5 tablets`.

| File | Columns | What a row is |
|-|-|-|
| items.csv | medicine, strength, tablets_per_carton | An item, with the carton that it's ordered in |
| batches.csv | medicine, strength, batch, expiry, tablets_per_strip, tablets_per_bottle, tablets_per_carton | A batch, with its own pack sizes |
| deliveries.csv | clinic, date | A delivery |
| reports.csv | clinic, medicine, strength, batch, from, to, days_empty, used, left | A batch that a clinic held in a period |
| shipments.csv | clinic, medicine, strength, batch, arrives, quantity | A batch that reaches a clinic on a day |

- Leave a pack size blank if the batch has no such pack. An expiry of 2027-01 means the month's last day.
- A clinic that reports needs at least two deliveries still to come.
- A period includes both `from` and `to`. An item's periods at one clinic may not overlap, or end after the
  day of the plan.
- `days_empty` counts the days on which the clinic had none of the item to give out, or only expired stock.
  It's the same on each of the item's rows for that period, and is believed unless the period is refused.
- `used` is what was dispensed, without losses or transfers, and `left` is the count at the end of `to`.
- If the clinic had no batch at all, leave `batch` blank, write 0 for both, and count every day as empty.

One bad row stops the whole plan. The command then lists the bad rows by file and line, and exits with 1. It
exits with 2 for a bad option or a file that can't be read, with 3 if output was lost, and with 141 if its
pipe was closed.

Watch for these limits:
- deliveries.csv is the only list of clinics, so a misspelt clinic there counts as another, and the real one
  loses that delivery. Standard error names any clinic that has no reports and a delivery to come, and the
  exit code is still 0. For a past delivery there's no message.
- A row or header is one line, ending in LF or CR LF, so no cell may hold a line break. A line that ends
  inside quotes, as one with a ditto mark may, is refused. The next line is still checked, unless the header
  was bad. Quotes that pair up within a line are read as CSV's own, even if they were meant as ditto marks.
- A link that leads out of the folder isn't followed.

## Count stock that was sent since the count
Add this shipments.csv to a copy of example/, and Hillside needs 2 cartons of that item and not 4:

    clinic,medicine,strength,batch,arrives,quantity
    Hillside,Amoxicillin,500 mg,AY08,2027-01-04,3 cartons

Whenever the file is there, tables have the column `Sent`, and CSV has `tablets_sent`. It holds the tablets that
arrive after the item's latest count, each of which can be used from the start of its day. Earlier shipments add
nothing, and none changes daily use or on hand. `arrives` may be any date. A blank batch is refused, and so is a
second row for one clinic, item, batch and day.

An item that a clinic never reported gets no row. If it has shipments, standard error says once that they aren't
counted, and the exit code is still 0.

If shipments.csv isn't found, but the folder has that name in another letter case or as a broken link, there's
no plan and the exit code is 2. Looking for one needs permission to list the folder. Any other name, such as
shipment.csv or shipments.csv.txt, is ignored with no message. So is a Shipments.csv beside a readable
shipments.csv.

## Follow a change in use
Say that a clinic used 50 tablets a day until September, and 100 in its three monthly reports since. Its whole
year gives 62.61 a day, and `--recent-periods 3` gives 100.00. N is a whole number, 1 or more. Each item at each
clinic goes by its own N latest periods, however long they are, or by all if it has no more. Every row is still
checked, and the notes in the next section don't change. Two rules protect a clinic that ran out:

- A wholly empty period is one of the N, unless leaving out one or more such periods gives a higher daily use,
  or one where there was none. Then the highest is used. So with N = 2, equal periods of 100 a day, 50 a day and
  an empty shelf give 75.00.
- If the N latest periods, empty ones included, have fewer than 7 days in stock between them, daily use is the
  higher of that rate and the rate of all periods. No note says so. At 7 days or more the latest periods are
  believed, however little was used.

## Notes that ask you to check the files
These notes change no figure.

| The note says | You get it when | Its limit |
|-|-|-|
| no usable stock shows … | A period is *doubtful*: it claims days in stock, but used nothing and left nothing of any batch that was in date on its first day. | The stock may have been lost or transferred, so `days_empty` is believed. The period is refused only if it lists no such batch. |
| no batch was in date for 26 days | Any other period, however old, has more days after its batches' latest expiry than `days_empty`. | A row of zeros doesn't count as a batch. But one tablet used or left is enough, even if the batch came late or ran out early. |
| batch NEW had 5,000 tablets … | The latest period leaves out a batch that expires after its count, and that the period before left tablets of. The batch is taken to be gone. | A batch that dropped out earlier, or has a row of zeros, gets no note. |
| batch NEW was due on … | A shipment with tablets arrives within the latest period, which doesn't list its batch. | A late lorry gets no note if the period lists that batch. |
| the delivery of … came after the count | A delivery falls after the count, up to the day of the plan, and shipments.csv has no row for that clinic and date. | Only the first is named, and a row for any item silences it. |
| the count is 91 days old | The latest count is more than 90 days before the plan, whatever deliveries.csv holds. | At 90 days there's no note. |
| the period … is over a year long | A period has more than 366 days, however old or empty it is. It still counts as written. | A wrong date that leaves 366 days or fewer gets no note. |

## What's proved, and what's only tested
The proofs hold whenever the program finishes without crashing. They begin at a row that has been read from
its file, and end before the plan is printed. An empty day is one that `days_empty` reports.

These are proved:
- Packs convert exactly, by their own batch's sizes. Recording a report or a shipment adds just its tablets to
  its own clinic, medicine and strength, so strengths are never combined.
- Recording a row fails just when it has an unknown name or an impossible period, can't be converted or counted,
  contradicts itself, or contradicts or repeats an earlier row. An item's periods are refused just when two overlap,
  their total use is too large to hold, or one is doubtful and lists no batch in date. Then there's no plan.
- An empty shelf never lowers daily use, which is unknown just when every reported day was empty.
- Daily use comes from the periods that are described above. `--recent-periods` never lowers it if the N latest
  had fewer than 7 days in stock, and never changes the count, sent, or whether an item's reports are refused.
- Each recorded item is in its clinic's plan once, from its latest count, the shipments after that and the
  clinic's next two deliveries. Accepted files give a plan unless a clinic that reported has fewer than two. No
  plan uses a period that ends after its day.
- No tablet is used twice, before it arrives or after it expires. If daily use is known, the usable tablets and
  the waste add up to on hand plus sent. If not, waste has a figure just when no tablet could be used.
- Months end at the first short day, "runs short" counts just the short days, and the order is the fewest whole
  cartons that meet the unmet demand. The figures round as described above.
- If daily use is known, one more shipment never makes an order larger or the months fewer.
- Each case in the table of notes, apart from the delivery, is flagged just when the table says. Whatever is
  flagged gets a note.

These are only tested:
- The proofs let each batch or shipment in turn, by expiry, meet the earliest demand that it can. Tests show that
  this is the same as handing out tablets day by day, and that batches that expire together go by name.
- The files and options are read rightly. That covers lines, dates, numbers and written quantities, for which the
  proofs rely on the program's own readers. It also covers each item's carton, and finding shipments.csv.
- The right rows of items.csv, batches.csv and deliveries.csv are refused. So are a report that ends after the day
  of the plan and a shipment with a blank batch, and no good row is refused before it's recorded.
- The plan is printed rightly. That covers its cells, the choice of the other notes, the words, numbers and order
  of all notes and messages, the order of clinics and items, and the exit codes.

On the largest tested input, 600,000 report rows take about a second and 370 MB, or 420 MB if each gets a note.
With as many shipments they take about a second and 490 MB.

## Change the program
Run `stet prove --thorough` and `stet test --thorough --scripts` before you commit. NOTES.md has the rules that
must always hold, and the smaller ones that this page leaves out.

Start reading at `make` in src/plan.stet. src/model.tests compares every printed figure and note with a model
that hands out tablets day by day. src/command_tests/ tries the whole command, with a file for each subject, and
the scripts in test/ run the largest inputs.
