# Reviews

## 2027-01-07, of 85f70a7
**One bug was found.** The cases here are planned on 2027-01-07, for cartons of 100 and batches that expire
in 2029, with strips of 10. Unless it says otherwise, the deliveries are on 01-15 and 02-15.

### Bug: three ditto marks in a row hide the next row, with no message
The input is this reports.csv. The marks are all in columns that the program ignores, and unlike gap 2 of
the review below, no row has a mistake of its own.

    clinic,medicine,strength,batch,from,to,days_empty,used,left,counted_by,checked_by,remarks
    H,M,5 mg,A,2026-10-01,2026-10-31,0,31 strips,53 cartons,Ann,Joe,ok
    H,M,5 mg,A,2026-11-01,2026-11-30,0,30 strips,50 cartons,",","
    H,M,5 mg,A,2026-12-01,2026-12-31,0,50 cartons,0,",","

**The right answer** is to refuse it at line 3, as happens with one mark in each row. NOTES.md says that
rows joined by "stray quotes such as ditto marks" are refused, and rule 15 that every period counts. With
names in place of the marks, the clinic has 0 on hand, runs short for 7 days and needs 38 cartons.

**The program** drops December, and exits with 0, with no note and nothing on standard error. So a clinic
with an empty shelf is shown with 15.4 months of supply, and is sent nothing:

    Item    Counted     On hand  Daily use  Months  Waste  Order  Carton of
    M 5 mg  2026-11-30     5000      10.00    15.4      0      0        100

The same silent loss was seen in these. The clinic used 10 a day in December, and has 200 tablets left.
- deliveries.csv, with three more columns, and the rows `H,2026-12-15,",","` and `H,2027-01-15,",","`
  before plain ones for 02-15 and 03-15. The order is for 02-15, and the delivery of 01-15 gets none.
- shipments.csv, with three more columns, and the rows `H,M,5 mg,A,2027-01-04,1 carton,",","` and
  `H,M,5 mg,B,2027-01-04,5 cartons,",","`. Sent is 100 and not 600, and the order is 5 and not 0.
- reports.csv, with five or seven marks in each row, or with `",","` in one and `ok,",ok` in the other,
  either way round. So too, with two more columns, if one row ends in `",ok` and the next in `5",""`.

Two, four or six marks in each row are refused. A mark that's quoted properly, as `""""`, is read rightly.

### What else was tried
All on the built program, and none of it showed another bug:
- 10,820 mixes of stray and proper quotes, over two rows and up to three ignored columns. The 108 that
  gave a wrong plan all had several such columns.
- 3,000 random items, with shipments, and with and without `--recent-periods`. Moving every date (to a leap
  day, 1970, 2038, 2100 and 9998), dropping other items and repeating deliveries changed nothing. Packs a
  billion times larger changed no months or order, and a longer buffer only raised orders.
- Numbers and dates as spreadsheets write them; batches named `NA`, `null` or `007`; formulas and unseen
  characters in names; odd folder names; links in and out of the folder; and a plan fed back as reports.
- 100,000 clinics, items at one clinic, lines in one remark, or shipments whose dates nest. None took a second.

### For the owner to decide
These follow README.md or NOTES.md. The clinic is again the one with 200 tablets, which needs 6 cartons.

1. **A wrong year in `from` passes in silence**, if it overlaps no other period. With 2025-12-01 for
   2026-12-01, daily use is 0.79, there are 8.2 months, and the order is 0.
2. **A misspelt clinic in deliveries.csv loses that delivery.** With `Hil side` for `Hill side` on 01-15,
   and a delivery on 03-15 too, the order is for 02-15. Standard error only says that `Hil side` has no
   reports, and the exit code is 0. On a past delivery, such as 01-05, there's no message at all, and the
   note that the order may be too large is lost.
3. **A proper cell of two lines can be refused as a stray quote.** In items.csv, with a fourth column for
   the supplier, `"Acme` and then `Unit 4, Mill Road, 10115, Berlin"` on the next line stops the whole plan.

## 2027-01-07, of 0612210
**No bug was found.** All of this was tried on the built program:
- The 31 given cases, and 12,000 random items against a separate day-by-day model in exact fractions.
  Those had mixed packs, empty periods, shipments and `--recent-periods`, with rows and columns in any
  order and each separator. Every figure agreed.
- Odd numbers, dates, quantities and names; stray quotes; other encodings and line endings; a file that's
  empty, doubled, cut short, a pipe or a link; bad options; time zones; and a closed output.
- The largest quantities, buffer and dates; 600,000 rows that were wide, bad or had stray quotes;
  200,000 batches of one item; and ten years of daily deliveries. None panicked or took two seconds.

### For the owner to decide
Each of these follows README.md or NOTES.md, but could hurt a clinic. The exit code is 0 in all of them.
They're planned on 2027-01-07, with deliveries on 01-15 and 02-15 and cartons of 100. Unless it says
otherwise, the clinic used 10 a day in December, has 200 tablets left, and so needs 6 cartons.

1. **With `--recent-periods`, a period that was nearly all empty can set the rate.** November used 100 a
   day. The next 30 days were empty on 29, and the last 3 tablets went on the other. At N = 1, daily use
   is 3.00 and the order is 2 cartons, and no note questions the rate. Without the option it's 60
   cartons, and if all 30 days were empty it's 61. A doubtful latest period orders 0, but has its note.
2. **Two ditto marks can still hide a row, if that row has a mistake of its own.** These rows, under a
   header that ends in `remarks`, are read as one with a remark of two lines:

       H,M,5 mg,A,2026-12-01,2026-12-31,0,31 strips,2 cartons,"
       H,M,5 mg,B,2026-12-01,2026-12-31,,0,50 cartons,"

   Batch B's 5,000 tablets are lost with no message, and the order is 6 cartons and not 0. With only the
   marks, or only the blank `days_empty`, the file is refused. Ditto marks for the clinic in
   deliveries.csv drop those dates too, and standard error only names a garbled clinic with no reports.
3. **`--recent-periods` departs from its ticket when a period is wholly empty** (the open question in
   NOTES.md). At N = 2, "100, empty, 50" a day gives 75.00, where the ticket's words give 50.00.
4. **A shipments.csv that's a broken link counts as no file.** With 3 cartons sent on 01-04, the order is
   6 and not 3. The only sign is that there's no `Sent` column. So too for `Shipments.csv`, where the
   case of a file's name matters.
5. **A late lorry gets no note if the clinic already had that batch.** 50 cartons were due on 12-30, and
   came on 01-02, after the count. With the first date in shipments.csv, the order is 6 and not 0.
6. **One item's shipment silences the note on a delivery for every item.** With a delivery on 01-05 and
   a row for only one item, another whose row was forgotten is ordered in full, with no note.
7. **A row of zeros silences "no batch was in date".** The only batch with stock expired on 12-05, after
   500 were used, and `days_empty` is 0. Daily use is 16.13 and not 100. There's a note to check it, but
   not if the period also has a row of zeros for a batch in date.
8. **A forgotten batch is noted for only one period.** 5,000 tablets that were counted in September, and
   left out of October's report and those after it, are taken to be gone with no note in January.
