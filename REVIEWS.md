# Reviews

## 2027-01-07, of 0612210
**No bug was found.** All of this was tried on the built program:
- The 31 given cases, and 12,000 random items against a separate day-by-day model in exact fractions.
  Those had mixed packs, empty periods, shipments and `--recent-periods`, with rows and columns in any
  order and each separator. Every figure agreed.
- Odd numbers, dates, quantities and names; stray quotes; other encodings and line endings; a file that's
  empty, doubled, cut short, a pipe or a link; bad options; time zones; and a closed output.
- The largest quantities, buffer and dates; 600,000 rows that were wide, bad or had stray quotes;
  200,000 batches of one item; and ten years of daily deliveries. None panicked or took two seconds.

### For the owner to decide
Each of these follows README.md or NOTES.md, but could hurt a clinic. The exit code is 0 in all of them.
They're planned on 2027-01-07, with deliveries on 01-15 and 02-15 and cartons of 100. Unless it says
otherwise, the clinic used 10 a day in December, has 200 tablets left, and so needs 6 cartons.

1. **With `--recent-periods`, a period that was nearly all empty can set the rate.** November used 100 a
   day. The next 30 days were empty on 29, and the last 3 tablets went on the other. At N = 1, daily use
   is 3.00 and the order is 2 cartons, and no note questions the rate. Without the option it's 60
   cartons, and if all 30 days were empty it's 61. A doubtful latest period orders 0, but has its note.
2. **Two ditto marks can still hide a row, if that row has a mistake of its own.** These rows, under a
   header that ends in `remarks`, are read as one with a remark of two lines:

       H,M,5 mg,A,2026-12-01,2026-12-31,0,31 strips,2 cartons,"
       H,M,5 mg,B,2026-12-01,2026-12-31,,0,50 cartons,"

   Batch B's 5,000 tablets are lost with no message, and the order is 6 cartons and not 0. With only the
   marks, or only the blank `days_empty`, the file is refused. Ditto marks for the clinic in
   deliveries.csv drop those dates too, and standard error only names a garbled clinic with no reports.
3. **`--recent-periods` departs from its ticket when a period is wholly empty** (the open question in
   NOTES.md). At N = 2, "100, empty, 50" a day gives 75.00, where the ticket's words give 50.00.
4. **A shipments.csv that's a broken link counts as no file.** With 3 cartons sent on 01-04, the order is
   6 and not 3. The only sign is that there's no `Sent` column. So too for `Shipments.csv`, where the
   case of a file's name matters.
5. **A late lorry gets no note if the clinic already had that batch.** 50 cartons were due on 12-30, and
   came on 01-02, after the count. With the first date in shipments.csv, the order is 6 and not 0.
6. **One item's shipment silences the note on a delivery for every item.** With a delivery on 01-05 and
   a row for only one item, another whose row was forgotten is ordered in full, with no note.
7. **A row of zeros silences "no batch was in date".** The only batch with stock expired on 12-05, after
   500 were used, and `days_empty` is 0. Daily use is 16.13 and not 100. There's a note to check it, but
   not if the period also has a row of zeros for a batch in date.
8. **A forgotten batch is noted for only one period.** 5,000 tablets that were counted in September, and
   left out of October's report and those after it, are taken to be gone with no note in January.
