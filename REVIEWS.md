# Reviews

## 2027-01-08, at b8a2b65

One small bug, in reading a sheet that was typed by hand. None in the verdicts, limits or forecasts.

Tried, through the built program:

- 3,000 random plans of up to 200 files, with and without `--close`, against a separate model with
  exact limits. The limits, verdicts, clean files needed, forecasts and `auto`'s number all agreed,
  as did each advised maximum under 130. The same results in a properly quoted sheet, with awkward
  text in the other columns, gave the same report and chart each time.
- Every sheet body of up to seven quotes, commas, spaces, line ends and x's (97,656), against a
  reader written from NOTES.md. Only the bug below differed.
- Latin-1, UTF-16, a 5 MB cell, 300,000 columns, a sheet that's cut short, given twice or inside
  another, `--svg` onto a sheet through links, a full output, and the report piped back in.
- Extreme rates and risks, maximums from 1 to 1,000,000, and seven charts by eye.

Unless they say otherwise, the cases below use this plan, under which three errors in the first
three files reject:

    --acceptable 2% --unacceptable 8% --reject-risk 5% --accept-risk 10% --max-sample 150
    --column Result --results-file sheet.csv

### Bug

1. **A sheet with a missing quote isn't refused, and an error is lost without warning.**

       Customer,Result,Note
       A,x,
       B,x,
       "Mill Lane,x," Unsigned"

   - Right: exit 2, naming row 4. NOTES.md refuses "more text after a quoted part that … ends in a
     comma", and its rule 8 has every result read or the input refused. With the quote after `Lane`
     put back, the batch is rejected.
   - Seen: exit 0, with `No verdict yet: 2 errors in 2 files` and `80 more clean files would accept
     the batch`. Without the space before `Unsigned`, it's refused as it should be.
   - The last rows `"Mill Lane, x, "Unsigned"` and `"Mill Lane,x,5" binder` lose the error too. They
     aren't in NOTES.md's list of refusals, but they aren't valid CSV, and rule 8 covers them.
   - A harmless note such as `"Smith," he said` is read as well, though NOTES.md says it's refused.

### For the owner to decide

Each follows the ticket, README.md or NOTES.md, or isn't covered by them, but could hurt a user.

1. **Ditto marks typed into the CSV hide a row, and can reverse the verdict.** The rows
   `L-1,x,Unsigned`, `L-2,x,"` and `L-3,x,"`, and then 80 clean ones, give `Stop and accept: 2 errors
   in 82 files`. With `same` for each mark, the batch is rejected at file 3. It's valid CSV for a note
   of two lines. A spreadsheet saves the mark as `""""`, which is read properly.
2. **A row with more cells than headings is read,** so an unquoted comma can hide a result. Under
   `File,Customer,Note,Result`, a last row of `L-3,Mill Lane, Ltd,,x` is taken as unchecked.
3. **A sheet that's named twice counts twice.** A sheet of just two errors then gives `Stop and
   reject: 3 errors in 3 files`, with no warning.
4. **A skipped file refuses the whole sheet,** though the ticket says that its row adds no result.
   That's NOTES.md's open question. It's so even after the verdict: `x`, `x`, `x`, a blank and `ok`
   give exit 2 and no report.
5. **The chart can replace a sheet that came through a pipe.** `cat sheet.csv | when-to-stop …
   --results-file - --svg sheet.csv` loses the sheet, as NOTES.md warns.
6. **Without `--column`, some gaps go unnoticed,** as README.md warns. 35 `ok`s, a gap shown by a blank
   line, a tab or a line's last commas, and one more `ok` accept at file 36, which wasn't checked.
7. **Very close rates are slow,** as README.md warns. 5% against 5.01%, with both risks 5% and a
   maximum of a million, took 6 s, or 74 s on four cores with a chart.
