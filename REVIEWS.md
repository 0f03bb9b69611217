# Reviews

## 2027-01-08, at b8a2b65

One small bug, in reading a sheet that was typed by hand. None in the verdicts, limits or forecasts.

Tried, through the built program:

- 3,000 random plans of up to 200 files, with and without `--close`, against a separate model with
  exact limits. The limits, verdicts, clean files needed, forecasts and `auto`'s number all agreed,
  as did each advised maximum under 130. The same results in a properly quoted sheet, with awkward
  text in the other columns, gave the same report and chart each time.
- Every sheet body of up to seven quotes, commas, spaces, line ends and x's (97,656), against a
  reader written from NOTES.md. Only the bug below differed.
- Latin-1, UTF-16, a 5 MB cell, 300,000 columns, a sheet that's cut short, given twice or inside
  another, `--svg` onto a sheet through links, a full output, and the report piped back in.
- Extreme rates and risks, maximums from 1 to 1,000,000, and seven charts by eye.

Unless they say otherwise, the cases below use this plan, under which three errors in the first
three files reject:

    --acceptable 2% --unacceptable 8% --reject-risk 5% --accept-risk 10% --max-sample 150
    --column Result --results-file sheet.csv

### Bug

1. **A sheet with a missing quote isn't refused, and an error is lost without warning.**

       Customer,Result,Note
       A,x,
       B,x,
       "Mill Lane,x," Unsigned"

   - Right: exit 2, naming row 4. NOTES.md refuses "more text after a quoted part that … ends in a
     comma", and its rule 8 has every result read or the input refused. With the quote after `Lane`
     put back, the batch is rejected.
   - Seen: exit 0, with `No verdict yet: 2 errors in 2 files` and `80 more clean files would accept
     the batch`. Without the space before `Unsigned`, it's refused as it should be.
   - The last rows `"Mill Lane, x, "Unsigned"` and `"Mill Lane,x,5" binder` lose the error too. They
     aren't in NOTES.md's list of refusals, but they aren't valid CSV, and rule 8 covers them.
   - A harmless note such as `"Smith," he said` is read as well, though NOTES.md says it's refused.

### For the owner to decide

Each follows the ticket, README.md or NOTES.md, or isn't covered by them, but could hurt a user.

1. **Ditto marks typed into the CSV hide a row, and can reverse the verdict.** The rows
   `L-1,x,Unsigned`, `L-2,x,"` and `L-3,x,"`, and then 80 clean ones, give `Stop and accept: 2 errors
   in 82 files`. With `same` for each mark, the batch is rejected at file 3. It's valid CSV for a note
   of two lines. A spreadsheet saves the mark as `""""`, which is read properly.
2. **A row with more cells than headings is read,** so an unquoted comma can hide a result. Under
   `File,Customer,Note,Result`, a last row of `L-3,Mill Lane, Ltd,,x` is taken as unchecked.
3. **A sheet that's named twice counts twice.** A sheet of just two errors then gives `Stop and
   reject: 3 errors in 3 files`, with no warning.
4. **A skipped file refuses the whole sheet,** though the ticket says that its row adds no result.
   That's NOTES.md's open question. It's so even after the verdict: `x`, `x`, `x`, a blank and `ok`
   give exit 2 and no report.
5. **The chart can replace a sheet that came through a pipe.** `cat sheet.csv | when-to-stop …
   --results-file - --svg sheet.csv` loses the sheet, as NOTES.md warns.
6. **Without `--column`, some gaps go unnoticed,** as README.md warns. 35 `ok`s, a gap shown by a blank
   line, a tab or a line's last commas, and one more `ok` accept at file 36, which wasn't checked.
7. **Very close rates are slow,** as README.md warns. 5% against 5.01%, with both risks 5% and a
   maximum of a million, took 6 s, or 74 s on four cores with a chart.

## 2027-01-08, second review, at 2a458af

No new bug. The missing quote above is still there. This review looked where that one didn't.

Tried, through the built program:

- 4,000 random plans, with rates and risks of up to six decimals, against a separate model with
  70-digit limits. 448 had a maximum between 3,001 and 1,000,000, and about half of the reviews were
  steered to stay between the limits. The limits, verdicts, clean files needed, forecasts, warnings
  and `auto`'s number all agreed. So did the advice, against every maximum up to 10,000: 738 plans
  named one over 210, where the tests stop trying them all, and 1,738 said that none would do.
- Those plans' charts, read back by their tick labels: the boundaries, the limit marks, the
  staircase's end, and three points on each curve. All agreed with the model.
- The text of 3,909 of those charts and of 1,024 with round-number plans, measured in a browser, and
  four more charts by eye. No text ran off the picture. For overlaps, see 5 below.
- 500 runs of two to five sheets, each with its own columns, quoting, line ends and byte order mark.
  Each gave the report and chart of `--results`.
- Every byte, and Unicode's spaces and invisible characters up to U+FFFF, between results, in a
  comment, in a result's cell and in a note.
- Odd spellings of numbers, options with no value, a slow pipe, closed input and output, `--svg` to
  a link, a pipe and /dev/stdout, and 20 runs saving one chart at once.
- 50 million results, and `--close auto` at a million files with extreme rates, or with a count
  exactly on a line at every file. The slowest took 12 s.

### For the owner to decide

The seven above still stand. These use the same plan, and `--column` only where they name headings.

1. **A blank line in a wide sheet can hide an unchecked file.** Under `Result,Note`, a short row such
   as `ok` is read, so someone who types rows that way would leave a blank line for a skipped file.
   35 `ok`s, a blank line and one more `ok` give `Stop and accept: 0 errors in 36 files`, though file
   36 wasn't checked. With `,` on that line, or in a sheet of one column, it's refused. NOTES.md has
   this rule, but README.md only says that a blank cell before a result is refused.
2. **A row that stops short of the column is taken as unchecked,** as NOTES.md says. Under
   `File,Note,Result`, the rows `A,,x`, `B,,x` and `C,x` give `No verdict yet: 2 errors in 2 files`,
   with no warning. With the comma put back, the batch is rejected.
3. **Punctuation counts as clean files,** since `.` is a result. `ok, ok, x.` is 1 error in 4 files,
   and 33 `ok`s followed by `...` accept the batch at file 36.
4. **A refused run leaves the last chart in place.** If `--svg chart.svg` saved an acceptance, and the
   results are then corrected with a typo, the run exits with 2 and chart.svg still says `Stop and
   accept`. The chart has no date or source to show that it's old.
5. **The two notes in a lower panel can overlap,** where the rates or chances have many digits and
   the curve is nearly level between them. That was so in 265 of the 3,909 random charts, and in none
   of the round-number ones. The report has the same figures.
6. **A heading with an accent isn't found unless the sheet is UTF-8.** `--column Résultat` on a sheet
   saved as Windows-1252 gives `no column is headed "Résultat"`, though the user can see one. A sheet
   with semicolons between its cells gets the same message. Neither says what's really wrong.
