# Notes

## Rules that must always hold
1. No microphone appears in two pairs, kept or new, or is paired with itself, even if a note or a date
   follows its serial number, or its files name different models.
2. Every pair, kept or new, is within this run's limits. With `--tolerance`, it meets the tolerance at every
   grid frequency. With `--models`, it's of one model, and meets that model's limit on sensitivity, and those
   on response and phase at every frequency of its grid.
3. A curve is never extended beyond what was measured, and nor is a rig's correction. A date in the
   header never changes a curve, or how far it reaches.
4. A file marked as already corrected is never corrected again. Any other has its own rig's correction
   subtracted, once. Saving a sheet with commas never hides a line that says it's corrected or calibrated.
5. Among those on offer, which kept pairs aren't, a microphone that's hard to match never goes without
   a partner for the sake of an easier one.
6. A run never changes a file that's already there, and never leaves half of its results.
7. One model's limits never change another model's curves or pairs.
8. A run with `--tolerance` ignores Model lines, and its results say nothing of models.
9. A pair that's listed for keeping stays together, or the run stops, unless no measurement has either
   serial number. Keeping a pair changes no calibration file.
10. No option's value is silently replaced by another.

## Other rules
These are the ones that neither SPEC.md nor README.md gives.

### Files and names
- A link that leads out of a folder stops the run.
- A correction that's given as a measurement too, or a copy of one, is set aside as a measurement.
- Invisible characters, such as a zero-width space, are dropped. Each line may have its own encoding.
- Names ignore commas at either end, and a rig's or a model's name ignores how wide a space is. A Serial
  line's first word loses its own padding, so `"7" redo` and `7: redo` count as 7.
- If several files have one serial number, all are set aside, even if all but one are damaged, or are
  for other models, known or not. Every Serial line counts for this, even one below the rows or beside
  another that contradicts it.
- A file is set aside if its Serial, Rig or Corrected lines contradict each other.

### The corrected mark
- "Uncorrected", "Not corrected", "Ukorrigeret" and "Ikke korrigeret" alone on a line mean no.
- An unclear mark sets the file aside, even beside a clear one. Those four are unclear with any answer, which
  could be read either way. So is a Corrected line whose answer is blank, whether it ends in `:`, `=`, `;` or
  a tab. The mark isn't read across a comma, so `Corrected:,yes,` and `Corrected:,no,` are unclear too.
- A file with no mark is set aside if its header has "correct", "korrig" or "korrekt" anywhere in it.
- A clear mark settles such lines, except that a file that's marked no is set aside if another line seems to
  say that it's corrected. That line has "corrected" or "korrigeret", or has one of the three stems beside
  applied, subtracted, done, anvendt, udført, trukket or fratrukket, or is like `Correction: yes`. A plain
  denial, such as `No correction applied`, doesn't count.
- `Calibrated:` or `Calibrated=` is an ordinary line if its answer is blank, or is a yes with another cell
  after it. With only commas, semicolons or tabs after it, as a spreadsheet fills out a row, the name is
  alone. The same goes for the other five such names.

### Rows and curves
- Whatever stands above the first row of numbers is header. A damaged row, a repeated or misplaced frequency,
  or a mix of decimal marks sets the file aside.
- Among rows such as `100;8000;0,5`, the line `;20000;1,5` is a damaged row, and not a comment.
- `500, 1,9` is two numbers. A correction whose rows are all like `500,1,9` stops the run, since the 9
  could be a decimal or a phase. In a measurement, which always has a phase, that's three numbers,
  and in a model's file `500,2000,1,5` is four.
- A sweep may go up or down. A row at 0 Hz is left out, so a date may still stand below it.
- A date's numbers are written without decimals, so `20.0 1.0 2027.0` is a row. The tolerance and the
  models' files have no dates.
- Frequencies go up to 10 MHz, and are rounded to 0.000001 Hz. Levels are within ±1000 dB.
- Levels and phases are rounded to 0.001 when they're read and on the grid, and every limit is rounded
  down. Pairs are judged by the values in the calibration files.
- Values between readings lie on a straight line over a logarithmic frequency axis, however far apart
  the readings are.
- A microphone whose readings, or whose rig's correction, stop short of either end of its own grid is set
  aside, and gets no calibration file.

### Models
- A model's file may have comments, but no other header lines than Model and Sensitivity. Those two count
  in a comment too, so `# Sensitivity: 12 mV/Pa` stops the run. Either may be repeated if it agrees, as `1`
  and `1,0 dB` do.
- Sensitivity may use another decimal mark than the bands, and may have commas after it, but `,5` is refused.
  In a measurement, it's ignored.

### Lists for `--keep`
- A list's heading is exactly `first,second` in its first two columns, in lower case. Its text is read as a
  measurement's is, so UTF-16, or lines that end in CR alone, even between quotes, stop the run.
- A line of just spaces is blank, even above the first line, but `,,,` is a row without two serial numbers.
  So is a row with a note after a serial number, in the same cell.
- A pair that's given more than once, either way around, is kept as it was first given.
- A sold row is skipped even if it repeats a serial number.

### Results
- A margin is listed at the lowest frequency that has it, and a model's sensitivity counts as at 1000 Hz.
- Ties go to the microphone that's harder to match, and then to the serial number that comes first as text,
  so the order of the files doesn't matter.
- Models are listed in text order, ignoring case, so K10 comes before K2.
- Curves are only aligned at 1000 Hz to compare their responses with `--models`. So calibration files keep the
  real levels, and with `--tolerance` a difference in sensitivity counts against a pair.
- Phase is corrected and written out even with `--tolerance`. It's written above -180 and up to 180.
- A calibration file's name has %XX for anything but ASCII letters, digits and `- . _ ~`, and for a
  leading dot. A serial number is set aside if that name would be over 255 bytes.
- In the CSV files, a cell that a spreadsheet could run as a formula begins with `'`. So does such a part of
  a cell, after a comma, a semicolon or a tab. `--keep` takes that `'` off a serial number again.
