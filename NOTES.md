# Notes

## Rules that must always hold
1. No microphone appears in two pairs, or is paired with itself, even if a note or a date follows its
   serial number, or its files name different models.
2. With `--tolerance`, every pair meets the tolerance at every grid frequency. With `--models`, no pair
   mixes two models, or breaks its model's limit on sensitivity, or on response or phase at any
   frequency of its grid.
3. A curve is never extended beyond what was measured, and nor is a rig's correction. A date in the
   header never changes a curve, or how far it reaches.
4. A file marked as already corrected is never corrected again. Any other has its own rig's
   correction subtracted, once.
5. Among those on offer, which kept pairs aren't, a microphone that's hard to match never goes without
   a partner for the sake of an easier one.
6. A run never changes a file that's already there, and never leaves half of its results.
7. One model's limits never change another model's curves or pairs.
8. A run with `--tolerance` ignores Model lines, and its results say nothing of models.
9. A pair that's listed for keeping stays together, or the run stops, unless no measurement has either
   serial number. Rules 1 and 2 hold for kept pairs too: one that's outside the run's limits, mixes models
   or repeats a microphone stops the run.
10. Keeping a pair changes no calibration file.
11. Saving a sheet with commas never hides a line that says it's corrected or calibrated.
12. No option's value is silently replaced by another.

## Other rules
- A microphone whose readings, or whose rig's correction, stop short of either end of its own grid is set
  aside, and gets no calibration file.
- If several files have one serial number, all are set aside, even if all but one are damaged, or are
  for other models, known or not. Every Serial line counts for this, even one below the rows or beside
  another that contradicts it.
- A Serial line's first word loses its own padding, so `"7" redo` and `7: redo` count as 7.
- A correction that's given as a measurement too, or a copy of one, is set aside as a measurement.
- Names ignore case and commas at either end, and a rig's or a model's name ignores how wide a space is.
  007 isn't 7.
- Invisible characters, such as a zero-width space, are dropped. Each line may be UTF-8 or Latin-1.
- A file with no clear corrected mark is set aside if its header has "correct", "korrig" or "korrekt"
  anywhere in it. So is one whose Serial, Rig or Corrected lines contradict each other.
- A Corrected line with a blank answer sets the file aside, whether it ends in `:`, `=`, `;` or a tab.
- `Calibrated:` or `Calibrated=` with a blank answer is an ordinary line, as are the other five such names.
  With only commas, semicolons or tabs after it, as a spreadsheet fills out a row, the name is alone.
- A yes with another cell after it is another answer, so `Calibrated:,yes,JH` is an ordinary line.
- The corrected mark isn't read across a comma. `Corrected:,yes,` and `Corrected:,no,` are unclear, and
  always set the file aside. `Corrected,no` is no mark, so another line's yes settles it.
- "Uncorrected", "Not corrected", "Ukorrigeret" and "Ikke korrigeret" alone on a line mean no. With
  an answer, which could be read either way, they set the file aside.
- A clear mark settles other lines that only mention a correction, but not a mark that's unclear.
- A file that's marked no is set aside if another line seems to say that it's corrected. Such a line has
  "corrected" or "korrigeret", or has "correct", "korrig" or "korrekt" beside applied, subtracted, done,
  anvendt, udført, trukket or fratrukket, or is like `Correction: yes`. A plain denial, such as
  `No correction applied`, doesn't count.
- A damaged row, a repeated or misplaced frequency, or a mix of decimal marks sets the file aside.
  Thousands separators aren't understood. Whatever stands above the first row of numbers is header.
- Among rows such as `100;8000;0,5`, the line `;20000;1,5` is a damaged row, and not a comment.
- `500, 1,9` is two numbers. A correction whose rows are all like `500,1,9` stops the run, since the 9
  could be a decimal or a phase. In a measurement, which always has a phase, that's three numbers,
  and in a model's file `500,2000,1,5` is four.
- A sweep may go up or down. A row at 0 Hz is left out, so a date may still stand below it.
- A date's numbers are written without decimals, so `20.0 1.0 2027.0` is a row. The tolerance and the
  models' files have no dates.
- Frequencies go up to 10 MHz, and are rounded to 0.000001 Hz. Levels are within ±1000 dB.
- Levels and phases are rounded to 0.001 when they're read and on the grid, and every limit is rounded
  down. Pairs are judged by the values in the calibration files, and may differ by exactly a limit.
- Values between readings lie on a straight line over a logarithmic frequency axis, however far apart
  the readings are. Phase takes the short way around, and is written above -180 and up to 180.
- With `--tolerance`, a run is taken to be one model, and phase is corrected and written out, but not
  compared. Curves aren't aligned, so a difference in sensitivity counts against a pair.
- With `--models`, curves are aligned at 1000 Hz only to compare their responses. Calibration files keep
  the real levels.
- A model's file may have comments, but no other header lines than Model and Sensitivity. Those two count
  in a comment too, so `# Sensitivity: 12 mV/Pa` stops the run. In a measurement, Sensitivity is ignored.
- Either may be repeated if it agrees: `1` and `1,0 dB` do. Sensitivity may use another decimal mark than
  the bands, and may have commas after it, but `,5` is refused.
- Models are listed in text order, ignoring case, so K10 comes before K2.
- Nothing is remembered between runs but what `--keep` gives, so take sold microphones out of the next
  run's input.
- A pair that's given to `--keep` more than once, either way around, is kept once, as it was first given.
- A sold row is skipped even if it repeats a serial number.
- A list's first two columns are named exactly `first` and `second`, with a comma between them. Its text
  is read as a measurement's is, so UTF-16, or lines that end in CR alone, even between quotes, stop the run.
- In a list, a line of just spaces is blank, even above the first line, but `,,,` is a row without two
  serial numbers. So is a row with a note after a serial number, in the same cell. The `'` that keeps a
  serial number from running as a formula is taken off again.
- The closest match is the one with the largest margin, which is the least dB that a pair has to spare,
  and is listed at the lowest frequency where that's so. A model's sensitivity counts as at 1000 Hz, and
  phase only rules pairs out. Ties go to the microphone that's harder to match, and then to the serial
  number that comes first as text, so the order of the files doesn't matter.
- In a folder, hidden files and subfolders are skipped, and a link that leads out of it stops the run.
- A calibration file's name has %XX for anything but ASCII letters, digits and `- . _ ~`, and for a
  leading dot. A serial number is set aside if that name would be over 255 bytes.
- In the CSV files, a cell that a spreadsheet could run as a formula begins with `'`. So does
  such a part of a cell, after a comma, a semicolon or a tab.
