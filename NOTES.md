# Notes

## Open questions about the spec
- **Does `Calibrated:` with a blank answer count as the name alone?** It's taken as another answer, so
  the file is corrected. The same goes for the other five names, and for `=`. But a name with only commas,
  semicolons or tabs after it, as a spreadsheet fills out a row, is alone, and sets the file aside.
- **Is `08 01,2027` or `08 01.2027` ever a date?** It's read as a row of two numbers, since a correction
  may well begin with `10 1,2030`. As a date it would extend a correction that has no phase. It sets a
  measurement aside, and in a correction with phase it stops the run.

## Rules that must always hold
1. No microphone appears in two pairs, or is paired with itself, even if a note or a date follows its
   serial number.
2. Every pair meets the tolerance at every grid frequency.
3. A curve is never extended beyond what was measured, and nor is a rig's correction. A date in the
   header never changes a curve, or how far it reaches.
4. A file marked as already corrected is never corrected again. Any other has its own rig's
   correction subtracted, once.
5. A microphone that's hard to match never goes without a partner for the sake of an easier one.
6. A run never changes a file that's already there, and never leaves half of its results.

## Other rules
- A microphone whose readings, or whose rig's correction, stop short of either end of the grid is set
  aside, and gets no calibration file.
- If several files have one serial number, all are set aside, even if all but one are damaged.
  Every Serial line counts for this, even one below the rows or beside another that contradicts it.
- A Serial line's first word loses its own padding, so `"7" redo` and `7: redo` count as 7.
- A correction that's given as a measurement too, or a copy of one, is set aside as a measurement.
- Names ignore case and commas at either end, and a rig's name ignores how wide a space is. 007 isn't 7.
- Invisible characters, such as a zero-width space, are dropped. Each line may be UTF-8 or Latin-1.
- A file with no clear corrected mark is set aside if its header has "correct", "korrig" or "korrekt"
  anywhere in it. So is one whose Serial, Rig or Corrected lines contradict each other.
- A Corrected line with a blank answer sets the file aside, whether it ends in `:`, `=`, `;` or a tab.
- "Uncorrected", "Not corrected", "Ukorrigeret" and "Ikke korrigeret" alone on a line mean no. With
  an answer, which could be read either way, they set the file aside.
- A clear mark settles other lines that only mention a correction, but not a mark that's unclear.
- A file that's marked no is set aside if another line seems to say that it's corrected. Such a line has
  "corrected" or "korrigeret", or has "correct", "korrig" or "korrekt" beside applied, subtracted, done,
  anvendt, udført, trukket or fratrukket, or is like `Correction: yes`. A plain denial, such as
  `No correction applied`, doesn't count.
- A damaged row, a repeated or misplaced frequency, or a mix of decimal marks sets the file aside.
  Thousands separators aren't understood. Whatever stands above the first row of numbers is header.
- Among rows such as `100;8000;0,5`, the line `;20000;1,5` is a damaged row, and not a comment.
- `500, 1,9` is two numbers. A correction whose rows are all like `500,1,9` stops the run, since the 9
  could be a decimal or a phase. In a measurement, which always has a phase, that's three numbers.
- A sweep may go up or down. A row at 0 Hz is left out, so a date may still stand below it.
- A date's numbers are written without decimals, so `20.0 1.0 2027.0` is a row. The tolerance has no dates.
- Frequencies go up to 10 MHz, and are rounded to 0.000001 Hz. Levels are within ±1000 dB.
- Levels and phases are rounded to 0.001 when they're read and on the grid, and a tolerance is rounded
  down. Pairs are judged by the levels in the calibration files, and may differ by exactly the tolerance.
- Values between readings lie on a straight line over a logarithmic frequency axis, however far apart
  the readings are. Phase takes the short way around, and is written above -180 and up to 180.
- Phase is corrected and written out, but not compared.
- Curves aren't aligned, at 1 kHz or anywhere else, so a difference in sensitivity counts against a pair.
- A run is taken to be one model. Nothing is remembered between runs, so take sold microphones out of the
  next run's input.
- The closest match is the one with the most tolerance to spare at its worst frequency. Ties go to the
  microphone that's harder to match, and then to the serial number that comes first as text, so the order
  of the files doesn't matter.
- In a folder, hidden files and subfolders are skipped, and a link that leads out of it stops the run.
- A calibration file's name has %XX for anything but ASCII letters, digits and `- . _ ~`, and for a
  leading dot. A serial number is set aside if that name would be over 255 bytes.
- In the CSV files, a cell that a spreadsheet could run as a formula begins with `'`. So does
  such a part of a cell, after a comma, a semicolon or a tab.
