# Reviews

## 2027-01-09, second review, at ea21b1a
One new bug was found, in reading a header. The code hasn't changed since the first review, below, so its bug
and its questions are still open.

### Bug: a spreadsheet's `Calibrated:,yes,` is overlooked, and the file is corrected without a word
Take the tolerance `500 2000 0.5`, and a correction of 1 dB for rig E. Microphone 7's sheet has labels in one
column and answers in the next, and is saved with commas:

    Serial:,7,
    Rig:,E,
    Calibrated:,yes,
    500,5,0
    2000,5,0

Microphone 8's is the same, with its own number and no Calibrated line. Run `-t t -c c -o out in`.

- **Right:** 7 is set aside, with exit 1. README.md says so of a file that has Calibrated with a yes, and no
  clear mark. That's what happens with semicolons for the commas, or with `Calibrated: yes,,`. The Serial
  and Rig lines are understood in this layout, and `Corrected:,yes,` sets a file aside.
- **Seen:** exit 0, no warning, and 7 and 8 are a pair with 0.5 dB to spare. 7's calibration file has 4 dB.
  If its line meant that it was corrected, that's now been done twice, and the two are really 1 dB apart.

The other five names, such as `Reference subtracted:,yes,`, do the same, as does `"Calibrated:","yes",`.

### For the owner to decide
These follow README.md or NOTES.md, or aren't covered there, but could hurt. Each was tried. Worst first:

1. **Should the end of a sentence count as the corrected mark?** A raw file had the comment
   `# These levels have not been`, and `# corrected.` on the next line. The name alone means yes, so nothing
   was subtracted, and it was paired with a microphone 1 dB away under a limit of 0.5, with exit 0. With the
   sentence on one line, the file is set aside.
2. **Should a second `--tolerance` be refused?** The first is dropped without a word, though `--corrections`,
   `--models` and `--keep` add up. With `-t bass -t treble`, holding `20 1000 1` and `1000 20000 1`, two
   microphones that are 9 dB apart in the bass were paired, with exit 0.
3. **Should a band that looks as if it has a thousands separator be refused?** The tolerance `20 40.000 1` or
   `20 40,000 1` ends at 40 Hz, and `10;20.000;1` at 20 Hz. Two microphones that are 9 dB apart at 10 kHz
   were paired, with exit 0. NOTES.md says that such separators aren't understood, but README.md doesn't.
4. **Should a last band with a blank start be refused, even if it has another slip?** Below `500;1000;0,5;10`
   in a model's file, `;2000;0,5;10` stops the run, but `;2000;0,5;` passes for a comment. So do
   `;2000;0,5;treble` and `;2000;0,5 dB` in a tolerance. Microphones 9 dB apart at 2000 Hz were paired, with exit 0.
5. **Does any rig write unwrapped phase in steps of over 180 degrees?** Phase takes the short way around even
   then. Readings of 0 at 1000 Hz and -200 at 4000 Hz gave +80 at 2000 Hz, and not -100, with exit 0.
6. **Should a list or a correction among the measurements stop the run?** In `--keep lists/*.csv`, only the
   first file is a list. The second was set aside for having no Serial line (exit 1), and its boxed pair was
   split. With `-c rigs/*`, a second correction that had a Serial line, a phase and `Corrected: yes` was
   paired as a microphone, with exit 0.
7. **Should a run say that it skipped a subfolder?** A newer measurement in `in/redo/`, 4 dB off the old one,
   went unnoticed, and the old one was paired, with exit 0.

A smaller thing: a no-break space at either end of a serial number stays in the results, as in `7%C2%A0.txt`.

### What else was tried, and was right
- 400 random batches of 30 to 160 with few partners each, against an independent calculation of who should
  get a partner, and of the margins.
- 300 random curves and corrections, in either direction and with each separator, decimal mark and exponents,
  against an independent interpolation. They agreed within 0.002 dB and 0.001 degrees.
- Ten runs on a stock that grew to 3,000, each keeping all the earlier lists, and then a run on the last one's
  own calibration files. No pair was split, and that last run changed no figure.
- A run that's interrupted or killed while saving, or that can't write a whole file, leaves no results. The
  first two leave a hidden `.partial-tree-of-out`, which the next run to that folder removes.
- Empty, repeated and odd arguments, serial numbers that are reserved file names, and a pipe or a 200 MB
  sound file among the measurements.
- 500 sweeps of 16,385 rows took 2 s, or 14 s at 1000 points per octave. 500 models, or 19,980 bands, took under
  1 s. 10,001 microphones in chains of close groups took 1 s, and in three dense layers 12 s (single runs).

## 2027-01-09, at 2b9964c
One bug was found, in reading a `--keep` list. It needs a list that was edited by hand.

### Bug: ditto marks in a note split a boxed pair, without a word
Take the tolerance `500 2000 1`, a correction of 0 dB, and eight flat microphones: 101 at 5 dB, 102 at 5.8,
103 at 6.6, 104 at 7.4, 201 and 202 at 20, and 301 and 302 at 30. Run `-t t -c c -o out --keep boxed.csv in`,
where boxed.csv has notes that were typed in a text editor:

    first,second,note
    201,202,boxed Monday
    301,302,"
    102,103,"

- **Right:** all three pairs are kept, and 101 and 104 are unpaired, as happens with `x` for each `"`. Or
  else the run stops and names the list, as it does if there's just one `"`. The ticket says that only the
  first two columns are read, and that two usable microphones stay a pair. README.md says that other
  columns are skipped, and advises a text editor.
- **Seen:** exit 0, no warning, and `4 pairs, 0 microphones unpaired`. The pairs are 201+202, 301+302,
  101+102 and 104+103, so the box with 102 and 103 would be opened.

The notes `"big box` on one row and `case 5"` on the next do the same. Both lists are valid CSV if the
note is taken to have two lines, and a test asks for such notes to be read, so the owner may have to choose.

### For the owner to decide
These follow the tickets or the notes, but could hurt. Each was tried. Worst first:

1. **Should a boxed pair count as sold when both of its files are set aside?** With one rig's correction
   left out, 102 and 103 were set aside (exit 1), and their row was dropped without a word. The next run had
   the correction, kept that newer list, and paired 101+102 and 104+103, with exit 0. Measuring both
   microphones again, and leaving the old files in, drops the row too.
2. **Should a row count as sold when a spreadsheet has changed its numbers?** The boxed pair 007 and 008,
   saved as `7,8`, was split with exit 0. README.md warns of that. `102.0,103.0` and `'102,'103` do the same.
3. **Should a kept pair that's outside this run's limits stop the run?** It does, though the ticket says
   that it stays a pair. This is NOTES.md's open question. Stopping seems the safer choice.
4. **Does any rig write a line of three numbers just above its readings?** The time `14 30 05`, or the climate
   `23,5 45 1013`, is taken for a reading. A flat sweep from 1000 Hz, at 4 dB once corrected, then got 8.059
   or 11.392 dB at 500 Hz, with exit 0. README.md names only dates, such as `08 01 27`, which does the same.
5. **Should a file that ends in the middle of a line be refused?** A correction whose last row, `9000 1.25`,
   was cut to `9000 1` was used, and moved a level by 0.17 dB. The notes don't mention this.
6. **Should a yes with a note after it count?** `Calibrated: yes (JH)` alone, or `Korrektion: ja (JH)` beside
   `Corrected: no`, has the correction subtracted with exit 0. Without `(JH)`, both are set aside.

These limits in README.md, which the owner has already settled, are still as described: `7` is paired with
`7-2` or `7(redo)`, a second file in UTF-16 doesn't hold back the first, a correction without phase
subtracts none, and `--tolerance` pairs different models and opposite polarities.

### What else was tried, and was right
- 1,200 random batches of up to 18, with many ties, in both modes and with kept pairs, against an exhaustive
  search: who is paired, the order, margins, partner counts, and unchanged calibration files.
- About 40 lists: line endings, encodings, two lists joined, cut short, repeated and clashing rows, and one
  through a pipe or a link. About 50 odd serial numbers, fed back through pairs.csv and calibration files.
- Limits met exactly, blank cells in bands, decimal marks, dates, and wordings of the corrected mark.
- Odd file names, results inside the input folder, a folder that's in use, and four runs at once to one folder.
- 10,001 microphones in six shapes took 9 to 29 s and at most 907 MB. A million rows and a 50 MB file of
  random bytes took under 2 s.
