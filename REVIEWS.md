# Reviews

## 2027-01-09, at 2b9964c
One bug was found, in reading a `--keep` list. It needs a list that was edited by hand.

### Bug: ditto marks in a note split a boxed pair, without a word
Take the tolerance `500 2000 1`, a correction of 0 dB, and eight flat microphones: 101 at 5 dB, 102 at 5.8,
103 at 6.6, 104 at 7.4, 201 and 202 at 20, and 301 and 302 at 30. Run `-t t -c c -o out --keep boxed.csv in`,
where boxed.csv has notes that were typed in a text editor:

    first,second,note
    201,202,boxed Monday
    301,302,"
    102,103,"

- **Right:** all three pairs are kept, and 101 and 104 are unpaired, as happens with `x` for each `"`. Or
  else the run stops and names the list, as it does if there's just one `"`. The ticket says that only the
  first two columns are read, and that two usable microphones stay a pair. README.md says that other
  columns are skipped, and advises a text editor.
- **Seen:** exit 0, no warning, and `4 pairs, 0 microphones unpaired`. The pairs are 201+202, 301+302,
  101+102 and 104+103, so the box with 102 and 103 would be opened.

The notes `"big box` on one row and `case 5"` on the next do the same. Both lists are valid CSV if the
note is taken to have two lines, and a test asks for such notes to be read, so the owner may have to choose.

### For the owner to decide
These follow the tickets or the notes, but could hurt. Each was tried. Worst first:

1. **Should a boxed pair count as sold when both of its files are set aside?** With one rig's correction
   left out, 102 and 103 were set aside (exit 1), and their row was dropped without a word. The next run had
   the correction, kept that newer list, and paired 101+102 and 104+103, with exit 0. Measuring both
   microphones again, and leaving the old files in, drops the row too.
2. **Should a row count as sold when a spreadsheet has changed its numbers?** The boxed pair 007 and 008,
   saved as `7,8`, was split with exit 0. README.md warns of that. `102.0,103.0` and `'102,'103` do the same.
3. **Should a kept pair that's outside this run's limits stop the run?** It does, though the ticket says
   that it stays a pair. This is NOTES.md's open question. Stopping seems the safer choice.
4. **Does any rig write a line of three numbers just above its readings?** The time `14 30 05`, or the climate
   `23,5 45 1013`, is taken for a reading. A flat sweep from 1000 Hz, at 4 dB once corrected, then got 8.059
   or 11.392 dB at 500 Hz, with exit 0. README.md names only dates, such as `08 01 27`, which does the same.
5. **Should a file that ends in the middle of a line be refused?** A correction whose last row, `9000 1.25`,
   was cut to `9000 1` was used, and moved a level by 0.17 dB. The notes don't mention this.
6. **Should a yes with a note after it count?** `Calibrated: yes (JH)` alone, or `Korrektion: ja (JH)` beside
   `Corrected: no`, has the correction subtracted with exit 0. Without `(JH)`, both are set aside.

These limits in README.md, which the owner has already settled, are still as described: `7` is paired with
`7-2` or `7(redo)`, a second file in UTF-16 doesn't hold back the first, a correction without phase
subtracts none, and `--tolerance` pairs different models and opposite polarities.

### What else was tried, and was right
- 1,200 random batches of up to 18, with many ties, in both modes and with kept pairs, against an exhaustive
  search: who is paired, the order, margins, partner counts, and unchanged calibration files.
- About 40 lists: line endings, encodings, two lists joined, cut short, repeated and clashing rows, and one
  through a pipe or a link. About 50 odd serial numbers, fed back through pairs.csv and calibration files.
- Limits met exactly, blank cells in bands, decimal marks, dates, and wordings of the corrected mark.
- Odd file names, results inside the input folder, a folder that's in use, and four runs at once to one folder.
- 10,001 microphones in six shapes took 9 to 29 s and at most 907 MB. A million rows and a 50 MB file of
  random bytes took under 2 s.
