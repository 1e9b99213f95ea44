// Decides from a measurement's header whether it's already corrected. Three kinds of line count:
// - A mark, such as `Corrected: yes` or `Uncorrected`, gives the answer (`mark_on`).
// - A line such as `Correction: east.txt` or `Calibrated: yes` raises the question, so the file is
//   refused unless it has a mark (`calls_for_mark`).
// - A line such as `Correction applied` goes further, so the file is refused even if its mark says
//   no (`disputes_no`).
import unicode
import ./header { BadHeader, Entry, as_label, entry_across_commas, entry_on, key_of }
import ./sheet { Line, Sheet }

pub fn is_corrected(sheet: Sheet) -> Bool {
  // No mark is overruled or overlooked, wherever it stands, and none is unclear.
  claim if succeeds {
    every line in sheet.header { mark_on(line) is none or mark_on(line) == result }
  }

  // Only a mark makes a file corrected. Without one, no line may call for one.
  claim if succeeds {
    (any line in sheet.header { mark_on(line) == result })
      or (not result and every line in sheet.header { not calls_for_mark(line) })
  }

  // Whatever its marks are, a file isn't passed on for correction if a line says that that's done.
  claim if succeeds and not result {
    every line in sheet.header { not disputes_no(line) }
  }

  // A file is only refused for a mark that's unclear, marks that disagree, a no that another line
  // disputes, or the lack of a mark that a line calls for.
  claim if every line in sheet.header { mark_on(line) succeeds } {
    spec says_yes = any line in sheet.header { mark_on(line) == true }
    spec says_no = any line in sheet.header { mark_on(line) == false }
    spec needs_mark = any line in sheet.header { calls_for_mark(line) }
    spec is_disputed = any line in sheet.header { disputes_no(line) }
    fails == if says_yes { says_no } else if says_no { is_disputed } else { needs_mark }
  }

  var found: Bool? = none
  for at, line in sheet.header {
    invariant every i in 0..at {
      mark_on(sheet.header[i]) returns seen and (seen is none or seen == found)
    }

    invariant found is none
      or any i in 0..at { mark_on(sheet.header[i]) returns seen and seen == found }

    mark = mark_on(line) else continue
    if found == (not mark) { fail BadHeader.contradiction(line.number, :corrected) }
    found = mark
  }

  // Whoever corrects a file may add a note, and leave the rig's no as it was.
  if found == false and sheet.header.first_where(disputes_no) is some(line) {
    fail BadHeader.disputed_no(line.number)
  }

  if found is some(mark) { return mark }

  // This may be a mark in words that we don't know, and a wrong guess would correct the file twice.
  if sheet.header.first_where(calls_for_mark) is some(line) {
    fail BadHeader.unclear_mark(line.number)
  }

  false
}

// The labels of the corrected mark, and what each means when it stands on a line by itself.
table mark_called(label: Str) -> Bool? {
  "corrected" or "already corrected" or "korrigeret" or "allerede korrigeret" => true
  "uncorrected" or "not corrected" or "ukorrigeret" or "ikke korrigeret" => false
  else => none
}

table yes_or_no(answer: Str) -> Bool? {
  "yes" or "ja" or "true" or "1"  => true
  "no" or "nej" or "false" or "0" => false
  else                            => none
}

fn mark_on(line: Line) -> Bool? {
  entry = entry_on(line)
  mark = try mark_called(entry.label)
  if may_end_sentence(line, entry) { return none }
  answer = entry.value else return mark

  // The answer to "Not corrected:" could be read either way, and a blank one is neither yes nor no.
  if mark and yes_or_no(as_label(answer)) is some(is_yes) { return is_yes }
  fail BadHeader.unclear_mark(line.number)
}

// The line above "corrected." may be "These levels have not been".
fn may_end_sentence(line: Line, entry: Entry) -> Bool {
  entry.label is "corrected" | "korrigeret" and entry.value is none and line.text.has('.')
}

fn calls_for_mark(line: Line) -> Bool { has_correction_stem(line) or is_like_calibrated_yes(line) }

const correction_stems = ["correct", "korrig", "korrekt"]

fn has_correction_stem(line: Line) -> Bool {
  text = line.text.lower_ascii()
  correction_stems.any(stem => text.contains(stem))
}

// These could be about the file or about its rig, so they're no mark.
const calibrated_labels = [
  "calibrated",
  "kalibreret",
  "compensated",
  "kompenseret",
  "reference subtracted",
  "reference fratrukket",
]

// Whether the line has one of those labels, by itself or with a yes.
fn is_like_calibrated_yes(line: Line) -> Bool {
  // None of these labels has a comma in it, and nor has a yes.
  entry = entry_across_commas(line)
  if not calibrated_labels.has(key_of(entry.label)) { return false }
  answer = entry.value else return true
  yes_or_no(as_label(answer)) == true
}

const correction_nouns = ["correction", "korrektion", "korrigering"]
const done_words = ["applied", "subtracted", "done", "anvendt", "udført", "trukket", "fratrukket"]
const denials = ["not", "not yet", "not been", "to be", "no correction", "ikke", "ingen korrektion"]

// Whether a line says, in its own words, that the correction has been made.
fn disputes_no(line: Line) -> Bool {
  if not has_correction_stem(line) { return false }

  lower = unicode.lower(line.text)
  words = unicode
    .split_where(lower, c => not (unicode.is_letter(c) or c.is_digit()))
    .filter(word => not word.is_empty())
  for at, word in words {
    answer = if at + 2 == words.size { yes_or_no(words[at + 1]) } else { none }

    // As in `Correction: yes`.
    if answer == true and correction_nouns.any(noun => word.ends_with(noun)) { return true }

    // As in `Correction applied`, but not `Correction applied: no` or `No correction applied`.
    if means_done(word) and answer != false and not ends_with_denial(words[..at]) { return true }
  }

  false
}

fn means_done(word: Str) -> Bool {
  if word.contains("uncorrected") or word.contains("ukorrigeret") { return false }
  word.contains("corrected") or word.contains("korrigeret") or done_words.has(word)
}

fn ends_with_denial(words: [Str]) -> Bool {
  [1, 2].any(count => denials.has(words.last_items(count).join(" ")))
}
