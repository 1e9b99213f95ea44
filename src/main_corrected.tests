// Runs of main that turn on whether a file is already corrected.
import server/scenarios { CommandResult, read_file, run_command, write_file }
import ./main {
  Inputs, by_octaves, by_tolerance, flat_under, heading, run_on, setting_aside, two_rigs,
  with_inputs,
}

fn unclear_mark(line: Int) -> Text {
  "line {line}: can't tell if the file is corrected; write 'Corrected: yes' or 'Corrected: no'"
}

test "a run on its own results corrects nothing again" with scenarios {
  with_inputs(two_rigs, () => {
    expect run_command("{by_octaves} -o first in").exit_code == 0
    expect run_command("{by_octaves} -o second first/calibration").exit_code == 0
    for name in ["calibration/A1.txt", "calibration/B2.txt", "pairs.csv"] {
      expect read_file("second/{name}") == try read_file("first/{name}")
    }
  })
}

test "each file's own header says whether it's corrected, raw or set aside" with scenarios {
  measurements = [
    flat_under("Serial: 1\nCalibrated:,yes,JH"),
    flat_under("Serial: 2\nCorrected: yes\nCorrected,no", "4"),
    flat_under("Serial: 3\nCorrected: no\nNo correction applied", "15"),
    "Serial: 4\nKorrigeret\n500 14 0\n1000 14 0\n2000 14 0\n",
    flat_under("Serial: 5\nCorrected:,yes,", "25"),
    flat_under("Serial: 6\nCorrected: no\nCorrection applied", "25"),
    flat_under("Serial: 4 redo", "15").replace("\n", "\r"),
  ]
  with_inputs(Inputs { measurements }, () => {
    expect run_command("{by_tolerance} -o out in")
      == setting_aside("2 pairs, 0 microphones unpaired, 3 files set aside", [
        (4, unclear_mark(2)),
        (5, "line 3: this seems to say that the file is corrected, but its mark says no"),
        (6, "line 1: the name has a tab or a control character in it"),
      ])
    expect read_file("out/pairs.csv") == "{heading}1,2,0.500,500\n3,4,0.500,500\n"
  })
}

test "a file whose corrected mark was left blank isn't calibrated or paired" with scenarios {
  with_inputs(two_rigs, () => {
    write_file("c.txt", "Serial: C3\nRig: East\nKorrigeret{each(";", "\t")}\n500 0 0\n2000 0 0\n")
    reason = unclear_mark(3)
    expect run_command("{by_octaves} -o out in/0.txt c.txt") == CommandResult {
      exit_code: 1,
      stdout: "0 pairs, 1 microphone unpaired, 1 file set aside\n",
      stderr: "micpair: set aside c.txt: {reason}\n",
    }

    expect read_file("out/calibration/C3.txt") is none
  })
}

test "a note that a file was corrected isn't overruled by its rig's no" with scenarios {
  with_inputs(two_rigs, () => {
    raw = "Serial: C3\nRig: East\nCorrected: no\n500 0 0\n2000 0 0\n"
    write_file("c.txt", "{raw}*** ALREADY CORRECTED ***\n")
    run = run_command("{by_octaves} -o out in c.txt")
    expect read_file("out/calibration/C3.txt") == none
    expect run.exit_code == 1 and run.stderr.starts_with("micpair: set aside c.txt: line 6: ")
  })
}

test "the end of a sentence doesn't pass for the corrected mark" with scenarios {
  measurements = [
    flat_under("Serial: 1\n# These levels have not been\n# corrected."),
    flat_under("Serial: 2\nNote: niveauerne er endnu ikke\nKorrigeret."),
    flat_under("Serial: 3\n# These levels have been\n# corrected.\nCorrected: yes", "4"),
    flat_under("Serial: 4\n# Corrected", "4"),
    flat_under("Serial: 5\n* Already corrected.", "4"),
    flat_under("Serial: 6\nCorrected: yes.", "4"),
    flat_under("Serial: 7\nUncorrected."),
    flat_under("Serial: 8"),
  ]
  reason = unclear_mark(3)
  expect run_on(Inputs { measurements })
    == setting_aside("3 pairs, 0 microphones unpaired, 2 files set aside", [
      (0, reason),
      (1, reason),
    ])
}

test "a file that may say it's corrected isn't corrected on a guess" with scenarios {
  lines = [
    "Calibrated: yes",
    "Reference subtracted",
    "* KOMPENSERET=ja",
    "Calibrated: no",
    "Last calibrated: 2026-12-01",
    "Calibrated: 2026-12-01",
  ]
  measurements = List.filled_by(lines.size, at => flat_under("Serial: {at + 1}\n{lines[at]}"))
  reason = unclear_mark(2)
  expect run_on(Inputs { measurements })
    == setting_aside("1 pair, 1 microphone unpaired, 3 files set aside", [
      (0, reason),
      (1, reason),
      (2, reason),
    ])
}

test "a comma doesn't hide that a file may be corrected" with scenarios {
  lines = [
    "Calibrated:,yes,",
    "\"Reference subtracted:\",\"TRUE\",",
    "Kalibreret,ja",
    "Calibrated:,no,",
    "Calibrated:,2026-12-01,",
    "Calibrated:,,",
    "Calibrated:,yes,\nCorrected: no",
    "Compensated:,1,\nCorrected: yes",
    "Operator:,JH,",
  ]
  measurements = List.filled_by(lines.size, at => {
    level = if lines[at].ends_with("Corrected: yes") { 4 } else { 5 }
    "Serial:,{at + 1},\nRig:,E,\n{lines[at]}\n500,{level},0\n2000,{level},0\n"
  })

  reason = unclear_mark(3)
  expect run_on(Inputs { measurements })
    == setting_aside("3 pairs, 0 microphones unpaired, 3 files set aside", [
      (0, reason),
      (1, reason),
      (2, reason),
    ])
}

test "a clear mark says whether a calibrated file gets its correction" with scenarios {
  measurements = [
    flat_under("Serial: 1\nCalibrated: yes\nCorrected: yes", "4"),
    flat_under("Serial: 2\nReference subtracted\nCorrected: no"),
  ]
  expect run_on(Inputs { measurements })
    == CommandResult { stdout: "1 pair, 0 microphones unpaired, 0 files set aside\n" }
}
