// Runs of main that turn on how rows of numbers are read.
import server/scenarios { CommandResult, read_file, run_command, write_file }
import ./main {
  Inputs, by_octaves, failure, flat_under, run_on, setting_aside, two_rigs, with_inputs,
}

test "a correction's decimals aren't taken for its phase" with scenarios {
  with_inputs(two_rigs, () => {
    write_file("rigs/north.txt", "Rig: North\n500, 1,9\n2000, 1,9\n")
    write_file("c.txt", "Serial: C3\nRig: North\n500 1 0\n2000 1 0\n")
    expect run_command("{by_octaves} -o out in/0.txt c.txt")
      == CommandResult { stdout: "0 pairs, 2 microphones unpaired, 0 files set aside\n" }
    expect (try read_file("out/calibration/C3.txt")).ends_with("\n2000\t-0.900\t0.000\n")

    write_file("rigs/north.txt", "Rig: North\n500,1,9\n2000,1,9\n")
    expect run_command("{by_octaves} -o again in/0.txt c.txt") == failure(
      2,
      "rigs/north.txt: can't tell if a comma is a decimal mark; put semicolons between the numbers",
    )
  })
}

test "a band whose start was left blank isn't skipped" with scenarios {
  with_inputs(two_rigs, () => {
    write_file("tolerance.txt", "500;1000;0,5\n;2000;0,5\n")
    expect run_command("{by_octaves} -o out in")
      == failure(2, "tolerance.txt: line 2: expected a row of numbers")
  })
}

test "no line of the tolerance is taken for a date" with scenarios {
  with_inputs(two_rigs, () => {
    write_file("tolerance.txt", "20 30 2027\n30 100 1\n")
    expect run_command("{by_octaves} -o out in") == failure(
      2,
      "tolerance.txt: line 1: expected two frequencies and a tolerance of 0 to 1000 dB",
    )

    write_file("tolerance.txt", "20 30 2027\nfrom to dB\n")
    expect run_command("{by_octaves} -o out in")
      == failure(2, "tolerance.txt: line 2: expected a row of numbers")
  })
}

test "a date above the rows doesn't make a short sweep reach the grid" with scenarios {
  short = "1000 5 0\n2000 5 0\n"
  measurements = [
    "Serial: 7\nRig: E\n08 01 2027\n{short}",
    "Serial: 8\nRig: E\n12;31;2026\n{short}",
    flat_under("Serial: 9"),
  ]
  reason = "the readings don't reach 500 Hz"
  expect run_on(Inputs { measurements })
    == setting_aside("0 pairs, 1 microphone unpaired, 2 files set aside", [
      (0, reason),
      (1, reason),
    ])
}

test "dates are told from the readings that look like them" with scenarios {
  measurements: List<Text> = [
    "Serial: 7\nRig: E\n08 01 2027\n20 1 12\n2000 1 0\n",
    "Serial: 8\nRig: E\n31,12,2026\n2000;1,25;0\n20;1,25;12\n",
    "Serial: 9\nRig: E\n20 1 1999\n2000 1 0\n",
    "Serial: 10\nRig: E\n10 5 0\n20 1 2027\n2000 1 0\n",
  ]
  rig = "Rig: E\n05 01 2027\n10 1\n9000 1\n"
  expect run_on(Inputs { tolerance: "20 2000 0.5\n", rigs: [rig], measurements })
    == CommandResult { stdout: "2 pairs, 0 microphones unpaired, 0 files set aside\n" }
}
