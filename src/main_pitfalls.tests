// Runs of main that give a wrong result without a word, as README.md warns. If you mend one of
// these, take its warning out too.
import server/scenarios { CommandResult, read_file, run_command, write_file }
import ./main { Inputs, by_tolerance, flat_under, heading, rig_e, run_on, stock_of, with_inputs }

const one_pair = CommandResult { stdout: "1 pair, 0 microphones unpaired, 0 files set aside\n" }

test "a thousands separator, or a last band with two slips, cuts the bands short" with scenarios {
  tolerance: Text = each("20 40.000 1\n", "500;1000;0,5\n;2000;0,5 dB\n")
  measurements: List<Text> = [
    "Serial: 1\nCorrected\n20 0 0\n1000 0 0\n40000 0 0\n",
    "Serial: 2\nCorrected\n20 0 0\n1000 0 0\n40000 9 0\n",
  ]
  expect run_on(Inputs { tolerance, measurements }) == one_pair
}

test "a second list after one --keep counts as a measurement" with scenarios {
  with_inputs(stock_of([("1", "5"), ("2", "5.8"), ("3", "6.6"), ("4", "7.4")]), () => {
    write_file("a.csv", heading)
    write_file("b.csv", "{heading}2,3\n")
    expect run_command("{by_tolerance} -o out --keep a.csv b.csv in").stderr
      == "micpair: set aside b.csv: there is no Serial line\n"
    expect read_file("out/pairs.csv") == "{heading}1,2,0.200,500\n4,3,0.200,500\n"
  })
}

test "a second correction after one -c counts as a measurement" with scenarios {
  reference = "Rig: N\nSerial: 4191\nCorrected: yes\n100 4 0\n9000 4 0\n"
  with_inputs(Inputs { rigs: [rig_e, reference], measurements: [flat_under("Serial: 1")] }, () => {
    expect run_command("-t tolerance.txt -c rigs/0.txt rigs/1.txt -o out in") == one_pair
  })
}

test "a file that's misread in one of these ways is still used" with scenarios {
  (rest, calibrated) = each(
    ("500 5 0\n1000 5 0\n4000 5 -200\n", "2000\t4.000\t80.000"),         // Phase was unwrapped.
    ("14 30 05\n1000 5 0\n2000 5 0\n", "500\t8.059\t0.812"),             // That's a time.
    ("500 5 125\n2000 5 12", "2000\t4.000\t12.000"),                     // It's cut off.
    ("Calibrated: yes (JH)\n500 5 0\n2000 5 0\n", "500\t4.000\t0.000"),  // It's corrected twice.
    ("Corrected: no\nKorrektion: ja (JH)\n500 5 0\n2000 5 0\n", "500\t4.000\t0.000"),
  )
  with_inputs(Inputs { measurements: ["Serial: 1\nRig: E\n{rest}"] }, () => {
    expect run_command("{by_tolerance} -o out in")
      == CommandResult { stdout: "0 pairs, 1 microphone unpaired, 0 files set aside\n" }
    expect (try read_file("out/calibration/1.txt")).contains("\n{calibrated}\n")
  })
}

test "a peak is only seen if the grid is fine enough" with scenarios {
  inputs = Inputs {
    tolerance: "500 2000 0\n",
    rigs: [rig_e, "Målestand: Vest\r\n100;-2,5\r\n9000;-2,5\r\n"],
    measurements: [
      "Serial: 1\nRig: E\n0 -99 0\n250 1 0\n4000 5 0\n",
      "Serienummer: 2\r\nMålestand: Vest\r\n2000;0,5;0\r\n1414;6,5;0\r\n1000;-0,5;0\r\n500;-1,5;0\r\n",
    ],
  }

  with_inputs(inputs, () => {
    expect run_command("{by_tolerance} --points-per-octave 1 -o out in") == one_pair
    expect run_command("{by_tolerance} -o fine in")
      == CommandResult { stdout: "0 pairs, 2 microphones unpaired, 0 files set aside\n" }
  })
}
