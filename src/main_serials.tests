// Runs of main that turn on which microphone a file is for.
import server/scenarios { CommandResult, run_command, write_file }
import ./main {
  Inputs, by_octaves, by_tolerance, flat_under, rig_e, run_on, setting_aside, two_rigs, with_inputs,
}

const not_one_word = "line 1: a serial number is one word, with nothing after it"

test "a microphone that was measured twice isn't paired with itself" with scenarios {
  with_inputs(Inputs {}, () => {
    rest = "\nRig: E\n500 0 0\n2000 0 0\n"
    write_file("c.txt", "Serial: ø3{rest}")
    copies = [
      concat(["Serial: ø3,,", rest]),                      // A spreadsheet fills out the row.
      concat(["Serial: ø3\u{200b}", rest]),                // It was pasted with a zero-width space.
      concat(["Serial: ø3", rest, "* 21 ", [0xb0], "C"]),  // A note was added in Latin-1.
    ]
    for out, contents in copies {
      write_file("d.txt", contents)
      expect run_command("{by_octaves} -o out{out} c.txt d.txt").stdout
        == "0 pairs, 0 microphones unpaired, 2 files set aside\n"
    }
  })
}

test "a note after a serial number doesn't make a second microphone" with scenarios {
  measurements = ["7", "7 # redo", "8", "9"].map(serial => flat_under("Serial: {serial}"))
  expect run_on(Inputs { measurements })
    == setting_aside("1 pair, 0 microphones unpaired, 2 files set aside", [
      (0, "in/1.txt has the same serial number"),
      (1, not_one_word),
    ])
}

test "a serial number ends at a space, a comma or a semicolon, but not at - or #" with scenarios {
  serials = ["7 2027-01-05", "7 2027-01-08", "8;redo", "8", "9, redo", "70,,", "7-2", "7#redo"]
  measurements = serials.map(serial => flat_under("Serial: {serial}"))
  expect run_on(Inputs { measurements })
    == setting_aside("1 pair, 1 microphone unpaired, 5 files set aside", [
      (0, not_one_word),
      (1, not_one_word),
      (2, not_one_word),
      (3, "in/2.txt has the same serial number"),
      (4, not_one_word),
    ])
}

test "signal to noise isn't taken for a serial number" with scenarios {
  headers = ["Serial: 7\nS/N: 74 dB", "S/N: 74\nS/N: 73,5dB(A)", "S/N: 74 DB"]
  measurements = headers.map(header => flat_under(header))
  expect run_on(Inputs { measurements })
    == setting_aside("1 pair, 0 microphones unpaired, 1 file set aside", [
      (2, "there is no Serial line"),
    ])
}

test "a correction that lies among the measurements isn't sold as a microphone" with scenarios {
  with_inputs(two_rigs, () => {
    write_file("in/north.txt", "Rig: North\nSerial: 4191\n500 3 0\n2000 4 0\n")
    expect run_command("{by_octaves} -c in/north.txt -o out in") == CommandResult {
      exit_code: 1,
      stdout: "1 pair, 0 microphones unpaired, 1 file set aside\n",
      stderr: "micpair: set aside in/north.txt: this is one of the rigs' corrections\n",
    }
  })
}

test "a short correction and a copy of one are reported, but a subfolder isn't" with scenarios {
  reference = "Rig: N\nSerial: 4191\n100 5 0\n9000 5 0\n"
  inputs = Inputs {
    rigs: [rig_e, reference, "Rig: S\n100 1\n1900 1\n"],
    measurements: [
      flat_under("Serial: 1"),
      flat_under("Serial: 2"),
      "Serial: 3\nRig: S\n500 5 0\n1000 5 0\n2000 5 0\n",
      reference,
    ],
  }

  with_inputs(inputs, () => {
    write_file("in/redo/1.txt", flat_under("Serial: 2", "9"))
    expect run_command("{by_tolerance} -o out in")
      == setting_aside("1 pair, 0 microphones unpaired, 2 files set aside", [
        (2, "the rig's correction doesn't reach 2000 Hz"),
        (3, "this is one of the rigs' corrections"),
      ])
  })
}
