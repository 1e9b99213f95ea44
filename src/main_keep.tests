// Runs of main with --keep.
import server/scenarios { CommandResult, read_file, run_command, write_file }
import ./fixtures { model_file }
import ./main {
  Inputs, by_model, by_octaves, by_tolerance, failure, flat_at, heading, stock_of, two_rigs,
  with_inputs, write_folder,
}

// Each of these only matches its neighbors.
const chain = [("101", "5"), ("102", "5.8"), ("103", "6.6"), ("104", "7.4")]

test "new microphones don't split a boxed pair, or change a calibration file" with scenarios {
  with_inputs(stock_of(chain[1..3]), () => {
    expect run_command("{by_tolerance} -o monday in")
      == CommandResult { stdout: "1 pair, 0 microphones unpaired, 0 files set aside\n" }

    write_folder("in", flat_at(chain + [("105", "20"), ("106", "20.5")]))
    friday = CommandResult { stdout: "2 pairs, 2 microphones unpaired, 0 files set aside\n" }
    expect run_command("{by_tolerance} -o friday --keep monday/pairs.csv in") == friday
    expect read_file("friday/pairs.csv") == "{heading}102,103,0.200,500\n105,106,0.500,500\n"
    expect read_file("friday/unpaired.csv") == "serial,possible_partners\n101,0\n104,0\n"

    // Friday's list has Monday's pair too.
    both = "--keep monday/pairs.csv --keep friday/pairs.csv"
    expect run_command("{by_tolerance} -o again {both} in") == friday
    expect read_file("again/pairs.csv") == try read_file("friday/pairs.csv")

    expect run_command("{by_tolerance} -o anew in")
      == CommandResult { stdout: "3 pairs, 0 microphones unpaired, 0 files set aside\n" }
    for serial in 101..=106 {
      name = "calibration/{serial}.txt"
      expect read_file("friday/{name}") == try read_file("anew/{name}")
    }
  })
}

test "lists of either kind keep pairs under their own models" with scenarios {
  models = [model_file("K1"), model_file("K2", sensitivity: "2")]
  k1 = flat_at([("A1", "5"), ("A2", "5.8"), ("A3", "6.6"), ("A4", "7.4")], "\nModel: K1")
  k2 = flat_at(
    [("B1", "5"), ("B2", "6.5"), ("B3", "8"), ("B4", "9.5"), ("B5", "20"), ("B6", "21")],
    "\nModel: K2",
  )
  with_inputs(Inputs { models, measurements: k1 + k2 }, () => {
    long_heading = "first,second,margin_db,margin_at_hz,model,sensitivity_db,phase_deg\n"
    write_file("one.csv", "{long_heading}B2,B3,0.500,500,K2,1.500,0.000\n")
    write_file("two.csv", "first,second,margin_db,margin_at_hz\r\n\r\na3,a2,0.200,500\r\n")
    expect run_command("{by_model} -o out --keep one.csv --keep two.csv in") == CommandResult {
      stdout: """
        K1: 1 pair, 2 microphones unpaired
        K2: 2 pairs, 2 microphones unpaired
        3 pairs, 4 microphones unpaired, 0 files set aside

        """,
    }

    expect read_file("out/pairs.csv") == long_heading + """
      A3,A2,0.200,1000,K1,0.800,0.000
      B2,B3,0.500,500,K2,1.500,0.000
      B5,B6,0.500,500,K2,1.000,0.000

      """
  })
}

test "pairs come in the order of the lists, and then of their rows" with scenarios {
  with_inputs(stock_of(chain + [("105", "20"), ("106", "20.5")]), () => {
    write_file("z.csv", "{heading}106,105\n101,102\n")
    write_file("a.csv", "{heading}103,104\n")
    expect run_command("{by_tolerance} -o out --keep z.csv --keep a.csv in").exit_code == 0
    expect read_file("out/pairs.csv")
      == "{heading}106,105,0.500,500\n101,102,0.200,500\n103,104,0.200,500\n"
  })
}

test "a sold pair, or a list with no rows, changes nothing" with scenarios {
  with_inputs(stock_of(chain), () => {
    write_file("sold.csv", "{heading}90,91,0.400,500\n")
    write_file("none.csv", heading)
    expect run_command("{by_tolerance} -o out --keep sold.csv --keep none.csv in")
      == CommandResult { stdout: "2 pairs, 0 microphones unpaired, 0 files set aside\n" }
    expect read_file("out/pairs.csv") == "{heading}101,102,0.200,500\n104,103,0.200,500\n"
  })
}

test "a pair that can't be kept stops the run before it writes" with scenarios {
  (first, second, reason) = each(
    ("102", "4711", "there is no usable file for 4711"),
    ("4712", "101", "there is no usable file for 4712"),
    ("101", "101", "they're the same microphone"),
    ("102", "103", "103 is already kept with 104"),
    ("101", "105", "they don't match within this run's limits"),
  )
  with_inputs(stock_of(chain + [("105", "6.001")]), () => {
    write_file("in/short", "Serial: 4712\nRig: E\n500 5 0\n1000 5 0\n1500 5 0\n")
    write_file("good.csv", "{heading}103,104,0.200,500\n")
    write_file("boxed.csv", "{heading}{first},{second},0.400,500\n")
    expect run_command("{by_tolerance} -o out --keep good.csv --keep boxed.csv in")
      == failure(2, "boxed.csv: line 2: can't keep {first} and {second} as a pair: {reason}")
    expect read_file("out/pairs.csv") is none
  })
}

test "a pair that was measured again, with its old files left in, stops the run" with scenarios {
  with_inputs(two_rigs, () => {
    write_file("boxed.csv", "{heading}A1,B2\n")
    reason = "there is no usable file for either, but at least one has a file that's set aside"
    expect run_command("{by_octaves} -o out --keep boxed.csv in in")
      == failure(2, "boxed.csv: line 2: can't keep A1 and B2 as a pair: {reason}")
    expect read_file("out/pairs.csv") is none
  })
}

test "a boxed pair isn't dropped when its rig's correction is forgotten" with scenarios {
  with_inputs(stock_of([chain[0], chain[3]]), () => {
    write_file("in/102", "Serial: 102\nRig: W\n500 6.8 0\n1000 6.8 0\n2000 6.8 0\n")
    write_file("in/103", "Serial: 103\nRig: W\n500 7.6 0\n1000 7.6 0\n2000 7.6 0\n")
    write_file("boxed.csv", "first,second\n90,91\n102,103\n")
    run = run_command("{by_tolerance} -o out --keep boxed.csv in")
    expect run.exit_code == 2 and run.stdout == ""
    expect run.stderr.starts_with("micpair: boxed.csv: line 3: can't keep 102 and 103 as a pair: ")
    expect read_file("out/pairs.csv") is none

    write_file("w", "Rig: W\n100 2\n9000 2\n")
    expect run_command("{by_tolerance} -c w -o out --keep boxed.csv in")
      == CommandResult { stdout: "1 pair, 2 microphones unpaired, 0 files set aside\n" }
    expect read_file("out/pairs.csv") == "{heading}102,103,0.200,500\n"
  })
}

test "a pair isn't sold while a file has one of its numbers, even with a note" with scenarios {
  with_inputs(stock_of([chain[0], chain[3], ("102 redo", "5.8")]), () => {
    write_file("boxed.csv", "first,second\n102,103\n")
    run = run_command("{by_tolerance} -o out --keep boxed.csv in")
    expect run.exit_code == 2 and run.stdout == ""
    expect run.stderr.starts_with("micpair: boxed.csv: line 2: can't keep 102 and 103 as a pair: ")
    expect read_file("out/pairs.csv") is none
  })
}

test "a list that can't be used stops the run before it writes" with scenarios {
  (list, reason) = each(
    ("unpaired.csv", "this isn't a list of pairs, whose first line begins first,second"),
    ("boxed.csv", "line 2: expected two serial numbers"),
    ("lost.csv", "no such file or folder"),
  )
  with_inputs(stock_of(chain), () => {
    write_file("unpaired.csv", "serial,possible_partners\n101,0\n")
    write_file("boxed.csv", "{heading}102\n")
    expect run_command("{by_tolerance} -o out --keep {list} in") == failure(2, "{list}: {reason}")
    expect read_file("out/pairs.csv") is none
  })
}

fn eight_in_stock() -> Inputs {
  stock_of(chain + [("201", "20"), ("202", "20"), ("301", "30"), ("302", "30")])
}

test "ditto marks don't hide a row of a list" with scenarios {
  with_inputs(eight_in_stock(), () => {
    write_file("boxed.csv", "first,second,note\n201,202,boxed Monday\n301,302,\"\n102,103,\"\n")
    expect run_command("{by_tolerance} -o out --keep boxed.csv in")
      == failure(2, "boxed.csv: a quote isn't closed, on line 3")
    expect read_file("out/pairs.csv") is none
  })
}

test "a note with quotes in it is skipped, if it leaves no cell open" with scenarios {
  with_inputs(eight_in_stock(), () => {
    write_file("in/900", "Serial: 900\nRig: W\n500 5 0\n1000 5 0\n2000 5 0\n")
    rows = "301,302,case 5\"\n102,103,case 6\"\n201,202,\"shelf 1, left\"\n90,91,\"Big\" box\n"
    write_file("boxed.csv", "first,second,note\n{rows}")
    run = run_command("{by_tolerance} -o out --keep boxed.csv in")
    expect run.exit_code == 1
    expect run.stdout == "3 pairs, 2 microphones unpaired, 1 file set aside\n"
    expect read_file("out/pairs.csv")
      == "{heading}301,302,1.000,500\n102,103,0.200,500\n201,202,1.000,500\n"
  })
}
