// Runs of main that turn on how the results are saved.
import server/scenarios {
  check_all_or_nothing, check_concurrent, read_file, run_command, write_file,
}
import ./main { Inputs, by_octaves, failure, two_rigs, with_inputs }

test "no serial number or file name runs as a formula in the lists" with scenarios {
  with_inputs(Inputs {}, () => {
    for index, (serial, level) in [("+A1", 0), ("@SUM(A1)", 0), ("-A1", 5), ("7", 9)] {
      write_file("odd/{index}.txt", "Serial: {serial}\nCorrected\n500 {level} 0\n2000 {level} 0\n")
    }

    write_file("=A1", "Serial: 8")
    write_file("@A2", "Serial: 8")
    write_file("7;=A1", "")
    expect run_command("{by_octaves} -o out odd =A1 @A2 7;=A1").exit_code == 1
    expect read_file("out/pairs.csv")
      == "first,second,margin_db,margin_at_hz\n\"'+A1\",\"'@SUM(A1)\",\"0.500\",\"500\"\n"
    expect read_file("out/unpaired.csv") == "serial,possible_partners\n\"'-A1\",\"0\"\n7,0\n"
    expect read_file("out/set-aside.csv")
      == "file,reason\n\"'=A1\",\"there are no readings\"\n\"'@A2\",\"'=A1 has the same serial number\"\n"
        + "\"7;'=A1\",\"there is no Serial line\"\n"
  })
}

test "results never go into a folder that has something in it" with scenarios {
  with_inputs(two_rigs, () => {
    expect run_command("{by_octaves} -o in in")
      == failure(3, "in already exists; name a new folder")
    expect read_file("in/0.txt") is not none and read_file("in/set-aside.csv") is none
  })
}

test "a folder that can't be made is reported" with scenarios {
  with_inputs(two_rigs, () => {
    expect run_command("{by_octaves} -o lost/out in")
      == failure(3, "couldn't save the results: lost/out: no such file or folder")
  })
}

test "whatever fails, the results are all there or not there at all" with scenarios {
  with_inputs(two_rigs, () => check_all_or_nothing("{by_octaves} -o out in"))
}

test "two runs into one folder don't mix their results" with scenarios {
  with_inputs(two_rigs, () => {
    check_concurrent("{by_octaves} -o out in", "{by_octaves} -o out in/1.txt", busy: ["busy"])
  })
}
