// Runs of main that are given wrong options, or the wrong files.
import server/scenarios { read_file, run_command, write_file }
import ./fixtures { model_file }
import ./main { Inputs, by_octaves, failure, flat_under, two_rigs, with_inputs }

test "a mistake in the setup stops the run before it writes" with scenarios {
  with_inputs(two_rigs, () => {
    write_file("empty/.keep", "")
    expect run_command("{by_octaves} -o out in lost.txt")
      == failure(2, "lost.txt: no such file or folder")
    expect run_command("{by_octaves} -o out empty") == failure(2, "there are no measurement files")
    expect run_command("{by_octaves} -c in/0.txt -o out in")
      == failure(2, "in/0.txt: rig East already has a correction")
    expect run_command("-t in/0.txt -o out in")
      == failure(2, "in/0.txt: line 1: expected two frequencies and a tolerance of 0 to 1000 dB")
    expect run_command("{by_octaves} -o out").exit_code == 2
    expect read_file("out/set-aside.csv") is none
  })
}

test "a run takes either a tolerance or models" with scenarios {
  measurements = [flat_under("Serial: 1\nModel: K1")]
  with_inputs(Inputs { models: [model_file("K1")], measurements }, () => {
    run = run_command("{each("-t tolerance.txt --models models ", "")}-c rigs -o out in")
    expect run.exit_code == 2 and run.stdout == ""
    expect run.stderr.contains("give either --tolerance or --models")
    expect read_file("out/pairs.csv") is none
  })
}

test "an option that has one value can't be given twice, however it's spelled" with scenarios {
  inputs = Inputs {
    rigs: ["Rig: E\n10 1\n30000 1\n"],
    measurements: [
      "Serial: 1\nRig: E\n20 14 0\n1000 5 0\n20000 5 0\n",
      "Serial: 2\nRig: E\n20 5 0\n1000 5 0\n20000 5 0\n",
    ],
  }

  with_inputs(inputs, () => {
    write_file("bass", "20 1000 1\n")
    write_file("treble", "1000 20000 1\n")
    (name, letter, values, rest) = each(
      ("--tolerance", "-t", ["bass", "treble"], "-o out"),
      ("--out", "-o", ["out", "other"], "-t bass"),
      ("--points-per-octave", "", ["12", "3"], "-t bass -o out"),
    )
    var spellings: List<Text> = ["{name} ", "{name}="]
    if not letter.is_empty() { spellings += ["{letter} ", Text(letter)] }
    for first in spellings {
      for second in spellings {
        for value in values {
          run = run_command("{first}{values[0]} -c rigs {rest} in {second}{value}")
          expect run.exit_code == 2 and run.stdout == ""
          expect run.stderr.contains("{name} was given twice")
          expect read_file("out/pairs.csv") is none and read_file("other/pairs.csv") is none
        }
      }
    }
  })
}
