// Runs of main with --models.
import server/scenarios { CommandResult, read_file, run_command, write_file }
import ./fixtures { model_file }
import ./main {
  Inputs, by_model, by_tolerance, failure, flat_under, rig_e, setting_aside, with_inputs,
}

test "each model is paired by itself, unless the run has a tolerance" with scenarios {
  k1 = "Model: k1\nFølsomhed: 1,0 dB\n500;2000;0,5;10\n"
  names = ["K1", "K2", "k1", "k2", "K1", "K2"]
  models = [model_file("K2"), k1, model_file("Big one")]
  measurements =
    List.filled_by(names.size, at => flat_under("Serial: {at + 1}\nModel: {names[at]}"))
  with_inputs(Inputs { models, measurements }, () => {
    expect run_command("{by_model} -o out in") == CommandResult {
      stdout: """
        Big one: 0 pairs, 0 microphones unpaired
        k1: 1 pair, 1 microphone unpaired
        K2: 1 pair, 1 microphone unpaired
        2 pairs, 2 microphones unpaired, 0 files set aside

        """,
    }

    expect read_file("out/unpaired.csv") == "serial,possible_partners,model\n5,2,k1\n6,2,K2\n"
    expect (try read_file("out/calibration/1.txt")).starts_with("* Serial: 1\n* Model: k1\n")

    expect run_command("{by_tolerance} -o out2 in")
      == CommandResult { stdout: "3 pairs, 0 microphones unpaired, 0 files set aside\n" }
    expect (try read_file("out2/calibration/1.txt")).starts_with("* Serial: 1\n* Rig: E\n")
  })
}

// Each microphone is given as its model, its rig, and its levels and phases at 500, 1000 and
// 2000 Hz. Serial numbers count from 1.
fn measured(microphones: [(Str, Str, [Str; 3], [Str; 3])]) -> List<Text> {
  List.filled_by(microphones.size, at => {
    (model, rig, levels, phases) = microphones[at]
    rows = List.filled_by(3, row => "{[500, 1000, 2000][row]} {levels[row]} {phases[row]}\n")
    "Serial: {at + 1}\nModel: {model}\nRig: {rig}\n{rows.join("")}"
  })
}

test "sensitivity and response each have their own limit" with scenarios {
  levels: List<(Str, [Str; 3])> = [
    ("A", ["5", "5", "5"]),
    ("A", ["6", "6", "6.5"]),
    ("B", ["5", "5", "5"]),
    ("B", ["6.001", "6.001", "6.001"]),
    ("C", ["5", "5", "5"]),
    ("C", ["5.4", "5.4", "4.8"]),
    ("D", ["5", "5", "5"]),
    ("D", ["6", "6", "6.501"]),
    ("E", ["5.9", "5.9", "5.9"]),
    ("E", ["6", "6", "6"]),
    ("E", ["5", "5", "5"]),
    ("E", ["6.9", "6.9", "6.9"]),
    ("F", ["5", "5", "5"]),
    ("F", ["5.201", "5.201", "5.201"]),
  ]
  models = ["A", "B", "C", "D", "E"].map(name => model_file(name))
    + [model_file("F", sensitivity: "0.2009")]
  measurements = measured(levels.map(((model, curve)) => (model, "E", curve, ["0", "0", "0"])))
  with_inputs(Inputs { models, measurements }, () => {
    expect run_command("{by_model} -o out in") == CommandResult {
      stdout: """
        A: 1 pair, 0 microphones unpaired
        B: 0 pairs, 2 microphones unpaired
        C: 0 pairs, 2 microphones unpaired
        D: 0 pairs, 2 microphones unpaired
        E: 2 pairs, 0 microphones unpaired
        F: 0 pairs, 2 microphones unpaired
        3 pairs, 8 microphones unpaired, 0 files set aside

        """,
    }

    expect read_file("out/pairs.csv") == """
      first,second,margin_db,margin_at_hz,model,sensitivity_db,phase_deg
      1,2,0.000,1000,A,1.000,0.000
      11,9,0.100,1000,E,0.900,0.000
      12,10,0.100,1000,E,0.900,0.000

      """
    expect (try read_file("out/calibration/2.txt")).ends_with("\n2000\t5.500\t0.000\n")
  })
}

test "phase is compared once it's corrected, and again alike from the calibration files"
    with scenarios {
  two_bands = "500 1000 0.5 20\n1000 2000 1 5"
  (flat, in_phase) = (["5", "5", "5"], ["0", "0", "0"])
  rig_v = "Rig: V\n100 4 40\n9000 4 40\n"
  models = [
    model_file("A"),
    model_file("B"),
    model_file("C", two_bands),
    model_file("D", two_bands),
    model_file("E"),
    model_file("F", "500 2000 0.5 180"),
  ]
  measurements = measured([
    ("A", "E", flat, ["175", "175", "175"]),
    ("A", "E", flat, ["-175", "-175", "-175"]),
    ("B", "E", flat, in_phase),
    ("B", "E", flat, ["180", "180", "180"]),
    ("C", "E", flat, in_phase),
    ("C", "E", flat, ["0", "5.001", "0"]),
    ("D", "E", flat, in_phase),
    ("D", "E", ["5", "5", "6"], ["20", "5", "-5"]),
    ("E", "E", flat, in_phase),
    ("E", "V", ["8", "8", "8"], ["40", "40", "40"]),
    ("F", "E", flat, in_phase),
    ("F", "E", flat, ["180", "180", "180"]),
  ])
  with_inputs(Inputs { rigs: [rig_e, rig_v], models, measurements }, () => {
    stdout = """
      A: 1 pair, 0 microphones unpaired
      B: 0 pairs, 2 microphones unpaired
      C: 0 pairs, 2 microphones unpaired
      D: 1 pair, 0 microphones unpaired
      E: 1 pair, 0 microphones unpaired
      F: 1 pair, 0 microphones unpaired
      4 pairs, 4 microphones unpaired, 0 files set aside

      """
    expect run_command("{by_model} -o out in") == CommandResult { stdout }
    expect run_command("{by_model} -o out2 out/calibration") == CommandResult { stdout }
    for name in ["calibration/8.txt", "calibration/10.txt", "pairs.csv", "unpaired.csv"] {
      expect read_file("out2/{name}") == try read_file("out/{name}")
    }
  })
}

test "a file is set aside if its model is in doubt, or its serial number is another model's too"
    with scenarios {
  wide = "Rig: E\n500 5 0\n1000 5 0\n8000 5 0\n"
  models = [model_file("K1"), model_file("K2", "500 8000 0.5 10")]
  measurements = [
    flat_under("Serial: 1\nModel: K1"),
    flat_under("Serial: 2\nModel: K1"),
    "Serial: 3\nModel: K2\n{wide}",
    flat_under("Serial: 4\nModel: K2"),
    flat_under("Serial: 5"),
    flat_under("Serial: 6\nModel: K9"),
    flat_under("Serial: 7\nModel: K1"),
    "Serial: 7\nModel: K2\n{wide}",
    "Serial: 8\nModel: K1\nModel: K2\n{wide}",
  ]
  with_inputs(Inputs { models, measurements }, () => {
    summary = """
      K1: 1 pair, 0 microphones unpaired
      K2: 0 pairs, 1 microphone unpaired
      1 pair, 1 microphone unpaired, 6 files set aside
      """
    expect run_command("--models models/0.txt --models models/1.txt -c rigs -o out in")
      == setting_aside(summary, [
        (3, "the readings don't reach 2118.93 Hz"),
        (4, "can't tell which model this is: there is no Model line"),
        (5, "there is no file for model K9"),
        (6, "in/7.txt has the same serial number"),
        (7, "in/6.txt has the same serial number"),
        (8, "can't tell which model this is: line 3: this contradicts an earlier Model line"),
      ])
  })
}

test "a mistake in the models stops the run before it writes" with scenarios {
  (second, reason) = each(
    (
      model_file("K2", "1200 2000 0.5 10"),
      "the bands have to include 1000 Hz, where sensitivity is compared",
    ),
    (model_file("k1"), "model k1 already has a file"),
    (model_file(""), "there is no Model line"),
    (model_file("K2", sensitivity: "high"), "line 2: expected a sensitivity of 0 to 1000 dB"),
    (
      model_file("K2", "500 2000 0.5"),
      "line 3: expected two frequencies, a tolerance of 0 to 1000 dB, and 0 to 180 degrees",
    ),
    (
      model_file("K2", "500 1000 0.5 10\n1001 2000 0.5 10"),
      "line 4: the band has to start where the one before it ends",
    ),
  )
  measurements = ["1", "2"].map(serial => flat_under("Serial: {serial}\nModel: K1"))
  with_inputs(Inputs { models: [model_file("K1"), second], measurements }, () => {
    expect run_command("{by_model} -o out in") == failure(2, "models/1.txt: {reason}")
    expect read_file("out/pairs.csv") is none
  })
}

test "a folder of models can't be empty" with scenarios {
  measurements = [flat_under("Serial: 1\nModel: K1")]
  with_inputs(Inputs { measurements }, () => {
    write_file("models/.hidden", model_file("K1"))
    expect run_command("{by_model} -o out in") == failure(2, "there are no models")
  })
}
