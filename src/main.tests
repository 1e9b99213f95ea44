// These tests run the real main on a simulated machine. This file has the ordinary runs, and the
// helpers that it shares with main_keep.tests and the other files that are named like that.
import server/scenarios { CommandResult, read_file, run_command, write_file }

// Rig E reads 1 dB too high.
pub const rig_e = "Rig: E\n100 1\n9000 1\n"

// What a run's files hold.
pub data Inputs {
  tolerance: Text = "500 2000 0.5\n",
  rigs: List<Text> = [rig_e],
  models: List<Text> = [],
  measurements: List<Text> = [],
}

// The machine starts with tolerance.txt and the folders rigs, models and in, whose files are named
// 0.txt, 1.txt and so on.
pub fn with_inputs(inputs: Inputs, scene: fn()) {
  scenarios.run(main, autostart: false, () => {
    write_file("tolerance.txt", inputs.tolerance)
    write_folder("rigs", inputs.rigs)
    write_folder("models", inputs.models)
    write_folder("in", inputs.measurements)
    scene()
  })
}

pub fn write_folder(folder: Str, files: [Text]) {
  for index, text in files { write_file("{folder}/{index}.txt", text) }
}

pub const by_tolerance = "-t tolerance.txt -c rigs"
pub const by_octaves = "{by_tolerance} --points-per-octave 1"
pub const by_model = "--models models -c rigs"

// This is for a test of one run, that only looks at what's printed.
pub fn run_on(inputs: Inputs) -> CommandResult {
  var printed = CommandResult {}
  with_inputs(inputs, () => { printed = run_command("{by_tolerance} -o out in") })
  printed
}

// Once they're corrected, A1 is flat at 0 dB, and B2 rises from 0.2 to 0.6 dB.
pub const two_rigs = Inputs {
  tolerance: "500 1000 0,5\n1000 2000 1\n",
  rigs: ["Rig: East\n250 0 0\n4000 4 0\n", "Målestand: Vest\n100;-2,5\n10000;-2,5\n"],
  measurements: [
    "Serial: A1\nRig: East\n500, 1.0, 5\n1000, 2.0, 5\n2000, 3.0, 5\n",
    "Serienr.: B2\r\nMålestand: Vest\r\n250\t-2,5\t0\r\n4000\t-1,7\t0\r\n",
  ],
}

pub fn flat_under(header: Str, level: Str = "5") -> Text {
  "{header}\nRig: E\n500 {level} 0\n1000 {level} 0\n2000 {level} 0\n"
}

// Each microphone is given as its serial number and its level.
pub fn flat_at(microphones: [(Str, Str)], more_header: Str = "") -> List<Text> {
  microphones.map(((serial, level)) => flat_under("Serial: {serial}{more_header}", level))
}

pub fn stock_of(microphones: [(Str, Str)]) -> Inputs {
  Inputs { tolerance: "500 2000 1\n", measurements: flat_at(microphones) }
}

pub const heading = "first,second,margin_db,margin_at_hz\n"

pub fn failure(exit_code: Int, message: Str) -> CommandResult {
  CommandResult { exit_code, stderr: "micpair: {message}\n" }
}

pub fn setting_aside(summary: Str, reasons: [(Int, Str)]) -> CommandResult {
  lines = reasons.map(((index, reason)) => "micpair: set aside in/{index}.txt: {reason}\n")
  CommandResult { exit_code: 1, stdout: "{summary}\n", stderr: lines.join("") }
}

test "files from different rigs become uniform calibration files" with scenarios {
  with_inputs(two_rigs, () => {
    write_file("in/.DS_Store", "hidden")
    write_file("in/old/a.txt", "in a subfolder")
    expect run_command("{by_octaves} -o out in")
      == CommandResult { stdout: "1 pair, 0 microphones unpaired, 0 files set aside\n" }
    expect (try read_file("out/calibration/A1.txt")).ends_with(
      "(degrees)\n500\t0.000\t5.000\n1000\t0.000\t5.000\n2000\t0.000\t5.000\n"
    )
    expect (try read_file("out/calibration/B2.txt")).ends_with(
      "(degrees)\n500\t0.200\t0.000\n1000\t0.400\t0.000\n2000\t0.600\t0.000\n"
    )
    expect read_file("out/set-aside.csv") == "file,reason\n"
  })
}

test "the lists say who is paired and who isn't, in whatever order the files come" with scenarios {
  with_inputs(two_rigs, () => {
    write_file("c.txt", "Serial: C3\nCorrected: yes\n500 -0.4 0\n2000 -0.4 0\n")
    write_file("d.txt", "Serial: D4\nCorrected: yes\n500 9 0\n2000 9 0\n")
    for out, files in ["in c.txt d.txt", "d.txt c.txt in/1.txt in/0.txt"] {
      expect run_command("{by_octaves} -o out{out} {files}")
        == CommandResult { stdout: "1 pair, 2 microphones unpaired, 0 files set aside\n" }
      expect read_file("out{out}/pairs.csv")
        == "first,second,margin_db,margin_at_hz\nB2,A1,0.100,1000\n"
      expect read_file("out{out}/unpaired.csv") == "serial,possible_partners\nD4,0\nC3,1\n"
    }
  })
}

test "the hardest to match comes first, and later runs that stop leave its results alone"
    with scenarios {
  with_inputs(
    stock_of([("1", "5"), ("2", "5.1"), ("3", "5.9"), ("4", "5.2"), ("5", "6.9")]),
    () => {
      expect run_command("{by_tolerance} -o out in")
        == CommandResult { stdout: "2 pairs, 1 microphone unpaired, 0 files set aside\n" }
      expect read_file("out/pairs.csv") == "{heading}5,3,0.000,500\n1,2,0.900,500\n"
      names = ["pairs", "unpaired", "set-aside"].map(list => "out/{list}.csv")
        + List.filled_by(5, at => "out/calibration/{at + 1}.txt")
      results = names.map(name => read_file(name))

      expect run_command("{by_tolerance} -o next --keep out/pairs.csv in/4.txt") == failure(
        2,
        "out/pairs.csv: line 2: can't keep 5 and 3 as a pair: there is no usable file for 3",
      )
      expect run_command("{by_tolerance} -o out in/0.txt in/1.txt")
        == failure(3, "out already exists; name a new folder")
      for at, name in names { expect read_file(name) == try results[at] }
    },
  )
}

test "a file that's set aside is reported, and gets no calibration file" with scenarios {
  with_inputs(two_rigs, () => {
    write_file("c.txt", "Serial: C3\nRig: East\n500 0 0\n1900 0 0\n")
    expect run_command("{by_octaves} -o out in c.txt") == CommandResult {
      exit_code: 1,
      stdout: "1 pair, 0 microphones unpaired, 1 file set aside\n",
      stderr: "micpair: set aside c.txt: the readings don't reach 2000 Hz\n",
    }

    expect read_file("out/set-aside.csv") == "file,reason\nc.txt,the readings don't reach 2000 Hz\n"
    expect read_file("out/calibration/C3.txt") is none
  })
}
