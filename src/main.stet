// The command line, and all the reading and writing of files.
import cli
import file_trees
import io
import system
import ./batch { Batch }
import ./catalog { Catalog }
import ./grid
import ./keeping
import ./model { Model }
import ./pairing
import ./pairs_list
import ./report { OutputFile }
import ./sheet { Sheet }

// Corrects microphones' frequency responses, and picks matched pairs.
data Options {
  tolerance: cli.File?,  // the bands, as lines of: from Hz, to Hz, allowed difference in dB
  models: List<cli.File>,  // a model's limits, or a folder of them, in place of --tolerance
  corrections: List<cli.File>,  // a rig's correction, or a folder of them
  keep: List<cli.File>,  // an earlier run's pairs.csv, whose pairs stay together
  out: cli.File,  // a new folder for the results
  points_per_octave: grid.PointsPerOctave = 12,  // how fine the common grid is
  measurements: Measurements,  // a microphone's file, or a folder of them
} where (tolerance is none) != models.is_empty(), "give either --tolerance or --models"

type Measurements = List<cli.File> where it.size > 0

Options is cli.Cli {
  tolerance as "-t --tolerance FILE"
  models as "--models PATH"
  corrections as "-c --corrections PATH"
  keep as "--keep FILE"
  out as "-o --out FOLDER"
  measurements as "MEASUREMENTS"
}

// What's saved is the report on the batch that was read, and on the pairs that were picked from all
// of its microphones, by its own catalog, after keeping those in the lists that were read.
claim before save_results(_, files) {
  last read_batch returned collected
    and last read_lists returned listed
    and last keeping.kept_pairs returned kept
    and last pairing.pick_by_model returned groups
    and kept == keeping.kept_pairs(listed, collected)
    and groups == pairing.pick_by_model(collected.microphones(), collected.catalog, kept)
    and files == report.files(collected, collected.microphones(), groups)
}

// No listed pair is split or forgotten: if any measurement has one of its serial numbers,
// whether it's used or set aside, then only results that have that pair are saved.
claim before save_results(_, _) {
  last read_batch returned collected
    and last read_lists returned listed
    and last pairing.pick_by_model returned groups
    and every row in listed {
      if collected.was_given(row.first) or collected.was_given(row.second) {
        any group in groups {
          any pair in group.picks.pairs { keeping.joins(pair, row.first, row.second) }
        }
      }
    }
}

// Nothing is written or removed in any other way.
claim never uses files except [files.read, save_results]

type BadInput { message: Text }

// Lists the files that were named, and the visible files directly inside the folders that were.
fn files_in(named: [cli.File]) -> List<Path> {
  var files = List<Path>()
  for place in named {
    path = place.path()
    if io.stat(path)?.kind != :folder {
      files.push(path)
      continue
    }

    for name in io.list_names(path) {
      file: Path = "{path}/{name}"
      if not name.starts_with(".") and io.stat(file)?.kind != :folder { files.push(file) }
    }
  }

  files
}

fn read_tolerance(file: cli.File, points_per_octave: grid.PointsPerOctave) -> Catalog {
  // The grid is the one that the tolerance file and the options ask for.
  claim before grid.from_bands(bands, per_octave, kind) {
    last io.read(path, _) returned contents
      and path == file.path()
      and bands == Sheet(contents, allow_dates: false)
      and per_octave == points_per_octave
      and kind == :level
  }

  claim if succeeds {
    last grid.from_bands returned made and result.entries == [:tolerance(made)]
  }

  tolerance = Sheet(io.read(file.path()), allow_dates: false)
  points = grid.from_bands(tolerance, points_per_octave) catch e {
    fail BadInput { message: "{file.text()}: {e}" }
  }

  Catalog.of_tolerance(points)
}

fn read_models(named: [cli.File], points_per_octave: grid.PointsPerOctave) -> Catalog {
  // Each model is the one that a file and the options ask for, and no file is left out.
  claim before Model.read(limits, per_octave) {
    last io.read(_, _) returned contents
      and limits == Sheet(contents, allow_dates: false)
      and per_octave == points_per_octave
  }

  claim before Catalog.add(_, added) { last Model.read returned made and added == made }
  claim if succeeds {
    last files_in returned found and result.entries.size == found.size > 0
  }

  files = files_in(named)
  if files.is_empty() { fail BadInput { message: "there are no models" } }
  var models = Catalog()
  for file in files {
    limits = Sheet(io.read(file), allow_dates: false)
    models.add(Model.read(limits, points_per_octave)) catch e {
      fail BadInput { message: "{file.display()}: {e}" }
    }
  }

  models
}

fn read_batch(options: Options) -> Batch {
  // The batch goes by the tolerance or the models that the options name.
  claim if succeeds and options.tolerance is some(file) {
    last read_tolerance(path, per_octave) returned made
      and path.path() == file.path()
      and per_octave == options.points_per_octave
      and result.catalog == made
  }

  claim if succeeds and options.tolerance is none {
    last read_models(named, per_octave) returned made
      and named.size == options.models.size
      and (every i, file in named { file.path() == options.models[i].path() })
      and per_octave == options.points_per_octave
      and result.catalog == made
  }

  // A measurement is what was read from the file that it's listed as.
  claim before Batch.add_measurement(_, file, measured) {
    last io.read(path, _) returned contents
      and file == path.display()
      and measured == Sheet(contents)
  }

  // The batch gets as many measurements as were found.
  claim if succeeds {
    last files_in returned found and result.sheets.size == found.size
  }

  var collected = Batch(match options.tolerance {
    some(file) => read_tolerance(file, options.points_per_octave)
    none => read_models(options.models, options.points_per_octave)
  })

  for file in files_in(options.corrections) {
    correction = Sheet(io.read(file))
    collected.add_correction(correction) catch e {
      fail BadInput { message: "{file.display()}: {e}" }
    }
  }

  files = files_in(options.measurements)
  if files.is_empty() { fail BadInput { message: "there are no measurement files" } }
  for file in files {
    collected.add_measurement(file.display(), Sheet(io.read(file)))
  }

  collected
}

fn read_lists(named: [cli.File]) -> List<pairs_list.Row> {
  // Rows come from what was read from the files, and no file is left out.
  claim if succeeds { pairs_list.read.calls.size == named.size }
  claim before pairs_list.read(_, text) {
    last io.read(_, _) returned contents and text == contents
  }

  var rows = List<pairs_list.Row>()
  for file in named {
    contents = io.read(file.path())
    rows += (pairs_list.read(file.text(), contents) catch e {
      fail BadInput { message: "{file.text()}: {e}" }
    })
  }

  rows
}

// The folder appears whole or not at all, and is never mixed with an earlier run's results.
fn save_results(folder: Path, files: [OutputFile]) {
  claim never uses files except [
    file_trees.save_tree_with,
    file_trees.TreeWriter.add_folder,
    file_trees.TreeWriter.add_file,
  ]
  claim before file_trees.save_tree_with(to, how, _) { to == folder and not how.replace_target }

  options = system.TreeOptions {
    max_total_bytes: Size.largest(),
    max_entries: Size.largest(),
    mode: 0o666,
    allow_empty_target: true,
  }

  file_trees.save_tree_with(folder, options, tree => {
    tree.add_folder(report.calibration_folder)
    for file in files { tree.add_file(file.name, fill: add => add(file.contents)) }
  })
}

fn complain(exit_code: u8, message: Str) -> u8 {
  io.report(exit_code, "micpair: {system.unquoted_line(message)}")
}

fn main() -> u8 {
  options = cli.read<Options>("micpair", reject_repeats: true) catch e { return cli.report(e) }
  (listed, collected) = (read_lists(options.keep), read_batch(options)) catch e {
    return match e {
      BadInput(bad) => complain(2, bad.message)
      io.Error(failure) => complain(2, failure.unquoted())
    }
  }

  kept = keeping.kept_pairs(listed, collected) catch e { return complain(2, "{e}") }

  microphones = collected.microphones()
  groups = pairing.pick_by_model(microphones, collected.catalog, kept)
  save_results(options.out.path(), report.files(collected, microphones, groups)) catch e {
    out = options.out.text()
    if e.code == "exists" {
      return complain(3, "{out} already exists; name a new folder")
    }

    return complain(3, "couldn't save the results: {e.operator_message()}")
  }

  var exit_code: u8 = 0
  for entry in collected.set_aside {
    exit_code = complain(1, "set aside {entry.file}: {entry.reason}")
  }

  Console.print(report.summary(collected, groups))
  exit_code
}
