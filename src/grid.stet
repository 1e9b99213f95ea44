// The frequencies at which microphones are compared, and the limits at each of them.
import ./curve { Decibels, Degrees, Frequency, Hertz, Level }
import ./response
import ./sheet { Row, Sheet }

// The most that two microphones' levels may differ by.
pub type LevelLimit = Level where it >= 0

// The most that their phases may differ by, the short way around.
pub type PhaseLimit = Degrees where 0 <= it <= 180

const any_phase: PhaseLimit = 180

pub type PointsPerOctave = Int where 1 <= it <= 1000

pub data Point {
  frequency: Frequency,
  level_limit: LevelLimit,
  phase_limit: PhaseLimit = any_phase,
}

pub type Grid = List<Point> where it.size > 0

data Band { low: Frequency, high: Frequency, level_limit: LevelLimit, phase_limit: PhaseLimit }

// What a band limits, and so what its row has. Only a model's bands limit phase.
pub table BandKind | description: Str {
  level            | "two frequencies and a tolerance of 0 to 1000 dB"
  level_and_phase  | "two frequencies, a tolerance of 0 to 1000 dB, and 0 to 180 degrees"
}

pub type BadBands =
  | no_bands
  | not_a_band(line: Int, expected: BandKind)
  | backward(line: Int)
  | gap(line: Int)

pub BadBands is Shown {
  fn text(self) -> Text {
    match self {
      :no_bands => "there are no bands"
      :not_a_band(line, expected) => "line {line}: expected {expected.description}"
      :backward(line) => "line {line}: the band has to end above its start"
      :gap(line) => "line {line}: the band has to start where the one before it ends"
    }
  }
}

pub fn from_bands(
  sheet: Sheet,
  points_per_octave: PointsPerOctave,
  kind: BandKind = :level,
) -> Grid {
  claim succeeds == (read_bands(sheet, kind) succeeds)

  // Every point lies in a band, and has the tightest level limit of the bands that it lies in.
  claim if succeeds and read_bands(sheet, kind) returns bands {
    every point in result { has_tightest_level_limit(point, bands) }
  }

  // The same goes for phase, whose tightest limit may be another band's.
  claim if succeeds and read_bands(sheet, kind) returns bands {
    every point in result { has_tightest_phase_limit(point, bands) }
  }

  // No band goes uncompared, however narrow it is.
  claim if succeeds and read_bands(sheet, kind) returns bands {
    every band in bands {
      (any point in result { point.frequency == band.low })
        and (any point in result { point.frequency == band.high })
    }
  }

  claim if succeeds {
    every i in 1..result.size { result[i - 1].frequency < result[i].frequency }
  }

  bands = read_bands(sheet, kind)
  frequencies(bands, points_per_octave)
    .map(frequency => point_at(bands, frequency) else panic("the bands leave no gaps"))
}

spec fn has_tightest_level_limit(point: Point, bands: [Band]) -> Bool {
  (every band in bands {
    if band.low <= point.frequency <= band.high { point.level_limit <= band.level_limit }
  })
    and (any band in bands {
      band.low <= point.frequency <= band.high and point.level_limit == band.level_limit
    })
}

spec fn has_tightest_phase_limit(point: Point, bands: [Band]) -> Bool {
  (every band in bands {
    if band.low <= point.frequency <= band.high { point.phase_limit <= band.phase_limit }
  })
    and (any band in bands {
      band.low <= point.frequency <= band.high and point.phase_limit == band.phase_limit
    })
}

spec fn are_joined(bands: [Band]) -> Bool {
  bands.size > 0
    and (every band in bands { band.low < band.high })
    and (every i in 1..bands.size { bands[i - 1].high == bands[i].low })
}

fn read_bands(sheet: Sheet, kind: BandKind) -> List<Band> {
  // Each row is a band, and none is skipped.
  claim if succeeds {
    sheet.rows() returns rows
      and result.size == rows.size
      and every i, row in rows { band_of(row, kind) == result[i] }
  }

  claim if succeeds { are_joined(result) }

  // If a mistyped first band passed for a header, its frequencies would never be compared.
  if sheet.header.first_where(line => not sheet.is_comment(line)) is some(line) {
    fail BadBands.not_a_band(line.number, kind)
  }

  var bands = List<Band>()
  for row in sheet.rows() {
    band = band_of(row, kind) else fail BadBands.not_a_band(row.line, kind)
    if band.low >= band.high { fail BadBands.backward(row.line) }
    if bands.last() is some(last) and last.high != band.low { fail BadBands.gap(row.line) }
    bands.push(band)
  }

  if bands.is_empty() { fail BadBands.no_bands }
  bands
}

fn band_of(row: Row, kind: BandKind) -> Band? {
  (low, high, decibels, phase_limit) = match (kind, row.numbers[..]) {
    (:level_and_phase, [low, high, level, phase]) => (low, high, level, try phase_limit_of(phase))
    (:level, [low, high, level]) => (low, high, level, any_phase)
    else => return none
  }

  Band {
    low: try response.frequency_of(low),
    high: try response.frequency_of(high),
    level_limit: try level_limit_of(decibels),
    phase_limit,
  }
}

// Limits are rounded down, since rounding mustn't loosen them.
pub fn level_limit_of(decibels: F64) -> LevelLimit? {
  LevelLimit.of(try Decibels.from_float(decibels, :floor))
}

fn phase_limit_of(degrees: F64) -> PhaseLimit? {
  PhaseLimit.of(try Degrees.from_float(degrees, :floor))
}

fn point_at(bands: [Band], frequency: Frequency) -> Point? {
  // A frequency that any band includes gets the tightest limits of the bands that do.
  claim (result is not none) == any band in bands { band.low <= frequency <= band.high }
  claim if result is some(point) {
    point.frequency == frequency
      and has_tightest_level_limit(point, bands)
      and has_tightest_phase_limit(point, bands)
  }

  around = bands.filter(band => band.low <= frequency <= band.high)
  Point {
    frequency,
    level_limit: try around.min_by(band => band.level_limit)?.level_limit,
    phase_limit: try around.min_by(band => band.phase_limit)?.phase_limit,
  }
}

// From 1 kHz, this many octaves reach past either end of Frequency's range.
const octaves_each_way = 30

// Returns the edges of the bands, and between them the fractions of an octave from 1 kHz.
fn frequencies(bands: [Band], points_per_octave: PointsPerOctave) -> List<Frequency> {
  claim result.has(bands[0].low) and every band in bands { result.has(band.high) }
  claim every i in 1..result.size { result[i - 1] < result[i] }

  lowest = bands[0].low
  highest = bands[bands.size - 1].high
  var found: List<Frequency> = [lowest]
  for band in bands { found.push(band.high) }

  steps = octaves_each_way * points_per_octave
  for step in -steps..=steps {
    exact = 1000.0 * F64(2).pow(F64(step) / F64(points_per_octave))
    rounded = Hertz.from_float((exact * 100.0).round() / 100.0, :half_even)
      else panic("30 octaves above 1 kHz fits")
    if lowest < rounded < highest { found.push(rounded) }
  }

  found.sort()
  found.dedup()
  found
}
