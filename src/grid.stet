// The frequencies at which microphones are compared, and the tolerance at each of them.
import ./curve { Decibels, Degrees, Frequency, Hertz, Level }
import ./response { Columns }
import ./sheet { Row, Sheet }

// The most that two microphones' levels may differ by.
pub type Limit = Level where it >= 0

// The most that their phases may differ by, the short way around.
pub type PhaseLimit = Degrees where 0 <= it <= 180

const any_phase: PhaseLimit = 180

pub type PointsPerOctave = Int where 1 <= it <= 1000

pub data Point { frequency: Frequency, limit: Limit, phase_limit: PhaseLimit = any_phase }
pub type Grid = List<Point> where it.size > 0

data Band { low: Frequency, high: Frequency, limit: Limit, phase_limit: PhaseLimit }

pub type BadTolerance =
  | no_bands
  | not_a_band(line: Int, expected: Columns)
  | backward(line: Int)
  | gap(line: Int)

pub BadTolerance is Shown {
  fn text(self) -> Text {
    match self {
      :no_bands => "there are no bands"
      :not_a_band(line, :without_phase) =>
        "line {line}: expected two frequencies and a tolerance of 0 to 1000 dB"
      :not_a_band(line, :with_phase) =>
        "line {line}: expected two frequencies, a tolerance of 0 to 1000 dB, and 0 to 180 degrees"
      :backward(line) => "line {line}: the band has to end above its start"
      :gap(line) => "line {line}: the band has to start where the one before it ends"
    }
  }
}

pub fn from_tolerance(
  sheet: Sheet,
  points_per_octave: PointsPerOctave,
  columns: Columns = :without_phase,
) -> Grid {
  claim succeeds == (read_bands(sheet, columns) succeeds)

  // Every point lies in a band, and has the tightest tolerance of the bands that it lies in.
  claim if succeeds and read_bands(sheet, columns) returns bands {
    every point in result { has_tightest_limit(point, bands) }
  }

  // The same goes for phase, whose tightest limit may be another band's.
  claim if succeeds and read_bands(sheet, columns) returns bands {
    every point in result { has_tightest_phase_limit(point, bands) }
  }

  // No band goes uncompared, however narrow it is.
  claim if succeeds and read_bands(sheet, columns) returns bands {
    every band in bands {
      (any point in result { point.frequency == band.low })
        and (any point in result { point.frequency == band.high })
    }
  }

  claim if succeeds {
    every i in 1..result.size { result[i - 1].frequency < result[i].frequency }
  }

  bands = read_bands(sheet, columns)
  frequencies(bands, points_per_octave)
    .map(frequency => point_at(bands, frequency) else panic("the bands leave no gaps"))
}

spec fn has_tightest_limit(point: Point, bands: [Band]) -> Bool {
  (every band in bands {
    if band.low <= point.frequency <= band.high { point.limit <= band.limit }
  })
    and (any band in bands {
      band.low <= point.frequency <= band.high and point.limit == band.limit
    })
}

spec fn has_tightest_phase_limit(point: Point, bands: [Band]) -> Bool {
  (every band in bands {
    if band.low <= point.frequency <= band.high { point.phase_limit <= band.phase_limit }
  })
    and (any band in bands {
      band.low <= point.frequency <= band.high and point.phase_limit == band.phase_limit
    })
}

spec fn are_joined(bands: [Band]) -> Bool {
  bands.size > 0
    and (every band in bands { band.low < band.high })
    and (every i in 1..bands.size { bands[i - 1].high == bands[i].low })
}

fn read_bands(sheet: Sheet, columns: Columns) -> List<Band> {
  // Each row is a band, and none is skipped.
  claim if succeeds {
    sheet.rows() returns rows
      and result.size == rows.size
      and every i, row in rows { band_of(row, columns) == result[i] }
  }

  claim if succeeds { are_joined(result) }

  // If a mistyped first band passed for a header, its frequencies would never be compared.
  if sheet.header.first_where(line => not sheet.is_comment(line)) is some(line) {
    fail BadTolerance.not_a_band(line.number, columns)
  }

  var bands = List<Band>()
  for row in sheet.rows() {
    band = band_of(row, columns) else fail BadTolerance.not_a_band(row.line, columns)
    if band.low >= band.high { fail BadTolerance.backward(row.line) }
    if bands.last() is some(last) and last.high != band.low { fail BadTolerance.gap(row.line) }
    bands.push(band)
  }

  if bands.is_empty() { fail BadTolerance.no_bands }
  bands
}

fn band_of(row: Row, columns: Columns) -> Band? {
  (low, high, decibels, phase_limit) = match (columns, row.numbers[..]) {
    (:with_phase, [low, high, level, phase]) => (low, high, level, try phase_limit_of(phase))
    (:without_phase, [low, high, level]) => (low, high, level, any_phase)
    else => return none
  }

  Band {
    low: try response.frequency_of(low),
    high: try response.frequency_of(high),
    limit: try limit_of(decibels),
    phase_limit,
  }
}

// Limits are rounded down, since rounding mustn't loosen them.
pub fn limit_of(decibels: F64) -> Limit? { Limit.of(try Decibels.from_float(decibels, :floor)) }

fn phase_limit_of(degrees: F64) -> PhaseLimit? {
  PhaseLimit.of(try Degrees.from_float(degrees, :floor))
}

fn point_at(bands: [Band], frequency: Frequency) -> Point? {
  // A frequency that any band includes gets the tightest limits of the bands that do.
  claim (result is not none) == any band in bands { band.low <= frequency <= band.high }
  claim if result is some(point) {
    point.frequency == frequency
      and has_tightest_limit(point, bands)
      and has_tightest_phase_limit(point, bands)
  }

  around = bands.filter(band => band.low <= frequency <= band.high)
  Point {
    frequency,
    limit: try around.min_by(band => band.limit)?.limit,
    phase_limit: try around.min_by(band => band.phase_limit)?.phase_limit,
  }
}

// From 1 kHz, this many octaves reach past either end of Frequency's range.
const octaves_each_way = 30

// Returns the edges of the bands, and between them the fractions of an octave from 1 kHz.
fn frequencies(bands: [Band], points_per_octave: PointsPerOctave) -> List<Frequency> {
  claim result.has(bands[0].low) and every band in bands { result.has(band.high) }
  claim every i in 1..result.size { result[i - 1] < result[i] }

  lowest = bands[0].low
  highest = bands[bands.size - 1].high
  var found: List<Frequency> = [lowest]
  for band in bands { found.push(band.high) }

  steps = octaves_each_way * points_per_octave
  for step in -steps..=steps {
    exact = 1000.0 * F64(2).pow(F64(step) / F64(points_per_octave))
    rounded = Hertz.from_float((exact * 100.0).round() / 100.0, :half_even)
      else panic("30 octaves above 1 kHz fits")
    if lowest < rounded < highest { found.push(rounded) }
  }

  found.sort()
  found.dedup()
  found
}
