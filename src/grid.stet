// The frequencies at which microphones are compared, and the tolerance at each of them.
import ./curve { Decibels, Frequency, Hertz, Level }
import ./response
import ./sheet { Row, Sheet }

// The most that two microphones' levels may differ by.
pub type Limit = Level where it >= 0

pub type PointsPerOctave = Int where 1 <= it <= 1000

pub data Point { frequency: Frequency, limit: Limit }
pub type Grid = List<Point> where it.size > 0

data Band { low: Frequency, high: Frequency, limit: Limit }

pub type BadTolerance = no_bands | not_a_band(line: Int) | backward(line: Int) | gap(line: Int)

pub BadTolerance is Shown {
  fn text(self) -> Text {
    match self {
      :no_bands => "there are no bands"
      :not_a_band(line) => "line {line}: expected two frequencies and a tolerance of 0 to 1000 dB"
      :backward(line) => "line {line}: the band has to end above its start"
      :gap(line) => "line {line}: the band has to start where the one before it ends"
    }
  }
}

pub fn from_tolerance(sheet: Sheet, points_per_octave: PointsPerOctave) -> Grid {
  claim succeeds == (read_bands(sheet) succeeds)

  // Every point lies in a band, and has the tightest tolerance of the bands that it lies in.
  claim if succeeds and read_bands(sheet) returns bands {
    every point in result { has_tightest_limit(point, bands) }
  }

  // No band goes uncompared, however narrow it is.
  claim if succeeds and read_bands(sheet) returns bands {
    every band in bands {
      (any point in result { point.frequency == band.low })
        and (any point in result { point.frequency == band.high })
    }
  }

  claim if succeeds {
    every i in 1..result.size { result[i - 1].frequency < result[i].frequency }
  }

  bands = read_bands(sheet)
  frequencies(bands, points_per_octave).map(frequency => Point {
    frequency,
    limit: limit_at(bands, frequency) else panic("the bands leave no gaps"),
  })
}

spec fn has_tightest_limit(point: Point, bands: [Band]) -> Bool {
  (every band in bands {
    if band.low <= point.frequency <= band.high { point.limit <= band.limit }
  })
    and (any band in bands {
      band.low <= point.frequency <= band.high and point.limit == band.limit
    })
}

spec fn are_joined(bands: [Band]) -> Bool {
  bands.size > 0
    and (every band in bands { band.low < band.high })
    and (every i in 1..bands.size { bands[i - 1].high == bands[i].low })
}

fn read_bands(sheet: Sheet) -> List<Band> {
  // Each row is a band, and none is skipped.
  claim if succeeds {
    sheet.rows() returns rows
      and result.size == rows.size
      and every i, row in rows { band_of(row) == result[i] }
  }

  claim if succeeds { are_joined(result) }

  // If a mistyped first band passed for a header, its frequencies would never be compared.
  if sheet.header.first_where(line => not sheet.is_comment(line)) is some(line) {
    fail BadTolerance.not_a_band(line.number)
  }

  var bands = List<Band>()
  for row in sheet.rows() {
    band = band_of(row) else fail BadTolerance.not_a_band(row.line)
    if band.low >= band.high { fail BadTolerance.backward(row.line) }
    if bands.last() is some(last) and last.high != band.low { fail BadTolerance.gap(row.line) }
    bands.push(band)
  }

  if bands.is_empty() { fail BadTolerance.no_bands }
  bands
}

fn band_of(row: Row) -> Band? {
  [low, high, limit] = row.numbers else return none
  Band {
    low: try response.frequency_of(low),
    high: try response.frequency_of(high),
    limit: try Limit.of(try Decibels.from_float(limit, :floor)),  // Rounding mustn't loosen it.
  }
}

fn limit_at(bands: [Band], frequency: Frequency) -> Limit? {
  // The tolerance at a frequency is the tightest of the bands that include it.
  claim every band in bands {
    if band.low <= frequency <= band.high { result is some(limit) and limit <= band.limit }
  }

  claim if result is some(limit) {
    any band in bands { band.low <= frequency <= band.high and limit == band.limit }
  }

  bands.filter(band => band.low <= frequency <= band.high).min_by(band => band.limit)?.limit
}

// From 1 kHz, this many octaves reach past either end of Frequency's range.
const octaves_each_way = 30

// Returns the edges of the bands, and between them the fractions of an octave from 1 kHz.
fn frequencies(bands: [Band], points_per_octave: PointsPerOctave) -> List<Frequency> {
  claim result.has(bands[0].low) and every band in bands { result.has(band.high) }
  claim every i in 1..result.size { result[i - 1] < result[i] }

  lowest = bands[0].low
  highest = bands[bands.size - 1].high
  var found: List<Frequency> = [lowest]
  for band in bands { found.push(band.high) }

  steps = octaves_each_way * points_per_octave
  for step in -steps..=steps {
    exact = 1000.0 * F64(2).pow(F64(step) / F64(points_per_octave))
    rounded = Hertz.from_float((exact * 100.0).round() / 100.0, :half_even)
      else panic("30 octaves above 1 kHz fits")
    if lowest < rounded < highest { found.push(rounded) }
  }

  found.sort()
  found.dedup()
  found
}
