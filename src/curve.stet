// A frequency response, and its value between the frequencies that were measured.

pub type Hertz = Decimal(6)
pub type Decibels = Decimal(3)
pub type Degrees = Decimal(3)

// These ranges are far wider than any real reading, and keep the arithmetic from overflowing.
pub type Frequency = Hertz where 0 < it <= 10_000_000
pub type Level = Decibels where -1000 <= it <= 1000

pub type Phase = Degrees where -180 < it <= 180

pub data Reading { frequency: Frequency, level: Level, phase: Phase }

pub fn hertz_text(frequency: Frequency) -> Text { "{frequency}".without_trailing_zeros() }

pub type Curve { pub readonly readings: List<Reading> }
  claim @readings.size > 0
  claim every i in 0..@readings.size {
    every j in 0..i { @readings[j].frequency < @readings[i].frequency }
  }

// Starts a curve at its lowest frequency.
pub fn Curve.new(first: Reading) -> Curve { Curve { readings: [first] } }

// Returns false, and adds nothing, unless the reading's frequency is above all the others.
pub fn Curve.add(edit self, reading: Reading) -> Bool {
  claim result == (reading.frequency > (old self).highest())
  claim @readings == if result { old @readings + [reading] } else { old @readings }

  if reading.frequency <= @highest() { return false }
  @readings.push(reading)
  true
}

pub fn Curve.lowest(self) -> Frequency { @readings[0].frequency }
pub fn Curve.highest(self) -> Frequency { @readings[@readings.size - 1].frequency }

// Whether something was measured both at or below this frequency, and at or above it.
pub spec fn Curve.spans(self, frequency: Frequency) -> Bool {
  (any reading in @readings { reading.frequency <= frequency })
    and (any reading in @readings { reading.frequency >= frequency })
}

pub fn Curve.at(self, frequency: Frequency) -> Reading? {
  // A curve has a value throughout the range that was measured, and nowhere else.
  claim (result is not none) == @spans(frequency)
  claim if result is some(found) { found.frequency == frequency }

  // A frequency that was measured keeps its reading.
  claim every reading in @readings {
    if reading.frequency == frequency { result == reading }
  }

  // Anywhere else, the level lies between those of the two neighboring readings.
  claim every i in 1..@readings.size {
    if @readings[i - 1].frequency < frequency < @readings[i].frequency {
      result is some(found) and is_between(found.level, @readings[i - 1].level, @readings[i].level)
    }
  }

  if frequency < @lowest() or frequency > @highest() { return none }
  next = @readings.partition_point(reading => reading.frequency < frequency)
  above = @readings[next]
  if above.frequency == frequency { return above }
  interpolate(@readings[next - 1], above, frequency)
}

spec fn is_between(level: Level, a: Level, b: Level) -> Bool { a <= level <= b or b <= level <= a }

// Returns the same angle, within half a turn of zero.
pub fn wrap_phase(angle: Degrees) -> Phase {
  claim (angle.units - result.units) % 360_000 == 0

  within_turn = Degrees.units(angle.units.floor_mod(360_000))
  if within_turn > 180 { within_turn - 360 } else { within_turn }
}

const whole_step = 1_000_000_000

// How far a frequency is from one reading to the next, in parts of `whole_step`.
type Progress = Int where 0 <= it <= whole_step

// Follows a straight line on a logarithmic frequency axis, which is how responses are drawn.
fn interpolate(below: Reading, above: Reading, frequency: Frequency) -> Reading {
  claim result.frequency == frequency and is_between(result.level, below.level, above.level)

  progress = log_progress(below.frequency, frequency, above.frequency)
  rise = Decibels.units(part_of((above.level - below.level).units, progress))

  // Rigs wrap phase, so from 170 to -170 degrees is a step of 20, and not of -340.
  turn = Degrees.units(part_of(wrap_phase(above.phase - below.phase).units, progress))
  Reading { frequency, level: below.level + rise, phase: wrap_phase(below.phase + turn) }
}

fn log_progress(low: Frequency, frequency: Frequency, high: Frequency) -> Progress {
  share = (F64(frequency) / F64(low)).ln() / (F64(high) / F64(low)).ln()
  (share * F64(whole_step)).round().to_int(0, whole_step)
    else panic("the frequency lies between its neighbors")
}

fn part_of(change: Int, progress: Progress) -> Int {
  claim 0 <= result <= change or change <= result <= 0

  change.mul_div(progress, whole_step, :half_even) else panic("a part is no more than the whole")
}
