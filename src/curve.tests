fn reading(frequency: Frequency, level: Level, phase: Phase = 0) -> Reading {
  Reading { frequency, level, phase }
}

fn line(first: Reading, second: Reading) -> Curve {
  var curve = Curve(first)
  expect curve.add(second)
  curve
}

test "levels are interpolated on a logarithmic frequency axis" {
  curve = line(reading(100, 0, 10), reading(10_000, -6, 50))
  expect curve.at(1000) == reading(1000, -3, 30)
  expect curve.at(200) == reading(200, -0.903, 16.021)
}

test "a curve ends exactly where its readings do" {
  curve = line(reading(20, 1), reading(20_000, 2))
  expect curve.at(20) == reading(20, 1)
  expect curve.at(20_000) == reading(20_000, 2)
  expect curve.at(19.999999) is none
  expect curve.at(20_000.000001) is none
}

test "phase takes the short way around" {
  expect line(reading(100, 0, 170), reading(400, 0, -160)).at(200) == reading(200, 0, -175)
  expect line(reading(100, 0, -170), reading(400, 0, 170)).at(200) == reading(200, 0, 180)
}

test "the closest and the farthest readings can be interpolated" {
  close = line(reading(9_999_999.999998, -1000), reading(10_000_000, 1000))
  expect close.at(9_999_999.999999) is not none

  far = line(reading(0.000001, -1000), reading(10_000_000, 1000))
  expect far.at(9_999_999.999999) == reading(9_999_999.999999, 1000)
}

test "a frequency can't be added twice, or out of order" {
  var curve = Curve(reading(100, 0))
  expect not curve.add(reading(100, 1))
  expect not curve.add(reading(99, 1))
  expect curve.readings == [reading(100, 0)]
}

test "any curve has a value just inside its range" (readings: List<Reading>, at: Frequency) {
  ordered = readings.sorted_by(each => each.frequency)
  var curve = Curve(ordered.first() else return)
  for next in ordered { _ = curve.add(next) }
  expect (curve.at(at) is not none) == (curve.lowest() <= at <= curve.highest())
}

expect wrap_phase(-180) == 180
expect wrap_phase(359) == -1
expect wrap_phase(-725.5) == -5.5
