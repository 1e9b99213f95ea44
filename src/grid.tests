import ./fixtures { limits_sheet }

fn points(text: Str, per_octave: PointsPerOctave = 1) -> List<(Hertz, Decibels)> {
  from_bands(limits_sheet(text), per_octave).map(point => (point.frequency, point.level_limit))
}

test "the grid has the octaves and the bands' edges, where the tighter band counts" {
  expect points("# from to dB\n200 500 1,5\n500 1500 0,5\n1500 3000 2")
    == [(200, 1.5), (250, 1.5), (500, 0.5), (1000, 0.5), (1500, 0.5), (2000, 2), (3000, 2)]
}

test "fractions of an octave are rounded to a hundredth of a hertz" {
  expect points("1000 2000 1", 3) == [(1000, 1), (1259.92, 1), (1587.4, 1), (2000, 1)]
}

test "a band that's narrower than a step is still compared" {
  expect points("1100 1101 0") == [(1100, 0), (1101, 0)]
}

test "a tolerance is rounded down" { expect points("20 21 0.4999") == [(20, 0.499), (21, 0.499)] }

test "the widest grid rises from one end to the other" {
  grid = points("0.000001 10000000 1", each(1, 12, 1000))
  expect grid.first() == (0.000001, 1) and grid.last() == (10_000_000, 1)
  for i in 1..grid.size { expect grid[i - 1].0 < grid[i].0 }
}

test "a mistake in the bands is refused" {
  expect points("# nothing yet") fails BadBands.no_bands
  expect points(
    each("2O 100 1\n100 200 1", "20 100", "20 100 -0.0001", "0 100 1", "20 100 1 1")
  ) fails BadBands.not_a_band(1, :level)
  expect points(each("100 100 1", "20 10.000 1")) fails BadBands.backward(1)
  expect points(each("20 100 1\n101 200 1", "20 100 1\n99 200 1")) fails BadBands.gap(2)
}

test "any band is read exactly, and a fourth decimal never loosens it" (
  a: Frequency,
  b: Frequency,
  limit: LevelLimit,
) {
  if a == b { return }
  grid = points("{min(a, b)} {max(a, b)} {limit}{each("", "9")}")
  expect grid.first() == (min(a, b), limit) and grid.last() == (max(a, b), limit)
}

test "whichever cell of whichever band is blank, the tolerance is refused" {
  var bands: List<List<Str>> = [["20", "100", "1"], ["100", "800", "0.5"], ["800", "2000", "2"]]
  bands[each(0..3)][each(0..3)] = ""
  separator = each(" ", "\t", ";", "; ", ",", ", ")
  expect points(bands.map(cells => cells.join(separator)).join("\n")) fails
}

fn points_with_phase(text: Str) -> List<(Hertz, Decibels, Degrees)> {
  from_bands(limits_sheet(text), 1, :level_and_phase)
    .map(point => (point.frequency, point.level_limit, point.phase_limit))
}

test "on a shared edge the tighter limit counts, for dB and degrees separately" {
  expect points_with_phase("500 1000 0,5 20\n1000 2000 1 5\n2000 4000 0,25 7,5")
    == [(500, 0.5, 20), (1000, 0.5, 5), (2000, 0.25, 5), (4000, 0.25, 7.5)]
}

test "any phase limit is read exactly, and a fourth decimal never loosens it" (limit: PhaseLimit) {
  expect points_with_phase("20 21 1 {limit}{each("", "9")}") == [(20, 1, limit), (21, 1, limit)]
}

test "where bands have a phase limit, each needs one, from 0 to 180 degrees" {
  expect points_with_phase("20,21,1,0\n21,22,1,180") == [(20, 1, 0), (21, 1, 0), (22, 1, 180)]
  expect points_with_phase(
    "20 100 1 10\n100 200 1 {each("", "-0.0001", "180.001", "10 10")}"
  ) fails BadBands.not_a_band(2, :level_and_phase)
}

test "whichever cell of a band with phase is blank, it's refused" {
  var bands: List<List<Str>> = [["20", "100", "1", "20"], ["100", "800", "0.5", "10"]]
  bands[each(0..2)][each(0..4)] = ""
  separator = each(" ", "\t", ";", "; ", ",", ", ")
  expect points_with_phase(bands.map(cells => cells.join(separator)).join("\n")) fails
}
