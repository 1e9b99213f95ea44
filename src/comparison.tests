import ./calibration { Measurement }
import ./curve { Phase }
import ./fixtures { model_file, model_from }
import ./sheet { Sheet }

// At 500, 1000 and 2000 Hz, this allows 0.5, 0.5 and 0.8 dB, and 20, 5 and 5 degrees.
fn k1() -> Model {
  model_from(model_file("K1", "500 1000 0.5 20\n1000 2000 0.8 5"))
}

fn microphone(levels: [Decibels], phases: [Degrees] = [0, 0, 0]) -> Calibration {
  rows = List.filled_by(3, at => "{[500, 1000, 2000][at]} {levels[at]} {phases[at]}")
  text = "Serial: 1\nCorrected: yes\n{rows.join("\n")}"
  calibration.calibrate(Measurement.read(Sheet(text)), Map(), :model(k1()))
}

// Compares a microphone with one that's flat at 5 dB and 0 degrees, either way around.
fn matches_flat(levels: [Decibels], phases: [Degrees] = [0, 0, 0]) -> Bool {
  (flat, other) = (microphone([5, 5, 5]), microphone(levels, phases))
  expect is_match(flat, other, :model(k1())) == is_match(other, flat, :model(k1()))
  is_match(flat, other, :model(k1()))
}

fn margin_to_flat(levels: [Decibels], phases: [Degrees] = [0, 0, 0]) -> (Decibels, Frequency) {
  margin = margin_of(microphone([5, 5, 5]), microphone(levels, phases), :model(k1()))
  (margin.spare, margin.frequency)
}

test "sensitivity may differ by its own limit, even where that's more than a band's" {
  expect matches_flat([6, 6, 6])
  expect not matches_flat([6.001, 6.001, 6.001])
}

test "response is compared once each curve's level at 1000 Hz is subtracted" {
  expect matches_flat([6.5, 6, 6.8]) and matches_flat([5.5, 6, 5.2])
  expect not matches_flat([6.501, 6, 6]) and not matches_flat([6, 6, 5.199])

  // As they stand, these levels are all within the bands' limits.
  expect not matches_flat([4.8, 5.4, 5.4])
}

test "phase may differ by the limit at its own frequency, but no more" {
  expect matches_flat([5, 5, 5], [20, 5, -5])
  var phases: List<Degrees> = [20, 5, -5]
  at = each(0..3)
  phases[at] += if phases[at] > 0 { 0.001 } else { -0.001 }
  expect not matches_flat([5, 5, 5], phases)
}

test "phase is compared the short way around, and opposite polarity never passes" (phase: Phase) {
  first = microphone([5, 5, 5], [phase, phase, phase])
  (turn, difference) = each((Degrees(5), Degrees(5)), (355, 5), (5.001, 5.001), (180, 180))
  turned: Degrees = phase + turn
  second = microphone([5, 5, 5], [turned, turned, turned])
  expect largest_phase_difference(first, second, k1().points) == difference
  expect is_match(first, second, :model(k1())) == (difference == 5)
}

test "the margin is the least to spare in response or sensitivity, and never in phase" {
  expect margin_to_flat([5.9, 5.9, 5.9]) == (0.1, 1000)
  expect margin_to_flat([5.2, 5.2, 5.9]) == (0.1, 2000)
  expect margin_to_flat([5, 5, 5], [20, 5, 5]) == (0.5, 500)
}

test "where sensitivity and response have as much to spare, the lower frequency is named" {
  expect margin_to_flat([6.3, 5.9, 5.9]) == (0.1, 500)
  expect margin_to_flat([5.9, 5.9, 6.6]) == (0.1, 1000)
}

test "the differences that are listed are never negative" {
  low = microphone([0, 1, 0], [179, 0, -3])
  high = microphone([0, 1.25, 0], [-177, 2, 0])
  (a, b) = each((low, high), (high, low))
  expect sensitivity_difference(a, b, k1()) == 0.25
  expect largest_phase_difference(a, b, k1().points) == 4
}
