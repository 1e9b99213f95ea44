// Compares two microphones: whether they may be a pair, and how much they have to spare.
import ./calibration { Calibration }
import ./curve { Decibels, Frequency }
import ./grid { Grid }

// The least tolerance that two microphones have to spare, and the lowest frequency where that's so.
pub data Margin { spare: Decibels, frequency: Frequency }

pub spec fn within_tolerance(a: Calibration, b: Calibration, points: Grid) -> Bool {
  every i, point in points {
    i < a.readings.size
      and i < b.readings.size
      and a.readings[i].level.units - b.readings[i].level.units <= point.limit.units
      and b.readings[i].level.units - a.readings[i].level.units <= point.limit.units
  }
}

fn spare_at(a: Calibration, b: Calibration, points: Grid, index: Size) -> Decibels {
  difference: Decibels = a.readings[index].level - b.readings[index].level
  points[index].limit - difference.abs()
}

pub fn is_match(a: Calibration, b: Calibration, points: Grid) -> Bool {
  claim result == within_tolerance(a, b, points)

  for index in 0..points.size {
    if spare_at(a, b, points, index) < 0 { return false }
  }

  true
}

pub fn margin_of(a: Calibration, b: Calibration, points: Grid) -> Margin {
  var least = Margin { spare: spare_at(a, b, points, 0), frequency: points[0].frequency }
  for index, point in points {
    spare = spare_at(a, b, points, index)
    if spare < least.spare { least = Margin { spare, frequency: point.frequency } }
  }

  least
}
