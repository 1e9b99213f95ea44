// Compares two microphones: whether they may be a pair, and how much they have to spare.
import ./calibration { Calibration }
import ./catalog { Criteria }
import ./curve { Decibels, Degrees, Frequency }
import ./grid { Grid }
import ./model { Model, reference_frequency }

// The least tolerance that two microphones have to spare, and the lowest frequency where that's so.
pub data Margin { spare: Decibels, frequency: Frequency }

pub spec fn may_pair(a: Calibration, b: Calibration, criteria: Criteria) -> Bool {
  match criteria {
    :tolerance(points) => within_tolerance(a, b, points)
    :model(model) => meets_data_sheet(a, b, model)
  }
}

spec fn within_tolerance(a: Calibration, b: Calibration, points: Grid) -> Bool {
  every i, point in points {
    i < a.readings.size
      and i < b.readings.size
      and a.readings[i].level.units - b.readings[i].level.units <= point.level_limit.units
      and b.readings[i].level.units - a.readings[i].level.units <= point.level_limit.units
  }
}

spec fn meets_data_sheet(a: Calibration, b: Calibration, model: Model) -> Bool {
  model.points.size <= a.readings.size
    and model.points.size <= b.readings.size
    and sensitivity_to_spare(a, b, model) >= 0
    and every i, point in model.points {
      response_to_spare(a, b, model, i) >= 0
        and within_angle(a.readings[i].phase, b.readings[i].phase, point.phase_limit)
    }
}

// These two are in thousandths of a dB.
spec fn sensitivity_to_spare(a: Calibration, b: Calibration, model: Model) -> Int {
  model.sensitivity.units - (level_at(a, model.reference) - level_at(b, model.reference)).abs()
}

spec fn response_to_spare(a: Calibration, b: Calibration, model: Model, index: Size) -> Int {
  require index < model.points.size

  aligned_a = level_at(a, index) - level_at(a, model.reference)
  aligned_b = level_at(b, index) - level_at(b, model.reference)
  model.points[index].level_limit.units - (aligned_a - aligned_b).abs()
}

spec fn level_at(microphone: Calibration, index: Size) -> Int {
  microphone.readings.get(index)?.level.units else 0
}

// Whether a turn of at most `limit`, one way or the other, leads from one angle to the other.
spec fn within_angle(a: Degrees, b: Degrees, limit: Degrees) -> Bool {
  (a.units - b.units).floor_mod(360_000) <= limit.units
    or (b.units - a.units).floor_mod(360_000) <= limit.units
}

pub fn is_match(a: Calibration, b: Calibration, criteria: Criteria) -> Bool {
  claim result == may_pair(a, b, criteria)

  match criteria {
    :tolerance(points) => levels_match(a, b, points, offset: 0)
    :model(model) => sensitivity_difference(a, b, model) <= model.sensitivity
      and levels_match(a, b, model.points, offset: level_gap(a, b, model.reference))
      and phases_match(a, b, model.points)
  }
}

pub fn margin_of(a: Calibration, b: Calibration, criteria: Criteria) -> Margin {
  // A model's margin is the least that's to spare, in sensitivity or in response anywhere.
  claim if criteria is :model(model) {
    result.spare.units <= sensitivity_to_spare(a, b, model) and every i in 0..model.points.size {
      result.spare.units <= response_to_spare(a, b, model, i)
    }
  }

  claim if criteria is :model(model) {
    (result.frequency == 1000 and result.spare.units == sensitivity_to_spare(a, b, model))
      or any i, point in model.points {
        result.frequency == point.frequency
          and result.spare.units == response_to_spare(a, b, model, i)
      }
  }

  match criteria {
    :tolerance(points) => level_margin(a, b, points, offset: 0)
    :model(model) => {
      response = level_margin(a, b, model.points, offset: level_gap(a, b, model.reference))
      spare = model.sensitivity - sensitivity_difference(a, b, model)
      if (response.spare, response.frequency) < (spare, reference_frequency) { return response }
      Margin { spare, frequency: reference_frequency }
    }
  }
}

pub fn sensitivity_difference(a: Calibration, b: Calibration, model: Model) -> Decibels {
  level_gap(a, b, model.reference).abs()
}

pub fn largest_phase_difference(a: Calibration, b: Calibration, points: Grid) -> Degrees {
  var largest: Degrees = 0
  for index in 0..points.size { largest = max(largest, phase_difference(a, b, index)) }
  largest
}

fn level_gap(a: Calibration, b: Calibration, index: Size) -> Decibels {
  a.readings[index].level - b.readings[index].level
}

// `offset` is how far `a` may lie above `b` throughout, without that counting as a difference.
fn spare_at(
  a: Calibration,
  b: Calibration,
  points: Grid,
  offset: Decibels,
  index: Size,
) -> Decibels {
  points[index].level_limit - (level_gap(a, b, index) - offset).abs()
}

fn levels_match(a: Calibration, b: Calibration, points: Grid, offset: Decibels) -> Bool {
  for index in 0..points.size {
    if spare_at(a, b, points, offset, index) < 0 { return false }
  }

  true
}

fn level_margin(a: Calibration, b: Calibration, points: Grid, offset: Decibels) -> Margin {
  var least = Margin { spare: spare_at(a, b, points, offset, 0), frequency: points[0].frequency }
  for index, point in points {
    spare = spare_at(a, b, points, offset, index)
    if spare < least.spare { least = Margin { spare, frequency: point.frequency } }
  }

  least
}

// This goes the short way around.
fn phase_difference(a: Calibration, b: Calibration, index: Size) -> Degrees {
  turn: Degrees = a.readings[index].phase - b.readings[index].phase
  min(turn.abs(), 360 - turn.abs())
}

fn phases_match(a: Calibration, b: Calibration, points: Grid) -> Bool {
  for index, point in points {
    if phase_difference(a, b, index) > point.phase_limit { return false }
  }

  true
}
