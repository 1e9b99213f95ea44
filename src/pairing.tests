import random
import ./batch { Batch }
import ./curve { Decibels }
import ./fixtures { batch_from, models_catalog, tolerance_catalog }
import ./grid
import ./keeping
import ./pairs_list

// Each microphone is given as its levels at 500 Hz, where 1 dB is allowed, and 1 kHz, where 0.5 is.
// Its serial number is its position.
fn batch_of(levels: [(Decibels, Decibels)]) -> Batch {
  files = List.filled_by(levels.size, index => {
    (low, high) = levels[index]
    "Serial: {index}\nCorrected: yes\n500 {low} 0\n700 0 0\n1000 {high} 0"
  })

  batch_from(tolerance_catalog("500 700 1\n700 1000 0.5"), files)
}

fn picks_of(levels: [(Decibels, Decibels)]) -> Picks {
  collected = batch_of(levels)
  pick(collected.microphones(), collected.catalog.entries[0])
}

fn number_of(microphone: Calibration) -> Int {
  microphone.serial.text.to_int() else panic("serials are numbers")
}

fn Unit.number(self) -> Int { number_of(@microphone) }

fn Picks.numbers(self) -> List<(Int, Int)> {
  @pairs.map(pair => (number_of(pair.first), number_of(pair.second)))
}

test "a difference may equal the tolerance at its own frequency, but not exceed it" {
  expect picks_of([(0, 0), (-1, 0.5)]).numbers() == [(0, 1)]
  expect picks_of([(0, 0), (each(1.001, -1.001), 0)]).numbers() == []
  expect picks_of([(0, 0), (0, each(0.501, -0.501))]).numbers() == []
}

test "a pair's margin is taken where it has least to spare" {
  expect picks_of([(0, 0), (0.6, 0.2)]).pairs[0].margin == Margin { spare: 0.3, frequency: 1000 }
  expect picks_of([(0, 0), (-0.9, 0.2)]).pairs[0].margin == Margin { spare: 0.1, frequency: 500 }
}

test "the closest two are split up if others depend on them" {
  expect picks_of([(0, 0), (0.1, 0), (-1, 0), (1.1, 0)]).numbers() == [(2, 0), (3, 1)]
}

test "an outlier is served before the many that match each other" {
  // Number 4 only matches number 2.
  picks = picks_of([(0, 0), (0.1, 0), (0.9, 0), (0.2, 0), (1.9, 0)])
  expect picks.numbers() == [(4, 2), (0, 1)]
  expect picks.unpaired.map(unit => (unit.number(), unit.match_count)) == [(3, 3)]
}

test "a microphone that has a choice takes its closest match" {
  expect picks_of([(0, 0), (0, 0.4), (0, 0.3), (0, 0.1)]).numbers() == [(0, 3), (1, 2)]
}

test "of two matches that are equally close, the harder to match is taken" {
  // Number 0 goes first, and lies midway between 1, which has four matches, and 2, which has three.
  picks = picks_of([(0, 0), (1, 0), (-1, 0), (2, 0), (2, 0), (2, 0), (-2, 0), (-2, 0)])
  expect picks.numbers()[0] == (0, 2)
}

test "no microphones, or one, make no pairs" {
  expect picks_of([]).pairs.is_empty() and picks_of([]).unpaired.is_empty()
  expect picks_of([(0, 0)]).unpaired.map(unit => unit.match_count) == [0]
}

type Quarters = Int where 0 <= it <= 9
type SmallBatch = List<(Quarters, Quarters)> where it.size <= 20

fn in_decibels(quarters: [(Quarters, Quarters)]) -> List<(Decibels, Decibels)> {
  quarters.map(((low, high)) => (Decibels.units(250 * low), Decibels.units(250 * high)))
}

test "each microphone is listed once, and none waits for the sake of an easier one" (
  quarters: SmallBatch,
) {
  picks = picks_of(in_decibels(quarters))
  paired = picks.numbers().flat_map(((first, second)) => [first, second])
  expect (paired + picks.unpaired.map(unit => unit.number())).sorted()
    == List.filled_by(quarters.size, index => Int(index))

  counts = quarters.map(levels => quarters.count(other => are_close(levels, other)) - 1)
  collected = batch_of(in_decibels(quarters))
  for unit in hardest_first(collected.microphones(), collected.catalog.entries[0])
      + picks.unpaired {
    expect unit.match_count == counts[unit.number()]
  }

  for single in picks.unpaired {
    levels = quarters[single.number()]
    for other in picks.unpaired {
      expect other.number() == single.number() or not are_close(levels, quarters[other.number()])
    }

    for (first, second) in picks.numbers() {
      expect are_close(quarters[first], quarters[second])
      if are_close(levels, quarters[first]) { expect counts[second] <= single.match_count }
      if are_close(levels, quarters[second]) { expect counts[first] <= single.match_count }
    }
  }
}

fn are_close(a: (Quarters, Quarters), b: (Quarters, Quarters)) -> Bool {
  (a.0 - b.0).abs() <= 4 and (a.1 - b.1).abs() <= 2
}

// Tries every way to pair these microphones, and returns the best set of paired ones: the first
// counts most, and so on.
fn best_served(levels: [(Quarters, Quarters)], from: Size, served: [Bool]) -> List<Bool> {
  if from == levels.size { return copy served }
  var best = best_served(levels, from + 1, served)
  for other in from + 1..levels.size {
    if served[from] or served[other] or not are_close(levels[from], levels[other]) { continue }
    var more = copy served
    more[from] = true
    more[other] = true
    found = best_served(levels, from + 1, more)
    if found > best { best = found }
  }

  best
}

test "no other choice of pairs serves the hard ones better" {
  var rng = random.new(3)
  for _ in 0..300 {
    // With one digit, the serial numbers' order as text is their order in the list.
    count = rng.below(10)
    quarters = List.filled_by(count, _ => (Quarters(rng.below(10)), Quarters(rng.below(10))))
    order = List
      .filled_by(count, index => Int(index))
      .sorted_by(index => quarters.count(other => are_close(quarters[index], other)))
    pairs = picks_of(in_decibels(quarters)).numbers()
    expect order.map(index => pairs.any(((a, b)) => a == index or b == index))
      == best_served(order.map(index => quarters[index]), 0, List.filled(count, false))
  }
}

// Each microphone is given as its model, A or B, and a level and a phase that it has throughout.
fn groups_of(
  microphones: [(Str, Decibels, Int)],
  limits_of_b: Str,
  keep: [(Int, Int)] = [],
) -> List<Group> {
  catalog = models_catalog(["Model: B\n{limits_of_b}", "Model: A\n{like_a}"])
  files = List.filled_by(microphones.size, index => {
    (model, level, phase) = microphones[index]
    "Serial: {index}\nModel: {model}\nCorrected\n250 {level} {phase}\n4000 {level} {phase}"
  })

  collected = batch_from(catalog, files)
  lines = keep.map(((first, second)) => "{first},{second}\n")
  listed = pairs_list.read("list", "first,second\n{lines.join("")}")
  pick_by_model(collected.microphones(), catalog, keeping.kept_pairs(listed, collected))
}

const like_a = "Sensitivity: 1\n500 2000 2 10"

test "microphones of two models are never partners, however alike they are" {
  groups = groups_of([("B", 0, 0), ("A", 0, 0), ("B", 1, 0)], like_a)
  expect groups.map(group => group.picks.numbers()) == [[], [(0, 2)]]
  expect groups[0].picks.unpaired.map(unit => (unit.number(), unit.match_count)) == [(1, 0)]
}

test "the closest match goes by dB, and phase only rules partners out" {
  microphones: List<(Str, Decibels, Int)> = [
    ("A", 0, 0),
    ("A", 0.2, 0),
    ("A", 0.1, 10),
    ("A", 0.4, 0),
    ("A", 0, 21),
  ]
  Group { criteria, picks } = groups_of(microphones, like_a)[0]
  expect picks.numbers() == [(0, 2), (1, 3)]
  paired = picks.pairs.flat_map(pair => [pair.first, pair.second])
  expect match_counts(paired + [picks.unpaired[0].microphone], criteria) == [3, 3, 3, 3, 0]
  expect picks.unpaired.map(unit => (unit.number(), unit.match_count)) == [(4, 0)]
}

type MixedBatch = List<(Bool, Quarters, Quarters)> where it.size <= 12

test "one model's limits and microphones never change another's curves or pairs" (
  mixed: MixedBatch,
  sensitivity: grid.LevelLimit,
  phase_limit: grid.PhaseLimit,
) {
  microphones = mixed.map(((is_a, level, phase)) => {
    (if is_a { "A" } else { "B" }, Decibels.units(250 * level), 3 * phase)
  })

  without_b = microphones.map(each => (if each.0 == "A" { "A" } else { "C" }, each.1, each.2))
  limits = "Sensitivity: {sensitivity}\n{each("250 1000", "700 4000", "20 20000")} 0 {phase_limit}"
  expect groups_of(microphones, limits)[0] == groups_of(without_b, like_a)[0]
}

test "kept microphones aren't on offer, even to those that have no other partner" {
  microphones: List<(Str, Decibels, Int)> = [
    ("A", 0, 0),
    ("A", 0.8, 0),
    ("A", 1.6, 0),
    ("A", 2.4, 0),
  ]
  expect groups_of(microphones, like_a)[0].picks.numbers() == [(0, 1), (3, 2)]

  picks = groups_of(microphones, like_a, keep: [(2, 1)])[0].picks
  expect picks.numbers() == [(2, 1)]
  expect picks.unpaired.map(unit => (unit.number(), unit.match_count)) == [(0, 0), (3, 0)]
}

test "kept pairs come first within their model, and the rest go as if they weren't in the run" (
  mixed: MixedBatch,
  wishes: List<(Quarters, Quarters)>,
) {
  microphones = mixed.map(((is_a, level, phase)) => {
    (if is_a { "A" } else { "B" }, Decibels.units(125 * level), Int(phase))
  })

  // A microphone of model C is set aside, and the others keep their serial numbers.
  var keep = List<(Int, Int)>(), rest = copy microphones
  for (a, b) in wishes {
    if a == b or max(a, b) >= rest.size or rest[a].0 == "C" or rest[a].0 != rest[b].0 { continue }
    if (rest[a].1 - rest[b].1).abs() > 1 { continue }
    keep.push((a, b))
    rest[a].0 = "C"
    rest[b].0 = "C"
  }

  groups = groups_of(microphones, like_a, keep)
  for index, without in groups_of(rest, like_a) {
    own = keep.filter(((first, _)) => microphones[first].0 == ["A", "B"][index])
    expect groups[index].picks.numbers() == own + without.picks.numbers()
    expect groups[index].picks.unpaired == without.picks.unpaired
  }
}
