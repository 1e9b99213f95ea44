// Chooses which microphones are sold as pairs.
import graph { Graph }
import ./calibration { Calibration }
import ./catalog { Catalog, Criteria }
import ./comparison { Margin, is_match, margin_of, may_pair }
import ./matching { Matching }

// `match_count` is how many of the others it may be paired with. Fewer is harder to match.
pub data Unit { microphone: Calibration, match_count: Int }

pub data Pair { first: Calibration, second: Calibration, margin: Margin }

// Any kept pairs come first. Otherwise both lists begin with the hardest to match.
pub data Picks { pairs: List<Pair>, unpaired: List<Unit> }

// The picks among one model's microphones, or among all of them under a tolerance.
pub data Group { criteria: Criteria, picks: Picks }

pub fn pick_by_model(microphones: [Calibration], catalog: Catalog, kept: [Pair]) -> List<Group> {
  proved require calibration.have_distinct_serials(microphones)
  proved require are_disjoint(kept)
  proved require are_sound(kept, microphones, catalog)

  // Each model's kept pairs come first, as they were given. The rest of its picks depend on nothing
  // but its own limits, and those of its own microphones that aren't kept.
  claim result.size == catalog.entries.size
  claim every i, criteria in catalog.entries {
    spec fresh = pick(on_offer(criteria, microphones, kept), criteria)
    result[i].criteria == criteria
      and result[i].picks.pairs == kept_under(criteria, kept) + fresh.pairs
      and result[i].picks.unpaired == fresh.unpaired
  }

  // No kept pair is split. This follows from the claims above, but main's proof needs it spelled
  // out.
  claim every pair in kept {
    if catalog.covers(pair.first.model) {
      any group in result { group.picks.pairs.has(pair) }
    }
  }

  // Kept or not, no microphone is in two pairs, or both paired and listed as unpaired.
  claim every group in result { group.picks.lists_once(microphones) }

  // No pair mixes two models, or breaks its model's limits.
  claim every group in result {
    every pair in group.picks.pairs {
      pair.first.model == group.criteria.model_name()
        and pair.second.model == group.criteria.model_name()
        and may_pair(pair.first, pair.second, group.criteria)
    }
  }

  // Each microphone is paired or listed as unpaired under its own model, and under no other.
  claim every group in result {
    every microphone in microphones {
      group.picks.has(microphone.serial.key) == (microphone.model == group.criteria.model_name())
    }
  }

  claim every i in 0..result.size {
    every j in 0..i {
      result[i].criteria.model_name() != result[j].criteria.model_name()
    }
  }

  var groups = List<Group>()
  for criteria in catalog.entries {
    groups.push(Group { criteria, picks: pick_around(kept, microphones, criteria) })
  }

  groups
}

fn pick_around(kept: [Pair], microphones: [Calibration], criteria: Criteria) -> Picks {
  proved require calibration.have_distinct_serials(microphones)
  proved require are_disjoint(kept)
  proved require every pair in kept { pair.is_sound(microphones, criteria) }

  claim result.lists_once(microphones)
  claim every pair in result.pairs {
    pair.first.model == criteria.model_name() and pair.is_sound(microphones, criteria)
  }

  claim every microphone in microphones {
    result.has(microphone.serial.key) == (microphone.model == criteria.model_name())
  }

  fresh = pick(on_offer(criteria, microphones, kept), criteria)
  Picks { pairs: kept_under(criteria, kept) + fresh.pairs, unpaired: fresh.unpaired }
}

fn kept_under(criteria: Criteria, kept: [Pair]) -> List<Pair> {
  claim if are_disjoint(kept) { are_disjoint(result) }

  name = criteria.model_name()
  kept.filter(pair => pair.first.model == name)
}

fn on_offer(criteria: Criteria, microphones: [Calibration], kept: [Pair]) -> List<Calibration> {
  claim every microphone in result {
    microphones.has(microphone) and microphone.model == criteria.model_name()
  }

  // Just the model's microphones that aren't kept are on offer.
  claim every microphone in microphones {
    result.has(microphone)
      == (microphone.model == criteria.model_name() and not is_paired(microphone.serial.key, kept))
  }

  claim if calibration.have_distinct_serials(microphones) {
    calibration.have_distinct_serials(result)
  }

  name = criteria.model_name()
  kept_keys = Set.of(kept.flat_map(pair => [pair.first.serial.key, pair.second.serial.key]))
  microphones.filter(
    microphone => microphone.model == name and not kept_keys.has(microphone.serial.key)
  )
}

fn pick(microphones: [Calibration], criteria: Criteria) -> Picks {
  proved require calibration.have_distinct_serials(microphones)

  // No microphone is in two pairs, or in one pair twice.
  claim are_disjoint(result.pairs)

  // Every pair meets its limits, at every grid frequency.
  claim every pair in result.pairs { may_pair(pair.first, pair.second, criteria) }

  // The lists hold the microphones that were given, unchanged, and no others.
  claim every pair in result.pairs { microphones.has(pair.first) and microphones.has(pair.second) }

  claim every unit in result.unpaired { microphones.has(unit.microphone) }

  // Each of those is either paired or listed once as unpaired, and never both.
  claim every microphone in microphones {
    is_paired(microphone.serial.key, result.pairs)
      != is_listed(microphone.serial.key, result.unpaired)
  }

  claim are_distinct(result.unpaired)

  units = hardest_first(microphones, criteria)
  edges = Graph.parallel_filled_by(units.size, (matches, node) => {
    for other, unit in units {
      if other != node and is_match(units[node].microphone, unit.microphone, criteria) {
        matches.push(other)
      }
    }
  })

  chosen = matching.by_priority(edges, (a, b) => {
    margin_of(units[a].microphone, units[b].microphone, criteria).spare.units
  })

  Picks { pairs: list_pairs(units, chosen, criteria), unpaired: list_unpaired(units, chosen) }
}

spec fn Unit.key(self) -> Str { @microphone.serial.key }

spec fn Pair.has(self, key: Str) -> Bool { @first.serial.key == key or @second.serial.key == key }

// Whether each pair is two of the run's microphones, of one model, and within that model's limits.
pub spec fn are_sound(pairs: [Pair], microphones: [Calibration], catalog: Catalog) -> Bool {
  every criteria in catalog.entries {
    every pair in pairs { pair.is_sound(microphones, criteria) }
  }
}

spec fn Pair.is_sound(self, microphones: [Calibration], criteria: Criteria) -> Bool {
  microphones.has(@first)
    and microphones.has(@second)
    and @first.model == @second.model
    and if @first.model == criteria.model_name() { may_pair(@first, @second, criteria) }
}

// Whether the lists have only these microphones, unchanged, and none of them twice.
spec fn Picks.lists_once(self, microphones: [Calibration]) -> Bool {
  are_disjoint(@pairs)
    and are_distinct(@unpaired)
    and (every pair in @pairs { microphones.has(pair.first) and microphones.has(pair.second) })
    and every unit in @unpaired {
      microphones.has(unit.microphone) and not is_paired(unit.key(), @pairs)
    }
}

spec fn Picks.has(self, key: Str) -> Bool { is_paired(key, @pairs) or is_listed(key, @unpaired) }

pub spec fn is_paired(key: Str, pairs: [Pair]) -> Bool {
  any pair in pairs { pair.has(key) }
}

spec fn is_listed(key: Str, units: [Unit]) -> Bool {
  any unit in units { unit.key() == key }
}

pub spec fn are_disjoint(pairs: [Pair]) -> Bool {
  every i, pair in pairs {
    pair.first.serial.key != pair.second.serial.key and every j in 0..i {
      not pairs[j].has(pair.first.serial.key) and not pairs[j].has(pair.second.serial.key)
    }
  }
}

spec fn are_distinct(units: [Unit]) -> Bool {
  every i in 0..units.size {
    every j in 0..i { units[i].key() != units[j].key() }
  }
}

// Microphones that are equally hard to match keep their order.
fn hardest_first(microphones: [Calibration], criteria: Criteria) -> List<Unit> {
  claim if calibration.have_distinct_serials(microphones) { are_distinct(result) }
  claim every unit in result { microphones.has(unit.microphone) }
  claim every microphone in microphones { is_listed(microphone.serial.key, result) }

  // The order of service goes by how many possible partners each microphone really has.
  claim every i in 1..result.size { result[i - 1].match_count <= result[i].match_count }
  claim every unit in result {
    any index, microphone in microphones {
      unit.microphone == microphone
        and unit.match_count == matches_among(microphones, index, microphones.size, criteria)
    }
  }

  counts = match_counts(microphones, criteria)
  var units = List<Unit>()
  for index, microphone in microphones {
    units.push(Unit { microphone, match_count: counts[index] })
  }

  units.sort_by(unit => unit.match_count)
  units
}

// How many of the microphones before `end` may be paired with the one at `index`.
spec fn matches_among(microphones: [Calibration], index: Int, end: Int, criteria: Criteria) -> Int {
  if not (0 <= index < microphones.size and 0 < end <= microphones.size) { return 0 }
  last = end - 1
  matches = last != index and may_pair(microphones[index], microphones[last], criteria)
  matches_among(microphones, index, last, criteria) + if matches { 1 } else { 0 }
}

fn match_counts(microphones: [Calibration], criteria: Criteria) -> List<Int> {
  claim result.size == microphones.size
  claim every index, count in result {
    count == matches_among(microphones, index, microphones.size, criteria)
  }

  var counts = List.filled(microphones.size, 0)
  for a in 0..microphones.size {
    for b in 0..a {
      // Those before `a` have been compared with each other, and those before `b` with `a` too.
      invariant every i, count in counts {
        count == matches_among(
          microphones,
          i,
          if i < b { a + 1 } else if i < a { a } else if i == a { b } else { 0 },
          criteria,
        )
      }

      if is_match(microphones[a], microphones[b], criteria) {
        counts[a] += 1
        counts[b] += 1
      }
    }
  }

  counts
}

fn list_pairs(units: [Unit], chosen: Matching, criteria: Criteria) -> List<Pair> {
  require chosen.partners.size == units.size
  claim if are_distinct(units) { are_disjoint(result) }
  claim every pair in result { may_pair(pair.first, pair.second, criteria) }

  claim every pair in result {
    (any unit in units { unit.microphone == pair.first })
      and any unit in units { unit.microphone == pair.second }
  }

  claim if are_distinct(units) {
    every node, unit in units {
      is_paired(unit.key(), result) == (chosen.partners[node] is not none)
    }
  }

  var pairs = List<Pair>()
  for node in 0..units.size {
    // A pair is listed when its first node is reached, so the others' microphones are still unused.
    invariant if are_distinct(units) {
      every later in node..units.size {
        if chosen.partners[later] is some(other) and other >= node {
          every pair in pairs { not pair.has(units[later].key()) }
        }
      }
    }

    invariant if are_distinct(units) {
      every i, unit in units {
        is_paired(unit.key(), pairs) == (chosen.partners[i] is some(other) and min(i, other) < node)
      }
    }

    partner = chosen.partners[node] else continue
    if partner < node { continue }
    first = units[node].microphone
    second = units[partner].microphone

    // Nothing proves that the search keeps to the graph's edges.
    if not is_match(first, second, criteria) {
      panic("the matching only pairs microphones that match")
    }

    pairs.push(Pair { first, second, margin: margin_of(first, second, criteria) })
  }

  pairs
}

fn list_unpaired(units: [Unit], chosen: Matching) -> List<Unit> {
  require chosen.partners.size == units.size
  claim every unit in result { units.has(unit) }
  claim if are_distinct(units) {
    are_distinct(result) and every node, unit in units {
      is_listed(unit.key(), result) == (chosen.partners[node] is none)
    }
  }

  var unpaired = List<Unit>()
  for node, unit in units {
    invariant if are_distinct(units) {
      every i, other in units {
        is_listed(other.key(), unpaired) == (i < node and chosen.partners[i] is none)
      }
    }

    if chosen.partners[node] is none { unpaired.push(unit) }
  }

  unpaired
}
