// Finds the pairs to keep: those that earlier lists have, and that haven't been sold.
import ./batch { Batch }
import ./calibration { Calibration }
import ./catalog { Catalog }
import ./comparison { is_match, margin_of, may_pair }
import ./names { Name }
import ./pairing { Pair, are_disjoint, are_sound, is_paired }
import ./pairs_list { Row }

pub type Fault =
  | half_missing(missing: Name)
  | neither_usable
  | with_itself
  | second_partner(microphone: Name, partner: Name)
  | two_models
  | out_of_limits

pub data Unkeepable { row: Row, fault: Fault }

pub Unkeepable is Shown {
  fn text(self) -> Text {
    reason: Text = match @fault {
      :half_missing(missing) => "there is no usable file for {missing.text}"
      :neither_usable =>
        "there is no usable file for either, but at least one has a file that's set aside"
      :with_itself => "they're the same microphone"
      :second_partner(microphone, partner) =>
        "{microphone.text} is already kept with {partner.text}"
      :two_models => "they aren't the same model"
      :out_of_limits => "they don't match within this run's limits"
    }

    pair = "{@row.first.text} and {@row.second.text}"
    "{@row.file}: line {@row.line}: can't keep {pair} as a pair: {reason}"
  }
}

// A listed pair that can't be sold as a pair fails the run, since leaving it out would split it.
pub fn kept_pairs(rows: [Row], collected: Batch) -> List<Pair> {
  // A row is only skipped if no measurement has either serial number. Otherwise they stay a pair.
  claim if succeeds {
    every row in rows {
      is_sold(row, collected) or any pair in result { joins(pair, row.first, row.second) }
    }
  }

  // Each pair is a row's, with first and second as given.
  claim if succeeds {
    every pair in result {
      any row in rows { is_as_given(pair, row) }
    }
  }

  // Each pair's model is in the catalog, so listing them model by model leaves none out.
  claim if succeeds {
    every pair in result { collected.catalog.covers(pair.first.model) }
  }

  // Keeping never sells a microphone twice, or two that don't match.
  claim if succeeds {
    are_disjoint(result) and are_sound(result, collected.microphones(), collected.catalog)
  }

  // Rows are never refused if each is sold or a good pair, and none gives a second partner.
  claim if every row in rows {
    is_sold(row, collected) or is_good(row, rows, collected.microphones(), collected.catalog)
  } {
    succeeds
  }

  var kept = KeptPairs {}
  for at, row in rows {
    invariant are_sound(kept.pairs, collected.microphones(), collected.catalog)
    invariant every pair in kept.pairs {
      any source in rows { is_as_given(pair, source) }
    }

    invariant every i in 0..at {
      is_sold(rows[i], collected)
        or any pair in kept.pairs { joins(pair, rows[i].first, rows[i].second) }
    }

    if not collected.has_file_for(row.first) and not collected.has_file_for(row.second) { continue }
    kept.add(pair_of(row, collected)) catch fault { fail Unkeepable { row, fault } }
  }

  kept.pairs
}

fn pair_of(row: Row, collected: Batch) -> Pair {
  claim succeeds
    == (collected.microphone(row.first) is some(first)
      and collected.microphone(row.second) is some(second)
      and could_be_picked(first, second, collected.catalog))

  claim if succeeds {
    collected.microphone(row.first) == result.first
      and collected.microphone(row.second) == result.second
  }

  (first, second) = match (collected.microphone(row.first), collected.microphone(row.second)) {
    (some(first), some(second)) => (first, second)
    (none, some(_)) => fail Fault.half_missing(row.first)
    (some(_), none) => fail Fault.half_missing(row.second)
    (none, none) => fail Fault.neither_usable
  }

  if first.serial.key == second.serial.key { fail Fault.with_itself }
  if first.model != second.model { fail Fault.two_models }
  criteria = collected.catalog.entries.first_where(entry => entry.model_name() == first.model)
    else panic("every microphone's model is in the catalog")
  if not is_match(first, second, criteria) { fail Fault.out_of_limits }
  Pair { first, second, margin: margin_of(first, second, criteria) }
}

// `partners` goes by serial key.
type KeptPairs { pairs: List<Pair> = [], partners: Map<Text, Name> = Map() }
  claim are_disjoint(@pairs)
  claim every pair in @pairs {
    @partners.get(pair.first.serial.key) == pair.second.serial
      and @partners.get(pair.second.serial.key) == pair.first.serial
  }

  claim every key, _ in @partners { is_paired(key, @pairs) }

fn KeptPairs.add(edit self, pair: Pair) {
  proved require pair.first.serial.key != pair.second.serial.key

  // A new pair goes last, one that's already there stays as it is, and any other is refused.
  spec is_repeated = any earlier in old @pairs {
    joins(earlier, pair.first.serial, pair.second.serial)
  }

  spec is_new = not is_paired(pair.first.serial.key, old @pairs)
    and not is_paired(pair.second.serial.key, old @pairs)
  claim succeeds == (is_new or is_repeated)
  claim @pairs == if is_new { old @pairs + [pair] } else { old @pairs }

  (first, second) = (pair.first.serial, pair.second.serial)

  // A later run's list repeats the pairs that it kept.
  if @partners.get(first.key)?.key == second.key { return }
  if @partners.get(first.key) is some(other) { fail Fault.second_partner(first, other) }
  if @partners.get(second.key) is some(other) { fail Fault.second_partner(second, other) }
  @partners[first.key] = second
  @partners[second.key] = first
  @pairs.push(pair)
}

spec fn is_sold(row: Row, collected: Batch) -> Bool {
  not collected.was_given(row.first) and not collected.was_given(row.second)
}

spec fn is_good(row: Row, rows: [Row], microphones: [Calibration], catalog: Catalog) -> Bool {
  (every other in rows { not clash(row, other) }) and any first in microphones {
    first.serial.key == row.first.key and any second in microphones {
      second.serial.key == row.second.key and could_be_picked(first, second, catalog)
    }
  }
}

// Whether two rows share a microphone without being the same pair.
spec fn clash(a: Row, b: Row) -> Bool {
  (a.first.key == b.first.key) != (a.second.key == b.second.key)
    or (a.first.key == b.second.key) != (a.second.key == b.first.key)
}

spec fn could_be_picked(first: Calibration, second: Calibration, catalog: Catalog) -> Bool {
  first.serial.key != second.serial.key
    and first.model == second.model
    and every criteria in catalog.entries {
      if criteria.model_name() == first.model { may_pair(first, second, criteria) }
    }
}

spec fn is_as_given(pair: Pair, row: Row) -> Bool {
  pair.first.serial.key == row.first.key and pair.second.serial.key == row.second.key
}

// Whether the pair is these two microphones, either way around.
pub spec fn joins(pair: Pair, a: Name, b: Name) -> Bool {
  (pair.first.serial.key == a.key and pair.second.serial.key == b.key)
    or (pair.first.serial.key == b.key and pair.second.serial.key == a.key)
}
