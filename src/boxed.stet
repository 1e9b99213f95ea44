// Finds the pairs that earlier lists have, and that are still in stock.
import ./calibration { Calibration }
import ./catalog { Catalog }
import ./comparison { is_match, margin_of }
import ./header { Name }
import ./pairing { Pair }
import ./pairs_list { Row }

pub type Fault =
  | half_missing(missing: Name)
  | with_itself
  | second_partner(microphone: Name, partner: Name)
  | two_models
  | out_of_limits

pub data Unkeepable { row: Row, fault: Fault }

pub Unkeepable is Shown {
  fn text(self) -> Text {
    reason: Text = match @fault {
      :half_missing(missing) => "there is no usable file for {missing.text}"
      :with_itself => "they're the same microphone"
      :second_partner(microphone, partner) =>
        "{microphone.text} is already kept with {partner.text}"
      :two_models => "they aren't the same model"
      :out_of_limits => "they don't match within this run's limits"
    }

    pair = "{@row.first.text} and {@row.second.text}"
    "{@row.file}: line {@row.line}: can't keep {pair} as a pair: {reason}"
  }
}

// A boxed pair that can't be sold as a pair fails the run, since leaving it out would split it.
pub fn kept_pairs(rows: [Row], microphones: [Calibration], catalog: Catalog) -> List<Pair> {
  by_serial = Map.of(microphones, microphone => (microphone.serial.key, microphone))
  var kept = List<Pair>(), partners = Map<Text, Name>()
  for row in rows {
    if not by_serial.has(row.first.key) and not by_serial.has(row.second.key) { continue }
    first = by_serial.get(row.first.key)
      else fail Unkeepable { row, fault: :half_missing(row.first) }
    second = by_serial.get(row.second.key)
      else fail Unkeepable { row, fault: :half_missing(row.second) }

    // A later run's list repeats the pairs that it kept.
    if partners.get(row.first.key)?.key == row.second.key { continue }
    for serial in [row.first, row.second] {
      if partners.get(serial.key) is some(partner) {
        fail Unkeepable { row, fault: :second_partner(serial, partner) }
      }
    }

    kept.push(pair_of(first, second, catalog) catch fault { fail Unkeepable { row, fault } })
    partners[row.first.key] = row.second
    partners[row.second.key] = row.first
  }

  kept
}

fn pair_of(first: Calibration, second: Calibration, catalog: Catalog) -> Pair {
  if first.serial.key == second.serial.key { fail Fault.with_itself }
  if first.model != second.model { fail Fault.two_models }
  criteria = catalog.entries.first_where(entry => entry.model_name() == first.model)
    else panic("every microphone's model is in the catalog")
  if not is_match(first, second, criteria) { fail Fault.out_of_limits }
  Pair { first, second, margin: margin_of(first, second, criteria) }
}
