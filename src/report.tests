import ./fixtures { batch_from, model_file, models_catalog }

// Returns the summary, the pairs and the unpaired. Each microphone is given as its model and its
// level and phase at 1000 Hz and 2000 Hz, and its serial number is its position.
fn report_on(models: [Str], microphones: [(Str, Str, Str)]) -> (Text, Text, Text) {
  catalog = models_catalog(models.map(name => model_file(name, "1000 2000 0.5 10")))
  measurements = List.filled_by(microphones.size, index => {
    (model, low, high) = microphones[index]
    "Serial: {index}\nModel: {model}\nCorrected\n1000 {low}\n2000 {high}"
  })

  collected = batch_from(catalog, measurements)
  groups = pairing.pick_by_model(collected.microphones(), catalog, kept: [])
  (summary(collected, groups), pairs_table(groups), unpaired_table(groups))
}

const pairs_heading = "first,second,margin_db,margin_at_hz,model,sensitivity_db,phase_deg\n"
const unpaired_heading = "serial,possible_partners,model\n"

test "the results go model by model, and spell each as its file does" {
  (printed, pairs, unpaired) = report_on(
    ["K2", "k1", "Big one"],
    [
      ("k2", "0 178", "0 0"),
      ("K2", "0.75 -179.5", "0.75 1"),
      ("K2", "9 0", "9 0"),
      ("K1", "0.1 0", "0.4 -7"),
      ("K1", "0 0", "0 0"),
      ("K1", "0 180", "0 180"),
      ("K9", "0 0", "0 0"),
    ],
  )
  expect printed == """
    Big one: 0 pairs, 0 microphones unpaired
    k1: 1 pair, 1 microphone unpaired
    K2: 1 pair, 1 microphone unpaired
    2 pairs, 2 microphones unpaired, 1 file set aside
    """
  expect pairs == "{pairs_heading}3,4,0.200,2000,k1,0.100,7.000\n0,1,0.250,1000,K2,0.750,2.500\n"
  expect unpaired == "{unpaired_heading}5,0,k1\n2,0,K2\n"
}

test "the lists have the models' columns even if they're empty" {
  (_, pairs, unpaired) = report_on(["K1"], [])
  expect pairs == pairs_heading and unpaired == unpaired_heading
}

test "no model's name runs as a formula" {
  (_, _, unpaired) = report_on(["+A1"], [("+a1", "0 0", "0 0")])
  expect unpaired == "{unpaired_heading}0,0,\"'+A1\"\n"
}
