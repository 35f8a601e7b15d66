import ./samples { checked }

test "each reading narrows the faults that fit" {
  var case = Case(:no_fill, :level_sensor)
  expect case.suspects() == [:inlet_hose, :inlet_valve, :level_sensor, :door_lock, :board]
  case.make(:valve_volts)
  expect case.suspects() == [:level_sensor, :door_lock, :board]
  case.make(:lock_click)
  expect case.suspects() == [:level_sensor]
  expect case.findings().map(finding => finding.reading) == [:unpowered, :clicks]
}

test "a repeated check is made once" {
  expect checked(:leak, :filter, [:bucket, :fill_test, :bucket]).checks == [:bucket, :fill_test]
}

test "making every check leaves only the hidden fault" {
  for symptom in Symptom.all {
    for fault in symptom.suspects() {
      expect checked(symptom, fault, Check.all).suspects() == [fault]
    }
  }
}

test "a saved case whose fault can't cause its complaint isn't loaded" {
  expect json.try_decode<Case>(`{"symptom":"leak","fault":"filter"}`) is not none
  expect json.try_decode<Case>(`{"symptom":"leak","fault":"belt"}`) is none
}

test "a saved case whose reason doesn't fit it isn't loaded" {
  saved = `{"symptom":"no_drain","fault":"filter","purpose":{"lookalike":"pump"}}`
  expect json.try_decode<Case>(saved)?.purpose == :lookalike(:pump)
  expect json.try_decode<Case>(saved.replace("pump", "filter")) is none
  expect json.try_decode<Case>(saved.replace("lookalike", "review")) is none
}
