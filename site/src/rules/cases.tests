import ./samples { checked, visited }

test "each reading narrows the faults that fit" {
  var case = Case(:no_fill, :level_sensor)
  expect case.suspects() == [:inlet_hose, :inlet_valve, :level_sensor, :door_lock, :board]
  case.make(:valve_volts)
  expect case.suspects() == [:level_sensor, :door_lock, :board]
  case.make(:lock_click)
  expect case.suspects() == [:level_sensor]
  expect case.findings().map(finding => finding.reading) == [:unpowered, :clicks]
}

test "a repeated check is made once" {
  expect checked(:leak, :filter, [:bucket, :fill_test, :bucket]).checks == [:bucket, :fill_test]
}

test "making every check leaves only the hidden fault" {
  for symptom in Symptom.all {
    for fault in symptom.suspects() {
      expect checked(symptom, fault, Check.all).suspects() == [fault]
    }
  }
}

test "a saved case whose fault can't cause its complaint isn't loaded" {
  expect json.try_decode<Case>(`{"symptom":"leak","fault":"filter"}`) is not none
  expect json.try_decode<Case>(`{"symptom":"leak","fault":"belt"}`) is none
}

test "a saved case whose reason doesn't fit it isn't loaded" {
  saved = `{"symptom":"no_drain","fault":"filter","purpose":{"lookalike":"pump"}}`
  expect json.try_decode<Case>(saved)?.purpose == :lookalike(:pump)
  expect json.try_decode<Case>(saved.replace("pump", "filter")) is none
  expect json.try_decode<Case>(saved.replace("lookalike", "review")) is none
}

test "a check that's beyond the caller isn't made until a technician is booked" {
  case = checked(:no_turn, :motor, [:spin_test, :turn_drum, :motor_ohms], caller: :looks)
  expect case.checks == [:turn_drum] and case.booked_after is none
  expect visited(case, [:motor_ohms]).checks == [:turn_drum, :motor_ohms]
  expect checked(:no_turn, :motor, [:spin_test, :motor_ohms], caller: :runs_tests).checks
    == [:spin_test]
}

test "a technician is booked once, and never for a caller who has a meter and no snag" {
  case = visited(checked(:no_turn, :motor, [:turn_drum], caller: :looks), [:motor_ohms])
  expect case.booked_after == 1 and visited(case, []) == case
  expect visited(Case(:no_turn, :motor), []).booked_after is none
}

test "a case that was saved with no caller has one with a meter, and no visit" {
  saved = `{"symptom":"no_turn","fault":"motor","checks":["motor_ohms"]}`
  expect json.try_decode<Case>(saved)
    == checked(:no_turn, :motor, [:motor_ohms], caller: :has_meter)
}

test "a saved case with a reading or a visit that can't have happened isn't loaded" {
  saved = `{"symptom":"no_turn","fault":"motor","caller":"looks","checks":["motor_ohms"],"booked_after":0}`
  expect json.try_decode<Case>(saved)
    == visited(Case(:no_turn, :motor, caller: :looks), [:motor_ohms])
  for made in ["-1", "1", "null"] {
    expect json.try_decode<Case>(saved.replace("0", made)) is none
  }

  expect json.try_decode<Case>(saved.replace("looks", "has_meter")) is none
  expect json.try_decode<Case>(saved.replace("motor_ohms", "bucket").replace("0", "2")) is none
}

test "a snagged check isn't made until a technician is booked, whoever is calling" (
  caller: Caller,
) {
  case = checked(:no_turn, :belt, [:turn_drum, :lock_click], caller: caller, snag: :turn_drum)
  expect case.checks == [:lock_click] and case.can_book()
  booked = visited(case, [:turn_drum])
  expect booked.checks == [:lock_click, :turn_drum] and booked.booked_after == 1
  expect booked.snag == :turn_drum and not booked.can_book()
}

test "a saved case whose snag isn't the caller's, or gave a reading too soon, isn't loaded" {
  saved = `{"symptom":"no_turn","fault":"belt","caller":"looks","snag":"turn_drum","checks":["turn_drum"],"booked_after":0}`
  expect json.try_decode<Case>(saved)
    == visited(Case(:no_turn, :belt, caller: :looks, snag: :turn_drum), [:turn_drum])
  expect json.try_decode<Case>(saved.replace("looks", "has_meter"))?.snag == :turn_drum
  for made in ["1", "null"] {
    expect json.try_decode<Case>(saved.replace("0", made)) is none
  }

  expect json.try_decode<Case>(saved.replace(`:"turn_drum"`, `:"spin_test"`)) is none
}
