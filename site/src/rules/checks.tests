import ./faults { Symptom, can_cause }

test "each check has one normal reading, and can find something wrong" {
  for check in Check.all {
    readings = Fault.all.map(fault => reading_of(check, fault))
    expect Set.of(readings.filter(reading => reading.is_normal)).size == 1
    expect readings.any(reading => not reading.is_normal)
  }
}

test "two readings of one check never look alike" {
  check = Check.all[each(0..Check.all.size)]
  readings = Fault.all.map(fault => reading_of(check, fault))
  expect Set.of(readings.map(reading => "{reading.label}")).size == Set.of(readings).size
}

test "no fault passes for a healthy machine" {
  for fault in Fault.all { expect not signs_of(fault).is_empty() }
}

test "repeating what the caller saw never contradicts them" {
  repeats = [
    (Symptom.no_fill, Check.fill_test),
    (Symptom.no_drain, Check.drain_test),
    (Symptom.no_turn, Check.spin_test),
    (Symptom.leak, Check.water_marks),
  ]

  for (symptom, check) in repeats {
    for fault in symptom.suspects() { expect signs_of(fault).has(check) }
  }
}

test "a part that has no power, or a broken circuit, does no work" {
  for fault in Fault.all {
    if is_dead(:valve_volts, fault) or is_dead(:valve_ohms, fault) {
      expect reading_of(:fill_test, fault) == :no_water
      expect reading_of(:soap_drawer, fault) == :soap_left
    }

    if is_dead(:motor_volts, fault) or is_dead(:motor_ohms, fault) {
      expect reading_of(:spin_test, fault) == :still
    }

    if is_dead(:winding_ohms, fault) { expect is_dead(:motor_ohms, fault) }
    if is_dead(:heater_ohms, fault) { expect reading_of(:heat_test, fault) == :cold }
  }
}

fn is_dead(check: Check, fault: Fault) -> Bool {
  reading_of(check, fault) is :unpowered | :open_circuit
}
