// What can go wrong with the Eddy W7, an invented washing machine, and what its owner notices.
import json { Json }
import ./mechanism { Washer }

// Each part fails in just one way, so naming the part names the fault.
pub table Fault | part: Str       | trouble: Str {
  inlet_hose    | "Inlet hose"    | "It's crushed and weeping, so only a trickle gets through."
  inlet_valve   | "Inlet valve"   | "Its coil has burned out, so it never opens."
  dispenser     | "Dispenser"     | "Its jets are blocked, so water misses the soap and spills out."
  level_sensor  | "Level sensor"  | "It's stuck at full, so the machine won't fill or spin fast."
  air_tube      | "Air tube"      | "It has split, so the level sensor always finds the tub empty."
  filter        | "Pump filter"   | "It's packed with lint and coins, and its cap no longer seals."
  pump          | "Drain pump"    | "Its impeller has broken, so it runs but moves no water."
  drain_hose    | "Drain hose"    | "It's kinked shut, and has cracked at the kink."
  belt          | "Drive belt"    | "It has snapped, so the motor runs without the drum."
  brushes       | "Motor brushes" | "They're worn down, so no current reaches the winding."
  motor         | "Motor"         | "Its winding has burned through."
  speed_sensor  | "Speed sensor"  | "Its coil is broken, so the motor races and is shut down."
  bearings      | "Bearings"      | "They've rusted, and water gets past their seal."
  dampers       | "Dampers"       | "They've gone soft, so the tub swings and the spin is called off."
  heater        | "Heater"        | "Its element has burned through."
  thermistor    | "Thermistor"    | "It reads far too hot, so the heater is never switched on."
  door_lock     | "Door lock"     | "It won't engage, so nothing but the pump is allowed to run."
  door_seal     | "Door seal"     | "It's torn, and the loose flap rubs on the drum."
  board         | "Control board" | "Its relays are dead. It reads the sensors, but powers nothing."
}

pub Fault is Json

// The part's number in the drawing and the manual.
pub fn Fault.number(self) -> Int { Int(self) + 1 }

// The part's name as it's written in the middle of a sentence.
pub fn Fault.noun(self) -> Text { "the {@part.lower_ascii()}" }

pub table Symptom | label: Str        | complaint: Str {
  no_fill         | "Won't fill"      | "I press start and wait, and it just never fills up."
  no_drain        | "Won't drain"     | "There's gray water sitting in the drum, and it won't go."
  no_turn         | "Drum won't turn" | "The lights are on, but the drum isn't going around."
  wet_load        | "Soaking laundry" | "Today's load came out so wet that I had to wring it."
  poor_wash       | "Poor wash"       | "The clothes come out as dirty as they went in."
  noise           | "Noisy"           | "It's making a noise that it never used to make."
  leak            | "Leaks"           | "There's a puddle on my floor after every wash."
  stalls          | "Never finishes"  | "The timer gets stuck, and the wash never finishes."
}

pub Symptom is Json

pub table can_cause(symptom: Symptom, fault: Fault) -> Bool {
  :no_fill   | :inlet_hose or :inlet_valve or :level_sensor or :door_lock or :board => true
  :no_drain  | :air_tube or :filter or :pump or :drain_hose or :board => true
  :no_turn   | :belt or :brushes or :motor or :speed_sensor or :door_lock or :board => true
  :wet_load  | :level_sensor or :air_tube or :filter or :pump or :drain_hose => true
  :wet_load  | :belt or :brushes or :motor or :speed_sensor => true
  :wet_load  | :bearings or :dampers or :door_lock or :board => true
  :poor_wash | :inlet_hose or :inlet_valve or :dispenser or :level_sensor or :air_tube => true
  :poor_wash | :belt or :brushes or :motor or :speed_sensor => true
  :poor_wash | :heater or :thermistor or :door_lock or :board => true
  :noise     | :filter or :pump or :speed_sensor or :bearings or :dampers or :door_seal => true
  :leak      | :inlet_hose or :dispenser or :air_tube or :filter => true
  :leak      | :drain_hose or :bearings or :door_seal => true
  :stalls    | :inlet_hose or :inlet_valve or :level_sensor or :air_tube => true
  :stalls    | :filter or :pump or :drain_hose        => true
  :stalls    | :belt or :brushes or :motor or :speed_sensor => true
  :stalls    | :heater or :thermistor or :door_lock or :board => true
  _          | _                                      => false
}

// A complaint lists every fault that would cause it, and no other.
pub proof fn complaints_follow_the_mechanism(symptom: Symptom, fault: Fault) {
  claim can_cause(symptom, fault) == Washer { broken: fault }.shows(symptom)
  claim not Washer { broken: none }.shows(symptom)
}

// The faults that fit before anything has been checked.
pub fn Symptom.suspects(self) -> List<Fault> {
  claim every fault: Fault { result.has(fault) == can_cause(self, fault) }

  Fault.all.filter(fault => can_cause(self, fault))
}

pub fn Fault.symptoms(self) -> List<Symptom> {
  claim every symptom: Symptom { result.has(symptom) == can_cause(symptom, self) }

  Symptom.all.filter(symptom => can_cause(symptom, self))
}

test "no complaint gives its cause away" {
  expect Symptom.all.map(symptom => symptom.suspects().size) == [5, 5, 6, 13, 13, 6, 7, 15]
}

test "every fault can come back as a different complaint" {
  for fault in Fault.all { expect fault.symptoms().size >= 2 }
}
