// The checks that a trainee can choose, and what each one reads under each fault.
import json { Json }
import ./faults { Fault }
import ./mechanism { Washer }

pub table Method | label: Str {
  ask            | "Ask the caller"
  run            | "Run a service test"
  measure        | "Use the meter"
}

pub table Check | method: Method | label: Str         | how: Str {
  lock_click    | :ask           | "Door click"       | "Shut the door, press start and listen."
  turn_drum     | :ask           | "Turn the drum"    | "Give the drum a turn by hand."
  push_drum     | :ask           | "Push the drum"    | "Press the drum down and let it go."
  water_marks   | :ask           | "Water marks"      | "Look for marks on the floor, front and back."
  open_filter   | :ask           | "Open the filter"  | "Unscrew the pump filter and look inside."
  soap_drawer   | :ask           | "Soap drawer"      | "Add soap, start a wash and see if it goes."
  bucket        | :ask           | "Hose in a bucket" | "Unhook the inlet hose and open the tap."
  fill_test     | :run           | "Fill test"        | "Have the machine fill to the halfway mark."
  drain_test    | :run           | "Drain test"       | "Pour in a bucket of water and have it drain."
  pump_sound    | :run           | "Pump sound"       | "Run the pump by itself and listen."
  spin_test     | :run           | "Spin test"        | "Bail out the drum and have it spin."
  heat_test     | :run           | "Heat test"        | "Pour in a bucket of water and have it heat."
  level_readout | :run           | "Level readout"    | "Fill it halfway by hand and read the display."
  heat_readout  | :run           | "Heat readout"     | "Read the display while the machine is cold."
  valve_volts   | :measure       | "Valve supply"     | "Measure the volts at the valve during a fill."
  valve_ohms    | :measure       | "Valve coil"       | "Measure the resistance of the valve's coil."
  motor_volts   | :measure       | "Motor supply"     | "Measure the volts at the motor as a spin starts."
  motor_ohms    | :measure       | "Motor circuit"    | "Measure through the brushes and the winding."
  winding_ohms  | :measure       | "Motor winding"    | "Measure the winding, without the brushes."
  speed_ohms    | :measure       | "Speed coil"       | "Measure the resistance of the speed sensor."
  heater_ohms   | :measure       | "Heater element"   | "Measure the resistance of the heater."
}

pub Check is Json

pub table Reading | label: Str  | report: Str                                 | is_normal: Bool = false {
  clicks          | "Clicks"    | "The lock clicks shut."                     | true
  no_click        | "No click"  | "The lock makes no sound."
  smooth          | "Smooth"    | "It turns smoothly, with a little drag."    | true
  loose           | "No drag"   | "It spins on and on, with no drag."
  grinds          | "Grinds"    | "It grinds as it turns."
  squeaks         | "Squeaks"   | "It squeaks at the rim."
  firm            | "Firm"      | "It settles at once."                       | true
  bounces         | "Bounces"   | "It bounces several times."
  clunks          | "Clunks"    | "It clunks on its shaft."
  dry             | "None"      | "There are no marks on the floor."          | true
  wet_front       | "In front"  | "There are water marks at the front."
  wet_back        | "Behind"    | "There are water marks at the back."
  clean           | "Clean"     | "The filter is clean."                      | true
  clogged         | "Clogged"   | "The filter is full of lint and coins."
  rinsed          | "Rinsed"    | "The soap has been washed away."            | true
  soap_left       | "Soap left" | "The soap is still in the drawer."
  gushes          | "Gushes"    | "The bucket fills in seconds."              | true
  trickle         | "Trickle"   | "Only a trickle of water comes."
  fills           | "Fills"     | "It fills to the mark and stops."           | true
  no_water        | "No water"  | "No water comes in."
  overfills       | "Overfills" | "It fills past the mark and keeps going."
  empties         | "Empties"   | "The water drains away."                    | true
  water_stays     | "Stays"     | "The water stays in the drum."
  hums            | "Hums"      | "The pump hums evenly."                     | true
  rattles         | "Rattles"   | "Something rattles in the pump."
  silent          | "Silent"    | "The pump makes no sound."
  full_speed      | "Spins"     | "The drum reaches full speed."              | true
  gives_up        | "Gives up"  | "The drum starts, and then gives up."
  still           | "Still"     | "The drum doesn't move."
  warms           | "Warms"     | "The water warms up."                       | true
  cold            | "Cold"      | "The water stays cold."
  shows_half      | "Half"      | "The display says that it's half full."     | true
  shows_full      | "Full"      | "The display says that it's full."
  shows_empty     | "Empty"     | "The display says that it's empty."
  shows_cool      | "68 °F"     | "The display shows room temperature."       | true
  shows_hot       | "203 °F"    | "The display says that it's nearly boiling."
  powered         | "120 V"     | "The full supply is there."                 | true
  unpowered       | "0 V"       | "No power arrives."
  surges          | "Surges"    | "The supply surges, and then cuts out."
  coil_whole      | "900 Ω"     | "The coil is unbroken."                     | true
  motor_whole     | "5 Ω"       | "The brushes and the winding both conduct." | true
  winding_whole   | "2 Ω"       | "The winding is unbroken."                  | true
  element_whole   | "14 Ω"      | "The element is unbroken."                  | true
  open_circuit    | "Open"      | "The circuit is broken."
}

// This is all that the page knows of the machine. A check's last row is what a healthy machine
// reads.
pub table reading_of(check: Check, fault: Fault) -> Reading {
  :lock_click    | :door_lock or :board                      => :no_click
  :lock_click    | _                                         => :clicks
  :turn_drum     | :belt                                     => :loose
  :turn_drum     | :bearings                                 => :grinds
  :turn_drum     | :door_seal                                => :squeaks
  :turn_drum     | _                                         => :smooth
  :push_drum     | :dampers                                  => :bounces
  :push_drum     | :bearings                                 => :clunks
  :push_drum     | _                                         => :firm
  :water_marks   | :dispenser or :air_tube or :filter or :door_seal => :wet_front
  :water_marks   | :inlet_hose or :drain_hose or :bearings   => :wet_back
  :water_marks   | _                                         => :dry
  :open_filter   | :filter                                   => :clogged
  :open_filter   | _                                         => :clean
  :soap_drawer   | :inlet_hose or :inlet_valve or :dispenser => :soap_left
  :soap_drawer   | :level_sensor or :door_lock or :board     => :soap_left
  :soap_drawer   | _                                         => :rinsed
  :bucket        | :inlet_hose                               => :trickle
  :bucket        | _                                         => :gushes
  :fill_test     | :inlet_valve or :level_sensor or :door_lock or :board => :no_water
  :fill_test     | :inlet_hose                               => :trickle
  :fill_test     | :air_tube                                 => :overfills
  :fill_test     | _                                         => :fills
  :drain_test    | :air_tube or :filter or :pump or :drain_hose or :board => :water_stays
  :drain_test    | _                                         => :empties
  :pump_sound    | :filter or :pump                          => :rattles
  :pump_sound    | :board                                    => :silent
  :pump_sound    | _                                         => :hums
  :spin_test     | :belt or :brushes or :motor or :door_lock or :board => :still
  :spin_test     | :level_sensor or :speed_sensor or :bearings or :dampers => :gives_up
  :spin_test     | _                                         => :full_speed
  :heat_test     | :heater or :thermistor                    => :cold
  :heat_test     | :air_tube or :door_lock or :board         => :cold
  :heat_test     | _                                         => :warms
  :level_readout | :level_sensor                             => :shows_full
  :level_readout | :air_tube                                 => :shows_empty
  :level_readout | _                                         => :shows_half
  :heat_readout  | :thermistor                               => :shows_hot
  :heat_readout  | _                                         => :shows_cool
  :valve_volts   | :level_sensor or :door_lock or :board     => :unpowered
  :valve_volts   | _                                         => :powered
  :valve_ohms    | :inlet_valve                              => :open_circuit
  :valve_ohms    | _                                         => :coil_whole
  :motor_volts   | :door_lock or :board                      => :unpowered
  :motor_volts   | :speed_sensor                             => :surges
  :motor_volts   | _                                         => :powered
  :motor_ohms    | :brushes or :motor                        => :open_circuit
  :motor_ohms    | _                                         => :motor_whole
  :winding_ohms  | :motor                                    => :open_circuit
  :winding_ohms  | _                                         => :winding_whole
  :speed_ohms    | :speed_sensor                             => :open_circuit
  :speed_ohms    | _                                         => :coil_whole
  :heater_ohms   | :heater                                   => :open_circuit
  :heater_ohms   | _                                         => :element_whole
}

// No reading contradicts the fault's description, and "normal" is what a healthy machine reads.
pub proof fn readings_follow_the_mechanism(check: Check, fault: Fault) {
  claim reading_of(check, fault) == Washer { broken: fault }.reads(check)
  claim reading_of(check, fault).is_normal
    == (reading_of(check, fault) == Washer { broken: none }.reads(check))
}

pub fn Check.tells_apart(self, one: Fault, other: Fault) -> Bool {
  reading_of(self, one) != reading_of(self, other)
}

// Any two faults read differently on some check.
pub proof fn faults_can_be_told_apart(one: Fault, other: Fault) {
  claim one == other or Check.all.any(check => reading_of(check, one) != reading_of(check, other))
}

// The checks on which this fault reads differently from a healthy machine.
pub fn signs_of(fault: Fault) -> List<Check> {
  claim every check: Check {
    result.has(check)
      == (Washer { broken: fault }.reads(check) != Washer { broken: none }.reads(check))
  }

  prove every check: Check {
    reading_of(check, fault).is_normal
      == (Washer { broken: fault }.reads(check) == Washer { broken: none }.reads(check))
  }

  Check.all.filter(check => not reading_of(check, fault).is_normal)
}
