// How the Eddy W7 works, part by part, with each part failing as its description in faults.stet
// says. The tables of readings and complaints are proved against this, so it must never use them.
import ./checks { Check, Reading }
import ./faults { Fault, Symptom }

// A healthy machine has nothing broken.
pub spec data Washer { broken: Fault? }

type Level = empty | half | full
type Flow = shut | trickle | steady

spec fn Washer.works(self, part: Fault) -> Bool { @broken != part }

// The board powers everything, and only the pump may run with the door unlocked.
spec fn Washer.is_locked(self) -> Bool { @works(:board) and @works(:door_lock) }

spec fn Washer.senses(self, actual: Level) -> Level {
  if not @works(:level_sensor) { return :full }
  if @works(:air_tube) { actual } else { :empty }
}

spec fn Washer.powers_valve(self) -> Bool { @is_locked() and @senses(:empty) != :full }

spec fn Washer.inflow(self) -> Flow {
  if not @powers_valve() or not @works(:inlet_valve) { return :shut }
  if @works(:inlet_hose) { :steady } else { :trickle }
}

spec fn Washer.rinses_soap(self) -> Bool { @inflow() == :steady and @works(:dispenser) }

// It neither drains nor heats a tub that it takes for empty.
spec fn Washer.finds_water(self) -> Bool { @senses(:half) != :empty }

spec fn Washer.drains(self) -> Bool {
  @finds_water() and @works(:board) and @works(:filter) and @works(:pump) and @works(:drain_hose)
}

spec fn Washer.heats(self) -> Bool {
  @is_locked() and @finds_water() and @works(:thermistor) and @works(:heater)
}

// Coins rattle against the impeller, as its own pieces do.
spec fn Washer.rattles(self) -> Bool { not @works(:filter) or not @works(:pump) }

spec fn Washer.motor_conducts(self) -> Bool { @works(:brushes) and @works(:motor) }

spec fn Washer.drum_starts(self) -> Bool { @is_locked() and @motor_conducts() and @works(:belt) }

spec fn Washer.drum_keeps_turning(self) -> Bool { @drum_starts() and @works(:speed_sensor) }

spec fn Washer.spins_fast(self) -> Bool {
  @drum_keeps_turning() and @senses(:empty) == :empty and @works(:dampers) and @works(:bearings)
}

// A split air tube lets the tub overfill, and the water comes out at the front.
spec fn Washer.leaks_in_front(self) -> Bool {
  @broken is some(:dispenser | :air_tube | :filter | :door_seal)
}

spec fn Washer.leaks_behind(self) -> Bool { @broken is some(:inlet_hose | :drain_hose | :bearings) }

pub spec fn Washer.reads(self, check: Check) -> Reading {
  match check {
    :lock_click => if @is_locked() { :clicks } else { :no_click }
    :turn_drum if not @works(:belt) => :loose
    :turn_drum if not @works(:bearings) => :grinds
    :turn_drum => if @works(:door_seal) { :smooth } else { :squeaks }
    :push_drum if not @works(:dampers) => :bounces
    :push_drum => if @works(:bearings) { :firm } else { :clunks }
    :water_marks if @leaks_in_front() => :wet_front
    :water_marks => if @leaks_behind() { :wet_back } else { :dry }
    :open_filter => if @works(:filter) { :clean } else { :clogged }
    :soap_drawer => if @rinses_soap() { :rinsed } else { :soap_left }
    :bucket => if @works(:inlet_hose) { :gushes } else { :trickle }
    :fill_test if @inflow() == :shut => :no_water
    :fill_test if @inflow() == :trickle => :trickle
    :fill_test => if @finds_water() { :fills } else { :overfills }
    :drain_test => if @drains() { :empties } else { :water_stays }
    :pump_sound if not @works(:board) => :silent
    :pump_sound => if @rattles() { :rattles } else { :hums }
    :spin_test if @spins_fast() => :full_speed
    :spin_test => if @drum_starts() { :gives_up } else { :still }
    :heat_test => if @heats() { :warms } else { :cold }
    :level_readout if @senses(:half) == :full => :shows_full
    :level_readout => if @senses(:half) == :half { :shows_half } else { :shows_empty }
    :heat_readout => if @works(:thermistor) { :shows_cool } else { :shows_hot }
    :valve_volts => if @powers_valve() { :powered } else { :unpowered }
    :valve_ohms => if @works(:inlet_valve) { :coil_whole } else { :open_circuit }
    :motor_volts if not @is_locked() => :unpowered
    :motor_volts => if @works(:speed_sensor) { :powered } else { :surges }
    :motor_ohms => if @motor_conducts() { :motor_whole } else { :open_circuit }
    :winding_ohms => if @works(:motor) { :winding_whole } else { :open_circuit }
    :speed_ohms => if @works(:speed_sensor) { :coil_whole } else { :open_circuit }
    :heater_ohms => if @works(:heater) { :element_whole } else { :open_circuit }
  }
}

// Whether an owner could have this to complain of.
pub spec fn Washer.shows(self, symptom: Symptom) -> Bool {
  match symptom {
    :no_fill => @inflow() != :steady
    :no_drain => not @drains()
    :no_turn => not @drum_keeps_turning()
    :wet_load => not (@drains() and @spins_fast())
    :poor_wash => not (@rinses_soap() and @heats() and @drum_keeps_turning())
    :noise => @rattles() or @broken is some(:speed_sensor | :bearings | :dampers | :door_seal)
    :leak => @leaks_in_front() or @leaks_behind()
    :stalls => not (@inflow() == :steady and @drains() and @heats() and @drum_keeps_turning())
  }
}
