import test_tabs { css }
import ../page_helpers { open_case }
import ../rules/cases { Case }
import ../rules/samples { checked }

with test_tabs

test "the drawing follows the suspects, and shows the fault only at the end" {
  tab = open_case(Case(:no_drain, :pump))
  expect tab.texts(css(".pin.tone-suspect")) == ["5", "6", "7", "8", "19"]
  tab.click("Pump sound")
  expect tab.texts(css(".pin.tone-suspect")) == ["6", "7"]
  expect tab.texts(css(".pin.tone-cleared")) == ["5", "8", "19"]
  expect tab.count(css(".tone-broken")) == 0
  tab.click(css(".pin", text: "6"))
  tab.click("Send the pump filter")
  expect tab.texts(css(".pin.tone-broken")) == ["7"]
  expect tab.attribute(css(".part.tone-broken"), "d") == outline(:pump)
}

test "the machine acts out the latest reading, and the probe goes to the check pointed at" {
  tab = open_case(Case(:no_drain, :air_tube))
  tab.click("Door click")
  tab.click("Fill test")
  expect tab.count(css(".machine.reading-overfills")) == 1
  tab.hover("Pump sound")
  expect (tab.attribute(css(".probe"), "style") else "").contains("116px 345px")
}

test "the probe rests on the latest check, and a pin names its part" {
  tab = open_case(checked(:no_drain, :pump, [:lock_click, :pump_sound]))
  expect (tab.attribute(css(".probe"), "style") else "").contains("116px 345px")
  expect tab.attribute(css(".pin", text: "7"), "data-tip") == "Drain pump"
}

// The part that a check is made on, going by its description. The drum turns on the bearings. The
// rest are made on the floor or on the water's way in and out.
table subject_of(check: Check) -> Fault? {
  :lock_click                                  => :door_lock
  :turn_drum or :push_drum or :spin_test       => :bearings
  :open_filter                                 => :filter
  :soap_drawer                                 => :dispenser
  :bucket                                      => :inlet_hose
  :pump_sound                                  => :pump
  :heat_test or :heater_ohms                   => :heater
  :level_readout                               => :level_sensor
  :heat_readout                                => :thermistor
  :valve_volts or :valve_ohms                  => :inlet_valve
  :motor_volts or :motor_ohms or :winding_ohms => :motor
  :speed_ohms                                  => :speed_sensor
  :water_marks or :fill_test or :drain_test    => none
}

test "the probe sits on the part that its check is made on" {
  tab = open_case(Case(:no_drain, :pump))
  tab.set_reduced_motion(true)
  parts = tab.bounding_boxes(css(".machine .part"))
  for check in Check.all {
    tab.focus(check.label)
    subject = parts[Int(subject_of(check) else continue)]
    probe = tab.bounding_box(css(".probe"))
    (x, y) = (probe.x + probe.width / 2.0, probe.y + probe.height / 2.0)
    expect subject.x <= x <= subject.x + subject.width
      and subject.y <= y <= subject.y + subject.height
  }
}
