// Where things are in the drawing of the machine, which is 380 units wide and 400 high.
import ../rules/checks { Check }
import ../rules/faults { Fault }

// A part's SVG path.
pub table outline(part: Fault) -> Literal {
  :inlet_hose   => "M20 128V70Q20 48 42 48H66"
  :inlet_valve  => "M68 35h30v26H68zM76 41v14M83 41v14M90 41v14"
  :dispenser    => "M114 33h70v20l-10 10h-50l-10-10zM137 39v17M161 39v17"
  :level_sensor => "M308 106a14 14 0 1 0 28 0a14 14 0 1 0-28 0M322 108l6-8"
  :air_tube     => "M322 122V222Q322 238 306 238H292"
  :filter       => "M143 345a15 15 0 1 0 30 0a15 15 0 1 0-30 0M150 341h16M150 349h16"
  :pump         => "M98 345a18 18 0 1 0 36 0a18 18 0 1 0-36 0M116 334v11l10 6M116 345l-10 6"
  :drain_hose   => "M95 345H46Q28 345 28 327V226Q28 208 12 208"
  :belt         => "M236 197L249 337A9 9 0 0 1 232 342L168 216A36 36 0 1 1 236 197z"
  :brushes      => "M276 308h13v11h-13zM276 357h13v11h-13z"
  :motor        => "M256 320h42v36h-42zM265 327h24M265 338h24M265 349h24M256 338h-16"
  :speed_sensor => "M301 328h13v20h-13z"
  :bearings     => "M186 200a14 14 0 1 0 28 0a14 14 0 1 0-28 0M194 200a6 6 0 1 0 12 0a6 6 0 1 0-12 0"
  :dampers      => "M118 254l-28 28M85 277l10 10-28 28-10-10zM282 254l28 28M315 277l-10 10 28 28 10-10z"
  :heater       => "M168 284q4-8 8 0t8 0t8 0t8 0t8 0t8 0t8 0t8 0"
  :thermistor   => "M142 273l10 6-7 12-10-6zM147 276l5-8"
  :door_lock    => "M262 196h22v18h-22zM267 196v-5a6 6 0 0 1 12 0v5M273 202v6"
  :door_seal    => "M144 200a56 56 0 1 0 112 0a56 56 0 1 0-112 0"
  :board        => "M240 33h96v30h-96zM250 41h18v14h-18zM268 44h26M268 52h38M316 42v12M325 42v12"
}

// These are drawn as a thick line, and the others as a filled shape.
pub fn is_line(part: Fault) -> Bool {
  part is :inlet_hose | :air_tube | :drain_hose | :belt | :heater | :door_seal
}

// Where a part's number goes.
pub table pin_spot(part: Fault) -> (Int, Int) {
  :inlet_hose   => (20, 90)
  :inlet_valve  => (83, 74)
  :dispenser    => (196, 48)
  :level_sensor => (347, 106)
  :air_tube     => (322, 165)
  :filter       => (164, 370)
  :pump         => (100, 369)
  :drain_hose   => (28, 280)
  :belt         => (222, 320)
  :brushes      => (282, 297)
  :motor        => (258, 366)
  :speed_sensor => (326, 344)
  :bearings     => (206, 224)
  :dampers      => (72, 275)
  :heater       => (178, 268)
  :thermistor   => (133, 301)
  :door_lock    => (284, 175)
  :door_seal    => (160, 160)
  :board        => (288, 22)
}

// Where a check is made.
pub table probe_spot(check: Check) -> (Int, Int) {
  :lock_click                                  => (273, 202)
  :turn_drum or :push_drum or :spin_test       => (200, 200)
  :water_marks                                 => (200, 380)
  :open_filter                                 => (158, 345)
  :soap_drawer                                 => (149, 48)
  :bucket                                      => (28, 54)
  :fill_test                                   => (149, 116)
  :drain_test                                  => (190, 312)
  :pump_sound                                  => (116, 345)
  :heat_test or :heater_ohms                   => (204, 284)
  :level_readout                               => (322, 106)
  :heat_readout                                => (144, 281)
  :valve_volts or :valve_ohms                  => (83, 48)
  :motor_volts or :motor_ohms or :winding_ohms => (277, 338)
  :speed_ohms                                  => (307, 338)
}
