import ./samples { checked, naming }

test "the right part is only proved once nothing else fits" {
  expect naming(:pump, checked(:no_drain, :pump, [])).verdict() == :lucky
  expect naming(:pump, checked(:no_drain, :pump, [:pump_sound])).verdict() == :lucky
  expect naming(:pump, checked(:no_drain, :pump, [:pump_sound, :open_filter])).verdict() == :proved
}

test "a wrong part that still fit is a premature guess" {
  diagnosis = naming(:filter, checked(:no_drain, :pump, [:pump_sound]))
  expect diagnosis.verdict() == :hasty and diagnosis.is_premature()
  expect diagnosis.overlooked() is none
}

test "of two readings that were overlooked, the first is the one given" {
  diagnosis = naming(:board, checked(:no_drain, :pump, [:bucket, :pump_sound, :lock_click]))
  expect diagnosis.overlooked() == Finding { check: :pump_sound, reading: :rattles }
}

test "a wrong part that had been ruled out is a misreading" {
  diagnosis = naming(:filter, checked(:no_drain, :pump, [:pump_sound, :open_filter]))
  expect diagnosis.verdict() == :misread and not diagnosis.is_premature()
  expect diagnosis.overlooked() == Finding { check: :open_filter, reading: :clean }
}
