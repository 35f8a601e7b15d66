import test_tabs { css, wait }
import ../page_helpers { open_case, send }
import ../rules/samples { checked }

with test_tabs

test "the manual can be searched for a reading" {
  tab = open_case(checked(:no_drain, :pump, []))
  tab.click("Manual")
  expect tab.count(css("tbody .part")) == 19
  tab.type("Search the faults", "grinds")
  wait(1s)
  expect tab.texts(css(".signs li")) == [
    "Turn the drum: Grinds",
    "Push the drum: Clunks",
    "Water marks: Behind",
    "Spin test: Gives up",
  ]
  expect tab.is_visible("Soaking laundry, Noisy, Leaks")
  tab.click("Bearings")
  expect tab.texts(css(".part-card h3")) == ["13. Bearings"]
  expect tab.texts(css(".pin.chosen")) == ["13"]
  tab.click(css(".pin", text: "15"))
  expect tab.texts(css(".part-card h3")) == ["15. Heater"]
}

test "the manual narrows to the call's suspects, but doesn't say which are ruled out" {
  tab = open_case(checked(:no_drain, :pump, [:pump_sound, :open_filter]))
  tab.click("Manual")
  expect tab.count(css("tbody .part")) == 19
  tab.click("Only this call's suspects")
  expect tab.texts(css("tbody .part-number")) == ["5", "6", "7", "8", "19"]
}

test "between calls, the manual lists every fault, and doesn't offer to narrow them" {
  tab = open_case(checked(:no_drain, :pump, []))
  for control in ["Manual", "Only this call's suspects", "Drill"] { tab.click(control) }
  send(tab, :pump)
  tab.click("Manual")
  expect tab.count(css("tbody .part")) == 19 and not tab.is_visible("Only this call's suspects")
}

test "the manual says how each check is made, and what's normal" {
  tab = open_case(checked(:no_drain, :pump, []))
  tab.click("Manual")
  cells = tab.texts(css("#check-table td"))
  expect cells.size == 21 * 4
  expect cells.chunks(4).map(row => row[2]).join(", ")
    == "Clicks, Smooth, Firm, None, Clean, Rinsed, Gushes, Fills, Empties, Hums, Spins, Warms, Half, "
      + "68 °F, 120 V, 900 Ω, 120 V, 5 Ω, 2 Ω, 900 Ω, 14 Ω"
  expect cells[24..27] == ["Hose in a bucket", "Unhook the inlet hose and open the tap.", "Gushes"]
  expect cells.chunks(4).map(row => row[3]).chunks(7).map(group => Set.of(group))
    == ["can look and listen", "can run tests", "has a meter"].map(it => Set.of(["{it}"]))
}

test "the manual explains callers, visits and snags" {
  tab = open_case(checked(:no_drain, :pump, []))
  tab.click("Manual")
  expect tab.texts(css(".instructions b"))[3..] == [
    "Know your caller",
    "Book a technician",
    "Justify the visit",
    "Expect a snag",
    "Find another way",
    "If there's no other way",
  ]
  expect tab.has_text(css(".instructions"), "no check wasted and no unjustified visit")
}

// Each has a part, how its description begins, its complaints and its readings. If a description
// changes, see that rules/mechanism.stet still follows it.
const entries: List<Text> = [
  "Inlet hose|It's crushed|Won't fill, Poor wash, Leaks, Never finishes|Behind, Soap left, Trickle, Trickle",
  "Inlet valve|Its coil has burned|Won't fill, Poor wash, Never finishes|Soap left, No water, Open",
  "Dispenser|Its jets are blocked|Poor wash, Leaks|In front, Soap left",
  "Level sensor|It's stuck at full|Won't fill, Soaking laundry, Poor wash, Never finishes|Soap left, No water, Gives up, Full, 0 V",
  "Air tube|It has split|Won't drain, Soaking laundry, Poor wash, Leaks, Never finishes|In front, Overfills, Stays, Cold, Empty",
  "Pump filter|It's packed|Won't drain, Soaking laundry, Noisy, Leaks, Never finishes|In front, Clogged, Stays, Rattles",
  "Drain pump|Its impeller has broken|Won't drain, Soaking laundry, Noisy, Never finishes|Stays, Rattles",
  "Drain hose|It's kinked shut|Won't drain, Soaking laundry, Leaks, Never finishes|Behind, Stays",
  "Drive belt|It has snapped|Drum won't turn, Soaking laundry, Poor wash, Never finishes|No drag, Still",
  "Motor brushes|They're worn down|Drum won't turn, Soaking laundry, Poor wash, Never finishes|Still, Open",
  "Motor|Its winding has burned|Drum won't turn, Soaking laundry, Poor wash, Never finishes|Still, Open, Open",
  "Speed sensor|Its coil is broken|Drum won't turn, Soaking laundry, Poor wash, Noisy, Never finishes|Gives up, Surges, Open",
  "Bearings|They've rusted|Soaking laundry, Noisy, Leaks|Grinds, Clunks, Behind, Gives up",
  "Dampers|They've gone soft|Soaking laundry, Noisy|Bounces, Gives up",
  "Heater|Its element has burned|Poor wash, Never finishes|Cold, Open",
  "Thermistor|It reads far too hot|Poor wash, Never finishes|Cold, 203 °F",
  "Door lock|It won't engage|Won't fill, Drum won't turn, Soaking laundry, Poor wash, Never finishes|No click, Soap left, No water, Still, Cold, 0 V, 0 V",
  "Door seal|It's torn|Noisy, Leaks|Squeaks, In front",
  "Control board|Its relays are dead|Won't fill, Won't drain, Drum won't turn, Soaking laundry, Poor wash, Never finishes|No click, Soap left, No water, Stays, Silent, Still, Cold, 0 V, 0 V",
]

test "each fault's description is shown with the complaints and readings that go with it" {
  tab = open_case(checked(:no_drain, :pump, []))
  tab.click("Manual")
  for at, entry in entries {
    [part, trouble, complaints, signs] =
      entry.split('|').list() else panic("an entry has four parts")
    row = "tbody tr:nth-child({at + 1}):has(.part)"
    tab.click(part)
    expect tab.has_text(css(".part-card p"), trouble)
    expect tab.texts(css("{row} td:last-child")) == [complaints]
    expect tab.texts(css("{row} .signs b")).join(", ") == signs
  }
}
