// Opens the page on a drill that a test has chosen.
import json
import test_tabs { BrowserTab, open_blank_tab }
import ./rules/cases { Case }
import ./rules/diagnoses { Diagnosis }
import ./rules/faults { Fault }

pub fn saved_drill(case: Case, history: List<Diagnosis> = []) -> Text {
  "\{\"history\":{json.encode(history)},\"open\":{json.encode(case)}}"
}

pub fn open_saved(text: Str) -> BrowserTab {
  tab = open_blank_tab()
  tab.store(:local, "drill", text)
  tab.visit("/")
  tab
}

pub fn open_case(case: Case, history: List<Diagnosis> = []) -> BrowserTab {
  open_saved(saved_drill(case, history: history))
}

pub fn send(tab: BrowserTab, part: Fault) {
  tab.click(part.part)
  tab.click("Send {part.noun()}")
}
