// Who is on the phone, and which checks they can do.
import json { Json }
import ./checks { Check }

pub table Caller | ability: Str {
  looks          | "can look and listen"
  runs_tests     | "can run tests"
  has_meter      | "has a meter"
}

pub Caller is Json

pub fn Caller.can_make(self, check: Check) -> Bool {
  match self {
    :looks => check.method == :ask
    :runs_tests => check.method != :measure
    :has_meter => true
  }
}

// The checks that are within reach on one call: a caller's own, less any that has hit a snag.
pub data Reach { caller: Caller, snag: Check? = none }

// A technician brings a meter, and meets no snag.
pub const full_reach = Reach { caller: :has_meter }

pub fn Reach.can_make(self, check: Check) -> Bool { @caller.can_make(check) and @snag != check }

test "the callers do the first 7, the first 14 and all 21 of the checks" {
  for (caller, size) in [(Caller.looks, 7), (Caller.runs_tests, 14), (Caller.has_meter, 21)] {
    expect Check.all.filter(check => caller.can_make(check)) == Check.all[..size]
  }
}
