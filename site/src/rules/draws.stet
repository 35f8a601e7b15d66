// The random draws that deal one case from one seed.
import random { Rng }

pub type Draw = kind | complaint_and_fault | caller | whether_snagged | snagged_check

// Each draw's place in the list is the number of its stream, so no two can share one. If they did,
// what she sees of one, such as the caller, could give away another, such as the fault.
pub fn Draw.stream(self, seed: Int) -> Rng { random.stream(seed, Int(self)) }
