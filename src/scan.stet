// One scan and its dataset, from its declaration until its space is released.
import ./forecast { Hold, Plan }
import ./units { Bytes, Second }

pub type Label = Text where 1 <= it.char_count() <= 200

pub type Stage =
  | waiting   // It didn't fit, and holds no space.
  | admitted  // Its space is promised.

pub data Scan { owner: Text, label: Label, plan: Plan, stage: Stage = :waiting, stored: Bytes = 0 }

// What forecasts allow for this scan.
pub fn Scan.hold(self) -> Hold {
  claim if @stage is :admitted { result.promised == @plan }

  match @stage {
    :waiting => Hold {}
    :admitted => Hold { taken: @stored, promised: @plan }
  }
}

// A scan that's still waiting at its start can begin now at the earliest.
pub fn Scan.wanted_plan(self, now: Second) -> Plan {
  Plan { ..@plan, start: max(@plan.start, now) }
}
