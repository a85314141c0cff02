// What a replay found.

import ./deadlines { Miss }
import ./moves { Bounce, IllegalJump, RefusedPause }
import ./timesheet { Timesheet }

// A `lead` is a position in the list that was given to `History.new`. Each list is in order of
// lead, and then of time.
pub data Report {
  // A lead's overall deadline comes after its visits.
  misses: List<Miss>,
  illegal_jumps: List<IllegalJump>,
  bounces: List<Bounce>,
  refused_pauses: List<RefusedPause>,
  minutes: Timesheet,
}

// Lists each lead that bounced, once.
pub fn Report.bounced_leads(self) -> List<Int> {
  var leads = @bounces.map(bounce => bounce.lead)
  leads.dedup()
  leads
}
