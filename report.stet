// What a replay found.

import parallel
import ./deadlines { Miss }
import ./joining { join_lists }
import ./moves { Bounce, IllegalJump, RefusedPause }
import ./timesheet { Timesheet }

// A `lead` is a position in the list that was given to `History.new`. Each list is in order of
// lead, and then of time.
pub data Report {
  // A lead's visits come first, then its turns, then its totals, and its overall deadline last.
  misses: List<Miss>,
  illegal_jumps: List<IllegalJump>,
  bounces: List<Bounce>,
  refused_pauses: List<RefusedPause>,
  minutes: Timesheet,
}

// Lists each lead that bounced, once.
pub fn Report.bounced_leads(self) -> List<Int> {
  parts = parallel.filled_by(@bounces.size.ceil_div(bounces_per_job), job => {
    bounces = @bounces.chunk_up_to(job, bounces_per_job)

    // Every lead is written, to save a branch, and the next overwrites a repeat.
    var leads = List.filled(bounces.size, 0)
    leads[0] = bounces[0].lead
    var size = Int(@bounces.get(job * bounces_per_job - 1)?.lead != bounces[0].lead)
    for i in 1..bounces.size {
      leads[size] = bounces[i].lead
      size += Int(bounces[i].lead != bounces[i - 1].lead)
    }

    leads[..size].list()
  })

  join_lists(List.filled_by(parts.size, i => parts[i][..]), 0).0
}

const bounces_per_job = 4096
