// The plain replay that the proofs hold the lanes to. It takes one lead, a working minute at a
// time, and writes down each minute that a team held. It's never compiled.

part proofs/model

import ./batch { Event, no_stage }
import ./calendar { time_never_goes_back }
import ./clocks { ClockTables }
import ./proofs/counting { place_of, source_of, start_of }
import ./replay { Setting }

// An event's code, and the calendar's count of working minutes when it came.
internal spec data Step { code: Int, minute: Int }

internal spec fn Step.of(event: Event, setting: Setting) -> Step {
  at = if event.at < setting.period.as_of { event.at } else { setting.period.as_of }
  Step {
    code: setting.period.code_of(event),
    minute: setting.calendar.worked_by(setting.calendar.minute_of(at)),
  }
}

internal spec data Lead { tables: ClockTables, steps: List<Step> }

// Takes the events up to `as_of`, in order of time. Those that tie keep the order given.
internal spec fn Lead.of(events: [Event], setting: Setting) -> Lead {
  opaque

  claim identical(result.tables, setting.clocks) and result.steps.size <= events.size

  keys = setting.period.keys(events)
  count = start_of(keys, setting.period.as_of.micros() + 1)
  Lead {
    tables: setting.clocks,
    steps: range_list(0, count).map(n => Step.of(events[source_of(keys, n)], setting)),
  }
}

// After its last event, a lead leaves its stage at `as_of`.
internal spec fn Lead.step(self, n: Int) -> Step {
  @steps.get(n) else Step { code: no_stage, minute: @tables.end_minute }
}

internal spec fn Lead.is_in_order(self) -> Bool {
  every n in 0..@steps.size {
    0 <= @steps[n].minute <= @step(n + 1).minute <= @tables.end_minute
  }
}
