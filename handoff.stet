// Replays sales leads through handoff rules, counts their working minutes, and charges each missed
// deadline to the team that held the lead.

pub module

import parallel
import ./batch { Batch, leads_per_batch }
import ./calendar { Calendar, can_cover }
import ./changes { find_changes }
import ./clocks { ClockTables, run_clocks }
import ./comparison { join_changes }
import ./deadlines { Limits }
import ./moves { MoveTables, check_moves }
import ./report
import ./rules
import ./shortlist { Shortlist, lowest_floors }
import ./timesheet

pub type Rules = rules.Rules
pub type RulesError = rules.RulesError
pub type Stage = rules.Stage
pub type PauseRule = rules.PauseRule
pub type StageId = rules.StageId
pub type TeamId = rules.TeamId

pub type WorkingHours = calendar.WorkingHours
pub type InvalidShift = calendar.InvalidShift
pub type Shift = calendar.Shift
pub type Weekday = calendar.Weekday

pub type Event = batch.Event
pub type Action = batch.Action
pub type UnknownStage = batch.UnknownStage

pub type Deadlines = deadlines.Deadlines
pub type DeadlinesError = deadlines.DeadlinesError

pub type Report = report.Report
pub type Miss = deadlines.Miss
pub type DeadlineKind = deadlines.DeadlineKind
pub type IllegalJump = moves.IllegalJump
pub type Bounce = moves.Bounce
pub type RefusedPause = moves.RefusedPause
pub type Timesheet = timesheet.Timesheet

pub type Comparison = comparison.Comparison
pub type TeamChange = comparison.TeamChange
pub type Reassignment = comparison.Reassignment

// Leads' events, and everything about them that doesn't depend on deadlines.
pub type History {
  rules: Rules,
  calendar: Calendar,
  clock_tables: ClockTables,
  batches: List<Batch>,
  // There's a shortlist for each batch, and they all have these floors.
  floors: Limits,
  shortlists: List<Shortlist>,
  minutes: Timesheet,
}

pub data UnsupportedPeriod { earliest: Moment, as_of: Moment }

UnsupportedPeriod is Shown {
  fn text(self) -> Text {
    "can't replay {@earliest} to {@as_of}: the limit is 8,000 years, within the years 0 to 9999"
  }
}

// Takes each lead's events, in any order. The replay stops at `as_of`, so later events are left
// out, and a lead that's still open is counted up to then.
pub fn History.new(
  take rules: Rules,
  hours: WorkingHours,
  leads: [List<Event>],
  as_of: Moment,
) -> History fails UnknownStage | UnsupportedPeriod {
  var batches = parallel.filled_by(leads.size.ceil_div(leads_per_batch), i => {
    first = i * leads_per_batch
    Batch.pack(leads[first..].first_items(leads_per_batch), first, rules.stages.size, as_of)
  })

  earliest = batches.map(batch => batch.earliest).min() else as_of
  if not can_cover(earliest, as_of) { fail UnsupportedPeriod { earliest, as_of } }

  calendar = Calendar.new(hours, earliest, as_of)
  batches.parallel_each((_, edit batch) => batch.count_minutes(calendar))

  clock_tables = ClockTables.new(rules, calendar.minutes_at(as_of))
  var floors = lowest_floors
  if batches.size > 1 {
    sample = List.filled_by(sample_size, i => leads[i * leads.size / sample_size])
    var batch = Batch.pack(sample, 0, rules.stages.size, as_of)
    batch.count_minutes(calendar)
    floors = shortlist_of(batch, clock_tables, lowest_floors).choose_floors()
  }

  line_size = clock_tables.team_count + 1
  var lines = List.filled(leads.size * line_size, u32(0))
  bounds = List.filled_by(batches.size + 1, i => min(i * leads_per_batch, leads.size) * line_size)
  shortlists = parallel.map_parts(edit lines, bounds, (i, edit page) => {
    Shortlist.new(batches[i], run_clocks(batches[i], clock_tables, floors, edit page))
  })

  minutes = Timesheet { team_count: clock_tables.team_count, lines: Frozen.of(lines) }
  History { rules, calendar, clock_tables, batches, floors, shortlists, minutes }
}

const sample_size = 1024

fn shortlist_of(batch: Batch, tables: ClockTables, floors: Limits) -> Shortlist {
  var unused_page = List.filled(batch.lead_count * (tables.team_count + 1), u32(0))
  Shortlist.new(batch, run_clocks(batch, tables, floors, edit unused_page))
}

// Replays every lead against these deadlines. Without any, the report has everything but misses.
pub fn History.replay(self, deadlines: Deadlines = Deadlines {}) -> Report fails DeadlinesError {
  // The misses are what these deadlines add to having none.
  comparison = @compare_limits(Limits {}, deadlines.resolve(@rules))
  move_tables = MoveTables.new(@rules)
  findings = parallel.map(@batches, batch => check_moves(batch, move_tables))
  Report {
    misses: comparison.added,
    illegal_jumps: findings.flat_map(found => found.illegal_jumps),
    bounces: findings.flat_map(found => found.bounces),
    refused_pauses: findings.flat_map(found => found.refused_pauses),
    minutes: @minutes,
  }
}

// Shows what would have been missed under other deadlines, had everyone acted just as they did.
pub fn History.compare(self, current: Deadlines, proposed: Deadlines) -> Comparison
    fails DeadlinesError {
  @compare_limits(current.resolve(@rules), proposed.resolve(@rules))
}

fn History.compare_limits(self, current: Limits, proposed: Limits) -> Comparison {
  strictest = current.stricter(proposed)
  is_shortlisted = @floors.stricter(strictest) == @floors
  changes = parallel.filled_by(@batches.size, i => {
    if is_shortlisted {
      return find_changes(@shortlists[i], @clock_tables, current, proposed)
    }

    longer_list = shortlist_of(@batches[i], @clock_tables, strictest)
    find_changes(longer_list, @clock_tables, current, proposed)
  })

  join_changes(changes, @clock_tables, @calendar)
}
