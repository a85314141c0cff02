// Replays sales leads through handoff rules, counts their working minutes, and charges each missed
// deadline to the team that held the lead.

pub module

import parallel
import ./batch { Batch, leads_per_batch }
import ./calendar { Calendar, can_cover }
import ./clocks { ClockTables, run_clocks }
import ./comparison { compare_misses, join_comparisons }
import ./deadlines
import ./moves { MoveTables, check_moves }
import ./report
import ./rules
import ./timesheet

pub type Rules = rules.Rules
pub type RulesError = rules.RulesError
pub type Stage = rules.Stage
pub type PauseRule = rules.PauseRule
pub type StageId = rules.StageId
pub type TeamId = rules.TeamId

pub type WorkingHours = calendar.WorkingHours
pub type InvalidShift = calendar.InvalidShift
pub type Shift = calendar.Shift
pub type Weekday = calendar.Weekday

pub type Event = batch.Event
pub type Action = batch.Action
pub type UnknownStage = batch.UnknownStage

pub type Deadlines = deadlines.Deadlines
pub type DeadlinesError = deadlines.DeadlinesError

pub type Report = report.Report
pub type Miss = deadlines.Miss
pub type DeadlineKind = deadlines.DeadlineKind
pub type IllegalJump = moves.IllegalJump
pub type Bounce = moves.Bounce
pub type RefusedPause = moves.RefusedPause
pub type Timesheet = timesheet.Timesheet

pub type Comparison = comparison.Comparison
pub type TeamChange = comparison.TeamChange
pub type Reassignment = comparison.Reassignment

// Leads' events, converted to working minutes and packed into lanes, ready to replay.
pub type History { rules: Rules, calendar: Calendar, end_minute: u32, batches: List<Batch> }

pub data UnsupportedPeriod { earliest: Moment, as_of: Moment }

UnsupportedPeriod is Shown {
  fn text(self) -> Text {
    "can't replay {@earliest} to {@as_of}: the limit is 8,000 years, within the years 0 to 9999"
  }
}

// Takes each lead's events, in any order. The replay stops at `as_of`, so later events are left
// out, and a lead that's still open is counted up to then.
pub fn History.new(
  take rules: Rules,
  hours: WorkingHours,
  leads: [List<Event>],
  as_of: Moment,
) -> History fails UnknownStage | UnsupportedPeriod {
  var batches = parallel.filled_by(leads.size.ceil_div(leads_per_batch), i => {
    first = i * leads_per_batch
    Batch.pack(leads[first..].first_items(leads_per_batch), first, rules.stages.size, as_of)
  })

  earliest = batches.map(batch => batch.earliest).min() else as_of
  if not can_cover(earliest, as_of) { fail UnsupportedPeriod { earliest, as_of } }

  calendar = Calendar.new(hours, earliest, as_of)
  batches.parallel_each((_, edit batch) => batch.count_minutes(calendar))
  History { rules, end_minute: calendar.minutes_at(as_of), calendar, batches }
}

// Replays every lead against these deadlines. Without any, the report has everything but misses.
pub fn History.replay(self, deadlines: Deadlines = Deadlines {}) -> Report fails DeadlinesError {
  clock_tables = ClockTables.new(@rules, deadlines)
  timed = parallel.map(@batches, batch => run_clocks(batch, clock_tables, @calendar, @end_minute))
  move_tables = MoveTables.new(@rules)
  findings = parallel.map(@batches, batch => check_moves(batch, move_tables))
  Report {
    misses: timed.flat_map(results => results.misses),
    illegal_jumps: findings.flat_map(found => found.illegal_jumps),
    bounces: findings.flat_map(found => found.bounces),
    refused_pauses: findings.flat_map(found => found.refused_pauses),
    minutes: Timesheet {
      team_count: @rules.team_names.size,
      pages: timed.map(results => results.page),
    },
  }
}

// Shows what would have been missed under other deadlines, had everyone acted just as they did.
pub fn History.compare(self, current: Deadlines, proposed: Deadlines) -> Comparison
    fails DeadlinesError {
  current_tables = ClockTables.new(@rules, current)
  proposed_tables = ClockTables.new(@rules, proposed)
  teams = @rules.teams()
  parts = parallel.map(@batches, batch => {
    before = run_clocks(batch, current_tables, @calendar, @end_minute)
    after = run_clocks(batch, proposed_tables, @calendar, @end_minute)
    compare_misses(teams, before.misses, after.misses)
  })

  join_comparisons(teams, parts)
}
