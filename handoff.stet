// Replays sales leads through handoff rules, counts their working minutes, and charges each missed
// deadline to the team that held the lead.

pub module

import parallel
import ./batch { Batch, Group, Period, Rows, check_events, join_batches, leads_per_batch }
import ./calendar { Calendar, can_cover }
import ./clocks { ClockTables, Trace }
import ./comparison { compare_shortlists, join_comparisons }
import ./deadlines { Limits }
import ./moves { Finding, Findings, MoveTables }
import ./report
import ./rules
import ./shortlist { Draft, Floors, Shortlist, lowest_floors }
import ./timesheet

pub type Rules = rules.Rules
pub type RulesError = rules.RulesError
pub type Stage = rules.Stage
pub type PauseRule = rules.PauseRule
pub type StageId = rules.StageId
pub type TeamId = rules.TeamId

pub type WorkingHours = calendar.WorkingHours
pub type InvalidShift = calendar.InvalidShift
pub type Shift = calendar.Shift
pub type Weekday = calendar.Weekday

pub type Event = batch.Event
pub type Action = batch.Action
pub type UnknownStage = batch.UnknownStage

pub type Deadlines = deadlines.Deadlines
pub type DeadlinesError = deadlines.DeadlinesError

pub type Report = report.Report
pub type Miss = deadlines.Miss
pub type DeadlineKind = deadlines.DeadlineKind
pub type IllegalJump = moves.IllegalJump
pub type Bounce = moves.Bounce
pub type RefusedPause = moves.RefusedPause
pub type Timesheet = timesheet.Timesheet

pub type Comparison = comparison.Comparison
pub type TeamChange = comparison.TeamChange
pub type Reassignment = comparison.Reassignment

// Leads' events, and everything about them that doesn't depend on deadlines.
pub type History {
  rules: Rules,
  calendar: Calendar,
  clock_tables: ClockTables,
  floors: Floors,
  // These have an item for each batch.
  batches: List<Batch>,
  shortlists: List<Shortlist>,
  findings: List<Findings>,
  minutes: Timesheet,
}

data Part { batch: Batch, shortlist: Shortlist, findings: Findings }

pub data UnsupportedPeriod { earliest: Moment, as_of: Moment }

UnsupportedPeriod is Shown {
  fn text(self) -> Text {
    "can't replay {@earliest} to {@as_of}: the limit is 8,000 years, within the years 0 to 9999"
  }
}

// Takes each lead's events, in any order. The replay stops at `as_of`, so later events are left
// out, and a lead that's still open is counted up to then.
pub fn History.new(
  take rules: Rules,
  hours: WorkingHours,
  leads: [List<Event>],
  as_of: Moment,
) -> History fails UnknownStage | UnsupportedPeriod {
  // The calendar has to start by the earliest event. Guessing when that is saves a pass over them.
  sample = sample_of(leads)
  if guess_first(sample, as_of) is some(first) {
    if build(rules, hours, leads, sample, first, as_of) is some(history) { return history }
  }

  earliest = check_events(leads, rules.stages.size, as_of)
  if not can_cover(earliest, as_of) { fail UnsupportedPeriod { earliest, as_of } }
  build(rules, hours, leads, sample, earliest, as_of) else panic("the events have been checked")
}

const sample_size = 512

// Picks leads at even steps, from the first to the last. A small history needs no sample.
fn sample_of(leads: [List<Event>]) -> List<List<Event>> {
  if leads.size < 4 * sample_size { return [] }
  List.filled_by(sample_size, i => leads[i * (leads.size - 1) / (sample_size - 1)])
}

// Goes back half as far again as the sample does.
fn guess_first(sample: [List<Event>], as_of: Moment) -> Moment? {
  earliest = try sample.filter_map(lead => lead.min_by(event => event.at)?.at).min()
  first = min(earliest - (as_of - earliest) / 2, as_of) - 30 * 24h
  if can_cover(first, as_of) { first } else { none }
}

// Returns none if an event is before `first`, or enters an unknown stage.
fn build(
  rules: Rules,
  hours: WorkingHours,
  leads: [List<Event>],
  sample: [List<Event>],
  first: Moment,
  as_of: Moment,
) -> History? {
  calendar = Calendar.new(hours, first, as_of)
  period = Period { start: calendar.start, first, as_of }
  clock_tables = ClockTables.new(rules, calendar.minutes_at(as_of))
  move_tables = MoveTables.new(rules)
  sample_batch = try Batch.pack(sample, 0, rules.stages.size, period)
  lowest = Floors.new(lowest_floors, clock_tables)
  floors =
    shortlist_of(sample_batch, calendar, clock_tables, lowest).choose_floors(lowest, clock_tables)

  // A batch goes through every step while it's in a core's cache.
  line_size = clock_tables.team_count + 1
  var lines = List.filled(leads.size * line_size, u32(0))
  bounds = List.filled_by(leads.size.ceil_div(leads_per_batch) + 1, i => {
    min(i * leads_per_batch, leads.size) * line_size
  })

  attempts: List<Part?> = parallel.map_parts(edit lines, bounds, (i, edit page) => {
    batch = try Batch.pack(
      leads.chunk_up_to(i, leads_per_batch),
      i * leads_per_batch,
      rules.stages.size,
      period,
    )
    var findings = Findings {}
    shortlist = replay_groups(batch, calendar, clock_tables, floors, (group, rows, trace) => {
      findings.check_moves(batch, group, rows, move_tables)
      trace.write_lines(
        edit page,
        group.leads[..batch.widths[group.first_row]],
        clock_tables.team_count,
      )
    })

    Part { findings: findings.sorted(batch.lead_count), batch, shortlist }
  })

  var batches = List<Batch>(), shortlists = List<Shortlist>(), findings = List<Findings>()
  for attempt in take attempts {
    Part { batch, shortlist, findings: found } = try take attempt
    batches.push(batch)
    shortlists.push(shortlist)
    findings.push(found)
  }

  minutes = Timesheet { team_count: clock_tables.team_count, lines: Frozen.of(lines) }
  History { rules, calendar, clock_tables, floors, batches, shortlists, findings, minutes }
}

fn shortlist_of(
  batch: Batch,
  calendar: Calendar,
  tables: ClockTables,
  floors: Floors,
) -> Shortlist {
  replay_groups(batch, calendar, tables, floors, (_, _, _) => {})
}

// Runs the clocks of each of a batch's groups, and passes it to `also`.
inline fn replay_groups(
  batch: Batch,
  calendar: Calendar,
  tables: ClockTables,
  floors: Floors,
  also: fn(Group, Rows, Trace),
) -> Shortlist {
  var rows = Rows.new(batch.scratch_size()), trace = Trace.new(batch.scratch_size())
  var draft = Draft.new(batch)
  for group in batch.groups {
    rows.unpack(batch, group, calendar)
    trace.run_clocks(batch.widths_of(group), rows, tables, floors.limits)
    draft.add(batch, group, trace)
    also(group, rows, trace)
  }

  draft.finish(batch, floors)
}

// Replays every lead against these deadlines. Without any, the report has everything but misses.
pub fn History.replay(self, deadlines: Deadlines = Deadlines {}) -> Report fails DeadlinesError {
  // The misses are what these deadlines add to having none.
  comparison = @compare_limits(Limits {}, deadlines.resolve(@rules))
  Report {
    misses: take comparison.added,
    illegal_jumps: @list_findings(found => found.illegal_jumps[..], Finding.jump),
    bounces: @list_findings(found => found.bounces[..], Finding.bounce),
    refused_pauses: @list_findings(found => found.refused_pauses[..], Finding.refused_pause),
    minutes: @minutes,
  }
}

inline fn History.list_findings<T: Plain>(
  self,
  kind: pure fn(Findings) -> [Finding],
  in_full: pure fn(Finding, Size) -> T,
) -> List<T> {
  join_batches(
    @findings.size,
    in_full(Finding {}, 0),
    i => kind(@findings[i]).size,
    (i, edit out) => {
      for j, finding in kind(@findings[i]) { out[j] = in_full(finding, i * leads_per_batch) }
    },
  )
}

// Shows what would have been missed under other deadlines, had everyone acted just as they did.
pub fn History.compare(self, current: Deadlines, proposed: Deadlines) -> Comparison
    fails DeadlinesError {
  @compare_limits(current.resolve(@rules), proposed.resolve(@rules))
}

fn History.compare_limits(self, current: Limits, proposed: Limits) -> Comparison {
  strictest = current.stricter(proposed)
  if @floors.limits.stricter(strictest) == @floors.limits {
    return compare_shortlists(@shortlists, @floors, @clock_tables, @calendar, current, proposed)
  }

  // A deadline is under its floor, so the clocks are run again, for a longer shortlist.
  floors = Floors.new(strictest, @clock_tables)
  parts = parallel.map(@batches, batch => {
    shortlist = shortlist_of(batch, @calendar, @clock_tables, floors)
    compare_shortlists([shortlist], floors, @clock_tables, @calendar, current, proposed)
  })

  join_comparisons(@rules.teams(), parts)
}
