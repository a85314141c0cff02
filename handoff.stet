// Replays sales leads through handoff rules, counts their working minutes, and charges each missed
// deadline to the team that held the lead.

pub module

import parallel
import ./batch { Batch, Period, check_events, join_batches }
import ./calendar { can_cover }
import ./comparison { compare_shortlists, join_comparisons }
import ./deadlines { Limits }
import ./moves { Finding, Findings }
import ./replay { Replayed, Setting, is_packed, pack_and_replay, replay_again }
import ./report
import ./rules
import ./sample { Sample }
import ./shortlist { Floors, Shortlist }
import ./timesheet

pub type Rules = rules.Rules
pub type RulesError = rules.RulesError
pub type Stage = rules.Stage
pub type PauseRule = rules.PauseRule
pub type StageId = rules.StageId
pub type TeamId = rules.TeamId

pub type WorkingHours = calendar.WorkingHours
pub type InvalidShift = calendar.InvalidShift
pub type Shift = calendar.Shift
pub type Weekday = calendar.Weekday

pub type Event = batch.Event
pub type Action = batch.Action
pub type UnknownStage = batch.UnknownStage

pub type Deadlines = deadlines.Deadlines
pub type DeadlinesError = deadlines.DeadlinesError

pub type Report = report.Report
pub type Miss = deadlines.Miss
pub type DeadlineKind = deadlines.DeadlineKind
pub type IllegalJump = moves.IllegalJump
pub type Bounce = moves.Bounce
pub type RefusedPause = moves.RefusedPause
pub type Timesheet = timesheet.Timesheet

pub type Comparison = comparison.Comparison
pub type TeamChange = comparison.TeamChange
pub type Reassignment = comparison.Reassignment

// Leads' events, and everything about them that doesn't depend on deadlines.
pub type History {
  rules: Rules,
  setting: Setting,
  floors: Floors,
  // These have an item for each batch.
  batches: List<Batch>,
  shortlists: List<Shortlist>,
  findings: List<Findings>,
  minutes: Timesheet,
}
  claim every batch in @batches { is_packed(batch, @setting) }

pub data UnsupportedPeriod { earliest: Moment, as_of: Moment }

UnsupportedPeriod is Shown {
  fn text(self) -> Text {
    "can't replay {@earliest} to {@as_of}: the limit is 8,000 years, within the years 0 to 9999"
  }
}

// Takes each lead's events, in any order. The replay stops at `as_of`, so later events are left
// out, and a lead that's still open is counted up to then.
pub fn History.new(
  take rules: Rules,
  hours: WorkingHours,
  leads: [List<Event>],
  as_of: Moment,
) -> History fails UnknownStage | UnsupportedPeriod {
  // The calendar has to start by the earliest event. Guessing when that is saves a pass over them.
  picked = Sample.of(leads)
  if picked.guess_period(as_of) is some(period) {
    if build(rules, hours, leads, picked, period) is some(history) { return history }
  }

  earliest = check_events(leads, rules.stages.size, as_of)
  if not can_cover(earliest, as_of) { fail UnsupportedPeriod { earliest, as_of } }
  build(rules, hours, leads, picked, Period { first: earliest, as_of })
    else panic("the events have been checked")
}

// Returns none if an event is before the period, or enters an unknown stage.
fn build(
  rules: Rules,
  hours: WorkingHours,
  leads: [List<Event>],
  picked: Sample,
  period: Period,
) -> History? {
  setting = Setting.new(rules, hours, period)
  floors = try picked.choose_floors(setting)

  size = picked.batch_size
  team_count = setting.clocks.team_count
  var lines = List.filled(leads.size * (team_count + 1), u32(0))
  pages = List.filled_by(leads.size.ceil_div(size) + 1, i => {
    min(i * size, leads.size) * (team_count + 1)
  })

  attempts = parallel.map_parts(edit lines, pages, (i, edit page) => {
    pack_and_replay(leads.chunk_up_to(i, size), i * size, setting, floors, edit page)
  })

  minutes = Timesheet { team_count, lines: Frozen.of(lines) }
  var history = History {
    rules,
    setting,
    floors,
    batches: [],
    shortlists: [],
    findings: [],
    minutes,
  }

  for attempt in take attempts {
    Replayed { batch, shortlist, findings } = try take attempt
    history.batches.push(batch)
    history.shortlists.push(shortlist)
    history.findings.push(findings)
  }

  history
}

// Replays every lead against these deadlines. Without any, the report has everything but misses.
pub fn History.replay(self, deadlines: Deadlines = Deadlines {}) -> Report fails DeadlinesError {
  // The misses are what these deadlines add to having none.
  comparison = @compare_limits(Limits {}, deadlines.resolve(@rules))
  Report {
    misses: take comparison.added,
    illegal_jumps: @list_findings(found => found.illegal_jumps[..], Finding.jump),
    bounces: @list_findings(found => found.bounces[..], Finding.bounce),
    refused_pauses: @list_findings(found => found.refused_pauses[..], Finding.refused_pause),
    minutes: @minutes,
  }
}

inline fn History.list_findings<T: Plain>(
  self,
  kind: pure fn(Findings) -> [Finding],
  in_full: pure fn(Finding, Size) -> T,
) -> List<T> {
  join_batches(
    @findings.size,
    in_full(Finding {}, 0),
    i => kind(@findings[i]).size,
    (i, edit out) => {
      for j, finding in kind(@findings[i]) { out[j] = in_full(finding, @batches[i].first_lead) }
    },
  )
}

// Shows what would have been missed under other deadlines, had everyone acted just as they did.
pub fn History.compare(self, current: Deadlines, proposed: Deadlines) -> Comparison
    fails DeadlinesError {
  @compare_limits(current.resolve(@rules), proposed.resolve(@rules))
}

fn History.compare_limits(self, current: Limits, proposed: Limits) -> Comparison {
  strictest = current.stricter(proposed)
  if @floors.limits.stricter(strictest) == @floors.limits {
    return compare_shortlists(@shortlists, @floors, @setting, current, proposed)
  }

  // A deadline is under its floor, so the clocks are run again, for a longer shortlist.
  floors = Floors.new(strictest, @setting.clocks)
  parts = parallel.map(@batches, batch => {
    shortlist = replay_again(batch, @setting, floors)
    compare_shortlists([shortlist], floors, @setting, current, proposed)
  })

  join_comparisons(@rules.teams(), parts)
}
