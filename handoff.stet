// Replays sales leads through handoff rules, counts their working minutes, and charges each missed
// deadline to the team that held the lead.

pub module

part building, comparing, grace_laws, team_laws, proofs/grace_laws, proofs/history, proofs/team_laws

import parallel
import ./batch { Batch, Period, check_events }
import ./calendar { can_cover }
import ./comparison {
  compare_shortlists, end_of, follow_on, is_part_of, join_comparisons, leads_end,
}
import ./deadlines { Limits, TeamLimits, unlimited }
import ./floors { Floors }
import ./joining { bounds_of, join_batches }
import ./misses { Question, has_alike, is_comparison, reports }
import ./model { Lead, TeamClock, team_of }
import ./moves { Finding, Findings }
import ./replay {
  Replayed, Setting, is_packed, is_shortlist_of, pack_and_replay, plain_lead, replay_again,
}
import ./report
import ./rules { TeamCount }
import ./sample { Sample }
import ./shortlist { Scales, Shortlist }
import ./timesheet { blank_lines, has_line, has_line_at, line_start, start_of_line }

pub type Rules = rules.Rules
pub type RulesError = rules.RulesError
pub type Stage = rules.Stage
pub type PauseRule = rules.PauseRule
pub type StageId = rules.StageId
pub type TeamId = rules.TeamId

pub type WorkingHours = calendar.WorkingHours
pub type InvalidShift = calendar.InvalidShift
pub type NoShifts = calendar.NoShifts
pub type ShiftWithoutDays = calendar.ShiftWithoutDays
pub type Shift = calendar.Shift
pub type Weekday = calendar.Weekday

pub type Event = batch.Event
pub type Action = batch.Action
pub type UnknownStage = batch.UnknownStage

pub type Deadlines = deadlines.Deadlines
pub type DeadlinesError = deadlines.DeadlinesError

pub type Report = report.Report
pub type Miss = deadlines.Miss
pub type DeadlineKind = deadlines.DeadlineKind
pub type IllegalJump = moves.IllegalJump
pub type Bounce = moves.Bounce
pub type RefusedPause = moves.RefusedPause
pub type Timesheet = timesheet.Timesheet

pub type Comparison = comparison.Comparison
pub type TeamChange = comparison.TeamChange
pub type Reassignment = comparison.Reassignment

// Leads' events, and everything about them that doesn't depend on deadlines.
pub type History {
  rules: Rules,
  setting: Setting,
  scales: Scales,
  // These have an item for each batch.
  batches: List<Batch>,
  shortlists: List<Shortlist>,
  findings: List<Findings>,
  minutes: Timesheet,
  // The plain replay of each lead.
  plain: ProofOnly<List<Lead>>,
}
  // Each lead's minutes are the plain replay's.
  claim every i, lead in @plain { lead.is_in_order() and @minutes.has_lead(i, lead) }
  // They have a column for each of the rules' teams.
  claim @minutes.team_count == @rules.team_names.size
  // Each lead is in one batch, whose shortlist is true to it.
  claim follow_on(@shortlists, @plain, 0)
    and leads_end(@shortlists, @shortlists.size, 0) == @plain.size
  claim every batch in @batches { is_packed(batch, @setting) }
  claim @shortlists.size == @batches.size
    and every i, batch in @batches { is_shortlist_of(@shortlists[i], batch, @setting, @scales) }

// The history's plain replays are of these events, under these rules. Its calendar goes back to the
// oldest of them, or the plain replay would lose that lead's first minutes too.
pub spec fn History.is_of(self, rules: Rules, leads: [List<Event>], as_of: Moment) -> Bool {
  identical(@rules, rules)
    and @setting.clocks.follow(rules)
    and @setting.period.as_of == as_of
    and @setting.stage_count == rules.stages.size
    and (every events in leads { @setting.accepts(events) })
    and @plain.size == leads.size
    and every i, events in leads { identical(@plain[i], Lead.of(events, @setting)) }
}

pub data UnsupportedPeriod { earliest: Moment, as_of: Moment }

UnsupportedPeriod is Shown {
  fn text(self) -> Text {
    "can't replay {@earliest} to {@as_of}: the limit is 8,000 years, within the years 0 to 9999"
  }
}

// Takes each lead's events, in any order. The replay stops at `as_of`, so later events are left
// out, and a lead that's still open is counted up to then.
pub fn History.new(
  take rules: Rules,
  hours: WorkingHours,
  leads: [List<Event>],
  as_of: Moment,
) -> History fails UnknownStage | UnsupportedPeriod {
  claim if succeeds { result.is_of(rules, leads, as_of) }

  // The calendar has to start by the earliest event. Guessing when that is saves a pass over them.
  picked = Sample.of(leads)
  if picked.guess_period(as_of) is some(period) {
    if build(rules, hours, leads, picked, period) is some(history) { return history }
  }

  earliest = check_events(leads, rules.stages.size, as_of)
  if not can_cover(earliest, as_of) { fail UnsupportedPeriod { earliest, as_of } }
  build(rules, hours, leads, picked, Period { first: earliest, as_of })
    else panic("the events have been checked")
}

// Replays every lead against these deadlines. Without any, the report has everything but misses.
pub fn History.replay(self, deadlines: Deadlines = Deadlines {}) -> Report fails DeadlinesError {
  // Deadlines never change who held a lead, or for how long.
  claim if succeeds { identical(result.minutes, @minutes) }

  // The misses are those that each lead's plain replay gives, with none left out.
  claim if deadlines.resolve(@rules) returns limits {
    succeeds
      and Question { missed: limits, met: Limits {}, calendar: @setting.calendar }.is_answered(
        result.misses,
        @plain,
        0,
        @plain.size,
      )
  }

  // The misses are what these deadlines add to having none.
  comparison = @compare_limits(Limits {}, deadlines.resolve(@rules))
  Report {
    misses: take comparison.added,
    illegal_jumps: @list_findings(found => found.illegal_jumps[..], Finding.jump),
    bounces: @list_findings(found => found.bounces[..], Finding.bounce),
    refused_pauses: @list_findings(found => found.refused_pauses[..], Finding.refused_pause),
    minutes: @minutes,
  }
}

inline fn History.list_findings<T: Plain>(
  self,
  kind: pure fn(Findings) -> [Finding],
  in_full: pure fn(Finding, Size) -> T,
) -> List<T> {
  bounds = bounds_of(@findings.size, i => kind(@findings[i]).size)
  join_batches(bounds, in_full(Finding {}, 0), (i, edit out) => {
    for j, finding in kind(@findings[i]) { out[j] = in_full(finding, @batches[i].first_lead) }
  })
}

// Shows what would have been missed under other deadlines, had everyone acted just as they did.
pub fn History.compare(self, current: Deadlines, proposed: Deadlines) -> Comparison
    fails DeadlinesError {
  claim if current.resolve(@rules) returns before {
    if proposed.resolve(@rules) returns after {
      succeeds and is_comparison(result, @plain, 0, @plain.size, before, after, @setting.calendar)
    }
  }

  @compare_limits(current.resolve(@rules), proposed.resolve(@rules))
}
