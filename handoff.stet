// Replays sales leads through handoff rules, counts their working minutes, and charges each missed
// deadline to the team that held the lead.

pub module

part proofs/history

import parallel
import ./batch { Batch, Period, check_events, join_batches }
import ./calendar { can_cover }
import ./comparison {
  compare_shortlists, end_of, follow_on, is_part_of, join_comparisons, leads_end,
}
import ./deadlines { Limits }
import ./misses { Question, is_comparison }
import ./model { Lead }
import ./moves { Finding, Findings }
import ./replay {
  Replayed, Setting, is_packed, is_shortlist_of, pack_and_replay, plain_lead, replay_again,
}
import ./report
import ./rules { TeamCount }
import ./sample { Sample }
import ./shortlist { Floors, Shortlist }
import ./timesheet { has_line, has_line_at, start_of_line }

pub type Rules = rules.Rules
pub type RulesError = rules.RulesError
pub type Stage = rules.Stage
pub type PauseRule = rules.PauseRule
pub type StageId = rules.StageId
pub type TeamId = rules.TeamId

pub type WorkingHours = calendar.WorkingHours
pub type InvalidShift = calendar.InvalidShift
pub type Shift = calendar.Shift
pub type Weekday = calendar.Weekday

pub type Event = batch.Event
pub type Action = batch.Action
pub type UnknownStage = batch.UnknownStage

pub type Deadlines = deadlines.Deadlines
pub type DeadlinesError = deadlines.DeadlinesError

pub type Report = report.Report
pub type Miss = deadlines.Miss
pub type DeadlineKind = deadlines.DeadlineKind
pub type IllegalJump = moves.IllegalJump
pub type Bounce = moves.Bounce
pub type RefusedPause = moves.RefusedPause
pub type Timesheet = timesheet.Timesheet

pub type Comparison = comparison.Comparison
pub type TeamChange = comparison.TeamChange
pub type Reassignment = comparison.Reassignment

// Leads' events, and everything about them that doesn't depend on deadlines.
pub type History {
  rules: Rules,
  setting: Setting,
  floors: Floors,
  // These have an item for each batch.
  batches: List<Batch>,
  shortlists: List<Shortlist>,
  findings: List<Findings>,
  minutes: Timesheet,
  // The plain replay of each lead.
  plain: ProofOnly<List<Lead>>,
}
  // Each lead's minutes are the plain replay's.
  claim every i, lead in @plain { lead.is_in_order() and @minutes.has_lead(i, lead) }
  // Each lead is in one batch, whose shortlist is true to it.
  claim follow_on(@shortlists, @plain, 0)
    and leads_end(@shortlists, @shortlists.size, 0) == @plain.size
  claim every batch in @batches { is_packed(batch, @setting) }
  claim @shortlists.size == @batches.size
    and every i, batch in @batches { is_shortlist_of(@shortlists[i], batch, @setting, @floors) }

// The history's plain replays are of these events, under these rules.
pub spec fn History.is_of(self, rules: Rules, leads: [List<Event>], as_of: Moment) -> Bool {
  identical(@rules, rules)
    and @setting.clocks.follow(rules)
    and @setting.period.as_of == as_of
    and @plain.size == leads.size
    and every i, events in leads { identical(@plain[i], Lead.of(events, @setting)) }
}

pub data UnsupportedPeriod { earliest: Moment, as_of: Moment }

UnsupportedPeriod is Shown {
  fn text(self) -> Text {
    "can't replay {@earliest} to {@as_of}: the limit is 8,000 years, within the years 0 to 9999"
  }
}

// Takes each lead's events, in any order. The replay stops at `as_of`, so later events are left
// out, and a lead that's still open is counted up to then.
pub fn History.new(
  take rules: Rules,
  hours: WorkingHours,
  leads: [List<Event>],
  as_of: Moment,
) -> History fails UnknownStage | UnsupportedPeriod {
  claim if succeeds { result.is_of(rules, leads, as_of) }

  // The calendar has to start by the earliest event. Guessing when that is saves a pass over them.
  picked = Sample.of(leads)
  if picked.guess_period(as_of) is some(period) {
    if build(rules, hours, leads, picked, period) is some(history) { return history }
  }

  earliest = check_events(leads, rules.stages.size, as_of)
  if not can_cover(earliest, as_of) { fail UnsupportedPeriod { earliest, as_of } }
  build(rules, hours, leads, picked, Period { first: earliest, as_of })
    else panic("the events have been checked")
}

// Returns none if an event is before the period, or enters an unknown stage.
fn build(
  rules: Rules,
  hours: WorkingHours,
  leads: [List<Event>],
  picked: Sample,
  period: Period,
) -> History? {
  claim if result is some(history) { history.is_of(rules, leads, period.as_of) }

  setting = Setting.new(rules, hours, period)
  floors = try picked.choose_floors(setting)

  team_count = setting.clocks.team_count
  var lines = List.filled(leads.size * (team_count + 1), u32(0))
  attempts = replay_batches(leads, picked.batch_size, setting, floors, edit lines)
  spec plain = leads.map(events => Lead.of(events, setting))
  spec tried = attempts

  var batches = List<Batch>(), shortlists = List<Shortlist>(), findings = List<Findings>()
  for i, attempt in take attempts {
    invariant every earlier in 0..i { tried[earlier] is not none }
    invariant every j in 0..min(i, shortlists.size) {
      tried[j] is some(done) and identical(done.shortlist, shortlists[j])
    }

    invariant shortlists.size == batches.size == i
      and every j, batch in batches { is_shortlist_of(shortlists[j], batch, setting, floors) }
    invariant every batch in batches {
      is_packed(batch, setting) and has_leads_of(batch, plain, setting)
    }

    replayed = try take attempt
    batches.push(take replayed.batch)
    shortlists.push(take replayed.shortlist)
    findings.push(take replayed.findings)
  }

  prove every i, shortlist in shortlists { is_part_of(shortlist, plain) } by {
    shortlist_is_a_part(shortlist, batches[i], plain, setting)
  }

  minutes = Timesheet { team_count, lines: Frozen.of(lines) }
  History {
    rules,
    setting,
    floors,
    batches,
    shortlists,
    findings,
    minutes,
    plain: proof_only(plain),
  }
}

// Replays batches of this size on all cores. Each writes its own page of the lines.
fn replay_batches(
  leads: [List<Event>],
  size: Size,
  setting: Setting,
  floors: Floors,
  edit lines: [u32],
) -> List<Replayed?> {
  spec plain = leads.map(events => Lead.of(events, setting))
  proved require floors.fit(setting.clocks)
  proved require lines.size == start_of_line(leads.size, setting.clocks.team_count)
  proved require every minutes in lines { minutes == 0 }
  claim every attempt in result {
    if attempt is some(replayed) {
      is_packed(replayed.batch, setting)
        and is_shortlist_of(replayed.shortlist, replayed.batch, setting, floors)
        and has_leads_of(replayed.batch, plain, setting)
    }
  }

  claim if every attempt in result { attempt is not none } { are_consecutive(result, leads.size) }
  claim if every attempt in result { attempt is not none } { has_lines(lines, plain, leads.size) }

  team_count = setting.clocks.team_count
  (firsts, pages) = cut_into_batches(leads.size, size, team_count)
  attempts = parallel.map_parts(edit lines, pages, (i, edit page) => {
    invariant every at in pages[i]..lines.size { lines[at] == 0 }
    invariant if every lead in 0..firsts[i] { setting.accepts(leads[lead]) } {
      has_lines(lines, plain, firsts[i])
    }

    attempt =
      pack_and_replay(leads[firsts[i]..firsts[i + 1]], firsts[i], setting, floors, edit page)
    prove every lead in firsts[i]..firsts[i + 1] {
      if attempt is not none {
        plain[lead].is_in_order()
          and has_line_at(page, start_of_line(lead, team_count) - pages[i], plain[lead])
      }
    } by {
      prove start_of_line(lead, team_count) - pages[i]
        == start_of_line(lead - firsts[i], team_count)
      prove leads[firsts[i]..firsts[i + 1]][lead - firsts[i]] == leads[lead]
    }

    attempt
  })

  prove every i, attempt in attempts {
    if attempt is some(replayed) {
      replayed.batch.first_lead == firsts[i]
        and replayed.batch.lead_count == firsts[i + 1] - firsts[i]
    }
  }

  prove if every attempt in attempts { attempt is not none } {
    are_consecutive(attempts, leads.size)
  } by {
    batches_follow_on(attempts, firsts)
  }

  prove every i, attempt in attempts {
    attempt is none or every events in leads[firsts[i]..firsts[i + 1]] { setting.accepts(events) }
  }

  prove every i in 0..firsts.size {
    if every attempt in attempts { attempt is not none } {
      every lead in 0..firsts[i] { setting.accepts(leads[lead]) }
    }
  }

  attempts
}

// Returns where each batch's leads and its lines begin, and then where the last one's end.
fn cut_into_batches(lead_count: Size, size: Size, team_count: TeamCount) -> (List<Int>, List<Int>) {
  claim result.0.first() == 0 and result.0.last() == lead_count and result.1.size == result.0.size
  claim every i, first in result.0 {
    0 <= first <= lead_count and result.1[i] == start_of_line(first, team_count)
  }

  firsts = List.filled_by(lead_count.ceil_div(size) + 1, i => min(i * size, lead_count))
  pages = firsts.map(first => first * (team_count + 1))
  (firsts, pages)
}

// Replays every lead against these deadlines. Without any, the report has everything but misses.
pub fn History.replay(self, deadlines: Deadlines = Deadlines {}) -> Report fails DeadlinesError {
  // Deadlines never change who held a lead, or for how long.
  claim if succeeds { identical(result.minutes, @minutes) }

  // The misses are those that each lead's plain replay gives, with none left out.
  claim if deadlines.resolve(@rules) returns limits {
    succeeds
      and Question { missed: limits, met: Limits {}, calendar: @setting.calendar }.is_answered(
        result.misses,
        @plain,
        0,
        @plain.size,
      )
  }

  // The misses are what these deadlines add to having none.
  comparison = @compare_limits(Limits {}, deadlines.resolve(@rules))
  Report {
    misses: take comparison.added,
    illegal_jumps: @list_findings(found => found.illegal_jumps[..], Finding.jump),
    bounces: @list_findings(found => found.bounces[..], Finding.bounce),
    refused_pauses: @list_findings(found => found.refused_pauses[..], Finding.refused_pause),
    minutes: @minutes,
  }
}

inline fn History.list_findings<T: Plain>(
  self,
  kind: pure fn(Findings) -> [Finding],
  in_full: pure fn(Finding, Size) -> T,
) -> List<T> {
  join_batches(
    @findings.size,
    in_full(Finding {}, 0),
    i => kind(@findings[i]).size,
    (i, edit out) => {
      for j, finding in kind(@findings[i]) { out[j] = in_full(finding, @batches[i].first_lead) }
    },
  )
}

// Shows what would have been missed under other deadlines, had everyone acted just as they did.
pub fn History.compare(self, current: Deadlines, proposed: Deadlines) -> Comparison
    fails DeadlinesError {
  claim if current.resolve(@rules) returns before {
    if proposed.resolve(@rules) returns after {
      succeeds and is_comparison(result, @plain, 0, @plain.size, before, after, @setting.calendar)
    }
  }

  @compare_limits(current.resolve(@rules), proposed.resolve(@rules))
}

fn History.compare_limits(self, current: Limits, proposed: Limits) -> Comparison {
  proved require current.allow_a_minute() and proposed.allow_a_minute()
  claim is_comparison(result, @plain, 0, @plain.size, current, proposed, @setting.calendar)

  strictest = current.stricter(proposed)
  if @floors.limits.stricter(strictest) == @floors.limits {
    return compare_shortlists(
      @shortlists,
      @floors,
      @setting,
      current,
      proposed,
      @plain,
      proof_only(0),
    )
  }

  // A deadline is under its floor, so the clocks are run again, for a longer shortlist.
  floors = Floors.new(strictest, @setting.clocks)
  parts = parallel.filled_by(@batches.size, i => @compare_again(i, floors, current, proposed))

  spec firsts = range_list(0, parts.size + 1).map(i => leads_end(@shortlists, i, 0))
  spec added = Question { missed: proposed, met: current, calendar: @setting.calendar }
  join_comparisons(@rules.teams(), parts, @plain, proof_only(firsts), proof_only(added))
}

fn History.compare_again(
  self,
  batch: Size,
  floors: Floors,
  current: Limits,
  proposed: Limits,
) -> Comparison {
  require batch < @batches.size
  proved require floors.fit(@setting.clocks) and floors.allow(current) and floors.allow(proposed)
  spec first = @shortlists[batch].first_lead
  claim is_comparison(
    result,
    @plain,
    first,
    end_of(@shortlists[batch]),
    current,
    proposed,
    @setting.calendar,
  )

  shortlist = replay_again(@batches[batch], @setting, floors)
  compare_shortlists([shortlist], floors, @setting, current, proposed, @plain, proof_only(first))
}
