// Judges a batch's shortlist by two sets of deadlines, and finds where they differ.

part proofs/overruns

import masks
import ./batch { lane_count }
import ./buckets { Span, span_has_clock }
import ./clocks { ClockTables }
import ./deadlines { Limits, unlimited }
import ./floors { Floors }
import ./model { HeldMinute, Lapse, Lead, lapse_of, team_of }
import ./rules { StageId, TeamCount, TeamId, max_stages, no_team }
import ./shortlist {
  Scales, LongLead, Read, Reading, Shortlist, are_whole_visits, no_visit_is_hidden,
}

// A short form of a Miss. `lead` is a position in the batch, and `due` is in working minutes.
internal data Overrun {
  rank: u32 = 0,
  due: u32 = 0,
  minutes_late: u32 = 0,
  lead: u16 = 0,
  stage: StageId = StageId(0),
}

internal data VisitOverrun {
  entered: Moment = Moment.epoch(),
  overrun: Overrun = Overrun {},
  step: ProofOnly<Int>,
}

// What's missed under one set of deadlines. `by_team` counts all of it, and the rest is only what
// the other set allows.
internal data Side {
  by_team: [Int; max_stages] = [0; max_stages],
  visit_count: Size = 0,
  overall: List<Overrun> = [],
}

internal fn Side.size(self) -> Size { @visit_count + @overall.size }

// The lists are in no order. `spans` has each stage's visits that are near either cutoff.
internal data Changes {
  current: Side = Side {},
  proposed: Side = Side {},
  spans: [Span; max_stages] = [Span {}; max_stages],
  reassigned: List<(Overrun, Overrun)> = [],
}

// One of a comparison's two sets of deadlines.
internal type DeadlineSet = current | proposed

internal inline fn Changes.side(self, set: DeadlineSet) -> read Side {
  if set is :proposed { @proposed } else { @current }
}

internal fn find_changes(
  shortlist: Shortlist,
  scales: Scales,
  tables: ClockTables,
  current: Limits,
  proposed: Limits,
) -> Changes {
  proved require shortlist.is_sound(scales, tables) and tables.is_sound()
  proved require scales.allow(current) and scales.allow(proposed)
  claim result.have_overall(shortlist.plain, current, proposed)
  claim are_spans(result.spans, shortlist, scales.floors, current, proposed, max_stages)

  var changes = Changes {}
  for stage in 0..max_stages {
    (a, b) = (current.visit_cutoff(stage), proposed.visit_cutoff(stage))
    if tables.is_open(stage) {
      changes.spans[stage] = shortlist.visit_buckets.span(scales.by_stage, stage, a, b)
      proof no_visit_is_hidden(shortlist, scales, tables, stage, a, b, changes.spans[stage])
    } else {
      changes.spans[stage] = Span {}
      proof closed_stages_have_no_visits(shortlist, scales, tables, stage, a, b)
    }
  }

  changes.judge_visits(shortlist, scales, tables, current, proposed)
  changes.judge_leads(shortlist, scales, tables, current, proposed)
  changes
}

// A shortlist is seldom in the cache, so its memory is asked for before it's needed.
inline fn prefetch_span<T: Plain>(items: [T], span: Span, items_per_line: Int) {
  for i in Int(span.start)..span.end by items_per_line { items.prefetch(i) }
}

fn Changes.judge_visits(
  edit self,
  shortlist: Shortlist,
  scales: Scales,
  tables: ClockTables,
  current: Limits,
  proposed: Limits,
) {
  claim @current.overall == old @current.overall and @proposed.overall == old @proposed.overall

  before = count_late_visits(shortlist, scales, tables, current)
  after = count_late_visits(shortlist, scales, tables, proposed)
  for stage in 0..max_stages {
    if not tables.is_open(stage) { continue }

    @current.by_team[tables.team[stage]] += before[stage]
    @proposed.by_team[tables.team[stage]] += after[stage]
    @current.visit_count += max(0, before[stage] - after[stage])
    @proposed.visit_count += max(0, after[stage] - before[stage])
  }
}

// Only the bucket that a cutoff falls in has to be read.
fn count_late_visits(
  shortlist: Shortlist,
  scales: Scales,
  tables: ClockTables,
  limits: Limits,
) -> [Int; max_stages] {
  var spans = [Span {}; max_stages], counts = [0; max_stages]
  for stage in 0..max_stages {
    if tables.is_open(stage) {
      cutoff = limits.visit_cutoff(stage)
      spans[stage] = shortlist.visit_buckets.span(scales.by_stage, stage, cutoff, cutoff)
    }
  }

  for span in spans { prefetch_span(shortlist.visits, span, 2) }
  for stage, span in spans {
    cutoff = limits.visit_cutoff(stage)
    counts[stage] = span.later + shortlist.visits[span.start..span.end].count(reading => {
      reading.is_end & (reading.held > cutoff)
    })
  }

  counts
}

// Lists the visits that miss one set of deadlines and meet the other.
internal fn visit_overruns(
  shortlist: Shortlist,
  spans: [Span; max_stages],
  count: Size,
  missed: Limits,
  met: Limits,
  floors: ProofOnly<Floors>,
) -> List<VisitOverrun> {
  proved require floors.are_positive() and floors.are_within(missed) and floors.are_within(met)
  proved require are_spans(spans, shortlist, floors, missed, met, max_stages)
  claim every each in result { each.is_of(shortlist.plain, missed, met) }
  claim list_visits(result, shortlist.plain, missed, met, max_stages)

  var overruns = List<VisitOverrun>()
  overruns.reserve_exact(count)
  for stage, span in spans {
    if missed.visit_cutoff(stage) < met.visit_cutoff(stage) {
      prefetch_span(shortlist.visits, span, 2)
    }
  }

  for stage, span in spans {
    invariant every each in overruns { each.is_of(shortlist.plain, missed, met) }
    invariant list_visits(overruns, shortlist.plain, missed, met, stage)

    if missed.visit_cutoff(stage) >= met.visit_cutoff(stage) { continue }

    readings = shortlist.visits[span.start..span.end]
    add_late_visits(
      edit overruns,
      readings,
      StageId(u8(stage)),
      missed,
      met,
      shortlist.plain,
      floors,
    )
  }

  overruns
}

inline fn add_late_visits(
  edit overruns: List<VisitOverrun>,
  readings: [Reading],
  stage: StageId,
  missed: Limits,
  met: Limits,
  plain: ProofOnly<List<Lead>>,
  floors: ProofOnly<Floors>,
) {
  spec reads = readings.map(reading => reading.read())
  proved require floors.are_positive() and floors.are_within(missed) and floors.are_within(met)
  proved require are_whole_visits(reads, plain, floors)
    and every each in reads { each.standing(plain).stage == Int(stage) }
  proved require every each in overruns { each.is_of(plain, missed, met) }
  claim (old overruns).is_prefix_of(overruns)
    and every each in overruns { each.is_of(plain, missed, met) }
  claim every each in reads {
    is_listed_if_late(each, overruns, missed.visit_cutoff(Int(stage)), met.visit_cutoff(Int(stage)))
  }

  deadline = missed.visit[Int(stage)]
  cutoff = missed.visit_cutoff(Int(stage))
  longest = met.visit_cutoff(Int(stage))

  // The deadline is counted back from the visit's first reading that had reached it. Later ones
  // come after more pauses, so they'd only give later times.
  var due = u32.max_value()
  for i, reading in readings {
    invariant due == if i == 0 { u32.max_value() } else { due_after(reads[i - 1], plain, deadline) }

    prove reads[i] == reading.read()
    proof model.readings_reach(plain[reading.lead], floors, reading.step, deadline)
    if reading.held < deadline { continue }

    minutes_late = reading.held - deadline
    due = min(due, reading.now - minutes_late)

    // The earliest time so far is when the visit's last allowed minute ended.
    prove due == reads[i].standing(plain).visit()[deadline - 1].end
    if not reading.is_end { continue }

    if cutoff < reading.held <= longest {
      overrun = Overrun { rank: reading.rank, due, minutes_late, lead: reading.lead, stage }
      visit = VisitOverrun { entered: reading.entered, overrun, step: reading.step }

      overruns.push(visit)
    }

    due = u32.max_value()
  }
}

// Judges the leads' overall clocks.
fn Changes.judge_leads(
  edit self,
  shortlist: Shortlist,
  scales: Scales,
  tables: ClockTables,
  current: Limits,
  proposed: Limits,
) {
  proved require shortlist.is_sound(scales, tables)
    and tables.is_sound()
    and scales.floors.overall <= min(current.overall, proposed.overall)
  proved require @current.overall.is_empty()
    and @proposed.overall.is_empty()
    and @reassigned.is_empty()
  claim @have_overall(shortlist.plain, current, proposed)

  shorter = min(current.overall_cutoff(), proposed.overall_cutoff())
  longer = max(current.overall_cutoff(), proposed.overall_cutoff())
  spans = spans_by_team(shortlist, scales, tables.team_count, shorter, longer)

  // A handoff within the grace still comes after the due time.
  earliest = min(current.overall, proposed.overall)
  late_handoffs = shortlist.handoff_buckets.span(scales.by_handoff, 0, earliest, u32.max_value())
  for span in spans[..tables.team_count] { prefetch_span(shortlist.leads, span, 4) }
  prefetch_span(shortlist.handed_on, late_handoffs, 4)

  between = @count_missed_by_both(shortlist.leads, spans[..tables.team_count], shorter, longer)
  proof no_lead_is_hidden(shortlist, scales, tables, spans, between, shorter, longer)
  @list_missed_by_one(shortlist, between, tables, current, proposed)

  handed_on = shortlist.handed_on[late_handoffs.start..].filter(lead => lead.held > longer)
  @find_reassignments(shortlist, handed_on, tables, current, proposed)
}

// Finds the leads that are near either cutoff, among those that each team held last.
inline fn spans_by_team(
  shortlist: Shortlist,
  scales: Scales,
  team_count: TeamCount,
  shorter: u32,
  longer: u32,
) -> [Span; max_stages] {
  claim every team in 0..team_count {
    result[team].is_of(shortlist.lead_buckets, scales.by_team, team, shorter, longer)
  }

  var spans = [Span {}; max_stages]
  for team in 0..team_count {
    spans[team] = shortlist.lead_buckets.span(scales.by_team, team, shorter, longer)
  }

  spans
}

// Counts the leads that pass both cutoffs, and returns those that only pass the shorter. Each is
// counted for its last team, which is usually right, and `find_reassignments` corrects the rest.
inline fn Changes.count_missed_by_both(
  edit self,
  leads: [LongLead],
  spans: [Span],
  shorter: u32,
  longer: u32,
) -> List<LongLead> {
  claim @current.overall == old @current.overall and @proposed.overall == old @proposed.overall
  claim every lead in result { leads.has(lead) and shorter < lead.held <= longer }
  claim every span in spans { has_those_between(result, leads, span, shorter, longer) }

  var between = List<LongLead>()
  between.reserve_exact(spans.sum(span => Int(span.end - span.start)))
  for team, span in spans {
    missed_both = span.later + pick_between(edit between, leads, span, shorter, longer)
    @current.by_team[team] += missed_both
    @proposed.by_team[team] += missed_both
  }

  between
}

// Lists and counts the misses of the leads that are between the cutoffs. They all belong to the set
// with the shorter cutoff, which may have the longer deadline.
inline fn Changes.list_missed_by_one(
  edit self,
  shortlist: Shortlist,
  between: [LongLead],
  tables: ClockTables,
  current: Limits,
  proposed: Limits,
) {
  spec shorter = min(current.overall_cutoff(), proposed.overall_cutoff())
  spec longer = max(current.overall_cutoff(), proposed.overall_cutoff())
  proved require @current.overall.is_empty() and @proposed.overall.is_empty()
  proved require every lead in between {
    shortlist.describes(lead, min(current.overall, proposed.overall))
      and shorter < lead.held <= longer
  }

  proved require every position, lead in shortlist.plain {
    if shorter < lead.end().held.size <= longer {
      any long in between { long.lead == position }
    }
  }

  claim are_overall(@current.overall, shortlist.plain, current, proposed)
  claim are_overall(@proposed.overall, shortlist.plain, proposed, current)

  is_proposed_stricter = proposed.overall_cutoff() < current.overall_cutoff()
  edit stricter = if is_proposed_stricter { @proposed } else { @current }
  deadline = if is_proposed_stricter { proposed.overall } else { current.overall }
  overruns = overall_overruns(shortlist, between, deadline)
  for overrun in overruns { stricter.by_team[Int(tables.holder(overrun.stage))] += 1 }
  stricter.overall = overruns
}

// These leads pass both cutoffs, and may have been handed on after a deadline. Each one's misses
// move from its last team to the teams that held it when they were due, and are listed if those
// differ.
inline fn Changes.find_reassignments(
  edit self,
  shortlist: Shortlist,
  handed_on: [LongLead],
  tables: ClockTables,
  current: Limits,
  proposed: Limits,
) {
  proved require @reassigned.is_empty()
  proved require every lead in shortlist.plain { identical(lead.tables, tables) }
  proved require every lead in handed_on {
    shortlist.describes(lead, min(current.overall, proposed.overall))
      and lead.held > max(current.overall_cutoff(), proposed.overall_cutoff())
  }

  claim are_reassigned(@reassigned, shortlist.plain, current, proposed)
  claim @current.overall == old @current.overall and @proposed.overall == old @proposed.overall

  befores = overall_overruns(shortlist, handed_on, current.overall)
  afters = overall_overruns(shortlist, handed_on, proposed.overall)
  @reassigned.reserve_exact(handed_on.size)
  for i, lead in handed_on {
    before = tables.holder(befores[i].stage)
    after = tables.holder(afters[i].stage)
    @current.recharge(lead.last_team, before)
    @proposed.recharge(lead.last_team, after)
    if before != after { @reassigned.push((befores[i], afters[i])) }
  }
}

// Adds the span's leads that only pass the shorter cutoff, and counts those that pass both.
inline fn pick_between(
  edit between: List<LongLead>,
  leads: [LongLead],
  span: Span,
  shorter: u32,
  longer: u32,
) -> Int {
  claim (old between).is_prefix_of(between)
    and has_those_between(between, leads, span, shorter, longer)
  claim every lead in between[old between.size..] {
    leads.has(lead) and shorter < lead.held <= longer
  }

  var missed_both = 0
  for lead in leads[span.start..span.end] {
    missed_both += Int(lead.held > longer)
    if shorter < lead.held <= longer { between.push(lead) }
  }

  missed_both
}

inline fn Side.recharge(edit self, from: TeamId, to: TeamId) {
  @by_team[Int(from)] -= 1
  @by_team[Int(to)] += 1
}

simd fn overall_overruns(shortlist: Shortlist, leads: [LongLead], deadline: u32) -> List<Overrun> {
  proved require every lead in leads {
    shortlist.describes(lead, deadline) and deadline < lead.held
  }

  // Each is charged to the stage where the plain replay reaches the deadline, at that very minute.
  claim result.size == leads.size and every i, lead in leads {
    result[i].lead == lead.lead and result[i].is_of(shortlist.plain[lead.lead].end().held, deadline)
  }

  stints = shortlist.stints
  for lead in leads {
    stints.held.prefetch(lead.first_stint)
    stints.held.prefetch(Int(lead.first_stint) + lane_count - 1)
  }

  found = leads.map(lead => {
    stint = first_reaching(stints.held, lead.first_stint, deadline)
    stints.details.prefetch(stint)
    stint
  })

  List.filled_by(leads.size, i => Overrun {
    rank: leads[i].rank,
    due: stints.details[found[i]].now - (stints.held[found[i]] - deadline),
    minutes_late: leads[i].held - deadline,
    lead: leads[i].lead,
    stage: stints.details[found[i]].stage,
  })
}

inline fn first_reaching(clocks: [u32], from: Size, deadline: u32) -> Size {
  claim from <= result < clocks.size and clocks[result] >= deadline
  claim every i in from..result { clocks[i] < deadline }

  var start = from
  loop {
    // No stint that's been passed over reaches the deadline.
    invariant from <= start and every i in from..start { clocks[i] < deadline }

    row = clocks[start..start + lane_count]
    reached = masks.bitmask_x16(k => row[k] >= deadline)
    if reached != 0 { return start + masks.first_set_bit(reached) }
    start += lane_count
  }
}
