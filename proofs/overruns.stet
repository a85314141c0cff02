// What it means for a batch's overruns to be the plain replay's.

part of changes

internal spec fn Overrun.lapse(self) -> Lapse {
  Lapse { due: @due, stage: Int(@stage), minutes_late: @minutes_late }
}

// The overrun has the due minute, the stage and the minutes late that this clock gives.
internal spec fn Overrun.is_of(self, clock: [HeldMinute], deadline: Int) -> Bool {
  lapse_of(clock, deadline) == @lapse()
}

// These are the overall clocks that pass one set's cutoff and not the other's, and none is left
// out.
internal spec fn are_overall(
  overruns: [Overrun],
  plain: [Lead],
  missed: Limits,
  met: Limits,
) -> Bool {
  (every overrun in overruns {
    plain.get(overrun.lead) is some(lead)
      and overrun.is_of(lead.end().held, missed.overall)
      and missed.overall_cutoff() < lead.end().held.size <= met.overall_cutoff()
  })
    and every position, lead in plain {
      if missed.overall_cutoff() < lead.end().held.size <= met.overall_cutoff() {
        any overrun in overruns { overrun.lead == position }
      }
    }
}

internal spec fn are_reassigned(
  pairs: [(Overrun, Overrun)],
  plain: [Lead],
  current: Limits,
  proposed: Limits,
) -> Bool {
  every pair in pairs {
    pair.0.lead == pair.1.lead
      and plain.get(pair.0.lead) is some(lead)
      and lead.overall_lapse(current) == pair.0.lapse()
      and lead.overall_lapse(proposed) == pair.1.lapse()
      and team_of(lead.tables, Int(pair.0.stage)) != team_of(lead.tables, Int(pair.1.stage))
  }
}

internal spec fn Changes.have_overall(
  self,
  plain: [Lead],
  current: Limits,
  proposed: Limits,
) -> Bool {
  are_overall(@current.overall, plain, current, proposed)
    and are_overall(@proposed.overall, plain, proposed, current)
    and are_reassigned(@reassigned, plain, current, proposed)
}

spec fn has_those_between(
  between: [LongLead],
  leads: [LongLead],
  span: Span,
  shorter: u32,
  longer: u32,
) -> Bool {
  every place, lead in leads {
    if span.start <= place < span.end and shorter < lead.held <= longer { between.has(lead) }
  }
}

// Neither the floor nor the buckets hide a lead that's between two deadlines.
proof fn no_lead_is_hidden(
  shortlist: Shortlist,
  scales: Scales,
  tables: ClockTables,
  spans: [Span; max_stages],
  between: [LongLead],
  a: u32,
  b: u32,
) {
  require shortlist.is_sound(scales, tables)
    and tables.is_sound()
    and scales.floors.overall <= min(a, b)
  require every team in 0..tables.team_count {
    spans[team].is_of(shortlist.lead_buckets, scales.by_team, team, a, b)
      and has_those_between(between, shortlist.leads, spans[team], min(a, b), max(a, b))
  }

  claim every position, lead in shortlist.plain {
    if min(a, b) < lead.end().held.size <= max(a, b) {
      any long in between { long.lead == position }
    }
  }

  prove every place, long in shortlist.leads {
    team = Int(long.last_team)
    if team < tables.team_count
        and min(a, b) < long.held <= max(a, b)
        and shortlist.lead_buckets.hold(place, scales.by_team.bucket(team, long.held)) {
      between.has(long)
    }
  } by {
    if Int(long.last_team) < tables.team_count {
      span_has_clock(
        shortlist.lead_buckets,
        scales.by_team,
        Int(long.last_team),
        a,
        b,
        spans[Int(long.last_team)],
        place,
        long.held,
      )
    }
  }
}

internal spec fn VisitOverrun.is_of(self, plain: [Lead], missed: Limits, met: Limits) -> Bool {
  plain.get(@overrun.lead) is some(lead)
    and lead.only_misses_visit(@step + 1, missed, met)
    and lead.visit_lapse(@step + 1, missed) == @overrun.lapse()
}

// The overruns include each visit to the first `stage_count` stages that only misses `missed`.
internal spec fn list_visits(
  overruns: [VisitOverrun],
  plain: [Lead],
  missed: Limits,
  met: Limits,
  stage_count: Int,
) -> Bool {
  every position, lead in plain {
    every n in 0..lead.steps.size {
      if lead.only_misses_visit(n + 1, missed, met)
          and lead.at(n + 1).stage < stage_count
          and lead.at(n + 1).held.size <= unlimited {
        any each in overruns { each.overrun.lead == position and each.step == n }
      }
    }
  }
}

internal spec fn are_spans(
  spans: [Span; max_stages],
  shortlist: Shortlist,
  floors: Floors,
  a: Limits,
  b: Limits,
  stage_count: Int,
) -> Bool {
  every stage in 0..min(stage_count, max_stages) {
    shortlist.has_visits_in(
      spans[stage],
      floors,
      stage,
      min(a.visit_cutoff(stage), b.visit_cutoff(stage)),
      max(a.visit_cutoff(stage), b.visit_cutoff(stage)),
    )
  }
}

proof fn closed_stages_have_no_visits(
  shortlist: Shortlist,
  scales: Scales,
  tables: ClockTables,
  stage: Int,
  a: u32,
  b: u32,
) {
  require shortlist.is_sound(scales, tables)
    and 0 <= stage < max_stages
    and team_of(tables, stage) == no_team
    and min(a, b) >= 1
  claim shortlist.has_visits_in(Span {}, scales.floors, stage, min(a, b), max(a, b))

  prove every lead in shortlist.plain {
    every n in 0..lead.steps.size {
      lead.at(n + 1).stage != stage or lead.at(n + 1).visit().size == 0
    }
  } by {
    model.closed_leads_have_no_visit(lead, n + 1)
  }
}

// The due minute that a visit's readings have given, up to this one.
spec fn due_after(last: Read, plain: [Lead], deadline: Int) -> Int {
  if last.is_end { return u32.max_value() }
  last.standing(plain).visit().get(deadline - 1)?.end else u32.max_value()
}

spec fn is_listed_if_late(last: Read, overruns: [VisitOverrun], missed: u32, met: u32) -> Bool {
  not (last.is_end and missed < last.held <= met)
    or any each in overruns { each.overrun.lead == last.lead and each.step == last.step }
}
