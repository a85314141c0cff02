// What it means for a batch's overruns to be the plain replay's.

part of changes

// The overrun has the due minute, the stage and the minutes late that this clock gives.
internal spec fn Overrun.is_of(self, clock: [HeldMinute], deadline: Int) -> Bool {
  lapse_of(clock, deadline) == Lapse { due: @due, stage: Int(@stage), minutes_late: @minutes_late }
}

// These are the overall clocks that miss one deadline and meet the other, and none is left out.
internal spec fn are_overall(overruns: [Overrun], plain: [Lead], missed: Int, met: Int) -> Bool {
  (every overrun in overruns {
    plain.get(overrun.lead) is some(lead)
      and overrun.is_of(lead.end().held, missed)
      and lead.end().held.size <= met
  })
    and every position, lead in plain {
      if missed < lead.end().held.size <= met {
        any overrun in overruns { overrun.lead == position }
      }
    }
}

internal spec fn are_reassigned(
  pairs: [(Overrun, Overrun)],
  plain: [Lead],
  current: Int,
  proposed: Int,
) -> Bool {
  every pair in pairs {
    pair.0.lead == pair.1.lead
      and plain.get(pair.0.lead) is some(lead)
      and pair.0.is_of(lead.end().held, current)
      and pair.1.is_of(lead.end().held, proposed)
  }
}

internal spec fn Changes.have_overall(self, plain: [Lead], current: Int, proposed: Int) -> Bool {
  are_overall(@current.overall, plain, current, proposed)
    and are_overall(@proposed.overall, plain, proposed, current)
    and are_reassigned(@reassigned, plain, current, proposed)
}

spec fn has_those_between(
  between: [LongLead],
  leads: [LongLead],
  span: Span,
  shorter: u32,
  longer: u32,
) -> Bool {
  every place, lead in leads {
    if span.start <= place < span.end and shorter < lead.held <= longer { between.has(lead) }
  }
}

// Neither the floor nor the buckets hide a lead that's between two deadlines.
proof fn no_lead_is_hidden(
  shortlist: Shortlist,
  floors: Floors,
  tables: ClockTables,
  spans: [Span; max_stages],
  between: [LongLead],
  a: u32,
  b: u32,
) {
  require shortlist.is_sound(floors, tables)
    and tables.is_sound()
    and floors.limits.overall <= min(a, b)
  require every team in 0..tables.team_count {
    spans[team].is_of(shortlist.lead_buckets, floors.by_team, team, a, b)
      and has_those_between(between, shortlist.leads, spans[team], min(a, b), max(a, b))
  }

  claim every position, lead in shortlist.plain {
    if min(a, b) < lead.end().held.size <= max(a, b) {
      any long in between { long.lead == position }
    }
  }

  prove every place, long in shortlist.leads {
    team = Int(long.last_team)
    if team < tables.team_count
        and min(a, b) < long.held <= max(a, b)
        and shortlist.lead_buckets.hold(place, floors.by_team.bucket(team, long.held)) {
      between.has(long)
    }
  } by {
    if Int(long.last_team) < tables.team_count {
      span_has_clock(
        shortlist.lead_buckets,
        floors.by_team,
        Int(long.last_team),
        a,
        b,
        spans[Int(long.last_team)],
        place,
        long.held,
      )
    }
  }
}
