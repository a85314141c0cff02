// What it means for a list of misses to be the plain replay's. These words are only for claims.

import ./calendar { Calendar }
import ./comparison { Comparison, Reassignment }
import ./deadlines { Limits, Miss }
import ./model { Lapse, Lead, TeamClock, team_of }

// The misses in question break the `missed` deadlines, and would have kept the `met` ones. What a
// set forgives counts as kept.
internal spec data Question { missed: Limits, met: Limits, calendar: Calendar }

// The miss has the lapse's stage and that stage's team, and is due as its working minute ends.
internal spec fn reports(miss: Miss, lapse: Lapse?, lead: Lead, calendar: Calendar) -> Bool {
  lapse is some(found)
    and Int(miss.stage) == found.stage
    and Int(miss.team) == team_of(lead.tables, found.stage)
    and miss.minutes_late == found.minutes_late
    and calendar.reaches(found.due, miss.due)
}

internal spec fn Question.overall_lapse(self, lead: Lead) -> Lapse? {
  if lead.overall_lapse(@met) is none { lead.overall_lapse(@missed) } else { none }
}

// This is about the visit that ends with the step after `n`.
internal spec fn Question.visit_lapse(self, lead: Lead, n: Int) -> Lapse? {
  if lead.only_misses_visit(n + 1, @missed, @met) { lead.visit_lapse(n + 1, @missed) } else { none }
}

internal spec fn Question.team_lapse(self, lead: Lead, clock: TeamClock) -> Lapse? {
  if lead.reported_team_lapse(clock, @met) is none {
    lead.reported_team_lapse(clock, @missed)
  } else {
    none
  }
}

internal spec fn Question.is_true_of(self, miss: Miss, lead: Lead) -> Bool {
  match miss.kind {
    :visit(_) => any n in 0..lead.steps.size {
      reports(miss, @visit_lapse(lead, n), lead, @calendar)
    }
    :turn(_) | :total => any clock: TeamClock {
      clock.is_kind(miss.kind) and reports(miss, @team_lapse(lead, clock), lead, @calendar)
    }
    :overall => reports(miss, @overall_lapse(lead), lead, @calendar)
  }
}

// Each of the misses really happened, just as it's reported.
internal spec fn Question.are_true(self, misses: [Miss], plain: [Lead]) -> Bool {
  every miss in misses {
    plain.get(miss.lead) is some(lead) and @is_true_of(miss, lead)
  }
}

// The misses include this turn's or total's, if it has one.
internal spec fn Question.has_clock(
  self,
  misses: [Miss],
  position: Int,
  lead: Lead,
  clock: TeamClock,
) -> Bool {
  @team_lapse(lead, clock) is none or any miss in misses {
    miss.lead == position
      and clock.is_kind(miss.kind)
      and reports(miss, @team_lapse(lead, clock), lead, @calendar)
  }
}

internal spec fn Question.are_all_of(self, misses: [Miss], position: Int, lead: Lead) -> Bool {
  (@overall_lapse(lead) is none or any miss in misses {
    miss.lead == position
      and miss.kind is :overall
      and reports(miss, @overall_lapse(lead), lead, @calendar)
  })
    and (every clock: TeamClock { @has_clock(misses, position, lead, clock) })
    and every n in 0..lead.steps.size {
      @visit_lapse(lead, n) is none or any miss in misses {
        miss.lead == position
          and miss.kind is :visit(_)
          and reports(miss, @visit_lapse(lead, n), lead, @calendar)
      }
    }
}

// The misses are true, and include all those of the leads from `first` to `end`.
internal spec fn Question.is_answered(
  self,
  misses: [Miss],
  plain: [Lead],
  first: Int,
  end: Int,
) -> Bool {
  @are_true(misses, plain) and every position, lead in plain {
    if first <= position < end { @are_all_of(misses, position, lead) }
  }
}

// The lead misses its overall deadline either way, and different teams held it then.
internal spec fn is_reassignment(
  pair: Reassignment,
  plain: [Lead],
  current: Limits,
  proposed: Limits,
  calendar: Calendar,
) -> Bool {
  plain.get(pair.current.lead) is some(lead)
    and pair.proposed.lead == pair.current.lead
    and pair.current.team != pair.proposed.team
    and pair.current.kind is :overall
    and pair.proposed.kind is :overall
    and reports(pair.current, lead.overall_lapse(current), lead, calendar)
    and reports(pair.proposed, lead.overall_lapse(proposed), lead, calendar)
}

internal spec fn is_comparison(
  change: Comparison,
  plain: [Lead],
  first: Int,
  end: Int,
  current: Limits,
  proposed: Limits,
  calendar: Calendar,
) -> Bool {
  Question { missed: proposed, met: current, calendar }.is_answered(change.added, plain, first, end)
    and Question { missed: current, met: proposed, calendar }.is_answered(
      change.cleared, plain, first, end,
    )
    and every pair in change.reassigned {
      is_reassignment(pair, plain, current, proposed, calendar)
    }
}

// One of the others is the same, except perhaps for when a visit or a turn began, which no proof
// covers.
internal spec fn has_alike(others: [Miss], miss: Miss) -> Bool {
  any other in others {
    Miss { ..other, kind: miss.kind } == miss and match miss.kind {
      :visit(_) => other.kind is :visit(_)
      :turn(_) => other.kind is :turn(_)
      else => other.kind == miss.kind
    }
  }
}
