// What a team can rely on in a report, worded from the reports and the deadlines alone.

part of handoff

// A team misses its total for a lead exactly when the report says that it held that lead for
// longer, and is late by exactly the difference.
internal proof fn totals_follow_the_minutes(
  history: History,
  deadlines: Deadlines,
  lead: Size,
  team: TeamId,
) {
  require lead < history.plain.size and Int(team) < history.rules.team_names.size

  spec allowed = deadlines.totals.get(history.rules.team_names[Int(team)]) else unlimited
  claim if history.replay(deadlines) returns found {
    has_total_late_by(found.misses, lead, team, found.minutes.held(lead, team) - allowed)
  }

  if history.replay(deadlines) returns found {
    if deadlines.resolve(history.rules) returns missed {
      spec question = Question { missed, met: Limits {}, calendar: history.setting.calendar }
      total_is_answered(question, found.misses, history.plain, lead, team)
    }
  }
}

spec fn has_total_late_by(misses: [Miss], lead: Int, team: TeamId, excess: Int) -> Bool {
  (excess > 0) == (any miss in misses { is_total_of(miss, lead, team) }) and every miss in misses {
    if is_total_of(miss, lead, team) { miss.minutes_late == excess }
  }
}

spec fn is_total_of(miss: Miss, lead: Int, team: TeamId) -> Bool {
  miss.kind is :total and miss.lead == lead and miss.team == team
}

// Team deadlines never change anyone's minutes, or any stage's or overall miss.
internal proof fn team_deadlines_change_nothing_else(
  history: History,
  one: Deadlines,
  other: Deadlines,
) {
  require one.overall == other.overall and identical(one.stages, other.stages)
  require one.grace == other.grace
  claim if history.replay(one) returns first {
    if history.replay(other) returns second {
      identical(first.minutes, second.minutes) and keeps_other_misses(first.misses, second.misses)
    }
  }

  if history.replay(one) returns first {
    if history.replay(other) returns second {
      if one.resolve(history.rules) returns missed {
        if other.resolve(history.rules) returns limits {
          spec question = Question { missed, met: Limits {}, calendar: history.setting.calendar }
          other_misses_are_kept(question, limits, first.misses, second.misses, history.plain)
        }
      }
    }
  }
}

spec fn keeps_other_misses(misses: [Miss], others: [Miss]) -> Bool {
  every miss in misses { miss.kind is :turn(_) | :total or has_alike(others, miss) }
}
