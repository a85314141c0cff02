// Why any list of the plain replay's misses keeps the laws in team_laws.stet.

part of handoff

proof fn total_is_answered(
  question: Question,
  misses: [Miss],
  plain: [Lead],
  position: Int,
  team: TeamId,
) {
  require 0 <= position < plain.size and plain[position].is_in_order()
  require Int(team) < plain[position].tables.team_count
  require question.met == Limits {} and question.missed.teams.allow_a_minute()
  require question.is_answered(misses, plain, 0, plain.size)

  spec lead = plain[position]
  spec held = lead.end().held_by(lead.tables, Int(team))
  spec excess = held - question.missed.teams.total[Int(team)]
  claim has_total_late_by(misses, position, team, excess)

  spec own = TeamClock.total(Int(team))
  model.step_at_once(lead, lead.steps.size)
  prove lead.minutes_of(own).size == held <= unlimited
  prove if question.team_lapse(lead, own) is some(lapse) {
    lapse.minutes_late == excess > 0
  } else {
    excess <= 0
  }

  prove every clock: TeamClock {
    if question.team_lapse(lead, clock) is some(lapse) {
      team_of(lead.tables, lapse.stage) == lead.owner_of(clock)
    }
  } by {
    model.teams_count_their_own_minutes(lead, clock)
  }

  prove question.has_clock(misses, position, lead, own)
}

proof fn other_misses_are_kept(
  question: Question,
  limits: Limits,
  misses: [Miss],
  others: [Miss],
  plain: [Lead],
) {
  spec changed = Question { ..question, missed: limits }

  require limits.without_teams() == question.missed.without_teams()
  require question.are_true(misses, plain) and changed.is_answered(others, plain, 0, plain.size)

  claim keeps_other_misses(misses, others)

  prove every miss in misses {
    every n in 0..plain[miss.lead].steps.size {
      if miss.kind is :visit(_)
          and reports(
            miss,
            question.visit_lapse(plain[miss.lead], n),
            plain[miss.lead],
            question.calendar,
          ) {
        has_alike(others, miss)
      }
    }
  } by {
    spec lead = plain[miss.lead]
    prove changed.visit_lapse(lead, n) == question.visit_lapse(lead, n)
  }
}
