// Why any list of the plain replay's misses keeps the laws in grace_laws.stet.

part of handoff

proof fn graces_share_later_misses(history: History, one: Deadlines, other: Deadlines) {
  require identical(other, Deadlines { ..one, grace: other.grace })
  claim if history.replay(one) returns first {
    if history.replay(other) returns second {
      keeps_later_misses(first.misses, second.misses, other.grace)
        and every miss in second.misses { outlasts(miss, other.grace) }
    }
  }

  if history.replay(one) returns first {
    if history.replay(other) returns second {
      if one.resolve(history.rules) returns missed {
        if other.resolve(history.rules) returns limits {
          spec question = Question { missed, met: Limits {}, calendar: history.setting.calendar }
          later_misses_are_kept(question, limits, first.misses, second.misses, history.plain)
        }
      }
    }
  }
}

proof fn later_misses_are_kept(
  question: Question,
  limits: Limits,
  misses: [Miss],
  kept: [Miss],
  plain: [Lead],
) {
  spec changed = Question { ..question, missed: limits }

  require limits == Limits { ..question.missed, grace: limits.grace }
  require question.are_true(misses, plain) and changed.is_answered(kept, plain, 0, plain.size)

  claim keeps_later_misses(misses, kept, limits.grace)
  claim every miss in kept { outlasts(miss, limits.grace) }

  prove every miss in misses { not outlasts(miss, limits.grace) or has_alike(kept, miss) } by {
    later_miss_is_kept(question, limits, miss, kept, plain[miss.lead])
  }
}

proof fn later_miss_is_kept(
  question: Question,
  limits: Limits,
  miss: Miss,
  kept: [Miss],
  lead: Lead,
) {
  spec changed = Question { ..question, missed: limits }

  require limits == Limits { ..question.missed, grace: limits.grace }
  require question.is_true_of(miss, lead) and changed.are_all_of(kept, miss.lead, lead)

  claim if outlasts(miss, limits.grace) { has_alike(kept, miss) }

  if outlasts(miss, limits.grace) {
    prove every n in 0..lead.steps.size {
      if miss.kind is :visit(_)
          and reports(miss, question.visit_lapse(lead, n), lead, question.calendar) {
        has_alike(kept, miss)
      }
    } by {
      prove changed.visit_lapse(lead, n) == question.visit_lapse(lead, n)
    }

    prove every clock: TeamClock {
      if clock.is_kind(miss.kind)
          and reports(miss, question.team_lapse(lead, clock), lead, question.calendar) {
        has_alike(kept, miss)
      }
    } by {
      prove changed.team_lapse(lead, clock) == question.team_lapse(lead, clock)
      prove changed.has_clock(kept, miss.lead, lead, clock)
    }
  }
}
