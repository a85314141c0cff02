// What a grace can do to a report, worded from the reports and the deadlines alone.

part of handoff

// A miss that's later than the grace is reported as it would be with no grace. Any other that's
// reported is a total's.
internal proof fn a_grace_keeps_just_the_later_misses(history: History, deadlines: Deadlines) {
  spec exact = Deadlines { ..deadlines, grace: 0 }
  claim if history.replay(exact) returns all {
    if history.replay(deadlines) returns kept {
      keeps_later_misses(all.misses, kept.misses, deadlines.grace)
        and every miss in kept.misses { outlasts(miss, deadlines.grace) }
    }
  }

  graces_share_later_misses(history, exact, deadlines)
}

// A longer grace never adds a miss to a report, or changes anyone's minutes.
internal proof fn a_longer_grace_adds_nothing(history: History, deadlines: Deadlines, grace: u32) {
  require grace >= deadlines.grace

  spec longer = Deadlines { ..deadlines, grace }
  claim if history.replay(deadlines) returns before {
    if history.replay(longer) returns after {
      identical(before.minutes, after.minutes)
        and every miss in after.misses { has_alike(before.misses, miss) }
    }
  }

  graces_share_later_misses(history, deadlines, longer)
  graces_share_later_misses(history, longer, deadlines)
}

spec fn outlasts(miss: Miss, grace: Int) -> Bool {
  miss.minutes_late > grace or miss.kind is :total
}

spec fn keeps_later_misses(misses: [Miss], kept: [Miss], grace: Int) -> Bool {
  every miss in misses { not outlasts(miss, grace) or has_alike(kept, miss) }
}
