// What it means for the teams' lanes, and the overruns that they find, to agree with the plain
// replay.

part of clocks

// The lane has a clock that ran for these minutes.
spec fn Timers.matches(self, k: Int, minutes: [HeldMinute], deadline: Int) -> Bool {
  0 <= k < lane_count
    and @held[k] == minutes.size
    and deadline >= 1
    and (minutes.size < deadline
      or (minutes[deadline - 1].end == @due[k] and minutes[deadline - 1].stage == @stage[k]))
}

// The deadline that the lanes look up, for whoever had the lead when step `n` came.
spec fn turn_deadline(lead: Lead, n: Int, limits: TeamLimits) -> Int {
  limits.turn[team_of(lead.tables, lead.at(n).stage) % max_stages]
}

// Each lane has its turn, as it stood just after step `n`.
spec fn are_turns(turns: Timers, leads: [Lead], limits: TeamLimits, n: Int) -> Bool {
  every k, lead in leads {
    turns.matches(k, lead.turn_after(n), turn_deadline(lead, n, limits))
  }
}

// Each lane has every team's total, as it stood when step `n` came.
spec fn are_totals(
  totals: [Timers; max_stages],
  leads: [Lead],
  limits: TeamLimits,
  n: Int,
) -> Bool {
  every k, lead in leads {
    every team in 0..lead.tables.team_count {
      totals[team].matches(k, lead.at(n).total(lead.tables, team), limits.total[team])
    }
  }
}

// `is_late` says whether the clock missed its deadline. If it did, the lane says how.
spec fn Timers.has_lapse(
  self,
  k: Int,
  is_late: Bool,
  lead: Lead,
  clock: TeamClock,
  limits: TeamLimits,
) -> Bool {
  lapse = lead.team_lapse(clock, limits) else return not is_late
  is_late
    and 0 <= k < lane_count
    and @held[k] == lead.minutes_of(clock).size
    and @due[k] == lapse.due
    and @stage[k] == lapse.stage
}

proof fn turn_has_lapse(turns: Timers, k: Int, lead: Lead, n: Int, limits: TeamLimits) {
  spec deadline = turn_deadline(lead, n, limits)

  require lead.is_in_order() and lead.tables.is_sound() and n >= 0
  require turns.matches(k, lead.at(n).turn(), deadline)

  claim turns.has_lapse(
    k,
    lead.ends_turn_at(n) and turns.held[k] > deadline,
    lead,
    :turn(n),
    limits,
  )

  model.turns_have_one_team(lead, n)
}

// The overrun's clock really missed its deadline, just as it says.
internal spec fn TeamOverrun.is_of(self, lead: Lead, limits: TeamLimits) -> Bool {
  lead.team_lapse(@clock, limits) is some(lapse)
    and @clock.is_kind(@kind)
    and @held == lead.minutes_of(@clock).size
    and @due == lapse.due
    and Int(@stage) == lapse.stage
}

internal spec fn are_team_overruns(
  overruns: [TeamOverrun],
  plain: [Lead],
  limits: TeamLimits,
) -> Bool {
  every overrun in overruns {
    plain.get(overrun.lead) is some(lead) and overrun.is_of(lead, limits)
  }
}

// The lead's clock is among the overruns, if it missed its deadline.
internal spec fn list_clock(
  overruns: [TeamOverrun],
  position: Int,
  lead: Lead,
  clock: TeamClock,
  limits: TeamLimits,
) -> Bool {
  lead.team_lapse(clock, limits) is none
    or any overrun in overruns { overrun.lead == position and overrun.clock == clock }
}

internal spec fn list_clocks(
  overruns: [TeamOverrun],
  position: Int,
  lead: Lead,
  limits: TeamLimits,
) -> Bool {
  opaque

  every clock: TeamClock { list_clock(overruns, position, lead, clock, limits) }
}

// A lead has no clocks but its teams' totals, and the turns that its steps end.
proof fn all_clocks_are_listed(
  overruns: [TeamOverrun],
  position: Int,
  lead: Lead,
  limits: TeamLimits,
) {
  require lead.is_in_order()
  require every n in 1..=lead.steps.size { list_clock(overruns, position, lead, :turn(n), limits) }
  require every team in 0..lead.tables.team_count {
    list_clock(overruns, position, lead, :total(team), limits)
  }

  claim list_clocks(overruns, position, lead, limits)

  prove every clock: TeamClock { list_clock(overruns, position, lead, clock, limits) } by {
    if clock is :turn(n) { model.turns_end_in_the_replay(lead, n) }
  }
}

proof fn no_steps_miss_nothing(position: Int, lead: Lead, limits: TeamLimits) {
  claim if lead.steps.size == 0 { list_clocks([], position, lead, limits) }

  if lead.steps.size == 0 { all_clocks_are_listed([], position, lead, limits) }
}

proof fn clocks_stay_listed(
  before: [TeamOverrun],
  after: [TeamOverrun],
  position: Int,
  lead: Lead,
  limits: TeamLimits,
) {
  require before.is_prefix_of(after)
  claim if list_clocks(before, position, lead, limits) {
    list_clocks(after, position, lead, limits)
  }
}
