// Deadlines, and what's reported when one is missed.

import ./rules { Rules, StageId, TeamId, max_stages }

// These count working minutes, apart from paused ones. Taking exactly that long is on time.
pub data Deadlines {
  // For the whole time that a lead is open.
  overall: u32? = none,
  // For each visit to a stage, by the stage's name.
  stages: Map<Text, u32> = Map(),
  // For each of a team's turns, by the team's name. A turn lasts from when the team gets a lead
  // until the lead is closed or goes to another team.
  turns: Map<Text, u32> = Map(),
  // For all the time that a team holds a lead, by the team's name.
  totals: Map<Text, u32> = Map(),
  // A miss that's late by no more than this is forgiven, unless it's of a team's total. It moves no
  // deadline, so the other misses keep their due times and all their minutes late.
  grace: u32 = 0,
}

pub type DeadlinesError =
  | unknown_stage(Text)
  | closed_stage(Text)
  | zero_minutes
  | unknown_team(Text)

DeadlinesError is Shown {
  fn text(self) -> Text {
    match self {
      :unknown_stage(name) => "there's a deadline for {name}, but no stage has that name"
      :closed_stage(name) => "{name} has a deadline, but no team to meet it"
      :zero_minutes => "a deadline has to allow at least a minute"
      :unknown_team(name) => "there's a deadline for {name}, but no team has that name"
    }
  }
}

// No calendar has this many working minutes.
internal const unlimited = u32.max_value()

// The teams' own deadlines, by TeamId.
internal data TeamLimits {
  turn: [u32; max_stages] = [unlimited; max_stages],
  total: [u32; max_stages] = [unlimited; max_stages],
}

internal spec fn TeamLimits.allow_a_minute(self) -> Bool {
  every team in 0..max_stages { @turn[team] >= 1 and @total[team] >= 1 }
}

internal fn TeamLimits.is_empty(self) -> Bool { self == TeamLimits {} }

// Deadlines whose stages and teams have been looked up.
internal data Limits {
  visit: [u32; max_stages] = [unlimited; max_stages],
  overall: u32 = unlimited,
  teams: TeamLimits = TeamLimits {},
  grace: u32 = 0,
}

// A *cutoff* is the longest that a clock can run without a miss being reported. So it decides
// whether there's a miss, and the deadline decides what the miss says. No clock runs past
// `unlimited`, so a cutoff loses nothing by stopping there.
inline fn Limits.cutoff(self, deadline: u32) -> u32 { deadline.saturating_add(@grace) }

internal inline fn Limits.visit_cutoff(self, stage: Int) -> u32 { @cutoff(@visit[stage]) }

internal inline fn Limits.overall_cutoff(self) -> u32 { @cutoff(@overall) }

internal inline fn Limits.turn_cutoff(self, team: Int) -> u32 { @cutoff(@teams.turn[team]) }

// A total gets no grace, since it's missed exactly when a report's minutes are over it.
internal inline fn Limits.total_cutoff(self, team: Int) -> u32 { @teams.total[team] }

// Keeps the deadlines that a shortlist can judge.
internal fn Limits.without_teams(self) -> Limits { Limits { ..self, teams: TeamLimits {} } }

internal spec fn Limits.allow_a_minute(self) -> Bool {
  @overall >= 1 and @teams.allow_a_minute() and every stage in 0..max_stages { @visit[stage] >= 1 }
}

internal spec fn TeamLimits.have_shorter_cutoffs(self, one: Limits, other: Limits) -> Bool {
  every team in 0..max_stages {
    turns = one.turn_cutoff(team) - other.turn_cutoff(team)
    totals = one.total_cutoff(team) - other.total_cutoff(team)
    ((turns <= 0 and @turn[team] == one.teams.turn[team])
        or (turns >= 0 and @turn[team] == other.teams.turn[team]))
      and ((totals <= 0 and @total[team] == one.teams.total[team])
        or (totals >= 0 and @total[team] == other.teams.total[team]))
  }
}

// Of each pair of team deadlines, takes the one with the shorter cutoff, which may be the longer
// deadline.
internal fn TeamLimits.with_shorter_cutoffs(one: Limits, other: Limits) -> TeamLimits {
  claim result.have_shorter_cutoffs(one, other)

  var limits = one.teams
  for team in 0..max_stages {
    if other.turn_cutoff(team) < one.turn_cutoff(team) {
      limits.turn[team] = other.teams.turn[team]
    }

    if other.total_cutoff(team) < one.total_cutoff(team) {
      limits.total[team] = other.teams.total[team]
    }
  }

  limits
}

internal fn Deadlines.resolve(self, rules: Rules) -> Limits fails DeadlinesError {
  // Each stage gets the deadline that has its name, and every deadline allows a minute.
  claim if succeeds {
    result.overall == (@overall else unlimited) and every i, stage in rules.stages {
      result.visit[i] == (@stages.get(stage.name) else unlimited)
    }
  }

  claim if succeeds {
    every i in rules.stages.size..max_stages { result.visit[i] == unlimited }
  }

  claim if succeeds { result.allow_a_minute() }
  claim if succeeds { result.grace == @grace }

  // So does each team, whatever the stages are called.
  claim if succeeds {
    every team, name in rules.team_names {
      result.teams.turn[team] == (@turns.get(name) else unlimited)
        and result.teams.total[team] == (@totals.get(name) else unlimited)
    }
  }

  claim if succeeds {
    every team in rules.team_names.size..max_stages {
      result.teams.turn[team] == unlimited and result.teams.total[team] == unlimited
    }
  }

  // No deadline is quietly dropped, and none that a team could meet is refused.
  claim succeeds
    == (@overall != 0
      and are_for_teams(@turns, rules)
      and are_for_teams(@totals, rules)
      and every name, minutes in @stages {
        minutes > 0 and rules.stage(name) is some(id) and rules.stages[Int(id)].team is not none
      })

  // A miss is charged to whoever held the last allowed minute, so there has to be one.
  if @overall == 0 or has_zero(@stages) or has_zero(@turns) or has_zero(@totals) {
    fail :zero_minutes
  }

  for name, _ in @stages {
    stage = rules.stage(name) else fail :unknown_stage(name)
    if rules.stages[Int(stage)].team is none { fail :closed_stage(name) }
  }

  teams = TeamLimits { turn: by_team(@turns, rules), total: by_team(@totals, rules) }
  var limits = Limits { overall: @overall else unlimited, teams, grace: @grace }
  for i, stage in rules.stages { limits.visit[i] = @stages.get(stage.name) else unlimited }
  limits
}

spec fn are_for_teams(deadlines: Map<Text, u32>, rules: Rules) -> Bool {
  every name, minutes in deadlines { minutes > 0 and rules.team_names.has(name) }
}

fn has_zero(deadlines: Map<Text, u32>) -> Bool { deadlines.any((_, minutes) => minutes == 0) }

fn by_team(deadlines: Map<Text, u32>, rules: Rules) -> [u32; max_stages] fails DeadlinesError {
  claim succeeds == every name, _ in deadlines { rules.team_names.has(name) }
  claim if succeeds {
    (every team, name in rules.team_names { result[team] == (deadlines.get(name) else unlimited) })
      and every team in rules.team_names.size..max_stages { result[team] == unlimited }
  }

  for name, _ in deadlines {
    if rules.team(name) is none { fail :unknown_team(name) }
  }

  var limits = [unlimited; max_stages]
  for team, name in rules.team_names { limits[team] = deadlines.get(name) else unlimited }
  limits
}

// Says which of a lead's deadlines is meant. A visit to a stage, or a team's turn, is known by the
// time that it began.
pub type DeadlineKind = visit(Moment) | turn(Moment) | total | overall

pub data Miss {
  lead: Int,
  kind: DeadlineKind,
  // When the last allowed minute ended.
  due: Moment,
  // Where the lead was during that minute, and who held it.
  stage: StageId,
  team: TeamId,
  // How long the clock ran past the deadline. The overall clock runs on whoever holds the lead, and
  // a team's only while that team does.
  minutes_late: u32,
}
