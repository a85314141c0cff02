// Deadlines, and what's reported when one is missed.

import ./rules { Rules, StageId, TeamId, max_stages }

// These count working minutes, apart from paused ones. Taking exactly that long is on time.
pub data Deadlines {
  // For the whole time that a lead is open.
  overall: u32? = none,
  // For each visit to a stage, by the stage's name.
  stages: Map<Text, u32> = Map(),
}

pub type DeadlinesError = unknown_stage(Text) | closed_stage(Text) | zero_minutes

DeadlinesError is Shown {
  fn text(self) -> Text {
    match self {
      :unknown_stage(name) => "there's a deadline for {name}, but no stage has that name"
      :closed_stage(name) => "{name} has a deadline, but no team to meet it"
      :zero_minutes => "a deadline has to allow at least a minute"
    }
  }
}

// No calendar has this many working minutes.
internal const unlimited = u32.max_value()

// Deadlines whose stages have been looked up.
internal data Limits {
  visit: [u32; max_stages] = [unlimited; max_stages],
  overall: u32 = unlimited,
}

internal spec fn Limits.allow_a_minute(self) -> Bool {
  @overall >= 1 and every stage in 0..max_stages { @visit[stage] >= 1 }
}

internal spec fn Limits.are_within(self, other: Limits) -> Bool {
  @overall <= other.overall and every stage in 0..max_stages { @visit[stage] <= other.visit[stage] }
}

// Takes the shorter of each pair of deadlines.
internal fn Limits.stricter(self, other: Limits) -> Limits {
  claim result.overall == min(@overall, other.overall)
  claim every stage in 0..max_stages {
    result.visit[stage] == min(@visit[stage], other.visit[stage])
  }

  var limits = Limits { overall: min(@overall, other.overall) }
  for stage in 0..max_stages { limits.visit[stage] = min(@visit[stage], other.visit[stage]) }
  limits
}

internal fn Deadlines.resolve(self, rules: Rules) -> Limits fails DeadlinesError {
  // Each stage gets the deadline that has its name, and every deadline allows a minute.
  claim if succeeds {
    result.overall == (@overall else unlimited) and every i, stage in rules.stages {
      result.visit[i] == (@stages.get(stage.name) else unlimited)
    }
  }

  claim if succeeds { result.allow_a_minute() }

  // No deadline is quietly dropped, and none that a team could meet is refused.
  claim succeeds
    == (@overall != 0 and every name, minutes in @stages {
      minutes > 0 and rules.stage(name) is some(id) and rules.stages[Int(id)].team is not none
    })

  // A miss is charged to whoever held the last allowed minute, so there has to be one.
  if @overall == 0 or @stages.any((_, minutes) => minutes == 0) { fail :zero_minutes }

  for name, _ in @stages {
    stage = rules.stage(name) else fail :unknown_stage(name)
    if rules.stages[Int(stage)].team is none { fail :closed_stage(name) }
  }

  var limits = Limits { overall: @overall else unlimited }
  for i, stage in rules.stages { limits.visit[i] = @stages.get(stage.name) else unlimited }
  limits
}

// Says which of a lead's deadlines is meant. A visit to a stage is known by the time that it began.
pub type DeadlineKind = visit(Moment) | overall

pub data Miss {
  lead: Int,
  kind: DeadlineKind,
  // When the last allowed minute ended.
  due: Moment,
  // Where the lead was during that minute, and who held it.
  stage: StageId,
  team: TeamId,
  // How long the clock ran past the deadline, whoever held the lead afterward.
  minutes_late: u32,
}
