// The handoff rules: the stages, who owns each, where a lead may go next, and when it may pause.

// A table with a byte for each stage then fits one vector shuffle.
pub const max_stages = 16

// A stage's position in the list that was given to `Rules.new`.
pub type StageId = distinct u8 where Int(it) < max_stages

// Teams are numbered in the order that the stages first name them.
pub type TeamId = distinct u8 where Int(it) < max_stages

internal type TeamCount = Int where 0 <= it <= max_stages

// In a lane or a table of bytes, this stands for the team of a lead that nobody holds.
internal const no_team: u8 = max_stages

pub data PauseRule {
  // If this is true, a lead is paused as it enters the stage, with no need for an event.
  is_automatic: Bool = false,
  // The most working minutes that one visit to the stage may spend paused, over all its pauses.
  max_minutes: u32? = none,
}

pub data Stage {
  name: Text,
  // The team that holds a lead in this stage. A stage with none, such as Won, closes the lead.
  team: Text?,
  // The names of the stages that a lead may go to from here.
  next: List<Text> = [],
  // If this is none, a lead can't be paused here.
  pause: PauseRule? = none,
}

pub type RulesError =
  | too_many_stages(Int)
  | duplicate_stage(Text)
  | unknown_stage(Text)
  | pause_in_closed_stage(Text)

RulesError is Shown {
  fn text(self) -> Text {
    match self {
      :too_many_stages(count) => "there are {count} stages, and the limit is {max_stages}"
      :duplicate_stage(name) => "two stages are named {name}"
      :unknown_stage(name) => "a stage leads to {name}, but no stage has that name"
      :pause_in_closed_stage(name) => "{name} has a pause rule, but no team"
    }
  }
}

// A stage whose names have been looked up.
internal data ResolvedStage { name: Text, team: TeamId?, next: List<StageId>, pause: PauseRule? }

pub type Rules {
  internal readonly stages: List<ResolvedStage>,
  internal readonly team_names: List<Text>,
} where stages.size <= max_stages and team_names.size <= max_stages
  claim every stage in @stages {
    if stage.team is some(team) { Int(team) < @team_names.size }
  }

spec fn resolves(stage: Stage, resolved: ResolvedStage, team_names: [Text]) -> Bool {
  resolved.name == stage.name and resolved.pause == stage.pause and match resolved.team {
    some(team) => Int(team) < team_names.size and stage.team == team_names[Int(team)]
    none => stage.team is none
  }
}

pub fn Rules.new(stages: [Stage]) -> Rules fails RulesError {
  // Each stage keeps its position, its team and its pause rule.
  claim if succeeds {
    result.stages.size == stages.size
      and every i, stage in stages { resolves(stage, result.stages[i], result.team_names) }
  }

  if stages.size > max_stages { fail :too_many_stages(stages.size) }

  var resolved = List<ResolvedStage>(), team_names = List<Text>()
  for stage in stages {
    if resolved.any(other => other.name == stage.name) { fail :duplicate_stage(stage.name) }
    if stage.team is none and stage.pause is not none { fail :pause_in_closed_stage(stage.name) }

    var next = List<StageId>()
    for name in stage.next {
      position = stages.find_where(other => other.name == name) else fail :unknown_stage(name)
      next.push(StageId(u8(position)))
    }

    team = stage.team.map(name => find_or_add_team(edit team_names, name))
    resolved.push(ResolvedStage { name: stage.name, team, next, pause: stage.pause })
  }

  Rules { stages: resolved, team_names }
}

fn find_or_add_team(edit names: List<Text>, name: Str) -> TeamId {
  if names.find_where(other => other == name) is some(position) { return TeamId(u8(position)) }
  names.push(name)
  TeamId(u8(names.size - 1))
}

pub fn Rules.stage(self, name: Str) -> StageId? {
  StageId(u8(try @stages.find_where(stage => stage.name == name)))
}

pub fn Rules.team(self, name: Str) -> TeamId? {
  TeamId(u8(try @team_names.find_where(other => other == name)))
}

pub fn Rules.teams(self) -> List<TeamId> { List.filled_by(@team_names.size, i => TeamId(u8(i))) }

pub fn Rules.stage_name(self, stage: StageId) -> Str { @stages[Int(stage)].name }

pub fn Rules.team_name(self, team: TeamId) -> Str { @team_names[Int(team)] }
