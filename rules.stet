// The handoff rules: the stages, who owns each, where a lead may go next, and when it may pause.

import json

// A table with a byte for each stage then fits one vector shuffle.
pub const max_stages = 16

// A stage's position in the list that was given to `Rules.new`.
pub type StageId = distinct u8 where Int(it) < max_stages

// Teams are numbered in the order that the stages first name them.
pub type TeamId = distinct u8 where Int(it) < max_stages

internal type TeamCount = Int where 0 <= it <= max_stages

// In a lane or a table of bytes, this stands for the team of a lead that nobody holds.
internal const no_team: u8 = max_stages

pub data PauseRule {
  // If this is true, a lead is paused as it enters the stage, with no need for an event.
  is_automatic: Bool = false,
  // The most working minutes that one lead may spend paused in the stage, over all its visits.
  max_minutes: u32? = none,
}

pub data Stage {
  name: Text,
  // The team that holds a lead in this stage. A stage with none, such as Won, closes the lead.
  // Names are compared exactly, and can't be empty, or begin or end with white space.
  team: Text?,
  // The names of the stages that a lead may go to from here.
  next: List<Text> = [],
  // If this is none, a lead can't be paused here.
  pause: PauseRule? = none,
}

pub type RulesError =
  | too_many_stages(Int)
  | duplicate_stage(Text)
  | unknown_stage(Text)
  | pause_in_closed_stage(Text)
  | empty_team_name(Text)         // This has the stage's name.
  | padded_team_name(Text, Text)  // This has the stage's name, and then the team's.

RulesError is Shown {
  fn text(self) -> Text {
    match self {
      :too_many_stages(count) => "there are {count} stages, and the limit is {max_stages}"
      :duplicate_stage(name) => "two stages are named {name}"
      :unknown_stage(name) => "a stage leads to {name}, but no stage has that name"
      :pause_in_closed_stage(name) => "{name} has a pause rule, but no team"
      :empty_team_name(stage) =>
        "{stage}'s team \"\" has an empty name, and a closing stage should have no team"
      // A tab or a carriage return is escaped, so that it shows.
      :padded_team_name(stage, team) =>
        "{stage}'s team {json.quote(team)} begins or ends with white space"
    }
  }
}

// A stage whose names have been looked up.
internal data ResolvedStage { name: Text, team: TeamId?, next: List<StageId>, pause: PauseRule? }

pub type Rules {
  internal readonly stages: List<ResolvedStage>,
  internal readonly team_names: List<Text>,
} where stages.size <= max_stages and team_names.size <= max_stages
  claim every stage in @stages {
    if stage.team is some(team) { Int(team) < @team_names.size }
  }
  claim every name in @team_names { is_team_name(name) }

// A blank cell or a stray space would make another team, and so hide misses or invent them.
spec fn is_team_name(name: Str) -> Bool {
  chars = name.chars.remaining()
  chars.size > 0 and not chars[0].is_space() and not chars[chars.size - 1].is_space()
}

spec fn resolves(stage: Stage, resolved: ResolvedStage, team_names: [Text]) -> Bool {
  resolved.name == stage.name and resolved.pause == stage.pause and match resolved.team {
    some(team) => Int(team) < team_names.size and stage.team == team_names[Int(team)]
    none => stage.team is none
  }
}

spec fn are_ids_of(ids: [StageId], names: [Text], stages: [Stage]) -> Bool {
  ids.size == names.size
    and every i, id in ids { Int(id) < stages.size and stages[Int(id)].name == names[i] }
}

spec fn are_distinct(names: [Text]) -> Bool {
  every j, name in names {
    every i in 0..j { names[i] != name }
  }
}

// The stage has a name of its own, and leads to stages that exist. Either its team has a proper
// name, or it has no team and doesn't pause.
spec fn is_well_formed(stages: [Stage], position: Int) -> Bool {
  stages.get(position) is some(stage)
    and (every earlier in 0..position { stages[earlier].name != stage.name })
    and (every name in stage.next {
      any other in stages { other.name == name }
    })
    and if stage.team is some(team) { is_team_name(team) } else { stage.pause is none }
}

pub fn Rules.new(stages: [Stage]) -> Rules fails RulesError {
  claim succeeds == (stages.size <= 16 and every i in 0..stages.size { is_well_formed(stages, i) })

  // Each stage keeps its position, its team, its pause rule and the stages that may follow it.
  claim if succeeds {
    result.stages.size == stages.size and every i, stage in stages {
      resolves(stage, result.stages[i], result.team_names)
        and are_ids_of(result.stages[i].next, stage.next, stages)
    }
  }

  // Stages that name the same team share it.
  claim if succeeds { are_distinct(result.team_names) }

  if stages.size > max_stages { fail :too_many_stages(stages.size) }

  var resolved = List<ResolvedStage>(), team_names = List<Text>()
  for done, stage in stages {
    invariant resolved.size == done and are_distinct(team_names)
    invariant every i in 0..done {
      is_well_formed(stages, i)
        and resolves(stages[i], resolved[i], team_names)
        and are_ids_of(resolved[i].next, stages[i].next, stages)
    }

    if resolved.any(other => other.name == stage.name) { fail :duplicate_stage(stage.name) }
    if stage.team is none and stage.pause is not none { fail :pause_in_closed_stage(stage.name) }
    if stage.team is some(name) {
      if name.is_empty() { fail :empty_team_name(stage.name) }
      if is_padded(name) { fail :padded_team_name(stage.name, name) }
    }

    var next = List<StageId>()
    for i, name in stage.next {
      invariant are_ids_of(next, stage.next[..i], stages)

      position = stages.find_where(other => other.name == name) else fail :unknown_stage(name)
      next.push(StageId(u8(position)))
    }

    team = stage.team.map(name => find_or_add_team(edit team_names, name))
    resolved.push(ResolvedStage { name: stage.name, team, next, pause: stage.pause })
  }

  Rules { stages: resolved, team_names }
}

fn is_padded(name: Str) -> Bool {
  chars = name.char_list()
  (chars.first() is some(first) and first.is_space())
    or (chars.last() is some(last) and last.is_space())
}

fn find_or_add_team(edit names: List<Text>, name: Str) -> TeamId {
  if names.find_where(other => other == name) is some(position) { return TeamId(u8(position)) }
  names.push(name)
  TeamId(u8(names.size - 1))
}

pub fn Rules.stage(self, name: Str) -> StageId? {
  claim if result is some(id) { @stages[Int(id)].name == name and @stage_name(id) == name }
  claim (result is none) == every stage in @stages { stage.name != name }

  StageId(u8(try @stages.find_where(stage => stage.name == name)))
}

pub fn Rules.team(self, name: Str) -> TeamId? {
  claim if result is some(id) { @team_names[Int(id)] == name and @team_name(id) == name }
  claim (result is none) == every other in @team_names { other != name }

  TeamId(u8(try @team_names.find_where(other => other == name)))
}

pub fn Rules.teams(self) -> List<TeamId> { List.filled_by(@team_names.size, i => TeamId(u8(i))) }

pub fn Rules.stage_name(self, stage: StageId) -> Str { @stages[Int(stage)].name }

pub fn Rules.team_name(self, team: TeamId) -> Str { @team_names[Int(team)] }
