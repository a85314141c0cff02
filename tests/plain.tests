// The plain replay. It takes one lead, and walks the wall clock a minute at a time. It shares the
// package's data types, and none of its functions.

import handoff {
  Bounce, Deadlines, Event, IllegalJump, Miss, RefusedPause, Shift, Stage, StageId, TeamId, Weekday,
}
import time { Date }
import zone { Zone }

pub data Setup {
  stages: List<Stage>,
  zone: Zone,
  shifts: List<Shift>,
  holidays: List<Date>,
  as_of: Moment,
}

// Lists the start of each working minute that's over by `as_of`.
pub fn Setup.working_minutes(self, from: Moment) -> List<Moment> {
  List.filled_by((@as_of - from) / 1m, n => from + n * 1m).filter(minute => {
    wall = @zone.to_local(minute)
    clock_time = wall.time.hour * 1h + wall.time.minute * 1m
    weekday = Weekday.all[wall.date.weekday() - 1]
    not @holidays.has(wall.date)
      and @shifts.any(shift => shift.days.has(weekday) and shift.start <= clock_time < shift.end)
  })
}

fn Setup.team_of(self, stage: StageId) -> TeamId? {
  name = try @stages[Int(stage)].team
  teams = Set.of(@stages.filter_map(each => each.team)).keys()
  TeamId(u8(try teams.find(name)))
}

pub data PlainLead {
  lead: Int,
  stage: StageId? = none,
  team: TeamId? = none,
  entered: Moment = Moment.epoch(),
  turn_began: Moment = Moment.epoch(),
  past_teams: List<TeamId> = [],
  is_paused: Bool = false,
  // The minutes that were excused in each stage, over all the lead's visits.
  paused_in: [Int; 16] = [0; 16],
  // Every minute that a team held the lead.
  held: List<HeldMinute> = [],
  paused: Int = 0,
  illegal_jumps: List<IllegalJump> = [],
  bounces: List<Bounce> = [],
  refused_pauses: List<RefusedPause> = [],
}

pub data HeldMinute {
  start: Moment,
  entered: Moment,
  turn_began: Moment,
  stage: StageId,
  team: TeamId,
}

pub fn plain_replay(
  setup: Setup,
  working_minutes: [Moment],
  lead: Int,
  events: [Event],
) -> PlainLead {
  ordered = events.filter(event => event.at <= setup.as_of).sorted_by(event => event.at)
  var state = PlainLead { lead }, next: Size = 0
  for minute in working_minutes {
    while ordered.get(next) is some(event) and event.at < minute + 1m {
      state.apply(setup, event)
      next += 1
    }

    state.spend(setup, minute)
  }

  for event in ordered[next..] { state.apply(setup, event) }
  state
}

fn PlainLead.spend(edit self, setup: Setup, start: Moment) {
  stage = @stage else return
  team = @team else return
  limit = setup.stages[Int(stage)].pause?.max_minutes
  if @is_paused and not (limit is some(minutes) and @paused_in[Int(stage)] == minutes) {
    @paused += 1
    @paused_in[Int(stage)] += 1
  } else {
    @held.push(HeldMinute { start, entered: @entered, turn_began: @turn_began, stage, team })
  }
}

fn PlainLead.apply(edit self, setup: Setup, event: Event) {
  match event.action {
    :enter(stage) => if @stage != stage { @enter(setup, stage, event.at) }
    :pause if @stage is some(stage) and setup.stages[Int(stage)].pause is not none =>
      @is_paused = true
    :pause => @refused_pauses.push(RefusedPause { lead: @lead, at: event.at, stage: @stage })
    :resume => @is_paused = false
  }
}

fn PlainLead.enter(edit self, setup: Setup, to: StageId, at: Moment) {
  target = setup.stages[Int(to)]
  if @stage is some(from) and not setup.stages[Int(from)].next.has(target.name) {
    @illegal_jumps.push(IllegalJump { lead: @lead, at, from, to })
  }

  if setup.team_of(to) != @team { @turn_began = at }
  @stage = to
  @team = setup.team_of(to)
  @entered = at
  @is_paused = target.pause is some(rule) and rule.is_automatic

  team = @team else return
  if @past_teams.last() is some(from) and from != team and @past_teams.has(team) {
    @bounces.push(Bounce { lead: @lead, at, from, to: team })
  }

  @past_teams.push(team)
}

pub fn PlainLead.visits(self) -> List<[HeldMinute]> { @held.chunks_by(minute => minute.entered) }

pub fn PlainLead.misses(self, setup: Setup, deadlines: Deadlines) -> List<Miss> {
  var misses = List<Miss>()
  for visit in @visits() {
    deadline = deadlines.stages.get(setup.stages[Int(visit[0].stage)].name)
    if @overrun(visit, deadline, :visit(visit[0].entered)) is some(miss) { misses.push(miss) }
  }

  for turn in @held.chunks_by(minute => minute.turn_began) {
    name = setup.stages[Int(turn[0].stage)].team else panic("a team held the lead")
    deadline = deadlines.turns.get(name)
    if @overrun(turn, deadline, :turn(turn[0].turn_began)) is some(miss) { misses.push(miss) }
  }

  totals = deadlines.totals.filter_map((name, deadline) => {
    own = @held.filter(minute => setup.stages[Int(minute.stage)].team == name)
    @overrun(own, deadline, :total)
  })

  misses.append(totals.sorted_by(miss => miss.due))
  if @overrun(@held, deadlines.overall, :overall) is some(miss) { misses.push(miss) }
  misses.filter(miss => miss.minutes_late > deadlines.grace or miss.kind is :total)
}

// The two misses are of one clock, though perhaps by different deadlines.
pub fn is_same_clock(miss: Miss, other: Miss) -> Bool {
  other.lead == miss.lead
    and other.kind == miss.kind
    and (miss.kind is not :total or other.team == miss.team)
}

fn PlainLead.overrun(
  self,
  minutes: [HeldMinute],
  deadline: u32?,
  kind: handoff.DeadlineKind,
) -> Miss? {
  allowed = try deadline
  if minutes.size <= allowed { return none }

  last = minutes[allowed - 1]
  minutes_late = u32(minutes.size - allowed)
  Miss { lead: @lead, kind, due: last.start + 1m, stage: last.stage, team: last.team, minutes_late }
}
