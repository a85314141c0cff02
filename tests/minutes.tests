import handoff { Deadlines, Event, PauseRule, Rules, Stage }
import ./office { at, enter, history, pause, resume, team, with_allowance }

// Returns the minutes of Marketing, Sales, Legal and pauses, up to Monday's close.
fn split(events: List<Event>) -> [Int; 4] {
  minutes = history([events]).replay().minutes
  marketing = minutes.held(0, team("Marketing"))
  sales = minutes.held(0, team("Sales"))
  legal = minutes.held(0, team("Legal"))
  expect minutes.overall(0) == marketing + sales + legal
  [marketing, sales, legal, minutes.paused(0)]
}

test "an open lead is counted up to the end, but not over the weekend" {
  expect split([enter(1, "16:30", "New"), enter(4, "09:15", "Demo")]) == [45, 465, 0, 0]
}

test "a lead isn't counted before it opens or while it's closed" {
  expect split([]) == [0, 0, 0, 0]
  expect split([pause(1, "09:00")]) == [0, 0, 0, 0]
  expect split([enter(1, "09:00", "New"), enter(1, "09:10", "Lost"), enter(4, "16:55", "New")])
    == [15, 0, 0, 0]
}

test "a pause lasts until it's resumed or the lead moves" {
  opened = enter(4, "09:00", "Review")
  expect split([opened, pause(4, "10:00")]) == [0, 0, 60, 420]
  expect split([opened, pause(4, "10:00"), resume(4, "12:00")]) == [0, 0, 360, 120]
  expect split([opened, pause(4, "10:00"), enter(4, "12:00", "Demo")]) == [0, 300, 60, 120]
  expect split([opened, pause(4, "10:00"), enter(4, "12:00", "Review")]) == [0, 0, 60, 420]
}

test "pausing again doesn't renew a stage's allowance" {
  lead: List<Event> = [
    enter(4, "09:00", "Demo"),
    pause(4, "09:00"),
    resume(4, "09:40"),
    enter(4, "10:00", "Demo"),
    pause(4, "10:00"),
  ]
  minutes = history([lead], rules: with_allowance("Demo", 60)).replay().minutes
  expect minutes.paused(0) == 60 and minutes.overall(0) == 420
  expect ["Marketing", "Sales", "Legal"].map(name => minutes.held(0, team(name))) == [0, 420, 0]
}

test "a stage can pause by itself, or not at all" {
  expect split([enter(4, "09:00", "Nurture"), resume(4, "16:00")]) == [60, 0, 0, 420]
  expect split([enter(4, "09:00", "New"), pause(4, "10:00")]) == [480, 0, 0, 0]
}

test "an allowance of 0 excuses nothing, and one of 1 excuses a minute" {
  allowance: u32 = each(0, 1)
  rule = PauseRule { is_automatic: each(false, true), max_minutes: allowance }
  rules = Rules.new([Stage { name: "New", team: "Marketing", pause: rule }])
  var lead: List<Event> = [enter(4, "09:00", "New")]
  if not rule.is_automatic { lead.push(pause(4, "09:10")) }

  report = history([lead], rules: rules).replay(Deadlines { overall: 60 })
  expect report.minutes.paused(0) == allowance and report.minutes.overall(0) == 480 - allowance
  expect report.misses is [miss] and miss.due == at(4, "10:00") + allowance * 1m
  expect report.refused_pauses.is_empty()
}

test "a lead that's far older than the rest is counted in full" {
  var leads = List<List<Event>>.filled(5000, [enter(4, "16:00", "New")])
  leads[4500][0].at -= 100 * 7 * 24h
  minutes = history(leads).replay().minutes
  expect minutes.overall(4500) == 100 * 2400 + 60 and minutes.overall(0) == 60
}
