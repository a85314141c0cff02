import handoff { Deadlines, Event, History, PauseRule, Rules, Stage }
import ./office { at, enter, history, office_hours, pause, resume, team }

// Returns the minutes of Marketing, Sales, Legal and pauses, up to Monday's close.
fn split(events: List<Event>) -> [Int; 4] {
  minutes = history([events], at("Mon 17:00")).replay().minutes
  marketing = minutes.held(0, team("Marketing"))
  sales = minutes.held(0, team("Sales"))
  legal = minutes.held(0, team("Legal"))
  expect minutes.overall(0) == marketing + sales + legal
  [marketing, sales, legal, minutes.paused(0)]
}

test "an open lead is counted up to the end, but not over the weekend" {
  expect split([enter("Fri 16:30", "New"), enter("Mon 09:15", "Demo")]) == [45, 465, 0, 0]
}

test "a lead isn't counted before it opens or while it's closed" {
  expect split([]) == [0, 0, 0, 0]
  expect split([pause("Fri 09:00")]) == [0, 0, 0, 0]
  expect split([enter("Fri 09:00", "New"), enter("Fri 09:10", "Lost"), enter("Mon 16:55", "New")])
    == [15, 0, 0, 0]
}

test "a pause lasts until it's resumed or the lead moves" {
  opened = enter("Mon 09:00", "Contract")
  expect split([opened, pause("Mon 10:00")]) == [0, 0, 60, 420]
  expect split([opened, pause("Mon 10:00"), resume("Mon 12:00")]) == [0, 0, 360, 120]
  expect split([opened, pause("Mon 10:00"), enter("Mon 12:00", "Demo")]) == [0, 300, 60, 120]
  expect split([opened, pause("Mon 10:00"), enter("Mon 12:00", "Contract")]) == [0, 0, 60, 420]
}

test "pausing again doesn't renew a visit's allowance" {
  expect split([
    enter("Mon 09:00", "Demo"),
    pause("Mon 09:00"),
    resume("Mon 09:40"),
    enter("Mon 10:00", "Demo"),
    pause("Mon 10:00"),
  ]) == [0, 420, 0, 60]
}

test "a stage can pause by itself, or not at all" {
  expect split([enter("Mon 09:00", "Nurture"), resume("Mon 16:00")]) == [60, 0, 0, 420]
  expect split([enter("Mon 09:00", "New"), pause("Mon 10:00")]) == [480, 0, 0, 0]
}

test "an allowance of 0 excuses nothing, and one of 1 excuses a minute" {
  allowance: u32 = each(0, 1)
  rule = PauseRule { is_automatic: each(false, true), max_minutes: allowance }
  rules = Rules.new([Stage { name: "New", team: "Marketing", pause: rule }])
  var lead: List<Event> = [enter("Mon 09:00", "New")]
  if not rule.is_automatic { lead.push(pause("Mon 09:10")) }

  report =
    History.new(rules, office_hours(), [lead], at("Mon 17:00")).replay(Deadlines { overall: 60 })
  expect report.minutes.paused(0) == allowance and report.minutes.overall(0) == 480 - allowance
  expect report.misses is [miss] and miss.due == at("Mon 10:00") + allowance * 1m
  expect report.refused_pauses.is_empty()
}

test "a lead that's far older than the rest is counted in full" {
  var leads = List<List<Event>>.filled(5000, [enter("Mon 16:00", "New")])
  leads[4500][0].at -= 100 * 7 * 24h
  minutes = history(leads, at("Mon 17:00")).replay().minutes
  expect minutes.overall(4500) == 100 * 2400 + 60 and minutes.overall(0) == 60
}
