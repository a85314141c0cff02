// Which names a team may have, and when two names are one team.

import handoff { Deadlines, Event, Rules, Stage }
import ./office { allow, at, enter, history, miss, office_stages, stage }

// The office's stages, with other teams for two of them.
fn stages(quote_team: Text = "Sales", lost_team: Text? = none) -> List<Stage> {
  var changed = copy office_stages
  changed[Int(stage("Quote"))].team = quote_team
  changed[Int(stage("Lost"))].team = lost_team
  changed
}

fn rules_error(given: [Stage]) -> Text? {
  _ = Rules.new(given) catch e { return "{e}" }
  none
}

test "an empty team is refused, and the error says how to close a lead" {
  expect rules_error(stages(lost_team: ""))
    == `Lost's team "" has an empty name, and a closing stage should have no team`
}

test "white space around a team's name is refused, at the first stage with a bad name" {
  (name, quoted) = each(
    ("Sales ", `"Sales "`),
    (" Sales", `" Sales"`),
    (" ", `" "`),
    ("Sales\t", `"Sales\t"`),
    ("Sales\r", `"Sales\r"`),
    ("Sales\u{a0}", "\"Sales\u{a0}\""),
  )

  expected = "Quote's team {quoted} begins or ends with white space"
  expect rules_error(stages(quote_team: name)) == expected
  expect rules_error(stages(quote_team: name, lost_team: "")) == expected
}

test "two stages have one team only if they name it in just the same way" {
  lead: List<Event> = [
    enter(4, "09:00", "Demo"),
    enter(4, "10:00", "Quote"),
    enter(4, "11:00", "Demo"),
    enter(4, "12:00", "Lost"),
  ]
  deadlines = Deadlines { turns: allow("Sales", 60), totals: allow("Sales", 120) }

  as_one = history([lead]).replay(deadlines)
  expect as_one.bounces.is_empty()
  expect as_one.misses == [
    miss(:turn(at(4, "09:00")), "Sales", at(4, "10:00"), "Demo", 120),
    miss(:total, "Sales", at(4, "11:00"), "Quote", 60),
  ]

  rules = Rules.new(stages(quote_team: each("Inside Sales", "sales")))
  as_two = history([lead], rules: rules).replay(deadlines)
  expect rules.teams().size == 4 and as_two.misses.is_empty()
  expect as_two.bounces is [bounce] and bounce.at == at(4, "11:00")
}
