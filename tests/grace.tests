// A set of deadlines may forgive a few minutes' lateness.

import handoff { Deadlines, Event, History, Miss, Reassignment }
import ./office { allow, at, counts, enter, history, miss, pause, resume, team }

fn three_leads() -> History {
  leads: List<List<Event>> = [
    [enter(4, "09:00", "New"), enter(4, "10:00", "Lost")],
    [enter(4, "09:00", "New"), enter(4, "10:10", "Lost")],
    [enter(4, "09:00", "New"), enter(4, "10:11", "Lost")],
  ]
  history(leads)
}

fn an_hour_in_new(grace: u32) -> Deadlines { Deadlines { stages: allow("New", 60), grace } }

fn over_the_hour(lead: Int, minutes_late: u32) -> Miss {
  miss(:visit(at(4, "09:00")), "Marketing", at(4, "10:00"), "New", minutes_late, lead)
}

test "a visit that's late by just the grace is forgiven, and a later one keeps all its minutes" {
  expect three_leads().replay(an_hour_in_new(10)).misses == [over_the_hour(2, 11)]
}

test "with a grace of 0, or none, nothing is forgiven" {
  deadlines = each(an_hour_in_new(0), Deadlines { stages: allow("New", 60) })
  expect three_leads().replay(deadlines).misses == [over_the_hour(1, 10), over_the_hour(2, 11)]
}

test "a miss is judged by its minutes late when the replay stops, without weekends or pauses" {
  lead: List<Event> = [enter(8, "15:55", "Demo"), pause(11, "09:00"), resume(11, "10:00")]
  deadlines = Deadlines { stages: allow("Demo", 60), grace: 10 }

  report = history([lead], at(11, "10:05")).replay(deadlines)
  expect report.misses.is_empty() and report.minutes.held(0, team("Sales")) == 70
  expect history([lead], at(11, "10:06")).replay(deadlines).misses
    == [miss(:visit(at(8, "15:55")), "Sales", at(8, "16:55"), "Demo", 11)]
}

test "a miss that only one set forgives is cleared or added" {
  eased = three_leads().compare(an_hour_in_new(0), an_hour_in_new(10))
  expect counts(eased, "Marketing") == (2, 1) and eased.cleared == [over_the_hour(1, 10)]
  expect eased.added.is_empty() and eased.reassigned.is_empty()

  tightened = three_leads().compare(an_hour_in_new(10), an_hour_in_new(0))
  expect counts(tightened, "Marketing") == (1, 2) and tightened.added == [over_the_hour(1, 10)]
  expect tightened.cleared.is_empty() and tightened.reassigned.is_empty()
}

test "any grace is accepted, even with no deadlines, but it doesn't excuse a deadline of 0" {
  expect three_leads().replay(an_hour_in_new(4_294_967_295)).misses.is_empty()
  expect three_leads().replay(Deadlines { grace: 10 }).misses.is_empty()
  expect three_leads().replay(Deadlines { stages: allow("New", 0), grace: 10 }) fails :zero_minutes
}

fn handed_on_five_minutes_late() -> History {
  lead: List<Event> = [
    enter(4, "09:00", "New"),
    enter(4, "11:05", "Demo"),
    enter(4, "11:30", "Lost"),
  ]
  history([lead])
}

test "a handoff within the grace doesn't put the overall miss on the next team" {
  deadlines = Deadlines { overall: 120, grace: 10 }
  expect handed_on_five_minutes_late().replay(deadlines).misses
    == [miss(:overall, "Marketing", at(4, "11:00"), "New", 30)]

  change = handed_on_five_minutes_late().compare(deadlines, deadlines)
  expect counts(change, "Marketing") == (1, 1) and counts(change, "Sales") == (0, 0)
}

test "an overall miss that a shorter deadline forgives is cleared, and not reassigned" {
  change = handed_on_five_minutes_late()
    .compare(Deadlines { overall: 140, grace: 5 }, Deadlines { overall: 120, grace: 30 })
  expect change.cleared == [miss(:overall, "Sales", at(4, "11:20"), "Demo", 10)]
  expect change.added.is_empty() and change.reassigned.is_empty()
  expect counts(change, "Marketing") == (0, 0) and counts(change, "Sales") == (1, 0)
}

test "an overall miss that neither set forgives is reassigned" {
  change = handed_on_five_minutes_late()
    .compare(Deadlines { overall: 140, grace: 5 }, Deadlines { overall: 120, grace: 29 })
  expect change.added.is_empty() and change.cleared.is_empty()
  expect counts(change, "Marketing") == (0, 1) and counts(change, "Sales") == (1, 0)
  expect change.reassigned == [
    Reassignment {
      current: miss(:overall, "Sales", at(4, "11:20"), "Demo", 10),
      proposed: miss(:overall, "Marketing", at(4, "11:00"), "New", 30),
    },
  ]
}

// They last 68, 68 and 80 minutes.
fn three_turns_for_sales() -> History {
  lead: List<Event> = [
    enter(4, "09:00", "Demo"),
    enter(4, "10:08", "New"),
    enter(4, "11:00", "Demo"),
    enter(4, "12:08", "New"),
    enter(4, "13:00", "Demo"),
    enter(4, "14:20", "Lost"),
  ]
  history([lead])
}

test "forgiving a visit or a turn uses nothing up, and takes nothing off a total" {
  deadlines = Deadlines {
    stages: allow("Demo", 60),
    turns: allow("Sales", 65),
    totals: allow("Sales", 150),
    grace: 10,
  }

  expect three_turns_for_sales().replay(deadlines).misses == [
    miss(:visit(at(4, "13:00")), "Sales", at(4, "14:00"), "Demo", 20),
    miss(:turn(at(4, "13:00")), "Sales", at(4, "14:05"), "Demo", 15),
    miss(:total, "Sales", at(4, "13:14"), "Demo", 66),
  ]
}

test "a turn that only the longer deadline reports has that deadline's due time" {
  forgiving = Deadlines { turns: allow("Sales", 60), grace: 20 }
  exact = Deadlines { turns: allow("Sales", 75) }
  late = miss(:turn(at(4, "13:00")), "Sales", at(4, "14:15"), "Demo", 5)

  change = three_turns_for_sales().compare(forgiving, exact)
  expect change.added == [late] and change.cleared.is_empty() and counts(change, "Sales") == (0, 1)
  expect three_turns_for_sales().compare(exact, forgiving).cleared == [late]
}

test "a total isn't forgiven, so it still follows the report's minutes" {
  exact = Deadlines { totals: allow("Sales", 213) }
  forgiving = Deadlines { ..exact, grace: 10 }
  report = three_turns_for_sales().replay(forgiving)
  expect report.minutes.held(0, team("Sales")) == 216
  expect report.misses == [miss(:total, "Sales", at(4, "14:17"), "Demo", 3)]

  change = three_turns_for_sales().compare(exact, forgiving)
  expect change.cleared.is_empty() and counts(change, "Sales") == (1, 1)
}

// Marketing's turns last 90 and 60 minutes, and Sales has the 30 between them.
fn sent_back_to_marketing() -> History {
  lead: List<Event> = [
    enter(4, "09:00", "New"),
    enter(4, "10:30", "Demo"),
    enter(4, "11:00", "New"),
    enter(4, "12:00", "Lost"),
  ]
  history([lead])
}

fn all_four_with_a_grace() -> Deadlines {
  Deadlines {
    overall: 100,
    stages: allow("New", 60),
    turns: allow("Marketing", 50),
    totals: allow("Marketing", 145),
    grace: 10,
  }
}

test "with all four kinds of deadline, the misses that aren't forgiven keep their order" {
  expect sent_back_to_marketing().replay(all_four_with_a_grace()).misses == [
    miss(:visit(at(4, "09:00")), "Marketing", at(4, "10:00"), "New", 30),
    miss(:turn(at(4, "09:00")), "Marketing", at(4, "09:50"), "New", 40),
    miss(:total, "Marketing", at(4, "11:55"), "New", 5),
    miss(:overall, "Sales", at(4, "10:40"), "Demo", 80),
  ]
}

test "one comparison can add, clear and reassign misses, and only count a turn that both miss" {
  proposed = Deadlines {
    overall: 80,
    turns: allow("Marketing", 85),
    totals: Map.of_pairs([("Marketing", 150), ("Sales", 25)]),
  }

  change = sent_back_to_marketing().compare(all_four_with_a_grace(), proposed)
  expect counts(change, "Marketing") == (3, 2) and counts(change, "Sales") == (1, 1)
  expect change.added == [miss(:total, "Sales", at(4, "10:55"), "Demo", 5)]
  expect change.cleared == [
    miss(:visit(at(4, "09:00")), "Marketing", at(4, "10:00"), "New", 30),
    miss(:total, "Marketing", at(4, "11:55"), "New", 5),
  ]
  expect change.reassigned == [
    Reassignment {
      current: miss(:overall, "Sales", at(4, "10:40"), "Demo", 80),
      proposed: miss(:overall, "Marketing", at(4, "10:20"), "New", 100),
    },
  ]
}
