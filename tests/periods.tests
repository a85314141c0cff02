// The limits on the time that a history covers.

import handoff { Event, UnsupportedPeriod }
import time { Date }
import ./office { history, stage }

test "a period that can't be counted is refused" {
  (first_year, last_year) = each((-1, 2000), (9000, 10_001), (1, 9999))
  first = Event { at: Moment.epoch() + (first_year - 1970) * 8766h, action: :enter(stage("New")) }
  expect history([[first]], Moment.epoch() + (last_year - 1970) * 8766h) fails UnsupportedPeriod {
    ..,
  }
}

fn new_year(year: time.Year) -> Moment { Date { year, month: 1, day: 1 }.start_of_day() }

test "a period may reach each of its limits, but not go a microsecond further" {
  (first, as_of, before, after) = each(
    (new_year(0), new_year(1), 1us, 0us),
    (new_year(9999), new_year(9999) + 365 * 24h - 1us, 0us, 1us),
    (new_year(1000), new_year(9000), 0us, 1us),
  )

  opened = Event { at: first, action: :enter(stage("New")) }
  expect history([[opened]], as_of) succeeds

  (earliest, latest) = (first - before, as_of + after)
  lead: List<Event> = [Event { ..opened, at: earliest }]
  expect history([lead], latest) fails UnsupportedPeriod { earliest: earliest, as_of: latest }
}
