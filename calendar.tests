import random
import tzdata
import zone { Offset }

fn utc(text: Str) -> Moment {
  time.parse("{text}:00Z") else panic("a test's time is valid")
}

fn zone_named(name: Str) -> Zone { tzdata.load(name) else panic("a test's zone exists") }

fn minutes_between(hours: WorkingHours, first: Str, last: Str) -> Int {
  calendar = Calendar.new(hours, utc(first), utc(last))
  calendar.minutes_at(utc(last)) - calendar.minutes_at(utc(first))
}

test "nights, lunch, weekends and holidays aren't counted" {
  shifts = [Shift { start: 9h, end: 12h }, Shift { start: 13h, end: 17h }]
  hours = WorkingHours.new(Zone.new_utc(), shifts, [Date { year: 2027, month: 1, day: 12 }])
  expect minutes_between(hours, "2027-01-08T08:00", "2027-01-08T13:30") == 210
  expect minutes_between(hours, "2027-01-08T16:30", "2027-01-11T09:15") == 45
  expect minutes_between(hours, "2027-01-11T17:00", "2027-01-13T09:00") == 0
}

test "a shift is an hour shorter or longer when the clocks change" {
  sundays = Shift { days: [:sunday], start: 0h, end: 24h }
  hours = WorkingHours.new(zone_named("Europe/Berlin"), [sundays])
  expect minutes_between(hours, "2027-03-26T00:00", "2027-03-30T00:00") == 23 * 60
  expect minutes_between(hours, "2027-10-29T00:00", "2027-11-02T00:00") == 25 * 60
}

test "a day's last minute ends at the close, and not at the next opening" {
  hours = WorkingHours.new(Zone.new_utc(), [Shift { start: 9h, end: 17h }])
  calendar = Calendar.new(hours, utc("2027-01-08T00:00"), utc("2027-01-12T00:00"))
  expect calendar.time_reaching(480) == utc("2027-01-08T17:00")
  expect calendar.time_reaching(481) == utc("2027-01-11T09:01")
}

test "a shift that's backward, empty, outside the day or between minutes is refused" {
  (start, end) = each((22h, 6h), (9h, 9h), (-1h, 5h), (20h, 25h), (30s, 1h), (0h, 90s))
  shifts = [Shift { start: 9h, end: 17h }, Shift { start, end }]
  expect WorkingHours.new(Zone.new_utc(), shifts) fails InvalidShift { position: 1 }
}

// Each is shortly before something odd happened to the zone's clocks.
table Oddity       | zone_name: Str        | start: Str {
  forward          | "America/New_York"    | "2027-03-13T11:11"
  back_at_midnight | "America/Sao_Paulo"   | "2018-02-16T23:59"
  half_hour        | "Australia/Lord_Howe" | "2027-04-02T00:00"
  skipped_day      | "Pacific/Apia"        | "2011-12-29T05:00"
  repeated_day     | "America/Juneau"      | "1867-10-17T20:00"
  odd_seconds      | "Africa/Monrovia"     | "1972-01-05T12:00"
}

type DayMinute = Int where 0 <= it < 1440
type ShiftDays = List<Weekday> where it.size >= 1
type ShiftDraws = List<(ShiftDays, DayMinute, DayMinute)> where 1 <= it.size <= 4
type HolidayDraw = Int where 0 <= it <= 5

test "each minute agrees with the local clock" (
  oddity: Oddity,
  draws: ShiftDraws,
  days: HolidayDraw,
) {
  expect_local_clock(zone_named(oddity.zone_name), utc(oddity.start), draws, days)
}

test "it agrees however often the clocks change, and wherever the calendar starts" (
  seed: u64,
  draws: ShiftDraws,
  days: HolidayDraw,
) {
  var rng = random.new(seed)
  monday = utc("2027-01-04T00:00")
  changes = List.filled_by(rng.below(30), _ => {
    step = [1s, 1m, 24h][rng.below(3)]
    at = monday + rng.below(120h / step) * step + rng.between(-1, 1) * 1s
    (at, Offset { seconds: [0, 3600, rng.between(-90_000, 90_000)][rng.below(3)], name: "" })
  })

  restless = Zone.from_changes(Offset { seconds: 0, name: "" }, changes)
  expect_local_clock(restless, monday + rng.below(3000) * 1m, draws, days)
}

fn expect_local_clock(local_zone: Zone, first: Moment, draws: ShiftDraws, days: HolidayDraw) {
  holiday = time.date(first + days * 24h)
  shifts = draws.map(((weekdays, a, b)) => {
    Shift { days: weekdays, start: min(a, b) * 1m, end: (max(a, b) + 1) * 1m }
  })

  calendar = Calendar.new(WorkingHours.new(local_zone, shifts, [holiday]), first, first + 72h)
  var worked = calendar.minutes_at(first)
  for minute in 0..72 * 60 {
    at = first + minute * 1m
    expect calendar.minutes_at(at) == worked and calendar.minutes_at(at + 59s) == worked

    wall = local_zone.to_local(at)
    clock_time = wall.time.hour * 1h + wall.time.minute * 1m
    weekday = Weekday.all[wall.date.weekday() - 1]
    is_in_shift =
      shifts.any(shift => shift.days.has(weekday) and shift.start <= clock_time < shift.end)
    if is_in_shift and wall.date != holiday {
      worked += 1
      expect calendar.time_reaching(worked) == at + 1m
    }
  }
}

test "any night is counted on just its own days, once it's written as its error says" (
  days: ShiftDays,
  seed: u64,
) {
  var rng = random.new(seed)
  start = rng.between(12 * 60 + 1, 24 * 60 - 1) * 1m
  end = rng.between(1, 12 * 60) * 1m
  expect WorkingHours.new(Zone.new_utc(), [Shift { days, start, end }]) fails InvalidShift(error)
    and "{error}".ends_with("one until 24h, and a second from 0h on the following days")

  following = days.map(day => Weekday.all[(Int(day) + 1) % 7])
  halves = [Shift { days, start, end: 24h }, Shift { days: following, start: 0h, end }]
  monday = utc("2027-01-04T12:00")
  calendar = Calendar.new(WorkingHours.new(Zone.new_utc(), halves), monday, monday + 7 * 24h)
  for i, day in Weekday.all {
    noon = monday + i * 24h
    expect calendar.minutes_at(noon + 24h) - calendar.minutes_at(noon)
      == if days.has(day) { (24h - start + end) / 1m } else { 0 }
  }
}

test "every one of many shifts and holidays counts" (seed: u64) {
  var rng = random.new(seed)
  monday = utc("2027-01-04T00:00")
  holidays = List.filled_by(rng.below(100), _ => time.date(monday + rng.below(365) * 24h))
  shifts = List.filled_by(1 + rng.below(40), _ => {
    start = rng.below(24) * 1h
    sure_day = Weekday.all[rng.below(7)]
    days = Weekday.all.filter(day => day == sure_day or rng.chance(0.2))
    Shift { days, start, end: start + 1h }
  })

  hours = WorkingHours.new(Zone.new_utc(), shifts, holidays)
  calendar = Calendar.new(hours, monday, monday + 365 * 24h)
  for day in 0..365 {
    midnight = monday + day * 24h
    todays = shifts.filter(shift => shift.days.has(Weekday.all[day % 7]))
    usual = Set.of(todays.map(shift => shift.start)).size * 60
    expect calendar.minutes_at(midnight + 24h) - calendar.minutes_at(midnight)
      == if holidays.has(time.date(midnight)) { 0 } else { usual }
  }
}

test "the first and last days that a zone covers can be counted" {
  always = Shift { days: Weekday.all, start: 0h, end: 24h }
  hours = WorkingHours.new(zone_named(each("Pacific/Auckland", "America/Los_Angeles")), [always])
  expect minutes_between(hours, "0000-01-01T00:00", "0000-01-02T00:00") == 1440
  expect minutes_between(hours, "9999-12-31T00:00", "9999-12-31T23:59") == 1439
}

test "a century is counted promptly in a zone that keeps summer time all year" {
  // This is how RFC 8536 writes such a zone.
  all_summer = zone.parse_posix("EST5EDT,0/0,J365/25") else panic("the rule is valid")
  hours = WorkingHours.new(all_summer, [Shift { days: Weekday.all, start: 9h, end: 17h }])
  expect minutes_between(hours, "1927-01-01T00:00", "2027-01-01T13:30") == 36_525 * 480 + 30
}

test "a working minute is found across a long gap" {
  new_year = utc("2027-01-01T00:00")
  closed = List.filled_by(each(0, 400), day => time.date(new_year + (day + 7) * 24h))
  mondays = Shift { days: [:monday], start: 0h, end: each(1m, 24h) }
  calendar = Calendar.new(
    WorkingHours.new(Zone.new_utc(), [mondays], closed),
    new_year,
    new_year + 420 * 24h,
  )
  for worked in 1..=min(3000, calendar.minutes_at(new_year + 420 * 24h)) {
    at = calendar.time_reaching(worked)
    expect calendar.minutes_at(at) == worked and calendar.minutes_at(at - 1us) == worked - 1
  }
}

test "a time is divided into minutes exactly" (drawn: u32, extra: u32) {
  minute = each(drawn, u32.max_value() - drawn)
  micros = each(0, 255, 256, 59_999_999, extra % 60_000_000)
  expect whole_minutes(u64(minute) * 60_000_000 + u64(micros)) == minute
}
