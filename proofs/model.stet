// Facts about the plain replay.

part of model

// A late event's step is the one that ends every lead, so it makes no difference if it's left out.
internal proof fn steps_are_events(events: [Event], setting: Setting) {
  spec keys = setting.period.keys(events)
  claim every n in 0..events.size {
    Lead.of(events, setting).step(n) == Step.of(events[source_of(keys, n)], setting)
  } by {
    counting.sorted_at(keys, n, setting.period.as_of.micros() + 1)
  }
}

internal proof fn steps_are_in_order(events: [Event], setting: Setting) {
  spec keys = setting.period.keys(events)
  spec lead = Lead.of(events, setting)

  require every n in 0..events.size { events[source_of(keys, n)].at >= setting.period.first }

  claim lead.is_in_order()

  steps_are_events(events, setting)
  prove every n in 0..lead.steps.size {
    0 <= lead.step(n).minute <= lead.step(n + 1).minute <= lead.tables.end_minute
  } by {
    spec next = min(n + 1, events.size - 1)
    counting.sorted_keys_rise(keys, next)
    later_events_have_later_steps(
      events[source_of(keys, n)],
      events[source_of(keys, next)],
      setting,
    )
  }
}

proof fn later_events_have_later_steps(event: Event, later: Event, setting: Setting) {
  spec as_of = setting.period.as_of

  require setting.period.first <= event.at and (event.at <= later.at or as_of <= later.at)

  claim 0
    <= Step.of(event, setting).minute
    <= Step.of(later, setting).minute
    <= setting.clocks.end_minute

  spec calendar = setting.calendar
  spec middle = calendar.minute_of(min(later.at, as_of))
  time_never_goes_back(calendar, calendar.minute_of(min(event.at, as_of)), middle)
  time_never_goes_back(calendar, middle, calendar.minute_of(as_of))
}

internal proof fn late_events_are_ignored(events: [Event], size: Int, setting: Setting) {
  require 0 <= size <= events.size
  require every i in size..events.size { events[i].at > setting.period.as_of }
  claim identical(Lead.of(events[..size], setting), Lead.of(events, setting))

  spec keys = setting.period.keys(events)
  spec late = setting.period.as_of.micros() + 1
  prove setting.period.keys(events[..size]) == keys[..size]
  counting.last_keys_stay_last(keys, size, late)
  prove Lead.of(events[..size], setting).steps == Lead.of(events, setting).steps
}
