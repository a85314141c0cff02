// Describes a batch's packed events, for proofs.

part of batch

// Every time in the period fits a word, when it's counted from `start`.
internal spec fn Period.fits(self, start: Int) -> Bool {
  start <= @first.micros() <= @as_of.micros() < start + (1 << 58)
}

spec fn Period.starts_by(self, events: [Event]) -> Bool {
  every event in events { @first <= event.at }
}

spec fn are_known(events: [Event], stage_count: Size) -> Bool {
  every event in events {
    not (event.action is :enter(stage) and Int(stage) >= stage_count)
  }
}

// No event is before the period, or enters an unknown stage.
internal spec fn can_pack(events: [Event], stage_count: Size, period: Period) -> Bool {
  period.starts_by(events) and are_known(events, stage_count)
}

// Events are replayed in order of these keys. Those after `as_of` all tie.
internal spec fn Period.keys(self, events: [Event]) -> [Int] {
  events.map(event => min(event.at.micros(), @as_of.micros() + 1))
}

internal spec fn Period.code_of(self, event: Event) -> Int {
  if event.at > @as_of { return no_stage }

  match event.action {
    :enter(stage) => Int(stage)
    :pause => pause_code
    :resume => resume_code
  }
}

internal spec fn is_word_of(word: u64, event: Event, start: Int, period: Period) -> Bool {
  period.first <= event.at
    and word % (1 << code_bits) == period.code_of(event)
    and word >> code_bits == min(event.at.micros(), period.as_of.micros()) - start
}

// The column that begins at `first_slot` has these events, in order of time.
internal spec fn is_column(
  words: [u64],
  first_slot: Int,
  widths: [u8],
  events: [Event],
  start: Int,
  period: Period,
) -> Bool {
  every row in 0..events.size {
    words.get(first_slot + row_start(widths, row)) is some(word)
      and is_word_of(word, events[source_of(period.keys(events), row)], start, period)
  }
}

spec fn keeps_other_lanes(before: [u64], after: [u64], widths: [u8], lane: Int) -> Bool {
  every row in 0..widths.size {
    every other in 0..Int(widths[row]) {
      other == lane
        or after.get(other + row_start(widths, row)) == before.get(other + row_start(widths, row))
    }
  }
}

proof fn columns_stay(
  before: [u64],
  after: [u64],
  group: Group,
  widths: [u8],
  leads: [[Event]],
  lane: Int,
  start: Int,
  period: Period,
) {
  require group.fits(widths, leads) and keeps_other_lanes(before, after, widths, lane)
  claim every k in 0..Int(widths[0]) {
    if k != lane and is_column(before, k, widths, leads[group.leads[k]], start, period) {
      is_column(after, k, widths, leads[group.leads[k]], start, period)
    }
  }
}

internal spec fn Batch.has_packed(self, group: Group, leads: [[Event]], period: Period) -> Bool {
  widths = group.rows_in(@widths)
  group.fits(widths, leads) and every lane in 0..Int(widths[0]) {
    is_column(
      @words,
      group.first_slot + lane,
      widths,
      leads[group.leads[lane]],
      @start.micros(),
      period,
    )
  }
}

internal proof fn group_stays_packed(before: Batch, after: Batch, group: Group, period: Period) {
  require before.has_packed(group, before.leads, period)
  require after.widths == before.widths and after.start == before.start
  require every slot in 0..min(before.words.size, group.first_slot + group.slot_count) {
    slot < after.words.size and after.words[slot] == before.words[slot]
  }

  claim after.has_packed(group, before.leads, period)
}

// In `repack_short`, the number of smaller keys is an event's place.
proof fn place_by_smaller_keys(times: [Int], i: Int, smaller: u16) {
  require 0 <= i < times.size <= lane_count
  require every k in 0..lane_count {
    has_bit(u64(smaller), k)
      == (k < times.size and (times[k] < times[i] or (times[k] == times[i] and k < i)))
  }

  claim smaller.count_ones() == place_of(times, i)

  counting.bits_add_up(smaller)
  prove every end in 0..=times.size {
    counting.count_bits(smaller, end)
      == counting.count_under(times, times[i], end) + count_at(times, times[i], min(i, end))
  }

  prove every end in times.size..=lane_count {
    counting.count_bits(smaller, end) == counting.count_bits(smaller, times.size)
  }
}
