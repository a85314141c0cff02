// A group's events, unpacked for the lanes, and the steps that work on a row of them.

import masks { Lane16 }
import ./batch { Batch, Event, Group, code_bits, is_column, lane_count, row_start }
import ./calendar { Calendar, micros_per_minute, minutes_per_day, whole_minutes }
import ./model { Lead, Step }
import ./replay { Setting }
import ./rules { max_stages }

// A group's slots are scanned this many at a time, so scratch lists are padded to a multiple of it.
internal const block_size = 64

// One group's codes, and its times in working minutes, with slots counted from the group's first.
// Each group reuses them, so that they stay in the nearest cache. Only `unpack` needs `days`.
internal data Rows { codes: List<u8>, minutes: List<u32>, days: List<u32> }
  where codes.size == minutes.size

// How many slots a list needs to serve any of the groups.
internal fn scratch_size(batch: Batch) -> Size {
  (Int(batch.groups.first()?.slot_count else 0) + lane_count).round_up(block_size)
}

internal fn Rows.new(size: Size) -> Rows {
  Rows { codes: List.filled(size, 0), minutes: List.filled(size, 0), days: List.filled(size, 0) }
}

spec fn minute_in(word: u64) -> Int { Int(word >> code_bits) / micros_per_minute }

// Each slot has its word's code, and the working minutes that had ended by its word's time.
internal spec fn Rows.has_words(self, words: [u64], group: Group, calendar: Calendar) -> Bool {
  every slot in 0..Int(group.slot_count) {
    slot < @codes.size
      and words.get(group.first_slot + slot) is some(word)
      and @codes[slot] == word % (1 << code_bits)
      and (not calendar.covers(minute_in(word))
        or @minutes[slot] == calendar.worked_by(minute_in(word)))
  }
}

// The lane has all of this lead's steps, and their time never goes back.
internal spec fn Rows.has_lead(self, widths: [u8], lane: Int, lead: Lead) -> Bool {
  lead.is_in_order() and lane >= 0 and every row in 0..widths.size {
    slot = row_start(widths, row) + lane
    if lane < widths[row] {
      slot < @codes.size
        and @codes[slot] == lead.step(row).code
        and @minutes[slot] == lead.step(row).minute
    } else {
      row >= lead.steps.size
    }
  }
}

internal proof fn lane_has_its_lead(
  rows: Rows,
  batch: Batch,
  group: Group,
  leads: [[Event]],
  setting: Setting,
  lane: Int,
) {
  spec widths = group.rows_in(batch.widths)

  require batch.start == setting.calendar.start and batch.has_packed(group, leads, setting.period)
  require rows.has_words(batch.words, group, setting.calendar) and 0 <= lane < widths[0]

  claim rows.has_lead(widths, lane, Lead.of(leads[group.leads[lane]], setting))

  spec events = leads[group.leads[lane]]
  model.steps_are_events(events, setting)
  model.steps_are_in_order(events, setting)
}

internal simd fn Rows.unpack(edit self, batch: Batch, group: Group, calendar: Calendar) {
  claim @has_words(batch.words, group, calendar)

  stored = batch.words[group.first_slot..]
  edit codes = @codes[..]
  edit days = @days[..]
  edit minutes = @minutes[..]
  for slot in 0..Int(group.slot_count) by lane_count {
    invariant every i in 0..slot {
      i < stored.size
        and i < codes.size
        and i < days.size
        and is_split(stored[i], codes[i], days[i], minutes[i])
    }

    (row_codes, row_days, row_minutes) = split_words(stored[slot..slot + lane_count])
    store_row(edit codes, slot, row_codes)
    store_row(edit days, slot, row_days)
    store_row(edit minutes, slot, row_minutes)
  }

  calendar.to_working_minutes(days[..group.slot_count], edit minutes[..group.slot_count])
}

spec fn is_split(word: u64, code: u8, day: u32, minute: u32) -> Bool {
  code == word % (1 << code_bits)
    and (minute_in(word) > u32.max_value() or day * minutes_per_day + minute == minute_in(word))
}

// Returns a row's codes, its days, and its minutes of those days.
inline fn split_words(words: [u64]) -> ([u8; lane_count], [u32; lane_count], [u32; lane_count]) {
  require words.size == lane_count
  claim every k in 0..lane_count { is_split(words[k], result.0[k], result.1[k], result.2[k]) }

  var row_codes = [u8(0); lane_count], row_minutes = [u32(0); lane_count]
  for k in 0..lane_count { row_codes[k] = u8.wrap(words[k]) % (1 << code_bits) }
  for k in 0..lane_count { row_minutes[k] = whole_minutes(words[k] >> code_bits) }
  var row_days = [u32(0); lane_count]
  for k in 0..lane_count { row_days[k] = row_minutes[k] / minutes_per_day }
  for k in 0..lane_count { row_minutes[k] %= minutes_per_day }
  (row_codes, row_days, row_minutes)
}

// Loads the row at a slot. The lanes whose leads have run out of events get `filler`.
internal inline fn load_row(column: [u8], slot: Size, width: u8, filler: u8) -> [u8; lane_count] {
  stored = column[slot..slot + lane_count]
  var row = [filler; lane_count]
  for k in 0..lane_count {
    row[k] = if u8(k) < width { stored[k] } else { filler }
  }

  row
}

// The lanes past the row's width land in later slots, which later rows overwrite.
internal inline fn store_row<T: Plain>(edit column: [T], slot: Size, row: [T; lane_count]) {
  claim slot + lane_count <= column.size and every i in 0..column.size {
    identical(
      column[i],
      if slot <= i < slot + lane_count { row[i - slot] } else { (old column)[i] },
    )
  }

  edit stored = column[slot..slot + lane_count]
  for k in 0..lane_count { stored[k] = row[k] }
}

// Looks up each lane's stage in a table. Any code that isn't a stage gets `other`, unlike in
// the clocks' `look_up_wrapped`.
internal inline fn look_up_or<T: Plain>(
  by_stage: [T; max_stages],
  codes: [u8; lane_count],
  other: T,
) -> [T; lane_count] {
  var row = [other; lane_count]
  for k in 0..lane_count {
    // Both sides of the `if` are computed, so the index has to be in range either way.
    row[k] = if codes[k] < max_stages { by_stage[Int(codes[k] & (max_stages - 1))] } else { other }
  }

  row
}

// Visits the lanes that pass a test. The test runs on all of them at once.
internal inline fn each_lane_where(is_set: fn(Lane16) -> Bool, visit: fn(Lane16)) {
  var rest = u64(masks.bitmask_x16(is_set))
  while rest != 0 {
    visit(masks.first_set_bit(rest))
    rest = masks.clear_first_set_bit(rest)
  }
}
