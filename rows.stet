// A group's events, unpacked for the lanes, and the steps that work on a row of them.

import masks { Lane16, Lane64 }
import ./batch { Batch, Group, code_bits, lane_count }
import ./calendar { Calendar, minutes_per_day, whole_minutes }
import ./rules { max_stages }

// A group's slots are scanned this many at a time, so scratch lists are padded to a multiple of it.
internal const block_size = 64

// One group's codes, and its times in working minutes, with slots counted from the group's first.
// Each group reuses them, so that they stay in the nearest cache. Only `unpack` needs `days`.
internal data Rows { codes: List<u8>, minutes: List<u32>, days: List<u32> }
  where codes.size == minutes.size

// How many slots a list needs to serve any of the groups.
internal fn scratch_size(batch: Batch) -> Size {
  (Int(batch.groups.first()?.slot_count else 0) + lane_count).round_up(block_size)
}

internal fn Rows.new(size: Size) -> Rows {
  Rows { codes: List.filled(size, 0), minutes: List.filled(size, 0), days: List.filled(size, 0) }
}

internal simd fn Rows.unpack(edit self, batch: Batch, group: Group, calendar: Calendar) {
  stored = batch.words[group.first_slot..]
  edit codes = @codes[..]
  edit days = @days[..]
  edit minutes = @minutes[..]
  for slot in 0..Int(group.slot_count) by lane_count {
    words = stored[slot..slot + lane_count]
    var row_codes = [u8(0); lane_count], row_minutes = [u32(0); lane_count]
    for k in 0..lane_count { row_codes[k] = u8.wrap(words[k]) % (1 << code_bits) }
    for k in 0..lane_count { row_minutes[k] = whole_minutes(words[k] >> code_bits) }
    var row_days = [u32(0); lane_count]
    for k in 0..lane_count { row_days[k] = row_minutes[k] / minutes_per_day }
    for k in 0..lane_count { row_minutes[k] %= minutes_per_day }
    store_row(edit codes, slot, row_codes)
    store_row(edit days, slot, row_days)
    store_row(edit minutes, slot, row_minutes)
  }

  calendar.to_working_minutes(days[..group.slot_count], edit minutes[..group.slot_count])
}

// Loads the row at a slot. The lanes whose leads have run out of events get `filler`.
internal inline fn load_row(column: [u8], slot: Size, width: u8, filler: u8) -> [u8; lane_count] {
  stored = column[slot..slot + lane_count]
  var row = [filler; lane_count]
  for k in 0..lane_count {
    row[k] = if u8(k) < width { stored[k] } else { filler }
  }

  row
}

// The lanes past the row's width land in later slots, which later rows overwrite.
internal inline fn store_row<T: Plain>(edit column: [T], slot: Size, row: [T; lane_count]) {
  edit stored = column[slot..slot + lane_count]
  for k in 0..lane_count { stored[k] = row[k] }
}

// Looks up each lane's stage in a table. Any code that isn't a stage gets `other`.
internal inline fn look_up<T: Plain>(
  by_stage: [T; max_stages],
  codes: [u8; lane_count],
  other: T,
) -> [T; lane_count] {
  var row = [other; lane_count]
  for k in 0..lane_count {
    // Both sides of the `if` are computed, so the index has to be in range either way.
    row[k] = if codes[k] < max_stages { by_stage[Int(codes[k] & (max_stages - 1))] } else { other }
  }

  row
}

// Visits the lanes that pass a test. The test runs on all of them at once.
internal inline fn each_lane_where(is_set: fn(Lane16) -> Bool, visit: fn(Lane16)) {
  each_bit(masks.bitmask_x16(is_set), k => visit(k))
}

internal inline fn each_bit(mask: u64, visit: fn(Lane64)) {
  var rest = mask
  while rest != 0 {
    visit(masks.first_set_bit(rest))
    rest = masks.clear_first_set_bit(rest)
  }
}
