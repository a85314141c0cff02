// Lays out leads' events so that one vector load fetches the next event of 16 leads.
//
// A batch's leads are sorted by how many events they have, and cut into groups of 16, with a lead
// in each lane. A group's row n has each lead's nth event. Since the longest leads come first, the
// lanes that have run out are always the last ones, and rows are stored without them.
//
//     lane   0  1  2
//     row 0  c0 a0 b0
//     row 1  c1 a1       is stored as  c0 a0 b0 c1 a1 c2,  with the widths 3, 2, 1 and 0.
//     row 2  c2

import hint
import masks { Lane16, Lane64 }
import parallel
import cpu/simd512
import ./calendar { Calendar, whole_minutes }
import ./rules { StageId, max_stages }

pub type Action = enter(StageId) | pause | resume

pub data Event { at: Moment, action: Action }

// An event has a StageId that these rules don't, so it must have come from other rules.
pub data UnknownStage { lead: Int }

UnknownStage is Shown {
  fn text(self) -> Text { "lead {@lead} enters a stage that isn't in the rules" }
}

// Checks every event, and returns the time of the earliest, or `as_of` if that's earlier.
internal fn check_events(leads: [List<Event>], stage_count: Size, as_of: Moment) -> Moment
    fails UnknownStage {
  by_batch = parallel.filled_by(leads.size.ceil_div(leads_per_batch), batch => {
    var earliest = as_of
    for position, lead in leads.chunk_up_to(batch, leads_per_batch) {
      for event in lead {
        if event.action is :enter(stage) and Int(stage) >= stage_count {
          fail UnknownStage { lead: batch * leads_per_batch + position }
        }

        earliest = min(earliest, event.at)
      }
    }

    earliest
  })

  by_batch.min() else as_of
}

internal const lane_count = 16

// That's enough to find groups of similar length, and few enough to pack inside a core's cache.
internal const leads_per_batch = 4096

// Columns are scanned this many items at a time, and so are padded to a multiple of it.
internal const block_size = 64

// An action is stored as a byte, which for :enter is the stage's number. A lead is in `no_stage`
// until its first :enter, and the replay ends by moving it there again.
internal const no_stage: u8 = 16
internal const pause_code: u8 = 17
internal const resume_code: u8 = 18

// An event is stored as a word, with its code in the low bits. The rest are its microseconds from
// the calendar's start, of which 8,000 years take 58 bits.
const code_bits = 5

inline fn word_of(micros: Int, code: u8) -> u64 { (u64.wrap(micros) <<% code_bits) | u64(code) }

// `leads` has each lane's position in the batch. `first_row` is an index into the batch's `widths`,
// and the group's rows are followed there by an empty one.
internal data Group {
  leads: [u16; lane_count],
  first_slot: Size,
  slot_count: Size,
  first_row: Size,
  row_count: Size,
}

// A slot is an index into `words`. They end with spare ones, so that a whole vector can be loaded
// from any slot.
internal data Batch {
  first_lead: Size,
  lead_count: Size,
  start: Moment,
  groups: List<Group> = [],
  widths: List<u8> = [],
  words: List<u64>,
}

internal inline fn Batch.time_at(self, slot: Size) -> Moment {
  @start + Int(@words[slot] >> code_bits) * 1us
}

internal inline fn Batch.widths_of(self, group: Group) -> [u8] {
  @widths[group.first_row..group.first_row + group.row_count + 1]
}

// Events are expected from `first` on, and stored as times from `start`, which is no later.
internal data Period { start: Moment, first: Moment, as_of: Moment }

// Packs each lead's events in order of time. Any that are after `as_of` become moves to `no_stage`
// at that time. Returns none if an event is before the period, or enters an unknown stage.
internal simd fn Batch.pack(
  leads: [List<Event>],
  first_lead: Size,
  stage_count: Size,
  period: Period,
) -> Batch? {
  require leads.size <= leads_per_batch, stage_count <= max_stages

  simd512.enable()

  (order, slot_count) = longest_first(leads)
  var words = List.filled(slot_count + lane_count, u64(0))
  var groups = List<Group>(), widths = List<u8>(), row_starts = List<u32>()
  groups.reserve_exact(order.size.ceil_div(lane_count))

  var slot: Size = 0, codes_seen: u32 = 0
  for first in 0..order.size by lane_count {
    members = order[first..].first_items(lane_count)
    first_slot = slot
    first_row = widths.size
    row_count = leads[members[0]].size

    // Each lead, from the shortest, ends the rows that are as wide as its lane.
    row_starts.clear()
    var width = members.size
    while row_starts.size < row_count {
      for _ in row_starts.size..leads[members[width - 1]].size {
        widths.push(u8(width))
        row_starts.push(u32(slot))
        slot += width
      }

      width -= 1
    }

    widths.push(0)
    var lanes = [u16(0); lane_count]
    lanes[..members.size].copy_from(members)
    groups.push(Group {
      leads: lanes,
      first_slot,
      slot_count: slot - first_slot,
      first_row,
      row_count,
    })

    codes_seen |= try pack_group(edit words, row_starts, leads, order[first..], period)
  }

  if u16.wrap(codes_seen) >= 1 << stage_count { return none }
  Batch { first_lead, lead_count: leads.size, start: period.start, groups, widths, words }
}

// Returns the positions of the leads that have events, and how many events there are.
fn longest_first(leads: [List<Event>]) -> (List<u16>, Size) {
  // It's a counting sort, in which the few leads that are this long share a bucket.
  long = 63
  var places = [0; 64], event_count: Size = 0
  for lead in leads {
    places[min(lead.size, long)] += 1
    event_count += lead.size
  }

  var taken = 0
  for size in reverse 0..=long { (places[size], taken) = (taken, taken + places[size]) }

  var order = List.filled(leads.size, u16(0))
  for position, lead in leads {
    edit place = places[min(lead.size, long)]
    order[place] = u16(position)
    place += 1
  }

  order[..places[long]].sort_by(position => -leads[position].size)
  order.truncate(places[1])
  (order, event_count)
}

// Packs the first leads of `order`, and returns a bit for each code that they have.
simd fn pack_group(
  edit words: [u64],
  row_starts: [u32],
  leads: [List<Event>],
  order: [u16],
  period: Period,
) -> u32? {
  simd512.enable()
  hint.no_inline()
  start = period.start.micros()
  var codes_seen: u32 = 0, out_of_order: u64 = 0
  for lane in 0..min(lane_count, order.size) {
    if order.get(lane + lane_count) is some(upcoming) {
      events = leads[upcoming][..]
      events.prefetch(0)
      events.prefetch(events.size / 2)
      events.prefetch(events.size - 1)
    }

    // This supposes that the events are in order and inside the period, and checks as it goes.
    events = leads[order[lane]][..]
    slots = row_starts[..events.size]
    edit column = words[lane..]
    var previous = period.first.micros() - start, steps_back = 0
    for row, event in events {
      code = event.action.code()
      codes_seen |= u32(1) << code
      micros = event.at.micros() - start
      steps_back += Int(u64.wrap(micros) < u64.wrap(previous))
      previous = micros
      column[slots[row]] = word_of(micros, code)
    }

    is_late = u64.wrap(previous) > u64.wrap(period.as_of.micros() - start)
    out_of_order |= u64((steps_back > 0) | is_late) << lane
  }

  var is_inside = true
  each_bit(out_of_order, lane => {
    events = leads[order[lane]][..]
    is_inside &= if events.size <= lane_count {
      repack_short(edit words[lane..], row_starts, events, period)
    } else {
      repack_long(edit words[lane..], row_starts, events, period)
    }
  })

  if is_inside { codes_seen } else { none }
}

inline fn Period.word_for(self, event: Event) -> u64 {
  code = if event.at > @as_of { no_stage } else { event.action.code() }
  word_of(min(event.at, @as_of).micros() - @start.micros(), code)
}

// These two sort a lead's events into its column, and return false if one is before the period.
// Here an event's row is the number of smaller keys, which takes no branch to count.
inline fn repack_short(
  edit column: [u64],
  row_starts: [u32],
  events: [Event],
  period: Period,
) -> Bool {
  require events.size <= lane_count

  var keys = [Int.max_value(); lane_count]
  for i, event in events {
    if event.at < period.first { return false }
    micros = min(event.at.micros(), period.as_of.micros() + 1) - period.start.micros()
    keys[i] = micros * lane_count + i
  }

  for i, event in events {
    key = keys[i]
    column[row_starts[masks.bitmask_x16(k => keys[k] < key).count_ones()]] = period.word_for(event)
  }

  true
}

fn repack_long(edit column: [u64], row_starts: [u32], events: [Event], period: Period) -> Bool {
  sorted = events.sorted_by(event => event.at)
  if sorted[0].at < period.first { return false }
  for row, event in sorted { column[row_starts[row]] = period.word_for(event) }
  true
}

// A `match` would compile to branches, which pauses make hard to predict.
inline fn Action.code(self) -> u8 {
  other = if self is :resume { resume_code } else { pause_code }
  if self is :enter(stage) { u8(stage) } else { other }
}

// One group's codes, and its times in working minutes, with slots counted from the group's first.
// Each group reuses them, so that they stay in the nearest cache.
internal data Rows { codes: List<u8>, minutes: List<u32>, scratch: List<u32> }
  where codes.size == minutes.size

// How many slots a list needs to serve any of the groups.
internal fn Batch.scratch_size(self) -> Size {
  ((@groups.first()?.slot_count else 0) + lane_count).round_up(block_size)
}

internal fn Rows.new(size: Size) -> Rows {
  Rows { codes: List.filled(size, 0), minutes: List.filled(size, 0), scratch: List.filled(size, 0) }
}

internal simd fn Rows.unpack(edit self, batch: Batch, group: Group, calendar: Calendar) {
  simd512.enable()
  stored = batch.words[group.first_slot..]
  edit codes = @codes[..]
  edit minutes = @minutes[..]
  for slot in 0..group.slot_count by lane_count {
    words = stored[slot..slot + lane_count]
    var row_codes = [u8(0); lane_count], row_minutes = [u32(0); lane_count]
    for k in 0..lane_count { row_codes[k] = u8.wrap(words[k]) % (1 << code_bits) }
    for k in 0..lane_count { row_minutes[k] = whole_minutes(words[k] >> code_bits) }
    store_row(edit codes, slot, row_codes)
    store_row(edit minutes, slot, row_minutes)
  }

  size = group.slot_count.round_up(lane_count)
  calendar.to_working_minutes(edit minutes[..size], edit @scratch[..size])
}

// Loads the row at a slot. The lanes whose leads have run out of events get `filler`.
internal inline fn load_row(column: [u8], slot: Size, width: u8, filler: u8) -> [u8; lane_count] {
  stored = column[slot..slot + lane_count]
  var row = [filler; lane_count]
  for k in 0..lane_count {
    row[k] = if u8(k) < width { stored[k] } else { filler }
  }

  row
}

// The lanes past the row's width land in later slots, which later rows overwrite.
internal inline fn store_row<T: Plain>(edit column: [T], slot: Size, row: [T; lane_count]) {
  edit stored = column[slot..slot + lane_count]
  for k in 0..lane_count { stored[k] = row[k] }
}

// Looks up each lane's stage in a table. Any code that isn't a stage gets `other`.
internal inline fn look_up<T: Plain>(
  by_stage: [T; max_stages],
  codes: [u8; lane_count],
  other: T,
) -> [T; lane_count] {
  var row = [other; lane_count]
  for k in 0..lane_count {
    // Both sides of the `if` are computed, so the index has to be in range either way.
    row[k] = if codes[k] < max_stages { by_stage[Int(codes[k] & (max_stages - 1))] } else { other }
  }

  row
}

// Visits the lanes that pass a test. The test runs on all of them at once.
internal inline fn each_lane_where(is_set: fn(Lane16) -> Bool, visit: fn(Lane16)) {
  each_bit(masks.bitmask_x16(is_set), k => visit(k))
}

internal inline fn each_bit(mask: u64, visit: fn(Lane64)) {
  var rest = mask
  while rest != 0 {
    visit(masks.first_set_bit(rest))
    rest = masks.clear_first_set_bit(rest)
  }
}

// Makes one list, in which each batch writes its own part. `blank` should be all zeros, since only
// then is a long list quick to fill.
internal inline fn join_batches<T: Plain>(
  batch_count: Size,
  blank: T,
  size_of: fn(Size) -> Size,
  write: pure fn(Size, edit [T]),
) -> List<T> {
  var bounds = List.filled(batch_count + 1, 0)
  for i in 0..batch_count { bounds[i + 1] = bounds[i] + size_of(i) }

  var joined = List.filled(bounds[batch_count], blank)
  if not joined.is_empty() {
    parallel.parts(edit joined, bounds, (i, edit out) => write(i, edit out))
  }

  joined
}
