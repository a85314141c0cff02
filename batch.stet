// Lays out leads' events so that one vector load fetches the next event of 16 leads.
//
// A batch's leads are sorted by how many events they have, and cut into groups of 16, with a lead
// in each lane. A group's row n has each lead's nth event. Since the longest leads come first, the
// lanes that have run out are always the last ones, and rows are stored without them.
//
//     lane   0  1  2
//     row 0  c0 a0 b0
//     row 1  c1 a1       is stored as  c0 a0 b0 c1 a1 c2,  with the widths 3, 2, 1 and 0.
//     row 2  c2

part proofs/layout, proofs/packing

import masks
import parallel
import ./proofs/counting { count_at, place_of, source_of, start_of }
import ./rules { StageId, max_stages }

pub type Action = enter(StageId) | pause | resume

pub data Event { at: Moment, action: Action }

// An event has a StageId that these rules don't, so it must have come from other rules.
pub data UnknownStage { lead: Int }

UnknownStage is Shown {
  fn text(self) -> Text { "lead {@lead} enters a stage that isn't in the rules" }
}

inline fn Event.is_unknown(self, stage_count: Size) -> Bool {
  (@action.code() >= stage_count) & (@action.code() < no_stage)
}

// Checks every event, and returns the time of the earliest, or `as_of` if that's earlier.
internal fn check_events(leads: [List<Event>], stage_count: Size, as_of: Moment) -> Moment
    fails UnknownStage {
  by_batch = parallel.filled_by(leads.size.ceil_div(max_batch_size), batch => {
    var earliest = as_of
    for position, lead in leads.chunk_up_to(batch, max_batch_size) {
      for event in lead {
        if event.is_unknown(stage_count) {
          fail UnknownStage { lead: batch * max_batch_size + position }
        }

        earliest = min(earliest, event.at)
      }
    }

    earliest
  })

  by_batch.min() else as_of
}

internal const lane_count = 16

// That's enough to find groups of similar length, and few enough to pack inside a core's cache.
internal const max_batch_size = 4096

// An action is stored as a byte, which for :enter is the stage's number. A lead is in `no_stage`
// until its first :enter, and the replay ends by moving it there again.
internal const no_stage: u8 = 16
internal const pause_code: u8 = 17
internal const resume_code: u8 = 18

// An event is stored as a word, with its code in the low bits. The rest are its microseconds from
// the calendar's start, of which 8,000 years take 58 bits.
internal const code_bits = 5

inline fn word_of(micros: u64, code: u8) -> u64 {
  claim if micros < 1 << 58 and code < 1 << code_bits {
    result >> code_bits == micros and result % (1 << code_bits) == code
  }

  (micros <<% code_bits) | u64(code)
}

// `leads` has each lane's position in the batch. `first_row` is an index into the batch's `widths`,
// and the group's rows are followed there by an empty one.
internal data Group {
  leads: [u16; lane_count],
  first_slot: u32,
  slot_count: u32,
  first_row: u32,
  row_count: u32,
}

// A slot is an index into `words`. They end with spare ones, so that a whole vector can be loaded
// from any slot.
internal data Batch {
  first_lead: Size,
  lead_count: Size,
  slot_count: Size,
  start: Moment,
  groups: List<Group> = [],
  widths: List<u8> = [],
  words: List<u64>,
  leads: ProofOnly<List<[Event]>>,
  // The leads that have events, lane by lane and group by group.
  order: ProofOnly<List<u16>>,
}

internal inline fn Batch.time_at(self, slot: Size) -> Moment {
  @start + Int(@words[slot] >> code_bits) * 1us
}

internal inline fn Batch.widths_of(self, group: Group) -> [u8] {
  @widths[group.first_row..group.first_row + group.row_count + 1]
}

// Drops the last events if they're after `as_of`, so that they take no slots. One that enters an
// unknown stage stays, to be refused.
internal inline fn trim_late(events: [Event], stage_count: Size, as_of: Moment) -> [Event] {
  claim result.is_prefix_of(events) and every i in result.size..events.size {
    events[i].at > as_of and not events[i].is_unknown(stage_count)
  }

  var size = events.size
  while size > 0 and events[size - 1].at > as_of and not events[size - 1].is_unknown(stage_count) {
    size -= 1
  }

  events[..size]
}

// Gives each lead its lane. The words are left for `pack_group`.
internal fn Batch.lay_out(leads: [[Event]], first_lead: Size, start: Moment) -> Batch {
  require leads.size <= max_batch_size
  claim result.is_laid_out(leads) and result.start == start and result.first_lead == first_lead
  claim identical(result.leads, leads)

  order = longest_first(leads)
  var groups = List<Group>(), widths = List<u8>(), slot: u32 = 0
  groups.reserve_exact(order.size.ceil_div(lane_count))
  for position in 0..order.size.ceil_div(lane_count) {
    invariant groups.size == position and are_apart(groups)
    invariant every i, each in groups {
      each.first_slot + each.slot_count <= slot
        and each.fits(each.rows_in(widths), leads)
        and each.follows(each.rows_in(widths), order, i * lane_count)
    }

    spec before = widths
    group = Group.new(leads, order.chunk_up_to(position, lane_count), slot, edit widths)
    prove every each in groups { each.rows_in(widths) == each.rows_in(before) }
    groups.push(group)
    slot += group.slot_count
  }

  widths.shrink_to_fit()
  var batch = Batch {
    first_lead,
    lead_count: leads.size,
    slot_count: slot,
    start,
    groups,
    widths,
    words: [],
    leads: proof_only(leads),
    order: proof_only(order),
  }

  batch.words.reserve_exact(batch.slot_count + lane_count)
  batch
}

// Adds the group's rows to `widths`.
inline fn Group.new(
  leads: [[Event]],
  members: [u16],
  first_slot: u32,
  edit widths: List<u8>,
) -> Group {
  proved require 0 < members.size <= lane_count and is_longest_first(members, leads)
  claim result.first_slot == first_slot and (old widths).is_prefix_of(widths)
  claim result.fits(result.rows_in(widths), leads)
    and result.follows(result.rows_in(widths), members, 0)

  var group = Group {
    leads: [0; lane_count],
    first_slot,
    slot_count: 0,
    first_row: u32(widths.size),
    row_count: 0,
  }

  spec var rows: [u8] = []
  for lane, lead in reverse members {
    invariant widths == old widths + rows and rows.size == group.row_count
    invariant rows.size == if lane < members.size { leads[members[lane]].size } else { 0 }
    invariant rows.sum() == group.slot_count + lane * rows.size
    invariant every width in rows { lane < width <= members.size }
    invariant every done in lane..members.size {
      group.leads[done] == members[done]
        and every row in 0..rows.size { (done < rows[row]) == (row < leads[members[done]].size) }
    }

    size = u32(leads[lead].size)
    spec rows += repeated_byte(u8(lane + 1), size - group.row_count)
    if size > group.row_count { widths.grow_by(size - group.row_count, u8(lane + 1)) }
    group.leads[lane] = lead
    group.row_count = size
    group.slot_count += size
  }

  widths.push(0)
  prove group.rows_in(widths) == rows + [0]
  proof rows_add_up(rows + [0], rows.size)
  group
}

// Returns the positions of the leads that have events.
fn longest_first(leads: [[Event]]) -> List<u16> {
  claim is_longest_first(result, leads) and lists_each_once(result, leads)

  // It's a counting sort, in which the few leads that are this long share a bucket.
  long = 63
  spec keys = leads.map(lead => -min(lead.size, long))
  var places = [0; 64], taken = 0
  for position, lead in leads {
    invariant every size in 0..=long { places[size] == count_at(keys, -size, position) }

    places[min(lead.size, long)] += 1
  }

  proof counting.first_start(keys, -long)
  for size in reverse 0..long + 1 {
    invariant taken == start_of(keys, 1 - size)
    invariant every each in 0..=long {
      places[each]
        == if each < size { count_at(keys, -each, keys.size) } else { start_of(keys, -each) }
    }

    proof counting.next_start(keys, -size)
    (places[size], taken) = (taken, taken + places[size])
  }

  proof counting.places_are_filled(keys)
  var order = List.filled(leads.size, u16(0))
  for position, lead in leads {
    invariant every size in 0..=long {
      places[size] == start_of(keys, -size) + count_at(keys, -size, position)
    }

    invariant order.size == leads.size and every i in 0..position { order[place_of(keys, i)] == i }

    edit place = places[min(lead.size, long)]
    prove place == place_of(keys, position)
    order[place] = u16(position)
    place += 1
  }

  proof counting.next_start(keys, -long)
  proof counting.next_start(keys, -1)
  prove every i in 0..order.size { order[i] == source_of(keys, i) }
  spec counted = order
  order[..places[long]].sort_by(position => -leads[position].size)
  proof sorted_by_size(leads, keys, counted, order)
  order.truncate(places[1])
  order
}

// Events are expected from `first` on, which can't be before the batch's start.
internal data Period { first: Moment, as_of: Moment }

// Packs the next group's events in order of time. Any that are after `as_of` become moves to
// `no_stage` at that time. Returns false if one is before the period, or enters an unknown stage.
internal simd fn Batch.pack_group(
  edit self,
  position: Size,
  leads: [[Event]],
  stage_count: Size,
  period: Period,
) -> Bool {
  require stage_count <= max_stages
  proved require period.fits(@start.micros()) and position < @groups.size
  proved require @groups[position].fits(@groups[position].rows_in(@widths), leads)
  claim if result { @has_packed(@groups[position], leads, period) }
  claim result == every lane in 0..Int(@groups[position].rows_in(@widths)[0]) {
    can_pack(leads[@groups[position].leads[lane]], stage_count, period)
  }

  // The earlier groups are left alone.
  claim every slot in 0..min(old @words.size, @groups[position].first_slot) {
    slot < @words.size and @words[slot] == (old @words)[slot]
  }

  group = @groups[position]
  widths = @widths[group.first_row..group.first_row + group.row_count + 1]
  @words.grow_to(Int(group.first_slot) + group.slot_count + lane_count, 0)
  edit words = @words[group.first_slot..]

  next = @groups[min(position + 1, @groups.size - 1)]
  after_next = @groups[min(position + 2, @groups.size - 1)]
  start = @start.micros()
  var codes_seen: u32 = 0, out_of_order: u64 = 0
  proof zero_has_no_bits()
  for lane, lead in group.leads[..widths[0]] {
    invariant every k in lane..64 { not has_bit(out_of_order, k) }
    invariant are_all_known(codes_seen, stage_count)
      == every k in 0..lane { are_known(leads[group.leads[k]], stage_count) }
    invariant every k in 0..lane {
      has_bit(out_of_order, k) or period.starts_by(leads[group.leads[k]])
    }

    invariant every k in 0..lane {
      has_bit(out_of_order, k) or is_column(words, k, widths, leads[group.leads[k]], start, period)
    }

    leads.prefetch(after_next.leads[lane])
    prefetch_events(leads[next.leads[lane]])

    spec before = words
    is_packed = pack_in_order(edit words, lane, widths, leads[lead], start, period, edit codes_seen)
    proof columns_stay(before, words, group, widths, leads, lane, start, period)
    proof set_bit_if(out_of_order, lane, not is_packed)
    out_of_order |= if is_packed { 0 } else { u64(1) <<% lane }
  }

  while out_of_order != 0 {
    invariant every k in Int(widths[0])..64 { not has_bit(out_of_order, k) }
    invariant every k in 0..Int(widths[0]) {
      has_bit(out_of_order, k) or period.starts_by(leads[group.leads[k]])
    }

    invariant every k in 0..Int(widths[0]) {
      has_bit(out_of_order, k) or is_column(words, k, widths, leads[group.leads[k]], start, period)
    }

    lane = masks.first_set_bit(out_of_order)
    out_of_order = masks.clear_first_set_bit(out_of_order)
    events = leads[group.leads[lane]][..]
    spec before = words
    is_inside = if events.size <= lane_count {
      repack_short(edit words, lane, widths, events, start, period)
    } else {
      repack_long(edit words, lane, widths, events, start, period)
    }

    if not is_inside { return false }
    proof columns_stay(before, words, group, widths, leads, lane, start, period)
  }

  are_all_known(codes_seen, stage_count)
}

// `codes` has a bit for each code.
inline fn are_all_known(codes: u32, stage_count: Size) -> Bool {
  require stage_count <= max_stages

  codes % (1 << max_stages) < 1 << stage_count
}

// Writes a lead's events as they come, and says whether they were in order and inside the period.
inline fn pack_in_order(
  edit words: [u64],
  lane: Size,
  widths: [u8],
  events: [Event],
  start: Int,
  period: Period,
  edit codes_seen: u32,
) -> Bool {
  proved require period.fits(start) and has_rows(widths, lane, events.size)
  claim if result { is_column(words, lane, widths, events, start, period) }
  claim keeps_other_lanes(old words, words, widths, lane)
  claim if result { period.starts_by(events) }
  claim every count in 0..=max_stages {
    are_all_known(codes_seen, count)
      == (are_all_known(old codes_seen, count) and are_known(events, count))
  }

  // As a u64, a time before the start is later than any other, so that's caught too.
  steps = widths[..events.size]
  var previous = u64(period.first.micros() - start), steps_back = 0, slot = Int(lane)
  spec times = events.map(event => Int(u64.wrap(event.at.micros() - start)))
  for row, event in events {
    invariant slot == lane + row_start(widths, row)
      and keeps_other_lanes(old words, words, widths, lane)
    invariant steps_back > 0 or (steps_back == 0 and period.first.micros() - start <= previous)
    invariant steps_back > 0 or every j in 0..row {
      period.first.micros() - start <= times[j] <= previous
        and every i in 0..j { times[i] <= times[j] }
    }

    invariant every count in 0..=max_stages {
      are_all_known(codes_seen, count)
        == (are_all_known(old codes_seen, count) and are_known(events[..row], count))
    }

    invariant every i in 0..row {
      words.get(lane + row_start(widths, i)) == word_of(u64(times[i]), events[i].action.code())
    }

    code = event.action.code()
    codes_seen |= u32(1) << code
    micros = u64.wrap(event.at.micros() - start)
    steps_back += Int(micros < previous)
    previous = micros
    words[slot] = word_of(micros, code)
    slot += steps[row]
  }

  is_packed = (steps_back == 0) & (previous <= u64(period.as_of.micros() - start))
  prove if is_packed { is_column(words, lane, widths, events, start, period) } by {
    prove every i in 0..events.size { times[i] == events[i].at.micros() - start }
    counting.sorted_keys_stay(period.keys(events))
  }

  is_packed
}

internal inline fn prefetch_events(events: [Event]) {
  events.prefetch(0)
  events.prefetch(events.size / 2)
  events.prefetch(events.size - 1)
}

// These two sort a lead's events into its column, and return false if one is before the period.
// Here an event's row is the number of smaller keys, which takes no branch to count.
inline fn repack_short(
  edit words: [u64],
  lane: Size,
  widths: [u8],
  events: [Event],
  start: Int,
  period: Period,
) -> Bool {
  require events.size <= lane_count
  proved require period.fits(start) and has_rows(widths, lane, events.size)
  claim if result { is_column(words, lane, widths, events, start, period) }
  claim keeps_other_lanes(old words, words, widths, lane)
  claim result == period.starts_by(events)

  spec times = period.keys(events)
  var keys = [Int.max_value(); lane_count], order = [0; lane_count]
  for i, event in events {
    invariant every k in 0..i {
      period.first <= events[k].at and keys[k] == (times[k] - start) * lane_count + k
    }

    invariant every k in i..lane_count { keys[k] == Int.max_value() }

    if event.at < period.first { return false }
    micros = min(event.at.micros(), period.as_of.micros() + 1) - start
    keys[i] = micros * lane_count + i
  }

  proof counting.places_are_filled(times)
  for i in 0..events.size {
    invariant every k in 0..i { order[place_of(times, k)] == k }

    key = keys[i]
    smaller = masks.bitmask_x16(k => keys[k] < key)
    proof place_by_smaller_keys(times, i, smaller)
    order[smaller.count_ones()] = i
  }

  prove every row in 0..events.size { order[row] == source_of(times, row) }
  write_column(edit words, lane, widths, events.size, start, period, row => events[order[row]])
  true
}

fn repack_long(
  edit words: [u64],
  lane: Size,
  widths: [u8],
  events: [Event],
  start: Int,
  period: Period,
) -> Bool {
  proved require period.fits(start) and has_rows(widths, lane, events.size)
  claim if result { is_column(words, lane, widths, events, start, period) }
  claim keeps_other_lanes(old words, words, widths, lane)
  claim result == period.starts_by(events)

  sorted = events.sorted_by(event => min(event.at.micros(), period.as_of.micros() + 1))
  proof counting.is_the_stable_sort(
    sorted,
    events,
    event => min(event.at.micros(), period.as_of.micros() + 1),
  )
  if sorted[0].at < period.first { return false }

  write_column(edit words, lane, widths, events.size, start, period, row => sorted[row])
  true
}

inline fn write_column(
  edit words: [u64],
  lane: Size,
  widths: [u8],
  size: Size,
  start: Int,
  period: Period,
  event_in: fn(Size) -> Event,
) {
  proved require period.fits(start) and has_rows(widths, lane, size)
  claim keeps_other_lanes(old words, words, widths, lane)
  claim every row in 0..size {
    words.get(lane + row_start(widths, row)) is some(word)
      and (event_in(row).at < period.first or is_word_of(word, event_in(row), start, period))
  }

  var slot = Int(lane)
  for row, width in widths[..size] {
    invariant slot == lane + row_start(widths, row)
      and keeps_other_lanes(old words, words, widths, lane)
    invariant every i in 0..row {
      words.get(lane + row_start(widths, i)) is some(word)
        and (event_in(i).at < period.first or is_word_of(word, event_in(i), start, period))
    }

    event = event_in(row)
    code = if event.at > period.as_of { no_stage } else { event.action.code() }
    words[slot] = word_of(u64(min(event.at, period.as_of).micros() - start), code)
    slot += width
  }
}

// A `match` would compile to branches, which pauses make hard to predict.
inline fn Action.code(self) -> u8 {
  other = if self is :resume { resume_code } else { pause_code }
  if self is :enter(stage) { u8(stage) } else { other }
}

// Makes one list, in which each batch writes its own part. `blank` should be all zeros, since only
// then is a long list quick to fill.
internal inline fn join_batches<T: Plain>(
  batch_count: Size,
  blank: T,
  size_of: fn(Size) -> Size,
  write: pure fn(Size, edit [T]),
) -> List<T> {
  bounds = bounds_of(batch_count, size_of)
  var joined = List.filled(bounds[batch_count], blank)
  if not joined.is_empty() {
    parallel.parts(edit joined, bounds, (i, edit out) => write(i, edit out))
  }

  joined
}

internal spec fn are_bounds(bounds: [Int]) -> Bool {
  bounds.first() == 0 and every j in 0..bounds.size {
    every i in 0..=j { 0 <= bounds[i] <= bounds[j] }
  }
}

// Returns where each batch's part of a list starts, and then where the last one ends.
internal inline fn bounds_of(batch_count: Size, size_of: fn(Size) -> Size) -> List<Int> {
  claim result.size == batch_count + 1 and are_bounds(result)

  var bounds: List<Int> = [0]
  bounds.reserve_exact(batch_count)
  for i in 0..batch_count {
    invariant bounds.size == i + 1 and are_bounds(bounds)

    bounds.push(bounds[i] + size_of(i))
  }

  bounds
}
