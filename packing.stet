// Writes each lead's events into its lane, in order of time.

part of batch

// Events are expected from `first` on, which can't be before the batch's start.
internal data Period { first: Moment, as_of: Moment }

// Packs the next group's events in order of time. Any that are after `as_of` become moves to
// `no_stage` at that time. Returns false if one is before the period, or enters an unknown stage.
internal simd fn Batch.pack_group(
  edit self,
  position: Size,
  leads: [[Event]],
  stage_count: Size,
  period: Period,
) -> Bool {
  require stage_count <= max_stages
  proved require period.fits(@start.micros()) and position < @groups.size
  proved require @groups[position].fits(@groups[position].rows_in(@widths), leads)
  claim if result { @has_packed(@groups[position], leads, period) }
  claim result == every lane in 0..Int(@groups[position].rows_in(@widths)[0]) {
    can_pack(leads[@groups[position].leads[lane]], stage_count, period)
  }

  // The earlier groups are left alone.
  claim every slot in 0..min(old @words.size, @groups[position].first_slot) {
    slot < @words.size and @words[slot] == (old @words)[slot]
  }

  group = @groups[position]
  widths = @widths[group.first_row..group.first_row + group.row_count + 1]
  @words.grow_to(Int(group.first_slot) + group.slot_count + lane_count, 0)
  edit words = @words[group.first_slot..]

  next = @groups[min(position + 1, @groups.size - 1)]
  after_next = @groups[min(position + 2, @groups.size - 1)]
  start = @start.micros()
  var codes_seen: u32 = 0, out_of_order: u64 = 0
  for lane, lead in group.leads[..widths[0]] {
    invariant are_all_known(codes_seen, stage_count)
      == every k in 0..lane { are_known(leads[group.leads[k]], stage_count) }

    invariant every k in 0..lane {
      has_bit(out_of_order, k) or is_column(words, k, widths, leads[group.leads[k]], start, period)
    }

    leads.prefetch(after_next.leads[lane])
    prefetch_events(leads[next.leads[lane]])

    is_packed = pack_in_order(edit words, lane, widths, leads[lead], start, period, edit codes_seen)
    out_of_order |= if is_packed { 0 } else { u64(1) <<% lane }
  }

  while out_of_order != 0 {
    invariant every k in Int(widths[0])..64 { not has_bit(out_of_order, k) }
    invariant every k in 0..Int(widths[0]) {
      has_bit(out_of_order, k) or period.starts_by(leads[group.leads[k]])
    }

    invariant every k in 0..Int(widths[0]) {
      has_bit(out_of_order, k) or is_column(words, k, widths, leads[group.leads[k]], start, period)
    }

    lane = masks.first_set_bit(out_of_order)
    out_of_order = masks.clear_first_set_bit(out_of_order)
    events = leads[group.leads[lane]][..]
    spec before = words
    is_inside = if events.size <= lane_count {
      repack_short(edit words, lane, widths, events, start, period)
    } else {
      repack_long(edit words, lane, widths, events, start, period)
    }

    if not is_inside { return false }
    proof columns_stay(before, words, group, widths, leads, lane, start, period)
  }

  are_all_known(codes_seen, stage_count)
}

// `codes` has a bit for each code.
inline fn are_all_known(codes: u32, stage_count: Size) -> Bool {
  require stage_count <= max_stages

  codes % (1 << max_stages) < 1 << stage_count
}

// Writes a lead's events as they come, and says whether they were in order and inside the period.
inline fn pack_in_order(
  edit words: [u64],
  lane: Size,
  widths: [u8],
  events: [Event],
  start: Int,
  period: Period,
  edit codes_seen: u32,
) -> Bool {
  proved require period.fits(start) and has_rows(widths, lane, events.size)
  claim if result { is_column(words, lane, widths, events, start, period) }
  claim keeps_other_lanes(old words, words, widths, lane)
  claim if result { period.starts_by(events) }
  claim every count in 0..=max_stages {
    are_all_known(codes_seen, count)
      == (are_all_known(old codes_seen, count) and are_known(events, count))
  }

  // As a u64, a time before the start is later than any other, so that's caught too.
  steps = widths[..events.size]
  var previous = u64(period.first.micros() - start), steps_back = 0, slot = Int(lane)
  spec times = events.map(event => Int(u64.wrap(event.at.micros() - start)))
  for row, event in events {
    invariant slot == lane + row_start(widths, row)
      and keeps_other_lanes(old words, words, widths, lane)
    invariant steps_back > 0 or (steps_back == 0 and period.first.micros() - start <= previous)
    invariant steps_back > 0 or every j in 0..row {
      period.first.micros() - start <= times[j] <= previous
        and every i in 0..j { times[i] <= times[j] }
    }

    invariant every count in 0..=max_stages {
      are_all_known(codes_seen, count)
        == (are_all_known(old codes_seen, count) and are_known(events[..row], count))
    }

    invariant every i in 0..row {
      words.get(lane + row_start(widths, i)) == word_of(u64(times[i]), events[i].action.code())
    }

    code = event.action.code()
    codes_seen |= u32(1) << code
    micros = u64.wrap(event.at.micros() - start)
    steps_back += Int(micros < previous)
    previous = micros
    words[slot] = word_of(micros, code)
    slot += steps[row]
  }

  is_packed = (steps_back == 0) & (previous <= u64(period.as_of.micros() - start))
  prove if is_packed { is_column(words, lane, widths, events, start, period) } by {
    counting.sorted_keys_stay(period.keys(events))
  }

  is_packed
}

internal inline fn prefetch_events(events: [Event]) {
  events.prefetch(0)
  events.prefetch(events.size / 2)
  events.prefetch(events.size - 1)
}

// These two sort a lead's events into its column, and return false if one is before the period.
// Here an event's row is the number of smaller keys, which takes no branch to count.
inline fn repack_short(
  edit words: [u64],
  lane: Size,
  widths: [u8],
  events: [Event],
  start: Int,
  period: Period,
) -> Bool {
  require events.size <= lane_count
  proved require period.fits(start) and has_rows(widths, lane, events.size)
  claim if result { is_column(words, lane, widths, events, start, period) }
  claim keeps_other_lanes(old words, words, widths, lane)
  claim result == period.starts_by(events)

  spec times = period.keys(events)
  var keys = [Int.max_value(); lane_count], order = [0; lane_count]
  for i, event in events {
    invariant every k in 0..i {
      period.first <= events[k].at and keys[k] == (times[k] - start) * lane_count + k
    }

    if event.at < period.first { return false }
    micros = min(event.at.micros(), period.as_of.micros() + 1) - start
    keys[i] = micros * lane_count + i
  }

  proof counting.places_are_filled(times)
  for i in 0..events.size {
    invariant every k in 0..i { order[place_of(times, k)] == k }

    key = keys[i]
    smaller = masks.bitmask_x16(k => keys[k] < key)
    proof place_by_smaller_keys(times, i, smaller)
    order[smaller.count_ones()] = i
  }

  write_column(edit words, lane, widths, events.size, start, period, row => events[order[row]])
  true
}

fn repack_long(
  edit words: [u64],
  lane: Size,
  widths: [u8],
  events: [Event],
  start: Int,
  period: Period,
) -> Bool {
  proved require period.fits(start) and has_rows(widths, lane, events.size)
  claim if result { is_column(words, lane, widths, events, start, period) }
  claim keeps_other_lanes(old words, words, widths, lane)
  claim result == period.starts_by(events)

  sorted = events.sorted_by(event => min(event.at.micros(), period.as_of.micros() + 1))
  proof counting.is_the_stable_sort(
    sorted,
    events,
    event => min(event.at.micros(), period.as_of.micros() + 1),
  )
  if sorted[0].at < period.first { return false }

  write_column(edit words, lane, widths, events.size, start, period, row => sorted[row])
  true
}

inline fn write_column(
  edit words: [u64],
  lane: Size,
  widths: [u8],
  size: Size,
  start: Int,
  period: Period,
  event_in: fn(Size) -> Event,
) {
  proved require period.fits(start) and has_rows(widths, lane, size)
  claim keeps_other_lanes(old words, words, widths, lane)
  claim every row in 0..size {
    words.get(lane + row_start(widths, row)) is some(word)
      and (event_in(row).at < period.first or is_word_of(word, event_in(row), start, period))
  }

  var slot = Int(lane)
  for row, width in widths[..size] {
    invariant slot == lane + row_start(widths, row)
      and keeps_other_lanes(old words, words, widths, lane)
    invariant every i in 0..row {
      words.get(lane + row_start(widths, i)) is some(word)
        and (event_in(i).at < period.first or is_word_of(word, event_in(i), start, period))
    }

    event = event_in(row)
    code = if event.at > period.as_of { no_stage } else { event.action.code() }
    words[slot] = word_of(u64(min(event.at, period.as_of).micros() - start), code)
    slot += width
  }
}

// A `match` would compile to branches, which pauses make hard to predict.
inline fn Action.code(self) -> u8 {
  other = if self is :resume { resume_code } else { pause_code }
  if self is :enter(stage) { u8(stage) } else { other }
}
