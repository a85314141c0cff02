// Sorts clocks roughly by length, so that those between two deadlines are close together in memory.
//
// Each key, which is a stage or a team, has a run of buckets. There are 16 of them for each
// doubling of the minutes, and an empty one at the end.

import ./proofs/counting { count_at, place_of, source_of, start_of }
import ./rules { max_stages }

inline fn length_class(minutes: u32) -> Int {
  dropped_bits(minutes) * 16 + Int(minutes >> dropped_bits(minutes))
}

inline fn dropped_bits(minutes: u32) -> Int {
  claim 0 <= result <= 27 and minutes >> result < 32 and (result == 0 or minutes >> result >= 16)

  (minutes | 16).bit_width() - 5
}

proof fn classes_rise(shorter: u32, longer: u32) {
  claim if shorter <= longer { length_class(shorter) <= length_class(longer) }
}

// Numbers the buckets, for clocks from each key's floor up to `longest`.
internal type Scale {
  offsets: [i32; max_stages],
  longest: u32,
  key_count: Size,
  bucket_count: Size,
}

// No bucket serves two keys.
internal spec fn Scale.is_for(self, floor_by_key: [u32]) -> Bool {
  floor_by_key.size <= max_stages and every key, floor in floor_by_key {
    @bucket(key, floor) >= 0
      and every earlier in 0..key { @bucket(earlier, @longest) < @bucket(key, floor) }
  }
}

internal fn Scale.new(floor_by_key: [u32], longest: u32) -> Scale {
  claim result.is_for(floor_by_key)

  var scale = Scale {
    offsets: [0; max_stages],
    longest,
    key_count: floor_by_key.size,
    bucket_count: 0,
  }

  for key, floor in floor_by_key {
    invariant scale.is_for(floor_by_key[..key])
    invariant every earlier in 0..key { scale.bucket(earlier, longest) < scale.bucket_count }

    proof classes_rise(min(floor, longest), longest)
    scale.offsets[key] = i32(scale.bucket_count - length_class(min(floor, longest)))
    scale.bucket_count = scale.bucket(key, longest) + 2
  }

  scale
}

// A deadline may be longer than any clock, and then belongs with the longest.
internal inline fn Scale.bucket(self, key: Int, minutes: u32) -> Int {
  require 0 <= key < max_stages
  claim never panics

  @offsets[key] + length_class(min(minutes, @longest))
}

internal proof fn buckets_rise(scale: Scale, key: Int, shorter: u32, longer: u32) {
  require 0 <= key < max_stages
  claim if shorter <= longer { scale.bucket(key, shorter) <= scale.bucket(key, longer) }

  classes_rise(min(shorter, scale.longest), min(longer, scale.longest))
}

// `clocks` counts those in this bucket and its key's later ones. A clock may have several items.
internal data Bucket { start: u32 = 0, clocks: u32 = 0 }

// To sort items, `count` each, `lay_out` the buckets, and `place` each from the last to the first.
internal type Buckets { list: List<Bucket> }

// The items from `first` to `end` have been counted. `keys` has each item's bucket.
internal spec fn Buckets.have_counted(self, keys: [Int], first: Int, end: Int) -> Bool {
  every i, bucket in @list {
    bucket.start == count_at(keys, i, end) - count_at(keys, i, first)
  }
}

// The items from `first` on have been placed.
internal spec fn Buckets.have_placed(self, keys: [Int], first: Int) -> Bool {
  every i, bucket in @list { bucket.start == start_of(keys, i) + count_at(keys, i, first) }
}

// The item in this place is in this bucket.
internal spec fn Buckets.hold(self, place: Int, key: Int) -> Bool {
  every i, bucket in @list { (place < bucket.start) == (key < i) }
}

internal proof fn all_are_placed(buckets: Buckets, keys: [Int]) {
  require buckets.have_placed(keys, 0)
  claim every place in 0..keys.size { buckets.hold(place, keys[source_of(keys, place)]) } by {
    prove every i, bucket in buckets.list {
      (place < bucket.start) == (keys[source_of(keys, place)] < i)
    } by {
      counting.sorted_at(keys, place, i)
    }
  }
}

internal fn Buckets.new(scale: Scale) -> Buckets {
  claim every bucket in result.list { bucket.start == 0 }

  Buckets { list: List.filled(scale.bucket_count, Bucket {}) }
}

internal inline fn Buckets.count(edit self, bucket: Int, ends_clock: Bool) {
  @list[bucket].start += 1
  @list[bucket].clocks += u32(ends_clock)
}

internal fn Buckets.lay_out(edit self, scale: Scale, keys: ProofOnly<List<Int>>) {
  proved require @have_counted(keys, 0, keys.size) and every key in keys { key >= 0 }
  claim @have_placed(keys, keys.size)

  var end: u32 = 0
  for i, edit bucket in @list {
    invariant end == start_of(keys, i)

    end += bucket.start
    bucket.start = end
  }

  var first = 0
  for key in 0..scale.key_count {
    last = scale.bucket(key, scale.longest)
    var clocks: u32 = 0
    for i in reverse first..=last {
      clocks += @list[i].clocks
      @list[i].clocks = clocks
    }

    first = last + 2
  }
}

internal inline fn Buckets.place(edit self, bucket: Int) -> Size {
  @list[bucket].start -= 1
  @list[bucket].start
}

// The items from `start` to `end` include every clock that's between two lengths. The key's clocks
// before them are shorter than both, and those after them, which `later` counts, are longer.
internal data Span { start: u32 = 0, end: u32 = 0, later: u32 = 0 }

internal spec fn Span.is_of(
  self,
  buckets: Buckets,
  scale: Scale,
  key: Int,
  a: u32,
  b: u32,
) -> Bool {
  0 <= key < max_stages
    and buckets.list.get(scale.bucket(key, min(a, b))) is some(first)
    and @start == first.start
    and buckets.list.get(scale.bucket(key, max(a, b)) + 1) is some(after)
    and @end == after.start
}

internal inline fn Buckets.span(self, scale: Scale, key: Int, a: u32, b: u32) -> Span {
  claim result.is_of(self, scale, key, a, b)

  after = @list[scale.bucket(key, max(a, b)) + 1]
  Span { start: @list[scale.bucket(key, min(a, b))].start, end: after.start, later: after.clocks }
}

// A span hides no clock that's between its two lengths.
internal proof fn span_has_clock(
  buckets: Buckets,
  scale: Scale,
  key: Int,
  a: u32,
  b: u32,
  span: Span,
  place: Int,
  minutes: u32,
) {
  require 0 <= key < max_stages and span.is_of(buckets, scale, key, a, b)
  claim if buckets.hold(place, scale.bucket(key, minutes)) and min(a, b) <= minutes <= max(a, b) {
    span.start <= place < span.end
  }

  buckets_rise(scale, key, min(a, b), minutes)
  buckets_rise(scale, key, minutes, max(a, b))
}
