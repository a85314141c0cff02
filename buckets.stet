// Sorts clocks roughly by length, so that those between two deadlines are close together in memory.
//
// Each key, which is a stage or a team, has a run of buckets. There are 16 of them for each
// doubling of the minutes, and an empty one at the end.

import ./rules { max_stages }

inline fn length_class(minutes: u32) -> Int {
  dropped_bits = (minutes | 16).bit_width() - 5
  dropped_bits * 16 + Int(minutes >> dropped_bits)
}

// Numbers the buckets, for clocks from each key's floor up to `longest`.
internal type Scale {
  offsets: [i32; max_stages],
  longest: u32,
  key_count: Size,
  bucket_count: Size,
}

internal fn Scale.new(floors: [u32], longest: u32) -> Scale {
  var scale = Scale { offsets: [0; max_stages], longest, key_count: floors.size, bucket_count: 0 }
  for key, floor in floors {
    scale.offsets[key] = i32(scale.bucket_count - length_class(min(floor, longest)))
    scale.bucket_count = scale.bucket(key, longest) + 2
  }

  scale
}

// A deadline may be longer than any clock, and then belongs with the longest.
internal inline fn Scale.bucket(self, key: Int, minutes: u32) -> Int {
  @offsets[key] + length_class(min(minutes, @longest))
}

// `clocks` counts those in this bucket and its key's later ones. A clock may have several items.
internal data Bucket { start: u32 = 0, clocks: u32 = 0 }

// To sort items, `count` each, `lay_out` the buckets, and `place` each from the last to the first.
internal type Buckets { list: List<Bucket> }

internal fn Buckets.new(scale: Scale) -> Buckets {
  Buckets { list: List.filled(scale.bucket_count, Bucket {}) }
}

internal inline fn Buckets.count(edit self, bucket: Int, ends_clock: Bool) {
  @list[bucket].start += 1
  @list[bucket].clocks += u32(ends_clock)
}

internal fn Buckets.lay_out(edit self, scale: Scale) {
  var end: u32 = 0
  for edit bucket in @list {
    end += bucket.start
    bucket.start = end
  }

  var first = 0
  for key in 0..scale.key_count {
    last = scale.bucket(key, scale.longest)
    var clocks: u32 = 0
    for i in reverse first..=last {
      clocks += @list[i].clocks
      @list[i].clocks = clocks
    }

    first = last + 2
  }
}

internal inline fn Buckets.place(edit self, bucket: Int) -> Size {
  @list[bucket].start -= 1
  @list[bucket].start
}

// The items from `start` to `end` include every clock that's between two lengths. The key's clocks
// before them are shorter than both, and those after them, which `later` counts, are longer.
internal data Span { start: u32 = 0, end: u32 = 0, later: u32 = 0 }

internal inline fn Buckets.span(self, scale: Scale, key: Int, a: u32, b: u32) -> Span {
  after = @list[scale.bucket(key, max(a, b)) + 1]
  Span { start: @list[scale.bucket(key, min(a, b))].start, end: after.start, later: after.clocks }
}
