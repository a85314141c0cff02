// Ranks, which put a batch's misses in a report's order.
//
// Each of a shortlist's readings may give a visit's miss, and each lead an overall one. They're
// ranked lead by lead, with a lead's readings in order of time, and then its overall clock.
//
//     rank   0        1        2        3        4        5
//     lead   0        0        0        1        2        2
//            reading  reading  overall  overall  reading  overall

part proofs/ranks

import ./proofs/counting { count_bits }

// Returns the rank that follows this many readings, and this many leads' overall clocks.
internal inline fn rank_after(reading_count: Size, lead_count: Size) -> Int {
  reading_count + lead_count
}

// A set of ranks, which sorts them by counting the bits below each.
internal type RankSet { words: List<RankWord>, internal readonly added: ProofOnly<List<u32>> }

data RankWord { bits: u64 = 0, earlier: Size = 0 }

spec fn RankSet.has(self, rank: u32) -> Bool {
  @words.get(rank / 64) is some(word) and has_bit(word.bits, rank % 64)
}

spec fn count_ranks(words: [RankWord]) -> Int { words.sum(word => count_bits(word.bits, 64)) }

// The set has each rank that was added, and is smaller than their number if any was repeated.
internal spec fn RankSet.is_filling(self) -> Bool {
  (every rank in @added { @has(rank) })
    and count_ranks(@words) <= @added.size
    and (count_ranks(@words) < @added.size or every j in 0..@added.size {
      every i in 0..j { @added[i] != @added[j] }
    })
}

internal spec fn RankSet.place(self, rank: u32) -> Int {
  word = @words.get(rank / 64) else return -1
  word.earlier + count_bits(word.bits, rank % 64)
}

// Each rank that was added has a place of its own, and no place is left over.
internal spec fn RankSet.is_counted(self) -> Bool {
  (every j in 0..@added.size {
    every i in 0..j { @place(@added[i]) != @place(@added[j]) }
  })
    and every place in 0..@added.size {
      any rank in @added { @place(rank) == place }
    }
}

internal fn RankSet.new(rank_count: Size) -> RankSet {
  claim result.is_filling() and result.added.is_empty()

  RankSet { words: List.filled(rank_count.ceil_div(64), RankWord {}), added: proof_only([]) }
}

internal inline fn RankSet.add(edit self, rank: u32) {
  proved require @is_filling()
  claim @is_filling() and @added == old @added + [rank]

  edit word = @words[rank / 64]
  proof one_more_bit(word.bits, rank % 64)
  word.bits |= u64(1) << (rank % 64)
  @added = proof_only(@added + [rank])
}

// This comes after every `add`, and before any `place_of`. `size` is how many were added.
internal inline fn RankSet.count(edit self, size: Size) {
  proved require @is_filling() and @added.size == size
  claim @is_counted()

  spec before = self
  var earlier: Size = 0
  for i, edit word in @words {
    invariant earlier == count_ranks(before.words[..i])

    proof ones_are_bits(word.bits)
    word.earlier = earlier
    earlier += word.bits.count_ones()
  }

  if earlier != size { panic("no two misses have the same rank") }
  proof places_fit(before, self)
}

internal inline fn RankSet.place_of(self, rank: u32) -> Int {
  claim result == @place(rank)

  word = @words[rank / 64]
  proof low_bits_add_up(word.bits, rank % 64)
  word.earlier + (word.bits & ((u64(1) << (rank % 64)) - 1)).count_ones()
}
