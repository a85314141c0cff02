// Why counting bits gives each rank a place of its own.

part of ranks

proof fn ones_are_bits(bits: u64) { claim bits.count_ones() == count_bits(bits, 64) }

proof fn one_more_bit(bits: u64, k: Int) {
  require 0 <= k < 64

  spec more = bits | (u64(1) <<% k)
  claim every j in 0..64 { has_bit(more, j) == (has_bit(bits, j) or j == k) }
  claim count_bits(more, 64) == count_bits(bits, 64) + Int(not has_bit(bits, k))

  prove every end in 0..=64 {
    count_bits(more, end) == count_bits(bits, end) + Int(k < end and not has_bit(bits, k))
  }
}

proof fn low_bits_add_up(bits: u64, k: Int) {
  require 0 <= k < 64

  spec low = bits & ((u64(1) <<% k) -% 1)
  claim low.count_ones() == count_bits(bits, k)

  ones_are_bits(low)
  prove every j in 0..64 { has_bit(low, j) == (has_bit(bits, j) and j < k) }
  prove every end in 0..=64 { count_bits(low, end) == count_bits(bits, min(k, end)) }
}

proof fn places_rise(before: RankSet, rank: u32, end: Int) {
  require before.has(rank) and rank < end <= before.words.size * 64
  claim 0 <= ranks_under(before.words, rank) < ranks_under(before.words, end)
  decreases end

  if rank < end - 1 { places_rise(before, rank, end - 1) }
  spec at = (end - 1) / 64
  prove count_ranks(before.words[..at + 1])
    == count_ranks(before.words[..at]) + count_bits(before.words[at].bits, 64)
}

spec fn ranks_under(words: [RankWord], end: Int) -> Int {
  word = words.get(end / 64) else return count_ranks(words)
  count_ranks(words[..end / 64]) + count_bits(word.bits, end % 64)
}

proof fn places_fit(before: RankSet, after: RankSet) {
  spec added = before.added

  require before.is_filling() and count_ranks(before.words) == added.size and after.added == added
  require after.words.size == before.words.size and every j, word in after.words {
    word.bits == before.words[j].bits and word.earlier == count_ranks(before.words[..j])
  }

  claim after.is_counted()

  prove every rank in added {
    after.place(rank) == ranks_under(before.words, rank) and 0 <= after.place(rank) < added.size
  } by {
    places_rise(before, rank, before.words.size * 64)
  }

  pigeonhole_in_range(added, rank => after.place(rank), 0, added.size)
}
